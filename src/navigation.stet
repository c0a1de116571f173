// Which parts of the app someone has, and how much is waiting for them in each.
import calls
import server/backend { Now, User }
import server/members { Members }
import ./access
import ./holds
import ./request { Request }
import ./response
import ./state { State, read_with_accounts, were_read }

// A count is none for someone who isn't a clerk, or who isn't an employee.
pub data Waiting { to_release: Int?, to_choose: Int? }

export query waiting(user: User, call: backend.Request, now: Now) -> Waiting {
  // It sends just what `waiting_for` gives this caller, so secrecy.stet's proof of that covers it.
  claim before waiting_for(caller, db, accounts, at) {
    identical(caller, user) and were_read(db, accounts) and at == now
  }

  claim if succeeds {
    any waiting_for returned reply { identical(reply, result) }
  }

  claim never fails calls.CallError(_)
  claim if fails sent {
    any read_with_accounts<Waiting> failed failure { identical(failure, sent) }
  }

  read_with_accounts(call, (db, accounts) => waiting_for(user, db, accounts, now))
}

pub fn waiting_for(user: User, db: State, accounts: Members, now: Moment) -> Waiting {
  Waiting {
    to_release: count_to_release(user, db, accounts, now),
    to_choose: count_to_choose(user, db, accounts, now),
  }
}

fn count_to_release(user: User, db: State, accounts: Members, now: Moment) -> Int? {
  if not access.is_clerk(user) { return none }
  access.open_requests(db, user, now).count(((id, request)) => {
    record = access.employee_asked_about(db, user, request)?.record
    draft = response.draft(id, request.inquiry.questions, record, now)
    response.is_ready(draft, record, now) and holds.find(db, accounts, request) is none
  })
}

fn count_to_choose(user: User, db: State, accounts: Members, now: Moment) -> Int? {
  own = try access.find_employee(db, user, user.id)
  access.requests_listed_for(db, accounts, own).count(((id, request)) => {
    db.status(id, request, now) is :open and not is_complete(user, db, id, request, now)
  })
}

fn is_complete(user: User, db: State, id: Str, request: Request, now: Moment) -> Bool {
  employee = access.employee_asked_about(db, user, request)
  response.is_complete(response.draft(id, request.inquiry.questions, employee?.record, now))
}
