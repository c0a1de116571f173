// Which parts of the app someone has, and how much is waiting for them in each.
import calls
import server/backend { Now, User }
import server/members { Members }
import ./access
import ./holds
import ./response
import ./state { State, read_with_accounts, were_read }
import ./waits

// A count is none for someone who isn't a clerk, or who isn't an employee.
pub data Waiting { to_release: Int?, to_choose: Int? }

export query waiting(user: User, call: backend.Request, now: Now) -> Waiting {
  // It sends just what `waiting_for` gives this caller, so secrecy.stet's proof of that covers it.
  claim before waiting_for(caller, db, accounts, at) {
    identical(caller, user) and were_read(db, accounts) and at == now
  }

  claim if succeeds {
    any waiting_for returned reply { identical(reply, result) }
  }

  claim never fails calls.CallError(_)
  claim if fails sent {
    any read_with_accounts<Waiting> failed failure { identical(failure, sent) }
  }

  read_with_accounts(call, (db, accounts) => waiting_for(user, db, accounts, now))
}

pub fn waiting_for(user: User, db: State, accounts: Members, now: Moment) -> Waiting {
  Waiting {
    to_release: count_to_release(user, db, accounts, now),
    to_choose: count_to_choose(user, db, accounts, now),
  }
}

fn count_to_release(user: User, db: State, accounts: Members, now: Moment) -> Int? {
  if not access.is_clerk(user) { return none }
  access.open_requests(db, user, now).count(((id, request)) => {
    employee = access.employee_asked_about(db, user, request)
    draft = response.draft(id, request.inquiry.questions, employee?.record, now)
    hold = holds.find(accounts, employee?.id, request)
    waits.find(draft, employee?.record, hold, now).first is :clerk
  })
}

fn count_to_choose(user: User, db: State, accounts: Members, now: Moment) -> Int? {
  own = try access.find_employee(db, user, user.id)
  access.requests_listed_for(db, accounts, own).count(((id, request)) => {
    db.status(id, request, now) is :open
      and waits.answers_left(response.draft(id, request.inquiry.questions, own.record, now)) > 0
  })
}
