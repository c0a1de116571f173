// Who may see and do what. Queries and mutations get their rows from these functions, and don't
// test the user themselves.
import calls
import server/backend { Staff, Tx, User }
import server/members { Members }
import server/private_rows { Private }
import ./holds
import ./record { Record }
import ./request { Request }
import ./response { Letter }
import ./roles { Role }
import ./state { State }

pub fn is_clerk(user: User) -> Bool { user.role >= Role.clerk.rank() }

// ## Records

// This is the only way for a query or a mutation to look inside a record.
pub fn read_record(user: User, stored: Private<Record>) -> Record? {
  claim (result is not none) == (stored.owner == user.id or user.role >= Role.clerk.rank())

  stored.read(private_rows.read_as(if is_clerk(user) { stored.owner } else { user.id }))
}

// A record that the user may see. Only this module can make one.
pub check Employee { pub readonly id: Text, pub readonly email: Text, pub readonly record: Record }

pub fn find_employee(db: State, user: User, id: Str) -> Employee? {
  claim if result is some(found) {
    found.id == id and db.records.row(found.email) == Private(id, found.record)
  }

  (email, stored) = try db.records.find(it => it.account, id)
  Employee { id: stored.owner, email, record: try read_record(user, stored) }
}

pub fn own_record(db: State, user: User) -> Employee {
  find_employee(db, user, user.id) else fail calls.not_found("There's no personnel record for you.")
}

pub fn employee(db: State, staff: Staff, id: Str) -> Employee {
  find_employee(db, User.of_staff(staff), id)
    else fail calls.not_found("We can't find that record. It may have been removed.")
}

pub fn employee_asked_about(db: State, user: User, request: Request) -> Employee? {
  email = request.inquiry.employee_email
  stored = try db.records.get(email)
  Employee { id: stored.owner, email, record: try read_record(user, stored) }
}

pub fn may_keep_record(clerk_id: Str, employee_id: Str) -> Bool { clerk_id != employee_id }

pub fn check_may_keep_record(tx: Tx, employee_id: Str) {
  if not may_keep_record(tx.user_id, employee_id) {
    fail calls.forbidden("Your own record has to be kept by another clerk.")
  }
}

// ## Requests
// Someone who may not see a request is told that there's no such thing.

const no_such_request = "We can't find that request."

pub fn own_request(db: State, user: User, id: Str) -> Request {
  claim succeeds == (db.requests.row(id)?.asker_id == user.id)
  claim if succeeds { db.requests.row(id) == result }

  if db.requests.get(id) is some(request) and request.asker_id == user.id { return request }
  fail calls.not_found(no_such_request)
}

pub fn requests_by(db: State, user: User) -> List<(Text, Request)> {
  claim if succeeds {
    every (_, request) in result { request.asker_id == user.id }
  }

  newest_first(db.requests.all_with_key(it => it.asker, user.id).to_list())
}

pub fn request_about(db: State, employee: Employee, id: Str) -> Request {
  claim succeeds == (db.requests.row(id)?.inquiry.employee_email == employee.email)
  claim if succeeds { db.requests.row(id) == result }

  if db.requests.get(id) is some(request) and request.inquiry.employee_email == employee.email {
    return request
  }

  fail calls.not_found(no_such_request)
}

pub fn requests_about(db: State, employee: Employee) -> List<(Text, Request)> {
  claim if succeeds {
    every (_, request) in result { request.inquiry.employee_email == employee.email }
  }

  newest_first(db.requests.all_with_key(it => it.employee, employee.email).to_list())
}

// The requests in an employee's own lists. A disabled sender's stay only if the employee may want
// to read what was told, or to take back a choice.
pub fn requests_listed_for(
  db: State,
  accounts: Members,
  employee: Employee,
) -> List<(Text, Request)> {
  requests_about(db, employee).filter(((id, request)) => {
    not holds.is_disabled(accounts, request.asker_id)
      or db.letters.has(id)
      or employee.record.decisions.any(decision => decision.request_id == id)
  })
}

pub fn any_request(db: State, _: Staff, id: Str) -> Request {
  db.requests.get(id) else fail calls.not_found(no_such_request)
}

// The oldest come first. Only a clerk gets any.
pub fn open_requests(db: State, user: User, now: Moment) -> List<(Text, Request)> {
  claim if succeeds and user.role < Role.clerk.rank() { result.is_empty() }

  if not is_clerk(user) { return [] }
  unexpired = db.requests.all_by(it => it.expiry).after(now).to_list()
  unexpired.filter(((id, request)) => db.status(id, request, now) is :open)
}

fn newest_first(requests: [(Text, Request)]) -> List<(Text, Request)> {
  claim is_permutation(result, requests)

  requests.sorted_by(((_, request)) => request.inquiry.asked_at).reversed()
}

// ## Letters

fn is_about(db: State, request: Request, user_id: Str) -> Bool {
  db.records.get(request.inquiry.employee_email)?.owner == user_id
}

// Returns why this clerk may not release a response, or none if they may.
pub fn release_refusal(db: State, accounts: Members, clerk_id: Str, request: Request) -> Text? {
  if request.asker_id == clerk_id {
    return "You sent this request, so another clerk has to answer it."
  }

  // A clerk who has no record is known only by their address.
  if is_about(db, request, clerk_id)
      or accounts.by_name(request.inquiry.employee_email)?.id == clerk_id {
    return "This request is about you, so another clerk has to answer it."
  }

  none
}

pub fn check_may_release(db: State, tx: Tx, request: Request) {
  if release_refusal(db, tx.members, tx.user_id, request) is some(reason) {
    fail calls.forbidden(reason)
  }
}

// This is the only way for a query or a mutation to look inside a letter.
pub fn letter(db: State, user: User, id: Str) -> Letter? {
  claim if result is not none {
    user.role >= Role.clerk.rank()
      or db.letters.row(id)?.owner == user.id
      or (db.requests.row(id) is some(asked)
        and db.records.row(asked.inquiry.employee_email)?.owner == user.id)
  }

  // It's the copy that was saved, and the outsider who asked can always open it.
  spec saved = db.letters.row(id)
  claim if result is some(opened) { saved is some(row) and row == Private(row.owner, opened) }
  claim if saved?.owner == user.id and db.requests.row(id) is not none { result is not none }

  stored = try db.letters.get(id)
  is_insider = is_clerk(user) or is_about(db, try db.requests.get(id), user.id)
  stored.read(private_rows.read_as(if is_insider { stored.owner } else { user.id }))
}
