// The personnel records, as clerks keep them.
import calls { Edit, Seen }
import email { Email }
import fields
import time { Date }
import server/backend { After, Now, Staff, Tx, User }
import server/members
import server/password_reset
import server/private_rows { Private }
import ../share/facts { Facts, Name }
import ./access
import ./account { name_of }
import ./account_mail
import ./notices
import ./record { Record }
import ./state { database, State }

// The list leaves out pay, since it's often on show at a clerk's desk. `left_on` is the last day of
// someone who has left.
pub data Listed {
  key id: Text,
  name: Text,
  email: Text,
  title: Text,
  start_date: Date,
  left_on: Date?,
  updated_at: Moment,
}

pub Listed is fields.Fields

export query list(staff: Staff, db: State, now: Now) -> List<Listed> {
  db.records.all().to_list().filter_map(((email, stored)) => {
    Record { name, facts, updated_at, .. } = try access.read_record(User.of_staff(staff), stored)
    Listed {
      id: stored.owner,
      name,
      email,
      title: facts.title,
      start_date: facts.start_date,
      left_on: if facts.has_left(now) { facts.end_date } else { none },
      updated_at,
    }
  })
}

// Adds a record, and invites the employee if they have no account. Checking the mail settings needs
// a port, which a transaction can't use, so NewEmployee's `save` is the transaction.
export mutation add(
  _: Staff,
  name: Name,
  email: Email,
  facts: Facts,
  is_same_person: Bool = false,
) -> After<NewEmployee, Text> {
  account_mail.check_can_send()
  After(NewEmployee { name, email: "{email}", facts, is_same_person })
}

// Work addresses get reused, so an account that has this one may be a leaver's. `is_same_person` is
// the clerk's word that it's the employee's own.
data NewEmployee { name: Name, email: Text, facts: Facts, is_same_person: Bool }

NewEmployee is backend.Change {
  fn save(self, staff: Staff, edit db: State, edit tx: Tx) -> Text {
    claim if succeeds and (old tx).members.by_name(@email) is some(holder) {
      @is_same_person and db.records.row(@email)?.owner == holder.id
    }

    check_start_date(@facts, field: "start_date")
    if db.records.has(@email) {
      fail calls.invalid("There's already a record for that address.", field: "email")
    }

    existing = tx.members.by_name(@email)
    account =
      existing else password_reset.invite(edit tx, @email, members.as_staff(staff), database)
    access.check_may_keep_record(tx, account.id)
    if existing is not none and not @is_same_person {
      message = "That address already has an account, in the name of {name_of(db, account.id)}."
      fail calls.invalid(message, field: "email").with_code("has_account")
    }

    if not db.names.has(account.id) { db.names.insert(account.id, @name) }

    record = Record(@name, @facts, tx.now)
    db.records.insert(@email, Private(account.id, record))
    tell_of_open_requests(db, edit tx, access.employee(db, staff, account.id))
    account.id
  }
}

// This isn't a `where` on Facts, since a record that was saved with such a date still has to open.
fn check_start_date(facts: Facts, field: Str) {
  if facts.start_date.year < 1900 {
    fail calls.invalid("The start date can't be before 1900.", field: field)
  }
}

fn tell_of_open_requests(db: State, edit tx: Tx, employee: access.Employee) {
  for (id, request) in access.requests_about(db, employee) {
    if db.status(id, request, tx.now) is :open { notices.add(edit tx, :asked, id) }
  }
}

pub data Details { name: Name, facts: Facts }

fn Details.new(record: Record) -> Details { Details { name: record.name, facts: record.facts } }

// `today` is the server's date, by which the page tells what a new end date would cancel.
pub data Folder {
  id: Text,
  email: Text,
  details: Details,
  updated_at: Moment,
  may_edit: Bool,
  today: Date,
}

export query one(staff: Staff, db: State, now: Now, id: Text) -> Folder {
  employee = access.employee(db, staff, id)
  Folder {
    id,
    email: employee.email,
    details: Details(employee.record),
    updated_at: employee.record.updated_at,
    may_edit: access.may_keep_record(staff.id, id),
    today: time.date(now),
  }
}

export mutation update(
  staff: Staff,
  edit db: State,
  edit tx: Tx,
  id: Text,
  change: Edit<Details>,
) -> Details {
  employee = access.employee(db, staff, id)
  access.check_may_keep_record(tx, employee.id)
  details = change.over(Details(employee.record))
  check_start_date(details.facts, field: "facts.start_date")
  if details == Details(employee.record) { return details }

  var record = copy employee.record
  record.name = details.name
  record.updated_at = tx.now
  record.change_facts(details.facts, tx.now)
  db.records.put(employee.email, Private(employee.id, record))
  notices.add_for_cancellations(db, edit tx, employee.record, record)
  details
}

// The employee's decisions go with their record, so adding it again brings back no consent.
export mutation remove(staff: Staff, edit db: State, edit tx: Tx, id: Text, seen: Seen<Details>) {
  employee = access.employee(db, staff, id)
  access.check_may_keep_record(tx, employee.id)
  seen.check_unchanged(Details(employee.record))
  db.records.remove(employee.email)
}
