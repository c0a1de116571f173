// The personnel records, as clerks keep them.
import calls
import email { Email }
import fields
import time { Date }
import server/backend { After, Staff, Tx, User }
import server/members
import server/password_reset
import server/private_rows { Private }
import ../share/facts { Facts, Name }
import ./access
import ./account_mail
import ./record { Record }
import ./state { database, State }

// The list leaves out pay, since it's often on show at a clerk's desk.
pub data Listed {
  key id: Text,
  name: Text,
  email: Text,
  title: Text,
  start_date: Date,
  updated_at: Moment,
}

pub Listed is fields.Fields

export query list(staff: Staff, db: State) -> List<Listed> {
  db.records.all().to_list().filter_map(((email, stored)) => {
    Record { name, facts, updated_at, .. } = try access.read_record(User.of_staff(staff), stored)
    Listed {
      id: stored.owner,
      name,
      email,
      title: facts.title,
      start_date: facts.start_date,
      updated_at,
    }
  })
}

// Adds a record, and invites the employee if they have no account. Checking the mail settings needs
// a port, which a transaction can't use, so NewEmployee's `save` is the transaction.
export mutation add(_: Staff, name: Name, email: Email, facts: Facts) -> After<NewEmployee, Text> {
  account_mail.check_can_send()
  After(NewEmployee { name, email: "{email}", facts })
}

data NewEmployee { name: Name, email: Text, facts: Facts }

NewEmployee is backend.Change {
  fn save(self, staff: Staff, edit db: State, edit tx: Tx) -> Text {
    if db.records.has(@email) {
      fail calls.invalid("There's already a record for that address.", field: "email")
    }

    account = tx.members.by_name(@email)
      else password_reset.invite(edit tx, @email, members.as_staff(staff), database)
    access.check_may_keep_record(tx, account.id)
    if not db.names.has(account.id) { db.names.insert(account.id, @name) }

    record = Record { name: @name, facts: @facts, updated_at: tx.now }
    db.records.insert(@email, Private(account.id, record))
    account.id
  }
}
