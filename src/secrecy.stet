// Proofs that an outsider's calls keep the records secret. Each makes a call twice, and in between
// someone else's record is added, removed or changed in any way. That covers the facts, the choices
// that haven't been released, and who works here. Nothing calls this code.
import calls { Seen }
import server/backend { Now, Tx, User }
import server/members { Members }
import server/private_rows { Private }
import server/store
import ../share/answers { Choice }
import ./asking { NewRequest }
import ./record { Record }
import ./reminders
import ./roles { Role }
import ./state { State }
import ./consent { Preview }
import ./navigation

type Outcome<T, E> = replied(T) | refused(E)

fn outcome<T, E>(call: fn() -> T fails E) -> Outcome<T, E> {
  :replied(call() catch refusal { return :refused(refusal) })
}

// Returns how a write ends, and the rows that it leaves.
fn dry_run<T, E>(
  db: State,
  tx: Tx,
  write: fn(edit State, edit Tx) -> T fails E,
) -> (Outcome<T, E>, State) {
  var rows = copy db, change = copy tx

  // allow(lost-edit): a dry run saves nothing.
  reply = write(edit rows, edit change) catch refusal { return (:refused(refusal), rows) }
  (:replied(reply), rows)
}

// The record at this address becomes `record`, or is removed if that's none. Which reminders were
// mailed depends on the records, so that changes too.
pub data Swap { email: Text, record: Private<Record>?, reminder_mails: store.Table<Text, Moment> }

fn Swap.is_about(self, db: State, user: User) -> Bool {
  db.records.get(@email)?.owner == user.id or @record?.owner == user.id
}

fn Swap.apply(self, edit db: State) {
  if @record is some(record) { db.records.put(@email, record) } else { db.records.remove(@email) }
  db.reminder_mails = copy @reminder_mails
}

// ## An outsider's own calls

pub fn opening_hides_records(
  edit db: State,
  user: User,
  now: Now,
  id: Str,
  swap: Swap,
) -> ProofOnly<Bool> fails nothing {
  claim result

  if swap.is_about(db, user) { return proof_only(true) }
  before = outcome(() => asking.one(user, db, now, id))
  swap.apply(edit db)
  after = outcome(() => asking.one(user, db, now, id))
  proof_only(identical(before, after))
}

pub fn listing_hides_records(edit db: State, user: User, now: Now, swap: Swap) -> ProofOnly<Bool>
    fails nothing {
  claim result

  if swap.is_about(db, user) { return proof_only(true) }
  before = outcome(() => asking.list(user, db, now))
  swap.apply(edit db)
  after = outcome(() => asking.list(user, db, now))
  proof_only(identical(before, after))
}

// A write also has to save the same rows, or it could leave a secret for a later call to read.
spec fn differ_only_in_records(one: State, other: State) -> Bool {
  State { employer, names, requests, letters, records: _, reminder_mails: _ } = one
  identical(
    (employer, names, requests, letters),
    (other.employer, other.names, other.requests, other.letters),
  )
}

pub fn withdrawing_hides_records(
  edit db: State,
  tx: Tx,
  user: User,
  id: Str,
  swap: Swap,
) -> ProofOnly<Bool> fails nothing {
  claim result

  if swap.is_about(db, user) { return proof_only(true) }
  (before, saved_before) =
    dry_run(db, tx, (rows, change) => asking.withdraw(user, edit rows, edit change, id))
  swap.apply(edit db)
  (after, saved_after) =
    dry_run(db, tx, (rows, change) => asking.withdraw(user, edit rows, edit change, id))
  proof_only(identical(before, after) and differ_only_in_records(saved_before, saved_after))
}

pub fn reminding_hides_records(
  edit db: State,
  tx: Tx,
  user: User,
  id: Str,
  swap: Swap,
) -> ProofOnly<Bool> fails nothing {
  claim result

  if swap.is_about(db, user) { return proof_only(true) }
  (before, saved_before) =
    dry_run(db, tx, (rows, change) => reminders.send(user, edit rows, edit change, id))
  swap.apply(edit db)
  (after, saved_after) =
    dry_run(db, tx, (rows, change) => reminders.send(user, edit rows, edit change, id))
  proof_only(identical(before, after) and differ_only_in_records(saved_before, saved_after))
}

// `ask` itself isn't given the store. It picks an id, and this is its transaction.
pub fn asking_hides_records(
  edit db: State,
  tx: Tx,
  user: User,
  new: NewRequest,
  swap: Swap,
) -> ProofOnly<Bool> fails nothing {
  claim result

  if swap.is_about(db, user) { return proof_only(true) }
  (before, saved_before) = dry_run(db, tx, (rows, change) => new.save(user, edit rows, edit change))
  listed_before = outcome(() => asking.list(user, db, tx.now))
  swap.apply(edit db)
  listed_after = outcome(() => asking.list(user, db, tx.now))

  // Whether they already have a request waiting is worked out from this list.
  prove identical(listed_before, listed_after)
  (after, saved_after) = dry_run(db, tx, (rows, change) => new.save(user, edit rows, edit change))
  prove (before is :replied(_)) == (after is :replied(_))
  proof_only(identical(before, after) and differ_only_in_records(saved_before, saved_after))
}

// ## A hold
// Whether someone is disabled is kept only in their account, as `people.set_disabled` claims.
// Listing and opening aren't given the accounts. Here, every account but the caller's own changes
// in any way.

pub fn withdrawing_hides_accounts(
  db: State,
  edit tx: Tx,
  user: User,
  id: Str,
  accounts: Members,
) -> ProofOnly<Bool> fails nothing {
  claim result

  before = dry_run(db, tx, (rows, change) => asking.withdraw(user, edit rows, edit change, id))
  tx.members = copy accounts
  after = dry_run(db, tx, (rows, change) => asking.withdraw(user, edit rows, edit change, id))
  proof_only(identical(before, after))
}

pub fn reminding_hides_accounts(
  db: State,
  edit tx: Tx,
  user: User,
  id: Str,
  accounts: Members,
) -> ProofOnly<Bool> fails nothing {
  claim result

  before = dry_run(db, tx, (rows, change) => reminders.send(user, edit rows, edit change, id))
  tx.members = copy accounts
  after = dry_run(db, tx, (rows, change) => reminders.send(user, edit rows, edit change, id))
  proof_only(identical(before, after))
}

pub fn asking_hides_accounts(
  db: State,
  edit tx: Tx,
  user: User,
  new: NewRequest,
  accounts: Members,
) -> ProofOnly<Bool> fails nothing {
  claim result

  if accounts.get(user.id) != tx.members.get(user.id) { return proof_only(true) }
  before = dry_run(db, tx, (rows, change) => new.save(user, edit rows, edit change))
  tx.members = copy accounts
  after = dry_run(db, tx, (rows, change) => new.save(user, edit rows, edit change))
  proof_only(identical(before, after))
}

// ## The employees' calls, which an outsider can make too

fn is_outsider(db: State, user: User) -> Bool {
  user.role < Role.clerk.rank() and db.records.find(it => it.account, user.id) is none
}

// The queries `overview` and `waiting` claim to send just what the two functions here give.
pub fn employee_queries_hide_records(
  edit db: State,
  accounts: Members,
  user: User,
  now: Now,
  id: Str,
  swap: Swap,
) -> ProofOnly<Bool> fails nothing {
  claim result

  if swap.is_about(db, user) or not is_outsider(db, user) { return proof_only(true) }
  before = (
    outcome(() => consent.overview_for(user, db, accounts, now)),
    outcome(() => consent.review(user, db, now, id)),
    outcome(() => consent.told_before(user, db, id)),
    navigation.waiting_for(user, db, accounts, now),
  )
  swap.apply(edit db)
  after = (
    outcome(() => consent.overview_for(user, db, accounts, now)),
    outcome(() => consent.review(user, db, now, id)),
    outcome(() => consent.told_before(user, db, id)),
    navigation.waiting_for(user, db, accounts, now),
  )
  proof_only(identical(before, after))
}

// Otherwise they could guess at a preview, and tell from the refusal whether they were right.
pub fn choosing_hides_records(
  edit db: State,
  tx: Tx,
  user: User,
  seen: Seen<Preview>,
  choice: Choice,
  swap: Swap,
) -> ProofOnly<Bool> fails nothing {
  claim result

  if swap.is_about(db, user) or not is_outsider(db, user) { return proof_only(true) }
  (before, _) =
    dry_run(db, tx, (rows, change) => consent.choose(user, edit rows, edit change, seen, choice))
  swap.apply(edit db)
  (after, _) =
    dry_run(db, tx, (rows, change) => consent.choose(user, edit rows, edit change, seen, choice))
  proof_only(before is :refused(_) and identical(before, after))
}
