// A proof that an outsider's view of a request keeps the records secret. Nothing calls this code.
import server/backend { Now, User }
import server/private_rows { Private }
import ./asking
import ./record { Record }
import ./state { State }

type Outcome<T, E> = replied(T) | refused(E)

fn outcome<T, E>(call: fn() -> T fails E) -> Outcome<T, E> {
  :replied(call() catch refusal { return :refused(refusal) })
}

// Whichever request someone opens, they get the same reply if another person's record is added,
// removed or changed in any way. That covers the facts, and the choices that haven't been released.
pub fn request_hides_records(
  edit db: State,
  user: User,
  now: Now,
  id: Str,
  email: Str,
  other: Private<Record>?,
) -> ProofOnly<Bool> fails nothing {
  claim result

  if db.records.get(email)?.owner == user.id or other?.owner == user.id { return proof_only(true) }
  before = outcome(() => asking.one(user, db, now, id))
  if other is some(record) { db.records.put(email, record) } else { db.records.remove(email) }
  after = outcome(() => asking.one(user, db, now, id))
  proof_only(identical(before, after))
}
