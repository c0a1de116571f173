// What each rule in `State.rules` asks of a row. `before` is none for a row that's being added, and
// `after` for one that's being removed.
import ./record { Record }
import ./request { Request }

pub fn are_facts_kept(before: Record?, after: Record?) -> Bool {
  before is some(was) and after is some(now) and was.facts == now.facts and was.name == now.name
}

pub fn has_no_new_decision(before: Record?, after: Record?) -> Bool {
  now = after else return true
  now.decisions.all(decision => before is some(was) and was.decisions.has(decision))
}

pub fn is_sent_or_withdrawn_by(user_id: Str, before: Request?, after: Request?) -> Bool {
  now = after else return false
  now.asker_id == user_id
    and (before is not some(was) or now == Request { ..was, is_withdrawn: true })
}
