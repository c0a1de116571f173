// These tests break each rule in `State.rules` on purpose. The mutations never do, so nothing else
// would notice if a rule were weakened or removed.
import ../share/dollars { usd }
import ../share/facts { usual_facts }

const eves_address = "eve@example.com"

fn eves_record() -> Record {
  Record { name: "Eve", facts: usual_facts(), updated_at: Moment.epoch() }
}

fn sample_state() -> State {
  var sample = State {}
  sample.records.insert(eves_address, Private("eve", eves_record()))
  sample
}

// Returns the name of the rule that this edit breaks, if any.
fn broken_rule(user_id: Str, role: Role, make_edit: fn(edit State)) -> Text? {
  before = sample_state()
  var after = copy before, tx = saved_state.fake_tx(user_id, Moment.epoch(), role.rank())
  make_edit(edit after)
  saved_state.run_rules(before, after, edit tx)
  tx.broken_rule.map(error => Text("{error.text()}"))
}

fn edit_record(edit db: State, make_edit: fn(edit Record)) {
  var record = eves_record()
  make_edit(edit record)
  db.records.put(eves_address, Private("eve", record))
}

test "only a clerk can set someone else's name" {
  expect broken_rule("eve", :member, db => db.names.put("eve", "Eve")) is none
  expect broken_rule("cal", :clerk, db => db.names.put("eve", "Eve")) is none
  expect broken_rule("lou", :member, db => db.names.put("eve", "Eve")) is not none
}

fn give_raise(edit db: State) {
  edit_record(edit db, record => { record.facts.pay = usd("90,000") })
}

test "only a clerk can change the facts, and never their own" {
  rule = "only a clerk can change the facts, and never their own"
  expect broken_rule("cal", :clerk, give_raise) is none
  expect broken_rule("eve", each(:member, :clerk), give_raise) == rule
  expect broken_rule("lou", :member, give_raise) == rule
  expect broken_rule("lou", :member, db => db.records.remove(eves_address)) == rule
}
