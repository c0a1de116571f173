// When a last day runs out, this saves the consents that lapsed as canceled, and has the employee
// mailed. Only the mail waits for it, since `Record.decision` already treats them as canceled. It
// does the same for consents to a title, when a build that compares titles differently first
// starts.
import server/backend { Tx }
import server/jobs
import server/private_rows { Private }
import ./notices
import ./state { database, State }

// Runs until the server stops, and starts with any days that ran out while it was stopped.
pub fn watch_last_days() {
  jobs.when_due(database, db => db.records.times(it => it.lapse), cancel_lapsed_consents)
}

fn cancel_lapsed_consents(edit db: State, edit tx: Tx, email: Str) {
  stored = db.records.get(email) else panic("a row that's due is there")
  before = stored.read(private_rows.read_as(stored.owner)) else panic("it's read as its owner")
  var record = copy before
  record.cancel_lapsed_consents(tx.now)
  db.records.put(email, Private(stored.owner, record))
  notices.add_for_cancellations(db, edit tx, before, record)
}
