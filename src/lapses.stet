// A consent lapses when it's canceled with nothing saved: by a last day that runs out, or by a
// build that compares titles differently. This saves each lapse, and has the employee mailed. Only
// the mail waits for it, since `Record.decision` already treats such a consent as canceled.
import server/backend { Tx }
import server/jobs
import server/private_rows { Private }
import ./notices
import ./state { database, State }

// Runs until the server stops, and starts with whatever lapsed while it was stopped.
pub fn save_when_due() {
  jobs.when_due(database, db => db.records.times(it => it.lapse), save)
}

fn save(edit db: State, edit tx: Tx, email: Str) {
  stored = db.records.get(email) else panic("a row that's due is there")
  before = stored.read(private_rows.read_as(stored.owner)) else panic("it's read as its owner")
  var record = copy before
  record.cancel_lapsed_consents(tx.now)
  db.records.put(email, Private(stored.owner, record))
  notices.add_for_cancellations(db, edit tx, before, record)
}
