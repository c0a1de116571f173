// An outsider's reminders of a request that's waiting. Whether one is accepted depends only on the
// request and the time. If it depended on the employee, the sender could learn who works here.
import calls
import server/backend { Tx, User }
import ./access
import ./notices
import ./request { Request }
import ./state { State }

const max_reminders = 3
pub const time_between = 72h

pub type NextReminder = ready | not_before(Moment) | used_up

pub fn next_reminder(request: Request, now: Moment) -> NextReminder {
  if request.reminders.size >= max_reminders { return :used_up }
  earliest = (request.last_reminder() else request.inquiry.asked_at) + time_between
  if now < earliest { :not_before(earliest) } else { :ready }
}

export mutation send(user: User, edit db: State, edit tx: Tx, id: Text) {
  // It's accepted just when these limits allow, however many requests they've sent today.
  claim succeeds
    == ((old db).requests.row(id) is some(asked)
      and asked.asker_id == user.id
      and not (old db).letters.has(id)
      and not asked.is_withdrawn
      and tx.now < asked.inquiry.expires_at
      and asked.reminders.size < 3
      and (not asked.reminders.is_empty() or asked.inquiry.asked_at + 72h <= tx.now)
      and asked.reminders.all(earlier => earlier + 72h <= tx.now))

  // It adds its time to that request, and changes nothing else in any table.
  claim identical(db, State { ..old db, requests: db.requests })
  claim db.requests.differs_only_at(old db.requests, id)
  claim if succeeds {
    (old db).requests.row(id) is some(was)
      and db.requests.row(id) is some(saved)
      and (saved.asker_id, saved.inquiry, saved.is_withdrawn) == (was.asker_id, was.inquiry, false)
      and saved.reminders == was.reminders + [tx.now]
  }

  request = access.own_request(db, user, id)
  db.check_is_open(id, request, tx.now)
  match next_reminder(request, tx.now) {
    :ready => {}
    :not_before(_) =>
      fail calls.invalid("A reminder has to wait 72 hours after the request or the last reminder.")
    :used_up => fail calls.invalid("You've already sent three reminders, which is the limit.")
  }

  db.requests.put(id, Request { ..request, reminders: request.reminders + [tx.now] })
  notices.add(edit tx, :reminded, id)
}
