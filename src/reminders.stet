// An outsider's reminders of a request that's waiting. Whether one is accepted depends only on the
// request and the time. If it depended on the employee, the sender could learn who works here.
import calls
import server/backend { Tx, User }
import ./access
import ./notices
import ./request { Request }
import ./state { State }

const max_reminders = 3
pub const time_between = 72h

pub type NextReminder = ready | not_before(Moment) | used_up

pub fn next_reminder(request: Request, now: Moment) -> NextReminder {
  if request.reminders.size >= max_reminders { return :used_up }
  earliest = (request.last_reminder() else request.inquiry.asked_at) + time_between
  if now < earliest { :not_before(earliest) } else { :ready }
}

export mutation send(user: User, edit db: State, edit tx: Tx, id: Text) {
  request = access.own_request(db, user, id)
  db.check_is_open(id, request, tx.now)
  match next_reminder(request, tx.now) {
    :ready => {}
    :not_before(_) =>
      fail calls.invalid("A reminder has to wait 72 hours after the request or the last reminder.")
    :used_up => fail calls.invalid("You've already sent three reminders, which is the limit.")
  }

  db.requests.put(id, Request { ..request, reminders: request.reminders + [tx.now] })
  notices.add(edit tx, :reminded, id)
}
