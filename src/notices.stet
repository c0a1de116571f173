// The mail that tells someone to come and look. It holds only a link, so no fact and nothing that
// an outsider typed ends up in a mailbox.
import error
import json { Json }
import smtp
import server/backend { Tx }
import server/jobs
import server/mail
import server/members { Members }
import server/private_rows
import ../share/questions { Question }
import ./holds
import ./mail_settings
import ./record { Record }
import ./reminders
import ./response
import ./state { database, State }
import ./waits

pub table Occasion | subject: Str {
  asked            | "Someone has asked about your employment"
  canceled         | "Your consent was canceled, so please choose again"
  released         | "There's a response to your request"
  reminded         | "A request about your employment is still waiting for you"
}

data Notice { occasion: Occasion, request_id: Text }

Notice is Json { is_saved = true }

data Notices {}

Notices is jobs.Queue {
  name = "notices"
  Value = Notice
}

pub fn add(edit tx: Tx, occasion: Occasion, request_id: Str) {
  caused_by = copy tx.user_id
  Notices {}.add(edit tx, caused_by, Notice { occasion, request_id })
}

// Adds one for each open request that lost a consent in this change to a record.
pub fn add_for_cancellations(db: State, edit tx: Tx, before: Record, after: Record) {
  just_canceled = after.decisions.filter(it => not before.decisions.has(it))
  for id in Set.of(just_canceled.map(it => it.request_id)) {
    if db.requests.get(id) is some(request) and db.status(id, request, tx.now) is :open {
      add(edit tx, :canceled, id)
    }
  }
}

// Sends the notices until the server stops. One that fails is tried again later.
pub fn send_all() { Notices {}.run(database, :one_peer, send, note_mailed) }

fn note_mailed(edit db: State, edit tx: Tx, notice: Notice, was_mailed: Bool) {
  if was_mailed and notice.occasion is :reminded {
    db.reminder_mails.put(notice.request_id, tx.now)
  }
}

// Returns whom to write to, and their link. It's none if the request is about someone who doesn't
// work here, so that outsiders can't have the desk write to strangers.
fn destination(db: State, notice: Notice, site_url: Href) -> (Text, Href)? {
  id = notice.request_id
  inquiry = (try db.requests.get(id)).inquiry
  if notice.occasion is :released { return (inquiry.asker.email, "{site_url}/requests/{id}") }
  if not db.records.has(inquiry.employee_email) { return none }
  (inquiry.employee_email, "{site_url}/about-me/{id}")
}

// Whether a mail that asks the employee to choose still has cause to. That's checked as it's about
// to go, since an outage may have delayed it, and a reminder's sender mustn't learn the answer.
fn is_still_true(db: State, accounts: Members, notice: Notice, now: Moment) -> Bool {
  spec found = open_about(db, notice.request_id, now)
  claim if notice.occasion is :asked | :released { result }

  // The mail to choose again needs a canceled consent, and a hold doesn't stop it.
  claim if notice.occasion is :canceled {
    result
      == (found is some(open) and any question in open.questions {
        open.record.decision(notice.request_id, question.topic(), now)?.is_canceled == true
      })
  }

  // A reminder needs an employee who is enabled, and an answer that's canceled or unchosen.
  claim if notice.occasion is :reminded {
    result
      == (found is some(open)
        and accounts.get(open.employee_id)?.disabled != true
        and any question in open.questions {
          open.record.decision(notice.request_id, question.topic(), now)?.is_canceled != false
        })
  }

  Notice { occasion, request_id: id } = notice
  if occasion is :asked | :released { return true }
  request = db.requests.get(id) else return false
  if db.status(id, request, now) is not :open { return false }

  stored = db.records.get(request.inquiry.employee_email) else return false
  record = stored.read(private_rows.read_as(stored.owner))
  draft = response.draft(id, request.inquiry.questions, record, now)
  if occasion is :canceled { return draft.any(it => it.progress is :canceled) }
  waits.answers_left(draft) > 0 and not holds.is_disabled(accounts, stored.owner)
}

spec data OpenRequest { questions: [Question], employee_id: Text, record: Record }

// This is none unless the request is open, and about someone who has a record.
spec fn open_about(db: State, id: Str, now: Moment) -> OpenRequest? {
  asked = try db.requests.row(id)
  if db.status(id, asked, now) is not :open { return none }
  row = try db.records.row(asked.inquiry.employee_email)
  record = try row.read(private_rows.read_as(row.owner))
  OpenRequest { questions: asked.inquiry.questions, employee_id: row.owner, record }
}

// An outage can delay one reminder's mail until the next is nearly due. So a mail waits for its 72
// hours too, and is dropped if a later reminder has overtaken it.
fn has_its_turn(db: State, job: jobs.Job<Notice>, now: Moment) -> Bool {
  Notice { occasion, request_id: id } = job.value
  if occasion is not :reminded { return true }
  if db.requests.get(id)?.last_reminder() is some(last) and last > job.added_at { return false }

  last_mail = db.reminder_mails.get(id) else return true
  due = last_mail + reminders.time_between
  if now < due { fail jobs.again_in(due - now) }
  true
}

// Returns whether anyone was mailed.
fn send(job: jobs.Job<Notice>) -> Bool {
  (notice, now) = (job.value, Clock.now())
  if not is_still_true(database.state(), database.members(), notice, now) { return false }
  if not has_its_turn(database.state(), job, now) { return false }

  (mailer, site_url) = (mail_settings.mailer(), mail_settings.site_url())
  (to, link) = destination(database.state(), notice, site_url) else return false
  address = smtp.Address.parse_international(to) else fail jobs.give_up(error.other("bad address"))
  message = smtp.Mail {
    sender: smtp.Mailbox { name: "", address: mailer.sender },
    to: [smtp.Mailbox { name: "", address }],
    subject: notice.occasion.subject,
    text: "{link}\n\n{notice.occasion.subject}. Sign in at that link to see it.\n",
  }

  with mail.Transport = mailer.relay {
    jobs.require_sent(mail.try_send(job.idempotency_key, message))
  }

  true
}
