// The mail that tells someone to come and look. It holds only a link, so no fact and nothing that
// an outsider typed ends up in a mailbox.
import error
import json { Json }
import smtp
import server/backend { Tx }
import server/jobs
import server/mail
import server/members { Members }
import server/private_rows
import ./holds
import ./mail_settings
import ./record { Record }
import ./reminders
import ./response
import ./state { database, State }
import ./waits

pub table Occasion | subject: Str {
  asked            | "Someone has asked about your employment"
  canceled         | "Your consent was canceled, so please choose again"
  released         | "There's a response to your request"
  reminded         | "A request about your employment is still waiting for you"
}

data Notice { occasion: Occasion, request_id: Text }

Notice is Json { is_saved = true }

data Notices {}

Notices is jobs.Queue {
  name = "notices"
  Value = Notice
}

pub fn add(edit tx: Tx, occasion: Occasion, request_id: Str) {
  caused_by = copy tx.user_id
  Notices {}.add(edit tx, caused_by, Notice { occasion, request_id })
}

// Adds one for each open request that lost a consent in this change to a record.
pub fn add_for_cancellations(db: State, edit tx: Tx, before: Record, after: Record) {
  just_canceled = after.decisions.filter(it => not before.decisions.has(it))
  for id in Set.of(just_canceled.map(it => it.request_id)) {
    if db.requests.get(id) is some(request) and db.status(id, request, tx.now) is :open {
      add(edit tx, :canceled, id)
    }
  }
}

// Sends the notices until the server stops. One that fails is tried again later.
pub fn send_all() { Notices {}.run(database, :one_peer, send, note_mailed) }

fn note_mailed(edit db: State, edit tx: Tx, notice: Notice, was_mailed: Bool) {
  if was_mailed and notice.occasion is :reminded {
    db.reminder_mails.put(notice.request_id, tx.now)
  }
}

// Returns whom to write to, and their link. It's none if the request is about someone who doesn't
// work here, so that outsiders can't have the desk write to strangers.
fn destination(db: State, notice: Notice, site_url: Href) -> (Text, Href)? {
  id = notice.request_id
  inquiry = (try db.requests.get(id)).inquiry
  if notice.occasion is :released { return (inquiry.asker.email, "{site_url}/requests/{id}") }
  if not db.records.has(inquiry.employee_email) { return none }
  (inquiry.employee_email, "{site_url}/about-me/{id}")
}

// Whether the employee is enabled, and has an answer left to choose for this request. It's asked as
// a reminder's mail is about to go, and not in the sender's call, which mustn't depend on it.
fn can_act_on(db: State, accounts: Members, id: Str, now: Moment) -> Bool {
  claim result
    == (db.requests.row(id) is some(asked)
      and db.status(id, asked, now) is :open
      and db.records.row(asked.inquiry.employee_email) is some(row)
      and accounts.get(row.owner)?.disabled != true
      and row.read(private_rows.read_as(row.owner)) is some(saved)
      and any question in asked.inquiry.questions {
        saved.decision(id, question.topic(), now)?.is_canceled != false
      })

  request = db.requests.get(id) else return false
  stored = db.records.get(request.inquiry.employee_email) else return false
  record = stored.read(private_rows.read_as(stored.owner))
  db.status(id, request, now) is :open
    and not holds.is_disabled(accounts, stored.owner)
    and waits.answers_left(response.draft(id, request.inquiry.questions, record, now)) > 0
}

// Whether the employee still has to choose again for this request. That may have changed while an
// outage delayed the mail which tells them to. A hold doesn't stop that mail.
fn has_canceled_consent(db: State, id: Str, now: Moment) -> Bool {
  claim result
    == (db.requests.row(id) is some(asked)
      and db.status(id, asked, now) is :open
      and db.records.row(asked.inquiry.employee_email) is some(row)
      and row.read(private_rows.read_as(row.owner)) is some(saved)
      and any question in asked.inquiry.questions {
        saved.decision(id, question.topic(), now)?.is_canceled == true
      })

  request = db.requests.get(id) else return false
  stored = db.records.get(request.inquiry.employee_email) else return false
  record = stored.read(private_rows.read_as(stored.owner))
  db.status(id, request, now) is :open
    and response.draft(id, request.inquiry.questions, record, now)
      .any(it => it.progress is :canceled)
}

// An outage can delay one reminder's mail until the next is nearly due. So a mail waits for its 72
// hours too, and is dropped if a later reminder has overtaken it.
fn should_mail_reminder(id: Str, accepted_at: Moment) -> Bool {
  now = Clock.now()
  if not can_act_on(database.state(), database.members(), id, now) { return false }
  if database.state().requests.get(id)?.last_reminder() is some(last) and last > accepted_at {
    return false
  }

  last_mail = database.state().reminder_mails.get(id) else return true
  due = last_mail + reminders.time_between
  if now < due { fail jobs.again_in(due - now) }
  true
}

// Returns whether anyone was mailed.
fn send(job: jobs.Job<Notice>) -> Bool {
  Notice { occasion, request_id } = job.value
  if occasion is :reminded and not should_mail_reminder(request_id, job.added_at) { return false }
  if occasion is :canceled and not has_canceled_consent(database.state(), request_id, Clock.now()) {
    return false
  }

  (mailer, site_url) = (mail_settings.mailer(), mail_settings.site_url())
  (to, link) = destination(database.state(), job.value, site_url) else return false
  address = smtp.Address.parse_international(to) else fail jobs.give_up(error.other("bad address"))
  message = smtp.Mail {
    sender: smtp.Mailbox { name: "", address: mailer.sender },
    to: [smtp.Mailbox { name: "", address }],
    subject: occasion.subject,
    text: "{link}\n\n{occasion.subject}. Sign in at that link to see it.\n",
  }

  with mail.Transport = mailer.relay {
    jobs.require_sent(mail.try_send(job.idempotency_key, message))
  }

  true
}
