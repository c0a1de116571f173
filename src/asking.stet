// An outsider's side of the desk. Nothing that they're sent depends on someone else's personnel
// record, so until a release they can't tell who works here, or what an employee has chosen.
import calls
import email { Email }
import time { Date }
import server/backend { After, Now, Tx, User }
import ../share/dollars { Dollars }
import ../share/facts { Name, Title, Topic }
import ../share/questions { MinimumPay, Period, Question }
import ../share/spelling
import ./access
import ./account
import ./notices
import ./reminders { NextReminder }
import ./request { Asker, AskerKind, Inquiry, Organization, Purpose, Request, Status }
import ./response { Letter }
import ./rules
import ./state { State }

const time_to_answer = 24h * 30
const max_requests_a_day = 20

pub data OwnRequest {
  key id: Text,
  inquiry: Inquiry,
  status: Status,
  letter: Letter?,
  last_reminder: Moment?,
  next_reminder: NextReminder,
}

fn OwnRequest.new(db: State, user: User, id: Str, request: Request, now: Moment) -> OwnRequest {
  OwnRequest {
    id,
    inquiry: request.inquiry,
    status: db.status(id, request, now),
    letter: access.letter(db, user, id),
    last_reminder: request.last_reminder(),
    next_reminder: reminders.next_reminder(request, now),
  }
}

export query list(user: User, db: State, now: Now) -> List<OwnRequest> {
  access.requests_by(db, user).map(((id, request)) => OwnRequest(db, user, id, request, now))
}

export query one(user: User, db: State, now: Now, id: Text) -> OwnRequest {
  OwnRequest(db, user, id, access.own_request(db, user, id), now)
}

export mutation withdraw(user: User, edit db: State, edit tx: Tx, id: Text) {
  request = access.own_request(db, user, id)
  db.check_is_open(id, request, tx.now)
  db.requests.put(id, Request { ..request, is_withdrawn: true })
}

// A minimum counts only if its topic is among `topics`.
pub data RequestForm {
  kind: AskerKind,
  organization: Organization,
  employee_name: Name,
  employee_email: Email,
  purpose: Purpose,
  topics: List<Topic>,
  expected_title: Title? = none,
  latest_start: Date? = none,
  least_pay: Dollars? = none,
  period: Period = :year,
  earliest_end: Date? = none,
}

fn RequestForm.questions(self) -> List<Question> {
  claim rules.has_each_topic_once(result)

  Topic.all.filter(topic => @topics.has(topic)).map(topic => match topic {
    :title => Question.title(@visible_title())
    :start_date => Question.start_date(@latest_start)
    :pay => Question.pay(@least_pay.map(amount => MinimumPay { amount, period: @period }))
    :end_date => Question.end_date(@earliest_end)
  })
}

// A title that's wholly unseen is as blank as it looks.
fn RequestForm.visible_title(self) -> Title? {
  Title.of(spelling.without_unseen(try @expected_title))
}

// Returns the new request's id.
export mutation ask(_: User, asked: RequestForm) -> After<NewRequest, Text> {
  if asked.topics.is_empty() {
    fail calls.invalid("Ask at least one question.", field: "topics")
  }

  After(NewRequest { id: random_reference(), asked })
}

// Ids from a counter would show outsiders how busy the desk is. This one can also be read out over
// the phone, since it has no characters that look alike.
fn random_reference() -> Text {
  alphabet = "23456789ABCDEFGHJKMNPQRSTVWXYZ"
  var reference = ""
  for position in 0..12 {
    if position is 4 | 8 { reference.add("-") }
    reference.push(alphabet[Random.below(alphabet.size)])
  }

  reference
}

pub data NewRequest { id: Text, asked: RequestForm }

pub NewRequest is backend.Change {
  fn save(self, user: User, edit db: State, edit tx: Tx) -> Text {
    // The employee and the clerk judge an outsider by this address, so it can't be one they typed.
    claim if succeeds {
      (old tx).members.get(user.id) is some(sender)
        and db.requests.row(@id)?.inquiry.asker.email == sender.name.lower_ascii()
    }

    RequestForm { kind, organization, employee_name, employee_email, purpose, .. } = @asked
    email = tx.members.get(user.id)?.name.lower_ascii() else fail calls.refusal(:signed_out)
    inquiry = Inquiry {
      asker: Asker { name: account.name_of(db, user.id), email, organization, kind },
      employee_name,
      employee_email: "{employee_email}",
      purpose,
      questions: @asked.questions(),
      asked_at: tx.now,
      expires_at: tx.now + time_to_answer,
    }

    check_may_ask(db, user, inquiry)
    spec address = inquiry.asker.email
    spec earlier = db.ids_sent_after(address, tx.now - 24h)
    db.requests.insert(@id, Request { asker_id: tx.user_id, inquiry })

    // The mailbox's count has gone up by at most this one.
    proof pigeonhole(db.ids_sent_after(address, tx.now - 24h), id => id, earlier + [@id])
    notices.add(edit tx, :asked, @id)
    @id
  }
}

fn check_may_ask(db: State, user: User, inquiry: Inquiry) {
  (address, now) = (inquiry.employee_email, inquiry.asked_at)
  if address == inquiry.asker.email {
    fail calls.invalid("That's your own address. Enter the employee's.", field: "employee_email")
  }

  earlier = list(user, db, now)
  if earlier.any(it => it.status is :open and it.inquiry.employee_email == address) {
    fail calls.invalid(
      "You already have a request waiting about them. To ask something else, withdraw it first.",
      field: "employee_email",
    )
  }

  if db.count_sent_after(inquiry.asker.email, now - 24h) >= max_requests_a_day {
    fail calls.invalid(
      "Your mailbox can send {max_requests_a_day} requests a day. Please try again tomorrow."
    )
  }
}
