// An employee's side of the desk, where they preview each answer and choose what it says.
import calls { Seen }
import time { Date }
import server/backend { Now, Tx, User }
import server/members { Members }
import server/private_rows { Private }
import ../share/answers { Answer, Choice }
import ../share/facts { Facts, Topic }
import ../share/questions { Question }
import ../share/spelling
import ./access
import ./record { Decision, Record }
import ./request { Inquiry, Request, Status }
import ./response { DraftLine, Letter }
import ./rules
import ./state { State, read_with_accounts, were_read }
import ./waits { Awaited }

pub data Option { key choice: Choice, answer: Answer }

// One question, with what the outsider would be told for each choice.
pub data Preview {
  request_id: Text,
  key topic: Topic,
  question: Text,
  options: List<Option>,
  decision: Decision?,
}

fn Preview.new(request_id: Str, question: Question, record: Record, now: Moment) -> Preview {
  claim every option in result.options {
    option.answer == answers.answer(question, record.facts, option.choice, now)
  }

  // Silence and the exact value are always on offer, and a yes or no is if there's a minimum.
  claim every choice: Choice {
    result.options.any(option => option.choice == choice)
      == (choice is not :yes_or_no or question.is_met_by(record.facts) is not none)
  }

  Preview {
    request_id,
    topic: question.topic(),
    question: question.written(),
    options: answers.choices_for(question).map(choice => Option {
      choice,
      answer: answers.answer(question, record.facts, choice, now),
    }),
    decision: record.decision(request_id, question.topic(), now),
  }
}

fn Preview.allows_more_than(self, choice: Choice) -> Bool {
  @decision is some(saved) and not saved.is_canceled and choice.tells_less_than(saved.choice)
}

// `waits_for` and `waits_until` come from waits.stet, and count only while it's open.
pub data Review {
  key id: Text,
  inquiry: Inquiry,
  status: Status,
  previews: List<Preview>,
  draft: List<DraftLine>,
  waits_for: Awaited,
  waits_until: Date?,
  letter: Letter?,
  last_reminder: Moment?,
}

fn Review.new(
  db: State,
  user: User,
  id: Str,
  request: Request,
  record: Record,
  now: Moment,
) -> Review {
  draft = response.draft(id, request.inquiry.questions, record, now)
  wait = waits.find(draft, record, hold: none, now)  // Only the clerks are told of a hold.
  Review {
    id,
    inquiry: request.inquiry,
    status: db.status(id, request, now),
    previews: request.inquiry.questions.map(question => Preview(id, question, record, now)),
    draft,
    waits_for: wait.first,
    waits_until: wait.until,
    letter: access.letter(db, user, id),
    last_reminder: request.last_reminder(),
  }
}

pub data Overview { facts: Facts, updated_at: Moment, requests: List<Review> }

export query overview(user: User, call: backend.Request, now: Now) -> Overview {
  // It sends just what `overview_for` gives this caller, so secrecy.stet's proof of that covers it.
  claim before overview_for(caller, db, accounts, at) {
    identical(caller, user) and were_read(db, accounts) and at == now
  }

  claim if succeeds {
    any overview_for returned reply { identical(reply, result) }
  }

  claim if fails calls.CallError(sent) {
    any overview_for failed refusal { identical(refusal, sent) }
  }

  claim if fails sent {
    any read_with_accounts<Overview> failed failure { identical(failure, sent) }
  }

  read_with_accounts(call, (db, accounts) => overview_for(user, db, accounts, now))
}

pub fn overview_for(user: User, db: State, accounts: Members, now: Moment) -> Overview {
  own = access.own_record(db, user)
  requests = access.requests_listed_for(db, accounts, own)
    .map(((id, request)) => Review(db, user, id, request, own.record, now))
  Overview { facts: own.record.facts, updated_at: own.record.updated_at, requests }
}

export query review(user: User, db: State, now: Now, id: Text) -> Review {
  own = access.own_record(db, user)
  Review(db, user, id, access.request_about(db, own, id), own.record, now)
}

// What this request's sender has already been told about the employee, newest first. A few yes or
// no answers can add up to a figure, so the employee should choose with those in view.
export query told_before(user: User, db: State, id: Text) -> List<Letter> {
  own = access.own_record(db, user)
  asker_id = access.request_about(db, own, id).asker_id
  access.requests_about(db, own)
    .filter(((_, request)) => request.asker_id == asker_id)
    .filter_map(((earlier_id, _)) => access.letter(db, user, earlier_id))
}

// The employee sends back the preview that they saw, so that they can't allow an answer unread.
export mutation choose(
  user: User,
  edit db: State,
  edit tx: Tx,
  seen: Seen<Preview>,
  choice: Choice,
) {
  // The choice is saved on their own record, in place of any other for that question.
  claim if succeeds { holds_only_this_choice(db, user, seen.value, choice, tx.now) }

  // What they saw is what their record gives at this moment.
  claim if succeeds { is_true_preview(db, user, seen.value, tx.now) }

  // One press decides one question, and leaves their other choices as they were.
  claim if succeeds { are_other_choices_kept(old db, db, user, seen.value) }

  // It changes nobody's facts.
  claim if succeeds { are_all_facts_kept(old db, db) }

  Preview { request_id, topic, .. } = seen.value
  own = access.own_record(db, user)
  request = access.request_about(db, own, request_id)
  db.check_is_open(request_id, request, tx.now)

  question = request.inquiry.questions.first_where(it => it.topic() == topic)
    else fail calls.invalid("That question wasn't asked.")

  // Someone who is taking back a slip of the finger may not have seen it saved yet.
  var current = Preview(request_id, question, own.record, tx.now)
  if current.allows_more_than(choice) { current.decision = seen.value.decision }
  seen.check_unchanged(
    current,
    "This answer has changed since you saw it. Please look again, and then choose.",
  )
  if not answers.choices_for(question).has(choice) {
    fail calls.invalid("They named no minimum, so there's nothing to say yes or no to.")
  }

  var record = copy own.record
  had_left = record.facts.has_left(tx.now)
  record.decide(Decision {
    request_id,
    topic,
    choice,
    decided_at: tx.now,
    had_left,
    spelling_version: spelling.version,
  })

  prove rules.are_facts_kept(own.record, record)
  db.records.put(own.email, Private(own.id, record))
}

// ## What `choose` claims

spec fn holds_only_this_choice(
  db: State,
  user: User,
  shown: Preview,
  choice: Choice,
  now: Moment,
) -> Bool {
  record = own_record_behind(db, user, shown) else return false
  made = Decision {
    request_id: shown.request_id,
    topic: shown.topic,
    choice,
    decided_at: now,
    had_left: record.facts.has_left(now),
    spelling_version: spelling.version,
  }

  record.decisions.has(made)
    and every saved in record.decisions { saved == made or not is_for(saved, shown) }
}

spec fn is_true_preview(db: State, user: User, shown: Preview, now: Moment) -> Bool {
  record = own_record_behind(db, user, shown) else return false
  asked = db.requests.row(shown.request_id) else return false
  question = asked.inquiry.questions.first_where(it => it.topic() == shown.topic) else return false
  shown.question == question.written() and every option in shown.options {
    option.answer == answers.answer(question, record.facts, option.choice, now)
  }
}

spec fn are_other_choices_kept(before: State, after: State, user: User, shown: Preview) -> Bool {
  was = own_record_behind(before, user, shown) else return false
  record = own_record_behind(after, user, shown) else return false
  every other: Decision {
    is_for(other, shown) or record.decisions.has(other) == was.decisions.has(other)
  }
}

spec fn are_all_facts_kept(before: State, after: State) -> Bool {
  every email: Text {
    after.records.row(email) == before.records.row(email)
      or rules.are_facts_kept(saved_record(before, email), saved_record(after, email))
  }
}

spec fn is_for(decision: Decision, shown: Preview) -> Bool {
  decision.request_id == shown.request_id and decision.topic == shown.topic
}

// The record that the preview's request is about. It's none unless that's the user's own.
spec fn own_record_behind(db: State, user: User, shown: Preview) -> Record? {
  email = (try db.requests.row(shown.request_id)).inquiry.employee_email
  if db.records.row(email)?.owner != user.id { return none }
  saved_record(db, email)
}

spec fn saved_record(db: State, email: Str) -> Record? {
  stored = try db.records.row(email)
  stored.read(private_rows.read_as(stored.owner))
}
