// What each rule in `State.rules` asks of a row. `before` is none for a row that's being added, and
// `after` for one that's being removed.
import time { Date }
import ../share/answers { Answer, Line }
import ../share/facts { written_date }
import ../share/questions { Question }
import ../share/spelling
import ./record { Record }
import ./request { Inquiry, Request }

pub fn are_facts_kept(before: Record?, after: Record?) -> Bool {
  before is some(was) and after is some(now) and was.facts == now.facts and was.name == now.name
}

pub fn has_no_new_decision(before: Record?, after: Record?) -> Bool {
  now = after else return true
  now.decisions.all(
    decision => decision.is_canceled or (before is some(was) and was.decisions.has(decision))
  )
}

// This compares the facts itself, so that it shares no mistake with the code that cancels.
pub fn has_no_stale_consent(before: Record?, after: Record?, changed_at: Moment) -> Bool {
  claim if are_facts_kept(before, after) { result }

  now = after else return true
  now.decisions.all(decision => {
    if decision.is_canceled or decision.choice is :nothing { return true }
    was = before else return false
    is_as_current = was.facts.has_left(changed_at) == now.facts.has_left(changed_at)
    match decision.topic {
      :title => was.facts.title == now.facts.title and is_as_current
      :start_date => was.facts.start_date == now.facts.start_date
      :pay => was.facts.pay == now.facts.pay and is_as_current
      :end_date => was.facts.end_date == now.facts.end_date
    }
  })
}

pub fn is_sent_reminded_or_withdrawn_by(user_id: Str, before: Request?, after: Request?) -> Bool {
  now = after else return false
  now.asker_id == user_id
    and (before is not some(was)
      or now == Request { ..was, is_withdrawn: true }
      or now == Request { ..was, reminders: now.reminders })
}

// This has its own numbers, and looks at every earlier reminder, so that it would notice a slip in
// the code that works out when the next can go.
pub fn adds_one_spaced_reminder(before: Request, after: Request, now: Moment) -> Bool {
  after.reminders == before.reminders + [now]
    and after.reminders.size <= 3
    and (not before.reminders.is_empty() or before.inquiry.asked_at + 72h <= now)
    and before.reminders.all(earlier => earlier + 72h <= now)
}

// This has its own 30 days, so that it would notice a slip in the code that sets the date.
pub fn is_dated(inquiry: Inquiry, now: Moment) -> Bool {
  inquiry.asked_at == now and inquiry.expires_at == now + 720h
}

// A choice is saved under its topic, so a second question on one would be answered unseen.
pub fn has_each_topic_once(questions: [Question]) -> Bool {
  questions.all(question => questions.count(other => other.topic() == question.topic()) == 1)
}

// Each question has one line, in the order that they were asked. The line repeats the question, and
// either says nothing, or gives the true answer in a form that the employee still allows.
pub fn is_allowed(
  lines: [Line],
  request_id: Str,
  questions: [Question],
  record: Record?,
  now: Moment,
) -> Bool {
  if lines.size != questions.size { return false }
  for at, question in questions {
    line = lines[at]
    if line.topic != question.topic() or line.question != question.written() { return false }
    if line.answer != Answer {}
        and allowed_answer(request_id, question, record, now) != line.answer {
      return false
    }
  }

  true
}

// A request that's turned down says nothing. Any other response has all that the employee chose.
pub fn is_whole(
  lines: [Line],
  request_id: Str,
  questions: [Question],
  record: Record?,
  now: Moment,
) -> Bool {
  says_nothing(lines) or has_every_choice(lines, request_id, questions, record, now)
}

pub fn says_nothing(lines: [Line]) -> Bool { lines.all(line => line.answer == Answer {}) }

// This goes by the words that the outsider reads, and not by how they were worked out.
pub fn confirms_no_job(lines: [Line]) -> Bool {
  lines.all(line => {
    if line.topic is not :title | :pay { return true }
    Answer { value, is_met } = line.answer
    is_met != true and (value is not some(words) or words.starts_with("Formerly "))
  })
}

// So does this. Every topic but the start date is about a job that a new hire doesn't have yet.
pub fn tells_of_job_only_with_start(lines: [Line], start_date: Date) -> Bool {
  lines.all(line => line.topic is :start_date or line.answer == Answer {})
    or lines.any(
      line => line.topic is :start_date and line.answer.value == written_date(start_date)
    )
}

pub fn has_every_choice(
  lines: [Line],
  request_id: Str,
  questions: [Question],
  record: Record?,
  now: Moment,
) -> Bool {
  for at, question in questions {
    chosen = allowed_answer(request_id, question, record, now) else return false
    if lines.get(at)?.answer != chosen { return false }
  }

  true
}

// Returns none if the employee hasn't chosen, or if their choice was canceled or has lapsed.
fn allowed_answer(request_id: Str, question: Question, found: Record?, now: Moment) -> Answer? {
  record = try found
  decision = try record.saved_decision(request_id, question.topic())
  if decision.is_canceled { return none }
  if decision.topic is :title | :pay and decision.choice is not :nothing {
    if decision.had_left != record.facts.has_left(now) { return none }
  }

  if decision.topic is :title and decision.choice is not :nothing {
    if decision.spelling_version != spelling.version { return none }
  }

  answers.answer(question, record.facts, decision.choice, now)
}
