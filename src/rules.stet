// What each rule in `State.rules` asks, in the same order, with its helpers below it.
//
// `before` and `after` are the tables on each side of a change. `old_row` is none for a row that's
// being added, and `new_row` for one that's being removed. `now` is the time of the change.
import time { Date }
import server/private_rows { Private }
import server/saved_state { Tx }
import ../share/answers { Answer, Line }
import ../share/facts { written_date }
import ../share/questions { Question }
import ../share/spelling
import ./record { Record }
import ./request { Request }
import ./response { Letter }
import ./roles { Role }
import ./state { State }

fn is_clerk(tx: Tx) -> Bool { tx.role >= Role.clerk.rank() }

// The claim in main.stet lets only `State.rules` reach this.
fn inside<T: Copy + Owned>(row: Private<T>?) -> read T? {
  stored = try row
  stored.read(private_rows.read_as(stored.owner))
}

// ## Names

pub fn admin_names_employer(before: State, after: State, tx: Tx) -> Bool {
  tx.role >= Role.admin.rank() or after.employer == before.employer
}

pub fn clerk_names_others(before: State, after: State, tx: Tx) -> Bool {
  is_clerk(tx) or after.names.all_changes(before.names, (id, _, _) => id == tx.user_id)
}

// ## Records

pub fn another_clerk_changes_facts(before: State, after: State, tx: Tx) -> Bool {
  after.records.all_changes(before.records, (_, old_row, new_row) => {
    (is_clerk(tx) and old_row?.owner != tx.user_id and new_row?.owner != tx.user_id)
      or (old_row?.owner == new_row?.owner and are_facts_kept(inside(old_row), inside(new_row)))
  })
}

pub fn are_facts_kept(old_row: Record?, new_row: Record?) -> Bool {
  old_row is some(was)
    and new_row is some(record)
    and was.facts == record.facts
    and was.name == record.name
}

// A record that an earlier build saved with such a date can still hold its employee's choices.
pub fn no_start_before_1900(before: State, after: State) -> Bool {
  after.records.all_changes(before.records, (_, old_row, new_row) => {
    record = inside(new_row) else return true
    record.facts.start_date.year >= 1900 or are_facts_kept(inside(old_row), record)
  })
}

pub fn employee_allows_answers(before: State, after: State, tx: Tx) -> Bool {
  after.records.all_changes(before.records, (_, old_row, new_row) => {
    new_row?.owner == tx.user_id or has_no_new_decision(inside(old_row), inside(new_row))
  })
}

fn has_no_new_decision(old_row: Record?, new_row: Record?) -> Bool {
  record = new_row else return true
  record.decisions.all(
    decision => decision.is_canceled or (old_row is some(was) and was.decisions.has(decision))
  )
}

pub fn change_cancels_consent(before: State, after: State, now: Moment) -> Bool {
  after.records.all_changes(before.records, (_, old_row, new_row) => {
    has_no_stale_consent(inside(old_row), inside(new_row), now)
  })
}

// This compares the facts itself, so that it shares no mistake with the code that cancels.
pub fn has_no_stale_consent(old_row: Record?, new_row: Record?, now: Moment) -> Bool {
  claim if are_facts_kept(old_row, new_row) { result }

  record = new_row else return true
  record.decisions.all(decision => {
    if decision.is_canceled or decision.choice is :nothing { return true }
    was = old_row else return false
    is_as_current = was.facts.has_left(now) == record.facts.has_left(now)
    match decision.topic {
      :title => was.facts.title == record.facts.title and is_as_current
      :start_date => was.facts.start_date == record.facts.start_date
      :pay => was.facts.pay == record.facts.pay and is_as_current
      :end_date => was.facts.end_date == record.facts.end_date
    }
  })
}

pub fn record_keeps_owner(before: State, after: State) -> Bool {
  after.records.all_changes(before.records, (_, old_row, new_row) => {
    old_row is none or new_row is none or old_row?.owner == new_row?.owner
  })
}

// ## Requests

pub fn sender_only_reminds_or_withdraws(before: State, after: State, tx: Tx) -> Bool {
  after.requests.all_changes(before.requests, (_, old_row, new_row) => {
    request = new_row else return false
    request.asker_id == tx.user_id
      and (old_row is not some(was)
        or request == Request { ..was, is_withdrawn: true }
        or request == Request { ..was, reminders: request.reminders })
  })
}

pub fn reminders_are_spaced(before: State, after: State, now: Moment) -> Bool {
  after.requests.all_changes(before.requests, (id, old_row, new_row) => {
    request = new_row else return false
    was = old_row else return request.reminders.is_empty()
    request.reminders == was.reminders
      or (before.status(id, was, now) is :open and adds_one_spaced_reminder(was, request, now))
  })
}

// This has its own numbers, and looks at every earlier reminder, so that it would notice a slip in
// the code that works out when the next can go.
fn adds_one_spaced_reminder(was: Request, request: Request, now: Moment) -> Bool {
  request.reminders == was.reminders + [now]
    and request.reminders.size <= 3
    and (not was.reminders.is_empty() or was.inquiry.asked_at + 72h <= now)
    and was.reminders.all(earlier => earlier + 72h <= now)
}

// This has its own 30 days, so that it would notice a slip in the code that sets the date.
pub fn request_lasts_30_days(before: State, after: State, now: Moment) -> Bool {
  after.requests.all_new_values(
    before.requests,
    request => request.inquiry,
    inquiry => inquiry.asked_at == now and inquiry.expires_at == now + 720h,
  )
}

pub fn no_fact_is_asked_twice(before: State, after: State) -> Bool {
  after.requests.all_new_values(
    before.requests,
    request => request.inquiry.questions,
    questions => has_each_topic_once(questions),
  )
}

// A choice is saved under its topic, so a second question on one would be answered unseen.
pub fn has_each_topic_once(questions: [Question]) -> Bool {
  questions.all(question => questions.count(other => other.topic() == question.topic()) == 1)
}

pub fn mailbox_is_in_limit(before: State, after: State, now: Moment) -> Bool {
  after.requests.all_new_values(
    before.requests,
    request => request.inquiry.asker.email,
    address => after.count_sent_after(address, now - 24h) <= 20,
  )
}

// ## Letters

// A letter that's being saved, with what it answers. The last two are none if no record has the
// address that the request names.
data Release {
  id: Str,
  letter: read Letter,
  recipient_id: Str,
  request: read Request,
  employee_id: Text?,
  record: read Record?,
}

// A letter that's removed, or that answers no request, breaks every rule that calls this.
fn all_releases(before: State, after: State, rule: fn(Release) -> Bool) -> Bool {
  after.letters.all_changes(before.letters, (id, _, new_row) => {
    request = after.requests.get(id) else return false
    saved = new_row else return false
    letter = inside(new_row) else return false
    stored = after.records.get(request.inquiry.employee_email)
    rule(Release {
      id,
      letter,
      recipient_id: saved.owner,
      request,
      employee_id: stored?.owner,
      record: inside(stored),
    })
  })
}

pub fn copy_is_dated_and_kept(before: State, after: State, now: Moment) -> Bool {
  after.letters.all_changes(before.letters, (_, old_row, new_row) => {
    old_row is none and inside(new_row)?.released_at == now
  })
}

pub fn uninvolved_clerk_releases(before: State, after: State, tx: Tx) -> Bool {
  all_releases(before, after, release => {
    Release { request, recipient_id, employee_id, .. } = release
    is_clerk(tx)
      and tx.user_id != request.asker_id
      and employee_id != tx.user_id
      and tx.members.by_name(request.inquiry.employee_email)?.id != tx.user_id
      and not request.is_withdrawn
      and tx.now < request.inquiry.expires_at
      and recipient_id == request.asker_id
  })
}

pub fn leaver_is_not_confirmed(before: State, after: State, now: Moment) -> Bool {
  all_releases(before, after, release => {
    record = release.record else return true
    not record.facts.has_left(now) or confirms_no_job(release.letter.lines)
  })
}

// This goes by the words that the outsider reads, and not by how they were worked out.
fn confirms_no_job(lines: [Line]) -> Bool {
  lines.all(line => {
    if line.topic is not :title | :pay { return true }
    Answer { value, is_met } = line.answer
    is_met != true and (value is not some(words) or words.starts_with("Formerly "))
  })
}

pub fn new_hire_is_told_with_start(before: State, after: State, now: Moment) -> Bool {
  all_releases(before, after, release => {
    record = release.record else return true
    now >= record.facts.start_date.start_of_day()
      or tells_of_job_only_with_start(release.letter.lines, record.facts.start_date)
  })
}

// This goes by the words that the outsider reads. Every topic but the start date is about a job
// that a new hire doesn't have yet.
pub fn tells_of_job_only_with_start(lines: [Line], start_date: Date) -> Bool {
  lines.all(line => line.topic is :start_date or line.answer == Answer {})
    or lines.any(
      line => line.topic is :start_date and line.answer.value == written_date(start_date)
    )
}

pub fn response_is_allowed(before: State, after: State, now: Moment) -> Bool {
  all_releases(before, after, release => {
    Release { id, letter, request, record, .. } = release
    is_allowed(letter.lines, id, request.inquiry.questions, record, now)
  })
}

// Each question has one line, in the order that they were asked. The line repeats the question, and
// either says nothing, or gives the true answer in a form that the employee still allows.
pub fn is_allowed(
  lines: [Line],
  request_id: Str,
  questions: [Question],
  record: Record?,
  now: Moment,
) -> Bool {
  if lines.size != questions.size { return false }
  for at, question in questions {
    line = lines[at]
    if line.topic != question.topic() or line.question != question.written() { return false }
    if line.answer != Answer {}
        and allowed_answer(request_id, question, record, now) != line.answer {
      return false
    }
  }

  true
}

// Returns none if the employee hasn't chosen, or if their choice was canceled or has lapsed.
fn allowed_answer(request_id: Str, question: Question, found: Record?, now: Moment) -> Answer? {
  record = try found
  decision = try record.saved_decision(request_id, question.topic())
  if decision.is_canceled { return none }
  if decision.topic is :title | :pay and decision.choice is not :nothing {
    if decision.had_left != record.facts.has_left(now) { return none }
  }

  if decision.topic is :title and decision.choice is not :nothing {
    if decision.spelling_version != spelling.version { return none }
  }

  answers.answer(question, record.facts, decision.choice, now)
}

pub fn response_is_whole(before: State, after: State, now: Moment) -> Bool {
  all_releases(before, after, release => {
    Release { id, letter, request, record, .. } = release
    is_whole(letter.lines, id, request.inquiry.questions, record, now)
  })
}

// A request that's turned down says nothing. Any other response has all that the employee chose.
pub fn is_whole(
  lines: [Line],
  request_id: Str,
  questions: [Question],
  record: Record?,
  now: Moment,
) -> Bool {
  says_nothing(lines) or has_every_choice(lines, request_id, questions, record, now)
}

fn says_nothing(lines: [Line]) -> Bool { lines.all(line => line.answer == Answer {}) }

pub fn has_every_choice(
  lines: [Line],
  request_id: Str,
  questions: [Question],
  record: Record?,
  now: Moment,
) -> Bool {
  for at, question in questions {
    chosen = allowed_answer(request_id, question, record, now) else return false
    if lines.get(at)?.answer != chosen { return false }
  }

  true
}

pub fn hold_lets_nothing_out(before: State, after: State, tx: Tx) -> Bool {
  all_releases(before, after, release => {
    if says_nothing(release.letter.lines) { return true }
    employee_id = release.employee_id else return false
    tx.members.get(employee_id)?.disabled != true
      and tx.members.get(release.request.asker_id)?.disabled != true
  })
}

// The outsider reads all of a letter, so a new field won't compile until it's listed here.
pub fn response_is_signed(before: State, after: State, tx: Tx) -> Bool {
  after.letters.all_changes(before.letters, (_, _, new_row) => {
    Letter { employer, clerk_name, released_at: _, lines: _ } = inside(new_row) else return false
    employer == before.employer and clerk_name == (before.names.get(tx.user_id) else "")
  })
}
