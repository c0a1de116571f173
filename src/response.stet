// A response, first as a draft that follows the employee's choices, and then as a released letter.
import json { Json }
import time { Date }
import ../share/answers { Answer, Line }
import ../share/questions { Question }
import ./record { Record }

// This holds its own copy of each question, answer and name, so that no later change can alter it.
pub data Letter { employer: Text, released_at: Moment, clerk_name: Text, lines: List<Line> }

// All of it is sent to the outsider.
pub Letter is Json

pub type Progress = undecided | canceled | chosen

// The line is silent unless its answer has been chosen.
pub data DraftLine { line: Line, progress: Progress }

// `record` is none if the request is about someone who doesn't work here.
pub fn draft(
  request_id: Str,
  questions: [Question],
  record: Record?,
  now: Moment,
) -> List<DraftLine> {
  questions.map(question => draft_line(request_id, question, record, now))
}

fn draft_line(request_id: Str, question: Question, found: Record?, now: Moment) -> DraftLine {
  unanswered = DraftLine { line: silent_line(question), progress: :undecided }
  record = found else return unanswered
  decision = record.decision(request_id, question.topic(), now) else return unanswered
  if decision.is_canceled { return DraftLine { ..unanswered, progress: :canceled } }

  answer = answers.answer(question, record.facts, decision.choice, now)
  DraftLine { line: Line(question, answer), progress: :chosen }
}

pub fn silent_line(question: Question) -> Line { Line(question, Answer {}) }

pub fn is_complete(lines: [DraftLine]) -> Bool { lines.all(it => it.progress is :chosen) }

// Returns a new hire's start date, if their draft has to wait for it. Until that day begins in UTC,
// any other answer would pass for one about a job that they have, unless it comes with that date.
pub fn waits_until(lines: [DraftLine], record: Record?, now: Moment) -> Date? {
  start_date = (try record).facts.start_date
  if now >= start_date.start_of_day() { return none }

  tells_of_job =
    lines.any(it => it.line.topic is not :start_date and not it.line.answer.is_silent())
  gives_start = lines.any(it => it.line.topic is :start_date and it.line.answer.value is not none)
  if tells_of_job and not gives_start { start_date } else { none }
}

// Whether a release has nothing left to wait for from the employee.
pub fn is_ready(lines: [DraftLine], record: Record?, now: Moment) -> Bool {
  is_complete(lines) and waits_until(lines, record, now) is none
}
