// A response, first as a draft that follows the employee's choices, and then as a released letter.
import json { Json }
import ../share/answers { Answer, Line }
import ../share/questions { Question }
import ./record { Record }

// This holds its own copy of each question, answer and name, so that no later change can alter it.
pub data Letter { employer: Text, released_at: Moment, clerk_name: Text, lines: List<Line> }

// All of it is sent to the outsider.
pub Letter is Json

pub type Progress = undecided | canceled | chosen

// The line is silent unless its answer has been chosen.
pub data DraftLine { line: Line, progress: Progress }

// `record` is none if the request is about someone who doesn't work here.
pub fn draft(
  request_id: Str,
  questions: [Question],
  record: Record?,
  now: Moment,
) -> List<DraftLine> {
  questions.map(question => draft_line(request_id, question, record, now))
}

fn draft_line(request_id: Str, question: Question, found: Record?, now: Moment) -> DraftLine {
  unanswered = DraftLine { line: silent_line(question), progress: :undecided }
  record = found else return unanswered
  decision = record.decision(request_id, question.topic(), now) else return unanswered
  if decision.is_canceled { return DraftLine { ..unanswered, progress: :canceled } }

  answer = answers.answer(question, record.facts, decision.choice, now)
  DraftLine { line: Line(question, answer), progress: :chosen }
}

pub fn silent_line(question: Question) -> Line { Line(question, Answer {}) }
