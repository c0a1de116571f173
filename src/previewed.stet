// A proof that an outsider is told just what the employee previewed. Nothing calls this code.
import calls { Seen }
import server/backend { Tx, User }
import ../share/answers { Choice, Line }
import ../share/facts { Facts }
import ../share/questions { Question }
import ./access
import ./consent { Option, Preview }
import ./record { Decision, Record }
import ./rules
import ./state { State }

// `record` is none if it was removed.
pub data Version { record: Record?, saved_at: Moment }

// The employee presses one of the options on their screen. Their record then goes through any
// number of `versions`, and at last `lines` are released. Any time may pass between those steps.
// Unless they chose again, or the response is all silence, it has the question and the answer that
// they saw. This assumes only the store's rules of those later steps, so it covers every mutation.
pub fn is_released_as_previewed(
  edit db: State,
  edit tx: Tx,
  user: User,
  seen: Seen<Preview>,
  pressed: Option,
  versions: [Version],
  lines: [Line],
  released_at: Moment,
) -> Bool fails nothing {
  claim result

  preview = seen.value
  if not preview.options.has(pressed) { return true }
  consent.choose(user, edit db, edit tx, seen, pressed.choice) catch _ { return true }

  request = db.requests.get(preview.request_id) else return false
  questions = request.inquiry.questions
  question = questions.first_where(it => it.topic() == preview.topic) else return false
  employee = access.employee_asked_about(db, user, request) else return false
  facts = copy employee.record.facts
  chosen_at: Moment = tx.now
  if answers.answer(question, facts, pressed.choice, chosen_at) != pressed.answer { return false }

  var record: Record? = employee.record
  for version in versions {
    invariant is_as_chosen(record, preview, pressed.choice, facts, chosen_at)

    if not rules.has_no_stale_consent(record, version.record, version.saved_at) { return true }
    if is_chosen_again(record, version.record, preview) { return true }
    record = version.record
  }

  if not rules.is_allowed(lines, preview.request_id, questions, record, released_at) { return true }
  if not rules.is_whole(lines, preview.request_id, questions, record, released_at) { return true }
  proof release_has_answer(
    lines, questions, question, record, preview, pressed, facts, chosen_at, released_at,
  )
  lines.all(line => line.answer.is_silent())
    or lines.has(Line { topic: preview.topic, question: preview.question, answer: pressed.answer })
}

fn stands_for(decision: Decision, preview: Preview) -> Bool {
  decision.request_id == preview.request_id
    and decision.topic == preview.topic
    and not decision.is_canceled
}

fn is_chosen_again(before: Record?, after: Record?, preview: Preview) -> Bool {
  record = after else return false
  record.decisions.any(
    it => stands_for(it, preview) and not (before is some(was) and was.decisions.has(it))
  )
}

// If a choice still stands for this question, it's the same one, and it rests on the same fact.
spec fn is_as_chosen(
  found: Record?,
  preview: Preview,
  choice: Choice,
  facts: Facts,
  chosen_at: Moment,
) -> Bool {
  record = found else return true
  every decision in record.decisions {
    if stands_for(decision, preview) {
      decision.choice == choice
        and decision.had_left == facts.has_left(chosen_at)
        and (choice is :nothing or record.facts.has_same_value(facts, preview.topic))
    }
  }
}

proof fn release_has_answer(
  lines: [Line],
  questions: [Question],
  question: Question,
  record: Record?,
  preview: Preview,
  pressed: Option,
  facts: Facts,
  chosen_at: Moment,
  released_at: Moment,
) {
  require questions.has(question)
  require question.topic() == preview.topic and question.written() == preview.question
  require answers.answer(question, facts, pressed.choice, chosen_at) == pressed.answer
  require is_as_chosen(record, preview, pressed.choice, facts, chosen_at)
  require rules.is_allowed(lines, preview.request_id, questions, record, released_at)
  require rules.is_whole(lines, preview.request_id, questions, record, released_at)
  claim lines.all(line => line.answer.is_silent())
    or lines.has(Line { topic: preview.topic, question: preview.question, answer: pressed.answer })
}
