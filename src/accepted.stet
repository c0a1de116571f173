// A server that refused everything would keep every rule, so these prove that the calls which lead
// to a response go through. Each sends back what a query has just shown. Nothing calls this code.
import calls { Seen }
import server/backend { Staff, Tx, User }
import ../share/answers { Answer }
import ../share/questions { Question }
import ./access
import ./consent { Option, Preview }
import ./desk
import ./record { Decision, Record }
import ./response
import ./rules
import ./state { State }
import ./waits

// An employee can press any option that they're shown for an open request.
pub fn choice_is_accepted(
  edit db: State,
  edit tx: Tx,
  user: User,
  id: Str,
  preview: Preview,
  pressed: Option,
) -> Bool fails nothing {
  claim result

  review = consent.review(user, db, tx.now, id) catch _ { return true }
  if review.status is not :open or not rules.has_each_topic_once(review.inquiry.questions) {
    return true
  }

  at = review.previews.find(preview) else return true
  if not preview.options.has(pressed) { return true }

  // `choose` finds a question by its topic, and this is why it finds the one that was previewed.
  spec question = review.inquiry.questions[at]
  proof topic_finds_question(review.inquiry.questions, question)
  prove question.topic() == preview.topic and answers.choices_for(question).has(pressed.choice)

  consent.choose(user, edit db, edit tx, Seen.of(preview), pressed.choice) catch _ { return false }
  true
}

// Until a press has been answered, the screen still shows the choice from before it. A second press
// may then be refused, but never if that would leave more allowed than the employee now wants.
pub fn taking_back_is_accepted(
  edit db: State,
  edit tx: Tx,
  user: User,
  id: Str,
  preview: Preview,
  shown_decision: Decision?,
  pressed: Option,
  allowed: Option,
) -> Bool fails nothing {
  claim result

  review = consent.review(user, db, tx.now, id) catch _ { return true }
  if review.status is not :open or not rules.has_each_topic_once(review.inquiry.questions) {
    return true
  }

  at = review.previews.find(preview) else return true
  if not preview.options.has(pressed) or not preview.options.has(allowed) { return true }
  saved = preview.decision else return true
  if saved.is_canceled or saved.choice != allowed.choice { return true }
  if not tells_more(allowed.answer, pressed.answer) { return true }

  spec question = review.inquiry.questions[at]
  proof topic_finds_question(review.inquiry.questions, question)
  prove question.topic() == preview.topic and answers.choices_for(question).has(pressed.choice)
  prove pressed.choice.tells_less_than(saved.choice)

  seen = Seen.of(Preview { ..preview, decision: shown_decision })
  consent.choose(user, edit db, edit tx, seen, pressed.choice) catch _ { return false }
  true
}

fn tells_more(one: Answer, other: Answer) -> Bool {
  (one.value is not none and other.value is none)
    or (one.is_met is not none and other.is_met is none)
}

proof fn topic_finds_question(questions: [Question], question: Question) {
  require rules.has_each_topic_once(questions) and questions.has(question)
  claim every other in questions {
    if other.topic() == question.topic() { other == question }
  }
}

// A clerk who is neither party can release an open request, once every answer has been chosen,
// unless a party is disabled, or a new hire has allowed other answers without their exact start
// date. `desk.one` claims to show them just what `case_for` gives.
pub fn release_is_accepted(edit db: State, edit tx: Tx, staff: Staff, id: Str) -> Bool
    fails nothing {
  claim result

  request = db.requests.get(id) else return true
  employee = access.employee_asked_about(db, User.of_staff(staff), request) else return true
  if tx.user_id == request.asker_id or tx.user_id == employee.id { return true }
  if tx.members.by_name(request.inquiry.employee_email)?.id == tx.user_id { return true }
  if tx.members.get(employee.id)?.disabled == true { return true }
  if tx.members.get(request.asker_id)?.disabled == true { return true }
  if db.letters.has(id) or request.is_withdrawn or tx.now >= request.inquiry.expires_at {
    return true
  }

  is_chosen = request.inquiry.questions.all(
    question => employee.record.decision(id, question.topic(), tx.now)?.is_canceled == false
  )
  if not is_chosen { return true }

  if waits_for_start(id, request.inquiry.questions, employee.record, tx.now) { return true }
  proof draft_waits_only_for_start(id, request.inquiry.questions, employee.record, tx.now)

  case = desk.case_for(db, tx.members, staff, id, tx.now) catch _ { return false }
  desk.release(staff, edit db, edit tx, Seen.of(case)) catch _ { return false }
  true
}

// This goes by what the employee chose, where the desk goes by the draft.
fn waits_for_start(id: Str, questions: [Question], record: Record, now: Moment) -> Bool {
  allows_more = questions.any(question => {
    question is not :start_date(_)
      and record.decision(id, question.topic(), now)?.choice != :nothing
  })

  allows_start = questions.any(question => question is :start_date(_))
    and record.decision(id, :start_date, now)?.choice == :exact
  now < record.facts.start_date.start_of_day() and allows_more and not allows_start
}

proof fn draft_waits_only_for_start(id: Str, questions: [Question], record: Record, now: Moment) {
  require questions.all(
    question => record.decision(id, question.topic(), now)?.is_canceled == false
  )
  require not waits_for_start(id, questions, record, now)
  claim waits.start_date_awaited(response.draft(id, questions, record, now), record, now) is none
}

// A clerk's screen for an open request has its buttons unless the case gives a refusal. So they can
// turn it down just when it gives none, and release it just when it's also ready.
pub fn offered_buttons_are_accepted(
  edit db: State,
  edit tx: Tx,
  staff: Staff,
  id: Str,
  is_release: Bool,
) -> Bool fails nothing {
  claim result

  if tx.user_id != staff.id { return true }
  case = desk.case_for(db, tx.members, staff, id, tx.now) catch _ { return true }
  if case.status is not :open { return true }

  is_offered = case.refusal is none and (case.stage is :ready or not is_release)
  if is_release {
    desk.release(staff, edit db, edit tx, Seen.of(case)) catch _ { return not is_offered }
  } else {
    desk.turn_down(staff, edit db, edit tx, Seen.of(case)) catch _ { return not is_offered }
  }

  is_offered
}
