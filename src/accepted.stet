// A server that refused everything would keep every rule, so these prove that the calls which lead
// to a response go through. Each sends back what a query has just shown. Nothing calls this code.
import calls { Seen }
import server/backend { Staff, Tx, User }
import ../share/answers
import ../share/questions { Question }
import ./access
import ./consent { Option, Preview }
import ./desk
import ./rules
import ./state { State }

// An employee can press any option that they're shown for an open request.
pub fn choice_is_accepted(
  edit db: State,
  edit tx: Tx,
  user: User,
  id: Str,
  preview: Preview,
  pressed: Option,
) -> Bool fails nothing {
  claim result

  review = consent.review(user, db, tx.now, id) catch _ { return true }
  if review.status is not :open or not rules.has_each_topic_once(review.inquiry.questions) {
    return true
  }

  at = review.previews.find(preview) else return true
  if not preview.options.has(pressed) { return true }

  // `choose` finds a question by its topic, and this is why it finds the one that was previewed.
  spec question = review.inquiry.questions[at]
  proof topic_finds_question(review.inquiry.questions, question)
  prove question.topic() == preview.topic and answers.choices_for(question).has(pressed.choice)

  consent.choose(user, edit db, edit tx, Seen.of(preview), pressed.choice) catch _ { return false }
  true
}

proof fn topic_finds_question(questions: [Question], question: Question) {
  require rules.has_each_topic_once(questions) and questions.has(question)
  claim every other in questions {
    if other.topic() == question.topic() { other == question }
  }
}

// A clerk who is neither party can release an open request, once every answer has been chosen.
pub fn release_is_accepted(edit db: State, edit tx: Tx, staff: Staff, id: Str) -> Bool
    fails nothing {
  claim result

  request = db.requests.get(id) else return true
  employee = access.employee_asked_about(db, User.of_staff(staff), request) else return true
  if tx.user_id == request.asker_id or tx.user_id == employee.id { return true }
  if db.letters.has(id) or request.is_withdrawn or tx.now >= request.inquiry.expires_at {
    return true
  }

  is_chosen = request.inquiry.questions.all(
    question => employee.record.decision(id, question.topic())?.is_canceled == false
  )
  if not is_chosen { return true }

  case = desk.one(staff, db, tx.now, id) catch _ { return false }
  desk.release(staff, edit db, edit tx, Seen.of(case)) catch _ { return false }
  true
}
