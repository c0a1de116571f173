// What an outsider is told, for each choice that an employee can make.
import ./facts { Facts, Topic }
import ./questions { Question }
import ./wording

pub type Choice = exact | yes_or_no | nothing

pub table Choice.tells_less_than(self, other: Choice) -> Bool {
  :nothing   | :exact or :yes_or_no => true
  :yes_or_no | :exact               => true
  _          | _                    => false
}

// With neither part, this is silence.
pub data Answer { value: Text? = none, is_met: Bool? = none }

pub fn Answer.is_silent(self) -> Bool { @value is none and @is_met is none }

pub fn Answer.written(self) -> Text {
  // This is the last step before the screen, so a yes mustn't turn into a no here.
  claim match (@is_met, @value) {
    (none, none) => result == "No answer"
    (none, some(value)) => result == value
    (some(true), none) => result == "Yes"
    (some(false), none) => result == "No"
    (some(true), some(value)) => result == "Yes: {value}"
    (some(false), some(value)) => result == "No: {value}"
  }

  verdict = @is_met.map(is_met => Text(if is_met { "Yes" } else { "No" }))
  match (verdict, @value) {
    (some(word), some(value)) => "{word}: {value}"
    (some(only), none) | (none, some(only)) => only
    (none, none) => "No answer"
  }
}

// A question and its answer, in the words that the outsider reads.
pub data Line { key topic: Topic, question: Text, answer: Answer }

pub fn Line.new(question: Question, take answer: Answer) -> Line {
  claim result.question == wording.of_question(question) and result.answer == answer

  Line { topic: question.topic(), question: question.written(), answer }
}

// A yes or no needs a minimum to compare with.
pub fn choices_for(question: Question) -> List<Choice> {
  Choice.all.filter(choice => choice is not :yes_or_no or question.has_minimum())
}

pub fn answer(question: Question, facts: Facts, choice: Choice) -> Answer {
  claim (result.value is not none) == (choice is :exact)
  claim if result.value is some(value) { value == wording.value_asked_for(question, facts) }
  claim if choice is not :nothing { result.is_met == question.is_met_by(facts) }

  match choice {
    :exact => Answer { value: facts.written(question.topic()), is_met: question.is_met_by(facts) }
    :yes_or_no => Answer { is_met: question.is_met_by(facts) }
    :nothing => Answer {}
  }
}

// An outsider can't tell two employees apart by anything that they weren't allowed to learn.
pub proof fn gives_away_no_more(question: Question, one: Facts, other: Facts, choice: Choice) {
  claim answer(question, one, :nothing) == Answer { value: none, is_met: none }
  claim if question.is_met_by(one) == question.is_met_by(other) {
    answer(question, one, :yes_or_no) == answer(question, other, :yes_or_no)
  }

  // An answer about one fact says nothing of the others.
  spec is_same_answer = answer(question, one, choice) == answer(question, other, choice)
  claim if question is :title(_) and one.title == other.title { is_same_answer }
  claim if question is :start_date(_) and one.start_date == other.start_date { is_same_answer }
  claim if question is :pay(_) and one.pay == other.pay { is_same_answer }
  claim if question is :end_date(_) and one.end_date == other.end_date { is_same_answer }
}
