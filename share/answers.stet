// What an outsider is told, for each choice that an employee can make.
import ./facts { Facts, Topic }
import ./questions { Question }
import ./wording

pub type Choice = exact | yes_or_no | nothing

pub table Choice.tells_less_than(self, other: Choice) -> Bool {
  :nothing   | :exact or :yes_or_no => true
  :yes_or_no | :exact               => true
  _          | _                    => false
}

// With neither part, this is silence.
pub data Answer { value: Text? = none, is_met: Bool? = none }

pub fn Answer.is_silent(self) -> Bool { @value is none and @is_met is none }

pub fn Answer.written(self) -> Text {
  // This is the last step before the screen, so a yes mustn't turn into a no here.
  claim match (@is_met, @value) {
    (none, none) => result == "No answer"
    (none, some(value)) => result == value
    (some(true), none) => result == "Yes"
    (some(false), none) => result == "No"
    (some(true), some(value)) => result == "Yes: {value}"
    (some(false), some(value)) => result == "No: {value}"
  }

  verdict = @is_met.map(is_met => Text(if is_met { "Yes" } else { "No" }))
  match (verdict, @value) {
    (some(word), some(value)) => "{word}: {value}"
    (some(only), none) | (none, some(only)) => only
    (none, none) => "No answer"
  }
}

// A question and its answer, in the words that the outsider reads.
pub data Line { key topic: Topic, question: Text, answer: Answer }

pub fn Line.new(question: Question, take answer: Answer) -> Line {
  claim result.question == wording.of_question(question) and result.answer == answer

  Line { topic: question.topic(), question: question.written(), answer }
}

// A yes or no needs a minimum to compare with.
pub fn choices_for(question: Question) -> List<Choice> {
  Choice.all.filter(choice => choice is not :yes_or_no or question.has_minimum())
}

// A leaver's title and pay are only what they used to be, and meet no minimum.
pub fn answer(question: Question, facts: Facts, choice: Choice, now: Moment) -> Answer {
  spec is_past = question is :title(_) | :pay(_) and facts.has_left(now)
  spec on_record = wording.value_asked_for(question, facts)
  claim (result.value is not none) == (choice is :exact)
  claim if result.value is some(value) {
    value == if is_past { "Formerly ".bytes + on_record } else { on_record }
  }

  claim if choice is not :nothing {
    result.is_met
      == if is_past and question.has_minimum() { some(false) } else { question.is_met_by(facts) }
  }

  // Whatever else it says, it can't be read as confirming a job that has ended.
  claim if is_past {
    result.is_met != true and (result.value is not some(words) or words.starts_with("Formerly "))
  }

  topic = question.topic()
  is_former = topic.ends_with_job() and facts.has_left(now)
  is_met = question.is_met_by(facts).map(would_meet => would_meet and not is_former)
  match choice {
    :exact if is_former => Answer { value: "Formerly {facts.written(topic)}", is_met }
    :exact => Answer { value: facts.written(topic), is_met }
    :yes_or_no => Answer { is_met }
    :nothing => Answer {}
  }
}

// An outsider can't tell two employees apart by anything that they weren't allowed to learn.
pub proof fn gives_away_no_more(
  question: Question,
  one: Facts,
  other: Facts,
  choice: Choice,
  now: Moment,
) {
  claim answer(question, one, :nothing, now) == Answer { value: none, is_met: none }

  // A yes or no holds only whether the minimum is met, so a leaver's no is like anyone else's.
  claim if meets(question, one, now) == meets(question, other, now) {
    answer(question, one, :yes_or_no, now) == answer(question, other, :yes_or_no, now)
  }

  // An answer about one fact says nothing of the others, except that a title or pay shows whether
  // they've left. It never shows when they did, or that they're going to.
  spec is_same_answer = answer(question, one, choice, now) == answer(question, other, choice, now)
  spec is_as_current = one.has_left(now) == other.has_left(now)
  claim if question is :title(_) and one.title == other.title and is_as_current { is_same_answer }
  claim if question is :start_date(_) and one.start_date == other.start_date { is_same_answer }
  claim if question is :pay(_) and one.pay == other.pay and is_as_current { is_same_answer }
  claim if question is :end_date(_) and one.end_date == other.end_date { is_same_answer }
}

spec fn meets(question: Question, facts: Facts, now: Moment) -> Bool {
  question.is_met_by(facts) == true
    and not (question is :title(_) | :pay(_) and facts.has_left(now))
}
