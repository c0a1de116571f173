// What an outsider can ask, and how it's compared with the facts.
import time { Date }
import unicode
import ./dollars { Dollars }
import ./facts { Facts, Title, Topic, written_date }
import ./spelling

pub table Period | in_a_year: Int {
  year           | 1
  month          | 12
}

pub data MinimumPay { amount: Dollars, period: Period }

// Each case holds the minimum to be met, if the outsider named one.
pub type Question =
  | title(expected: Title?)
  | start_date(latest: Date?)
  | pay(least: MinimumPay?)
  | end_date(earliest: Date?)

pub fn Question.topic(self) -> Topic {
  match self {
    :title(_) => :title
    :start_date(_) => :start_date
    :pay(_) => :pay
    :end_date(_) => :end_date
  }
}

pub fn Question.has_minimum(self) -> Bool {
  self is :title(some(_)) | :start_date(some(_)) | :pay(some(_)) | :end_date(some(_))
}

pub fn Question.written(self) -> Text {
  match self {
    :title(none) => "What is their job title?"
    :title(some(expected)) => "Is their job title “{expected}”?"
    :start_date(none) => "What is their start date?"
    :start_date(some(latest)) => "Is their start date on or before {written_date(latest)}?"
    :pay(none) => "What is their pay, before tax?"
    :pay(some(least)) => "Is their pay at least {least.amount} a {least.period.name}, before tax?"
    :end_date(none) => "What is their end date?"
    :end_date(some(earliest)) =>
      "Does their employment last until at least {written_date(earliest)}?"
  }
}

// Returns none if the question has no minimum. A monthly one is multiplied up to a year, so that
// nothing is rounded. This only compares, and it's `answers.answer` that allows for leaving.
pub fn Question.is_met_by(self, facts: Facts) -> Bool? {
  claim match self {
    :pay(some(MinimumPay { amount, period: :year })) => result == (facts.pay.cents >= amount.cents)
    :pay(some(MinimumPay { amount, period: :month })) =>
      result == (facts.pay.cents >= 12 * amount.cents)
    :start_date(some(latest)) => result == (facts.start_date == latest or facts.start_date < latest)
    :title(some(expected)) => result == are_same_title(facts.title, expected)
    :end_date(some(earliest)) =>
      result == not (facts.end_date is some(last_day) and last_day < earliest)
    else => result is none
  }

  // Whatever counts as the same title, the one on the record is never denied.
  claim if self is :title(some(expected)) and facts.title == expected { result == true }

  match self {
    :title(expected) => spelling.key(facts.title) == spelling.key(try expected)
    :start_date(latest) => facts.start_date <= try latest
    :pay(least) => facts.pay.cents >= (try least).cents_a_year()
    :end_date(none) => none
    :end_date(some(earliest)) => facts.end_date is not some(last_day) or last_day >= earliest
  }
}

// They have the same words in the same order, apart from capitals and typography.
spec fn are_same_title(one: Str, other: Str) -> Bool {
  words = unicode.words(spelling.plain(spelling.narrow(one)))
  other_words = unicode.words(spelling.plain(spelling.narrow(other)))
  words.size == other_words.size and every i in 0..words.size {
    spelling.letters(words[i]) == spelling.letters(other_words[i])
  }
}

fn MinimumPay.cents_a_year(self) -> Int { @amount.cents * @period.in_a_year }
