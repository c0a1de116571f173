// How values and questions have to read, for the claims on the code that words them. This calls
// none of that code, so that a slip there can't pass by being on both sides of a claim.
import time { Date }
import ./facts { Facts }
import ./questions { MinimumPay, Question }

// The fact on the record that a question is about.
pub spec fn value_asked_for(question: Question, facts: Facts) -> [u8] {
  match question {
    :title(_) => facts.title.bytes
    :start_date(_) => of_date(facts.start_date)
    :pay(_) => of_cents(facts.pay.cents) + " a year".bytes
    :end_date(_) if facts.end_date is some(last_day) => of_date(last_day)
    :end_date(_) => "Open-ended".bytes
  }
}

// A yes or no only means something if the question names the minimum that it was compared with.
pub spec fn of_question(question: Question) -> [u8] {
  match question {
    :title(none) => "What is their job title?".bytes
    :title(some(expected)) => "Is their job title “{expected}”?".bytes
    :start_date(none) => "What is their start date?".bytes
    :start_date(some(latest)) =>
      "Is their start date on or before ".bytes + of_date(latest) + "?".bytes
    :pay(none) => "What is their pay, before tax?".bytes
    :pay(some(MinimumPay { amount, period: :year })) =>
      "Is their pay at least ".bytes + of_cents(amount.cents) + " a year, before tax?".bytes
    :pay(some(MinimumPay { amount, period: :month })) =>
      "Is their pay at least ".bytes + of_cents(amount.cents) + " a month, before tax?".bytes
    :end_date(none) => "What is their end date?".bytes
    :end_date(some(earliest)) =>
      "Does their employment last until at least ".bytes + of_date(earliest) + "?".bytes
  }
}

pub spec fn of_cents(cents: Int) -> [u8] {
  dollars = "$".bytes + decimal_with_commas(cents / 100)
  if cents % 100 == 0 { dollars } else { dollars + ".".bytes + zero_padded(cents % 100, 2) }
}

pub spec fn of_date(date: Date) -> [u8] {
  "{time.month_names[date.month - 1]} {date.day}, {date.year}".bytes
}
