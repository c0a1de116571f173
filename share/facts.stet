// What the personnel office knows about an employee.
import time { Date }
import ./dollars { Dollars }

// A form shows the message that follows each `where`.
pub type Name = Text
  where not it.is_blank() and it.char_count() <= 100, "Enter a name of up to 100 characters."

pub type Title = Text
  where not it.is_blank() and it.char_count() <= 100, "Enter a job title of up to 100 characters."

// `pay` is a year's pay, before tax. `end_date` is their last day of employment, past or future.
pub data Facts { title: Title, start_date: Date, pay: Dollars, end_date: Date? = none }
  where end_date is not some(last_day) or start_date <= last_day,
    "The end date can't be before the start date."

pub table Topic | label: Str   | noun: Str {
  title         | "Job title"  | "job title"
  start_date    | "Start date" | "start date"
  pay           | "Pay"        | "pay"
  end_date      | "End date"   | "end date"
}

// Whether this fact stops being current when someone leaves.
pub fn Topic.ends_with_job(self) -> Bool { self is :title | :pay }

pub fn Facts.has_left(self, now: Moment) -> Bool {
  // The rules and the code both call this, so only this claim would notice a mistake in it.
  claim if 0 < time.date(now).year < 9999 {
    result == (@end_date is some(last_day) and now >= last_day.start_of_day() + 24h)
  }

  @end_date is some(last_day) and last_day < time.date(now)
}

// Whether a consent to answers about this topic would outlast a change to `other`, made `now`.
pub fn Facts.agrees_with(self, other: Facts, topic: Topic, now: Moment) -> Bool {
  if topic.ends_with_job() and @has_left(now) != other.has_left(now) { return false }
  @has_same_value(other, topic)
}

pub fn Facts.has_same_value(self, other: Facts, topic: Topic) -> Bool {
  match topic {
    :title => @title == other.title
    :start_date => @start_date == other.start_date
    :pay => @pay == other.pay
    :end_date => @end_date == other.end_date
  }
}

// The value as an outsider would read it.
pub fn Facts.written(self, topic: Topic) -> Text {
  match topic {
    :title => @title
    :start_date => written_date(@start_date)
    :pay => "{@pay} a year"
    :end_date => @end_date.map(written_date) else "Open-ended"
  }
}

pub fn written_date(date: Date) -> Text {
  "{time.month_names[date.month - 1]} {date.day}, {date.year}"
}
