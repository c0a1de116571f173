// What the personnel office knows about an employee.
import time { Date }
import ./dollars { Dollars }

// A form shows the message that follows each `where`.
pub type Name = Text
  where not it.is_blank() and it.char_count() <= 100, "Enter a name of up to 100 characters."

pub type Title = Text
  where not it.is_blank() and it.char_count() <= 100, "Enter a job title of up to 100 characters."

// `pay` is a year's pay, before tax.
pub data Facts { title: Title, start_date: Date, pay: Dollars }
