import ./dollars { usd }

pub fn day(text: Str) -> Date { Date.parse(text) else panic("that isn't a date") }

pub fn usual_facts() -> Facts {
  Facts { title: "Site Engineer", start_date: day("2021-06-14"), pay: usd("84,000") }
}

pub fn starting_on(first_day: Str) -> Facts {
  Facts { ..usual_facts(), start_date: day(first_day) }
}

pub fn ending_on(last_day: Str) -> Facts { Facts { ..usual_facts(), end_date: day(last_day) } }

pub fn moment(text: Str) -> Moment { time.parse(text) else panic("that isn't a time") }

test "someone has left once their last day is over, in UTC" {
  facts = ending_on("2027-03-02")
  expect not facts.has_left(moment(each("2027-03-02T23:59:59.999Z", "2027-03-03T08:00:00+09:00")))
  expect facts.has_left(moment(each("2027-03-03T00:00:00Z", "2028-01-01T00:00:00Z")))
  expect not each(usual_facts(), ending_on("9999-12-31")).has_left(moment("9999-12-31T23:59:59Z"))
}
