import ./dollars { usd }

pub fn day(text: Str) -> Date { Date.parse(text) else panic("that isn't a date") }

pub fn usual_facts() -> Facts {
  Facts { title: "Site Engineer", start_date: day("2021-06-14"), pay: usd("84,000") }
}

pub fn ending_on(last_day: Str) -> Facts { Facts { ..usual_facts(), end_date: day(last_day) } }
