// An amount of pay, which is read and printed as people write it, as in $84,000 or $1,250.50.

pub type Cents = Int where 1 <= it <= 99_999_999_999

pub data Dollars { cents: Cents }

pub Dollars is Shown {
  fn text(self) -> Text {
    whole = (@cents / 100).with_commas()
    if @cents % 100 == 0 { "${whole}" } else { "${whole}.{(@cents % 100).zero_pad(2)}" }
  }
}

pub Dollars is FromText {
  misfit = "Enter an amount above zero, such as 4,500 or 62,400.50."

  fn read(text: Str) -> Dollars? {
    (whole, fraction) = (text.trim().strip_prefix("$") else text.trim()).cut('.')
    dollars = try read_whole(whole)
    if not (0 <= dollars <= 999_999_999) { return none }
    Dollars { cents: try Cents.of(dollars * 100 + try read_fraction(fraction else "00")) }
  }
}

// A comma has to separate thousands, so that 4,50 isn't taken for 450.
fn read_whole(text: Str) -> Int? {
  for position, group in text.split(',').list() {
    if group.is_empty() or (position > 0 and group.size != 3) { return none }
  }

  text.replace(",", "").parse_digits(10)
}

fn read_fraction(text: Str) -> u8? {
  digits = try u8.of(try text.parse_digits(10))
  match text.size {
    1 => u8.of(Int(digits) * 10)
    2 => digits
    else => none
  }
}
