pub fn usd(text: Str) -> Dollars { Dollars.read(text) else panic("that isn't an amount") }

test "an amount is read with or without its sign, commas and cents" {
  expect usd(each("84000", "84,000", " $84,000 ", "84000.00")).cents == 8_400_000
  expect usd(each("1,250.5", "$1250.50")).cents == 125_050
}

test "anything doubtful is refused" {
  expect Dollars.read(each("", "$", "0", "-5", "4,50", ",500", "84.000", "84k", "1.", "1e3"))
    is none
  expect Dollars.read(each("1,000,000,000", "99999999999999999999")) is none
}

test "cents are printed only if there are some" {
  expect usd("84000").text() == "$84,000"
  expect usd("1250.05").text() == "$1,250.05"
}

test "what's printed reads back" (cents: Cents) {
  expect Dollars.read(Dollars { cents }.text()) == Dollars { cents }
}
