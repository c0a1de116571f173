import ./dollars { usd }
import ./facts { day, usual_facts }

pub fn pay_of_at_least(amount: Str, period: Period = :year) -> Question {
  :pay(MinimumPay { amount: usd(amount), period })
}

test "pay that equals the minimum meets it, and a cent less doesn't" {
  expect pay_of_at_least(each("83,999.99", "84,000")).is_met_by(usual_facts()) == true
  expect pay_of_at_least("84,000.01").is_met_by(usual_facts()) == false
}

test "a monthly minimum isn't helped by rounding" {
  question = pay_of_at_least("7,000", :month)
  expect question.is_met_by(usual_facts()) == true
  expect question.is_met_by(Facts { ..usual_facts(), pay: usd("83,999.99") }) == false
}

test "starting on the day named meets it, and a day later doesn't" {
  latest = day(each("2021-06-14", "2021-07-01", "2022-01-01", "9999-12-31"))
  too_early = day(each("2021-06-13", "2021-05-31", "2020-12-31"))
  expect Question.start_date(latest).is_met_by(usual_facts()) == true
  expect Question.start_date(too_early).is_met_by(usual_facts()) == false
}

test "a title has to match whole, apart from capitals and spacing" {
  expect Question.title(" site  ENGINEER ").is_met_by(usual_facts()) == true
  other: Title = each("Engineer", "Senior Site Engineer")
  expect Question.title(other).is_met_by(usual_facts()) == false
}

test "any kind of space separates a title's words" {
  pasted: Title = each("Site\u{a0}Engineer", "Site\u{2009}Engineer", "Site \u{3000}Engineer")
  expect Question.title(pasted).is_met_by(usual_facts()) == true
  expect Question.title("Site Engineer").is_met_by(Facts { ..usual_facts(), title: pasted }) == true
}

test "a title matches with a phone's apostrophe, or a character that can't be seen" {
  facts = Facts { ..usual_facts(), title: "Chef's Assistant" }
  typed: Title =
    each("Chef\u{2019}s Assistant", "Chef's Assis\u{ad}tant", "Chef's Assistant\u{200b}")
  expect Question.title(typed).is_met_by(facts) == true
}

test "a title matches from any keyboard and in Turkish capitals, but other accents count" {
  (title, expected, is_met) = each<(Title, Title, Bool)>(
    ("Co-Director", "Co\u{ff0d}Director", true),
    ("Co-Director", "Co\u{2212}Director", true),
    ("Driver's Mate", "Driver´s Mate", true),
    ("Driver's Mate", "Driver\u{ff07}s Mate", true),
    ("Engineer \"B\"", "Engineer “B”", true),
    ("IT Manager", "ＩＴ Manager", true),
    ("Satış Müdürü", "SATIŞ MÜDÜRÜ", true),
    ("İnsan Kaynakları Uzmanı", "insan kaynakları uzmanı", true),
    ("Café Manager", "Cafe Manager", false),
    ("Engineer I", "Engineer II", false),
    ("Satış Müdürü", "SATIS MUDURU", false),
    ("Διευθυντής", "ΔΙΕΥΘΥΝΤΗΣ", false),
    ("Manaġer", "Manager", false),
    ("Engineer 2", "Engineer ²", false),
  )
  expect Question.title(expected).is_met_by(Facts { ..usual_facts(), title }) == is_met
  expect Question.title(title).is_met_by(Facts { ..usual_facts(), title: expected }) == is_met
}

// The claim on titles rests on lib/unicode's words and capitals, and this test doesn't.
table Word | lower: Str | upper: Str {
  chef     | "chef"     | "CHEF"
  cafe     | "cafe"     | "CAFE"
  accented | "café"     | "CAFÉ"
  one      | "i"        | "I"
  two      | "ii"       | "II"
  its      | "chef's"   | "CHEF'S"
  many     | "chefs"    | "CHEFS"
  joined   | "i-i"      | "I-I"
  quoted   | "\"b\""    | "\"B\""
  dotless  | "satış"    | "SATIŞ"
  dotted   | "insan"    | "İNSAN"
}

type Words = List<Word> where 1 <= it.size <= 3

fn title_of(text: Str) -> Title { Title.of(text) else panic("that isn't a title") }

test "titles match only if they have the same words in the same order" (held: Words, other: Words) {
  facts = Facts { ..usual_facts(), title: title_of(held.map(word => word.lower).join(" ")) }
  for asked in [held, held.reversed(), held + other, other + held, other] {
    expected = title_of(asked.map(word => word.upper).join("  "))
    expect Question.title(expected).is_met_by(facts) == (asked == held)
  }
}

// What a phone or a word processor may do to a title, without changing how it reads.
const apostrophes = ["'", "\u{2018}", "\u{2019}", "\u{2bc}", "\u{b4}", "\u{ff07}"]
const quotes = ["\"", "\u{201c}", "\u{201d}", "\u{201e}", "\u{ff02}"]
const hyphens = ["-", "\u{2010}", "\u{2011}", "\u{2013}", "\u{2014}", "\u{2212}", "\u{ff0d}"]
const unseen = ["", "\u{ad}", "\u{200b}", "\u{200e}", "\u{2060}", "\u{feff}"]

// The last two are İ in two parts, and what a program's lower case makes of it.
const letters_i = ["i", "I", "ı", "İ", "\u{ff49}", "\u{ff29}", "I\u{307}", "i\u{307}"]

data Typography { apostrophe: u8, quote: u8, hyphen: u8, letter_i: u8, unseen: u8, unseen_at: u8 }

fn Typography.set(self, words: Words) -> Title {
  plain = words.map(word => word.lower).join(" ")
  at = unicode.grapheme_start(plain, Int(@unseen_at) % (plain.size + 1))
  text = "{plain[..at]}{unseen[Int(@unseen) % unseen.size]}{plain[at..]}"
    .replace("'", apostrophes[Int(@apostrophe) % apostrophes.size])
    .replace("-", hyphens[Int(@hyphen) % hyphens.size])
    .replace("\"", quotes[Int(@quote) % quotes.size])
    .replace("i", letters_i[Int(@letter_i) % letters_i.size])
  title_of(text)
}

test "typography changes no answer" (
  held: Words,
  other: Words,
  ours: Typography,
  theirs: Typography,
) {
  facts = Facts { ..usual_facts(), title: ours.set(held) }
  for asked in [held, other] {
    expect Question.title(theirs.set(asked)).is_met_by(facts) == (asked == held)
  }
}

// Unicode's own tables say what each one's ordinary form is. They take ￣ apart, to a space and a
// mark.
test "every full-width character counts as its ordinary form, and as no other" {
  codes = List.filled_by(96, i => 0xff01 + i) + List.filled_by(7, i => 0xffe0 + i)
  wide = codes.filter_map(code => Char.of(u32(code)))
  ordinary = wide.map(char => if char == '￣' { Text("¯") } else { unicode.nfkc("{char}") })
  for at, char in wide {
    for form in ordinary {
      facts = Facts { ..usual_facts(), title: title_of("Grade {form}") }
      expect Question.title(title_of("Grade {char}")).is_met_by(facts)
        == (form.lower_ascii() == ordinary[at].lower_ascii())
    }
  }
}

test "a title gets no yes if hidden controls would show its words in another order" {
  shown_reversed: Title =
    each("\u{202e}Site Engineer", "\u{2067}\u{2066}Site\u{2069} \u{2066}Engineer")
  expect Question.title(shown_reversed).is_met_by(usual_facts()) == false
}

test "a question is written with its minimum" {
  expect pay_of_at_least("4500", :month).written()
    == "Is their pay at least $4,500 a month, before tax?"
  expect Question.start_date(day("2026-12-01")).written()
    == "Is their start date on or before December 1, 2026?"
}
