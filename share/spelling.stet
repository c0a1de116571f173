// Compares a title or a name that an outsider typed with the one that a clerk did.
import unicode

// Raise this whenever `key` could give another answer about a title, as a new version of Unicode
// may too. That cancels the consents to titles that were previewed before.
pub const version = 2

// Two texts have the same key if they differ only in capitals, spacing and typography.
pub fn key(text: Str) -> List<Text> {
  unicode.words(plain(narrow(text))).map(word => letters(word))
}

// Undoes what a Japanese or Chinese keyboard does to text.
pub fn narrow(text: Str) -> Text {
  claim utf8_chars(result).size == utf8_chars(text).size
  claim every at, code in utf8_chars(text) {
    0xff01 <= code <= 0xff60 or 0xffe0 <= code <= 0xffe6 or utf8_chars(result)[at] == code
  }

  var narrowed = ""
  for char in text.chars { narrowed.push_char(narrow_char(char)) }
  narrowed
}

fn narrow_char(char: Char) -> Char {
  match char {
    '！'..='～' => Char(u8(u32(char) - 0xfee0))  // These are in the same order as ASCII.
    '｟' => '⦅'
    '｠' => '⦆'
    '￠' => '¢'
    '￡' => '£'
    '￢' => '¬'
    '￣' => '¯'
    '￤' => '¦'
    '￥' => '¥'
    '￦' => '₩'
    else => char
  }
}

// A word without its capitals. Turkish pairs i with İ and ı with I, so all four have to count as
// one. By now an İ is an i and a separate dot.
pub fn letters(word: Str) -> Text {
  // The claim on titles calls this too, so it wouldn't notice if other accents were lost here.
  spec folded = unicode.nfd(unicode.name_key(word))
  claim folded.contains("ı") or folded.contains("i\u{307}") or result == folded

  unicode.nfd(unicode.name_key(word)).replace("ı", "i").replace("i\u{307}", "i")
}

// Undoes what a phone or a word processor does to text.
pub fn plain(text: Str) -> Text {
  // The claim on titles calls this too, so it wouldn't notice if letters were lost here.
  claim utf8_chars(result).filter(is_ordinary) == utf8_chars(text).filter(is_ordinary)

  var kept = ""
  for char in text.chars {
    if plain_char(char) is some(replacement) { kept.push_char(replacement) }
  }

  kept
}

// Leaves out the unseen characters that `key` ignores, since some would show the rest in another
// order than it's compared in. The two joiners can't, and Persian and other scripts need them.
pub fn without_unseen(text: Str) -> Text {
  var kept = ""
  for char in text.chars {
    if plain_char(char) is not none or char is '\u{200c}' | '\u{200d}' { kept.push_char(char) }
  }

  kept
}

// Whether this can be seen, and isn't an apostrophe, a double quote or a dash.
spec fn is_ordinary(code: Int) -> Bool {
  0 <= code <= 0x10ffff
    and Char.of(u32(code)) is some(char)
    and not unicode.is_default_ignorable(char)
    and char is not '\'' | '\u{2018}' | '\u{2019}' | '\u{2bc}' | '\u{b4}'
    and char is not '"' | '\u{201c}'..='\u{201f}'
    and char is not '-' | '\u{2010}'..='\u{2015}' | '\u{2212}'
}

fn plain_char(char: Char) -> Char? {
  match char {
    '\u{2018}' | '\u{2019}' | '\u{2bc}' | '\u{b4}' => '\''
    '\u{201c}'..='\u{201f}' => '"'
    '\u{2010}'..='\u{2015}' | '\u{2212}' => '-'

    // These can't be seen, but they change the order in which the rest is shown.
    '\u{202a}'..='\u{202e}' | '\u{2066}'..='\u{2069}' => char
    _ if unicode.is_default_ignorable(char) => none
    else => char
  }
}
