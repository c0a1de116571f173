// Compares a title or a name that an outsider typed with the one that a clerk did.
import unicode

// Two texts have the same key if they differ only in capitals, spacing and typography.
pub fn key(text: Str) -> List<Text> {
  unicode.words(plain(text)).map(word => unicode.name_key(word))
}

// Undoes what a phone or a word processor does to text.
pub fn plain(text: Str) -> Text {
  // The claim on titles calls this too, so it wouldn't notice if letters were lost here.
  claim utf8_chars(result).filter(is_ordinary) == utf8_chars(text).filter(is_ordinary)

  var kept = ""
  for char in text.chars {
    if plain_char(char) is some(replacement) { kept.push_char(replacement) }
  }

  kept
}

// Leaves out the unseen characters that `key` ignores, since some would show the rest in another
// order than it's compared in. The two joiners can't, and Persian and other scripts need them.
pub fn without_unseen(text: Str) -> Text {
  var kept = ""
  for char in text.chars {
    if plain_char(char) is not none or char is '\u{200c}' | '\u{200d}' { kept.push_char(char) }
  }

  kept
}

// Whether this can be seen, and isn't an apostrophe or a dash.
spec fn is_ordinary(code: Int) -> Bool {
  0 <= code <= 0x10ffff
    and Char.of(u32(code)) is some(char)
    and not unicode.is_default_ignorable(char)
    and char is not '\'' | '\u{2018}' | '\u{2019}' | '\u{2bc}' | '-' | '\u{2010}'..='\u{2015}'
}

fn plain_char(char: Char) -> Char? {
  match char {
    '\u{2018}' | '\u{2019}' | '\u{2bc}' => '\''
    '\u{2010}'..='\u{2015}' => '-'

    // These can't be seen, but they change the order in which the rest is shown.
    '\u{202a}'..='\u{202e}' | '\u{2066}'..='\u{2069}' => char
    _ if unicode.is_default_ignorable(char) => none
    else => char
  }
}
