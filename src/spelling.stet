// Decides which names match. Pasted text may differ from typed text in ways that nobody can see.
import unicode

// Two names match if their keys are equal.
pub fn key(name: Str) -> Text {
  // These go first, since one may stand between two spaces, or between a letter and its accent.
  visible = unicode.split_where(name, unicode.is_default_ignorable).join("")
  var plain = ""
  for c in unicode.name_key(single_spaced(visible)).chars { plain.push_char(as_typed(c)) }
  plain
}

// Puts one plain space between words, in place of any of Unicode's, and none at the ends.
pub fn single_spaced(text: Str) -> Text { unicode.words(text).join(" ") }

fn as_typed(c: Char) -> Char {
  match c {
    '\u{2018}' | '\u{2019}' | '\u{2bc}' | '\u{b4}' | '`' => '\''
    '\u{201c}'..='\u{201e}' => '"'
    '\u{2010}'..='\u{2015}' => '-'
    else => c
  }
}
