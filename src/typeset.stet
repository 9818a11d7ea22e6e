// Fits text to the card, whatever it says.
import printf
import unicode { Align }
import unicode/wrapping

// In columns. This fits across an A6 card in 9-point type.
const width = 50
const indent = "  "
const column_gap = 2  // This is what unicode.format_table leaves.

// Rules a line between the panels that have something to say.
pub fn join_panels(panels: [Text]) -> Text {
  panels.filter(panel => not panel.is_empty()).join("-".repeat(width) + "\n")
}

// A line that runs on is indented, or a junction's name there would look like a new entry.
pub fn wrap(text: Str) -> Text {
  room = width - indent.size
  printable = printf.replace_control_chars(text)
  lines = wrapping.at_spaces(
    printable.words().map(word => split_word(word, room)).join(" "),
    F64(room),
    part => F64(unicode.display_width(part)),
  )

  lines.join("\n{indent}") + "\n"
}

// For a line that belongs to the entry above it.
pub fn wrap_indented(text: Str) -> Text { indent + wrap(text) }

// Puts spaces in a word that's wider than a line, as a title in Japanese may be.
fn split_word(word: Str, room: Int) -> Text {
  var text = "", used = 0
  for c in word.chars {
    columns = unicode.display_width("{c}")
    if used + columns > room {
      text.push(' ')
      used = 0
    }

    text.push_char(c)
    used += columns
  }

  text
}

// A name that's too wide for the first column goes on the line above its figures.
pub fn fit_table(take rows: List<List<Text>>, alignments: [Align]) -> Text {
  var room = width
  for column in 1..rows[0].size {
    widest = rows.map(row => unicode.display_width(row[column])).max() else panic("there's a row")
    room -= column_gap + widest
  }

  var above = List.filled(rows.size, Text())
  for at, edit row in rows {
    if unicode.display_width(row[0]) > room { above[at] = wrap(replace(edit row[0], "")) }
  }

  var text = ""
  for at, line in unicode.format_table(rows, alignments).lines() { text += "{above[at]}{line}\n" }

  text
}

// Leaves out direction marks, and any space that one leaves over, and makes a tab a space. Either
// would otherwise be shown as U+FFFD. Unlike spelling.single_spaced, this keeps a title's no-break
// spaces.
pub fn tidy(text: Str) -> Text {
  unmarked = unicode.split_where(text, is_direction_mark).join("")
  unmarked.words().list().join(" ")
}

// These are Unicode's Bidi_Control characters.
fn is_direction_mark(c: Char) -> Bool {
  c is '\u{61c}' | '\u{200e}' | '\u{200f}' | '\u{202a}'..='\u{202e}' | '\u{2066}'..='\u{2069}'
}
