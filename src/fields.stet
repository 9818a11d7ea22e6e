// Reads what follows the first word of a line in a plan, such as "Hut, 2.4 km, up 120 m".
import unicode
import ./clock { ClockTime, Minutes, minutes_in_day }
import ./deadline { Dark }
import ./forgotten_comma
import ./measure { Measure }
import ./spelling

pub data Mistake { message: Text }

// A name, and then fields in any order. Reading a field removes it, so what's left is a mistake.
pub type Fields { pub readonly name: Text, unread: List<Text> }

pub fn Fields.new(text: Str) -> Fields {
  parts = split_fields(text)
  if parts.any(part => part.has(',')) {
    fail Mistake { message: "write numbers without commas, as in 2.4 or 1200" }
  }

  // Names that differ only in their spaces would look the same on the card.
  var unread = parts.map(spelling.single_spaced)
  name = unread.remove(0)
  if name.is_empty() { fail Mistake { message: "the name is missing" } }
  refuse_field_in(name)
  Fields { name, unread }
}

pub fn Fields.optional(edit self, measure: Measure) -> F32? {
  if @unread.first_where(field => measure.is_unclear_in(field)) is some(unclear) {
    fail Mistake {
      message: "\"{unclear}\" is unclear. Write thousands without a point, as in 1200",
    }
  }

  at = try @unread.find_where(field => measure.number_in(field) is not none)
  field = @unread.remove(at)
  if measure.number_in(field) is some(number) and measure.low <= number <= measure.high {
    return number
  }

  fail Mistake {
    message: "\"{field}\" must be from {measure.low} to {measure.high} {measure.unit}",
  }
}

pub fn Fields.required(edit self, measure: Measure) -> F32 {
  @optional(measure) else fail Mistake {
    message: "expected a name, a comma and a {measure.name} such as {measure.example}",
  }
}

pub fn Fields.time(edit self) -> ClockTime {
  if @unread.is_empty() {
    fail Mistake { message: "expected a name, a comma and a time such as 08:30" }
  }

  read_time(@unread.remove(0))
}

pub fn Fields.destination(edit self) -> Text {
  at = @unread.find_where(field => field.starts_with("to ")) else fail Mistake {
    message: "expected a name, a comma and a destination such as \"to Bus stop\"",
  }

  field = @unread.remove(at)
  field.trim_prefix("to ")
}

// No junction has to have this name, so nothing else would notice a field that had joined it.
pub fn Fields.destination_off_route(edit self) -> Text {
  place = @destination()
  refuse_field_in(place)
  place
}

// Returns none for "no bus".
pub fn Fields.bus(edit self) -> ClockTime? {
  at = @unread.find_where(field => field == "no bus" or field.starts_with("bus "))
    else fail Mistake { message: `expected a bus such as "bus 16:45", or "no bus"` }

  field = @unread.remove(at)
  read_time(try field.strip_prefix("bus "))
}

// Looks only at the next field, and reads it just as a spare line is read.
fn Fields.spare(edit self) -> Minutes? {
  (label, written) = cut_first_word(try @unread.first())
  if label != "spare" { return none }
  minutes = read_minutes(written)
  @unread.remove(0)
  minutes
}

pub fn Fields.refuse_unread(self) {
  field = @unread.first() else return
  fail Mistake { message: "\"{field}\" doesn't belong on this line, or is given twice" }
}

// A comma between digits doesn't end a field, or "Hut 2,4 km" would be 4 km to "Hut 2".
fn split_fields(text: Str) -> List<Str> {
  var parts = List<Str>(), from = 0
  for at in 0..=text.size {
    if at == text.size or (text[at] == ',' and not is_between_digits(text, at)) {
      parts.push(unicode.trim(text[from..at]))
      from = at + 1
    }
  }

  parts
}

fn is_between_digits(text: Str, at: Int) -> Bool {
  0 < at < text.size - 1 and text[at - 1].is_digit() and text[at + 1].is_digit()
}

fn refuse_field_in(name: Str) {
  field = forgotten_comma.field_in(name) else return
  fail Mistake { message: "expected a name and a comma before \"{field}\"" }
}

// Reads "17:00" or "17:00, spare 30 min". The line has no name, so it doesn't go through
// Fields.new. Its time ends at the first comma, even before a digit, and a refusal quotes a field
// as it's written, even "1,5 min".
pub fn read_dark(text: Str) -> Dark {
  (first, rest) = text.cut(',')
  time = clock.parse(unicode.trim(first)) else fail not_a_time(text)
  after_time = rest else return Dark { time }
  var line = Fields { name: "", unread: split_fields(after_time).map(field => copy field) }
  spare = line.spare()
  line.refuse_unread()
  Dark { time, spare }
}

pub fn cut_first_word(text: Str) -> (Str, Str) {
  (word, after_word) = unicode.split_prefix_where(text, c => not c.is_space())
  (word, unicode.trim(after_word))
}

pub fn read_time(text: Str) -> ClockTime { clock.parse(text) else fail not_a_time(text) }

fn not_a_time(text: Str) -> Mistake {
  Mistake { message: "expected a time such as 16:45, not \"{text}\"" }
}

pub fn read_minutes(text: Str) -> Minutes {
  if text.strip_suffix("min") is some(digits)
      and unicode.trim(digits).parse_digits(10) is some(minutes)
      and minutes < minutes_in_day {
    return Minutes(minutes)
  }

  fail Mistake { message: "expected whole minutes under a day, such as 15 min, not \"{text}\"" }
}
