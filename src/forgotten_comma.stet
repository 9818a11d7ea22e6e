// Finds a field that has joined a name for want of a comma, as in "Summit up 1200 m". It looks only
// for measures with labels. Those are optional, so nothing else would notice that one was missing,
// and a name may well end in a bare number and unit, as in "Grey Crag 638 m".
import unicode
import ./measure { Measure }
import ./spelling

const most_words_in_measure = 3

// Returns the name from the field's first word on. Each of the two signs finds some that the other
// misses, and neither finds "Up +1200 m".
pub fn field_in(name: Str) -> Text? {
  words = unicode.words(name)
  keys = words.map(spelling.key)
  for at in 0..words.size {
    if begins_with_label_and_digit(keys[at..]) or is_whole_measure(words[at..]) {
      return words[at..].join(" ")
    }
  }

  none
}

// This sign allows for a field that's misspelled too, as in "Up 1 200 m", since keys have no case,
// and nothing invisible. But the number has to begin with a digit.
fn begins_with_label_and_digit(keys: [Text]) -> Bool {
  measure = Measure.all.first_where(known => begins_with_label(keys[0], known)) else return false
  next = keys[1..].first_where(later => not later.is_empty()) else ""
  after_label = keys[0].trim_prefix(measure.label) + next
  after_label.chars.first() is some(c) and unicode.is_digit(c)
}

// This sign allows for any number, as in "up +120 m". But the field has to be spelled exactly, with
// nothing after it.
fn is_whole_measure(words: [Str]) -> Bool {
  if words.size > most_words_in_measure { return false }
  field = words.join(" ")
  Measure.all.any(known => begins_with_label(field, known) and known.number_in(field) is not none)
}

fn begins_with_label(text: Str, measure: Measure) -> Bool {
  measure.label != "" and text.starts_with(measure.label)
}
