import sim
import server/scenarios
import ./command { card_for, card_with_names, check_card }
import ./sample_names { any_name, any_plan, with_names }
import ./sample_plans { grey_crag_card, grey_crag_with_escapes, level_walk }
import ./samples { any_hike }

test "a card fits its width, and loses nothing to do so" (size: u8) {
  route = any_hike(size)
  names = List.filled_by(route.junctions.size, at => "J{at}{any_name()}")
  card = card_with_names(route, names)
  for line in card.lines() { expect unicode.display_width(line) <= 50 }

  var expected = card_with_names(route, [])
  for at, name in names { expected = expected.replace("J{at}", name) }
  expect card.words().list().join("") == expected.words().list().join("")
}

test "a long name doesn't push the times to leave off the card" {
  card = card_for(level_walk.replace("Mühle", "Patterdale post office"))
  expect card.contains("""
    Inn        09:00                        09:20
    Patterdale post office
               10:00  09:54-10:09    20     10:49
    Station    11:21  11:07-11:37
    """)
}

test "a line that runs on doesn't look like another junction's entry" {
  shortcuts =
    "shortcut The old lane, to Station, 3 km\nsection Gate, 1 km\nshortcut Steps, to Station, 0 km"
  card = card_for(level_walk.replace("rest 20 min", shortcuts))
  expect card.contains("Mühle: The old lane is no quicker than Steps at\n  Gate.\n")
}

test "a name can't send commands to the terminal" {
  expect not card_for("title \u{1b}[2J\n" + level_walk.replace("Inn", "\u{1b}[2J"))
    .contains("\u{1b}")
}

test "a control character is shown as U+FFFD, but a zero-width non-joiner is kept" {
  (written, shown) = each(("\u{7}", "\u{fffd}"), ("\u{9b}", "\u{fffd}"), ("\u{200c}", "\u{200c}"))
  card = card_for("title A{written}B\n" + level_walk.replace("Inn", "C{written}D"))
  expect card.starts_with("A{shown}B\n") and card.contains("\nC{shown}D  ")
}

test "direction marks, and a tab in the title, leave no trace on the card" with scenarios {
  input = grey_crag_with_escapes()
    .replace(" 14 October", "\t14 October\u{200e}")
    .replace("Tarn", "Tarn\u{200f}")
    .replace("Mill inn", "\u{2068}Mill inn\u{2069}")
  check_card(input, grey_crag_card())
}

test "a title keeps its no-break spaces" {
  expect card_for("title Walk  on 14\u{a0}May\n{level_walk}").starts_with("Walk on 14\u{a0}May\n")
}

const direction_marks =
  "\u{61c}\u{200e}\u{200f}\u{202a}\u{202b}\u{202c}\u{202d}\u{202e}\u{2066}\u{2067}\u{2068}\u{2069}"

fn any_marks() -> Text {
  List.filled_by(Sim.below(3), _ => "{sim.one_of(direction_marks.char_list())}").join("")
}

test "a plan with direction marks, or tabs between words, gets the card that it would without" (
  seed: u32,
) {
  (text, ending) = (any_plan(seed), any_name())
  before = any_marks() + sim.one_of(["", " "])
  between = any_marks() + sim.one_of([" ", "\t", " {any_marks()} "]) + any_marks()
  after = sim.one_of(["", " "]) + any_marks()
  marked = with_names(text, name => "{before}{name}{between}{ending}{after}")
  unmarked = with_names(text, name => "{name} {ending}")
  expect card_for("title {before}Walk{between}{ending}{after}\n{marked}", count: 3)
    == card_for("title Walk {ending}\n{unmarked}", count: 3)
}
