import sim
import server/scenarios
import ./command { card_for, check_card, check_refusal }
import ./fields { Mistake }
import ./printed
import ./sample_names { any_invisible, any_plan, with_names }
import ./sample_plans { level_walk, summit_walk_with }

test "a shortcut goes to the first visit, though that has a curly apostrophe" with scenarios {
  input = """
    bus 16:00
    walker Ann, 4 km/h
    start Village, 09:00
    section Bridge, 2 km, up 100 m
    shortcut Ladder, to Miners' hut, 1 km, up 300 m
    section Miners’ hut, 3 km, up 300 m
    section Summit, 2 km, up 600 m
    section Miners' hut, 2 km, down 600 m
    section Village, 5 km, down 400 m
    """

  expected = """
    Start 09:00. Be down by 16:00.
    (last bus 16:00)
    The whole route is on time in 2% of trials.
    WARNING: no way down reaches 95%. Start earlier,
      or plan a shorter walk.
    --------------------------------------------------
    Junction  Arrive  Range        Rest  Leave by
    Village    09:00                        06:16
    Bridge     09:41  09:36-09:47           07:02
    Miners’ hut (1)
               11:08  10:53-11:24           08:42
    Summit     13:42  13:10-14:17           11:40
    Miners' hut (2)
               15:27  14:43-16:14           13:40
    Village    17:26  16:29-18:27
    --------------------------------------------------
    Bridge: after 07:02 take Ladder.
      Last chance 07:20, to Miners’ hut (1).
    """

  check_card(input, expected, options: "")
}

test "a dash and an invisible mark don't make another place" with scenarios {
  input = """
    bus 16:00
    walker Ann, 4 km/h
    start Village, 09:00
    section Pick-up 2, 2 km, up 100 m
    shortcut Ladder, to Saint-Luc, 1 km, up 300 m
    section Saint–Luc\u{200e}, 3 km, up 300 m
    section Tennyson Down (147 m), 2 km, up 600 m
    section Saint-Luc, 2 km, down 600 m
    section Village, 5 km, down 400 m
    """

  expected = """
    Start 09:00. Be down by 16:00.
    (last bus 16:00)
    The whole route is on time in 4% of trials.
    WARNING: no way down reaches 95%. Start earlier,
      or plan a shorter walk.
    --------------------------------------------------
    Junction       Arrive  Range        Rest  Leave by
    Village         09:00                        06:18
    Pick-up 2       09:41  09:36-09:46           07:03
    Saint–Luc (1)   11:07  10:51-11:24           08:45
    Tennyson Down (147 m)
                    13:42  13:09-14:17           11:41
    Saint-Luc (2)   15:28  14:40-16:15           13:41
    Village         17:27  16:27-18:29
    --------------------------------------------------
    Pick-up 2: after 07:03 take Ladder.
      Last chance 07:26, to Saint–Luc (1).
    """

  check_card(input, expected)
}

test "escapes to places that look alike have to agree about the bus" with scenarios {
  input = summit_walk_with("""
    escape Gully, to King’s\u{200b} Arms, 2 km, bus 15:40
    escape Track, to King's Arms, 4 km, bus 16:40
    """)

  check_refusal(input, "line 6: there's already a different bus for King's Arms")
}

test "names that differ in a letter, in punctuation or in their words are two places" {
  (first, second) = each(
    ("Café", "Cafe"),
    ("St. Luc", "St Luc"),
    ("KAPI", "Kapı"),
    ("Saint-Luc", "Saint Luc"),
    ("Miners' hut", "Miners hut"),
    ("Old hut", "Old\u{200b}hut"),
    ("'Inn'", "\"Inn\""),
  )

  card = card_for(level_walk.replace("Inn", first).replace("Mühle", second))
  expect printed.junction_names(card) == [first, second, "Station"]
}

// The spellings in each row stand for one another.
const look_alikes: List<List<Text>> = [
  ["'", "\u{2018}", "\u{2019}", "\u{2bc}", "\u{b4}", "`", "\u{1fef}", "\u{1ffd}"],
  ["\"", "\u{201c}", "\u{201d}", "\u{201e}"],
  ["-", "\u{2010}", "\u{2011}", "\u{2012}", "\u{2013}", "\u{2014}", "\u{2015}"],
  ["é", "É", "e\u{301}", "e\u{34f}\u{301}"],
  [" ", "  ", "\u{a0}", " \u{200b} "],
]

fn any_spelling(name: Str) -> Text {
  var text = any_invisible(odds: 8)
  for c in " {name} ".chars {
    row = look_alikes.first_where(spellings => spellings[0] == "{c}")
    text += if row is some(spellings) { copy sim.one_of(spellings) } else { "{c}" }
    text += any_invisible(odds: 8)
  }

  text
}

fn inn_name(name: Str, numbers: Int) -> Text {
  number = name[1..].to_int() else panic("a name is a letter and a number")
  "{name[..1]}{number % numbers}'s \"café-inn\""
}

// The card's times and its numbers for visits, or else the number of the line that's refused.
fn figures_for(text: Str) -> List<Char> {
  outcome = card_for(text, count: 3) catch Mistake(mistake) { mistake.message }
  outcome.char_list().filter(c => c is '0'..='9' | ':' | '(' | ')')
}

test "swapping names for ones that match changes no time, no visit's number and no refusal" (
  seed: u32,
) {
  // With fewer numbers, the route comes back to its places, and escapes share theirs.
  numbers = 1 + Sim.below(4)
  text = any_plan(seed).replace("to V", sim.one_of(["to V", "to J"]))
  expect figures_for(with_names(text, name => any_spelling(inn_name(name, numbers))))
    == figures_for(with_names(text, name => inn_name(name, numbers)))
}
