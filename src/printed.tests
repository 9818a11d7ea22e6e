// Reads a printed card back, as a leader would. Junctions have to be named J0, J1 and so on, and
// shortcuts S0, S1 and so on. A time is none where the card gives none.
import ./clock { ClockTime }
import ./hike { Hike, Way }

pub data Row {
  // The low end of the range, the likely time, and the high end. The start has no range.
  arrivals: List<ClockTime?>,
  leave_by: ClockTime?,
}

pub type Advice =
  | too_far
  | always_take
  | no_quicker_than(Way)
  | take_after(time: ClockTime, until_then: Way)

pub data LastChance { time: ClockTime, way: Way }
pub data Entry { advice: Advice, last_chance: LastChance? }

pub data Printed {
  percent_on_time: Int,
  urges_shortcut: Bool,
  warns_of_no_way: Bool,
  warns_of_only_escape: Bool,
  rows: List<Row>,
  // By each shortcut's index.
  entries: Map<Size, Entry>,
  // The panel of escapes, with each entry on one line.
  escape_lines: List<Text>,
}

pub fn Printed.new(card: Str, route: Hike) -> Printed {
  unwrapped = card.replace("\n  ", " ")
  lines = unwrapped.lines().filter(line => line.starts_with("J") and line[1].is_digit())
  var entries = Map<Size, Entry>()
  for index, shortcut in route.shortcuts {
    if shortcut.is_escape() { continue }
    entries[index] = read_entry(lines[route.junctions.size + entries.size], route, index)
  }

  escape_lines = lines[route.junctions.size + entries.size..].map(line => copy line)
  if entries.size == route.shortcuts.size { expect escape_lines.is_empty() }

  percent = between(unwrapped, "The whole route is on time in ", "%")?.to_int()
  Printed {
    percent_on_time: percent else panic("a card has a percentage"),
    urges_shortcut: unwrapped.contains("be ready to take a shortcut"),
    warns_of_no_way: unwrapped.contains("WARNING: no way down"),
    warns_of_only_escape: unwrapped.contains("WARNING: only an escape"),
    rows: List.filled_by(route.junctions.size, at => read_row(lines[at], route, at)),
    entries,
    escape_lines,
  }
}

// Each time in the panel of escapes, by what it's for, as in "S2 Last chance" or "J1 after".
pub fn Printed.escape_times(self) -> Map<Text, ClockTime> {
  var times = Map<Text, ClockTime>()
  for line in @escape_lines {
    initial = if line.contains(" head for ") { "J" } else { "S" }
    subject =
      line.words().first_where(word => word.starts_with(initial)) else panic("it has a name")
    for label in ["after", "Last chance", "Be there by"] {
      rest = line.cut_text(" {label} ").1 else continue
      times["{subject.trim_suffix(":").trim_suffix(".")} {label}"] = read_time(rest.first_bytes(5))
    }
  }

  times
}

// The timetable's first column. This one reads any names.
pub fn junction_names(card: Str) -> List<Text> {
  timetable = between(card, "Leave by\n", "\n---") else panic("a card has a timetable")
  timetable.replace("\n  ", "  ").lines().map(line => copy line.cut_text("  ").0)
}

fn between(text: Str, before: Str, after: Str) -> Text? {
  rest = try text.cut_text(before).1
  copy rest.cut_text(after).0
}

fn read_time(text: Str) -> ClockTime { clock.parse(text) else panic("that should be a time") }

fn time_unless(text: Str, instead: Str) -> ClockTime? {
  if text == instead { none } else { read_time(text) }
}

fn read_row(line: Str, route: Hike, at: Size) -> Row {
  spaced = line.replace("next day", "next_day").replace("too far", "too_far").replace("-", " ")
  words = spaced.words().list()
  expect words[0] == "J{at}"

  // A range that's all on the next day says so just once.
  columns: List<Int> = if at == 0 {
    [1]
  } else {
    [2, 1, if words[2] == "next_day" { 2 } else { 3 }]
  }

  is_finish = at == route.sections.size
  Row {
    arrivals: columns.map(column => time_unless(words[column], "next_day")),
    leave_by: if is_finish { none } else { time_unless(words[words.size - 1], "too_far") },
  }
}

fn read_entry(line: Str, route: Hike, index: Size) -> Entry {
  shortcut = route.shortcuts[index]
  text = line.strip_prefix("J{shortcut.from}: ") else panic("an entry begins with its junction")
  if text == "S{index} is too far to be down in time." {
    return Entry { advice: :too_far, last_chance: none }
  }

  (advice, some(last)) = text.cut_text(" Last chance ") else panic("there's a last chance")
  parts = last.trim_suffix(".").split_text(", ")
  expect parts[1] == "to J{shortcut.to}"

  onward = read_way(between(last, ", then take ", "."), route)
  Entry {
    advice: read_advice(advice, route, index),
    last_chance: LastChance { time: read_time(parts[0]), way: [index] + onward },
  }
}

fn read_advice(text: Str, route: Hike, index: Size) -> Advice {
  if text == "always take S{index}." { return :always_take }
  if between(text, "S{index} is no quicker than ", ".") is some(rival) {
    return :no_quicker_than(if rival == "the whole route" { [] } else { read_way(rival, route) })
  }

  time = between(text, "after ", " take S{index}.") else panic("an entry gives some advice")
  :take_after(read_time(time), read_way(between(text, "Until then, ", " will do."), route))
}

// Reads a list such as "S1 at J2 and S4 at J5". With no list, the way takes no shortcuts.
fn read_way(names: Text?, route: Hike) -> Way {
  list = names else return []
  list.split_text(" and ").map(name => {
    index = between(name, "S", " ")?.to_int() else panic("that should be a shortcut")
    expect name == "S{index} at J{route.shortcuts[index].from}"
    Size(index)
  })
}
