import sim
import server/scenarios
import ./command { check_refusal, mistake_in }
import ./plan { parse }
import ./sample_names { any_invisible, any_spaces }
import ./sample_plans { plan_with, short_plan, summit_walk }

test "a climbing rate isn't taken for part of a walker's name" {
  expect mistake_in(short_plan + "walker Bo up 100 m/h, 4 km/h")
    == `line 5: expected a name and a comma before "up 100 m/h"`
}

test "a forgotten comma prints no card, even if the field is misspelled too" with scenarios {
  (name, line_number, field) = each(
    ("Summit", 4, "Up 1200 m"),
    ("Summit", 4, "Up 1 200 m"),
    ("Summit", 4, "up 1 200 m"),
    ("Summit", 4, "up 1'200 m"),
    ("Summit", 4, "up 1200"),
    ("Ann", 2, "Up 200 m/h"),
    ("Ann", 2, "TIRES40 up 200"),
  )

  input = summit_walk.replace(", up 1200 m", "").replace(name, "{name} {field}")
  check_refusal(input, "line {line_number}: expected a name and a comma before \"{field}\"")
}

test "a name can't end in a field whose number begins with a sign or a point" {
  field = each("up +120 m", "down -80m", "tires.5%")
  expect mistake_in("{short_plan}section Summit {field}, 5 km")
    == "line 5: expected a name and a comma before \"{field}\""
}

test "a forgotten comma before a signed number is only noticed in lower case" with scenarios {
  check_refusal(
    short_plan.replace("Hut", "Summit up +120 m"),
    `line 4: expected a name and a comma before "up +120 m"`,
  )

  // README.md warns that this climb is lost.
  expect parse(short_plan.replace("Hut", "Summit Up +1200 m")).hike.sections[0].meters_up == 0.0
}

test "a numbered way down is taken for a forgotten comma" {
  expect mistake_in(plan_with(["shortcut Way down 1, to Bus, 2 km"]))
    == `line 5: expected a name and a comma before "down 1"`
}

test "a name may end in an altitude with a point, but not in a climb" {
  expect parse(short_plan + "section Summit 2.340 m, 5 km").hike.junctions[2].name
    == "Summit 2.340 m"
  expect mistake_in(short_plan + "section Summit up 1.200 m, 5 km")
    == `line 5: expected a name and a comma before "up 1.200 m"`
}

test "a name may have a label inside a word, or one that no digit follows" {
  name = each("Tennyson Down (147 m)", "Pick-up 2", "Sundown 5", "Upper 2", "U p2", "Down", "2 up")
  expect parse("{short_plan}section {name}, 5 km").hike.junctions[2].name == name
}

// Every place for a name, except a shortcut's destination, which has to be a junction's.
const named_lines: List<Text> = [
  "walker NAME, 4 km/h",
  "start NAME, 9:00",
  "section NAME, 2 km",
  "shortcut NAME, to Bus, 2 km",
  "escape NAME, to Farm, 2 km, bus 17:30",
  "escape Gully, to NAME, 2 km, bus 17:30",
]

fn any_label() -> Text {
  letters = sim.one_of(["up", "down", "tires"]).char_list()
  letters.map(c => "{any_invisible(odds: 2)}{sim.one_of([c, unicode.upper_char(c)])}").join("")
}

test "no name is read that has a label and then a digit, whatever follows" (size: u8) {
  before = sim.one_of(["", "Summit ", "Way down\u{a0}", "Pick-up 2\t", "Straße up "])
  gap = any_spaces() + any_invisible(odds: 2) + any_spaces()
  digit = if size % 8 == 7 { copy sim.one_of(["３", "٣"]) } else { "{Sim.below(10)}" }
  rest =
    sim.one_of(["", "00 m", " 200 m", "'200m", "0%", "00 ft or so", "0 m down 80 m", "rd gate"])
  field = "{any_label()}{gap}{digit}{rest}"
  quoted = unicode.words(field).join(" ")
  for line in named_lines {
    expect mistake_in(plan_with([line.replace("NAME", before + field)]))
      == "line 5: expected a name and a comma before \"{quoted}\""
  }
}
