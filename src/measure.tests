import sim
import unicode
import server/scenarios
import ./command { check_card, check_refusal, mistake_in }
import ./fields { Mistake }
import ./plan { parse }
import ./sample_names { any_spaces }
import ./sample_plans { plan_with, short_plan, summit_walk }

test "a number has to be finite" {
  expect parse("{short_plan}section Top, {each("nan", "NaN", "inf", "1e99")} km") fails Mistake {
    ..,
  }
}

test "a plan whose point might mark thousands prints no card" with scenarios {
  (usual, written, line_number, field) = each(
    ("up 1200 m", "up 1.200 m", 4, "up 1.200 m"),
    ("up 1200 m", "up 1200 m\nshortcut Gully, down1.050m, to Village, 3 km", 5, "down1.050m"),
    ("4 km/h", "4 km/h, down 1.000 m/h", 2, "down 1.000 m/h"),
    ("4 km/h", "4 km/h, up 0.300 m/h", 2, "up 0.300 m/h"),
  )

  advice = "Write thousands without a point, as in 1200"
  check_refusal(
    summit_walk.replace(usual, written),
    "line {line_number}: \"{field}\" is unclear. {advice}",
  )
}

// Every place for a number in m or m/h: the line before it, its label and its unit.
const meter_fields: List<(Text, Text, Text)> = [
  ("section Top, 2 km", "up", "m"),
  ("section Top, 2 km", "down", "m"),
  ("shortcut Lane, to Bus, 2 km", "up", "m"),
  ("shortcut Lane, to Bus, 2 km", "down", "m"),
  ("escape Gully, to Farm, 2 km, bus 17:30", "up", "m"),
  ("escape Gully, to Farm, 2 km, bus 17:30", "down", "m"),
  ("walker Bo, 4 km/h", "up", "m/h"),
  ("walker Bo, 4 km/h", "down", "m/h"),
]

fn any_digits(count: Int) -> Text { List.filled_by(count, _ => "{Sim.below(10)}").join("") }

test "no height or rate is read if its point might mark thousands, in range or not" (size: u8) {
  groups = List.filled_by(sim.one_of([1, 1, 2]), _ => ".{any_digits(3)}")
  numeral = sim.one_of(["", "", "+", "-"]) + any_digits(Int(size) % 6) + groups.join("")
  for (head, label, unit) in meter_fields {
    field = "{label}{any_spaces()}{numeral}{any_spaces()}{unit}"
    quoted = unicode.words(field).join(" ")
    expect mistake_in(plan_with([head, field]))
      == "line 5: \"{quoted}\" is unclear. Write thousands without a point, as in 1200"
  }
}

test "a height or a rate is read if it has more or fewer than three decimals" (size: u16) {
  numeral = "{1 + size % 4999}.{any_digits(sim.one_of([0, 1, 2, 4, 5, 6]))}"
  heights = "up{any_spaces()}{numeral}{any_spaces()}m, down {numeral} m"
  route = parse(
    short_plan + """
      walker Bo, 4 km/h, {heights.replace("m", "m/h")}
      shortcut Lane, to Top, 1 km, {heights}
      section Top, 2 km, {heights}
      """
  ).hike

  number = numeral.to_f32() else panic("that's a number")
  walker = route.walkers[1]
  expect (walker.meters_up_per_hour, walker.meters_down_per_hour) == (number, number)
  for terrain in [route.sections[1], route.shortcuts[0].terrain] {
    expect (terrain.meters_up, terrain.meters_down) == (number, number)
  }
}

test "three digits after a point are decimals in km, km/h and %" {
  line = each("section Top, 2.400 km", "walker Bo, 4.200 km/h", "walker Bo, 4 km/h, tires 12.500%")
  expect parse(short_plan + line) == parse(short_plan + line.replace("00", ""))
}

test "a number that ends in an exponent has a decimal point" {
  expect parse("{short_plan}section Top, 2 km, up {each("1.2e3", "1.200e3")} m")
    == parse("{short_plan}section Top, 2 km, up 1200 m")
}

test "a climb that's written without a point is counted in full" with scenarios {
  expected = """
    Start 09:00. Be down by 15:00.
    (last bus 15:00)
    The whole route is on time in 0% of trials.
    WARNING: no way down reaches 95%. Start earlier,
      or plan a shorter walk.
    --------------------------------------------------
    Junction  Arrive  Range        Rest  Leave by
    Village    09:00                        04:39
    Summit     14:15  13:31-14:53           10:37
    Village    17:57  16:47-19:07
    """

  check_card(summit_walk, expected)
}

test "a plan whose points are all clear gets its card" with scenarios {
  input = """
    bus 13:00
    walker Ann, 4.125 km/h, up 310.25 m/h, tires 12.500%
    start Village, 09:00
    section Hut, 2.400 km, up 280.25 m, down 1.2 m
    rest 15 min
    shortcut Track, to Village, 2.125 km, down 280.1234 m
    section Summit 2.340 m, 1.200 km, up 200 m
    section Village, 3.5 km, down 480 m
    """

  expected = """
    Start 09:00. Be down by 13:00.
    (last bus 13:00)
    The whole route is on time in 76% of trials.
    That's under 90%: be ready to take a shortcut.
    --------------------------------------------------
    Junction  Arrive  Range        Rest  Leave by
    Village    09:00                        08:48
    Hut        10:14  10:05-10:26    15     10:25
    Summit 2.340 m
               11:19  11:04-11:36           11:21
    Village    12:46  12:21-13:12
    --------------------------------------------------
    Hut: after 10:25 take Track.
      Last chance 12:02, to Village.
    """

  check_card(input, expected, options: "--trials 200 --seed 2 --on-time 90")
}
