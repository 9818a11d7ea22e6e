import random
import sim
import server/scenarios
import ./command { check_card, check_refusal, mistake_in }
import ./sample_plans { plan_with, short_plan, summit_walk_with }

test "reads every kind of line" {
  plan = parse("""
    # A comment
    title Walk #3, in May
    dark 17:10
    Bus 16:45
    spare 10 min

    walker Ann, 4 km/h
    walker Bo, tires 35%, down 400m/h, 3.5 km/h, up 250 m/h
    start Inn, 8:30
    section Höhe 2, 2.5 km, up 300 m, down 20 m
      rest 15 min
      shortcut Steps, 1 km, to inn, down 280 m
    section Inn, 3km
    """)

  expect plan.title == "Walk #3, in May"
  expect (plan.start, plan.deadline.time) == (8 * 60 + 30, 16 * 60 + 35)
  expect plan.hike.walkers == [
    Walker {
      km_per_hour: 4.0,
      meters_up_per_hour: 300.0,
      meters_down_per_hour: 500.0,
      tiring: 20.0,
    },
    Walker {
      km_per_hour: 3.5,
      meters_up_per_hour: 250.0,
      meters_down_per_hour: 400.0,
      tiring: 35.0,
    },
  ]
  expect plan.hike.junctions
    == [Junction { name: "Inn" }, Junction { name: "Höhe 2", rest: 15 }, Junction { name: "Inn" }]
  expect plan.hike.sections
    == [Terrain { km: 2.5, meters_up: 300.0, meters_down: 20.0 }, Terrain { km: 3.0 }]
  expect plan.hike.shortcuts == [
    Shortcut { name: "Steps", from: 1, to: 2, terrain: Terrain { km: 1.0, meters_down: 280.0 } },
  ]
}

test "on a route that goes there and back, a shortcut leads to the next visit" {
  plan = parse(
    short_plan + """
        shortcut Turn back, to Hut, 0 km
      section Top, 1 km
      section Hut, 1 km
      section Lake, 1 km
      section Hut, 1 km
      """
  )

  expect plan.hike.shortcuts.map(shortcut => (shortcut.from, shortcut.to)) == [(1, 3)]
}

test "reads a file that was saved on Windows" {
  expect parse("\u{feff}" + short_plan.replace("\n", "\r\n")) == parse(short_plan)
}

test "# begins a comment only at a line's start" with scenarios {
  input = """
    # Bring gloves
    title Walk #3, in May
    bus 13:00
    walker W0, 4 km/h
    walker W1, 3.7 km/h, tires 30%
    start Inn, 09:00
    rest 15 min
    shortcut Lane #1, to Gate #2, 2 km, up 200 m, down 0 m
    section Gate #2, 3 km, up 200 m, down 0 m
      # rest 45 min
    rest 5 min
    section Station, 4 km, up 0 m, down 200 m
    """

  expected = """
    Walk #3, in May
    Start 09:00. Be down by 13:00.
    (last bus 13:00)
    The whole route is on time in 100% of trials.
    --------------------------------------------------
    Junction  Arrive  Range        Rest  Leave by
    Inn        09:00                 15     09:56
    Gate #2    10:28  10:21-10:38     5     11:24
    Station    11:57  11:40-12:14
    --------------------------------------------------
    Inn: after 09:56 take Lane #1.
      Last chance 10:09, to Gate #2.
    """

  check_card(input, expected)
}

test "a comment doesn't hide the line after a soft return" {
  expect parse(short_plan + "# The clocks have gone back\u{2028}dark 15:00").deadline.time
    == 15 * 60
}

test "any mix of line breaks gives the same plan, and the same line numbers" (seed: u32) {
  lines = ["title Walk", "dark 15:00", "# A comment"] + short_plan.lines()
  var text = "", rng = random.new(seed)
  for line in lines {
    endings = ["\n", "\r\n", "\r", "\u{b}", "\u{c}", "\u{85}", "\u{2028}", "\u{2029}"]
    text += line + endings[rng.below(endings.size)]
  }

  expect parse(text) == parse(lines.join("\n"))
  expect mistake_in(text + "lunch").starts_with("line 8: ")
}

test "a mistake names its line" {
  (line, message) = each(
    ("bus 17:00", "there's already a bus line"),
    ("start Hut, 10:00", "there's already a start line"),
    ("start 10:00", "expected a name, a comma and a time such as 08:30"),
    ("dark 5pm", `expected a time such as 16:45, not "5pm"`),
    ("rest 1 h", `expected whole minutes under a day, such as 15 min, not "1 h"`),
    ("spare 1440 min", `expected whole minutes under a day, such as 15 min, not "1440 min"`),
    ("shortcut Lane, 1 km", `expected a name, a comma and a destination such as "to Bus stop"`),
    ("shortcut Lane, to Inn, 1 km", `no section after Hut ends at "Inn"`),
    ("shortcut Lane, to Hut, 1 km", `no section after Hut ends at "Hut"`),
    ("walker", "the name is missing"),
    ("walker 4 km/h", "expected a name, a comma and a pace such as 4.2 km/h"),
    ("walker Bo, 0 km/h", `"0 km/h" must be from 0.1 to 30 km/h`),
    ("section Top, up 100 m", "expected a name, a comma and a distance such as 2.4 km"),
    ("section Top, 2400 km", `"2400 km" must be from 0 to 200 km`),
    ("section Top, 1 km, up -5 m", `"up -5 m" must be from 0 to 9000 m`),
    ("section Top 2,4 km", "write numbers without commas, as in 2.4 or 1200"),
    ("section Top, 1 km, up 1 km", `"up 1 km" doesn't belong on this line, or is given twice`),
    ("section Top, 1 km, 2 km", `"2 km" doesn't belong on this line, or is given twice`),
  )

  expect mistake_in(short_plan + line) == "line 5: {message}"
}

expect mistake_in("lunch 5 min").starts_with(`line 1: "lunch" isn't one of: title, dark, `)

expect mistake_in("dark 17:00\ndark 17:00, spare 5 min") == "line 2: there's already a dark line"

test "the route begins at its start" {
  expect mistake_in(each("section Hut, 2 km", "rest 5 min", "shortcut Lane, to Hut, 1 km"))
    == "line 1: the start line has to come first"
}

test "a plan has to be whole" {
  expect mistake_in("") == "the plan needs a start line"
  expect mistake_in(short_plan.replace("section", "#")) == "the plan needs a section line"
  expect mistake_in(short_plan.replace("walker", "#")) == "the plan needs a walker line"
  expect mistake_in(short_plan.replace("bus", "#")) == "the plan needs a dark or a bus line"
  expect mistake_in(short_plan + each("dark 5:10", "dark 9:00", "spare 1000 min"))
    == "the deadline isn't after the start. Times are on the 24-hour clock"
}

test "no rest is silently dropped" {
  expect mistake_in(short_plan + "rest 5 min\nrest 9 min")
    == "line 6: there's already a rest at Hut"
  expect mistake_in(short_plan + "rest 5 min")
    == "the route ends with a rest. For time at the finish, use a spare line"
}

test "two shortcuts from one junction can't have the same name" {
  expect mistake_in(
    short_plan + "shortcut Road, to Bus, 1 km\nshortcut road, to Bus, 5 km\nsection Bus, 9 km"
  ) == "line 6: there's already a shortcut called road at Hut"
}

test "a plan is read just if a name and a junction pick out each shortcut" (count: u8) {
  var text = copy short_plan, junction = 0, places = List<(Int, Text)>()
  for _ in 0..Int(count) % 8 {
    name = sim.one_of(["Road", "ROAD", "Lane", "Steps"])
    text += "shortcut {name}, to Bus, {Sim.below(9)} km\n"
    places.push((junction, name.lower_ascii()))
    if Sim.below(2) == 1 {
      text += "section Hut, 1 km\n"
      junction += 1
    }
  }

  is_read = mistake_in(text + "section Bus, 9 km") == "no mistake"
  expect is_read == (Set.of(places).size == places.size)
}

test "the spaces between a name's words make no difference" {
  spaces = each("  ", "\t", "\u{a0}")
  expect parse(short_plan.replace("Hut", "Old{spaces}hut")).hike.junctions[1].name == "Old hut"
}

test "fields come in any order, and a line that lacks a comma is refused" (seed: u32) {
  (head, given) = sim.one_of([
    ("walker Bo", "4 km/h|up 200 m/h|down 300m/h|tires 45%"),
    ("section Crag 638 m", "2 km|up 120m|down 80.5 m"),
    ("shortcut Way down", "to Bus|2 km|up 120 m|down 80 m"),
    ("escape Way down", "to Farm 638 m|2 km|up 120 m|down 80 m|bus 17:30"),
  ])

  var shuffled = given.split('|').list(), rng = random.new(seed)
  in_order = plan_with([head] + shuffled)
  rng.shuffle(edit shuffled)
  parts = [head] + shuffled
  expect parse(plan_with(parts)) == parse(in_order)

  gap = 1 + Sim.below(shuffled.size)
  slip = parts[..gap].join(", ") + sim.one_of([" ", "; ", ". "]) + parts[gap..].join(", ")
  expect mistake_in(plan_with([slip])).starts_with("line 5: ")
}

test "an escape keeps its place among the shortcuts, and doesn't rejoin the route" {
  place = each("Farm", "Inn", "Top")
  plan = parse(
    short_plan + """
        escape Gully, to {place}, 2.6 km, down 560 m, bus 17:30
        shortcut Lane, to Top, 1 km
      section Top, 2 km
      section Bus, 9 km
      """
  )

  terrain = Terrain { km: 2.6, meters_down: 560.0 }
  expect plan.hike.shortcuts == [
    Shortcut { name: "Gully", from: 1, to: 3, terrain, escapes_to: place },
    Shortcut { name: "Lane", from: 1, to: 2, terrain: Terrain { km: 1.0 } },
  ]
}

test "an escape's deadline is the earlier of its own bus and dark, less the spare minutes" {
  (bus, time) = each(
    ("bus 15:00", "14:50"),
    ("bus 17:30", "17:20"),
    ("bus 20:30", "17:50"),
    ("no bus", "17:50"),
    ("bus 9:11", "09:01"),
  )

  plan = parse(plan_with(["escape Gully", bus, "to Farm", "2 km"]) + "\ndark 18:00\nspare 10 min")
  expect clock.format(plan.deadline_at(:escape(0)).time) == time
  expect clock.format(plan.deadline_at(:finish).time) == "15:50"
}

test "dark's own spare minutes count for the finish and for each escape" {
  (bus, time) = each(
    ("bus 15:00", "14:50"),
    ("bus 16:00", "15:40"),
    ("bus 20:30", "15:40"),
    ("no bus", "15:40"),
  )

  limits = "\ndark 16:10, spare 30 min\nspare 10 min"
  plan = parse(plan_with(["escape Gully", bus, "to Farm", "2 km"]) + limits)
  expect clock.format(plan.deadline_at(:escape(0)).time) == time
  expect clock.format(plan.deadline_at(:finish).time) == "15:40"
}

test "a mistake in an escape names its line" {
  too_early = "the deadline isn't after the start. Times are on the 24-hour clock"
  (written, message) = each(
    ("to Farm", `expected a bus such as "bus 16:45", or "no bus"`),
    ("to Farm no bus", `expected a bus such as "bus 16:45", or "no bus"`),
    ("to Farm, bus 5pm", `expected a time such as 16:45, not "5pm"`),
    ("to Farm, bus 17:00, no bus", `"no bus" doesn't belong on this line, or is given twice`),
    ("to Farm, no bus", "an escape with no bus needs a dark line"),
    ("to BUS, bus 17:00", "an escape can't begin or end at the finish"),
    ("to Farm down 1.200 m, bus 17:00", `expected a name and a comma before "down 1.200 m"`),
    ("to Farm, bus 9:00", too_early),
    ("to Farm, bus 9:10\nspare 10 min", too_early),
    ("to Farm, bus 0:05\nspare 10 min", too_early),
  )

  expect mistake_in(plan_with(["escape Gully, 2 km", written])) == "line 5: {message}"
}

test "a plan with a mistake in an escape prints no card" with scenarios {
  (written, message) = each(
    ("Oberdorf, 2 km, down 500 m", `line 5: expected a bus such as "bus 16:45", or "no bus"`),
    ("Oberdorf, 2 km, no bus", "line 5: an escape with no bus needs a dark line"),
    ("bus  STOP, 2 km, bus 17:00", "line 5: an escape can't begin or end at the finish"),
    (
      "OBERDORF, 2 km, bus 15:40\nescape Track, to Oberdorf, 4 km, bus 16:40",
      "line 6: there's already a different bus for Oberdorf",
    ),
    (
      "Oberdorf down 500 m, 2 km, bus 15:40",
      `line 5: expected a name and a comma before "down 500 m"`,
    ),
  )

  check_refusal(summit_walk_with("escape Gully, to {written}"), message)
}

test "an escape can't begin before the start, or at the finish" {
  line = "escape Gully, to Farm, 2 km, bus 17:00"
  expect mistake_in(line) == "line 1: the start line has to come first"
  expect mistake_in(short_plan + line) == "line 5: an escape can't begin or end at the finish"
}

test "an escape's bus isn't one for the finish" {
  expect mistake_in(plan_with(["escape Gully, to Farm, 2 km, bus 17:00"]).replace("bus 16:00", ""))
    == "the plan needs a dark or a bus line"
}

test "escapes to one place have to agree about its bus, even after dark" {
  buses = ["bus 17:00", "bus 19:00", "bus 20:00", "no bus"]
  (first, second) = (each(buses), each(buses))
  text = short_plan + """
      escape Gully, to OLD  FARM, 2 km, {first}
      escape Lane, to Mill, 2 km, bus 12:00
    section Top, 1 km
      escape Gully, to Old farm, 2 km, {second}
    section Bus, 9 km
    dark 18:00
    """

  refusal = "line 8: there's already a different bus for Old farm"
  expect mistake_in(text) == if first == second { "no mistake" } else { refusal }
}

test "an escape can't share its name with another way off its junction" {
  lines = ["shortcut Road, to Bus, 1 km", "escape Road, to Farm, 1 km, bus 17:00"]
  expect mistake_in(plan_with(["{each(lines)}\n{each(lines)}"]))
    == "line 6: there's already a shortcut called Road at Hut"
}

test "an escape can't have a shortcut's name in another case" with scenarios {
  lines = "shortcut Road, to Station, 1 km\nescape road, to Farm, 1 km, bus 17:00"
  check_refusal(
    "{short_plan}{lines}\nsection Station, 5 km\n",
    "line 6: there's already a shortcut called road at Hut",
  )
}
