import ./hike { Hike }
import ./samples { any_hike }

// Each section usually takes Bo an hour, and Ann half of that.
const level_walk = """
  bus 12:00
  walker Ann, 6 km/h
  walker Bo, 3 km/h
  start Inn, 9:00
  section Mühle, 3 km
    rest 20 min
  section Station, 3 km
  """

fn card_for(text: Str) -> Text { make(plan.parse(text), Trials { count: 500, seed: 1 }, 95) }

test "the group moves at its slowest member's pace" {
  expect card_for(level_walk) == """
    Start 09:00. Be down by 12:00.
    (last bus 12:00)
    The whole route is on time in 100% of trials.
    --------------------------------------------------
    Junction  Arrive  Range        Rest  Leave by
    Inn        09:00                        09:20
    Mühle      10:00  09:54-10:09    20     10:49
    Station    11:21  11:07-11:37
    --------------------------------------------------
    Arrive: when the last walker is likely to be in.
    Range: covers 8 in 10 trials.
    Leave by: the latest time for the whole route.
    Each time to leave is on time in 95% of trials.
    2 walkers, 500 trials, seed 1.

    """
}

const grey_crag: [u8] = embed "../plans/grey-crag.txt"
const grey_crag_card: [u8] = embed "../test/grey-crag.card"

test "the example's card is the one that test/built.sh gets from real vectors" {
  outing = plan.parse(grey_crag.utf8_lossy())
  expect make(outing, Trials { count: 333, seed: 1 }, 95) == grey_crag_card.utf8_lossy()
}

test "a time on another day isn't shown as a time of this one" {
  card = card_for(level_walk.replace("Station, 3 km", each("Station, 60 km", "Station, 200 km")))
  expect card.contains("Station   next day  next day-next day")
  expect card.count("too far\n") == 2
  expect card.contains("on time in 0% of trials")
}

test "a name can't send commands to the terminal" {
  expect not card_for("title \u{1b}[2J\n" + level_walk.replace("Inn", "\u{1b}[2J"))
    .contains("\u{1b}")
}

fn card_with(shortcuts: Str) -> Text { card_for(level_walk.replace("rest 20 min", shortcuts)) }

test "a shortcut is due once the route's time has passed" {
  expect card_with("rest 20 min\nshortcut Lane, to Station, 0 km")
    .contains("Mühle: after 10:49 take Lane.\n  Last chance 12:00, to Station.\n")
}

test "a shortcut that's no help says so" {
  expect card_with("shortcut Lane, to Station, 5 km")
    .contains("Mühle: Lane is no quicker than the whole route.")
  expect card_with("shortcut Lane, to Station, 90 km")
    .contains("Mühle: Lane is too far to be down in time.")
}

test "a time names the later shortcuts that it counts on" {
  card =
    card_with("shortcut Lane, to Gate, 0 km\nsection Gate, 1 km\nshortcut Steps, to Station, 0 km")
  expect card.contains(
    "  Until then, Steps at Gate will do.\n  Last chance 12:00, to Gate, then take Steps at\n  Gate.\n"
  )
}

test "a line that runs on doesn't look like another junction's entry" {
  card = card_with(
    "shortcut The old lane, to Station, 3 km\nsection Gate, 1 km\nshortcut Steps, to Station, 0 km"
  )
  expect card.contains("Mühle: The old lane is no quicker than Steps at\n  Gate.\n")
}

test "a route that misses the share is warned of" {
  card = card_with("shortcut Lane, to Station, 1 km\nsection Far, 90 km")
  expect card.contains("That's under 95%: be ready to take a shortcut.")
  expect card.contains("Mühle: always take Lane.")
  expect card_for(level_walk.replace("12:00", "11:30")).contains("WARNING: no way down reaches 95%")
  expect card_for(level_walk.replace("9:00", "9:00\nrest 30 min")).contains("WARNING")
}

// Reads the printed time for each junction and each shortcut, with -1 where the card has none.
fn times_to_leave(route: Hike, last_bus: ClockTime) -> List<Int> {
  due = Deadline.from(none, last_bus, 0) else panic("that's a deadline")
  card = make(
    Plan { title: none, start: 0, deadline: due, hike: route },
    Trials { count: 5, seed: 1 },
    80,
  )

  var times = List<Int>()
  for line in card.lines() {
    words = line.words().list()
    if not line.starts_with("J") or line.starts_with("Junction") { continue }
    time = if words[0].ends_with(":") { words[2] } else { words[words.size - 1] }
    times.push(clock.parse(time) else -1)
  }

  times
}

test "an earlier bus never makes a printed time later" (
  size: u8,
  one: ClockTime,
  other: ClockTime,
) {
  route = any_hike(size)

  // The deadline has to be after the start, which is at midnight.
  early = times_to_leave(route, max(min(one, other), 1))
  late = times_to_leave(route, max(max(one, other), 1))
  expect early.size == route.junctions.size + route.shortcuts.size and late.size == early.size
  for at, time in early { expect time <= late[at] }
}
