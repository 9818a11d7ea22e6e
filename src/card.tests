// The expected times come from the signpost rule. Each section takes Bo an hour, which luck
// stretches or shrinks by about 12% in one trial of ten.
const level_walk = """
  bus 12:00
  walker Ann, 6 km/h
  walker Bo, 3 km/h
  start Inn, 9:00
  section Mühle, 3 km
    rest 20 min
  section Station, 3 km
  """

fn card_for(text: Str) -> Text { make(plan.parse(text), Trials { count: 500, seed: 1 }, 95) }

test "the group moves at its slowest member's pace" {
  expect card_for(level_walk) == """
    Start 09:00. Be down by 12:00.
    (last bus 12:00)
    The whole route is on time in 100% of trials.
    --------------------------------------------------
    Junction  Arrive  Range        Rest  Leave by
    Inn        09:00                        09:20
    Mühle      10:00  09:54-10:09    20     10:49
    Station    11:21  11:07-11:37
    --------------------------------------------------
    Arrive: when the last walker is likely to be in.
    Range: covers 8 in 10 trials.
    Leave by: the latest time for the whole route.
    Each time to leave is on time in 95% of trials.
    2 walkers, 500 trials, seed 1.

    """
}

test "a time on another day isn't shown as a time of this one" {
  card = card_for(level_walk.replace("Station, 3 km", each("Station, 60 km", "Station, 200 km")))
  expect card.contains("Station   next day  next day-next day")
  expect card.count("too far\n") == 2
  expect card.contains("on time in 0% of trials")
}

test "a name can't send commands to the terminal" {
  expect not card_for("title \u{1b}[2J\n" + level_walk.replace("Inn", "\u{1b}[2J"))
    .contains("\u{1b}")
}
