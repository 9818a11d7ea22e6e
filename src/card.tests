import ./command { card_for }
import ./sample_plans { grey_crag, level_walk }

test "the group moves at its slowest member's pace" {
  expect card_for(level_walk) == """
    Start 09:00. Be down by 12:00.
    (last bus 12:00)
    The whole route is on time in 100% of trials.
    --------------------------------------------------
    Junction  Arrive  Range        Rest  Leave by
    Inn        09:00                        09:20
    Mühle      10:00  09:54-10:09    20     10:49
    Station    11:21  11:07-11:37
    --------------------------------------------------
    Arrive: when the last walker is likely to be in.
    Range: covers 8 in 10 trials.
    Leave by: the latest time for the whole route.
    Each time to leave is on time in 95% of trials.
    On a slow day the chance is less: turn sooner.
    2 walkers, 500 trials, seed 1.

    """
}

const grey_crag_card: [u8] = embed "../test/grey-crag.card"

test "the example's card is the one that test/built.sh gets from real vectors" {
  expect card_for(grey_crag(), count: 333) == grey_crag_card.utf8_lossy()
}

test "a time on another day isn't shown as a time of this one" {
  card = card_for(level_walk.replace("Station, 3 km", each("Station, 60 km", "Station, 200 km")))
  expect card.contains("Station   next day  next day\n")
  expect card.count("too far\n") == 2
  expect card.contains("on time in 0% of trials")
}

fn card_with(shortcuts: Str) -> Text { card_for(level_walk.replace("rest 20 min", shortcuts)) }

test "a shortcut is due once the route's time has passed" {
  expect card_with("rest 20 min\nshortcut Lane, to Station, 0 km")
    .contains("Mühle: after 10:49 take Lane.\n  Last chance 12:00, to Station.\n")
}

test "a shortcut that's no help says so" {
  expect card_with("shortcut Lane, to Station, 5 km")
    .contains("Mühle: Lane is no quicker than the whole route.")
  expect card_with("shortcut Lane, to Station, 90 km")
    .contains("Mühle: Lane is too far to be down in time.")
}

test "a time names the later shortcuts that it counts on" {
  card =
    card_with("shortcut Lane, to Gate, 0 km\nsection Gate, 1 km\nshortcut Steps, to Station, 0 km")
  expect card.contains(
    "  Until then, Steps at Gate will do.\n  Last chance 12:00, to Gate, then take Steps at\n  Gate.\n"
  )
}

test "a route that misses the share is warned of" {
  card = card_with("shortcut Lane, to Station, 1 km\nsection Far, 90 km")
  expect card.contains("That's under 95%: be ready to take a shortcut.")
  expect card.contains("Mühle: always take Lane.")
  expect card_for(level_walk.replace("12:00", "11:30")).contains("WARNING: no way down reaches 95%")
  expect card_for(level_walk.replace("9:00", "9:00\nrest 30 min")).contains("WARNING")
}

test "the warning says when only an escape meets the share" {
  escape = "escape Gully, to Farm, 1 km, bus 11:00"
  too_long = level_walk.replace("rest 20 min", "{escape}\nsection Far, 90 km")
  expect card_for(too_long).contains("WARNING: only an escape reaches 95%")
  expect card_for(too_long.replace("11:00", "10:00")).contains("WARNING: no way down")
  expect card_for(too_long.replace("9:00", "9:00\nrest 60 min")).contains("WARNING: no way down")
  expect card_for(too_long.replace(escape, "{escape}\nshortcut Lane, to Station, 1 km"))
    .contains("That's under 95%: be ready to take a shortcut.")
}
