import server/scenarios
import ./command { card_for, check_card }
import ./sample_plans {
  grey_crag_card, grey_crag_with_escapes, level_walk, usual_escapes, usual_top,
}

test "the group moves at its slowest member's pace" {
  expect card_for(level_walk) == """
    Start 09:00. Be down by 12:00.
    (last bus 12:00)
    The whole route is on time in 100% of trials.
    --------------------------------------------------
    Junction  Arrive  Range        Rest  Leave by
    Inn        09:00                        09:20
    Mühle      10:00  09:54-10:09    20     10:49
    Station    11:21  11:07-11:37
    --------------------------------------------------
    Arrive: when the last walker is likely to be in.
    Range: covers 8 in 10 trials.
    Leave by: the latest time for the whole route.
    Each time to leave is on time in 95% of trials.
    On a slow day the chance is less: turn sooner.
    2 walkers, 500 trials, seed 1.

    """
}

test "a time on another day isn't shown as a time of this one" {
  card = card_for(level_walk.replace("Station, 3 km", each("Station, 60 km", "Station, 200 km")))
  expect card.contains("Station   next day  next day\n")
  expect card.count("too far\n") == 2
  expect card.contains("on time in 0% of trials")
}

fn card_with(shortcuts: Str) -> Text { card_for(level_walk.replace("rest 20 min", shortcuts)) }

test "a shortcut is due once the route's time has passed" {
  expect card_with("rest 20 min\nshortcut Lane, to Station, 0 km")
    .contains("Mühle: after 10:49 take Lane.\n  Last chance 12:00, to Station.\n")
}

test "a shortcut that's no help says so" {
  expect card_with("shortcut Lane, to Station, 5 km")
    .contains("Mühle: Lane is no quicker than the whole route.")
  expect card_with("shortcut Lane, to Station, 90 km")
    .contains("Mühle: Lane is too far to be down in time.")
}

test "a time names the later shortcuts that it counts on" {
  card =
    card_with("shortcut Lane, to Gate, 0 km\nsection Gate, 1 km\nshortcut Steps, to Station, 0 km")
  expect card.contains(
    "  Until then, Steps at Gate will do.\n  Last chance 12:00, to Gate, then take Steps at\n  Gate.\n"
  )
}

test "each quicker shortcut is due after the last chance for the one before" with scenarios {
  input = """
    bus 15:30
    walker W0, 4 km/h
    walker W1, 3.7 km/h, tires 30%
    start Inn, 09:00
    section Top, 4 km, up 600 m, down 0 m
    rest 20 min
    shortcut Gully, to Station, 2 km, up 0 m, down 600 m
    shortcut Drove road, to Station, 6 km, up 0 m, down 600 m
    shortcut Long lane, to Station, 12 km, up 0 m, down 600 m
    section Station, 9 km, up 0 m, down 600 m
    """

  expected = """
    Start 09:00. Be down by 15:30.
    (last bus 15:30)
    The whole route is on time in 39% of trials.
    That's under 95%: be ready to take a shortcut.
    --------------------------------------------------
    Junction  Arrive  Range        Rest  Leave by
    Inn        09:00                        07:53
    Top        11:57  11:39-12:21    20     11:35
    Station    15:44  15:00-16:29
    --------------------------------------------------
    Top: after 12:39 take Gully.
      Until then, Drove road at Top will do.
      Last chance 13:29, to Station.
    Top: after 11:35 take Drove road.
      Last chance 12:39, to Station.
    Top: Long lane is no quicker than the whole
      route.
      Last chance 10:27, to Station.
    """

  check_card(input, expected)
}

test "a shortcut is always taken if going on is too far for one day" with scenarios {
  input = """
    dark 17:00
    walker W0, 4 km/h
    walker W1, 3.7 km/h, tires 30%
    start Inn, 08:00
    section Gate, 3 km, up 100 m, down 0 m
    shortcut Ferry road, to Coast, 6 km, up 0 m, down 100 m
    shortcut Moor, to Coast, 80 km, up 0 m, down 100 m
    section Bothy, 40 km, up 900 m, down 300 m
    rest 15 min
    section Coast, 30 km, up 200 m, down 900 m
    """

  expected = """
    Start 08:00. Be down by 17:00.
    (dark 17:00)
    The whole route is on time in 0% of trials.
    That's under 95%: be ready to take a shortcut.
    --------------------------------------------------
    Junction    Arrive  Range           Rest  Leave by
    Inn          08:00                         too far
    Gate         09:01  08:55-09:09            too far
    Bothy     next day  22:16-next day    15     03:47
    Coast     next day  next day
    --------------------------------------------------
    Gate: always take Ferry road.
      Last chance 14:57, to Coast.
    Gate: Moor is too far to be down in time.
    """

  check_card(input, expected)
}

test "a 0 km shortcut lets the group stop where the route passes the finish" with scenarios {
  input = """
    title Figure of eight
    bus 16:00
    spare 10 min
    walker W0, 4 km/h
    walker W1, 3.7 km/h, tires 30%
    start Village, 09:00
    section Beacon, 3 km, up 300 m, down 0 m
    rest 10 min
    section Village, 3 km, up 0 m, down 300 m
    rest 30 min
    shortcut Early finish, to Village, 0 km, up 0 m, down 0 m
    section Lake, 4 km, up 150 m, down 0 m
    section Village, 4 km, up 0 m, down 150 m
    """

  expected = """
    Figure of eight
    Start 09:00. Be down by 15:50.
    (last bus 16:00, 10 min spare)
    The whole route is on time in 89% of trials.
    That's under 95%: be ready to take a shortcut.
    --------------------------------------------------
    Junction     Arrive  Range        Rest  Leave by
    Village (1)   09:00                        08:46
    Beacon        10:34  10:24-10:46    10     10:46
    Village (2)   11:58  11:40-12:18    30     12:39
    Lake          13:54  13:29-14:23           14:18
    Village (3)   15:13  14:40-15:51
    --------------------------------------------------
    Village (2): after 12:39 take Early finish.
      Last chance 15:50, to Village (3).
    """

  check_card(input, expected)
}

test "a route that misses the share is warned of" {
  card = card_with("shortcut Lane, to Station, 1 km\nsection Far, 90 km")
  expect card.contains("That's under 95%: be ready to take a shortcut.")
  expect card.contains("Mühle: always take Lane.")
  expect card_for(level_walk.replace("12:00", "11:30")).contains("WARNING: no way down reaches 95%")
  expect card_for(level_walk.replace("9:00", "9:00\nrest 30 min")).contains("WARNING")
}

test "the warning says when only an escape meets the share" {
  escape = "escape Gully, to Farm, 1 km, bus 11:00"
  too_long = level_walk.replace("rest 20 min", "{escape}\nsection Far, 90 km")
  expect card_for(too_long).contains("WARNING: only an escape reaches 95%")
  expect card_for(too_long.replace("11:00", "10:00")).contains("WARNING: no way down")
  expect card_for(too_long.replace("9:00", "9:00\nrest 60 min")).contains("WARNING: no way down")
  expect card_for(too_long.replace(escape, "{escape}\nshortcut Lane, to Station, 1 km"))
    .contains("That's under 95%: be ready to take a shortcut.")
}

test "a junction's escapes are due in the order that they're written" with scenarios {
  input = """
    title Along the ridge
    bus 17:00
    dark 18:00
    spare 5 min
    walker W0, 4 km/h
    walker W1, 4.2 km/h, up 280 m/h, tires 30%
    start Westby, 09:00
    section Cairn, 3 km, up 450 m
    rest 10 min
    escape Way back, to Westby, 3 km, down 450 m, bus 16:00
    section Saddle, 4 km, up 120 m, down 80 m
    rest 20 min
    escape Drove road, to Midham, 4 km, down 400 m, bus 16:00
    escape Gully, to Midham, 1.5 km, down 400 m, bus 16:00
    escape Long lane, to Station, 5 km, down 300 m, bus 20:30
    section Mast, 3 km, up 150 m
    escape Quarry track, to Quarry gate, 2 km, down 500 m, bus 14:00
    section Eastby, 5 km, down 640 m
    """

  expected = """
    Along the ridge
    Start 09:00. Be down by 16:55.
    (last bus 17:00, dark 18:00, 5 min spare)
    The whole route is on time in 84% of trials.
    WARNING: only an escape reaches 90%. Start
      earlier, or plan a shorter walk.
    --------------------------------------------------
    Junction  Arrive  Range        Rest  Leave by
    Westby     09:00                        08:53
    Cairn      11:10  10:55-11:25    10     11:24
    Saddle     12:47  12:23-13:10    20     13:19
    Mast       14:14  13:43-14:44           14:32
    Eastby     16:22  15:39-17:02
    --------------------------------------------------
    Cairn: after 14:06 escape by Way back.
      Until then, Long lane at Saddle will do.
      Last chance 14:20, to Westby.
      Be there by 15:55 (last bus 16:00).
    Saddle: after 13:19 escape by Drove road.
      Last chance 14:13, to Midham.
      Be there by 15:55 (last bus 16:00).
    Saddle: after 14:13 escape by Gully.
      Until then, Drove road at Saddle will do.
      Last chance 14:43, to Midham.
      Be there by 15:55 (last bus 16:00).
    Saddle: after 14:43 escape by Long lane.
      Until then, Gully at Saddle will do.
      Last chance 16:02, to Station.
      Be there by 17:55 (last bus 20:30).
    Mast: Quarry track gains no time on the whole
      route.
      Last chance 12:20, to Quarry gate.
      Be there by 13:55 (last bus 14:00).
    """

  check_card(input, expected, options: "--trials 600 --seed 2 --on-time 90")
}

test "an escape's entry gives no time on the day before" with scenarios {
  input = """
    bus 09:00
    walker W0, 4 km/h
    start Inn, 06:00
    shortcut Lane, to Gate, 2 km
    section Gate, 4 km
    escape Moor, to Far farm, 60 km, bus 12:00
    section Ford, 2 km
    rest 5 min
    escape Towpath, to Lock, 3 km, bus 10:00
    section Town, 40 km
    """

  expected = """
    Start 06:00. Be down by 09:00.
    (last bus 09:00)
    The whole route is on time in 0% of trials.
    WARNING: only an escape reaches 95%. Start
      earlier, or plan a shorter walk.
    --------------------------------------------------
    Junction  Arrive  Range        Rest  Leave by
    Inn        06:00                      too far
    Gate       07:01  06:52-07:08         too far
    Ford       07:32  07:18-07:41     5   too far
    Town       17:44  16:09-19:02
    --------------------------------------------------
    Inn: Lane is too far to be down in time.
    --------------------------------------------------
    Inn: always head for Lock.
      Last chance 07:55, by Lane at Inn and Towpath at
      Ford.
    Gate: always head for Lock.
      Last chance 08:28, by Towpath at Ford.
    Gate: Moor is too far to be down in time.
    Ford: always escape by Towpath.
      Last chance 09:07, to Lock.
      Be there by 10:00 (last bus 10:00).
    """

  check_card(input, expected, options: "--trials 200 --seed 3 --on-time 95")
}

test "an escape that gains no time doesn't hide the time for a later one" with scenarios {
  input = grey_crag_with_escapes()
    .replace("180 m", "180 m\nescape Gully, to Farm, 3 km, down 500 m, bus 13:00")
  gully = """
    Windy col: Gully gains no time on Miners' path
      at Windy col and Beck path at Tarn.
      Last chance 11:00, to Farm.
      Be there by 12:50 (last bus 13:00).
    """

  // Windy col keeps its "head for Mill inn", above the Gully. The other changes are just luck.
  escapes = usual_escapes
    .replace("Grey Crag: after 15:08", "{gully}\nGrey Crag: after 15:09")
    .replace("Tarn: after 15:04", "Tarn: after 15:05")
    .replace("Last chance 16:27", "Last chance 16:26")
  top = usual_top.replace("Last chance 15:04", "Last chance 15:05")
  check_card(input, grey_crag_card(top, escapes))
}
