import server/scenarios
import ./command { card_for, check_card }
import ./sample_plans {
  grey_crag, grey_crag_card, grey_crag_with_escapes, level_walk, usual_bracket, usual_top,
}

expect Deadline.from(Dark { time: 1000 }, 990, 10)?.time == 980
expect Deadline.from(Dark { time: 970 }, 990, 0)?.time == 970
expect Deadline.from(none, 990, 0)?.time == 990
expect Deadline.from(none, none, 0) is none
expect Deadline.from(Dark { time: 5 }, none, 10) is none

test "dark's own spare minutes replace the plan's, but not for the bus" {
  expect Deadline.from(Dark { time: 1020, spare: 30 }, each(none, 1125), 10)?.time == 990
  expect Deadline.from(Dark { time: 1020, spare: 0 }, each(none, 1125), 10)?.time == 1020
  expect Deadline.from(Dark { time: 1020, spare: each(0, 30) }, 900, 10)?.time == 890
  expect Deadline.from(Dark { time: 5, spare: 0 }, none, 10)?.time == 5
  expect Deadline.from(Dark { time: 5, spare: 6 }, 900, 0) is none
}

test "when the bus and dark are close together, each keeps its spare minutes" {
  last_bus = each(1010, 1019, 1020, 1021, 1030)
  expect Deadline.from(Dark { time: 1020, spare: 30 }, last_bus, 10)?.time == 990
  expect Deadline.from(Dark { time: 1020, spare: 0 }, last_bus, 15)?.time == last_bus - 15
}

test "the time to leave counts back from the deadline, but not into the day before" {
  due = Deadline.from(none, 990, 10) else panic("that's a deadline")
  expect due.leave_by(100) == 880
  expect due.leave_by(980) == 0
  expect due.leave_by(each(981, 1440)) is none
}

test "dark's own spare minutes aren't added to the spare line's" with scenarios {
  input = grey_crag().replace("16:45", "18:45").replace("17:50", "17:00, spare 30 min")
  brackets = "(last bus 18:45, 10 min spare)\n(dark 17:00, 30 min spare)"
  var expected = usual_top.replace("16:35.\n{usual_bracket}", "16:30.\n{brackets}")

  // The percentage and the times to leave follow from that deadline.
  usual = "76% 08:06 09:01 10:38 12:01 13:18 14:33 12:51 14:56 12:30 14:14 15:04".words().list()
  moved = "70% 08:01 08:56 10:33 11:56 13:13 14:28 12:48 14:51 12:28 14:09 15:00".words().list()
  for at, figure in usual { expected = expected.replace(figure, moved[at]) }
  check_card(input, expected)
}

test "each escape keeps the spare minutes of whichever sets its deadline" with scenarios {
  input = grey_crag_with_escapes()
    .replace("17:50", "18:20, spare 30 min")
    .replace("180 m", "180 m\nescape Quarry track, to Unterau, 3.4 km, down 500 m, bus 20:00")
  top = usual_top
    .replace(usual_bracket, "(last bus 16:45, 10 min spare)\n(dark 18:20, 30 min spare)")
    .replace("Last chance 15:04", "Last chance 15:05")
  escapes = """
    Windy col: after 15:47 escape by Quarry track.
      Until then, Miners' path at Windy col and Beck
      path at Tarn will do.
      Last chance 15:56, to Unterau.
      Be there by 17:50 (last bus 20:00).
    Grey Crag: after 15:19 escape by North ridge.
      Until then, Beck path at Tarn will do.
      Last chance 15:25, to Oberdorf.
      Be there by 17:20 (last bus 17:30).
    Tarn: after 15:05 escape by Beck path.
      Until then, Steps at Tarn will do.
      Last chance 16:36, to Mill inn.
      Be there by 17:50 (no bus).
    """

  check_card(input, grey_crag_card(top, escapes))
}

const over_the_top = """
  walker W0, 4.0 km/h
  walker W1, 3.7 km/h, tires 30%
  start Car park, 09:00
  section Top, 4 km, up 600 m
    rest 20 min
    shortcut Gully, to Inn, 3 km, down 600 m
  section Inn, 7 km, down 600 m
  """

test "dark's spare minutes need no spare line, and no bus" with scenarios {
  input = "dark 17:00, spare 45 min\n{over_the_top}"
  expected = """
    Start 09:00. Be down by 16:15.
    (dark 17:00, 45 min spare)
    The whole route is on time in 99% of trials.
    --------------------------------------------------
    Junction  Arrive  Range        Rest  Leave by
    Car park   09:00                        09:18
    Top        11:57  11:39-12:21    20     13:01
    Inn        15:08  14:30-15:49
    --------------------------------------------------
    Top: after 13:01 take Gully.
      Last chance 14:04, to Inn.
    """

  check_card(input, expected)
}

test "dark may have no spare minutes, though the bus has some" with scenarios {
  input = "bus 20:00\ndark 17:00, spare 0 min\nspare 15 min\n{over_the_top}"
  expected = """
    Start 09:00. Be down by 17:00.
    (last bus 20:00, 15 min spare)
    (dark 17:00)
    The whole route is on time in 100% of trials.
    --------------------------------------------------
    Junction  Arrive  Range        Rest  Leave by
    Car park   09:00                        10:03
    Top        11:57  11:39-12:21    20     13:46
    Inn        15:08  14:30-15:49
    --------------------------------------------------
    Top: after 13:46 take Gully.
      Last chance 14:49, to Inn.
    """

  check_card(input, expected)
}

test "the bus doesn't get dark's spare minutes" with scenarios {
  input = "bus 16:00\ndark 19:00, spare 40 min\n{over_the_top}"
  expected = """
    Start 09:00. Be down by 16:00.
    (last bus 16:00)
    (dark 19:00, 40 min spare)
    The whole route is on time in 97% of trials.
    --------------------------------------------------
    Junction  Arrive  Range        Rest  Leave by
    Car park   09:00                        09:03
    Top        11:57  11:39-12:21    20     12:46
    Inn        15:08  14:30-15:49
    --------------------------------------------------
    Top: after 12:46 take Gully.
      Last chance 13:49, to Inn.
    """

  check_card(input, expected)
}

test "dark has its own bracket just if it has its own spare minutes" {
  (limits, brackets) = each(
    ("bus 12:10\nspare 10 min", "(last bus 12:10, 10 min spare)"),
    ("dark 12:10\nspare 10 min", "(dark 12:10, 10 min spare)"),
    ("bus 13:00\ndark 12:00", "(last bus 13:00, dark 12:00)"),
    ("bus 13:00\ndark 12:00, spare 0 min", "(last bus 13:00)\n(dark 12:00)"),
    ("dark 12:30, spare 30 min\nspare 10 min", "(dark 12:30, 30 min spare)"),
    (
      "bus 13:00\ndark 12:10, spare 10 min\nspare 10 min",
      "(last bus 13:00, 10 min spare)\n(dark 12:10, 10 min spare)",
    ),
  )

  expect card_for(level_walk.replace("bus 12:00", limits))
    .starts_with("Start 09:00. Be down by 12:00.\n{brackets}\nThe whole route")
}
