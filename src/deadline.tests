expect Deadline.from(Dark { time: 1000 }, 990, 10)?.time == 980
expect Deadline.from(Dark { time: 970 }, 990, 0)?.time == 970
expect Deadline.from(none, 990, 0)?.time == 990
expect Deadline.from(none, none, 0) is none
expect Deadline.from(Dark { time: 5 }, none, 10) is none

test "dark's own spare minutes replace the plan's, but not for the bus" {
  expect Deadline.from(Dark { time: 1020, spare: 30 }, each(none, 1125), 10)?.time == 990
  expect Deadline.from(Dark { time: 1020, spare: 0 }, each(none, 1125), 10)?.time == 1020
  expect Deadline.from(Dark { time: 1020, spare: each(0, 30) }, 900, 10)?.time == 890
  expect Deadline.from(Dark { time: 5, spare: 0 }, none, 10)?.time == 5
  expect Deadline.from(Dark { time: 5, spare: 6 }, 900, 0) is none
}

test "when the bus and dark are close together, each keeps its spare minutes" {
  last_bus = each(1010, 1019, 1020, 1021, 1030)
  expect Deadline.from(Dark { time: 1020, spare: 30 }, last_bus, 10)?.time == 990
  expect Deadline.from(Dark { time: 1020, spare: 0 }, last_bus, 15)?.time == last_bus - 15
}

test "the time to leave counts back from the deadline, but not into the day before" {
  due = Deadline.from(none, 990, 10) else panic("that's a deadline")
  expect due.leave_by(100) == 880
  expect due.leave_by(980) == 0
  expect due.leave_by(each(981, 1440)) is none
}
