expect Deadline.from(1000, 990, 10)?.time == 980
expect Deadline.from(970, 990, 0)?.time == 970
expect Deadline.from(none, 990, 0)?.time == 990
expect Deadline.from(none, none, 0) is none
expect Deadline.from(5, none, 10) is none

test "the time to leave counts back from the deadline, but not into the day before" {
  due = Deadline.from(none, 990, 10) else panic("that's a deadline")
  expect due.leave_by(100) == 880
  expect due.leave_by(980) == 0
  expect due.leave_by(each(981, 1440)) is none
}
