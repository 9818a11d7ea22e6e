import sim

// Times on and beside the minutes from 0 to 30, and now and then one of over a day.
fn any_row() -> Row {
  var row = [F32(0); lane_count]
  for edit seconds in row {
    seconds = F32(max(Sim.below(31) * 60 + sim.one_of([0, -1, 1, 30, 0, 1, 90_000]), 0))
  }

  row
}

fn any_marks() -> Marks {
  first = Sim.below(25)
  Marks { first, last: sim.one_of([first, first + 3, first + 12, 1439]) }
}

fn plain_mark(marks: Marks, approaches: [Row], lanes: Lanes, trials: Int) -> Int? {
  for mark in marks.first..=marks.last {
    is_reached = approaches.all(row => {
      List
          .filled_by(lane_count, k => (lanes >> k) & 1 == 1 and row[k] <= F32(mark * 60))
          .count(is_in => is_in)
        >= trials
    })

    if is_reached { return mark }
  }

  none
}

test "bounds count the trials that they can, and exact times the rest" (lanes: Lanes, trials: u8) {
  marks = any_marks()
  least = any_row()
  var most = copy least, between = copy least
  for k in 0..lane_count {
    gap = sim.one_of([0, 1, 2, 59, 200])
    most[k] += F32(gap)
    between[k] += F32(Sim.below(gap + 1))
  }

  approaches = [between, sim.one_of([least, most])]
  var gauge = Gauge(marks, 2), exact = Gauge(marks, 2)
  unsure = gauge.add_bounded(least, most, lanes)
  for approach, seconds in approaches { exact.add(approach, seconds, unsure) }
  gauge.add_all(exact)

  wanted = Int(trials) % 24
  expect gauge.mark_reaching(wanted) == plain_mark(marks, approaches, lanes, wanted)

  // Narrowing keeps what's known about the ranks that it's given, and about any other it's honest.
  mark = gauge.mark_reaching(wanted)
  gauge.narrow(wanted - Sim.below(3), wanted + Sim.below(3))
  expect gauge.mark_reaching(wanted) == mark
  expect gauge.marks.first == marks.first or mark != gauge.marks.first
  for other in 0..=lane_count {
    expect gauge.mark_reaching(other) == plain_mark(gauge.marks, approaches, lanes, other)
  }
}

test "only a mark between the bounds leaves a trial unsure" {
  var gauge = Gauge(Marks { first: 10, last: 11 }, 1)
  var least = [F32(0); lane_count], most = copy least
  for k, (low, high) in [(0, 600), (600, 601), (601, 660), (660, 661), (661, 9000)] {
    (least[k], most[k]) = (F32(low), F32(high))
  }

  expect gauge.add_bounded(least, most, first_lanes(5)) == 0b01010
}

// The gauge finds a time's minute with floats, which the proofs don't cover.
test "a second either side of each minute of the day is counted at the right mark" {
  spread = each(0, 3, 20)
  for minute in 1..minutes_in_day {
    marks = Marks { first: max(minute - spread, 0), last: min(minute + spread, 1439) }
    for seconds in minute * 60 - 1..=minute * 60 + 1 {
      (row, later) = ([F32(seconds); lane_count], [F32(seconds + 1); lane_count])
      var gauge = Gauge(marks, 1)
      expect gauge.add_bounded(row, row, 1) == 0
      expect (gauge.mark_reaching(1) else (marks.last + 1)) == seconds.ceil_div(60)
      expect gauge.add_bounded(row, later, 1) == u32(seconds == minute * 60)
      expect minutes_of(F32(seconds)) == seconds.ceil_div(60)
    }
  }
}
