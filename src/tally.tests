fn tally_of(trials: [Minutes]) -> Tally {
  var tally = Tally()
  for minutes in trials { tally.add(minutes) }
  tally
}

test "a share that falls between two trials takes the slower one" {
  tally = tally_of([40, 10, 30, 20])
  expect tally.percentile(1) == 10
  expect tally.percentile(50) == 20
  expect tally.percentile(51) == 30
  expect tally.percentile(100) == 40
}

expect tally_of([0, 1440]).percentile(51) == 1440

test "agrees with sorting the trials" (first: Minutes, others: List<Minutes>, share: Percent) {
  var tally = tally_of([first])
  tally.add_all(tally_of(others))
  sorted = (others + [first]).sorted()
  expect tally.trials() == sorted.size
  expect tally.trials_within(first) == sorted.count(minutes => minutes <= first)
  expect tally.percentile(share) == sorted[(sorted.size * share).ceil_div(100) - 1]
}
