import ./plan

test "the likely ranks close in on the share as more trials are seen" {
  goal = Goal(100_000, 95, Tuning {})
  expect goal.likely_ranks(512) == (467, 506)
  expect goal.likely_ranks(50_000) == (47_377, 47_623)
  expect goal.likely_ranks(100_000) == (95_000, 95_000)
  expect goal.is_missed(5001) and not goal.is_missed(5000)
}

const grey_crag: [u8] = embed "../plans/grey-crag.txt"

// README.md's card allows 511 minutes for the whole route.
test "a guess brackets the example's time, and tells it from a shortcut's" {
  trails = Course(plan.parse(grey_crag.utf8_lossy()).hike)
  pilot = Pilot(trails, 1, Goal(100_000, 95, Tuning {}))
  ways: List<Way> = [[], [0]]
  whole_route = pilot.guess(0, [0], ways)
  expect 490 < whole_route.lows[0] <= 511 <= whole_route.best < 550
  expect pilot.guess(0, [0, 1], ways).best < whole_route.lows[0]
}
