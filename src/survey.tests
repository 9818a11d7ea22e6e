import ./hike { Hike }
import /test/models/plain { Walk }
import ./plan
import ./samples { any_hike, any_large_hike }

// Checks one lane against a plain run along one way.
fn check_lane(route: Hike, survey: Survey, walk: Walk, seed: u32, first_trial: u32, k: Size) {
  legs = walk.legs
  run = plain.play(route.walkers, legs, seed, first_trial +% u32(k))
  down = run[run.size - 1].last_arrival()
  for at, leg in legs {
    last_arrival = run[at].last_arrival()
    if walk.way.is_empty() { expect survey.arrivals[at][k] == F32(last_arrival) }

    ahead = walk.ahead(route, leg.from)
    expect survey.bounds.least(leg.from, ahead)[k] <= F32(down - run[at].left)
    expect survey.bounds.most(leg.from, ahead)[k] >= F32(down - run[at].left)

    for who, arrival in run[at].arrivals {
      if arrival == last_arrival { expect survey.needed_until(who, k) > leg.from }
    }
  }
}

fn surveyed(route: Hike, seed: u32, first_trial: u32) -> Survey {
  trails = Course(route)
  var survey = Survey(trails)
  survey.play(trails, ~seed, 0)  // This has to leave no trace.
  survey.play(trails, seed, first_trial)
  survey
}

test "the planned route matches a plain run, and every way is within its bounds" (
  size: u8,
  seed: u32,
  first_trial: u32,
) {
  route = any_hike(size)
  survey = surveyed(route, seed, first_trial)
  for walk in plain.walks(route) {
    for k in 0..lane_count { check_lane(route, survey, walk, seed, first_trial, k) }
  }
}

test "a large hike's planned route matches a plain run, and every way is within its bounds" (
  seed: u32,
  first_trial: u32,
) {
  route = any_large_hike(seed)
  survey = surveyed(route, seed, first_trial)
  for walk in plain.walks(route) {
    for k in 0..lane_count { check_lane(route, survey, walk, seed, first_trial, k) }
  }
}

const big_club: [u8] = embed "../plans/big-club.txt"

test "on a real hike the bounds are close, and few walkers matter at the end" {
  route = plan.parse(big_club.utf8_lossy()).hike
  survey = surveyed(route, 1, 0)
  walks = plain.walks(route)
  for k in 0..lane_count {
    check_lane(route, survey, walks[k * 11], 1, 0, k)
    expect survey.bounds.most(0, [])[k] < survey.bounds.least(0, [])[k] * 1.05
    expect List.filled_by(30, who => survey.needed_until(who, k)).count(until => until > 20) < 15
  }
}
