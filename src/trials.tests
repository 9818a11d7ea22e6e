import ./hike { Terrain }
import ./plain
import ./samples { any_hike, steady }

fn plain_times(trials: Trials, walkers: [Walker], legs: [Leg]) -> List<LegTimes> {
  var times = legs.map(_ => LegTimes { arrival: Tally(), to_finish: Tally() })
  for trial in 0..trials.count {
    run = plain.play(walkers, legs, trials.seed, u32(trial))
    down = run[run.size - 1].last_arrival()
    for at, passage in run {
      times[at].arrival.add(min(passage.last_arrival().ceil_div(60), 1440))
      times[at].to_finish.add(min((down - passage.left).ceil_div(60), 1440))
    }
  }

  times
}

test "the minutes match a plain run's" (size: u8, count: u8, seed: u32) {
  route = any_hike(size)
  trials = Trials { count: 1 + Int(count) % 70, seed }
  expect trials.play(route.walkers, route.legs([]))
    == plain_times(trials, route.walkers, route.legs([]))
}

test "a run that's split among cores counts each trial once" {
  legs = [Leg { id: 0, from: 0, rest: 5, terrain: Terrain { km: 9.0 } }]
  trials = Trials { count: 2 * batches_per_part * lane_count + 7, seed: 3 }
  expect trials.play([steady], legs) == plain_times(trials, [steady], legs)
}
