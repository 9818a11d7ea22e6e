import sim
import ./hike { Terrain }
import ./plain
import ./samples { any_hike, steady }

test "every lane matches a plain run, and leaves nobody behind" (
  size: u8,
  seed: u32,
  first_trial: u32,
) {
  route = any_hike(size)
  legs = route.legs(sim.one_of(route.ways()))
  runs =
    List.filled_by(lane_count, k => plain.play(route.walkers, legs, seed, first_trial +% u32(k)))

  var group = Outings(route.walkers, seed, first_trial)
  for at, leg in legs {
    group.advance(leg)
    for k, run in runs {
      expect group.left[k] == run[at].left
      expect group.arrived(k) == run[at].last_arrival()
      expect group.members.map(member => group.left[k] + member.seconds[k]) == run[at].arrivals
      if at > 0 {
        expect run[at - 1].arrivals.all(arrival => arrival + leg.rest * 60 <= group.left[k])
      }
    }
  }
}

// The first walker's average minutes for a level 4 km, after a climb and a rest. The luck is the
// same in every call, so a difference between two of them is due to tiredness.
fn minutes_after(walkers: [Walker], meters_up: F32, rest: clock.Minutes) -> F64 {
  var group = Outings(walkers, 1, 0)
  group.advance(Leg { id: 0, from: 0, rest: 0, terrain: Terrain { km: 1.0, meters_up } })
  group.advance(Leg { id: 1, from: 1, rest, terrain: Terrain { km: 4.0 } })
  F64(group.members[0].seconds.sum()) / F64(60 * lane_count)
}

test "a climb tires a walker, and a rest of 20 minutes undoes half of that" {
  fresh = minutes_after([steady], 0.0, 0)
  expect (fresh - 60.0).abs() < 3.0
  expect (minutes_after([steady], 1000.0, 0) - fresh).round() == 12.0
  expect (minutes_after([steady], 1000.0, 20) - fresh).round() == 6.0
  expect minutes_after([Walker { ..steady, tiring: 0.0 }], 1000.0, 0) == fresh
}

test "waiting for a slower member is a rest, and being waited for isn't" {
  alone = minutes_after([steady], 1000.0, 0)
  expect minutes_after([steady, Walker { ..steady, meters_up_per_hour: 150.0 }], 1000.0, 0)
    < alone - 6.0
  expect minutes_after([steady, Walker { ..steady, meters_up_per_hour: 900.0 }], 1000.0, 0) == alone
}

test "the slowest walker on the hardest leg takes a day or more" {
  snail = Walker {
    km_per_hour: 0.1,
    meters_up_per_hour: 1.0,
    meters_down_per_hour: 1.0,
    tiring: 500.0,
  }

  terrain = Terrain { km: 200.0, meters_up: 9000.0, meters_down: 9000.0 }
  var group = Outings([snail], 1, 0)
  for id in 0..50 { group.advance(Leg { id, from: id, rest: 0, terrain }) }
  expect group.arrived(0) == 50 * 86_400
}
