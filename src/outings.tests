import sim
import ./cast { Role }
import ./course { Course }
import ./hike { Hike, Junction, Terrain, Walker }
import ./luck
import /test/models/plain { Leg }
import ./samples { any_hike, steady }
import ./clock

// Everyone walks all the way, and lane `k` plays trial `first_trial + k`.
fn whole_cast(trails: Course, seed: u32, first_trial: u32) -> Cast {
  var walkers = Cast(trails)
  roles = List.filled_by(trails.walker_count, who => Role { who: u32(who), until: u32.max_value() })
  for k in 0..lane_count {
    walkers.assign(k, luck.trial_key(seed, first_trial +% u32(k)), roles)
  }

  walkers.draw_day(trails)
  for trail in trails.sections + trails.shortcuts { walkers.draw(trail) }
  walkers
}

fn Outings.walk_leg(edit self, walkers: Cast, trails: Course, leg: Leg) {
  @advance(walkers, trails.sections[leg.from])
  if leg.id >= trails.sections.size {
    others = self
    @turn_off(others, walkers, trails.shortcuts[leg.id - trails.sections.size])
  }
}

test "every lane matches a plain run, and leaves nobody behind" (
  size: u8,
  seed: u32,
  first_trial: u32,
) {
  route = any_hike(size)
  legs = sim.one_of(plain.walks(route)).legs
  runs =
    List.filled_by(lane_count, k => plain.play(route.walkers, legs, seed, first_trial +% u32(k)))

  trails = Course(route)
  walkers = whole_cast(trails, seed, first_trial)
  var group = Outings()
  group.start(walkers)
  for at, leg in legs {
    group.walk_leg(walkers, trails, leg)
    for k, run in runs {
      expect group.left[k] == F64(run[at].left)
      expect group.arrived(k) == F64(run[at].last_arrival())
      expect group.members.map(member => group.left[k] + F64(member.seconds[k]))
        == run[at].arrivals.map(arrival => F64(arrival))
      if at > 0 {
        expect run[at - 1].arrivals.all(arrival => F64(arrival + leg.rest * 60) <= group.left[k])
      }
    }
  }
}

// The group at the finish, after the same rest at each junction on the way.
fn after(walkers: [Walker], sections: [Terrain], rest: clock.Minutes) -> Outings {
  trails = Course(Hike {
    walkers: copy walkers,
    junctions: List.filled_by(sections.size + 1, at => {
      Junction { name: "J{at}", rest: if 0 < at < sections.size { rest } else { 0 } }
    }),
    sections: copy sections,
    shortcuts: [],
  })

  everyone = whole_cast(trails, 1, 0)
  var group = Outings()
  group.start(everyone)
  for section in trails.sections { group.advance(everyone, section) }
  group
}

// The first walker's average minutes for a level 4 km, after a climb and a rest. The luck is the
// same in every call, so a difference between two of them is due to tiredness.
fn minutes_after(walkers: [Walker], meters_up: F32, rest: clock.Minutes) -> F64 {
  group = after(walkers, [Terrain { km: 1.0, meters_up }, Terrain { km: 4.0 }], rest)
  var total = 0.0
  for seconds in group.members[0].seconds { total += F64(seconds) }
  total / F64(60 * lane_count)
}

test "a climb tires a walker, and a rest of 20 minutes undoes half of that" {
  fresh = minutes_after([steady], 0.0, 0)
  expect (fresh - 60.0).abs() < 3.0
  expect (minutes_after([steady], 1000.0, 0) - fresh).round() == 12.0
  expect (minutes_after([steady], 1000.0, 20) - fresh).round() == 6.0
  expect minutes_after([Walker { ..steady, tiring: 0.0 }], 1000.0, 0) == fresh
}

test "waiting for a slower member is a rest, and being waited for isn't" {
  alone = minutes_after([steady], 1000.0, 0)
  expect minutes_after([steady, Walker { ..steady, meters_up_per_hour: 150.0 }], 1000.0, 0)
    < alone - 6.0
  expect minutes_after([steady, Walker { ..steady, meters_up_per_hour: 900.0 }], 1000.0, 0) == alone
}

test "the slowest walker on the hardest leg takes a day or more" {
  snail = Walker {
    km_per_hour: 0.1,
    meters_up_per_hour: 1.0,
    meters_down_per_hour: 1.0,
    tiring: 500.0,
  }

  terrain = Terrain { km: 200.0, meters_up: 9000.0, meters_down: 9000.0 }
  expect after([snail], List.filled(50, terrain), 0).arrived(0) == 50.0 * 86_400.0
}
