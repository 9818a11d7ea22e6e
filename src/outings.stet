// Plays a batch of outings side by side, one in each SIMD lane. The plain run plays one at a time.
import ./cast { Cast, Seat, Stride }
import ./course {
  Row, Trail, WideRow, are_leg_times, is_within, lane_count, larger, leg_seconds, ready_after,
  recovered, store,
}

// One walker, in every lane.
type Member {
  // The meters of climbing that they hadn't recovered from as they set out on the latest leg.
  tiredness: Row = [0.0; lane_count],
  // How long they took for it.
  seconds: Row = [0.0; lane_count],
}

// The group at a junction, in every lane.
pub type Outings {
  members: List<Member> = [],
  slowest: Row = [0.0; lane_count],
  climb: F32 = 0.0,
  // When the group set out on the latest leg, in seconds since the start.
  pub readonly left: WideRow = [0.0; lane_count],
}
  claim every k in 0..lane_count { @left[k] >= 0.0 }
  claim are_leg_times(@slowest)
  claim every member in @members { is_within(member.seconds, @slowest) }

pub fn Outings.new() -> Outings { Outings {} }

// Gathers the group at the start.
pub fn Outings.start(edit self, walkers: Cast) {
  claim @members.size == walkers.seats.size

  @members.clear()
  @members.grow_to(walkers.seats.size, Member {})
  @slowest = [0.0; lane_count]
  @climb = 0.0
  @left = [0.0; lane_count]
}

// When the last member reached this junction, in seconds since the start.
pub inline fn Outings.arrived(self, lane: Size) -> F64 { @left[lane] + F64(@slowest[lane]) }

// Each member stands for the seat at the same position.
pub spec fn Outings.has_all_needed(self, walkers: Cast, trail: Trail) -> Bool {
  every at, seat in walkers.seats { at < @members.size or seat.until <= trail.from }
}

// Takes the planned rest, walks the section, and waits for the slowest.
pub simd fn Outings.advance(edit self, walkers: Cast, section: Trail) {
  require walkers.strides(section).size <= @members.size

  claim @has_all_needed(walkers, section)

  // The group doesn't leave until every member has arrived, and has had the whole rest.
  claim every member in old @members {
    every k in 0..lane_count {
      @left[k] >= (old @left)[k] + F64(larger(member.seconds[k], 0.0) + section.rest_before)
    }
  }

  var ready = [F32(0); lane_count], slowest = [F32(0); lane_count]
  for k in 0..lane_count {
    ready[k] = ready_after(@slowest[k], section.rest_before)
    @left[k] += F64(@slowest[k] + section.rest_before)
  }

  prove every member in @members {
    every k in 0..lane_count {
      @left[k] >= (old @left)[k] + F64(larger(member.seconds[k], 0.0) + section.rest_before)
    }
  } by {
    rounding_keeps_order(
      (old @left)[k],
      larger(member.seconds[k], 0.0),
      @slowest[k],
      section.rest_before,
    )
  }

  strides = walkers.strides(section)
  seats = walkers.seats[..strides.size]
  (last_climb, climb) = (@climb, section.climb)
  @members.truncate(strides.size)
  for at, edit member in @members {
    // The slowest so far is no quicker than anyone who has walked.
    invariant every earlier in 0..at { is_within(@members[earlier].seconds, slowest) }

    var tiredness = [F32(0); lane_count]
    for k in 0..lane_count {
      tiredness[k] = recovered(member.tiredness[k] + last_climb, member.seconds[k], ready[k])
    }

    member.walk(seats[at], strides[at], tiredness, climb, edit slowest)
  }

  store(edit @slowest, slowest)
  @climb = section.climb
}

proof fn rounding_keeps_order(left: F64, seconds: F32, slowest: F32, rest: course.RestSeconds) {
  require left >= 0.0, 0.0 <= seconds <= slowest <= course.longest_leg
  claim left + F64(slowest + rest) >= left + F64(seconds + rest)
}

// Becomes what `others` would be, had they taken this shortcut in place of their latest section.
pub simd fn Outings.turn_off(edit self, others: Outings, walkers: Cast, shortcut: Trail) {
  claim @has_all_needed(walkers, shortcut)

  // They leave when `others` did, who had waited for everyone.
  claim identical(@left, others.left)

  strides = walkers.strides(shortcut)
  seats = walkers.seats[..strides.size]
  rested = others.members[..strides.size]
  @members.truncate(strides.size)
  @members.grow_to(strides.size, Member {})
  climb = shortcut.climb
  var slowest = [F32(0); lane_count]
  for at, edit member in @members {
    invariant every earlier in 0..at { is_within(@members[earlier].seconds, slowest) }

    member.walk(seats[at], strides[at], rested[at].tiredness, climb, edit slowest)
  }

  store(edit @slowest, slowest)
  @climb = shortcut.climb
  @left = others.left
}

// All loads come before the stores, or the compiler would test whether they overlap.
inline fn Member.walk(
  edit self,
  seat: Seat,
  stride: Stride,
  tiredness: Row,
  climb: F32,
  edit slowest: Row,
) {
  proved require are_leg_times(slowest)
  claim is_within(@seconds, slowest) and is_within(old slowest, slowest) and are_leg_times(slowest)

  var rested = [F32(0); lane_count], seconds = [F32(0); lane_count]
  for k in 0..lane_count {
    rested[k] = tiredness[k]
    seconds[k] = leg_seconds(
      stride.usual_seconds[k],
      seat.slowing[k],
      rested[k] + climb / 2.0,
      seat.day_factor[k],
      stride.drawn.lane(k),
    )

    slowest[k] = larger(slowest[k], seconds[k])
  }

  store(edit @tiredness, rested)
  store(edit @seconds, seconds)
}
