// Plays a batch of outings side by side, one in each SIMD lane. plain.tests plays one at a time.
import ./cast { Cast, Seat, Stride }
import ./course { Row, Trail, WideRow, lane_count, larger, leg_seconds, ready_after, recovered }

// One walker, in every lane.
type Member {
  // The meters of climbing that they hadn't recovered from as they set out on the latest leg.
  tiredness: Row = [0.0; lane_count],
  // How long they took for it.
  seconds: Row = [0.0; lane_count],
}

// The group at a junction, in every lane.
pub type Outings {
  members: List<Member> = [],
  slowest: Row = [0.0; lane_count],
  climb: F32 = 0.0,
  // When the group set out on the latest leg, in seconds since the start.
  pub readonly left: WideRow = [0.0; lane_count],
}
  claim every k in 0..lane_count { @left[k] >= 0.0 and @slowest[k] >= 0.0 }
  claim every member in @members {
    every k in 0..lane_count { member.seconds[k] <= @slowest[k] }
  }

pub fn Outings.new() -> Outings { Outings {} }

// Gathers the group at the start.
pub fn Outings.start(edit self, walkers: Cast) {
  @members.clear()
  @members.grow_to(walkers.seats.size, Member {})
  @slowest = [0.0; lane_count]
  @climb = 0.0
  @left = [0.0; lane_count]
}

// When the last member reached this junction, in seconds since the start.
pub inline fn Outings.arrived(self, lane: Size) -> F64 { @left[lane] + F64(@slowest[lane]) }

// Takes the planned rest, walks the section, and waits for the slowest.
pub simd fn Outings.advance(edit self, walkers: Cast, section: Trail) {
  // The group doesn't leave until every member has arrived, and has had the whole rest.
  tested claim every member in old @members {
    every k in 0..lane_count {
      @left[k] >= (old @left)[k] + F64(larger(member.seconds[k], 0.0) + section.rest_before)
    }
  }

  var ready = [F32(0); lane_count], slowest = [F32(0); lane_count]
  for k in 0..lane_count {
    ready[k] = ready_after(@slowest[k], section.rest_before)
    @left[k] += F64(@slowest[k] + section.rest_before)
  }

  strides = walkers.strides[section.id][..]
  seats = walkers.seats[..strides.size]
  last_climb = @climb
  @members.truncate(strides.size)
  for at, edit member in @members {
    for k in 0..lane_count {
      member.tiredness[k] = recovered(member.tiredness[k] + last_climb, member.seconds[k], ready[k])
      member.seconds[k] = walk(seats[at], strides[at], k, member.tiredness[k], section.climb)
      slowest[k] = larger(slowest[k], member.seconds[k])
    }
  }

  @slowest = slowest
  @climb = section.climb
}

// Becomes what `others` would be, had they taken this shortcut in place of their latest section.
pub simd fn Outings.turn_off(edit self, others: Outings, walkers: Cast, shortcut: Trail) {
  strides = walkers.strides[shortcut.id][..]
  seats = walkers.seats[..strides.size]
  rested = others.members[..strides.size]
  @members.truncate(strides.size)
  @members.grow_to(strides.size, Member {})
  var slowest = [F32(0); lane_count]
  for at, edit member in @members {
    for k in 0..lane_count {
      member.tiredness[k] = rested[at].tiredness[k]
      member.seconds[k] = walk(seats[at], strides[at], k, member.tiredness[k], shortcut.climb)
      slowest[k] = larger(slowest[k], member.seconds[k])
    }
  }

  @slowest = slowest
  @climb = shortcut.climb
  @left = others.left
}

inline fn walk(seat: Seat, stride: Stride, k: Size, tiredness: F32, climb: F32) -> F32 {
  halfway = tiredness + climb / 2.0
  leg_seconds(
    stride.usual_seconds[k],
    seat.slowing[k],
    halfway,
    seat.day_factor[k],
    stride.drawn.lane(k),
  )
}
