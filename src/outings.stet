// Plays a batch of outings side by side, one in each SIMD lane. plain.tests plays one at a time.
import ./clock { minutes_in_day }
import ./hike { Leg, Walker }
import ./luck

pub const lane_count = 32

// A stop of this many seconds takes away half of a walker's tiredness.
const half_recovery: F32 = 20.0 * 60.0

// As with Minutes, the largest stands for "a day or more".
const longest_leg = minutes_in_day * 60
type LegSeconds = i32 where 0 <= it <= longest_leg

// One walker, in every lane.
type Member {
  walker: Walker,
  day_factor: [F32; lane_count],
  // The meters of climbing that they haven't recovered from.
  tiredness: [F32; lane_count] = [0.0; lane_count],
  // How long they took for the latest leg.
  seconds: [LegSeconds; lane_count] = [0; lane_count],
}

// The group at a junction, in every lane.
pub type Outings {
  keys: [u32; lane_count],
  members: List<Member>,
  slowest: [LegSeconds; lane_count] = [0; lane_count],
  // When the group set out on the latest leg, in seconds since the start.
  pub readonly left: [Int; lane_count] = [0; lane_count],
}
  claim every member in @members {
    every k in 0..lane_count { member.seconds[k] <= @slowest[k] }
  }

// Gathers the group at the start. Lane `k` plays trial `first_trial + k`.
pub simd fn Outings.new(walkers: [Walker], seed: u32, first_trial: u32) -> Outings {
  claim result.members.size == walkers.size

  var keys = [u32(0); lane_count]
  for k in 0..lane_count { keys[k] = luck.outing_key(seed, first_trial +% u32(k)) }

  var members = List<Member>()
  members.reserve(walkers.size)
  for index, walker in walkers {
    var day_factor = [F32(0); lane_count]
    for k in 0..lane_count {
      day_factor[k] = luck.conditions(keys[k]) * luck.form(keys[k], index)
    }

    members.push(Member { walker, day_factor })
  }

  Outings { keys, members }
}

// When the last member reached this junction, in seconds since the start.
pub inline fn Outings.arrived(self, lane: Size) -> Int { @left[lane] + @slowest[lane] }

// Takes the planned rest, walks the leg, and waits for the slowest.
pub simd fn Outings.advance(edit self, leg: Leg) {
  // The group doesn't leave until every member has arrived, and has had the whole rest.
  claim every member in old @members {
    every k in 0..lane_count {
      @left[k] >= (old @left)[k] + member.seconds[k] + leg.rest * 60
    }
  }

  claim @members.size == (old @members).size

  rest = i32(leg.rest * 60)
  for k in 0..lane_count { @left[k] += @slowest[k] + rest }

  var slowest: [LegSeconds; lane_count] = [0; lane_count]
  for index, edit member in @members {
    member.recover(@slowest, rest)
    member.walk(leg, @keys, index)
    for k in 0..lane_count { slowest[k] = max(slowest[k], member.seconds[k]) }
  }

  @slowest = slowest
}

// Those who came in early have recovered while they waited, as well as during the rest.
inline fn Member.recover(edit self, slowest: [LegSeconds; lane_count], rest: LegSeconds) {
  for k in 0..lane_count {
    stopped = F32(slowest[k] - @seconds[k] + rest)
    @tiredness[k] *= half_recovery / (half_recovery + stopped)
  }
}

inline fn Member.walk(edit self, leg: Leg, keys: [u32; lane_count], index: Size) {
  usual = @walker.usual_seconds(leg.terrain)
  climb = leg.terrain.meters_up
  slowing_per_meter = @walker.tiring / (100.0 * 1000.0)
  for k in 0..lane_count {
    // Tiredness grows evenly along the leg, so its average is what it is halfway.
    slowing = 1.0 + slowing_per_meter * (@tiredness[k] + climb / 2.0)
    walking = usual * slowing * @day_factor[k] * luck.on_leg(keys[k], leg.id, index)
    seconds = walking + luck.holdup(keys[k], leg.id, index, usual)
    @seconds[k] = i32(seconds.ceil().to_int_clamped(0, longest_leg))
    @tiredness[k] += climb
  }
}
