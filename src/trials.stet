// Plays many outings along one way, on all cores, and tallies their times.
import parallel
import ./clock { Minutes, whole_minutes }
import ./hike { Leg, Walker }
import ./outings { Outings, lane_count }
import ./tally { Tally }

// Each share of the work has its own tallies, so a small run isn't worth splitting.
const max_parts = 32
const batches_per_part = 256

// A trial's number is a u32.
pub type TrialCount = Int where 1 <= it <= 0xffff_ffff

pub data Trials { count: TrialCount, seed: u32 }

pub data LegTimes {
  arrival: Tally,    // From the start until the last member ends this leg.
  to_finish: Tally,  // From setting out on this leg until the last member is down.
}

// Returns the times for each of the legs.
pub fn Trials.play(self, walkers: [Walker], legs: [Leg]) -> List<LegTimes> {
  batches = @count.ceil_div(lane_count)
  parallel.fold(
    batches,
    min(batches.ceil_div(batches_per_part), max_parts),
    List.filled(legs.size, LegTimes { arrival: Tally(), to_finish: Tally() }),
    (edit times, batch) => @play_batch(walkers, legs, u32(batch * lane_count), edit times),
    (edit times, take part) => {
      for at, edit leg in times {
        leg.arrival.add_all(part[at].arrival)
        leg.to_finish.add_all(part[at].to_finish)
      }
    },
  )
}

simd fn Trials.play_batch(
  self,
  walkers: [Walker],
  legs: [Leg],
  first_trial: u32,
  edit times: [LegTimes],
) {
  lanes_used = min(@count - first_trial, lane_count)
  var group = Outings(walkers, @seed, first_trial)
  var departures = List<[Int; lane_count]>()
  departures.reserve(legs.size)
  for at, leg in legs {
    group.advance(leg)
    departures.push(group.left)
    add_times(edit times[at].arrival, [0; lane_count], group, lanes_used)
  }

  for at, left in departures { add_times(edit times[at].to_finish, left, group, lanes_used) }
}

// Tallies the minutes from `since` until the group's arrival. Rounding them has a loop of its own
// so that it's vectorized, which the counting can't be.
inline fn add_times(edit times: Tally, since: [Int; lane_count], group: Outings, lanes_used: Int) {
  var minutes: [Minutes; lane_count] = [0; lane_count]
  for k in 0..lane_count { minutes[k] = whole_minutes(group.arrived(k) - since[k]) }
  for time in minutes[..lanes_used] { times.add(time) }
}
