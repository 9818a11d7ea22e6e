// Guesses at percentiles from the first few trials. No answer depends on a guess being right.
import parallel
import ./clock { Minutes, minutes_in_day }
import ./course { Course, Row, lane_count }
import ./gauge { first_lanes, lanes_within }
import ./hike { Way }
import ./survey { Bounds, Survey }
import ./tally { Percent }

// These change only how long the work takes. Tests shrink them, to reach every path quickly.
pub data Tuning {
  pilot_trials: Int where it > 0 = 512,
  // In standard deviations. A wider one leaves more trials in doubt, and a narrower one more often
  // needs a second sweep.
  margin: F64 = 3.5,
  // The batches in a job. A long one has more doubtful trials to batch by their likeness, but takes
  // more memory, is slower to hear that the gauges have narrowed, and may leave other cores idle.
  shortest_job: Int where it > 0 = 16,
  longest_job: Int where it > 0 = 64,
  // The most counters for one sweep. A hike that needs more takes several.
  max_counters: Int where it > 0 = 1 << 20,
}

// Of `count` trials, `needed` have to be on time.
pub data Goal { count: Int, needed: Int, tuning: Tuning }

pub fn Goal.new(count: Int, share: Percent, tuning: Tuning) -> Goal {
  Goal { count, needed: (count * share).ceil_div(100), tuning }
}

pub fn Goal.is_missed(self, late: Int) -> Bool { @count - late < @needed }

// The percentile of all the trials is probably between these two of the first `seen`, counting from
// 1 for the quickest. Either may be out of range, if that's too few to tell.
pub fn Goal.likely_ranks(self, seen: Int) -> (Int, Int) {
  if seen == @count { return (@needed, @needed) }
  share = F64(@needed) / F64(@count)
  variance = F64(seen) * share * (1.0 - share) * F64(@count - seen) / F64(@count)

  // The half makes up for the skew of a share near 0 or 1.
  spread = @tuning.margin * (variance.sqrt() + 0.5)
  middle = F64(seen) * share
  ((middle - spread).floor().to_int_clamped(), (middle + spread).ceil().to_int_clamped())
}

// The bounds of the first few trials.
pub type Pilot {
  trials: Int,
  batches: List<Bounds>,
  low_rank: Int,
  high_rank: Int,
  wants_slowest: Bool,
}

pub fn Pilot.new(trails: Course, seed: u32, goal: Goal) -> Pilot {
  trials = min(goal.count, goal.tuning.pilot_trials)
  batches = parallel.filled_by(trials.ceil_div(lane_count), batch => {
    var surveyed = Survey(trails)

    // allow(slow-guard): it looks at each shortcut once, and the survey then walks them all.
    surveyed.play(trails, seed, u32(batch * lane_count))
    surveyed.bounds
  })

  (low_rank, high_rank) = goal.likely_ranks(trials)
  Pilot { trials, batches, low_rank, high_rank, wants_slowest: goal.needed == goal.count }
}

// Each way probably needs at least its `lows` minutes, and the quickest at most `best`.
pub data Guess { lows: List<Minutes>, best: Minutes }

// `rivals` are positions in `ways`.
pub simd fn Pilot.guess(self, from: Size, rivals: [Size], ways: [Way]) -> Guess {
  var rows = List.filled(@batches.size, [F32(0); lane_count])
  var lows = List<Minutes>(), best: Minutes = minutes_in_day
  for rival in rivals {
    for at, bounds in @batches { rows[at] = bounds.least(from, ways[rival]) }
    low = @minutes_at(rows, @low_rank)
    lows.push(low)
    if low < best {
      for at, bounds in @batches { rows[at] = bounds.most(from, ways[rival]) }
      best = min(best, max(@minutes_at(rows, @high_rank), low))
    }
  }

  Guess { lows, best }
}

// A rank that's out of range is taken to be past the end by a part of the end's distance from the
// median. The slowest of all the trials may be far past it, and the 99th percentile only a little.
inline fn Pilot.minutes_at(self, rows: [Row], rank: Int) -> Minutes {
  nearest = rank.clamp(1, @trials)
  minutes = @search(rows, nearest)
  if rank == nearest { return minutes }
  distance = minutes - @search(rows, @trials.ceil_div(2))
  beyond = if @wants_slowest { distance * 2 } else { distance / 4 }
  Minutes((minutes + beyond).clamp(0, minutes_in_day))
}

// Returns the fewest minutes that `rank` trials are within.
inline fn Pilot.search(self, rows: [Row], rank: Int) -> Minutes {
  var low = 0, high = minutes_in_day
  while low < high {
    middle = (low + high) / 2
    var within = 0
    for at, row in rows {
      within += (lanes_within(row, middle) & first_lanes(@trials - at * lane_count)).count_ones()
    }

    if within >= rank { high = middle } else { low = middle + 1 }
  }

  Minutes(low)
}
