// Counts how many trials took each number of minutes, so memory doesn't grow with the trials.
import ./clock { Minutes, minutes_in_day }

pub type Percent = Int where 1 <= it <= 100

pub type Tally { counts: List<u32> } where counts.size == minutes_in_day + 1

pub fn Tally.new() -> Tally { Tally { counts: List.filled(minutes_in_day + 1, u32(0)) } }

pub fn Tally.add(edit self, minutes: Minutes) { @counts[minutes] += 1 }

pub fn Tally.add_all(edit self, other: Tally) {
  for minutes, count in other.counts { @counts[minutes] += count }
}

pub fn Tally.trials(self) -> Int { @counts.sum(count => Int(count)) }

// Counts the trials that took no longer than this.
pub fn Tally.trials_within(self, minutes: Minutes) -> Int {
  @counts[..minutes + 1].sum(count => Int(count))
}

// Whether at least this share of the trials took no longer than `minutes`.
pub spec fn Tally.meets(self, share: Percent, minutes: Int) -> Bool {
  0 <= minutes <= minutes_in_day
    and @counts[..minutes + 1].sum(count => Int(count)) * 100
      >= @counts.sum(count => Int(count)) * share
}

// Returns the fewest minutes that were enough for this share of the trials.
pub fn Tally.percentile(self, share: Percent) -> Minutes {
  claim every minutes in 0..=minutes_in_day { @meets(share, minutes) == (minutes >= result) }

  wanted = @trials() * share
  var within = 0
  for minutes in 0..minutes_in_day {
    within += @counts[minutes]
    if within * 100 >= wanted { return minutes }
  }

  minutes_in_day
}
