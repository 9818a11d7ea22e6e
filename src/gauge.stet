// Measures a percentile by counting trials against just a few whole minutes near it.
part proofs/totals

import masks
import ./clock { Minutes, minutes_in_day, whole_minutes }
import ./course { Row, lane_count, larger, longest_leg, smaller }

// Bit `k` stands for lane `k`.
pub type Lanes = u32

pub inline fn first_lanes(count: Int) -> Lanes {
  if count >= lane_count { Lanes.max_value() } else { (u32(1) << count) - 1 }
}

pub inline fn lanes_within(seconds: Row, mark: Int) -> Lanes {
  limit = F32(mark * 60)
  masks.bitmask_x32(k => seconds[k] <= limit)
}

pub inline fn minutes_of(seconds: F32) -> Minutes {
  whole_minutes(smaller(seconds, longest_leg).to_int_clamped(0, minutes_in_day * 60))
}

// A day or more is never marked, since every trial is within it.
pub data Marks { first: Minutes, last: Minutes } where first <= last < minutes_in_day

pub inline fn Marks.size(self) -> Size { @last - @first + 1 }

// With up to this many marks, testing all lanes against each beats taking the lanes one by one.
const few_marks = 8

// Counts the trials on one way down from a junction, separately for each approach to that junction.
pub type Gauge {
  pub readonly marks: Marks,
  pub readonly approaches: Size,
  // A row for each approach, and then one for the trials that are the same on all of them. A row
  // counts a trial at the first mark that it's within, if there is one.
  counts: List<u32>,
}
  claim @counts.size == (@approaches + 1) * @marks.size()

// How many of the trials that were counted took no longer than the mark, after this approach.
pub spec fn Gauge.within(self, approach: Int, mark: Int) -> Int {
  @in_row(approach, mark) + @in_row(@approaches, mark)
}

spec fn Gauge.in_row(self, row: Int, mark: Int) -> Int {
  total(@counts, row * @marks.size(), mark - @marks.first + 1)
}

spec fn total(counts: [u32], start: Int, size: Int) -> Int {
  decreases size

  if size <= 0 {
    0
  } else {
    total(counts, start, size - 1) + (counts.get(start + size - 1) else 0)
  }
}

pub spec fn Gauge.reaches(self, trials: Int, mark: Int) -> Bool {
  every approach in 0..@approaches { @within(approach, mark) >= trials }
}

pub spec fn Gauge.is_sum_of(self, one: Gauge, other: Gauge) -> Bool {
  @marks == one.marks and @approaches == one.approaches and every approach in 0..@approaches {
    every mark in @marks.first..=@marks.last {
      @within(approach, mark) == one.within(approach, mark) + other.within(approach, mark)
    }
  }
}

// It has some of the other's marks, and the same counts at those.
pub spec fn Gauge.is_part_of(self, other: Gauge) -> Bool {
  other.marks.first <= @marks.first
    and @marks.last <= other.marks.last
    and @approaches == other.approaches
    and every approach in 0..@approaches {
      every mark in @marks.first..=@marks.last {
        @within(approach, mark) == other.within(approach, mark)
      }
    }
}

pub fn Gauge.new(marks: Marks, approaches: Size) -> Gauge {
  claim result.marks == marks and result.approaches == approaches
  claim every approach in 0..approaches {
    every mark in marks.first..=marks.last { result.within(approach, mark) == 0 }
  }

  Gauge { marks, approaches, counts: List.filled((approaches + 1) * marks.size(), u32(0)) }
}

// Counts trials that were played exactly, after one approach.
pub inline fn Gauge.add(edit self, approach: Size, seconds: Row, lanes: Lanes) {
  (first, size) = (@marks.first, @marks.size())
  edit row = @counts[approach * size..][..size]
  if size <= few_marks {
    // The times move and not the mark, or the compiler would take the row apart before the loop.
    var over = [F32(0); lane_count], counted: Lanes = 0
    for k in 0..lane_count { over[k] = seconds[k] - F32(first * 60) }
    for edit count in row {
      within = lanes_within(over, 0) & lanes
      count += u32((within & ~counted).count_ones())
      counted = within
      for k in 0..lane_count { over[k] -= 60.0 }
    }

    return
  }

  early = lanes_within(seconds, @marks.first) & lanes
  row[0] += u32(early.count_ones())
  var near = u64(lanes_within(seconds, @marks.last) & lanes & ~early)
  while near != 0 {
    row[minutes_of(seconds[masks.first_set_bit(near)]) - @marks.first] += 1
    near = masks.clear_first_set_bit(near)
  }
}

// Counts for all approaches the trials with no mark between their bounds, and returns the rest.
pub inline fn Gauge.add_bounded(edit self, least: Row, most: Row, lanes: Lanes) -> Lanes {
  // Times are whole seconds, so aiming half a second short keeps the quotient from rounding up.
  (first, last) = (F32(@marks.first), F32(@marks.last))
  var next_mark = [F32(0); lane_count]
  for k in 0..lane_count {
    next_mark[k] = larger(((least[k] - 0.5) * (1.0 / 60.0)).ceil(), first)
  }

  unsure = masks.bitmask_x32(k => (next_mark[k] <= last) & (most[k] > next_mark[k] * 60.0)) & lanes
  @add(@approaches, least, lanes & ~unsure)
  unsure
}

// The other gauge may have more marks, on either side.
pub fn Gauge.add_all(edit self, other: Gauge) {
  require other.marks.first <= @marks.first, @marks.last <= other.marks.last
  require other.approaches == @approaches
  claim @is_sum_of(old self, other)

  (size, dropped) = (@marks.size(), @marks.first - other.marks.first)
  for row in 0..@approaches + 1 {
    // The earlier rows have both gauges' totals at every mark.
    invariant every done in 0..row { has_merged(@counts, old self, other, done) }

    spec before = @counts
    for at, count in other.counts[row * other.marks.size()..][..dropped + size] {
      invariant every index, sum in @counts {
        sum == before[index] + other.moved(row, dropped, at, index - row * size)
      }

      @counts[row * size + max(at - dropped, 0)] += count
    }

    proof row_is_merged(before, @counts, old self, other, row)
  }
}

// Returns the first mark that this many trials are within, whatever the approach.
pub fn Gauge.mark_reaching(self, trials: Int) -> Minutes? {
  claim if result is some(found) { @marks.first <= found <= @marks.last }
  claim every mark in @marks.first..=@marks.last {
    @reaches(trials, mark) == (result is some(found) and mark >= found)
  }

  size = @marks.size()
  common = @counts[@approaches * size..]
  var worst = 0
  for approach in 0..@approaches {
    invariant every done in 0..approach { @within(done, @marks.first + worst) >= trials }
    invariant worst == 0
      or any done in 0..approach { @within(done, @marks.first + worst - 1) < trials }

    var at = 0, within = Int(common[0]) + @counts[approach * size]
    while within < trials {
      invariant 0 <= at < size and within == @within(approach, @marks.first + at)
      invariant at == 0 or @within(approach, @marks.first + at - 1) < trials

      at += 1
      if at == size { return none }
      within += Int(common[at]) + @counts[approach * size + at]
    }

    worst = max(worst, at)
  }

  Minutes(@marks.first + worst)
}

pub fn Gauge.blank(self) -> Gauge { Gauge(@marks, @approaches) }

// Keeps just the marks that it takes to tell apart the times of the trials with these ranks.
pub fn Gauge.narrow(edit self, low_rank: Int, high_rank: Int) {
  claim @is_part_of(old self)

  first = if @mark_reaching(low_rank) is some(mark) {
    max(mark - 1, @marks.first)
  } else {
    @marks.last
  }

  var narrower =
    Gauge(Marks { first, last: @mark_reaching(high_rank) else @marks.last }, @approaches)
  narrower.add_all(self)
  self = narrower
}
