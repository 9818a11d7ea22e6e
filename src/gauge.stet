// Measures a percentile by counting trials against just a few whole minutes near it.
import masks
import ./clock { Minutes, minutes_in_day, whole_minutes }
import ./course { Row, lane_count, larger, longest_leg, smaller }

// Bit `k` stands for lane `k`.
pub type Lanes = u32

pub inline fn first_lanes(count: Int) -> Lanes {
  if count >= lane_count { Lanes.max_value() } else { (u32(1) << count) - 1 }
}

pub inline fn lanes_within(seconds: Row, mark: Int) -> Lanes {
  limit = F32(mark * 60)
  masks.bitmask_x32(k => seconds[k] <= limit)
}

pub inline fn minutes_of(seconds: F32) -> Minutes {
  whole_minutes(smaller(seconds, longest_leg).to_int_clamped(0, minutes_in_day * 60))
}

// A day or more is never marked, since every trial is within it.
pub data Marks { first: Minutes, last: Minutes } where first <= last < minutes_in_day

pub inline fn Marks.size(self) -> Size { @last - @first + 1 }

// With up to this many marks, testing all lanes against each beats taking the lanes one by one.
const few_marks = 8

// Counts the trials on one way down from a junction, separately for each approach to that junction.
pub type Gauge {
  pub readonly marks: Marks,
  approaches: Size,
  // A row for each approach, and then one for the trials that are the same on all of them. A row
  // counts a trial at the first mark that it's within, if there is one.
  counts: List<u32>,
}

pub fn Gauge.new(marks: Marks, approaches: Size) -> Gauge {
  Gauge { marks, approaches, counts: List.filled((approaches + 1) * marks.size(), u32(0)) }
}

// Counts trials that were played exactly, after one approach.
pub inline fn Gauge.add(edit self, approach: Size, seconds: Row, lanes: Lanes) {
  (first, size) = (@marks.first, @marks.size())
  edit row = @counts[approach * size..][..size]
  if size <= few_marks {
    // The times move and not the mark, or the compiler would take the row apart before the loop.
    var over = [F32(0); lane_count], counted: Lanes = 0
    for k in 0..lane_count { over[k] = seconds[k] - F32(first * 60) }
    for edit count in row {
      within = lanes_within(over, 0) & lanes
      count += u32((within & ~counted).count_ones())
      counted = within
      for k in 0..lane_count { over[k] -= 60.0 }
    }

    return
  }

  early = lanes_within(seconds, @marks.first) & lanes
  row[0] += u32(early.count_ones())
  var near = u64(lanes_within(seconds, @marks.last) & lanes & ~early)
  while near != 0 {
    row[minutes_of(seconds[masks.first_set_bit(near)]) - @marks.first] += 1
    near = masks.clear_first_set_bit(near)
  }
}

// Counts for all approaches the trials with no mark between their bounds, and returns the rest.
pub inline fn Gauge.add_bounded(edit self, least: Row, most: Row, lanes: Lanes) -> Lanes {
  // Times are whole seconds, so aiming half a second short keeps the quotient from rounding up.
  (first, last) = (F32(@marks.first), F32(@marks.last))
  var next_mark = [F32(0); lane_count]
  for k in 0..lane_count {
    next_mark[k] = larger(((least[k] - 0.5) * (1.0 / 60.0)).ceil(), first)
  }

  unsure = masks.bitmask_x32(k => (next_mark[k] <= last) & (most[k] > next_mark[k] * 60.0)) & lanes
  @add(@approaches, least, lanes & ~unsure)
  unsure
}

// The other gauge may have more marks, on either side.
pub fn Gauge.add_all(edit self, other: Gauge) {
  require other.marks.first <= @marks.first, @marks.last <= other.marks.last
  require other.approaches == @approaches

  (size, dropped) = (@marks.size(), @marks.first - other.marks.first)
  for row in 0..=@approaches {
    for at, count in other.counts[row * other.marks.size()..][..dropped + size] {
      @counts[row * size + max(at - dropped, 0)] += count
    }
  }
}

// Returns the first mark that this many trials are within, whatever the approach.
pub fn Gauge.mark_reaching(self, trials: Int) -> Minutes? {
  size = @marks.size()
  common = @counts[@approaches * size..]
  var worst = 0
  for approach in 0..@approaches {
    var at = 0, within = Int(common[0]) + @counts[approach * size]
    while within < trials {
      at += 1
      if at == size { return none }
      within += Int(common[at]) + @counts[approach * size + at]
    }

    worst = max(worst, at)
  }

  Minutes(@marks.first + worst)
}

pub fn Gauge.blank(self) -> Gauge { Gauge(@marks, @approaches) }

// Keeps just the marks that it takes to tell apart the times of the trials with these ranks.
pub fn Gauge.narrow(edit self, low_rank: Int, high_rank: Int) {
  first = if @mark_reaching(low_rank) is some(mark) {
    max(mark - 1, @marks.first)
  } else {
    @marks.last
  }

  var narrower =
    Gauge(Marks { first, last: @mark_reaching(high_rank) else @marks.last }, @approaches)
  narrower.add_all(self)
  self = narrower
}
