// Facts about the running totals along a gauge's rows.
part of gauge

proof fn totals_rise(counts: [u32], start: Int, size: Int, longer: Int) {
  about total(counts, start, size), total(counts, start, longer)

  decreases longer

  claim if size <= longer { total(counts, start, size) <= total(counts, start, longer) }

  if size < longer and longer > 0 { totals_rise(counts, start, size, longer - 1) }
}

proof fn zeros_total_zero(counts: [u32], start: Int, size: Int) {
  about total(counts, start, size)
  claim if (every count in counts { count == 0 }) { total(counts, start, size) == 0 }
}

// What the first `done` counts of a row add to a column of a gauge that lacks `dropped` marks.
spec fn Gauge.moved(self, row: Int, dropped: Int, done: Int, column: Int) -> Int {
  start = row * @marks.size()
  if column == 0 { return total(@counts, start, min(done, dropped + 1)) }
  if 0 < column < done - dropped { @counts.get(start + dropped + column) else 0 } else { 0 }
}

spec fn has_merged(counts: [u32], one: Gauge, other: Gauge, row: Int) -> Bool {
  every mark in one.marks.first..=one.marks.last {
    total(counts, row * one.marks.size(), mark - one.marks.first + 1)
      == one.in_row(row, mark) + other.in_row(row, mark)
  }
}

proof fn row_is_merged(before: [u32], after: [u32], one: Gauge, other: Gauge, row: Int) {
  spec (size, dropped) = (one.marks.size(), one.marks.first - other.marks.first)

  require 0 <= row <= one.approaches, dropped >= 0
  require before.size == one.counts.size, after.size == before.size
  require every done in 0..row { has_merged(before, one, other, done) }
  require before[row * size..] == one.counts[row * size..]
  require every index, sum in after {
    sum == before[index] + other.moved(row, dropped, dropped + size, index - row * size)
  }

  claim every done in 0..=row { has_merged(after, one, other, done) }

  prove every done in 0..row {
    every marks in 0..=size {
      total(after, done * size, marks) == total(before, done * size, marks)
    }
  } by {
    prove done * size + size <= row * size
  }

  prove every marks in 1..size + 1 {
    total(after, row * size, marks)
      == total(one.counts, row * size, marks)
        + total(other.counts, row * other.marks.size(), dropped + marks)
  }
}
