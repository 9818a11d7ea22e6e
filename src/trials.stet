// Goes through the trials on all cores, and counts them against some gauges.
import masks
import parallel
import ./clock { Minutes }
import ./course { Course, Row, lane_count }
import ./gauge { Gauge, Lanes, Marks, first_lanes, lanes_within, minutes_of }
import ./guess { Goal }
import ./hike { Way }
import ./replay { Branch, Reading, Replay }
import ./survey { Bounds, Survey }
import ./tally { Tally }

// Each share of the work has its own counts, so a small run isn't worth splitting.
const max_parts = 16
const batches_per_part = 16

// Gauges are narrowed each time that the trials so far have grown by this factor.
const stage_growth = 4

// How many doubtful trials are kept before they're replayed.
const replay_size = 1024

// A trial's number is a u32.
pub type TrialCount = Int where 1 <= it <= 0xffff_ffff

pub data Trials { count: TrialCount, seed: u32 }

// A way down from a junction, the ways to that junction, and the minutes to count its trials
// against.
pub data Question { from: Size, way: Way, approaches: [Way], marks: Marks }

// A way that's thought to need more than `mark` minutes. Its bounds alone should show that.
pub data Outsider { from: Size, way: Way, mark: Minutes }

pub data Counts {
  // From the start to the end of each section, on the planned route.
  arrivals: List<Tally>,
  // One for each question.
  gauges: List<Gauge>,
  // For each outsider, trials that are over its mark on every approach. Counting may stop once
  // there are too many for the goal.
  late: List<u32>,
}

// What every part of the work reads.
type Sweep {
  sample: Trials,
  trails: read Course,
  questions: [Question],
  tree: Branch,
  outsiders: [Outsider],
  // The outsiders that haven't missed the goal yet.
  running: List<Size>,
}

// This is quickest if the questions are in the order of their junctions. With a goal, the gauges
// drop the marks that its percentile probably isn't at, as the trials come in.
pub fn Trials.sweep(
  self,
  trails: Course,
  questions: [Question],
  outsiders: [Outsider],
  goal: Goal?,
) -> Counts {
  var tree = Branch()
  for index, question in questions {
    for approach, before in question.approaches {
      tree.add(before + copy question.way, Reading { gauge: index, approach, from: question.from })
    }
  }

  running = List.filled_by(outsiders.size, at => Size(at))
  var sweep = Sweep { sample: self, trails, questions, tree, outsiders, running }
  var counts = Counts {
    arrivals: trails.sections.map(_ => Tally()),
    gauges: questions.map(question => Gauge(question.marks, question.approaches.size)),
    late: outsiders.map(_ => u32(0)),
  }

  batches = @count.ceil_div(lane_count)
  var done = 0
  if goal is some(aim) {
    var end = (aim.guessing.pilot_trials * stage_growth).ceil_div(lane_count)
    while end * 2 <= batches {
      counts.add_all(sweep.play(done, end, counts.blank()))
      (low_rank, high_rank) = aim.likely_ranks(end * lane_count)
      for edit measure in counts.gauges { measure.narrow(low_rank, high_rank) }
      sweep.running.retain(at => not aim.is_missed(counts.late[at]))
      (done, end) = (end, end * stage_growth)
    }
  }

  counts.add_all(sweep.play(done, batches, counts.blank()))
  counts
}

fn Sweep.play(self, first_batch: Int, end_batch: Int, blank: Counts) -> Counts {
  batches = end_batch - first_batch
  parts = min(batches.ceil_div(batches_per_part), max_parts)
  parallel.fold(
    parts,
    parts,
    blank,
    (edit counts, part) => {
      var surveyed = Survey(@trails), doubts = Replay(@trails)
      for batch in batches * part / parts..batches * (part + 1) / parts {
        first_trial = (first_batch + batch) * lane_count
        surveyed.play(@trails, @sample.seed, u32(first_trial))
        lanes_used = min(@sample.count - first_trial, lane_count)
        counts.add_arrivals(surveyed, lanes_used)
        counts.add_bounded(@trails, @questions, surveyed, first_lanes(lanes_used), edit doubts)
        counts.add_late(@outsiders, @running, surveyed.bounds, first_lanes(lanes_used))
        if doubts.waiting() >= replay_size { doubts.play(@trails, @tree, edit counts.gauges) }
      }

      doubts.play(@trails, @tree, edit counts.gauges)
    },
    (edit counts, take part) => counts.add_all(part),
  )
}

fn Counts.blank(self) -> Counts {
  Counts {
    arrivals: @arrivals.map(_ => Tally()),
    gauges: @gauges.map(measure => measure.blank()),
    late: @late.map(_ => u32(0)),
  }
}

fn Counts.add_all(edit self, other: Counts) {
  for at, edit arrival in @arrivals { arrival.add_all(other.arrivals[at]) }
  for at, edit measure in @gauges { measure.add_all(other.gauges[at]) }
  for at, edit count in @late { count += other.late[at] }
}

// Rounding the minutes has a loop of its own so that it's vectorized, which the counting can't be.
simd fn Counts.add_arrivals(edit self, surveyed: Survey, lanes_used: Int) {
  for at, edit arrival in @arrivals {
    seconds = surveyed.arrivals[at]
    var minutes: [Minutes; lane_count] = [0; lane_count]
    for k in 0..lane_count { minutes[k] = minutes_of(seconds[k]) }
    for time in minutes[..lanes_used] { arrival.add(time) }
  }
}

simd fn Counts.add_late(
  edit self,
  outsiders: [Outsider],
  running: [Size],
  bounds: Bounds,
  lanes: Lanes,
) {
  for at in running {
    outsider = outsiders[at]
    within = lanes_within(bounds.least(outsider.from, outsider.way), outsider.mark)
    @late[at] += u32((lanes & ~within).count_ones())
  }
}

// Once a gauge can't count a trial by its bounds, the replay counts it for that gauge and all
// before.
simd fn Counts.add_bounded(
  edit self,
  trails: Course,
  questions: [Question],
  surveyed: Survey,
  lanes: Lanes,
  edit doubts: Replay,
) {
  var left = lanes
  for at, question in reverse questions {
    least = surveyed.bounds.least(question.from, question.way)
    most = surveyed.bounds.most(question.from, question.way)
    var unsure = u64(@gauges[at].add_bounded(least, most, left))
    left &= ~u32(unsure)
    while unsure != 0 {
      doubts.keep(trails, surveyed, masks.first_set_bit(unsure), at + 1)
      unsure = masks.clear_first_set_bit(unsure)
    }
  }
}
