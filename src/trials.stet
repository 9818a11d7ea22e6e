// Goes through the trials on all cores, and counts them against some gauges.
import cores
import masks
import parallel
import ./clock { Minutes, minutes_in_day }
import ./course { Course, Row, lane_count }
import ./gauge { Gauge, Lanes, Marks, first_lanes, lanes_within, minutes_of }
import ./guess { Goal, Tuning }
import ./hike { Way }
import ./luck
import ./model { Outing }
import ./replay { Branch, Reading, Replay }
import ./survey { Bounds, Survey }
import ./tally { Tally }

// A trial's number is a u32.
pub type TrialCount = Int where 1 <= it <= 0xffff_ffff

pub data Trials { count: TrialCount, seed: u32 }

// A way down from a junction, the ways to that junction, and the marks for its gauge.
pub data Question { from: Size, way: Way, approaches: [Way], marks: Marks }

// A way that's thought to need more than `mark` minutes. Its bounds alone should show that.
pub data Outsider { from: Size, way: Way, mark: Minutes }

pub data Counts {
  // From the start to the end of each section, on the planned route.
  arrivals: List<Tally>,
  // One for each question.
  gauges: List<Gauge>,
  // For each outsider, trials that are over its mark on every approach. Counting may stop once
  // there are too many for the goal.
  late: List<u32>,
}

// How many of the model's outings along this way are down within `minutes` of leaving the junction.
pub spec fn Trials.within(self, trails: Course, way: [Size], from: Size, minutes: Int) -> Int {
  range_list(0, @count).count(trial => {
    outing = Outing { trails, key: luck.trial_key(@seed, u32.wrap(trial)), way }
    seconds = outing.seconds_between(from, trails.sections.size)
    seconds.to_int_clamped(0, minutes_in_day * 60) <= minutes * 60
  })
}

pub spec fn Trials.fills(self, trails: Course, question: Question, measure: Gauge) -> Bool {
  measure.approaches == question.approaches.size and every at, approach in question.approaches {
    every mark in measure.marks.first..=measure.marks.last {
      measure.within(at, mark) == @within(trails, approach + question.way, question.from, mark)
    }
  }
}

pub spec fn Trials.has_late(self, trails: Course, outsider: Outsider, late: Int) -> Bool {
  late <= @count - @within(trails, outsider.way, outsider.from, outsider.mark)
}

pub spec fn Trials.give(
  self,
  trails: Course,
  questions: [Question],
  outsiders: [Outsider],
  counts: Counts,
) -> Bool {
  counts.gauges.size == questions.size
    and counts.late.size == outsiders.size
    and (every at, question in questions { @fills(trails, question, counts.gauges[at]) })
    and every at, outsider in outsiders { @has_late(trails, outsider, counts.late[at]) }
}

// This is only tested. The claims about times to leave are proved on the condition that it's true.
pub spec fn sweeps_count_right() -> Bool {
  every Trials.sweep(sample, trails, questions, outsiders, _, _) returned counts {
    sample.give(trails, questions, outsiders, counts)
  }
}

// What one core reuses from job to job.
type Worker { surveyed: Survey, doubts: Replay, arrivals: List<Tally> }

// Some batches of trials, and the counts of just those.
type Job {
  first_batch: Int,
  end_batch: Int,
  gauges: List<Gauge>,
  // The outsiders that are still in the running, each with its late trials.
  late: List<(Size, u32)>,
  worker: Worker?,
}

type Agenda {
  gauges: List<Gauge>,
  late: List<u32>,
  batches: Int,
  batches_issued: Int = 0,
  batches_counted: Int = 0,
  // The gauges are narrowed once this many are counted.
  next_look: Int = 0,
  running: List<Size>,
  idle: List<Worker> = [],
}

// This is quickest if the questions are in the order of their junctions. If the gauges may narrow,
// they drop the marks that the goal's percentile probably isn't at, as the trials come in. Which
// marks are left depends on how the cores keep pace, but the counts at those marks don't.
pub fn Trials.sweep(
  self,
  trails: Course,
  questions: [Question],
  outsiders: [Outsider],
  goal: Goal,
  may_narrow: Bool,
) -> Counts {
  var tree = Branch()
  for index, question in questions {
    for approach, before in question.approaches {
      tree.add(before + copy question.way, Reading {
        gauge: u32(index),
        approach: u32(approach),
        from: u32(question.from),
      })
    }
  }

  core_count = cores.count()
  var finished = parallel.work_through(
    Agenda(@count, questions, outsiders),
    at_once: core_count,
    next: (edit agenda) => agenda.next_job(core_count, goal.tuning),
    run: (take job) => @run(trails, questions, outsiders, tree, job),
    finish: (edit agenda, take job) => {
      agenda.count(job)
      if may_narrow { agenda.narrow(goal) }
    },
  )

  last = finished.idle.pop() else panic("there's at least one trial")
  var arrivals = take last.arrivals
  for worker in finished.idle {
    for at, edit arrival in arrivals { arrival.add_all(worker.arrivals[at]) }
  }

  Counts { arrivals, gauges: take finished.gauges, late: take finished.late }
}

fn Agenda.new(trial_count: TrialCount, questions: [Question], outsiders: [Outsider]) -> Agenda {
  Agenda {
    gauges: questions.map(question => Gauge(question.marks, question.approaches.size)),
    late: outsiders.map(_ => u32(0)),
    batches: trial_count.ceil_div(lane_count),
    running: List.filled_by(outsiders.size, at => Size(at)),
  }
}

fn Agenda.next_job(edit self, core_count: Int, tuning: Tuning) -> Job? {
  left = @batches - @batches_issued
  if left == 0 { return none }
  size =
    (min(@batches_issued, left) / (2 * core_count)).clamp(tuning.shortest_job, tuning.longest_job)
  first_batch = @batches_issued
  @batches_issued += min(size, left)
  Job {
    first_batch,
    end_batch: @batches_issued,
    gauges: @gauges.map(measure => measure.blank()),
    late: @running.map(at => (at, u32(0))),
    worker: @idle.pop(),
  }
}

fn Agenda.count(edit self, take job: Job) {
  claim every at, measure in @gauges { measure.is_sum_of((old @gauges)[at], (old job).gauges[at]) }

  for at, edit measure in @gauges { measure.add_all(job.gauges[at]) }
  for (at, late) in job.late { @late[at] += late }
  @batches_counted += job.end_batch - job.first_batch
  if take job.worker is some(worker) { @idle.push(worker) }
}

fn Agenda.narrow(edit self, goal: Goal) {
  claim every at, measure in @gauges { measure.is_part_of((old @gauges)[at]) }

  @running.retain(at => not goal.is_missed(@late[at]))

  // Each look is another chance to guess wrong, so they're spaced out. Once the last job has been
  // issued there's no gain, and the last batch may be short.
  if @batches_counted < @next_look or @batches_issued == @batches { return }
  @next_look = @batches_counted * 3 / 2
  (low_rank, high_rank) = goal.likely_ranks(@batches_counted * lane_count)
  for edit measure in @gauges { measure.narrow(low_rank, high_rank) }
}

fn Trials.run(
  self,
  trails: Course,
  questions: [Question],
  outsiders: [Outsider],
  tree: Branch,
  take job: Job,
) -> Job {
  var worker = job.worker.take() else Worker {
    surveyed: Survey(trails),
    doubts: Replay(trails),
    arrivals: trails.sections.map(_ => Tally()),
  }

  worker.doubts.clear()
  for batch in job.first_batch..job.end_batch {
    first_trial = batch * lane_count
    lanes_used = min(@count - first_trial, lane_count)

    // allow(slow-guard): it looks at each shortcut once, and the survey then walks them all.
    worker.surveyed.play(trails, @seed, u32(first_trial))
    worker.add_arrivals(lanes_used)
    worker.add_bounded(trails, questions, first_lanes(lanes_used), edit job.gauges)
    add_late(worker.surveyed.bounds, outsiders, first_lanes(lanes_used), edit job.late)
  }

  worker.doubts.play(trails, tree, edit job.gauges)
  job.worker = worker
  job
}

// Rounding the minutes has a loop of its own so that it's vectorized, which the counting can't be.
simd fn Worker.add_arrivals(edit self, lanes_used: Int) {
  for at, edit arrival in @arrivals {
    seconds = @surveyed.arrivals[at]
    var minutes: [Minutes; lane_count] = [0; lane_count]
    for k in 0..lane_count { minutes[k] = minutes_of(seconds[k]) }
    for time in minutes[..lanes_used] { arrival.add(time) }
  }
}

// If a gauge can't count a trial by its bounds, the replay counts it there and in earlier gauges.
simd fn Worker.add_bounded(
  edit self,
  trails: Course,
  questions: [Question],
  lanes: Lanes,
  edit gauges: [Gauge],
) {
  proved require @surveyed.knows_needs(trails), @doubts.misses_nobody(trails)
  claim @doubts.misses_nobody(trails)

  var left = lanes
  for at, question in reverse questions {
    least = @surveyed.bounds.least(question.from, question.way)
    most = @surveyed.bounds.most(question.from, question.way)
    var unsure = u64(gauges[at].add_bounded(least, most, left))
    left &= ~u32(unsure)
    while unsure != 0 {
      @doubts.keep(trails, @surveyed, masks.first_set_bit(unsure), at + 1)
      unsure = masks.clear_first_set_bit(unsure)
    }
  }
}

simd fn add_late(bounds: Bounds, outsiders: [Outsider], lanes: Lanes, edit late: [(Size, u32)]) {
  for edit entry in late {
    outsider = outsiders[entry.0]
    within = lanes_within(bounds.least(outsider.from, outsider.way), outsider.mark)
    entry.1 += u32((lanes & ~within).count_ones())
  }
}
