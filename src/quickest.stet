// Finds the quickest of several ways down, and how long to allow for it. How tired the group is
// depends on how it reached the junction, so a way's allowance is that of its worst approach.
//
// The first few trials give a guess at each allowance, and all the trials are counted against that.
// A guess only saves time. Whatever those counts leave open is measured again, in full.
part proofs/search

import parallel
import ./clock { Minutes, minutes_in_day }
import ./course { Course }
import ./gauge { Gauge, Marks }
import ./guess { Goal, Tuning, Pilot }
import ./hike { Hike, Way }
import ./standard { Standard }
import ./tally { Percent, Tally }
import ./trials { Outsider, Question, Trials, sweeps_count_right }

// Some ways down from one junction, by their positions in the hike's ways, and in that order.
pub data Choice { from: Size, ways: List<Size> }

// A way on from a junction, and how long to allow for it to meet the share.
pub data Onward { way: Way, minutes: Minutes }

// Its minutes meet the share, and fewer don't.
pub spec fn Onward.is_exact(self, promise: Standard, from: Size) -> Bool {
  promise.allows(from, @way, @minutes) and promise.needs(from, @way, @minutes)
}

pub spec fn Onward.is_quickest(self, promise: Standard, choice: Choice, ways: [Way]) -> Bool {
  @is_exact(promise, choice.from)
    and (any at in choice.ways { at < ways.size and ways[at] == @way })
    and every at in choice.ways {
      at >= ways.size or promise.needs(choice.from, ways[at], @minutes)
    }
}

pub data Findings {
  // From the start to the end of each section, on the planned route.
  arrivals: List<Tally>,
  // One for each choice.
  quickest: List<Onward>,
}

// One way of a choice, and what's certain about its allowance.
type Contender { way: Size, at_least: Minutes = 0, at_most: Minutes = minutes_in_day }

// Marks to count one contender's trials against.
type Probe { choice: Size, contender: Size, marks: Marks }

type Search {
  trails: Course,
  ways: [Way],
  // The same ways, in the order that they're back on the planned route.
  approaches: List<Way>,
  // How many of those lead to each junction.
  approach_counts: List<Size>,
  choices: [Choice],
  sample: Trials,
  goal: Goal,
  standard: ProofOnly<Standard>,
}

// What the sweeps so far have shown.
type Knowledge { arrivals: List<Tally> = [], contenders: List<List<Contender>> }

// `ways` are the hike's, and the choices should be in the order of their junctions.
pub fn find(
  route: Hike,
  ways: [Way],
  choices: [Choice],
  sample: Trials,
  share: Percent,
  tuning: Tuning,
) -> Findings {
  proved require route.are_ways(ways, route.shortcuts.size)

  spec promise = Standard { route, trails: Course(route), sample, share }
  claim if sweeps_count_right() {
    result.quickest.size == choices.size
      and every at, choice in choices { result.quickest[at].is_quickest(promise, choice, ways) }
  }

  (approaches, approach_counts) = sort_approaches(route, ways)
  search = Search {
    trails: Course(route),
    ways,
    approach_counts,
    approaches,
    choices,
    sample,
    goal: Goal(sample.count, share, tuning),
    standard: proof_only(promise),
  }

  var known = Knowledge {
    contenders: choices.map(choice => choice.ways.map(way => Contender { way })),
  }

  (probes, long_shots) = search.guess()
  search.measure(probes, long_shots, may_narrow: true, known: edit known)
  search.measure(known.open_questions(), [], may_narrow: false, known: edit known)
  Findings {
    quickest: known.contenders.map(rivals => search.winner(rivals)),
    arrivals: known.arrivals,
  }
}

fn sort_approaches(route: Hike, ways: [Way]) -> (List<Way>, List<Size>) {
  proved require route.are_ways(ways, route.shortcuts.size)
  claim every junction, count in result.1 { are_approaches(route, result.0, count, junction) }

  approaches = ways.sorted_by(way => route.rejoins_at(way))
  var counts = List<Size>()
  for junction in 0..route.sections.size {
    invariant counts.size == junction
    invariant every done, count in counts { are_approaches(route, approaches, count, done) }

    counts.push(approaches.partition_point(way => route.rejoins_at(way) <= junction))
  }

  (approaches, counts)
}

// Returns the contenders that may be quickest, and those that probably miss their one mark.
fn Search.guess(self) -> (List<Probe>, List<Probe>) {
  pilot = Pilot(@trails, @sample.seed, @goal)
  guesses = parallel.map(@choices, choice => pilot.guess(choice.from, choice.ways, @ways))
  var probes = List<Probe>(), long_shots = List<Probe>()
  for choice, guessed in guesses {
    for contender, low in guessed.lows {
      last = Minutes(min(guessed.best, minutes_in_day - 1))
      if low > guessed.best {
        long_shots.push(Probe { choice, contender, marks: Marks { first: last, last } })
      } else {
        probes.push(Probe { choice, contender, marks: Marks { first: max(low - 1, 0), last } })
      }
    }
  }

  (probes, long_shots)
}

// Marks every minute that could still matter, so that nothing is open after these are measured.
fn Knowledge.open_questions(self) -> List<Probe> {
  var probes = List<Probe>()
  for choice, rivals in @contenders {
    best = rivals.map(rival => rival.at_most).min() else panic("a choice has a way")
    for contender, rival in rivals {
      last = min(rival.at_most - 1, best)
      if rival.at_least <= last {
        probes.push(Probe { choice, contender, marks: Marks { first: rival.at_least, last } })
      }
    }
  }

  probes
}

fn Search.measure(
  self,
  probes: [Probe],
  long_shots: [Probe],
  may_narrow: Bool,
  edit known: Knowledge,
) {
  proved require @is_faithful()

  spec was_sound = @is_sound(old known)
  claim if was_sound and sweeps_count_right() { @is_sound(known) }

  var next = 0
  while next < probes.size {
    // No sweep so far has taught the search anything false.
    invariant if was_sound and sweeps_count_right() { @is_sound(known) }

    first = next
    var questions = List<Question>(), counters = 0
    while next < probes.size and counters < @goal.tuning.max_counters {
      invariant first <= next <= probes.size and questions.size == next - first
      invariant every at, asked in questions { @asks(probes[first + at], asked) }

      question = @question(probes[next])
      counters += (question.approaches.size + 1) * question.marks.size()
      questions.push(question)
      next += 1
    }

    outsiders = if first == 0 { long_shots.map(probe => @outsider(probe)) } else { [] }
    counts = @sample.sweep(@trails, questions, outsiders, @goal, may_narrow)
    for at, late in counts.late {
      // Too many late trials on one approach show that a way needs more than its mark.
      invariant if was_sound and sweeps_count_right() { @is_sound(known) }

      probe = long_shots[at]
      proof if at < outsiders.size { late_trials_rule_out(self, outsiders[at], late) }
      if @goal.is_missed(late) {
        known.contenders[probe.choice][probe.contender].at_least = probe.marks.last + 1
      }
    }

    for at, probe in probes[first..next] {
      // A gauge shows, for each of its marks, whether every approach meets the share.
      invariant if was_sound and sweeps_count_right() { @is_sound(known) }

      measured = counts.gauges[at]
      proof gauge_shows_standard(self, probe, questions[at], measured)
      known.contenders[probe.choice][probe.contender].learn(measured, @goal.needed)
    }

    known.arrivals = counts.arrivals
  }
}

fn Search.question(self, probe: Probe) -> Question {
  proved require @is_faithful()
  claim @asks(probe, result)

  choice = @choices[probe.choice]
  Question {
    from: choice.from,
    way: @ways[choice.ways[probe.contender]],
    approaches: @approaches[..@approach_counts[choice.from]],
    marks: probe.marks,
  }
}

fn Search.outsider(self, probe: Probe) -> Outsider {
  claim @is_about(probe, result.from, result.way)

  choice = @choices[probe.choice]
  Outsider { from: choice.from, way: @ways[choice.ways[probe.contender]], mark: probe.marks.last }
}

fn Contender.learn(edit self, measure: Gauge, needed: Int) {
  spec first = measure.marks.first
  spec last = measure.marks.last
  claim @at_most == old @at_most or first <= @at_most <= last and measure.reaches(needed, @at_most)
  claim @at_least == old @at_least
    or first <= @at_least - 1 <= last and not measure.reaches(needed, @at_least - 1)

  if measure.mark_reaching(needed) is some(mark) {
    @at_most = min(@at_most, mark)
    if mark > measure.marks.first { @at_least = mark }
  } else {
    @at_least = max(@at_least, measure.marks.last + 1)
  }
}

// A tie goes to the way with fewer shortcuts, and then to the first.
fn Search.winner(self, rivals: [Contender]) -> Onward {
  claim every choice in @choices {
    if @is_right_about_all(rivals, choice) { result.is_quickest(@standard, choice, @ways) }
  }

  best =
    rivals.min_by(rival => (rival.at_least, @ways[rival.way].size)) else panic("a choice has a way")
  if best.at_least != best.at_most { panic("the quickest way has been measured") }
  Onward { way: @ways[best.way], minutes: best.at_least }
}
