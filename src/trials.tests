import sim
import ./hike { Hike, Junction, Terrain }
import /test/models/plain { Walk }
import ./samples { any_hike, steady }

// Sweeps one way, with a question for each of its legs, and checks every count against plain runs.
fn check_way(sample: Trials, route: Hike, walk: Walk) {
  Walk { way, legs } = walk
  var arrivals = legs.map(_ => Tally()), to_finish = legs.map(_ => List<Int>())
  for trial in 0..sample.count {
    run = plain.play(route.walkers, legs, sample.seed, u32(trial))
    down = run[run.size - 1].last_arrival()
    for at, passage in run {
      arrivals[at].add(min(passage.last_arrival().ceil_div(60), 1440))
      to_finish[at].push(min((down - passage.left).ceil_div(60), 1440))
    }
  }

  before = legs.map(leg => [way.filter(taken => route.shortcuts[taken].from < leg.from)])
  var questions = List<Question>()
  for at, leg in legs {
    questions.push(Question {
      from: leg.from,
      way: walk.ahead(route, leg.from),
      approaches: before[at][..],
      marks: Marks { first: 0, last: 1439 },
    })
  }

  counts = sample.sweep(Course(route), questions, [], Goal(sample.count, 95, Tuning {}), false)
  if way.is_empty() { expect counts.arrivals == arrivals }
  for at, times in to_finish {
    for rank, minutes in times.sorted() {
      expect (counts.gauges[at].mark_reaching(rank + 1) else 1440) == minutes
    }

    expect counts.gauges[at].mark_reaching(sample.count + 1) is none
  }
}

test "the minutes match a plain run's" (size: u8, count: u8, seed: u32) {
  route = any_hike(size)
  sample = Trials { count: 1 + Int(count) % 70, seed }
  walks = plain.walks(route)
  check_way(sample, route, walks[0])
  check_way(sample, route, sim.one_of(walks))
}

test "a run that's split among cores counts each trial once" {
  route = Hike {
    walkers: [steady],
    junctions: [Junction { name: "Inn", rest: 5 }, Junction { name: "Bus" }],
    sections: [Terrain { km: 9.0 }],
    shortcuts: [],
  }

  check_way(Trials { count: 16_391, seed: 3 }, route, plain.walks(route)[0])
}

// The proofs about times to leave take this claim as their condition. The model is far too slow to
// try it on every sweep.
fn checked_sweep(
  sample: Trials,
  trails: Course,
  questions: [Question],
  outsiders: [Outsider],
) -> Counts {
  tested claim sample.give(trails, questions, outsiders, result)

  sample.sweep(trails, questions, outsiders, Goal(sample.count, 50, Tuning {}), true)
}

test "a sweep counts the model's outings" (size: u8, seed: u32) {
  route = any_hike(size % 3)
  walk = sim.one_of(plain.walks(route))
  at = Sim.below(walk.legs.size)
  run = plain.play(route.walkers, walk.legs, seed, 0)
  minutes = (run[run.size - 1].last_arrival() - run[at].left).ceil_div(60)
  marks = Marks { first: (minutes - 1).clamp(0, 1439), last: minutes.clamp(0, 1439) }

  from = walk.legs[at].from
  way = walk.ahead(route, from)
  approaches = route.ways().filter(before => route.rejoins_at(before) <= from)
  counts = checked_sweep(
    Trials { count: 1 + Sim.below(3), seed },
    Course(route),
    [Question { from, way, approaches, marks }],
    [Outsider { from, way, mark: marks.first }],
  )

  expect counts.gauges.map(measure => measure.marks) == [marks]
}
