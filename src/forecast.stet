// What the trials say about a hike, in lengths of time. The card turns them into clock times.
part proofs/purposes

import ./clock { Minutes }
import ./course { Course }
import ./guess { Tuning }
import ./hike { Ending, Hike, Shortcut, Way }
import ./quickest { Choice, Onward }
import ./standard { Standard }
import ./tally { Percent, Tally }
import ./trials { Trials, sweeps_count_right }

pub data Turnaround {
  // The quickest way to the finish that begins with the shortcut.
  taking: Onward,
  // The shortcut is due once there's no time left for this. It's the quickest way that either
  // stays on the route for now, or begins with a slower shortcut from the same junction.
  otherwise: Onward,
}

pub fn Turnaround.saves_time(self) -> Bool { @taking.minutes < @otherwise.minutes }

pub data Forecast {
  // From the start to the end of each section, on the planned route.
  arrivals: List<Tally>,
  // For each junction but the last, how long to allow if the group takes no more shortcuts.
  whole_route: List<Minutes>,
  // The quickest way from the start to the finish.
  quickest: Onward,
  // One for each shortcut, which is none for an escape.
  turnarounds: List<Turnaround?>,
  // For each junction but the last, the quickest way to each of its `endings_to_compare`. Which of
  // those can be left latest depends on their deadlines, so that isn't decided here.
  exits: List<List<Onward>>,
}

// Why the quickest of some ways is wanted. Each holds a junction, but `taking` holds a shortcut.
type Purpose = reaching(Size, Ending) | whole_route(Size) | staying(Size) | taking(Size)

spec fn Purpose.junction(self, route: Hike) -> Size {
  match self {
    :reaching(here, _) | :whole_route(here) | :staying(here) => here
    :taking(index) => route.shortcuts.get(index)?.from else 0
  }
}

spec fn Purpose.ending(self) -> Ending {
  if self is :reaching(_, ending) { ending } else { :finish }
}

spec fn Purpose.admits(self, route: Hike, way: Way) -> Bool {
  route.is_way(way) and route.ending(way) == @ending() and match self {
    :reaching(here, _) => route.leads_from(way, here)
    :whole_route(_) => way.is_empty()
    :staying(here) => way.is_empty() or route.shortcuts[way[0]].from > here
    :taking(index) => way.first() == index
  }
}

// The way's minutes meet the share, and no way that would serve the purpose meets it in fewer.
spec fn Purpose.is_served_by(self, promise: Standard, onward: Onward) -> Bool {
  from = @junction(promise.route)
  @admits(promise.route, onward.way) and onward.is_exact(promise, from) and every way: Way {
    if @admits(promise.route, way) { promise.needs(from, way, onward.minutes) }
  }
}

// Both times are exact, and the shortcut isn't due while staying on the route would do.
spec fn Turnaround.is_right(self, promise: Standard, index: Size) -> Bool {
  (route, here) = (promise.route, Purpose.taking(index).junction(promise.route))
  Purpose.taking(index).is_served_by(promise, @taking)
    and @otherwise.is_exact(promise, here)
    and is_alternative(route, @otherwise.way, here, index)
    and every way: Way {
      if Purpose.staying(here).admits(route, way) { promise.needs(here, way, @otherwise.minutes) }
    }
}

// The first shortcuts each have their turnaround, unless they're escapes.
spec fn are_turnarounds(turnarounds: [Turnaround?], promise: Standard) -> Bool {
  turnarounds.size <= promise.route.shortcuts.size and every index, entry in turnarounds {
    (entry is none) == promise.route.shortcuts[index].is_escape()
      and if entry is some(turn) { turn.is_right(promise, index) }
  }
}

// A way from the junction to the finish that doesn't begin with this shortcut.
spec fn is_alternative(route: Hike, way: Way, here: Size, index: Size) -> Bool {
  route.is_way(way)
    and route.ending(way) == :finish
    and (way.is_empty() or way[0] != index and route.shortcuts[way[0]].from >= here)
}

// Each exit's minutes are exact, and every way from the junction has an exit that ends as it does
// and is at least as quick.
pub spec fn are_exits(exits: [Onward], promise: Standard, here: Size) -> Bool {
  route = promise.route
  (every exit in exits {
    route.leads_from(exit.way, here) and exit.is_exact(promise, here)
  })
    and every way: Way {
      if route.leads_from(way, here) {
        any exit in exits {
          route.ending(exit.way) == route.ending(way) and promise.needs(here, way, exit.minutes)
        }
      }
    }
}

spec fn are_all_exits(by_junction: [List<Onward>], promise: Standard) -> Bool {
  every here, exits in by_junction {
    if weighs_escapes(promise.route, here) { are_exits(exits, promise, here) }
  }
}

type Answers = Map<Purpose, Onward>

pub fn Forecast.new(
  route: Hike,
  sample: Trials,
  share: Percent,
  tuning: Tuning = Tuning {},
) -> Forecast {
  spec promise = Standard { route, trails: Course(route), sample, share }
  claim if route.shortcuts.size <= 13 { succeeds }
  claim if succeeds and sweeps_count_right() {
    Purpose.reaching(0, :finish).is_served_by(promise, result.quickest)
      and result.whole_route.size == route.sections.size
      and result.turnarounds.size == route.shortcuts.size
      and (every at, minutes in result.whole_route {
        Onward { way: [], minutes }.is_exact(promise, at)
      })
      and are_turnarounds(result.turnarounds, promise)
      and result.exits.size == route.sections.size
      and are_all_exits(result.exits, promise)
  }

  ways = route.ways()
  choices = list_choices(route, ways)
  found = quickest.find(route, ways, choices.values(), sample, share, tuning)
  var answers = Map<Purpose, Onward>()
  for at, purpose in choices.keys() {
    invariant if sweeps_count_right() { are_right(answers, promise) }

    proof choice_serves_purpose(
      promise,
      ways,
      purpose,
      choices.values()[at],
      found.quickest.get(at),
    )
    answers[purpose] = found.quickest[at]
  }

  Forecast {
    whole_route: List.filled_by(
      route.sections.size,
      at => answer(answers, :whole_route(at)).minutes,
    ),
    quickest: answer(answers, :reaching(0, :finish)),
    turnarounds: find_turnarounds(route.shortcuts, answers, proof_only(promise)),
    exits: find_exits(route, answers, proof_only(promise)),
    arrivals: found.arrivals,
  }
}

// While an escape is still ahead, the card speaks of it at the start and wherever the route forks.
fn weighs_escapes(route: Hike, here: Size) -> Bool {
  (here == 0 or route.shortcuts.any(shortcut => shortcut.from == here))
    and route.shortcuts.any(shortcut => shortcut.is_escape() and shortcut.from >= here)
}

// Lists the finish, and then the escapes in the plan's order.
fn endings_to_compare(route: Hike, here: Size) -> List<Ending> {
  claim if weighs_escapes(route, here) { has_every_ending(result, route, here) }

  if not weighs_escapes(route, here) { return [] }
  var endings: List<Ending> = [:finish]
  for index, shortcut in route.shortcuts {
    if shortcut.is_escape() and shortcut.from >= here { endings.push(:escape(index)) }
  }

  endings
}

fn find_exits(route: Hike, answers: Answers, promise: ProofOnly<Standard>) -> List<List<Onward>> {
  proved require identical(route, promise.route)
  claim result.size == route.sections.size
  claim if are_right(answers, promise) { are_all_exits(result, promise) }

  var found = List<List<Onward>>()
  for here in 0..route.sections.size {
    invariant found.size == here

    // Each junction so far has the quickest way to each of its endings.
    invariant if are_right(answers, promise) { are_all_exits(found, promise) }

    endings = endings_to_compare(route, here)
    exits = endings.map(ending => answer(answers, :reaching(here, ending)))
    prove if are_right(answers, promise) {
      every at, ending in endings {
        Purpose.reaching(here, ending).is_served_by(promise, exits[at])
      }
    }

    proof each_ending_gives_exits(promise, here, endings, exits)
    found.push(exits)
  }

  found
}

// Lists them in the order of their junctions.
fn list_choices(route: Hike, ways: [Way]) -> Map<Purpose, Choice> {
  proved require route.are_ways(ways, route.shortcuts.size)
  claim are_well_put(result, route, ways)

  var choices = Map<Purpose, Choice>(), next: Size = 0
  choices[:reaching(0, :finish)] = choice_reaching(route, ways, 0, :finish)
  for here in 0..route.sections.size {
    // Each choice so far has just the ways that would serve its purpose.
    invariant are_well_put(choices, route, ways) and next <= route.shortcuts.size

    choices[:whole_route(here)] = Choice { from: here, ways: [0] }
    for ending in endings_to_compare(route, here) {
      invariant are_well_put(choices, route, ways)

      choices[:reaching(here, ending)] = choice_reaching(route, ways, here, ending)
    }

    first = next
    while next < route.shortcuts.size and route.shortcuts[next].from == here {
      invariant are_well_put(choices, route, ways) and next <= route.shortcuts.size
      invariant every index, shortcut in route.shortcuts {
        if index < next { shortcut.from <= here } else { shortcut.from >= here }
      }

      if not route.shortcuts[next].is_escape() {
        choices[:taking(next)] =
          choice_where(here, ways, way => way.first() == next and route.ending(way) == :finish)
      }

      next += 1
    }

    prove every index, shortcut in route.shortcuts { (index < next) == (shortcut.from <= here) }

    if route.shortcuts[first..next].any(shortcut => not shortcut.is_escape()) {
      choices[:staying(here)] = choice_where(here, ways, way => {
        (way.is_empty() or way[0] >= next) and route.ending(way) == :finish
      })
    }
  }

  choices
}

fn choice_reaching(route: Hike, ways: [Way], from: Size, ending: Ending) -> Choice {
  choice_where(from, ways, way => {
    route.ending(way) == ending and (way.is_empty() or route.shortcuts[way[0]].from >= from)
  })
}

fn choice_where(from: Size, ways: [Way], is_wanted: fn(Way) -> Bool) -> Choice {
  claim result.from == from
  claim every at in result.ways { at < ways.size and is_wanted(ways[at]) }
  claim every at, way in ways {
    if is_wanted(way) { result.ways.has(at) }
  }

  var wanted = List<Size>()
  for at, way in ways {
    if is_wanted(way) { wanted.push(at) }
  }

  Choice { from, ways: wanted }
}

fn answer(answers: Answers, purpose: Purpose) -> Onward {
  answers.get(purpose) else panic("every purpose has a choice")
}

fn find_turnarounds(
  shortcuts: [Shortcut],
  answers: Answers,
  promise: ProofOnly<Standard>,
) -> List<Turnaround?> {
  proved require identical(shortcuts, promise.route.shortcuts)
  claim result.size == shortcuts.size
  claim if are_right(answers, promise) { are_turnarounds(result, promise) }

  by_shortcut = List.filled_by(shortcuts.size, index => {
    if shortcuts[index].is_escape() { none } else { answer(answers, :taking(index)) }
  })

  prove if are_right(answers, promise) {
    every index, entry in by_shortcut {
      if entry is some(onward) { Purpose.taking(index).is_served_by(promise, onward) }
    }
  }

  var turnarounds = List<Turnaround?>()
  for index, entry in by_shortcut {
    invariant turnarounds.size == index

    // The shortcuts so far have exact times, and the escapes among them have none.
    invariant if are_right(answers, promise) { are_turnarounds(turnarounds, promise) }

    taking = entry else {
      turnarounds.push(none)
      continue
    }

    here = shortcuts[index].from
    var otherwise = answer(answers, :staying(here))
    for other, rival in by_shortcut {
      invariant if are_right(answers, promise) {
        Turnaround { taking, otherwise }.is_right(promise, index)
      }

      onward = rival else continue
      if shortcuts[other].from == here and taking.minutes < onward.minutes < otherwise.minutes {
        otherwise = onward
      }
    }

    turnarounds.push(Turnaround { taking, otherwise })
  }

  turnarounds
}
