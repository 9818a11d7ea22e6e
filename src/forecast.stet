// What the trials say about a hike, in lengths of time. The card turns them into clock times.
import ./clock { Minutes }
import ./guess { Tuning }
import ./hike { Hike, Shortcut, Way }
import ./quickest { Choice, Onward }
import ./tally { Percent, Tally }
import ./trials { Trials }

pub data Turnaround {
  // The quickest way down that begins with the shortcut.
  taking: Onward,
  // The shortcut is due once there's no time left for this. It's the quickest way that either
  // stays on the route for now, or begins with a slower shortcut from the same junction.
  otherwise: Onward,
}

pub fn Turnaround.saves_time(self) -> Bool { @taking.minutes < @otherwise.minutes }

pub data Forecast {
  // From the start to the end of each section, on the planned route.
  arrivals: List<Tally>,
  // For each junction but the last, how long to allow if the group takes no more shortcuts.
  whole_route: List<Minutes>,
  // The quickest way from the start.
  quickest: Onward,
  // One for each shortcut.
  turnarounds: List<Turnaround>,
}

// Why the quickest of some ways is wanted. Each holds a junction, but `taking` holds a shortcut.
type Purpose = from_start | whole_route(Size) | staying(Size) | taking(Size)

type Answers = Map<Purpose, Onward>

pub fn Forecast.new(
  route: Hike,
  sample: Trials,
  share: Percent,
  tuning: Tuning = Tuning {},
) -> Forecast {
  ways = route.ways()
  choices = list_choices(route, ways)
  found = quickest.find(route, ways, choices.values(), sample, share, tuning)
  var answers = Map<Purpose, Onward>()
  for at, purpose in choices.keys() { answers[purpose] = found.quickest[at] }

  Forecast {
    whole_route: List.filled_by(
      route.sections.size,
      at => answer(answers, :whole_route(at)).minutes,
    ),
    quickest: answer(answers, :from_start),
    turnarounds: find_turnarounds(route.shortcuts, answers),
    arrivals: found.arrivals,
  }
}

// Lists them in the order of their junctions.
fn list_choices(route: Hike, ways: [Way]) -> Map<Purpose, Choice> {
  var choices = Map<Purpose, Choice>(), next: Size = 0
  choices[:from_start] = choice_where(0, ways, _ => true)
  for here in 0..route.sections.size {
    choices[:whole_route(here)] = Choice { from: here, ways: [0] }
    first = next
    while next < route.shortcuts.size and route.shortcuts[next].from == here {
      choices[:taking(next)] = choice_where(here, ways, way => way.first() == next)
      next += 1
    }

    if next > first {
      choices[:staying(here)] = choice_where(here, ways, way => way.is_empty() or way[0] >= next)
    }
  }

  choices
}

fn choice_where(from: Size, ways: [Way], is_wanted: fn(Way) -> Bool) -> Choice {
  var wanted = List<Size>()
  for at, way in ways {
    if is_wanted(way) { wanted.push(at) }
  }

  Choice { from, ways: wanted }
}

fn answer(answers: Answers, purpose: Purpose) -> Onward {
  answers.get(purpose) else panic("every purpose has a choice")
}

fn find_turnarounds(shortcuts: [Shortcut], answers: Answers) -> List<Turnaround> {
  by_shortcut = List.filled_by(shortcuts.size, index => answer(answers, :taking(index)))

  var turnarounds = List<Turnaround>()
  for index, taking in by_shortcut {
    here = shortcuts[index].from
    var otherwise = answer(answers, :staying(here))
    for other, onward in by_shortcut {
      if shortcuts[other].from == here and taking.minutes < onward.minutes < otherwise.minutes {
        otherwise = onward
      }
    }

    turnarounds.push(Turnaround { taking, otherwise })
  }

  turnarounds
}
