// The plain forecast, which plays every trial along every way, one outing at a time.
import /src/clock { Minutes }
import /src/forecast { Forecast, Turnaround }
import /src/hike { Hike, Shortcut, Way }
import ./plain
import /src/quickest { Onward }
import /src/tally { Percent, Tally }
import /src/trials { Trials }

// How long to allow for each way on from one junction.
type Allowances = Map<Way, Minutes>

fn minutes_in(seconds: Int) -> Minutes { Minutes(min(seconds.ceil_div(60), 1440)) }

pub fn make(route: Hike, sample: Trials, share: Percent) -> Forecast {
  var arrivals = route.sections.map(_ => Tally())
  var allowances: List<Allowances> = List.filled(route.sections.size, Map<Way, Minutes>())
  for walk in plain.walks(route) {
    legs = walk.legs
    runs = List.filled_by(sample.count, n => plain.play(route.walkers, legs, sample.seed, u32(n)))
    for at, leg in legs {
      if walk.way.is_empty() {
        for run in runs { arrivals[at].add(minutes_in(run[at].last_arrival())) }
      }

      times = runs.map(run => minutes_in(run[legs.size - 1].last_arrival() - run[at].left)).sorted()
      edit allowance = allowances[leg.from].get_or_insert(walk.ahead(route, leg.from), 0)
      allowance = max(allowance, times[(sample.count * share).ceil_div(100) - 1])
    }
  }

  to_finish = allowances.map(here => here.filter((way, _) => plain.escape_in(route, way) is none))
  Forecast {
    arrivals,
    whole_route: allowances.map(here => quickest_where(here, way => way.is_empty()).minutes),
    quickest: quickest_where(to_finish[0], _ => true),
    turnarounds: find_turnarounds(route.shortcuts, to_finish),
    exits: List.filled_by(allowances.size, here => find_exits(route, here, allowances[here])),
  }
}

// They're only wanted at the start and at forks, and only if there's more than one place to end.
fn find_exits(route: Hike, junction: Size, here: Allowances) -> List<Onward> {
  var escapes = here.keys().filter_map(way => plain.escape_in(route, way)).sorted()
  escapes.dedup()
  forks = route.shortcuts.map(shortcut => shortcut.from)
  if escapes.is_empty() or (junction > 0 and not forks.has(junction)) { return [] }

  [quickest_where(here, way => plain.escape_in(route, way) is none)]
    + escapes.map(escape => quickest_where(here, way => way.has(escape)))
}

fn find_turnarounds(shortcuts: [Shortcut], allowances: [Allowances]) -> List<Turnaround?> {
  by_shortcut = List.filled_by(shortcuts.size, index => {
    if shortcuts[index].escapes_to is none {
      quickest_where(allowances[shortcuts[index].from], way => way.first() == index)
    } else {
      none
    }
  })

  var turnarounds = List<Turnaround?>()
  for index, entry in by_shortcut {
    taking = entry else {
      turnarounds.push(none)
      continue
    }

    here = shortcuts[index].from
    var otherwise =
      quickest_where(allowances[here], way => way.all(later => shortcuts[later].from > here))
    for other, rival in by_shortcut {
      onward = rival else continue
      if shortcuts[other].from == here and taking.minutes < onward.minutes < otherwise.minutes {
        otherwise = onward
      }
    }

    turnarounds.push(Turnaround { taking, otherwise })
  }

  turnarounds
}

// A tie goes to the way with fewer shortcuts, and then to the one whose last comes earlier.
fn quickest_where(here: Allowances, is_wanted: fn(Way) -> Bool) -> Onward {
  wanted =
    here.filter_map((way, minutes) => if is_wanted(way) { Onward { way, minutes } } else { none })
  wanted.min_by(onward => (onward.minutes, onward.way.size, onward.way.reversed()))
    else panic("every trail from a junction is on some way")
}
