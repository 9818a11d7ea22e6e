// What the trials say about a hike, in lengths of time. The card turns them into clock times.
import ./clock { Minutes }
import ./hike { Hike, Shortcut, Way }
import ./tally { Percent, Tally }
import ./trials { Trials }

// A way on from a junction, and how long to allow for it to meet the share.
pub data Onward { way: Way, minutes: Minutes }

pub data Turnaround {
  // The quickest way down that begins with the shortcut.
  taking: Onward,
  // The shortcut is due once there's no time left for this. It's the quickest way that either
  // stays on the route for now, or begins with a slower shortcut from the same junction.
  otherwise: Onward,
}

pub fn Turnaround.saves_time(self) -> Bool { @taking.minutes < @otherwise.minutes }

// How long to allow for each way on from one junction.
type Allowances = Map<Way, Minutes>

pub data Forecast {
  // From the start to the end of each section, on the planned route.
  arrivals: List<Tally>,
  // For each junction but the last, how long to allow if the group takes no more shortcuts.
  whole_route: List<Minutes>,
  // The quickest way from the start.
  quickest: Onward,
  // One for each shortcut.
  turnarounds: List<Turnaround>,
}

pub fn Forecast.new(route: Hike, sample: Trials, share: Percent) -> Forecast {
  var arrivals = List<Tally>()
  var allowances: List<Allowances> = List.filled(route.sections.size, Map<Way, Minutes>())
  for way in route.ways() {
    legs = route.legs(way)
    times = sample.play(route.walkers, legs)
    if way.is_empty() { arrivals = times.map(leg => leg.arrival) }

    // How tired the group is depends on how it got here, so allow for the worst approach.
    for at, leg in legs {
      ahead = way.filter(shortcut => route.shortcuts[shortcut].from >= leg.from)
      edit allowance = allowances[leg.from].get_or_insert(ahead, 0)
      allowance = max(allowance, times[at].to_finish.percentile(share))
    }
  }

  Forecast {
    arrivals,
    whole_route: allowances.map(here => quickest_where(here, way => way.is_empty()).minutes),
    quickest: quickest_where(allowances[0], _ => true),
    turnarounds: find_turnarounds(route.shortcuts, allowances),
  }
}

fn find_turnarounds(shortcuts: [Shortcut], allowances: [Allowances]) -> List<Turnaround> {
  by_shortcut = List.filled_by(shortcuts.size, index => {
    quickest_where(allowances[shortcuts[index].from], way => way.first() == index)
  })

  var turnarounds = List<Turnaround>()
  for index, taking in by_shortcut {
    here = shortcuts[index].from
    var otherwise =
      quickest_where(allowances[here], way => way.all(later => shortcuts[later].from > here))
    for other, onward in by_shortcut {
      if shortcuts[other].from == here and taking.minutes < onward.minutes < otherwise.minutes {
        otherwise = onward
      }
    }

    turnarounds.push(Turnaround { taking, otherwise })
  }

  turnarounds
}

// A tie goes to the way with fewer shortcuts.
fn quickest_where(here: Allowances, is_wanted: fn(Way) -> Bool) -> Onward {
  wanted =
    here.filter_map((way, minutes) => if is_wanted(way) { Onward { way, minutes } } else { none })
  wanted.min_by(onward => (onward.minutes, onward.way.size))
    else panic("every trail from a junction is on some way")
}
