// What the trials say about a hike, in lengths of time. The card turns them into clock times.
import ./clock { Minutes }
import ./hike { Hike, Way }
import ./tally { Percent, Tally }
import ./trials { Trials }

// A way on from a junction, and how long to allow for it to meet the share.
pub data Onward { way: Way, minutes: Minutes }

pub data Turnaround {
  // The quickest way down that begins with the shortcut.
  taking: Onward,
  // The shortcut is due once there's no time left for this. It's the quickest way that either
  // stays on the route for now, or begins with a slower shortcut from the same junction.
  otherwise: Onward,
}

pub fn Turnaround.saves_time(self) -> Bool { @taking.minutes < @otherwise.minutes }

pub type Forecast {
  route: Hike,
  // From the start to the end of each section, on the planned route.
  pub readonly arrivals: List<Tally>,
  // For each junction but the last, how long to allow for each way on from it.
  allowances: List<Map<Way, Minutes>>,
}

pub fn Forecast.new(route: Hike, sample: Trials, share: Percent) -> Forecast {
  var arrivals = List<Tally>()
  var allowances = List.filled(route.sections.size, Map<Way, Minutes>())
  for way in route.ways() {
    legs = route.legs(way)
    times = sample.play(route.walkers, legs)
    if way.is_empty() { arrivals = times.map(leg => leg.arrival) }

    // How tired the group is depends on how it got here, so allow for the worst approach.
    for at, leg in legs {
      ahead = way.filter(shortcut => route.shortcuts[shortcut].from >= leg.from)
      edit allowance = allowances[leg.from].get_or_insert(ahead, 0)
      allowance = max(allowance, times[at].to_finish.percentile(share))
    }
  }

  Forecast { route, arrivals, allowances }
}

// How long to allow from a junction if the group takes no more shortcuts.
pub fn Forecast.whole_route(self, junction: Size) -> Minutes {
  @quickest_where(junction, way => way.is_empty()).minutes
}

pub fn Forecast.quickest(self, junction: Size) -> Onward { @quickest_where(junction, _ => true) }

pub fn Forecast.turnaround(self, shortcut: Size) -> Turnaround {
  junction = @route.shortcuts[shortcut].from
  taking = @quickest_by(shortcut)
  var otherwise =
    @quickest_where(junction, way => way.all(later => @route.shortcuts[later].from > junction))
  for index, other in @route.shortcuts {
    if other.from != junction { continue }
    onward = @quickest_by(index)
    if taking.minutes < onward.minutes < otherwise.minutes { otherwise = onward }
  }

  Turnaround { taking, otherwise }
}

fn Forecast.quickest_by(self, shortcut: Size) -> Onward {
  @quickest_where(@route.shortcuts[shortcut].from, way => way.first() == shortcut)
}

// A tie goes to the way with fewer shortcuts.
fn Forecast.quickest_where(self, junction: Size, is_wanted: fn(Way) -> Bool) -> Onward {
  wanted = @allowances[junction]
    .map((way, minutes) => Onward { way, minutes })
    .filter(onward => is_wanted(onward.way))
  wanted.min_by(onward => (onward.minutes, onward.way.size))
    else panic("every trail from a junction is on some way")
}
