// What the trials say about a hike, in lengths of time. The card turns them into clock times.
import ./clock { Minutes }
import ./hike { Hike }
import ./tally { Percent, Tally }
import ./trials { Trials }

pub data Forecast {
  // From the start to the end of each section, on the planned route.
  arrivals: List<Tally>,
  // For each junction but the last, what the rest of the planned route needs to meet the share.
  whole_route: List<Minutes>,
}

pub fn Forecast.new(route: Hike, sample: Trials, share: Percent) -> Forecast {
  times = sample.play(route.walkers, route.legs([]))
  Forecast {
    arrivals: times.map(leg => leg.arrival),
    whole_route: times.map(leg => leg.to_finish.percentile(share)),
  }
}
