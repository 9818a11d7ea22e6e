// What the trials say about a hike, in lengths of time. The card turns them into clock times.
import ./hike { Hike }
import ./tally { Tally }
import ./trials { Trials }

pub data Forecast {
  // From the start to the end of each section, on the planned route.
  arrivals: List<Tally>,
}

pub fn Forecast.new(route: Hike, sample: Trials) -> Forecast {
  Forecast { arrivals: sample.play(route.walkers, route.legs()).map(leg => leg.arrival) }
}
