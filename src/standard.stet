// What a time on the card promises, in terms of the model's outings. None of this is compiled.
import ./clock { minutes_in_day }
import ./course { Course }
import ./hike { Hike, Way }
import ./tally { Percent }
import ./trials { Trials }

pub spec data Standard { route: Hike, trails: Course, sample: Trials, share: Percent }

// A group that leaves the junction by this way is down within `minutes` in the share of the trials,
// whichever way it came there.
pub spec fn Standard.is_met(self, from: Size, way: Way, minutes: Int) -> Bool {
  every approach: Way {
    if @route.leads_to(approach, from) {
      @sample.within(@trails, approach + way, from, minutes) * 100 >= @sample.count * @share
    }
  }
}

// Anything under this many minutes is too little.
pub spec fn Standard.needs(self, from: Size, way: Way, least: Int) -> Bool {
  every minutes in 0..least { not @is_met(from, way, minutes) }
}

// This many minutes are enough, unless they stand for a day or more.
pub spec fn Standard.allows(self, from: Size, way: Way, most: Int) -> Bool {
  every minutes in most..minutes_in_day { @is_met(from, way, minutes) }
}

pub proof fn more_time_does_no_harm(standard: Standard, from: Size, way: Way, minutes: Int) {
  claim if standard.is_met(from, way, minutes) {
    standard.allows(from, way, minutes)
  } else {
    standard.needs(from, way, minutes + 1)
  }
}
