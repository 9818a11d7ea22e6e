// One outing, with every walker and no lanes, for claims to speak of. None of this is compiled. It
// shares its formulas with the code, and the tests check those against the plain run.
import ./course { Course, Trail, larger, leg_seconds, longest_leg, ready_after, recovered }
import ./hike { Way }
import ./interval
import ./luck

// The trial with this key, for a group that takes the shortcuts of `way`.
pub spec data Outing { trails: Course, key: u32, way: List<Size> }

pub spec fn planned(trails: Course, key: u32) -> Outing { Outing { trails, key, way: [] } }

pub spec fn Outing.trail_to(self, junction: Int) -> Trail {
  require 0 < junction <= @trails.sections.size
  claim result.from < junction and result.to == junction

  shortcuts = @trails.shortcuts
  taken = @way.first_where(index => index < shortcuts.size and shortcuts[index].to == junction)
  if taken is some(index) { shortcuts[index] } else { @trails.sections[junction - 1] }
}

pub spec fn Outing.day_factor(self, who: Size) -> F32 {
  luck.conditions(@key) * luck.form(@key, who)
}

// How tired a walker is as the group leaves a junction.
pub spec fn Outing.tiredness(self, junction: Int, who: Size) -> F32 {
  decreases (junction, 0)

  rest = @trails.rest_at(junction)
  if junction <= 0 or junction > @trails.sections.size {
    return recovered(0.0, 0.0, ready_after(0.0, rest))
  }

  trail = @trail_to(junction)
  ready = ready_after(@slowest_of(trail, @trails.walker_count), rest)
  recovered(@tiredness(trail.from, who) + trail.climb, @seconds(trail, who), ready)
}

pub spec fn Outing.seconds(self, trail: Trail, who: Size) -> F32 {
  decreases (trail.from, 1)
  claim result <= longest_leg

  if who >= trail.paces.size { return 0.0 }
  pace = trail.paces[who]
  drawn = pace.odds.draw(luck.fold(@key))
  pace.seconds(@tiredness(trail.from, who), trail.climb, @day_factor(who), drawn)
}

// The most seconds that any of the first `walkers` takes for a trail.
pub spec fn Outing.slowest_of(self, trail: Trail, walkers: Size) -> F32 {
  decreases (trail.from, 2 + walkers)
  claim 0.0 <= result <= longest_leg

  if walkers == 0 { return 0.0 }
  larger(@slowest_of(trail, walkers - 1), @seconds(trail, walkers - 1))
}

pub spec fn Outing.slowest(self, trail: Trail) -> F32 { @slowest_of(trail, @trails.walker_count) }

// Someone else takes longer for this trail, whichever way the group came to it.
pub spec fn is_never_last(trails: Course, key: u32, who: Size, trail: Trail) -> Bool {
  every way: Way {
    outing = Outing { trails, key, way }
    outing.seconds(trail, who) < outing.slowest(trail)
  }
}

// The walker is never last on a trail that leaves this junction or a later one. Nothing is said of
// a route that's too long for the proof about rounding.
pub spec fn can_drop(trails: Course, key: u32, who: Size, junction: Int) -> Bool {
  trails.sections.size >= interval.max_stops or every trail in trails.sections + trails.shortcuts {
    trail.from < junction or is_never_last(trails, key, who, trail)
  }
}

// The seconds from the start until the group is together at a junction.
pub spec fn Outing.arrival(self, junction: Int) -> F32 {
  decreases junction
  claim result >= 0.0

  if junction <= 0 or junction > @trails.sections.size { return 0.0 }
  trail = @trail_to(junction)
  @arrival(trail.from) + (trail.rest_before + @slowest(trail))
}

// The seconds from leaving one junction on the way until the group is together at a later one.
pub spec fn Outing.seconds_between(self, from: Size, to: Int) -> F32 {
  decreases to

  if to <= from or to > @trails.sections.size { return 0.0 }
  trail = @trail_to(to)
  if trail.from <= from { return @slowest(trail) }
  @seconds_between(from, trail.from) + (trail.rest_before + @slowest(trail))
}

pub proof fn nobody_is_slower(outing: Outing, trail: Trail, walkers: Size, who: Size) {
  require who < walkers
  claim outing.seconds(trail, who) <= outing.slowest_of(trail, walkers)
}

pub proof fn nobody_is_left_behind(outing: Outing, junction: Int, who: Size) {
  require 0 < junction <= outing.trails.sections.size, who < outing.trails.walker_count

  spec trail = outing.trail_to(junction)
  spec seconds = larger(outing.seconds(trail, who), 0.0)
  claim outing.arrival(junction) >= outing.arrival(trail.from) + (trail.rest_before + seconds)

  nobody_is_slower(outing, trail, outing.trails.walker_count, who)
}
