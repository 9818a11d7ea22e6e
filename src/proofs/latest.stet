// What the latest departure promises the group.
part of departure

// When to leave by this exit. It's negative if the exit isn't wanted, or has no time that day.
spec fn time_for(exit: Onward, plan: Plan, aim: Aim) -> Int {
  route = plan.hike
  if not (route.is_way(exit.way) and aim.admits(route, route.ending(exit.way))) { return -1 }
  plan.deadline_at(route.ending(exit.way)).time - exit.minutes
}

spec fn is_latest(best: Departure?, plan: Plan, exits: [Onward], aim: Aim) -> Bool {
  (every exit in exits { time_for(exit, plan, aim) <= (best?.time else -1) })
    and if best is some(found) {
      any exit in exits {
        exit.way == found.way and time_for(exit, plan, aim) == found.time
      }
    }
}

// No way through an escape can be left later than all of these: the one to head for, the ways to
// the finish, and the escapes that aren't further on.
spec fn hides_no_time(onward: Departure?, plan: Plan, exits: [Onward], here: Size) -> Bool {
  every exit in exits {
    time_for(exit, plan, :any_escape) <= (onward?.time else -1) or any other in exits {
      time_for(exit, plan, :any_escape) <= time_without_later_escapes(other, plan, here)
    }
  }
}

spec fn time_without_later_escapes(exit: Onward, plan: Plan, here: Size) -> Int {
  route = plan.hike
  if not route.is_way(exit.way) { return -1 }
  :escape(taken) = route.ending(exit.way) else return time_for(exit, plan, :finish)
  if route.shortcuts[taken].from > here { -1 } else { time_for(exit, plan, :any_escape) }
}

// The way meets the share for the deadline where it ends, if the group leaves the junction then.
spec fn is_in_time(plan: Plan, promise: Standard, here: Size, way: Way, leaves: Int) -> Bool {
  plan.hike.leads_from(way, here)
    and promise.is_met(here, way, plan.deadline_at(plan.hike.ending(way)).time - leaves)
}

// Its way meets the share up to its time, and after that none of the ways that were compared does.
// Forecast.new claims `are_exits` wherever the card speaks of an escape.
pub proof fn latest_is_exact(
  plan: Plan,
  promise: Standard,
  here: Size,
  exits: [Onward],
  aim: Aim,
  leaves: ClockTime,
) {
  require identical(promise.route, plan.hike), are_exits(exits, promise, here)

  spec route = plan.hike
  claim if latest(plan, exits, aim) returns best {
    if best is some(found) and leaves <= found.time {
      is_in_time(plan, promise, here, found.way, leaves)
        and aim.admits(route, route.ending(found.way))
    } else {
      every way: Way {
        not (is_in_time(plan, promise, here, way, leaves) and aim.admits(route, route.ending(way)))
      }
    }
  }

  prove every way: Way {
    if is_in_time(plan, promise, here, way, leaves) and aim.admits(route, route.ending(way)) {
      any exit in exits { leaves <= time_for(exit, plan, aim) }
    }
  } by {
    deadline_has_not_passed(promise, here, way, plan.deadline_at(route.ending(way)).time - leaves)
  }
}

proof fn deadline_has_not_passed(promise: Standard, here: Size, way: Way, minutes: Int) {
  claim if promise.is_met(here, way, minutes) { minutes >= 0 }

  prove promise.route.leads_to([], here)
}

// A group that meets its way's deadline is down by dark, and by the last bus where it comes down,
// with the spare minutes for each in hand.
pub proof fn nobody_misses_their_bus(plan: Plan, way: Way) {
  require plan.hike.is_way(way)

  spec down = plan.deadline_at(plan.hike.ending(way)).time
  claim if plan.deadline.dark is some(dark) {
    down + (dark.spare else plan.deadline.spare) <= dark.time
  }

  spec ready = down + plan.deadline.spare
  claim every taken in way {
    if plan.escape_deadlines.get(taken)?.last_bus is some(last_bus) { ready <= last_bus }
  }

  claim if plan.deadline.last_bus is some(last_bus) {
    ready <= last_bus or any taken in way { plan.hike.shortcuts[taken].is_escape() }
  }
}

// Bringing any of the deadlines forward never makes a time later, and never gives one where there
// was none, even if another way becomes the latest.
pub proof fn earlier_deadlines_are_never_later(early: Plan, late: Plan, exits: [Onward], aim: Aim) {
  require identical(early.hike, late.hike), early.deadline.time <= late.deadline.time
  require every exit in exits { early.hike.is_way(exit.way) }
  require every index, due in early.escape_deadlines {
    late.escape_deadlines.get(index) is some(original) and due.time <= original.time
  }

  claim if latest(early, exits, aim) returns changed and latest(late, exits, aim) returns original {
    (changed?.time else -1) <= (original?.time else -1)
  }
}
