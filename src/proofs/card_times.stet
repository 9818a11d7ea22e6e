// What each kind of time on the card promises. A proof's name begins with the kind that it's about.
// - `deadline`: "Be down by" in the heading, and an escape's "Be there by".
// - `leave_by`: the timetable's "Leave by", and a shortcut's "after" and "Last chance". Each is
//   Deadline.leave_by for one way to the finish.
// - `escape_time`: "after" and "Last chance" in the panel of escapes. Each is the `latest` of some
//   ways, which may end in different places.
part of departure

// A group that meets its way's deadline is down by dark, and by the last bus where it comes down,
// with the spare minutes for each in hand.
pub proof fn deadline_keeps_spare_minutes(plan: Plan, way: Way) {
  require plan.hike.is_way(way)

  spec down = plan.deadline_at(plan.hike.ending(way)).time
  claim if plan.deadline.dark is some(dark) {
    down + (dark.spare else plan.deadline.spare) <= dark.time
  }

  spec ready = down + plan.deadline.spare
  claim every taken in way {
    if plan.escape_deadlines.get(taken)?.last_bus is some(last_bus) { ready <= last_bus }
  }

  claim if plan.deadline.last_bus is some(last_bus) {
    ready <= last_bus or any taken in way { plan.hike.shortcuts[taken].is_escape() }
  }
}

// An earlier bus, an earlier dark or more spare minutes never puts a deadline back.
pub proof fn deadline_never_gets_later(early: Deadline, late: Deadline) {
  require if late.dark is some(dark) {
    early.dark is some(sooner)
      and sooner.time <= dark.time
      and (sooner.spare else early.spare) >= (dark.spare else late.spare)
  }

  require if late.last_bus is some(bus) { early.last_bus is some(sooner) and sooner <= bus }
  require early.spare >= late.spare

  claim early.time <= late.time
}

// The times of day that meet the share are exactly those up to the time to leave. Forecast.new
// claims `is_exact` of every walk on the card.
pub proof fn leave_by_meets_the_share(
  due: Deadline,
  promise: Standard,
  junction: Size,
  onward: Onward,
  leaves: ClockTime,
) {
  require onward.is_exact(promise, junction)

  claim promise.is_met(junction, onward.way, due.time - leaves)
    == (due.leave_by(onward.minutes) is some(latest) and leaves <= latest)

  prove promise.route.leads_to([], junction)
}

// A walk that starts at its time to leave, and takes as long as was allowed, ends with the spare
// minutes in hand before dark and before the bus.
pub proof fn leave_by_keeps_spare_minutes(due: Deadline, walk: Minutes) {
  claim if due.leave_by(walk) is some(latest) {
    walk < clock.minutes_in_day
      and (if due.dark is some(dark) { latest + walk + (dark.spare else due.spare) <= dark.time })
      and (if due.last_bus is some(last_bus) { latest + walk + due.spare <= last_bus })
  }
}

// Bringing the deadline forward never makes one walk's time to leave later, and never gives it one
// where it had none.
pub proof fn leave_by_never_gets_later(early: Deadline, late: Deadline, walk: Minutes) {
  require early.time <= late.time

  claim if early.leave_by(walk) is some(time) {
    late.leave_by(walk) is some(original) and time <= original
  }
}

// Its way meets the share up to its time, and after that none of the ways that were compared does.
// Forecast.new claims `are_exits` wherever the card speaks of an escape.
pub proof fn escape_time_meets_the_share(
  plan: Plan,
  promise: Standard,
  here: Size,
  exits: [Onward],
  aim: Aim,
  leaves: ClockTime,
) {
  require identical(promise.route, plan.hike), are_exits(exits, promise, here)

  spec route = plan.hike
  claim if latest(plan, exits, aim) returns best {
    if best is some(found) and leaves <= found.time {
      is_in_time(plan, promise, here, found.way, leaves)
        and aim.admits(route, route.ending(found.way))
    } else {
      every way: Way {
        not (is_in_time(plan, promise, here, way, leaves) and aim.admits(route, route.ending(way)))
      }
    }
  }

  prove every way: Way {
    if is_in_time(plan, promise, here, way, leaves) and aim.admits(route, route.ending(way)) {
      any exit in exits { leaves <= time_for(exit, plan, aim) }
    }
  } by {
    deadline_has_not_passed(promise, here, way, plan.deadline_at(route.ending(way)).time - leaves)
  }
}

// Bringing any of the deadlines forward never makes the latest departure later, and never gives one
// where there was none, even if another way becomes the latest.
pub proof fn escape_time_never_gets_later(early: Plan, late: Plan, exits: [Onward], aim: Aim) {
  require identical(early.hike, late.hike), early.deadline.time <= late.deadline.time
  require every exit in exits { early.hike.is_way(exit.way) }
  require every index, due in early.escape_deadlines {
    late.escape_deadlines.get(index) is some(original) and due.time <= original.time
  }

  claim if latest(early, exits, aim) returns changed and latest(late, exits, aim) returns original {
    (changed?.time else -1) <= (original?.time else -1)
  }
}

// The way meets the share for the deadline where it ends, if the group leaves the junction then.
spec fn is_in_time(plan: Plan, promise: Standard, here: Size, way: Way, leaves: Int) -> Bool {
  plan.hike.leads_from(way, here)
    and promise.is_met(here, way, plan.deadline_at(plan.hike.ending(way)).time - leaves)
}

proof fn deadline_has_not_passed(promise: Standard, here: Size, way: Way, minutes: Int) {
  claim if promise.is_met(here, way, minutes) { minutes >= 0 }

  prove promise.route.leads_to([], here)
}
