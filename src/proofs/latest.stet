// The terms that the claims of `latest` and `head_for` use.
part of departure

// When to leave by this exit. It's negative if the exit isn't wanted, or has no time that day.
spec fn time_for(exit: Onward, plan: Plan, aim: Aim) -> Int {
  route = plan.hike
  if not (route.is_way(exit.way) and aim.admits(route, route.ending(exit.way))) { return -1 }
  plan.deadline_at(route.ending(exit.way)).time - exit.minutes
}

spec fn is_latest(best: Departure?, plan: Plan, exits: [Onward], aim: Aim) -> Bool {
  (every exit in exits { time_for(exit, plan, aim) <= (best?.time else -1) })
    and if best is some(found) {
      any exit in exits {
        exit.way == found.way and time_for(exit, plan, aim) == found.time
      }
    }
}

// No way through an escape can be left later than all of these: the one to head for, the ways to
// the finish, and the escapes that aren't further on.
spec fn hides_no_time(onward: Departure?, plan: Plan, exits: [Onward], here: Size) -> Bool {
  every exit in exits {
    time_for(exit, plan, :any_escape) <= (onward?.time else -1) or any other in exits {
      time_for(exit, plan, :any_escape) <= time_without_later_escapes(other, plan, here)
    }
  }
}

spec fn time_without_later_escapes(exit: Onward, plan: Plan, here: Size) -> Int {
  route = plan.hike
  if not route.is_way(exit.way) { return -1 }
  :escape(taken) = route.ending(exit.way) else return time_for(exit, plan, :finish)
  if route.shortcuts[taken].from > here { -1 } else { time_for(exit, plan, :any_escape) }
}
