// Compares ways that end in different places. The quickest may have the earliest bus, so they're
// compared by how late the group can leave.
part proofs/card_times, proofs/latest

import ./clock { ClockTime, Minutes }
import ./deadline { Deadline }
import ./forecast { are_exits }
import ./hike { Ending, Hike, Way }
import ./plan { Plan }
import ./quickest { Onward }
import ./standard { Standard }

// A way on from a junction, and the latest time to leave for the deadline where it ends.
pub data Departure { way: Way, time: ClockTime }

// Which ways to compare. An escape goes by its index among the shortcuts.
pub type Aim = finish | any_escape | escape_after(junction: Size) | escape(Size) | instead_of(Size)

fn Aim.admits(self, route: Hike, ending: Ending) -> Bool {
  :escape(taken) = ending else return self is :finish | :instead_of(_)
  match self {
    :finish => false
    :any_escape => true
    :escape_after(junction) => route.shortcuts[taken].from > junction
    :escape(index) => taken == index
    // A junction's escapes are listed by preference, so those below this one don't count.
    :instead_of(index) =>
      taken < index or route.shortcuts[taken].from != route.shortcuts[index].from
  }
}

// `exits` are the forecast's for one junction. Returns none if no time of the day would do.
pub fn latest(plan: Plan, exits: [Onward], aim: Aim) -> Departure? {
  claim if (every exit in exits { plan.hike.is_way(exit.way) }) {
    is_latest(result, plan, exits, aim)
  }

  route = plan.hike
  options = exits.filter_map(exit => {
    ending = route.ending(exit.way)
    if not aim.admits(route, ending) { return none }
    Departure { way: exit.way, time: try plan.deadline_at(ending).leave_by(exit.minutes) }
  })

  // A tie goes to the finish, then to fewer shortcuts, and then to the first.
  options.min_by(option => (-option.time, route.ending(option.way) != :finish, option.way.size))
}

// Once it's too late for the finish from this junction, there may be time for a later escape.
pub fn head_for(plan: Plan, exits: [Onward], here: Size) -> Departure? {
  claim if (every exit in exits { plan.hike.is_way(exit.way) }) {
    hides_no_time(result, plan, exits, here)
      and (result is none or is_latest(result, plan, exits, :escape_after(here)))
  }

  onward = try latest(plan, exits, :escape_after(here))
  if latest(plan, exits, :finish) is some(rival) and onward.time <= rival.time { return none }

  // Only this junction's own escapes can be later still, and then one of them gains time.
  if latest(plan, exits, :any_escape) is some(own) and onward.time < own.time { return none }
  onward
}
