// When the group has to be down, and so when it has to leave.
import ./clock { ClockTime, Minutes }

// If dark has spare minutes of its own, they replace the plan's.
pub data Dark { time: ClockTime, spare: Minutes? = none }

// The last minute that leaves dark's spare minutes in hand. It's negative on the day before.
pub spec fn Dark.limit(self, usual_spare: Minutes) -> Int { @time - (@spare else usual_spare) }

pub type Deadline {
  pub readonly dark: Dark?,
  pub readonly last_bus: ClockTime?,
  pub readonly spare: Minutes,
  pub readonly time: ClockTime,
}
  claim if @dark is some(dark) { @time <= dark.limit(@spare) }
  claim if @last_bus is some(last_bus) { @time + @spare <= last_bus }
  claim @dark?.limit(@spare) == @time or @last_bus == @time + @spare

// Returns none if neither time is given, or if the spare minutes reach back into the day before.
pub fn Deadline.from(dark: Dark?, last_bus: ClockTime?, spare: Minutes) -> Deadline? {
  claim if result is some(due) {
    due.dark == dark and due.last_bus == last_bus and due.spare == spare
  }

  claim (result is not none)
    == ((dark is not none or last_bus is not none)
      and (dark?.limit(spare) else 0) >= 0
      and (last_bus else spare) >= spare)

  // The spare minutes come off before the times are compared. Otherwise, bringing a bus forward to
  // just before dark could put the deadline back.
  for_dark = dark.map(given => given.time - (given.spare else spare))
  for_bus = last_bus.map(time => time - spare)
  first = match (for_dark, for_bus) {
    (some(one), some(other)) => min(one, other)
    (some(only), none) | (none, some(only)) => only
    (none, none) => return none
  }

  Deadline { dark, last_bus, spare, time: try ClockTime.of(first) }
}

// The latest time to set out on a walk of this length, or none if no time of the day would do.
pub fn Deadline.leave_by(self, walk: Minutes) -> ClockTime? { ClockTime.of(@time - walk) }
