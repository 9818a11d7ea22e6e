// When the group has to be down.
import ./clock { ClockTime, Minutes }

pub type Deadline {
  pub readonly dark: ClockTime?,
  pub readonly last_bus: ClockTime?,
  pub readonly spare: Minutes,
  pub readonly time: ClockTime,
}
  claim if @dark is some(dark) { @time + @spare <= dark }
  claim if @last_bus is some(last_bus) { @time + @spare <= last_bus }
  claim @dark == @time + @spare or @last_bus == @time + @spare

// Returns none if neither time is given, or if the spare minutes reach back into the day before.
pub fn Deadline.from(dark: ClockTime?, last_bus: ClockTime?, spare: Minutes) -> Deadline? {
  first = match (dark, last_bus) {
    (some(one), some(other)) => min(one, other)
    (some(only), none) | (none, some(only)) => only
    (none, none) => return none
  }

  Deadline { dark, last_bus, spare, time: try ClockTime.of(first - spare) }
}

expect Deadline.from(1000, 990, 10)?.time == 980
expect Deadline.from(970, 990, 0)?.time == 970
expect Deadline.from(none, 990, 0)?.time == 990
expect Deadline.from(none, none, 0) is none
expect Deadline.from(5, none, 10) is none
