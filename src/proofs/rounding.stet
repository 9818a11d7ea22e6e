// What it means for an interval to hold an exact value, and why rounding doesn't spoil that.
part of interval

// Rounding adds up from stop to stop, so the proof needs a limit.
pub const max_stops = 10_001
pub type Stops = Int where 0 <= it <= max_stops

// Nobody gets more tired than this in so many stops. An empty interval passes too.
pub spec fn Interval.is_possible(self, stops: Int) -> Bool {
  0 <= stops <= max_stops
    and 0.0 <= @least
    and 0.0 <= @most <= 2e8
    and F64(@most) <= F64(stops) * 10_000.0
}

// A tiredness that's too small for a float may be off by a trace at each stop.
pub spec fn Interval.holds_tiredness(self, exact: F32, stops: Int) -> Bool {
  @is_possible(stops)
    and 0.0 <= exact <= 3e8
    and @least <= 4e8
    and F64(@least) <= F64(exact) + F64(stops) * 1e-20
    and F64(exact) <= F64(@most) + F64(stops) * 1e-20
}

// This is about 20 roundings.
const tolerance = 1.000_001_3

spec fn is_hardly_over(value: F32, limit: F32, margin: F64) -> Bool {
  F64(value) <= F64(limit) * tolerance + margin
}

// The exact time is rounded up to a second, and cut off at a day.
pub spec fn Interval.holds_seconds(self, exact: F32) -> Bool {
  0.0 <= exact <= longest_leg
    and 0.0 <= @least <= 1e16
    and 0.0 <= @most <= 1e16
    and is_hardly_over(@least, @most, 0.01)
    and is_hardly_over(exact, @most, 1.01)
    and (exact == longest_leg or is_hardly_over(@least, exact, 0.01))
}

// One walker's time for a trail and the slowest's, each with its bounds.
pub spec data Finish { seconds: F32, any_seconds: Interval, slowest: F32, any_slowest: Interval }

pub spec fn Finish.is_held(self) -> Bool {
  @any_seconds.holds_seconds(@seconds)
    and @seconds <= @slowest <= longest_leg
    and 0.0 <= @any_slowest.least <= longest_leg
    and 0.0 <= @any_slowest.most <= 2e16
    and F64(@any_slowest.least) <= F64(@slowest) + 0.02
    and F64(@slowest) <= F64(@any_slowest.most) + 1.02
    and F64(@any_seconds.least) * 1.000_001 <= F64(@any_slowest.most) + 0.02
}

pub proof fn seconds_are_held(
  pace: Pace,
  climb: F32,
  tiredness: F32,
  any_tiredness: Interval,
  stops: Stops,
  day_factor: F32,
  drawn: Luck,
) {
  require pace.suits(climb), any_tiredness.holds_tiredness(tiredness, stops)
  require 0.5 <= day_factor <= 2.0, 0.5 <= drawn.factor <= 2.0, 0.0 <= drawn.holdup <= 1000.0
  claim seconds_for(pace, any_tiredness, day_factor, drawn)
    .holds_seconds(pace.seconds(tiredness, climb, day_factor, drawn))

  spec bounds = seconds_for(pace, any_tiredness, day_factor, drawn)
  spec near =
    seconds_for(pace, Interval { least: tiredness, most: tiredness }, day_factor, drawn).most
  spec slowed = pace.usual_seconds * (1.0 + pace.slowing * (tiredness + climb / 2.0))
  spec exact = slowed * day_factor * drawn.factor + drawn.holdup
  prove 0.0 <= exact <= 1e16 and 0.0 <= near <= 1e16
  prove 0.0 <= bounds.least <= 1e16 and 0.0 <= bounds.most <= 1e16
  prove F64(exact) <= F64(near) * 1.000_001 + 0.001
  prove F64(near) <= F64(exact) * 1.000_001 + 0.001
  prove F64(near) <= F64(bounds.most) * 1.000_000_15 + 0.001
  prove F64(bounds.least) <= F64(near) * 1.000_000_15 + 0.001
}

pub proof fn later_is_held(one: Interval, seconds: F32, other: Interval, other_seconds: F32) {
  require one.holds_seconds(seconds), other.holds_seconds(other_seconds)
  claim one.later(other).holds_seconds(larger(seconds, other_seconds))

  larger_is_hardly_over(one.least, one.most, other.least, other.most, 0.01)
  larger_is_hardly_over(seconds, one.most, other_seconds, other.most, 1.01)
  larger_is_hardly_over(one.least, seconds, other.least, other_seconds, 0.01)
}

proof fn larger_is_hardly_over(one: F32, limit: F32, other: F32, other_limit: F32, margin: F64) {
  require 0.0 <= limit <= 1e16, 0.0 <= other_limit <= 1e16, 0.0 <= margin <= 2.0
  claim if is_hardly_over(one, limit, margin) and is_hardly_over(other, other_limit, margin) {
    is_hardly_over(larger(one, other), larger(limit, other_limit), margin)
  }

  allowance_grows(F64(limit), F64(larger(limit, other_limit)), margin)
  allowance_grows(F64(other_limit), F64(larger(limit, other_limit)), margin)
}

proof fn allowance_grows(limit: F64, higher: F64, margin: F64) {
  require 0.0 <= limit <= higher <= 2e16, 0.0 <= margin <= 2.0
  claim limit * tolerance + margin <= higher * tolerance + margin
}

pub proof fn widened_still_holds(one: Interval, other: Interval, exact: F32, stops: Stops) {
  require one.is_possible(stops), other.is_possible(stops)
  claim one.widened(other).is_possible(stops)
  claim if one.holds_tiredness(exact, stops) or other.holds_tiredness(exact, stops) {
    one.widened(other).holds_tiredness(exact, stops)
  }

  if one.holds_tiredness(exact, stops) { wider_still_holds(one, one.widened(other), exact, stops) }
}

proof fn wider_still_holds(narrow: Interval, wide: Interval, exact: F32, stops: Stops) {
  require narrow.holds_tiredness(exact, stops), wide.is_possible(stops)
  require wide.least <= narrow.least, narrow.most <= wide.most
  claim wide.holds_tiredness(exact, stops)

  prove F64(wide.least) <= F64(narrow.least) and F64(narrow.most) <= F64(wide.most)
}

pub proof fn slack_is_enough(seconds: F32, any_seconds: Interval, slowest: F32, latest: Interval) {
  require any_seconds.holds_seconds(seconds), latest.holds_seconds(slowest)
  require seconds <= slowest, any_seconds.most <= latest.most
  claim Finish { seconds, any_seconds, slowest, any_slowest: latest.with_slack() }.is_held()
}

pub proof fn whoever_waited_is_not_last(finish: Finish, rest: F32) {
  require finish.is_held(), 0.0 <= rest <= longest_leg
  claim if Regrouping(finish.any_slowest, rest).has_waited(finish.any_seconds) {
    finish.seconds < finish.slowest
  }
}

pub proof fn nobody_starts_tired(rest: F32) {
  require 0.0 <= rest <= longest_leg

  spec zero = Interval { least: 0.0, most: 0.0 }
  claim Regrouping(zero, rest)
    .recover(zero, 0.0, zero)
    .holds_tiredness(course.recovered(0.0, 0.0, ready_after(0.0, rest)), 1)
}

// The bounds and the exact value may read the same rest from different trails.
pub proof fn recovery_is_held(
  finish: Finish,
  rest: F32,
  same_rest: F32,
  climb: F32,
  tiredness: F32,
  any_tiredness: Interval,
  stops: Stops,
  more_stops: Stops,
) {
  require finish.is_held(), 0.0 <= rest <= longest_leg, 0.0 <= climb <= course.highest_climb
  require any_tiredness.holds_tiredness(tiredness, stops), stops < more_stops, rest == same_rest

  spec stop = Regrouping(finish.any_slowest, rest)
  spec ready = ready_after(finish.slowest, same_rest)
  claim stop.recover(any_tiredness, climb, finish.any_seconds)
    .holds_tiredness(course.recovered(tiredness + climb, finish.seconds, ready), more_stops)

  spec wait = ready - finish.seconds
  spec shortest = larger(stop.ready.least - finish.any_seconds.most, stop.unwaited)
  spec longest = stop.ready.most - finish.any_seconds.least
  prove 1199.99 <= wait <= 180_000.0
  prove 1200.0 <= shortest <= 180_000.0
  prove F64(shortest) <= F64(wait) * 1.000_005
  prove wait <= longest <= 3e16

  prove F64(stops) + 0.999 <= F64(more_stops)
  spec (done, more) = (F64(stops), F64(more_stops))
  most_is_enough(tiredness, any_tiredness.most, climb, wait, shortest, done, more)
  least_is_not_too_much(tiredness, any_tiredness.least, climb, wait, longest, done, more)
}

proof fn most_is_enough(
  exact: F32,
  most: F32,
  climb: F32,
  wait: F32,
  shortest: F32,
  stops: F64,
  more_stops: F64,
) {
  require 0.0 <= exact <= 3e8, 0.0 <= most <= 2e8, 0.0 <= climb <= course.highest_climb
  require 1199.99 <= wait <= 180_000.0, 1200.0 <= shortest <= 180_000.0
  require 0.0 <= stops <= 10_002.0, stops + 0.999 <= more_stops <= 10_002.0
  require F64(exact) <= F64(most) + stops * 1e-20, F64(shortest) <= F64(wait) * 1.000_005

  spec high = half_recovery * (1.0 + slack)
  spec bound = F64(most.mul_add(high, climb * high) / shortest)
  spec kept = half_recovery / wait
  claim F64((exact + climb) * kept) <= bound + more_stops * 1e-20
}

proof fn least_is_not_too_much(
  exact: F32,
  least: F32,
  climb: F32,
  wait: F32,
  longest: F32,
  stops: F64,
  more_stops: F64,
) {
  require 0.0 <= exact <= 3e8, 0.0 <= least <= 4e8, 0.0 <= climb <= course.highest_climb
  require 1199.99 <= wait <= 180_000.0, wait <= longest <= 3e16
  require 0.0 <= stops <= 10_002.0, stops + 0.999 <= more_stops <= 10_002.0
  require F64(least) <= F64(exact) + stops * 1e-20

  spec low = half_recovery * (1.0 - slack)
  spec bound = F64(least.mul_add(low, climb * low) / longest)
  spec kept = half_recovery / wait
  claim bound <= F64((exact + climb) * kept) + more_stops * 1e-20
}
