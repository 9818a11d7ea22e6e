// The arithmetic of the survey's bounds, for one lane. proofs/rounding.stet shows that each step
// keeps the exact value within them.
part proofs/rounding

import ./course { Pace, half_recovery, larger, longest_leg, ready_after, smaller }
import ./luck { Luck }

// The bounds take fewer steps than the exact times do, and so round differently. Each is widened by
// this share, which is 128 roundings. There are about 16, but the proof also allows for rounding in
// sums of whole seconds.
const slack: F32 = 1.0 / 131_072.0

// The bounds aren't rounded up to whole seconds, which can change a wait by nearly a second.
const slack_seconds: F32 = 1.25

pub data Interval { least: F32, most: F32 }

// The seconds for a trail at the least and at the most tiredness.
pub inline fn seconds_for(
  pace: Pace,
  tiredness: Interval,
  day_factor: F32,
  drawn: Luck,
) -> Interval {
  factor = day_factor * drawn.factor
  fresh = factor.mul_add(pace.fresh_seconds, drawn.holdup)
  per_meter = factor * pace.seconds_per_meter
  Interval {
    least: per_meter.mul_add(tiredness.least, fresh),
    most: per_meter.mul_add(tiredness.most, fresh),
  }
}

pub inline fn Interval.later(self, other: Interval) -> Interval {
  Interval { least: larger(@least, other.least), most: larger(@most, other.most) }
}

pub inline fn Interval.widened(self, other: Interval) -> Interval {
  Interval { least: smaller(@least, other.least), most: larger(@most, other.most) }
}

// Only the least is cut off at a day. Cutting off both ends of a wait could only shorten it.
pub inline fn Interval.with_slack(self) -> Interval {
  Interval { least: smaller(@least * (1.0 - slack), longest_leg), most: @most * (1.0 + slack) }
}

// Bounds on `ready_after`, and its value for someone who doesn't wait at all.
pub data Regrouping { ready: Interval, unwaited: F32 }

pub inline fn Regrouping.new(slowest: Interval, rest: F32) -> Regrouping {
  ready = Interval {
    least: ready_after(slowest.least, rest - slack_seconds),
    most: ready_after(slowest.most, rest + slack_seconds),
  }

  Regrouping { ready, unwaited: ready_after(0.0, rest) }
}

pub inline fn Regrouping.has_waited(self, seconds: Interval) -> Bool {
  @ready.least - seconds.most > @unwaited
}

// The least tired walker is also the earliest in, and so the one who recovers most.
pub inline fn Regrouping.recover(
  self,
  tiredness: Interval,
  climb: F32,
  seconds: Interval,
) -> Interval {
  (low, high) = (half_recovery * (1.0 - slack), half_recovery * (1.0 + slack))
  Interval {
    least: tiredness.least.mul_add(low, climb * low) / (@ready.most - seconds.least),
    most: tiredness.most.mul_add(high, climb * high)
      / larger(@ready.least - seconds.most, @unwaited),
  }
}
