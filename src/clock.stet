// Times on the day of the hike, in whole minutes.

pub const minutes_in_day = 24 * 60

// Minutes since midnight.
pub type ClockTime = Int where 0 <= it < minutes_in_day

// A length of time. The largest stands for "a day or more", which misses any deadline.
pub type Minutes = Int where 0 <= it <= minutes_in_day

// Reads a time on the 24-hour clock, such as "8:30" or "16:45".
pub fn parse(text: Str) -> ClockTime? {
  (hour_digits, some(minute_digits)) = text.cut(':') else return none
  if hour_digits.size > 2 or minute_digits.size != 2 { return none }
  hour = try hour_digits.parse_digits(10)
  minute = try minute_digits.parse_digits(10)
  if hour >= 24 or minute >= 60 { return none }
  ClockTime.of(hour * 60 + minute)
}

pub fn format(time: ClockTime) -> Text { "{(time / 60).zero_pad(2)}:{(time % 60).zero_pad(2)}" }

// Rounds up, since a group that's a second late has missed the bus.
pub fn whole_minutes(seconds: Int) -> Minutes {
  require seconds >= 0
  claim result == minutes_in_day or seconds <= result * 60
  claim seconds > (result - 1) * 60

  // Vectors divide 32-bit numbers much faster than Ints.
  Int(u32(min(seconds, minutes_in_day * 60) + 59) / 60)
}
