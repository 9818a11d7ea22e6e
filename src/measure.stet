// The kinds of number in a plan, and how each is written.

// A number, with the words around it. The ranges are far wider than any hike needs. They keep the
// simulation's floats finite, and catch a number in the wrong unit.
pub table Measure | label: Str | unit: Str | low: F32 | high: F32 | example: Str {
  distance        | ""         | "km"      | 0.0      | 200.0     | "2.4 km"
  ascent          | "up"       | "m"       | 0.0      | 9000.0    | "up 120 m"
  descent         | "down"     | "m"       | 0.0      | 9000.0    | "down 80 m"
  pace            | ""         | "km/h"    | 0.1      | 30.0      | "4.2 km/h"
  ascent_rate     | "up"       | "m/h"     | 1.0      | 5000.0    | "up 300 m/h"
  descent_rate    | "down"     | "m/h"     | 1.0      | 5000.0    | "down 500 m/h"
  tiring          | "tires"    | "%"       | 0.0      | 500.0     | "tires 20%"
}

// What's written between the label and the unit.
fn Measure.numeral_in(self, field: Str) -> Str? {
  after_label = try field.strip_prefix(@label)
  (try after_label.strip_suffix(@unit)).trim()
}

pub fn Measure.number_in(self, field: Str) -> F32? { (try @numeral_in(field)).to_f32() }

// Many guidebooks write 1200 as 1.200. Only meters run to thousands, so "2.400 km" is clear.
pub fn Measure.is_unclear_in(self, field: Str) -> Bool {
  if @unit is not "m" | "m/h" { return false }
  numeral = @numeral_in(field) else return false
  (before_point, some(after_point)) = numeral.cut_last('.') else return false
  before_point.bytes.all(c => c is '0'..='9' | '.' | '+' | '-')
    and after_point.size == 3
    and after_point.bytes.all(c => c.is_digit())
}
