fn mean(of: fn(u32) -> F32) -> F64 {
  trials = 20_000
  var total = 0.0
  for trial in 0..trials { total += F64(of(outing_key(1, u32(trial)))) }
  total / F64(trials)
}

test "luck stays within its spread" (outing: u32, leg: u8, walker: u8, usual_seconds: u16) {
  expect 0.8499 <= conditions(outing) <= 1.1501
  expect 0.8499 <= form(outing, walker) <= 1.1501
  expect 0.8999 <= on_leg(outing, leg, walker) <= 1.1001
  expect 0.0 <= holdup(outing, leg, walker, F32(usual_seconds)) <= 900.001
  expect holdup(outing, leg, walker, 0.0) == 0.0
}

test "the usual pace is the average one" {
  expect (mean(conditions) - 1.0).abs() < 0.002
  expect (mean(outing => form(outing, 3)) - 1.0).abs() < 0.002
  expect (mean(outing => on_leg(outing, 0, 0)) - 1.0).abs() < 0.002
}

test "two hours have a holdup one time in ten, of 7.5 minutes on average" {
  expect (mean(outing => F32(Int(holdup(outing, 2, 1, 7200.0) > 0.0))) - 0.1).abs() < 0.01
  expect (mean(outing => holdup(outing, 2, 1, 7200.0)) - 45.0).abs() < 4.0
}

// Whether each of several draws went badly. Each does about half the time.
fn setbacks(outing: u32) -> [Bool; 7] {
  [
    conditions(outing) > 1.0,
    form(outing, 0) > 1.0,
    form(outing, 1) > 1.0,
    on_leg(outing, 0, 0) > 1.0,
    on_leg(outing, 0, 1) > 1.0,
    on_leg(outing, 1, 0) > 1.0,
    holdup(outing, 0, 0, 36_000.0) > 0.0,
  ]
}

test "one draw says nothing about another" {
  one = each(1..7)
  for other in 0..one {
    agreement = mean(outing => {
      went_badly = setbacks(outing)
      F32(Int(went_badly[one] == went_badly[other]))
    })

    expect (agreement - 0.5).abs() < 0.015
  }
}

test "odds that were worked out ahead give the same luck" (
  outing: u32,
  leg: u8,
  walker: u8,
  whole_seconds: u16,
) {
  usual = each(F32(whole_seconds), F32(whole_seconds) * 1000.0, 0.0, -0.0)
  expect Odds(leg, walker, usual).draw(fold(outing))
    == Luck { factor: on_leg(outing, leg, walker), holdup: holdup(outing, leg, walker, usual) }
}

test "odds give the same luck for every roll of the dice" {
  odds = Odds(3, 4, 7200.0)
  for outing in 0..20_000 {
    expect odds.draw(fold(u32(outing))).factor == on_leg(u32(outing), 3, 4)
  }
}

test "on a leg that's too short for a float, a holdup still lasts no more than 15 minutes" {
  odds = Odds(0, 0, 1e-35)
  unlucky = salt(0, 0)
  expect holdup(unlucky, 0, 0, 1e-35) == 900.0
  for outing in 0..1000 {
    expect odds.draw(fold(u32(outing))).holdup == holdup(u32(outing), 0, 0, 1e-35)
  }

  expect odds.draw(fold(unlucky)).holdup == 900.0
}
