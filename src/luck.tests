fn mean(of: fn(u32) -> F32) -> F64 {
  trials = 20_000
  var total = 0.0
  for trial in 0..trials { total += F64(of(trial_key(1, u32(trial)))) }
  total / F64(trials)
}

test "luck stays within its spread" (key: u32, leg: u8, walker: u8, usual_seconds: u16) {
  expect 0.8499 <= conditions(key) <= 1.1501
  expect 0.8499 <= form(key, walker) <= 1.1501
  expect 0.8999 <= on_leg(key, leg, walker) <= 1.1001
  expect 0.0 <= holdup(key, leg, walker, F32(usual_seconds)) <= 900.001
  expect holdup(key, leg, walker, 0.0) == 0.0
}

test "the usual pace is the average one" {
  expect (mean(conditions) - 1.0).abs() < 0.002
  expect (mean(key => form(key, 3)) - 1.0).abs() < 0.002
  expect (mean(key => on_leg(key, 0, 0)) - 1.0).abs() < 0.002
}

test "two hours have a holdup one time in ten, of 7.5 minutes on average" {
  expect (mean(key => F32(Int(holdup(key, 2, 1, 7200.0) > 0.0))) - 0.1).abs() < 0.01
  expect (mean(key => holdup(key, 2, 1, 7200.0)) - 45.0).abs() < 4.0
}

// Whether each of several draws went badly. Each does about half the time.
fn setbacks(key: u32) -> [Bool; 7] {
  [
    conditions(key) > 1.0,
    form(key, 0) > 1.0,
    form(key, 1) > 1.0,
    on_leg(key, 0, 0) > 1.0,
    on_leg(key, 0, 1) > 1.0,
    on_leg(key, 1, 0) > 1.0,
    holdup(key, 0, 0, 36_000.0) > 0.0,
  ]
}

test "one draw says nothing about another" {
  one = each(1..7)
  for other in 0..one {
    agreement = mean(key => {
      went_badly = setbacks(key)
      F32(Int(went_badly[one] == went_badly[other]))
    })

    expect (agreement - 0.5).abs() < 0.015
  }
}

test "odds that were worked out ahead give the same luck" (
  key: u32,
  leg: u8,
  walker: u8,
  whole_seconds: u16,
) {
  usual = each(F32(whole_seconds), F32(whole_seconds) * 1000.0, 0.0, -0.0)
  expect Odds(leg, walker, usual).draw(fold(key))
    == Luck { factor: on_leg(key, leg, walker), holdup: holdup(key, leg, walker, usual) }
}

test "odds give the same luck for every roll of the dice" {
  odds = Odds(3, 4, 7200.0)
  for key in 0..20_000 {
    expect odds.draw(fold(u32(key))).factor == on_leg(u32(key), 3, 4)
  }
}

test "on a leg that's too short for a float, a holdup still lasts no more than 15 minutes" {
  odds = Odds(0, 0, 1e-35)
  unlucky = salt(0, 0)
  expect holdup(unlucky, 0, 0, 1e-35) == 900.0
  for key in 0..1000 {
    expect odds.draw(fold(u32(key))).holdup == holdup(u32(key), 0, 0, 1e-35)
  }

  expect odds.draw(fold(unlucky)).holdup == 900.0
}
