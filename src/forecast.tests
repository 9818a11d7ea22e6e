import sim
import /test/models/plain
import /test/models/plain_forecast
import ./plan
import ./samples { any_hike, any_large_hike, with_any_escapes }

// In plain runs, does a group that has `minutes` left as it leaves the junction get down in time
// often enough, however it came there?
fn meets_share(
  route: Hike,
  sample: Trials,
  share: Percent,
  junction: Size,
  ahead: Way,
  minutes: Int,
) -> Bool {
  walks = plain.walks(route).filter(walk => {
    walk.legs.any(leg => leg.from == junction) and walk.ahead(route, junction) == ahead
  })

  expect not walks.is_empty()
  for walk in walks {
    legs = walk.legs
    at = legs.find_where(leg => leg.from == junction) else panic("the way passes the junction")
    var on_time = 0
    for trial in 0..sample.count {
      run = plain.play(route.walkers, legs, sample.seed, u32(trial))
      on_time += Int(run[run.size - 1].last_arrival() <= run[at].left + minutes * 60)
    }

    if on_time * 100 < share * sample.count { return false }
  }

  true
}

test "each time meets the share in plain runs, and a minute later doesn't" (
  size: u8,
  share: Percent,
  seed: u32,
) {
  route = any_hike(size)
  sample = Trials { count: 9, seed }
  outlook = Forecast(route, sample, share)

  var advice = List<(Size, Onward)>()
  for junction in 0..route.sections.size {
    advice.push((junction, Onward { way: [], minutes: outlook.whole_route[junction] }))
  }

  for index, shortcut in route.shortcuts {
    turn = outlook.turnarounds[index] else panic("a shortcut has a turnaround")
    expect turn.taking.way.first() == index and not turn.otherwise.way.has(index)
    advice.push((shortcut.from, turn.taking))
    advice.push((shortcut.from, turn.otherwise))
  }

  for (junction, Onward { way, minutes }) in advice {
    expect not meets_share(route, sample, share, junction, way, minutes - 1)

    // For a day or more, the card gives no time.
    expect minutes == 1440 or meets_share(route, sample, share, junction, way, minutes)
  }
}

// Guesses from a few trials, with no margin, are mostly wrong.
fn rash_tuning() -> Tuning {
  Tuning {
    pilot_trials: 1 + Sim.below(20),
    margin: sim.one_of([0.0, 1.0]),
    shortest_job: 1,
    max_counters: sim.one_of([1 << 20, 2000]),
  }
}

fn check_forecast(route: Hike, sample: Trials, share: Percent) {
  expected = plain_forecast.make(route, sample, share)
  expect Forecast(route, sample, share) == expected
  expect Forecast(route, sample, share, rash_tuning()) == expected
}

test "the forecast is the plain one" (size: u8, count: u8, share: Percent, seed: u32) {
  check_forecast(any_hike(size), Trials { count: 1 + Int(count) % 100, seed }, share)
}

test "the forecast for a hike with escapes is the plain one" (
  size: u8,
  count: u8,
  share: Percent,
  seed: u32,
) {
  route = with_any_escapes(any_hike(size))
  check_forecast(route, Trials { count: 1 + Int(count) % 100, seed }, share)
}

test "the forecast for a large hike is the plain one" (share: Percent, seed: u32) {
  route = any_large_hike(seed)
  check_forecast(route, Trials { count: 1 + Sim.below(100), seed }, share)
}

test "a forecast with more trials than the pilot and the first job is the plain one" (
  size: u8,
  share: Percent,
  seed: u32,
) {
  check_forecast(any_hike(size), Trials { count: 513 + Sim.below(2000), seed }, share)
}

test "the forecast for a crowd, whose slowest member keeps changing, is the plain one" {
  walkers = List.filled_by(70, who => "walker W{who}, 4.{who * 7 % 5} km/h, tires {who}%")
  route = plan.parse("""
    bus 20:00
    {walkers.join("\n")}
    start Inn, 8:00
      shortcut Ridge, to Col, 3 km, up 600 m, down 150 m
    section Hut, 2 km, up 200 m
      rest 10 min
    section Col, 2 km, up 250 m
      shortcut Lane, to Gate, 1.9 km, down 200 m
    section Gate, 2 km, down 200 m
      shortcut Steps, to Bus, 1 km, down 250 m
    section Bus, 3 km, down 250 m
    """).hike

  sample = Trials { count: 70, seed: 5 }
  expected = plain_forecast.make(route, sample, 80)
  expect Forecast(route, sample, 80) == expected
  expect Forecast(route, sample, 80, Tuning { pilot_trials: 8, margin: 0.0, shortest_job: 1 })
    == expected
}

// The first trial of this seed has the worst luck that there is on the first leg.
test "a holdup on a section of almost no length doesn't take all day" {
  route = plan.parse("""
    bus 20:00
    walker Ann, 4 km/h
    start Inn, 8:00
    section Door, 0.{"0".repeat(36)}1 km
    """).hike

  sample = Trials { count: 5, seed: 4_294_967_295 }
  outlook = Forecast(route, sample, 100)
  expect outlook.whole_route == [15]
  expect outlook == plain_forecast.make(route, sample, 100)
}

fn forecast_for(route: Str) -> Forecast {
  parsed = plan.parse("bus 20:00\nwalker Ann, 4 km/h, tires 50%\nstart Inn, 8:00\n{route}")
  Forecast(parsed.hike, Trials { count: 64, seed: 1 }, 90)
}

test "a section whose numbers are all -0 takes no time" {
  expect forecast_for("section Door, -0 km, up -0 m, down -0 m").whole_route == [0]
}

test "the group may pass a shortcut while a later one would do" {
  outlook = forecast_for("""
    section Hut, 4 km
      shortcut Lane, to Bus, 1 km
    section Col, 4 km
      shortcut Steps, to Bus, 2 km
    section Bus, 12 km
    """)

  expect outlook.turnarounds[0]?.otherwise.way == [1]
  expect outlook.turnarounds[1]?.otherwise.way == []
  expect outlook.quickest.way == [0]
}

test "of a junction's shortcuts, the longest that saves time is due first" {
  outlook = forecast_for("""
      shortcut Short, to Bus, 2 km
      shortcut Middling, to Bus, 6 km
      shortcut Detour, to Bus, 20 km
    section Bus, 12 km
    """)

  expect outlook.turnarounds[1]?.otherwise == Onward { way: [], minutes: outlook.whole_route[0] }
  expect outlook.turnarounds[0]?.otherwise == outlook.turnarounds[1]?.taking
  expect outlook.turnarounds.filter_map(turn => turn?.saves_time()) == [true, true, false]
}

test "one shortcut can lead to another" {
  outlook = forecast_for("""
      shortcut Lane, to Hut, 1 km
    section Hut, 4 km
      shortcut Steps, to Bus, 1 km
    section Bus, 4 km
    """)

  expect outlook.turnarounds[0]?.taking.way == [0, 1]
}

test "a junction's time allows for a group that came by a steep shortcut" {
  level = "section Hut, 4 km\nsection Bus, 4 km"
  fresh = forecast_for(level)
  tired = forecast_for("shortcut Ridge, to Hut, 1 km, up 500 m, down 500 m\n{level}")
  expect tired.whole_route[1] > fresh.whole_route[1] + 10
  expect tired.whole_route[0] == fresh.whole_route[0]
  expect tired.arrivals == fresh.arrivals
}

test "an escape is played as a shortcut to the finish would be, with the same luck" (
  size: u8,
  share: Percent,
  seed: u32,
) {
  route = with_any_escapes(any_hike(size))
  shortcuts = route.shortcuts.map(shortcut => Shortcut { ..shortcut, escapes_to: none })
  sample = Trials { count: 9, seed }
  outlook = Forecast(route, sample, share)
  as_shortcuts = Forecast(Hike { ..route, shortcuts }, sample, share)

  expect outlook.arrivals == as_shortcuts.arrivals
  expect outlook.whole_route == as_shortcuts.whole_route
  for index, shortcut in route.shortcuts {
    if not shortcut.is_escape() { continue }
    expect outlook.exits[shortcut.from].first_where(exit => exit.way == [index])?.minutes
      == as_shortcuts.turnarounds[index]?.taking.minutes
  }
}
