fn ridge() -> Plan {
  plan.parse("""
    bus 16:00
    walker Ann, 4 km/h
    start Inn, 9:00
      escape Gully, to Farm, 2 km, bus 15:00
      shortcut Lane, to Col, 1 km
      escape Track, to Mill, 2 km, bus 17:00
    section Col, 2 km
      escape Beck, to Mill, 2 km, bus 17:00
      escape Scree, to Farm, 2 km, bus 15:00
      shortcut Steps, to Bus, 1 km
    section Bus, 9 km
    """)
}

fn latest_of(aim: Aim, exits: [(Way, Int)]) -> Departure? {
  latest(ridge(), exits.map(((way, minutes)) => Onward { way, minutes }), aim)
}

test "each way is timed for the bus where it ends, so the quickest needn't be the latest" {
  exits: List<(Way, Int)> = [([], 120), ([0], 30), ([2], 90)]
  expect latest_of(:finish, exits) == Departure { way: [], time: 14 * 60 }
  expect latest_of(:escape(0), exits) == Departure { way: [0], time: 14 * 60 + 30 }
  expect latest_of(:any_escape, exits) == Departure { way: [2], time: 15 * 60 + 30 }
}

test "an escape waits for those above it and those at later junctions, but not those below it" {
  exits: List<(Way, Int)> = [([], 120), ([0], 30), ([2], 90)]
  expect latest_of(:instead_of(0), exits)?.way == []
  expect latest_of(:instead_of(2), exits)?.way == [0]
  expect latest_of(:instead_of(each(0, 2)), exits + [([1, 3], 100)])?.way == [1, 3]
}

test "a tie goes to the finish, then to fewer shortcuts, then to the escape written first" {
  expect latest_of(:instead_of(2), [([1, 5], 120), ([0], 60), ([3], 180)])?.way == [1, 5]
  expect latest_of(:any_escape, [([1, 3], 180), ([4], 60)])?.way == [4]
  expect latest_of(:any_escape, [([3], 180), ([4], 60)])?.way == [3]
}

test "a time on the day before is no time" {
  expect latest_of(:any_escape, [([], 0), ([0], 15 * 60)])?.time == 0
  expect latest_of(:any_escape, [([], 0), ([0], 15 * 60 + 1), ([2], 1440)]) is none
  expect latest_of(:any_escape, []) is none
}

test "a later escape is headed for if it beats the finish, and no escape from here beats it" {
  // These are how much later than the Beck's the times for the route and for the Gully are.
  (route_gain, gully_gain) = (each(-1..=1), each(-1..=1))
  exits = [
    Onward { way: [], minutes: 120 - route_gain },
    Onward { way: [0], minutes: 60 - gully_gain },
    Onward { way: [1, 3], minutes: 180 },
  ]

  beck = Departure { way: [1, 3], time: 14 * 60 }
  expect head_for(ridge(), exits, 0) == if route_gain < 0 and gully_gain <= 0 { beck } else { none }
}
