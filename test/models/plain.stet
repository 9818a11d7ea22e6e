// The plain run, which plays one outing with a watch for each walker. It shares only the luck and
// the signpost times with the code that it checks, and finds its own ways.
import /src/hike { Hike, Terrain, Walker, Way }
import /src/luck

// A stretch that's walked without regrouping, and the minutes of rest that come before it.
pub data Leg {
  id: Size,  // Tells this leg's luck from that of the hike's other legs.
  from: Size,
  rest: Int,
  terrain: Terrain,
}

// The legs from a junction to the finish, and which shortcuts are among them.
pub data Walk { way: Way, legs: List<Leg> }

// Tries every trail at every junction. The planned route comes first.
pub fn walks(route: Hike, from: Size = 0) -> List<Walk> {
  if from == route.sections.size { return [Walk { way: [], legs: [] }] }

  section = Leg { id: from, from, rest: route.junctions[from].rest, terrain: route.sections[from] }
  var found = walks(route, from + 1).map(on => Walk { way: on.way, legs: [section] + on.legs })
  for index, shortcut in route.shortcuts {
    if shortcut.from != from { continue }
    leg = Leg { ..section, id: route.sections.size + index, terrain: shortcut.terrain }
    for on in walks(route, shortcut.to) {
      found.push(Walk { way: [index] + on.way, legs: [leg] + on.legs })
    }
  }

  found
}

// The shortcuts that are still to come as the group leaves a junction.
pub fn Walk.ahead(self, route: Hike, junction: Size) -> Way {
  @way.filter(taken => route.shortcuts[taken].from >= junction)
}

// The escape that a way takes, or none if it goes to the finish.
pub fn escape_in(route: Hike, way: Way) -> Size? {
  way.first_where(taken => route.shortcuts[taken].escapes_to is not none)
}

// When the group set out on a leg, and when each walker finished it, in seconds since the start.
pub data Passage { left: Int, arrivals: List<Int> }

pub fn Passage.last_arrival(self) -> Int { @arrivals.max() else panic("a hike has walkers") }

pub fn play(walkers: [Walker], legs: [Leg], seed: u32, trial: u32) -> List<Passage> {
  key = luck.trial_key(seed, trial)
  var tiredness = List.filled(walkers.size, F32(0))
  var passage = Passage { left: 0, arrivals: List.filled(walkers.size, 0) }
  var passages = List<Passage>()
  for leg in legs {
    passage.left = passage.last_arrival() + leg.rest * 60
    for who, walker in walkers {
      tiredness[who] *= 1200.0 / (1200.0 + F32(passage.left - passage.arrivals[who]))
      halfway = tiredness[who] + leg.terrain.meters_up / 2.0
      usual = walker.usual_seconds(leg.terrain)
      var time = usual * (1.0 + walker.tiring / 100_000.0 * halfway)
      time *= luck.conditions(key) * luck.form(key, who)
      time *= luck.on_leg(key, leg.id, who)
      time += luck.holdup(key, leg.id, who, usual)
      seconds = time.ceil().to_int() else panic("a walking time is finite")
      passage.arrivals[who] = passage.left + min(seconds, 86_400)
      tiredness[who] += leg.terrain.meters_up
    }

    passages.push(passage)
  }

  passages
}
