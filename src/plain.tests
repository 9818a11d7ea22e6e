// The plain run, which plays one outing with a watch for each walker. It shares only the luck and
// the signpost times with the code that it checks.
import ./hike { Leg, Walker }
import ./luck

// When the group set out on a leg, and when each walker finished it, in seconds since the start.
pub data Passage { left: Int, arrivals: List<Int> }

pub fn Passage.last_arrival(self) -> Int { @arrivals.max() else panic("a hike has walkers") }

pub fn play(walkers: [Walker], legs: [Leg], seed: u32, trial: u32) -> List<Passage> {
  outing = luck.outing_key(seed, trial)
  var tiredness = List.filled(walkers.size, F32(0))
  var passage = Passage { left: 0, arrivals: List.filled(walkers.size, 0) }
  var passages = List<Passage>()
  for leg in legs {
    passage.left = passage.last_arrival() + leg.rest * 60
    for who, walker in walkers {
      tiredness[who] *= 1200.0 / (1200.0 + F32(passage.left - passage.arrivals[who]))
      halfway = tiredness[who] + leg.terrain.meters_up / 2.0
      usual = walker.usual_seconds(leg.terrain)
      var time = usual * (1.0 + walker.tiring / 100_000.0 * halfway)
      time *= luck.conditions(outing) * luck.form(outing, who)
      time *= luck.on_leg(outing, leg.id, who)
      time += luck.holdup(outing, leg.id, who, usual)
      seconds = time.ceil().to_int() else panic("a walking time is finite")
      passage.arrivals[who] = passage.left + min(seconds, 86_400)
      tiredness[who] += leg.terrain.meters_up
    }

    passages.push(passage)
  }

  passages
}
