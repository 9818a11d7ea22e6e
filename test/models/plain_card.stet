// What the card should say, worked out from plain runs by trying minutes of the day. It has its own
// deadlines, its own ranking of the ways and its own words for the panel of escapes.
import /src/clock { ClockTime, Minutes }
import /src/departure { Departure }
import /src/hike { Hike, Way }
import /src/tally { Percent }
import /src/trials { Trials }
import ./plain { Passage, Walk }

// A deadline as the leader writes it.
pub data Limits { dark: ClockTime?, last_bus: ClockTime?, spare: Minutes, dark_spare: Minutes? }

pub fn Limits.spare_before_dark(self) -> Minutes { @dark_spare else @spare }

pub fn Limits.allow(self, seconds_since_midnight: Int) -> Bool {
  [(@dark, @spare_before_dark()), (@last_bus, @spare)].all(((limit, spare)) => {
    if limit is some(time) { seconds_since_midnight + spare * 60 <= time * 60 } else { true }
  })
}

fn Limits.last_minute(self) -> ClockTime {
  List.filled_by(1440, minute => minute).partition_point(minute => @allow(minute * 60)) - 1
}

// All that a card depends on.
pub data Day {
  route: Hike,
  start: ClockTime,
  limits: Limits,
  sample: Trials,
  share: Percent,
  // By the index of each escape that has a bus.
  escape_buses: Map<Size, ClockTime> = Map(),
}

pub fn Day.limits_for(self, way: Way) -> Limits {
  escape = plain.escape_in(@route, way) else return @limits
  Limits { ..@limits, last_bus: @escape_buses.get(escape) }
}

// A day's plain runs: every trial, along every way.
pub data Played { day: Day, walks: List<(Walk, List<List<Passage>>)> }

pub fn Played.new(day: Day) -> Played {
  walks = plain.walks(day.route).map(walk => {
    runs = List.filled_by(day.sample.count, trial => {
      plain.play(day.route.walkers, walk.legs, day.sample.seed, u32(trial))
    })

    (walk, runs)
  })

  Played { day, walks }
}

// The ways on that are down in time often enough, for a group that leaves the junction at this
// minute of the day, however it came there.
pub fn Played.safe_ways_anywhere(self, junction: Size, leaves: Int) -> List<Way> {
  var is_safe = Map<Way, Bool>()
  for (walk, runs) in @walks {
    at = walk.legs.find_where(leg => leg.from == junction) else continue
    limits = @day.limits_for(walk.way)
    on_time = runs.count(run => {
      limits.allow(leaves * 60 + run[run.size - 1].last_arrival() - run[at].left)
    })

    edit verdict = is_safe.get_or_insert(walk.ahead(@day.route, junction), true)
    verdict = verdict and on_time * 100 >= @day.share * runs.size
  }

  is_safe.keys().filter(way => is_safe.get(way) == true)
}

// Just those that end at the finish.
pub fn Played.safe_ways(self, junction: Size, leaves: Int) -> List<Way> {
  @safe_ways_anywhere(junction, leaves).filter(way => plain.escape_in(@day.route, way) is none)
}

// Every way on that has a time that day, with the latest first, and ties as the card breaks them.
pub fn Played.ranking(self, junction: Size) -> List<Departure> {
  minutes = List.filled_by(1440, minute => minute)
  timed = @safe_ways_anywhere(junction, 0).map(way => {
    too_late = minutes.partition_point(minute => @safe_ways_anywhere(junction, minute).has(way))
    Departure { way, time: too_late - 1 }
  })

  timed.sorted_by(option => {
    escape = plain.escape_in(@day.route, option.way)
    shortcuts = option.way.filter(taken => taken != escape)
    (-option.time, escape is not none, shortcuts.size, escape else 0, shortcuts.reversed())
  })
}

pub fn Played.escape_lines(self) -> List<Text> {
  var lines = List<Text>()
  for here in 0..@day.route.sections.size {
    var escapes = List<Size>(), has_shortcut = false
    for index, shortcut in @day.route.shortcuts {
      if shortcut.from != here { continue }
      if shortcut.escapes_to is none { has_shortcut = true } else { escapes.push(index) }
    }

    if escapes.is_empty() and not has_shortcut { continue }
    ranking = @ranking(here)
    entries = List.filled_by(escapes.size, at => {
      @day.escape_entry(escapes[at], escapes[at + 1..], ranking)
    })

    are_useless = entries.all(entry => entry.contains("gains no time") or entry.contains("too far"))
    if are_useless and @day.head_for_entry(escapes, ranking) is some(entry) {
      lines.push("J{here}: {entry}")
    }

    for entry in entries { lines.push("J{here}: {entry}") }
  }

  lines
}

fn Day.escape_entry(self, index: Size, below: [Size], ranking: [Departure]) -> Text {
  own = ranking.first_where(option => option.way == [index])
    else return "S{index} is too far to be down in time."
  other = ranking.first_where(option => {
    option.way != [index] and not option.way.any(taken => below.has(taken))
  })

  advice = match other {
    none => "always escape by S{index}."
    some(rival) if rival.time < own.time => {
      until = if rival.way.is_empty() {
        ""
      } else {
        " Until then, {@describe_way(rival.way)} will do."
      }

      "after {clock.format(rival.time)} escape by S{index}.{until}"
    }
    some(rival) if rival.way.is_empty() => "S{index} gains no time on the whole route."
    some(rival) => "S{index} gains no time on {@describe_way(rival.way)}."
  }

  last_bus = @escape_buses.get(index)
  due = clock.format(@limits_for([index]).last_minute())
  bus = if last_bus is some(time) { "last bus {clock.format(time)}" } else { "no bus" }
  "{advice} Last chance {clock.format(own.time)}, to V{index}. Be there by {due} ({bus})."
}

// A tie ranks the finish first, so an escape that's ranked first is later than every way there.
fn Day.head_for_entry(self, own_escapes: [Size], ranking: [Departure]) -> Text? {
  best = try ranking.first_where(option => not option.way.any(taken => own_escapes.has(taken)))
  escape = try plain.escape_in(@route, best.way)
  to_finish = ranking.first_where(option => plain.escape_in(@route, option.way) is none)
  when = if to_finish is some(rival) { "after {clock.format(rival.time)}" } else { "always" }
  "{when} head for V{escape}. Last chance {clock.format(best.time)}, by {@describe_way(best.way)}."
}

fn Day.describe_way(self, way: Way) -> Text {
  way.map(taken => "S{taken} at J{@route.shortcuts[taken].from}").join(" and ")
}
