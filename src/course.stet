// A hike as the lanes need it. All that's the same in every outing is worked out once, here.
import ./clock { minutes_in_day }
import ./hike { Hike, Terrain, longest_usual_seconds }
import ./luck { Luck, Odds }

pub const lane_count = 32
pub type Lane = Int where 0 <= it < lane_count
pub type Row = [F32; lane_count]

pub spec fn is_within(row: Row, limits: Row) -> Bool {
  every k in 0..lane_count { row[k] <= limits[k] }
}

// Whole seconds that are added up over a route, which may be too many for an F32.
pub type WideRow = [F64; lane_count]

// A stop of this many seconds takes away half of a walker's tiredness.
pub const half_recovery: F32 = 20.0 * 60.0

// As with Minutes, the largest stands for "a day or more".
pub const longest_leg = F32(minutes_in_day * 60)

pub spec fn are_leg_times(seconds: Row) -> Bool {
  every k in 0..lane_count { 0.0 <= seconds[k] <= longest_leg }
}

// One walker's luck on one trail, in every lane.
pub data LuckRow { factor: Row = [0.0; lane_count], holdup: Row = [0.0; lane_count] }

pub inline fn LuckRow.lane(self, k: Size) -> Luck {
  Luck { factor: @factor[k], holdup: @holdup[k] }
}

pub inline fn LuckRow.set(edit self, k: Size, drawn: Luck) {
  @factor[k] = drawn.factor
  @holdup[k] = drawn.holdup
}

// One walker on one trail.
pub data Pace {
  usual_seconds: F32,
  odds: Odds,
  // The share by which each meter of tiredness slows them.
  slowing: F32,
  // Apart from luck and rounding, they take `fresh_seconds + seconds_per_meter * tiredness`.
  fresh_seconds: F32,
  seconds_per_meter: F32,
}

pub const highest_climb: F32 = 9000.0

// What the proof of the survey's bounds relies on. A plan's ranges keep well within it.
pub fn Pace.suits(self, climb: F32) -> Bool {
  0.0 <= climb <= highest_climb
    and 0.0 <= @usual_seconds <= longest_usual_seconds
    and 0.0 <= @slowing <= 0.01
    and @odds.keeps_holdups_short()
    and @fresh_seconds == @usual_seconds * (1.0 + @slowing * climb / 2.0)
    and @seconds_per_meter == @usual_seconds * @slowing
}

// The paces of 32 walkers, in a form that each lane can pick its own from by a shuffle. That's
// several times as fast as a gather.
pub const table_size = 32

pub data PaceTable {
  usual_seconds: [F32; table_size] = [0.0; table_size],
  folded_salt: [u32; table_size] = [0; table_size],
  chance: [F32; table_size] = [0.0; table_size],
  seconds_per_chance: [F32; table_size] = [0.0; table_size],
}

fn PaceTable.new(paces: [Pace]) -> PaceTable {
  var columns = PaceTable {}
  for at, pace in paces {
    columns.usual_seconds[at] = pace.usual_seconds
    columns.folded_salt[at] = pace.odds.folded_salt
    columns.chance[at] = pace.odds.chance
    columns.seconds_per_chance[at] = pace.odds.seconds_per_chance
  }

  columns
}

pub type RestSeconds = F32 where 0.0 <= it <= longest_leg

// A section or a shortcut.
pub data Trail {
  id: Size,  // Tells this trail's luck from that of the hike's other trails.
  from: Size,
  to: Size,
  climb: F32,
  // The planned rests at either end, in seconds.
  rest_before: RestSeconds,
  rest_after: RestSeconds,
  paces: List<Pace>,
  tables: List<PaceTable>,
} where every pace in paces { pace.suits(climb) }

pub data Course { walker_count: Size, sections: List<Trail>, shortcuts: List<Trail> }
  where every at, section in sections {
    section.from == at and section.to == at + 1 and section.paces.size == walker_count
  },
    every shortcut in shortcuts {
      shortcut.from < shortcut.to <= sections.size
        and shortcut.paces.size == walker_count
        and shortcut.rest_after == (sections.get(shortcut.to)?.rest_before else 0.0)
    },
    every i in 1..shortcuts.size { shortcuts[i - 1].from <= shortcuts[i].from }

pub spec fn Course.rest_at(self, junction: Int) -> RestSeconds {
  if 0 <= junction < @sections.size { @sections[junction].rest_before } else { 0.0 }
}

pub fn Course.new(route: Hike) -> Course {
  // The model walks this course too, so it has to have the plan's walkers, rests and shortcuts.
  claim result.walker_count == route.walkers.size
  claim result.sections.size == route.sections.size and every at, section in result.sections {
    section.rest_before == F32(route.junctions[at].rest * 60)
  }

  claim result.shortcuts.size == route.shortcuts.size and every at, shortcut in result.shortcuts {
    shortcut.from == route.shortcuts[at].from
      and shortcut.to == route.shortcuts[at].to
      and shortcut.rest_before == result.rest_at(shortcut.from)
  }

  section_count = route.sections.size

  // allow(slow-guard): a course is built once.
  Course {
    walker_count: route.walkers.size,
    sections: List.filled_by(section_count, at => Trail(route, at, at, at + 1, route.sections[at])),
    shortcuts: List.filled_by(route.shortcuts.size, index => {
      shortcut = route.shortcuts[index]
      Trail(route, section_count + index, shortcut.from, shortcut.to, shortcut.terrain)
    }),
  }
}

fn Trail.new(route: Hike, id: Size, from: Size, to: Size, terrain: Terrain) -> Trail {
  paces = List.filled_by(route.walkers.size, who => {
    usual_seconds = route.walkers[who].usual_seconds(terrain)
    slowing = route.walkers[who].tiring / (100.0 * 1000.0)
    Pace {
      usual_seconds,
      odds: Odds(id, who, usual_seconds),
      slowing,
      fresh_seconds: usual_seconds * (1.0 + slowing * terrain.meters_up / 2.0),
      seconds_per_meter: usual_seconds * slowing,
    }
  })

  // allow(slow-guard): each trail is built once.
  Trail {
    id,
    from,
    to,
    climb: terrain.meters_up,
    rest_before: F32(route.junctions[from].rest * 60),
    rest_after: if to < route.sections.size { F32(route.junctions[to].rest * 60) } else { 0.0 },
    tables: paces.chunks(table_size).map(part => PaceTable(part)),
    paces,
  }
}

// Tiredness is the meters of climbing that a walker hasn't recovered from. Those who come in early
// recover while they wait, as well as during the rest. `ready` is `ready_after` for their last leg.
pub inline fn recovered(tiredness: F32, seconds: F32, ready: F32) -> F32 {
  tiredness * (half_recovery / (ready - seconds))
}

// The part of a recovery that the whole group shares. These are whole numbers, so they add exactly.
pub inline fn ready_after(slowest: F32, rest: F32) -> F32 { slowest + (rest + half_recovery) }

// One walker's whole seconds for a leg. Tiredness grows evenly along it, so its average is what it
// is halfway.
pub inline fn leg_seconds(
  usual_seconds: F32,
  slowing: F32,
  tiredness_halfway: F32,
  day_factor: F32,
  drawn: Luck,
) -> F32 {
  claim result <= longest_leg

  walking = usual_seconds * (1.0 + slowing * tiredness_halfway) * day_factor * drawn.factor
  smaller((walking + drawn.holdup).ceil(), longest_leg)
}

pub spec fn Pace.seconds(self, tiredness: F32, climb: F32, day_factor: F32, drawn: Luck) -> F32 {
  leg_seconds(@usual_seconds, @slowing, tiredness + climb / 2.0, day_factor, drawn)
}

// Each of these is one instruction, whereas `min` and `max` take more to deal with NaN and -0.
pub inline fn smaller(one: F32, other: F32) -> F32 {
  if one < other { one } else { other }
}

pub inline fn larger(one: F32, other: F32) -> F32 {
  if one > other { one } else { other }
}

// Assigning a whole row would copy it by way of the stack.
pub inline fn store<T: Plain>(edit to: [T; lane_count], from: [T; lane_count]) {
  for k in 0..lane_count { to[k] = from[k] }
}
