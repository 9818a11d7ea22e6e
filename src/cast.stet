// Who walks in each lane, and with what luck. A walker who's never last changes nothing for the
// others, so a lane only needs the few who might be, and they differ from lane to lane.
import ./course { Course, Lane, LuckRow, Row, Trail, lane_count, store, table_size }
import ./interval
import ./luck { Odds }
import ./model

// A walker who might be last on a trail that leaves before the junction `until`.
pub data Role { who: u32, until: u32 }

// Those who are needed longest come first.
pub spec fn are_in_order(roles: [Role]) -> Bool {
  every later in 0..roles.size {
    every earlier in 0..later { roles[earlier].until >= roles[later].until }
  }
}

// Each walker has a role for as long as they might be last.
pub spec fn miss_nobody(roles: [Role], trails: Course, key: u32) -> Bool {
  every who in 0..trails.walker_count {
    model.can_drop(trails, key, who, 0) or any role in roles {
      role.who == who and model.can_drop(trails, key, who, role.until)
    }
  }
}

// One walker in each lane. A lane with no more roles has the first walker, who does no harm.
pub data Seat {
  who: [u32; lane_count] = [0; lane_count],
  until: u32 = 0,
  slowing: Row = [0.0; lane_count],
  day_factor: Row = [0.0; lane_count],
}

// One seat on one trail.
pub data Stride { usual_seconds: Row, drawn: LuckRow }

// Can be filled again and again, without allocating.
pub type Cast {
  keys: [u32; lane_count] = [0; lane_count],
  pub readonly seats: List<Seat> = [],
  // The trails that have been drawn, one after another. Each has the seats that are needed there.
  drawn: List<Stride> = [],
  // Where each trail's are.
  places: List<Place>,
}
  // Those who are needed longest come first.
  claim every later in 0..@seats.size {
    every earlier in 0..later { @seats[earlier].until >= @seats[later].until }
  }

// Each walker has a seat in this lane for as long as they might be last.
pub spec fn Cast.misses_nobody(self, trails: Course, lane: Lane) -> Bool {
  every who in 0..trails.walker_count {
    model.can_drop(trails, @keys[lane], who, 0) or any seat in @seats {
      seat.who[lane] == who and model.can_drop(trails, @keys[lane], who, seat.until)
    }
  }
}

type Place { start: Size = 0, end: Size = 0 }

pub fn Cast.new(trails: Course) -> Cast {
  Cast { places: List.filled(trails.sections.size + trails.shortcuts.size, Place {}) }
}

pub fn Cast.clear(edit self) {
  @seats.clear()
  @drawn.clear()
  @places.fill(Place {})
}

// There's one for each of the first seats. The others aren't needed on this trail.
pub inline fn Cast.strides(self, trail: Trail) -> [Stride] {
  require @has_drawn(trail)
  claim every at, seat in @seats { at < result.size or seat.until <= trail.from }

  @drawn[@places[trail.id].start..@places[trail.id].end]
}

pub inline fn Cast.has_drawn(self, trail: Trail) -> Bool {
  count = @places[trail.id].end - @places[trail.id].start
  count >= @seats.size or count >= 0 and @seats[count].until <= trail.from
}

// Whoever might be last on a trail is among those who walk it.
pub proof fn only_the_never_last_are_dropped(
  walkers: Cast,
  trails: Course,
  lane: Lane,
  index: Size,
  who: Size,
) {
  require trails.sections.size < interval.max_stops, walkers.misses_nobody(trails, lane)
  require index < trails.sections.size + trails.shortcuts.size, who < trails.walker_count

  spec trail = (trails.sections + trails.shortcuts)[index]
  claim model.is_never_last(trails, walkers.keys[lane], who, trail)
    or any seat in walkers.seats { seat.who[lane] == who and seat.until > trail.from }
}

pub inline fn Cast.assign(edit self, lane: Lane, key: u32, roles: [Role]) {
  proved require are_in_order(roles)
  claim every trails: Course {
    if miss_nobody(roles, trails, key) { @misses_nobody(trails, lane) }
  }

  claim every trails: Course {
    every other in 0..lane_count {
      if other != lane and (old self).misses_nobody(trails, other) { @misses_nobody(trails, other) }
    }
  }

  @keys[lane] = key
  @seats.grow_to(roles.size, Seat {})
  spec before = @seats
  for at, role in roles {
    invariant every done in 0..at { @seats[done].adds(roles[done], lane, before[done]) }

    @seats[at].who[lane] = role.who
    @seats[at].until = max(@seats[at].until, role.until)
  }
}

spec fn Seat.adds(self, role: Role, lane: Lane, before: Seat) -> Bool {
  @until == max(before.until, role.until) and every k in 0..lane_count {
    @who[k] == if k == lane { role.who } else { before.who[k] }
  }
}

pub spec fn Cast.has_same_roles(self, other: Cast) -> Bool {
  @keys == other.keys and @seats.size == other.seats.size and every at, seat in other.seats {
    @seats[at].who == seat.who and @seats[at].until == seat.until
  }
}

// Call this once the lanes have been assigned.
pub simd fn Cast.draw_day(edit self, trails: Course) {
  claim @has_same_roles(old self)

  paces = trails.sections[0].paces
  var conditions = [F32(0); lane_count]
  for k in 0..lane_count { conditions[k] = luck.conditions(@keys[k]) }
  for edit seat in @seats {
    var slowing = [F32(0); lane_count], day_factor = [F32(0); lane_count]
    for k in 0..lane_count { slowing[k] = paces[seat.who[k]].slowing }
    for k in 0..lane_count {
      day_factor[k] = conditions[k] * luck.form(@keys[k], seat.who[k])
    }

    seat.slowing = slowing
    seat.day_factor = day_factor
  }
}

// Every way that takes the trail shares its luck, so only the first call does anything.
pub inline fn Cast.draw(edit self, trail: Trail) {
  claim if (old @places)[trail.id].end == 0 { @has_drawn(trail) }

  if @places[trail.id].end > 0 { return }
  start = @drawn.size
  @drawn.grow_by(@seats.partition_point(seat => seat.until > trail.from), no_stride)
  @places[trail.id] = Place { start, end: @drawn.size }
  draw_strides(@seats, @keys, trail, edit @drawn[start..])
}

simd fn draw_strides(seats: [Seat], keys: [u32; lane_count], trail: Trail, edit strides: [Stride]) {
  for at, edit stride in strides {
    who = seats[at].who
    var usual = [F32(0); lane_count], salt = [u32(0); lane_count]
    var chance = [F32(0); lane_count], scale = [F32(0); lane_count]
    for number, columns in trail.tables {
      wanted = u32(number)
      for k in 0..lane_count {
        (is_here, row) = (who[k] / table_size == wanted, who[k] % table_size)
        usual[k] = if is_here { columns.usual_seconds[row] } else { usual[k] }
        salt[k] = if is_here { columns.folded_salt[row] } else { salt[k] }
        chance[k] = if is_here { columns.chance[row] } else { chance[k] }
        scale[k] = if is_here { columns.seconds_per_chance[row] } else { scale[k] }
      }
    }

    var drawn = LuckRow {}
    for k in 0..lane_count {
      odds = Odds { folded_salt: salt[k], chance: chance[k], seconds_per_chance: scale[k] }
      drawn.set(k, odds.draw(luck.fold(keys[k])))
    }

    store(edit stride.usual_seconds, usual)
    store(edit stride.drawn.factor, drawn.factor)
    store(edit stride.drawn.holdup, drawn.holdup)
  }
}

const no_stride = Stride { usual_seconds: [0.0; lane_count], drawn: LuckRow {} }
