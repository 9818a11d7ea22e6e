// Who walks in each lane, and with what luck. A walker who's never last changes nothing for the
// others, so a lane only needs the few who might be, and they differ from lane to lane.
import ./course { Course, LuckRow, Row, Trail, lane_count, store, table_size }
import ./luck { Odds }

// A walker who might be last on a trail that leaves before the junction `until`.
pub data Role { who: u32, until: u32 }

// One walker in each lane. A lane with no more roles has the first walker, who does no harm.
pub data Seat {
  who: [u32; lane_count] = [0; lane_count],
  until: u32 = 0,
  slowing: Row = [0.0; lane_count],
  day_factor: Row = [0.0; lane_count],
}

// One seat on one trail.
pub data Stride { usual_seconds: Row, drawn: LuckRow }

// Can be filled again and again, without allocating.
pub type Cast {
  keys: [u32; lane_count] = [0; lane_count],
  // Those who are needed longest come first.
  pub readonly seats: List<Seat> = [],
  // The trails that have been drawn, one after another. Each has the seats that are needed there.
  drawn: List<Stride> = [],
  // Where each trail's are.
  places: List<Place>,
}

type Place { start: Size = 0, end: Size = 0 }

pub fn Cast.new(trails: Course) -> Cast {
  Cast { places: List.filled(trails.sections.size + trails.shortcuts.size, Place {}) }
}

pub fn Cast.clear(edit self) {
  @seats.clear()
  @drawn.clear()
  @places.fill(Place {})
}

pub inline fn Cast.strides(self, trail: Trail) -> [Stride] {
  @drawn[@places[trail.id].start..@places[trail.id].end]
}

// Those who are needed longest have to come first.
pub inline fn Cast.assign(edit self, lane: Size, key: u32, roles: [Role]) {
  @keys[lane] = key
  @seats.grow_to(roles.size, Seat {})
  for at, role in roles {
    @seats[at].who[lane] = role.who
    @seats[at].until = max(@seats[at].until, role.until)
  }
}

// Call this once the lanes have been assigned.
pub simd fn Cast.draw_day(edit self, trails: Course) {
  paces = trails.sections[0].paces
  var conditions = [F32(0); lane_count]
  for k in 0..lane_count { conditions[k] = luck.conditions(@keys[k]) }
  for edit seat in @seats {
    var slowing = [F32(0); lane_count], day_factor = [F32(0); lane_count]
    for k in 0..lane_count { slowing[k] = paces[seat.who[k]].slowing }
    for k in 0..lane_count {
      day_factor[k] = conditions[k] * luck.form(@keys[k], seat.who[k])
    }

    seat.slowing = slowing
    seat.day_factor = day_factor
  }
}

// Every way that takes the trail shares its luck, so only the first call does anything.
pub inline fn Cast.draw(edit self, trail: Trail) {
  if @places[trail.id].end > 0 { return }
  start = @drawn.size
  @drawn.grow_by(@seats.partition_point(seat => seat.until > trail.from), no_stride)
  @places[trail.id] = Place { start, end: @drawn.size }
  draw_strides(@seats, @keys, trail, edit @drawn[start..])
}

simd fn draw_strides(seats: [Seat], keys: [u32; lane_count], trail: Trail, edit strides: [Stride]) {
  for at, edit stride in strides {
    who = seats[at].who
    var usual = [F32(0); lane_count], salt = [u32(0); lane_count]
    var chance = [F32(0); lane_count], scale = [F32(0); lane_count]
    for number, columns in trail.tables {
      wanted = u32(number)
      for k in 0..lane_count {
        (is_here, row) = (who[k] / table_size == wanted, who[k] % table_size)
        usual[k] = if is_here { columns.usual_seconds[row] } else { usual[k] }
        salt[k] = if is_here { columns.folded_salt[row] } else { salt[k] }
        chance[k] = if is_here { columns.chance[row] } else { chance[k] }
        scale[k] = if is_here { columns.seconds_per_chance[row] } else { scale[k] }
      }
    }

    var drawn = LuckRow {}
    for k in 0..lane_count {
      odds = Odds { folded_salt: salt[k], chance: chance[k], seconds_per_chance: scale[k] }
      drawn.set(k, odds.draw(luck.fold(keys[k])))
    }

    store(edit stride.usual_seconds, usual)
    store(edit stride.drawn.factor, drawn.factor)
    store(edit stride.drawn.holdup, drawn.holdup)
  }
}

const no_stride = Stride { usual_seconds: [0.0; lane_count], drawn: LuckRow {} }
