// Who walks, and where. There are no clock times here, so the trials can't depend on the deadline.
import ./clock { Minutes }

pub data Terrain { km: F32, meters_up: F32 = 0.0, meters_down: F32 = 0.0 }

pub data Walker {
  km_per_hour: F32,
  meters_up_per_hour: F32,
  meters_down_per_hour: F32,
  // How much longer they take, in percent, once they've climbed 1,000 m without a stop.
  tiring: F32,
}

pub data Junction { name: Text, rest: Minutes = 0 }

// A trail that leaves the planned route. A plain shortcut rejoins it at the junction `to`. An
// escape never rejoins, but is played as if it led to the finish, so that's its `to`.
pub data Shortcut {
  name: Text,
  from: Size,
  to: Size,
  terrain: Terrain,
  // Where an escape really ends. It's none for a plain shortcut.
  escapes_to: Text? = none,
} where from < to

pub fn Shortcut.is_escape(self) -> Bool { @escapes_to is not none }

// The planned route runs through every junction, and section `i` leaves junction `i`.
pub data Hike {
  walkers: List<Walker>,
  junctions: List<Junction>,
  sections: List<Terrain>,
  shortcuts: List<Shortcut>,
}
  where walkers.size > 0,
    sections.size > 0,
    junctions.size == sections.size + 1,
    every shortcut in shortcuts { shortcut.to < junctions.size },
    every shortcut in shortcuts { shortcut.to == sections.size or not shortcut.is_escape() },
    every i in 1..shortcuts.size { shortcuts[i - 1].from <= shortcuts[i].from }

// A way down takes these shortcuts, by index and in order, and otherwise keeps to the planned
// route. Only the last can be an escape.
pub type Way = List<Size>

// An escape goes by its index among the shortcuts.
pub type Ending = finish | escape(Size)

pub fn Hike.ending(self, way: Way) -> Ending {
  claim if result is :escape(taken) { way.has(taken) }
  claim if @is_way(way) {
    every taken in way { @shortcuts[taken].is_escape() == (result == :escape(taken)) }
  }

  if way.last() is some(taken) and @shortcuts[taken].is_escape() { :escape(taken) } else { :finish }
}

// Each shortcut that can be combined with the others doubles the ways. A real hike has a few dozen
// at most, but a short plan could have more than fit in memory.
pub const max_ways = 10_000
pub data TooManyWays {}

// Each shortcut is back on the route by the time that the later ones leave it.
pub spec fn Hike.is_way(self, way: [Size]) -> Bool {
  (every taken in way { taken < @shortcuts.size }) and every later in 0..way.size {
    every earlier in 0..later { @shortcuts[way[earlier]].to <= @shortcuts[way[later]].from }
  }
}

pub spec fn Hike.leads_to(self, way: [Size], junction: Int) -> Bool {
  @is_way(way) and every taken in way { @shortcuts[taken].to <= junction }
}

pub spec fn Hike.leads_from(self, way: Way, junction: Int) -> Bool {
  @is_way(way) and (way.is_empty() or @shortcuts[way[0]].from >= junction)
}

// These are all the ways that use only the first `count` shortcuts, with the planned route first.
pub spec fn Hike.are_ways(self, ways: [Way], count: Int) -> Bool {
  ways.size > 0 and ways[0].is_empty() and (every way in ways { @is_way(way) }) and every way: Way {
    if @is_way(way) and (every taken in way { taken < count }) { ways.has(way) }
  }
}

// Lists every way from the start, beginning with the planned route.
pub fn Hike.ways(self) -> List<Way> {
  claim if succeeds { @are_ways(result, @shortcuts.size) }
  claim if @shortcuts.size <= 13 { succeeds }

  var ways: List<Way> = [[]]
  for index, shortcut in @shortcuts {
    invariant @are_ways(ways, index)
    invariant index > 13 or ways.size <= 1 << index

    spec before = ways
    passing = ways.filter(way => way.all(taken => @shortcuts[taken].to <= shortcut.from))
    for at, way in passing {
      invariant ways.size == before.size + at and ways[..before.size] == before
      invariant every done in 0..at { ways[before.size + done] == passing[done] + [index] }
      invariant every listed in ways { @is_way(listed) }

      ways.push(way + [index])
    }

    prove every way: Way {
      if @is_way(way) and (every taken in way { taken <= index }) { ways.has(way) }
    } by {
      if way.has(index) {
        spec start: Way = copy way[..way.size - 1]
        prove way == start + [index] and @is_way(start) and before.has(start)
        prove passing.has(start)
      }
    }

    if ways.size > max_ways { fail TooManyWays {} }
  }

  ways
}

// The junction from which a way keeps to the planned route.
pub fn Hike.rejoins_at(self, way: Way) -> Size {
  claim if @is_way(way) {
    every junction: Size { @leads_to(way, junction) == (result <= junction) }
  }

  if way.last() is some(taken) { @shortcuts[taken].to } else { 0 }
}

// This is more than the slowest walker that a plan allows takes for the hardest trail.
pub const longest_usual_seconds: F32 = 1e8

// How long a rested walker usually takes. This is the rule for alpine signposts, DIN 33466: the
// longer of the times for the distance and for the height, plus half of the shorter.
pub fn Walker.usual_seconds(self, terrain: Terrain) -> F32 {
  level = terrain.km / @km_per_hour
  vertical = terrain.meters_up / @meters_up_per_hour + terrain.meters_down / @meters_down_per_hour
  (max(level, vertical) + min(level, vertical) / 2.0) * 3600.0
}
