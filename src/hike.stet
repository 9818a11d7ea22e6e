// Who walks, and where. There are no clock times here, so the trials can't depend on the deadline.
import ./clock { Minutes }

pub data Terrain { km: F32, meters_up: F32 = 0.0, meters_down: F32 = 0.0 }

pub data Walker {
  km_per_hour: F32,
  meters_up_per_hour: F32,
  meters_down_per_hour: F32,
  // How much longer they take, in percent, once they've climbed 1,000 m without a stop.
  tiring: F32,
}

pub data Junction { name: Text, rest: Minutes = 0 }

// The planned route runs through every junction, and section `i` leaves junction `i`.
pub data Hike { walkers: List<Walker>, junctions: List<Junction>, sections: List<Terrain> }
  where walkers.size > 0, sections.size > 0, junctions.size == sections.size + 1

// A stretch that's walked without regrouping, and the rest that comes before it.
pub data Leg {
  id: Size,  // Tells this leg's luck from that of the hike's other legs.
  from: Size,
  rest: Minutes,
  terrain: Terrain,
}

pub fn Hike.legs(self) -> List<Leg> {
  List.filled_by(@sections.size, from => {
    Leg { id: from, from, rest: @junctions[from].rest, terrain: @sections[from] }
  })
}

// How long a rested walker usually takes. This is the rule for alpine signposts, DIN 33466: the
// longer of the times for the distance and for the height, plus half of the shorter.
pub fn Walker.usual_seconds(self, terrain: Terrain) -> F32 {
  level = terrain.km / @km_per_hour
  vertical = terrain.meters_up / @meters_up_per_hour + terrain.meters_down / @meters_down_per_hour
  (max(level, vertical) + min(level, vertical) / 2.0) * 3600.0
}
