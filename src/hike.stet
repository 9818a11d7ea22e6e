// Who walks, and where. There are no clock times here, so the trials can't depend on the deadline.
import ./clock { Minutes }

pub data Terrain { km: F32, meters_up: F32 = 0.0, meters_down: F32 = 0.0 }

pub data Walker {
  km_per_hour: F32,
  meters_up_per_hour: F32,
  meters_down_per_hour: F32,
  // How much longer they take, in percent, once they've climbed 1,000 m without a stop.
  tiring: F32,
}

pub data Junction { name: Text, rest: Minutes = 0 }

// The planned route runs through every junction, and section `i` leaves junction `i`.
pub data Hike { walkers: List<Walker>, junctions: List<Junction>, sections: List<Terrain> }
  where walkers.size > 0, sections.size > 0, junctions.size == sections.size + 1
