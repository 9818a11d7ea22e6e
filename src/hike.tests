import sim
import /test/models/plain
import ./samples { any_hike, any_large_hike, steady }

test "a rested walker keeps to the signposts" {
  expect steady.usual_seconds(Terrain { km: 8.0 }) == 2.0 * 3600.0
  expect steady.usual_seconds(Terrain { km: 8.0, meters_up: 900.0 }) == 4.0 * 3600.0
  expect steady.usual_seconds(Terrain { km: 8.0, meters_down: 500.0 }) == 2.5 * 3600.0
}

// Each junction's rest is its index, so a leg shows where its rest came from.
fn hike_with(section_count: Size, shortcuts: [(Size, Size)]) -> Hike {
  Hike {
    walkers: [steady],
    junctions: List.filled_by(section_count + 1, at => Junction { name: "J{at}", rest: at }),
    sections: List.filled(section_count, Terrain { km: 2.0 }),
    shortcuts: shortcuts.map(((from, to)) => Shortcut {
      name: "Lane",
      from,
      to,
      terrain: Terrain { km: 1.0 },
    }),
  }
}

test "shortcuts combine unless one skips the other's junction" {
  expect hike_with(4, [(0, 2), (1, 4), (2, 3), (2, 4)]).ways()
    == [[], [0], [1], [2], [0, 2], [3], [0, 3]]
}

test "the ways are those found by trying every trail at every junction" (size: u8, seed: u32) {
  route = sim.one_of([any_hike(size), any_large_hike(seed)])
  expect route.ways().sorted() == plain.walks(route).map(walk => walk.way).sorted()
}

test "a way skips the junctions and rests that its shortcuts pass by" {
  walks = plain.walks(hike_with(5, [(1, 3), (1, 5), (4, 5)]))
  expect walks.map(walk => walk.way) == [[], [2], [0], [0, 2], [1]]

  legs = walks[3].legs
  expect legs.map(leg => leg.from) == [0, 1, 3, 4]
  expect legs.map(leg => leg.rest) == [0, 1, 3, 4]
  expect legs.map(leg => leg.terrain.km) == [2.0, 1.0, 2.0, 1.0]
  expect legs.map(leg => leg.id) == [0, 5, 3, 7]
}

test "a hike may have 10,000 ways, and no more" {
  nine_at_each = List.filled_by(36, at => (Size(at / 9), Size(at / 9 + 1)))
  expect hike_with(4, nine_at_each).ways().size == 10_000
  expect hike_with(4, [(Size(0), Size(4))] + nine_at_each).ways() fails TooManyWays {}
}

test "a hike with too many ways is refused before they fill memory" {
  expect hike_with(60, List.filled_by(60, at => (Size(at), Size(at + 1))))
    .ways() fails TooManyWays {}
}
