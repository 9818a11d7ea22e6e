// Generates hikes for tests. Most are ordinary, and some have the extremes that a plan allows.
import sim
import ./hike { Hike, Junction, Shortcut, Terrain, Walker }
import ./plan
import /test/models/plans { Shape }

pub const steady = Walker {
  km_per_hour: 4.0,
  meters_up_per_hour: 300.0,
  meters_down_per_hour: 500.0,
  tiring: 20.0,
}

fn usually(usual: Int, extremes: [F32]) -> F32 {
  if Sim.below(40) == 39 { sim.one_of(extremes) } else { F32(usual) }
}

fn any_walker() -> Walker {
  Walker {
    km_per_hour: usually(3 + Sim.below(3), [0.1, 30.0]),
    meters_up_per_hour: usually(200 + Sim.below(300), [1.0, 5000.0]),
    meters_down_per_hour: usually(300 + Sim.below(400), [1.0, 5000.0]),
    tiring: usually(Sim.below(60), [0.0, 500.0]),
  }
}

fn any_terrain() -> Terrain {
  Terrain {
    km: usually(Sim.below(30), [0.0, 1e-43, 1e-36, 2000.0]) / 10.0,
    meters_up: usually(Sim.below(4) * 110, [9000.0]),
    meters_down: usually(Sim.below(3) * 90, [9000.0]),
  }
}

fn any_shortcut(section_count: Int) -> Shortcut {
  from = Sim.below(section_count)
  to = from + 1 + Sim.below(section_count - from)
  Shortcut { name: "", from, to, terrain: any_terrain() }
}

// `size` is a test's generated parameter, without which the test would run only once.
pub fn any_hike(size: u8) -> Hike {
  section_count = 1 + Int(size) % 6
  var shortcuts = List.filled_by(Sim.below(5), _ => any_shortcut(section_count))
  shortcuts.sort_by(shortcut => shortcut.from)
  for index, edit shortcut in shortcuts { shortcut.name = "S{index}" }

  Hike {
    walkers: List.filled_by(1 + Sim.below(4), _ => any_walker()),
    junctions: List.filled_by(section_count + 1, at => {
      Junction {
        name: "J{at}",
        rest: if at < section_count { sim.one_of([0, 0, 5, 40]) } else { 0 },
      }
    }),
    sections: List.filled_by(section_count, _ => any_terrain()),
    shortcuts,
  }
}

// Adds up to four escapes, among the shortcuts. Escape S2 leads to V2, and so on.
pub fn with_any_escapes(route: Hike) -> Hike {
  finish = route.sections.size
  var shortcuts = copy route.shortcuts
  for _ in 0..Sim.below(5) {
    escape = Shortcut { ..any_shortcut(finish), to: finish, escapes_to: "" }
    shortcuts.insert(Sim.below(shortcuts.size + 1), escape)
  }

  shortcuts.sort_by(shortcut => shortcut.from)
  for index, edit shortcut in shortcuts {
    shortcut.name = "S{index}"
    if shortcut.is_escape() { shortcut.escapes_to = "V{index}" }
  }

  Hike { ..route, shortcuts }
}

// A crowd, a long route or a maze. One that was all three would be too slow to play plainly.
pub fn any_large_hike(seed: u32) -> Hike {
  shape = sim.one_of([
    Shape { walkers: 5 + Sim.below(70), sections: 2 + Sim.below(4), shortcuts: 3 },
    Shape { walkers: 6, sections: 7 + Sim.below(40), shortcuts: 2 },
    Shape { walkers: 5, sections: 3 + Sim.below(5), shortcuts: 5 + Sim.below(5) },
  ])

  plan.parse(plans.write(shape, seed)).hike
}
