// Writes plans that are too large for src/samples.tests. They depend only on a seed, so that a
// script can use them too.
import random { Rng }

pub data Shape { walkers: Int, sections: Int, shortcuts: Int, escapes: Int = 0 }

// `spread` is how far apart the paces are, in hundredths of a km/h. In a close field the slowest
// walker keeps changing, and in a wide one most are never last. One number in `odds_of_extreme` is
// at an end of its range.
type Writer { rng: Rng, spread: Int, odds_of_extreme: Int }

pub fn write(shape: Shape, seed: u32) -> Text {
  var rng = random.new(seed)
  var writer = Writer {
    spread: [1, 30, 200][rng.below(3)],
    odds_of_extreme: [150, 1_000_000, 1_000_000][rng.below(3)],
    rng,
  }

  var text = "bus 19:30\ndark 20:00\nspare 10 min\n"
  for who in 0..shape.walkers { text += "walker W{who}, {writer.pace()}\n" }
  text + writer.route(shape)
}

fn Writer.usually(edit self, usual: F64, low: F64, high: F64) -> F64 {
  if @rng.below(@odds_of_extreme) > 0 { usual } else if @rng.chance(0.5) { low } else { high }
}

fn Writer.pace(edit self) -> Text {
  km_per_hour = @usually(F64(350 + @rng.below(@spread)) / 100.0, 0.1, 30.0)
  meters_up_per_hour = @usually(F64(280 + @rng.below(@spread)), 1.0, 5000.0)
  tiring = @usually(F64(@rng.below(90)), 0.0, 500.0)
  "{km_per_hour} km/h, up {meters_up_per_hour} m/h, tires {tiring}%"
}

// A route has about the same length however many sections it has, so most fit in a day.
fn Writer.route(edit self, shape: Shape) -> Text {
  forks = List.filled_by(shape.escapes + shape.shortcuts, _ => @rng.below(shape.sections))
  part = 1.0 / F64(shape.sections)
  var text = "start J0, 7:00\n"
  for here in 0..shape.sections {
    if @rng.chance(3.0 * part) { text += "rest {1 + @rng.below(40)} min\n" }
    for index, from in forks {
      if from != here { continue }
      if index < shape.escapes {
        text += "escape S{index}, to V{index}, {@terrain(0.3)}, {@bus()}\n"
        continue
      }

      span = 1 + @rng.below(min(shape.sections - here, [3, 99][@rng.below(2)]))
      text += "shortcut S{index}, to J{here + span}, {@terrain(part * F64(span))}\n"
    }

    text += "section J{here + 1}, {@terrain(part)}\n"
  }

  text
}

fn Writer.bus(edit self) -> Text {
  if @rng.chance(0.25) { return "no bus" }
  "bus {15 + @rng.below(7)}:{@rng.below(60).zero_pad(2)}"
}

fn Writer.terrain(edit self, part_of_route: F64) -> Text {
  km = @usually(@rng.float() * 28.0 * part_of_route, 0.0, 200.0)
  up = @usually(@rng.float() * 2400.0 * part_of_route, 0.0, 9000.0)
  down = @usually(@rng.float() * 1200.0 * part_of_route, 0.0, 9000.0)
  "{km.to_fixed(2)} km, up {up.round()} m, down {down.round()} m"
}
