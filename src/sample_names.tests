// Generates names for tests, and plans to put them in.
import sim
import /test/models/plans { Shape }

pub fn any_name() -> Text {
  words = List.filled_by(1 + Sim.below(3), _ => {
    sim.one_of(["a", "ü", "山"]).repeat(1 + Sim.below(sim.one_of([5, 15, 70])))
  })

  words.join(" ")
}

pub fn any_spaces() -> Text { copy sim.one_of(["", " ", "  ", "\t", "\u{a0}", "\u{202f}"]) }

const invisibles = "\u{ad}\u{34f}\u{200b}\u{200d}\u{200e}\u{2060}\u{2068}\u{3164}\u{fe0f}\u{feff}"

// An invisible character one time in `odds`, and otherwise nothing.
pub fn any_invisible(odds: Int) -> Text {
  if Sim.below(odds) == odds - 1 { "{sim.one_of(invisibles.char_list())}" } else { "" }
}

pub fn any_plan(seed: u32) -> Text {
  plans.write(Shape { walkers: 1, sections: 1 + Sim.below(6), shortcuts: 2, escapes: 2 }, seed)
}

// Rewrites each mention of a name in one of those plans. Only its names begin with capitals.
pub fn with_names(text: Str, rename: fn(Str) -> Text) -> Text {
  words = text.split(' ').map(word => {
    if word[0] is 'A'..='Z' { "{rename(word.trim_suffix(","))}," } else { copy word }
  })

  words.join(" ")
}
