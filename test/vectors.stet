// Compares the built program's cards with those from plain runs. With --thorough, that program uses
// real vector instructions, whereas the tests take one lane and one job at a time.
import error
import exec
import parallel
import /src/card
import /src/plan
import /src/tally { Percent }
import /src/trials { TrialCount, Trials }
import ./models/plain_forecast
import ./models/plans { Shape }

// 32 walkers fill a table of paces, 32 trials a batch, and 512 the pilot.
const sizes: List<(Shape, TrialCount)> = [
  (Shape { walkers: 1, sections: 3, shortcuts: 2 }, 20_000),
  (Shape { walkers: 5, sections: 5, shortcuts: 3 }, 6001),
  (Shape { walkers: 8, sections: 12, shortcuts: 9 }, 513),
  (Shape { walkers: 12, sections: 60, shortcuts: 4 }, 300),
  (Shape { walkers: 32, sections: 6, shortcuts: 4 }, 31),
  (Shape { walkers: 33, sections: 8, shortcuts: 4 }, 1500),
  (Shape { walkers: 100, sections: 5, shortcuts: 3 }, 700),
  (Shape { walkers: 4, sections: 5, shortcuts: 3, escapes: 4 }, 6001),
  (Shape { walkers: 9, sections: 14, shortcuts: 7, escapes: 10 }, 600),
]

const shares: List<Percent> = [1, 10, 50, 80, 95, 99, 100]

type Case { plan_text: Text, sample: Trials, share: Percent }

fn Case.expected(self) -> Text {
  parsed = plan.parse(@plan_text) catch _ { panic("the plans are valid") }
  card.lay_out(parsed, @sample, @share, plain_forecast.make(parsed.hike, @sample, @share))
}

fn list_cases() -> List<Case> {
  var cases = List<Case>()
  for (shape, count) in sizes {
    for share in shares {
      seed = u32(cases.size)
      cases.push(Case {
        plan_text: plans.write(shape, seed),
        sample: Trials { count, seed },
        share,
      })
    }
  }

  cases
}

fn main() -> u8 {
  program = Env.get("PROGRAM") else fail error.other("PROGRAM isn't set")
  cases = list_cases()
  for at, expected in parallel.map(cases, case => case.expected()) {
    Case { plan_text, sample, share } = cases[at]
    options = "- --trials {sample.count} --seed {sample.seed} --on-time {share}"
    command = exec.any_program(program, options.words().map(word => copy word))
    printed = exec.output(command, timeout: 60s, input: plan_text.bytes)
    if printed != expected {
      Console.print(
        "With {options}, this plan:\n{plan_text}\ngave:\n{printed}\nand not:\n{expected}"
      )
      return 1
    }
  }

  0
}
