// Helpers that try a plan. The checks run the real main on a simulated machine.
import server/scenarios { CommandResult, run_command }
import ./card
import ./deadline { Deadline }
import ./hike { Hike }
import ./main
import ./plan { Plan }
import ./trials { TrialCount, Trials }

pub fn card_for(text: Str, count: TrialCount = 500) -> Text {
  card.make(plan.parse(text), Trials { count, seed: 1 }, 95)
}

// Gives the first junctions these names, and the group the whole day.
pub fn card_with_names(take route: Hike, names: [Text]) -> Text {
  for at, name in names { route.junctions[at].name = name }
  due = Deadline.from(none, 1439, 0) else panic("that's a deadline")
  card.make(
    Plan { title: none, start: 0, deadline: due, hike: route },
    Trials { count: 3, seed: 1 },
    95,
  )
}

pub fn mistake_in(text: Str) -> Text {
  _ = plan.parse(text) catch mistake { return mistake.message }
  "no mistake"
}

// Checks the whole card. `expected` is all that's above the small print.
pub fn check_card(input: Str, expected: Str, options: Str = "--trials 200 --seed 1 --on-time 95") {
  check_run(input, options, CommandResult { stdout: "{expected}\n{small_print(input, options)}\n" })
}

pub fn check_refusal(input: Str, message: Str) { check_run(input, "", refusal(1, message)) }

pub fn refusal(exit_code: Int, message: Str) -> CommandResult {
  CommandResult { exit_code, stderr: "turnaround: {message}\n" }
}

fn check_run(input: Str, options: Str, expected: CommandResult) {
  scenarios.run(main.main, autostart: false, () => {
    expect run_command("- {options}", input: input) == expected
  })
}

fn small_print(input: Str, options: Str) -> Text {
  count = input.lines().count(line => line.starts_with("walker "))
  walkers = if count == 1 { "1 walker" } else { "{count} walkers" }
  trials = value_of("--trials", options) else 100_000
  seed = value_of("--seed", options) else 1
  share = value_of("--on-time", options) else 95
  """
    --------------------------------------------------
    Arrive: when the last walker is likely to be in.
    Range: covers 8 in 10 trials.
    Leave by: the latest time for the whole route.
    Each time to leave is on time in {share}% of trials.
    On a slow day the chance is less: turn sooner.
    {walkers}, {trials.with_commas()} trials, seed {seed}.
    """
}

fn value_of(option: Str, options: Str) -> Int? {
  words = options.words().list()
  at = try words.find(option)
  words[at + 1].to_int()
}
