import cli
import io
import system
import ./card
import ./hike
import ./plan
import ./tally { Percent }
import ./trials { TrialCount, Trials }

// Simulates a group's hike, and prints a pocket card of arrival and turnaround times.
data Options {
  file: cli.FileOrDash,          // the hike's plan, or - for standard input
  on_time: Percent = 95,         // the percentage of trials that have to be down in time
  trials: TrialCount = 100_000,  // how many outings to play
  seed: u32 = 1,                 // another seed plays other outings
}

Options is cli.Cli { file as "PLAN" }

fn report(exit_code: u8, message: Str) -> u8 {
  io.report(exit_code, "turnaround: {system.unquoted_line(message)}")
}

fn main() -> u8 {
  options = cli.read<Options>("turnaround") catch e { return cli.report(e) }
  bytes = io.reader_or_stdin(options.file.path()).read_all() catch e { return report(2, "{e}") }
  text = bytes.utf8() else return report(1, "the plan has to be saved as plain UTF-8 text")
  parsed = plan.parse(text) catch mistake { return report(1, mistake.message) }

  sample = Trials { count: options.trials, seed: options.seed }
  pocket_card = card.make(parsed, sample, options.on_time) catch hike.TooManyWays {} {
    return report(
      1,
      "the shortcuts combine into over {hike.max_ways.with_commas()} ways. Leave some out",
    )
  }

  io.write_stdout(pocket_card) catch e { return report(3, "the card is incomplete: {e}") }
  0
}
