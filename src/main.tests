// These tests run the real main on a simulated machine.
import server/scenarios { CommandResult, run_command }

const grey_crag: [u8] = embed "../plans/grey-crag.txt"

fn with_tool(scene: fn()) {
  scenarios.run(main, autostart: false, files: [("plan.txt", grey_crag)], scene)
}

test "prints the card for a file, or for standard input" with scenarios {
  expected = card.make(plan.parse(grey_crag.utf8_lossy()), Trials { count: 40, seed: 7 }, 80)
  with_tool(() => {
    options = "--trials 40 --seed 7 --on-time 80"
    expect run_command("plan.txt {options}") == CommandResult { stdout: expected }
    expect run_command("- {options}", input: grey_crag) == CommandResult { stdout: expected }
  })
}

fn refusal(exit_code: Int, message: Str) -> CommandResult {
  CommandResult { exit_code, stderr: "turnaround: {message}\n" }
}

test "a plan that can't be used prints no card" with scenarios {
  with_tool(() => {
    expect run_command("-", input: "\nbus soon")
      == refusal(1, `line 2: expected a time such as 16:45, not "soon"`)
    expect run_command("-", input: [0xff])
      == refusal(1, "the plan has to be saved as plain UTF-8 text")
    maze = "shortcut Lane, to Gate, 1 km\nsection Gate, 2 km\n".repeat(40)
    expect run_command("-", input: concat([grey_crag, maze]))
      == refusal(1, "the shortcuts combine into over 10,000 ways. Leave some out")
    expect run_command("lost.txt") == refusal(2, `"lost.txt": no such file or folder`)
  })
}

test "a wrong command line prints no card" with scenarios {
  with_tool(() => {
    for arguments in ["", "plan.txt --trials 0", "plan.txt --seed -1", "plan.txt --on-time 101"] {
      outcome = run_command(arguments)
      expect (outcome.exit_code, outcome.stdout.size) == (2, 0)
    }
  })
}

const summit_walk = """
  bus 15:00
  walker Ann, 4 km/h
  start Village, 09:00
  section Summit, 5 km, up 1200 m
  section Village, 5 km, down 1200 m
  """

test "a plan whose point might mark thousands prints no card" with scenarios {
  (usual, written, line_number, field) = each(
    ("up 1200 m", "up 1.200 m", 4, "up 1.200 m"),
    ("up 1200 m", "up 1200 m\nshortcut Gully, down1.050m, to Village, 3 km", 5, "down1.050m"),
    ("4 km/h", "4 km/h, down 1.000 m/h", 2, "down 1.000 m/h"),
    ("4 km/h", "4 km/h, up 0.300 m/h", 2, "up 0.300 m/h"),
  )

  advice = "Write thousands without a point, as in 1200"
  with_tool(() => {
    expect run_command("-", input: summit_walk.replace(usual, written))
      == refusal(1, "line {line_number}: \"{field}\" is unclear. {advice}")
  })
}
