// These tests run the real main on a simulated machine.
import server/scenarios { CommandResult, run_command }

const grey_crag: [u8] = embed "../plans/grey-crag.txt"

fn with_tool(scene: fn()) {
  scenarios.run(main, autostart: false, files: [("plan.txt", grey_crag)], scene)
}

test "prints the card for a file, or for standard input" with scenarios {
  expected = card.make(plan.parse(grey_crag.utf8_lossy()), Trials { count: 40, seed: 7 }, 80)
  with_tool(() => {
    options = "--trials 40 --seed 7 --on-time 80"
    expect run_command("plan.txt {options}") == CommandResult { stdout: expected }
    expect run_command("- {options}", input: grey_crag) == CommandResult { stdout: expected }
  })
}

fn refusal(exit_code: Int, message: Str) -> CommandResult {
  CommandResult { exit_code, stderr: "turnaround: {message}\n" }
}

test "a plan that can't be used prints no card" with scenarios {
  with_tool(() => {
    expect run_command("-", input: "\nbus soon")
      == refusal(1, `line 2: expected a time such as 16:45, not "soon"`)
    expect run_command("-", input: [0xff])
      == refusal(1, "the plan has to be saved as plain UTF-8 text")
    maze = "shortcut Lane, to Gate, 1 km\nsection Gate, 2 km\n".repeat(40)
    expect run_command("-", input: concat([grey_crag, maze]))
      == refusal(1, "the shortcuts combine into over 10,000 ways. Leave some out")
    expect run_command("lost.txt") == refusal(2, `"lost.txt": no such file or folder`)
  })
}

test "a wrong command line prints no card" with scenarios {
  with_tool(() => {
    for arguments in ["", "plan.txt --trials 0", "plan.txt --seed -1", "plan.txt --on-time 101"] {
      outcome = run_command(arguments)
      expect (outcome.exit_code, outcome.stdout.size) == (2, 0)
    }
  })
}

const summit_walk = """
  bus 15:00
  walker Ann, 4 km/h
  start Village, 09:00
  section Summit, 5 km, up 1200 m
  section Village, 5 km, down 1200 m
  """

test "a plan whose point might mark thousands prints no card" with scenarios {
  (usual, written, line_number, field) = each(
    ("up 1200 m", "up 1.200 m", 4, "up 1.200 m"),
    ("up 1200 m", "up 1200 m\nshortcut Gully, down1.050m, to Village, 3 km", 5, "down1.050m"),
    ("4 km/h", "4 km/h, down 1.000 m/h", 2, "down 1.000 m/h"),
    ("4 km/h", "4 km/h, up 0.300 m/h", 2, "up 0.300 m/h"),
  )

  advice = "Write thousands without a point, as in 1200"
  with_tool(() => {
    expect run_command("-", input: summit_walk.replace(usual, written))
      == refusal(1, "line {line_number}: \"{field}\" is unclear. {advice}")
  })
}

test "a climb that's written without a point is counted in full" with scenarios {
  expected = """
    Start 09:00. Be down by 15:00.
    (last bus 15:00)
    The whole route is on time in 0% of trials.
    WARNING: no way down reaches 95%. Start earlier,
      or plan a shorter walk.
    --------------------------------------------------
    Junction  Arrive  Range        Rest  Leave by
    Village    09:00                        04:39
    Summit     14:15  13:31-14:53           10:37
    Village    17:57  16:47-19:07
    --------------------------------------------------
    Arrive: when the last walker is likely to be in.
    Range: covers 8 in 10 trials.
    Leave by: the latest time for the whole route.
    Each time to leave is on time in 95% of trials.
    On a slow day the chance is less: turn sooner.
    1 walker, 200 trials, seed 1.

    """

  with_tool(() => {
    expect run_command("- --trials 200 --seed 1 --on-time 95", input: summit_walk)
      == CommandResult { stdout: expected }
  })
}

test "a plan whose points are all clear gets its card" with scenarios {
  input = """
    bus 13:00
    walker Ann, 4.125 km/h, up 310.25 m/h, tires 12.500%
    start Village, 09:00
    section Hut, 2.400 km, up 280.25 m, down 1.2 m
    rest 15 min
    shortcut Track, to Village, 2.125 km, down 280.1234 m
    section Summit 2.340 m, 1.200 km, up 200 m
    section Village, 3.5 km, down 480 m
    """

  expected = """
    Start 09:00. Be down by 13:00.
    (last bus 13:00)
    The whole route is on time in 76% of trials.
    That's under 90%: be ready to take a shortcut.
    --------------------------------------------------
    Junction  Arrive  Range        Rest  Leave by
    Village    09:00                        08:48
    Hut        10:14  10:05-10:26    15     10:25
    Summit 2.340 m
               11:19  11:04-11:36           11:21
    Village    12:46  12:21-13:12
    --------------------------------------------------
    Hut: after 10:25 take Track.
      Last chance 12:02, to Village.
    --------------------------------------------------
    Arrive: when the last walker is likely to be in.
    Range: covers 8 in 10 trials.
    Leave by: the latest time for the whole route.
    Each time to leave is on time in 90% of trials.
    On a slow day the chance is less: turn sooner.
    1 walker, 200 trials, seed 2.

    """

  with_tool(() => {
    expect run_command("- --trials 200 --seed 2 --on-time 90", input: input)
      == CommandResult { stdout: expected }
  })
}

fn summit_walk_with(lines: Str) -> Text {
  """
    bus 17:00
    walker Ann, 4 km/h
    start Village, 09:00
    section Summit, 5 km, up 600 m
    {lines}
    section Bus stop, 5 km, down 600 m
    """
}

test "a plan with a mistake in an escape prints no card" with scenarios {
  (written, message) = each(
    ("Oberdorf, 2 km, down 500 m", `line 5: expected a bus such as "bus 16:45", or "no bus"`),
    ("Oberdorf, 2 km, no bus", "line 5: an escape with no bus needs a dark line"),
    ("bus  STOP, 2 km, bus 17:00", "line 5: an escape can't begin or end at the finish"),
    (
      "OBERDORF, 2 km, bus 15:40\nescape Track, to Oberdorf, 4 km, bus 16:40",
      "line 6: there's already a different bus for Oberdorf",
    ),
    (
      "Oberdorf down 500 m, 2 km, bus 15:40",
      `line 5: expected a name and a comma before "down 500 m"`,
    ),
  )

  with_tool(() => {
    expect run_command("-", input: summit_walk_with("escape Gully, to {written}"))
      == refusal(1, message)
  })
}

test "an escape counts toward the limit on ways" with scenarios {
  maze = "shortcut Lane, to Gate, 1 km\nsection Gate, 2 km\n".repeat(13)
  with_tool(() => {
    expect run_command("-", input: summit_walk_with("{maze}escape Gully, to Farm, 2 km, bus 17:00"))
      == refusal(1, "the shortcuts combine into over 10,000 ways. Leave some out")
  })
}
