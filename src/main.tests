// Tests the command as a whole. Each rule's own cards and refusals are with its other tests.
import server/scenarios { CommandResult, run_command }
import ./command { card_for, check_refusal, refusal }
import ./sample_plans { grey_crag, grey_crag_with_escapes, summit_walk_with }

fn with_tool(scene: fn()) {
  scenarios.run(main, autostart: false, files: [("plan.txt", grey_crag().bytes)], scene)
}

test "prints the card for a file, or for standard input" with scenarios {
  expected = card.make(plan.parse(grey_crag()), Trials { count: 40, seed: 7 }, 80)
  with_tool(() => {
    options = "--trials 40 --seed 7 --on-time 80"
    expect run_command("plan.txt {options}") == CommandResult { stdout: expected }
    expect run_command("- {options}", input: grey_crag()) == CommandResult { stdout: expected }
  })
}

test "a plan that can't be used prints no card" with scenarios {
  with_tool(() => {
    expect run_command("-", input: "\nbus soon")
      == refusal(1, `line 2: expected a time such as 16:45, not "soon"`)
    expect run_command("-", input: [0xff])
      == refusal(1, "the plan has to be saved as plain UTF-8 text")
    maze = "shortcut Lane, to Gate, 1 km\nsection Gate, 2 km\n".repeat(40)
    expect run_command("-", input: grey_crag() + maze)
      == refusal(1, "the shortcuts combine into over 10,000 ways. Leave some out")
    expect run_command("lost.txt") == refusal(2, `"lost.txt": no such file or folder`)
  })
}

test "a wrong command line prints no card" with scenarios {
  with_tool(() => {
    for arguments in ["", "plan.txt --trials 0", "plan.txt --seed -1", "plan.txt --on-time 101"] {
      outcome = run_command(arguments)
      expect (outcome.exit_code, outcome.stdout.size) == (2, 0)
    }
  })
}

test "an escape counts toward the limit on ways" with scenarios {
  maze = "shortcut Lane, to Gate, 1 km\nsection Gate, 2 km\n".repeat(13)
  check_refusal(
    summit_walk_with("{maze}escape Gully, to Farm, 2 km, bus 17:00"),
    "the shortcuts combine into over 10,000 ways. Leave some out",
  )
}

const example_card: [u8] = embed "../test/grey-crag.card"
const escapes_card: [u8] = embed "../test/escapes.card"

test "the example's card is the one that test/built.sh gets from real vectors" {
  expect card_for(grey_crag(), count: 333) == example_card.utf8_lossy()
}

test "the example with escapes gets the card that test/built.sh expects" with scenarios {
  with_tool(() => {
    expect run_command("- --trials 2000 --seed 1 --on-time 95", input: grey_crag_with_escapes())
      == CommandResult { stdout: escapes_card.utf8_lossy() }
  })
}
