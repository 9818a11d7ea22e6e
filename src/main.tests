// These tests run the real main on a simulated machine.
import server/scenarios { CommandResult, run_command }
import ./command { check_card, check_refusal, refusal }
import ./sample_plans {
  grey_crag, grey_crag_card, grey_crag_with_escapes, summit_walk_with, usual_bracket, usual_escapes,
  usual_top,
}

fn with_tool(scene: fn()) {
  scenarios.run(main, autostart: false, files: [("plan.txt", grey_crag().bytes)], scene)
}

test "prints the card for a file, or for standard input" with scenarios {
  expected = card.make(plan.parse(grey_crag()), Trials { count: 40, seed: 7 }, 80)
  with_tool(() => {
    options = "--trials 40 --seed 7 --on-time 80"
    expect run_command("plan.txt {options}") == CommandResult { stdout: expected }
    expect run_command("- {options}", input: grey_crag()) == CommandResult { stdout: expected }
  })
}

test "a plan that can't be used prints no card" with scenarios {
  with_tool(() => {
    expect run_command("-", input: "\nbus soon")
      == refusal(1, `line 2: expected a time such as 16:45, not "soon"`)
    expect run_command("-", input: [0xff])
      == refusal(1, "the plan has to be saved as plain UTF-8 text")
    maze = "shortcut Lane, to Gate, 1 km\nsection Gate, 2 km\n".repeat(40)
    expect run_command("-", input: grey_crag() + maze)
      == refusal(1, "the shortcuts combine into over 10,000 ways. Leave some out")
    expect run_command("lost.txt") == refusal(2, `"lost.txt": no such file or folder`)
  })
}

test "a wrong command line prints no card" with scenarios {
  with_tool(() => {
    for arguments in ["", "plan.txt --trials 0", "plan.txt --seed -1", "plan.txt --on-time 101"] {
      outcome = run_command(arguments)
      expect (outcome.exit_code, outcome.stdout.size) == (2, 0)
    }
  })
}

test "a plan with a mistake in an escape prints no card" with scenarios {
  (written, message) = each(
    ("Oberdorf, 2 km, down 500 m", `line 5: expected a bus such as "bus 16:45", or "no bus"`),
    ("Oberdorf, 2 km, no bus", "line 5: an escape with no bus needs a dark line"),
    ("bus  STOP, 2 km, bus 17:00", "line 5: an escape can't begin or end at the finish"),
    (
      "OBERDORF, 2 km, bus 15:40\nescape Track, to Oberdorf, 4 km, bus 16:40",
      "line 6: there's already a different bus for Oberdorf",
    ),
    (
      "Oberdorf down 500 m, 2 km, bus 15:40",
      `line 5: expected a name and a comma before "down 500 m"`,
    ),
  )

  check_refusal(summit_walk_with("escape Gully, to {written}"), message)
}

test "an escape counts toward the limit on ways" with scenarios {
  maze = "shortcut Lane, to Gate, 1 km\nsection Gate, 2 km\n".repeat(13)
  check_refusal(
    summit_walk_with("{maze}escape Gully, to Farm, 2 km, bus 17:00"),
    "the shortcuts combine into over 10,000 ways. Leave some out",
  )
}

const escapes_card: [u8] = embed "../test/escapes.card"

test "the example with escapes gets the card that test/built.sh expects" with scenarios {
  with_tool(() => {
    expect run_command("- --trials 2000 --seed 1 --on-time 95", input: grey_crag_with_escapes())
      == CommandResult { stdout: escapes_card.utf8_lossy() }
  })
}

test "a junction's escapes are due in the order that they're written" with scenarios {
  input = """
    title Along the ridge
    bus 17:00
    dark 18:00
    spare 5 min
    walker W0, 4 km/h
    walker W1, 4.2 km/h, up 280 m/h, tires 30%
    start Westby, 09:00
    section Cairn, 3 km, up 450 m
    rest 10 min
    escape Way back, to Westby, 3 km, down 450 m, bus 16:00
    section Saddle, 4 km, up 120 m, down 80 m
    rest 20 min
    escape Drove road, to Midham, 4 km, down 400 m, bus 16:00
    escape Gully, to Midham, 1.5 km, down 400 m, bus 16:00
    escape Long lane, to Station, 5 km, down 300 m, bus 20:30
    section Mast, 3 km, up 150 m
    escape Quarry track, to Quarry gate, 2 km, down 500 m, bus 14:00
    section Eastby, 5 km, down 640 m
    """

  expected = """
    Along the ridge
    Start 09:00. Be down by 16:55.
    (last bus 17:00, dark 18:00, 5 min spare)
    The whole route is on time in 84% of trials.
    WARNING: only an escape reaches 90%. Start
      earlier, or plan a shorter walk.
    --------------------------------------------------
    Junction  Arrive  Range        Rest  Leave by
    Westby     09:00                        08:53
    Cairn      11:10  10:55-11:25    10     11:24
    Saddle     12:47  12:23-13:10    20     13:19
    Mast       14:14  13:43-14:44           14:32
    Eastby     16:22  15:39-17:02
    --------------------------------------------------
    Cairn: after 14:06 escape by Way back.
      Until then, Long lane at Saddle will do.
      Last chance 14:20, to Westby.
      Be there by 15:55 (last bus 16:00).
    Saddle: after 13:19 escape by Drove road.
      Last chance 14:13, to Midham.
      Be there by 15:55 (last bus 16:00).
    Saddle: after 14:13 escape by Gully.
      Until then, Drove road at Saddle will do.
      Last chance 14:43, to Midham.
      Be there by 15:55 (last bus 16:00).
    Saddle: after 14:43 escape by Long lane.
      Until then, Gully at Saddle will do.
      Last chance 16:02, to Station.
      Be there by 17:55 (last bus 20:30).
    Mast: Quarry track gains no time on the whole
      route.
      Last chance 12:20, to Quarry gate.
      Be there by 13:55 (last bus 14:00).
    """

  check_card(input, expected, options: "--trials 600 --seed 2 --on-time 90")
}

test "an escape's entry gives no time on the day before" with scenarios {
  input = """
    bus 09:00
    walker W0, 4 km/h
    start Inn, 06:00
    shortcut Lane, to Gate, 2 km
    section Gate, 4 km
    escape Moor, to Far farm, 60 km, bus 12:00
    section Ford, 2 km
    rest 5 min
    escape Towpath, to Lock, 3 km, bus 10:00
    section Town, 40 km
    """

  expected = """
    Start 06:00. Be down by 09:00.
    (last bus 09:00)
    The whole route is on time in 0% of trials.
    WARNING: only an escape reaches 95%. Start
      earlier, or plan a shorter walk.
    --------------------------------------------------
    Junction  Arrive  Range        Rest  Leave by
    Inn        06:00                      too far
    Gate       07:01  06:52-07:08         too far
    Ford       07:32  07:18-07:41     5   too far
    Town       17:44  16:09-19:02
    --------------------------------------------------
    Inn: Lane is too far to be down in time.
    --------------------------------------------------
    Inn: always head for Lock.
      Last chance 07:55, by Lane at Inn and Towpath at
      Ford.
    Gate: always head for Lock.
      Last chance 08:28, by Towpath at Ford.
    Gate: Moor is too far to be down in time.
    Ford: always escape by Towpath.
      Last chance 09:07, to Lock.
      Be there by 10:00 (last bus 10:00).
    """

  check_card(input, expected, options: "--trials 200 --seed 3 --on-time 95")
}

test "an escape that gains no time doesn't hide the time for a later one" with scenarios {
  input = grey_crag_with_escapes()
    .replace("180 m", "180 m\nescape Gully, to Farm, 3 km, down 500 m, bus 13:00")
  gully = """
    Windy col: Gully gains no time on Miners' path
      at Windy col and Beck path at Tarn.
      Last chance 11:00, to Farm.
      Be there by 12:50 (last bus 13:00).
    """

  // Windy col keeps its "head for Mill inn", above the Gully. The other changes are just luck.
  escapes = usual_escapes
    .replace("Grey Crag: after 15:08", "{gully}\nGrey Crag: after 15:09")
    .replace("Tarn: after 15:04", "Tarn: after 15:05")
    .replace("Last chance 16:27", "Last chance 16:26")
  top = usual_top.replace("Last chance 15:04", "Last chance 15:05")
  check_card(input, grey_crag_card(top, escapes))
}
