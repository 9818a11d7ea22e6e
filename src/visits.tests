import sim
import ./command { card_for, card_with_names }
import ./printed
import ./samples { any_hike }

test "on a route that goes there and back, each time says which visit it's for" {
  card = card_for("""
    bus 16:45
    walker Ann, 4 km/h
    start Bus stop, 9:30
    section Hut, 4 km, up 400 m
      shortcut Steps, to Bus stop, 2 km, down 400 m
    section Top, 3 km, up 500 m
    section Hut, 3 km, down 500 m
      shortcut Steps, to Bus stop, 2 km, down 400 m
    section Bus stop, 4 km, down 400 m
    """)

  expect card.contains("Until then, Steps at Hut (2) will do.")
  expect card.contains("\nHut (1): after 10:45") and card.contains("\nHut (2): after 14:48")
  expect card.contains("\nHut (1)  ") and card.contains("\nHut (2)  ")
  expect card.count("\nBus stop  ") == 2
}

test "a junction's name on the card stands for just one row of the timetable" (size: u8) {
  route = any_hike(size)
  given = route.junctions.map(_ => copy sim.one_of(["Hut", "HUT", "Hut (2)", "Inn", "Col", "Tarn"]))
  card = card_with_names(route, given)
  shown = printed.junction_names(card)

  keys = given.map(name => name.lower_ascii())
  for at, name in shown {
    expect name.starts_with(given[at])
    if keys.count(key => key == keys[at]) == 1 { expect name == given[at] }

    // Nobody leaves the finish, and no shortcut leads to the start.
    for earlier in 0..at {
      if (earlier, at) != (0, route.sections.size) {
        expect not name.equals_no_case_ascii(shown[earlier])
      }
    }
  }

  // The rest of the card uses the timetable's names.
  expect card == card_with_names(route, shown)
}
