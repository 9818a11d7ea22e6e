// A route may pass a place twice, and a time for the way back would be far too late on the way out.
// So the card numbers the visits.
import ./hike { Hike }
import ./spelling

// Returns a name for each junction.
pub fn names(route: Hike) -> List<Text> {
  given = route.junctions.map(junction => junction.name)
  keys = given.map(name => spelling.key(name))
  finish = route.sections.size

  // Nobody leaves the finish, and no shortcut leads to the start, so those two can't be confused.
  is_simple_round = keys[0] == keys[finish] and not keys[1..finish].has(keys[0])
  if is_simple_round {
    number_repeats(given[..finish]) + [given[finish]]
  } else {
    number_repeats(given)
  }
}

// A number is skipped if the plan has a name such as "Hut (2)" of its own.
fn number_repeats(given: [Text]) -> List<Text> {
  var uses = Map<Text, Int>(), last_numbers = Map<Text, Int>(), numbered = List<Text>()
  for name in given { uses.increment(spelling.key(name)) }
  for name in given {
    key = spelling.key(name)
    if uses.get(key) == 1 {
      numbered.push(name)
      continue
    }

    edit number = last_numbers.get_or_insert(key, 0)
    number += 1
    while uses.has(spelling.key("{name} ({number})")) { number += 1 }
    numbered.push("{name} ({number})")
  }

  numbered
}
