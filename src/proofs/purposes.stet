// The search is asked about just the ways that would serve each purpose, so its answers serve them.
part of forecast

spec fn Purpose.is_put_by(self, route: Hike, ways: [Way], choice: Choice) -> Bool {
  choice.from == @junction(route)
    and (every at in choice.ways { at < ways.size and @admits(route, ways[at]) })
    and every way in ways {
      if @admits(route, way) {
        any at in choice.ways { ways[at] == way }
      }
    }
}

spec fn are_well_put(choices: Map<Purpose, Choice>, route: Hike, ways: [Way]) -> Bool {
  every purpose, choice in choices { purpose.is_put_by(route, ways, choice) }
}

spec fn are_right(answers: Answers, promise: Standard) -> Bool {
  every purpose, onward in answers { purpose.is_served_by(promise, onward) }
}

proof fn choice_serves_purpose(
  promise: Standard,
  ways: [Way],
  purpose: Purpose,
  choice: Choice,
  found: Onward?,
) {
  require promise.route.are_ways(ways, promise.route.shortcuts.size)
  require purpose.is_put_by(promise.route, ways, choice)
  claim if found is some(onward) and onward.is_quickest(promise, choice, ways) {
    purpose.is_served_by(promise, onward)
  }
}

spec fn has_every_ending(endings: [Ending], route: Hike, here: Size) -> Bool {
  every way: Way {
    if route.leads_from(way, here) { endings.has(route.ending(way)) }
  }
}

proof fn each_ending_gives_exits(
  promise: Standard,
  here: Size,
  endings: [Ending],
  exits: [Onward],
) {
  require exits.size == endings.size

  spec are_served = every at, ending in endings {
    Purpose.reaching(here, ending).is_served_by(promise, exits[at])
  }

  claim if are_served and has_every_ending(endings, promise.route, here) {
    are_exits(exits, promise, here)
  }
}
