// Reads the times back from the cards for generated days, and compares them with the plain model.
import sim
import /test/models/plain
import /test/models/plain_card { Day, Limits, Played }
import ./card { make }
import ./clock { ClockTime, Minutes }
import ./deadline { Dark, Deadline }
import ./plan { Plan }
import ./printed { Entry, Printed }
import ./samples { any_hike, with_any_escapes }
import ./tally { Percent }
import ./trials { Trials }

// This always leaves a minute or more after the start.
fn any_limit(start: ClockTime, spare: Minutes, span: Int) -> ClockTime {
  soonest = start + spare + 1
  soonest + Sim.below(min(span, 1440 - soonest))
}

fn any_limits(start: ClockTime) -> Limits {
  spare = sim.one_of([0, Sim.below(90)])
  dark_spare: Minutes? = if Sim.below(2) == 0 { none } else { sim.one_of([0, Sim.below(90)]) }
  span = sim.one_of([200, 600, 1440])
  (dark, last_bus) = (any_limit(start, dark_spare else spare, span), any_limit(start, spare, span))
  sim.one_of([
    Limits { dark, last_bus, spare, dark_spare },
    Limits { dark, last_bus: none, spare, dark_spare },
    Limits { dark: none, last_bus, spare, dark_spare: none },
  ])
}

fn any_day(size: u8, share: Percent, seed: u32) -> Day {
  start = sim.one_of([0, 510, Sim.below(1300)])
  sample = Trials { count: 1 + Sim.below(40), seed }
  Day { route: any_hike(size), start, limits: any_limits(start), sample, share }
}

fn Day.with_escapes(self) -> Day {
  var day = Day { ..self, route: with_any_escapes(@route) }
  for index, shortcut in day.route.shortcuts {
    if not shortcut.is_escape() or (@limits.dark is not none and Sim.below(4) == 0) { continue }
    day.escape_buses[index] = any_limit(@start, @limits.spare, sim.one_of([200, 600, 1440]))
  }

  day
}

// A plan with an earlier bus or dark is refused.
fn Day.soonest_bus(self) -> Int { @start + @limits.spare + 1 }
fn Day.soonest_dark(self) -> Int { @start + @limits.spare_before_dark() + 1 }

fn Limits.deadline(self) -> Deadline {
  dark = @dark.map(time => Dark { time, spare: @dark_spare })
  Deadline.from(dark, @last_bus, @spare) else panic("that's a deadline")
}

fn Day.card(self) -> Text {
  var escape_deadlines = Map<Size, Deadline>()
  for index, shortcut in @route.shortcuts {
    if shortcut.is_escape() { escape_deadlines[index] = @limits_for([index]).deadline() }
  }

  due = @limits.deadline()
  plan = Plan { title: none, start: @start, deadline: due, hike: @route, escape_deadlines }
  make(plan, @sample, @share)
}

fn Day.print(self) -> Printed { Printed(@card(), @route) }

test "every card warns of a slow day, directly after its share" (
  size: u8,
  share: Percent,
  seed: u32,
) {
  card = any_day(size, share, seed).card()
  expect card.contains("""

    Each time to leave is on time in {share}% of trials.
    On a slow day the chance is less: turn sooner.

    """)
}

test "the printed arrivals, percentage and warning are those of plain runs" (
  size: u8,
  share: Percent,
  seed: u32,
) {
  var day = any_day(size, share, seed)
  if each(false, true) { day = day.with_escapes() }
  (card, played) = (day.print(), Played(day))
  runs = played.walks[0].1
  expect card.rows[0].arrivals == [day.start]
  for at, row in card.rows[1..] {
    times = runs.map(run => day.start + run[at].last_arrival().ceil_div(60)).sorted()
    expect row.arrivals
      == [10, 50, 90].map(percent => ClockTime.of(times[(runs.size * percent).ceil_div(100) - 1]))
  }

  on_time = runs.count(run => day.limits.allow(day.start * 60 + run[run.size - 1].last_arrival()))
  expect card.percent_on_time == on_time * 100 / runs.size

  sets_out = day.start + day.route.junctions[0].rest
  (safe, anywhere) = (played.safe_ways(0, sets_out), played.safe_ways_anywhere(0, sets_out))
  expect card.warns_of_no_way == anywhere.is_empty()
  expect card.warns_of_only_escape == (safe.is_empty() and not anywhere.is_empty())
  expect card.urges_shortcut == (not safe.is_empty() and not safe.has([]))
}

fn Played.check_entry(self, index: Size, entry: Entry) {
  shortcuts = @day.route.shortcuts
  here = shortcuts[index].from
  too_late = (entry.last_chance?.time else -1) + 1
  expect not @safe_ways(here, too_late).any(way => way.first() == index)

  last = entry.last_chance else return
  expect @safe_ways(here, last.time).has(last.way)

  var due = 0
  match entry.advice {
    :too_far | :always_take => {}
    :no_quicker_than(rival) => {
      expect rival.first() != index and @safe_ways(here, last.time).has(rival)
      return
    }
    :take_after(time, until_then) => {
      expect time < last.time and until_then.first() != index
      expect @safe_ways(here, time).has(until_then)
      expect not @safe_ways(here, time + 1).has(until_then)
      due = time + 1
    }
  }

  // Nobody is sent down while staying on the route would do.
  expect @safe_ways(here, due).all(way => way.any(taken => shortcuts[taken].from == here))
}

test "each printed time and way meets the share in plain runs, and a minute later doesn't" (
  size: u8,
  share: Percent,
  seed: u32,
) {
  var day = any_day(size, share, seed)
  if each(false, true) { day = day.with_escapes() }
  (card, played) = (day.print(), Played(day))
  for junction, row in card.rows[..day.route.sections.size] {
    if row.leave_by is some(time) { expect played.safe_ways(junction, time).has([]) }
    expect not played.safe_ways(junction, (row.leave_by else -1) + 1).has([])
  }

  for index, entry in card.entries { played.check_entry(index, entry) }
}

// Drawn buses seldom give ties. This moves them so that ways from one junction are a minute apart
// at most, where dark and the start allow that.
fn Played.make_ties(edit self) {
  ranking = @ranking(Sim.below(@day.route.sections.size))
  target =
    ranking.first_where(option => plain.escape_in(@day.route, option.way) is none) else return
  for index, bus in copy @day.escape_buses {
    best = ranking.first_where(option => option.way.has(index)) else continue
    moved = bus + target.time - best.time + Sim.below(2)
    @day.escape_buses[index] = ClockTime(moved.clamp(@day.soonest_bus(), 1439))
  }
}

test "the panel of escapes has the last minutes that meet the share in plain runs" (
  size: u8,
  share: Percent,
  seed: u32,
) {
  var played = Played(any_day(size, share, seed).with_escapes())
  if each(false, true) { played.make_ties() }
  expect played.day.print().escape_lines == played.escape_lines()
}

test "wherever the route forks, the card gives the latest time if that's through an escape" (
  size: u8,
  share: Percent,
  seed: u32,
) {
  var played = Played(any_day(size, share, seed).with_escapes())
  if each(false, true) { played.make_ties() }
  (route, lines) = (played.day.route, played.day.print().escape_lines)
  for here in Set.of(route.shortcuts.map(shortcut => shortcut.from)) {
    best = played.ranking(here).first() else continue
    if plain.escape_in(route, best.way) is none { continue }
    wanted = "Last chance {clock.format(best.time)}"
    expect lines.any(line => line.starts_with("J{here}: ") and line.contains(wanted))
  }
}

// Every time to leave, with -1 where the card has none.
fn times_to_leave(card: Printed) -> List<Int> {
  card.rows.map(row => row.leave_by else -1)
    + card.entries.map((_, entry) => if entry.advice is :take_after(time, _) { time } else { -1 })
    + card.entries.map((_, entry) => entry.last_chance?.time else -1)
}

fn check_no_later(before: Printed, after: Printed) {
  (originals, escape_originals) = (times_to_leave(before), before.escape_times())
  for at, time in times_to_leave(after) { expect time <= originals[at] }
  for purpose, time in after.escape_times() {
    if escape_originals.get(purpose) is some(original) {
      expect time <= original
    } else {
      // An escape may start to gain time on the other ways, but one that was too far still is.
      expect purpose.starts_with("J") or purpose.ends_with("after")
    }
  }
}

type Change = earlier_dark | earlier_bus | more_spare | more_dark_spare

test "an earlier bus, an earlier dark or more spare minutes never makes a printed time later" (
  size: u8,
  share: Percent,
  seed: u32,
  change: Change,
) {
  var day = any_day(size, share, seed)
  if each(false, true) { day = day.with_escapes() }
  before = day.print()

  (dark, last_bus) = (day.limits.dark else 1439, day.limits.last_bus else 1439)
  dark_room = dark - day.soonest_dark()
  step = sim.one_of([1, Sim.below(60), Sim.below(1440)])
  match change {
    :earlier_dark => day.limits.dark = ClockTime(max(dark - step, day.soonest_dark()))
    :earlier_bus => day.limits.last_bus = ClockTime(max(last_bus - step, day.soonest_bus()))
    :more_spare => {
      first_bus = min(last_bus, day.escape_buses.values().min() else last_bus)
      more = min(step, first_bus - day.soonest_bus())
      day.limits.spare += if day.limits.dark_spare is none { min(more, dark_room) } else { more }
    }
    :more_dark_spare =>
      day.limits.dark_spare = day.limits.spare_before_dark() + min(step, dark_room)
  }

  check_no_later(before, day.print())
}

test "an escape's earlier bus makes no printed time later, and changes none for the finish" (
  size: u8,
  share: Percent,
  seed: u32,
) {
  day = any_day(size, share, seed).with_escapes()
  before = day.print()
  for index, bus in day.escape_buses {
    step = sim.one_of([1, Sim.below(60), Sim.below(1440)])
    var changed = copy day
    changed.escape_buses[index] = ClockTime(max(bus - step, day.soonest_bus()))
    after = changed.print()
    check_no_later(before, after)
    expect after.rows == before.rows and after.entries == before.entries
  }
}
