import sim
import ./deadline { Dark }
import ./fields { Mistake }
import /test/models/plain { Passage, Walk }
import /test/models/plans { Shape }
import ./printed { Entry, Printed }
import ./samples { any_hike, with_any_escapes }

// Each section usually takes Bo an hour, and Ann half of that.
const level_walk = """
  bus 12:00
  walker Ann, 6 km/h
  walker Bo, 3 km/h
  start Inn, 9:00
  section Mühle, 3 km
    rest 20 min
  section Station, 3 km
  """

fn card_for(text: Str) -> Text { make(plan.parse(text), Trials { count: 500, seed: 1 }, 95) }

test "the group moves at its slowest member's pace" {
  expect card_for(level_walk) == """
    Start 09:00. Be down by 12:00.
    (last bus 12:00)
    The whole route is on time in 100% of trials.
    --------------------------------------------------
    Junction  Arrive  Range        Rest  Leave by
    Inn        09:00                        09:20
    Mühle      10:00  09:54-10:09    20     10:49
    Station    11:21  11:07-11:37
    --------------------------------------------------
    Arrive: when the last walker is likely to be in.
    Range: covers 8 in 10 trials.
    Leave by: the latest time for the whole route.
    Each time to leave is on time in 95% of trials.
    On a slow day the chance is less: turn sooner.
    2 walkers, 500 trials, seed 1.

    """
}

const grey_crag: [u8] = embed "../plans/grey-crag.txt"
const grey_crag_card: [u8] = embed "../test/grey-crag.card"

test "the example's card is the one that test/built.sh gets from real vectors" {
  outing = plan.parse(grey_crag.utf8_lossy())
  expect make(outing, Trials { count: 333, seed: 1 }, 95) == grey_crag_card.utf8_lossy()
}

test "dark has its own bracket just if it has its own spare minutes" {
  (limits, brackets) = each(
    ("bus 12:10\nspare 10 min", "(last bus 12:10, 10 min spare)"),
    ("dark 12:10\nspare 10 min", "(dark 12:10, 10 min spare)"),
    ("bus 13:00\ndark 12:00", "(last bus 13:00, dark 12:00)"),
    ("bus 13:00\ndark 12:00, spare 0 min", "(last bus 13:00)\n(dark 12:00)"),
    ("dark 12:30, spare 30 min\nspare 10 min", "(dark 12:30, 30 min spare)"),
    (
      "bus 13:00\ndark 12:10, spare 10 min\nspare 10 min",
      "(last bus 13:00, 10 min spare)\n(dark 12:10, 10 min spare)",
    ),
  )

  expect card_for(level_walk.replace("bus 12:00", limits))
    .starts_with("Start 09:00. Be down by 12:00.\n{brackets}\nThe whole route")
}

test "a time on another day isn't shown as a time of this one" {
  card = card_for(level_walk.replace("Station, 3 km", each("Station, 60 km", "Station, 200 km")))
  expect card.contains("Station   next day  next day\n")
  expect card.count("too far\n") == 2
  expect card.contains("on time in 0% of trials")
}

test "a name can't send commands to the terminal" {
  expect not card_for("title \u{1b}[2J\n" + level_walk.replace("Inn", "\u{1b}[2J"))
    .contains("\u{1b}")
}

test "a long name doesn't push the times to leave off the card" {
  card = card_for(level_walk.replace("Mühle", "Patterdale post office"))
  expect card.contains("""
    Inn        09:00                        09:20
    Patterdale post office
               10:00  09:54-10:09    20     10:49
    Station    11:21  11:07-11:37
    """)
}

fn card_with(shortcuts: Str) -> Text { card_for(level_walk.replace("rest 20 min", shortcuts)) }

test "a shortcut is due once the route's time has passed" {
  expect card_with("rest 20 min\nshortcut Lane, to Station, 0 km")
    .contains("Mühle: after 10:49 take Lane.\n  Last chance 12:00, to Station.\n")
}

test "a shortcut that's no help says so" {
  expect card_with("shortcut Lane, to Station, 5 km")
    .contains("Mühle: Lane is no quicker than the whole route.")
  expect card_with("shortcut Lane, to Station, 90 km")
    .contains("Mühle: Lane is too far to be down in time.")
}

test "a time names the later shortcuts that it counts on" {
  card =
    card_with("shortcut Lane, to Gate, 0 km\nsection Gate, 1 km\nshortcut Steps, to Station, 0 km")
  expect card.contains(
    "  Until then, Steps at Gate will do.\n  Last chance 12:00, to Gate, then take Steps at\n  Gate.\n"
  )
}

test "a line that runs on doesn't look like another junction's entry" {
  card = card_with(
    "shortcut The old lane, to Station, 3 km\nsection Gate, 1 km\nshortcut Steps, to Station, 0 km"
  )
  expect card.contains("Mühle: The old lane is no quicker than Steps at\n  Gate.\n")
}

test "a route that misses the share is warned of" {
  card = card_with("shortcut Lane, to Station, 1 km\nsection Far, 90 km")
  expect card.contains("That's under 95%: be ready to take a shortcut.")
  expect card.contains("Mühle: always take Lane.")
  expect card_for(level_walk.replace("12:00", "11:30")).contains("WARNING: no way down reaches 95%")
  expect card_for(level_walk.replace("9:00", "9:00\nrest 30 min")).contains("WARNING")
}

test "the warning says when only an escape meets the share" {
  escape = "escape Gully, to Farm, 1 km, bus 11:00"
  too_long = level_walk.replace("rest 20 min", "{escape}\nsection Far, 90 km")
  expect card_for(too_long).contains("WARNING: only an escape reaches 95%")
  expect card_for(too_long.replace("11:00", "10:00")).contains("WARNING: no way down")
  expect card_for(too_long.replace("9:00", "9:00\nrest 60 min")).contains("WARNING: no way down")
  expect card_for(too_long.replace(escape, "{escape}\nshortcut Lane, to Station, 1 km"))
    .contains("That's under 95%: be ready to take a shortcut.")
}

test "on a route that goes there and back, each time says which visit it's for" {
  card = card_for("""
    bus 16:45
    walker Ann, 4 km/h
    start Bus stop, 9:30
    section Hut, 4 km, up 400 m
      shortcut Steps, to Bus stop, 2 km, down 400 m
    section Top, 3 km, up 500 m
    section Hut, 3 km, down 500 m
      shortcut Steps, to Bus stop, 2 km, down 400 m
    section Bus stop, 4 km, down 400 m
    """)

  expect card.contains("Until then, Steps at Hut (2) will do.")
  expect card.contains("\nHut (1): after 10:45") and card.contains("\nHut (2): after 14:48")
  expect card.contains("\nHut (1)  ") and card.contains("\nHut (2)  ")
  expect card.count("\nBus stop  ") == 2
}

fn card_with_names(take route: Hike, names: [Text]) -> Text {
  for at, name in names { route.junctions[at].name = name }
  due = Deadline.from(none, 1439, 0) else panic("that's a deadline")
  make(Plan { title: none, start: 0, deadline: due, hike: route }, Trials { count: 3, seed: 1 }, 95)
}

test "a junction's name on the card stands for just one row of the timetable" (size: u8) {
  route = any_hike(size)
  given = route.junctions.map(_ => copy sim.one_of(["Hut", "HUT", "Hut (2)", "Inn", "Col", "Tarn"]))
  card = card_with_names(route, given)
  shown = printed.junction_names(card)

  keys = given.map(name => name.lower_ascii())
  for at, name in shown {
    expect name.starts_with(given[at])
    if keys.count(key => key == keys[at]) == 1 { expect name == given[at] }

    // Nobody leaves the finish, and no shortcut leads to the start.
    for earlier in 0..at {
      if (earlier, at) != (0, route.sections.size) {
        expect not name.equals_no_case_ascii(shown[earlier])
      }
    }
  }

  // The rest of the card uses the timetable's names.
  expect card == card_with_names(route, shown)
}

fn any_name() -> Text {
  words = List.filled_by(1 + Sim.below(3), _ => {
    sim.one_of(["a", "ü", "山"]).repeat(1 + Sim.below(sim.one_of([5, 15, 70])))
  })

  words.join(" ")
}

test "a card fits its width, and loses nothing to do so" (size: u8) {
  route = any_hike(size)
  names = List.filled_by(route.junctions.size, at => "J{at}{any_name()}")
  card = card_with_names(route, names)
  for line in card.lines() { expect unicode.display_width(line) <= 50 }

  var expected = card_with_names(route, [])
  for at, name in names { expected = expected.replace("J{at}", name) }
  expect card.words().list().join("") == expected.words().list().join("")
}

fn any_plan(seed: u32) -> Text {
  plans.write(Shape { walkers: 1, sections: 1 + Sim.below(6), shortcuts: 2, escapes: 2 }, seed)
}

// Rewrites each mention of a name in one of those plans. Only its names begin with capitals.
fn with_names(text: Str, rename: fn(Str) -> Text) -> Text {
  words = text.split(' ').map(word => {
    if word[0] is 'A'..='Z' { "{rename(word.trim_suffix(","))}," } else { copy word }
  })

  words.join(" ")
}

fn quick_card(text: Str) -> Text { make(plan.parse(text), Trials { count: 3, seed: 1 }, 95) }

const direction_marks =
  "\u{61c}\u{200e}\u{200f}\u{202a}\u{202b}\u{202c}\u{202d}\u{202e}\u{2066}\u{2067}\u{2068}\u{2069}"

fn any_marks() -> Text {
  List.filled_by(Sim.below(3), _ => "{sim.one_of(direction_marks.char_list())}").join("")
}

test "a plan with direction marks, or tabs between words, gets the card that it would without" (
  seed: u32,
) {
  (text, ending) = (any_plan(seed), any_name())
  before = any_marks() + sim.one_of(["", " "])
  between = any_marks() + sim.one_of([" ", "\t", " {any_marks()} "]) + any_marks()
  after = sim.one_of(["", " "]) + any_marks()
  marked = with_names(text, name => "{before}{name}{between}{ending}{after}")
  unmarked = with_names(text, name => "{name} {ending}")
  expect quick_card("title {before}Walk{between}{ending}{after}\n{marked}")
    == quick_card("title Walk {ending}\n{unmarked}")
}

test "other control characters are shown as U+FFFD, and other invisible ones are kept" {
  (written, shown) = each(("\u{7}", "\u{fffd}"), ("\u{9b}", "\u{fffd}"), ("\u{200c}", "\u{200c}"))
  card = card_for("title A{written}B\n" + level_walk.replace("Inn", "C{written}D"))
  expect card.starts_with("A{shown}B\n") and card.contains("\nC{shown}D  ")
}

// The spellings in each row stand for one another.
const look_alikes: List<List<Text>> = [
  ["'", "\u{2018}", "\u{2019}", "\u{2bc}", "\u{b4}", "`", "\u{1fef}", "\u{1ffd}"],
  ["\"", "\u{201c}", "\u{201d}", "\u{201e}"],
  ["-", "\u{2010}", "\u{2011}", "\u{2012}", "\u{2013}", "\u{2014}", "\u{2015}"],
  ["é", "É", "e\u{301}", "e\u{34f}\u{301}"],
  [" ", "  ", "\u{a0}", " \u{200b} "],
]

const invisibles = "\u{ad}\u{34f}\u{200b}\u{200d}\u{200e}\u{2060}\u{2068}\u{3164}\u{fe0f}\u{feff}"

fn any_invisible() -> Text {
  if Sim.below(8) == 7 { "{sim.one_of(invisibles.char_list())}" } else { "" }
}

fn any_spelling(name: Str) -> Text {
  var text = any_invisible()
  for c in " {name} ".chars {
    row = look_alikes.first_where(spellings => spellings[0] == "{c}")
    text += if row is some(spellings) { copy sim.one_of(spellings) } else { "{c}" }
    text += any_invisible()
  }

  text
}

// The card's times and its numbers for visits, or else the number of the line that's refused.
fn figures_for(text: Str) -> List<Char> {
  outcome = quick_card(text) catch Mistake(mistake) { mistake.message }
  outcome.char_list().filter(c => c is '0'..='9' | ':' | '(' | ')')
}

test "swapping names for ones that match changes no time, no visit's number and no refusal" (
  seed: u32,
) {
  // With fewer numbers, the route comes back to its places, and escapes share theirs.
  numbers = 1 + Sim.below(4)
  text = any_plan(seed).replace("to V", sim.one_of(["to V", "to J"]))
  expect figures_for(with_names(text, name => any_spelling(inn_name(name, numbers))))
    == figures_for(with_names(text, name => inn_name(name, numbers)))
}

fn inn_name(name: Str, numbers: Int) -> Text {
  number = name[1..].to_int() else panic("a name is a letter and a number")
  "{name[..1]}{number % numbers}'s \"café-inn\""
}

test "any other difference makes two places" {
  (first, second) = each(
    ("Café", "Cafe"),
    ("St. Luc", "St Luc"),
    ("KAPI", "Kapı"),
    ("Saint-Luc", "Saint Luc"),
    ("Miners' hut", "Miners hut"),
    ("Old hut", "Old\u{200b}hut"),
    ("'Inn'", "\"Inn\""),
  )

  card = card_for(level_walk.replace("Inn", first).replace("Mühle", second))
  expect printed.junction_names(card) == [first, second, "Station"]
}

// A deadline as the leader writes it.
data Limits { dark: ClockTime?, last_bus: ClockTime?, spare: Minutes, dark_spare: Minutes? }

fn Limits.spare_before_dark(self) -> Minutes { @dark_spare else @spare }

fn Limits.allow(self, seconds_since_midnight: Int) -> Bool {
  [(@dark, @spare_before_dark()), (@last_bus, @spare)].all(((limit, spare)) => {
    if limit is some(time) { seconds_since_midnight + spare * 60 <= time * 60 } else { true }
  })
}

fn Limits.last_minute(self) -> ClockTime {
  List.filled_by(1440, minute => minute).partition_point(minute => @allow(minute * 60)) - 1
}

// This always leaves a minute or more after the start.
fn any_limit(start: ClockTime, spare: Minutes, span: Int) -> ClockTime {
  soonest = start + spare + 1
  soonest + Sim.below(min(span, 1440 - soonest))
}

fn any_limits(start: ClockTime) -> Limits {
  spare = sim.one_of([0, Sim.below(90)])
  dark_spare: Minutes? = if Sim.below(2) == 0 { none } else { sim.one_of([0, Sim.below(90)]) }
  span = sim.one_of([200, 600, 1440])
  (dark, last_bus) = (any_limit(start, dark_spare else spare, span), any_limit(start, spare, span))
  sim.one_of([
    Limits { dark, last_bus, spare, dark_spare },
    Limits { dark, last_bus: none, spare, dark_spare },
    Limits { dark: none, last_bus, spare, dark_spare: none },
  ])
}

// All that a card depends on.
data Day {
  route: Hike,
  start: ClockTime,
  limits: Limits,
  sample: Trials,
  share: Percent,
  // By the index of each escape that has a bus.
  escape_buses: Map<Size, ClockTime> = Map(),
}

fn any_day(size: u8, share: Percent, seed: u32) -> Day {
  start = sim.one_of([0, 510, Sim.below(1300)])
  sample = Trials { count: 1 + Sim.below(40), seed }
  Day { route: any_hike(size), start, limits: any_limits(start), sample, share }
}

fn Day.with_escapes(self) -> Day {
  var day = Day { ..self, route: with_any_escapes(@route) }
  for index, shortcut in day.route.shortcuts {
    if not shortcut.is_escape() or (@limits.dark is not none and Sim.below(4) == 0) { continue }
    day.escape_buses[index] = any_limit(@start, @limits.spare, sim.one_of([200, 600, 1440]))
  }

  day
}

// A plan with an earlier bus or dark is refused.
fn Day.soonest_bus(self) -> Int { @start + @limits.spare + 1 }
fn Day.soonest_dark(self) -> Int { @start + @limits.spare_before_dark() + 1 }

fn Day.limits_for(self, way: Way) -> Limits {
  escape = plain.escape_in(@route, way) else return @limits
  Limits { ..@limits, last_bus: @escape_buses.get(escape) }
}

fn Limits.deadline(self) -> Deadline {
  dark = @dark.map(time => Dark { time, spare: @dark_spare })
  Deadline.from(dark, @last_bus, @spare) else panic("that's a deadline")
}

fn Day.card(self) -> Text {
  var escape_deadlines = Map<Size, Deadline>()
  for index, shortcut in @route.shortcuts {
    if shortcut.is_escape() { escape_deadlines[index] = @limits_for([index]).deadline() }
  }

  due = @limits.deadline()
  outing = Plan { title: none, start: @start, deadline: due, hike: @route, escape_deadlines }
  make(outing, @sample, @share)
}

fn Day.print(self) -> Printed { Printed(@card(), @route) }

test "every card warns of a slow day, directly after its share" (
  size: u8,
  share: Percent,
  seed: u32,
) {
  card = any_day(size, share, seed).card()
  expect card.contains("""

    Each time to leave is on time in {share}% of trials.
    On a slow day the chance is less: turn sooner.

    """)
}

// A day's plain runs: every trial, along every way.
type Played { day: Day, walks: List<(Walk, List<List<Passage>>)> }

fn Played.new(day: Day) -> Played {
  walks = plain.walks(day.route).map(walk => {
    runs = List.filled_by(day.sample.count, trial => {
      plain.play(day.route.walkers, walk.legs, day.sample.seed, u32(trial))
    })

    (walk, runs)
  })

  Played { day, walks }
}

// The ways on that are down in time often enough, for a group that leaves the junction at this
// minute of the day, however it came there.
fn Played.safe_ways_anywhere(self, junction: Size, leaves: Int) -> List<Way> {
  var is_safe = Map<Way, Bool>()
  for (walk, runs) in @walks {
    at = walk.legs.find_where(leg => leg.from == junction) else continue
    limits = @day.limits_for(walk.way)
    on_time = runs.count(run => {
      limits.allow(leaves * 60 + run[run.size - 1].last_arrival() - run[at].left)
    })

    edit verdict = is_safe.get_or_insert(walk.ahead(@day.route, junction), true)
    verdict = verdict and on_time * 100 >= @day.share * runs.size
  }

  is_safe.keys().filter(way => is_safe.get(way) == true)
}

// Just those that end at the finish.
fn Played.safe_ways(self, junction: Size, leaves: Int) -> List<Way> {
  @safe_ways_anywhere(junction, leaves).filter(way => plain.escape_in(@day.route, way) is none)
}

fn Played.check_entry(self, index: Size, entry: Entry) {
  shortcuts = @day.route.shortcuts
  here = shortcuts[index].from
  too_late = (entry.last_chance?.time else -1) + 1
  expect not @safe_ways(here, too_late).any(way => way.first() == index)

  last = entry.last_chance else return
  expect @safe_ways(here, last.time).has(last.way)

  var due = 0
  match entry.advice {
    :too_far | :always_take => {}
    :no_quicker_than(rival) => {
      expect rival.first() != index and @safe_ways(here, last.time).has(rival)
      return
    }
    :take_after(time, until_then) => {
      expect time < last.time and until_then.first() != index
      expect @safe_ways(here, time).has(until_then)
      expect not @safe_ways(here, time + 1).has(until_then)
      due = time + 1
    }
  }

  // Nobody is sent down while staying on the route would do.
  expect @safe_ways(here, due).all(way => way.any(taken => shortcuts[taken].from == here))
}

test "each printed time and way meets the share in plain runs, and a minute later doesn't" (
  size: u8,
  share: Percent,
  seed: u32,
) {
  var day = any_day(size, share, seed)
  if each(false, true) { day = day.with_escapes() }
  (card, played) = (day.print(), Played(day))
  for junction, row in card.rows[..day.route.sections.size] {
    if row.leave_by is some(time) { expect played.safe_ways(junction, time).has([]) }
    expect not played.safe_ways(junction, (row.leave_by else -1) + 1).has([])
  }

  for index, entry in card.entries { played.check_entry(index, entry) }
}

test "the printed arrivals, percentage and warning are those of plain runs" (
  size: u8,
  share: Percent,
  seed: u32,
) {
  var day = any_day(size, share, seed)
  if each(false, true) { day = day.with_escapes() }
  (card, played) = (day.print(), Played(day))
  runs = played.walks[0].1
  expect card.rows[0].arrivals == [day.start]
  for at, row in card.rows[1..] {
    times = runs.map(run => day.start + run[at].last_arrival().ceil_div(60)).sorted()
    expect row.arrivals
      == [10, 50, 90].map(percent => ClockTime.of(times[(runs.size * percent).ceil_div(100) - 1]))
  }

  on_time = runs.count(run => day.limits.allow(day.start * 60 + run[run.size - 1].last_arrival()))
  expect card.percent_on_time == on_time * 100 / runs.size

  sets_out = day.start + day.route.junctions[0].rest
  (safe, anywhere) = (played.safe_ways(0, sets_out), played.safe_ways_anywhere(0, sets_out))
  expect card.warns_of_no_way == anywhere.is_empty()
  expect card.warns_of_only_escape == (safe.is_empty() and not anywhere.is_empty())
  expect card.urges_shortcut == (not safe.is_empty() and not safe.has([]))
}

// Every time to leave, with -1 where the card has none.
fn times_to_leave(card: Printed) -> List<Int> {
  card.rows.map(row => row.leave_by else -1)
    + card.entries.map((_, entry) => if entry.advice is :take_after(time, _) { time } else { -1 })
    + card.entries.map((_, entry) => entry.last_chance?.time else -1)
}

type Change = earlier_dark | earlier_bus | more_spare | more_dark_spare

test "an earlier bus, an earlier dark or more spare minutes never makes a printed time later" (
  size: u8,
  share: Percent,
  seed: u32,
  change: Change,
) {
  var day = any_day(size, share, seed)
  if each(false, true) { day = day.with_escapes() }
  before = day.print()

  (dark, last_bus) = (day.limits.dark else 1439, day.limits.last_bus else 1439)
  dark_room = dark - day.soonest_dark()
  step = sim.one_of([1, Sim.below(60), Sim.below(1440)])
  match change {
    :earlier_dark => day.limits.dark = ClockTime(max(dark - step, day.soonest_dark()))
    :earlier_bus => day.limits.last_bus = ClockTime(max(last_bus - step, day.soonest_bus()))
    :more_spare => {
      first_bus = min(last_bus, day.escape_buses.values().min() else last_bus)
      more = min(step, first_bus - day.soonest_bus())
      day.limits.spare += if day.limits.dark_spare is none { min(more, dark_room) } else { more }
    }
    :more_dark_spare =>
      day.limits.dark_spare = day.limits.spare_before_dark() + min(step, dark_room)
  }

  check_no_later(before, day.print())
}

test "nor does an earlier bus from one escape's place" (size: u8, share: Percent, seed: u32) {
  day = any_day(size, share, seed).with_escapes()
  before = day.print()
  for index, bus in day.escape_buses {
    step = sim.one_of([1, Sim.below(60), Sim.below(1440)])
    var changed = copy day
    changed.escape_buses[index] = ClockTime(max(bus - step, day.soonest_bus()))
    after = changed.print()
    check_no_later(before, after)
    expect after.rows == before.rows and after.entries == before.entries
  }
}

fn check_no_later(before: Printed, after: Printed) {
  (originals, escape_originals) = (times_to_leave(before), before.escape_times())
  for at, time in times_to_leave(after) { expect time <= originals[at] }
  for purpose, time in after.escape_times() {
    if escape_originals.get(purpose) is some(original) {
      expect time <= original
    } else {
      // An escape may start to gain time on the other ways, but one that was too far still is.
      expect purpose.starts_with("J") or purpose.ends_with("after")
    }
  }
}

// Every way on that has a time that day, with the latest first, and ties as the card breaks them.
fn Played.ranking(self, junction: Size) -> List<Departure> {
  minutes = List.filled_by(1440, minute => minute)
  timed = @safe_ways_anywhere(junction, 0).map(way => {
    too_late = minutes.partition_point(minute => @safe_ways_anywhere(junction, minute).has(way))
    Departure { way, time: too_late - 1 }
  })

  timed.sorted_by(option => {
    escape = plain.escape_in(@day.route, option.way)
    shortcuts = option.way.filter(taken => taken != escape)
    (-option.time, escape is not none, shortcuts.size, escape else 0, shortcuts.reversed())
  })
}

fn Day.names(self, way: Way) -> Text {
  way.map(taken => "S{taken} at J{@route.shortcuts[taken].from}").join(" and ")
}

fn Day.escape_entry(self, index: Size, below: [Size], ranking: [Departure]) -> Text {
  own = ranking.first_where(option => option.way == [index])
    else return "S{index} is too far to be down in time."
  other = ranking.first_where(option => {
    option.way != [index] and not option.way.any(taken => below.has(taken))
  })

  advice = match other {
    none => "always escape by S{index}."
    some(rival) if rival.time < own.time => {
      until = if rival.way.is_empty() { "" } else { " Until then, {@names(rival.way)} will do." }
      "after {clock.format(rival.time)} escape by S{index}.{until}"
    }
    some(rival) if rival.way.is_empty() => "S{index} gains no time on the whole route."
    some(rival) => "S{index} gains no time on {@names(rival.way)}."
  }

  last_bus = @escape_buses.get(index)
  due = clock.format(@limits_for([index]).last_minute())
  bus = if last_bus is some(time) { "last bus {clock.format(time)}" } else { "no bus" }
  "{advice} Last chance {clock.format(own.time)}, to V{index}. Be there by {due} ({bus})."
}

// A tie ranks the finish first, so an escape that's ranked first is later than every way there.
fn Day.head_for_entry(self, own_escapes: [Size], ranking: [Departure]) -> Text? {
  best = try ranking.first_where(option => not option.way.any(taken => own_escapes.has(taken)))
  escape = try plain.escape_in(@route, best.way)
  to_finish = ranking.first_where(option => plain.escape_in(@route, option.way) is none)
  when = if to_finish is some(rival) { "after {clock.format(rival.time)}" } else { "always" }
  "{when} head for V{escape}. Last chance {clock.format(best.time)}, by {@names(best.way)}."
}

fn Played.escape_lines(self) -> List<Text> {
  var lines = List<Text>()
  for here in 0..@day.route.sections.size {
    var escapes = List<Size>(), has_shortcut = false
    for index, shortcut in @day.route.shortcuts {
      if shortcut.from != here { continue }
      if shortcut.escapes_to is none { has_shortcut = true } else { escapes.push(index) }
    }

    if escapes.is_empty() and not has_shortcut { continue }
    ranking = @ranking(here)
    entries = List.filled_by(escapes.size, at => {
      @day.escape_entry(escapes[at], escapes[at + 1..], ranking)
    })

    are_useless = entries.all(entry => entry.contains("gains no time") or entry.contains("too far"))
    if are_useless and @day.head_for_entry(escapes, ranking) is some(entry) {
      lines.push("J{here}: {entry}")
    }

    for entry in entries { lines.push("J{here}: {entry}") }
  }

  lines
}

// Drawn buses seldom give ties. This moves them so that ways from one junction are a minute apart
// at most, where dark and the start allow that.
fn Played.make_ties(edit self) {
  ranking = @ranking(Sim.below(@day.route.sections.size))
  target =
    ranking.first_where(option => plain.escape_in(@day.route, option.way) is none) else return
  for index, bus in copy @day.escape_buses {
    best = ranking.first_where(option => option.way.has(index)) else continue
    moved = bus + target.time - best.time + Sim.below(2)
    @day.escape_buses[index] = ClockTime(moved.clamp(@day.soonest_bus(), 1439))
  }
}

test "the panel of escapes has the last minutes that meet the share in plain runs" (
  size: u8,
  share: Percent,
  seed: u32,
) {
  var played = Played(any_day(size, share, seed).with_escapes())
  if each(false, true) { played.make_ties() }
  expect played.day.print().escape_lines == played.escape_lines()
}

test "wherever the route forks, the card gives the latest time if that's through an escape" (
  size: u8,
  share: Percent,
  seed: u32,
) {
  var played = Played(any_day(size, share, seed).with_escapes())
  if each(false, true) { played.make_ties() }
  (route, lines) = (played.day.route, played.day.print().escape_lines)
  for here in Set.of(route.shortcuts.map(shortcut => shortcut.from)) {
    best = played.ranking(here).first() else continue
    if plain.escape_in(route, best.way) is none { continue }
    wanted = "Last chance {clock.format(best.time)}"
    expect lines.any(line => line.starts_with("J{here}: ") and line.contains(wanted))
  }
}
