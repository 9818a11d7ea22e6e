// What the pocket card says, a panel at a time.
import ./clock { ClockTime, Minutes }
import ./deadline { Deadline }
import ./departure { Aim, Departure }
import ./forecast { Forecast }
import ./hike { Hike, Junction, Shortcut, Way }
import ./plan { Plan }
import ./tally { Percent, Tally }
import ./trials { Trials }
import ./typeset { tidy, wrap, wrap_indented }
import ./visits

const next_day = "next day"

type Card {
  plan: Plan,
  sample: Trials,
  on_time: Percent,
  outlook: Forecast,
  junction_names: List<Text>,
}

pub fn make(plan: Plan, sample: Trials, on_time: Percent) -> Text {
  lay_out(plan, sample, on_time, Forecast(plan.hike, sample, on_time))
}

pub fn lay_out(written: Plan, sample: Trials, on_time: Percent, take outlook: Forecast) -> Text {
  plan = with_tidy_text(written)
  card = Card { plan, sample, on_time, outlook, junction_names: visits.names(plan.hike) }
  typeset.join_panels([
    card.heading(),
    card.timetable(),
    card.turnarounds(),
    card.escapes(),
    card.small_print(),
  ])
}

fn with_tidy_text(plan: Plan) -> Plan {
  route = plan.hike
  junctions = route.junctions.map(junction => Junction { ..junction, name: tidy(junction.name) })
  shortcuts = route.shortcuts.map(shortcut => {
    Shortcut { ..shortcut, name: tidy(shortcut.name), escapes_to: shortcut.escapes_to.map(tidy) }
  })

  Plan { ..plan, title: plan.title.map(tidy), hike: Hike { ..route, junctions, shortcuts } }
}

fn Card.heading(self) -> Text {
  var text = ""
  if @plan.title is some(title) { text += wrap(title) }
  due = @plan.deadline
  text += wrap("Start {clock.format(@plan.start)}. Be down by {clock.format(due.time)}.")
  text += reasons(due)

  finish = @outlook.arrivals[@outlook.arrivals.size - 1]
  percent_on_time = finish.trials_within(due.time - @plan.start) * 100 / finish.trials()
  text += wrap("The whole route is on time in {percent_on_time}% of trials.")
  if percent_on_time < @on_time { text += wrap(@warning()) }
  text
}

// Says what to do about a planned route that misses the share.
fn Card.warning(self) -> Text {
  sets_out = @plan.start + @plan.hike.junctions[0].rest
  if @plan.deadline.leave_by(@outlook.quickest.minutes) is some(latest) and sets_out <= latest {
    return "That's under {@on_time}%: be ready to take a shortcut."
  }

  can_escape = @latest(0, :any_escape) is some(escape) and sets_out <= escape.time
  ways = if can_escape { "only an escape" } else { "no way down" }
  "WARNING: {ways} reaches {@on_time}%. Start earlier, or plan a shorter walk."
}

fn Card.latest(self, junction: Size, aim: Aim) -> Departure? {
  departure.latest(@plan, @outlook.exits[junction], aim)
}

// The bus and dark share a bracket, unless dark has spare minutes of its own.
fn reasons(due: Deadline) -> Text {
  var bus = List<Text>()
  if due.last_bus is some(time) { bus.push("last bus {clock.format(time)}") }
  dark = due.dark else return bracket(bus, due.spare)
  nightfall = "dark {clock.format(dark.time)}"
  dark_spare = dark.spare else return bracket(bus + [nightfall], due.spare)
  bus_line = if bus.is_empty() { "" } else { bracket(bus, due.spare) }
  bus_line + bracket([nightfall], dark_spare)
}

fn bracket(take limits: List<Text>, spare: Minutes) -> Text {
  if spare > 0 { limits.push("{spare} min spare") }
  wrap("({limits.join(", ")})")
}

fn Card.timetable(self) -> Text {
  var rows: List<List<Text>> = [["Junction", "Arrive", "Range", "Rest", "Leave by"]]
  for at, junction in @plan.hike.junctions {
    rows.push([
      @junction_names[at],
      @arrival(at, 50),
      if at == 0 { "" } else { @range(at) },
      if junction.rest == 0 { "" } else { "{junction.rest}" },
      if at < @plan.hike.sections.size { @leave_by(@outlook.whole_route[at]) } else { "" },
    ])
  }

  typeset.fit_table(rows, [:left, :right, :left, :right, :right])
}

fn Card.range(self, junction: Size) -> Text {
  early = @arrival(junction, 10)
  if early == next_day { early } else { "{early}-{@arrival(junction, 90)}" }
}

// The time by which this share of the trials had reached a junction.
fn Card.arrival(self, junction: Size, share: Percent) -> Text {
  minutes = if junction == 0 { 0 } else { @outlook.arrivals[junction - 1].percentile(share) }
  time = ClockTime.of(@plan.start + minutes) else return next_day
  clock.format(time)
}

fn Card.leave_by(self, walk: Minutes) -> Text {
  time = @plan.deadline.leave_by(walk) else return "too far"
  clock.format(time)
}

fn Card.turnarounds(self) -> Text {
  List.filled_by(@plan.hike.shortcuts.size, index => @turnaround(index)).join("")
}

fn Card.turnaround(self, index: Size) -> Text {
  shortcut = @plan.hike.shortcuts[index]
  here = @junction_names[shortcut.from]
  turn = @outlook.turnarounds[index] else return ""
  last_chance = @plan.deadline.leave_by(turn.taking.minutes) else return @too_far(shortcut)

  var text = ""
  if not turn.saves_time() {
    text = wrap("{here}: {shortcut.name} is no quicker than {@describe_way(turn.otherwise.way)}.")
  } else if @plan.deadline.leave_by(turn.otherwise.minutes) is some(time) {
    text = wrap("{here}: after {clock.format(time)} take {shortcut.name}.")
    text += @until_then(turn.otherwise.way)
  } else {
    text = wrap("{here}: always take {shortcut.name}.")
  }

  onward = turn.taking.way[1..]
  and_then = if onward.is_empty() { "" } else { ", then take {@describe_way(onward)}" }
  destination = @junction_names[shortcut.to]
  text + last_chance_line(last_chance, "to {destination}{and_then}")
}

fn Card.too_far(self, shortcut: Shortcut) -> Text {
  wrap("{@junction_names[shortcut.from]}: {shortcut.name} is too far to be down in time.")
}

fn Card.escapes(self) -> Text {
  shortcuts = @plan.hike.shortcuts
  indexes = List.filled_by(shortcuts.size, index => Size(index))
  var text = ""
  for fork in indexes.chunks_by(index => shortcuts[index].from) {
    text += @head_for(shortcuts[fork[0]].from)
    escapes = fork.filter(index => shortcuts[index].is_escape())
    for index in escapes { text += @escape(index) }
  }

  text
}

fn Card.escape(self, index: Size) -> Text {
  escape = @plan.hike.shortcuts[index]
  here = @junction_names[escape.from]
  last_chance = @latest(escape.from, :escape(index)) else return @too_far(escape)
  otherwise = @latest(escape.from, :instead_of(index))

  var text = ""
  if otherwise is some(rival) and last_chance.time <= rival.time {
    text = wrap("{here}: {escape.name} gains no time on {@describe_way(rival.way)}.")
  } else {
    text = wrap("{here}: {when_too_late_for(otherwise)} escape by {escape.name}.")
    if otherwise is some(rival) { text += @until_then(rival.way) }
  }

  due = @plan.deadline_at(:escape(index))
  bus = if due.last_bus is some(time) { "last bus {clock.format(time)}" } else { "no bus" }
  text += last_chance_line(last_chance.time, "to {@place(last_chance)}")
  text + wrap_indented("Be there by {clock.format(due.time)} ({bus}).")
}

fn Card.head_for(self, junction: Size) -> Text {
  last_chance = departure.head_for(@plan, @outlook.exits[junction], junction) else return ""
  otherwise = @latest(junction, :finish)
  here = @junction_names[junction]
  wrap("{here}: {when_too_late_for(otherwise)} head for {@place(last_chance)}.")
    + last_chance_line(last_chance.time, "by {@describe_way(last_chance.way)}")
}

fn when_too_late_for(otherwise: Departure?) -> Text {
  if otherwise is some(rival) { "after {clock.format(rival.time)}" } else { "always" }
}

fn Card.place(self, escaping: Departure) -> Text {
  escape = @plan.hike.shortcuts[escaping.way[escaping.way.size - 1]]
  escape.escapes_to else panic("the way ends with an escape")
}

fn Card.until_then(self, way: Way) -> Text {
  if way.is_empty() { "" } else { wrap_indented("Until then, {@describe_way(way)} will do.") }
}

fn last_chance_line(time: ClockTime, directions: Str) -> Text {
  wrap_indented("Last chance {clock.format(time)}, {directions}.")
}

// As in "Miners' path at Windy col and Steps at Tarn".
fn Card.describe_way(self, way: Way) -> Text {
  if way.is_empty() { return "the whole route" }
  names = way.map(index => {
    shortcut = @plan.hike.shortcuts[index]
    "{shortcut.name} at {@junction_names[shortcut.from]}"
  })

  names.join(" and ")
}

fn Card.small_print(self) -> Text {
  walkers = @plan.hike.walkers.size.with_noun("walker", "walkers")
  wrap("Arrive: when the last walker is likely to be in.")
    + wrap("Range: covers 8 in 10 trials.")
    + wrap("Leave by: the latest time for the whole route.")
    + wrap("Each time to leave is on time in {@on_time}% of trials.")
    + wrap("On a slow day the chance is less: turn sooner.")
    + wrap("{walkers}, {@sample.count.with_noun("trial", "trials")}, seed {@sample.seed}.")
}
