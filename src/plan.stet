// Reads the leader's plan. README.md describes the format.
import unicode
import ./clock { ClockTime, Minutes }
import ./deadline { Dark, Deadline }
import ./fields { Fields, Mistake, cut_first_word, read_dark, read_minutes, read_time }
import ./hike { Ending, Hike, Junction, Shortcut, Terrain, Walker }
import ./spelling

// Alpine signposts assume 4 km/h on the flat, 300 m/h up and 500 m/h down. A walker who gives only
// a pace gets rates in the same proportion.
const meters_up_per_km: F32 = 75.0
const meters_down_per_km: F32 = 125.0
const usual_tiring: F32 = 20.0

pub data Plan {
  title: Text?,
  start: ClockTime,
  deadline: Deadline,
  hike: Hike,
  // By each escape's index among the shortcuts.
  escape_deadlines: Map<Size, Deadline> = Map(),
}
  where start < deadline.time,
    every index, shortcut in hike.shortcuts { escape_deadlines.has(index) == shortcut.is_escape() },
    every _, due in escape_deadlines { due.dark == deadline.dark and due.spare == deadline.spare }

pub fn Plan.deadline_at(self, ending: Ending) -> Deadline {
  match ending {
    :finish => @deadline
    :escape(index) => @escape_deadlines.get(index) else panic("an escape has a deadline")
  }
}

type Keyword = title | dark | bus | spare | walker | start | section | rest | shortcut | escape

// A shortcut or an escape, as it's written. Each needs the whole route before it can be connected.
type Turnoff { line_number: Int, name: Text, from: Size, to: Destination, terrain: Terrain }

type Destination = junction(name: Text) | valley(Valley)

// Where an escape ends.
type Valley { name: Text, last_bus: ClockTime? }

// What the lines so far have said.
type Draft {
  title: Text? = none,
  start: ClockTime? = none,
  dark: Dark? = none,
  last_bus: ClockTime? = none,
  spare: Minutes? = none,
  walkers: List<Walker> = [],
  junctions: List<Junction> = [],
  sections: List<Terrain> = [],
  turnoffs: List<Turnoff> = [],
  // The card calls a turnoff by its junction and its name, so no two may share both.
  turnoff_keys: Set<(Size, Text)> = Set(),
}

pub fn parse(text: Str) -> Plan {
  var draft = Draft {}
  for index, line in split_lines(text.trim_prefix("\u{feff}")) {
    line_number = index + 1
    draft.add_line(unicode.trim(line), line_number) catch mistake {
      fail on_line(line_number, mistake.message)
    }
  }

  draft.finish()
}

// An editor may show any of these as a new line, so a comment has to end there too.
fn split_lines(text: Str) -> List<Text> {
  unix = text.replace("\r\n", "\n")
  lines = unicode.split_where(unix, c => c is '\n'..='\r' | '\u{85}' | '\u{2028}' | '\u{2029}')
  lines.map(line => copy line)
}

fn on_line(line_number: Int, message: Str) -> Mistake {
  Mistake { message: "line {line_number}: {message}" }
}

fn Draft.add_line(edit self, line: Str, line_number: Int) {
  if line.is_empty() or line.starts_with("#") { return }
  (word, text) = cut_first_word(line)
  keyword = Keyword.from_name(word.lower_ascii()) else {
    keywords = Keyword.all.map(known => known.name).join(", ")
    fail Mistake { message: "\"{word}\" isn't one of: {keywords}" }
  }

  match keyword {
    :title => set_once(edit @title, copy text, keyword)
    :dark => set_once(edit @dark, read_dark(text), keyword)
    :bus => set_once(edit @last_bus, read_time(text), keyword)
    :spare => set_once(edit @spare, read_minutes(text), keyword)
    :walker => @walkers.push(read_walker(Fields(text)))
    :start => @add_start(Fields(text))
    :section => @add_section(Fields(text))
    :rest => @add_rest(read_minutes(text))
    :shortcut => @add_shortcut(Fields(text), line_number)
    :escape => @add_escape(Fields(text), line_number)
  }
}

fn set_once<T>(edit setting: T?, take value: T, keyword: Keyword) {
  if setting is not none {
    fail Mistake { message: "there's already a {keyword.name} line" }
  }

  setting = value
}

fn read_walker(take line: Fields) -> Walker {
  km_per_hour = line.required(:pace)
  walker = Walker {
    km_per_hour,
    meters_up_per_hour: line.optional(:ascent_rate) else (km_per_hour * meters_up_per_km),
    meters_down_per_hour: line.optional(:descent_rate) else (km_per_hour * meters_down_per_km),
    tiring: line.optional(:tiring) else usual_tiring,
  }

  line.refuse_unread()
  walker
}

fn read_terrain(edit line: Fields) -> Terrain {
  Terrain {
    km: line.required(:distance),
    meters_up: line.optional(:ascent) else 0.0,
    meters_down: line.optional(:descent) else 0.0,
  }
}

// The junction that the route has reached so far.
fn Draft.current_junction(self) -> Size {
  Size.of(@junctions.size - 1) else fail Mistake { message: "the start line has to come first" }
}

fn Draft.add_start(edit self, take line: Fields) {
  set_once(edit @start, line.time(), :start)
  line.refuse_unread()
  @junctions.push(Junction { name: line.name })
}

fn Draft.add_section(edit self, take line: Fields) {
  _ = @current_junction()
  @sections.push(read_terrain(edit line))
  line.refuse_unread()
  @junctions.push(Junction { name: line.name })
}

fn Draft.add_rest(edit self, minutes: Minutes) {
  at = @current_junction()
  edit junction = @junctions[at]
  if junction.rest > 0 {
    fail Mistake { message: "there's already a rest at {junction.name}" }
  }

  junction.rest = minutes
}

fn Draft.add_shortcut(edit self, take line: Fields, line_number: Int) {
  from = @current_junction()
  place = line.destination()
  terrain = read_terrain(edit line)
  line.refuse_unread()
  @add_turnoff(Turnoff { line_number, name: line.name, from, to: :junction(place), terrain })
}

fn Draft.add_escape(edit self, take line: Fields, line_number: Int) {
  from = @current_junction()
  place = line.destination_off_route()
  terrain = read_terrain(edit line)
  valley = Valley { name: place, last_bus: line.bus() }
  line.refuse_unread()
  @add_turnoff(Turnoff { line_number, name: line.name, from, to: :valley(valley), terrain })
}

fn Draft.add_turnoff(edit self, take turnoff: Turnoff) {
  if not @turnoff_keys.add((turnoff.from, spelling.key(turnoff.name))) {
    here = @junctions[turnoff.from].name
    fail Mistake { message: "there's already a shortcut called {turnoff.name} at {here}" }
  }

  @turnoffs.push(turnoff)
}

fn Draft.connect(self, turnoff: Turnoff) -> Shortcut {
  Turnoff { name, from, terrain, .. } = turnoff
  match turnoff.to {
    :junction(place) => Shortcut { name, from, to: @next_visit(place, turnoff), terrain }
    :valley(valley) => Shortcut { name, from, to: @sections.size, terrain, escapes_to: valley.name }
  }
}

// A route may pass a place twice, so a shortcut leads to the next junction with that name.
fn Draft.next_visit(self, place: Str, shortcut: Turnoff) -> Size {
  wanted = spelling.key(place)
  for at in shortcut.from + 1..@junctions.size {
    if spelling.key(@junctions[at].name) == wanted { return at }
  }

  here = @junctions[shortcut.from].name
  fail on_line(shortcut.line_number, "no section after {here} ends at \"{place}\"")
}

fn Draft.deadline_for(self, last_bus: ClockTime?, start: ClockTime) -> Deadline {
  if Deadline.from(@dark, last_bus, @spare else 0) is some(due) and start < due.time { return due }
  fail Mistake { message: "the deadline isn't after the start. Times are on the 24-hour clock" }
}

// The last bus from each valley so far, by the key of its name.
type Buses = Map<Text, ClockTime?>

// This has to wait for the whole plan, since the finish and the dark line may come after an escape.
fn Draft.escape_deadlines(self, start: ClockTime) -> Map<Size, Deadline> {
  finish_key = spelling.key(@junctions[@sections.size].name)
  var deadlines = Map<Size, Deadline>(), buses: Buses = Map()
  for index, turnoff in @turnoffs {
    :valley(valley) = turnoff.to else continue
    {
      @check_escape(turnoff.from, valley, finish_key, edit buses)
      deadlines[index] = @deadline_for(valley.last_bus, start)
    } catch mistake {
      fail on_line(turnoff.line_number, mistake.message)
    }
  }

  deadlines
}

fn Draft.check_escape(self, from: Size, valley: Valley, finish_key: Str, edit buses: Buses) {
  if valley.last_bus is none and @dark is none {
    fail Mistake { message: "an escape with no bus needs a dark line" }
  }

  key = spelling.key(valley.name)
  if from == @sections.size or key == finish_key {
    fail Mistake { message: "an escape can't begin or end at the finish" }
  }

  if buses.get_or_insert(key, valley.last_bus) != valley.last_bus {
    fail Mistake { message: "there's already a different bus for {valley.name}" }
  }
}

fn Draft.finish(self) -> Plan {
  start = @start else fail missing("start")
  if @sections.is_empty() { fail missing("section") }
  if @walkers.is_empty() { fail missing("walker") }
  if @dark is none and @last_bus is none { fail missing("dark or a bus") }
  if @junctions[@sections.size].rest > 0 {
    fail Mistake { message: "the route ends with a rest. For time at the finish, use a spare line" }
  }

  due = @deadline_for(@last_bus, start)
  escape_deadlines = @escape_deadlines(start)

  // allow(slow-guard): a hike is built once.
  route = Hike {
    walkers: @walkers,
    junctions: @junctions,
    sections: @sections,
    shortcuts: @turnoffs.map(turnoff => @connect(turnoff)),
  }

  Plan { title: @title, start, deadline: due, hike: route, escape_deadlines }
}

fn missing(keyword: Str) -> Mistake { Mistake { message: "the plan needs a {keyword} line" } }
