// Plays exactly the trials that the survey's bounds leave in doubt. The ways form a tree, so those
// that begin alike are played together until they part.
import masks
import cpu/simd512
import ./cast { Cast, Role }
import ./course { Course, Row, Trail, WideRow, lane_count, store }
import ./gauge { Gauge }
import ./outings { Outings }
import ./survey { Survey }

// Where a way's time goes: to a gauge's row, counting from when the group left a junction.
pub data Reading { gauge: u32, approach: u32, from: u32 }

// One way, and all those that add later shortcuts to it.
pub type Branch {
  // The way's last shortcut. The planned route, at the root, has none and ignores this.
  shortcut: Size = 0,
  // The first gauge that reads any of these ways.
  first_gauge: Size = 0,
  readings: List<Reading> = [],
  // In the order of their shortcuts.
  forks: List<Branch> = [],
}

pub fn Branch.new() -> Branch { Branch {} }

// Readings have to be added in the order of their gauges.
pub fn Branch.add(edit self, way: [Size], reading: Reading) {
  if way.is_empty() { return @readings.push(reading) }
  at = @forks.partition_point(fork => fork.shortcut < way[0])
  if at == @forks.size or @forks[at].shortcut != way[0] {
    @forks.insert(at, Branch { shortcut: way[0], first_gauge: reading.gauge })
  }

  @forks[at].add(way[1..], reading)
}

// A trial that the gauges before `depth` haven't counted.
type Doubt { key: u32, depth: u32, first_role: Size, end_role: Size }

// Keeps trials until there are enough to batch those that are alike.
pub type Replay {
  doubts: List<Doubt> = [],
  roles: List<Role> = [],
  // For sorting roles, where the next one that's needed until each junction goes.
  places: List<u32>,
  walkers: Cast,
  // The group on the planned route, then on the way that has turned off from that, and so on.
  groups: List<Outings>,
  // When the way that's being played left each junction.
  departures: List<WideRow>,
}

pub fn Replay.new(trails: Course) -> Replay {
  Replay {
    places: List.filled(trails.sections.size + 1, u32(0)),
    walkers: Cast(trails),
    groups: [],
    departures: List.filled(trails.sections.size, [0.0; lane_count]),
  }
}

// Keeps one lane's trial, to be counted by the gauges before `depth`.
pub fn Replay.keep(edit self, trails: Course, surveyed: Survey, lane: Size, depth: Size) {
  // This is a counting sort, since a sort that compares mispredicts a branch for most walkers.
  edit places = @places[..]
  places.fill(0)
  for who in 0..trails.walker_count { places[surveyed.needed_until(who, lane)] += 1 }
  var role_count: u32 = 0
  for edit place in reverse places { (place, role_count) = (role_count, role_count + place) }

  first_role = @roles.size
  end_role = first_role + places[0]
  @roles.grow_by(trails.walker_count, Role { who: 0, until: 0 })
  edit roles = @roles[first_role..]
  for who in 0..trails.walker_count {
    until = surveyed.needed_until(who, lane)
    roles[places[until]] = Role { who: u32(who), until }
    places[until] += 1
  }

  @roles.truncate(end_role)
  @doubts.push(Doubt { key: surveyed.keys[lane], depth: u32(depth), first_role, end_role })
}

// Plays and counts the trials that are waiting.
pub fn Replay.play(edit self, trails: Course, tree: Branch, edit gauges: [Gauge]) {
  // Gauges at later junctions have more approaches, so a batch's deepest trial sets its cost.
  @doubts.sort_by_int(doubt => -Int(doubt.depth))
  @groups.grow_to(tree.height(), Outings())
  for batch in @doubts.chunks(lane_count) {
    var depths = [u32(0); lane_count]
    @walkers.clear()
    for lane, doubt in batch {
      @walkers.assign(lane, doubt.key, @roles[doubt.first_role..doubt.end_role])
      depths[lane] = doubt.depth
    }

    @walkers.draw_day(trails)
    @groups[0].start(@walkers)
    tree.play(trails, 0, depths, edit @walkers, edit @groups, edit @departures, edit gauges)
  }

  @doubts.clear()
  @roles.clear()
}

fn Branch.height(self) -> Size { 1 + (@forks.map(fork => fork.height()).max() else 0) }

// Goes on from `junction`, which the first of `groups` has reached. The first lane is the deepest.
simd fn Branch.play(
  self,
  trails: Course,
  junction: Size,
  depths: [u32; lane_count],
  edit walkers: Cast,
  edit groups: [Outings],
  edit departures: [WideRow],
  edit gauges: [Gauge],
) {
  depth = depths[0]
  var next = junction
  for fork in @forks {
    if fork.first_gauge >= depth { continue }
    shortcut = trails.shortcuts[fork.shortcut]
    follow(trails.sections[next..shortcut.from + 1], edit walkers, edit groups[0], edit departures)
    next = shortcut.from + 1

    walkers.draw(shortcut)
    groups[1].turn_off(groups[0], walkers, shortcut)
    fork.play(
      trails,
      shortcut.to,
      depths,
      edit walkers,
      edit groups[1..],
      edit departures,
      edit gauges,
    )
  }

  if @readings.is_empty() or @readings[0].gauge >= depth { return }
  follow(trails.sections[next..], edit walkers, edit groups[0], edit departures)
  count(@readings, groups[0], departures, depths, edit gauges)
}

simd fn count(
  readings: [Reading],
  group: Outings,
  departures: [WideRow],
  depths: [u32; lane_count],
  edit gauges: [Gauge],
) {
  simd512.enable()
  var down = [0.0; lane_count]
  for k in 0..lane_count { down[k] = group.arrived(k) }
  for reading in readings {
    index = reading.gauge
    lanes = masks.bitmask_x32(k => index < depths[k])
    if lanes == 0 { break }
    gauges[index].add(reading.approach, seconds_between(departures[reading.from], down), lanes)
  }
}

inline fn seconds_between(start: WideRow, end: WideRow) -> Row {
  var seconds = [F32(0); lane_count]
  for k in 0..lane_count { seconds[k] = F32(end[k] - start[k]) }
  seconds
}

inline fn follow(
  sections: [Trail],
  edit walkers: Cast,
  edit group: Outings,
  edit departures: [WideRow],
) {
  for section in sections {
    walkers.draw(section)
    group.advance(walkers, section)
    store(edit departures[section.from], group.left)
  }
}
