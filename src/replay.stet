// Plays exactly the trials that the survey's bounds leave in doubt. The ways form a tree, so those
// that begin alike are played together until they part.
part proofs/counting_sort

import masks
import cpu/simd512
import ./cast { Cast, Role }
import ./course { Course, Lane, Row, Trail, WideRow, lane_count, store }
import ./gauge { Gauge }
import ./outings { Outings }
import ./survey { Survey }

// Where a way's time goes: to a gauge's row, counting from when the group left a junction.
pub data Reading { gauge: u32, approach: u32, from: u32 }

// One way, and all those that add later shortcuts to it.
pub type Branch {
  // The way's last shortcut. The planned route, at the root, has none and ignores this.
  shortcut: Size = 0,
  // The first gauge that reads any of these ways.
  first_gauge: Size = 0,
  readings: List<Reading> = [],
  // In the order of their shortcuts.
  forks: List<Branch> = [],
}

pub fn Branch.new() -> Branch { Branch {} }

// Readings have to be added in the order of their gauges.
pub fn Branch.add(edit self, way: [Size], reading: Reading) {
  if way.is_empty() { return @readings.push(reading) }
  at = @forks.partition_point(fork => fork.shortcut < way[0])
  if at == @forks.size or @forks[at].shortcut != way[0] {
    @forks.insert(at, Branch { shortcut: way[0], first_gauge: reading.gauge })
  }

  @forks[at].add(way[1..], reading)
}

// A trial that the gauges before `depth` haven't counted.
type Doubt { key: u32, depth: u32, first_role: Size, end_role: Size }

// Keeps trials until there are enough to batch those that are alike.
pub type Replay {
  doubts: List<Doubt> = [],
  roles: List<Role> = [],
  // For sorting roles, where the next one that's needed until each junction goes.
  places: List<u32>,
  walkers: Cast,
  // The group on the planned route, then on the way that has turned off from that, and so on.
  groups: List<Outings>,
  // When the way that's being played left each junction.
  departures: List<WideRow>,
}

spec fn Doubt.misses_nobody(self, roles: [Role], trails: Course) -> Bool {
  @first_role <= @end_role <= roles.size
    and cast.are_in_order(roles[@first_role..@end_role])
    and cast.miss_nobody(roles[@first_role..@end_role], trails, @key)
}

// Each trial that's waiting has a role for every walker who might be last in it.
pub spec fn Replay.misses_nobody(self, trails: Course) -> Bool {
  every doubt in @doubts { doubt.misses_nobody(@roles, trails) }
}

pub fn Replay.clear(edit self) {
  claim every trails: Course { @misses_nobody(trails) }

  @doubts.clear()
  @roles.clear()
}

pub fn Replay.new(trails: Course) -> Replay {
  Replay {
    places: List.filled(trails.sections.size + 1, u32(0)),
    walkers: Cast(trails),
    groups: [],
    departures: List.filled(trails.sections.size, [0.0; lane_count]),
  }
}

// Keeps one lane's trial, to be counted by the gauges before `depth`.
pub fn Replay.keep(edit self, trails: Course, surveyed: Survey, lane: Lane, depth: Size) {
  proved require surveyed.knows_needs(trails), @misses_nobody(trails)
  claim @misses_nobody(trails)

  first_role = @roles.size
  @roles.grow_by(trails.walker_count, Role { who: 0, until: 0 })
  end_role = first_role + sort_roles(surveyed, lane, edit @places, edit @roles[first_role..])
  @roles.truncate(end_role)

  prove cast.miss_nobody(@roles[first_role..end_role], trails, surveyed.keys[lane])
  @doubts.push(Doubt { key: surveyed.keys[lane], depth: u32(depth), first_role, end_role })
}

// Gives each walker a role, and returns how many of those are needed at all. This is a counting
// sort, since a sort that compares mispredicts a branch for most walkers.
inline fn sort_roles(surveyed: Survey, lane: Lane, edit places: [u32], edit roles: [Role]) -> Size {
  spec needs = surveyed.needs(lane)
  proved require roles.size == needs.size
  claim result <= roles.size and cast.are_in_order(roles)
  claim every who, until in needs {
    until == 0 or any at in 0..result { roles[at].who == who and roles[at].until == until }
  }

  places.fill(0)
  for who in 0..roles.size {
    invariant every junction, count in places {
      count == next_place(needs, junction, who) - block_start(needs, junction)
    }

    invariant every done in 0..who { needs[done] < places.size }

    places[surveyed.needed_until(who, lane)] += 1
  }

  var role_count: u32 = 0
  for junction, edit place in reverse places {
    invariant role_count == block_start(needs, junction - 1)
    invariant every other, count in places {
      start = block_start(needs, other)
      count == if other >= junction { start } else { next_place(needs, other, needs.size) - start }
    }

    proof blocks_adjoin(needs, junction)
    (place, role_count) = (role_count, role_count + place)
  }

  needed = places[0]
  for who in 0..roles.size {
    // Each junction's block fills from its start, with the walkers who are needed until then.
    invariant are_placed(needs, roles, places, who)

    role = Role { who: u32(who), until: surveyed.needed_until(who, lane) }
    proof placing_harms_no_other(needs, roles, places, role)
    roles[places[role.until]] = role
    places[role.until] += 1
  }

  proof all_placed_are_in_order(needs, roles, places)
  prove every who, until in needs { until == 0 or next_place(needs, until, who) < needed } by {
    blocks_are_apart(needs, until, 0, who + 1)
  }

  needed
}

// Plays and counts the trials that have been kept.
pub fn Replay.play(edit self, trails: Course, tree: Branch, edit gauges: [Gauge]) {
  proved require @misses_nobody(trails)

  // Gauges at later junctions have more approaches, so a batch's deepest trial sets its cost.
  @doubts.sort_by_int(doubt => -Int(doubt.depth))
  @groups.grow_to(tree.height(), Outings())
  for first in 0..@doubts.size by lane_count {
    var depths = [u32(0); lane_count]
    @walkers.clear()
    for lane, doubt in @doubts[first..].first_items(lane_count) {
      invariant are_seated(@walkers, trails, depths)

      @walkers.assign(lane, doubt.key, @roles[doubt.first_role..doubt.end_role])
      depths[lane] = doubt.depth
    }

    @walkers.draw_day(trails)
    @groups[0].start(@walkers)
    tree.play(trails, 0, depths, edit @walkers, edit @groups, edit @departures, edit gauges)
  }
}

// A lane with no depth has no trial, and isn't counted.
spec fn are_seated(walkers: Cast, trails: Course, depths: [u32; lane_count]) -> Bool {
  every k in 0..lane_count { depths[k] == 0 or walkers.misses_nobody(trails, k) }
}

fn Branch.height(self) -> Size { 1 + (@forks.map(fork => fork.height()).max() else 0) }

// Goes on from `junction`, which the first of `groups` has reached. The first lane is the deepest.
simd fn Branch.play(
  self,
  trails: Course,
  junction: Size,
  depths: [u32; lane_count],
  edit walkers: Cast,
  edit groups: [Outings],
  edit departures: [WideRow],
  edit gauges: [Gauge],
) {
  proved require are_seated(walkers, trails, depths)
  claim are_seated(walkers, trails, depths)

  depth = depths[0]
  var next = junction
  for fork in @forks {
    if fork.first_gauge >= depth { continue }
    shortcut = trails.shortcuts[fork.shortcut]
    follow(trails.sections[next..shortcut.from + 1], edit walkers, edit groups[0], edit departures)
    next = shortcut.from + 1

    walkers.draw(shortcut)
    groups[1].turn_off(groups[0], walkers, shortcut)
    fork.play(
      trails,
      shortcut.to,
      depths,
      edit walkers,
      edit groups[1..],
      edit departures,
      edit gauges,
    )
  }

  if @readings.is_empty() or @readings[0].gauge >= depth { return }
  follow(trails.sections[next..], edit walkers, edit groups[0], edit departures)
  count(@readings, groups[0], departures, depths, edit gauges)
}

simd fn count(
  readings: [Reading],
  group: Outings,
  departures: [WideRow],
  depths: [u32; lane_count],
  edit gauges: [Gauge],
) {
  simd512.enable()
  var down = [0.0; lane_count]
  for k in 0..lane_count { down[k] = group.arrived(k) }
  for reading in readings {
    index = reading.gauge
    lanes = masks.bitmask_x32(k => index < depths[k])
    if lanes == 0 { break }
    gauges[index].add(reading.approach, seconds_between(departures[reading.from], down), lanes)
  }
}

inline fn seconds_between(start: WideRow, end: WideRow) -> Row {
  var seconds = [F32(0); lane_count]
  for k in 0..lane_count { seconds[k] = F32(end[k] - start[k]) }
  seconds
}

inline fn follow(
  sections: [Trail],
  edit walkers: Cast,
  edit group: Outings,
  edit departures: [WideRow],
) {
  for section in sections {
    walkers.draw(section)
    group.advance(walkers, section)
    store(edit departures[section.from], group.left)
  }
}
