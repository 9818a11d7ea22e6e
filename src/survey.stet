// Goes over each trail once, for a batch of outings, one in each SIMD lane. That plays the planned
// route exactly, and bounds the time of every other way.
//
// A trail's luck is the same on every way, so ways differ only in how tired each walker is. The
// survey keeps the least and the most that they could be, whichever way the group came.
part proofs/planned_route

import ./course {
  Course, Lane, LuckRow, Pace, Row, Trail, WideRow, half_recovery, lane_count, larger, leg_seconds,
  longest_leg, ready_after, recovered, smaller, store,
}
import ./hike { Way }
import ./interval { Interval, Regrouping }
import ./luck
import ./model { Outing }

data Span { least: Row = [0.0; lane_count], most: Row = [0.0; lane_count] }
data WideSpan { least: WideRow = [0.0; lane_count], most: WideRow = [0.0; lane_count] }

const no_span = Span { least: [F32.infinity(); lane_count] }

inline fn Span.lane(self, k: Lane) -> Interval { Interval { least: @least[k], most: @most[k] } }

inline fn Span.set_lane(edit self, k: Lane, bounds: Interval) {
  @least[k] = bounds.least
  @most[k] = bounds.most
}

// One walker, in every lane. The tiredness is from when they set out on the latest section, and the
// seconds are those that they took for it.
type Member {
  day_factor: Row = [0.0; lane_count],
  tiredness: Row = [0.0; lane_count],
  seconds: Row = [0.0; lane_count],
  any_tiredness: Span = Span {},
  any_seconds: Span = Span {},
  needed_until: [u32; lane_count] = [0; lane_count],
}

// Bounds on the seconds from leaving each junction until the last member is down.
pub type Bounds {
  whole_route: List<WideSpan>,
  // What taking each shortcut adds to that.
  changes: List<WideSpan>,
}

pub inline fn Bounds.least(self, from: Size, way: Way) -> Row {
  var sum = @whole_route[from].least
  for taken in way {
    for k in 0..lane_count { sum[k] += @changes[taken].least[k] }
  }

  narrow(sum)
}

pub inline fn Bounds.most(self, from: Size, way: Way) -> Row {
  var sum = @whole_route[from].most
  for taken in way {
    for k in 0..lane_count { sum[k] += @changes[taken].most[k] }
  }

  narrow(sum)
}

// This is exact for any time under 194 days, and only the first day counts.
inline fn narrow(wide: WideRow) -> Row {
  var row = [F32(0); lane_count]
  for k in 0..lane_count { row[k] = F32(wide[k]) }
  row
}

// Can be played again and again, without allocating.
pub type Survey {
  pub readonly keys: [u32; lane_count] = [0; lane_count],
  // On the planned route, the seconds from the start until the last member ends each section.
  pub readonly arrivals: List<Row>,
  pub readonly bounds: Bounds,
  members: List<Member>,
  // Each walker's seconds for the latest shortcut.
  aside: List<Span>,
  // For each junction that shortcuts rejoin at, how tired they leave each walker after its rest.
  rejoining: List<List<Span>>,
}

pub fn Survey.new(trails: Course) -> Survey {
  var rejoining = List.filled(trails.sections.size, List<Span>())
  for shortcut in trails.shortcuts {
    if shortcut.to < rejoining.size {
      rejoining[shortcut.to] = List.filled(trails.walker_count, no_span)
    }
  }

  Survey {
    arrivals: List.filled(trails.sections.size, [F32(0); lane_count]),
    bounds: Bounds {
      whole_route: List.filled(trails.sections.size + 1, WideSpan {}),
      changes: List.filled(trails.shortcuts.size, WideSpan {}),
    },
    members: List.filled(trails.walker_count, Member {}),
    aside: List.filled(trails.walker_count, Span {}),
    rejoining,
  }
}

// From this junction on, the walker is never the one whom the group waits for, on any way.
pub inline fn Survey.needed_until(self, who: Size, lane: Size) -> u32 {
  @members[who].needed_until[lane]
}

// The group as a whole, after a section.
type Progress { slowest: Row = [0.0; lane_count], any_slowest: Span = Span {}, climb: F32 = 0.0 }

pub spec fn are_arrivals(
  times: Row,
  trails: Course,
  keys: [u32; lane_count],
  junction: Int,
) -> Bool {
  every k in 0..lane_count {
    identical(times[k], model.planned(trails, keys[k]).arrival(junction))
  }
}

// Lane `k` plays trial `first_trial + k`.
pub simd fn Survey.play(edit self, trails: Course, seed: u32, first_trial: u32) {
  require @members.size == trails.walker_count

  claim @members.size == trails.walker_count
  claim every k in 0..lane_count { @keys[k] == luck.outing_key(seed, first_trial +% u32(k)) }

  // Each lane's arrivals are those of one outing with every walker, to the last bit.
  claim every at in 0..trails.sections.size { are_arrivals(@arrivals[at], trails, @keys, at + 1) }

  // The group sets out only after its rest, and isn't at the next junction until every walker is.
  claim every at, section in trails.sections {
    every who in 0..trails.walker_count {
      every k in 0..lane_count {
        together = if at == 0 { 0.0 } else { @arrivals[at - 1][k] }
        seconds = model.planned(trails, @keys[k]).seconds(section, who)
        @arrivals[at][k] >= together + (section.rest_before + larger(seconds, 0.0))
      }
    }
  } by {
    model.nobody_is_left_behind(model.planned(trails, @keys[k]), at + 1, who)
  }

  // If no shortcut rejoins, there's only one way to each junction, and nothing to bound.
  has_one_approach = @rejoining.all(joining => joining.is_empty())
  finish = u32(trails.sections.size)
  @gather(seed, first_trial)

  var folded = [u32(0); lane_count], elapsed = [F32(0); lane_count]
  for k in 0..lane_count { folded[k] = luck.fold(@keys[k]) }

  batch: ProofOnly<Batch> = proof_only(Batch { trails, keys: @keys })
  var group = Progress {}, next: Size = 0
  for at, section in trails.sections {
    invariant batch.all_reached(@members, group, at) and are_arrivals(elapsed, trails, @keys, at)
    invariant every done in 0..at { are_arrivals(@arrivals[done], trails, @keys, done + 1) }

    group = if has_one_approach {
      @walk_only_way(section, group, folded, batch)
    } else {
      @walk_section(section, group, folded, batch)
    }

    for k in 0..lane_count { elapsed[k] += section.rest_before + group.slowest[k] }
    @arrivals[at] = elapsed
    @bounds.whole_route[at] = whole_seconds(group.any_slowest, section.rest_after)

    while next < trails.shortcuts.size and trails.shortcuts[next].from == at {
      shortcut = trails.shortcuts[next]
      @bounds.changes[next] = whole_seconds(@walk_shortcut(shortcut, folded), shortcut.rest_after)
      next += 1
    }
  }

  stop = Stop(group.any_slowest, 0.0)
  for edit member in @members {
    stop.note_need(member.any_seconds, finish, edit member.needed_until)
    if has_one_approach { member.needed_until = [finish; lane_count] }
  }

  @bounds.add_up(trails)
}

inline fn Survey.gather(edit self, seed: u32, first_trial: u32) {
  claim every k in 0..lane_count { @keys[k] == luck.outing_key(seed, first_trial +% u32(k)) }
  claim every who, member in @members { member.is_fresh(who, @keys) }

  var keys = [u32(0); lane_count], conditions = [F32(0); lane_count]
  for k in 0..lane_count {
    keys[k] = luck.outing_key(seed, first_trial +% u32(k))
    conditions[k] = luck.conditions(keys[k])
  }

  @keys = keys
  for who, edit member in @members {
    invariant every done in 0..who { @members[done].is_fresh(done, keys) }

    var day_factor = [F32(0); lane_count]
    for k in 0..lane_count { day_factor[k] = conditions[k] * luck.form(keys[k], who) }
    member = Member { day_factor }
  }
}

// Takes the rest, walks the section and waits for the slowest, both on the planned route and after
// any other approach.
inline fn Survey.walk_section(
  edit self,
  section: Trail,
  before: Progress,
  folded: [u32; lane_count],
  batch: ProofOnly<Batch>,
) -> Progress {
  proved require batch.has_section(section), batch.folds_to(folded)
  proved require batch.all_reached(@members, before, section.from)
  claim batch.all_reached(@members, result, section.to)

  ready = before.ready(section)
  stop = Stop(before.any_slowest, section.rest_before)
  junction = u32(section.from)
  edit joining = @rejoining[section.from]
  paces = section.paces[..@members.size]
  var slowest = [F32(0); lane_count], any_slowest = Span {}
  for who, edit member in @members {
    invariant batch.is_partway(@members, section, who, slowest)

    stop.note_need(member.any_seconds, junction, edit member.needed_until)
    var tiredness = stop.recover(member.any_tiredness, before.climb, member.any_seconds)
    if not joining.is_empty() {
      tiredness.set(tiredness.widened(joining[who]))
      joining[who].set(no_span)
    }

    drawn = draw(paces[who], folded)
    seconds = bound(paces[who], tiredness, member.day_factor, drawn)
    member.any_tiredness.set(tiredness)
    member.any_seconds.set(seconds)
    any_slowest.set(any_slowest.later(seconds))
    proof walks_as_modeled(batch, member, who, section, before, ready, drawn, slowest)
    member.walk(paces[who], drawn, ready, before.climb, section.climb, edit slowest)
  }

  Progress { slowest, any_slowest: any_slowest.with_slack(), climb: section.climb }
}

// The same, in half the steps, where the planned route is the only approach.
inline fn Survey.walk_only_way(
  edit self,
  section: Trail,
  before: Progress,
  folded: [u32; lane_count],
  batch: ProofOnly<Batch>,
) -> Progress {
  proved require batch.has_section(section), batch.folds_to(folded)
  proved require batch.all_reached(@members, before, section.from)
  claim batch.all_reached(@members, result, section.to)

  ready = before.ready(section)
  paces = section.paces[..@members.size]
  var slowest = [F32(0); lane_count]
  for who, edit member in @members {
    invariant batch.is_partway(@members, section, who, slowest)

    drawn = draw(paces[who], folded)
    proof walks_as_modeled(batch, member, who, section, before, ready, drawn, slowest)
    member.walk(paces[who], drawn, ready, before.climb, section.climb, edit slowest)
    store(edit member.any_tiredness.least, member.tiredness)
    store(edit member.any_tiredness.most, member.tiredness)
  }

  Progress { slowest, any_slowest: Span { least: slowest, most: slowest }, climb: section.climb }
}

// Bounds the slowest's seconds for a shortcut from the start of the latest section.
inline fn Survey.walk_shortcut(edit self, shortcut: Trail, folded: [u32; lane_count]) -> Span {
  paces = shortcut.paces[..@members.size]
  edit aside = @aside[..@members.size]
  var slowest = Span {}
  for who, member in @members {
    seconds = bound(paces[who], member.any_tiredness, member.day_factor, draw(paces[who], folded))
    aside[who].set(seconds)
    slowest.set(slowest.later(seconds))
  }

  slowest = slowest.with_slack()
  stop = Stop(slowest, shortcut.rest_after)
  after = u32(shortcut.from + 1)
  for who, edit member in @members {
    stop.note_need(aside[who], after, edit member.needed_until)
    if shortcut.to < @rejoining.size {
      edit joining = @rejoining[shortcut.to][who]
      joining.set(joining.widened(stop.recover(member.any_tiredness, shortcut.climb, aside[who])))
    }
  }

  slowest
}

inline fn Progress.ready(self, next: Trail) -> Row {
  claim every k in 0..lane_count {
    identical(result[k], ready_after(@slowest[k], next.rest_before))
  }

  var ready = [F32(0); lane_count]
  for k in 0..lane_count { ready[k] = ready_after(@slowest[k], next.rest_before) }
  ready
}

// Recovers from the last section of the planned route, and walks the next.
inline fn Member.walk(
  edit self,
  pace: Pace,
  drawn: LuckRow,
  ready: Row,
  last_climb: F32,
  climb: F32,
  edit slowest: Row,
) {
  claim every k in 0..lane_count {
    identical(@tiredness[k], (old self).rested(k, last_climb, ready))
      and identical(@seconds[k], pace.seconds(@tiredness[k], climb, @day_factor[k], drawn.lane(k)))
      and identical(slowest[k], larger((old slowest)[k], @seconds[k]))
  }

  var tiredness = [F32(0); lane_count], seconds = [F32(0); lane_count]
  for k in 0..lane_count {
    tiredness[k] = recovered(@tiredness[k] + last_climb, @seconds[k], ready[k])
    halfway = tiredness[k] + climb / 2.0
    seconds[k] =
      leg_seconds(pace.usual_seconds, pace.slowing, halfway, @day_factor[k], drawn.lane(k))
    slowest[k] = larger(slowest[k], seconds[k])
  }

  store(edit @tiredness, tiredness)
  store(edit @seconds, seconds)
}

inline fn draw(pace: Pace, folded: [u32; lane_count]) -> LuckRow {
  claim every k in 0..lane_count { identical(result.lane(k), pace.odds.draw(folded[k])) }

  var drawn = LuckRow {}
  for k in 0..lane_count { drawn.set(k, pace.odds.draw(folded[k])) }
  drawn
}

inline fn bound(pace: Pace, tiredness: Span, day_factor: Row, drawn: LuckRow) -> Span {
  span_by(k => interval.seconds_for(pace, tiredness.lane(k), day_factor[k], drawn.lane(k)))
}

inline fn span_by(bounds: fn(Lane) -> Interval) -> Span {
  claim every k in 0..lane_count { identical(result.lane(k), bounds(k)) }

  var span = Span {}
  for k in 0..lane_count { span.set_lane(k, bounds(k)) }
  span
}

inline fn Span.later(self, other: Span) -> Span { span_by(k => @lane(k).later(other.lane(k))) }
inline fn Span.widened(self, other: Span) -> Span { span_by(k => @lane(k).widened(other.lane(k))) }
inline fn Span.with_slack(self) -> Span { span_by(k => @lane(k).with_slack()) }

inline fn Span.set(edit self, other: Span) {
  store(edit @least, other.least)
  store(edit @most, other.most)
}

// A regrouping, in every lane.
type Stop { ready: Span, unwaited: F32 }

inline fn Stop.new(slowest: Span, rest: F32) -> Stop {
  claim every k in 0..lane_count { identical(result.lane(k), Regrouping(slowest.lane(k), rest)) }

  Stop {
    ready: span_by(k => Regrouping(slowest.lane(k), rest).ready),
    unwaited: ready_after(0.0, rest),
  }
}

inline fn Stop.lane(self, k: Lane) -> Regrouping {
  Regrouping { ready: @ready.lane(k), unwaited: @unwaited }
}

// A walker who needn't have waited may have been the slowest.
inline fn Stop.note_need(self, seconds: Span, junction: u32, edit needed_until: [u32; lane_count]) {
  for k in 0..lane_count {
    needed_until[k] = if @lane(k).has_waited(seconds.lane(k)) { needed_until[k] } else { junction }
  }
}

inline fn Stop.recover(self, tiredness: Span, climb: F32, seconds: Span) -> Span {
  span_by(k => @lane(k).recover(tiredness.lane(k), climb, seconds.lane(k)))
}

// The time for a trail, and for the rest that follows it.
inline fn whole_seconds(slowest: Span, rest: F32) -> WideSpan {
  var whole = WideSpan {}
  for k in 0..lane_count {
    whole.least[k] = F64(slowest.least[k].ceil() + rest)
    whole.most[k] = F64(smaller(slowest.most[k].ceil(), longest_leg) + rest)
  }

  whole
}

// Until now, each item has had just its own trail's time.
inline fn Bounds.add_up(edit self, trails: Course) {
  var sum = WideSpan {}
  for edit section in reverse @whole_route {
    for k in 0..lane_count {
      sum.least[k] += section.least[k]
      sum.most[k] += section.most[k]
    }

    section = sum
  }

  for index, edit change in @changes {
    from = @whole_route[trails.shortcuts[index].from]
    to = @whole_route[trails.shortcuts[index].to]
    for k in 0..lane_count { sum.least[k] = change.least[k] + to.least[k] - from.least[k] }
    for k in 0..lane_count { sum.most[k] = change.most[k] + to.most[k] - from.most[k] }
    change = sum
  }
}
