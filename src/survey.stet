// Goes over each trail once, for a batch of outings, one in each SIMD lane. That plays the planned
// route exactly, and bounds the time of every other way.
//
// A trail's luck is the same on every way, so ways differ only in how tired each walker is. The
// survey keeps the least and the most that they could be, whichever way the group came.
part proofs/planned_route, proofs/other_ways

import ./course {
  Course, Lane, LuckRow, Pace, Row, Trail, WideRow, half_recovery, lane_count, larger, leg_seconds,
  longest_leg, ready_after, recovered, smaller, store,
}
import ./hike { Way }
import ./interval { Interval, Regrouping }
import ./luck
import ./model { Outing }

data Span { least: Row = [0.0; lane_count], most: Row = [0.0; lane_count] }
data WideSpan { least: WideRow = [0.0; lane_count], most: WideRow = [0.0; lane_count] }

const no_span = Span { least: [F32.infinity(); lane_count] }

inline fn Span.lane(self, k: Lane) -> Interval { Interval { least: @least[k], most: @most[k] } }

inline fn Span.set_lane(edit self, k: Lane, bounds: Interval) {
  @least[k] = bounds.least
  @most[k] = bounds.most
}

// One walker, in every lane. The tiredness is from when they set out on the latest section, and the
// seconds are those that they took for it.
type Member {
  day_factor: Row = [0.0; lane_count],
  tiredness: Row = [0.0; lane_count],
  seconds: Row = [0.0; lane_count],
  any_tiredness: Span = Span {},
  any_seconds: Span = Span {},
  needed_until: [u32; lane_count] = [0; lane_count],
}

// Bounds on the seconds from leaving each junction until the last member is down.
pub type Bounds {
  whole_route: List<WideSpan>,
  // What taking each shortcut adds to that.
  changes: List<WideSpan>,
}

pub inline fn Bounds.least(self, from: Size, way: Way) -> Row {
  var sum = @whole_route[from].least
  for taken in way {
    for k in 0..lane_count { sum[k] += @changes[taken].least[k] }
  }

  narrow(sum)
}

pub inline fn Bounds.most(self, from: Size, way: Way) -> Row {
  var sum = @whole_route[from].most
  for taken in way {
    for k in 0..lane_count { sum[k] += @changes[taken].most[k] }
  }

  narrow(sum)
}

// This is exact for any time under 194 days, and only the first day counts.
inline fn narrow(wide: WideRow) -> Row {
  var row = [F32(0); lane_count]
  for k in 0..lane_count { row[k] = F32(wide[k]) }
  row
}

// Can be played again and again, without allocating.
pub type Survey {
  pub readonly keys: [u32; lane_count] = [0; lane_count],
  // On the planned route, the seconds from the start until the last member ends each section.
  pub readonly arrivals: List<Row>,
  pub readonly bounds: Bounds,
  members: List<Member>,
  // Each walker's seconds for the latest shortcut.
  aside: List<Span>,
  // For each junction that shortcuts rejoin at, how tired they leave each walker after its rest.
  rejoining: List<List<Span>>,
}
  claim are_possible(@rejoining)

pub fn Survey.new(trails: Course) -> Survey {
  var rejoining = List.filled(trails.sections.size, List<Span>())
  for shortcut in trails.shortcuts {
    if shortcut.to < rejoining.size {
      rejoining[shortcut.to] = List.filled(trails.walker_count, no_span)
    }
  }

  Survey {
    arrivals: List.filled(trails.sections.size, [F32(0); lane_count]),
    bounds: Bounds {
      whole_route: List.filled(trails.sections.size + 1, WideSpan {}),
      changes: List.filled(trails.shortcuts.size, WideSpan {}),
    },
    members: List.filled(trails.walker_count, Member {}),
    aside: List.filled(trails.walker_count, Span {}),
    rejoining,
  }
}

fn has_room(rejoining: [List<Span>], trails: Course) -> Bool {
  rejoining.size == trails.sections.size and trails.shortcuts.all(shortcut => {
    shortcut.to >= rejoining.size or rejoining[shortcut.to].size == trails.walker_count
  })
}

// From this junction on, the walker is never the one whom the group waits for, on any way.
pub inline fn Survey.needed_until(self, who: Size, lane: Size) -> u32 {
  @members[who].needed_until[lane]
}

pub spec fn Survey.needs(self, lane: Lane) -> [u32] {
  @members.map(member => member.needed_until[lane])
}

pub spec fn Survey.knows_needs(self, trails: Course) -> Bool {
  @members.size == trails.walker_count and every who, member in @members {
    every k in 0..lane_count {
      model.can_drop(trails, @keys[k], who, member.needed_until[k])
    }
  }
}

// The group as a whole, after a section.
type Progress { slowest: Row = [0.0; lane_count], any_slowest: Span = Span {}, climb: F32 = 0.0 }

pub spec fn are_arrivals(
  times: Row,
  trails: Course,
  keys: [u32; lane_count],
  junction: Int,
) -> Bool {
  every k in 0..lane_count {
    identical(times[k], model.planned(trails, keys[k]).arrival(junction))
  }
}

// Lane `k` plays trial `first_trial + k`.
pub simd fn Survey.play(edit self, trails: Course, seed: u32, first_trial: u32) {
  require @members.size == trails.walker_count, has_room(@rejoining, trails)

  claim every k in 0..lane_count { @keys[k] == luck.trial_key(seed, first_trial +% u32(k)) }

  // Each lane's arrivals are those of one outing with every walker, to the last bit.
  claim every at in 0..trails.sections.size { are_arrivals(@arrivals[at], trails, @keys, at + 1) }

  // The group sets out only after its rest, and isn't at the next junction until every walker is.
  claim every at, section in trails.sections {
    every who in 0..trails.walker_count {
      every k in 0..lane_count {
        together = if at == 0 { 0.0 } else { @arrivals[at - 1][k] }
        seconds = model.planned(trails, @keys[k]).seconds(section, who)
        @arrivals[at][k] >= together + (section.rest_before + larger(seconds, 0.0))
      }
    }
  } by {
    model.nobody_is_left_behind(model.planned(trails, @keys[k]), at + 1, who)
  }

  // Once a walker is no longer needed, they're never last, on any trail of any way.
  claim @knows_needs(trails)

  // If no shortcut rejoins, there's only one way to each junction, and nothing to bound.
  has_one_approach = @rejoining.all(joining => joining.is_empty())
  finish = u32(trails.sections.size)
  @gather(seed, first_trial)

  var folded = [u32(0); lane_count], elapsed = [F32(0); lane_count]
  for k in 0..lane_count { folded[k] = luck.fold(@keys[k]) }

  batch: ProofOnly<Batch> = proof_only(Batch { trails, keys: @keys, has_one_approach })
  var group = Progress {}, next: Size = 0
  for at, section in trails.sections {
    invariant batch.all_reached(@members, group, at) and are_arrivals(elapsed, trails, @keys, at)
    invariant every done in 0..at { are_arrivals(@arrivals[done], trails, @keys, done + 1) }
    invariant batch.all_bounded(@members, group, at) and batch.have_joined(@rejoining, at, next)
    invariant batch.have_noted(@members, at, next) and leave_before(trails.shortcuts, next, at)

    group = if has_one_approach {
      @walk_only_way(section, group, folded, batch)
    } else {
      @walk_section(section, group, folded, batch)
    }

    for k in 0..lane_count { elapsed[k] += section.rest_before + group.slowest[k] }
    @arrivals[at] = elapsed
    @bounds.whole_route[at] = whole_seconds(group.any_slowest, section.rest_after)

    while next < trails.shortcuts.size and trails.shortcuts[next].from == at {
      invariant batch.all_reached(@members, group, at + 1)
      invariant batch.all_bounded(@members, group, at + 1)
      invariant batch.have_joined(@rejoining, at + 1, next)
      invariant batch.have_noted(@members, at + 1, next)

      shortcut = trails.shortcuts[next]
      @bounds.changes[next] = whole_seconds(
        @walk_shortcut(shortcut, folded, batch, proof_only(next)),
        shortcut.rest_after,
      )
      next += 1
    }
  }

  stop = Stop(group.any_slowest, 0.0)
  spec walked = @members
  for who, edit member in @members {
    invariant every later in who..walked.size { identical(@members[later], walked[later]) }
    invariant every done in 0..who { batch.is_safe(@members[done].needed_until, done) }

    proof waits_show_needs(batch, member, who, group, finish, 0.0)
    stop.note_need(member.any_seconds, finish, edit member.needed_until)
    if has_one_approach { member.needed_until = [finish; lane_count] }
  }

  @bounds.add_up(trails)
}

inline fn Survey.gather(edit self, seed: u32, first_trial: u32) {
  claim every k in 0..lane_count { @keys[k] == luck.trial_key(seed, first_trial +% u32(k)) }
  claim every who, member in @members { member.is_fresh(who, @keys) }

  var keys = [u32(0); lane_count], conditions = [F32(0); lane_count]
  for k in 0..lane_count {
    keys[k] = luck.trial_key(seed, first_trial +% u32(k))
    conditions[k] = luck.conditions(keys[k])
  }

  @keys = keys
  for who, edit member in @members {
    invariant every done in 0..who { @members[done].is_fresh(done, keys) }

    var day_factor = [F32(0); lane_count]
    for k in 0..lane_count { day_factor[k] = conditions[k] * luck.form(keys[k], who) }
    member = Member { day_factor }
  }
}

// Takes the rest, walks the section and waits for the slowest, both on the planned route and after
// any other approach.
inline fn Survey.walk_section(
  edit self,
  section: Trail,
  before: Progress,
  folded: [u32; lane_count],
  batch: ProofOnly<Batch>,
) -> Progress {
  proved require batch.has_section(section), batch.folds_to(folded)
  proved require batch.all_reached(@members, before, section.from)
  proved require batch.all_bounded(@members, before, section.from)
  proved require batch.all_joined_at(@rejoining, section.from)
  claim batch.all_reached(@members, result, section.to)
  claim batch.all_bounded(@members, result, section.to)
  claim differ_only_at(old @rejoining, @rejoining, section.from)
  claim every who, member in @members {
    batch.notes_section((old @members)[who], member, who, section.from)
  }

  ready = before.ready(section)
  stop = Stop(before.any_slowest, section.rest_before)
  junction = u32(section.from)
  edit joining = @rejoining[section.from]
  paces = section.paces[..@members.size]
  var slowest = [F32(0); lane_count], any_slowest = Span {}
  for who, edit member in @members {
    invariant batch.is_partway(@members, section, who, slowest)
    invariant batch.holds_slowest(any_slowest, section, who)
    invariant is_cleared_before(joining, (old @rejoining)[section.from], who)
    invariant every later in who..@members.size {
      identical(@members[later], (old @members)[later])
    }

    invariant every done in 0..who {
      walked = @members[done]
      batch.has_walked(section, done, walked.any_tiredness, walked.any_seconds, any_slowest)
        and batch.notes_section((old @members)[done], walked, done, section.from)
    }

    proof waits_show_needs(batch, member, who, before, section.from, section.rest_before)
    proof sets_out(batch, member, who, before, section, old @rejoining)
    stop.note_need(member.any_seconds, junction, edit member.needed_until)
    var tiredness = stop.recover(member.any_tiredness, before.climb, member.any_seconds)
    if not joining.is_empty() {
      tiredness.set(tiredness.widened(joining[who]))
      joining[who].set(no_span)
    }

    drawn = draw(paces[who], folded)
    proof walks(batch, section, who, tiredness, member.day_factor, folded, any_slowest)
    seconds = bound(paces[who], tiredness, member.day_factor, drawn)
    member.any_tiredness.set(tiredness)
    member.any_seconds.set(seconds)
    any_slowest.set(any_slowest.later(seconds))
    proof walks_as_modeled(batch, member, who, section, before, ready, drawn, slowest)
    member.walk(paces[who], drawn, ready, before.climb, section.climb, edit slowest)
  }

  prove every who, member in @members {
    batch.has_finished(
      section,
      who,
      member.any_tiredness,
      member.any_seconds,
      any_slowest.with_slack(),
    )
  } by {
    finishes(batch, section, who, member.any_tiredness, member.any_seconds, any_slowest)
  }

  Progress { slowest, any_slowest: any_slowest.with_slack(), climb: section.climb }
}

// The same, in half the steps, where the planned route is the only approach.
inline fn Survey.walk_only_way(
  edit self,
  section: Trail,
  before: Progress,
  folded: [u32; lane_count],
  batch: ProofOnly<Batch>,
) -> Progress {
  proved require batch.has_section(section), batch.folds_to(folded)
  proved require batch.all_reached(@members, before, section.from)
  claim batch.all_reached(@members, result, section.to)

  ready = before.ready(section)
  paces = section.paces[..@members.size]
  var slowest = [F32(0); lane_count]
  for who, edit member in @members {
    invariant batch.is_partway(@members, section, who, slowest)

    drawn = draw(paces[who], folded)
    proof walks_as_modeled(batch, member, who, section, before, ready, drawn, slowest)
    member.walk(paces[who], drawn, ready, before.climb, section.climb, edit slowest)
    store(edit member.any_tiredness.least, member.tiredness)
    store(edit member.any_tiredness.most, member.tiredness)
  }

  Progress { slowest, any_slowest: Span { least: slowest, most: slowest }, climb: section.climb }
}

// Bounds the slowest's seconds for a shortcut from the start of the latest section.
inline fn Survey.walk_shortcut(
  edit self,
  shortcut: Trail,
  folded: [u32; lane_count],
  batch: ProofOnly<Batch>,
  index: ProofOnly<Size>,
) -> Span {
  proved require batch.has_shortcut(shortcut, index), batch.folds_to(folded)
  proved require batch.all_set_out(@members, shortcut.from)
  proved require batch.have_joined(@rejoining, shortcut.from + 1, index)
  claim batch.have_joined(@rejoining, shortcut.from + 1, index + 1)
  claim every who, member in @members {
    batch.notes_shortcut((old @members)[who], member, who, shortcut)
  }

  paces = shortcut.paces[..@members.size]
  edit aside = @aside[..@members.size]
  var slowest = Span {}
  for who, member in @members {
    // The bounds so far hold each earlier walker's time for the shortcut.
    invariant every done in 0..who {
      batch.has_walked(shortcut, done, @members[done].any_tiredness, aside[done], slowest)
    }

    proof walks(batch, shortcut, who, member.any_tiredness, member.day_factor, folded, slowest)
    seconds = bound(paces[who], member.any_tiredness, member.day_factor, draw(paces[who], folded))
    aside[who].set(seconds)
    slowest.set(slowest.later(seconds))
  }

  prove every who, member in @members {
    batch.has_finished(shortcut, who, member.any_tiredness, aside[who], slowest.with_slack())
  } by {
    finishes(batch, shortcut, who, member.any_tiredness, aside[who], slowest)
  }

  slowest = slowest.with_slack()
  stop = Stop(slowest, shortcut.rest_after)
  after = u32(shortcut.from + 1)
  for who, edit member in @members {
    invariant every later in who..@members.size {
      identical(@members[later], (old @members)[later])
    }

    invariant every done in 0..who {
      batch.notes_shortcut((old @members)[done], @members[done], done, shortcut)
    }

    invariant batch.are_joining(@rejoining, shortcut.from + 1, index, who)
      and are_possible(@rejoining)

    proof regroups(
      batch,
      shortcut,
      who,
      member.any_tiredness,
      aside[who],
      slowest,
      shortcut.rest_after,
    )
    stop.note_need(aside[who], after, edit member.needed_until)
    if shortcut.to < @rejoining.size {
      edit joining = @rejoining[shortcut.to][who]
      rested = stop.recover(member.any_tiredness, shortcut.climb, aside[who])
      proof joins(batch, joining, rested, who, index)
      joining.set(joining.widened(rested))
    }
  }

  slowest
}

inline fn Progress.ready(self, next: Trail) -> Row {
  claim every k in 0..lane_count {
    identical(result[k], ready_after(@slowest[k], next.rest_before))
  }

  var ready = [F32(0); lane_count]
  for k in 0..lane_count { ready[k] = ready_after(@slowest[k], next.rest_before) }
  ready
}

// Recovers from the last section of the planned route, and walks the next.
inline fn Member.walk(
  edit self,
  pace: Pace,
  drawn: LuckRow,
  ready: Row,
  last_climb: F32,
  climb: F32,
  edit slowest: Row,
) {
  claim every k in 0..lane_count {
    identical(@tiredness[k], (old self).rested(k, last_climb, ready))
      and identical(@seconds[k], pace.seconds(@tiredness[k], climb, @day_factor[k], drawn.lane(k)))
      and identical(slowest[k], larger((old slowest)[k], @seconds[k]))
  }

  var tiredness = [F32(0); lane_count], seconds = [F32(0); lane_count]
  for k in 0..lane_count {
    tiredness[k] = recovered(@tiredness[k] + last_climb, @seconds[k], ready[k])
    halfway = tiredness[k] + climb / 2.0
    seconds[k] =
      leg_seconds(pace.usual_seconds, pace.slowing, halfway, @day_factor[k], drawn.lane(k))
    slowest[k] = larger(slowest[k], seconds[k])
  }

  store(edit @tiredness, tiredness)
  store(edit @seconds, seconds)
}

inline fn draw(pace: Pace, folded: [u32; lane_count]) -> LuckRow {
  claim every k in 0..lane_count { identical(result.lane(k), pace.odds.draw(folded[k])) }

  var drawn = LuckRow {}
  for k in 0..lane_count { drawn.set(k, pace.odds.draw(folded[k])) }
  drawn
}

inline fn bound(pace: Pace, tiredness: Span, day_factor: Row, drawn: LuckRow) -> Span {
  span_by(k => interval.seconds_for(pace, tiredness.lane(k), day_factor[k], drawn.lane(k)))
}

inline fn span_by(bounds: fn(Lane) -> Interval) -> Span {
  claim every k in 0..lane_count { identical(result.lane(k), bounds(k)) }

  var span = Span {}
  for k in 0..lane_count { span.set_lane(k, bounds(k)) }
  span
}

inline fn Span.later(self, other: Span) -> Span { span_by(k => @lane(k).later(other.lane(k))) }
inline fn Span.widened(self, other: Span) -> Span { span_by(k => @lane(k).widened(other.lane(k))) }
inline fn Span.with_slack(self) -> Span { span_by(k => @lane(k).with_slack()) }

inline fn Span.set(edit self, other: Span) {
  claim identical(self, other)

  store(edit @least, other.least)
  store(edit @most, other.most)
}

// A regrouping, in every lane.
type Stop { ready: Span, unwaited: F32 }

inline fn Stop.new(slowest: Span, rest: F32) -> Stop {
  claim every k in 0..lane_count { identical(result.lane(k), Regrouping(slowest.lane(k), rest)) }

  Stop {
    ready: span_by(k => Regrouping(slowest.lane(k), rest).ready),
    unwaited: ready_after(0.0, rest),
  }
}

inline fn Stop.lane(self, k: Lane) -> Regrouping {
  Regrouping { ready: @ready.lane(k), unwaited: @unwaited }
}

// A walker who needn't have waited may have been the slowest.
inline fn Stop.note_need(self, seconds: Span, junction: u32, edit needed_until: [u32; lane_count]) {
  claim every k in 0..lane_count {
    needed_until[k]
      == if @lane(k).has_waited(seconds.lane(k)) { (old needed_until)[k] } else { junction }
  }

  for k in 0..lane_count {
    needed_until[k] = if @lane(k).has_waited(seconds.lane(k)) { needed_until[k] } else { junction }
  }
}

inline fn Stop.recover(self, tiredness: Span, climb: F32, seconds: Span) -> Span {
  span_by(k => @lane(k).recover(tiredness.lane(k), climb, seconds.lane(k)))
}

// The time for a trail, and for the rest that follows it.
inline fn whole_seconds(slowest: Span, rest: F32) -> WideSpan {
  var whole = WideSpan {}
  for k in 0..lane_count {
    whole.least[k] = F64(slowest.least[k].ceil() + rest)
    whole.most[k] = F64(smaller(slowest.most[k].ceil(), longest_leg) + rest)
  }

  whole
}

// Until now, each item has had just its own trail's time.
inline fn Bounds.add_up(edit self, trails: Course) {
  var sum = WideSpan {}
  for edit section in reverse @whole_route {
    for k in 0..lane_count {
      sum.least[k] += section.least[k]
      sum.most[k] += section.most[k]
    }

    section = sum
  }

  for index, edit change in @changes {
    from = @whole_route[trails.shortcuts[index].from]
    to = @whole_route[trails.shortcuts[index].to]
    for k in 0..lane_count { sum.least[k] = change.least[k] + to.least[k] - from.least[k] }
    for k in 0..lane_count { sum.most[k] = change.most[k] + to.most[k] - from.most[k] }
    change = sum
  }
}
