// The survey's spans hold each walker's tiredness and seconds, whichever way the group came. So a
// walker who waited even by those bounds is never last.
part of survey

// With one approach there are no bounds, and everyone is needed all the way. What follows then
// speaks of no lanes, and so holds trivially.
spec fn Batch.lanes(self) -> Int {
  claim 0 <= result <= lane_count

  if @has_one_approach or @trails.sections.size >= interval.max_stops { 0 } else { lane_count }
}

spec fn Batch.outing(self, k: Lane, way: Way) -> Outing {
  Outing { trails: @trails, key: @keys[k], way }
}

spec fn Batch.has_shortcut(self, shortcut: Trail, index: Size) -> Bool {
  index < @trails.shortcuts.size and identical(shortcut, @trails.shortcuts[index])
}

spec fn leave_before(shortcuts: [Trail], count: Size, junction: Int) -> Bool {
  count <= shortcuts.size
    and every later in count..shortcuts.size { shortcuts[later].from >= junction }
}

// One walker on one trail

spec fn Batch.holds_tiredness(self, span: Span, junction: Int, who: Size) -> Bool {
  every k in 0..@lanes() {
    every way: Way {
      span.lane(k).holds_tiredness(@outing(k, way).tiredness(junction, who), junction + 1)
    }
  }
}

spec fn Batch.holds_seconds(self, span: Span, trail: Trail, who: Size) -> Bool {
  every k in 0..@lanes() {
    every way: Way {
      span.lane(k).holds_seconds(@outing(k, way).seconds(trail, who))
    }
  }
}

spec fn Batch.holds_slowest(self, span: Span, trail: Trail, walkers: Size) -> Bool {
  every k in 0..@lanes() {
    every way: Way {
      span.lane(k).holds_seconds(@outing(k, way).slowest_of(trail, walkers))
    }
  }
}

spec fn Batch.holds_rested(self, span: Span, trail: Trail, who: Size) -> Bool {
  every k in 0..@lanes() {
    every way: Way {
      span.lane(k).holds_tiredness(rested(@outing(k, way), trail, who), trail.to + 1)
    }
  }
}

spec fn rested(outing: Outing, trail: Trail, who: Size) -> F32 {
  ready = ready_after(outing.slowest(trail), outing.trails.rest_at(trail.to))
  recovered(outing.tiredness(trail.from, who) + trail.climb, outing.seconds(trail, who), ready)
}

// `latest` covers those who have walked so far, and has no slack yet.
spec fn Batch.has_walked(
  self,
  trail: Trail,
  who: Size,
  tiredness: Span,
  seconds: Span,
  latest: Span,
) -> Bool {
  @holds_tiredness(tiredness, trail.from, who)
    and @holds_seconds(seconds, trail, who)
    and every k in 0..@lanes() { seconds.most[k] <= latest.most[k] }
}

spec fn finish(
  outing: Outing,
  trail: Trail,
  who: Size,
  any_seconds: Interval,
  any_slowest: Interval,
) -> interval.Finish {
  interval.Finish {
    seconds: outing.seconds(trail, who),
    any_seconds,
    slowest: outing.slowest(trail),
    any_slowest,
  }
}

spec fn Batch.has_finished(
  self,
  trail: Trail,
  who: Size,
  tiredness: Span,
  seconds: Span,
  slowest: Span,
) -> Bool {
  @holds_tiredness(tiredness, trail.from, who) and every k in 0..@lanes() {
    every way: Way {
      finish(@outing(k, way), trail, who, seconds.lane(k), slowest.lane(k)).is_held()
    }
  }
}

spec fn Batch.is_never_last(self, k: Lane, who: Size, trail: Trail) -> Bool {
  model.is_never_last(@trails, @keys[k], who, trail)
}

proof fn walks(
  batch: Batch,
  trail: Trail,
  who: Size,
  tiredness: Span,
  day_factor: Row,
  folded: [u32; lane_count],
  latest: Span,
) {
  require who < trail.paces.size, batch.folds_to(folded)
  require every k in 0..lane_count { identical(day_factor[k], batch.planned(k).day_factor(who)) }
  require batch.holds_tiredness(tiredness, trail.from, who), batch.holds_slowest(latest, trail, who)

  spec pace = trail.paces[who]
  spec seconds = bound(pace, tiredness, day_factor, draw(pace, folded))
  spec later = latest.later(seconds)
  claim batch.has_walked(trail, who, tiredness, seconds, later)
  claim batch.holds_slowest(later, trail, who + 1)
  claim every k in 0..batch.lanes() { latest.most[k] <= later.most[k] }

  prove every k in 0..batch.lanes() {
    every way: Way {
      seconds.lane(k).holds_seconds(batch.outing(k, way).seconds(trail, who))
        and later.lane(k).holds_seconds(batch.outing(k, way).slowest_of(trail, who + 1))
    }
  } by {
    spec outing = batch.outing(k, way)
    spec (exact, drawn) = (outing.tiredness(trail.from, who), pace.odds.draw(folded[k]))
    interval.seconds_are_held(
      pace,
      trail.climb,
      exact,
      tiredness.lane(k),
      trail.from + 1,
      day_factor[k],
      drawn,
    )
    interval.later_is_held(
      latest.lane(k),
      outing.slowest_of(trail, who),
      seconds.lane(k),
      outing.seconds(trail, who),
    )
  }

  prove every k in 0..batch.lanes() {
    seconds.most[k] <= later.most[k] and latest.most[k] <= later.most[k]
  } by {
    prove seconds.lane(k).holds_seconds(batch.outing(k, []).seconds(trail, who))
    prove latest.lane(k).holds_seconds(batch.outing(k, []).slowest_of(trail, who))
  }
}

proof fn finishes(
  batch: Batch,
  trail: Trail,
  who: Size,
  tiredness: Span,
  seconds: Span,
  latest: Span,
) {
  require who < batch.trails.walker_count, batch.has_walked(trail, who, tiredness, seconds, latest)
  require batch.holds_slowest(latest, trail, batch.trails.walker_count)
  claim batch.has_finished(trail, who, tiredness, seconds, latest.with_slack())

  prove every k in 0..batch.lanes() {
    every way: Way {
      finish(batch.outing(k, way), trail, who, seconds.lane(k), latest.with_slack().lane(k))
        .is_held()
    }
  } by {
    spec outing = batch.outing(k, way)
    model.nobody_is_slower(outing, trail, batch.trails.walker_count, who)
    interval.slack_is_enough(
      outing.seconds(trail, who),
      seconds.lane(k),
      outing.slowest(trail),
      latest.lane(k),
    )
  }
}

proof fn regroups(
  batch: Batch,
  trail: Trail,
  who: Size,
  tiredness: Span,
  seconds: Span,
  slowest: Span,
  rest: F32,
) {
  require batch.has_finished(trail, who, tiredness, seconds, slowest)
  require trail.from < trail.to <= batch.trails.sections.size, who < trail.paces.size
  require rest == batch.trails.rest_at(trail.to)

  spec stop = Stop(slowest, rest)
  spec after = stop.recover(tiredness, trail.climb, seconds)
  claim batch.holds_rested(after, trail, who)
  claim every k in 0..batch.lanes() {
    if stop.lane(k).has_waited(seconds.lane(k)) { batch.is_never_last(k, who, trail) }
  }

  prove trail.paces[who].suits(trail.climb)
  prove every k in 0..batch.lanes() {
    every way: Way {
      after.lane(k).holds_tiredness(rested(batch.outing(k, way), trail, who), trail.to + 1)
        and if stop.lane(k).has_waited(seconds.lane(k)) {
          batch.outing(k, way).seconds(trail, who) < batch.outing(k, way).slowest(trail)
        }
    }
  } by {
    spec outing = batch.outing(k, way)
    spec ending = finish(outing, trail, who, seconds.lane(k), slowest.lane(k))
    interval.whoever_waited_is_not_last(ending, rest)
    interval.recovery_is_held(
      ending,
      rest,
      batch.trails.rest_at(trail.to),
      trail.climb,
      outing.tiredness(trail.from, who),
      tiredness.lane(k),
      trail.from + 1,
      trail.to + 1,
    )
  }
}

// Where shortcuts rejoin

// Whatever an earlier play left behind can only widen the bounds.
spec fn are_possible(rejoining: [List<Span>]) -> Bool {
  rejoining.size >= interval.max_stops or every junction, joining in rejoining {
    every span in joining {
      every k in 0..lane_count { span.lane(k).is_possible(junction + 1) }
    }
  }
}

spec fn is_cleared_before(joining: [Span], original: [Span], done: Int) -> Bool {
  joining.size == original.size and every who, span in joining {
    identical(span, if who < done { no_span } else { original[who] })
  }
}

spec fn differ_only_at(one: [List<Span>], other: [List<Span>], junction: Int) -> Bool {
  one.size == other.size and every at, joining in one {
    joining.size == other[at].size and (at == junction or identical(joining, other[at]))
  }
}

// The span covers those of the first `count` shortcuts that end at the junction.
spec fn Batch.has_joined(self, span: Span, junction: Int, who: Size, count: Int) -> Bool {
  (every k in 0..@lanes() { span.lane(k).is_possible(junction + 1) })
    and every index, shortcut in @trails.shortcuts {
      if index < count and shortcut.to == junction { @holds_rested(span, shortcut, who) }
    }
}

// From junction `from` on, the first `count` shortcuts are covered, and for the first `done`
// walkers so is the next.
spec fn Batch.are_joining(self, rejoining: [List<Span>], from: Int, count: Int, done: Int) -> Bool {
  has_room(rejoining, @trails)
    and (not @has_one_approach or every joining in rejoining { joining.is_empty() })
    and every junction, joining in rejoining {
      every who in 0..min(joining.size, @trails.walker_count) {
        junction < from
          or @has_joined(joining[who], junction, who, if who < done { count + 1 } else { count })
      }
    }
}

spec fn Batch.have_joined(self, rejoining: [List<Span>], from: Int, count: Int) -> Bool {
  @are_joining(rejoining, from, count, 0)
}

spec fn Batch.all_joined_at(self, rejoining: [List<Span>], junction: Size) -> Bool {
  has_room(rejoining, @trails)
    and junction < rejoining.size
    and every who in 0..min(rejoining[junction].size, @trails.walker_count) {
      @has_joined(rejoining[junction][who], junction, who, @trails.shortcuts.size)
    }
}

proof fn widens(batch: Batch, one: Span, other: Span, stops: Int) {
  require every k in 0..batch.lanes() {
    one.lane(k).is_possible(stops) and other.lane(k).is_possible(stops)
  }

  spec wider = one.widened(other)
  claim every k in 0..batch.lanes() { wider.lane(k).is_possible(stops) } by {
    interval.widened_still_holds(one.lane(k), other.lane(k), 0.0, stops)
  }

  claim every k in 0..batch.lanes() {
    every exact: F32 {
      if one.lane(k).holds_tiredness(exact, stops) or other.lane(k).holds_tiredness(exact, stops) {
        wider.lane(k).holds_tiredness(exact, stops)
      }
    }
  } by {
    interval.widened_still_holds(one.lane(k), other.lane(k), exact, stops)
  }
}

proof fn joins(batch: Batch, joining: Span, after: Span, who: Size, index: Size) {
  require index < batch.trails.shortcuts.size

  spec shortcut = batch.trails.shortcuts[index]

  require batch.has_joined(joining, shortcut.to, who, index),
    batch.holds_rested(after, shortcut, who)

  claim batch.has_joined(joining.widened(after), shortcut.to, who, index + 1)

  widens(batch, joining, after, shortcut.to + 1)
}

// The whole group

spec fn Batch.is_bounded(self, member: Member, who: Size, group: Progress, junction: Int) -> Bool {
  if 0 < junction <= @trails.sections.size {
    section = @trails.sections[junction - 1]
    identical(group.climb, section.climb)
      and @has_finished(section, who, member.any_tiredness, member.any_seconds, group.any_slowest)
  } else {
    identical(group, Progress {}) and identical(member, Member { day_factor: member.day_factor })
  }
}

spec fn Batch.all_bounded(self, members: [Member], group: Progress, junction: Int) -> Bool {
  members.size == @trails.walker_count
    and every who in 0..@trails.walker_count { @is_bounded(members[who], who, group, junction) }
}

spec fn Batch.all_set_out(self, members: [Member], junction: Int) -> Bool {
  members.size == @trails.walker_count and every who in 0..@trails.walker_count {
    @member_reached(members[who], who, junction + 1)
      and @holds_tiredness(members[who].any_tiredness, junction, who)
  }
}

// The group comes to a junction by its section or by a shortcut, and the span covers both.
proof fn sets_out(
  batch: Batch,
  member: Member,
  who: Size,
  before: Progress,
  section: Trail,
  rejoining: [List<Span>],
) {
  require batch.has_section(section), who < batch.trails.walker_count
  require batch.is_bounded(member, who, before, section.from),
    batch.all_joined_at(rejoining, section.from)

  spec (junction, joining) = (section.from, rejoining[section.from])
  spec stop = Stop(before.any_slowest, section.rest_before)
  spec after = stop.recover(member.any_tiredness, before.climb, member.any_seconds)
  claim if joining.is_empty() { batch.holds_tiredness(after, junction, who) }
  claim if who < joining.size {
    batch.holds_tiredness(after.widened(joining[who]), junction, who)
  }

  if junction == 0 {
    interval.nobody_starts_tired(section.rest_before)
    prove batch.holds_tiredness(after, 0, who)
    prove every k in 0..batch.lanes() { after.lane(k).is_possible(1) }
  } else {
    spec last = batch.trails.sections[junction - 1]
    regroups(
      batch, last, who, member.any_tiredness, member.any_seconds, before.any_slowest,
      section.rest_before,
    )
    prove every k in 0..batch.lanes() { after.lane(k).is_possible(junction + 1) } by {
      prove after.lane(k).holds_tiredness(rested(batch.outing(k, []), last, who), junction + 1)
    }
  }

  if who < joining.size {
    prove every k in 0..batch.lanes() {
      every way: Way {
        exact = batch.outing(k, way).tiredness(junction, who)
        after.lane(k).holds_tiredness(exact, junction + 1)
          or joining[who].lane(k).holds_tiredness(exact, junction + 1)
      }
    } by {
      came_by_some_trail(batch.outing(k, way), junction, who)
    }

    widens(batch, after, joining[who], junction + 1)
  }
}

proof fn came_by_some_trail(outing: Outing, junction: Size, who: Size) {
  spec (trails, exact) = (outing.trails, outing.tiredness(junction, who))
  claim if 0 < junction <= trails.sections.size {
    identical(exact, rested(outing, trails.sections[junction - 1], who))
      or any shortcut in trails.shortcuts {
        shortcut.to == junction and identical(exact, rested(outing, shortcut, who))
      }
  }
}

// Who is needed

// In each lane, the walker is now needed for the trail unless they're never last on it.
spec fn Batch.notes(self, before: Member, after: Member, who: Size, trail: Trail) -> Bool {
  every k in 0..@lanes() {
    after.needed_until[k] == trail.from + 1
      or after.needed_until[k] == before.needed_until[k] and @is_never_last(k, who, trail)
  }
}

spec fn Batch.notes_section(self, before: Member, after: Member, who: Size, to: Int) -> Bool {
  if 0 < to <= @trails.sections.size {
    @notes(before, after, who, @trails.sections[to - 1])
  } else {
    every k in 0..@lanes() { after.needed_until[k] == 0 }
  }
}

spec fn Batch.notes_shortcut(self, before: Member, after: Member, who: Size, trail: Trail) -> Bool {
  @notes(before, after, who, trail)
    and identical(after, Member { ..before, needed_until: after.needed_until })
}

// This covers the first `count` shortcuts, and the sections that end before the junction.
spec fn Batch.have_noted(self, members: [Member], junction: Int, count: Int) -> Bool {
  every who in 0..min(members.size, @trails.walker_count) {
    every k in 0..@lanes() {
      until = members[who].needed_until[k]
      until <= junction
        and (every at, section in @trails.sections {
          if until <= at < junction - 1 { @is_never_last(k, who, section) }
        })
        and every index, shortcut in @trails.shortcuts {
          if index < count and until <= shortcut.from { @is_never_last(k, who, shortcut) }
        }
    }
  }
}

spec fn Batch.is_safe(self, needed_until: [u32; lane_count], who: Size) -> Bool {
  every k in 0..lane_count { model.can_drop(@trails, @keys[k], who, needed_until[k]) }
}

proof fn waits_show_needs(
  batch: Batch,
  member: Member,
  who: Size,
  group: Progress,
  junction: Size,
  rest: F32,
) {
  require junction <= batch.trails.sections.size, who < batch.trails.walker_count
  require batch.is_bounded(member, who, group, junction), rest == batch.trails.rest_at(junction)

  claim every k in 0..batch.lanes() {
    if junction > 0
        and Stop(group.any_slowest, rest).lane(k).has_waited(member.any_seconds.lane(k)) {
      batch.is_never_last(k, who, batch.trails.sections[junction - 1])
    }
  }

  if junction > 0 {
    spec last = batch.trails.sections[junction - 1]
    regroups(batch, last, who, member.any_tiredness, member.any_seconds, group.any_slowest, rest)
  }
}
