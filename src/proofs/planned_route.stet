// The survey's lanes keep step with the model, on the planned route.
part of survey

// The outings that the lanes stand for.
spec data Batch { trails: Course, keys: [u32; lane_count], has_one_approach: Bool }

spec fn Batch.planned(self, k: Lane) -> Outing { model.planned(@trails, @keys[k]) }

spec fn Batch.has_section(self, section: Trail) -> Bool {
  section.from < @trails.sections.size and identical(section, @trails.sections[section.from])
}

spec fn Batch.folds_to(self, folded: [u32; lane_count]) -> Bool {
  every k in 0..lane_count { folded[k] == luck.fold(@keys[k]) }
}

spec fn Member.is_fresh(self, who: Size, keys: [u32; lane_count]) -> Bool {
  identical(self, Member { day_factor: @day_factor }) and every k in 0..lane_count {
    identical(@day_factor[k], luck.conditions(keys[k]) * luck.form(keys[k], who))
  }
}

spec fn Member.rested(self, k: Lane, climb: F32, ready: Row) -> F32 {
  recovered(@tiredness[k] + climb, @seconds[k], ready[k])
}

spec fn Batch.member_reached(self, member: Member, who: Size, junction: Int) -> Bool {
  every k in 0..lane_count {
    outing = @planned(k)
    identical(member.day_factor[k], outing.day_factor(who))
      and if 0 < junction <= @trails.sections.size {
        identical(member.tiredness[k], outing.tiredness(junction - 1, who))
          and identical(member.seconds[k], outing.seconds(@trails.sections[junction - 1], who))
      } else {
        identical(member.tiredness[k], 0.0) and identical(member.seconds[k], 0.0)
      }
  }
}

spec fn Batch.group_reached(self, group: Progress, junction: Int) -> Bool {
  every k in 0..lane_count {
    if 0 < junction <= @trails.sections.size {
      section = @trails.sections[junction - 1]
      identical(group.slowest[k], @planned(k).slowest(section))
        and identical(group.climb, section.climb)
    } else {
      identical(group.slowest[k], 0.0) and identical(group.climb, 0.0)
    }
  }
}

spec fn Batch.all_reached(self, members: [Member], group: Progress, junction: Int) -> Bool {
  members.size == @trails.walker_count
    and @group_reached(group, junction)
    and every who in 0..@trails.walker_count { @member_reached(members[who], who, junction) }
}

// The first `done` walkers have walked the section, and the others haven't set out.
spec fn Batch.is_partway(
  self,
  members: [Member],
  section: Trail,
  done: Size,
  slowest: Row,
) -> Bool {
  members.size == @trails.walker_count
    and (every k in 0..lane_count { identical(slowest[k], @planned(k).slowest_of(section, done)) })
    and every who in 0..@trails.walker_count {
      @member_reached(members[who], who, if who < done { section.to } else { section.from })
    }
}

proof fn walks_as_modeled(
  batch: Batch,
  member: Member,
  who: Size,
  section: Trail,
  before: Progress,
  ready: Row,
  drawn: LuckRow,
  slowest: Row,
) {
  require batch.has_section(section), who < batch.trails.walker_count
  require batch.member_reached(member, who, section.from), batch.group_reached(before, section.from)
  require every k in 0..lane_count {
    identical(ready[k], ready_after(before.slowest[k], section.rest_before))
  }

  claim every k in 0..lane_count {
    identical(member.rested(k, before.climb, ready), batch.planned(k).tiredness(section.from, who))
  }
}
