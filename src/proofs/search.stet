// What the search may conclude from counts that are right.
part of quickest

// The search asks about every approach to a junction, and wants the standard's share.
spec fn Search.is_faithful(self) -> Bool {
  identical(@trails, @standard.trails)
    and @sample == @standard.sample
    and @goal.count == @sample.count
    and @goal.needed == (@sample.count * @standard.share).ceil_div(100)
    and every junction, count in @approach_counts {
      are_approaches(@standard.route, @approaches, count, junction)
    }
}

spec fn are_approaches(route: Hike, ways: [Way], count: Int, junction: Int) -> Bool {
  0 <= count <= ways.size
    and every way: Way { ways[..count].has(way) == route.leads_to(way, junction) }
}

spec fn Search.is_right_about(self, rival: Contender, from: Size) -> Bool {
  rival.way >= @ways.size
    or @standard.needs(from, @ways[rival.way], rival.at_least)
      and @standard.allows(from, @ways[rival.way], rival.at_most)
}

spec fn Search.is_right_about_all(self, rivals: [Contender], choice: Choice) -> Bool {
  rivals.size == choice.ways.size and every at, rival in rivals {
    rival.way == choice.ways[at] and @is_right_about(rival, choice.from)
  }
}

spec fn Search.is_sound(self, known: Knowledge) -> Bool {
  known.contenders.size == @choices.size
    and every at, choice in @choices { @is_right_about_all(known.contenders[at], choice) }
}

spec fn Search.is_about(self, probe: Probe, from: Size, way: Way) -> Bool {
  probe.choice < @choices.size
    and from == @choices[probe.choice].from
    and @choices[probe.choice].ways.get(probe.contender) is some(index)
    and index < @ways.size
    and way == @ways[index]
}

spec fn Search.asks(self, probe: Probe, question: Question) -> Bool {
  @is_about(probe, question.from, question.way) and every way: Way {
    question.approaches.has(way) == @standard.route.leads_to(way, question.from)
  }
}

// The gauge reaches the goal at just those marks that meet the standard.
spec fn Search.is_shown_by(self, measure: Gauge, from: Size, way: Way) -> Bool {
  every mark in measure.marks.first..=measure.marks.last {
    measure.reaches(@goal.needed, mark) == @standard.is_met(from, way, mark)
  }
}

proof fn gauge_shows_standard(search: Search, probe: Probe, question: Question, measure: Gauge) {
  require search.is_faithful(), search.asks(probe, question)

  spec (from, way) = (question.from, question.way)
  claim if search.sample.fills(search.trails, question, measure) {
    every mark in measure.marks.first..=measure.marks.last {
      if measure.reaches(search.goal.needed, mark) {
        search.standard.allows(from, way, mark)
      } else {
        search.standard.needs(from, way, mark + 1)
      }
    }
  }

  if search.sample.fills(search.trails, question, measure) {
    prove search.is_shown_by(measure, from, way)
    prove every mark in measure.marks.first..=measure.marks.last {
      if search.standard.is_met(from, way, mark) {
        search.standard.allows(from, way, mark)
      } else {
        search.standard.needs(from, way, mark + 1)
      }
    } by {
      standard.more_time_does_no_harm(search.standard, from, way, mark)
    }
  }
}

proof fn late_trials_rule_out(search: Search, outsider: Outsider, late: u32) {
  require search.is_faithful()
  claim if search.sample.has_late(search.trails, outsider, late) and search.goal.is_missed(late) {
    search.standard.needs(outsider.from, outsider.way, outsider.mark + 1)
  }

  spec planned: Way = []
  prove search.standard.route.leads_to(planned, outsider.from)
    and planned + outsider.way == outsider.way
  standard.more_time_does_no_harm(search.standard, outsider.from, outsider.way, outsider.mark)
}
