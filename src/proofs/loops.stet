// Why the search finds the tightest loop. Once no gap would lower a distance, no loop is tighter
// than the bound. Until then, the gaps that lowered them are real ones, and so is any loop among
// them.
part of loops

spec fn stands_for(timetable: Timetable, leg: Leg, gap: Gap) -> Bool {
  (leg.from, leg.to, leg.repeats) == (gap.from, gap.to, gap.repeats)
    and gap.from < timetable.events.size
    and gap.to < timetable.events.size
    and leg.slack
      == timetable.events[gap.to].time
        - timetable.events[gap.from].time
        + gap.repeats * timetable.period
        - gap.minimum
}

spec fn covers_every_gap(timetable: Timetable, legs: [Leg]) -> Bool {
  every gap in timetable.gaps {
    any leg in legs { stands_for(timetable, leg, gap) }
  }
}

spec fn has_only_gaps(timetable: Timetable, legs: [Leg]) -> Bool {
  every leg in legs {
    timetable.gaps.get(leg.gap) is some(gap) and gap.from == leg.from and gap.to == leg.to
  }
}

// No gap would lower the distance of the event that it leads to.
spec fn is_at_rest(timetable: Timetable, bound: Loop, distance: [i128], gap: Gap) -> Bool {
  gap.from < distance.size
    and gap.to < distance.size
    and distance.size == timetable.events.size
    and distance[gap.to]
      <= distance[gap.from]
        + (
          timetable.events[gap.to].time - timetable.events[gap.from].time
            + gap.repeats * timetable.period - gap.minimum
        ) * bound.repeats
        - bound.slack * gap.repeats
}

// Along a chain, the distances and the scheduled times cancel, apart from those at its ends.
proof fn chain_costs_at_least(timetable: Timetable, bound: Loop, distance: [i128], gaps: [Gap]) {
  require is_chain(timetable, gaps)
  require every gap in timetable.gaps { is_at_rest(timetable, bound, distance, gap) }

  spec first = gaps[0].from
  spec last = gaps[gaps.size - 1].to
  claim first < distance.size and last < distance.size and distance.size == timetable.events.size
  claim distance[last]
    <= distance[first]
      + (timetable.events[last].time - timetable.events[first].time + spare(timetable, gaps))
        * bound.repeats
      - bound.slack * spanned(gaps)

  final = gaps[gaps.size - 1]
  before = gaps[..gaps.size - 1]
  prove is_at_rest(timetable, bound, distance, final)
  prove spare(timetable, gaps)
    == spare(timetable, before) + final.repeats * timetable.period - final.minimum
  if gaps.size > 1 { chain_costs_at_least(timetable, bound, distance, before) }
}

proof fn no_loop_is_tighter(timetable: Timetable, bound: Loop, distance: [i128]) {
  require every gap in timetable.gaps { is_at_rest(timetable, bound, distance, gap) }
  claim is_never_beaten(timetable, bound)

  prove every gaps: [Gap] {
    if is_loop(timetable, gaps) {
      spare(timetable, gaps) * bound.repeats >= bound.slack * spanned(gaps)
    }
  } by {
    chain_costs_at_least(timetable, bound, distance, gaps)
  }
}

spec fn are_gaps(timetable: Timetable, reached_by: [Approach]) -> Bool {
  reached_by.size == timetable.events.size and every event, approach in reached_by {
    approach.from == nowhere
      or (timetable.gaps.get(approach.gap) is some(gap)
        and gap.from == approach.from
        and gap.to == event)
  }
}

// Whether these gaps, followed backward, lead from `start` to `end`.
spec fn leads_back(timetable: Timetable, positions: [Size], start: Int, end: Int) -> Bool {
  if positions.is_empty() { return start == end }
  gaps = timetable.gaps
  (every at in positions { at < gaps.size })
    and gaps[positions[0]].to == start
    and gaps[positions[positions.size - 1]].from == end
    and every i in 1..positions.size { gaps[positions[i - 1]].from == gaps[positions[i]].to }
}

spec fn goes_round(timetable: Timetable, positions: [Size]) -> Bool {
  gaps = timetable.gaps
  positions.size > 0
    and (every at in positions { at < gaps.size })
    and gaps[positions[positions.size - 1]].to == gaps[positions[0]].from
    and every i in 1..positions.size { gaps[positions[i - 1]].to == gaps[positions[i]].from }
}

proof fn slacks_add_up(timetable: Timetable, positions: [Size]) {
  require every at in positions { at < timetable.gaps.size }

  spec gaps = gaps_at(timetable, positions)

  require is_chain(timetable, gaps)

  claim positions.sum(at => Int(timetable.gaps[at].repeats)) == spanned(gaps)
  claim positions.sum(at => Int(timetable.slack(timetable.gaps[at])))
    == spare(timetable, gaps)
      + timetable.events[gaps[gaps.size - 1].to].time
      - timetable.events[gaps[0].from].time

  final = gaps[gaps.size - 1]
  before = gaps_at(timetable, positions[..positions.size - 1])
  prove gaps == before + [final]
  prove spare(timetable, gaps)
    == spare(timetable, before) + final.repeats * timetable.period - final.minimum
  if positions.size > 1 { slacks_add_up(timetable, positions[..positions.size - 1]) }
}
