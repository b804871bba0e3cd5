// Why the threats add up to the moved timetable's total. After a move, no threat is more than its
// departure's lateness, and each late departure has a threat that's all of it.
part of exposure

spec data Scope { timetable: Timetable, last_repeat: Int, reach: Int }

spec fn Scope.is_threat(self, threat: Threat, event: Int, incident: Incident) -> Bool {
  @timetable.events.get(event)?.kind == :departure
    and threat.repeat <= @last_repeat
    and threat.source == incident.event
    and threat.late == worse_day(@timetable, incident, @reach).late(event, threat.repeat) - @reach
}

// Whether none of an incident's threats to this event is missing.
spec fn Scope.has_all(self, threats: [Threat], event: Int, incident: Incident) -> Bool {
  every repeat in 0..=@last_repeat {
    if worse_day(@timetable, incident, @reach).departs_late(event, repeat) > 0 {
      any threat in threats {
        threat.repeat == repeat and @is_threat(threat, event, incident)
      }
    }
  }
}

spec fn Scope.adds_only(
  self,
  before: [Threat],
  after: [Threat],
  event: Int,
  incident: Incident,
) -> Bool {
  before.size <= after.size
    and (every i in 0..before.size { after[i] == before[i] })
    and every i in before.size..after.size { @is_threat(after[i], event, incident) }
}

spec fn Scope.are_threats(self, threats: [Threat], event: Int, incidents: [Incident]) -> Bool {
  (every incident in incidents { @has_all(threats, event, incident) }) and every threat in threats {
    any incident in incidents { @is_threat(threat, event, incident) }
  }
}

spec fn is_in_order(threats: [Threat]) -> Bool {
  every j in 0..threats.size {
    every i in 0..j { threats[i].repeat <= threats[j].repeat }
  }
}

spec fn Threat.after(self, departure: Int, shifts: [Shift]) -> Int {
  @late + shift_of(shifts, @source) - shift_of(shifts, departure)
}

// The worst threat so far in a repeat, and the total of the worst in each repeat before it.
spec data Tally { total: Int, worst: Int, repeat: Int }

spec fn tally(threats: [Threat], departure: Int, shifts: [Shift], count: Int) -> Tally {
  require 0 <= count <= threats.size

  if count == 0 { return Tally { total: 0, worst: 0, repeat: 0 } }
  (so_far, threat) = (tally(threats, departure, shifts, count - 1), threats[count - 1])
  late = threat.after(departure, shifts)
  if threat.repeat == so_far.repeat { return Tally { ..so_far, worst: max(so_far.worst, late) } }
  Tally { total: so_far.total + so_far.worst, worst: max(0, late), repeat: threat.repeat }
}

spec fn late_after(threats: [Threat], departure: Int, shifts: [Shift]) -> Int {
  opaque

  all = tally(threats, departure, shifts, threats.size)
  all.total + all.worst
}

proof fn moving_together_changes_nothing(
  threats: [Threat],
  departure: Int,
  shifts: [Shift],
  count: Int,
) {
  require 0 <= count <= threats.size
  require every threat in threats {
    shift_of(shifts, threat.source) == shift_of(shifts, departure)
  }

  claim tally(threats, departure, shifts, count) == tally(threats, departure, [], count)

  if count > 0 {
    moving_together_changes_nothing(threats, departure, shifts, count - 1)
  }
}

// Whether the worst threat in each repeat is the departure's lateness on this day.
spec fn are_exact(
  threats: [Threat],
  departure: Int,
  shifts: [Shift],
  after: Day,
  last_repeat: Int,
) -> Bool {
  (every threat in threats {
    threat.repeat <= last_repeat
      and threat.after(departure, shifts) <= after.departs_late(departure, threat.repeat)
  })
    and every repeat in 0..=last_repeat {
      late = after.departs_late(departure, repeat)
      late == 0 or any threat in threats {
        threat.repeat == repeat and threat.after(departure, shifts) >= late
      }
    }
}

proof fn tallies_lateness(
  threats: [Threat],
  departure: Int,
  shifts: [Shift],
  after: Day,
  last_repeat: Int,
  count: Int,
) {
  require 0 <= count <= threats.size, last_repeat >= 0, is_in_order(threats)
  require are_exact(threats, departure, shifts, after, last_repeat)

  spec now = tally(threats, departure, shifts, count)
  spec next = if count < threats.size { Int(threats[count].repeat) } else { last_repeat + 1 }
  claim now.repeat == if count > 0 { threats[count - 1].repeat } else { 0 }
  claim now.total == after.share(departure, now.repeat)
  claim 0 <= now.worst <= after.departs_late(departure, now.repeat)
  claim every i in 0..count {
    threats[i].repeat != now.repeat or threats[i].after(departure, shifts) <= now.worst
  }

  claim if next != now.repeat { now.total + now.worst == after.share(departure, next) }

  if count > 0 {
    tallies_lateness(threats, departure, shifts, after, last_repeat, count - 1)
  }
}

proof fn gives_share(
  scope: Scope,
  incidents: [Incident],
  threats: [Threat],
  event: Int,
  shifts: [Shift],
  moved: Timetable,
) {
  spec change = Change { timetable: scope.timetable, shifts, moved, reach: scope.reach }
  spec after = day_with(moved, incidents)

  require change.is_valid(), 0 <= event < scope.timetable.events.size, scope.last_repeat >= 0
  require scope.are_threats(threats, event, incidents), is_in_order(threats)

  claim late_after(threats, event, shifts) == after.share(event, scope.last_repeat + 1)

  prove every repeat in 0..=scope.last_repeat {
    every at in 0..incidents.size {
      after.late(event, repeat) >= change.brings(incidents[at], event, repeat)
    }
  } by {
    moved_day.is_as_late_as_each_brings(change, incidents, at, event, repeat)
  }

  prove every repeat in 0..=scope.last_repeat {
    late = after.departs_late(event, repeat)
    late == 0 or any threat in threats {
      threat.repeat == repeat and threat.after(event, shifts) >= late
    }
  } by {
    moved_day.is_no_later_than_one_brings(change, incidents, event, repeat)
  }

  tallies_lateness(threats, event, shifts, after, scope.last_repeat, threats.size)
}

// Whether the exposures give the shares of the first `count` events, after any move within reach.
spec fn Scope.predicts(self, all: [Exposure], incidents: [Incident], count: Int) -> Bool {
  opaque

  every shifts: [Shift] {
    every moved: Timetable {
      if is_shifted(@timetable, shifts, moved) and are_within_reach(shifts, @reach) {
        total_after(all, shifts) == day_with(moved, incidents).shares(count, @last_repeat + 1)
      }
    }
  }
}

proof fn predicts_one_more(
  scope: Scope,
  incidents: [Incident],
  before: [Exposure],
  all: [Exposure],
  event: Int,
) {
  spec added = all.get(before.size)
  spec threats = added?.threats else []

  require scope.predicts(before, incidents, event),
    0 <= event < scope.timetable.events.size,
    scope.last_repeat >= 0
  require if added is some(exposure) {
    all == before + [exposure] and exposure.departure == event
  } else {
    all == before
  }

  require scope.are_threats(threats, event, incidents), is_in_order(threats)

  claim scope.predicts(all, incidents, event + 1)

  prove every shifts: [Shift] {
    every moved: Timetable {
      if is_shifted(scope.timetable, shifts, moved) and are_within_reach(shifts, scope.reach) {
        total_after(all, shifts)
          == day_with(moved, incidents).shares(event + 1, scope.last_repeat + 1)
      }
    }
  } by {
    gives_share(scope, incidents, threats, event, shifts, moved)
  }
}

proof fn predicts_all(scope: Scope, incidents: [Incident], all: [Exposure]) {
  require scope.predicts(all, incidents, scope.timetable.events.size),
    scope.last_repeat >= 0,
    scope.reach >= 0
  claim every shifts: [Shift] {
    every moved: Timetable {
      if is_shifted(scope.timetable, shifts, moved) and are_within_reach(shifts, scope.reach) {
        total_after(all, shifts) == day_with(moved, incidents).total(scope.last_repeat)
      }
    }
  } by {
    day.shares_add_up(day_with(moved, incidents), 0, scope.last_repeat + 1)
  }

  claim all.sum(exposure => exposure.total)
      == day_with(scope.timetable, incidents).total(scope.last_repeat) by {
    prove is_shifted(scope.timetable, [], scope.timetable) and are_within_reach([], scope.reach)
  }
}
