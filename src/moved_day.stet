// How the event-by-event calculation changes when times are moved. Like day.stet, this is only for
// claims, and none of it is built into the program.
import ./day { Day }
import ./forecast { Incident, day_with }
import ./moves { Shift }
import ./timetable { Timetable }

// So an empty list of shifts moves nothing.
pub spec fn shift_of(shifts: [Shift], event: Int) -> Int { shifts.get(event) else 0 }

// Whether `moved` is the timetable with just its times changed, by these shifts.
pub spec fn is_shifted(timetable: Timetable, shifts: [Shift], moved: Timetable) -> Bool {
  moved.period == timetable.period
    and moved.gaps == timetable.gaps
    and moved.events.size == timetable.events.size
    and every e, event in timetable.events {
      moved.events[e].kind == event.kind
        and moved.events[e].time == event.time + shift_of(shifts, e)
    }
}

pub spec fn are_within_reach(shifts: [Shift], reach: Int) -> Bool {
  every a: Int {
    every b: Int { shift_of(shifts, a) - shift_of(shifts, b) <= reach }
  }
}

// A day with just this incident, which is later by `reach`.
pub spec fn worse_day(timetable: Timetable, incident: Incident, reach: Int) -> Day {
  Day { timetable, holds: [day.Hold { event: incident.event, late: incident.late + reach }] }
}

// A timetable before and after a move.
pub spec data Change { timetable: Timetable, shifts: List<Shift>, moved: Timetable, reach: Int }

pub spec fn Change.is_valid(self) -> Bool {
  is_shifted(@timetable, @shifts, @moved) and are_within_reach(@shifts, @reach)
}

// What an incident brings to an event after the move, going only by its worse day before it.
pub spec fn Change.brings(self, incident: Incident, event: Int, repeat: Int) -> Int {
  worse_day(@timetable, incident, @reach).late(event, repeat)
    - @reach
    + shift_of(@shifts, incident.event)
    - shift_of(@shifts, event)
}

pub proof fn is_as_late_as_each_brings(
  change: Change,
  incidents: [Incident],
  at: Int,
  event: Int,
  repeat: Int,
) {
  spec after = day_with(change.moved, incidents)

  require change.is_valid(), 0 <= at < incidents.size, after.has(event, repeat)
  decreases (repeat, event)

  claim after.late(event, repeat) >= change.brings(incidents[at], event, repeat)

  worse = worse_day(change.timetable, incidents[at], change.reach)
  day.has_cause(worse, event, repeat)
  day.keeps_hold(after, event, repeat)
  cause = worse.cause(event, repeat)
  if cause < 0 { return }
  gap = change.timetable.gaps[cause]
  day.keeps_gap(after, event, repeat, cause)
  is_as_late_as_each_brings(change, incidents, at, gap.from, repeat - gap.repeats)
}

pub proof fn is_no_later_than_one_brings(
  change: Change,
  incidents: [Incident],
  event: Int,
  repeat: Int,
) {
  spec after = day_with(change.moved, incidents)

  require change.is_valid(), after.has(event, repeat)
  decreases (repeat, event)

  claim after.late(event, repeat) == 0 or any incident in incidents {
    after.late(event, repeat) <= change.brings(incident, event, repeat)
  }

  day.has_cause(after, event, repeat)
  cause = after.cause(event, repeat)
  if cause < 0 {
    prove every incident in incidents {
      if repeat == 0 and incident.event == event {
        incident.late <= change.brings(incident, event, repeat)
      }
    } by {
      day.keeps_hold(worse_day(change.timetable, incident, change.reach), event, repeat)
    }

    return
  }

  gap = change.timetable.gaps[cause]
  is_no_later_than_one_brings(change, incidents, gap.from, repeat - gap.repeats)
  prove every incident in incidents {
    change.brings(incident, gap.from, repeat - gap.repeats) - change.moved.slack_at(cause)
      <= change.brings(incident, event, repeat)
  } by {
    day.keeps_gap(worse_day(change.timetable, incident, change.reach), event, repeat, cause)
  }
}
