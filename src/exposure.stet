// Works out departures' total lateness after times are moved, with no need for a new forecast.
//
// Moving times changes a chain's slack only by the shifts of its two ends. So an incident brings a
// departure what it did before, plus its own event's shift, less the departure's. The greatest of
// those is a max-plus product, which is done for a move in each vector lane.
part proofs/exposure

import ./day { Day }
import ./forecast { Forecast, Incident, day_with }
import ./maxplus { lanes }
import ./moved_day { Change, are_within_reach, is_shifted, shift_of, worse_day }
import ./moves { Shift }
import ./times { Seconds, max_seconds }
import ./timetable { Timetable }

// Lateness, or if it's negative, the time that's to spare.
type Brought = i32 where -max_seconds <= it <= 2 * max_seconds

// What the incident at the event `source` brings to a departure in one repeat.
data Threat { repeat: u32, source: u32, late: Brought }

// All that could make one departure late on one day.
pub type Exposure {
  departure: Size,
  threats: List<Threat>,  // in order of repeat
  sources: List<u32>,     // of those threats
  // Its lateness in all repeats, if nothing is moved.
  pub readonly total: Int,
}
  claim @total == late_after(@threats, @departure, [])
  claim every threat in @threats { @sources.has(threat.source) }

// The total lateness that the exposures give after these shifts.
pub spec fn total_after(all: [Exposure], shifts: [Shift]) -> Int {
  all.sum(exposure => late_after(exposure.threats, exposure.departure, shifts))
}

// These hold for any move after which no two events' shifts differ by more than `reach`. A
// departure that no such move could make late is left out.
pub fn exposures(
  timetable: Timetable,
  incidents: [Incident],
  last_repeat: Size,
  reach: Seconds,
) -> List<Exposure> {
  claim result.sum(exposure => exposure.total) == day_with(timetable, incidents).total(last_repeat)
  claim every shifts: [Shift] {
    every moved: Timetable {
      if is_shifted(timetable, shifts, moved) and are_within_reach(shifts, reach) {
        total_after(result, shifts) == day_with(moved, incidents).total(last_repeat)
      }
    }
  }

  spec scope = Scope { timetable, last_repeat, reach }
  var threats = List.filled(timetable.events.size, List<Threat>())
  for done, incident in incidents {
    invariant every e in 0..threats.size { scope.are_threats(threats[e], e, incidents[..done]) }

    add_threats(edit threats, timetable, incident, last_repeat, reach)
  }

  var all = List<Exposure>()
  for departure, found in take threats {
    // The exposures so far give the lateness of the events before this one, after any move.
    invariant scope.predicts(all, incidents, departure)

    spec before = all
    if not found.is_empty() { all.push(Exposure(departure, found)) }
    proof predicts_one_more(scope, incidents, before, all, departure)
  }

  proof predicts_all(scope, incidents, all)
  all
}

// The incident is made later by `reach`, so as to find what it only just misses too.
fn add_threats(
  edit threats: [List<Threat>],
  timetable: Timetable,
  incident: Incident,
  last_repeat: Size,
  reach: Seconds,
) {
  spec scope = Scope { timetable, last_repeat, reach }
  proved require threats.size == timetable.events.size
  claim every e in 0..threats.size {
    scope.adds_only((old threats)[e], threats[e], e, incident)
      and scope.has_all(threats[e], e, incident)
  }

  worse = Forecast(timetable, [Incident { ..incident, late: incident.late + reach }], last_repeat)
  prove worse.plain == worse_day(timetable, incident, reach)
  for done, delay in worse.delays {
    invariant every e in 0..threats.size {
      scope.adds_only((old threats)[e], threats[e], e, incident)
    }

    invariant every i in 0..done {
      listed = worse.delays[i]
      if timetable.events.get(listed.event)?.kind == :departure {
        any threat in threats[listed.event] {
          threat.repeat == listed.repeat and scope.is_threat(threat, listed.event, incident)
        }
      }
    }

    if not timetable.is_departure(delay.event) { continue }
    late = i32(delay.late - reach)
    threats[delay.event].push(Threat { repeat: delay.repeat, source: u32(incident.event), late })
  }
}

fn Exposure.new(departure: Size, take threats: List<Threat>) -> Exposure {
  claim result.departure == departure,
    is_in_order(result.threats),
    is_permutation(result.threats, threats)

  var sources = threats.map(threat => threat.source)
  sources.dedup()
  sources.shrink_to_fit()
  threats.sort_by_int(threat => threat.repeat)

  var total = 0, worst = 0, repeat = u32(0)
  for done, threat in threats {
    invariant Tally { total, worst, repeat } == tally(threats, departure, [], done)

    if threat.repeat != repeat { (total, worst, repeat) = (total + worst, 0, threat.repeat) }
    worst = max(worst, threat.late)
  }

  Exposure { departure, threats, sources, total: total + worst }
}

// One event's shift in each trial.
pub type Shifts = [Shift; lanes]

pub spec fn lane(shifts: [Shifts], k: Int) -> [Shift] {
  opaque

  require 0 <= k < lanes
  claim result.size == shifts.size and every e in 0..shifts.size { result[e] == shifts[e][k] }

  shifts.map(row => row[k])
}

// How much each trial takes off the total lateness. `shifts` has an entry for every event.
pub simd fn savings(all: [Exposure], shifts: [Shifts]) -> [Int; lanes] {
  claim every k in 0..lanes {
    result[k] == all.sum(exposure => exposure.total) - total_after(all, lane(shifts, k))
  }

  var saves = [0; lanes]
  for exposure in all {
    own = shifts[exposure.departure]

    // Most trials move neither a departure nor its incidents, or else move them all alike.
    if exposure.sources.all(source => shifts[source] == own) {
      prove every k in 0..lanes {
        late_after(exposure.threats, exposure.departure, lane(shifts, k)) == exposure.total
      } by {
        moving_together_changes_nothing(
          exposure.threats,
          exposure.departure,
          lane(shifts, k),
          exposure.threats.size,
        )
      }

      continue
    }

    after = exposure.totals_after(shifts)
    for k in 0..lanes { saves[k] += exposure.total - after[k] }
  }

  saves
}

inline fn Exposure.totals_after(self, shifts: [Shifts]) -> [Int; lanes] {
  claim every k in 0..lanes {
    result[k] == late_after(@threats, @departure, lane(shifts, k))
  }

  own = shifts[@departure]
  var totals = [0; lanes], worst = [i32(0); lanes], repeat = u32(0)
  for done, threat in @threats {
    invariant every k in 0..lanes {
      Tally { total: totals[k], worst: worst[k], repeat }
        == tally(@threats, @departure, lane(shifts, k), done)
    }

    if threat.repeat != repeat {
      for k in 0..lanes { totals[k] += worst[k] }
      (worst, repeat) = ([0; lanes], threat.repeat)
    }

    source = shifts[threat.source]
    for k in 0..lanes { worst[k] = max(worst[k], threat.late + source[k] - own[k]) }
  }

  for k in 0..lanes { totals[k] += worst[k] }
  totals
}
