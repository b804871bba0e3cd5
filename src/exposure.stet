// Works out departures' total lateness after times are moved, with no need for a new forecast.
//
// Moving times changes a chain's slack only by the shifts of its two ends. So an incident brings a
// departure what it did before, plus its own event's shift, less the departure's. The greatest of
// those is a max-plus product, which is done for a move in each vector lane.
import ./forecast { Forecast, Incident }
import ./maxplus { lanes }
import ./moves { Shift }
import ./times { Seconds, max_seconds }
import ./timetable { Timetable }

// Lateness, or if it's negative, the time that's to spare.
type Brought = i32 where -max_seconds <= it <= 2 * max_seconds

// What the incident at the event `source` brings to a departure in one repeat.
data Threat { repeat: u32, source: u32, late: Brought }

// All that could make one departure late on one day.
pub type Exposure {
  departure: Size,
  threats: List<Threat>,  // in order of repeat
  sources: List<u32>,     // of those threats
  // Its lateness in all repeats, if nothing is moved.
  pub readonly total: Int,
}

// These hold for any move after which no two events' shifts differ by more than `reach`. A
// departure that no such move could make late is left out.
pub fn exposures(
  timetable: Timetable,
  incidents: [Incident],
  last_repeat: Size,
  reach: Seconds,
) -> List<Exposure> {
  var threats = List.filled(timetable.events.size, List<Threat>())
  for incident in incidents {
    add_threats(edit threats, timetable, incident, last_repeat, reach)
  }

  var all = List<Exposure>()
  for departure, found in take threats {
    if not found.is_empty() { all.push(Exposure(departure, found)) }
  }

  all
}

// The incident is made later by `reach`, so as to find what it only just misses too.
fn add_threats(
  edit threats: [List<Threat>],
  timetable: Timetable,
  incident: Incident,
  last_repeat: Size,
  reach: Seconds,
) {
  worse = Forecast(timetable, [Incident { ..incident, late: incident.late + reach }], last_repeat)
  for delay in worse.delays {
    if not timetable.is_departure(delay.event) { continue }
    late = i32(delay.late - reach)
    threats[delay.event].push(Threat { repeat: delay.repeat, source: u32(incident.event), late })
  }
}

fn Exposure.new(departure: Size, take threats: List<Threat>) -> Exposure {
  var sources = threats.map(threat => threat.source)
  sources.dedup()
  sources.shrink_to_fit()
  threats.sort_by_int(threat => threat.repeat)

  var total = 0, worst = 0, repeat = u32(0)
  for threat in threats {
    if threat.repeat != repeat { (total, worst, repeat) = (total + worst, 0, threat.repeat) }
    worst = max(worst, threat.late)
  }

  Exposure { departure, threats, sources, total: total + worst }
}

// One event's shift in each trial.
pub type Shifts = [Shift; lanes]

// How much each trial takes off the total lateness. `shifts` has an entry for every event.
pub simd fn savings(all: [Exposure], shifts: [Shifts]) -> [Int; lanes] {
  var saves = [0; lanes]
  for exposure in all {
    own = shifts[exposure.departure]
    if exposure.sources.all(source => shifts[source] == own) { continue }
    after = exposure.totals_after(shifts)
    for k in 0..lanes { saves[k] += exposure.total - after[k] }
  }

  saves
}

inline fn Exposure.totals_after(self, shifts: [Shifts]) -> [Int; lanes] {
  own = shifts[@departure]
  var totals = [0; lanes], worst = [i32(0); lanes], repeat = u32(0)
  for threat in @threats {
    if threat.repeat != repeat {
      for k in 0..lanes { totals[k] += worst[k] }
      (worst, repeat) = ([0; lanes], threat.repeat)
    }

    source = shifts[threat.source]
    for k in 0..lanes { worst[k] = max(worst[k], threat.late + source[k] - own[k]) }
  }

  for k in 0..lanes { totals[k] += worst[k] }
  totals
}
