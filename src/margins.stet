// Works out how much lateness each departure can absorb.
import parallel
import ./maxplus { Table }
import ./times { Seconds }
import ./timetable { Timetable }

// Any more lateness than `absorbs` makes `holds_up` late, in this repeat or a later one.
pub data Limit { absorbs: Size, holds_up: Size }

pub data Margin {
  departure: Size,
  limit: Limit? = none,      // none if no departure depends on this one
  loop_slack: Size? = none,  // any more lateness than this comes back to it in a later repeat
  reaches: Size = 0,         // how many of the timetable's departures the trial lateness holds up
}

// Returns a margin for each departure, in the timetable's order.
pub fn margins(timetable: Timetable, trial_late: Seconds) -> List<Margin> {
  var heaviest = Table.new(timetable.events.size, timetable.events.size)
  for gap in timetable.gaps { heaviest.raise(gap.from, gap.to, -timetable.slack(gap)) }
  heaviest.close()
  departures = List
    .filled_by(timetable.events.size, event => Size(event))
    .filter(event => timetable.is_departure(event))
  parallel.map(departures, departure => margin(heaviest, departures, departure, trial_late))
}

fn margin(heaviest: Table, departures: [Size], departure: Size, trial_late: Seconds) -> Margin {
  var found = Margin { departure }
  for other in departures {
    weight = Int(heaviest.get(departure, other))
    if weight == maxplus.no_chain { continue }
    slack = -weight
    if other == departure { found.loop_slack = slack }
    if slack < trial_late { found.reaches += 1 }
    if found.limit is some(limit) and limit.absorbs <= slack { continue }
    found.limit = Limit { absorbs: slack, holds_up: other }
  }

  found
}
