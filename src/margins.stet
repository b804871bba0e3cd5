// Works out how much lateness each departure can absorb.
import parallel
import ./elimination { Network }
import ./maxplus { Weight, joined, no_chain }
import ./reach
import ./steps { Steps }
import ./times { Seconds }
import ./timetable { Timetable }

// Any more lateness than `absorbs` makes `holds_up` late, in this repeat or a later one.
pub data Limit { absorbs: u32, holds_up: u32 }

pub data Margin {
  departure: u32,
  limit: Limit? = none,     // none if no departure depends on this one
  loop_slack: u32? = none,  // any more lateness than this comes back to it in a later repeat
  reaches: u32 = 0,         // how many of the timetable's departures the trial lateness holds up
}

// Returns a margin for each departure, in the timetable's order.
pub fn margins(timetable: Timetable, trial_late: Seconds) -> List<Margin> {
  steps = Steps(timetable)
  (loops, (nearest, reaches)) = parallel.both_complete(
    () => heaviest_loops(steps),
    () => (nearest_departures(timetable, steps), reach.counts(timetable, steps, trial_late)),
  )

  var all = List<Margin>()
  all.reserve_exact(steps.events())
  for event in 0..steps.events() {
    if not timetable.is_departure(event) { continue }
    Nearest { weight, departure } = nearest[event]
    all.push(Margin {
      departure: u32(event),
      limit: slack_of(weight).map(absorbs => Limit { absorbs, holds_up: departure }),
      loop_slack: slack_of(loops[event]),
      reaches: reaches[event],
    })
  }

  all
}

fn slack_of(weight: Weight) -> u32? {
  if weight == no_chain { none } else { u32(-weight) }
}

// The heaviest chain to any departure. Of several, it's the one to the first in the timetable.
data Nearest { weight: Weight = no_chain, departure: u32 = 0 }

inline fn Nearest.beats(self, other: Nearest) -> Bool {
  @weight > other.weight or (@weight == other.weight and @departure < other.departure)
}

// Multiplies the table of steps by a column until nothing changes. Each pass looks a repeat
// further.
fn nearest_departures(timetable: Timetable, steps: Steps) -> List<Nearest> {
  var nearest = List.filled(steps.events(), Nearest {}), is_settled = false
  while not is_settled {
    is_settled = true
    for event in reverse 0..nearest.size {
      for step in steps.leaving(event) {
        var found = nearest[step.to]
        itself = Nearest { weight: 0, departure: step.to }
        if timetable.is_departure(step.to) and itself.beats(found) { found = itself }
        found.weight = joined(step.weight, found.weight)
        if found.beats(nearest[event]) {
          nearest[event] = found
          is_settled = false
        }
      }
    }
  }

  nearest
}

// The heaviest chain from each event to any later repeat of itself.
fn heaviest_loops(steps: Steps) -> List<Weight> {
  var network = Network(steps.events())
  for event in 0..steps.events() {
    for step in steps.leaving(event) { network.connect(u32(event), step.to, step.weight) }
  }

  network.heaviest_loops()
}
