// Works out how much lateness each departure can absorb.
import parallel
import ./closure { Arc }
import ./elimination { Network }
import ./maxplus { Weight, joined, no_chain }
import ./reach
import ./steps { Steps }
import ./times { Seconds }
import ./timetable { Timetable }

// Any more lateness than `absorbs` makes `holds_up` late, in this repeat or a later one.
pub data Limit { absorbs: u32, holds_up: u32 }

pub data Margin {
  departure: u32,
  limit: Limit? = none,     // none if no departure depends on this one
  loop_slack: u32? = none,  // any more lateness than this comes back to it in a later repeat
  reaches: u32 = 0,         // how many of the timetable's departures the trial lateness holds up
}

// Returns a margin for each departure, in the timetable's order.
pub fn margins(timetable: Timetable, trial_late: Seconds) -> List<Margin> {
  steps = Steps(timetable)
  (loops, (nearest, reaches)) = parallel.both_complete(
    () => heaviest_loops(timetable, steps),
    () => (nearest_departures(timetable, steps), reach.counts(timetable, steps, trial_late)),
  )

  var all = List<Margin>()
  all.reserve_exact(steps.events())
  for event in 0..steps.events() {
    if not timetable.is_departure(event) { continue }
    Nearest { weight, departure } = nearest[event]
    all.push(Margin {
      departure: u32(event),
      limit: slack_of(weight).map(absorbs => Limit { absorbs, holds_up: departure }),
      loop_slack: slack_of(loops[event]),
      reaches: reaches[event],
    })
  }

  all
}

fn slack_of(weight: Weight) -> u32? {
  if weight == no_chain { none } else { u32(-weight) }
}

// The heaviest chain to any departure. Of several, it's the one to the first in the timetable.
data Nearest { weight: Weight = no_chain, departure: u32 = 0 }

inline fn Nearest.beats(self, other: Nearest) -> Bool {
  @weight > other.weight or (@weight == other.weight and @departure < other.departure)
}

// Multiplies the table of steps by a column until nothing changes. Each pass looks a repeat
// further.
fn nearest_departures(timetable: Timetable, steps: Steps) -> List<Nearest> {
  var nearest = List.filled(steps.events(), Nearest {}), is_settled = false
  while not is_settled {
    is_settled = true
    for event in reverse 0..nearest.size {
      for step in steps.leaving(event) {
        var found = nearest[step.to]
        itself = Nearest { weight: 0, departure: step.to }
        if timetable.is_departure(step.to) and itself.beats(found) { found = itself }
        found.weight = joined(step.weight, found.weight)
        if found.beats(nearest[event]) {
          nearest[event] = found
          is_settled = false
        }
      }
    }
  }

  nearest
}

// The heaviest chain from each event to any later repeat of itself.
//
// If a gap is the only one that leaves an event, and the only one that enters the next, the two are
// on the same loops. So a whole run of such events is one node of the network.
fn heaviest_loops(timetable: Timetable, steps: Steps) -> List<Weight> {
  var entering = List.filled(steps.events(), u32(0))
  for gap in timetable.gaps { entering[gap.to] += 1 }

  no_run = u32.max_value()
  var run_of = List.filled(steps.events(), no_run), runs = List<Run>()
  for first in 0..steps.events() {
    if run_of[first] != no_run { continue }
    var run = Run { last: u32(first), weight: 0 }
    run_of[first] = u32(runs.size)
    while steps.leaving(run.last) is [step] and step.repeats == 0 and entering[step.to] == 1 {
      run = Run { last: step.to, weight: joined(run.weight, step.weight) }
      run_of[step.to] = u32(runs.size)
    }

    runs.push(run)
  }

  var network = Network(runs.size)
  for node, run in runs {
    network.connect(
      u32(node),
      steps.leaving(run.last)
        .map(step => Arc { node: run_of[step.to], weight: joined(run.weight, step.weight) }),
    )
  }

  loops = network.heaviest_loops()
  run_of.map(node => loops[node])
}

data Run { last: u32, weight: Weight }
