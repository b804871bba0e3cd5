// Works out how much lateness each departure can absorb.
part proofs/margins

import parallel
import ./closure { Arc }
import ./day { Day, Hold }
import ./elimination { Network }
import ./maxplus { Weight, joined, no_chain }
import ./reach
import ./steps { Step, Steps }
import ./times { Seconds }
import ./timetable { Timetable }

// Any more lateness than `absorbs` makes `holds_up` late, in this repeat or a later one.
pub data Limit { absorbs: u32, holds_up: u32 }

pub data Margin {
  departure: u32,
  limit: Limit? = none,     // none if no departure depends on this one
  loop_slack: u32? = none,  // any more lateness than this comes back to it in a later repeat
  reaches: u32 = 0,         // how many of the timetable's departures the trial lateness holds up
}

// Unlike an Int, this has no limit.
spec data Repeat { number: Int }

// Whether this much lateness in one event ever makes another late, or itself in a later repeat.
spec fn makes_late(timetable: Timetable, event: Int, late: Int, other: Int) -> Bool {
  opaque

  plain = Day { timetable, holds: [Hold { event, late }] }
  any repeat: Repeat {
    (other != event or repeat.number > 0) and plain.late(other, repeat.number) > 0
  }
}

spec fn can_absorb(timetable: Timetable, event: Int, most: Int) -> Bool {
  opaque

  every late in 0..=most {
    every at, other in timetable.events {
      other.kind is :arrival or not makes_late(timetable, event, late, at)
    }
  }
}

spec fn Margin.has_true_limit(self, timetable: Timetable) -> Bool {
  limit = @limit else return can_absorb(timetable, @departure, 1 << 30)
  can_absorb(timetable, @departure, limit.absorbs)
    and timetable.events.get(limit.holds_up)?.kind == :departure
    and makes_late(timetable, @departure, limit.absorbs + 1, limit.holds_up)
}

spec fn departures_before(timetable: Timetable, end: Int) -> [Int] {
  range_list(0, end).filter(at => timetable.events.get(at)?.kind == :departure)
}

pub fn margins(timetable: Timetable, trial_late: Seconds) -> List<Margin> {
  // There's a margin for each departure, in the timetable's order.
  claim result.map(margin => Int(margin.departure))
    == departures_before(timetable, timetable.events.size)

  // What it absorbs delays no other departure, and one second more delays the one that's named.
  claim every margin in result { margin.has_true_limit(timetable) }

  steps = Steps(timetable)
  (loops, (nearest, reaches)) = parallel.both_complete(
    () => heaviest_loops(timetable, steps),
    () => (nearest_departures(timetable, steps), reach.counts(timetable, steps, trial_late)),
  )

  var all = List<Margin>()
  all.reserve_exact(steps.events())
  for event in 0..steps.events() {
    if not timetable.is_departure(event) { continue }
    proof nearest_is_the_limit(timetable, steps, nearest, event)
    Nearest { weight, departure } = nearest[event]
    all.push(Margin {
      departure: u32(event),
      limit: slack_of(weight).map(absorbs => Limit { absorbs, holds_up: departure }),
      loop_slack: slack_of(loops[event]),
      reaches: reaches[event],
    })
  }

  all
}

fn slack_of(weight: Weight) -> u32? {
  if weight == no_chain { none } else { u32(-weight) }
}

// The heaviest chain to any departure. Of several, it's the one to the first in the timetable.
data Nearest { weight: Weight = no_chain, departure: u32 = 0 }

inline fn Nearest.beats(self, other: Nearest) -> Bool {
  @weight > other.weight or (@weight == other.weight and @departure < other.departure)
}

// Multiplies the table of steps by a column until nothing changes. Each pass looks a repeat
// further.
fn nearest_departures(timetable: Timetable, steps: Steps) -> List<Nearest> {
  proved require steps.is_table_of(timetable)
  claim are_chains(timetable, result), is_settled_from(timetable, steps, result, 0)

  var nearest = List.filled(steps.events(), Nearest {}), is_settled = false
  while not is_settled {
    // Each entry is a real chain's, so none is too heavy. Once they've settled, none is too light.
    invariant are_chains(timetable, nearest)

    is_settled = true
    for event in reverse 0..nearest.size {
      invariant if is_settled { is_settled_from(timetable, steps, nearest, event) }

      for done, step in steps.leaving(event) {
        invariant are_chains(timetable, nearest)
        invariant if is_settled {
          every i in 0..done { adds_nothing(timetable, nearest, event, steps.row(event)[i]) }
        }

        var found = nearest[step.to]
        itself = Nearest { weight: 0, departure: step.to }
        if timetable.is_departure(step.to) and itself.beats(found) { found = itself }
        found.weight = joined(step.weight, found.weight)
        if found.beats(nearest[event]) {
          proof extends_chain(timetable, step.gap, found.departure, -found.weight)
          nearest[event] = found
          is_settled = false
        }
      }
    }
  }

  nearest
}

// The heaviest chain from each event to any later repeat of itself.
//
// If a gap is the only one that leaves an event, and the only one that enters the next, the two are
// on the same loops. So a whole run of such events is one node of the network.
fn heaviest_loops(timetable: Timetable, steps: Steps) -> List<Weight> {
  var entering = List.filled(steps.events(), u32(0))
  for gap in timetable.gaps { entering[gap.to] += 1 }

  no_run = u32.max_value()
  var run_of = List.filled(steps.events(), no_run), runs = List<Run>()
  for first in 0..steps.events() {
    if run_of[first] != no_run { continue }
    var run = Run { last: u32(first), weight: 0 }
    run_of[first] = u32(runs.size)
    while steps.leaving(run.last) is [step] and step.repeats == 0 and entering[step.to] == 1 {
      run = Run { last: step.to, weight: joined(run.weight, step.weight) }
      run_of[step.to] = u32(runs.size)
    }

    runs.push(run)
  }

  var network = Network(runs.size)
  for node, run in runs {
    network.connect(
      u32(node),
      steps.leaving(run.last)
        .map(step => Arc { node: run_of[step.to], weight: joined(run.weight, step.weight) }),
    )
  }

  loops = network.heaviest_loops()
  run_of.map(node => loops[node])
}

data Run { last: u32, weight: Weight }
