// Finds where a new time would help, by trying each event earlier and later.
import parallel
import ./exposure { Exposure, Shifts }
import ./forecast { Incident }
import ./maxplus { lanes }
import ./moves { Move, Shift, Ties }
import ./times { Seconds }
import ./timetable { Timetable }

// Making this move would take `saves` off departures' total lateness.
pub data Proposal { move: Move, others_moved: Int, saves: Int }

// `total` is departures' lateness before any move.
pub data Retiming { total: Size, best_first: List<Proposal> }

// Finds the `count` moves of `length` that would save most. Each of `days` is one day's incidents.
pub fn Retiming.new(
  timetable: Timetable,
  days: [List<Incident>],
  last_repeat: Size,
  length: Seconds,
  count: Size,
) -> Retiming {
  // One move shifts everything the same way, and nothing further than itself.
  exposures = days.flat_map(day => exposure.exposures(timetable, day, last_repeat, reach: length))
  ties = Ties(timetable)
  trials = all_moves(timetable, length)
  batches = parallel.filled_by(trials.size.ceil_div(lanes), batch => {
    helpful(timetable, ties, exposures, trials.chunk_up_to(batch, lanes))
  })

  var best_first = batches.flatten()
  best_first.sort_by(proposal => proposal.rank(timetable))
  best_first.truncate(count)
  Retiming { total: exposures.sum(exposed => exposed.total), best_first }
}

fn all_moves(timetable: Timetable, length: Seconds) -> List<Move> {
  count = timetable.events.size
  List.filled_by(count, event => Move { event, shift: i32(-length) })
    + List.filled_by(count, event => Move { event, shift: i32(length) })
}

fn Proposal.rank(self, timetable: Timetable) -> (Int, Int, Int, Int) {
  place_in_file = timetable.events[@move.event].name.start
  (-@saves, @others_moved, place_in_file, Int(@move.shift))
}

// A move that's allowed, and each event's shift once it's made.
data Made { move: Move, shifts: List<Shift> }

// Returns those of the trials that are allowed and save something.
fn helpful(
  timetable: Timetable,
  ties: Ties,
  exposures: [Exposure],
  trials: [Move],
) -> List<Proposal> {
  require trials.size <= lanes
  proved require ties.are_of(timetable)

  var allowed = List<Made>()
  for move in trials {
    shifts = moves.least_shifts(timetable, ties, [move]) catch moves.Refusal(_) { continue }
    allowed.push(Made { move, shifts })
  }

  saves = exposure.savings(exposures, side_by_side(allowed, timetable.events.size))
  var found = List<Proposal>()
  for k, made in allowed {
    if saves[k] <= 0 { continue }
    others_moved = made.shifts.count(shift => shift != 0) - 1
    found.push(Proposal { move: made.move, others_moved, saves: saves[k] })
  }

  found
}

fn side_by_side(allowed: [Made], events: Size) -> List<Shifts> {
  var all: List<Shifts> = List.filled(events, [0; lanes])
  for k, made in allowed {
    for event, shift in made.shifts {
      if shift != 0 { all[event][k] = shift }
    }
  }

  all
}
