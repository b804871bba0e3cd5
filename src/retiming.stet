// Finds where a new time would help, by trying each event earlier and later.
part proofs/retiming

import parallel
import ./exposure { Exposure, Shifts }
import ./forecast { Forecast, Incident, day_with, is_on_time_after }
import ./maxplus { lanes }
import ./moved_day { are_within_reach, is_shifted }
import ./moves { Move, Neighbors, Shift, is_least, is_possible }
import ./times { Seconds }
import ./timetable { Timetable }

// Making this move would take `saves` off departures' total lateness.
pub data Proposal { move: Move, others_moved: Int, saves: Int }

pub data Retiming {
  total: Size,     // departures' lateness before any move
  recovers: Bool,  // whether, before any move, every day is on time after the last repeat
  best_first: List<Proposal>,
  out_of_range: Size,  // how many moves are refused because a time would be out of range
}

// What `retime` is asked about.
spec data Question { timetable: Timetable, days: List<List<Incident>>, last_repeat: Int }

// Departures' lateness on all the days, event by event, if they ran to this timetable.
spec fn Question.total(self, timetable: Timetable) -> Int {
  @days.sum(day => day_with(timetable, day).total(@last_repeat))
}

// Whether making the move as `move` does, and working through the events again, saves this much.
spec fn Question.saves(self, move: Move, saves: Int) -> Bool {
  opaque

  every shifts: [Shift] {
    every moved: Timetable {
      if is_least(@timetable, [move], :any_second, shifts)
          and is_shifted(@timetable, shifts, moved) {
        saves == @total(@timetable) - @total(moved)
      }
    }
  }
}

// Whether the move is refused, or is listed, or saves no more than `limit`.
spec fn Question.accounts_for(self, move: Move, listed: [Proposal], limit: Int) -> Bool {
  not is_possible(@timetable, [move], :any_second)
    or (any proposal in listed { proposal.move == move })
    or any saves: Int { @saves(move, saves) and saves <= limit }
}

// Finds the `count` moves of `length` that would save most. Each of `days` is one day's incidents.
pub fn Retiming.new(
  timetable: Timetable,
  days: [List<Incident>],
  last_repeat: Size,
  length: Seconds,
  count: Size,
) -> Retiming {
  spec question = Question { timetable, days, last_repeat }
  require count > 0
  claim result.total == question.total(timetable)
  claim result.recovers
    == every day in days { is_on_time_after(day_with(timetable, day), last_repeat) }

  // Each listed move is allowed, and saves just what it's said to.
  claim every proposal in result.best_first {
    proposal.move.shift.abs() == length
      and is_possible(timetable, [proposal.move], :any_second)
      and question.saves(proposal.move, proposal.saves)
      and proposal.saves > 0
  }

  // No move that's left out saves more than one that's listed, or anything if there's room for it.
  claim result.best_first.size <= count and is_greatest_first(result.best_first)
  claim every move: Move {
    if move.shift.abs() == length {
      question.accounts_for(move, result.best_first, result.best_first.get(count - 1)?.saves else 0)
    }
  }

  (exposures, recovers) = parallel.both_complete(
    // One move shifts everything the same way, and nothing further than itself.
    () => all_exposures(timetable, days, last_repeat, reach: length),
    () => days.all(day => Forecast(timetable, day, last_repeat).recovers),
  )

  neighbors = Neighbors(timetable)
  trials = all_moves(timetable, length)
  asked: ProofOnly<Question> = proof_only(question)
  batches = parallel.filled_by(trials.size.ceil_div(lanes), batch => {
    try_moves(timetable, neighbors, exposures, trials.chunk_up_to(batch, lanes), asked)
  })

  var best_first = batches.map(batch => batch.helpful).flatten()
  prove every at in 0..trials.size { question.accounts_for(trials[at], best_first, 0) } by {
    prove trials.chunk_up_to(at / lanes, lanes)[at % lanes] == trials[at]
    prove question.accounts_for(trials[at], batches[at / lanes].helpful, 0)
  }

  prove every proposal in best_first {
    question.is_helped_by(proposal) and trials.has(proposal.move)
  }

  best_first.sort_by(proposal => proposal.rank(timetable))
  prove is_greatest_first(best_first)
  prove every move in trials { question.accounts_for(move, best_first, 0) }
  prove every proposal in best_first { question.saves(proposal.move, proposal.saves) }
  best_first.truncate(count)
  Retiming {
    total: exposures.sum(exposed => exposed.total),
    recovers,
    best_first,
    out_of_range: batches.sum(batch => batch.out_of_range),
  }
}

spec fn is_greatest_first(listed: [Proposal]) -> Bool {
  every j in 0..listed.size {
    every i in 0..j { listed[i].saves >= listed[j].saves }
  }
}

fn all_exposures(
  timetable: Timetable,
  days: [List<Incident>],
  last_repeat: Size,
  reach: Seconds,
) -> List<Exposure> {
  claim Question { timetable, days, last_repeat }.is_answered_by(result, reach)

  var all = List<Exposure>()
  for done, day in days {
    invariant Question { timetable, days: days[..done], last_repeat }.is_answered_by(all, reach)

    all.append(exposure.exposures(timetable, day, last_repeat, reach))
  }

  all
}

fn all_moves(timetable: Timetable, length: Seconds) -> List<Move> {
  claim every move in result { move.shift.abs() == length }
  claim every move: Move {
    if move.event < timetable.events.size and move.shift.abs() == length { result.has(move) }
  }

  count = timetable.events.size
  List.filled_by(count, event => Move { event, shift: i32(-length) })
    + List.filled_by(count, event => Move { event, shift: i32(length) })
}

fn Proposal.rank(self, timetable: Timetable) -> (Int, Int, Int, Int) {
  (-@saves, @others_moved, timetable.place_in_file(@move.event), Int(@move.shift))
}

// A move that's allowed, and each event's shift once it's made.
data Made { move: Move, shifts: List<Shift> }

// The trials that are allowed and save something, and how many would take a time out of range.
data Batch { helpful: List<Proposal>, out_of_range: Size }

fn try_moves(
  timetable: Timetable,
  neighbors: Neighbors,
  exposures: [Exposure],
  trials: [Move],
  question: ProofOnly<Question>,
) -> Batch {
  require trials.size <= lanes
  proved require neighbors.are_of(timetable), question.timetable == timetable
  proved require every move in trials { question.is_answered_by(exposures, move.shift.abs()) }
  claim every proposal in result.helpful {
    question.is_helped_by(proposal) and trials.has(proposal.move)
  }

  claim every move in trials { question.accounts_for(move, result.helpful, 0) }

  var allowed = List<Made>(), out_of_range: Size = 0
  for done, move in trials {
    invariant every made in allowed { made.is_right(timetable) and trials.has(made.move) }
    invariant every i in 0..done {
      not is_possible(timetable, [trials[i]], :any_second)
        or any made in allowed { made.move == trials[i] }
    }

    shifts = moves.least_shifts(timetable, neighbors, [move], :any_second) catch refusal {
      if refusal.is_for_range() { out_of_range += 1 }
      continue
    }

    allowed.push(Made { move, shifts })
  }

  saves = exposure.savings(exposures, side_by_side(allowed, timetable.events.size))
  var found = List<Proposal>()
  for k, made in allowed {
    proof saves_truly(question, exposures, made, saves[k])
    if saves[k] <= 0 { continue }
    others_moved = made.shifts.count(shift => shift != 0) - 1
    found.push(Proposal { move: made.move, others_moved, saves: saves[k] })
  }

  Batch { helpful: found, out_of_range }
}

fn side_by_side(allowed: [Made], events: Size) -> List<Shifts> {
  proved require allowed.size <= lanes, every made in allowed { made.shifts.size == events }
  claim every k, made in allowed { exposure.lane(result, k) == made.shifts }

  var all: List<Shifts> = List.filled(events, [0; lanes])
  for k, made in allowed {
    invariant all.size == events and is_filled(all, allowed, k)

    for event, shift in made.shifts {
      if shift != 0 { all[event][k] = shift }
    }
  }

  all
}
