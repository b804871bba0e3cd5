// Why a lane's saving is its move's. A move has just one least answer, which is within the
// exposures' reach.
part of retiming

spec fn Question.is_answered_by(self, exposures: [Exposure], reach: Int) -> Bool {
  opaque

  exposures.sum(exposed => exposed.total) == @total(@timetable) and every shifts: [Shift] {
    every moved: Timetable {
      if is_shifted(@timetable, shifts, moved) and are_within_reach(shifts, reach) {
        exposure.total_after(exposures, shifts) == @total(moved)
      }
    }
  }
}

spec fn Question.is_helped_by(self, proposal: Proposal) -> Bool {
  is_possible(@timetable, [proposal.move], :any_second)
    and @saves(proposal.move, proposal.saves)
    and proposal.saves > 0
}

spec fn Made.is_right(self, timetable: Timetable) -> Bool {
  @shifts.size == timetable.events.size
    and is_least(timetable, [@move], :any_second, @shifts)
    and moves.is_bounded([@move], @shifts)
}

proof fn saves_truly(question: Question, exposures: [Exposure], made: Made, saves: Int) {
  require made.is_right(question.timetable),
    question.is_answered_by(exposures, made.move.shift.abs())
  require saves
    == exposures.sum(exposed => exposed.total) - exposure.total_after(exposures, made.shifts)
  claim is_possible(question.timetable, [made.move], :any_second), question.saves(made.move, saves)

  // So these are the shifts that `move` makes too.
  prove every shifts: [Shift] {
    if is_least(question.timetable, [made.move], :any_second, shifts) { shifts == made.shifts }
  }
}

// Whether the shifts have been copied into the first `count` lanes, and the rest are still 0.
spec fn is_filled(all: [Shifts], allowed: [Made], count: Int) -> Bool {
  every e in 0..all.size {
    every k in 0..lanes {
      if k < count {
        k < allowed.size and e < allowed[k].shifts.size and all[e][k] == allowed[k].shifts[e]
      } else {
        all[e][k] == 0
      }
    }
  }
}
