// Moves some scheduled times, and the others as little as keeps every gap.
part proofs/moves

import ./times { max_seconds }
import ./timetable { Timetable }

// How much later a time becomes. It's negative for one that becomes earlier.
pub type Shift = i32 where -max_seconds <= it <= max_seconds

pub data Move { event: Size, shift: Shift }

pub type Refusal =
  | fixed(event: Size)
  | conflict(moved: Size, other: Size)  // `other` is named too, or else fixed
  | out_of_range(needed: List<Move>)

// Whether the shifted timetable keeps every gap and fixed time, and makes the moves exactly.
pub spec fn is_answer(timetable: Timetable, asked: [Move], shifts: [Shift]) -> Bool {
  shifts.size == timetable.events.size
    and (every gap in timetable.gaps {
      timetable.events[gap.from].time + shifts[gap.from] + gap.minimum
        <= timetable.events[gap.to].time + shifts[gap.to] + gap.repeats * timetable.period
    })
    and (every e, event in timetable.events {
      0 <= event.time + shifts[e] <= 168 * 3600 and (shifts[e] == 0 or not event.is_fixed)
    })
    and every move in asked {
      move.event < shifts.size and shifts[move.event] == move.shift
    }
}

pub spec fn is_possible(timetable: Timetable, asked: [Move]) -> Bool {
  opaque

  any shifts: [Shift] { is_answer(timetable, asked, shifts) }
}

// Whether it's an answer, and every other shifts each event at least as far the same way.
pub spec fn is_least(timetable: Timetable, asked: [Move], shifts: [Shift]) -> Bool {
  opaque

  is_answer(timetable, asked, shifts) and every other: [Shift] {
    if is_answer(timetable, asked, other) {
      every e in 0..shifts.size { is_within(shifts[e], other[e]) }
    }
  }
}

pub spec fn is_within(shift: Int, further: Int) -> Bool {
  0 <= shift <= further or further <= shift <= 0
}

// A gap, as it's seen from one of its ends.
data Tie { other: Size, slack: Size }

// For each event, what it may push if it moves later, and if it moves earlier.
pub type Ties { after: List<List<Tie>>, before: List<List<Tie>> }

pub fn Ties.new(timetable: Timetable) -> Ties {
  claim result.are_of(timetable)

  var after = List.filled(timetable.events.size, List<Tie>())
  var before = List.filled(timetable.events.size, List<Tie>())
  for done, gap in timetable.gaps {
    invariant are_ties(timetable, after, true, done), are_ties(timetable, before, false, done)

    slack = timetable.slack(gap)
    after[gap.from].push(Tie { other: gap.to, slack })
    before[gap.to].push(Tie { other: gap.from, slack })
  }

  Ties { after, before }
}

// Returns each event's shift, or fails with a Refusal.
pub fn least_shifts(timetable: Timetable, ties: Ties, asked: [Move]) -> List<Shift> {
  proved require asked.all_distinct(move => move.event), ties.are_of(timetable)
  claim if succeeds { is_least(timetable, asked, result) }
  claim if fails { not is_possible(timetable, asked) }

  // A single move shifts nothing the other way, or further than itself.
  claim if succeeds { is_bounded(asked, result) }

  var spread = Spread {
    shifts: List.filled(timetable.events.size, 0),
    causes: List.filled(timetable.events.size, no_event),
  }

  for done, move in asked {
    invariant spread.is_sound(timetable, asked, done)
    invariant every i in done..asked.size {
      asked[i].event >= spread.shifts.size or spread.shifts[asked[i].event] == 0
    }

    if move.shift != 0 and timetable.events[move.event].is_fixed { fail Refusal.fixed(move.event) }
    spread.set(move, u32(move.event))
  }

  // The furthest move goes first, as in Dijkstra's method, so each event pushes just once.
  while spread.waiting.pop(is_further) is some(move) {
    invariant spread.is_sound(timetable, asked, asked.size)
    invariant every at in 0..timetable.gaps.size { spread.covers(timetable, at) }

    if move.shift == 0 or move.shift != spread.shifts[move.event] { continue }
    side = if move.shift > 0 { ties.after[move.event][..] } else { ties.before[move.event][..] }
    for done, tie in side {
      invariant every at in 0..timetable.gaps.size {
        spread.covers(timetable, at)
          or any j in done..side.size { side[j].is_gap(timetable, at, move.event, move.shift > 0) }
      }

      spread.push(timetable, move, tie, proof_only(asked))
    }
  }

  check_range(timetable, spread.shifts)
  take spread.shifts
}

const no_event = u32.max_value()

data Spread {
  shifts: List<Shift>,
  causes: List<u32>,             // the named event behind each shift, which for those is itself
  waiting: Heap<Move> = Heap(),  // the shifts that haven't been passed on yet
}

fn is_further(move: Move, other: Move) -> Bool { move.shift.abs() > other.shift.abs() }

inline fn Spread.set(edit self, move: Move, cause: u32) {
  @shifts[move.event] = move.shift
  @causes[move.event] = cause
  @waiting.push(move, is_further)
}

// Passes on the part of a move that a gap's slack doesn't absorb.
inline fn Spread.push(
  edit self,
  timetable: Timetable,
  move: Move,
  tie: Tie,
  asked: ProofOnly<List<Move>>,
) {
  proved require @is_sound(timetable, asked, asked.size)
  proved require move.shift != 0, move.event < @shifts.size, @shifts[move.event] == move.shift
  proved require any at in 0..timetable.gaps.size {
    tie.is_gap(timetable, at, move.event, move.shift > 0)
  }

  claim if fails { not is_possible(timetable, asked) }
  claim @is_sound(timetable, asked, asked.size), @shifts[move.event] == move.shift
  claim if succeeds {
    every at in 0..timetable.gaps.size {
      if (old self).covers(timetable, at) or tie.is_gap(timetable, at, move.event, move.shift > 0) {
        @covers(timetable, at)
      }
    }
  }

  way = if move.shift > 0 { 1 } else { -1 }
  needed = way * move.shift - tie.slack
  so_far = way * @shifts[tie.other]
  if needed <= so_far { return }

  (cause, rival) = (@causes[move.event], @causes[tie.other])
  if timetable.events[tie.other].is_fixed { fail Refusal.conflict(cause, tie.other) }
  if rival == tie.other or so_far < 0 { fail Refusal.conflict(cause, rival) }
  @set(Move { event: tie.other, shift: i32(way * needed) }, cause)
}

fn check_range(timetable: Timetable, shifts: [Shift]) {
  proved require shifts.size == timetable.events.size
  claim succeeds
    == every e, event in timetable.events { 0 <= event.time + shifts[e] <= max_seconds }

  var outside = List<Move>()
  for event, shift in shifts {
    if shift != 0 and not (0 <= timetable.events[event].time + shift <= max_seconds) {
      outside.push(Move { event, shift })
    }
  }

  if not outside.is_empty() { fail Refusal.out_of_range(outside) }
}
