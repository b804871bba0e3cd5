// Moves some scheduled times, and the others as little as keeps every gap.
import ./times { max_seconds }
import ./timetable { Timetable }

// How much later a time becomes. It's negative for one that becomes earlier.
pub type Shift = i32 where -max_seconds <= it <= max_seconds

pub data Move { event: Size, shift: Shift }

pub type Refusal =
  | fixed(event: Size)
  | conflict(moved: Size, other: Size)  // `other` is named too, or else fixed
  | out_of_range(needed: List<Move>)

// A gap, as it's seen from one of its ends.
data Tie { other: Size, slack: Size }

// For each event, what it may push if it moves later, and if it moves earlier.
pub type Ties { after: List<List<Tie>>, before: List<List<Tie>> }

pub fn Ties.new(timetable: Timetable) -> Ties {
  var after = List.filled(timetable.events.size, List<Tie>())
  var before = List.filled(timetable.events.size, List<Tie>())
  for gap in timetable.gaps {
    slack = timetable.slack(gap)
    after[gap.from].push(Tie { other: gap.to, slack })
    before[gap.to].push(Tie { other: gap.from, slack })
  }

  Ties { after, before }
}

// Returns each event's shift, or fails with a Refusal.
pub fn least_shifts(timetable: Timetable, ties: Ties, asked: [Move]) -> List<Shift> {
  proved require asked.all_distinct(move => move.event)

  var spread = Spread {
    shifts: List.filled(timetable.events.size, 0),
    causes: List.filled(timetable.events.size, no_event),
  }

  for move in asked {
    if move.shift != 0 and timetable.events[move.event].is_fixed { fail Refusal.fixed(move.event) }
    spread.set(move, u32(move.event))
  }

  // The furthest move goes first, as in Dijkstra's method, so each event pushes just once.
  while spread.waiting.pop(is_further) is some(move) {
    if move.shift != spread.shifts[move.event] { continue }
    side = if move.shift > 0 { ties.after[move.event][..] } else { ties.before[move.event][..] }
    for tie in side { spread.push(timetable, move, tie) }
  }

  check_range(timetable, spread.shifts)
  take spread.shifts
}

const no_event = u32.max_value()

data Spread {
  shifts: List<Shift>,
  causes: List<u32>,             // the named event behind each shift, which for those is itself
  waiting: Heap<Move> = Heap(),  // the shifts that haven't been passed on yet
}

fn is_further(move: Move, other: Move) -> Bool { move.shift.abs() > other.shift.abs() }

inline fn Spread.set(edit self, move: Move, cause: u32) {
  @shifts[move.event] = move.shift
  @causes[move.event] = cause
  @waiting.push(move, is_further)
}

// Passes on the part of a move that a gap's slack doesn't absorb.
inline fn Spread.push(edit self, timetable: Timetable, move: Move, tie: Tie) {
  way = if move.shift > 0 { 1 } else { -1 }
  needed = way * move.shift - tie.slack
  so_far = way * @shifts[tie.other]
  if needed <= so_far { return }

  (cause, rival) = (@causes[move.event], @causes[tie.other])
  if timetable.events[tie.other].is_fixed { fail Refusal.conflict(cause, tie.other) }
  if rival == tie.other or so_far < 0 { fail Refusal.conflict(cause, rival) }
  @set(Move { event: tie.other, shift: i32(way * needed) }, cause)
}

fn check_range(timetable: Timetable, shifts: [Shift]) {
  var outside = List<Move>()
  for event, shift in shifts {
    if shift != 0 and not (0 <= timetable.events[event].time + shift <= max_seconds) {
      outside.push(Move { event, shift })
    }
  }

  if not outside.is_empty() { fail Refusal.out_of_range(outside) }
}
