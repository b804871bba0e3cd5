// Finds the tightest loop of dependencies, which is the one with the least slack for each repeat
// that it spans. The arithmetic is exact, so there's no rounding to pick the wrong one of two close
// loops.
import ./timetable { Timetable }

// `gaps` are positions in the timetable's list. Each starts where the one before it ends, and the
// first starts at the loop's earliest event. `slack` and `repeats` are their totals.
pub data Loop { gaps: List<Size>, slack: Size, repeats: Size }

fn Loop.is_tighter_than(self, other: Loop) -> Bool {
  i128(@slack) * other.repeats < i128(other.slack) * @repeats
}

// Returns none if the timetable has no loop.
pub fn tightest(timetable: Timetable) -> Loop? {
  // Every real loop spans a repeat, so it's tighter than this.
  unbounded = Loop { gaps: [], slack: 1, repeats: 0 }
  var best = try tighter_loop(timetable, unbounded)
  while tighter_loop(timetable, best) is some(tighter) { best = tighter }
  best
}

// This is Bellman and Ford's search for a negative cycle. A gap's cost is its slack less what
// `bound` has for as many repeats, so a loop costs less than nothing just when it's tighter than
// `bound`.
fn tighter_loop(timetable: Timetable, bound: Loop) -> Loop? {
  costs = timetable.gaps.map(
    gap => i128(timetable.slack(gap)) * bound.repeats - i128(bound.slack) * gap.repeats
  )

  // In this order, one pass follows a chain right through a repeat.
  order = timetable.gaps_from().join([])
  var distance = List.filled(timetable.events.size, i128(0))
  var reached_by: List<Size?> = List.filled(timetable.events.size, none)
  loop {
    var is_settled = true
    for at in order {
      gap = timetable.gaps[at]
      if distance[gap.from] + costs[at] < distance[gap.to] {
        distance[gap.to] = distance[gap.from] + costs[at]
        reached_by[gap.to] = at
        is_settled = false
      }
    }

    if is_settled { return none }
    if tightest_among(timetable, reached_by) is some(found) { return found }
  }
}

// Walks back from each event along the gap that last lowered its distance. Any loop among those
// gaps costs less than nothing.
fn tightest_among(timetable: Timetable, reached_by: [Size?]) -> Loop? {
  var best: Loop? = none
  var walked_from: List<Size?> = List.filled(reached_by.size, none)
  for start in 0..reached_by.size {
    var event = start
    while walked_from[event] is none and reached_by[event] is some(at) {
      walked_from[event] = start
      event = timetable.gaps[at].from
    }

    if walked_from[event] != start { continue }
    found = loop_through(timetable, reached_by, event)
    if best is some(known) and not found.is_tighter_than(known) { continue }
    best = found
  }

  best
}

fn loop_through(timetable: Timetable, reached_by: [Size?], start: Size) -> Loop {
  var gaps = List<Size>(), event: Size = start
  while gaps.is_empty() or event != start {
    at = reached_by[event] else panic("the walk has already been round this loop")
    gaps.push(at)
    event = timetable.gaps[at].from
  }

  gaps.reverse()
  earliest = gaps.find_min_by(at => timetable.gaps[at].from) else panic("a loop has a gap")
  Loop {
    gaps: gaps[earliest..] + gaps[..earliest],
    slack: gaps.sum(at => Int(timetable.slack(timetable.gaps[at]))),
    repeats: gaps.sum(at => Int(timetable.gaps[at].repeats)),
  }
}
