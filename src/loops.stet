// Finds the tightest loop of dependencies, which is the one with the least slack for each repeat
// that it spans. The arithmetic is exact, so there's no rounding to pick the wrong one of two close
// loops.
part proofs/loops

import ./timetable { Gap, Timetable }

// `gaps` are positions in the timetable's list. Each starts where the one before it ends, and the
// first starts at the loop's earliest event. `slack` and `repeats` are their totals.
pub data Loop { gaps: List<Size>, slack: Size, repeats: Size }

fn Loop.is_tighter_than(self, other: Loop) -> Bool {
  i128(@slack) * other.repeats < i128(other.slack) * @repeats
}

spec fn is_chain(timetable: Timetable, gaps: [Gap]) -> Bool {
  gaps.size > 0
    and (every gap in gaps { timetable.gaps.has(gap) })
    and every i in 1..gaps.size { gaps[i - 1].to == gaps[i].from }
}

spec fn is_loop(timetable: Timetable, gaps: [Gap]) -> Bool {
  is_chain(timetable, gaps) and gaps[gaps.size - 1].to == gaps[0].from
}

// The time that a loop takes in the timetable, less the time that it requires.
spec fn spare(timetable: Timetable, gaps: [Gap]) -> Int {
  spanned(gaps) * timetable.period - gaps.sum(gap => gap.minimum)
}

spec fn spanned(gaps: [Gap]) -> Int { gaps.sum(gap => gap.repeats) }

spec fn gaps_at(timetable: Timetable, positions: [Size]) -> [Gap] {
  require every at in positions { at < timetable.gaps.size }

  positions.map(at => timetable.gaps[at])
}

// Whether its gaps form a loop in the timetable, and its totals are theirs.
spec fn Loop.is_in(self, timetable: Timetable) -> Bool {
  if any at in @gaps { at >= timetable.gaps.size } { return false }
  gaps = gaps_at(timetable, @gaps)
  is_loop(timetable, gaps) and @slack == spare(timetable, gaps) and @repeats == spanned(gaps)
}

spec fn is_never_beaten(timetable: Timetable, bound: Loop) -> Bool {
  every gaps: [Gap] {
    if is_loop(timetable, gaps) {
      spare(timetable, gaps) * bound.repeats >= bound.slack * spanned(gaps)
    }
  }
}

// All that the search needs of a gap, close together. `gap` is its position in the timetable's
// list.
data Leg { gap: u32, from: u32, to: u32, repeats: i32, slack: Size }

// In this order, one pass follows a chain right through a repeat.
fn legs_in_order(timetable: Timetable) -> List<Leg> {
  claim covers_every_gap(timetable, result), has_only_gaps(timetable, result)

  var order = List.filled_by(timetable.gaps.size, at => u32(at))
  order.sort_by_int(at => timetable.gaps[at].from)
  order.map(at => {
    gap = timetable.gaps[at]
    Leg { gap: at, from: gap.from, to: gap.to, repeats: gap.repeats, slack: timetable.slack(gap) }
  })
}

pub fn tightest(timetable: Timetable) -> Loop? {
  // A loop is found if the timetable has any, and it's really there.
  claim if result is none {
    every gaps: [Gap] { not is_loop(timetable, gaps) }
  }

  claim if result is some(found) { found.is_in(timetable) and found.repeats > 0 }

  // No loop has less slack for each repeat than the result's totals say.
  claim if result is some(found) { is_never_beaten(timetable, found) }

  // Within a repeat, gaps only lead to later events.
  prove every gaps: [Gap] {
    if is_loop(timetable, gaps) { spanned(gaps) > 0 }
  }

  // Every real loop spans a repeat, so it's tighter than this.
  unbounded = Loop { gaps: [], slack: 1, repeats: 0 }
  legs = legs_in_order(timetable)
  var best = try tighter_loop(timetable, legs, unbounded)
  while tighter_loop(timetable, legs, best) is some(tighter) { best = tighter }

  best
}

// The gap that last lowered an event's distance, and where it starts, or else `nowhere` for both.
data Approach { gap: u32, from: u32 }

const nowhere = u32.max_value()

// This is Bellman and Ford's search for a negative cycle. A gap's cost is its slack less what
// `bound` has for as many repeats, so a loop costs less than nothing just when it's tighter than
// `bound`.
fn tighter_loop(timetable: Timetable, legs: [Leg], bound: Loop) -> Loop? {
  proved require covers_every_gap(timetable, legs), has_only_gaps(timetable, legs)
  claim if result is some(found) { found.is_in(timetable) }
  claim if result is none { is_never_beaten(timetable, bound) }

  var distance = List.filled(timetable.events.size, i128(0))
  var reached_by = List.filled(timetable.events.size, Approach { gap: nowhere, from: nowhere })
  loop {
    var is_settled = true
    for done, leg in legs {
      invariant if is_settled {
        every i in 0..done {
          every gap: Gap {
            if stands_for(timetable, legs[i], gap) { is_at_rest(timetable, bound, distance, gap) }
          }
        }
      }

      reached =
        distance[leg.from] + (i128(leg.slack) * bound.repeats - i128(bound.slack) * leg.repeats)
      if reached < distance[leg.to] {
        distance[leg.to] = reached
        reached_by[leg.to] = Approach { gap: leg.gap, from: leg.from }
        is_settled = false
      }
    }

    if is_settled {
      // Every gap has a leg, and no leg lowered a distance.
      proof no_loop_is_tighter(timetable, bound, distance)
      return none
    }

    if tightest_among(timetable, reached_by) is some(found) { return found }
  }
}

// Walks back from each event along the gap that last lowered its distance. Any loop among those
// gaps costs less than nothing.
fn tightest_among(timetable: Timetable, reached_by: [Approach]) -> Loop? {
  proved require are_gaps(timetable, reached_by)
  claim if result is some(found) { found.is_in(timetable) }

  var best: Loop? = none
  var walked_from = List.filled(reached_by.size, nowhere)
  for start in 0..reached_by.size {
    var event = u32(start)
    while event != nowhere and walked_from[event] == nowhere {
      walked_from[event] = u32(start)
      event = reached_by[event].from
    }

    if event == nowhere or walked_from[event] != start { continue }
    found = loop_through(timetable, reached_by, event)
    if best is some(known) and not found.is_tighter_than(known) { continue }
    best = found
  }

  best
}

fn loop_through(timetable: Timetable, reached_by: [Approach], start: Size) -> Loop {
  proved require are_gaps(timetable, reached_by), start < reached_by.size
  claim result.is_in(timetable)

  var gaps = List<Size>(), event: Size = start
  while gaps.is_empty() or event != start {
    invariant event == nowhere or leads_back(timetable, gaps, start, event)

    gaps.push(reached_by[event].gap)
    event = reached_by[event].from
  }

  gaps.reverse()
  earliest = gaps.find_min_by(at => timetable.gaps[at].from) else panic("a loop has a gap")
  with_totals(timetable, gaps[earliest..] + gaps[..earliest])
}

fn with_totals(timetable: Timetable, take gaps: List<Size>) -> Loop {
  proved require goes_round(timetable, gaps)
  claim result.is_in(timetable)

  proof slacks_add_up(timetable, gaps)
  slack = gaps.sum(at => Int(timetable.slack(timetable.gaps[at])))
  repeats = gaps.sum(at => Int(timetable.gaps[at].repeats))
  Loop { gaps, slack, repeats }
}
