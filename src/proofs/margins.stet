// Why a departure absorbs just the slack of its heaviest chain to another. That chain passes on any
// more lateness, and once the product changes nothing, no other chain has less slack.
part of margins

// Positions in the timetable's list.
spec data Chain { gaps: List<Int> }

spec fn leads(timetable: Timetable, gaps: [Int], from: Int, to: Int, slack: Int) -> Bool {
  first = gaps.first() else return from == to and slack == 0
  gap = timetable.gaps.get(first) else return false
  gap.from == from and leads(timetable, gaps[1..], gap.to, to, slack - timetable.slack_at(first))
}

spec fn has_chain(timetable: Timetable, from: Int, to: Int, slack: Int) -> Bool {
  opaque

  any chain: Chain {
    chain.gaps.size > 0 and leads(timetable, chain.gaps, from, to, slack)
  }
}

spec fn are_chains(timetable: Timetable, nearest: [Nearest]) -> Bool {
  nearest.size == timetable.events.size and every event, found in nearest {
    found == Nearest {}
      or (timetable.events.get(found.departure)?.kind == :departure
        and found.weight > no_chain
        and has_chain(timetable, event, found.departure, -found.weight))
  }
}

// How late an event can be before it, or anything after it, is a late departure.
spec fn leeway(timetable: Timetable, nearest: [Nearest], event: Int) -> Int {
  if timetable.events.get(event)?.kind == :departure {
    0
  } else {
    -(nearest.get(event)?.weight else 0)
  }
}

spec fn adds_nothing(timetable: Timetable, nearest: [Nearest], event: Int, step: Step) -> Bool {
  nearest.get(event) is some(found)
    and found.weight >= step.weight - leeway(timetable, nearest, step.to)
}

spec fn is_settled_from(
  timetable: Timetable,
  steps: Steps,
  nearest: [Nearest],
  first: Int,
) -> Bool {
  every event in first..nearest.size {
    every step in steps.row(event) { adds_nothing(timetable, nearest, event, step) }
  }
}

proof fn extends_chain(timetable: Timetable, at: Int, to: Int, slack: Int) {
  require 0 <= at < timetable.gaps.size

  spec gap = timetable.gaps[at]
  spec rest = slack - timetable.slack_at(at)

  require (gap.to == to and rest == 0) or has_chain(timetable, gap.to, to, rest)

  claim has_chain(timetable, gap.from, to, slack)

  unfold has_chain(timetable, gap.to, to, rest)
  is_chain(timetable, Chain { gaps: [at] }, gap.from, to, slack)
  prove every chain: Chain {
    if leads(timetable, chain.gaps, gap.to, to, rest) { has_chain(timetable, gap.from, to, slack) }
  } by {
    is_chain(timetable, Chain { gaps: [at] + chain.gaps }, gap.from, to, slack)
  }
}

proof fn is_chain(timetable: Timetable, chain: Chain, from: Int, to: Int, slack: Int) {
  claim if chain.gaps.size > 0 and leads(timetable, chain.gaps, from, to, slack) {
    has_chain(timetable, from, to, slack)
  }
}

spec fn spanned(timetable: Timetable, gaps: [Int]) -> Int {
  claim result >= 0

  first = gaps.first() else return 0
  (timetable.gaps.get(first)?.repeats else 0) + spanned(timetable, gaps[1..])
}

proof fn chain_passes_on(plain: Day, gaps: [Int], from: Int, to: Int, slack: Int, repeat: Int) {
  require leads(plain.timetable, gaps, from, to, slack), repeat >= 0, plain.shortened_by == 0

  spec span = spanned(plain.timetable, gaps)
  claim plain.late(to, repeat + span) >= plain.late(from, repeat) - slack
  claim span > 0 or to >= from + gaps.size

  if gaps.is_empty() { return }
  gap = plain.timetable.gaps[gaps[0]]
  day.keeps_gap(plain, gap.to, repeat + gap.repeats, gaps[0])
  rest = slack - plain.timetable.slack_at(gaps[0])
  chain_passes_on(plain, gaps[1..], gap.to, to, rest, repeat + gap.repeats)
}

proof fn stays_within_leeway(
  plain: Day,
  steps: Steps,
  nearest: [Nearest],
  event: Int,
  repeat: Int,
) {
  spec timetable = plain.timetable

  require steps.is_table_of(timetable), is_settled_from(timetable, steps, nearest, 0)
  require nearest.size == timetable.events.size, plain.has(event, repeat)
  require plain.shortened_by == 0, plain.holds.size == 1

  spec hold = plain.holds[0]

  require nearest.get(hold.event) is some(found) and hold.late <= -found.weight
  decreases (repeat, event)

  claim plain.late(event, repeat)
    <= max(plain.held(event, repeat), leeway(timetable, nearest, event))

  day.has_cause(plain, event, repeat)
  cause = plain.cause(event, repeat)
  if cause < 0 { return }
  gap = timetable.gaps[cause]
  stays_within_leeway(plain, steps, nearest, gap.from, repeat - gap.repeats)
}

proof fn nearest_is_the_limit(timetable: Timetable, steps: Steps, nearest: [Nearest], event: Int) {
  require steps.is_table_of(timetable), is_settled_from(timetable, steps, nearest, 0)
  require are_chains(timetable, nearest), 0 <= event < nearest.size

  spec slack = -nearest[event].weight
  spec departure = nearest[event].departure
  claim can_absorb(timetable, event, slack)
  claim slack == -no_chain or makes_late(timetable, event, slack + 1, departure)

  prove every late in 0..=slack {
    every at, other in timetable.events {
      other.kind is :arrival or not makes_late(timetable, event, late, at)
    }
  } by {
    plain = Day { timetable, holds: [Hold { event, late }] }
    prove every repeat: Repeat {
      if repeat.number >= 0 {
        plain.late(at, repeat.number) <= plain.held(at, repeat.number)
      }
    } by {
      stays_within_leeway(plain, steps, nearest, at, repeat.number)
    }
  }

  prove every chain: Chain {
    if chain.gaps.size > 0 and leads(timetable, chain.gaps, event, departure, slack) {
      makes_late(timetable, event, slack + 1, departure)
    }
  } by {
    plain = Day { timetable, holds: [Hold { event, late: slack + 1 }] }
    day.keeps_hold(plain, event, 0)
    chain_passes_on(plain, chain.gaps, event, departure, slack, 0)
  }
}
