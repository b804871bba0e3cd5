// A repeating timetable, which is only accepted if it keeps its own minimum gaps.
import graph
import ./times

pub type Period = Int where 1 <= it <= times.max_seconds

// A number of repeats. This is as many as the shortest period has in a week.
pub type Repeats = Int where 0 <= it <= times.max_seconds

pub type Kind = departure | arrival

// A stretch of the timetable's text. Names and reasons stay there, so that none has to be copied.
pub data Span { start: Size = 0, end: Size = 0 } where start <= end

// Seconds or Repeats, in half the space.
pub type Narrow = i32 where 0 <= it <= times.max_seconds

// `time` is when the event is scheduled in the first repeat. A fixed time is never moved, though
// its event can still run late.
pub data Event { name: Span = Span {}, kind: Kind, is_fixed: Bool = false, time: Narrow }

// Event `to`, that many `repeats` later, can't happen until `minimum` after event `from`.
pub data Gap {
  from: u32,
  to: u32,
  minimum: Narrow,
  repeats: Narrow = 0,
  reason: Span = Span {},
  line: Size = 0,
}

// A timetable as it was written, before its gaps are checked.
pub data Draft { period: Period, events: List<Event>, gaps: List<Gap>, text: Text = "" }
  where every gap in gaps { gap.from < events.size and gap.to < events.size }

// A failure hands the draft back, so that its events can be named.
pub data BrokenGaps { gaps: List<Gap>, draft: Draft }

// Each of these events waits for the one before it, and the first for the last, all in one repeat.
pub data Deadlock { events: List<Size>, draft: Draft }

// Events are in order of time, and each comes after all that it waits for in its own repeat.
pub type Timetable {
  pub readonly period: Period,
  pub readonly events: List<Event>,
  pub readonly gaps: List<Gap>,
  pub readonly text: Text,
}
  where every gap in gaps {
    gap.from < events.size
      and gap.to < events.size
      and (gap.repeats > 0 or gap.from < gap.to)
      and scheduled_gap(period, events, gap) >= gap.minimum
  }
  // So the largest u32 is free to mean "no event".
  claim @events.size <= 1 << 30

// The time that the timetable leaves between a gap's events.
pub fn scheduled_gap(period: Period, events: [Event], gap: Gap) -> Int {
  require gap.from < events.size and gap.to < events.size

  events[gap.to].time - events[gap.from].time + gap.repeats * period
}

// A tram that kept to the timetable would reach the gap's second event too soon.
spec fn is_broken(draft: Draft, gap: Gap) -> Bool {
  (some(first), some(second)) =
    (draft.events.get(gap.from), draft.events.get(gap.to)) else return false

  first.time + gap.minimum > second.time + gap.repeats * draft.period
}

// The draft's event `e` is the timetable's `place[e]`, and nothing else differs.
spec fn is_reordering(draft: Draft, timetable: Timetable, place: [u32]) -> Bool {
  timetable.period == draft.period
    and timetable.text == draft.text
    and timetable.events.size == draft.events.size
    and is_each_once(place, draft.events.size)
    and (every e in 0..place.size { timetable.events[place[e]] == draft.events[e] })
    and timetable.gaps.size == draft.gaps.size
    and every at, gap in draft.gaps {
      timetable.gaps[at] == Gap { ..gap, from: place[gap.from], to: place[gap.to] }
    }
}

// Whether these are the numbers below `count`, in some order.
spec fn is_each_once(numbers: [u32], count: Int) -> Bool {
  numbers.size == count
    and (every number in numbers { number < count })
    and numbers.all_distinct(number => number)
}

pub fn Timetable.new(take draft: Draft) -> Timetable {
  // A timetable is rejected for its gaps just when it breaks one, and then all of those are given.
  claim (fails BrokenGaps) == draft.gaps.any(gap => is_broken(draft, gap))
  claim if fails BrokenGaps { gaps, .. } { gaps == draft.gaps.filter(gap => is_broken(draft, gap)) }

  // One that's accepted has just the events and gaps that were written.
  claim if succeeds {
    any place: [u32] { is_reordering(draft, result, place) }
  }

  broken = draft.gaps.filter(gap => scheduled_gap(draft.period, draft.events, gap) < gap.minimum)
  if not broken.is_empty() { fail BrokenGaps { gaps: broken, draft } }

  order = running_order(draft) catch cycle {
    fail Deadlock { events: cycle.nodes.reversed().map(event => Size(event)), draft }
  }

  var place = List.filled(order.size, u32(0)), gaps = take draft.gaps
  for at, event in order {
    invariant every i in 0..at {
      place[order[i]] < order.size and order[place[order[i]]] == order[i]
    }

    place[event] = u32(at)
  }

  prove every e in 0..place.size { place[e] < order.size and order[place[e]] == e }
  for edit gap in gaps { (gap.from, gap.to) = (place[gap.from], place[gap.to]) }
  timetable = Timetable {
    period: draft.period,
    events: order.map(event => draft.events[event]),
    gaps,
    text: take draft.text,
  }

  timetable
}

// No kept gap goes back in time, so a stable sort by time leaves each event after those it waits
// for.
fn running_order(draft: Draft) -> List<u32> {
  claim if succeeds {
    result.size == draft.events.size
      and result.size <= 1 << 30
      and (every event in result { event < result.size })
      and every event in 0..result.size {
        any listed in result { listed == event }
      }
  }

  var waits_for = List<(Int, Int)>()
  waits_for.reserve_exact(draft.gaps.size)
  for gap in draft.gaps {
    if gap.repeats == 0 { waits_for.push((gap.to, gap.from)) }
  }

  waits = graph.Graph.from_edges(draft.events.size, waits_for) else panic("the graph is too large")
  var order = waits.reverse_toposort()
  order.sort_by_int(event => draft.events[event].time)
  order
}

// How late a gap's first event can be before it holds up the second.
pub fn Timetable.slack(self, gap: Gap) -> Size {
  scheduled_gap(@period, @events, gap) - gap.minimum
}

// The slack of the gap at this position, for claims.
pub spec fn Timetable.slack_at(self, at: Int) -> Int {
  opaque

  require 0 <= at < @gaps.size
  claim result >= 0

  gap = @gaps[at]
  (@events[gap.to].time + gap.repeats * @period) - (@events[gap.from].time + gap.minimum)
}

pub fn Timetable.scheduled(self, event: Size, repeat: Size) -> Size {
  @events[event].time + repeat * @period
}

pub fn Timetable.is_departure(self, event: Size) -> Bool { @events[event].kind is :departure }

pub inline fn Span.of(self, text: Str) -> Str { text[@start..@end] }

pub fn Timetable.name(self, event: Size) -> Str { @events[event].name.of(@text) }

// Events are kept in order of time. Sorting them by this gives the order in which they were
// written.
pub fn Timetable.place_in_file(self, event: Size) -> Size { @events[event].name.start }

pub fn Timetable.find(self, name: Str) -> Size? {
  @events.find_where(event => event.name.of(@text) == name)
}
