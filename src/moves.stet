// Moves some scheduled times, and the others as little as keeps every gap.
part proofs/moves

import ./times { max_seconds }
import ./timetable { Timetable }

// How much later a time becomes. It's negative for one that becomes earlier.
pub type Shift = i32 where -max_seconds <= it <= max_seconds

pub data Move { event: Size, shift: Shift }

// Where an event that's pushed may land.
pub type Landing = any_second | whole_minute

// Something that stops the moves from being made.
pub type Obstacle =
  | fixed(event: Size)
  // A chain of gaps between them is too tight, without going round a loop on the way. `other` is
  // named too, or else fixed.
  | conflict(moved: Size, other: Size)
  // A chain of gaps from the named event back to itself is too tight for whole minutes.
  | conflict_with_itself(moved: Size)
  | out_of_range(event: Size, shift: Int)
  // The event is on a loop that's too tight for whole minutes, or is pushed by one.
  | pushed_without_end(event: Size)

// A fixed event or a conflict is given alone. Other obstacles are in order of their events.
pub data Refusal { obstacles: List<Obstacle> }

pub fn Refusal.is_for_range(self) -> Bool {
  @obstacles.any(obstacle => obstacle is :out_of_range(_, _))
}

// Whether the shifted timetable keeps every gap and fixed time, and makes the moves exactly. On
// whole minutes, each other time that moves has to land on one.
pub spec fn is_answer(
  timetable: Timetable,
  asked: [Move],
  landing: Landing,
  shifts: [Shift],
) -> Bool {
  shifts.size == timetable.events.size
    and (every gap in timetable.gaps {
      timetable.events[gap.from].time + shifts[gap.from] + gap.minimum
        <= timetable.events[gap.to].time + shifts[gap.to] + gap.repeats * timetable.period
    })
    and (every e, event in timetable.events {
      0 <= event.time + shifts[e] <= 168 * 3600 and (shifts[e] == 0 or not event.is_fixed)
    })
    and (every move in asked {
      move.event < shifts.size and shifts[move.event] == move.shift
    })
    and (landing is :any_second or every e, event in timetable.events {
      shifts[e] == 0 or (event.time + shifts[e]) % 60 == 0 or any move in asked { move.event == e }
    })
}

pub spec fn is_possible(timetable: Timetable, asked: [Move], landing: Landing) -> Bool {
  opaque

  any shifts: [Shift] { is_answer(timetable, asked, landing, shifts) }
}

// Whether it's an answer, and every other shifts each event at least as far the same way.
pub spec fn is_least(
  timetable: Timetable,
  asked: [Move],
  landing: Landing,
  shifts: [Shift],
) -> Bool {
  opaque

  is_answer(timetable, asked, landing, shifts) and every other: [Shift] {
    if is_answer(timetable, asked, landing, other) {
      every e in 0..shifts.size { is_within(shifts[e], other[e]) }
    }
  }
}

pub spec fn is_within(shift: Int, further: Int) -> Bool {
  0 <= shift <= further or further <= shift <= 0
}

// The event at the other end of a gap, and that gap's slack.
data Neighbor { event: Size, slack: Size }

// For each event, what it may push if it moves later, and if it moves earlier.
pub type Neighbors { after: List<List<Neighbor>>, before: List<List<Neighbor>> }

pub fn Neighbors.new(timetable: Timetable) -> Neighbors {
  claim result.are_of(timetable)

  var after = List.filled(timetable.events.size, List<Neighbor>())
  var before = List.filled(timetable.events.size, List<Neighbor>())
  for done, gap in timetable.gaps {
    invariant are_neighbors(timetable, after, true, done),
      are_neighbors(timetable, before, false, done)

    slack = timetable.slack(gap)
    after[gap.from].push(Neighbor { event: gap.to, slack })
    before[gap.to].push(Neighbor { event: gap.from, slack })
  }

  Neighbors { after, before }
}

// Returns each event's shift, or fails with a Refusal.
pub fn least_shifts(
  timetable: Timetable,
  neighbors: Neighbors,
  asked: [Move],
  landing: Landing,
) -> List<Shift> {
  proved require asked.all_distinct(move => move.event), neighbors.are_of(timetable)
  claim if succeeds { is_least(timetable, asked, landing, result) }
  claim if fails { not is_possible(timetable, asked, landing) }

  // Unless it's rounded, a single move shifts nothing the other way, or further than itself.
  claim if succeeds and landing is :any_second { is_bounded(asked, result) }

  var spread = Spread {
    shifts: List.filled(timetable.events.size, 0),
    pushers: List.filled(timetable.events.size, no_event),
    trails: match landing {
      :any_second => []
      :whole_minute =>
        List.filled_by(timetable.events.size, event => Trail { landmark: u32(event), depth: 0 })
    },
  }

  for done, move in asked {
    invariant spread.is_sound(timetable, asked, landing, done)
    invariant every i in done..asked.size {
      asked[i].event >= spread.shifts.size or spread.shifts[asked[i].event] == 0
    }

    if move.shift != 0 and timetable.events[move.event].is_fixed {
      fail Refusal { obstacles: [:fixed(move.event)] }
    }

    event = u32(move.event)
    spread.set(Push { event, shift: move.shift }, event)
  }

  // The furthest goes first, as in Dijkstra's method, so each event pushes just once. But rounding
  // can take an event further than what pushed it, and then it may push once for each minute.
  while spread.waiting.pop(is_further) is some(push) {
    invariant spread.is_sound(timetable, asked, landing, asked.size)
    invariant every at in 0..timetable.gaps.size { spread.covers(timetable, at) }

    if push.shift == 0 or push.shift != spread.shifts[push.event] { continue }
    side = if push.shift > 0 {
      neighbors.after[push.event][..]
    } else {
      neighbors.before[push.event][..]
    }

    for done, neighbor in side {
      invariant every at in 0..timetable.gaps.size {
        spread.covers(timetable, at)
          or any j in done..side.size { side[j].is_gap(timetable, at, push.event, push.shift > 0) }
      }

      spread.pass_on(timetable, push, neighbor, landing, proof_only(asked))
    }
  }

  check_range(timetable, spread.shifts)
  spread.shifts.map(shift => Shift(shift))
}

const no_event = u32.max_value()

// The shift of an event that a loop pushes further each time round. No slack absorbs it.
const endless = 1 << 30

// A shift that may yet prove to be out of range.
type WideShift = i32 where -endless <= it <= endless

data Push { event: u32, shift: WideShift }

// It's 1 for later, and -1 for earlier.
inline fn Push.way(self) -> Int {
  if @shift > 0 { 1 } else { -1 }
}

// How far it still goes, once this much slack has absorbed what it can.
inline fn Push.left_after(self, slack: Size) -> Int {
  distance = @way() * @shift
  if distance == endless { endless } else { distance - slack }
}

// A chain of `depth` pushes from a named event. If it comes back to push its `landmark`, it would
// go round for ever. As in Brent's method, that's the event it reached when its depth last doubled.
data Trail { landmark: u32, depth: u32 }

inline fn Trail.comes_round_at(self, event: u32) -> Bool { event == @landmark }

inline fn Trail.extended_to(self, event: u32) -> Trail {
  depth = @depth + 1
  Trail { landmark: if depth.is_power_of_two() { event } else { @landmark }, depth }
}

// The moves, as far as they've spread through the timetable.
data Spread {
  shifts: List<WideShift>,
  pushers: List<u32>,            // the event that last pushed each, or itself if it's named
  trails: List<Trail>,           // what led to each shift, which is only kept on whole minutes
  waiting: Heap<Push> = Heap(),  // the shifts that haven't been passed on yet
  endless_loop: List<u32> = [],  // the events of the first loop that made a shift endless
}

fn is_further(push: Push, other: Push) -> Bool { push.shift.abs() > other.shift.abs() }

inline fn Spread.set(edit self, push: Push, pusher: u32) {
  @shifts[push.event] = push.shift
  @pushers[push.event] = pusher
  @waiting.push(push, is_further)
}

// Passes on the part of a shift that a gap's slack doesn't absorb.
inline fn Spread.pass_on(
  edit self,
  timetable: Timetable,
  push: Push,
  neighbor: Neighbor,
  landing: Landing,
  asked: ProofOnly<List<Move>>,
) {
  proved require @is_sound(timetable, asked, landing, asked.size)
  proved require push.shift != 0, push.event < @shifts.size, @shifts[push.event] == push.shift
  proved require any at in 0..timetable.gaps.size {
    neighbor.is_gap(timetable, at, push.event, push.shift > 0)
  }

  claim if fails { not is_possible(timetable, asked, landing) }
  claim @is_sound(timetable, asked, landing, asked.size), @shifts[push.event] == push.shift
  claim if succeeds {
    every at in 0..timetable.gaps.size {
      if (old self).covers(timetable, at)
          or neighbor.is_gap(timetable, at, push.event, push.shift > 0) {
        @covers(timetable, at)
      }
    }
  }

  (event, way, needed) = (u32(neighbor.event), push.way(), push.left_after(neighbor.slack))
  if needed <= way * @shifts[event] { return }
  if not @can_push(timetable, event, way) { fail @blame(timetable, push.event, event) }
  match landing {
    :any_second => @set(Push { event, shift: i32(way * needed) }, push.event)
    :whole_minute => {
      rounded = to_whole_minute(timetable.events[event].time, way, needed)
      proof rounding_is_forced(self, timetable, asked, push, neighbor, rounded)
      @set_rounded(event, way, rounded, push.event)
    }
  }
}

// An event can't be pushed if it's fixed or named, or has already been pushed the other way.
inline fn Spread.can_push(self, timetable: Timetable, event: u32, way: Int) -> Bool {
  not timetable.events[event].is_fixed and @pushers[event] != event and way * @shifts[event] >= 0
}

// Shifts an event by a rounded distance, or without end if the pushes have come round a loop to it.
inline fn Spread.set_rounded(edit self, event: u32, way: Int, rounded: Int, pusher: u32) {
  trail = @trails[pusher]
  distance = if trail.comes_round_at(event) { endless } else { min(rounded, endless) }
  @set(Push { event, shift: i32(way * distance) }, pusher)
  @trails[event] = trail.extended_to(event)
  if distance == endless and @endless_loop.is_empty() { @endless_loop = @loop_behind(event) }
}

// The loop that has just made this event's shift endless. Such a shift gets through any slack, so
// the pushers will soon stop showing the loop. If they don't even now, this event stands for it.
fn Spread.loop_behind(self, event: u32) -> List<u32> {
  if @source(event) is :endless_loop(events) { events } else { [event] }
}

// Why `pusher` can't push `blocked`. Pushes that have come round a loop would go round it for ever,
// so if there's such a loop, it's to blame, and not the gaps that lead on from it.
fn Spread.blame(self, timetable: Timetable, pusher: u32, blocked: u32) -> Refusal {
  if not @endless_loop.is_empty() { return blame_loop(@endless_loop) }
  rival: Source = if timetable.events[blocked].is_fixed { :held(blocked) } else { @source(blocked) }
  match (@source(pusher), rival) {
    (:endless_loop(events), _) | (_, :endless_loop(events)) => blame_loop(events)
    (:held(moved), :held(other)) if moved == other => Refusal {
      obstacles: [:conflict_with_itself(moved)],
    }
    (:held(moved), :held(other)) => Refusal { obstacles: [:conflict(moved, other)] }
  }
}

fn blame_loop(events: [u32]) -> Refusal {
  Refusal { obstacles: events.sorted().map(event => Obstacle.pushed_without_end(event)) }
}

// What decides an event's shift: an event that's named or fixed, or a loop that pushes itself.
type Source = held(event: u32) | endless_loop(events: List<u32>)

// Follows the pushers back from an event that's named or has been pushed.
fn Spread.source(self, event: u32) -> Source {
  var start = event
  for _ in 0..@pushers.size {
    if @pushers[start] == start { return :held(start) }
    start = @pushers[start]
  }

  // That was a step for every event, so it has ended on a loop.
  var events: List<u32> = [start], at = @pushers[start]
  while at != start {
    events.push(at)
    at = @pushers[at]
  }

  :endless_loop(events)
}

// How far a time goes to reach a whole minute that's at least `distance` away. `way` is 1 for
// later, and -1 for earlier.
fn to_whole_minute(time: Int, way: Int, distance: Int) -> Int {
  (way * time + distance).round_up(60) - way * time
}

fn check_range(timetable: Timetable, shifts: [WideShift]) {
  proved require shifts.size == timetable.events.size
  claim succeeds
    == every e, event in timetable.events { 0 <= event.time + shifts[e] <= max_seconds }

  var obstacles = List<Obstacle>()
  for event, shift in shifts {
    if shift == 0 or 0 <= timetable.events[event].time + shift <= max_seconds { continue }
    obstacles.push(
      if shift.abs() == endless { :pushed_without_end(event) } else { :out_of_range(event, shift) }
    )
  }

  if not obstacles.is_empty() { fail Refusal { obstacles } }
}
