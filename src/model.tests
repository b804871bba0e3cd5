// The plain calculations that the other tests compare with. They work in clock times, and call none
// of the program's calculations.
import ./timetable { Draft, Timetable }

// Returns when each event happens, by repeat and then by event. `held` has events of the first
// repeat, and how late each is. A gap from before the first repeat holds nobody up, as all was on
// time then. The events may be in any order.
pub fn event_by_event(draft: Draft, held: [(Int, Int)], last_repeat: Int) -> List<List<Int>> {
  var actual = List<List<Int>>()
  for repeat in 0..=last_repeat {
    actual.push(draft.events.map(event => event.time + repeat * draft.period))
    for (event, late) in held {
      actual[0][event] = max(actual[0][event], draft.events[event].time + late)
    }

    var has_moved = true
    while has_moved {
      has_moved = false
      for gap in draft.gaps {
        if gap.repeats > repeat { continue }
        ready = actual[repeat - gap.repeats][gap.from] + gap.minimum
        if ready > actual[repeat][gap.to] {
          actual[repeat][gap.to] = ready
          has_moved = true
        }
      }
    }
  }

  actual
}

pub fn as_draft(timetable: Timetable) -> Draft {
  Draft { period: timetable.period, events: timetable.events, gaps: timetable.gaps }
}

// The event-by-event calculation, as seconds late.
pub fn lateness(timetable: Timetable, held: [(Int, Int)], last_repeat: Int) -> List<List<Int>> {
  var late = event_by_event(as_draft(timetable), held, last_repeat)
  for repeat in 0..late.size {
    for at, event in timetable.events { late[repeat][at] -= event.time + repeat * timetable.period }
  }

  late
}

// The same, added up over all departures.
pub fn total_lateness(draft: Draft, held: [(Int, Int)], last_repeat: Int) -> Int {
  var total = 0
  for repeat, actual in event_by_event(draft, held, last_repeat) {
    for at, event in draft.events {
      if event.kind is :departure { total += actual[at] - (event.time + repeat * draft.period) }
    }
  }

  total
}

// Adds up minimum gaps from one event, with no regard to scheduled times. Events are in running
// order.
pub fn longest_chains(timetable: Timetable, from: Int, repeats: Int) -> List<Int?> {
  nowhere: List<Int?> = List.filled(timetable.events.size, none)
  var required = List.filled(repeats + 1, nowhere)
  required[0][from] = 0
  gaps = timetable.gaps.sorted_by(gap => gap.to)
  for repeat in 0..=repeats {
    for gap in gaps {
      if gap.repeats > repeat { continue }
      so_far = required[repeat - gap.repeats][gap.from] else continue
      required[repeat][gap.to] = max(required[repeat][gap.to] else 0, so_far + gap.minimum)
    }
  }

  required[repeats]
}

// The heaviest chain of one step or more between every two nodes, by Floyd and Warshall's method.
// Each step is its start, its end and its weight. A chain of -2^30 or lighter is given as -2^30.
pub fn closure(size: Size, steps: [(Int, Int, Int)]) -> List<List<Int>> {
  var chains = List.filled(size, List.filled(size, -(1 << 30)))
  for (from, to, weight) in steps { chains[from][to] = max(chains[from][to], weight) }
  for via in 0..size {
    for from in 0..size {
      for to in 0..size {
        chains[from][to] = max(chains[from][to], chains[from][via] + chains[via][to])
      }
    }
  }

  chains
}

// Each event's shift after some moves, or none if they can't be made. It narrows the times that
// each event could have until no gap rules out any more, and then takes the nearest to its own.
pub fn shifts_after(draft: Draft, asked: [(Int, Int)]) -> List<Int>? {
  var earliest = draft.events.map(event => if event.is_fixed { Int(event.time) } else { 0 })
  var latest = draft.events.map(event => if event.is_fixed { Int(event.time) } else { 168 * 3600 })
  for (event, shift) in asked {
    earliest[event] = max(earliest[event], draft.events[event].time + shift)
    latest[event] = min(latest[event], draft.events[event].time + shift)
  }

  loop {
    was = (copy earliest, copy latest)
    for gap in draft.gaps {
      apart = gap.minimum - gap.repeats * draft.period
      earliest[gap.to] = max(earliest[gap.to], earliest[gap.from] + apart)
      latest[gap.from] = min(latest[gap.from], latest[gap.to] - apart)
    }

    for event, time in earliest {
      if time > latest[event] { return none }
    }

    if (earliest, latest) == was { break }
  }

  List.filled_by(draft.events.size, event => {
    time = Int(draft.events[event].time)
    time.clamp(earliest[event], latest[event]) - time
  })
}

pub const for_ever = 1 << 50

// Each event's shift after some moves with --whole-minutes, or none if they conflict. It mends one
// broken gap at a time, by moving one end a second at a time until it's on a whole minute. A time
// may end up out of range, and one that would never settle is shifted by `for_ever`.
pub fn whole_minute_shifts(draft: Draft, asked: [(Int, Int)]) -> List<Int>? {
  var shifts = List.filled(draft.events.size, 0), round = 0, has_moved = true
  for (event, shift) in asked { shifts[event] = shift }
  while has_moved {
    (has_moved, round) = (false, round + 1)
    for gap in draft.gaps {
      (first, second) = (draft.events[gap.from].time, draft.events[gap.to].time)
      lack = (first + shifts[gap.from] + gap.minimum)
        - (second + shifts[gap.to] + gap.repeats * draft.period)
      if lack <= 0 { continue }
      (event, way) = if shifts[gap.from] > 0 { (Int(gap.to), 1) } else { (Int(gap.from), -1) }
      is_held = draft.events[event].is_fixed or asked.any(move => move.0 == event)
      if is_held or way * shifts[event] < 0 { return none }

      shifts[event] += way * lack
      while (draft.events[event].time + shifts[event]) % 60 != 0 { shifts[event] += way }

      // By now, every chain of gaps that doesn't go round a loop has been followed to its end.
      if round > draft.events.size { shifts[event] = way * for_ever }
      has_moved = true
    }
  }

  shifts
}

// Whether each event is named or fixed.
pub fn held_events(draft: Draft, asked: [(Int, Int)]) -> List<Bool> {
  var is_held = draft.events.map(event => event.is_fixed)
  for (event, _) in asked { is_held[event] = true }
  is_held
}

// The events that the moves would push for ever, if gaps to held events didn't stop them.
pub fn pushed_without_end(draft: Draft, asked: [(Int, Int)]) -> List<Int> {
  is_held = held_events(draft, asked)
  var events = List<Int>()
  for way in [1, -1] {
    gaps = draft.gaps.filter(gap => not is_held[if way > 0 { gap.to } else { gap.from }])
    that_way = asked.filter(move => way * move.1 > 0)
    shifts = whole_minute_shifts(Draft { ..draft, gaps }, that_way) else continue
    for event, shift in shifts {
      if shift == way * for_ever { events.push(event) }
    }
  }

  events
}

// Whether some chain of gaps can't fit between two events at these times, if each event on the way
// is at its own time or on a whole minute. It tries every chain that passes no event twice, and
// none that's barred.
pub fn is_too_tight(draft: Draft, first: (Int, Int), last: (Int, Int), is_barred: [Bool]) -> Bool {
  draft.gaps.any(gap => {
    if gap.from != first.0 { return false }
    var time = first.1 + gap.minimum - gap.repeats * draft.period
    if gap.to == last.0 { return time > last.1 }
    if is_barred[gap.to] { return false }
    while time % 60 != 0 and time != draft.events[gap.to].time { time += 1 }

    var is_passed = copy is_barred
    is_passed[gap.to] = true
    is_too_tight(draft, (Int(gap.to), time), last, is_passed)
  })
}

pub fn shifted(draft: Draft, shifts: [Int]) -> Draft {
  var events = copy draft.events
  for at, edit event in events { event.time = i32(event.time + shifts[at]) }
  Draft { ..draft, events }
}
