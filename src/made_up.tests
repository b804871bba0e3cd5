// Made-up timetables, moves and incidents, for the tests that compare the program with the plain
// calculations in model.tests.
import random
import ./forecast { Incident }
import ./timetable { Draft, Event, Gap, Kind, Span, Timetable }

pub table Scale | events: Size | gaps: Size {
  single        | 1            | 2
  small         | 4            | 6
  sparse        | 9            | 8
  busy          | 7            | 24
  large         | 70           | 150
}

// Times are coarse and slack is often 0, so that ties and loops with no slack are common. Events
// may be spread over more than one period.
pub fn any_draft(scale: Scale, seed: u64) -> Draft {
  var rng = random.new(seed), events = List<Event>(), gaps = List<Gap>(), text = ""
  period = 60 * (1 + rng.below(10))
  for i in 0..scale.events {
    kind = if rng.below(3) == 0 { Kind.arrival } else { Kind.departure }
    start = text.size
    text.add("e{i}")
    events.push(Event { name: Span { start, end: text.size }, kind, time: i32(30 * rng.below(12)) })
  }

  for _ in 0..scale.gaps {
    (from, to) = (rng.below(events.size), rng.below(events.size))
    var repeats = if rng.below(3) == 0 { rng.below(4) } else { 0 }
    var room = events[to].time + repeats * period - events[from].time
    while room < 0 or (repeats == 0 and room == 0 and from >= to) {
      repeats += 1
      room += period
    }

    slack = if rng.below(4) == 0 { 0 } else { rng.below(min(room, 150) + 1) }
    gaps.push(Gap {
      from: u32(from),
      to: u32(to),
      minimum: i32(room - slack),
      repeats: i32(repeats),
    })
  }

  Draft { period, events, gaps, text }
}

pub fn any_timetable(scale: Scale, seed: u64) -> Timetable { Timetable(any_draft(scale, seed)) }

// A draft with a few fixed times, which is near 0:00, near 168:00 or far from both.
pub fn any_movable_draft(scale: Scale, seed: u64) -> Draft {
  var draft = any_draft(scale, seed), rng = random.new(~seed)
  start = [0, 30_000, 30_000, 168 * 3600 - 330][rng.below(4)]
  events = draft.events.map(event => Event {
    ..event,
    time: i32(event.time + start),
    is_fixed: rng.below(8) == 0,
  })

  Draft { ..draft, events }
}

// The draft with its times drawn closer together, so that they and the period have all kinds of
// seconds.
pub fn with_odd_seconds(draft: Draft) -> Draft {
  start = draft.events.map(event => Int(event.time)).min() else return draft
  Draft {
    period: draft.period * 23 / 30,
    events: draft.events.map(event => Event {
      ..event,
      time: i32(start + (event.time - start) * 23 / 30),
    }),
    gaps: draft.gaps.map(gap => Gap { ..gap, minimum: i32(Int(gap.minimum) * 23 / 30) }),
    text: draft.text,
  }
}

// A run of stops that are seldom on whole minutes, with a few more gaps that may close loops. Most
// gaps have too little slack for rounding, and the rest have plenty.
pub fn any_tight_draft(scale: Scale, seed: u64) -> Draft {
  var rng = random.new(seed), events = List<Event>(), text = "", time = 9 * 3600
  for i in 0..scale.events {
    start = text.size
    text.add("e{i}")
    time += 20 * (1 + rng.below(5))
    name = Span { start, end: text.size }
    events.push(Event { name, kind: :departure, is_fixed: rng.below(8) == 0, time: i32(time) })
  }

  var ends = List.filled_by(events.size - 1, stop => (stop, stop + 1))
  for _ in 0..rng.below(scale.events) {
    ends.push((rng.below(events.size), rng.below(events.size)))
  }

  period = 120 * events.size  // so that any gap back fits into the next repeat
  gaps = ends.map(((from, to)) => {
    repeats = if from < to { 0 } else { 1 }
    room = events[to].time + repeats * period - events[from].time
    slack = [0, 0, 0, 10, 20, room][rng.below(6)]
    Gap { from: u32(from), to: u32(to), minimum: i32(room - slack), repeats: i32(repeats) }
  })

  Draft { period, events, gaps, text }
}

// Moves on distinct events, each as its event and its shift, which is a multiple of `unit`. Of
// those that are drawn for the same event, the first is kept.
pub fn moves(scale: Scale, drawn: [(u8, i8)], unit: Int = 1) -> List<(Int, Int)> {
  var asked = List<(Int, Int)>()
  for (number, size) in drawn {
    event = Int(number) % scale.events
    if not asked.any(move => move.0 == event) { asked.push((event, Int(size) / unit * unit)) }
  }

  asked
}

// The moves as a scheduler would type them.
pub fn moves_text(asked: [(Int, Int)]) -> Text {
  asked.map(((event, shift)) => "e{event}=+{shift}s".replace("+-", "-")).join(" ")
}

// One event that may be very late and up to three more, each with how late it is.
pub fn held_up(scale: Scale, first: (u8, u16), others: [(u8, u8)]) -> List<(Int, Int)> {
  var held: List<(Int, Int)> = [(Int(first.0) % scale.events, Int(first.1))]
  for (event, late) in others.first_items(3) { held.push((Int(event) % scale.events, Int(late))) }
  held
}

// The model takes each incident as a pair, and the program as an Incident.
pub fn incidents(held: [(Int, Int)]) -> List<Incident> {
  held.map(((event, late)) => Incident { event, late })
}

pub fn clock(seconds: Int) -> Text {
  (hours, rest) = (seconds / 3600, seconds % 3600)
  "{hours.zero_pad(2)}:{(rest / 60).zero_pad(2)}:{(rest % 60).zero_pad(2)}"
}

// The draft as a scheduler might write it, with its lines in any order.
pub fn file_text(draft: Draft, seed: u64) -> Text {
  names = draft.events.map(event => event.name.of(draft.text))
  var lines: List<Text> = ["repeat {draft.period}s"], rng = random.new(seed)
  for at, event in draft.events {
    keyword = if event.kind is :departure { "depart" } else { "arrive" }
    ending = if event.is_fixed { " fixed" } else { "" }
    lines.push("{keyword} {names[at]} {clock(event.time)}{ending}")
  }

  for gap in draft.gaps {
    lines.push("gap {names[gap.from]} {names[gap.to]} {gap.minimum}s +{gap.repeats}")
  }

  rng.shuffle(edit lines)
  lines.join("\n")
}
