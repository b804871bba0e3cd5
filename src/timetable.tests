fn draft_of(event_times: [i32], gaps: List<Gap>) -> Draft {
  events = List.filled_by(event_times.size, i => Event {
    name: Span { start: 2 * i, end: 2 * i + 2 },
    kind: :departure,
    time: event_times[i],
  })

  Draft { period: 600, events, gaps, text: "e0e1e2e3" }
}

test "a gap that's kept exactly is accepted, and one second more is rejected" {
  kept = Gap { from: 1, to: 0, minimum: 500, repeats: 1 }
  timetable = Timetable(draft_of([0, 100], [kept]))
  expect timetable.slack(timetable.gaps[0]) == 0

  broken = Gap { ..kept, minimum: 501 }
  backward = Gap { from: 1, to: 0, minimum: 0 }
  _ = Timetable(draft_of([0, 100], [broken, kept, backward])) catch BrokenGaps(e) {
    expect e.gaps == [broken, backward]
    return
  }

  panic("the timetable was accepted")
}

test "events are put in order of time, and then after those that they wait for" {
  timetable = Timetable(draft_of([60, 60, 0, 60], [Gap { from: 1, to: 0, minimum: 0 }]))
  expect timetable.events.map(event => event.name.of(timetable.text)) == ["e2", "e1", "e0", "e3"]
  expect timetable.gaps == [Gap { from: 1, to: 2, minimum: 0 }]
}

test "events that wait for each other are rejected" {
  gaps: List<Gap> = [Gap { from: 1, to: 2, minimum: 0 }, Gap { from: 2, to: 1, minimum: 0 }]
  expect Timetable(draft_of([0, 60, 60], gaps)) fails Deadlock { events: [2, 1], .. }
  expect Timetable(draft_of([0], [Gap { from: 0, to: 0, minimum: 0 }])) fails Deadlock {
    events: [0],
    ..,
  }
}

// All the events are at one time, and every gap is kept exactly.
test "three events are accepted just when some order lets each go after all that it waits for" {
  orders = [[0, 1, 2], [0, 2, 1], [1, 0, 2], [1, 2, 0], [2, 0, 1], [2, 1, 0]]
  for chosen in 0..1 << 9 {
    var gaps = List<Gap>()
    for pair in 0..9 {
      repeats = i32((chosen >> pair) & 1)
      gaps.push(Gap { from: u32(pair / 3), to: u32(pair % 3), minimum: 600 * repeats, repeats })
    }

    if orders.any(turn => gaps.all(gap => gap.repeats > 0 or turn[gap.from] < turn[gap.to])) {
      expect Timetable(draft_of([60, 60, 60], gaps)) succeeds
    } else {
      expect Timetable(draft_of([60, 60, 60], gaps)) fails Deadlock { .. }
    }
  }
}
