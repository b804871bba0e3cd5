import ./made_up { Scale }
import ./timetable { Draft, Event, Gap }

// Whether the scores of some loop's gaps add up to more than 0, by Floyd and Warshall's method.
fn has_gaining_loop(timetable: Timetable, score: fn(Gap) -> Int) -> Bool {
  size = timetable.events.size
  var best: List<Int?> = List.filled(size * size, none)
  for gap in timetable.gaps {
    at = gap.from * size + gap.to
    best[at] = max(best[at] else score(gap), score(gap))
  }

  for via in 0..size {
    if (best[via * size + via] else 0) > 0 { return true }
    for from in 0..size {
      first = best[from * size + via] else continue
      for to in 0..size {
        total = first + (best[via * size + to] else continue)
        best[from * size + to] = max(best[from * size + to] else total, total)
      }
    }
  }

  false
}

test "the tightest loop is a real one, and none requires more time for each repeat" (
  scale: Scale,
  seed: u64,
) {
  timetable = made_up.any_timetable(scale, seed)
  found = tightest(timetable) else {
    expect not has_gaining_loop(timetable, _ => 1)
    return
  }

  gaps = found.gaps.map(at => timetable.gaps[at])
  for i, gap in gaps {
    expect gap.to == gaps[(i + 1) % gaps.size].from and gaps[0].from <= gap.from
  }

  required = gaps.sum(gap => Int(gap.minimum))
  expect found.repeats == gaps.sum(gap => Int(gap.repeats)) and found.repeats > 0
  expect found.slack == found.repeats * timetable.period - required
  expect has_gaining_loop(timetable, _ => 1)
  expect not has_gaining_loop(
    timetable,
    gap => gap.minimum * found.repeats - required * gap.repeats,
  )
}

test "a long loop with more slack can be the tighter one" {
  timetable = Timetable(Draft {
    period: 600,
    events: [Event { kind: :departure, time: 0 }],
    gaps: [
      Gap { from: 0, to: 0, minimum: 590, repeats: 1 },
      Gap { from: 0, to: 0, minimum: 590_001, repeats: 1000 },
      Gap { from: 0, to: 0, minimum: 0, repeats: 604_800 },
    ],
  })

  expect tightest(timetable) == Loop { gaps: [1], slack: 9_999, repeats: 1000 }
}
