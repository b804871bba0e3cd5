import ./model { Scale }
import ./timetable { Draft, Event, Gap }

// Tries every loop that continues `path` and visits no event twice. Adds the time that each
// requires, and the repeats that it spans.
fn every_loop(
  timetable: Timetable,
  path: List<Int>,
  so_far: (Int, Int),
  edit found: List<(Int, Int)>,
) {
  for gap in timetable.gaps {
    if gap.from != path[path.size - 1] { continue }
    totals = (so_far.0 + gap.minimum, so_far.1 + gap.repeats)
    if gap.to == path[0] {
      found.push(totals)
    } else if gap.to > path[0] and not path.has(gap.to) {
      every_loop(timetable, path + [gap.to], totals, edit found)
    }
  }
}

test "the tightest loop is a real one, and none requires more time for each repeat" (
  scale: Scale,
  seed: u64,
) {
  timetable = model.any_timetable(scale, seed)
  var all = List<(Int, Int)>()
  for home in 0..timetable.events.size { every_loop(timetable, [home], (0, 0), edit all) }
  found = tightest(timetable) else {
    expect all.is_empty()
    return
  }

  gaps = found.gaps.map(at => timetable.gaps[at])
  for i, gap in gaps {
    expect gap.to == gaps[(i + 1) % gaps.size].from and gaps[0].from <= gap.from
  }

  required = gaps.sum(gap => Int(gap.minimum))
  expect found.repeats == gaps.sum(gap => Int(gap.repeats)) and found.repeats > 0
  expect found.slack == found.repeats * timetable.period - required
  for (other_required, other_repeats) in all {
    expect other_required * found.repeats <= required * other_repeats
  }
}

test "a long loop with more slack can be the tighter one" {
  timetable = Timetable(Draft {
    period: 600,
    events: [Event { name: "a", kind: :departure, time: 0 }],
    gaps: [
      Gap { from: 0, to: 0, minimum: 590, repeats: 1 },
      Gap { from: 0, to: 0, minimum: 590_001, repeats: 1000 },
      Gap { from: 0, to: 0, minimum: 0, repeats: 604_800 },
    ],
  })

  expect tightest(timetable) == Loop { gaps: [1], slack: 9_999, repeats: 1000 }
}
