import ./forecast { Incident }
import ./model { Scale }
import ./timetable { Draft, Event, Gap }

fn total_lateness(timetable: Timetable, held: (Int, Int), last_repeat: Int) -> Int {
  var total = 0
  for row in model.lateness(timetable, [held], last_repeat) {
    for at, event in timetable.events {
      if event.kind is :departure { total += row[at] }
    }
  }

  total
}

// Makes each change to the timetable itself, and works out the whole afternoon again.
fn plain_savings(
  timetable: Timetable,
  held: (Int, Int),
  last_repeat: Int,
  extra: Int,
) -> List<Saving> {
  before = total_lateness(timetable, held, last_repeat)
  var found = List<Saving>()
  for at, gap in timetable.gaps {
    var gaps = copy timetable.gaps
    gaps[at].minimum = i32(max(gap.minimum - extra, 0))
    shortened_by = gap.minimum - gaps[at].minimum
    eased = Timetable(Draft { period: timetable.period, events: timetable.events, gaps })
    expect eased.events == timetable.events
    saves = before - total_lateness(eased, held, last_repeat)
    if saves != 0 { found.push(Saving { gap: at, shortened_by, saves }) }
  }

  found.sorted_by(saving => -saving.saves)
}

test "each saving is what changing the timetable would save, and none is missed" (
  scale: Scale,
  seed: u64,
  event: u8,
  late: u16,
  extra: u8,
) {
  timetable = model.any_timetable(scale, seed)
  held = (Int(event) % scale.events, Int(late))
  forecast = Forecast(timetable, [Incident { event: held.0, late: held.1 }], 5)
  all = plain_savings(timetable, held, 5, Int(extra))
  for count in [1, 3, 10, Int(scale.gaps)] {
    expect savings(timetable, forecast, Int(extra), count) == all.first_items(count)
  }

  // A bound that was too low could hide a gap in a larger timetable.
  bounds = upper_bounds(timetable, forecast, Int(extra))
  for saving in all {
    expect bounds.any(bound => bound.gap == saving.gap and bound.saves >= saving.saves)
  }
}

test "more gaps help than there are lanes" {
  events = List.filled_by(40, i => Event { kind: :departure, time: i32(100 * i) })
  gaps = List.filled_by(39, i => Gap { from: u32(i), to: u32(i + 1), minimum: i32(100 - i) })
  timetable = Timetable(Draft { period: 4000, events, gaps })
  found = savings(timetable, Forecast(timetable, [Incident { event: 0, late: 3000 }], 0), 70, 39)
  expect found.size > 2 * lanes
  expect found == plain_savings(timetable, (0, 3000), 0, 70)
}
