import ./forecast { Incident }
import ./made_up { Scale }
import ./model
import ./timetable { Draft, Event, Gap }

// Makes each change to the timetable itself, and works out the whole afternoon again.
fn plain_savings(
  timetable: Timetable,
  held: [(Int, Int)],
  last_repeat: Int,
  extra: Int,
) -> List<Saving> {
  draft = model.as_draft(timetable)
  before = model.total_lateness(draft, held, last_repeat)
  var found = List<Saving>()
  for at, gap in timetable.gaps {
    var gaps = copy timetable.gaps
    gaps[at].minimum = i32(max(gap.minimum - extra, 0))
    shortened_by = gap.minimum - gaps[at].minimum
    eased = Timetable(Draft { ..draft, gaps })
    expect eased.events == timetable.events
    saves = before - model.total_lateness(model.as_draft(eased), held, last_repeat)
    if saves != 0 { found.push(Saving { gap: at, shortened_by, saves }) }
  }

  found.sorted_by(saving => -saving.saves)
}

fn forecast_for(timetable: Timetable, held: [(Int, Int)], last_repeat: Int) -> Forecast {
  Forecast(timetable, made_up.incidents(held), last_repeat)
}

test "each saving is what changing the timetable would save, and none is missed" (
  scale: Scale,
  seed: u64,
  first: (u8, u16),
  others: List<(u8, u8)>,
  extra: u8,
) {
  timetable = made_up.any_timetable(scale, seed)
  held = made_up.held_up(scale, first, others)
  forecast = forecast_for(timetable, held, 5)
  all = plain_savings(timetable, held, 5, Int(extra))
  for count in [1, 3, 10, Int(scale.gaps)] {
    expect savings(timetable, forecast, Int(extra), count) == all.first_items(count)
  }

  // A bound that was too low could hide a gap in a larger timetable.
  bounds = upper_bounds(timetable, forecast, Int(extra))
  for saving in all {
    expect bounds.any(bound => bound.gap == saving.gap and bound.saves >= saving.saves)
  }
}

test "more gaps help than there are lanes" {
  events = List.filled_by(40, i => Event { kind: :departure, time: i32(100 * i) })
  gaps = List.filled_by(39, i => Gap { from: u32(i), to: u32(i + 1), minimum: i32(100 - i) })
  timetable = Timetable(Draft { period: 4000, events, gaps })
  found = savings(timetable, Forecast(timetable, [Incident { event: 0, late: 3000 }], 0), 70, 39)
  expect found.size > 2 * lanes
  expect found == plain_savings(timetable, [(0, 3000)], 0, 70)
}

// Each even event holds up the next one, through a gap with no slack, and nothing else.
fn separate_pairs(count: Size) -> Timetable {
  events = List.filled_by(2 * count, i => Event { kind: :departure, time: i32(100 * i) })
  gaps = List.filled_by(count, i => Gap { from: u32(2 * i), to: u32(2 * i + 1), minimum: 100 })
  Timetable(Draft { period: 3600, events, gaps })
}

test "every incident counts, even one that's further down the delays than any gap reaches" {
  count = each(2, 3, 5, 9)
  timetable = separate_pairs(count)
  held = List.filled_by(count, i => (2 * i, 50 - i))
  expected = List.filled_by(count, gap => Saving { gap, shortened_by: 60, saves: 50 - gap })
  expect savings(timetable, forecast_for(timetable, held, 0), 60, 10) == expected
  expect savings(timetable, forecast_for(timetable, held.reversed(), 0), 60, 10) == expected
}

test "of several incidents on one event, the greatest counts" {
  timetable = separate_pairs(1)
  held = each([50, 20, 0], [20, 50, 30], [0, 20, 50]).map(late => (0, late))
  expect savings(timetable, forecast_for(timetable, held, 0), 60, 10)
    == [Saving { gap: 0, shortened_by: 60, saves: 50 }]
}

test "a gap saves nothing if another incident holds its event up just as much" {
  timetable = separate_pairs(1)
  expect savings(timetable, forecast_for(timetable, [(0, 50), (1, 50)], 0), 60, 10).is_empty()
  expect savings(timetable, forecast_for(timetable, [(0, 50), (1, 49)], 0), 60, 10)
    == [Saving { gap: 0, shortened_by: 60, saves: 1 }]
}
