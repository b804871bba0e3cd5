import ./made_up { Scale }
import ./model
import ./timetable { Draft, Event, Gap }

fn predicted_times(timetable: Timetable, forecast: Forecast, last_repeat: Size) -> List<List<Int>> {
  var predicted = model.event_by_event(model.as_draft(timetable), [], last_repeat)
  for delay in forecast.delays {
    expect delay.scheduled(timetable) == predicted[delay.repeat][delay.event]
    predicted[delay.repeat][delay.event] = delay.predicted(timetable)
  }

  predicted
}

test "a forecast equals the event-by-event calculation" (
  scale: Scale,
  seed: u64,
  first: (u8, u16),
  others: List<(u8, u8)>,
  horizon: u8,
) {
  timetable = made_up.any_timetable(scale, seed)
  last_repeat = Int(horizon) % 12
  held = made_up.held_up(scale, first, others)
  forecast = Forecast(timetable, made_up.incidents(held), last_repeat)
  actual = model.event_by_event(model.as_draft(timetable), held, last_repeat)
  expect predicted_times(timetable, forecast, last_repeat) == actual

  // No made-up gap spans more than 6 repeats.
  afterward =
    model.lateness(timetable, held, last_repeat + 6)[last_repeat + 1..].flat_map(row => copy row)
  expect forecast.recovers == afterward.all(late => late == 0)

  for delay in forecast.delays {
    if delay.cause() is some(at) {
      gap = timetable.gaps[at]
      expect gap.to == delay.event
      expect actual[Int(delay.repeat) - gap.repeats][gap.from] + gap.minimum
        == delay.predicted(timetable)
    } else {
      expect delay.repeat == 0 and held.has((delay.event, delay.late))
    }
  }
}

fn lone_tram(period: Int, minimum: i32, repeats: i32) -> Timetable {
  Timetable(Draft {
    period,
    events: [Event { kind: :departure, time: max_seconds }],
    gaps: [Gap { from: 0, to: 0, minimum, repeats }],
  })
}

test "the longest delay, period and gap" {
  week_late = [Incident { event: 0, late: max_seconds }]
  timetable = lone_tram(max_seconds, max_seconds, 1)
  tight = Forecast(timetable, week_late, 1)
  expect tight.delays.map(delay => delay.predicted(timetable)) == [2 * max_seconds, 3 * max_seconds]
  expect not tight.recovers

  // This slack doesn't fit in a lane.
  loose = Forecast(lone_tram(max_seconds, 0, max_seconds), week_late, 1)
  expect loose.delays.size == 1 and loose.recovers
}

test "a delay can come back after repeats that were on time" {
  forecast = Forecast(lone_tram(60, 290, 5), [Incident { event: 0, late: 25 }], 100)
  expect forecast.delays.map(delay => (delay.repeat, delay.late)) == [(0, 25), (5, 15), (10, 5)]
  expect forecast.recovers
}
