import ./made_up { Scale }
import ./model
import ./rejection

test "each lane saves what working through the moved timetable would" (
  scale: Scale,
  seed: u64,
  drawn: [(u8, u8); 3],
  by: u8,
) {
  timetable = Timetable(made_up.any_movable_draft(scale, seed))
  draft = model.as_draft(timetable)
  held = drawn.map(((event, late)) => (Int(event) % scale.events, 2 * Int(late)))
  trials = List.filled_by(lanes, k => {
    move = (k / 2 % scale.events, if k % 2 == 0 { Int(by) } else { -Int(by) })
    model.shifts_after(draft, [move]) else List.filled(scale.events, 0)
  })

  var shifts: List<Shifts> = List.filled(scale.events, [0; lanes])
  for k, trial in trials {
    for event, shift in trial { shifts[event][k] = i32(shift) }
  }

  all = exposures(timetable, made_up.incidents(held), 4, Int(by))
  before = model.total_lateness(draft, held, 4)
  expect all.sum(exposure => exposure.total) == before
  for k, saves in savings(all, shifts) {
    expect saves == before - model.total_lateness(model.shifted(draft, trials[k]), held, 4)
  }
}

test "a week's lateness and a week's move together get through more than a week of slack" {
  timetable = rejection.accept("repeat 168h\ndepart a 0:00\ndepart b 168:00\ngap a b 1s +1")
  all = exposures(timetable, [Incident { event: 0, late: max_seconds }], 1, max_seconds)
  expect all.sum(exposure => exposure.total) == max_seconds
  expect savings(all, [[max_seconds; lanes], [0; lanes]]) == [-1; lanes]
}
