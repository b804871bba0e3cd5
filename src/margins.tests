import ./model { Scale }

// The departures that are ever late as a result, which may include a later repeat of the first. No
// made-up gap spans more than 6 repeats, and a chain with the least slack visits no event twice.
fn held_up(timetable: Timetable, departure: Int, late: Int) -> Set<Int> {
  var found = Set<Int>()
  for repeat, row in model.lateness(timetable, [(departure, late)], 6 * timetable.events.size) {
    for at, event in timetable.events {
      is_incident = repeat == 0 and at == departure
      if event.kind is :departure and row[at] > 0 and not is_incident { found.add(at) }
    }
  }

  found
}

test "a departure absorbs what its margin says, and not a second more" (
  scale: Scale,
  seed: u64,
  choice: u8,
  trial_late: u8,
) {
  timetable = model.any_timetable(scale, seed)
  all = margins(timetable, Int(trial_late))
  expect all.size == timetable.events.count(event => event.kind is :departure)
  if all.is_empty() { return }
  Margin { departure, limit, loop_slack, reaches } = all[Int(choice) % all.size]

  if limit is some(Limit { absorbs, holds_up }) {
    expect held_up(timetable, departure, absorbs).is_empty()
    expect held_up(timetable, departure, absorbs + 1).has(holds_up)
  } else {
    expect held_up(timetable, departure, times.max_seconds).is_empty()
  }

  if loop_slack is some(slack) {
    expect not held_up(timetable, departure, slack).has(departure)
    expect held_up(timetable, departure, slack + 1).has(departure)
  } else {
    expect not held_up(timetable, departure, times.max_seconds).has(departure)
  }

  expect reaches == held_up(timetable, departure, Int(trial_late)).size
}
