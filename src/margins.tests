import ./made_up { Scale }
import ./model
import ./rejection

// The departures that are ever late as a result, which may include a later repeat of the first. No
// made-up gap spans more than 6 repeats, and a chain with the least slack visits no event twice.
fn held_up(timetable: Timetable, departure: Int, late: Int) -> Set<Int> {
  var found = Set<Int>()
  for repeat, row in model.lateness(timetable, [(departure, late)], 6 * timetable.events.size) {
    for at, event in timetable.events {
      is_incident = repeat == 0 and at == departure
      if event.kind is :departure and row[at] > 0 and not is_incident { found.add(at) }
    }
  }

  found
}

test "a departure absorbs what its margin says, and not a second more" (
  scale: Scale,
  seed: u64,
  choice: u8,
  trial_late: u8,
) {
  timetable = made_up.any_timetable(scale, seed)
  all = margins(timetable, Int(trial_late))
  expect all.size == timetable.events.count(event => event.kind is :departure)
  if all.is_empty() { return }
  Margin { departure, limit, loop_slack, reaches } = all[Int(choice) % all.size]

  if limit is some(Limit { absorbs, holds_up }) {
    expect held_up(timetable, departure, absorbs).is_empty()
    expect held_up(timetable, departure, absorbs + 1).has(holds_up)
  } else {
    expect held_up(timetable, departure, times.max_seconds).is_empty()
  }

  if loop_slack is some(slack) {
    expect not held_up(timetable, departure, slack).has(departure)
    expect held_up(timetable, departure, slack + 1).has(departure)
  } else {
    expect not held_up(timetable, departure, times.max_seconds).has(departure)
  }

  expect reaches == held_up(timetable, departure, Int(trial_late)).size
}

// The plain version closes the table of every two events, and reads each departure's row.
fn plain_margins(timetable: Timetable, trial_late: Seconds) -> List<Margin> {
  steps = timetable.gaps.map(gap => (Int(gap.from), Int(gap.to), -timetable.slack(gap)))
  heaviest = model.closure(timetable.events.size, steps)
  departures = List
    .filled_by(timetable.events.size, event => Size(event))
    .filter(event => timetable.is_departure(event))
  departures.map(departure => plain_margin(heaviest, departures, departure, trial_late))
}

fn plain_margin(
  heaviest: [List<Int>],
  departures: [Size],
  departure: Size,
  trial_late: Seconds,
) -> Margin {
  var found = Margin { departure: u32(departure) }
  for other in departures {
    weight = heaviest[departure][other]
    if weight == maxplus.no_chain { continue }
    slack = u32(-weight)
    if other == departure { found.loop_slack = slack }
    if slack < trial_late { found.reaches += 1 }
    if found.limit is some(limit) and limit.absorbs <= slack { continue }
    found.limit = Limit { absorbs: slack, holds_up: u32(other) }
  }

  found
}

test "every margin equals the one in the whole table" (scale: Scale, seed: u64, trial_late: u16) {
  timetable = made_up.any_timetable(scale, seed)
  expect margins(timetable, Int(trial_late)) == plain_margins(timetable, Int(trial_late))
}

test "a chain with 2^30 seconds of slack is no chain" {
  repeats = each(887, 888, 2000)
  text = "repeat 168h\ndepart a 0:00\narrive b 0:00\ngap a b 0s +{repeats}\ngap b a 0s +888"
  timetable = rejection.accept(text)
  expect margins(timetable, 60) == plain_margins(timetable, 60)
  expect (margins(timetable, 60)[0].loop_slack is none) == (repeats > 887)
}
