import ./made_up { Scale }
import ./model
import ./rejection
import ./timetable { Draft }

// A proposal, with its event by name.
data Row { saves: Int, others_moved: Int, name: Text, shift: Int }

// Makes each move in the draft as it was written, and works out every day again.
fn plain_rows(draft: Draft, days: [List<(Int, Int)>], last_repeat: Int, length: Int) -> List<Row> {
  before = days.sum(held => model.total_lateness(draft, held, last_repeat))
  var rows = List<Row>()
  for at, event in draft.events {
    for shift in [-length, length] {
      shifts = model.shifts_after(draft, [(at, shift)]) else continue
      moved = model.shifted(draft, shifts)
      saves = before - days.sum(held => model.total_lateness(moved, held, last_repeat))
      others_moved = (shifts[..at] + shifts[at + 1..]).count(other => other != 0)
      if saves > 0 {
        rows.push(Row { saves, others_moved, name: event.name.of(draft.text), shift })
      }
    }
  }

  rows.sorted_by(row => (-row.saves, row.others_moved))
}

// The moves that can't be made, but could if the whole timetable were at midweek.
fn plain_out_of_range(draft: Draft, length: Int) -> Int {
  midweek = model.shifted(draft, List.filled(draft.events.size, 84 * 3600 - draft.events[0].time))
  List.filled_by(draft.events.size, at => at).sum(at => {
    [-length, length].count(shift => {
      model.shifts_after(draft, [(at, shift)]) is none
        and model.shifts_after(midweek, [(at, shift)]) is not none
    })
  })
}

fn rows_of(timetable: Timetable, found: Retiming) -> List<Row> {
  found.best_first.map(proposal => Row {
    saves: proposal.saves,
    others_moved: proposal.others_moved,
    name: timetable.name(proposal.move.event),
    shift: proposal.move.shift,
  })
}

fn incident(timetable: Timetable, name: Str, late: Int) -> Incident {
  Incident { event: timetable.find(name) else panic("there's no such event"), late }
}

test "each saving is what making the move would save, in order, and none is missed" (
  scale: Scale,
  seed: u64,
  drawn: [(u8, u8); 3],
  length: u8,
  is_separate: Bool,
) {
  draft = made_up.any_movable_draft(scale, seed)
  timetable = Timetable(draft)
  held = drawn.map(((event, late)) => (Int(event) % scale.events, 2 * Int(late)))
  plain_days: List<List<(Int, Int)>> = if is_separate { held.map(one => [one]) } else { [held] }
  days = plain_days.map(day => day.map(((event, late)) => incident(timetable, "e{event}", late)))
  all = plain_rows(draft, plain_days, 3, Int(length))
  out_of_range = plain_out_of_range(draft, Int(length))
  for count in [3, 2 * scale.events] {
    found = Retiming(timetable, days, 3, Int(length), count)
    expect found.total == plain_days.sum(day => model.total_lateness(draft, day, 3))
    expect rows_of(timetable, found) == all.first_items(count)
    expect found.out_of_range == out_of_range
  }
}

test "a move is charged for a departure that was on time until it was made" {
  timetable = rejection.accept("""
    repeat 1h
    depart a 9:00 fixed
    depart b 9:05
    depart c 9:10
    gap a b 5m
    gap b c 3m20s
    """)
  days: List<List<Incident>> = [[incident(timetable, "a", 60)], [incident(timetable, "b", 60)]]
  expect rows_of(timetable, Retiming(timetable, days, 0, 60, 10))
    == [Row { saves: 40, others_moved: 0, name: "b", shift: 60 }]
}
