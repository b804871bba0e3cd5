import ./model { Scale }
import ./rejection

fn shifts_for(timetable: Timetable, asked: [(Int, Int)]) -> List<Int> {
  all = asked.map(((event, shift)) => Move { event, shift: i32(shift) })
  least_shifts(timetable, Ties(timetable), all).map(shift => Int(shift))
}

test "moves are made or refused as the plain version says, and a refusal's reason is true" (
  scale: Scale,
  seed: u64,
  drawn: [(u8, i8); 4],
) {
  timetable = Timetable(model.any_movable_draft(scale, seed))
  for unit in [1, 30] {
    var asked = List<(Int, Int)>()
    for (number, size) in drawn {
      event = Int(number) % scale.events
      if asked.any(move => move.0 == event) { continue }
      asked.push((event, Int(size) / unit * unit))
      check_moves(timetable, asked)
    }
  }
}

fn check_moves(timetable: Timetable, asked: [(Int, Int)]) {
  draft = model.as_draft(timetable)
  shifts = shifts_for(timetable, asked) catch refusal {
    expect model.shifts_after(draft, asked) is none
    match refusal {
      :fixed(event) => {
        expect draft.events[event].is_fixed and asked.any(move => move.0 == event and move.1 != 0)
      }
      :conflict(moved, other) => {
        // Those two can't both be kept even if nothing else is named or fixed.
        var alone = copy draft
        for at, edit event in alone.events { event.is_fixed = event.is_fixed and at == other }
        pair = asked.filter(move => move.0 == moved or move.0 == other)
        expect moved != other and model.shifts_after(alone, pair) is none
      }
      :out_of_range(needed) => for move in needed {
        expect not (0 <= draft.events[move.event].time + move.shift <= 168 * 3600)
      }
    }

    return
  }

  expect model.shifts_after(draft, asked) == shifts
}

// Each gap has a minute of slack.
const three_stops = """
  repeat 1h
  depart a 0:01
  depart b 0:06
  depart c 0:11
  gap a b 4m
  gap b c 4m
  """

test "two moves may use up all the slack between them, and no more" {
  timetable = rejection.accept(three_stops)
  expect shifts_for(timetable, [(0, 90), (2, -30)]) == [90, 30, -30]
  expect shifts_for(timetable, [(0, 30), (2, -90)]) == [30, -30, -90]
  expect shifts_for(timetable, [(0, 90), (2, -31)]) fails :conflict(2, 0)
}

test "a move of nothing holds an event still, even a fixed one" {
  timetable = rejection.accept(three_stops.replace("0:11", each("0:11", "0:11 fixed")))
  expect shifts_for(timetable, [(0, 120), (2, 0)]) == [120, 60, 0]
  expect shifts_for(timetable, [(0, 121), (2, 0)]) fails :conflict(0, 2)
}

test "a time may reach 0:00 or 168:00, but not pass it" {
  timetable = rejection.accept(three_stops)
  expect shifts_for(timetable, [(2, -180)]) == [-60, -120, -180]
  expect shifts_for(timetable, [(2, -181)]) fails :out_of_range([Move { event: 0, shift: -61 }])
  expect shifts_for(timetable, [(1, 604_200)]) == [0, 604_200, 604_140]
  expect shifts_for(timetable, [(1, 604_201)]) fails :out_of_range([Move { event: 2, .. }])
}
