import ./made_up { Scale }
import ./model
import ./rejection
import ./timetable { Draft }

fn shifts_for(
  timetable: Timetable,
  asked: [(Int, Int)],
  landing: Landing = :any_second,
) -> List<Int> {
  all = asked.map(((event, shift)) => Move { event, shift: i32(shift) })
  least_shifts(timetable, Ties(timetable), all, landing).map(shift => Int(shift))
}

// Nothing is in the way of moves that are made.
fn obstacles_to(
  timetable: Timetable,
  asked: [(Int, Int)],
  landing: Landing = :any_second,
) -> List<Obstacle> {
  _ = shifts_for(timetable, asked, landing) catch refusal { return refusal.obstacles }
  []
}

test "moves are made or refused as the plain version says, and a refusal's reason is true" (
  scale: Scale,
  seed: u64,
  drawn: [(u8, i8); 4],
) {
  timetable = Timetable(made_up.any_movable_draft(scale, seed))
  for unit in [1, 30] {
    asked = made_up.moves(scale, drawn, unit)
    for count in 1..=asked.size { check_moves(timetable, asked[..count]) }
  }
}

fn check_moves(timetable: Timetable, asked: [(Int, Int)]) {
  draft = model.as_draft(timetable)
  shifts = shifts_for(timetable, asked) catch refusal {
    expect model.shifts_after(draft, asked) is none
    match refusal.obstacles {
      [:fixed(event)] => {
        expect draft.events[event].is_fixed and asked.any(move => move.0 == event and move.1 != 0)
      }
      [:conflict(moved, other)] => {
        // Those two can't both be kept even if nothing else is named or fixed.
        var alone = copy draft
        for at, edit event in alone.events { event.is_fixed = event.is_fixed and at == other }
        pair = asked.filter(move => move.0 == moved or move.0 == other)
        expect moved != other and model.shifts_after(alone, pair) is none
      }
      else => for obstacle in refusal.obstacles {
        expect obstacle is :out_of_range(event, shift)
          and not (0 <= draft.events[event].time + shift <= 168 * 3600)
      }
    }

    return
  }

  expect model.shifts_after(draft, asked) == shifts
}

// Each gap has a minute of slack.
const three_stops = """
  repeat 1h
  depart a 0:01
  depart b 0:06
  depart c 0:11
  gap a b 4m
  gap b c 4m
  """

test "two moves may use up all the slack between them, and no more" {
  timetable = rejection.accept(three_stops)
  expect shifts_for(timetable, [(0, 90), (2, -30)]) == [90, 30, -30]
  expect shifts_for(timetable, [(0, 30), (2, -90)]) == [30, -30, -90]
  expect obstacles_to(timetable, [(0, 90), (2, -31)]) == [:conflict(2, 0)]
}

test "a move of nothing holds an event still, even a fixed one" {
  timetable = rejection.accept(three_stops.replace("0:11", each("0:11", "0:11 fixed")))
  expect shifts_for(timetable, [(0, 120), (2, 0)]) == [120, 60, 0]
  expect obstacles_to(timetable, [(0, 121), (2, 0)]) == [:conflict(0, 2)]
}

test "a time may reach 0:00 or 168:00, but not pass it" {
  timetable = rejection.accept(three_stops)
  expect shifts_for(timetable, [(2, -180)]) == [-60, -120, -180]
  expect obstacles_to(timetable, [(2, -181)]) == [:out_of_range(0, -61)]
  expect shifts_for(timetable, [(1, 604_200)]) == [0, 604_200, 604_140]
  expect obstacles_to(timetable, [(1, 604_201)]) == [:out_of_range(2, 604_141)]
}

test "on whole minutes, times and refusals are those of the plain version" (
  scale: Scale,
  seed: u64,
  has_odd_seconds: Bool,
  drawn: [(u8, i8); 3],
) {
  draft = made_up.any_movable_draft(scale, seed)
  timetable = Timetable(if has_odd_seconds { made_up.with_odd_seconds(draft) } else { draft })
  for unit in [1, 30] {
    asked = made_up.moves(scale, drawn, unit)
    for count in 1..=asked.size { check_whole_minutes(timetable, asked[..count]) }
  }
}

fn check_whole_minutes(timetable: Timetable, asked: [(Int, Int)]) {
  draft = model.as_draft(timetable)
  if asked.any(move => move.1 != 0 and draft.events[move.0].is_fixed) {
    expect obstacles_to(timetable, asked, :whole_minute) is [:fixed(_)]
    return
  }

  expected = model.whole_minute_shifts(draft, asked) else {
    // The pushes reach a named or fixed time, perhaps by way of a loop that never settles.
    _ = shifts_for(timetable, asked, :whole_minute) catch refusal {
      expect match refusal.obstacles {
        [] => false
        [:conflict(_, _)] | [:conflict_with_itself(_)] => true
        else => refusal.obstacles.all(obstacle => {
          obstacle is :pushed_without_end(event)
            and model.is_pushed_without_end(draft, asked, event)
        })
      }

      return
    }

    panic("the moves should have been refused")
  }

  var outside = List<Obstacle>()
  for event, shift in expected {
    if 0 <= draft.events[event].time + shift <= 168 * 3600 { continue }
    outside.push(
      if shift.abs() == model.for_ever {
        :pushed_without_end(event)
      } else {
        :out_of_range(event, shift)
      }
    )
  }

  shifts = shifts_for(timetable, asked, :whole_minute) catch refusal {
    expect refusal.obstacles == outside and not outside.is_empty()
    return
  }

  expect shifts == expected and outside.is_empty()
}

test "on whole minutes, the reason for a refusal is true of the timetable" (
  seed: u64,
  drawn: [(u8, i8); 3],
) {
  for scale in [Scale.small, :sparse, :busy] {
    movable = made_up.with_odd_seconds(made_up.any_movable_draft(scale, seed))
    for draft in [made_up.any_tight_draft(scale, seed), movable] {
      timetable = Timetable(draft)
      for first in 0..scale.events {
        asked = made_up.moves(scale, [(u8(first), drawn[0].1), drawn[1], drawn[2]])
        for count in 1..=asked.size {
          _ = shifts_for(timetable, asked[..count], :whole_minute) catch refusal {
            check_reason(model.as_draft(timetable), asked[..count], refusal)
          }
        }
      }
    }
  }
}

fn check_reason(draft: Draft, asked: [(Int, Int)], refusal: Refusal) {
  is_held = model.held_events(draft, asked)
  var times = draft.events.map(event => Int(event.time))
  for (event, shift) in asked { times[event] += shift }
  match refusal.obstacles {
    [:fixed(event)] => {
      expect draft.events[event].is_fixed and times[event] != draft.events[event].time
    }
    [:conflict(moved, other)] => {
      expect moved != other and is_held[other] and times[moved] != draft.events[moved].time
      is_later = times[moved] > draft.events[moved].time
      (first, last) = if is_later { (moved, other) } else { (other, moved) }
      expect model.is_too_tight(draft, (first, times[first]), (last, times[last]), is_held)
    }
    [:conflict_with_itself(moved)] => {
      expect times[moved] != draft.events[moved].time
      expect model.is_too_tight(draft, (moved, times[moved]), (moved, times[moved]), is_held)
    }
    else => {
      var without_end = List<Int>()
      for obstacle in refusal.obstacles {
        if obstacle is :pushed_without_end(event) {
          expect model.is_pushed_without_end(draft, asked, event)
          without_end.push(event)
        } else {
          expect obstacle is :out_of_range(event, shift)
            and not (0 <= draft.events[event].time + shift <= 168 * 3600)
        }
      }

      // A loop is tried at a time so late that each of its events has to be rounded.
      on_loops = without_end.filter(event => {
        model.is_too_tight(draft, (event, 200 * 3600), (event, 200 * 3600), is_held)
      })

      expect on_loops.is_empty() == without_end.is_empty()
      if model.whole_minute_shifts(draft, asked) is none { expect on_loops == without_end }
    }
  }
}

test "an event pushes others from its rounded time, which a fixed or named time may not allow" {
  free = three_stops.replace("4m", "4m50s")
  expect shifts_for(rejection.accept(free), [(0, 11)], :whole_minute) == [11, 60, 60]
  expect shifts_for(rejection.accept(free), [(2, -11)], :whole_minute) == [-60, -60, -11]
  expect shifts_for(rejection.accept(free), [(0, 11), (2, 50)], :whole_minute) == [11, 60, 50]
  expect obstacles_to(rejection.accept(free), [(0, 11), (2, 49)], :whole_minute)
    == [:conflict(0, 2)]

  fixed = rejection.accept(free.replace("0:11", "0:11 fixed"))
  expect shifts_for(fixed, [(0, 11)]) == [11, 1, 0]
  expect obstacles_to(fixed, [(0, 11)], :whole_minute) == [:conflict(0, 2)]
}

test "rounding may take an event further than the longest move" {
  timetable = rejection.accept("repeat 1h\ndepart a 0:00\ndepart b 0:00:30\ngap a b 30s")
  expect shifts_for(timetable, [(0, 604_770)], :whole_minute) == [604_770, 604_770]
  expect obstacles_to(timetable, [(0, 604_800)], :whole_minute) == [:out_of_range(1, 604_830)]
}

// The loop of b and c has no slack, and they can't both be on whole minutes.
const tight_loop = """
  repeat 10m
  depart a 9:00
  depart b 9:01
  arrive c 9:05:30
  depart d 23:00
  gap a b 1m
  gap b c 4m30s
  gap c b 5m30s +1
  gap c d 1m
  """

test "a loop that can't be on whole minutes is refused, but only if it's pushed" {
  timetable = rejection.accept(tight_loop)
  expect obstacles_to(timetable, [(0, 1)], :whole_minute)
    == [:pushed_without_end(1), :pushed_without_end(2), :pushed_without_end(3)]
  expect shifts_for(timetable, [(0, -1)], :whole_minute) == [-1, 0, 0, 0]
  expect obstacles_to(timetable, [(0, 1), (3, 0)], :whole_minute)
    == [:pushed_without_end(1), :pushed_without_end(2)]
  expect obstacles_to(timetable, [(1, 60)], :whole_minute) == [:conflict_with_itself(1)]
  expect shifts_for(timetable, [(1, 30)], :whole_minute) == [0, 30, 30, 0]
}
