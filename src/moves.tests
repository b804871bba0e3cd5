import ./made_up { Scale }
import ./model
import ./rejection
import ./timetable { Draft }

fn shifts_for(
  timetable: Timetable,
  asked: [(Int, Int)],
  landing: Landing = :any_second,
) -> List<Int> {
  all = asked.map(((event, shift)) => Move { event, shift: i32(shift) })
  least_shifts(timetable, Neighbors(timetable), all, landing).map(shift => Int(shift))
}

// Nothing is in the way of moves that are made.
fn obstacles_to(
  timetable: Timetable,
  asked: [(Int, Int)],
  landing: Landing = :any_second,
) -> List<Obstacle> {
  _ = shifts_for(timetable, asked, landing) catch refusal { return refusal.obstacles }
  []
}

// Some moves, for the plain calculations to judge.
data Request { draft: Draft, asked: List<(Int, Int)>, landing: Landing }

fn check_answer(timetable: Timetable, asked: [(Int, Int)], landing: Landing) {
  request = Request { draft: model.as_draft(timetable), asked, landing }
  shifts = shifts_for(timetable, asked, landing) catch refusal {
    request.check_refusal(refusal.obstacles)
    return
  }

  expect request.plain_shifts() == shifts and request.overruns(shifts).is_empty()
}

// Checks that the moves have to be refused, and that the reason is true.
fn Request.check_refusal(self, obstacles: [Obstacle]) {
  expected = @plain_shifts()
  without_end = obstacles.filter_map(obstacle => {
    if obstacle is :pushed_without_end(event) { Int(event) } else { none }
  })

  expect not obstacles.is_empty()
  expect (obstacles is [:fixed(_)]) == @asked.any(move => @moves_fixed(move.0))
  if expected is some(shifts) {
    expect @landing is :whole_minute and obstacles == @overruns(shifts)
  }

  if not without_end.is_empty() { @check_loop(without_end, is_stopped: expected is none) }
  for obstacle in obstacles {
    expect match obstacle {
      :fixed(event) => obstacles.size == 1 and @moves_fixed(event)
      :conflict(moved, other) => obstacles.size == 1 and moved != other and @conflicts(moved, other)
      :conflict_with_itself(moved) =>
        obstacles.size == 1 and @landing is :whole_minute and @conflicts(moved, moved)
      :out_of_range(event, shift) =>
        not @is_in_range(event, shift) and (@landing is :any_second or expected is not none)
      :pushed_without_end(_) => @landing is :whole_minute
    }
  }
}

// Checks that these events are pushed without end, and that some are on a loop that's too tight.
// They all have to be if a named or fixed time stops the pushes.
fn Request.check_loop(self, events: [Int], is_stopped: Bool) {
  without_end = model.pushed_without_end(@draft, @asked)
  expect events.all(event => without_end.has(event))
  if not @can_try_every_chain() { return }

  // A loop is tried at a time so late that each of its events has to be rounded.
  is_held = model.held_events(@draft, @asked)
  on_loops = events.filter(event => {
    model.is_too_tight(@draft, (event, 200 * 3600), (event, 200 * 3600), is_held)
  })

  expect not on_loops.is_empty()
  if is_stopped { expect on_loops == events }
}

fn Request.conflicts(self, moved: Int, other: Int) -> Bool {
  is_held = model.held_events(@draft, @asked)
  if @shift_of(moved) == 0 or not is_held[other] { return false }
  if @landing is :any_second {
    // Those two can't both be kept even if nothing else is named or fixed.
    var alone = copy @draft
    for at, edit event in alone.events { event.is_fixed = event.is_fixed and at == other }
    pair = @asked.filter(move => move.0 == moved or move.0 == other)
    return model.shifts_after(alone, pair) is none
  }

  if not @can_try_every_chain() { return @plain_shifts() is none }
  ends = [moved, other].map(event => (event, @draft.events[event].time + @shift_of(event)))
  (first, last) = if @shift_of(moved) > 0 { (ends[0], ends[1]) } else { (ends[1], ends[0]) }
  model.is_too_tight(@draft, first, last, is_held)
}

// A large timetable has far too many chains.
fn Request.can_try_every_chain(self) -> Bool { @draft.events.size < Scale.large.events }

// On whole minutes, these may be out of range.
fn Request.plain_shifts(self) -> List<Int>? {
  if @landing is :any_second { return model.shifts_after(@draft, @asked) }
  if @asked.any(move => @moves_fixed(move.0)) { return none }
  model.whole_minute_shifts(@draft, @asked)
}

fn Request.overruns(self, shifts: [Int]) -> List<Obstacle> {
  var found = List<Obstacle>()
  for event, shift in shifts {
    if shift.abs() == model.for_ever {
      found.push(:pushed_without_end(event))
    } else if not @is_in_range(event, shift) {
      found.push(:out_of_range(event, shift))
    }
  }

  found
}

fn Request.shift_of(self, event: Int) -> Int {
  @asked.sum(move => if move.0 == event { move.1 } else { 0 })
}

fn Request.moves_fixed(self, event: Int) -> Bool {
  @draft.events[event].is_fixed and @shift_of(event) != 0
}

fn Request.is_in_range(self, event: Int, shift: Int) -> Bool {
  0 <= @draft.events[event].time + shift <= 168 * 3600
}

test "moves are made or refused as the plain version says, and a refusal's reason is true" (
  scale: Scale,
  seed: u64,
  drawn: [(u8, i8); 4],
) {
  timetable = Timetable(made_up.any_movable_draft(scale, seed))
  for unit in [1, 30] {
    asked = made_up.moves(scale, drawn, unit)
    for count in 1..=asked.size { check_answer(timetable, asked[..count], :any_second) }
  }
}

test "on whole minutes, times and refusals are those of the plain version" (
  scale: Scale,
  seed: u64,
  has_odd_seconds: Bool,
  drawn: [(u8, i8); 3],
) {
  draft = made_up.any_movable_draft(scale, seed)
  timetable = Timetable(if has_odd_seconds { made_up.with_odd_seconds(draft) } else { draft })
  for unit in [1, 30] {
    asked = made_up.moves(scale, drawn, unit)
    for count in 1..=asked.size { check_answer(timetable, asked[..count], :whole_minute) }
  }
}

test "on whole minutes, the reason for a refusal is true of the timetable" (
  seed: u64,
  drawn: [(u8, i8); 3],
) {
  for scale in [Scale.small, :sparse, :busy] {
    movable = made_up.with_odd_seconds(made_up.any_movable_draft(scale, seed))
    for draft in [made_up.any_tight_draft(scale, seed), movable] {
      timetable = Timetable(draft)
      for first in 0..scale.events {
        asked = made_up.moves(scale, [(u8(first), drawn[0].1), drawn[1], drawn[2]])
        for count in 1..=asked.size { check_answer(timetable, asked[..count], :whole_minute) }
      }
    }
  }
}

// Each gap has a minute of slack.
const three_stops = """
  repeat 1h
  depart a 0:01
  depart b 0:06
  depart c 0:11
  gap a b 4m
  gap b c 4m
  """

test "two moves may use up all the slack between them, and no more" {
  timetable = rejection.accept(three_stops)
  expect shifts_for(timetable, [(0, 90), (2, -30)]) == [90, 30, -30]
  expect shifts_for(timetable, [(0, 30), (2, -90)]) == [30, -30, -90]
  expect obstacles_to(timetable, [(0, 90), (2, -31)]) == [:conflict(2, 0)]
}

test "a move of nothing holds an event still, even a fixed one" {
  timetable = rejection.accept(three_stops.replace("0:11", each("0:11", "0:11 fixed")))
  expect shifts_for(timetable, [(0, 120), (2, 0)]) == [120, 60, 0]
  expect obstacles_to(timetable, [(0, 121), (2, 0)]) == [:conflict(0, 2)]
}

test "a time may reach 0:00 or 168:00, but not pass it" {
  timetable = rejection.accept(three_stops)
  expect shifts_for(timetable, [(2, -180)]) == [-60, -120, -180]
  expect obstacles_to(timetable, [(2, -181)]) == [:out_of_range(0, -61)]
  expect shifts_for(timetable, [(1, 604_200)]) == [0, 604_200, 604_140]
  expect obstacles_to(timetable, [(1, 604_201)]) == [:out_of_range(2, 604_141)]
}

test "an event pushes others from its rounded time, which a fixed or named time may not allow" {
  free = three_stops.replace("4m", "4m50s")
  expect shifts_for(rejection.accept(free), [(0, 11)], :whole_minute) == [11, 60, 60]
  expect shifts_for(rejection.accept(free), [(2, -11)], :whole_minute) == [-60, -60, -11]
  expect shifts_for(rejection.accept(free), [(0, 11), (2, 50)], :whole_minute) == [11, 60, 50]
  expect obstacles_to(rejection.accept(free), [(0, 11), (2, 49)], :whole_minute)
    == [:conflict(0, 2)]

  fixed = rejection.accept(free.replace("0:11", "0:11 fixed"))
  expect shifts_for(fixed, [(0, 11)]) == [11, 1, 0]
  expect obstacles_to(fixed, [(0, 11)], :whole_minute) == [:conflict(0, 2)]
}

test "rounding may take an event further than the longest move" {
  timetable = rejection.accept("repeat 1h\ndepart a 0:00\ndepart b 0:00:30\ngap a b 30s")
  expect shifts_for(timetable, [(0, 604_770)], :whole_minute) == [604_770, 604_770]
  expect obstacles_to(timetable, [(0, 604_800)], :whole_minute) == [:out_of_range(1, 604_830)]
}

// The loop of b and c has no slack, and they can't both be on whole minutes.
const tight_loop = """
  repeat 10m
  depart a 9:00
  depart b 9:01
  arrive c 9:05:30
  depart d 23:00
  gap a b 1m
  gap b c 4m30s
  gap c b 5m30s +1
  gap c d 1m
  """

test "a loop that can't be on whole minutes is refused, but only if it's pushed" {
  timetable = rejection.accept(tight_loop)
  expect obstacles_to(timetable, [(0, 1)], :whole_minute)
    == [:pushed_without_end(1), :pushed_without_end(2), :pushed_without_end(3)]
  expect shifts_for(timetable, [(0, -1)], :whole_minute) == [-1, 0, 0, 0]
  expect obstacles_to(timetable, [(0, 1), (3, 0)], :whole_minute)
    == [:pushed_without_end(1), :pushed_without_end(2)]
  expect obstacles_to(timetable, [(1, 60)], :whole_minute) == [:conflict_with_itself(1)]
  expect shifts_for(timetable, [(1, 30)], :whole_minute) == [0, 30, 30, 0]
}
