// Why spreading the moves gives the least answer. No event is ever shifted further than every
// answer shifts it, and each gap that's broken has an end that's still waiting to push the other.
part of moves

// Whether this stands for the gap at a position, as it's seen from the event `near`.
spec fn Neighbor.is_gap(self, timetable: Timetable, at: Int, near: Int, is_after: Bool) -> Bool {
  gap = timetable.gaps.get(at) else return false
  @slack == timetable.slack_at(at)
    and if is_after {
      gap.from == near and gap.to == @event
    } else {
      gap.to == near and gap.from == @event
    }
}

// Whether every neighbor stands for a gap, and each of the first `count` gaps has one.
spec fn are_neighbors(
  timetable: Timetable,
  neighbors: [List<Neighbor>],
  is_after: Bool,
  count: Int,
) -> Bool {
  neighbors.size == timetable.events.size
    and count <= timetable.gaps.size
    and (every event in 0..neighbors.size {
      every neighbor in neighbors[event] {
        any at in 0..count { neighbor.is_gap(timetable, at, event, is_after) }
      }
    })
    and every at in 0..count {
      event = if is_after { timetable.gaps[at].from } else { timetable.gaps[at].to }
      any neighbor in neighbors[event] { neighbor.is_gap(timetable, at, event, is_after) }
    }
}

pub spec fn Neighbors.are_of(self, timetable: Timetable) -> Bool {
  are_neighbors(timetable, @after, true, timetable.gaps.size)
    and are_neighbors(timetable, @before, false, timetable.gaps.size)
}

pub spec fn is_bounded(asked: [Move], shifts: [Shift]) -> Bool {
  asked.size != 1 or every shift in shifts { is_within(shift, asked[0].shift) }
}

// Whether the first `count` moves have been made, and nothing that they don't force.
spec fn Spread.is_sound(
  self,
  timetable: Timetable,
  asked: [Move],
  landing: Landing,
  count: Int,
) -> Bool {
  @shifts.size == timetable.events.size
    and @pushers.size == @shifts.size
    and count <= asked.size
    and (every i in 0..count {
      event = asked[i].event
      event < @shifts.size and @pushers[event] == event and @shifts[event] == asked[i].shift
    })
    and (every e, event in timetable.events { @shifts[e] == 0 or not event.is_fixed })
    and (every e, pusher in @pushers {
      pusher != e or any move in asked { move.event == e }
    })
    and (landing is :any_second or every e, event in timetable.events {
      @shifts[e] == 0
        or @shifts[e].abs() == endless
        or @pushers[e] == e
        or (event.time + @shifts[e]) % 60 == 0
    })
    and (landing is :whole_minute
      or asked.size != 1
      or every shift in @shifts { is_within(shift, asked[0].shift) })
    and (landing is :any_second or @follows_landmarks(timetable, asked))
    and every other: [Shift] {
      if is_answer(timetable, asked, landing, other) {
        every e in 0..@shifts.size {
          is_within(@shifts[e], other[e]) and (@pushers[e] != e or @shifts[e] == other[e])
        }
      }
    }
}

// Whether an answer that takes an event's landmark further has to take the event as much further.
// So no answer survives a push that goes on to take the landmark itself further.
spec fn Spread.follows_landmarks(self, timetable: Timetable, asked: [Move]) -> Bool {
  require @shifts.size == timetable.events.size

  @trails.size == @shifts.size
    and (every trail in @trails { trail.landmark < @shifts.size })
    and every other: [Shift] {
      if is_answer(timetable, asked, :whole_minute, other) {
        every e, trail in @trails {
          other[e].abs() - @shifts[e].abs()
            >= other[trail.landmark].abs() - @shifts[trail.landmark].abs()
        }
      }
    }
}

// Every answer takes the pushed event at least as far as its rounded time, and none lets the pushes
// come round to their landmark.
proof fn rounding_is_forced(
  spread: Spread,
  timetable: Timetable,
  asked: [Move],
  push: Push,
  neighbor: Neighbor,
  rounded: Int,
) {
  spec event = neighbor.event
  spec way = push.way()
  spec needed = push.left_after(neighbor.slack)

  require spread.is_sound(timetable, asked, :whole_minute, asked.size)
  require push.shift != 0, push.event < spread.shifts.size, spread.shifts[push.event] == push.shift
  require any at in 0..timetable.gaps.size {
    neighbor.is_gap(timetable, at, push.event, push.shift > 0)
  }

  require event < spread.shifts.size, spread.pushers[event] != event
  require 0 <= way * spread.shifts[event] < needed <= rounded < needed + 60
  require (timetable.events[event].time + way * rounded) % 60 == 0

  claim every other: [Shift] {
    if is_answer(timetable, asked, :whole_minute, other) {
      way * other[event] - rounded >= way * (other[push.event] - push.shift)
        and event != spread.trails[push.event].landmark
    }
  }

  // An answer can only take the pusher further by whole minutes, and rounding passes those on.
  prove every other: [Shift] {
    if is_answer(timetable, asked, :whole_minute, other) {
      excess = way * (other[push.event] - push.shift)
      excess >= 0
        and excess % 60 == 0
        and way * other[event] >= needed + excess
        and (timetable.events[event].time + other[event]) % 60 == 0
    }
  }
}

spec fn Spread.is_waiting(self, event: Int) -> Bool {
  require 0 <= event < @shifts.size

  any push in @waiting.items() { push.event == event and push.shift == @shifts[event] }
}

// Whether the gap at this position is kept, or else will be looked at again.
spec fn Spread.covers(self, timetable: Timetable, at: Int) -> Bool {
  require 0 <= at < timetable.gaps.size, @shifts.size == timetable.events.size

  gap = timetable.gaps[at]
  @shifts[gap.from] - @shifts[gap.to] <= timetable.slack_at(at)
    or (@shifts[gap.from] > 0 and @is_waiting(gap.from))
    or (@shifts[gap.to] < 0 and @is_waiting(gap.to))
}
