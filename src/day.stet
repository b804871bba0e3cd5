// The plain event-by-event calculation, which the claims about lateness are stated in. It works in
// clock times, straight from the timetable's gaps, and none of it is built into the program.
import ./timetable { Timetable }

// An event that's held up in the first repeat.
pub spec data Hold { event: Int, late: Int }

// A timetable as it runs after some holds, perhaps with one gap's minimum shortened.
pub spec data Day {
  timetable: Timetable,
  holds: List<Hold>,
  shortened_gap: Int = 0,
  shortened_by: Int = 0,
}

// When an event happens.
pub spec fn Day.actual(self, event: Int, repeat: Int) -> Int {
  require @has(event, repeat)

  @ready(event, repeat, @timetable.gaps.size)
}

// The earliest that an event can happen, given its holds and the first `count` gaps.
spec fn Day.ready(self, event: Int, repeat: Int, count: Int) -> Int {
  require @has(event, repeat), 0 <= count <= @timetable.gaps.size
  decreases (repeat, event, count)

  if count == 0 { return @scheduled(event, repeat) + @held(event, repeat) }
  gap = @timetable.gaps[count - 1]
  otherwise = @ready(event, repeat, count - 1)
  if gap.to != event or gap.repeats > repeat { return otherwise }
  before = @ready(gap.from, repeat - gap.repeats, @timetable.gaps.size)
  max(otherwise, before + gap.minimum - @shortening(count - 1))
}

pub spec fn Day.has(self, event: Int, repeat: Int) -> Bool {
  0 <= event < @timetable.events.size and repeat >= 0
}

pub spec fn Day.scheduled(self, event: Int, repeat: Int) -> Int {
  require @has(event, repeat)

  @timetable.events[event].time + repeat * @timetable.period
}

pub spec fn Day.held(self, event: Int, repeat: Int) -> Int {
  if repeat == 0 { longest_hold(@holds, event) } else { 0 }
}

spec fn longest_hold(holds: [Hold], event: Int) -> Int {
  claim result >= 0 and every hold in holds {
    if hold.event == event { hold.late <= result }
  }

  claim result == 0 or any hold in holds { hold.event == event and hold.late == result }

  last = holds.last() else return 0
  max(longest_hold(holds[..holds.size - 1], event), if last.event == event { last.late } else { 0 })
}

pub spec fn Day.shortening(self, gap: Int) -> Int {
  if gap == @shortened_gap { @shortened_by } else { 0 }
}

pub spec fn Day.late(self, event: Int, repeat: Int) -> Int {
  opaque

  // Nothing happens before its scheduled time.
  claim result >= 0 by {
    if @has(event, repeat) { ready_is_latest(self, event, repeat, @timetable.gaps.size) }
  }

  claim result == 0 or @has(event, repeat)

  if @has(event, repeat) { @actual(event, repeat) - @scheduled(event, repeat) } else { 0 }
}

// The lateness of all departures, added up as far as this repeat.
pub spec fn Day.total(self, last_repeat: Int) -> Int { @total_before(0, last_repeat + 1) }

pub spec fn Day.total_before(self, event: Int, repeat: Int) -> Int {
  opaque

  decreases (max(repeat, 0), max(event, 0))

  if event > 0 {
    return @total_before(event - 1, repeat) + @departs_late(event - 1, repeat)
  }

  if repeat > 0 { @total_before(@timetable.events.size, repeat - 1) } else { 0 }
}

pub spec fn Day.departs_late(self, event: Int, repeat: Int) -> Int {
  if @timetable.events.get(event)?.kind == :departure { @late(event, repeat) } else { 0 }
}

// The rest restates that calculation in lateness and slack, which is what the products work in.

// The lateness that the gap at this position brings to its second event, in that event's repeat.
pub spec fn Day.brought(self, at: Int, repeat: Int) -> Int {
  require 0 <= at < @timetable.gaps.size

  gap = @timetable.gaps[at]
  @late(gap.from, repeat - gap.repeats) - @timetable.slack_at(at) - @shortening(at)
}

pub spec fn Day.waits_on(self, event: Int, repeat: Int, at: Int) -> Bool {
  0 <= at < @timetable.gaps.size
    and @timetable.gaps[at].to == event
    and @timetable.gaps[at].repeats <= repeat
}

// The position of a gap that brings an event all of its lateness, or -1.
pub spec fn Day.cause(self, event: Int, repeat: Int) -> Int {
  opaque

  claim result == -1 or @waits_on(event, repeat, result)

  range_list(0, @timetable.gaps.size).find_where(at => @explains(event, repeat, at)) else -1
}

spec fn Day.explains(self, event: Int, repeat: Int, at: Int) -> Bool {
  @waits_on(event, repeat, at) and @brought(at, repeat) == @late(event, repeat)
}

spec fn Day.allowed(self, at: Int, repeat: Int) -> Int {
  require 0 <= at < @timetable.gaps.size, @timetable.gaps[at].repeats <= repeat

  gap = @timetable.gaps[at]
  @actual(gap.from, repeat - gap.repeats) + gap.minimum - @shortening(at)
}

proof fn ready_is_latest(day: Day, event: Int, repeat: Int, count: Int) {
  require day.has(event, repeat), 0 <= count <= day.timetable.gaps.size

  spec ready = day.ready(event, repeat, count)
  spec released = day.scheduled(event, repeat) + day.held(event, repeat)
  claim ready >= released
  claim every at in 0..count {
    if day.waits_on(event, repeat, at) { ready >= day.allowed(at, repeat) }
  }

  claim ready == released or any at in 0..count {
    day.waits_on(event, repeat, at) and ready == day.allowed(at, repeat)
  }

  if count > 0 { ready_is_latest(day, event, repeat, count - 1) }
}

pub proof fn keeps_hold(day: Day, event: Int, repeat: Int) {
  require day.has(event, repeat)
  claim day.late(event, repeat) >= day.held(event, repeat)

  ready_is_latest(day, event, repeat, day.timetable.gaps.size)
}

pub proof fn keeps_gap(day: Day, event: Int, repeat: Int, at: Int) {
  require day.waits_on(event, repeat, at)
  claim day.late(event, repeat) >= day.brought(at, repeat)

  ready_is_latest(day, event, repeat, day.timetable.gaps.size)
}

// Nothing is later than a hold or a gap makes it.
pub proof fn has_cause(day: Day, event: Int, repeat: Int) {
  require day.has(event, repeat)

  spec cause = day.cause(event, repeat)
  claim day.late(event, repeat)
    == if cause < 0 { day.held(event, repeat) } else { day.brought(cause, repeat) }

  count = day.timetable.gaps.size
  ready_is_latest(day, event, repeat, count)
}

pub proof fn slack_makes_nothing_later(day: Day, eased: Day, event: Int, repeat: Int) {
  require eased.timetable == day.timetable, eased.holds == day.holds
  require day.shortened_by == 0, eased.shortened_by >= 0
  decreases (max(repeat, 0), max(event, 0))
  claim eased.late(event, repeat) <= day.late(event, repeat)

  if not day.has(event, repeat) { return }
  has_cause(eased, event, repeat)
  keeps_hold(day, event, repeat)
  cause = eased.cause(event, repeat)
  if cause < 0 { return }
  gap = day.timetable.gaps[cause]
  keeps_gap(day, event, repeat, cause)
  slack_makes_nothing_later(day, eased, gap.from, repeat - gap.repeats)
}

// One event's part of the total, in the first `repeats` repeats.
pub spec fn Day.share(self, event: Int, repeats: Int) -> Int {
  opaque

  if repeats <= 0 {
    0
  } else {
    @share(event, repeats - 1) + @departs_late(event, repeats - 1)
  }
}

// The shares of the first `count` events.
pub spec fn Day.shares(self, count: Int, repeats: Int) -> Int {
  opaque

  if count <= 0 { 0 } else { @shares(count - 1, repeats) + @share(count - 1, repeats) }
}

// The total can be added up an event at a time, as well as a repeat at a time.
pub proof fn shares_add_up(day: Day, event: Int, repeat: Int) {
  require event >= 0, repeat >= 0
  decreases (repeat, event)
  claim day.total_before(event, repeat)
    == day.shares(day.timetable.events.size, repeat)
      + day.shares(event, repeat + 1)
      - day.shares(event, repeat)

  if event > 0 {
    shares_add_up(day, event - 1, repeat)
  } else if repeat > 0 {
    shares_add_up(day, day.timetable.events.size, repeat - 1)
  }
}
