// Why the products give the event-by-event calculation's answer. The front never has more lateness
// for an event than that does, and it has all of it once the event's cause has been visited.
part of forecast

spec fn greatest(entries: [Incoming], event: Int) -> Int {
  claim result >= 0

  last = entries.last() else return 0
  max(greatest(entries[..entries.size - 1], event), if last.event == event { last.late } else { 0 })
}

proof fn is_greatest(entries: [Incoming], event: Int) {
  spec found = greatest(entries, event)
  claim every entry in entries {
    if entry.event == event { entry.late <= found }
  }

  claim found == 0 or any entry in entries { entry.event == event and entry.late == found }
}

spec fn are_the_holds(plain: Day, held: [Incoming]) -> Bool {
  (every entry in held { 0 < entry.late <= plain.held(entry.event, 0) })
    and every hold in plain.holds {
      hold.late <= 0 or any entry in held { entry.event == hold.event and entry.late == hold.late }
    }
}

// What the front has for an event, while its row is that of the repeat `now`.
spec fn Front.lateness(self, now: Int, event: Int, repeat: Int) -> Int {
  opaque

  in_row = if repeat == now { @row.get(event) else 0 } else { 0 }
  max(in_row, if @entering.get(repeat) is some(entries) { greatest(entries, event) } else { 0 })
}

spec fn Front.carries(self, now: Int, event: Int, repeat: Int, late: Int) -> Bool {
  late <= 0 or if repeat > @last_repeat { @goes_on } else { @lateness(now, event, repeat) >= late }
}

spec fn is_agenda_of(row: [i32], agenda: Agenda) -> Bool {
  (every e in 0..row.size { row[e] >= 0 and agenda.has(e) == (row[e] > 0) })
    and every e: Size { e < row.size or not agenda.has(e) }
}

spec fn Front.is_tidy(self) -> Bool {
  is_agenda_of(@row, @agenda) and every repeat: Int {
    if @entering.get(repeat) is some(entries) {
      every entry in entries { entry.late > 0 }
    }
  }
}

spec fn Front.is_within(self, plain: Day, now: Int) -> Bool {
  @row.size == plain.timetable.events.size
    and not (@goes_on and is_on_time_after(plain, @last_repeat))
    and every r in now..=@last_repeat {
      every e in 0..@row.size { @lateness(now, e, r) <= plain.late(e, r) }
    }
}

// Nothing has been lost, and only what comes after the event `from` has been raised.
spec fn Front.has_grown_from(self, earlier: Front, now: Int, from: Int) -> Bool {
  @last_repeat == earlier.last_repeat
    and @row.size == earlier.row.size
    and @entering.has(now) == earlier.entering.has(now)
    and (@goes_on or not earlier.goes_on)
    and (every e in 0..@row.size { e > from or @row[e] == earlier.row[e] })
    and every r in now..=@last_repeat {
      every e in 0..@row.size { @lateness(now, e, r) >= earlier.lateness(now, e, r) }
    }
}

// Whether what holds an event up comes before the event `next` of the repeat `now`.
spec fn is_decided(plain: Day, event: Int, repeat: Int, now: Int, next: Int) -> Bool {
  gap = plain.timetable.gaps.get(plain.cause(event, repeat)) else return true
  is_before(repeat - gap.repeats, gap.from, now, next)
}

spec fn Front.has_reached(self, plain: Day, now: Int, next: Int) -> Bool {
  opaque

  now >= 0 and plain.shortened_by == 0 and @is_within(plain, now) and every r: Int {
    every e in 0..@row.size {
      if not is_before(r, e, now, next) and is_decided(plain, e, r, now, next) {
        @carries(now, e, r, plain.late(e, r))
      }
    }
  }
}

proof fn starts_right(plain: Day, front: Front, held: [Incoming]) {
  require plain.shortened_by == 0, are_the_holds(plain, held), not front.goes_on
  require front.row.size == plain.timetable.events.size, every late in front.row { late == 0 }
  require front.entering.get(0) is some(entries) and entries == held
  require every r: Int { r == 0 or not front.entering.has(r) }
  claim front.has_reached(plain, 0, 0)

  prove every r in 0..=front.last_repeat {
    every e in 0..front.row.size {
      front.lateness(0, e, r) == plain.held(e, r) and plain.held(e, r) <= plain.late(e, r)
    }
  } by {
    is_greatest(held, e)
    day.keeps_hold(plain, e, r)
  }

  prove every r: Int {
    every e in 0..front.row.size {
      if r >= 0 and is_decided(plain, e, r, 0, 0) { plain.late(e, r) == plain.held(e, r) }
    }
  } by {
    day.has_cause(plain, e, r)
  }
}

proof fn keeps_lateness(plain: Day, before: Front, after: Front, now: Int, next: Int) {
  require before.has_reached(plain, now, next), after.row.size == before.row.size
  require after.last_repeat == before.last_repeat, after.goes_on == before.goes_on
  require every r in now..=after.last_repeat {
    every e in 0..after.row.size { after.lateness(now, e, r) == before.lateness(now, e, r) }
  }

  claim after.has_reached(plain, now, next)
}

// The events that the agenda passes over are on time, and so hold nothing up.
proof fn skips_to(plain: Day, front: Front, delays: [Delay], now: Int, next: Int, event: Int) {
  require front.has_reached(plain, now, next), are_all_delays(plain, delays, now, next)
  require now <= front.last_repeat,
    not front.entering.has(now),
    every late in front.row { late >= 0 }
  require 0 <= next <= event <= front.row.size, every e in next..event { front.row[e] == 0 }
  decreases event - next
  claim front.has_reached(plain, now, event), front.is_within(plain, now)
  claim are_all_delays(plain, delays, now, event)
  claim event == front.row.size or front.row[event] == plain.late(event, now)

  if next == front.row.size { return }
  if next == event { return }

  // An event that's on time is no late event's cause.
  prove every r: Int {
    every e in 0..front.row.size {
      if plain.late(e, r) > 0 and is_decided(plain, e, r, now, next + 1) {
        is_decided(plain, e, r, now, next)
      }
    }
  } by {
    // A late event's cause is at least as late.
    day.has_cause(plain, e, r)
  }

  skips_to(plain, front, delays, now, next + 1, event)
}

// `taken` is the front once the event has left its row, and `after` once it has been passed on.
proof fn visits(
  plain: Day,
  steps: Steps,
  before: Front,
  taken: Front,
  after: Front,
  now: Int,
  event: Int,
) {
  spec late = plain.late(event, now)

  require steps.is_table_of(plain.timetable), before.has_reached(plain, now, event)
  require 0 <= event < before.row.size, late <= max_late
  require taken.row == before.row.with_item_at(event, 0), identical(taken.entering, before.entering)
  require taken.goes_on == before.goes_on, taken.last_repeat == before.last_repeat
  require after.is_within(plain, now), after.has_grown_from(taken, now, event)
  require every step in steps.row(event) {
    after.carries(now, step.to, now + step.repeats, late + step.weight)
  }

  claim after.has_reached(plain, now, event + 1)

  // Whatever this event is the cause of has a step in its row, and gets all of its lateness by
  // that.
  prove every r: Int {
    every e in 0..after.row.size {
      if is_decided(plain, e, r, now, event + 1) and not is_decided(plain, e, r, now, event) {
        after.carries(now, e, r, plain.late(e, r))
      }
    }
  } by {
    // Its lateness is its cause's, less the slack of the gap between them.
    day.has_cause(plain, e, r)

    // That gap leaves this event, so it's one of the row's steps.
    prove any step in steps.row(event) { step.gap == plain.cause(e, r) }
  }
}

proof fn ends_repeat(plain: Day, front: Front, delays: [Delay], now: Int, next: Int) {
  require front.has_reached(plain, now, next), are_all_delays(plain, delays, now, next)
  require now <= front.last_repeat, not front.entering.has(now)
  require 0 <= next <= front.row.size, every late in front.row { late == 0 }
  claim front.has_reached(plain, now + 1, 0), are_all_delays(plain, delays, now + 1, 0)

  skips_to(plain, front, delays, now, next, front.row.size)
}

proof fn ends_right(plain: Day, front: Front) {
  require front.has_reached(plain, front.last_repeat + 1, 0)
  claim front.goes_on != is_on_time_after(plain, front.last_repeat)

  if front.goes_on { return }
  prove every r: Int {
    every e in 0..front.row.size {
      if r > front.last_repeat { plain.late(e, r) == 0 }
    }
  } by {
    stays_on_time(plain, front, e, r)
  }
}

proof fn stays_on_time(plain: Day, front: Front, event: Int, repeat: Int) {
  require front.has_reached(plain, front.last_repeat + 1, 0), not front.goes_on
  require plain.has(event, repeat), front.last_repeat < repeat <= Int.max_value()
  decreases (repeat, event)
  claim plain.late(event, repeat) == 0

  if not is_decided(plain, event, repeat, front.last_repeat + 1, 0) {
    gap = plain.timetable.gaps[plain.cause(event, repeat)]
    stays_on_time(plain, front, gap.from, repeat - gap.repeats)
  }
}

spec fn differ_only_in_causes(before: [Delay], after: [Delay]) -> Bool {
  after.size == before.size and every at in 0..after.size {
    after[at] == Delay { ..before[at], held_by: after[at].held_by }
  }
}
