// Why a replay saves what changing the timetable would. `whole` is the ring as it would be if it
// had room for every delay. It never has more lateness than the changed timetable gives, and it has
// all of it once the links to a delay have been followed.
part of advice

// The gap that each lane shortens, and by how much.
spec data Changes { gaps: [i32; lanes], extra: LateLanes }

spec fn changed_day(forecast: Forecast, changes: Changes, lane: Int) -> Day {
  require 0 <= lane < lanes

  Day { ..forecast.plain, shortened_gap: changes.gaps[lane], shortened_by: changes.extra[lane] }
}

// How late the delay at this position would be after a lane's change.
spec fn changed(forecast: Forecast, changes: Changes, lane: Int, at: Int) -> Int {
  opaque

  require 0 <= lane < lanes

  delay = forecast.delays.get(at) else return 0
  changed_day(forecast, changes, lane).late(delay.event, delay.repeat)
}

spec fn held(forecast: Forecast, at: Int) -> Int {
  opaque

  claim result >= 0

  delay = forecast.delays.get(at) else return 0
  forecast.plain.held(delay.event, delay.repeat)
}

// What a lane's change saves of the first `count` delays.
spec fn saved(forecast: Forecast, changes: Changes, lane: Int, count: Int) -> Int {
  opaque

  require 0 <= lane < lanes, 0 <= count <= forecast.delays.size

  if count == 0 { return 0 }
  delay = forecast.delays[count - 1]
  before = saved(forecast, changes, lane, count - 1)
  if forecast.plain.timetable.events.get(delay.event)?.kind != :departure { return before }
  before + delay.late - changed(forecast, changes, lane, count - 1)
}

spec fn is_in_reach(forecast: Forecast, ring_size: Int) -> Bool {
  (every origin in forecast.origins { origin.delay < ring_size })
    and every link in forecast.links { link.to - link.from < ring_size }
}

const on_time: LateLanes = [0; lanes]

spec fn slot(at: Int, ring_size: Int) -> Int {
  opaque

  require at >= 0, ring_size > 0
  claim 0 <= result < ring_size

  at % ring_size
}

spec fn is_window_on(whole: [LateLanes], ring: [LateLanes], first: Int) -> Bool {
  opaque

  first >= 0 and ring.size > 0 and every at in first..whole.size {
    whole[at] == if at < first + ring.size { ring[slot(at, ring.size)] } else { on_time }
  }
}

proof fn stores_in_window(
  whole: [LateLanes],
  ring: [LateLanes],
  first: Int,
  to: Int,
  late: LateLanes,
) {
  require is_window_on(whole, ring, first), 0 <= first <= to < first + ring.size, to < whole.size

  spec stored = ring.with_item_at(to % ring.size, late)
  claim ring[to % ring.size] == whole[to]
    and is_window_on(whole.with_item_at(to, late), stored, first)
}

spec fn unrolled(ring: [LateLanes], size: Int) -> [LateLanes] {
  range_list(0, size).map(at => ring.get(at) else on_time)
}

// Whether the ring has the first `count` origins, and nothing that isn't an incident's.
spec fn has_origins(forecast: Forecast, ring: [LateLanes], count: Int) -> Bool {
  count <= forecast.origins.size
    and (every at, late in ring {
      late[0] <= held(forecast, at) and every k in 0..lanes { late[k] == late[0] }
    })
    and every i in 0..count {
      ring.get(forecast.origins[i].delay) is some(late) and late[0] >= forecast.origins[i].late
    }
}

spec fn absorbed(link: Link, changes: Changes, lane: Int) -> Int {
  require 0 <= lane < lanes

  link.slack + if changes.gaps[lane] == link.gap { changes.extra[lane] } else { 0 }
}

spec fn is_passed_on(
  known: LateLanes,
  late: LateLanes,
  link: Link,
  changes: Changes,
  after: LateLanes,
) -> Bool {
  every k in 0..lanes {
    after[k] == max(known[k], late[k] - absorbed(link, changes, k))
  }
}

// Whether `whole` has the incidents, and what the first `count` links pass on.
spec fn has_followed(forecast: Forecast, changes: Changes, whole: [LateLanes], count: Int) -> Bool {
  whole.size == forecast.delays.size
    and 0 <= count <= forecast.links.size
    and every lane in 0..lanes { lane_has_followed(forecast, changes, whole, count, lane) }
}

spec fn lane_has_followed(
  forecast: Forecast,
  changes: Changes,
  whole: [LateLanes],
  count: Int,
  lane: Int,
) -> Bool {
  opaque

  require 0 <= lane < lanes, count <= forecast.links.size

  (every at, late in whole {
    held(forecast, at) <= late[lane] <= changed(forecast, changes, lane, at)
  })
    and every j in 0..count {
      link = forecast.links[j]
      whole.get(link.to) is some(late)
        and late[lane]
          >= changed(forecast, changes, lane, link.from) - absorbed(link, changes, lane)
    }
}

proof fn starts_right(forecast: Forecast, changes: Changes, ring: [LateLanes]) {
  require has_origins(forecast, ring, forecast.origins.size), ring.size > 0

  spec whole = unrolled(ring, forecast.delays.size)
  claim is_window_on(whole, ring, 0), has_followed(forecast, changes, whole, 0)

  prove every lane in 0..lanes { lane_has_followed(forecast, changes, whole, 0, lane) } by {
    prove every at in 0..whole.size {
      held(forecast, at) <= changed(forecast, changes, lane, at)
    } by {
      delay = forecast.delays[at]
      day.keeps_hold(changed_day(forecast, changes, lane), delay.event, delay.repeat)
    }
  }
}

proof fn leads_forward(forecast: Forecast, at: Int) {
  require 0 <= at < forecast.links.size
  claim forecast.links[at].from < forecast.links[at].to < forecast.delays.size
}

proof fn follows_link(
  forecast: Forecast,
  changes: Changes,
  whole: [LateLanes],
  count: Int,
  late: LateLanes,
  after: LateLanes,
) {
  require has_followed(forecast, changes, whole, count), count < forecast.links.size

  spec link = forecast.links[count]

  require every k in 0..lanes { late[k] == changed(forecast, changes, k, link.from) }
  require link.to < whole.size, is_passed_on(whole[link.to], late, link, changes, after)

  spec raised = whole.with_item_at(link.to, after)
  claim has_followed(forecast, changes, raised, count + 1)

  prove every lane in 0..lanes {
    lane_has_followed(forecast, changes, raised, count + 1, lane)
  } by {
    prove changed(forecast, changes, lane, link.to)
        >= late[lane] - absorbed(link, changes, lane) by {
      delay = forecast.delays[link.to]
      day.keeps_gap(changed_day(forecast, changes, lane), delay.event, delay.repeat, link.gap)
    }
  }
}

proof fn is_final(forecast: Forecast, changes: Changes, whole: [LateLanes], count: Int, at: Int) {
  require has_followed(forecast, changes, whole, count), 0 <= at < whole.size
  require every j in count..forecast.links.size { forecast.links[j].from >= at }
  claim every lane in 0..lanes { whole[at][lane] == changed(forecast, changes, lane, at) } by {
    has_origin_or_link(forecast, changes, lane, at)
  }
}

proof fn has_origin_or_link(forecast: Forecast, changes: Changes, lane: Int, at: Int) {
  require 0 <= lane < lanes, 0 <= at < forecast.delays.size

  spec late = changed(forecast, changes, lane, at)
  claim late <= held(forecast, at) or any link in forecast.links {
    link.from < at
      and link.to == at
      and late == changed(forecast, changes, lane, link.from) - absorbed(link, changes, lane)
  }

  (eased, delay) = (changed_day(forecast, changes, lane), forecast.delays[at])
  day.has_cause(eased, delay.event, delay.repeat)
  cause = eased.cause(delay.event, delay.repeat)
  if cause < 0 or late == 0 { return }
  gap = eased.timetable.gaps[cause]
  day.slack_makes_nothing_later(forecast.plain, eased, gap.from, delay.repeat - gap.repeats)
  from = forecast.delays.find_where(
    other => other.event == gap.from and other.repeat == delay.repeat - gap.repeats
  ) else -1
  prove from >= 0
  j = forecast.links.find_where(link => link.from == from and link.gap == cause) else -1
  leads_forward(forecast, j)
  prove forecast.links[j].to == at
}

// Only the listed delays can shrink, so what they save is what the whole day does.
proof fn saves_in_all(
  forecast: Forecast,
  changes: Changes,
  lane: Int,
  count: Int,
  event: Int,
  repeat: Int,
) {
  require 0 <= lane < lanes, 0 <= count <= forecast.delays.size, event >= 0, repeat >= 0
  require not is_before(forecast.last_repeat + 1, 0, repeat, event)
  require every at, delay in forecast.delays {
    (at < count) == is_before(delay.repeat, delay.event, repeat, event)
  }

  decreases (repeat, event)

  spec eased = changed_day(forecast, changes, lane)
  claim saved(forecast, changes, lane, count)
    == forecast.plain.total_before(event, repeat) - eased.total_before(event, repeat)

  if event == 0 and repeat == 0 { return }
  if event == 0 {
    saves_in_all(forecast, changes, lane, count, eased.timetable.events.size, repeat - 1)
  } else if forecast.plain.late(event - 1, repeat) == 0 {
    day.slack_makes_nothing_later(forecast.plain, eased, event - 1, repeat)
    saves_in_all(forecast, changes, lane, count, event - 1, repeat)
  } else {
    saves_in_all(forecast, changes, lane, count - 1, event - 1, repeat)
  }
}

proof fn ends_right(forecast: Forecast, changes: Changes, lane: Int, saving: Saving) {
  require 0 <= lane < lanes,
    saving.gap == changes.gaps[lane],
    saving.shortened_by == changes.extra[lane]
  require saving.saves == saved(forecast, changes, lane, forecast.delays.size)
  claim saving.is_true(forecast)

  saves_in_all(forecast, changes, lane, forecast.delays.size, 0, forecast.last_repeat + 1)
}
