// Finds where slack would help, by replaying a forecast with one gap's minimum shortened.
part proofs/advice

import parallel
import ./day { Day }
import ./forecast { Forecast, Link, NarrowLate, are_all_origins, is_before }
import ./maxplus { lanes }
import ./times { Seconds }
import ./timetable { Timetable }

// Taking `shortened_by` off this gap's minimum would take `saves` off departures' total lateness.
pub data Saving { gap: Size, shortened_by: Seconds, saves: Size = 0 }

// Whether making the change, and working through the events again, saves just that much.
spec fn Saving.is_true(self, forecast: Forecast) -> Bool {
  opaque

  changed = Day { ..forecast.plain, shortened_gap: @gap, shortened_by: @shortened_by }
  @saves == forecast.plain.total(forecast.last_repeat) - changed.total(forecast.last_repeat)
}

// Whether it takes `extra` off a real gap, or all of a minimum that's less than that.
spec fn Saving.is_possible(self, timetable: Timetable, extra: Int) -> Bool {
  timetable.gaps.get(@gap) is some(gap) and @shortened_by == min(extra, gap.minimum)
}

// Returns the `count` gaps where up to `extra` more slack would save the most, best first. A gap
// that would save nothing is left out.
pub fn savings(
  timetable: Timetable,
  forecast: Forecast,
  extra: Seconds,
  count: Size,
) -> List<Saving> {
  require count > 0
  proved require forecast.plain.timetable == timetable
  claim every saving in result {
    saving.is_possible(timetable, extra) and saving.is_true(forecast) and saving.saves > 0
  }

  var untried = upper_bounds(timetable, forecast, extra), best = List<Saving>()
  ring_size = 1 << longest_reach(forecast).bit_width()
  var batch_count = 1
  while not untried.is_empty() {
    invariant every trial in untried { trial.is_possible(timetable, extra) }

    trials = take_best(edit untried, batch_count * lanes)
    replayed = replay_all(timetable, forecast, trials, ring_size)
    var found = best + replayed.filter(saving => saving.saves > 0)
    best = take_best(edit found, count)
    if best.get(count - 1) is some(last) { untried.retain(bound => bound.beats(last)) }
    batch_count *= 4
  }

  best
}

fn Saving.beats(self, other: Saving) -> Bool { (@saves, other.gap) > (other.saves, @gap) }

// Removes the best `count` savings, and returns them in order.
fn take_best(edit all: List<Saving>, count: Size) -> List<Saving> {
  claim every saving in result { (old all).has(saving) }
  claim every saving in all { (old all).has(saving) }

  var worst_first = Heap<Saving>()
  for saving in all {
    if worst_first.size < count {
      worst_first.push(saving, (a, b) => b.beats(a))
    } else if worst_first.peek() is some(worst) and saving.beats(worst) {
      _ = worst_first.replace_first(saving, (a, b) => b.beats(a))
    }
  }

  if worst_first.peek() is some(worst) { all.retain(saving => worst.beats(saving)) }
  worst_first.unordered().sorted_by(saving => (-saving.saves, saving.gap))
}

// The most that each gap could save. A delay only shrinks if the gap is on its chain of causes, and
// then by no more than its own lateness, or than `extra` for each time that the gap is there.
fn upper_bounds(timetable: Timetable, forecast: Forecast, extra: Seconds) -> List<Saving> {
  claim every bound in result { bound.is_possible(timetable, extra) }

  // For each delay, what it and all that it causes would save if they were `extra` less late.
  var at_stake = forecast.delays.map(delay => {
    if timetable.is_departure(delay.event) { min(Int(delay.late), extra) } else { 0 }
  })

  var by_gap = List.filled(timetable.gaps.size, 0)
  for link in reverse forecast.links {
    if forecast.delays[link.to].cause() != Size(link.gap) { continue }
    at_stake[link.from] += at_stake[link.to]
    by_gap[link.gap] += at_stake[link.to]
  }

  var bounds = List<Saving>()
  for gap, saves in by_gap {
    shortened_by = min(extra, Int(timetable.gaps[gap].minimum))
    if saves > 0 and shortened_by > 0 { bounds.push(Saving { gap, shortened_by, saves }) }
  }

  bounds
}

// How far ahead of its place among the delays a replay may have to write.
fn longest_reach(forecast: Forecast) -> Size {
  claim is_in_reach(forecast, result + 1)

  var longest = forecast.origins.map(origin => origin.delay).max() else 0
  for link in forecast.links { longest = max(longest, Size(link.to - link.from)) }
  longest
}

spec fn Saving.is_true_of_one(self, trials: [Saving], forecast: Forecast) -> Bool {
  @is_true(forecast)
    and any trial in trials { (trial.gap, trial.shortened_by) == (@gap, @shortened_by) }
}

fn replay_all(
  timetable: Timetable,
  forecast: Forecast,
  trials: [Saving],
  ring_size: Size,
) -> List<Saving> {
  proved require forecast.plain.timetable == timetable, is_in_reach(forecast, ring_size)
  claim every saving in result { saving.is_true_of_one(trials, forecast) }

  batches = parallel.filled_by(trials.size.ceil_div(lanes), batch => {
    replay(timetable, forecast, trials.chunk_up_to(batch, lanes), ring_size)
  })

  batches.flatten()
}

// Replays the forecast once for each trial, side by side in vector lanes.
// More slack makes nothing later, so only the forecast's own delays and links can matter.
simd fn replay(
  timetable: Timetable,
  forecast: Forecast,
  trials: [Saving],
  ring_size: Size,
) -> List<Saving> {
  require trials.size <= lanes and ring_size.is_power_of_two()
  proved require forecast.plain.timetable == timetable, is_in_reach(forecast, ring_size)
  claim result.size == trials.size
  claim every k, saving in result {
    saving == Saving { ..trials[k], saves: saving.saves } and saving.is_true(forecast)
  }

  var gaps = [i32(-1); lanes], extra: LateLanes = [0; lanes]
  for k, trial in trials {
    (gaps[k], extra[k]) = (i32(trial.gap), i32(trial.shortened_by))
  }

  spec changes = Changes { gaps, extra }
  var ring = starting_ring(forecast, ring_size)
  spec var whole = unrolled(ring, forecast.delays.size)
  proof starts_right(forecast, changes, ring)

  var saves = [0; lanes], next_link = 0
  for at, delay in forecast.delays {
    // The ring has all that the delays before this one pass on, in each lane's timetable.
    invariant ring.size == ring_size
      and is_window_on(whole, ring, at)
      and has_followed(forecast, changes, whole, next_link)
    invariant every k in 0..lanes { saves[k] == saved(forecast, changes, k, at) }

    proof is_final(forecast, changes, whole, next_link, at)
    var late = take_from(edit ring, at, proof_only(whole))
    if timetable.is_departure(delay.event) { add_savings(edit saves, delay.late, late) }

    while forecast.links.get(next_link) is some(link) and link.from == at {
      invariant ring.size == ring_size and is_window_on(whole, ring, at + 1)

      after = passed_on(ring[link.to & (ring_size - 1)], late, link, gaps, extra)
      proof stores_in_window(whole, ring, at + 1, link.to, after)
      proof follows_link(forecast, changes, whole, next_link, late, after)
      spec whole = whole.with_item_at(link.to, after)
      ring[link.to & (ring_size - 1)] = after
      next_link += 1
    }
  }

  found = List.filled_by(trials.size, k => Saving { ..trials[k], saves: saves[k] })
  prove every k in 0..found.size { found[k].is_true(forecast) } by {
    ends_right(forecast, changes, k, found[k])
  }

  found
}

// One delay's lateness in each trial.
type LateLanes = [NarrowLate; lanes]

// Only the delays that are within a link's reach are held, in a ring that can stay in the cache.
inline fn starting_ring(forecast: Forecast, size: Size) -> List<LateLanes> {
  claim result.size == size and has_origins(forecast, result, forecast.origins.size)

  var ring: List<LateLanes> = List.filled(size, [0; lanes])
  for origin in forecast.origins {
    ring[origin.delay] = [max(ring[origin.delay][0], i32(origin.late)); lanes]
  }

  ring
}

// Frees a delay's place in the ring for a later one.
inline fn take_from(
  edit ring: [LateLanes],
  at: Size,
  whole: ProofOnly<List<LateLanes>>,
) -> LateLanes {
  require ring.size.is_power_of_two()
  proved require is_window_on(whole, ring, at), at < whole.size
  claim result == whole[at] and is_window_on(whole, ring, at + 1)

  replace(edit ring[at & (ring.size - 1)], [0; lanes])
}

inline fn add_savings(edit saves: [Int; lanes], before: NarrowLate, late: LateLanes) {
  claim every k in 0..lanes { saves[k] == (old saves)[k] + before - late[k] }

  var less = [i32(0); lanes]
  for k in 0..lanes { less[k] = before - late[k] }
  for k in 0..lanes { saves[k] += less[k] }
}

inline fn passed_on(
  known: LateLanes,
  late: LateLanes,
  link: Link,
  gaps: [i32; lanes],
  extra: LateLanes,
) -> LateLanes {
  claim is_passed_on(known, late, link, Changes { gaps, extra }, result)

  (gap, slack) = (i32(link.gap), link.slack)
  var after = known
  for k in 0..lanes {
    after[k] = max(after[k], late[k] - slack - if gaps[k] == gap { extra[k] } else { 0 })
  }

  after
}
