// Finds where slack would help, by replaying a forecast with one gap's minimum shortened.
import parallel
import ./forecast { Forecast }
import ./maxplus { lanes }
import ./times { Seconds }
import ./timetable { Narrow, Timetable }

// Taking `shortened_by` off this gap's minimum would take `saves` off departures' total lateness.
pub data Saving { gap: Size, shortened_by: Seconds, saves: Size = 0 }

// Returns the `count` gaps where up to `extra` more slack would save the most, best first. A gap
// that would save nothing is left out.
pub fn savings(
  timetable: Timetable,
  forecast: Forecast,
  extra: Seconds,
  count: Size,
) -> List<Saving> {
  require count > 0

  var untried = upper_bounds(timetable, forecast, extra), best = List<Saving>()
  ring_size = 1 << longest_reach(forecast).bit_width()
  var batch_count = 1
  while not untried.is_empty() {
    trials = take_best(edit untried, batch_count * lanes)
    batches = parallel.filled_by(trials.size.ceil_div(lanes), batch => {
      replay(timetable, forecast, trials.chunk_up_to(batch, lanes), ring_size)
    })

    var found = best + batches.flatten().filter(saving => saving.saves > 0)
    best = take_best(edit found, count)
    if best.get(count - 1) is some(last) { untried.retain(bound => bound.beats(last)) }
    batch_count *= 4
  }

  best
}

fn Saving.beats(self, other: Saving) -> Bool { (@saves, other.gap) > (other.saves, @gap) }

// Removes the best `count` savings, and returns them in order.
fn take_best(edit all: List<Saving>, count: Size) -> List<Saving> {
  var worst_first = Heap<Saving>()
  for saving in all {
    if worst_first.size < count {
      worst_first.push(saving, (a, b) => b.beats(a))
    } else if worst_first.peek() is some(worst) and saving.beats(worst) {
      _ = worst_first.replace_first(saving, (a, b) => b.beats(a))
    }
  }

  if worst_first.peek() is some(worst) { all.retain(saving => worst.beats(saving)) }
  worst_first.unordered().sorted_by(saving => (-saving.saves, saving.gap))
}

// The most that each gap could save. A delay only shrinks if the gap is on its chain of causes, and
// then by no more than its own lateness, or than `extra` for each time that the gap is there.
fn upper_bounds(timetable: Timetable, forecast: Forecast, extra: Seconds) -> List<Saving> {
  // For each delay, what it and all that it causes would save if they were `extra` less late.
  var at_stake = forecast.delays.map(delay => {
    if timetable.is_departure(delay.event) { min(Int(delay.late), extra) } else { 0 }
  })

  var by_gap = List.filled(timetable.gaps.size, 0)
  for link in reverse forecast.links {
    if forecast.delays[link.to].cause() != Size(link.gap) { continue }
    at_stake[link.from] += at_stake[link.to]
    by_gap[link.gap] += at_stake[link.to]
  }

  var bounds = List<Saving>()
  for gap, saves in by_gap {
    shortened_by = min(extra, Int(timetable.gaps[gap].minimum))
    if saves > 0 and shortened_by > 0 { bounds.push(Saving { gap, shortened_by, saves }) }
  }

  bounds
}

// How far ahead of its place among the delays a replay may have to write.
fn longest_reach(forecast: Forecast) -> Size {
  var longest = forecast.origins.map(origin => origin.delay).max() else 0
  for link in forecast.links { longest = max(longest, Size(link.to - link.from)) }
  longest
}

// Replays the forecast once for each trial, side by side in vector lanes.
// More slack makes nothing later, so only the forecast's own delays and links can matter.
simd fn replay(
  timetable: Timetable,
  forecast: Forecast,
  trials: [Saving],
  ring_size: Size,
) -> List<Saving> {
  require trials.size <= lanes and ring_size.is_power_of_two()

  var gaps = [i32(-1); lanes], extra: [Narrow; lanes] = [0; lanes]
  for k, trial in trials {
    (gaps[k], extra[k]) = (i32(trial.gap), i32(trial.shortened_by))
  }

  // Only the delays that are within a link's reach are held, in a ring that can stay in the cache.
  var ring: List<[Narrow; lanes]> = List.filled(ring_size, [0; lanes])
  for origin in forecast.origins {
    ring[origin.delay] = [max(ring[origin.delay][0], i32(origin.late)); lanes]
  }

  var saves = [0; lanes], next_link = 0
  for at, delay in forecast.delays {
    var late = replace(edit ring[at & (ring_size - 1)], [0; lanes])
    if timetable.is_departure(delay.event) {
      var less = [i32(0); lanes]
      for k in 0..lanes { less[k] = delay.late - late[k] }
      for k in 0..lanes { saves[k] += less[k] }
    }

    while forecast.links.get(next_link) is some(link) and link.from == at {
      (gap, slack) = (i32(link.gap), link.slack)
      var after = ring[link.to & (ring_size - 1)]
      for k in 0..lanes {
        after[k] = max(after[k], late[k] - slack - if gaps[k] == gap { extra[k] } else { 0 })
      }

      ring[link.to & (ring_size - 1)] = after
      next_link += 1
    }
  }

  List.filled_by(trials.size, k => Saving { ..trials[k], saves: saves[k] })
}
