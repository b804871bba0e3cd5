// Finds where slack would help, by replaying a forecast with one gap's minimum shortened.
import parallel
import ./forecast { Forecast }
import ./times { Seconds }
import ./timetable { Timetable }

// Taking `shortened_by` off this gap's minimum would take `saves` off departures' total lateness.
pub data Saving { gap: Size, shortened_by: Seconds, saves: Size = 0 }

// This many replays run side by side, one in each lane.
const lanes = 16

// Returns every gap where up to `extra` more slack would save anything, best first.
pub fn savings(timetable: Timetable, forecast: Forecast, extra: Seconds) -> List<Saving> {
  // A gap that's no delay's cause can't help, as every delay would still have its cause.
  causes = Set.of(forecast.delays.filter_map(delay => delay.cause())).keys()
  trials = causes.map(gap => Saving { gap, shortened_by: min(extra, timetable.gaps[gap].minimum) })
  longest_link = forecast.links.map(link => link.to - link.from).max() else 0
  ring_size = 1
    << max(Int(longest_link), forecast.origins.map(origin => origin.delay).max() else 0).bit_width()
  batches = parallel.filled_by(trials.size.ceil_div(lanes), batch => {
    replay(timetable, forecast, trials[batch * lanes..].first_items(lanes), ring_size)
  })

  batches
    .flat_map(batch => batch.filter(saving => saving.saves > 0))
    .sorted_by(saving => (-saving.saves, saving.gap))
}

// More slack makes nothing later, so only the forecast's own delays and links can matter.
simd fn replay(
  timetable: Timetable,
  forecast: Forecast,
  trials: [Saving],
  ring_size: Size,
) -> List<Saving> {
  require trials.size <= lanes and ring_size.is_power_of_two()

  var gaps = [i32(-1); lanes], extra = [i32(0); lanes]
  for k, trial in trials {
    (gaps[k], extra[k]) = (i32(trial.gap), i32(trial.shortened_by))
  }

  // Only the delays that are within a link's reach are held, in a ring that can stay in the cache.
  var ring = List.filled(ring_size, [i32(0); lanes])
  for origin in forecast.origins {
    ring[origin.delay] = [max(ring[origin.delay][0], i32(origin.late)); lanes]
  }

  var saves = [0; lanes], next_link = 0
  for at, delay in forecast.delays {
    var late = replace(edit ring[at & (ring_size - 1)], [0; lanes])
    if timetable.is_departure(delay.event) {
      was_late = Int(delay.late)
      for k in 0..lanes { saves[k] += was_late - late[k] }
    }

    while forecast.links.get(next_link) is some(link) and link.from == at {
      (gap, slack) = (i32(link.gap), i32(link.slack))
      var after = ring[link.to & (ring_size - 1)]
      for k in 0..lanes {
        after[k] = max(after[k], late[k] - slack - if gaps[k] == gap { extra[k] } else { 0 })
      }

      ring[link.to & (ring_size - 1)] = after
      next_link += 1
    }
  }

  List.filled_by(trials.size, k => Saving { ..trials[k], saves: saves[k] })
}
