// Finds where slack would help, by replaying a forecast with one gap's minimum shortened.
import parallel
import ./forecast { Forecast }
import ./times { Seconds }
import ./timetable { Timetable }

// Taking `shortened_by` off this gap's minimum would take `saves` off departures' total lateness.
pub data Saving { gap: Size, shortened_by: Seconds, saves: Size = 0 }

// This many replays run side by side, one in each lane.
const lanes = 16

// Returns every gap where up to `extra` more slack would save anything, best first.
pub fn savings(timetable: Timetable, forecast: Forecast, extra: Seconds) -> List<Saving> {
  // A gap that's no delay's cause can't help, as every delay would still have its cause.
  causes = Set.of(forecast.delays.filter_map(delay => delay.cause)).keys()
  trials = causes.map(gap => Saving { gap, shortened_by: min(extra, timetable.gaps[gap].minimum) })
  batches = parallel.filled_by(trials.size.ceil_div(lanes), batch => {
    replay(timetable, forecast, trials[batch * lanes..].first_items(lanes))
  })

  batches
    .flat_map(batch => batch.filter(saving => saving.saves > 0))
    .sorted_by(saving => (-saving.saves, saving.gap))
}

// More slack makes nothing later, so only the forecast's own delays and links can matter.
simd fn replay(timetable: Timetable, forecast: Forecast, trials: [Saving]) -> List<Saving> {
  require trials.size <= lanes

  var gaps = [i32(-1); lanes], extra = [i32(0); lanes]
  for k, trial in trials {
    (gaps[k], extra[k]) = (i32(trial.gap), i32(trial.shortened_by))
  }

  var late = forecast.given.map(given => [i32(given); lanes])
  for link in forecast.links {
    (gap, slack) = (i32(link.gap), i32(link.slack))
    before = copy late[link.from]
    var after = late[link.to]
    for k in 0..lanes {
      after[k] = max(after[k], before[k] - slack - if gaps[k] == gap { extra[k] } else { 0 })
    }

    late[link.to] = after
  }

  var saves = [0; lanes]
  for at, delay in forecast.delays {
    if not timetable.is_departure(delay.event) { continue }
    for k in 0..lanes { saves[k] += delay.late() - late[at][k] }
  }

  List.filled_by(trials.size, k => Saving { ..trials[k], saves: saves[k] })
}
