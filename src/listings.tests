import random
import unicode
import ./forecast { Forecast, Incident }
import ./margins as all_margins
import ./rejection

// The plain versions make a Text for each cell, and leave the layout to the library.
fn plain_delays(timetable: Timetable, all: [Delay]) -> Text {
  var rows: List<List<Text>> = [["Scheduled", "Predicted", "Late", "Event", "Held up by"]]
  for delay in all.sorted_by(delay => delay.scheduled(timetable)) {
    rows.push([
      clock_text(delay.scheduled(timetable)),
      clock_text(delay.predicted(timetable)),
      length_text(delay.late),
      timetable.name(delay.event),
      delay.cause().map(at => plain_cause(timetable, timetable.gaps[at])) else "the incident",
    ])
  }

  unicode.format_table(rows, [:left, :left, :right])
}

fn plain_cause(timetable: Timetable, gap: Gap) -> Text {
  var reason: Text = gap.reason.of(timetable.text)
  if reason.is_empty() { reason = "gap on line {gap.line}" }
  "{timetable.name(gap.from)} ({reason})"
}

fn plain_margins(timetable: Timetable, all: [Margin], trial_late: Seconds) -> Text {
  reaches = "{length_text(trial_late)} reaches"
  var rows: List<List<Text>> = [
    ["Time", "Departure", "Absorbs", "Then holds up", "Returns above", reaches],
  ]
  for margin in all.sorted_by(margin => (margin.limit is none, margin.limit?.absorbs else 0)) {
    rows.push([
      clock_text(timetable.events[margin.departure].time),
      timetable.name(margin.departure),
      margin.limit.map(limit => length_text(limit.absorbs)) else "any",
      margin.limit.map(limit => timetable.name(limit.holds_up)) else "-",
      margin.loop_slack.map(slack => length_text(slack)) else "never",
      "{margin.reaches}",
    ])
  }

  unicode.format_table(rows, [:left, :left, :right, :left, :right, :right])
}

// Has names and reasons of every width, and times of up to a minute, two hours or a week.
fn awkward_timetable(edit rng: random.Rng) -> Timetable {
  endings = ["", "-a-name-of-just-24-byte", "-a-name-that-is-longer-than-that", "駅", "e\u{301}"]
  reasons = ["", "\"\"", "\"turn\"", "\"a\ttab\"", "\"a reason that's longer than most are\""]
  period = [60, 7200, 604_800][rng.below(3)]
  names = List.filled_by(5, i => "{i}{endings[rng.below(1 + rng.below(endings.size))]}")
  var text = "repeat {period}s"
  for name in names {
    text.add("\ndepart {name} {clock_text(rng.below(min(2 * period, 604_800)))}")
  }

  for _ in 0..6 {
    (from, to) = (names[rng.below(names.size)], names[rng.below(names.size)])
    text.add("\ngap {from} {to} {rng.below(period)}s +{if period == 604_800 { 2 } else { 3 }}")
    text.add(reasons[rng.below(reasons.size)])
  }

  rejection.accept(text)
}

test "both tables equal the plain ones" (seed: u64, late: Seconds) {
  var rng = random.new(seed), printed = List<u8>()
  timetable = awkward_timetable(edit rng)
  forecast = Forecast(timetable, [Incident { event: rng.below(5), late }], 9)
  delays(timetable, forecast.delays, bytes => printed.extend(bytes))
  expect printed.take().into_text() == plain_delays(timetable, forecast.delays)

  all = all_margins.margins(timetable, late)
  margins(timetable, all, late, bytes => printed.extend(bytes))
  expect printed.into_text() == plain_margins(timetable, all, late)
}
