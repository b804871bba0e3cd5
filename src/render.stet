// The text that each command prints.
import unicode
import ./advice { Saving }
import ./forecast { Forecast }
import ./loops { Loop }
import ./margins { Margin }
import ./times { Seconds, clock_text, length_text }
import ./timetable { Gap, Timetable }

pub fn summary(timetable: Timetable) -> Text {
  events = timetable.events.size.with_noun("event", "events")
  gaps = timetable.gaps.size.with_noun("gap", "gaps")
  "{events} and {gaps}, every {length_text(timetable.period)}. No gap is broken.\n"
}

fn reason(timetable: Timetable, gap: Gap) -> Text {
  written = gap.reason.of(timetable.text)
  if written.is_empty() { "gap on line {gap.line}" } else { written }
}

pub fn delays(timetable: Timetable, forecast: Forecast, last_repeat: Size) -> Text {
  latest = forecast.delays.max_by(delay => delay.predicted(timetable))
    else return "Everything is on time.\n"
  var rows: List<List<Text>> = [["Scheduled", "Predicted", "Late", "Event", "Held up by"]]
  var departures = 0, total = 0
  for delay in forecast.delays.sorted_by(delay => delay.scheduled(timetable)) {
    rows.push([
      clock_text(delay.scheduled(timetable)),
      clock_text(delay.predicted(timetable)),
      length_text(delay.late),
      timetable.name(delay.event),
      if delay.cause() is some(at) {
        cause_text(timetable, timetable.gaps[at])
      } else {
        "the incident"
      },
    ])
    if timetable.is_departure(delay.event) {
      departures += 1
      total += delay.late
    }
  }

  ending = if forecast.recovers {
    "Everything is on time after {clock_text(latest.predicted(timetable))}."
  } else {
    followed = (last_repeat + 1).with_noun("repeat", "repeats")
    "Trams are still late after {followed}, which is as far as this looks. See --for."
  }

  unicode.format_table(rows, [:left, :left, :right])
    + "\n{departures.with_noun("departure is", "departures are")} late, by {length_text(total)} in all.\n{ending}\n"
}

fn cause_text(timetable: Timetable, gap: Gap) -> Text {
  "{timetable.name(gap.from)} ({reason(timetable, gap)})"
}

fn gap_name(timetable: Timetable, gap: Gap) -> Text {
  "{timetable.name(gap.from)} -> {timetable.name(gap.to)} ({reason(timetable, gap)})"
}

pub fn savings(timetable: Timetable, best_first: [Saving]) -> Text {
  if best_first.is_empty() { return "" }
  var rows: List<List<Text>> = [["Saves", "Shorter by", "Gap"]]
  for saving in best_first {
    gap = timetable.gaps[saving.gap]
    rows.push([
      length_text(saving.saves),
      length_text(saving.shortened_by),
      gap_name(timetable, gap),
    ])
  }

  "\nWhere slack would help, if just one minimum gap were shorter:\n"
    + unicode.format_table(rows, [:right, :right])
}

pub fn margins(timetable: Timetable, all: [Margin], trial_late: Seconds) -> Text {
  if all.is_empty() { return "\nThere are no departures.\n" }
  reaches = "{length_text(trial_late)} reaches"
  var rows: List<List<Text>> = [
    ["Time", "Departure", "Absorbs", "Then holds up", "Returns above", reaches],
  ]
  for margin in all.sorted_by(margin => (margin.limit is none, margin.limit?.absorbs else 0)) {
    event = timetable.events[margin.departure]
    rows.push([
      clock_text(event.time),
      timetable.name(margin.departure),
      margin.limit.map(limit => length_text(limit.absorbs)) else "any",
      margin.limit.map(limit => timetable.name(limit.holds_up)) else "-",
      margin.loop_slack.map(slack => length_text(slack)) else "never",
      "{margin.reaches}",
    ])
  }

  "\nHow much lateness each departure can absorb, least first:\n"
    + unicode.format_table(rows, [:left, :left, :right, :left, :right, :right])
}

pub fn tightest_loop(timetable: Timetable, found: Loop?) -> Text {
  tightest = found else return "\nThere's no loop of dependencies, so every delay dies out.\n"
  var rows: List<List<Text>> = [["Minimum", "Slack", "Gap"]]
  for at in tightest.gaps {
    gap = timetable.gaps[at]
    rows.push([
      length_text(gap.minimum),
      length_text(timetable.slack(gap)),
      gap_name(timetable, gap),
    ])
  }

  lap = tightest.repeats * timetable.period
  required = lap - tightest.slack
  recovery = if tightest.slack == 0 {
    "It has no slack, so a delay on it never dies out."
  } else {
    "A delay on it shrinks by only {length_text(tightest.slack)} each time round."
  }

  "\nThe tightest loop, where slack would help most in the long run:\n"
    + unicode.format_table(rows, [:right, :right])
    + "\nIt needs {length_text(required)} of the {length_text(lap)} in {tightest.repeats.with_noun("repeat", "repeats")}. {recovery}\n"
    + "With these gaps, no timetable could repeat in less than {length_text(required.ceil_div(tightest.repeats))}.\n"
}
