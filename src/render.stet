// The text that each command prints.
import unicode
import ./advice { Saving }
import ./forecast { Forecast }
import ./listings
import ./loops { Loop }
import ./margins { Margin }
import ./moves { Obstacle, Refusal, Shift }
import ./overshoot { Overshoot }
import ./parser
import ./retiming { Proposal, Retiming }
import ./times { Seconds, clock_text, length_text, max_seconds }
import ./timetable { Gap, Timetable }

pub fn summary(timetable: Timetable) -> Text {
  events = timetable.events.size.with_noun("event", "events")
  gaps = timetable.gaps.size.with_noun("gap", "gaps")
  "{events} and {gaps}, every {length_text(timetable.period)}. No gap is broken.\n"
}

fn reason(timetable: Timetable, gap: Gap) -> Text {
  written = gap.reason.of(timetable.text)
  if written.is_empty() { "gap on line {gap.line}" } else { written }
}

pub fn delays<E>(
  timetable: Timetable,
  forecast: Forecast,
  last_repeat: Size,
  print: nonblocking fn([u8]) fails E,
) {
  if forecast.delays.is_empty() { return print("Everything is on time.\n") }
  listings.delays(timetable, forecast.delays, print)
  var departures = 0, total = 0, latest: Size = 0
  for delay in forecast.delays {
    latest = max(latest, delay.predicted(timetable))
    if timetable.is_departure(delay.event) {
      departures += 1
      total += delay.late
    }
  }

  ending = if forecast.recovers {
    "Everything is on time after {clock_text(latest)}."
  } else {
    still_late(last_repeat)
  }

  late = departures.with_noun("departure is", "departures are")
  print("\n{late} late, by {length_text(total)} in all.\n{ending}\n")
}

fn still_late(last_repeat: Size) -> Text {
  followed = (last_repeat + 1).with_noun("repeat", "repeats")
  "Trams are still late after {followed}, which is as far as this looks. See --for."
}

fn gap_name(timetable: Timetable, gap: Gap) -> Text {
  "{timetable.name(gap.from)} -> {timetable.name(gap.to)} ({reason(timetable, gap)})"
}

pub fn savings(timetable: Timetable, best_first: [Saving]) -> Text {
  if best_first.is_empty() { return "" }
  var rows: List<List<Text>> = [["Saves", "Shorter by", "Gap"]]
  for saving in best_first {
    gap = timetable.gaps[saving.gap]
    rows.push([
      length_text(saving.saves),
      length_text(saving.shortened_by),
      gap_name(timetable, gap),
    ])
  }

  "\nWhere slack would help, if just one minimum gap were shorter:\n"
    + unicode.format_table(rows, [:right, :right])
}

pub fn margins<E>(
  timetable: Timetable,
  all: [Margin],
  trial_late: Seconds,
  print: nonblocking fn([u8]) fails E,
) {
  if all.is_empty() { return print("\nThere are no departures.\n") }
  print("\nHow much lateness each departure can absorb, least first:\n")
  listings.margins(timetable, all, trial_late, print)
}

pub fn tightest_loop(timetable: Timetable, found: Loop?) -> Text {
  tightest = found else return "\nThere's no loop of dependencies, so every delay dies out.\n"
  var rows: List<List<Text>> = [["Minimum", "Slack", "Gap"]]
  for at in tightest.gaps {
    gap = timetable.gaps[at]
    rows.push([
      length_text(gap.minimum),
      length_text(timetable.slack(gap)),
      gap_name(timetable, gap),
    ])
  }

  lap = tightest.repeats * timetable.period
  required = lap - tightest.slack
  recovery = if tightest.slack == 0 {
    "It has no slack, so a delay on it never dies out."
  } else {
    "A delay on it shrinks by only {length_text(tightest.slack)} each time round."
  }

  "\nThe tightest loop, where slack would help most in the long run:\n"
    + unicode.format_table(rows, [:right, :right])
    + "\nIt needs {length_text(required)} of the {length_text(lap)} in {tightest.repeats.with_noun("repeat", "repeats")}. {recovery}\n"
    + "With these gaps, no timetable could repeat in less than {length_text(required.ceil_div(tightest.repeats))}.\n"
}

// The timetable's file, with only the times that have moved written afresh.
pub fn moved_file(timetable: Timetable, shifts: [Shift]) -> Text {
  var moved = List.filled_by(shifts.size, event => event).filter(event => shifts[event] != 0)
  moved.sort_by_int(event => timetable.place_in_file(event))

  var file = "", copied: Size = 0
  for event in moved {
    written = parser.time_span(timetable.text, timetable.events[event])
    file.add(timetable.text[copied..written.start])
    file.add(clock_text(timetable.events[event].time + shifts[event]))
    copied = written.end
  }

  file + timetable.text[copied..]
}

pub fn overshoot_warning(timetable: Timetable, found: Overshoot) -> Text {
  "{found.unnamed_moved.with_noun("time", "times")} that you didn't name moved, "
    + "{timetable.name(found.furthest)} the furthest, by {length_text(found.distance)}"
}

pub fn refusal(timetable: Timetable, refused: Refusal) -> List<Text> {
  refused.obstacles.map(obstacle => obstacle_text(timetable, obstacle))
}

fn obstacle_text(timetable: Timetable, obstacle: Obstacle) -> Text {
  match obstacle {
    :fixed(event) => "{timetable.name(event)} is fixed, so it can't be moved"
    :conflict(moved, other) => {
      rival = if timetable.events[other].is_fixed { "fixed time" } else { "move" }
      "the move of {timetable.name(moved)} conflicts with the {rival} of {timetable.name(other)}: "
        + "the gaps between them have too little slack"
    }
    :conflict_with_itself(moved) => "the move of {timetable.name(moved)} conflicts with itself: "
      + "a loop of gaps back to it has too little slack for whole minutes"
    :out_of_range(event, shift) => {
      time = timetable.events[event].time + shift
      (excess, limit) = if time < 0 {
        (-time, "before 0:00")
      } else {
        (time - max_seconds, "after 168:00")
      }

      "{timetable.name(event)} would have to be {length_text(excess)} {limit}"
    }
    :pushed_without_end(event) => "{timetable.name(event)} would be pushed without end: "
      + "a loop of gaps has too little slack for whole minutes"
  }
}

// A move, as it's typed.
pub fn move_text(name: Str, shift: Shift) -> Text {
  "{name}={if shift < 0 { "-" } else { "+" }}{length_text(shift.abs())}"
}

pub fn retiming(timetable: Timetable, found: Retiming, last_repeat: Size, length: Seconds) -> Text {
  var text = "Departures are late by {length_text(found.total)} in all.\n"
  if not found.recovers { text.add("{still_late(last_repeat)}\n") }
  text.add("\n{best_moves(timetable, found.best_first, length)}")
  if found.out_of_range > 0 {
    text.add("\nMoves left out because a time would fall before 0:00 or after 168:00: ")
    text.add("{found.out_of_range}\n")
  }

  text
}

fn best_moves(timetable: Timetable, best_first: [Proposal], length: Seconds) -> Text {
  if best_first.is_empty() { return "No move of {length_text(length)} would help.\n" }
  var rows: List<List<Text>> = [["Saves", "Others moved", "Move"]]
  for proposal in best_first {
    rows.push([
      length_text(proposal.saves),
      "{proposal.others_moved}",
      move_text(timetable.name(proposal.move.event), proposal.move.shift),
    ])
  }

  "Where a new time would help, if just one move were made:\n"
    + unicode.format_table(rows, [:right, :right])
}
