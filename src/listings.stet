// Prints the two tables that can have a line for every event, or many more.
import ./cells {
  add_clock, add_length, add_spaces, add_span, add_to_right, gutter, length_width, spaces, to_left,
  to_right,
}
import ./forecast { Delay }
import ./margins { Limit, Margin }
import ./pages
import ./times { Seconds, clock_text, length_text }
import ./timetable { Gap, Timetable }

// Lists the delays in order of their scheduled times.
pub fn delays<E>(timetable: Timetable, all: [Delay], print: nonblocking fn([u8]) fails E) {
  if all.is_sorted_by(delay => delay.scheduled(timetable)) {
    return sorted_delays(timetable, all, print)
  }

  var sorted = copy all
  sorted.sort_by_int(delay => delay.scheduled(timetable))
  sorted_delays(timetable, sorted, print)
}

fn sorted_delays<E>(timetable: Timetable, all: [Delay], print: nonblocking fn([u8]) fails E) {
  name_widths = cells.name_widths(timetable)
  var late: Size = "Late".size, name: Size = "Event".size, latest: Size = 0
  for delay in all {
    late = max(late, length_width(Size(delay.late)))
    name = max(name, name_widths[delay.event])
    latest = max(latest, delay.predicted(timetable))
  }

  scheduled = max("Scheduled".size, clock_text(all.last()?.scheduled(timetable) else 0).size)
  predicted = max("Predicted".size, clock_text(latest).size)
  print(heading([
    "Scheduled".pad_end(scheduled),
    "Predicted".pad_end(predicted),
    "Late".pad_start(late),
    "Event".pad_end(name),
    "Held up by",
  ]))
  widths = DelayWidths { scheduled, predicted, late }
  pages.of_lines(all.size, (at, edit out) => {
    delay = all[at]
    prefetch_ahead(timetable, all, at)
    add_delay(edit out, timetable, delay, widths)
    add_spaces(edit out, name - name_widths[delay.event] + gutter)
    if delay.cause() is some(gap) {
      add_cause(edit out, timetable, timetable.gaps[gap])
    } else {
      out.extend("the incident")
    }

    out.push('\n')
  }, print)
}

data DelayWidths { scheduled: Size, predicted: Size, late: Size }

spec fn name_of(timetable: Timetable, event: Int) -> [u8] {
  name = timetable.events.get(event)?.name else return []
  if name.end <= timetable.text.size { timetable.text.bytes[name.start..name.end] } else { [] }
}

// Appends a line as far as the event's name.
inline fn add_delay(edit out: List<u8>, timetable: Timetable, delay: Delay, widths: DelayWidths) {
  // The second time on the line is the first plus the lateness, so no tram is shown leaving early.
  claim delay.event < timetable.events.size and delay.late > 0
  claim if timetable.events.get(delay.event) is some(event) {
    scheduled = event.time + delay.repeat * timetable.period
    out
      == old out
        + to_left(times.clock(scheduled), widths.scheduled + gutter)
        + to_left(times.clock(scheduled + delay.late), widths.predicted)
        + to_right(times.length(delay.late), gutter + widths.late)
        + spaces(gutter)
        + name_of(timetable, delay.event)
  }

  add_clock(edit out, delay.scheduled(timetable), widths.scheduled + gutter)
  add_clock(edit out, delay.predicted(timetable), widths.predicted)
  add_length(edit out, Size(delay.late), gutter + widths.late)
  add_spaces(edit out, gutter)
  add_span(edit out, timetable.text, timetable.events[delay.event].name)
}

// Names and reasons are scattered through the file's text, so most of a line's time would otherwise
// be spent waiting for memory.
inline fn prefetch_ahead(timetable: Timetable, all: [Delay], at: Size) {
  if all.get(at + 12)?.cause() is some(gap) { timetable.gaps.prefetch(gap) }
  soon = all.get(at + 6) else return
  timetable.text.bytes.prefetch(timetable.events[soon.event].name.start)
  if soon.cause() is some(gap) {
    timetable.text.bytes.prefetch(timetable.gaps[gap].reason.start)
  }
}

fn heading(titles: [Text]) -> Text { titles.join(" ".repeat(gutter)) + "\n" }

inline fn add_cause(edit out: List<u8>, timetable: Timetable, gap: Gap) {
  add_span(edit out, timetable.text, timetable.events[gap.from].name)
  out.extend(" (")
  reason = timetable.text.bytes[gap.reason.start..gap.reason.end]
  if reason.is_empty() {
    out.extend("gap on line ")
    out.extend_number(gap.line, 10)
  } else if reason.has('\t') {
    // This is the only character in a timetable that a table can't show.
    out.extend(reason.replace("\t", "\u{fffd}"))
  } else {
    add_span(edit out, timetable.text, gap.reason)
  }

  out.push(')')
}

// Lists the departures that absorb least first.
pub fn margins<E>(
  timetable: Timetable,
  all: [Margin],
  trial_late: Seconds,
  print: nonblocking fn([u8]) fails E,
) {
  name_widths = cells.name_widths(timetable)
  var name: Size = "Departure".size, absorbs: Size = "Absorbs".size, latest: Size = 0
  var holds_up: Size = "Then holds up".size, returns: Size = "Returns above".size
  for margin in all {
    latest = max(latest, timetable.scheduled(margin.departure, 0))
    name = max(name, name_widths[margin.departure])
    if margin.loop_slack is some(slack) { returns = max(returns, length_width(slack)) }
    limit = margin.limit else continue
    absorbs = max(absorbs, length_width(limit.absorbs))
    holds_up = max(holds_up, name_widths[limit.holds_up])
  }

  time = clock_text(latest).size
  reaches = "{length_text(trial_late)} reaches"  // No u32 is wider than this.
  print(heading([
    "Time".pad_end(time),
    "Departure".pad_end(name),
    "Absorbs".pad_start(absorbs),
    "Then holds up".pad_end(holds_up),
    "Returns above".pad_start(returns),
    reaches,
  ]))

  var order = List.filled_by(all.size, at => u32(at))
  order.sort_by_int(at => all[at].limit?.absorbs else u32.max_value())
  pages.of_lines(all.size, (at, edit out) => {
    margin = all[order[at]]
    add_clock(edit out, timetable.scheduled(margin.departure, 0), time + gutter)
    add_span(edit out, timetable.text, timetable.events[margin.departure].name)
    add_spaces(edit out, name - name_widths[margin.departure] + gutter)
    if margin.limit is some(limit) {
      add_limit(edit out, timetable, limit, absorbs)
      add_spaces(edit out, holds_up - name_widths[limit.holds_up])
    } else {
      add_to_right(edit out, "any", absorbs)
      add_to_right(edit out, "-", gutter + 1)
      add_spaces(edit out, holds_up - 1)
    }

    if margin.loop_slack is some(slack) {
      add_length(edit out, slack, gutter + returns)
    } else {
      add_to_right(edit out, "never", gutter + returns)
    }

    add_to_right(edit out, "{margin.reaches}", gutter + reaches.size)
    out.push('\n')
  }, print)
}

inline fn add_limit(edit out: List<u8>, timetable: Timetable, limit: Limit, width: Size) {
  claim out
    == old out
      + to_right(times.length(limit.absorbs), width)
      + spaces(gutter)
      + name_of(timetable, limit.holds_up)

  add_length(edit out, limit.absorbs, width)
  add_spaces(edit out, gutter)
  add_span(edit out, timetable.text, timetable.events[limit.holds_up].name)
}
