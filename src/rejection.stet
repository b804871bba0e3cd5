// Turns a file's text into a timetable, or into messages that say why it's rejected.
import ./lines
import ./parser
import ./times { clock_text, length_text }
import ./timetable { BrokenGaps, Deadlock, Draft, Gap, Timetable }

pub data Rejection { messages: List<Text> }

pub fn accept(take text: Text) -> Timetable {
  draft = parser.parse(text) catch e {
    message = match e {
      lines.Mistake(mistake) => "line {mistake.line}: {mistake.message}"
      parser.NoPeriod(_) => "there's no line such as: repeat 20m"
    }

    fail Rejection { messages: [message] }
  }

  Timetable(draft) catch e {
    messages: List<Text> = match e {
      BrokenGaps(broken) => broken.gaps.map(gap => broken_gap_text(broken.draft, gap))
      Deadlock(deadlock) => [deadlock_text(deadlock)]
    }

    fail Rejection { messages }
  }
}

fn broken_gap_text(draft: Draft, gap: Gap) -> Text {
  first = draft.events[gap.from]
  second = draft.events[gap.to]
  scheduled = timetable.scheduled_gap(draft.period, draft.events, gap)
  written = gap.reason.of(draft.text)
  reason = if written.is_empty() { "" } else { " ({written})" }
  "line {gap.line}: {second.name.of(draft.text)} at {clock_text(first.time + scheduled)} has to be at least "
    + "{length_text(gap.minimum)} after {first.name.of(draft.text)} at {clock_text(first.time)}{reason}, "
    + "so it's {length_text(gap.minimum - scheduled)} too soon"
}

fn deadlock_text(deadlock: Deadlock) -> Text {
  names = deadlock.events.map(event => deadlock.draft.events[event].name.of(deadlock.draft.text))
  "these events wait for each other, so none can go first: {names.join(" -> ")} -> {names[0]}"
}
