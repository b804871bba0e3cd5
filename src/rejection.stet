// Turns a file's text into a timetable, or into messages that say why it's rejected.
import ./parser
import ./times { clock_text, length_text }
import ./timetable { BrokenGaps, Deadlock, Draft, Gap, Timetable }

pub data Rejection { messages: List<Text> }

pub fn accept(text: Str) -> Timetable {
  draft = parser.parse(text) catch e {
    message = match e {
      parser.Mistake(mistake) => "line {mistake.line}: {mistake.message}"
      parser.NoPeriod(_) => "there's no line such as: repeat 20m"
    }

    fail Rejection { messages: [message] }
  }

  Timetable(draft) catch e {
    messages: List<Text> = match e {
      BrokenGaps(broken) => broken.gaps.map(gap => broken_gap_text(draft, gap))
      Deadlock(deadlock) => [deadlock_text(draft, deadlock)]
    }

    fail Rejection { messages }
  }
}

fn broken_gap_text(draft: Draft, gap: Gap) -> Text {
  first = draft.events[gap.from]
  second = draft.events[gap.to]
  scheduled = timetable.scheduled_gap(draft.period, draft.events, gap)
  reason = if gap.reason.is_empty() { "" } else { " ({gap.reason})" }
  "line {gap.line}: {second.name} at {clock_text(first.time + scheduled)} has to be at least "
    + "{length_text(gap.minimum)} after {first.name} at {clock_text(first.time)}{reason}, "
    + "so it's {length_text(gap.minimum - scheduled)} too soon"
}

fn deadlock_text(draft: Draft, deadlock: Deadlock) -> Text {
  names = deadlock.events.map(event => draft.events[event].name)
  "these events wait for each other, so none can go first: {names.join(" -> ")} -> {names[0]}"
}
