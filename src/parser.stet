// Reads a timetable file. README.md describes the format.
import ./times
import ./timetable { Draft, Event, Gap, Kind, Period, Repeats }

pub data Mistake { line: Size, message: Text }
pub data NoPeriod {}

// A line that has been split into its words and its quoted reason, without its comment.
data Line { number: Size, words: List<Str>, reason: Str? }

const end_of_words = ascii_set("\"#")

pub fn parse(text: Str) -> Draft {
  var period: Period? = none, events = List<Event>(), gap_lines = List<Line>()
  var by_name = Map<Text, Size>()
  for index, written in text.trim_prefix("\u{feff}").lines() {
    line = split_line(index + 1, written)
    match line.words.first() else "" {
      "gap" => gap_lines.push(line)  // These are read last, so that they can name later events.
      _ if line.reason is not none => fail line.mistake("only a gap has a reason in quotes")
      "repeat" => {
        if period is not none { fail line.mistake("there's already a repeat line") }
        period = parse_period(line)
      }
      "depart" | "arrive" => {
        event = parse_event(line)
        if by_name.has(event.name) { fail line.mistake("there's already an event {event.name}") }
        by_name[event.name] = events.size
        events.push(event)
      }
      "" => {}
      else => fail line.mistake("expected repeat, depart, arrive or gap")
    }
  }

  gaps = gap_lines.map(line => parse_gap(line, by_name))
  Draft { period: period else fail NoPeriod {}, events, gaps }
}

fn Line.mistake(self, message: Str) -> Mistake { Mistake { line: @number, message } }

fn split_line(number: Size, text: Str) -> Line {
  // Names and reasons are printed as they are, so they mustn't be able to drive a terminal.
  for char in text.chars {
    if char.is_unsafe_to_print() and char != '\t' {
      fail Mistake { line: number, message: "there's a control character" }
    }
  }

  end = text.find_in(end_of_words) else text.size
  words = text[..end].words().list()
  quoted = text[end..].strip_prefix("\"") else return Line { number, words, reason: none }
  (reason, some(rest)) = quoted.cut('"')
    else fail Mistake { line: number, message: "the reason has no closing quote" }

  if not rest.cut('#').0.is_blank() {
    fail Mistake { line: number, message: "the reason has to come last" }
  }

  Line { number, words, reason }
}

fn parse_period(line: Line) -> Period {
  [_, length] = line.words else fail line.mistake("expected a line such as: repeat 20m")
  Period.of(line.length(length)) else fail line.mistake("a timetable can't repeat every 0s")
}

fn parse_event(line: Line) -> Event {
  [keyword, name, clock] =
    line.words else fail line.mistake("expected a line such as: {line.words[0]} NAME 14:05")

  time = times.parse_clock(clock)
    else fail line.mistake("{clock} isn't a time such as 14:05 or 14:05:30, up to 168:00")

  Event { name, kind: if keyword == "depart" { Kind.departure } else { Kind.arrival }, time }
}

fn parse_gap(line: Line, by_name: Map<Text, Size>) -> Gap {
  if not (4 <= line.words.size <= 5) {
    fail line.mistake("expected a line such as: gap FROM TO 4m30s +1 \"reason\"")
  }

  Gap {
    from: line.event(line.words[1], by_name),
    to: line.event(line.words[2], by_name),
    minimum: line.length(line.words[3]),
    repeats: if line.words.get(4) is some(word) { line.repeats(word) } else { 0 },
    reason: line.reason else "",
    line: line.number,
  }
}

fn Line.event(self, name: Str, by_name: Map<Text, Size>) -> Size {
  by_name.get(name) else fail @mistake("there's no event {name}")
}

fn Line.length(self, word: Str) -> times.Seconds {
  times.parse_length(word) else fail @mistake("{word} isn't a length such as 4m30s, up to 168h")
}

fn Line.repeats(self, word: Str) -> Repeats {
  if word.strip_prefix("+") is some(digits)
      and digits.parse_digits(10) is some(number)
      and Repeats.of(number) is some(count) {
    return count
  }

  fail @mistake("{word} isn't a number of repeats such as +1, up to +{times.max_seconds}")
}
