// Reads a timetable file. README.md describes the format.
import ./lines { Line, Mistake }
import ./times
import ./timetable { Draft, Event, Gap, Kind, Period, Repeats, Span }

pub data NoPeriod {}

const byte_order_mark = "\u{feff}"

pub fn parse(take text: Text) -> Draft {
  var period: Period? = none, events = List<Event>(), gap_places = List<(Size, Size)>()
  var by_name = Map<Str, u32>()
  start = text.size - text.trim_prefix(byte_order_mark).trim_prefix(byte_order_mark).size
  var line = Line(text, start, 0)
  while line.next_start < text.size {
    place = (line.next_start, line.number)
    line.advance()
    match keyword(line) {
      :gap => gap_places.push(place)  // These are read last, so that they can name later events.
      :repeat => {
        if period is not none { fail line.mistake("there's already a repeat line") }
        period = parse_period(line)
      }
      :event(kind) => {
        events.push(parse_event(line, kind))
        if by_name.put(line.words[1].of(text), u32(events.size - 1)) is not none {
          fail line.mistake("there's already an event {line.shown(1)}")
        }
      }
      :blank => {}
    }
  }

  gaps = gap_places.map(((line_start, lines_before)) => {
    var gap_line = Line(text, line_start, lines_before)
    gap_line.advance()
    parse_gap(gap_line, by_name)
  })

  Draft { period: period else fail NoPeriod {}, events, gaps, text }
}

type Keyword = gap | repeat | event(Kind) | blank

inline fn keyword(line: Line) -> Keyword {
  if line.word_count > 0 and line.word(0) == "gap" { return :gap }
  if line.reason is not none { fail line.mistake("only a gap has a reason in quotes") }
  if line.word_count == 0 { return :blank }
  match line.word(0) {
    "depart" => :event(:departure)
    "arrive" => :event(:arrival)
    "repeat" => :repeat
    else => fail line.mistake("expected repeat, depart, arrive or gap")
  }
}

fn parse_period(line: Line) -> Period {
  if line.word_count != 2 { fail line.mistake("expected a line such as: repeat 20m") }
  Period.of(parse_length(line, 1)) else fail line.mistake("a timetable can't repeat every 0s")
}

fn parse_event(line: Line, kind: Kind) -> Event {
  if line.word_count != 3 {
    fail line.mistake("expected a line such as: {line.shown(0)} NAME 14:05")
  }

  time = times.parse_clock(line.word(2))
    else fail line.mistake("{line.shown(2)} isn't a time such as 14:05 or 14:05:30, up to 168:00")

  Event { name: line.words[1], kind, time: i32(time) }
}

fn parse_gap(line: Line, by_name: Map<Str, u32>) -> Gap {
  if not (4 <= line.word_count <= 5) {
    fail line.mistake("expected a line such as: gap FROM TO 4m30s +1 \"reason\"")
  }

  Gap {
    from: find_event(line, 1, by_name),
    to: find_event(line, 2, by_name),
    minimum: i32(parse_length(line, 3)),
    repeats: if line.word_count == 5 { i32(parse_repeats(line, 4)) } else { 0 },
    reason: line.reason else Span {},
    line: line.number,
  }
}

fn find_event(line: Line, word: Size, by_name: Map<Str, u32>) -> u32 {
  by_name.get(line.shown(word)) else fail line.mistake("there's no event {line.shown(word)}")
}

fn parse_length(line: Line, word: Size) -> times.Seconds {
  times.parse_length(line.word(word))
    else fail line.mistake("{line.shown(word)} isn't a length such as 4m30s, up to 168h")
}

fn parse_repeats(line: Line, word: Size) -> Repeats {
  if line.word(word).strip_prefix("+") is some(digits)
      and digits.parse_digits(10) is some(number)
      and Repeats.of(number) is some(count) {
    return count
  }

  fail line.mistake(
    "{line.shown(word)} isn't a number of repeats such as +1, up to +{times.max_seconds}"
  )
}
