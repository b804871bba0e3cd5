// Reads a timetable file. README.md describes the format.
import parallel
import ./lines { Line }
import ./names { Names }
import ./times
import ./timetable { Draft, Event, Gap, Kind, Period, Repeats, Span }

pub data NoPeriod {}

const byte_order_mark = "\u{feff}"

// What one thread finds in some whole lines of the text.
data Piece {
  periods: List<Period> = [],
  events: List<Event> = [],
  line_count: Size = 0,
  gap_count: Size = 0,
}

pub fn parse(take text: Text, piece_size: Size = 32 * 1024) -> Draft {
  // Threads may come upon mistakes in any order, so the one to report is looked for afresh.
  (period, events, gaps) = parse_in_pieces(text, piece_size) catch _ {
    find_first_mistake(text)
    panic("the pieces are only refused if the text has a mistake")
  }

  Draft { period, events, gaps, text }
}

// Some editors begin a file with a byte order mark, and a tool that takes the mark for text may
// save another in front of it. Neither can be seen, so both are passed over.
fn first_line_start(text: Str) -> Size {
  text.size - text.trim_prefix(byte_order_mark).trim_prefix(byte_order_mark).size
}

type Unsound {}

// Gaps are read last, so that they can name later events.
fn parse_in_pieces(text: Str, piece_size: Size) -> (Period, List<Event>, List<Gap>) {
  spans = cut_into_pieces(text, piece_size)
  var pieces = parallel.map(spans, span => parse_all_but_gaps(text, span))
  [period] = pieces.flat_map(piece => copy piece.periods) else fail Unsound {}

  var events = List<Event>(), lines_before: List<Int> = [0], gaps_before: List<Int> = [0]
  events.reserve_exact(pieces.sum(piece => Int(piece.events.size)))
  for at, edit piece in pieces {
    events.append(piece.events.take())
    lines_before.push(lines_before[at] + piece.line_count)
    gaps_before.push(gaps_before[at] + piece.gap_count)
  }

  var names = Names(text, events)
  for event in 0..events.size {
    if not names.add(event) { fail Unsound {} }
  }

  var gaps = List.filled(gaps_before[spans.size], Gap { from: 0, to: 0, minimum: 0 })
  parallel.parts(edit gaps, gaps_before, (at, edit part) => {
    var line = Line(text, spans[at].start, lines_before[at])
    for edit gap in part {
      while not is_gap_next(line) { line.skip() }
      line.advance()
      if keyword(line) is not :gap { fail Unsound {} }
      gap = parse_gap(line, name => names.find(name))
    }
  })

  (period, events, gaps)
}

// Lets the first pass count the gaps without splitting them into words. One letter is enough, since
// no other keyword begins with g. Any other line that does is a mistake, which the second pass
// finds when it reads the whole keyword.
inline fn is_gap_next(line: Line) -> Bool { line.next_begins_with('g') }

fn cut_into_pieces(text: Str, piece_size: Size) -> List<Span> {
  var spans = List<Span>(), start = first_line_start(text)
  while start < text.size {
    last_line = min(start + piece_size, text.size)
    end = min(last_line + text.bytes[last_line..].find_or_end('\n') + 1, text.size)
    spans.push(Span { start, end })
    start = end
  }

  spans
}

fn parse_all_but_gaps(text: Str, span: Span) -> Piece {
  var piece = Piece {}, line = Line(text, span.start, 0)
  while line.next_start < span.end {
    if is_gap_next(line) {
      piece.gap_count += 1
      line.skip()
      continue
    }

    line.advance()
    match keyword(line) {
      :repeat => piece.periods.push(parse_period(line))
      :event(kind) => piece.events.push(parse_event(line, kind))
      :gap | :blank => {}
    }
  }

  piece.line_count = line.number
  piece
}

// Fails with the first mistake in the text, if it has one. Those in a gap's words come after the
// others, and a missing repeat line comes last.
fn find_first_mistake(text: Str) {
  var has_period = false, names = Set<List<u8>>(), line = Line(text, first_line_start(text), 0)
  while line.next_start < text.size {
    line.advance()
    match keyword(line) {
      :repeat => {
        if has_period { fail line.mistake("there's already a repeat line") }
        _ = parse_period(line)
        has_period = true
      }
      :event(kind) => {
        _ = parse_event(line, kind)
        if names.has(line.word(1)) {
          fail line.mistake("there's already an event {line.shown(1)}")
        }

        names.add(line.word(1))
      }
      :gap | :blank => {}
    }
  }

  line = Line(text, first_line_start(text), 0)
  while line.next_start < text.size {
    line.advance()
    if keyword(line) is :gap {
      _ = parse_gap(line, name => if names.has(name) { u32(0) } else { none })
    }
  }

  if not has_period { fail NoPeriod {} }
}

type Keyword = gap | repeat | event(Kind) | blank

inline fn keyword(line: Line) -> Keyword {
  if line.word_count > 0 and line.word(0) == "gap" { return :gap }
  if line.reason is not none { fail line.mistake("only a gap has a reason in quotes") }
  if line.word_count == 0 { return :blank }
  match line.word(0) {
    "depart" => :event(:departure)
    "arrive" => :event(:arrival)
    "repeat" => :repeat
    else => fail line.mistake("expected repeat, depart, arrive or gap")
  }
}

fn parse_period(line: Line) -> Period {
  if line.word_count != 2 { fail line.mistake("expected a line such as: repeat 20m") }
  Period.of(parse_length(line, 1)) else fail line.mistake("a timetable can't repeat every 0s")
}

fn parse_event(line: Line, kind: Kind) -> Event {
  is_fixed = line.word_count == 4 and line.word(3) == "fixed"
  if line.word_count != 3 and not is_fixed {
    fail line.mistake("expected a line such as: {line.shown(0)} NAME 14:05")
  }

  time = times.parse_clock(line.word(2))
    else fail line.mistake("{line.shown(2)} isn't a time such as 14:05 or 14:05:30, up to 168:00")

  Event { name: line.words[1], kind, is_fixed, time: i32(time) }
}

// Where an event's time is written, in the text that it was read from. It's the word after its
// name.
pub fn time_span(text: Str, event: Event) -> Span {
  var rest = Line(text, event.name.end, 0)
  rest.advance() catch _ { panic("the line has been read once already") }
  rest.words[0]
}

inline fn parse_gap(line: Line, find: fn([u8]) -> u32?) -> Gap {
  if not (4 <= line.word_count <= 5) {
    fail line.mistake("expected a line such as: gap FROM TO 4m30s +1 \"reason\"")
  }

  Gap {
    from: find_event(line, 1, find),
    to: find_event(line, 2, find),
    minimum: i32(parse_length(line, 3)),
    repeats: if line.word_count == 5 { i32(parse_repeats(line, 4)) } else { 0 },
    reason: line.reason else Span {},
    line: line.number,
  }
}

inline fn find_event(line: Line, word: Size, find: fn([u8]) -> u32?) -> u32 {
  find(line.word(word)) else fail line.mistake("there's no event {line.shown(word)}")
}

fn parse_length(line: Line, word: Size) -> times.Seconds {
  times.parse_length(line.word(word))
    else fail line.mistake("{line.shown(word)} isn't a length such as 4m30s, up to 168h")
}

fn parse_repeats(line: Line, word: Size) -> Repeats {
  if line.word(word).strip_prefix("+") is some(digits)
      and digits.parse_digits(10) is some(number)
      and Repeats.of(number) is some(count) {
    return count
  }

  fail line.mistake(
    "{line.shown(word)} isn't a number of repeats such as +1, up to +{times.max_seconds}"
  )
}
