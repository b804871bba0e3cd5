// Reads and writes lengths of time, such as 4m30s, and times of day, such as 14:05. Both are whole
// seconds.

// A week. Limiting what comes in lets lateness and slack share a 32-bit lane.
pub const max_seconds = 7 * 24 * 3600

pub type Seconds = Int where 0 <= it <= max_seconds

table Unit | letter: Ascii | seconds: Int {
  hour     | 'h'           | 3600
  minute   | 'm'           | 60
  second   | 's'           | 1
}

fn parse_count(digits: Str) -> Seconds? { Seconds.of(try digits.parse_digits(10)) }

// Each unit is optional, but they have to be in order, as in 1h30m or 90s.
pub fn parse_length(text: Str) -> Seconds? {
  if text.is_empty() { return none }
  var rest = text, total = 0
  for unit in Unit.all {
    (digits, some(after)) = rest.cut(unit.letter) else continue
    total += (try parse_count(digits)) * unit.seconds
    rest = after
  }

  if rest.is_empty() { Seconds.of(total) } else { none }
}

pub fn length_text(seconds: Size) -> Text {
  if seconds == 0 { return "0s" }
  var text = "", rest: Int = seconds
  for unit in Unit.all {
    if rest >= unit.seconds { text.add("{rest / unit.seconds}{Char(unit.letter)}") }
    rest %= unit.seconds
  }

  text
}

fn parse_sixtieths(digits: Str) -> Seconds? {
  count = try parse_count(digits)
  if digits.size == 2 and count < 60 { count } else { none }
}

// Reads 14:05 or 14:05:30. As in most timetables, 25:10 is ten past one on the next morning.
pub fn parse_clock(text: Str) -> Seconds? {
  (hours, some(rest)) = text.cut(':') else return none
  (minutes, seconds) = rest.cut(':')
  whole_minutes = (try parse_count(hours)) * 60 + (try parse_sixtieths(minutes))
  Seconds.of(whole_minutes * 60 + (try parse_sixtieths(seconds else "00")))
}

pub fn clock_text(seconds: Size) -> Text {
  "{(seconds / 3600).zero_pad(2)}:{(seconds / 60 % 60).zero_pad(2)}:{(seconds % 60).zero_pad(2)}"
}
