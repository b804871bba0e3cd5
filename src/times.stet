// Reads and writes lengths of time, such as 4m30s, and times of day, such as 14:05. Both are whole
// seconds.

// A week. Limiting what comes in lets lateness and slack share a 32-bit lane.
pub const max_seconds = 7 * 24 * 3600

pub type Seconds = Int where 0 <= it <= max_seconds

table Unit | letter: Ascii | seconds: Int {
  hour     | 'h'           | 3600
  minute   | 'm'           | 60
  second   | 's'           | 1
}

// Reads the digits at `at`, and moves past them.
inline fn read_count(text: [u8], edit at: Size) -> Seconds? {
  start = at
  var count: Seconds = 0
  while at < text.size and text[at].is_digit() {
    count = try Seconds.of(count * 10 + Int(text[at] - '0'))
    at += 1
  }

  if at == start { none } else { count }
}

// Each unit is optional, but they have to be in order, as in 1h30m or 90s.
pub fn parse_length(text: [u8]) -> Seconds? {
  var at: Size = 0, total = 0, last_unit = max_seconds
  loop {
    count = try read_count(text, edit at)
    letter = try text.get(at)
    unit = (try Unit.all.first_where(unit => unit.letter == letter)).seconds
    if unit >= last_unit { return none }
    (at, total, last_unit) = (at + 1, total + count * unit, unit)
    if at == text.size { return Seconds.of(total) }
  }
}

// A length, as it's printed.
pub spec fn length(seconds: Int) -> [u8] {
  opaque

  if seconds == 0 { return "0s" }
  counted(seconds / 3600, 'h') + counted(seconds % 3600 / 60, 'm') + counted(seconds % 60, 's')
}

spec fn counted(count: Int, letter: u8) -> [u8] {
  if count > 0 { signed_decimal(count) + [letter] } else { [] }
}

pub fn length_text(seconds: Size) -> Text {
  claim result == length(seconds)

  if seconds == 0 { return "0s" }
  var text = "", rest: Int = seconds
  for unit in Unit.all {
    if rest >= unit.seconds { text.add("{rest / unit.seconds}{Char(unit.letter)}") }
    rest %= unit.seconds
  }

  text
}

// Reads a colon and two digits at `at`, and moves past them.
inline fn read_sixtieths(text: [u8], edit at: Size) -> Seconds? {
  end = at + 3
  if (try text.get(at)) != ':' { return none }
  at += 1
  count = try read_count(text, edit at)
  if at == end and count < 60 { count } else { none }
}

// Reads 14:05 or 14:05:30. As in most timetables, 25:10 is ten past one on the next morning.
pub fn parse_clock(text: [u8]) -> Seconds? {
  var at: Size = 0
  hours = try read_count(text, edit at)
  minutes = try read_sixtieths(text, edit at)
  seconds = if at == text.size { 0 } else { try read_sixtieths(text, edit at) }
  if at == text.size { Seconds.of(hours * 3600 + minutes * 60 + seconds) } else { none }
}

// A time of day, as it's printed.
pub spec fn clock(seconds: Int) -> [u8] {
  opaque

  zero_padded(seconds / 3600, 2)
    + ":"
    + zero_padded(seconds / 60 % 60, 2)
    + ":"
    + zero_padded(seconds % 60, 2)
}

// The time that a person takes text such as 14:05:30 to mean.
pub spec fn time_shown(text: [u8]) -> Int? {
  end = text.size
  if end < 8 or text[end - 6] != ':' or text[end - 3] != ':' { return none }
  hours = try parsed_int(text[..end - 6])
  minutes = try parsed_int(text[end - 5..end - 3])
  seconds = try parsed_int(text[end - 2..])
  if 0 <= minutes < 60 and 0 <= seconds < 60 { (hours * 60 + minutes) * 60 + seconds } else { none }
}

pub proof fn clock_shows_its_time(seconds: Int) {
  require 0 <= seconds <= Int.max_value()
  claim time_shown(clock(seconds)) == seconds
}

pub proof fn has_two_digits(n: Int) {
  require 0 <= n < 100
  claim zero_padded(n, 2) == [u8(48 + n / 10), u8(48 + n % 10)]
}

pub fn clock_text(seconds: Size) -> Text {
  claim result == clock(seconds)

  "{(seconds / 3600).zero_pad(2)}:{(seconds / 60 % 60).zero_pad(2)}:{(seconds % 60).zero_pad(2)}"
}
