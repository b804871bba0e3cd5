// Appends the cells of a long table's lines, as `unicode.format_table` would lay them out, but with
// no Text for each. A short cell is copied with a fixed size, and what's spare is then cut off.
import unicode
import ./times
import ./timetable { Span, Timetable }

// The spaces between two columns.
pub const gutter = 2

const short = 24

pub spec fn spaces(count: Int) -> [u8] { repeated_byte(' ', count) }
pub spec fn to_left(text: [u8], width: Int) -> [u8] { text + spaces(width - text.size) }
pub spec fn to_right(text: [u8], width: Int) -> [u8] { spaces(width - text.size) + text }

pub inline fn add_spaces(edit out: List<u8>, count: Size) {
  claim out == old out + spaces(count)

  if count > short { return out.grow_by(count, ' ') }
  end = out.size + count
  for _ in 0..short / 8 { out.put_le64(0x2020_2020_2020_2020) }
  out.truncate(end)
}

pub inline fn add_span(edit out: List<u8>, text: [u8], span: Span) {
  claim span.end <= text.size and out == old out + text[span.start..span.end]

  if span.end - span.start > short or span.start + short > text.size {
    return out.extend(text[span.start..span.end])
  }

  end = out.size + span.end - span.start
  out.extend(text[span.start..span.start + short])
  out.truncate(end)
}

// Times below this have two digits for their hours.
const hundred_hours = 100 * 3600

const digit_pairs = List.filled_by(100, n => u64(0x3030 + n / 10 + n % 10 * 256))

proof fn is_digit_pair(n: Int) {
  require 0 <= n < 100
  claim digit_pairs[n] < 1 << 16
  claim zero_padded(n, 2) == pair(digit_pairs[n])

  times.has_two_digits(n)
}

// Three pairs of digits, with colons between them.
inline fn add_pairs(edit out: List<u8>, hours: u64, minutes: u64, seconds: u64) {
  proved require hours < 1 << 16, minutes < 1 << 16, seconds < 1 << 16
  claim out == old out + pair(hours) + ":" + pair(minutes) + ":" + pair(seconds)

  colons: u64 = 0x0000_3a00_003a_0000
  out.put_le64(colons | hours | (minutes <<% 24) | (seconds <<% 48))
}

spec fn pair(digits: u64) -> [u8] { [u8.wrap(digits), u8.wrap(digits >> 8)] }

pub inline fn add_clock(edit out: List<u8>, seconds: Size, width: Size) {
  claim out == old out + to_left(times.clock(seconds), width)

  end = out.size + width
  if seconds < hundred_hours {
    proof {
      is_digit_pair(seconds / 3600)
      is_digit_pair(seconds / 60 % 60)
      is_digit_pair(seconds % 60)
    }

    (hours, minutes) = (digit_pairs[seconds / 3600], digit_pairs[seconds / 60 % 60])
    add_pairs(edit out, hours, minutes, digit_pairs[seconds % 60])
  } else {
    out.extend(times.clock_text(seconds))
  }

  add_spaces(edit out, end - out.size)
}

type WordSize = u8 where it <= 8

// Up to eight bytes of text.
data Word { bytes: u64, size: WordSize }

spec fn Word.text(self) -> [u8] {
  opaque

  claim result.size == @size

  @bytes.le_bytes()[..@size]
}

// The hours of a length, or the rest of it.
spec fn length_part(seconds: Int) -> [u8] {
  if seconds == 0 { [] } else { times.length(seconds) }
}

fn word_for(seconds: Size) -> Word {
  claim result.text() == length_part(seconds)

  text = if seconds == 0 { "" } else { times.length_text(seconds) }
  Word { bytes: text.bytes.load_le64_padded(), size: u8(text.size) }
}

type LengthParts { whole_hours: List<Word>, under_an_hour: List<Word> }
  claim every hours, word in @whole_hours { word.text() == length_part(3600 * hours) }
  claim every seconds, word in @under_an_hour { word.text() == length_part(seconds) }

fn LengthParts.new() -> LengthParts {
  LengthParts {
    whole_hours: List.filled_by(100, hours => word_for(3600 * hours)),
    under_an_hour: List.filled_by(3600, seconds => word_for(seconds)),
  }
}

const length_parts = LengthParts()

inline fn LengthParts.words(self, seconds: Size) -> (Word, Word) {
  claim seconds == 0 or result.0.text() + result.1.text() == times.length(seconds)

  (@whole_hours[seconds / 3600], @under_an_hour[seconds % 3600])
}

pub inline fn length_width(seconds: Size) -> Size {
  claim result == times.length(seconds).size

  if seconds == 0 or seconds >= hundred_hours { return times.length_text(seconds).size }
  (hours, rest) = length_parts.words(seconds)
  Int(hours.size) + rest.size
}

// A length is aligned to the right.
pub inline fn add_length(edit out: List<u8>, seconds: Size, width: Size) {
  claim out == old out + to_right(times.length(seconds), width)

  if seconds == 0 or seconds >= hundred_hours {
    return add_to_right(edit out, times.length_text(seconds), width)
  }

  add_spaces(edit out, width - length_width(seconds))
  (hours, rest) = length_parts.words(seconds)
  add_word(edit out, hours)
  add_word(edit out, rest)
}

inline fn add_word(edit out: List<u8>, word: Word) {
  claim out == old out + word.text()

  end = out.size + word.size
  out.put_le64(word.bytes)
  out.truncate(end)
}

pub fn add_to_right(edit out: List<u8>, ascii: Str, width: Size) {
  claim out == old out + to_right(ascii, width)

  add_spaces(edit out, width - ascii.size)
  out.extend(ascii)
}

// How many columns of a terminal each event's name takes.
pub fn name_widths(timetable: Timetable) -> List<Size> {
  is_ascii = timetable.text.bytes.is_ascii()
  timetable.events.map(event => {
    Span { start, end } = event.name
    Size(if is_ascii { end - start } else { unicode.display_width(timetable.text[start..end]) })
  })
}
