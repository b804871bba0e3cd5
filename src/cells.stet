// Appends the cells of a long table's lines, as `unicode.format_table` would lay them out, but with
// no Text for each. A short cell is copied with a fixed size, and what's spare is then cut off.
import unicode
import ./times
import ./timetable { Span, Timetable }

// The spaces between two columns.
pub const gutter = 2

const short = 24

pub inline fn add_spaces(edit out: List<u8>, count: Size) {
  if count > short { return out.grow_by(count, ' ') }
  end = out.size + count
  for _ in 0..short / 8 { out.put_le64(0x2020_2020_2020_2020) }
  out.truncate(end)
}

pub inline fn add_span(edit out: List<u8>, text: [u8], span: Span) {
  if span.end - span.start > short or span.start + short > text.size {
    return out.extend(text[span.start..span.end])
  }

  end = out.size + span.end - span.start
  out.extend(text[span.start..span.start + short])
  out.truncate(end)
}

// Times below this have two digits for their hours.
const hundred_hours = 100 * 3600

const digit_pairs = List.filled_by(100, n => u64(0x3030 + n / 10 + n % 10 * 256))

pub inline fn add_clock(edit out: List<u8>, seconds: Size, width: Size) {
  end = out.size + width
  if seconds < hundred_hours {
    colons: u64 = 0x0000_3a00_003a_0000
    (hours, minutes) = (digit_pairs[seconds / 3600], digit_pairs[seconds / 60 % 60])
    out.put_le64(colons | hours | (minutes <<% 24) | (digit_pairs[seconds % 60] <<% 48))
  } else {
    out.extend(times.clock_text(seconds))
  }

  add_spaces(edit out, end - out.size)
}

// Up to eight bytes of text.
data Word { bytes: u64, size: u8 }

fn word_for(seconds: Size) -> Word {
  text = if seconds == 0 { "" } else { times.length_text(seconds) }
  Word { bytes: text.bytes.load_le64_padded(), size: u8(text.size) }
}

const whole_hours = List.filled_by(100, hours => word_for(3600 * hours))
const under_an_hour = List.filled_by(3600, seconds => word_for(seconds))

pub inline fn length_width(seconds: Size) -> Size {
  if seconds == 0 or seconds >= hundred_hours { return times.length_text(seconds).size }
  Int(whole_hours[seconds / 3600].size) + under_an_hour[seconds % 3600].size
}

// A length is aligned to the right.
pub inline fn add_length(edit out: List<u8>, seconds: Size, width: Size) {
  if seconds == 0 or seconds >= hundred_hours {
    return add_to_right(edit out, times.length_text(seconds), width)
  }

  add_spaces(edit out, width - length_width(seconds))
  add_word(edit out, whole_hours[seconds / 3600])
  add_word(edit out, under_an_hour[seconds % 3600])
}

inline fn add_word(edit out: List<u8>, word: Word) {
  end = out.size + word.size
  out.put_le64(word.bytes)
  out.truncate(end)
}

pub fn add_to_right(edit out: List<u8>, ascii: Str, width: Size) {
  add_spaces(edit out, width - ascii.size)
  out.extend(ascii)
}

// How many columns of a terminal each event's name takes.
pub fn name_widths(timetable: Timetable) -> List<Size> {
  is_ascii = timetable.text.bytes.is_ascii()
  timetable.events.map(event => {
    Span { start, end } = event.name
    Size(if is_ascii { end - start } else { unicode.display_width(timetable.text[start..end]) })
  })
}
