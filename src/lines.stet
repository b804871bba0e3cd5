// Splits a timetable's lines into their words and reasons, without copying any.
import ./timetable { Span }

pub data Mistake { line: Size, message: Text }

// No line that's written correctly has more words than this.
const max_words = 5

// A place in the text, and the line before it, without its comment.
pub type Line {
  text: Str,
  pub readonly next_start: Size,
  pub readonly number: Size,
  pub readonly word_count: Size = 0,
  pub readonly words: [Span; max_words] = [Span {}; max_words],
  pub readonly reason: Span? = none,
}

const ordinary = ascii_set_where(c => c is ' '..='~' | '\t')
const end_of_word = ascii_set(" \t\"#\r\n")

pub fn Line.new(text: Str, next_start: Size, lines_before: Size) -> Line {
  Line { text, next_start, number: lines_before }
}

pub fn Line.mistake(self, message: Str) -> Mistake { Mistake { line: @number, message } }

pub inline fn Line.word(self, at: Size) -> [u8] { @text.bytes[@words[at].start..@words[at].end] }

pub fn Line.shown(self, at: Size) -> Str { @words[at].of(@text) }

// Whether the next line's first word begins with this letter.
pub inline fn Line.next_begins_with(self, letter: u8) -> Bool {
  for byte in @text.bytes[@next_start..] {
    if byte is not ' ' | '\t' { return byte == letter }
  }

  false
}

// Passes over the next line, without reading or checking it.
pub inline fn Line.skip(edit self) {
  @next_start = min(@next_start + @text.bytes[@next_start..].find_or_end('\n') + 1, @text.size)
  @number += 1
}

// Moves on to the next line.
pub fn Line.advance(edit self) {
  bytes = @text.bytes
  var at = @next_start, count: Size = 0
  (@number, @reason) = (@number + 1, none)
  end = @find_end()
  while at < end and bytes[at] != '#' {
    if bytes[at] is ' ' | '\t' {
      at += 1
    } else if bytes[at] == '"' {
      @read_reason(at + 1, end)
      break
    } else {
      start = at
      at += bytes[at..].find_in_or_end(end_of_word)
      if count < max_words { @words[count] = Span { start, end: at } }
      count += 1
    }
  }

  @word_count = count
}

// Returns where the next line ends, and moves `next_start` past its LF or CR LF.
inline fn Line.find_end(edit self) -> Size {
  bytes = @text.bytes
  var end = @next_start
  loop {
    end = bytes.skip(end, ordinary)
    if end == bytes.size or bytes[end] == '\n' {
      @next_start = min(end + 1, bytes.size)
      return end
    }

    if bytes[end..].starts_with("\r\n") {
      @next_start = end + 2
      return end
    }

    // Names and reasons are printed as they are, so they mustn't be able to drive a terminal.
    (char, size) = bytes.decode_char(end) else panic("a Str is UTF-8")
    if char.is_unsafe_to_print() { fail @mistake("there's a control character") }
    end += size
  }
}

inline fn Line.read_reason(edit self, start: Size, line_end: Size) {
  end = start + @text.bytes[start..].find_or_end('"')
  if end >= line_end { fail @mistake("the reason has no closing quote") }
  if end + 1 < line_end and not @text[end + 1..line_end].cut('#').0.is_blank() {
    fail @mistake("the reason has to come last")
  }

  @reason = Span { start, end }
}
