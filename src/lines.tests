data PlainLine { words: List<Str>, reason: Str? }

const end_of_words = ascii_set("\"#")

fn plain_line(number: Size, text: Str) -> PlainLine {
  for char in text.chars {
    if char.is_unsafe_to_print() and char != '\t' {
      fail Mistake { line: number, message: "there's a control character" }
    }
  }

  end = text.find_in(end_of_words) else text.size
  words = text[..end].words().list()
  quoted = text[end..].strip_prefix("\"") else return PlainLine { words, reason: none }
  (reason, some(rest)) = quoted.cut('"')
    else fail Mistake { line: number, message: "the reason has no closing quote" }

  if not rest.cut('#').0.is_blank() {
    fail Mistake { line: number, message: "the reason has to come last" }
  }

  PlainLine { words, reason }
}

test "lines are split as the plain version splits them" (choices: List<u8>) {
  common = ["a", "gap b c ", " ", "\t", "\n", "\r\n", "#", "\"a #1\"", "é", "\u{a0}"]
  rare = ["\"", "\r", "\u{c}", "\u{7f}", "\u{202e}"]
  var text = ""
  for choice in choices {
    text.add(
      if choice < 200 { common[Int(choice) % common.size] } else { rare[Int(choice) % rare.size] }
    )
  }

  var line = Line(text, 0, 0)
  for index, written in text.lines() {
    plain = plain_line(index + 1, written) catch expected {
      line.advance() catch found {
        expect found == expected
        return
      }

      panic("the line was accepted")
    }

    line.advance()
    expect line.word_count == plain.words.size
    for at, word in plain.words.first_items(max_words) { expect line.shown(at) == word }
    expect (line.reason is none) == (plain.reason is none)
    if line.reason is some(reason) { expect plain.reason == reason.of(text) }
  }

  expect line.next_start == text.size
}
