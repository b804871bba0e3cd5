expect parse_length("1h2m3s") == 3723
expect parse_length("90s") == 90
expect parse_length("168h") == max_seconds
expect length_text(270) == "4m30s"
expect length_text(3601) == "1h1s"
expect parse_clock("9:05") == 9 * 3600 + 300
expect parse_clock("25:10:07") == 25 * 3600 + 607
expect clock_text(9 * 3600 + 307) == "09:05:07"

test "what's written reads back the same" (seconds: Seconds) {
  expect parse_length(length_text(seconds)) == seconds
  expect parse_clock(clock_text(seconds)) == seconds
}

test "a length needs whole numbers and units, in order" {
  text = each(
    "",
    "5",
    "m",
    "-5m",
    "+5m",
    "1.5m",
    "5m3",
    "3s5m",
    "5m5m",
    "168h1s",
    "99999999999999999999s",
  )
  expect parse_length(text) is none
}

test "a time of day needs two digits for its minutes and seconds" {
  text =
    each("", "14", "14:5", "14:60", "14:05:", "14:05:60", ":05", "-1:00", "1:00:00:00", "168:01")
  expect parse_clock(text) is none
}

// The plain versions cut the text at each unit or colon.
fn plain_count(digits: Str) -> Seconds? { Seconds.of(try digits.parse_digits(10)) }

fn plain_length(text: Str) -> Seconds? {
  if text.is_empty() { return none }
  var rest = text, total = 0
  for unit in Unit.all {
    (digits, some(after)) = rest.cut(unit.letter) else continue
    total += (try plain_count(digits)) * unit.seconds
    rest = after
  }

  if rest.is_empty() { Seconds.of(total) } else { none }
}

fn plain_sixtieths(digits: Str) -> Seconds? {
  count = try plain_count(digits)
  if digits.size == 2 and count < 60 { count } else { none }
}

fn plain_clock(text: Str) -> Seconds? {
  (hours, some(rest)) = text.cut(':') else return none
  (minutes, seconds) = rest.cut(':')
  whole_minutes = (try plain_count(hours)) * 60 + (try plain_sixtieths(minutes))
  Seconds.of(whole_minutes * 60 + (try plain_sixtieths(seconds else "00")))
}

test "lengths and times are read as the plain versions read them" {
  parts = ["", "0", "07", "60", "168", "604800", ":", ":30", "h", "1m", "s", "+"]
  start = "{each(parts)}{each(parts)}"
  for third in parts {
    for fourth in parts {
      text = "{start}{third}{fourth}"
      expect parse_length(text) == plain_length(text)
      expect parse_clock(text) == plain_clock(text)
    }
  }
}
