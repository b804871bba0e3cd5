expect parse_length("1h2m3s") == 3723
expect parse_length("90s") == 90
expect parse_length("168h") == max_seconds
expect length_text(270) == "4m30s"
expect length_text(3601) == "1h1s"
expect parse_clock("9:05") == 9 * 3600 + 300
expect parse_clock("25:10:07") == 25 * 3600 + 607
expect clock_text(9 * 3600 + 307) == "09:05:07"

test "what's written reads back the same" (seconds: Seconds) {
  expect parse_length(length_text(seconds)) == seconds
  expect parse_clock(clock_text(seconds)) == seconds
}

test "a length needs whole numbers and units, in order" {
  text = each(
    "",
    "5",
    "m",
    "-5m",
    "+5m",
    "1.5m",
    "5m3",
    "3s5m",
    "5m5m",
    "168h1s",
    "99999999999999999999s",
  )
  expect parse_length(text) is none
}

test "a time of day needs two digits for its minutes and seconds" {
  text =
    each("", "14", "14:5", "14:60", "14:05:", "14:05:60", ":05", "-1:00", "1:00:00:00", "168:01")
  expect parse_clock(text) is none
}
