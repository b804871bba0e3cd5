import ./lines { Mistake }

const sample = "\u{feff}# A shuttle\r\ngap in out 2m +1 \"turn tram #7\" # tight\n\nrepeat\t10m\ndepart out 9:00 # early\narrive in 9:07:30\ngap out in 7m"

test "every part of the format is read" {
  draft = parse(sample)
  expect draft.period == 600
  expect draft.events.map(event => event.name.of(sample)) == ["out", "in"]
  expect draft.events.map(event => Event { ..event, name: Span {} })
    == [Event { kind: :departure, time: 32_400 }, Event { kind: :arrival, time: 32_850 }]
  expect draft.gaps.map(gap => gap.reason.of(sample)) == ["turn tram #7", ""]
  expect draft.gaps.map(gap => Gap { ..gap, reason: Span {} }) == [
    Gap { from: 1, to: 0, minimum: 120, repeats: 1, line: 2 },
    Gap { from: 0, to: 1, minimum: 420, line: 7 },
  ]
}

fn mistake_in(line: Str) -> Text {
  _ = parse("repeat 10m\ndepart a 9:00\n{line}") catch Mistake(e) { return "{e.line}: {e.message}" }
  "accepted"
}

expect mistake_in("leave b 9:00") == "3: expected repeat, depart, arrive or gap"
expect mistake_in("repeat 5m") == "3: there's already a repeat line"
expect mistake_in("arrive a 9:05") == "3: there's already an event a"
expect mistake_in("arrive b") == "3: expected a line such as: arrive NAME 14:05"
expect mistake_in("arrive b 9") == "3: 9 isn't a time such as 14:05 or 14:05:30, up to 168:00"
expect mistake_in("arrive b 9:05 \"x\"") == "3: only a gap has a reason in quotes"
expect mistake_in("arrive \u{1b}[2J 9:05") == "3: there's a control character"
expect mistake_in("gap a a") == "3: expected a line such as: gap FROM TO 4m30s +1 \"reason\""
expect mistake_in("gap a b 1m") == "3: there's no event b"
expect mistake_in("gap a a -1m +1") == "3: -1m isn't a length such as 4m30s, up to 168h"
expect mistake_in("gap a a 4m 30s") == "3: 30s isn't a number of repeats such as +1, up to +604800"
expect mistake_in("gap a a 4m \"turn") == "3: the reason has no closing quote"
expect mistake_in("gap a a 4m \"turn\" +1") == "3: the reason has to come last"
expect parse("repeat 0s") fails Mistake { line: 1, .. }
expect parse("") fails NoPeriod {}

test "damaged input is read or refused, without a panic" (position: u16, new_byte: u8?) {
  var input = copy sample.bytes
  index = Int(position) % input.size
  if new_byte is some(byte) { input[index] = byte } else { input.truncate(index) }
  _ = parse(input.utf8_lossy()) catch _ { return }
}

test "pieces of any size give the same draft, and are refused just when there's a mistake" {
  extra = each(" ", "\n", "\n \t", "\r", "\"", "#", "g", "é", "\nrepeat 1h\n", "\narrive in 1:00\n")
  for position in byte_order_mark.size..=sample.size {
    var input: Text = sample
    input.insert(position, extra)
    for piece_size in [0, 20, 60] { check_pieces(input, piece_size) }
  }
}

fn check_pieces(input: Str, piece_size: Size) {
  find_first_mistake(input) catch e {
    if e is Mistake(_) {
      expect parse(input, piece_size) fails Mistake { .. }
      return
    }
  }

  if not input.lines().any(line => line.words().first() == "repeat") {
    expect parse(input, piece_size) fails NoPeriod {}
    return
  }

  expect parse(input, piece_size) == parse(input)
}

expect mistake_in("gap a b 1m\ngap a a 1m \"") == "4: the reason has no closing quote"
expect mistake_in("arrive a 9:00\nleave") == "3: there's already an event a"
expect mistake_in("gaps a a 1m +1") == "3: expected repeat, depart, arrive or gap"

test "up to two byte order marks are passed over" {
  expect parse(byte_order_mark.repeat(each(0, 1, 2)) + "repeat 1m").period == 60
  expect parse(byte_order_mark.repeat(3) + "repeat 1m") fails Mistake { line: 1, .. }
}

test "an indented line isn't lost" {
  indent = each(" ", "\t", " \t ")
  draft = parse("{indent}repeat 10m\n{indent}depart a 9:00\n{indent}gap a a 1m +1")
  expect draft.events.size == 1
  expect draft.gaps == [Gap { from: 0, to: 0, minimum: 60, repeats: 1, line: 3 }]
}

test "a time is fixed just when the word comes after it" {
  draft = parse("repeat 1h\ndepart a 9:00 fixed# train\narrive b 9:05\tfixed\r\ndepart fixed 9:10")
  expect draft.events.map(event => event.is_fixed) == [true, true, false]
}

expect mistake_in("arrive b 9:05 Fixed") == "3: expected a line such as: arrive NAME 14:05"
expect mistake_in("arrive b fixed 9:05") == "3: expected a line such as: arrive NAME 14:05"
expect mistake_in("arrive b 9:05 fixed fixed") == "3: expected a line such as: arrive NAME 14:05"
