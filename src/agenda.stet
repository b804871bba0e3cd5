// The events that still have to be visited, as a bit for each. A product with a sparse table then
// spends its time only on the events that are reached.
import masks

pub type Agenda { words: List<u64> }

pub spec fn Agenda.has(self, event: Int) -> Bool {
  opaque

  0 <= event / 64 < @words.size and event >= 0 and has_bit(@words[event / 64], event % 64)
}

pub fn Agenda.new(events: Size) -> Agenda {
  claim every event: Size { not result.has(event) }

  Agenda { words: List.filled(events.ceil_div(64), 0) }
}

pub inline fn Agenda.add(edit self, event: Size) {
  claim every other: Size { @has(other) == (other == event or (old self).has(other)) }

  @words[event / 64] |= u64(1) << (event % 64)
}

// How many steps it takes to look right through it.
pub inline fn Agenda.scan_cost(self) -> Size { @words.size }

// Removes and returns the first event from `start` on.
pub inline fn Agenda.take_next(edit self, start: Size) -> Size? {
  claim if result is some(event) { event >= start and (old self).has(event) }
  claim every other: Size {
    if other >= start and (old self).has(other) { result is some(event) and event <= other }
  }

  claim every other: Size { @has(other) == (result != other and (old self).has(other)) }

  var at = start / 64
  var due = (try @words.get(at)) & (u64.max_value() <<% (start % 64))
  while due == 0 {
    invariant every k in 0..64 {
      has_bit(due, k) == (has_bit(@words[at], k) and at * 64 + k >= start)
    }

    at += 1
    due = try @words.get(at)
  }

  bit = masks.first_set_bit(due)
  @words[at] ^= u64(1) << bit
  at * 64 + bit
}

test "events are taken once each, in order" {
  var agenda = Agenda(200)
  for event in [199, 3, 64, 3, 63] { agenda.add(event) }
  expect agenda.take_next(4) == 63
  expect agenda.take_next(63) == 64
  expect agenda.take_next(64) == 199
  expect agenda.take_next(199) is none
  expect agenda.take_next(0) == 3
  expect agenda.take_next(0) is none
}
