import ./model { Scale }

// Adds up minimum gaps from one event, with no regard to scheduled times. Events are in running
// order.
fn plain_longest(timetable: Timetable, from: Int, repeats: Int) -> List<Int?> {
  no_chains: List<Int?> = List.filled(timetable.events.size, none)
  var required = List.filled(repeats + 1, no_chains)
  required[0][from] = 0
  gaps = timetable.gaps.sorted_by(gap => gap.to)
  for repeat in 0..=repeats {
    for gap in gaps {
      if gap.repeats > repeat { continue }
      so_far = required[repeat - gap.repeats][gap.from] else continue
      required[repeat][gap.to] = max(required[repeat][gap.to] else 0, so_far + gap.minimum)
    }
  }

  required[repeats]
}

test "the longest chains equal those found gap by gap" (scale: Scale, seed: u64, ahead: u8) {
  timetable = model.any_timetable(scale, seed)
  repeats = Int(ahead) % 8
  longest = Longest(timetable, repeats)
  for from in 0..scale.events {
    found = List.filled_by(scale.events, to => longest.required(timetable, from, to))
    expect found == plain_longest(timetable, from, repeats)
  }
}
