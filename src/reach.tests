import ./made_up { Scale }
import ./model

// With few passes, some bands or all of them are left to searches.
test "the counts equal those in the whole closure, however they're found" (
  scale: Scale,
  seed: u64,
  late: u8,
) {
  timetable = made_up.any_timetable(scale, seed)
  size = timetable.events.size
  gaps = timetable.gaps.map(gap => (Int(gap.from), Int(gap.to), -timetable.slack(gap)))
  whole = model.closure(size, gaps)
  departures =
    List.filled_by(size, event => Size(event)).filter(event => timetable.is_departure(event))
  var expected = List.filled(size, u32(0))
  for from in departures {
    expected[from] = u32(departures.count(to => whole[from][to] + Int(late) > 0))
  }

  for max_passes in [0, 1, search.max_passes] {
    expect counts(timetable, Steps(timetable), Int(late), max_passes) == expected
  }
}
