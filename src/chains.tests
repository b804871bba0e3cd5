import ./made_up { Scale }
import ./model

test "the longest chains equal those found gap by gap" (scale: Scale, seed: u64, ahead: u8) {
  timetable = made_up.any_timetable(scale, seed)
  repeats = Int(ahead) % 8
  longest = Longest(timetable, repeats)
  var band = Band(), entries = List.filled(scale.events, [u32(0); lanes])
  for from in 0..scale.events {
    if from % lanes == 0 {
      band.fill(timetable, longest, from)
      band.read(longest, 0, edit entries)
    }

    found = entries.map(column => Int(column[from % lanes]) - 1)
    expect found == model.longest_chains(timetable, from, repeats).map(seconds => seconds else -1)
  }
}
