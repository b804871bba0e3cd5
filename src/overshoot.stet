// Decides when `move` warns. Rounding adds up along tight gaps, so it can take a time much further
// than any move that was asked for.
import ./moves { Move, Shift }
import ./timetable { Timetable }

// A time has overshot if it moves at least this many seconds further than the longest move.
const least_excess = 60

pub data Overshoot {
  furthest: Size,      // the event that moved furthest, or of several, the first in the file
  distance: Int,       // how far it moved
  unnamed_moved: Int,  // how many events moved without being named, by any amount
}

// Returns none if no time has overshot, and so there's nothing to warn of.
pub fn find(timetable: Timetable, asked: [Move], shifts: [Shift]) -> Overshoot? {
  longest_move = try asked.map(move => move.shift.abs()).max()
  furthest = try List
    .filled_by(shifts.size, event => event)
    .filter(event => shifts[event].abs() >= longest_move + least_excess)
    .min_by(event => (-Int(shifts[event].abs()), timetable.place_in_file(event)))

  Overshoot {
    furthest,
    distance: shifts[furthest].abs(),
    unnamed_moved: shifts.count(shift => shift != 0) - asked.count(move => move.shift != 0),
  }
}
