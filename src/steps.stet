// A timetable as a sparse max-plus table, which has an entry for each gap and no others.
//
// A chain is a run of gaps, each starting at the event where the last one ended. Its weight is the
// time that it requires, less the time that the timetable gives it. That's minus its slack, so it's
// never positive. All chains between the same two scheduled times are given the same time, so the
// heaviest of them is the one that requires the most.
import ./maxplus { Weight, no_chain }
import ./timetable { Timetable }

// A chain of one gap. `gap` is its position in the timetable's list.
pub data Step { to: u32 = 0, repeats: u32 = 0, weight: Weight = 0, gap: u32 = 0 }

pub type Steps { starts: List<u32>, all: List<Step> }

pub fn Steps.new(timetable: Timetable) -> Steps {
  var starts = List.filled(timetable.events.size + 1, u32(0))
  for gap in timetable.gaps { starts[gap.from] += 1 }
  for event in 1..starts.size { starts[event] += starts[event - 1] }

  // Each row is filled from its end, which leaves `starts` at its start.
  var all = List.filled(timetable.gaps.size, Step {})
  for at, gap in reverse timetable.gaps {
    starts[gap.from] -= 1
    all[starts[gap.from]] = Step {
      to: u32(gap.to),
      repeats: u32(gap.repeats),
      weight: i32(max(-timetable.slack(gap), no_chain)),
      gap: u32(at),
    }
  }

  Steps { starts, all }
}

pub fn Steps.events(self) -> Size { @starts.size - 1 }

// An event's row of the table, in the order of the timetable's gaps.
pub inline fn Steps.leaving(self, event: Size) -> [Step] {
  @all[@starts[event]..@starts[event + 1]]
}
