// A timetable as a sparse max-plus table, which has an entry for each gap and no others.
//
// A chain is a run of gaps, each starting at the event where the last one ended. Its weight is the
// time that it requires, less the time that the timetable gives it. That's minus its slack, so it's
// never positive. All chains between the same two scheduled times are given the same time, so the
// heaviest of them is the one that requires the most.
import ./maxplus { Weight, no_chain }
import ./timetable { Gap, Timetable }

// A chain of one gap. `gap` is its position in the timetable's list.
pub data Step { to: u32 = 0, repeats: u32 = 0, weight: Weight = 0, gap: u32 = 0 }

pub type Steps { starts: List<u32>, all: List<Step> }

pub spec fn Steps.row(self, event: Int) -> [Step] {
  is_row = 0 <= event < @starts.size - 1 and @starts[event] <= @starts[event + 1] <= @all.size
  if is_row { @all[@starts[event]..@starts[event + 1]] } else { [] }
}

// Whether this stands for one of the timetable's gaps, which starts at `from`.
pub spec fn Step.is_gap_from(self, timetable: Timetable, from: Int) -> Bool {
  @gap < timetable.gaps.size
    and timetable.gaps[@gap].from == from
    and timetable.gaps[@gap].to == @to
    and timetable.gaps[@gap].repeats == @repeats
    and @weight == max(-timetable.slack_at(@gap), no_chain)
}

// Every entry is a gap, with its weight, and every gap has an entry.
pub spec fn Steps.is_table_of(self, timetable: Timetable) -> Bool {
  @starts.size == timetable.events.size + 1
    and (every event in 0..timetable.events.size {
      every step in @row(event) { step.is_gap_from(timetable, event) }
    })
    and every at, gap in timetable.gaps {
      any step in @row(gap.from) { step.gap == at }
    }
}

// How many of the first `count` gaps start at this event.
spec fn row_size(gaps: [Gap], count: Int, event: Int) -> Int {
  require 0 <= count <= gaps.size
  claim result >= 0

  if count == 0 {
    0
  } else {
    row_size(gaps, count - 1, event) + Int(gaps[count - 1].from == event)
  }
}

spec fn row_start(ends: [u32], event: Int) -> Int {
  if 0 < event <= ends.size { ends[event - 1] } else { 0 }
}

pub fn Steps.new(timetable: Timetable) -> Steps {
  claim result.is_table_of(timetable)

  // Each row is filled from its end, which leaves `starts` at its start.
  var starts = row_ends(timetable)
  var all = List.filled(timetable.gaps.size, Step {})
  spec ends = starts
  spec var slots = range_list(0, timetable.gaps.size)
  for at, gap in reverse timetable.gaps {
    invariant every e in 0..starts.size {
      starts[e] == row_start(ends, e) + row_size(timetable.gaps, at, e) and starts[e] <= ends[e]
    }

    invariant every e in 0..starts.size {
      every i in starts[e]..ends[e] { all[i].is_gap_from(timetable, e) }
    }

    invariant every k in at..slots.size {
      starts[timetable.gaps[k].from] <= slots[k] < ends[timetable.gaps[k].from]
        and all[slots[k]].gap == k
    }

    starts[gap.from] -= 1
    spec slots = slots.with_item_at(at, starts[gap.from])
    all[starts[gap.from]] = Step {
      to: u32(gap.to),
      repeats: u32(gap.repeats),
      weight: i32(max(-timetable.slack(gap), no_chain)),
      gap: u32(at),
    }

    prove all[starts[gap.from]].is_gap_from(timetable, gap.from)
  }

  steps = Steps { starts, all }

  steps
}

// Where each event's row ends, and then the table's size.
inline fn row_ends(timetable: Timetable) -> List<u32> {
  spec gaps = timetable.gaps
  claim result.size == timetable.events.size + 1
  claim every e in 0..result.size {
    result[e] == row_start(result, e) + row_size(gaps, gaps.size, e)
  }

  claim every e in 0..result.size {
    result[e] <= gaps.size and every d in 0..e { result[d] <= result[e] }
  }

  var ends = List.filled(timetable.events.size + 1, u32(0))
  for done, gap in timetable.gaps {
    invariant every e in 0..ends.size { ends[e] == row_size(gaps, done, e) }

    ends[gap.from] += 1
  }

  proof rows_add_up(gaps, gaps.size, 0)
  for event in 1..ends.size {
    // Entries from `event` on are still the rows' sizes.
    invariant every e in event..ends.size { ends[e] == row_size(gaps, gaps.size, e) }

    // Those before it are their ends.
    invariant every e in 0..event { ends[e] == row_start(ends, e) + row_size(gaps, gaps.size, e) }
    invariant ends[event - 1] == gaps.count(gap => gap.from < event)
    invariant every e in 0..event {
      ends[e] <= gaps.size and every d in 0..e { ends[d] <= ends[e] }
    }

    ends[event] += ends[event - 1]
  }

  ends
}

proof fn rows_add_up(gaps: [Gap], count: Int, event: Int) {
  require 0 <= count <= gaps.size
  claim gaps[..count].count(gap => gap.from < event + 1)
    == gaps[..count].count(gap => gap.from < event) + row_size(gaps, count, event)

  if count > 0 { rows_add_up(gaps, count - 1, event) }
}

pub fn Steps.events(self) -> Size { @starts.size - 1 }

// An event's row of the table, in the order of the timetable's gaps.
pub inline fn Steps.leaving(self, event: Size) -> [Step] {
  claim result == @row(event)

  @all[@starts[event]..@starts[event + 1]]
}
