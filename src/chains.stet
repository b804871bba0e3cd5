// The longest chain from each event to each event a fixed number of repeats later.
//
// That table can be very large, so it's made a band of rows at a time. Each row of a band has a
// vector lane, and the band is multiplied by the sparse table of steps once for each repeat.
import sorted { SortedMap }
import ./maxplus { Lanes, Weight, lanes, no_chain, no_chains }
import ./steps { Steps }
import ./times
import ./timetable { Repeats, Timetable }

// A column of a band, followed by a chain of this weight.
data Term { column: u32, weight: Weight = 0 }

// No chain ever reaches a band's first column.
const unreached = Term { column: 0 }

// A gap into a later repeat, where it fills the column `to`.
data Crossing { from: Term, to: u32 }

type EndTime = i32 where -times.max_seconds <= it <= 2 * times.max_seconds
type StartTime = i32 where 0 <= it <= times.max_seconds

// The chains to an event end at this time, plus their weight in this column.
data Ending { column: u32, time: EndTime }

// Most events wait for just one other, so they can share its column. After its first column, a band
// has one for each gap from an earlier repeat, and then one for each place where two chains merge.
pub type Longest {
  repeats: Repeats,
  steps: Steps,
  terms: List<Term>,         // for each event
  entry_columns: List<u32>,  // for each gap, if it crosses into a later repeat
  first_merge: Size = 1,
  merges: List<(Term, Term)> = [],
  crossings: Map<Int, List<Crossing>> = Map(),  // by how many repeats they span
  endings: List<Ending> = [],                   // for each event
}
  claim @first_merge > 0 and reads_earlier_columns(@merges, @first_merge)
  claim every term in @terms { term.column < @first_merge + @merges.size }
  claim every column in @entry_columns { column < @first_merge }

// Looking no more than a week ahead keeps every chain's weight far above `no_chain`.
pub fn is_in_reach(timetable: Timetable, repeats: Repeats) -> Bool {
  repeats * timetable.period <= times.max_seconds
}

pub fn Longest.new(timetable: Timetable, repeats: Repeats) -> Longest {
  require is_in_reach(timetable, repeats)

  var longest = Longest {
    repeats,
    steps: Steps(timetable),
    terms: List.filled(timetable.events.size, unreached),
    entry_columns: List.filled(timetable.gaps.size, 0),
  }

  longest.lay_out(timetable)
  longest
}

fn Longest.lay_out(edit self, timetable: Timetable) {
  for at, gap in timetable.gaps {
    if gap.repeats == 0 { continue }
    @entry_columns[at] = u32(@first_merge)
    @first_merge += 1
  }

  for at, gap in timetable.gaps {
    if gap.repeats > 0 { @lead_to(gap.to, Term { column: @entry_columns[at] }) }
  }

  for event in 0..@terms.size {
    // An event needs a column of its own if it waits for nothing, or if a chain of no gaps counts.
    if @terms[event] == unreached or @repeats == 0 { @merge(event, unreached) }
    Term { column, weight } = @terms[event]
    @endings.push(Ending { column, time: i32(timetable.scheduled(event, @repeats) + weight) })
    for i in 0..@steps.leaving(event).size {
      step = @steps.leaving(event)[i]
      from = Term { column, weight: maxplus.joined(weight, step.weight) }
      if step.repeats == 0 {
        @lead_to(step.to, from)
      } else {
        crossing = Crossing { from, to: @entry_columns[step.gap] }
        @crossings.get_or_insert(step.repeats, []).push(crossing)
      }
    }
  }
}

fn Longest.lead_to(edit self, event: Size, term: Term) {
  proved require term.column < @first_merge + @merges.size

  if @terms[event] == unreached { @terms[event] = term } else { @merge(event, term) }
}

fn Longest.merge(edit self, event: Size, term: Term) {
  proved require term.column < @first_merge + @merges.size

  @merges.push((@terms[event], term))
  @terms[event] = Term { column: u32(@first_merge + @merges.size - 1) }
}

// No chain requires more time than this.
pub fn Longest.upper_bound(self, timetable: Timetable) -> Size {
  if timetable.events.is_empty() { return 0 }
  timetable.scheduled(timetable.events.size - 1, @repeats) - timetable.scheduled(0, 0)
}

// The rows of up to `lanes` events. One Band can be filled again and again.
pub type Band { columns: List<Lanes>, start_times: [StartTime; lanes] }

pub fn Band.new() -> Band { Band { columns: [], start_times: [0; lanes] } }

// Fills the band with the rows of the events from `first` on.
pub simd fn Band.fill(edit self, timetable: Timetable, longest: Longest, first: Size) {
  @columns.clear()
  @columns.grow_to(longest.first_merge + longest.merges.size, no_chains)
  var entering = SortedMap<Int, List<(u32, Lanes)>>()
  for lane in 0..min(lanes, timetable.events.size - first) {
    @start_times[lane] = i32(timetable.scheduled(first + lane, 0))
    longest.set_off(first + lane, (repeat, column, weight) => {
      var entry = no_chains
      entry[lane] = weight
      if repeat == 0 {
        @columns[column] = maxplus.raised(@columns[column], entry, 0)
      } else if repeat <= longest.repeats {
        entering.get_or_insert(repeat, []).push((column, entry))
      }
    })
  }

  multiply(edit @columns, longest.merges, keeps_old: true)
  var repeat = 0
  while repeat < longest.repeats {
    for span, crossings in longest.crossings {
      if repeat + span > longest.repeats { continue }
      var later = entering.remove(repeat + span) else []
      later.reserve(crossings.size)
      for Crossing { from, to } in crossings {
        entry = maxplus.raised(no_chains, @columns[from.column], from.weight)
        if maxplus.is_any_heavier(entry, no_chains) { later.push((to, entry)) }
      }

      if not later.is_empty() { _ = entering.put(repeat + span, later) }
    }

    next = entering.pop_first() else return @columns.fill(no_chains)
    repeat = next.key
    @columns[..longest.first_merge].fill(no_chains)
    for (column, entry) in next.value {
      @columns[column] = maxplus.raised(@columns[column], entry, 0)
    }

    multiply(edit @columns, longest.merges, keeps_old: false)
  }
}

// Whether a merge's column is the max-plus sum of its two terms, and of what it had to begin with.
spec fn is_merged(columns: [Lanes], column: Int, terms: (Term, Term), had: Lanes) -> Bool {
  (first, second) = terms
  first.column < column
    and second.column < column
    and column < columns.size
    and every k in 0..lanes {
      by_first = columns[first.column][k] + first.weight
      by_second = columns[second.column][k] + second.weight
      columns[column][k] == max(had[k], max(by_first, by_second))
    }
}

spec fn reads_earlier_columns(merges: [(Term, Term)], first_merge: Int) -> Bool {
  every at, terms in merges { max(terms.0.column, terms.1.column) < first_merge + at }
}

// Extends a band's chains right through a repeat.
inline fn multiply(edit columns: [Lanes], merges: [(Term, Term)], keeps_old: Bool) {
  spec entries = old columns.size - merges.size
  proved require entries >= 0, reads_earlier_columns(merges, entries)

  // One pass is enough: every merge is the product of the columns as they end up.
  claim columns[..entries] == (old columns)[..entries]
  claim every at, terms in merges {
    is_merged(
      columns,
      entries + at,
      terms,
      if keeps_old { (old columns)[entries + at] } else { no_chains },
    )
  }

  first_merge = columns.size - merges.size
  for at, (first, second) in merges {
    invariant every j in 0..columns.size {
      entries <= j < entries + at or columns[j] == (old columns)[j]
    }

    var best = if keeps_old { columns[first_merge + at] } else { no_chains }
    best = maxplus.raised(best, columns[first.column], first.weight)
    columns[first_merge + at] = maxplus.raised(best, columns[second.column], second.weight)
  }
}

// Follows each chain from `origin` until it enters another column, and passes `enter` the repeat,
// that column and the chain's weight.
fn Longest.set_off(self, origin: Size, enter: fn(Size, u32, Weight)) {
  home = @terms[origin]
  if @repeats == 0 { return enter(0, home.column, 0) }
  var unvisited: List<Size> = [origin]
  while unvisited.pop() is some(event) {
    for step in @steps.leaving(event) {
      weight = maxplus.joined(@terms[event].weight - home.weight, step.weight)
      if step.repeats > 0 {
        enter(step.repeats, @entry_columns[step.gap], weight)
      } else if @terms[step.to].column != home.column {
        enter(0, @terms[step.to].column, weight)
      } else {
        unvisited.push(step.to)
      }
    }
  }
}

// Fills `out` with the columns of the events from `first` on. An entry is one more than the seconds
// that the longest chain requires, or 0 if there's no chain.
pub inline fn Band.read(self, longest: Longest, first: Size, edit out: [[u32; lanes]]) {
  start_times = @start_times
  for j, ending in longest.endings[first..first + out.size] {
    weights = @columns[ending.column]
    var entries = [u32(0); lanes]
    for k in 0..lanes {
      entries[k] = u32(max(ending.time + 1 - start_times[k] + weights[k], 0))
    }

    out[j] = entries
  }
}
