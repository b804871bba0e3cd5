// A timetable as max-plus tables.
//
// A chain is a run of gaps, each starting at the event where the last one ended. Its weight is the
// time that it requires, less the time that the timetable gives it. That's minus its slack, so it's
// never positive. All chains between the same two scheduled times are given the same time, so the
// heaviest of them is the one that requires the most.
import ./maxplus { Table, Weight }
import ./times
import ./timetable { Gap, Repeats, Timetable }

fn heaviest_chains(timetable: Timetable, includes: fn(Gap) -> Bool) -> Table {
  var chains = Table.new(timetable.events.size, timetable.events.size)
  for gap in timetable.gaps {
    if includes(gap) { chains.raise(gap.from, gap.to, -timetable.slack(gap)) }
  }

  chains.close()
  chains
}

// The heaviest chain from each event to any repeat of each event, however far ahead.
pub fn across_all_repeats(timetable: Timetable) -> Table { heaviest_chains(timetable, _ => true) }

// Extends chains through the timetable, a repeat at a time. Each row of `start` is a separate
// origin, and has the weights with which it reaches the events of repeat 0. `visit` gets the same
// for each repeat up to `last_repeat` that any chain reaches.
//
// Chains that are no heavier than `floor` aren't followed into later repeats. Returns whether a
// heavier one goes on past `last_repeat`.
pub fn follow(
  timetable: Timetable,
  take start: Table,
  last_repeat: Size,
  floor: Weight,
  visit: fn(Size, Table),
) -> Bool {
  var within_repeat = heaviest_chains(timetable, gap => gap.repeats == 0)
  for event in 0..timetable.events.size { within_repeat.raise(event, event, 0) }

  var entering = Map<Int, Table>(), goes_on = false
  entering[0] = start
  for repeat in 0..=last_repeat {
    entered = entering.swap_remove(repeat) else continue
    reached = maxplus.product(entered, within_repeat)
    visit(repeat, reached)
    for gap in timetable.gaps {
      slack = timetable.slack(gap)
      if gap.repeats == 0 or reached.column_max(gap.from) - slack <= floor { continue }
      if repeat + gap.repeats > last_repeat {
        goes_on = true
        continue
      }

      edit later = entering.get_or_insert_by(
        repeat + gap.repeats,
        () => Table.new(reached.rows, reached.columns),
      )
      for row in 0..reached.rows {
        later.raise(row, gap.to, Int(reached.get(row, gap.from)) - slack)
      }
    }
  }

  goes_on
}

// The longest chain from each event to each event a fixed number of repeats later.
pub type Longest { weights: Table, repeats: Size }

// Looking no more than a week ahead keeps every chain's weight far above `no_chain`.
pub fn is_in_reach(timetable: Timetable, repeats: Repeats) -> Bool {
  repeats * timetable.period <= times.max_seconds
}

pub fn Longest.new(timetable: Timetable, repeats: Repeats) -> Longest {
  require is_in_reach(timetable, repeats)

  size = timetable.events.size
  var start = Table.new(size, size), weights = Table.new(size, size)
  for event in 0..size { start.raise(event, event, 0) }
  _ = follow(timetable, start, repeats, maxplus.no_chain, (repeat, reached) => {
    if repeat == repeats { weights = reached }
  })

  Longest { weights, repeats }
}

// The time that the longest chain requires, or none if there's no chain.
pub fn Longest.required(self, timetable: Timetable, from: Size, to: Size) -> Int? {
  weight = Int(@weights.get(from, to))
  if weight == maxplus.no_chain { return none }
  timetable.scheduled(to, @repeats) - timetable.scheduled(from, 0) + weight
}
