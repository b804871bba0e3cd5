// Counts the departures that are ever held up when each departure is late.
//
// Each departure has a vector lane, and its row is multiplied by the sparse table of steps until
// nothing changes, or else left to a search. A chain is dropped once its slack has absorbed the
// lateness.
import ./agenda { Agenda }
import ./maxplus { Lanes, Weight, joined, lanes, no_chains }
import ./search { Search }
import ./steps { Steps }
import ./times { Seconds }
import ./timetable { Timetable }

// The departures are divided among this many jobs, if each then has enough to be worth a thread.
const jobs = 16
const min_job_size = 16 * lanes

// Returns a count for each event, which is 0 for an arrival. `max_passes` never changes the answer.
pub fn counts(
  timetable: Timetable,
  steps: Steps,
  late: Seconds,
  max_passes: Size = search.max_passes,
) -> List<u32> {
  max_work = max_passes * (timetable.events.size + timetable.gaps.size)
  departures = along_chains(timetable, steps)
  job_size = max(departures.size.ceil_div(jobs).round_up(lanes), min_job_size)
  var found = List.filled(departures.size, u32(0))
  found.parallel_chunks(job_size, (start, edit part) => {
    var band = SparseBand(steps.events(), late)
    for at in 0..part.size by lanes {
      size = min(lanes, part.size - at)
      origins = departures[start + at..start + at + size]
      if band.follow(steps, origins, max_work) {
        part[at..at + size].copy_from(band.take_counts(timetable)[..size])
      } else {
        part[at..at + size].copy_from(search_counts(timetable, steps, origins, late))
        band = SparseBand(steps.events(), late)
      }
    }
  })

  var by_event = List.filled(steps.events(), u32(0))
  for at, departure in departures { by_event[departure] = found[at] }
  by_event
}

// Lists the departures so that most lead to the next. Lanes then reach much the same events.
fn along_chains(timetable: Timetable, steps: Steps) -> List<u32> {
  var departures = List<u32>(), is_listed = List.filled(steps.events(), false)
  for start in 0..steps.events() {
    var event: Size = start
    while not is_listed[event] {
      is_listed[event] = true
      if timetable.is_departure(event) { departures.push(u32(event)) }
      if steps.leaving(event).first_where(step => not is_listed[step.to]) is some(next) {
        event = next.to
      }
    }
  }

  departures
}

fn search_counts(timetable: Timetable, steps: Steps, origins: [u32], late: Seconds) -> List<u32> {
  var onward = Search(steps.events())
  origins.map(origin => {
    var held_up: u32 = 0
    onward.clear()
    for step in steps.leaving(origin) { onward.offer(step.to, step.weight) }
    while onward.take_next_above(i32(-late)) is some(chain) {
      if timetable.is_departure(chain.to) { held_up += 1 }
      for step in steps.leaving(chain.to) {
        onward.offer(step.to, joined(chain.weight, step.weight))
      }
    }

    held_up
  })
}

// A band of rows, with columns only for the events that have been reached.
type SparseBand {
  absorbed: Weight,      // a chain that's this light passes no lateness on
  columns: List<Lanes>,  // the first stands for every event that hasn't been reached
  column_of: List<u32>,
  reached: List<u32>,
  agenda: Agenda,
}

fn SparseBand.new(events: Size, late: Seconds) -> SparseBand {
  absorbed: Weight = i32(-late)
  SparseBand {
    absorbed,
    columns: [[absorbed; lanes]],
    column_of: List.filled(events, 0),
    reached: [],
    agenda: Agenda(events),
  }
}

// Returns false, with the band unfinished, if it would take more than `max_work` steps.
simd fn SparseBand.follow(edit self, steps: Steps, origins: [u32], max_work: Int) -> Bool {
  for lane, origin in origins {
    var start = no_chains
    start[lane] = 0
    @pass_on(steps, origin, start)
  }

  // Each time round the events follows the chains through one more repeat.
  var visited: Size = 0, work = 0
  while (@agenda.take_next(visited) else @agenda.take_next(0)) is some(event) {
    work += 1 + steps.leaving(event).size + if event <= visited { @agenda.scan_cost() } else { 0 }
    if work > max_work { return false }
    visited = event
    @pass_on(steps, event, copy @columns[@column_of[event]])
  }

  true
}

inline fn SparseBand.pass_on(edit self, steps: Steps, event: Size, weights: Lanes) {
  for step in steps.leaving(event) {
    column = @column_of[step.to]
    raised = maxplus.raised(@columns[column], weights, step.weight)
    if not maxplus.is_any_heavier(raised, @columns[column]) { continue }
    @agenda.add(step.to)
    if column == 0 {
      @column_of[step.to] = u32(@columns.size)
      @columns.push(raised)
      @reached.push(step.to)
    } else {
      @columns[column] = raised
    }
  }
}

// Returns how many departures each lane has reached, and makes the band ready for other origins.
simd fn SparseBand.take_counts(edit self, timetable: Timetable) -> [u32; lanes] {
  var held_up = [u32(0); lanes]
  for event in @reached {
    weights = @columns[replace(edit @column_of[event], 0)]
    if not timetable.is_departure(event) { continue }
    for k in 0..lanes { held_up[k] += u32(weights[k] > @absorbed) }
  }

  @reached.clear()
  @columns.truncate(1)
  held_up
}
