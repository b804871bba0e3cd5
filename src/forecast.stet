// Predicts which events are late after some are held up in the first repeat.
import ./agenda { Agenda }
import ./steps { Steps }
import ./times { Seconds, max_seconds }
import ./timetable { Narrow, Timetable }

pub data Incident { event: Size, late: Seconds }

type Lateness = i32 where 0 < it <= max_seconds

const no_gap = u32.max_value()

// One event that's late in one repeat. Events that have no Delay are on time.
pub type Delay {
  pub readonly event: u32,
  pub readonly repeat: u32,
  pub readonly late: Lateness,
  held_by: u32 = no_gap,
}

// The gap that holds it up, or none for an incident.
pub fn Delay.cause(self) -> Size? {
  if @held_by == no_gap { none } else { Size(@held_by) }
}

pub fn Delay.scheduled(self, timetable: Timetable) -> Size { timetable.scheduled(@event, @repeat) }

pub fn Delay.predicted(self, timetable: Timetable) -> Size {
  // No tram leaves before its scheduled time.
  claim result > @scheduled(timetable)

  @scheduled(timetable) + @late
}

// A gap with too little slack to absorb a delay. `from` and `to` are positions among the delays.
pub data Link { from: u32, to: u32, gap: u32, slack: Narrow }

// An incident, by its position among the delays.
pub data Origin { delay: Size, late: Seconds }

pub type Forecast {
  // These are in order of repeat and then of event, so each comes after all that it waits for.
  pub readonly delays: List<Delay>,
  // These are in order of `from`.
  pub readonly links: List<Link>,
  pub readonly origins: List<Origin>,
  // Whether every repeat after the last one that was followed is on time.
  pub readonly recovers: Bool,
}

pub fn Forecast.new(timetable: Timetable, incidents: [Incident], last_repeat: Size) -> Forecast {
  steps = Steps(timetable)
  held = incidents.filter(incident => incident.late > 0)
  var delays = List<Delay>()
  goes_on = follow(steps, held, last_repeat, edit delays)
  origins =
    held.map(incident => Origin { delay: position(delays, 0, incident.event), late: incident.late })

  links = find_links(steps, delays, last_repeat)
  find_causes(edit delays, links, origins)
  Forecast { delays, links, origins, recovers: not goes_on }
}

// Multiplies a row of lateness by the table of steps, a repeat at a time, and lists the events that
// are late. Returns whether any lateness goes on past `last_repeat`.
fn follow(steps: Steps, held: [Incident], last_repeat: Size, edit delays: List<Delay>) -> Bool {
  var row = List.filled(steps.events(), i32(0)), agenda = Agenda(steps.events())
  var entering = Map<Int, List<Incident>>(), goes_on = false
  entering[0] = copy held
  for repeat in 0..=last_repeat {
    for entry in entering.swap_remove(repeat) else continue {
      row[entry.event] = max(row[entry.event], i32(entry.late))
      agenda.add(entry.event)
    }

    var reached: Size = 0
    while agenda.take_next(reached) is some(event) {
      reached = event
      late = replace(edit row[event], 0)
      delays.push(Delay { event: u32(event), repeat: u32(repeat), late })
      for step in steps.leaving(event) {
        passed_on = late + step.weight
        if passed_on <= 0 { continue }
        if step.repeats == 0 {
          row[step.to] = max(row[step.to], passed_on)
          agenda.add(step.to)
        } else if repeat + step.repeats <= last_repeat {
          edit later = entering.get_or_insert(repeat + step.repeats, [])
          later.push(Incident { event: step.to, late: passed_on })
        } else {
          goes_on = true
        }
      }
    }
  }

  goes_on
}

fn position(delays: [Delay], repeat: Size, event: Size) -> Size {
  at = delays.partition_point(delay => (Int(delay.repeat), Int(delay.event)) < (repeat, event))
  confirmed(delays, at, repeat, event)
}

inline fn confirmed(delays: [Delay], at: Size, repeat: Size, event: Size) -> Size {
  if delays.get(at) is some(delay) and delay.repeat == repeat and delay.event == event { return at }
  panic("the tables missed a late event")
}

fn find_links(steps: Steps, delays: [Delay], last_repeat: Size) -> List<Link> {
  var links = List<Link>(), place = List.filled(steps.events(), u32(0)), from: u32 = 0
  for in_repeat in delays.chunks_by(delay => delay.repeat) {
    for offset, delay in in_repeat { place[delay.event] = u32(from + offset) }
    for delay in in_repeat {
      for step in steps.leaving(delay.event) {
        repeat = Int(delay.repeat) + step.repeats
        if delay.late + step.weight <= 0 or repeat > last_repeat { continue }
        to = if step.repeats == 0 {
          confirmed(delays, place[step.to], repeat, step.to)
        } else {
          position(delays, repeat, step.to)
        }

        links.push(Link { from, to: u32(to), gap: step.gap, slack: -step.weight })
      }

      from += 1
    }
  }

  links
}

// Works through the late events one by one to see what holds up each. That gives each one's
// lateness a second time, so a mistake in the tables stops the program and is never printed.
fn find_causes(edit delays: [Delay], links: [Link], origins: [Origin]) {
  var late = List.filled(delays.size, i32(0))
  for origin in origins {
    late[origin.delay] = max(late[origin.delay], i32(origin.late))
  }

  for link in links {
    if late[link.from] - link.slack > late[link.to] {
      late[link.to] = late[link.from] - link.slack
      delays[link.to].held_by = link.gap
    }
  }

  for at, delay in delays {
    if delay.late != late[at] {
      panic("the tables disagree with an event-by-event calculation")
    }
  }
}
