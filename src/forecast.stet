// Predicts which events are late after some are held up in the first repeat.
import ./chains
import ./maxplus { Table }
import ./times { Seconds, max_seconds }
import ./timetable { Timetable }

pub data Incident { event: Size, late: Seconds }

// One event that's late in one repeat.
pub type Delay {
  pub readonly event: Size,
  pub readonly repeat: Size,
  pub readonly scheduled: Size,
  pub readonly predicted: Size,
  pub readonly cause: Size? = none,  // the gap that holds it up, or none for an incident
}
  // No tram leaves before its scheduled time. Events that have no Delay are on time.
  claim @predicted > @scheduled

pub fn Delay.late(self) -> Size { @predicted - @scheduled }

// A gap with too little slack to absorb a delay. `from` and `to` are positions among the delays.
pub data Link { from: Size, to: Size, gap: Size, slack: Size }

pub type Forecast {
  // These are in order of repeat and then of event, so each comes after all that it waits for.
  pub readonly delays: List<Delay>,
  // These are in order of `from`.
  pub readonly links: List<Link>,
  // For each delay, how late an incident makes it, if at all.
  pub readonly given: List<Seconds>,
  // Whether every repeat after the last one that was followed is on time.
  pub readonly recovers: Bool,
}

pub fn Forecast.new(timetable: Timetable, incidents: [Incident], last_repeat: Size) -> Forecast {
  // Weights can't be positive, so this is the weight of an event that's just on time.
  on_time = -max_seconds
  var start = Table.new(1, timetable.events.size)
  for incident in incidents { start.raise(0, incident.event, on_time + incident.late) }

  var delays = List<Delay>()
  goes_on = chains.follow(timetable, start, last_repeat, i32(on_time), (repeat, reached) => {
    for event in 0..reached.columns {
      late = Int(reached.get(0, event)) - on_time
      scheduled = timetable.scheduled(event, repeat)
      if late > 0 {
        delays.push(Delay { event, repeat, scheduled, predicted: scheduled + late })
      }
    }
  })

  var given: List<Seconds> = List.filled(delays.size, 0)
  for incident in incidents {
    if incident.late == 0 { continue }
    at = position(delays, 0, incident.event)
    given[at] = max(given[at], incident.late)
  }

  links = find_links(timetable, delays, last_repeat)
  find_causes(edit delays, links, given)
  Forecast { delays, links, given, recovers: not goes_on }
}

fn position(delays: [Delay], repeat: Size, event: Size) -> Size {
  at = delays.partition_point(delay => (delay.repeat, delay.event) < (repeat, event))
  if delays.get(at) is some(delay) and delay.repeat == repeat and delay.event == event { return at }
  panic("the tables missed a late event")
}

fn find_links(timetable: Timetable, delays: [Delay], last_repeat: Size) -> List<Link> {
  outgoing = timetable.gaps_from()
  var links = List<Link>()
  for from, delay in delays {
    for at in outgoing[delay.event] {
      gap = timetable.gaps[at]
      slack = timetable.slack(gap)
      repeat = delay.repeat + gap.repeats
      if delay.late() > slack and repeat <= last_repeat {
        links.push(Link { from, to: position(delays, repeat, gap.to), gap: at, slack })
      }
    }
  }

  links
}

// Works through the late events one by one to see what holds up each. That gives each one's
// lateness a second time, so a mistake in the tables stops the program and is never printed.
fn find_causes(edit delays: [Delay], links: [Link], given: [Seconds]) {
  var late = given.map(seconds => Int(seconds))
  for link in links {
    if late[link.from] - link.slack > late[link.to] {
      late[link.to] = late[link.from] - link.slack
      delays[link.to].cause = link.gap
    }
  }

  for at, delay in delays {
    if delay.late() != late[at] {
      panic("the tables disagree with an event-by-event calculation")
    }
  }
}
