// Predicts which events are late after some are held up in the first repeat.
part proofs/forecast

import ./agenda { Agenda }
import ./day { Day, Hold }
import ./steps { Step, Steps }
import ./times { max_seconds }
import ./timetable { Timetable }

// An incident can be a week late, and `retime` follows it as if it were later by a move as well.
const max_late = 2 * max_seconds

pub type Late = Int where 0 <= it <= max_late
pub type NarrowLate = i32 where 0 <= it <= max_late

pub data Incident { event: Size, late: Late }

type Lateness = i32 where 0 < it <= max_late

const no_gap = u32.max_value()

// One event that's late in one repeat. Events that have no Delay are on time.
pub type Delay {
  pub readonly event: u32,
  pub readonly repeat: u32,
  pub readonly late: Lateness,
  held_by: u32 = no_gap,
}

// The gap that holds it up, or none for an incident.
pub fn Delay.cause(self) -> Size? {
  if @held_by == no_gap { none } else { Size(@held_by) }
}

pub fn Delay.scheduled(self, timetable: Timetable) -> Size { timetable.scheduled(@event, @repeat) }

pub fn Delay.predicted(self, timetable: Timetable) -> Size {
  // No tram leaves before its scheduled time.
  claim result > @scheduled(timetable)

  @scheduled(timetable) + @late
}

// A gap with too little slack to absorb a delay. `from` and `to` are positions among the delays.
pub data Link { from: u32, to: u32, gap: u32, slack: NarrowLate }

// An incident, by its position among the delays.
pub data Origin { delay: Size, late: Late }

pub type Forecast {
  // These are in order of repeat and then of event, so each comes after all that it waits for.
  pub readonly delays: List<Delay>,
  // These are in order of `from`.
  pub readonly links: List<Link>,
  pub readonly origins: List<Origin>,
  // Whether every repeat after the last one that was followed is on time.
  pub readonly recovers: Bool,
  // What it's a forecast of.
  pub readonly plain: ProofOnly<Day>,
  pub readonly last_repeat: ProofOnly<Size>,
}
  claim @plain.shortened_by == 0 and are_all_delays(@plain, @delays, @last_repeat + 1, 0)
  claim are_all_links(@plain, @delays, @links, @last_repeat, @delays.size)
  claim are_all_origins(@plain, @delays, @origins)

pub spec fn day_with(timetable: Timetable, incidents: [Incident]) -> Day {
  Day {
    timetable,
    holds: incidents.map(incident => Hold { event: incident.event, late: incident.late }),
  }
}

pub spec fn is_before(repeat: Int, event: Int, other_repeat: Int, other_event: Int) -> Bool {
  repeat < other_repeat or (repeat == other_repeat and event < other_event)
}

// Whether these are just the events that are late before this one, each once, in order, and with
// the lateness that the event-by-event calculation gives it.
pub spec fn are_all_delays(plain: Day, delays: [Delay], repeat: Int, event: Int) -> Bool {
  (every delay in delays {
    delay.late == plain.late(delay.event, delay.repeat)
      and is_before(delay.repeat, delay.event, repeat, event)
  })
    and (every j in 0..delays.size {
      every i in 0..j {
        is_before(delays[i].repeat, delays[i].event, delays[j].repeat, delays[j].event)
      }
    })
    and every r in 0..=repeat {
      every e in 0..plain.timetable.events.size {
        if plain.late(e, r) > 0 and is_before(r, e, repeat, event) {
          any delay in delays { delay.event == e and delay.repeat == r }
        }
      }
    }
}

pub spec fn Link.is_gap(self, timetable: Timetable, delays: [Delay]) -> Bool {
  gap = timetable.gaps.get(@gap) else return false
  (some(first), some(second)) = (delays.get(@from), delays.get(@to)) else return false
  (gap.from, gap.to) == (first.event, second.event)
    and second.repeat == first.repeat + gap.repeats
    and @slack == timetable.slack_at(@gap)
}

spec fn passes_on(timetable: Timetable, delay: Delay, at: Int, last_repeat: Int) -> Bool {
  gap = timetable.gaps.get(at) else return false
  gap.from == delay.event
    and delay.late > timetable.slack_at(at)
    and delay.repeat + gap.repeats <= last_repeat
}

// Whether there's a link, in order, for each gap that passes on one of the first `count` delays.
pub spec fn are_all_links(
  plain: Day,
  delays: [Delay],
  links: [Link],
  last_repeat: Int,
  count: Int,
) -> Bool {
  count <= delays.size
    and (every link in links { link.is_gap(plain.timetable, delays) })
    and (every j in 0..links.size {
      every i in 0..j { links[i].from <= links[j].from }
    })
    and every from in 0..count {
      every at in 0..plain.timetable.gaps.size {
        if passes_on(plain.timetable, delays[from], at, last_repeat) {
          any link in links { link.from == from and link.gap == at }
        }
      }
    }
}

pub spec fn Origin.stands_for(self, delays: [Delay], hold: Hold) -> Bool {
  delays.get(@delay) is some(delay)
    and delay.repeat == 0
    and delay.event == hold.event
    and @late == hold.late
}

pub spec fn are_all_origins(plain: Day, delays: [Delay], origins: [Origin]) -> Bool {
  opaque

  (every origin in origins {
    delays.get(origin.delay) is some(delay) and origin.late <= plain.held(delay.event, delay.repeat)
  })
    and every hold in plain.holds {
      hold.late <= 0 or any origin in origins { origin.stands_for(delays, hold) }
    }
}

pub spec fn is_on_time_after(plain: Day, last_repeat: Int) -> Bool {
  every repeat: Int {
    every event in 0..plain.timetable.events.size {
      repeat <= last_repeat or plain.late(event, repeat) == 0
    }
  }
}

pub fn Forecast.new(timetable: Timetable, incidents: [Incident], last_repeat: Size) -> Forecast {
  spec plain = day_with(timetable, incidents)

  // A predicted delay is the same, to the second, as working through the events one by one gives.
  claim are_all_delays(plain, result.delays, last_repeat + 1, 0)
  claim result.recovers == is_on_time_after(plain, last_repeat)
  claim result.plain == plain and result.last_repeat == last_repeat

  steps = Steps(timetable)
  held = incidents
    .filter(incident => incident.late > 0)
    .map(incident => Incoming { event: incident.event, late: incident.late })

  var delays = List<Delay>()
  goes_on = follow(steps, held, last_repeat, edit delays, proof_only(plain))
  origins = held.map(entry => Origin { delay: position(delays, 0, entry.event), late: entry.late })

  links = find_links(steps, delays, last_repeat, proof_only(plain))
  prove are_all_origins(plain, delays, origins)
  find_causes(edit delays, links, origins)
  Forecast {
    delays,
    links,
    origins,
    recovers: not goes_on,
    plain: proof_only(plain),
    last_repeat: proof_only(last_repeat),
  }
}

// Multiplies a row of lateness by the table of steps, a repeat at a time, and lists the events that
// are late. Returns whether any lateness goes on past `last_repeat`.
fn follow(
  steps: Steps,
  held: [Incoming],
  last_repeat: Size,
  edit delays: List<Delay>,
  plain: ProofOnly<Day>,
) -> Bool {
  proved require steps.is_table_of(plain.timetable), plain.shortened_by == 0, delays.is_empty()
  proved require are_the_holds(plain, held)
  claim are_all_delays(plain, delays, last_repeat + 1, 0)
  claim result != is_on_time_after(plain, last_repeat)

  var front = Front {
    row: List.filled(steps.events(), i32(0)),
    agenda: Agenda(steps.events()),
    last_repeat,
  }

  front.entering[0] = copy held
  proof starts_right(plain, front, held)
  for repeat in 0..last_repeat + 1 {
    invariant front.last_repeat == last_repeat
      and front.is_tidy()
      and every late in front.row { late == 0 }

    // Every earlier repeat has been listed, and has passed its lateness on.
    invariant front.has_reached(plain, repeat, 0) and are_all_delays(plain, delays, repeat, 0)

    spec var next = 0
    if front.enter(repeat, plain) {
      var reached: Size = 0
      loop {
        invariant front.last_repeat == last_repeat
          and front.is_tidy()
          and not front.entering.has(repeat)
        invariant reached <= next <= front.row.size and every e in 0..next { front.row[e] == 0 }
        invariant front.has_reached(plain, repeat, next)

        spec before = front
        spec listed = delays
        event = front.agenda.take_next(reached) else {
          proof keeps_lateness(plain, before, front, repeat, next)
          break
        }

        proof skips_to(plain, before, listed, repeat, next, event)
        reached = event
        late = replace(edit front.row[event], 0)
        delays.push(Delay { event: u32(event), repeat: u32(repeat), late })
        spec taken = front
        front.pass_on(steps.leaving(event), repeat, late, proof_only(event), plain)
        proof visits(plain, steps, before, taken, front, repeat, event)
        spec next = event + 1
      }
    }

    proof ends_repeat(plain, front, delays, repeat, next)
  }

  proof ends_right(plain, front)
  front.goes_on
}

// Lateness that will reach an event when its repeat begins. It comes through a gap from an earlier
// repeat, or in the first repeat from an incident.
data Incoming { event: Size, late: Late }

// The lateness that's on its way to events that haven't been visited yet.
data Front {
  row: List<i32>,                              // in this repeat
  agenda: Agenda,                              // the events that are late in `row`
  entering: Map<Int, List<Incoming>> = Map(),  // in later repeats
  last_repeat: Size,
  goes_on: Bool = false,  // whether there's any after the last repeat
}

// Moves a repeat's lateness into the row, or returns false if there's none.
inline fn Front.enter(edit self, repeat: Size, plain: ProofOnly<Day>) -> Bool {
  proved require @is_tidy(), @has_reached(plain, repeat, 0)
  claim @is_tidy(), @has_reached(plain, repeat, 0), not @entering.has(repeat)
  claim @last_repeat == old @last_repeat, result or @row == old @row

  spec before = self
  entries = @entering.swap_remove(repeat) else return false
  for done, entry in entries {
    invariant every e in 0..@row.size {
      @row[e] == max(before.row[e], greatest(entries[..done], e))
    }

    @row[entry.event] = max(@row[entry.event], i32(entry.late))
    @agenda.add(entry.event)
  }

  proof keeps_lateness(plain, before, self, repeat, 0)
  true
}

// One row of the product: raises each event that a step leads to by `late` and that step's weight.
inline fn Front.pass_on(
  edit self,
  leaving: [Step],
  repeat: Size,
  late: i32,
  from: ProofOnly<Int>,
  plain: ProofOnly<Day>,
) {
  proved require every step in leaving { step.is_gap_from(plain.timetable, from) }
  proved require late == plain.late(from, repeat), plain.shortened_by == 0, late <= max_late
  proved require @is_tidy(), @is_within(plain, repeat), repeat <= @last_repeat
  claim @is_tidy(), @is_within(plain, repeat), @has_grown_from(old self, repeat, from)
  claim every step in leaving {
    @carries(repeat, step.to, repeat + step.repeats, late + step.weight)
  }

  spec start = self
  for step in leaving {
    invariant @is_tidy(), @is_within(plain, repeat), @has_grown_from(start, repeat, from)

    proof day.keeps_gap(plain, step.to, repeat + step.repeats, step.gap)
    passed_on = late + step.weight
    if passed_on > 0 { @raise(repeat, step, passed_on) }
  }
}

inline fn Front.raise(edit self, now: Size, step: Step, late: i32) {
  proved require @is_tidy(), late > 0, now <= @last_repeat, step.to < @row.size
  claim @is_tidy(), @last_repeat == old @last_repeat, @row.size == old @row.size
  claim @goes_on == (old @goes_on or now + step.repeats > @last_repeat)
  claim @entering.has(now) == (old @entering).has(now)
  claim every e in 0..@row.size {
    (step.repeats == 0 and e == step.to) or @row[e] == (old @row)[e]
  }

  claim every r in now..=@last_repeat {
    every e in 0..@row.size {
      was = (old self).lateness(now, e, r)
      @lateness(now, e, r)
        == if e == step.to and r == now + step.repeats { max(was, late) } else { was }
    }
  }

  if step.repeats == 0 {
    @row[step.to] = max(@row[step.to], late)
    @agenda.add(step.to)
  } else if now + step.repeats <= @last_repeat {
    edit later = @entering.get_or_insert(now + step.repeats, [])
    later.push(Incoming { event: step.to, late })
  } else {
    @goes_on = true
  }
}

fn position(delays: [Delay], repeat: Size, event: Size) -> Size {
  at = delays.partition_point(delay => (Int(delay.repeat), Int(delay.event)) < (repeat, event))
  confirmed(delays, at, repeat, event)
}

inline fn confirmed(delays: [Delay], at: Size, repeat: Size, event: Size) -> Size {
  if delays.get(at) is some(delay) and delay.repeat == repeat and delay.event == event { return at }
  panic("the tables missed a late event")
}

fn find_links(
  steps: Steps,
  delays: [Delay],
  last_repeat: Size,
  plain: ProofOnly<Day>,
) -> List<Link> {
  proved require steps.is_table_of(plain.timetable)
  claim are_all_links(plain, delays, result, last_repeat, delays.size)

  var links = List<Link>(), place = List.filled(steps.events(), u32(0)), placed: Size = 0
  for from, delay in delays {
    while delays.get(placed) is some(next) and next.repeat == delay.repeat {
      place[next.event] = u32(placed)
      placed += 1
    }

    for done, step in steps.leaving(delay.event) {
      invariant are_all_links(plain, delays, links, last_repeat, from)
      invariant every link in links { link.from <= from }
      invariant every i in 0..done {
        at = steps.row(delay.event)[i].gap
        if passes_on(plain.timetable, delay, at, last_repeat) {
          any link in links { link.from == from and link.gap == at }
        }
      }

      repeat = Int(delay.repeat) + step.repeats
      if delay.late + step.weight <= 0 or repeat > last_repeat { continue }
      to = if step.repeats == 0 {
        confirmed(delays, place[step.to], repeat, step.to)
      } else {
        position(delays, repeat, step.to)
      }

      links.push(Link { from: u32(from), to: u32(to), gap: step.gap, slack: -step.weight })
    }
  }

  links
}

// Works through the late events one by one to see what holds up each. That gives each one's
// lateness a second time, so a mistake in the tables stops the program and is never printed.
fn find_causes(edit delays: [Delay], links: [Link], origins: [Origin]) {
  claim differ_only_in_causes(old delays, delays)

  var late = List.filled(delays.size, i32(0))
  for origin in origins {
    late[origin.delay] = max(late[origin.delay], i32(origin.late))
  }

  for link in links {
    if late[link.from] - link.slack > late[link.to] {
      late[link.to] = late[link.from] - link.slack
      delays[link.to].held_by = link.gap
    }
  }

  for at, delay in delays {
    if delay.late != late[at] {
      panic("the tables disagree with an event-by-event calculation")
    }
  }
}
