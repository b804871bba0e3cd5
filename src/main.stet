// The command line. Only this module reads or writes anything.
import cli
import io
import parallel
import ./advice
import ./chains
import ./chains_csv
import ./forecast { Forecast, Incident }
import ./loops
import ./margins
import ./moves { Landing, Move, Neighbors, Shift }
import ./overshoot
import ./rejection { Rejection }
import ./render
import ./retiming { Retiming }
import ./times { Seconds }
import ./timetable { Repeats, Timetable }

// Shows how a late tram delays others, and where slack would help.
type Command =
  | check(timetable: cli.FileOrDash)  // check that a timetable keeps its own gaps
  // show what each departure can absorb, and the tightest loop
  | report(timetable: cli.FileOrDash, ReportOptions)
  // follow incidents, each as EVENT=5m
  | delay(timetable: cli.FileOrDash, incidents: Holdups, DelayOptions)
  // print the longest chain between every two events, as CSV in seconds
  | chains(timetable: cli.FileOrDash, ChainsOptions)
  // make moves, each as EVENT=+2m or EVENT=-30s, and print the new timetable
  | move(timetable: cli.FileOrDash, moves: TypedMoves, MoveOptions)
  // list the moves that would most cut the lateness after incidents, each as EVENT=5m
  | retime(timetable: cli.FileOrDash, incidents: Holdups, RetimeOptions)

data ReportOptions {
  // count the departures that this much lateness reaches
  late: Length = Length { seconds: 300 },
}

const default_horizon = Length { seconds: 24 * 3600 }

data DelayOptions {
  // follow the repeats that begin within this time
  horizon: Length = default_horizon,
  // how much more slack to try in each gap
  extra: Length = Length { seconds: 60 },
}

data ChainsOptions {
  repeats: Repeats = 1,  // how many repeats later the chains end
}

data MoveOptions {
  // put each time that's pushed, and isn't named, on a whole minute
  whole_minutes: Bool,
}

data RetimeOptions {
  // how far to move each event, earlier and later
  length: Length = Length { seconds: 60 },
  // follow the repeats that begin within this time
  horizon: Length = default_horizon,
  // give each incident a day of its own, and add up the days
  separately: Bool,
}

Command is cli.Cli
ReportOptions is cli.Cli { late as "--late LENGTH" }
DelayOptions is cli.Cli { horizon as "--for LENGTH", extra as "--slack LENGTH" }
ChainsOptions is cli.Cli { repeats as "--repeats N" }
MoveOptions is cli.Cli
RetimeOptions is cli.Cli { length as "--by LENGTH", horizon as "--for LENGTH" }

data Length { seconds: Seconds }

Length is Shown {
  fn text(self) -> Text { times.length_text(@seconds) }
}

Length is FromText {
  misfit = "must be a length such as 4m30s, up to 168h"
  fn read(text: Str) -> Length? { Length { seconds: try times.parse_length(text) } }
}

// An incident as it's typed, before its event is looked up.
data Holdup { name: Text, late: Length }
type Holdups = List<Holdup> where it.size > 0

Holdup is Shown {
  fn text(self) -> Text { "{@name}={@late}" }
}

Holdup is FromText {
  misfit = "must be an event and how late it is, such as 5-uni=4m30s, up to 168h"
  fn read(text: Str) -> Holdup? {
    (name, late) = text.cut_last('=')
    Holdup { name, late: Length { seconds: try times.parse_length(try late) } }
  }
}

// A move as it's typed, before its event is looked up.
data TypedMove { name: Text, shift: Shift }
type TypedMoves = List<TypedMove> where it.size > 0

TypedMove is Shown {
  fn text(self) -> Text { render.move_text(@name, @shift) }
}

TypedMove is FromText {
  misfit = "must be an event and a length with a sign, such as 5-uni=+2m or 5-uni=-30s, up to 168h"
  fn read(text: Str) -> TypedMove? {
    (name, some(signed)) = text.cut_last('=') else return none
    sign = match try signed.get(0) {
      '+' => 1
      '-' => -1
      else => return none
    }

    TypedMove { name, shift: i32(sign * (try times.parse_length(signed[1..]))) }
  }
}

// How many of the best places for slack, or of the best moves, are listed.
const savings_shown = 10

const exit_rejected = 1
const exit_bad_request = 2
const exit_output_lost = 3

type BadRequest { message: Text }
type OutputLost { cause: Text }
type PrintFailed {}

fn load(file: cli.FileOrDash) -> Timetable {
  bytes = io.reader_or_stdin(file.path()).read_all()
  text = bytes.into_text() else fail Rejection { messages: ["the timetable isn't UTF-8 text"] }
  rejection.accept(text)
}

// `fill` prints by `print`. If that fails, `with_stdout` finds out why.
fn with_output(fill: fn() fails PrintFailed) {
  io.with_stdout(_ => {
    fill() catch PrintFailed(_) {}
  }) catch e {
    fail OutputLost { cause: e.text() }
  }
}

// Unlike the function that `with_stdout` offers, this can be called while other threads work.
fn print(bytes: [u8]) {
  Stdout.write(bytes)

  // `busy` only means that the reader is slow.
  if Stdout.flush() is :failed(reason) and reason is not :busy { fail PrintFailed {} }
}

fn check(timetable: Timetable) { with_output(() => print(render.summary(timetable))) }

fn report(timetable: Timetable, options: ReportOptions) {
  late = options.late.seconds
  (all, tightest) =
    parallel.both_complete(() => margins.margins(timetable, late), () => loops.tightest(timetable))
  with_output(() => {
    print(render.summary(timetable))
    render.margins(timetable, all, late, print)
    print(render.tightest_loop(timetable, tightest))
  })
}

fn find_event(timetable: Timetable, name: Str) -> Size {
  timetable.find(name) else fail BadRequest { message: "there's no event {name}" }
}

fn find_incidents(timetable: Timetable, holdups: [Holdup]) -> List<Incident> {
  holdups.map(holdup => Incident {
    event: find_event(timetable, holdup.name),
    late: holdup.late.seconds,
  })
}

fn last_repeat_within(timetable: Timetable, horizon: Length) -> Size {
  horizon.seconds / timetable.period
}

fn delay(timetable: Timetable, holdups: [Holdup], options: DelayOptions) {
  incidents = find_incidents(timetable, holdups)
  last_repeat = last_repeat_within(timetable, options.horizon)
  forecast = Forecast(timetable, incidents, last_repeat)
  with_output(() => {
    (_, savings) = parallel.both_complete(
      () => render.delays(timetable, forecast, last_repeat, print),
      () => advice.savings(timetable, forecast, options.extra.seconds, savings_shown),
    )
    print(render.savings(timetable, savings))
  })
}

fn print_chains(timetable: Timetable, options: ChainsOptions) {
  if not chains.is_in_reach(timetable, options.repeats) {
    fail BadRequest { message: "--repeats can't look more than 168h ahead" }
  }

  with_output(() => chains_csv.write(timetable, options.repeats, print))
}

fn make_moves(timetable: Timetable, typed: [TypedMove], options: MoveOptions) {
  var asked = List<Move>()
  for move in typed {
    event = find_event(timetable, move.name)
    if asked.any(earlier => earlier.event == event) {
      fail BadRequest { message: "{move.name} is named twice" }
    }

    asked.push(Move { event, shift: move.shift })
  }

  landing: Landing = if options.whole_minutes { :whole_minute } else { :any_second }
  shifts = moves.least_shifts(timetable, Neighbors(timetable), asked, landing) catch refusal {
    fail Rejection { messages: render.refusal(timetable, refusal) }
  }

  with_output(() => print(render.moved_file(timetable, shifts)))
  if overshoot.find(timetable, asked, shifts) is some(found) {
    io.print_error("trams: warning: {render.overshoot_warning(timetable, found)}")
  }
}

fn retime(timetable: Timetable, holdups: [Holdup], options: RetimeOptions) {
  incidents = find_incidents(timetable, holdups)
  days: List<List<Incident>> = if options.separately {
    incidents.map(incident => [incident])
  } else {
    [incidents]
  }

  last_repeat = last_repeat_within(timetable, options.horizon)
  length = options.length.seconds
  found = Retiming(timetable, days, last_repeat, length, savings_shown)
  with_output(() => print(render.retiming(timetable, found, last_repeat, length)))
}

fn run(command: Command) {
  match command {
    :check(file) => check(load(file))
    :report(file, options) => report(load(file), options)
    :delay(file, holdups, options) => delay(load(file), holdups, options)
    :chains(file, options) => print_chains(load(file), options)
    :move(file, typed, options) => make_moves(load(file), typed, options)
    :retime(file, holdups, options) => retime(load(file), holdups, options)
  }
}

fn complain(exit_code: u8, messages: [Text]) -> u8 {
  for message in messages { io.print_error("trams: {message}") }
  exit_code
}

fn main() -> u8 {
  command = cli.read<Command>("trams") catch e { return cli.report(e) }
  run(command) catch e {
    return match e {
      Rejection(rejected) => complain(exit_rejected, rejected.messages)
      BadRequest(request) => complain(exit_bad_request, [request.message])
      io.Error(cause) => complain(exit_bad_request, ["{cause}"])
      OutputLost(lost) => complain(exit_output_lost, ["the output is incomplete: {lost.cause}"])
    }
  }

  0
}
