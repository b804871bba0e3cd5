// The command line. Only this module reads or writes anything.
import cli
import io
import ./rejection { Rejection }
import ./times
import ./timetable { Timetable }

// Shows how a late tram delays others, and where slack would help.
type Command =
  | check(timetable: cli.FileOrDash)  // check that a timetable keeps its own gaps

Command is cli.Cli

const exit_rejected = 1
const exit_bad_request = 2
const exit_output_lost = 3

type OutputLost { cause: Text }

fn load(file: cli.FileOrDash) -> Timetable {
  bytes = io.reader_or_stdin(file.path()).read_all()
  text = bytes.utf8() else fail Rejection { messages: ["the timetable isn't UTF-8 text"] }
  rejection.accept(text)
}

fn print(text: Str) {
  io.with_stdout(add => add(text)) catch e { fail OutputLost { cause: e.text() } }
}

fn run(command: Command) {
  match command {
    :check(file) => {
      timetable = load(file)
      events = timetable.events.size.with_noun("event", "events")
      gaps = timetable.gaps.size.with_noun("gap", "gaps")
      print("{events} and {gaps}, every {times.length_text(timetable.period)}. No gap is broken.\n")
    }
  }
}

fn complain(exit_code: u8, messages: [Text]) -> u8 {
  for message in messages { io.print_error("trams: {message}") }
  exit_code
}

fn main() -> u8 {
  command = cli.read<Command>("trams") catch e { return cli.report(e) }
  run(command) catch e {
    return match e {
      Rejection(rejected) => complain(exit_rejected, rejected.messages)
      io.Error(cause) => complain(exit_bad_request, ["{cause}"])
      OutputLost(lost) => complain(exit_output_lost, ["the output is incomplete: {lost.cause}"])
    }
  }

  0
}
