// The warning that `trams move` gives when times move much further than was asked.
import server/scenarios { CommandResult, run_command }
import ../main { with_tool }
import ../made_up
import ../times

// Stops from s0 at 9:00, each `apart` seconds after the one before, and with no slack.
fn stops(count: Int, apart: Int) -> Text {
  var text = "repeat 1h\n"
  for stop in 0..count {
    text.add("depart s{stop} {made_up.clock(9 * 3600 + stop * apart)}\n")
    if stop > 0 { text.add("gap s{stop - 1} s{stop} {apart}s\n") }
  }

  text
}

fn warning(count: Int, furthest: Str, length: Str) -> Text {
  "trams: warning: {count} times that you didn't name moved, {furthest} the furthest, by {length}\n"
}

// Each event's name and time, in the order of the file.
fn times_in(file: Str) -> List<(Text, Int)> {
  file.lines().filter_map(line => {
    ["depart" | "arrive", name, time, ..] = line.words().list() else return none
    (copy name, try times.parse_clock(time))
  })
}

// What a scheduler should be told, going only by the file before and after.
fn plain_warning(before: Str, after: Str, named: [Text]) -> Text {
  var longest_move = 0, count = 0, furthest = "", distance = 0
  new_times = times_in(after)
  for at, (name, time) in times_in(before) {
    moved_by = (new_times[at].1 - time).abs()
    if named.has(name) {
      longest_move = max(longest_move, moved_by)
    } else if moved_by > 0 {
      count += 1
      if moved_by > distance { (furthest, distance) = (name, moved_by) }
    }
  }

  if distance < longest_move + 60 { return "" }
  warning(count, furthest, times.length_text(distance))
}

test "a small move that becomes a large one is made, with a warning" with scenarios {
  with_tool(() => {
    done = run_command("move - s0=+1s --whole-minutes", input: stops(31, 61))
    expect done.exit_code == 0 and done.stdout.contains("depart s30 10:00:00\n")
    expect done.stderr == warning(30, "s30", "29m30s")

    later = stops(4, 61)
    expect run_command("move - s0=+1s --whole-minutes", input: later) == CommandResult {
      stdout: later
        .replace("09:00:00", "09:00:01")
        .replace("09:01:01", "09:02:00")
        .replace("09:02:02", "09:04:00")
        .replace("09:03:03", "09:06:00"),
      stderr: warning(3, "s3", "2m57s"),
    }

    earlier = "repeat 30m\ndepart first 9:01\ndepart second 9:02:30\narrive third 9:04\n"
      + "gap first second 1m30s\ngap second third 1m30s\n"
    expect run_command("move - third=-1m --whole-minutes", input: earlier) == CommandResult {
      stdout: earlier
        .replace("9:01", "08:59:00")
        .replace("9:02:30", "09:01:00")
        .replace("9:04", "09:03:00"),
      stderr: warning(2, "first", "2m"),
    }
  })
}

test "the warning takes a full minute more than the longest move, whichever way that goes"
    with scenarios {
  input = stops(4, 61) + "depart apart 12:00"
  sign = each("+", "-")
  with_tool(() => {
    expect run_command("move - s0=+1s apart={sign}1m57s --whole-minutes", input: input).stderr
      == warning(3, "s3", "2m57s")
    expect run_command("move - s0=+1s apart={sign}1m58s --whole-minutes", input: input).stderr == ""
  })
}

test "of two times that moved as far, the warning names the first in the file" with scenarios {
  twin = "depart twin 9:05:03\ngap s2 twin 3m1s\n"
  with_tool(() => {
    expect run_command("move - s0=+1s --whole-minutes", input: twin + stops(4, 61)).stderr
      == warning(4, "twin", "2m57s")
    expect run_command("move - s0=+1s --whole-minutes", input: stops(4, 61) + twin).stderr
      == warning(4, "s3", "2m57s")
  })
}

test "move warns just when the printed timetable has moved a minute more than was asked" (
  seed: u64,
  drawn: [(u8, i8); 3],
) with scenarios {
  input = made_up.file_text(made_up.any_tight_draft(:sparse, seed), seed)
  asked = made_up.moves(:sparse, drawn)
  with_tool(() => {
    for count in 1..=asked.size {
      named: List<Text> = asked[..count].map(move => "e{move.0}")
      for option in ["", "--whole-minutes"] {
        done = run_command("move - {made_up.moves_text(asked[..count])} {option}", input: input)
        if done.exit_code == 0 {
          expect done.stderr == plain_warning(input, done.stdout, named)
        }
      }
    }
  })
}
