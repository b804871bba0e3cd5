// `trams retime`
import server/scenarios { run_command }
import ../main { printed, refused, with_tool }
import ../made_up { Scale }
import ../times
import ./samples { malvern, meets_a_train }

const left_out = "Moves left out because a time would fall before 0:00 or after 168:00"

fn still_late(repeats: Int) -> Text {
  "Trams are still late after {repeats} repeats, which is as far as this looks. See --for."
}

// The length in "by 16m in all", which `delay` leaves out if nothing is late.
fn total_in(output: Str) -> Int {
  if output == "Everything is on time.\n" { return 0 }
  times.parse_length(output.cut_text(" in all").0.cut_last(' ').1 else "") else panic("no total")
}

test "retime lists the moves that would help, best first" with scenarios {
  with_tool(() => {
    expect run_command("retime malvern 5-malvern=5m") == printed("""
      Departures are late by 16m in all.

      Where a new time would help, if just one move were made:
      Saves  Others moved  Move
      3m30s             1  5-malvern=-1m
      1m30s             1  5-anzac=+1m
         1m             0  5-uni=+1m
         1m             0  72-anzac=+1m
         1m             1  72-uni-in=+1m
        30s             0  72-uni=+1m
      """)
  })
}

test "--separately gives each incident its own day, even on the same event" with scenarios {
  command = "retime - out=3m out=2m mid=2m --by 30s"
  with_tool(() => {
    expect run_command("{command} --separately", input: meets_a_train) == printed("""
      Departures are late by 13m in all.

      Where a new time would help, if just one move were made:
      Saves  Others moved  Move
         1m             0  out=-30s
      """)
    expect run_command(command, input: meets_a_train).stdout
      .starts_with("Departures are late by 6m30s in all.")
  })
}

test "retime says when no move would help" with scenarios {
  input = "repeat 10m\ndepart a 9:00 fixed\ndepart b 9:04\ndepart c 9:08 fixed\ngap a b 4m\ngap b c 3m30s\n"
  with_tool(() => {
    expect run_command("retime - a=3m", input: input)
      == printed("Departures are late by 8m30s in all.\n\nNo move of 1m would help.")
    expect run_command("retime shuttle out=0s --by 90s")
      == printed("Departures are late by 0s in all.\n\nNo move of 1m30s would help.")
    expect run_command("retime shuttle out=3m --by 0s --for 19m59s")
      == printed("Departures are late by 5m in all.\n{still_late(2)}\n\nNo move of 0s would help.")
    expect run_command("retime shuttle up=1m") == refused(2, "there's no event up")
  })
}

test "making a listed move and running delay again saves what retime said" (
  seed: u64,
  drawn: [(u8, u8); 2],
) with scenarios {
  input = made_up.file_text(made_up.any_movable_draft(:sparse, seed), seed)
  incidents = drawn.map(((event, late)) => "e{Int(event) % Scale.sparse.events}={late}s").join(" ")
  asked = "- {incidents} --for 20m"
  with_tool(() => {
    before = total_in(run_command("delay {asked}", input: input).stdout)
    advised = run_command("retime {asked} --by 45s", input: input).stdout
    expect total_in(advised) == before
    for line in advised.lines().filter(line => line.contains("=")) {
      [saves, _, move] = line.words().list() else panic("a row has three columns")
      moved = run_command("move - {move}", input: input).stdout
      after = total_in(run_command("delay {asked}", input: moved).stdout)
      expect times.parse_length(saves) == before - after
    }
  })
}

test "retime says when its total is cut off" with scenarios {
  input = "repeat 10m\ndepart a 9:00\ndepart b 9:05\ngap a b 5m\ngap b a 5m +1\n"
  with_tool(() => {
    expect run_command("retime - a=5m", input: input) == printed(
      "Departures are late by 24h10m in all.\n{still_late(145)}\n\nNo move of 1m would help."
    )
    expect run_command("retime - a=0s a=5m b=1s --separately", input: input).stdout
      .starts_with("Departures are late by 24h14m49s in all.\n{still_late(145)}\n\n")
  })
}

test "retime says that trams are still late just when delay would, on any of its days" (
  scale: Scale,
  seed: u64,
  drawn: [(u8, u8); 3],
  minutes: u8,
  by: u8,
) with scenarios {
  input = made_up.file_text(made_up.any_movable_draft(scale, seed), seed)
  incidents = drawn.map(((event, late)) => "e{Int(event) % scale.events}={late}s")
  horizon = "--for {minutes % 30}m"
  with_tool(() => {
    for option in ["", "--separately"] {
      days: List<Text> = if option == "" { [incidents.join(" ")] } else { incidents }
      var expected = days.flat_map(day => {
        run_command("delay - {day} {horizon}", input: input).stdout
          .lines()
          .filter_map(line => if line.contains("still late") { copy line } else { none })
      })

      expected.dedup()
      command = "retime - {incidents.join(" ")} {horizon} --by {by}s {option}"
      advised = run_command(command, input: input).stdout
      expect advised.cut_text("\n\n").0.lines()[1..].join("\n") == expected.join("\n")
    }
  })
}

test "retime counts the moves that would go out of range, whether or not they'd help"
    with scenarios {
  with_tool(() => {
    expect run_command("retime - 5-malvern=5m", input: malvern.utf8_lossy().replace("14:", "0:"))
      == printed("""
        Departures are late by 16m in all.

        Where a new time would help, if just one move were made:
        Saves  Others moved  Move
        1m30s             1  5-anzac=+1m
           1m             0  5-uni=+1m
           1m             0  72-anzac=+1m
           1m             1  72-uni-in=+1m
          30s             0  72-uni=+1m

        {left_out}: 1
        """)

    held = "repeat 10m\ndepart a 0:00\ndepart b 0:04 fixed\ngap a b 4m\n"
    expect run_command("retime - a=3m", input: held)
      == printed("Departures are late by 6m in all.\n\nNo move of 1m would help.\n\n{left_out}: 1")

    circuit = "repeat 10m\ndepart a 0:00\ndepart b 0:05\ndepart c 0:07\ngap a b 4m\ngap b a 5m +1\n"
    expect run_command("retime - c=1m a=3m --separately --for 10m", input: circuit) == printed("""
      Departures are late by 9m in all.
      {still_late(2)}

      No move of 1m would help.

      {left_out}: 1
      """)
  })
}

test "retime counts just the moves that move refuses for a time out of range" (seed: u64, by: u8)
    with scenarios {
  input = made_up.file_text(made_up.any_movable_draft(:sparse, seed), seed)
  with_tool(() => {
    var count = 0
    for event in 0..Scale.sparse.events {
      for sign in ["-", "+"] {
        complaint = run_command("move - e{event}={sign}{by}s", input: input).stderr
        if complaint.contains("before 0:00") or complaint.contains("after 168:00") { count += 1 }
      }
    }

    advised = run_command("retime - e0=2m --for 20m --by {by}s", input: input).stdout
    expect advised.cut_text("\n\n{left_out}: ").1 == if count > 0 { "{count}\n" } else { none }
  })
}
