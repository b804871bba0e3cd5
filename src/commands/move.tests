// `trams move`. See also move_whole_minutes.tests and move_warning.tests.
import server/scenarios { CommandResult, run_command }
import ../main { refused, with_tool }
import ../made_up { Scale }
import ../model
import ./samples { driver_change, meets_a_train, two_trams }

fn odd_file(first: Str, second: Str) -> Text {
  "\u{feff}gap -é=+1m 9:00 1m \"9:00\"\r\n\tarrive\t9:00 \t{second}#9:00\r\nrepeat 1h\n"
    + "depart held 9:00 fixed \r\ndepart -é=+1m {first}"
}

test "a move pushes other times, within a repeat and across repeats" with scenarios {
  stdout = two_trams
    .replace("9:00   #", "09:00:30   #")
    .replace("9:10", "09:11:00")
    .replace("9:08", "09:10:00")
    .replace("9:16", "09:17:30")
  with_tool(() => {
    expect run_command("move - mid=+2m", input: two_trams) == CommandResult { stdout }
  })
}

test "moves can go both ways at once" with scenarios {
  stdout =
    two_trams.replace("9:08", "09:07:30").replace("9:16", "09:17:00").replace("9:10", "09:08:30")
  with_tool(() => {
    expect run_command("move - in=+1m other=-1m30s", input: two_trams) == CommandResult { stdout }
  })
}

test "every byte but the moved times is kept" with scenarios {
  input = odd_file("8:59", "009:00")
  with_tool(() => {
    expect run_command("move - -- -é=+1m=+100h", input: input)
      == CommandResult { stdout: odd_file("108:59:00", "109:00:00") }
    expect run_command("move - 9:00=+0s held=-0s", input: input) == CommandResult { stdout: input }
  })
}

test "two byte order marks and CR LF are kept" with scenarios {
  input = "\u{feff}\u{feff}" + driver_change.replace("\n", "\r\n")
  stdout = input.replace("8:09", "08:10:00").replace("8:11", "08:11:30")
  with_tool(() => {
    expect run_command("move - c=+1m", input: input) == CommandResult { stdout }
  })
}

test "the printed timetable is the file as it was written, with the plain version's times" (
  scale: Scale,
  seed: u64,
  drawn: [(u8, i8); 2],
) with scenarios {
  draft = made_up.any_movable_draft(scale, seed)
  asked = made_up.moves(scale, drawn)
  typed = made_up.moves_text(asked)
  with_tool(() => {
    done = run_command("move - {typed}", input: made_up.file_text(draft, seed))
    if model.shifts_after(draft, asked) is some(shifts) {
      expect done == CommandResult { stdout: made_up.file_text(model.shifted(draft, shifts), seed) }
    } else {
      expect done.exit_code == 1 and done.stdout == ""
    }
  })
}

test "a refusal names its events, and prints no timetable" with scenarios {
  too_little = "the gaps between them have too little slack"
  early = "repeat 10m\ndepart first 0:01\ndepart second 0:05\ngap first second 4m\n"
  with_tool(() => {
    expect run_command("move - out=+2m1s", input: meets_a_train)
      == refused(1, "the move of out conflicts with the fixed time of other: {too_little}")
    expect run_command("move - other=+0s out=+2m1s", input: two_trams)
      == refused(1, "the move of out conflicts with the move of other: {too_little}")
    expect run_command("move - other=+1s", input: meets_a_train)
      == refused(1, "other is fixed, so it can't be moved")
    expect run_command("move - second=-61s", input: early)
      == refused(1, "first would have to be 1s before 0:00")
    expect run_command("move - first=+168h", input: early) == refused(1, """
      first would have to be 1m after 168:00
      trams: second would have to be 5m after 168:00
      """)
  })
}

test "two moves toward each other may conflict" with scenarios {
  with_tool(() => {
    expect run_command("move - a=+2m d=-1m", input: driver_change) == refused(
      1,
      "the move of a conflicts with the move of d: the gaps between them have too little slack",
    )
  })
}

test "a move needs a sign, and an event that's named just once" with scenarios {
  with_tool(() => {
    for move in ["mid=2m", "mid", "mid=", "mid=+", "mid=+-2m", "mid=é", "mid=+168h1s"] {
      expect run_command("move - {move}", input: two_trams) == refused(
        2,
        "MOVES must be an event and a length with a sign, such as 5-uni=+2m or 5-uni=-30s, up to 168h (see --help)",
      )
    }

    expect run_command("move shuttle up=+1m") == refused(2, "there's no event up")
    expect run_command("move shuttle in=+1m in=+1m") == refused(2, "in is named twice")
    expect run_command("move shuttle").exit_code == 2
  })
}
