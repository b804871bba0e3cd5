// `trams move --whole-minutes`: the times that it prints, and the reasons that it refuses.
import server/scenarios { CommandResult, run_command }
import ../main { refused, with_tool }
import ./samples { malvern }

const no_end = "would be pushed without end: a loop of gaps has too little slack for whole minutes"

const turning = """
  repeat 20m
  arrive in   9:56
  depart out  9:59
  depart back 10:08 fixed
  arrive end  9:43
  gap in  out  2m30s   "turn the tram"
  gap out back 6m      "running time"
  gap out end  3m45s +1 "driver changes"

  """

// A later s pushes the loop of a and b, which can't both be on whole minutes.
const feeds_a_loop = """
  repeat 10m
  depart s 8:59
  depart a 9:00
  arrive b 9:01:30
  gap s a 1m
  gap a b 1m30s
  gap b a 8m30s +1

  """

fn with_seconds(out: Str = "9:00", mid: Str = "9:08:20", terminus: Str = "9:17:45") -> Text {
  """
    # One tram, and another that follows it
    repeat 30m
    depart out   {out}
    depart mid   {mid}
    arrive in    {terminus}  # at the terminus
    depart other 9:12
    gap out mid   7m     "running time"
    gap mid in    7m30s  "running time"
    gap in  out   3m +1  "turn the tram"
    gap mid other 1m     "shared track"

    """
}

fn round_trip(a: Str, b: Str, c: Str, d: Str) -> Text {
  "repeat 30m\ndepart a {a}\ndepart b {b}\ndepart c {c}\narrive d {d}\n"
    + "gap a b 4m50s\ngap b c 5m\ngap c d 4m50s\ngap d a 2m +1\n"
}

test "--whole-minutes takes a time that's pushed earlier back to the minute before" with scenarios {
  stdout = malvern.utf8_lossy().replace("14:00", "13:59:00").replace("14:17", "14:16:00")
  with_tool(() => {
    expect run_command("move malvern 5-malvern=-1m --whole-minutes") == CommandResult { stdout }
    expect run_command("move malvern 5-malvern=-1m").stdout
      == stdout.replace("14:16:00", "14:16:30")
  })
}

test "it's the new time that's whole, and named or unmoved times keep their seconds"
    with scenarios {
  input = with_seconds()
  with_tool(() => {
    expect run_command("move - out=+1m21s --whole-minutes", input: input)
      == CommandResult { stdout: with_seconds("09:01:21", "09:09:00") }
    expect run_command("move - out=+1m21s", input: input)
      == CommandResult { stdout: with_seconds("09:01:21", "09:08:21") }
    expect run_command("move - out=+2m --whole-minutes", input: input)
      == CommandResult { stdout: with_seconds("09:02:00", "09:09:00") }
    expect run_command("move - in=-2m20s --whole-minutes", input: input)
      == CommandResult { stdout: with_seconds(mid: "09:07:00", terminus: "09:15:25") }
  })
}

test "a rounded time pushes others across repeats, and a fixed time stays fixed" with scenarios {
  stdout =
    turning.replace("9:56", "09:57:15").replace("9:59", "10:00:00").replace("9:43", "09:44:00")
  with_tool(() => {
    expect run_command("move - in=+1m15s --whole-minutes", input: turning)
      == CommandResult { stdout }
    expect run_command("move - back=+1m --whole-minutes", input: turning)
      == refused(1, "back is fixed, so it can't be moved")
  })
}

test "times can be rounded both ways at once" with scenarios {
  input = round_trip("9:00", "9:05", "9:15", "9:20")
  with_tool(() => {
    expect run_command("move - b=-30s c=+1m30s --whole-minutes", input: input)
      == CommandResult { stdout: round_trip("08:59:00", "09:04:30", "09:16:30", "09:22:00") }
  })
}

test "a move conflicts with itself if rounding comes back to it" with scenarios {
  input = "repeat 10m\ndepart a 9:00\narrive b 9:04:30\ngap a b 4m30s\ngap b a 5m30s +1\n"
  with_tool(() => {
    expect run_command("move - a=+1m --whole-minutes", input: input) == refused(
      1,
      "the move of a conflicts with itself: a loop of gaps back to it has too little slack for whole minutes",
    )
  })
}

test "a loop with too little slack for whole minutes is refused, and its events are named"
    with scenarios {
  input = "repeat 10m\ndepart a 9:00\ndepart b 9:01\narrive c 9:05:30\ndepart d 9:10\n"
    + "gap a b 1m\ngap b c 4m30s\ngap c b 5m30s +1\ngap c d 4m30s"
  with_tool(() => {
    expect run_command("move - b=+1m --whole-minutes", input: input) == refused(
      1,
      "the move of b conflicts with itself: a loop of gaps back to it has too little slack for whole minutes",
    )
    expect run_command("move - a=+1s --whole-minutes", input: input)
      == refused(1, "b {no_end}\ntrams: c {no_end}\ntrams: d {no_end}")
    expect run_command("move - d=-1s --whole-minutes", input: input)
      == refused(1, "a {no_end}\ntrams: b {no_end}\ntrams: c {no_end}")
  })
}

test "times that are out of range or pushed without end are listed together, in order of time"
    with scenarios {
  input = "repeat 10m\ndepart a 167:50\ndepart b 167:51\narrive c 167:55:30\ndepart d 167:52\n"
    + "gap a b 1m\ngap a d 2m\ngap b c 4m30s\ngap c b 5m30s +1"
  with_tool(() => {
    expect run_command("move - a=+9m --whole-minutes", input: input)
      == refused(1, "b {no_end}\ntrams: d would have to be 1m after 168:00\ntrams: c {no_end}")
  })
}

test "a loop is blamed, and not the gaps that lead on from it to a fixed or named time"
    with scenarios {
  (rest, also) = each(
    ("depart far 20:00 fixed\ngap a far 1m", ""),
    ("depart far 20:00\ngap a far 1m", "far=+0s"),
    ("depart far 9:02\ngap a far 1m", "far=+0s"),
    ("depart mid 20:00\ndepart far 20:01\ngap a mid 1m\ngap mid far 1m", "far=-2m"),
    ("gap a s 1m +60", ""),
  )
  with_tool(() => {
    expect run_command("move - s=+1m {also} --whole-minutes", input: feeds_a_loop + rest)
      == refused(1, "a {no_end}\ntrams: b {no_end}")
  })
}

test "gaps that rounding makes too tight are blamed, if the loop isn't pushed" with scenarios {
  input = feeds_a_loop + "depart c 8:58:30\ndepart first 8:58:10 fixed\ngap first c 0s\ngap c s 30s"
  with_tool(() => {
    expect run_command("move - s=-1s --whole-minutes", input: input) == refused(
      1,
      "the move of s conflicts with the fixed time of first: the gaps between them have too little slack",
    )
  })
}
