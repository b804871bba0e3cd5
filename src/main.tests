// These tests run the real main on a simulated machine.
import server/scenarios { CommandResult, run_command, start_command, write_file }
import ./model { Scale }
import ./timetable { Draft }

const malvern: [u8] = embed "../examples/malvern.trams"

// One tram, with a minute of slack on the way out and none at the turn.
const shuttle = """
  repeat 10m
  depart out 9:00
  arrive in 9:08
  gap out in 7m "running time"
  gap in out 2m +1 "turn the tram"
  """

fn with_tool(scene: fn()) {
  scenarios.run(main, autostart: false, files: [("shuttle", shuttle)], () => {
    write_file("malvern", malvern)
    scene()
  })
}

fn printed(text: Str) -> CommandResult { CommandResult { stdout: "{text}\n" } }

fn refused(exit_code: u8, message: Str) -> CommandResult {
  CommandResult { exit_code, stderr: "trams: {message}\n" }
}

test "check accepts a sound timetable" with scenarios {
  with_tool(() => {
    expect run_command("check malvern")
      == printed("10 events and 15 gaps, every 20m. No gap is broken.")
    expect run_command("check -", input: "repeat 1h")
      == printed("0 events and 0 gaps, every 1h. No gap is broken.")
  })
}

test "every command names the events of every broken gap" with scenarios {
  command = each(
    "check broken",
    "report -",
    "chains -",
    "delay - out=1m",
    "move - in=+1s",
    "retime - out=1m",
  )
  input = shuttle.replace("7m", "8m1s") + "\ngap in out 0s"
  with_tool(() => {
    write_file("broken", input)
    expect run_command(command, input: input) == refused(1, """
      line 4: in at 09:08:00 has to be at least 8m1s after out at 09:00:00 (running time), so it's 1s too soon
      trams: line 6: out at 09:00:00 has to be at least 0s after in at 09:08:00, so it's 8m too soon
      """)
  })
}

test "a broken gap into a later repeat is given with that repeat's time" with scenarios {
  with_tool(() => {
    expect run_command("check -", input: shuttle.replace("2m +1", "3m +1")) == refused(1, """
      line 5: out at 09:10:00 has to be at least 3m after in at 09:08:00 (turn the tram), so it's 1m too soon
      """)
  })
}

test "other timetables that are rejected" with scenarios {
  circle =
    "repeat 1m\ndepart a 0:00\ndepart b 0:00\ndepart c 0:00\ngap a b 0s\ngap b c 0s\ngap c a 0s"
  with_tool(() => {
    expect run_command("check -", input: circle)
      == refused(1, "these events wait for each other, so none can go first: b -> c -> a -> b")
    expect run_command("check -", input: "") == refused(1, "there's no line such as: repeat 20m")
    expect run_command("check -", input: "\nrepeat 0s")
      == refused(1, "line 2: a timetable can't repeat every 0s")
    write_file("latin1", [u8(0xe9)])
    expect run_command("check latin1") == refused(1, "the timetable isn't UTF-8 text")
  })
}

test "a missing file, and help" with scenarios {
  with_tool(() => {
    expect run_command("check x") == refused(2, "\"x\": no such file or folder")
    for word in ["usage", "move TIMETABLE", "retime TIMETABLE"] {
      expect run_command("--help").stdout.contains(word)
    }
  })
}

test "a reader that goes away ends the tool with 141" with scenarios {
  with_tool(() => {
    process = start_command("check shuttle")
    process.close_output()
    expect process.wait_for_exit(1m) == 141
  })
}

test "a delay spreads through a vehicle, track and a crew" with scenarios {
  with_tool(() => {
    expect run_command("delay malvern 5-malvern=5m") == printed("""
      Scheduled  Predicted   Late  Event         Held up by
      14:00:00   14:05:00      5m  5-malvern     the incident
      14:28:00   14:32:00      4m  5-anzac       5-malvern (running time)
      14:30:00   14:33:30   3m30s  72-anzac      5-anzac (shared track)
      14:48:00   14:50:00      2m  5-uni-in      5-anzac (running time)
      14:50:00   14:52:30   2m30s  72-uni-in     72-anzac (running time)
      14:52:00   14:54:30   2m30s  5-uni         72-uni-in (driver changes to route 5)
      14:56:00   14:56:30     30s  72-uni        5-uni (shared terminus)
      15:37:00   15:38:00      1m  5-malvern-in  5-uni (running time)
      15:40:00   15:40:30     30s  5-malvern     5-malvern-in (turn the tram)

      6 departures are late, by 16m in all.
      Everything is on time after 15:40:30.

      Where slack would help, if just one minimum gap were shorter:
      Saves  Shorter by  Gap
         4m          1m  5-malvern -> 5-anzac (running time)
         3m          1m  5-anzac -> 72-anzac (shared track)
         2m          1m  72-anzac -> 72-uni-in (running time)
         2m          1m  72-uni-in -> 5-uni (driver changes to route 5)
        30s          1m  5-uni -> 5-malvern-in (running time)
        30s          1m  5-malvern-in -> 5-malvern (turn the tram)
        30s          1m  5-uni -> 72-uni (shared terminus)
      """)
  })
}

// Each late event's scheduled time, predicted time and name, worked out on the draft as it's
// written.
fn plain_forecast(draft: Draft, held: [(Int, Int)], last_repeat: Int) -> List<Text> {
  var lines = List<Text>()
  for repeat, actual in model.event_by_event(draft, held, last_repeat) {
    for at, event in draft.events {
      scheduled = event.time + repeat * draft.period
      if actual[at] == scheduled { continue }
      lines.push("{model.clock(scheduled)} {model.clock(actual[at])} {event.name.of(draft.text)}")
    }
  }

  lines.sorted()
}

test "the printed forecast is that of the file as it was written" (
  scale: Scale,
  seed: u64,
  incidents: [(u8, Seconds); 3],
) with scenarios {
  draft = model.any_draft(scale, seed)
  held = incidents.map(((event, late)) => (Int(event) % scale.events, Int(late)))
  typed = held.map(((event, late)) => "e{event}={late}s").join(" ")
  with_tool(() => {
    done = run_command(
      "delay - {typed} --for {4 * draft.period - 1}s",
      input: model.file_text(draft, seed),
    )
    expect done.exit_code == 0
    listed = done.stdout.cut_text("\n\n").0.lines()[1..].map(line => {
      words = line.words().list()
      "{words[0]} {words[1]} {words[3]}"
    })

    expect listed.sorted() == plain_forecast(draft, held, 3)
  })
}

test "a delay that outlasts --for says so" with scenarios {
  with_tool(() => {
    expect run_command("delay shuttle out=5m in=4m30s --for 9m59s") == printed("""
      Scheduled  Predicted   Late  Event  Held up by
      09:00:00   09:05:00      5m  out    the incident
      09:08:00   09:12:30   4m30s  in     the incident

      1 departure is late, by 5m in all.
      Trams are still late after 1 repeat, which is as far as this looks. See --for.
      """)
  })
}

test "the last tram to leave needn't be the last that's scheduled" with scenarios {
  input = "repeat 1h\ndepart a 9:00\ndepart b 9:10"
  with_tool(() => {
    expect run_command("delay - a=30m b=1m", input: input).stdout
      .ends_with("Everything is on time after 09:30:00.\n")
  })
}

test "an incident has to name an event, and can't make it early" with scenarios {
  with_tool(() => {
    expect run_command("delay shuttle out=0s") == printed("Everything is on time.")
    expect run_command("delay shuttle up=1m") == refused(2, "there's no event up")
    expect run_command("delay shuttle out=-1m") == refused(
      2,
      "INCIDENTS must be an event and how late it is, such as 5-uni=4m30s, up to 168h (see --help)",
    )
  })
}

test "an incident's event may have = in its name, or begin with - after --" with scenarios {
  name = each("a=1m", "-a")
  with_tool(() => {
    expect run_command("delay - -- {name}=2m", input: "repeat 1h\ndepart {name} 9:00").stdout
      .contains("09:00:00   09:02:00     2m  {name} ")
  })
}

test "--slack can't shorten a gap by more than its minimum" with scenarios {
  with_tool(() => {
    expect run_command("delay shuttle in=3m --for 10m --slack 5m").stdout.ends_with("""
      Saves  Shorter by  Gap
         2m          2m  in -> out (turn the tram)

      """)
  })
}

test "a saving gives the seconds that it takes off" with scenarios {
  with_tool(() => {
    expect run_command("delay shuttle in=3m --for 10m --slack 20s").stdout.ends_with("""
      Saves  Shorter by  Gap
        20s         20s  in -> out (turn the tram)

      """)
  })
}

test "the ten best gaps are listed, when twelve would help" with scenarios {
  var input = "repeat 1h\ndepart s0 9:00"
  for stop in 1..=12 {
    input.add("\ndepart s{stop} 9:{stop.zero_pad(2)}\ngap s{stop - 1} s{stop} 1m \"run\"")
  }

  with_tool(() => {
    expect run_command("delay - s0=5m", input: input).stdout.ends_with("""
      Saves  Shorter by  Gap
        12m          1m  s0 -> s1 (run)
        11m          1m  s1 -> s2 (run)
        10m          1m  s2 -> s3 (run)
         9m          1m  s3 -> s4 (run)
         8m          1m  s4 -> s5 (run)
         7m          1m  s5 -> s6 (run)
         6m          1m  s6 -> s7 (run)
         5m          1m  s7 -> s8 (run)
         4m          1m  s8 -> s9 (run)
         3m          1m  s9 -> s10 (run)

      """)
  })
}

test "the report lists the most fragile departures first, and the tightest loop" with scenarios {
  with_tool(() => {
    expect run_command("report malvern") == printed("""
      10 events and 15 gaps, every 20m. No gap is broken.

      How much lateness each departure can absorb, least first:
      Time      Departure      Absorbs  Then holds up  Returns above  5m reaches
      14:08:00  5-anzac            30s  72-anzac               4m30s           5
      14:00:00  5-malvern           1m  5-anzac                4m30s           5
      14:10:00  72-anzac            1m  5-uni                  4m30s           5
      14:12:00  5-uni               2m  5-malvern              4m30s           5
      14:14:00  72-camberwell       2m  72-anzac               9m30s           2
      14:16:00  72-uni           4m30s  72-camberwell          9m30s           1

      The tightest loop, where slack would help most in the long run:
      Minimum  Slack  Gap
          27m     1m  5-malvern -> 5-anzac (running time)
        1m30s    30s  5-anzac -> 72-anzac (shared track)
          19m     1m  72-anzac -> 72-uni-in (running time)
           2m     0s  72-uni-in -> 5-uni (driver changes to route 5)
       43m30s  1m30s  5-uni -> 5-malvern-in (running time)
        2m30s    30s  5-malvern-in -> 5-malvern (turn the tram)

      It needs 1h35m30s of the 1h40m in 5 repeats. A delay on it shrinks by only 4m30s each time round.
      With these gaps, no timetable could repeat in less than 19m6s.
      """)
  })
}

test "a report with no loop, or no events" with scenarios {
  with_tool(() => {
    input = "repeat 1h\ndepart a 9:00\ndepart b 9:10\ngap a b 1m"
    expect run_command("report - --late 9m1s", input: input) == printed("""
      2 events and 1 gap, every 1h. No gap is broken.

      How much lateness each departure can absorb, least first:
      Time      Departure  Absorbs  Then holds up  Returns above  9m1s reaches
      09:00:00  a               9m  b                      never             1
      09:10:00  b              any  -                      never             0

      There's no loop of dependencies, so every delay dies out.
      """)
    expect run_command("report -", input: "repeat 1h").stdout.contains("There are no departures.")
  })
}

test "the shortest period is rounded up, and a gap with no reason is given by its line"
    with scenarios {
  input = "repeat 1m\ndepart a 9:00\ngap a a 101s +2"
  with_tool(() => {
    expect run_command("report -", input: input).stdout.ends_with("""
      Minimum  Slack  Gap
        1m41s    19s  a -> a (gap on line 3)

      It needs 1m41s of the 2m in 2 repeats. A delay on it shrinks by only 19s each time round.
      With these gaps, no timetable could repeat in less than 51s.

      """)
  })
}

test "a loop with no slack never recovers" with scenarios {
  input = shuttle.replace("7m", "8m")
  with_tool(() => {
    expect run_command("report -", input: input).stdout.contains("a delay on it never dies out")
    expect run_command("delay - out=1s", input: input).stdout
      .contains("still late after 145 repeats")
  })
}

test "chains prints the required time between every two events" with scenarios {
  with_tool(() => {
    expect run_command("chains shuttle --repeats 0") == printed("from,out,in\nout,0,420\nin,,0")
    expect run_command("chains -", input: shuttle.replace("out", "a,b"))
      == printed("from,\"a,b\",in\n\"a,b\",540,960\nin,120,540")
    expect run_command("chains shuttle --repeats 1008").stdout.contains("out,544320,544740")
    expect run_command("chains shuttle --repeats 1009")
      == refused(2, "--repeats can't look more than 168h ahead")
  })
}

test "fixed times make no difference to the commands that move nothing" with scenarios {
  command = each("check -", "report -", "chains -", "delay - out=3m")
  fixed = shuttle.replace("9:00", "9:00 fixed").replace("9:08", "9:08 fixed")
  with_tool(() => {
    expect run_command(command, input: fixed) == run_command(command, input: shuttle)
  })
}

const two_trams = """
  # One tram, and another that follows it
  repeat 20m
  depart out   9:00   # was 9:00 last year too
  depart mid   9:08
  arrive in    9:16

  depart other 9:10
  gap out mid   7m     "running time"
  gap mid in    7m30s  "running time"
  gap in  out   3m +1  "turn the tram"
  gap mid other 1m     "shared track"

  """

const meets_a_train: Text = two_trams.replace("9:10", "9:10 fixed # meets a train")

test "a move pushes other times, within a repeat and across repeats" with scenarios {
  stdout = two_trams
    .replace("9:00   #", "09:00:30   #")
    .replace("9:10", "09:11:00")
    .replace("9:08", "09:10:00")
    .replace("9:16", "09:17:30")
  with_tool(() => {
    expect run_command("move - mid=+2m", input: two_trams) == CommandResult { stdout }
  })
}

test "moves can go both ways at once" with scenarios {
  stdout =
    two_trams.replace("9:08", "09:07:30").replace("9:16", "09:17:00").replace("9:10", "09:08:30")
  with_tool(() => {
    expect run_command("move - in=+1m other=-1m30s", input: two_trams) == CommandResult { stdout }
  })
}

fn odd_file(first: Str, second: Str) -> Text {
  "\u{feff}gap -é=+1m 9:00 1m \"9:00\"\r\n\tarrive\t9:00 \t{second}#9:00\r\nrepeat 1h\n"
    + "depart held 9:00 fixed \r\ndepart -é=+1m {first}"
}

test "every byte but the moved times is kept" with scenarios {
  input = odd_file("8:59", "009:00")
  with_tool(() => {
    expect run_command("move - -- -é=+1m=+100h", input: input)
      == CommandResult { stdout: odd_file("108:59:00", "109:00:00") }
    expect run_command("move - 9:00=+0s held=-0s", input: input) == CommandResult { stdout: input }
  })
}

test "a refusal names its events, and prints no timetable" with scenarios {
  too_little = "the gaps between them have too little slack"
  early = "repeat 10m\ndepart first 0:01\ndepart second 0:05\ngap first second 4m\n"
  with_tool(() => {
    expect run_command("move - out=+2m1s", input: meets_a_train)
      == refused(1, "the move of out conflicts with the fixed time of other: {too_little}")
    expect run_command("move - other=+0s out=+2m1s", input: two_trams)
      == refused(1, "the move of out conflicts with the move of other: {too_little}")
    expect run_command("move - other=+1s", input: meets_a_train)
      == refused(1, "other is fixed, so it can't be moved")
    expect run_command("move - second=-61s", input: early)
      == refused(1, "first would have to be 1s before 0:00")
    expect run_command("move - first=+168h", input: early) == refused(1, """
      first would have to be 1m after 168:00
      trams: second would have to be 5m after 168:00
      """)
  })
}

test "a move needs a sign, and an event that's named just once" with scenarios {
  with_tool(() => {
    for move in ["mid=2m", "mid", "mid=", "mid=+", "mid=+-2m", "mid=é", "mid=+168h1s"] {
      expect run_command("move - {move}", input: two_trams) == refused(
        2,
        "MOVES must be an event and a length with a sign, such as 5-uni=+2m or 5-uni=-30s, up to 168h (see --help)",
      )
    }

    expect run_command("move shuttle up=+1m") == refused(2, "there's no event up")
    expect run_command("move shuttle in=+1m in=+1m") == refused(2, "in is named twice")
    expect run_command("move shuttle").exit_code == 2
  })
}

test "the printed timetable is the file as it was written, with the plain version's times" (
  scale: Scale,
  seed: u64,
  drawn: [(u8, i8); 2],
) with scenarios {
  draft = model.any_movable_draft(scale, seed)
  var asked = drawn.map(((event, shift)) => (Int(event) % scale.events, Int(shift)))
  asked.dedup_by(move => move.0)
  typed = asked.map(((event, shift)) => "e{event}=+{shift}s".replace("+-", "-")).join(" ")
  with_tool(() => {
    done = run_command("move - {typed}", input: model.file_text(draft, seed))
    if model.shifts_after(draft, asked) is some(shifts) {
      expect done == CommandResult { stdout: model.file_text(model.shifted(draft, shifts), seed) }
    } else {
      expect done.exit_code == 1 and done.stdout == ""
    }
  })
}

test "--whole-minutes takes a time that's pushed earlier back to the minute before" with scenarios {
  stdout = malvern.utf8_lossy().replace("14:00", "13:59:00").replace("14:17", "14:16:00")
  with_tool(() => {
    expect run_command("move malvern 5-malvern=-1m --whole-minutes") == CommandResult { stdout }
    expect run_command("move malvern 5-malvern=-1m").stdout
      == stdout.replace("14:16:00", "14:16:30")
  })
}

fn with_seconds(out: Str = "9:00", mid: Str = "9:08:20", terminus: Str = "9:17:45") -> Text {
  """
    # One tram, and another that follows it
    repeat 30m
    depart out   {out}
    depart mid   {mid}
    arrive in    {terminus}  # at the terminus
    depart other 9:12
    gap out mid   7m     "running time"
    gap mid in    7m30s  "running time"
    gap in  out   3m +1  "turn the tram"
    gap mid other 1m     "shared track"

    """
}

test "it's the new time that's whole, and named or unmoved times keep their seconds"
    with scenarios {
  input = with_seconds()
  with_tool(() => {
    expect run_command("move - out=+1m21s --whole-minutes", input: input)
      == CommandResult { stdout: with_seconds("09:01:21", "09:09:00") }
    expect run_command("move - out=+1m21s", input: input)
      == CommandResult { stdout: with_seconds("09:01:21", "09:08:21") }
    expect run_command("move - out=+2m --whole-minutes", input: input)
      == CommandResult { stdout: with_seconds("09:02:00", "09:09:00") }
    expect run_command("move - in=-2m20s --whole-minutes", input: input)
      == CommandResult { stdout: with_seconds(mid: "09:07:00", terminus: "09:15:25") }
  })
}

const turning = """
  repeat 20m
  arrive in   9:56
  depart out  9:59
  depart back 10:08 fixed
  arrive end  9:43
  gap in  out  2m30s   "turn the tram"
  gap out back 6m      "running time"
  gap out end  3m45s +1 "driver changes"

  """

test "a rounded time pushes others across repeats, and a fixed time stays fixed" with scenarios {
  stdout =
    turning.replace("9:56", "09:57:15").replace("9:59", "10:00:00").replace("9:43", "09:44:00")
  with_tool(() => {
    expect run_command("move - in=+1m15s --whole-minutes", input: turning)
      == CommandResult { stdout }
    expect run_command("move - back=+1m --whole-minutes", input: turning)
      == refused(1, "back is fixed, so it can't be moved")
  })
}

fn round_trip(a: Str, b: Str, c: Str, d: Str) -> Text {
  "repeat 30m\ndepart a {a}\ndepart b {b}\ndepart c {c}\narrive d {d}\n"
    + "gap a b 4m50s\ngap b c 5m\ngap c d 4m50s\ngap d a 2m +1\n"
}

test "times can be rounded both ways at once" with scenarios {
  input = round_trip("9:00", "9:05", "9:15", "9:20")
  with_tool(() => {
    expect run_command("move - b=-30s c=+1m30s --whole-minutes", input: input)
      == CommandResult { stdout: round_trip("08:59:00", "09:04:30", "09:16:30", "09:22:00") }
  })
}

const no_end = "would be pushed without end: a loop of gaps has too little slack for whole minutes"

test "a loop with too little slack for whole minutes is refused, and its events are named"
    with scenarios {
  input = "repeat 10m\ndepart a 9:00\ndepart b 9:01\narrive c 9:05:30\ndepart d 9:10\n"
    + "gap a b 1m\ngap b c 4m30s\ngap c b 5m30s +1\ngap c d 4m30s"
  with_tool(() => {
    expect run_command("move - b=+1m --whole-minutes", input: input) == refused(
      1,
      "the move of b conflicts with itself: a loop of gaps back to it has too little slack for whole minutes",
    )
    expect run_command("move - a=+1s --whole-minutes", input: input)
      == refused(1, "b {no_end}\ntrams: c {no_end}\ntrams: d {no_end}")
    expect run_command("move - d=-1s --whole-minutes", input: input)
      == refused(1, "a {no_end}\ntrams: b {no_end}\ntrams: c {no_end}")
  })
}

// A later s pushes the loop of a and b, which can't both be on whole minutes.
const feeds_a_loop = """
  repeat 10m
  depart s 8:59
  depart a 9:00
  arrive b 9:01:30
  gap s a 1m
  gap a b 1m30s
  gap b a 8m30s +1

  """

test "a loop is blamed, and not the gaps that lead on from it to a fixed or named time"
    with scenarios {
  (rest, also) = each(
    ("depart far 20:00 fixed\ngap a far 1m", ""),
    ("depart far 20:00\ngap a far 1m", "far=+0s"),
    ("depart far 9:02\ngap a far 1m", "far=+0s"),
    ("depart mid 20:00\ndepart far 20:01\ngap a mid 1m\ngap mid far 1m", "far=-2m"),
    ("gap a s 1m +60", ""),
  )
  with_tool(() => {
    expect run_command("move - s=+1m {also} --whole-minutes", input: feeds_a_loop + rest)
      == refused(1, "a {no_end}\ntrams: b {no_end}")
  })
}

test "gaps that rounding makes too tight are blamed, if the loop isn't pushed" with scenarios {
  input = feeds_a_loop + "depart c 8:58:30\ndepart first 8:58:10 fixed\ngap first c 0s\ngap c s 30s"
  with_tool(() => {
    expect run_command("move - s=-1s --whole-minutes", input: input) == refused(
      1,
      "the move of s conflicts with the fixed time of first: the gaps between them have too little slack",
    )
  })
}

// Stops from s0 at 9:00, each `apart` seconds after the one before, and with no slack.
fn stops(count: Int, apart: Int) -> Text {
  var text = "repeat 1h\n"
  for stop in 0..count {
    text.add("depart s{stop} {model.clock(9 * 3600 + stop * apart)}\n")
    if stop > 0 { text.add("gap s{stop - 1} s{stop} {apart}s\n") }
  }

  text
}

fn warning(count: Int, furthest: Str, length: Str) -> Text {
  "trams: warning: {count} times that you didn't name moved, {furthest} the furthest, by {length}\n"
}

test "a small move that becomes a large one is made, with a warning" with scenarios {
  with_tool(() => {
    done = run_command("move - s0=+1s --whole-minutes", input: stops(31, 61))
    expect done.exit_code == 0 and done.stdout.contains("depart s30 10:00:00\n")
    expect done.stderr == warning(30, "s30", "29m30s")

    later = stops(4, 61)
    expect run_command("move - s0=+1s --whole-minutes", input: later) == CommandResult {
      stdout: later
        .replace("09:00:00", "09:00:01")
        .replace("09:01:01", "09:02:00")
        .replace("09:02:02", "09:04:00")
        .replace("09:03:03", "09:06:00"),
      stderr: warning(3, "s3", "2m57s"),
    }

    earlier = "repeat 30m\ndepart first 9:01\ndepart second 9:02:30\narrive third 9:04\n"
      + "gap first second 1m30s\ngap second third 1m30s\n"
    expect run_command("move - third=-1m --whole-minutes", input: earlier) == CommandResult {
      stdout: earlier
        .replace("9:01", "08:59:00")
        .replace("9:02:30", "09:01:00")
        .replace("9:04", "09:03:00"),
      stderr: warning(2, "first", "2m"),
    }
  })
}

test "the warning takes a full minute more than the longest move, whichever way that goes"
    with scenarios {
  input = stops(4, 61) + "depart apart 12:00"
  sign = each("+", "-")
  with_tool(() => {
    expect run_command("move - s0=+1s apart={sign}1m57s --whole-minutes", input: input).stderr
      == warning(3, "s3", "2m57s")
    expect run_command("move - s0=+1s apart={sign}1m58s --whole-minutes", input: input).stderr == ""
  })
}

test "of two times that moved as far, the warning names the first in the file" with scenarios {
  twin = "depart twin 9:05:03\ngap s2 twin 3m1s\n"
  with_tool(() => {
    expect run_command("move - s0=+1s --whole-minutes", input: twin + stops(4, 61)).stderr
      == warning(4, "twin", "2m57s")
    expect run_command("move - s0=+1s --whole-minutes", input: stops(4, 61) + twin).stderr
      == warning(4, "s3", "2m57s")
  })
}

// Each event's name and time, in the order of the file.
fn times_in(file: Str) -> List<(Text, Int)> {
  file.lines().filter_map(line => {
    ["depart" | "arrive", name, time, ..] = line.words().list() else return none
    (copy name, try times.parse_clock(time))
  })
}

// What a scheduler should be told, going only by the file before and after.
fn plain_warning(before: Str, after: Str, named: [Text]) -> Text {
  var longest_move = 0, count = 0, furthest = "", distance = 0
  new_times = times_in(after)
  for at, (name, time) in times_in(before) {
    moved_by = (new_times[at].1 - time).abs()
    if named.has(name) {
      longest_move = max(longest_move, moved_by)
    } else if moved_by > 0 {
      count += 1
      if moved_by > distance { (furthest, distance) = (name, moved_by) }
    }
  }

  if distance < longest_move + 60 { return "" }
  warning(count, furthest, times.length_text(distance))
}

test "move warns just when the printed timetable has moved a minute more than was asked" (
  seed: u64,
  drawn: [(u8, i8); 3],
) with scenarios {
  input = model.file_text(model.any_tight_draft(:sparse, seed), seed)
  with_tool(() => {
    var named = List<Text>(), typed = ""
    for (event, shift) in drawn {
      name = "e{Int(event) % Scale.sparse.events}"
      if named.has(name) { continue }
      named.push(name)
      typed.add(" {name}=+{shift}s".replace("+-", "-"))
      for option in ["", " --whole-minutes"] {
        done = run_command("move -{typed}{option}", input: input)
        if done.exit_code == 0 {
          expect done.stderr == plain_warning(input, done.stdout, named)
        }
      }
    }
  })
}

test "--whole-minutes takes no value, and belongs to move alone" with scenarios {
  with_tool(() => {
    expect run_command("move --help").stdout.contains("--whole-minutes")
    expect run_command("move --whole-minutes shuttle out=+1s").exit_code == 0
    expect run_command("move shuttle out=+1s --whole-minutes=true").exit_code == 2
    for command in ["check -", "report -", "chains -", "delay - out=1m", "retime - out=1m"] {
      expect run_command("{command} --whole-minutes", input: shuttle).exit_code == 2
    }
  })
}

test "retime lists the moves that would help, best first" with scenarios {
  with_tool(() => {
    expect run_command("retime malvern 5-malvern=5m") == printed("""
      Departures are late by 16m in all.

      Where a new time would help, if just one move were made:
      Saves  Others moved  Move
      3m30s             1  5-malvern=-1m
      1m30s             1  5-anzac=+1m
         1m             0  5-uni=+1m
         1m             0  72-anzac=+1m
         1m             1  72-uni-in=+1m
        30s             0  72-uni=+1m
      """)
  })
}

test "--separately gives each incident its own day, even on the same event" with scenarios {
  command = "retime - out=3m out=2m mid=2m --by 30s"
  with_tool(() => {
    expect run_command("{command} --separately", input: meets_a_train) == printed("""
      Departures are late by 13m in all.

      Where a new time would help, if just one move were made:
      Saves  Others moved  Move
         1m             0  out=-30s
      """)
    expect run_command(command, input: meets_a_train).stdout
      .starts_with("Departures are late by 6m30s in all.")
  })
}

test "retime says when no move would help" with scenarios {
  input = "repeat 10m\ndepart a 9:00 fixed\ndepart b 9:04\ndepart c 9:08 fixed\ngap a b 4m\ngap b c 3m30s\n"
  with_tool(() => {
    expect run_command("retime - a=3m", input: input)
      == printed("Departures are late by 8m30s in all.\n\nNo move of 1m would help.")
    expect run_command("retime shuttle out=0s --by 90s")
      == printed("Departures are late by 0s in all.\n\nNo move of 1m30s would help.")
    expect run_command("retime shuttle out=3m --by 0s --for 19m59s")
      == printed("Departures are late by 5m in all.\n{still_late(2)}\n\nNo move of 0s would help.")
    expect run_command("retime shuttle up=1m") == refused(2, "there's no event up")
  })
}

fn still_late(repeats: Int) -> Text {
  "Trams are still late after {repeats} repeats, which is as far as this looks. See --for."
}

test "retime says when its total is cut off" with scenarios {
  input = "repeat 10m\ndepart a 9:00\ndepart b 9:05\ngap a b 5m\ngap b a 5m +1\n"
  with_tool(() => {
    expect run_command("retime - a=5m", input: input) == printed(
      "Departures are late by 24h10m in all.\n{still_late(145)}\n\nNo move of 1m would help."
    )
    expect run_command("retime - a=0s a=5m b=1s --separately", input: input).stdout
      .starts_with("Departures are late by 24h14m49s in all.\n{still_late(145)}\n\n")
  })
}

test "retime says that trams are still late just when delay would, on any of its days" (
  scale: Scale,
  seed: u64,
  drawn: [(u8, u8); 3],
  minutes: u8,
  by: u8,
) with scenarios {
  input = model.file_text(model.any_movable_draft(scale, seed), seed)
  incidents = drawn.map(((event, late)) => "e{Int(event) % scale.events}={late}s")
  horizon = "--for {minutes % 30}m"
  with_tool(() => {
    for option in ["", "--separately"] {
      days: List<Text> = if option == "" { [incidents.join(" ")] } else { incidents }
      var expected = days.flat_map(day => {
        run_command("delay - {day} {horizon}", input: input).stdout
          .lines()
          .filter_map(line => if line.contains("still late") { copy line } else { none })
      })

      expected.dedup()
      command = "retime - {incidents.join(" ")} {horizon} --by {by}s {option}"
      advised = run_command(command, input: input).stdout
      expect advised.cut_text("\n\n").0.lines()[1..].join("\n") == expected.join("\n")
    }
  })
}

const left_out = "Moves left out because a time would fall before 0:00 or after 168:00"

test "retime counts the moves that would go out of range, whether or not they'd help"
    with scenarios {
  with_tool(() => {
    expect run_command("retime - 5-malvern=5m", input: malvern.utf8_lossy().replace("14:", "0:"))
      == printed("""
        Departures are late by 16m in all.

        Where a new time would help, if just one move were made:
        Saves  Others moved  Move
        1m30s             1  5-anzac=+1m
           1m             0  5-uni=+1m
           1m             0  72-anzac=+1m
           1m             1  72-uni-in=+1m
          30s             0  72-uni=+1m

        {left_out}: 1
        """)

    held = "repeat 10m\ndepart a 0:00\ndepart b 0:04 fixed\ngap a b 4m\n"
    expect run_command("retime - a=3m", input: held)
      == printed("Departures are late by 6m in all.\n\nNo move of 1m would help.\n\n{left_out}: 1")

    circuit = "repeat 10m\ndepart a 0:00\ndepart b 0:05\ndepart c 0:07\ngap a b 4m\ngap b a 5m +1\n"
    expect run_command("retime - c=1m a=3m --separately --for 10m", input: circuit) == printed("""
      Departures are late by 9m in all.
      {still_late(2)}

      No move of 1m would help.

      {left_out}: 1
      """)
  })
}

test "retime counts just the moves that move refuses for a time out of range" (seed: u64, by: u8)
    with scenarios {
  input = model.file_text(model.any_movable_draft(:sparse, seed), seed)
  with_tool(() => {
    var count = 0
    for event in 0..Scale.sparse.events {
      for sign in ["-", "+"] {
        complaint = run_command("move - e{event}={sign}{by}s", input: input).stderr
        if complaint.contains("before 0:00") or complaint.contains("after 168:00") { count += 1 }
      }
    }

    advised = run_command("retime - e0=2m --for 20m --by {by}s", input: input).stdout
    expect advised.cut_text("\n\n{left_out}: ").1 == if count > 0 { "{count}\n" } else { none }
  })
}

// The length in "by 16m in all", which `delay` leaves out if nothing is late.
fn total_in(output: Str) -> Int {
  if output == "Everything is on time.\n" { return 0 }
  times.parse_length(output.cut_text(" in all").0.cut_last(' ').1 else "") else panic("no total")
}

test "making a listed move and running delay again saves what retime said" (
  seed: u64,
  drawn: [(u8, u8); 2],
) with scenarios {
  input = model.file_text(model.any_movable_draft(:sparse, seed), seed)
  incidents = drawn.map(((event, late)) => "e{Int(event) % Scale.sparse.events}={late}s").join(" ")
  asked = "- {incidents} --for 20m"
  with_tool(() => {
    before = total_in(run_command("delay {asked}", input: input).stdout)
    advised = run_command("retime {asked} --by 45s", input: input).stdout
    expect total_in(advised) == before
    for line in advised.lines().filter(line => line.contains("=")) {
      [saves, _, move] = line.words().list() else panic("a row has three columns")
      moved = run_command("move - {move}", input: input).stdout
      after = total_in(run_command("delay {asked}", input: moved).stdout)
      expect times.parse_length(saves) == before - after
    }
  })
}

// A tram changes drivers at c, and another follows it on to shared track.
const driver_change = """
  repeat 15m
  depart a 8:00
  arrive b 8:06
  depart c 8:09
  depart d 8:11
  gap a b 5m "running time"
  gap b c 2m30s "change drivers"
  gap c a 5m +1
  gap c d 1m30s "shared track"

  """

test "the report covers departures on a loop and off it" with scenarios {
  with_tool(() => {
    expect run_command("report - --late 2m", input: driver_change) == printed("""
      4 events and 4 gaps, every 15m. No gap is broken.

      How much lateness each departure can absorb, least first:
      Time      Departure  Absorbs  Then holds up  Returns above  2m reaches
      08:09:00  c              30s  d                      2m30s           2
      08:00:00  a            1m30s  c                      2m30s           1
      08:11:00  d              any  -                      never           0

      The tightest loop, where slack would help most in the long run:
      Minimum  Slack  Gap
           5m     1m  a -> b (running time)
        2m30s    30s  b -> c (change drivers)
           5m     1m  c -> a (gap on line 8)

      It needs 12m30s of the 15m in 1 repeat. A delay on it shrinks by only 2m30s each time round.
      With these gaps, no timetable could repeat in less than 12m30s.
      """)
  })
}

test "a delay comes round to its own tram in the next repeat" with scenarios {
  with_tool(() => {
    expect run_command("delay - a=4m", input: driver_change) == printed("""
      Scheduled  Predicted   Late  Event  Held up by
      08:00:00   08:04:00      4m  a      the incident
      08:06:00   08:09:00      3m  b      a (running time)
      08:09:00   08:11:30   2m30s  c      b (change drivers)
      08:11:00   08:13:00      2m  d      c (shared track)
      08:15:00   08:16:30   1m30s  a      c (gap on line 8)
      08:21:00   08:21:30     30s  b      a (running time)

      4 departures are late, by 10m in all.
      Everything is on time after 08:21:30.

      Where slack would help, if just one minimum gap were shorter:
      Saves  Shorter by  Gap
         3m          1m  a -> b (running time)
         3m          1m  b -> c (change drivers)
         1m          1m  c -> a (gap on line 8)
         1m          1m  c -> d (shared track)
      """)
  })
}

test "an event that leads nowhere has a row of blanks" with scenarios {
  with_tool(() => {
    expect run_command("chains -", input: driver_change) == printed("""
      from,a,b,c,d
      a,750,1050,1200,1290
      b,450,750,900,990
      c,300,600,750,840
      d,,,,
      """)
  })
}

test "a mistake in a line is reported alone, before a broken gap" with scenarios {
  broken = driver_change.replace("2m30s", "3m1s")
  with_tool(() => {
    expect run_command("check -", input: broken) == refused(1, """
      line 7: c at 08:09:00 has to be at least 3m1s after b at 08:06:00 (change drivers), so it's 1s too soon
      """)
    expect run_command("check -", input: broken + "gate a d 1m\n")
      == refused(1, "line 10: expected repeat, depart, arrive or gap")
  })
}

test "two byte order marks and CR LF are kept" with scenarios {
  input = "\u{feff}\u{feff}" + driver_change.replace("\n", "\r\n")
  stdout = input.replace("8:09", "08:10:00").replace("8:11", "08:11:30")
  with_tool(() => {
    expect run_command("move - c=+1m", input: input) == CommandResult { stdout }
  })
}

test "two moves toward each other may conflict" with scenarios {
  with_tool(() => {
    expect run_command("move - a=+2m d=-1m", input: driver_change) == refused(
      1,
      "the move of a conflicts with the move of d: the gaps between them have too little slack",
    )
  })
}

test "a move conflicts with itself if rounding comes back to it" with scenarios {
  input = "repeat 10m\ndepart a 9:00\narrive b 9:04:30\ngap a b 4m30s\ngap b a 5m30s +1\n"
  with_tool(() => {
    expect run_command("move - a=+1m --whole-minutes", input: input) == refused(
      1,
      "the move of a conflicts with itself: a loop of gaps back to it has too little slack for whole minutes",
    )
  })
}

test "times that are out of range or pushed without end are listed together, in order of time"
    with scenarios {
  input = "repeat 10m\ndepart a 167:50\ndepart b 167:51\narrive c 167:55:30\ndepart d 167:52\n"
    + "gap a b 1m\ngap a d 2m\ngap b c 4m30s\ngap c b 5m30s +1"
  with_tool(() => {
    expect run_command("move - a=+9m --whole-minutes", input: input)
      == refused(1, "b {no_end}\ntrams: d would have to be 1m after 168:00\ntrams: c {no_end}")
  })
}
