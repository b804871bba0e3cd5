// `trams delay`
import server/scenarios { run_command }
import ../main { printed, refused, with_tool }
import ../made_up { Scale }
import ../model
import ../times { Seconds }
import ../timetable { Draft }
import ./samples { driver_change, shuttle }

// Each late event's scheduled time, predicted time and name, worked out on the draft as it's
// written.
fn plain_forecast(draft: Draft, held: [(Int, Int)], last_repeat: Int) -> List<Text> {
  var lines = List<Text>()
  for repeat, actual in model.event_by_event(draft, held, last_repeat) {
    for at, event in draft.events {
      scheduled = event.time + repeat * draft.period
      if actual[at] == scheduled { continue }
      lines.push(
        "{made_up.clock(scheduled)} {made_up.clock(actual[at])} {event.name.of(draft.text)}"
      )
    }
  }

  lines.sorted()
}

test "a delay spreads through a vehicle, track and a crew" with scenarios {
  with_tool(() => {
    expect run_command("delay malvern 5-malvern=5m") == printed("""
      Scheduled  Predicted   Late  Event         Held up by
      14:00:00   14:05:00      5m  5-malvern     the incident
      14:28:00   14:32:00      4m  5-anzac       5-malvern (running time)
      14:30:00   14:33:30   3m30s  72-anzac      5-anzac (shared track)
      14:48:00   14:50:00      2m  5-uni-in      5-anzac (running time)
      14:50:00   14:52:30   2m30s  72-uni-in     72-anzac (running time)
      14:52:00   14:54:30   2m30s  5-uni         72-uni-in (driver changes to route 5)
      14:56:00   14:56:30     30s  72-uni        5-uni (shared terminus)
      15:37:00   15:38:00      1m  5-malvern-in  5-uni (running time)
      15:40:00   15:40:30     30s  5-malvern     5-malvern-in (turn the tram)

      6 departures are late, by 16m in all.
      Everything is on time after 15:40:30.

      Where slack would help, if just one minimum gap were shorter:
      Saves  Shorter by  Gap
         4m          1m  5-malvern -> 5-anzac (running time)
         3m          1m  5-anzac -> 72-anzac (shared track)
         2m          1m  72-anzac -> 72-uni-in (running time)
         2m          1m  72-uni-in -> 5-uni (driver changes to route 5)
        30s          1m  5-uni -> 5-malvern-in (running time)
        30s          1m  5-malvern-in -> 5-malvern (turn the tram)
        30s          1m  5-uni -> 72-uni (shared terminus)
      """)
  })
}

test "a delay comes round to its own tram in the next repeat" with scenarios {
  with_tool(() => {
    expect run_command("delay - a=4m", input: driver_change) == printed("""
      Scheduled  Predicted   Late  Event  Held up by
      08:00:00   08:04:00      4m  a      the incident
      08:06:00   08:09:00      3m  b      a (running time)
      08:09:00   08:11:30   2m30s  c      b (change drivers)
      08:11:00   08:13:00      2m  d      c (shared track)
      08:15:00   08:16:30   1m30s  a      c (gap on line 8)
      08:21:00   08:21:30     30s  b      a (running time)

      4 departures are late, by 10m in all.
      Everything is on time after 08:21:30.

      Where slack would help, if just one minimum gap were shorter:
      Saves  Shorter by  Gap
         3m          1m  a -> b (running time)
         3m          1m  b -> c (change drivers)
         1m          1m  c -> a (gap on line 8)
         1m          1m  c -> d (shared track)
      """)
  })
}

test "the printed forecast is that of the file as it was written" (
  scale: Scale,
  seed: u64,
  incidents: [(u8, Seconds); 3],
) with scenarios {
  draft = made_up.any_draft(scale, seed)
  held = incidents.map(((event, late)) => (Int(event) % scale.events, Int(late)))
  typed = held.map(((event, late)) => "e{event}={late}s").join(" ")
  with_tool(() => {
    done = run_command(
      "delay - {typed} --for {4 * draft.period - 1}s",
      input: made_up.file_text(draft, seed),
    )
    expect done.exit_code == 0
    listed = done.stdout.cut_text("\n\n").0.lines()[1..].map(line => {
      words = line.words().list()
      "{words[0]} {words[1]} {words[3]}"
    })

    expect listed.sorted() == plain_forecast(draft, held, 3)
  })
}

test "a delay that outlasts --for says so" with scenarios {
  with_tool(() => {
    expect run_command("delay shuttle out=5m in=4m30s --for 9m59s") == printed("""
      Scheduled  Predicted   Late  Event  Held up by
      09:00:00   09:05:00      5m  out    the incident
      09:08:00   09:12:30   4m30s  in     the incident

      1 departure is late, by 5m in all.
      Trams are still late after 1 repeat, which is as far as this looks. See --for.
      """)
  })
}

test "a delay on a loop with no slack outlasts a whole day" with scenarios {
  with_tool(() => {
    expect run_command("delay - out=1s", input: shuttle.replace("7m", "8m")).stdout
      .contains("still late after 145 repeats")
  })
}

test "the last tram to leave needn't be the last that's scheduled" with scenarios {
  input = "repeat 1h\ndepart a 9:00\ndepart b 9:10"
  with_tool(() => {
    expect run_command("delay - a=30m b=1m", input: input).stdout
      .ends_with("Everything is on time after 09:30:00.\n")
  })
}

test "an incident has to name an event, and can't make it early" with scenarios {
  with_tool(() => {
    expect run_command("delay shuttle out=0s") == printed("Everything is on time.")
    expect run_command("delay shuttle up=1m") == refused(2, "there's no event up")
    expect run_command("delay shuttle out=-1m") == refused(
      2,
      "INCIDENTS must be an event and how late it is, such as 5-uni=4m30s, up to 168h (see --help)",
    )
  })
}

test "an incident's event may have = in its name, or begin with - after --" with scenarios {
  name = each("a=1m", "-a")
  with_tool(() => {
    expect run_command("delay - -- {name}=2m", input: "repeat 1h\ndepart {name} 9:00").stdout
      .contains("09:00:00   09:02:00     2m  {name} ")
  })
}

test "--slack can't shorten a gap by more than its minimum" with scenarios {
  with_tool(() => {
    expect run_command("delay shuttle in=3m --for 10m --slack 5m").stdout.ends_with("""
      Saves  Shorter by  Gap
         2m          2m  in -> out (turn the tram)

      """)
  })
}

test "a saving gives the seconds that it takes off" with scenarios {
  with_tool(() => {
    expect run_command("delay shuttle in=3m --for 10m --slack 20s").stdout.ends_with("""
      Saves  Shorter by  Gap
        20s         20s  in -> out (turn the tram)

      """)
  })
}

test "the ten best gaps are listed, when twelve would help" with scenarios {
  var input = "repeat 1h\ndepart s0 9:00"
  for stop in 1..=12 {
    input.add("\ndepart s{stop} 9:{stop.zero_pad(2)}\ngap s{stop - 1} s{stop} 1m \"run\"")
  }

  with_tool(() => {
    expect run_command("delay - s0=5m", input: input).stdout.ends_with("""
      Saves  Shorter by  Gap
        12m          1m  s0 -> s1 (run)
        11m          1m  s1 -> s2 (run)
        10m          1m  s2 -> s3 (run)
         9m          1m  s3 -> s4 (run)
         8m          1m  s4 -> s5 (run)
         7m          1m  s5 -> s6 (run)
         6m          1m  s6 -> s7 (run)
         5m          1m  s7 -> s8 (run)
         4m          1m  s8 -> s9 (run)
         3m          1m  s9 -> s10 (run)

      """)
  })
}
