// `trams report`
import server/scenarios { run_command }
import ../main { printed, with_tool }
import ./samples { driver_change, shuttle }

test "the report lists the most fragile departures first, and the tightest loop" with scenarios {
  with_tool(() => {
    expect run_command("report malvern") == printed("""
      10 events and 15 gaps, every 20m. No gap is broken.

      How much lateness each departure can absorb, least first:
      Time      Departure      Absorbs  Then holds up  Returns above  5m reaches
      14:08:00  5-anzac            30s  72-anzac               4m30s           5
      14:00:00  5-malvern           1m  5-anzac                4m30s           5
      14:10:00  72-anzac            1m  5-uni                  4m30s           5
      14:12:00  5-uni               2m  5-malvern              4m30s           5
      14:14:00  72-camberwell       2m  72-anzac               9m30s           2
      14:16:00  72-uni           4m30s  72-camberwell          9m30s           1

      The tightest loop, where slack would help most in the long run:
      Minimum  Slack  Gap
          27m     1m  5-malvern -> 5-anzac (running time)
        1m30s    30s  5-anzac -> 72-anzac (shared track)
          19m     1m  72-anzac -> 72-uni-in (running time)
           2m     0s  72-uni-in -> 5-uni (driver changes to route 5)
       43m30s  1m30s  5-uni -> 5-malvern-in (running time)
        2m30s    30s  5-malvern-in -> 5-malvern (turn the tram)

      It needs 1h35m30s of the 1h40m in 5 repeats. A delay on it shrinks by only 4m30s each time round.
      With these gaps, no timetable could repeat in less than 19m6s.
      """)
  })
}

test "the report covers departures on a loop and off it" with scenarios {
  with_tool(() => {
    expect run_command("report - --late 2m", input: driver_change) == printed("""
      4 events and 4 gaps, every 15m. No gap is broken.

      How much lateness each departure can absorb, least first:
      Time      Departure  Absorbs  Then holds up  Returns above  2m reaches
      08:09:00  c              30s  d                      2m30s           2
      08:00:00  a            1m30s  c                      2m30s           1
      08:11:00  d              any  -                      never           0

      The tightest loop, where slack would help most in the long run:
      Minimum  Slack  Gap
           5m     1m  a -> b (running time)
        2m30s    30s  b -> c (change drivers)
           5m     1m  c -> a (gap on line 8)

      It needs 12m30s of the 15m in 1 repeat. A delay on it shrinks by only 2m30s each time round.
      With these gaps, no timetable could repeat in less than 12m30s.
      """)
  })
}

test "a report with no loop, or no events" with scenarios {
  with_tool(() => {
    input = "repeat 1h\ndepart a 9:00\ndepart b 9:10\ngap a b 1m"
    expect run_command("report - --late 9m1s", input: input) == printed("""
      2 events and 1 gap, every 1h. No gap is broken.

      How much lateness each departure can absorb, least first:
      Time      Departure  Absorbs  Then holds up  Returns above  9m1s reaches
      09:00:00  a               9m  b                      never             1
      09:10:00  b              any  -                      never             0

      There's no loop of dependencies, so every delay dies out.
      """)
    expect run_command("report -", input: "repeat 1h").stdout.contains("There are no departures.")
  })
}

test "the shortest period is rounded up, and a gap with no reason is given by its line"
    with scenarios {
  input = "repeat 1m\ndepart a 9:00\ngap a a 101s +2"
  with_tool(() => {
    expect run_command("report -", input: input).stdout.ends_with("""
      Minimum  Slack  Gap
        1m41s    19s  a -> a (gap on line 3)

      It needs 1m41s of the 2m in 2 repeats. A delay on it shrinks by only 19s each time round.
      With these gaps, no timetable could repeat in less than 51s.

      """)
  })
}

test "a loop with no slack never recovers" with scenarios {
  input = shuttle.replace("7m", "8m")
  with_tool(() => {
    expect run_command("report -", input: input).stdout.contains("a delay on it never dies out")
  })
}
