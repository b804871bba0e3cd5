// `trams check`, and the timetables that it rejects.
import server/scenarios { run_command, write_file }
import ../main { printed, refused, with_tool }
import ./samples { driver_change, shuttle }

test "check accepts a sound timetable" with scenarios {
  with_tool(() => {
    expect run_command("check malvern")
      == printed("10 events and 15 gaps, every 20m. No gap is broken.")
    expect run_command("check -", input: "repeat 1h")
      == printed("0 events and 0 gaps, every 1h. No gap is broken.")
  })
}

test "a broken gap into a later repeat is given with that repeat's time" with scenarios {
  with_tool(() => {
    expect run_command("check -", input: shuttle.replace("2m +1", "3m +1")) == refused(1, """
      line 5: out at 09:10:00 has to be at least 3m after in at 09:08:00 (turn the tram), so it's 1m too soon
      """)
  })
}

test "a mistake in a line is reported alone, before a broken gap" with scenarios {
  broken = driver_change.replace("2m30s", "3m1s")
  with_tool(() => {
    expect run_command("check -", input: broken) == refused(1, """
      line 7: c at 08:09:00 has to be at least 3m1s after b at 08:06:00 (change drivers), so it's 1s too soon
      """)
    expect run_command("check -", input: broken + "gate a d 1m\n")
      == refused(1, "line 10: expected repeat, depart, arrive or gap")
  })
}

test "other timetables that are rejected" with scenarios {
  circle =
    "repeat 1m\ndepart a 0:00\ndepart b 0:00\ndepart c 0:00\ngap a b 0s\ngap b c 0s\ngap c a 0s"
  with_tool(() => {
    expect run_command("check -", input: circle)
      == refused(1, "these events wait for each other, so none can go first: b -> c -> a -> b")
    expect run_command("check -", input: "") == refused(1, "there's no line such as: repeat 20m")
    expect run_command("check -", input: "\nrepeat 0s")
      == refused(1, "line 2: a timetable can't repeat every 0s")
    write_file("latin1", [u8(0xe9)])
    expect run_command("check latin1") == refused(1, "the timetable isn't UTF-8 text")
  })
}
