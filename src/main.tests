// These tests run the real main on a simulated machine.
import server/scenarios { CommandResult, run_command, start_command, write_file }

const malvern: [u8] = embed "../examples/malvern.trams"

// One tram, with a minute of slack on the way out and none at the turn.
const shuttle = """
  repeat 10m
  depart out 9:00
  arrive in 9:08
  gap out in 7m "running time"
  gap in out 2m +1 "turn the tram"
  """

fn with_tool(scene: fn()) {
  scenarios.run(main, autostart: false, files: [("shuttle", shuttle)], () => {
    write_file("malvern", malvern)
    scene()
  })
}

fn printed(text: Str) -> CommandResult { CommandResult { stdout: "{text}\n" } }

fn refused(exit_code: u8, message: Str) -> CommandResult {
  CommandResult { exit_code, stderr: "trams: {message}\n" }
}

test "check accepts a sound timetable" with scenarios {
  with_tool(() => {
    expect run_command("check malvern")
      == printed("10 events and 15 gaps, every 20m. No gap is broken.")
    expect run_command("check -", input: "repeat 1h")
      == printed("0 events and 0 gaps, every 1h. No gap is broken.")
  })
}

test "every command names the events of every broken gap" with scenarios {
  command = each("check -", "check broken")
  input = shuttle.replace("7m", "8m1s") + "\ngap in out 0s"
  with_tool(() => {
    write_file("broken", input)
    expect run_command(command, input: input) == refused(1, """
      line 4: in at 09:08:00 has to be at least 8m1s after out at 09:00:00 (running time), so it's 1s too soon
      trams: line 6: out at 09:00:00 has to be at least 0s after in at 09:08:00, so it's 8m too soon
      """)
  })
}

test "other timetables that are rejected" with scenarios {
  circle =
    "repeat 1m\ndepart a 0:00\ndepart b 0:00\ndepart c 0:00\ngap a b 0s\ngap b c 0s\ngap c a 0s"
  with_tool(() => {
    expect run_command("check -", input: circle)
      == refused(1, "these events wait for each other, so none can go first: b -> c -> a -> b")
    expect run_command("check -", input: "") == refused(1, "there's no line such as: repeat 20m")
    expect run_command("check -", input: "\nrepeat 0s")
      == refused(1, "line 2: a timetable can't repeat every 0s")
    write_file("latin1", [u8(0xe9)])
    expect run_command("check latin1") == refused(1, "the timetable isn't UTF-8 text")
  })
}

test "a missing file, and help" with scenarios {
  with_tool(() => {
    expect run_command("check x") == refused(2, "\"x\": no such file or folder")
    expect run_command("--help").stdout.contains("usage")
  })
}

test "a reader that goes away ends the tool with 141" with scenarios {
  with_tool(() => {
    process = start_command("check shuttle")
    process.close_output()
    expect process.wait_for_exit(1m) == 141
  })
}
