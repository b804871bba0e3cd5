// These tests run the real main on a simulated machine. They cover what all the commands share, and
// each command's own tests are in commands/.
import server/scenarios { CommandResult, run_command, start_command, write_file }
import ./commands/samples { malvern, shuttle }

pub fn with_tool(scene: fn()) {
  scenarios.run(main, autostart: false, files: [("shuttle", shuttle)], () => {
    write_file("malvern", malvern)
    scene()
  })
}

pub fn printed(text: Str) -> CommandResult { CommandResult { stdout: "{text}\n" } }

pub fn refused(exit_code: u8, message: Str) -> CommandResult {
  CommandResult { exit_code, stderr: "trams: {message}\n" }
}

test "every command names the events of every broken gap" with scenarios {
  command = each(
    "check broken",
    "report -",
    "chains -",
    "delay - out=1m",
    "move - in=+1s",
    "retime - out=1m",
  )
  input = shuttle.replace("7m", "8m1s") + "\ngap in out 0s"
  with_tool(() => {
    write_file("broken", input)
    expect run_command(command, input: input) == refused(1, """
      line 4: in at 09:08:00 has to be at least 8m1s after out at 09:00:00 (running time), so it's 1s too soon
      trams: line 6: out at 09:00:00 has to be at least 0s after in at 09:08:00, so it's 8m too soon
      """)
  })
}

test "fixed times make no difference to the commands that move nothing" with scenarios {
  command = each("check -", "report -", "chains -", "delay - out=3m")
  fixed = shuttle.replace("9:00", "9:00 fixed").replace("9:08", "9:08 fixed")
  with_tool(() => {
    expect run_command(command, input: fixed) == run_command(command, input: shuttle)
  })
}

test "--whole-minutes takes no value, and belongs to move alone" with scenarios {
  with_tool(() => {
    expect run_command("move --help").stdout.contains("--whole-minutes")
    expect run_command("move --whole-minutes shuttle out=+1s").exit_code == 0
    expect run_command("move shuttle out=+1s --whole-minutes=true").exit_code == 2
    for command in ["check -", "report -", "chains -", "delay - out=1m", "retime - out=1m"] {
      expect run_command("{command} --whole-minutes", input: shuttle).exit_code == 2
    }
  })
}

test "a missing file, and help" with scenarios {
  with_tool(() => {
    expect run_command("check x") == refused(2, "\"x\": no such file or folder")
    for word in ["usage", "move TIMETABLE", "retime TIMETABLE"] {
      expect run_command("--help").stdout.contains(word)
    }
  })
}

test "a reader that goes away ends the tool with 141" with scenarios {
  with_tool(() => {
    process = start_command("check shuttle")
    process.close_output()
    expect process.wait_for_exit(1m) == 141
  })
}
