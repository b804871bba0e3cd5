// `trams chains`
import server/scenarios { run_command }
import ../main { printed, refused, with_tool }
import ./samples { driver_change, shuttle }

test "chains prints the required time between every two events" with scenarios {
  with_tool(() => {
    expect run_command("chains shuttle --repeats 0") == printed("from,out,in\nout,0,420\nin,,0")
    expect run_command("chains -", input: shuttle.replace("out", "a,b"))
      == printed("from,\"a,b\",in\n\"a,b\",540,960\nin,120,540")
    expect run_command("chains shuttle --repeats 1008").stdout.contains("out,544320,544740")
    expect run_command("chains shuttle --repeats 1009")
      == refused(2, "--repeats can't look more than 168h ahead")
  })
}

test "an event that leads nowhere has a row of blanks" with scenarios {
  with_tool(() => {
    expect run_command("chains -", input: driver_change) == printed("""
      from,a,b,c,d
      a,750,1050,1200,1290
      b,450,750,900,990
      c,300,600,750,840
      d,,,,
      """)
  })
}
