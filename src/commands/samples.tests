// The timetables that the tests of several commands use.

pub const malvern: [u8] = embed "../../examples/malvern.trams"

// One tram, with a minute of slack on the way out and none at the turn.
pub const shuttle = """
  repeat 10m
  depart out 9:00
  arrive in 9:08
  gap out in 7m "running time"
  gap in out 2m +1 "turn the tram"
  """

pub const two_trams = """
  # One tram, and another that follows it
  repeat 20m
  depart out   9:00   # was 9:00 last year too
  depart mid   9:08
  arrive in    9:16

  depart other 9:10
  gap out mid   7m     "running time"
  gap mid in    7m30s  "running time"
  gap in  out   3m +1  "turn the tram"
  gap mid other 1m     "shared track"

  """

pub const meets_a_train: Text = two_trams.replace("9:10", "9:10 fixed # meets a train")

// A tram changes drivers at c, and another follows it on to shared track.
pub const driver_change = """
  repeat 15m
  depart a 8:00
  arrive b 8:06
  depart c 8:09
  depart d 8:11
  gap a b 5m "running time"
  gap b c 2m30s "change drivers"
  gap c a 5m +1
  gap c d 1m30s "shared track"

  """
