import ./made_up { Scale }
import ./model
import ./rejection

fn written(timetable: Timetable, repeats: Int) -> Text {
  var out = List<u8>()
  write(timetable, repeats, bytes => out.extend(bytes))
  out.into_text_lossy()
}

fn plain_csv(timetable: Timetable, repeats: Int) -> Text {
  names = timetable.events.map(event => event.name.of(timetable.text))
  var out = "from,{names.join(",")}\n"
  for from, name in names {
    row = model.longest_chains(timetable, from, repeats)
    out.add("{name},{row.map(entry => entry.map(seconds => "{seconds}") else "").join(",")}\n")
  }

  out
}

test "the CSV equals one that's written a cell at a time" (scale: Scale, seed: u64, ahead: u8) {
  timetable = made_up.any_timetable(scale, seed)
  expect written(timetable, Int(ahead) % 5) == plain_csv(timetable, Int(ahead) % 5)
}

test "the longest cell, a chain that skips a week of repeats, and no events" {
  week = rejection.accept(
    "repeat 1s\ndepart a 0:00\ndepart b 168:00\ngap a b 168h\ngap a a 168h +604800"
  )
  expect written(week, 604_800) == "from,a,b\na,604800,1209600\nb,,\n"
  expect written(week, 604_799) == "from,a,b\na,,\nb,,\n"
  expect written(rejection.accept("repeat 1h"), 1) == "from\n"
}
