import ./timetable { Span }

test "it adds and finds what a Map does" (added: List<Text>, others: List<Text>) {
  var text = "", events = List<Event>()
  for name in added + added {
    events.push(Event {
      name: Span { start: text.size, end: text.size + name.size },
      kind: :arrival,
      time: 0,
    })

    text.add(name)
  }

  var names = Names(text, events), plain = Map<Text, u32>()
  for event, name in added + added {
    expect names.add(event) == not plain.has(name)
    _ = plain.get_or_insert(name, u32(event))
  }

  for name in added + others { expect names.find(name) == plain.get(name) }
}

test "a name isn't taken for another that has the same hash" {
  events = [Event { name: Span { start: 0, end: 1 }, kind: :arrival, time: 0 }]
  var names = Names("a", events)
  expect names.add(0)
  expect names.slots[names.slot_for("a", hash_of("a"))].event == 1
  expect names.slots[names.slot_for("b", hash_of("a"))].event == 0
}
