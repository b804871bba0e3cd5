import ./timetable { Span }

test "it adds and finds what a Map does" (added: List<Text>, others: List<Text>) {
  var text = "", events = List<Event>()
  for name in added + added {
    events.push(Event {
      name: Span { start: text.size, end: text.size + name.size },
      kind: :arrival,
      time: 0,
    })

    text.add(name)
  }

  var names = Names(text, events), plain = Map<Text, u32>()
  for event, name in added + added {
    expect names.add(event) == not plain.has(name)
    _ = plain.get_or_insert(name, u32(event))
  }

  for name in added + others { expect names.find(name) == plain.get(name) }
}
