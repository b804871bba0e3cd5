# Notes

## Open questions
- **What does "absorb" mean?** We take it to be the most that a departure can be late without making any other departure late, or itself in a later repeat. A late arrival alone doesn't count.
- **Which loop is "tightest"?** We take the one with the least slack for each repeat that it spans, since that one sheds lateness slowest and sets the shortest workable period. The loop with the least slack in total may be another.
- **May two events wait for each other, with gaps of zero?** That breaks no gap, but neither event could go first, so we reject it and name the events.
- **Do the tables that "SIMD multiplies" have to be dense?** We take it that they don't. `chains` and `report` multiply bands of a table, in vector lanes, by the sparse table of gaps. A forecast is a single row, so `delay` uses lanes only to try more slack in many gaps at once.
- **Should the output give every gap's line number?** We name a gap by its events and its reason, and give its line only if it has no reason. So two gaps with the same events and reason look alike, and you can't tell which of them a saving is for.
- **Should advice cover gaps that only help together?** We shorten one gap at a time. If two hold an event up equally, as when a line is written twice, neither is listed, though shortening both might save the most.
- **Is the CSV of `chains` for a spreadsheet?** We take it to be for programs, and write names as they are. A spreadsheet may take a name such as `5-1` for a date, or run one that begins with `=` as a formula. Marking those would change the names that programs read.

## Rules that must always hold
1. A predicted delay is the same, to the second, as I'd get by working through the events one by one.
2. No tram leaves before its scheduled time.
3. A timetable that breaks one of its own minimum gaps is rejected, and I'm told the events of every broken gap. One that keeps a gap exactly is accepted.
4. If the report says that a departure absorbs so much lateness, then that much delays no other departure, and one second more does.
5. The loop that's called tightest is really in my timetable, and no loop is tighter.
6. If I'm told that more slack in a gap would save so much lateness, then making that change saves just that much.

## Other rules
- No event happens before its scheduled time, so a tram that could arrive early is counted as on time.
- Everything before the first repeat ran on time.
- If `delay` is given the same event twice, the greater lateness counts.
- An incident whose event's name begins with `-` has to come after `--`.
- Hours go on past 24, so 25:10:00 is ten past one on the next morning.
- Events needn't all fall within one period, but a gap can't lead to an earlier repeat.
- Lines may come in any order, names are case-sensitive, and two events may have several gaps.
- A mistake in how the file is written is reported alone, before any broken gaps. Control characters are such a mistake.
- `--slack` never shortens a minimum below zero, and a gap that would save nothing isn't listed.
- In the report, a chain with 2^30 seconds (34 years) of slack or more counts as no chain.
