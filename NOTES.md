# Notes

## Open questions
None.

## Rules that must always hold
1. A predicted delay is the same, to the second, as I'd get by working through the events one by one.
2. No tram leaves before its scheduled time.
3. A timetable that breaks one of its own minimum gaps is rejected, and I'm told the events of every broken gap. One that keeps a gap exactly is accepted.
4. If the report says that a departure absorbs so much lateness, then that much delays no other departure, and one second more does.
5. The loop that's called tightest is really in my timetable, and no loop is tighter.
6. If I'm told that more slack in a gap would save so much lateness, then making that change saves just that much.
7. A timetable that `move` prints keeps every gap and fixed time, makes my moves exactly, and shifts nothing else further than it must. Moves are refused only if no such timetable exists. With `--whole-minutes`, the distance to a whole minute counts as needed.
8. If `retime` says that a move saves so much, then making it with `move`, without `--whole-minutes`, and running `delay` again saves just that much.
9. No allowed move of `--by` that `retime` leaves out saves more than one that it lists.
10. With `--whole-minutes`, each time that moved, and that I didn't name, is on a whole minute. The option changes no answer unless it's given.
11. The reason that a refusal gives is true of my timetable.
12. `retime` says that trams are still late exactly when `delay` would, on any of its days. That's about the timetable before any move.

## Other rules
- A departure absorbs the most that it can be late without making any other departure late, or itself in a later repeat. A late arrival alone doesn't count.
- The tightest loop is the one with the least slack for each repeat that it spans, even if another has less in total. If several are as tight, one is shown, and the tie isn't mentioned.
- Two events may not wait for each other, even with gaps of zero. The timetable is rejected, and the events are named.
- The tables that SIMD multiplies needn't be dense.
- A gap is named by its events and its reason, and by its line only if it has no reason. So two gaps may look alike.
- Advice shortens one gap at a time. If two hold an event up equally, neither is listed.
- The CSV of `chains` is for programs, so names are written as they are, even those that a spreadsheet would take for a date or a formula.
- No event happens before its scheduled time, so a tram that could arrive early is counted as on time.
- Everything before the first repeat ran on time.
- If `delay`, or `retime` without `--separately`, is given the same event twice, the greater lateness counts.
- An incident or a move whose event's name begins with `-` has to come after `--`.
- Hours go on past 24, so 25:10:00 is ten past one on the next morning.
- Events needn't all fall within one period, but a gap can't lead to an earlier repeat.
- Lines may come in any order, names are case-sensitive, and two events may have several gaps.
- A mistake in how the file is written is reported alone, before any broken gaps. Control characters are such a mistake.
- `--slack` never shortens a minimum below zero, and a gap that would save nothing isn't listed.
- In the report, a chain with 2^30 seconds (34 years) of slack or more counts as no chain.
- A move of `+0s` or `-0s` is allowed on a fixed event, since it doesn't move it. A time that doesn't move stays as it was written.
- A move is a length, so one of more than 168h is a wrong argument, and exits 2.
- A refusal gives one reason, the first of these that applies: a fixed event is moved, two events conflict, or times are out of range. The last names every such event.
- With `--whole-minutes`, an event pushes others from its rounded time. If that would break a fixed time or one of my moves, even the move that pushed it, the moves are refused as a conflict. They're never made with seconds left instead.
- Two events conflict only if, with rounding, the gaps between them are too tight without going round a loop on the way. That holds for a move that conflicts with itself too. If there's both a conflict and a loop without end, either may be given.
- Rounding can make a loop of gaps push itself without end. The times that it pushes are out of range, and the refusal gives no amount for them. If a named or fixed time is in the way as well, the refusal names only events on one such loop. A push of 2^30 seconds (34 years) counts as one without end.
- The warning that times moved far comes after the timetable, and only if all of that was printed. Its count is written like 1,200.
- It's the time in the file that's put on a whole minute. If `repeat` has seconds, later repeats have them too.
- A move that conflicts isn't counted as left out by `retime`, even if it would take a time out of range too. That count is written like 1200, as "Others moved" is.
- "Others moved" counts arrivals as well as departures, and each once, however many repeats are followed.
