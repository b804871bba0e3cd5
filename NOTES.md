# Notes

## Rules that must always hold
1. A predicted delay is the same, to the second, as I'd get by working through the events one by one.
2. No tram leaves before its scheduled time.
3. A timetable that breaks one of its own minimum gaps is rejected, and I'm told the events of every broken gap. One that keeps a gap exactly is accepted.
4. If the report says that a departure absorbs so much lateness, then that much delays no other departure, nor this one in a later repeat, and one second more does. A late arrival alone doesn't count.
5. The loop that's called tightest is really in my timetable, and no loop is tighter.
6. If I'm told that more slack in a gap would save so much lateness, then making that change saves just that much.
7. A timetable that `move` prints keeps every gap and fixed time, makes my moves exactly, and shifts nothing else further than it must. With `--whole-minutes`, each time that moved, and that I didn't name, is also on a whole minute. Moves are refused only if no such timetable exists.
8. If `retime` says that a move saves so much, then making it with `move`, without `--whole-minutes`, and running `delay` again saves just that much.
9. No allowed move of `--by` that `retime` leaves out saves more than one that it lists.
10. The reason that a refusal gives is true of my timetable. Two events conflict, or a move conflicts with itself, only if the gaps between them are too tight, after any rounding, without going round a loop on the way.
11. `retime` says that trams are still late exactly when `delay` would, on any of its days. That's about the timetable before any move.

## Other rules

### The file
- Lines may come in any order, names are case-sensitive, and two events may have several gaps.
- Events needn't all fall within one period, and hours go on past 24, so 25:10:00 is ten past one on the next morning. But a gap can't lead to an earlier repeat.
- Two events may not wait for each other, even with gaps of zero. The timetable is rejected, and the events are named.
- A mistake in how the file is written is reported alone, before any broken gaps. Control characters are such a mistake.

### Lateness and advice
- Everything before the first repeat ran on time, and a tram that could arrive early is counted as on time.
- If `delay`, or `retime` without `--separately`, is given the same event twice, the greater lateness counts.
- Advice shortens one gap at a time, and leaves out a gap that would save nothing. So if two hold an event up equally, neither is listed.
- A gap is named by its events and its reason, and by its line only if it has no reason. So two gaps may look alike.
- If several loops are the tightest, the report shows one, and doesn't mention the tie.
- In the report, a chain with 2^30 seconds (34 years) of slack or more counts as no chain.
- The CSV of `chains` is for programs, so names are written as they are, even those that a spreadsheet would take for a date or a formula.

### Moves
- A move of more than 168h is a wrong argument, and not a refusal. One of `+0s` or `-0s` is allowed even on a fixed event.
- A refusal gives the first of these reasons that applies: a fixed event is moved, there's a conflict, or times are out of range or pushed without end. The last names every such event, with no amount for one that's pushed without end, or by 2^30 seconds. But if a named or fixed time is in the way of a loop without end, it names only events on one such loop, and if there's a true conflict as well, either may be given.
- `--whole-minutes` rounds the time in the file, so if `repeat` has seconds, later repeats have them too.
- The warning that times moved far comes after the timetable, and only if all of that was printed. Its count is written like 1,200.
- In `retime`, "Others moved" counts arrivals as well as departures, and each once, however many repeats are followed. The count of moves left out doesn't include one that conflicts, even if it would take a time out of range too. Both are written like 1200.
