# trams

Shows how a late tram delays others through shared vehicles, crews and track, and where slack or a new time would help. It works by max-plus matrix products, on vector lanes and all cores.

    stet build -o tmp/trams
    tmp/trams report examples/malvern.trams
    tmp/trams delay examples/malvern.trams 5-malvern=5m
    tmp/trams retime examples/malvern.trams 5-malvern=5m
    tmp/trams move examples/malvern.trams 5-malvern=-1m > tmp/new.trams

To save a move, send it to a **new** file, as above, and rename that once `move` has succeeded. **Never write `trams move FILE ... > FILE`, which erases the timetable:** the shell empties the file before `trams` can read it.

## The timetable

    repeat 10m
    depart out 9:00
    arrive in  9:08                      # a comment
    gap out in  7m     "running time"
    gap in  out 2m +1  "turn the tram"

- `repeat` says how often the whole timetable repeats.
- `depart` and `arrive` name an event, and give its time in the first repeat, as `9:00` or `9:00:30`. A name is one word, without `"` or `#`.
- `fixed` after a time, as in `depart out 9:00 fixed`, says that it's never to be moved. The event can still run late.
- `gap A B 2m` says that B can't happen until 2 minutes after A. With `+1`, it's the B of the next repeat, with `+2` the one after, and so on. The reason in quotes is optional.

Lengths are whole seconds, written like `90s` or `1h4m30s`. Lengths and times go up to a week. A gap's *slack* is the time that the timetable leaves between its events, less its minimum.

## Commands

`FILE` may be `-` for standard input.

**`trams check FILE`** checks that the timetable keeps its own gaps. Every command does this first, and names the events of each gap that's broken.

**`trams report FILE [--late 5m]`** lists the departures, most fragile first. Then it shows the tightest loop, which is the one with the least slack for each repeat that it spans.

| Column | Meaning |
|-|-|
| Absorbs | How late it can be without making another departure late |
| Then holds up | A departure that's late if this one is a second later than that |
| Returns above | Any more lateness than this comes back to it in a later repeat |
| 5m reaches | How many of the timetable's departures are ever held up if it's `--late` late |

**`trams delay FILE EVENT=5m... [--for 24h] [--slack 1m]`** makes those events late in the first repeat, and lists each event that's late as a result, with its predicted time and what holds it up. It follows the repeats that begin within `--for`. Then it lists the ten gaps where a minimum that's shorter by `--slack` would save departures the most lateness in that time.

**`trams chains FILE [--repeats 1]`** prints a CSV table of the longest chain of required time, in seconds, from each event (a row) to each event (a column) that many repeats later, up to a week. A blank means that there's no chain.

**`trams move FILE EVENT=+2m EVENT=-30s... [--whole-minutes]`** moves each of those events later or earlier by exactly that much, in every repeat, and `+0s` holds one still. Every other event moves as little as keeps every gap. It prints the file as it was, except that each time that moved is written like `09:02:00`. It refuses, and names the events, if two named or fixed times conflict, if a fixed time is to be moved, or if a time would fall before 0:00 or after 168:00. Save what it prints in another file, since `> FILE` erases the timetable.

With `--whole-minutes`, each event that has to move, and that you didn't name, goes on the same way until its time is a whole minute, and pushes others from there. So `5-malvern=-1m` puts `5-malvern-in` at 14:16:00, not 14:16:30. Named events still move by exactly what you asked, and times that don't move keep their seconds. Rounding uses up slack, so a move that's allowed without the option may be refused with it: it may reach a fixed or named time, or a loop of gaps may have too little slack for whole minutes. The gaps between two events are blamed only if they're too tight without going round a loop. Otherwise the refusal names events that would be pushed without end, and at least one is on the loop.

Rounding also adds up along a run of tight gaps. If an event that you didn't name moves at least a minute further than your longest move, whichever way each goes, `move` still prints the timetable and exits with 0, but warns on standard error. It counts every unnamed time that moved, and a tie for the furthest goes to the first in the file.

    trams: warning: 30 times that you didn't name moved, s30 the furthest, by 29m30s

**`trams retime FILE EVENT=5m... [--by 1m] [--for 24h] [--separately]`** takes incidents and `--for` as `delay` does. It tries moving each event earlier and later by `--by`, one move at a time, as `move` would without `--whole-minutes`. Then it lists the ten allowed moves that would save departures the most lateness, counted against the new times. An incident is as late against its event's new time as against the old. Ties go to fewer other events moved, then to the event that's first in the file, then to the move earlier. With `--separately`, each incident happens alone on its own day, and the days' totals are added. The last column can be given to `move`, after `--` if it begins with `-`.

If `delay` would say that trams are still late at the end of `--for`, on any of the days, `retime` says so once under its total, which is then cut off. That's about the timetable before any move.

A move that `move` refuses isn't listed. `retime` ends by counting those that are refused because a time would fall before 0:00 or after 168:00, if there are any, whether or not they'd help. If you write a pattern as minutes past the hour, writing every time an hour later gets round 0:00.

The exit code is 1 for a rejected timetable or a refused move, 2 for a wrong argument or a file that can't be read, 3 if output was lost, and 141 if its reader stopped early, as `head` does.

## Size

These are for a made-up network on four cores, with the output saved in a file. Most of the time of `chains` goes on writing that file, which is 387 MB for 24 routes.

| Command | 24 routes (8,064 events) | Enlarged |
|-|-|-|
| `report` | 17 ms, 6 MB | 4 s, 113 MB for 768 routes |
| `delay`, three incidents of 5 to 30 minutes | 14 ms, 7 MB | 0.4 s, 82 MB for 768 routes |
| `chains --repeats 4` | 180 ms, 12 MB | 5 s, 38 MB for 96 routes |
| `move` | 10 ms, 8 MB | 0.3 s, 122 MB for 768 routes |
| `retime`, with the incidents of `delay` | 100 ms, 11 MB | 37 s, 188 MB for 500 routes |

To time a build, run `python3 bench/times.py 24 "" tmp/trams`.

The products are with a sparse table, which has an entry for each gap, so memory grows with the number of events and gaps, and for `delay` with the number of late events too. The time of `report` and `chains` grows with events times gaps. That of `delay` can grow with late events times gaps, if it has to try slack in most of them. Where the tightest chains wind through scores of repeats, `report` follows them one departure at a time, which is slower: 200 routes that each pass their drivers on to the next take 8 s, and 8,000 events that were built to be slow take 4 s.

With `--whole-minutes`, `move` takes 0.6 s on 768 routes when a loop pushes every event without end. But an event may be pushed again for each minute that it moves, so at worst the time grows with events times gaps: timetables that were built to be slow take 0.1 s for 8,000 events and 11 s for 64,000.

`retime` tries every move, so its time grows with events times gaps, and at worst with events times late departures too. Its memory grows with the late departures of each incident. With `--by 30m`, a move shifts most of the 24 routes, and it takes 3 s. On 8,000 events that were built to be slow, and that stay late for 1,441 repeats, three incidents take 18 s and 1.5 GB.

## What's proved, and what's only tested

Each rule is proved for every timetable, apart from what's marked as only tested. The numbers are those of NOTES.md. Lateness is judged against working through the events one by one, in clock times, which src/day.stet defines.

For all the rules, these jobs are only tested:

- **Input:** reading the file and the command line, passing each option on, and counting the repeats that `--for` covers. Once the file is read, it's proved that no event or gap is lost or changed by putting them in order.
- **Output:** sorting, wording and printing the tables and messages, and writing the moved file. Only the parts that rules 2, 4 and 9 name are proved.
- **Finishing:** that the program doesn't crash or run for ever.

The rules:

1. **Predicted delays are exact.** In the repeats that it follows, `delay` finds each late event once, with its lateness to the second, and no event that's on time. It's also right about whether anything is still late after those repeats. *Only tested:* "Held up by", and the figures under the table.
2. **No tram leaves early.** Each line of `delay` shows the event's scheduled time, a lateness of more than 0, and their sum as the predicted time.
3. **A timetable that breaks a gap is rejected,** with every broken gap and no other. *Only tested:* that any other timetable is accepted, unless its events wait for each other.
4. **"Absorbs" is exact, for every departure.** That much lateness, or less, makes no other departure late, nor this one in a later repeat. One second more delays the departure under "Then holds up". Both columns are written as they were found, and "any" means at least 34 years. *Only tested:* "Returns above" and "reaches".
5. **The tightest loop is really in the timetable, and no loop is tighter.** Its total slack and its number of repeats are right, and a loop is found whenever there is one.
6. **Each saving from slack is exact.** If that gap's minimum is shortened by `--slack`, or to 0 if it's less, departures' total lateness in the repeats that are followed falls by just that much. *Only tested:* that the list has the ten best gaps, in order, or all that help if there are fewer.
7. **`move` shifts times as little as it must.** The new times make your moves exactly, keep every gap and fixed time, and lie from 0:00 to 168:00. With `--whole-minutes`, each time that moved, and that you didn't name, is also on a whole minute. No other such times shift any event less. Moves are refused only if there are no such times. *Only tested:* the warning.
8. **`retime`'s total and savings are exact,** in the repeats that are followed. Each listed move is of `--by`, and is one that `move` allows without `--whole-minutes`. It saves just what's shown, which is more than 0. *Only tested:* that `delay` gives the same total when it reads the moved file, dividing incidents into days for `--separately`, and "Others moved".
9. **`retime` misses no better move.** The greatest saving comes first. No allowed move of `--by` that's left out saves more than the last one listed, or anything at all if fewer than ten are listed. *Only tested:* the order of ties, that no move is listed twice, and the count of moves left out for being out of range.
10. **The reason that a refusal gives is true.** *This is only tested,* with the events that it names. On whole minutes, the tests try every chain of gaps in small generated timetables.
11. **`retime` is right about whether trams are still late** after the repeats that are followed, on any of its days, by the same measure as `delay` in rule 1.

The table that `chains` prints is only tested, though one vector product inside it is proved. The vector products behind rules 6 and 8 are proved too.

Rule 1 is also checked on every run: `delay` works out each lateness a second time, and would stop with no forecast if the two differed.

The tests compare the forecasts, the report's figures, the savings, the moves and their ranking, the table of chains and the layout of the long tables with separate plain calculations, on generated timetables. Splitting lines and reading times are compared with plain versions too. test/network.py tries rules 1 to 8 and 10 on the built program with a network of 24 routes, against calculations from the file as it's written, and test/growth.py checks how the time of `report` grows. The rest of reading the file and wording the output is tested by examples.
