# trams

`trams` is a command for the people who schedule trams. You give it a repeating timetable, and the least time that has to pass between events, such as the time to turn a tram or to change drivers. It shows how one late tram delays others through shared vehicles, crews and track, and where more slack or a new time would help.

The delays that it predicts, the savings that it lists and the new times that it works out are proved to be right for every timetable. Reading your file, printing the answers and a few other jobs are only tested. [The last section](#whats-proved-and-whats-only-tested) says just where that line falls.

## Following one late tram

Build the program from the top of this project. The commands below are run from there too.

    $ stet build -o tmp/trams

The timetable in examples/malvern.trams has two routes, the 5 and the 72, which share some track and a driver. These are a few of its lines:

    repeat 20m
    depart 5-malvern     14:00
    depart 5-anzac       14:08
    depart 72-anzac          14:10
    gap 5-malvern     5-anzac       27m     +1  "running time"
    gap 5-anzac   72-anzac  1m30s      "shared track"

Each departure or arrival is an *event*, and they all happen again every 20 minutes. A *gap* is the least time from one event to another. The tram that leaves Malvern at 14:00 needs 27 minutes before it can leave Anzac, so it's the Anzac departure of the next repeat (`+1`), at 14:28. That leaves a minute to spare, which is the gap's *slack*.

### 1. See whom it delays

Suppose that the 14:00 from Malvern leaves five minutes late. That's called an *incident*, and it's written as the event's name and its lateness.

    $ tmp/trams delay examples/malvern.trams 5-malvern=5m
    Scheduled  Predicted   Late  Event         Held up by
    14:00:00   14:05:00      5m  5-malvern     the incident
    14:28:00   14:32:00      4m  5-anzac       5-malvern (running time)
    14:30:00   14:33:30   3m30s  72-anzac      5-anzac (shared track)
    14:48:00   14:50:00      2m  5-uni-in      5-anzac (running time)
    14:50:00   14:52:30   2m30s  72-uni-in     72-anzac (running time)
    14:52:00   14:54:30   2m30s  5-uni         72-uni-in (driver changes to route 5)
    14:56:00   14:56:30     30s  72-uni        5-uni (shared terminus)
    15:37:00   15:38:00      1m  5-malvern-in  5-uni (running time)
    15:40:00   15:40:30     30s  5-malvern     5-malvern-in (turn the tram)

    6 departures are late, by 16m in all.
    Everything is on time after 15:40:30.

    Where slack would help, if just one minimum gap were shorter:
    Saves  Shorter by  Gap
       4m          1m  5-malvern -> 5-anzac (running time)
       3m          1m  5-anzac -> 72-anzac (shared track)
       2m          1m  72-anzac -> 72-uni-in (running time)
       2m          1m  72-uni-in -> 5-uni (driver changes to route 5)
      30s          1m  5-uni -> 5-malvern-in (running time)
      30s          1m  5-malvern-in -> 5-malvern (turn the tram)
      30s          1m  5-uni -> 72-uni (shared terminus)

Read the first table from the top. The tram makes up a minute on the way to Anzac, but there it holds up the 72 behind it. That tram's driver changes to route 5 at the university, so the delay comes back to Malvern at 15:40. The second table shows what you'd gain if a gap could be done more quickly. With a minute less running time to Anzac, the 16 minutes of lateness would fall to 12.

### 2. Find a better time

If the gaps can't be shortened, a different time may help instead. `retime` tries every event a minute earlier and a minute later, against the same late tram.

    $ tmp/trams retime examples/malvern.trams 5-malvern=5m
    Departures are late by 16m in all.

    Where a new time would help, if just one move were made:
    Saves  Others moved  Move
    3m30s             1  5-malvern=-1m
    1m30s             1  5-anzac=+1m
       1m             0  5-uni=+1m
       1m             0  72-anzac=+1m
       1m             1  72-uni-in=+1m
      30s             0  72-uni=+1m

The best move is to schedule the Malvern departure a minute earlier. Even if it still leaves five minutes after its new time, that saves 3m30s. One other time has to move with it.

### 3. Save the new timetable

Give `move` the last column of that row. It prints the whole timetable, so send that to a **new** file.

    $ tmp/trams move examples/malvern.trams 5-malvern=-1m > tmp/new.trams
    $ diff examples/malvern.trams tmp/new.trams
    5c5
    < depart 5-malvern     14:00
    ---
    > depart 5-malvern     13:59:00
    9c9
    < arrive 5-malvern-in  14:17
    ---
    > arrive 5-malvern-in  14:16:30

The other time that moved is the arrival at Malvern, since the tram still needs 2m30s to turn.

**Never write `trams move FILE ... > FILE`, which erases the timetable.** The shell empties the file before `trams` can read it. To replace the old file, rename the new one once `move` has succeeded.

### 4. Check that it helped

With the new timetable, the same late tram costs 12m30s instead of 16m.

    $ tmp/trams delay tmp/new.trams 5-malvern=5m | grep 'in all'
    5 departures are late, by 12m30s in all.

To find the weak places in a timetable before any tram is late, use `report`, which is described below.

## Writing a timetable

    repeat 10m
    depart out 9:00
    arrive in  9:08                      # a comment
    gap out in  7m     "running time"
    gap in  out 2m +1  "turn the tram"

- `repeat` says how often the whole timetable repeats.
- `depart` and `arrive` name an event, and give its time in the first repeat, as `9:00` or `9:00:30`. A name is one word, without `"` or `#`.
- `fixed` after a time, as in `depart out 9:00 fixed`, says that it's never to be moved. The event can still run late.
- `gap A B 2m` says that B can't happen until 2 minutes after A. With `+1`, it's the B of the next repeat, with `+2` the one after, and so on. The reason in quotes is optional.

Lengths are whole seconds, written like `90s` or `1h4m30s`. Lengths and times go up to a week.

## The commands

In each of these, `FILE` may be `-` for standard input.

**`trams check FILE`** checks that the timetable keeps its own gaps. Every command does this first, and names the events of each gap that's broken.

**`trams report FILE [--late 5m]`** lists the departures, most fragile first. Then it shows the tightest loop, which is the one with the least slack for each repeat that it spans.

| Column | Meaning |
|-|-|
| Absorbs | How late it can be without making another departure late |
| Then holds up | A departure that's late if this one is a second later than that |
| Returns above | Any more lateness than this comes back to it in a later repeat |
| 5m reaches | How many of the timetable's departures are ever held up if it's `--late` late |

**`trams delay FILE EVENT=5m... [--for 24h] [--slack 1m]`** makes those events late in the first repeat, and lists each event that's late as a result, with its predicted time and what holds it up. It follows the repeats that begin within `--for`. Then it lists the ten gaps where a minimum that's shorter by `--slack` would save departures the most lateness in that time.

**`trams chains FILE [--repeats 1]`** prints a CSV table of the longest chain of required time, in seconds, from each event (a row) to each event (a column) that many repeats later, up to a week. A blank means that there's no chain.

**`trams move FILE EVENT=+2m EVENT=-30s... [--whole-minutes]`** moves each of those events later or earlier by exactly that much, in every repeat, and `+0s` holds one still. Every other event moves as little as keeps every gap. It prints the file as it was, except that each time that moved is written like `09:02:00`. With `--whole-minutes`, the times that it has to push land on whole minutes.

**`trams retime FILE EVENT=5m... [--by 1m] [--for 24h] [--separately]`** takes incidents and `--for` as `delay` does. It tries moving each event earlier and later by `--by`, one move at a time, as `move` would without `--whole-minutes`. Then it lists the ten allowed moves that would save departures the most lateness, counted against the new times. An incident is as late against its event's new time as against the old. With `--separately`, each incident happens alone on its own day, and the days' totals are added.

## Edge cases

### Moves that are refused

`move` refuses, and names the events, if two named or fixed times conflict, if a fixed time is to be moved, or if a time would fall before 0:00 or after 168:00. If you write a pattern as minutes past the hour, you can get round 0:00 by writing every time an hour later.

`retime` doesn't list a move that `move` would refuse. It ends by counting those that are refused because a time would fall before 0:00 or after 168:00, if there are any, whether or not they'd help.

### Whole minutes

With `--whole-minutes`, each event that has to move, and that you didn't name, goes on the same way until its time is a whole minute, and pushes others from there. So the move in step 3 would put `5-malvern-in` at 14:16:00, not 14:16:30. Named events still move by exactly what you asked, and times that don't move keep their seconds.

Rounding uses up slack, so a move that's allowed without the option may be refused with it. It may reach a fixed or named time, which can be the very one that you moved. Or a loop of gaps may have too little slack for whole minutes. Then the refusal names events that would be pushed without end, and at least one of them is on the loop.

Rounding also adds up along a run of tight gaps. If an event that you didn't name moves at least a minute further than your longest move, whichever way each goes, `move` still prints the timetable and exits with 0, but warns on standard error. It counts every unnamed time that moved, and a tie for the furthest goes to the first in the file.

    trams: warning: 30 times that you didn't name moved, s30 the furthest, by 29m30s

### Ties and cut-off totals in `retime`

If two moves save as much, the one that moves fewer other events is listed first. After that, ties go to the event that's first in the file, and then to the move earlier.

If `delay` would say that trams are still late at the end of `--for`, on any of the days, `retime` says so once under its total, which is then cut off.

### Names that begin with `-`

If an event's name begins with `-`, its incident or move has to come after `--`, as in `trams delay FILE -- -a=2m`.

### Exit codes

The exit code is 1 for a rejected timetable or a refused move, 2 for a wrong argument or a file that can't be read, 3 if output was lost, and 141 if its reader stopped early, as `head` does.

## Speed and memory

These figures are for a made-up network on four cores, with the output saved in a file. Most of the time of `chains` goes on writing that file, which is 387 MB for 24 routes.

| Command | 24 routes (8,064 events) | Enlarged |
|-|-|-|
| `report` | 17 ms, 6 MB | 4 s, 113 MB for 768 routes |
| `delay`, three incidents of 5 to 30 minutes | 14 ms, 7 MB | 0.4 s, 82 MB for 768 routes |
| `chains --repeats 4` | 180 ms, 12 MB | 5 s, 38 MB for 96 routes |
| `move` | 10 ms, 8 MB | 0.3 s, 122 MB for 768 routes |
| `retime`, with the incidents of `delay` | 100 ms, 11 MB | 37 s, 188 MB for 500 routes |

To time a build, run `python3 bench/times.py 24 "" tmp/trams`.

The program follows chains of gaps by max-plus matrix products, which add where an ordinary product multiplies, and take the maximum where it adds. They run on vector lanes and all cores. Their table is sparse, with an entry for each gap, so memory grows with the number of events and gaps, and for `delay` with the number of late events too. The time of `report` and `chains` grows with events times gaps. That of `delay` can grow with late events times gaps, if it has to try slack in most of them. Where the tightest chains wind through scores of repeats, `report` follows them one departure at a time, which is slower: 200 routes that each pass their drivers on to the next take 8 s, and 8,000 events that were built to be slow take 4 s.

With `--whole-minutes`, `move` takes 0.6 s on 768 routes when a loop pushes every event without end. But an event may be pushed again for each minute that it moves, so at worst the time grows with events times gaps: timetables that were built to be slow take 0.1 s for 8,000 events and 11 s for 64,000.

`retime` tries every move, so its time grows with events times gaps, and at worst with events times late departures too. Its memory grows with the late departures of each incident. With `--by 30m`, a move shifts most of the 24 routes, and it takes 3 s. On 8,000 events that were built to be slow, and that stay late for 1,441 repeats, three incidents take 18 s and 1.5 GB.

## What's proved, and what's only tested

Each rule is proved for every timetable, apart from what's marked as only tested. The numbers are those of NOTES.md. Lateness is judged against working through the events one by one, in clock times, which src/day.stet defines.

Three jobs are only tested, for all the rules:

- The first is reading the file and the command line, passing each option on, and counting the repeats that `--for` covers. Once the file is read, it's proved that no event or gap is lost or changed by putting them in order.
- The second is sorting, wording and printing the tables and messages, and writing the moved file. Only the parts of that which rules 2, 4 and 9 name are proved.
- The third is finishing, which means that the program doesn't crash or run for ever.

These are the rules:

1. **Predicted delays are exact.** In the repeats that it follows, `delay` finds each late event once, with its lateness to the second, and no event that's on time. It's also right about whether anything is still late after those repeats. "Held up by" and the figures under the table are *only tested*.
2. **No tram leaves early.** Each line of `delay` shows the event's scheduled time, a lateness of more than 0, and their sum as the predicted time.
3. **A timetable that breaks a gap is rejected,** with every broken gap and no other. It's *only tested* that any other timetable is accepted, unless its events wait for each other.
4. **"Absorbs" is exact, for every departure.** That much lateness, or less, makes no other departure late, nor this one in a later repeat. One second more delays the departure under "Then holds up". Both columns are written as they were found, and "any" means at least 34 years. "Returns above" and "reaches" are *only tested*.
5. **The tightest loop is really in the timetable, and no loop is tighter.** Its total slack and its number of repeats are right, and a loop is found whenever there is one.
6. **Each saving from slack is exact.** If that gap's minimum is shortened by `--slack`, or to 0 if it's less, departures' total lateness in the repeats that are followed falls by just that much. It's *only tested* that the list has the ten best gaps, in order, or all that help if there are fewer.
7. **`move` shifts times as little as it must.** The new times make your moves exactly, keep every gap and fixed time, and lie from 0:00 to 168:00. With `--whole-minutes`, each time that moved, and that you didn't name, is also on a whole minute. No other such times shift any event less. Moves are refused only if there are no such times. The warning is *only tested*.
8. **`retime`'s total and savings are exact,** in the repeats that are followed. Each listed move is of `--by`, and is one that `move` allows without `--whole-minutes`. It saves just what's shown, which is more than 0. "Others moved" and dividing incidents into days for `--separately` are *only tested*, and so is that `delay` gives the same total when it reads the moved file.
9. **`retime` misses no better move.** The greatest saving comes first. No allowed move of `--by` that's left out saves more than the last one listed, or anything at all if fewer than ten are listed. The order of ties and the count of moves left out for being out of range are *only tested*, and so is that no move is listed twice.
10. **The reason that a refusal gives is true.** This rule is *only tested*, along with the events that a refusal names. On whole minutes, the tests try every chain of gaps in small generated timetables.
11. **`retime` is right about whether trams are still late** after the repeats that are followed, on any of its days, by the same measure as `delay` in rule 1.

The table that `chains` prints is only tested, though one vector product inside it is proved. The vector products behind rules 6 and 8 are proved too.

Rule 1 is also checked on every run: `delay` works out each lateness a second time, and would stop with no forecast if the two differed.

The tests compare the forecasts, the report's figures, the savings, the moves and their ranking, the table of chains and the layout of the long tables with separate plain calculations, on generated timetables. The timetables come from src/made_up.tests, and most of the calculations are in src/model.tests. Splitting lines and reading times are compared with plain versions too. test/network.py tries rules 1 to 8 and 10 on the built program with a network of 24 routes, against calculations from the file as it's written, and test/growth.py checks how the time of `report` grows. The rest of reading the file and wording the output is tested by examples, and each command's are in src/commands.
