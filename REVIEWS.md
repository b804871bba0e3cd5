# Reviews

## 2027-01-07, of commit 5aabbdb

**No bug found.**

### What I tried
- **Answers.** I compared `report`, `delay`, `chains`, `move` and `retime` with a plain model, written afresh, on 6,240 random timetables of 1 to 500 events (advice and `retime` on those of up to 35). They had ties, gaps with no slack, fixed times, periods from 1s to 168h, times at 0:00 and 168:00, and lines in any order. That included 37,440 runs of `move`, most with `--whole-minutes`, comparing the printed file byte for byte or else the kind of refusal. Nothing differed.
- **Text.** CR LF, a byte-order mark, tabs, `#` in a reason, unusual Unicode, and names such as `-5`, `--help`, `a=b` and `a,b`. The example joined to itself, cut short at every byte, and damaged in thousands of ways. Nothing panicked.
- **Files and pipes.** A link, a folder, a named pipe, a full disk, closed streams, a reader and a writer that stall for 70 s, a non-blocking pipe, and `move` piped into itself.
- **Size.** The 24 routes with up to 8,064 incidents or moves at once, and with a delay of 168h. Also "the full day": those routes written out for 18 hours under `repeat 24h`, which is 145,152 events. Its slowest command was `retime`, at 38 s.

### For the owner to decide
Each of these keeps the written rules, but could mislead or hold up a scheduler.

1. **`--whole-minutes` can turn a small move into a very large one, and says nothing.** Rounding adds up along a run of tight gaps. With 31 stops 61s apart from 9:00, and gaps of 61s, moving the first by `+1s` moves the last by 29m30s. On the full day, moving the 6 o'clock `r1-out-4-p17` by `+1m` changes 10 times by up to a minute without the option. With it, 125,676 times change, by up to 3h19m35s, and the exit code is 0. Should `move` say how many times moved, and how far?
2. **A refusal can blame the wrong gaps.** For this file, `move FILE s=+1m --whole-minutes` says "the move of s conflicts with the fixed time of far: the gaps between them have too little slack". They have nearly 11 hours of slack, and putting `far` at 160:00 changes nothing. The trouble is the loop of `a` and `b`, which isn't mentioned. NOTES.md does call this a conflict. Should the message name the loop?

       repeat 10m
       depart s 8:59
       depart a 9:00
       arrive b 9:01:30
       depart far 20:00 fixed
       gap s a 1m
       gap a b 1m30s
       gap b a 8m30s +1
       gap a far 1m

3. **`--whole-minutes` refuses most moves where running times have only seconds of slack.** On the 24 routes, it refused `+1m` for 84 of 101 events. README.md warns that it may refuse. Is that often acceptable?
4. **`retime` doesn't say when trams are still late at the end of `--for`,** though `delay` does. On a 10m loop of two departures with no slack, `a=5m` gives "Departures are late by 24h10m in all", and with `--for 48h`, 48h10m. Should it warn that its total is cut off?
5. **`move` slows down with each event that's named.** Naming every event of 8 routes in the full day (48,384) takes 22 s, and naming 20,000 on 768 routes takes 30 s, against README.md's 0.3 s. Naming all 8,064 of the hourly timetable takes 0.3 s. Does anyone move whole routes of a timetable that large?
6. **Two gaps that hold an event up equally get no advice.** With two gaps of 8m from `a` to `b`, and no slack, `delay FILE a=5m` prints nothing about slack, though shortening both would help. NOTES.md says so. Should the output?
7. **`chains` writes a name such as `=1+1` as it is,** so a spreadsheet would run it as a formula. NOTES.md says so. It matters if timetables come from other people.

## 2027-01-07, second review, of commit 59cd976

**No bug found.** I looked where the review above didn't.

### What I tried
- **What the messages say.** Against a new plain model, I checked the events and amounts in refusals (71,973 runs of `move`, about half of them refused), every broken gap's line number and times (1,481 timetables, many read in several pieces), and the events named as waiting for each other (21,876 timetables).
- **Larger answers.** I compared `report` on 395 timetables of 500 to 3,000 events (up to 150 rows of each), `delay` with its "Held up by" and ten best gaps on 1,461 of up to 300, and `retime` with its ties and "Others moved" on 2,977 of up to 200. I also compared some rows of `chains` on 1,336, with up to 1,500 events or a week of repeats. They included hubs, chains that wind through many repeats, and slack at the limits of 16-bit and 32-bit lanes.
- **The ticket's rule 2.** Without `--whole-minutes`, 16,499 runs gave the same output, errors and exit code as a build from before the option.
- **Names and arguments.** Every Unicode character that's allowed in a name comes through each command unchanged, and from `retime` into `move`. Misspelt, misplaced and malformed options are refused. If one is given twice, the last counts.
- **The system.** Signals during a run, a limit on file size, a terminal, a socket, one to three cores, 200 runs of the same command, and 50,000 errors sent to a reader that stalls for 70 s. The answers never varied, and no output was cut short with exit code 0.
- **Time.** Days and weeks written out in full, including running times with no slack, and `retime --separately` with 3,000 incidents. The slowest was `retime`, at 24 s for 137,088 events. Of 6,377 moves with `--whole-minutes`, on up to 185,472 events, none took over a second.

### For the owner to decide
These keep the written rules too. The seven points above are still open.

8. **`retime` silently leaves out moves that would go before 0:00.** That matters if a pattern is written as minutes past the hour. Change each `14:` in the Malvern example to `0:`, and `retime FILE 5-malvern=5m` loses its best move, `5-malvern=-1m`, which saves 3m30s. The best that's left saves 1m30s. With `a` at 0:00, `b` fixed at 0:04 and `gap a b 4m`, `a=3m` gives "No move of 1m would help", though nine hours later `a=-1m` does. Should it say that moves were left out?
9. **`retime`'s figures and order don't hold for someone who moves with `--whole-minutes`.** On the 24 routes, with `r1-out-1-p1=5m`, its first move saves 1h36m27s either way. But its seventh, listed as 55m22s, saves 2h59m46s on whole minutes, and its tenth is refused. README.md says that `retime` doesn't round. Since the stops show only minutes, should it have the option too?
10. **Advice can name two different gaps alike.** With `a` at 9:00 and `b` at 9:04 every 10m, `gap a b 4m "crew"` and `gap a b 13m +1 "crew"`, `delay FILE a=90s` lists `a -> b (crew)` twice, saving 1m and 30s. Nothing says which is which. NOTES.md allows it. Should such gaps show their lines?
11. **`report` doesn't say when another loop is just as tight.** With two separate loops that have no slack, it shows one as "where slack would help most in the long run". Slack there leaves the other's delays lasting for ever, and only the "Returns above" column hints at it. Should it mention the tie?
12. **`trams move FILE ... > FILE` erases the timetable.** The shell empties the file first, as it would for any command, and `trams` then says "there's no line such as: repeat 20m". Redirecting is the only way to save a move, so it's an easy slip. Should README.md warn of it, or `move` offer to save the file?

## The owner's answers

Points 1, 2, 4, 8 and 12 were changed by the ticket "Five ways that move and retime mislead us". Points 3, 5, 6, 7, 9, 10 and 11 are settled, and stay as they are. None is open.
