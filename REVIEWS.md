# Reviews

## 2027-01-07, of commit 5aabbdb

**No bug found.**

### What I tried
- **Answers.** I compared `report`, `delay`, `chains`, `move` and `retime` with a plain model, written afresh, on 6,240 random timetables of 1 to 500 events (advice and `retime` on those of up to 35). They had ties, gaps with no slack, fixed times, periods from 1s to 168h, times at 0:00 and 168:00, and lines in any order. That included 37,440 runs of `move`, most with `--whole-minutes`, comparing the printed file byte for byte or else the kind of refusal. Nothing differed.
- **Text.** CR LF, a byte-order mark, tabs, `#` in a reason, unusual Unicode, and names such as `-5`, `--help`, `a=b` and `a,b`. The example joined to itself, cut short at every byte, and damaged in thousands of ways. Nothing panicked.
- **Files and pipes.** A link, a folder, a named pipe, a full disk, closed streams, a reader and a writer that stall for 70 s, a non-blocking pipe, and `move` piped into itself.
- **Size.** The 24 routes with up to 8,064 incidents or moves at once, and with a delay of 168h. Also "the full day": those routes written out for 18 hours under `repeat 24h`, which is 145,152 events. Its slowest command was `retime`, at 38 s.

### For the owner to decide
Each of these keeps the written rules, but could mislead or hold up a scheduler.

1. **`--whole-minutes` can turn a small move into a very large one, and says nothing.** Rounding adds up along a run of tight gaps. With 31 stops 61s apart from 9:00, and gaps of 61s, moving the first by `+1s` moves the last by 29m30s. On the full day, moving the 6 o'clock `r1-out-4-p17` by `+1m` changes 10 times by up to a minute without the option. With it, 125,676 times change, by up to 3h19m35s, and the exit code is 0. Should `move` say how many times moved, and how far?
2. **A refusal can blame the wrong gaps.** For this file, `move FILE s=+1m --whole-minutes` says "the move of s conflicts with the fixed time of far: the gaps between them have too little slack". They have nearly 11 hours of slack, and putting `far` at 160:00 changes nothing. The trouble is the loop of `a` and `b`, which isn't mentioned. NOTES.md does call this a conflict. Should the message name the loop?

       repeat 10m
       depart s 8:59
       depart a 9:00
       arrive b 9:01:30
       depart far 20:00 fixed
       gap s a 1m
       gap a b 1m30s
       gap b a 8m30s +1
       gap a far 1m

3. **`--whole-minutes` refuses most moves where running times have only seconds of slack.** On the 24 routes, it refused `+1m` for 84 of 101 events. README.md warns that it may refuse. Is that often acceptable?
4. **`retime` doesn't say when trams are still late at the end of `--for`,** though `delay` does. On a 10m loop of two departures with no slack, `a=5m` gives "Departures are late by 24h10m in all", and with `--for 48h`, 48h10m. Should it warn that its total is cut off?
5. **`move` slows down with each event that's named.** Naming every event of 8 routes in the full day (48,384) takes 22 s, and naming 20,000 on 768 routes takes 30 s, against README.md's 0.3 s. Naming all 8,064 of the hourly timetable takes 0.3 s. Does anyone move whole routes of a timetable that large?
6. **Two gaps that hold an event up equally get no advice.** With two gaps of 8m from `a` to `b`, and no slack, `delay FILE a=5m` prints nothing about slack, though shortening both would help. NOTES.md says so. Should the output?
7. **`chains` writes a name such as `=1+1` as it is,** so a spreadsheet would run it as a formula. NOTES.md says so. It matters if timetables come from other people.
