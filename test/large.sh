#!/bin/sh
# Runs each command of the built program on 2,000 events, and compares it with plain calculations in
# awk. The other tests run vector code a lane at a time, so this is what tries the real instructions.
set -eu

# Events are in order of time, and a gap to an earlier event always crosses into a later repeat.
awk 'BEGIN {
  srand(1); events = 2000; period = 3600
  print "repeat " period "s"
  for (i = 0; i < events; i++) {
    time[i] = int(i * period / events)
    printf "%s %d 0:%02d:%02d\n", (i % 3 ? "depart" : "arrive"), i, time[i] / 60, time[i] % 60
  }
  for (to = 0; to < events; to++) for (n = 0; n < 3; n++) {
    from = int(rand() * events)
    repeats = (from >= to) + (rand() < 0.2)
    room = time[to] - time[from] + repeats * period
    printf "gap %d %d %ds +%d\n", from, to, room - int(rand() * (room < 300 ? room : 300)), repeats
  }
}' > timetable

# Prints each late event and its predicted time, over 25 repeats, if event $1 is $2 seconds late.
event_by_event() {
  awk -v held="$1" -v late="$2" '
    $1 == "repeat" { period = $2 + 0 }
    $1 == "depart" || $1 == "arrive" { split($3, part, ":"); time[events++] = part[2] * 60 + part[3] }
    $1 == "gap" { gaps++; from[gaps] = $2; to[gaps] = $3; minimum[gaps] = $4 + 0; back[gaps] = $5 + 0 }
    END {
      for (r = 0; r <= 24; r++) {
        for (e = 0; e < events; e++) actual[r * events + e] = time[e] + r * period + (r == 0 && e == held) * late
        for (g = 1; g <= gaps; g++) if (back[g] <= r) {
          ready = actual[(r - back[g]) * events + from[g]] + minimum[g]
          if (ready > actual[r * events + to[g]]) actual[r * events + to[g]] = ready
        }
        for (e = 0; e < events; e++) if ((t = actual[r * events + e]) > time[e] + r * period)
          printf "%d %02d:%02d:%02d\n", e, t / 3600, t / 60 % 60, t % 60
      }
    }' timetable | sort
}

"$PROGRAM" delay timetable 1=30m > out
awk '/^[0-9]+:/ { print $4, $2 }' out | sort > predicted
event_by_event 1 1800 > expected
[ "$(wc -l < expected)" -gt 10000 ]
cmp expected predicted

# Take a departure from the middle of the report. It absorbs what the report says, and no more.
"$PROGRAM" report timetable > out
grep -q 'The tightest loop' out
set -- $(awk '/^[0-9]+:/ && ++row == 600 {
  seconds = $3 ~ /m/ ? $3 * 60 + substr($3, index($3, "m") + 1) : $3 + 0
  print $2, seconds, $4
}' out)
[ "$(event_by_event "$1" "$2" | awk '$1 % 3' | wc -l)" -eq 1 ]
event_by_event "$1" $(($2 + 1)) | grep -q "^$3 "

# Its loop, and what it reaches, are those that the least slack to each event gives.
awk -v origin="$1" '
  $1 == "repeat" { period = $2 + 0 }
  $1 == "depart" || $1 == "arrive" { split($3, part, ":"); time[$2] = part[2] * 60 + part[3] }
  $1 == "gap" { from[++gaps] = $2; to[gaps] = $3; slack[gaps] = time[$3] - time[$2] + $5 * period - $4 }
  END {
    do {
      moved = 0
      for (g = 1; g <= gaps; g++) if (from[g] == origin || from[g] in least) {
        total = (from[g] == origin ? 0 : least[from[g]]) + slack[g]
        if (!(to[g] in least) || total < least[to[g]]) { least[to[g]] = total; moved = 1 }
      }
    } while (moved)
    for (e in least) if (e % 3 && least[e] < 300) reaches++
    loop = least[origin]
    print (loop >= 60 ? int(loop / 60) "m" : "") (loop % 60 ? loop % 60 "s" : ""), reaches + 0
  }' timetable > expected
awk -v origin="$1" '/^[0-9]+:/ && $2 == origin { print $5, $6 }' out | cmp expected -

# A reader that's slow to start loses nothing.
"$PROGRAM" chains timetable > out
"$PROGRAM" chains timetable | { sleep 1; cmp out -; }

# Event 0 is at 0:00, so if it's a day late, each event that it reaches waits a day and a chain.
"$PROGRAM" chains timetable --repeats 24 > out
[ "$(wc -l < out)" -eq 2001 ]
awk -F, 'NR == 2 { for (i = 2; i <= NF; i++) if ($i != "") {
  t = 86400 + $i
  printf "%d %02d:%02d:%02d\n", i - 2, t / 3600, t / 60 % 60, t % 60
} }' out | sort > predicted
[ "$(wc -l < predicted)" -gt 1000 ]
event_by_event 0 86400 > expected
[ -z "$(comm -23 predicted expected)" ]
