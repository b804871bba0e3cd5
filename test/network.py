#!/usr/bin/env python3
"""Tries rules 1 to 8 and 10 in NOTES.md on the built program, $PROGRAM, with a whole network.

The expected answers come from the file as it's written, so they'd show an event or a gap that the
program lost while it read or reordered them.
"""
import heapq
import math
import os
import re
import subprocess
import sys
from collections import defaultdict
from dataclasses import dataclass

PERIOD = 3600
INCIDENTS = [("r1-out-1-p1", 900), ("r7-in-3-p10", 600), ("r15-out-5-p4", 300), ("r1-out-1-p1", 60)]


@dataclass
class Gap:
    first: str
    second: str
    minimum: int
    repeats: int
    reason: str


def seconds(text):
    if ":" in text:
        return sum(int(part) * unit for part, unit in zip(text.split(":"), (3600, 60, 1)))
    units = {"h": 3600, "m": 60, "s": 1}
    return sum(int(count) * units[unit] for count, unit in re.findall(r"(\d+)(\D)", text))


class Network:
    def __init__(self, routes):
        generator = os.path.join(os.path.dirname(__file__), "..", "bench", "network.py")
        self.text = subprocess.check_output([sys.executable, generator, str(routes)], text=True)
        events = re.findall(r"^(depart|arrive) (\S+) (\S+)$", self.text, re.M)
        self.time = {name: seconds(clock) for _, name, clock in events}
        self.departures = {name for kind, name, _ in events if kind == "depart"}
        gaps = re.findall(r'^gap (\S+) (\S+) (\d+)s( \+\d+)? "(.*)"$', self.text, re.M)
        self.gaps = [Gap(a, b, int(least), int(later or 0), why) for a, b, least, later, why in gaps]
        self.leaving = defaultdict(list)
        for gap in self.gaps:
            self.leaving[gap.first].append(gap)

    def run(self, command, *args):
        """Returns the lines of each paragraph that's printed."""
        done = run(self.text, command, *args)
        assert (done.returncode, done.stderr) == (0, ""), done.stderr
        return [part.splitlines() for part in done.stdout.split("\n\n")]

    def slack(self, gap):
        return self.time[gap.second] + gap.repeats * PERIOD - self.time[gap.first] - gap.minimum

    def gap_in(self, line):
        first, second, reason = re.search(r"(\S+) -> (\S+) \((.*)\)$", line).groups()
        [gap] = [gap for gap in self.leaving[first] if (gap.second, gap.reason) == (second, reason)]
        return gap

    def lateness(self, incidents, last_repeat):
        """Pushes back one event at a time, until no gap is broken."""
        late = {}
        due = sorted((self.time[event], -by, event, 0) for event, by in incidents)
        while due:
            scheduled, early, event, repeat = heapq.heappop(due)
            if repeat > last_repeat or -early <= late.get((event, repeat), 0):
                continue
            late[event, repeat] = -early
            for gap in self.leaving[event]:
                later = repeat + gap.repeats
                planned = self.time[gap.second] + later * PERIOD
                ready = scheduled - early + gap.minimum
                heapq.heappush(due, (planned, planned - ready, gap.second, later))
        return late

    def total(self, incidents, last_repeat):
        late = self.lateness(incidents, last_repeat)
        return sum(by for (event, _), by in late.items() if event in self.departures)

    def move(self, event, shift, step=1):
        """Mends one broken gap at a time, by moving an end the same way to a multiple of `step`.

        Returns false if that would move the event itself again.
        """
        self.time[event] += shift
        while broken := [gap for gap in self.gaps if self.slack(gap) < 0]:
            for gap in broken:
                end, way = (gap.second, 1) if shift > 0 else (gap.first, -1)
                if (lack := -self.slack(gap)) > 0:
                    if end == event:
                        return False
                    self.time[end] += way * lack
                    while self.time[end] % step:
                        self.time[end] += way
        return True

    def has_tight_loop(self, events):
        """Whether the gaps among these events alone push them for ever, once they're on whole minutes."""
        gaps = [gap for event in events for gap in self.leaving[event] if gap.second in events]
        minute = dict.fromkeys(events, 0)
        for _ in events:
            before = dict(minute)
            for gap in gaps:
                ready = minute[gap.first] + math.ceil((gap.minimum - gap.repeats * PERIOD) / 60)
                minute[gap.second] = max(minute[gap.second], ready)
        return minute != before

    def text_with(self, moved):
        def rewritten(line):
            time = moved.get(line[2])
            return line[0] if time is None else f"{line[1]}{time // 3600:02}:{time // 60 % 60:02}:{time % 60:02}"

        return re.sub(r"^((?:depart|arrive) (\S+) )\S+", rewritten, self.text, flags=re.M)

    def least_slack(self, origin):
        """The least slack in a chain from `origin` to each event, by Dijkstra's method."""
        least, due = {}, sorted((self.slack(gap), gap.second) for gap in self.leaving[origin])
        while due:
            slack, event = heapq.heappop(due)
            if event not in least:
                least[event] = slack
                for gap in self.leaving[event]:
                    heapq.heappush(due, (slack + self.slack(gap), gap.second))
        return least


def run(text, command, *args):
    words = [os.environ["PROGRAM"], command, "-", *args]
    return subprocess.run(words, input=text, capture_output=True, text=True)


def check_nothing_is_lost(network):
    counts = f"{len(network.time):,} events and {len(network.gaps):,} gaps"
    assert network.run("check") == [[f"{counts}, every 1h. No gap is broken."]]

    done = run(re.sub(r" \d+s ", " 9h ", network.text), "check")
    named = re.findall(r": (\S+) at \S+ has to be at least 9h after (\S+) at", done.stderr)
    assert done.returncode == 1 and named == [(gap.second, gap.first) for gap in network.gaps]


def check_delay(network):
    typed = [f"{event}={by}s" for event, by in INCIDENTS]
    delays, summary, savings = network.run("delay", *typed, "--for", "3h")
    listed = [(*map(seconds, words[:3]), words[3]) for words in map(str.split, delays[1:])]
    expected = []
    for (event, repeat), by in network.lateness(INCIDENTS, 3).items():
        scheduled = network.time[event] + repeat * PERIOD
        expected.append((scheduled, scheduled + by, by, event))
    assert len(expected) > 1000 and sorted(listed) == sorted(expected)

    before = network.total(INCIDENTS, 3)
    assert seconds(summary[0].split()[-3]) == before
    assert len(savings[2:]) == 10
    for line in savings[2:]:
        saves, shorter_by = map(seconds, line.split()[:2])
        gap = network.gap_in(line)
        gap.minimum -= shorter_by
        assert before - network.total(INCIDENTS, 3) == saves, line
        gap.minimum += shorter_by


def check_moves(network, days, *options):
    def total():
        return sum(network.total(day, 3) for day in days)

    typed = [f"{event}={by}s" for day in days for event, by in day]
    [summary], table = network.run("retime", *typed, "--for", "3h", *options)
    before, written = total(), dict(network.time)
    assert seconds(summary.split()[-3]) == before and len(table[2:]) == 10
    for saves, others_moved, move in map(str.split, table[2:]):
        event, signed = move.split("=")
        assert network.move(event, seconds(signed) if signed[0] == "+" else -seconds(signed))
        moved = {name: time for name, time in network.time.items() if time != written[name]}
        assert (before - total(), len(moved) - 1) == (seconds(saves), int(others_moved)), move
        assert run(network.text, "move", move).stdout == network.text_with(moved), move
        network.time.update(written)


def pushed_without_end(done):
    return re.findall(r"^trams: (\S+) would be pushed without end", done.stderr, re.M)


def check_whole_minutes(network):
    """Running times have only seconds of slack, so some moves go round a loop and come back."""
    written, pushed, conflicts, endless = dict(network.time), 0, 0, 0
    for event in list(written)[::401]:
        for shift in -45, 45:
            done = run(network.text, "move", f"{event}={shift:+}s", "--whole-minutes")
            if network.move(event, shift, step=60):
                moved = {name: time for name, time in network.time.items() if time != written[name]}
                assert (done.returncode, done.stdout) == (0, network.text_with(moved)), event
                pushed += len(moved) - 1
            else:
                assert (done.returncode, done.stdout) == (1, ""), event
                if named := pushed_without_end(done):
                    assert event not in named and network.has_tight_loop(named), event
                    endless += 1
                else:
                    assert f"{event} conflicts with itself" in done.stderr
                    conflicts += 1
            network.time.update(written)
    assert pushed > 0 and conflicts > 0 and endless > 0

    # This move isn't on any loop, so nothing stops the loops that it pushes.
    with_feeder = network.text + "depart feeder 5:00\ngap feeder r1-out-1-p1 1h\n"
    done = run(with_feeder, "move", "feeder=+1h", "--whole-minutes")
    assert (done.returncode, done.stdout) == (1, "")
    assert sorted(pushed_without_end(done)) == sorted(network.least_slack("r1-out-1-p1"))


def check_moving_everything(network):
    """The network is late all day, and every move shifts all of it, so no work can be skipped."""
    typed = [f"{event}=3h" for event, _ in INCIDENTS]

    def total(text):
        return seconds(re.search(r"by (\S+) in all", run(text, "delay", *typed).stdout)[1])

    _, table = network.run("retime", *typed, "--by", "1h")
    saves, others_moved, move = table[2].split()
    assert int(others_moved) > 8000
    assert total(network.text) - total(run(network.text, "move", move).stdout) == seconds(saves)


def check_margins(network, lines):
    def held_up(departure, by):
        late = network.lateness([(departure, by)], 24)
        del late[departure, 0]
        return {event for event, _ in late} & network.departures

    rows = [line.split() for line in lines]
    assert sorted(row[1] for row in rows) == sorted(network.departures)
    for _, departure, absorbs, holds_up, *_ in rows:
        assert absorbs == "0s" or not held_up(departure, seconds(absorbs)), departure
        assert holds_up in held_up(departure, seconds(absorbs) + 1), departure

    for _, departure, _, _, returns_above, reaches in rows[::100]:
        least = network.least_slack(departure)
        assert int(reaches) == sum(least[other] < 300 for other in network.departures & set(least))
        assert least.get(departure) == (None if returns_above == "never" else seconds(returns_above))


def check_loop(network, lines):
    loop = [network.gap_in(line) for line in lines]
    assert [gap.second for gap in loop] == [gap.first for gap in loop[1:] + loop[:1]]
    for line, gap in zip(lines, loop):
        assert list(map(seconds, line.split()[:2])) == [gap.minimum, network.slack(gap)]

    # A tighter loop would cost less than nothing, and so lower these distances for ever.
    slack, repeats = sum(map(network.slack, loop)), sum(gap.repeats for gap in loop)
    gaps = sorted(network.gaps, key=lambda gap: network.time[gap.first])
    costs = [network.slack(gap) * repeats - slack * gap.repeats for gap in gaps]
    distance = dict.fromkeys(network.time, 0)
    for _ in network.time:
        before = dict(distance)
        for gap, cost in zip(gaps, costs):
            distance[gap.second] = min(distance[gap.second], distance[gap.first] + cost)
        if distance == before:
            return
    raise AssertionError("there's a tighter loop")


def check_chains(network, repeats):
    [[heading, *rows]] = network.run("chains", "--repeats", str(repeats))
    events = heading.split(",")[1:]
    assert sorted(events) == sorted(network.time) and len(rows) == len(events)

    # No chain has a day of slack, so after such a delay each event waits for its longest chain.
    day = 24 * 3600
    for origin, row in list(zip(events, rows))[::401]:
        late = network.lateness([(origin, day)], repeats)
        start = network.time[origin] + day - repeats * PERIOD
        required = [
            str(network.time[event] + late[event, repeats] - start) if (event, repeats) in late else ""
            for event in events
        ]
        assert row.split(",") == [origin, *required], origin


whole = Network(24)
check_nothing_is_lost(whole)
check_delay(whole)
check_moves(whole, [INCIDENTS])
check_moves(whole, [[incident] for incident in INCIDENTS], "--separately", "--by", "5m")
check_moving_everything(whole)
check_whole_minutes(whole)
_, margins, tightest, _ = whole.run("report")
check_margins(whole, margins[2:])
check_loop(whole, tightest[2:])
check_chains(whole, 0)
check_chains(whole, 1)

# This has more events than 16 bits could number.
enlarged = Network(200)
check_nothing_is_lost(enlarged)
check_delay(enlarged)
