#!/usr/bin/env python3
"""Checks that the time of `report` grows no faster than events times gaps, as README.md says.

It compares processor time at two sizes, so the machine's speed doesn't matter.
"""
import itertools
import os
import random
import resource
import subprocess

HOUR = 3600

# For noise, and for tables that outgrow a cache.
ALLOWANCE = 2.5

# Caches favor a short run, so it counts as at least this many seconds.
SHORTEST_RUN = 0.1


def processor_time(lines, options):
    before = resource.getrusage(resource.RUSAGE_CHILDREN).ru_utime
    command = [os.environ["PROGRAM"], "report", "-", *options]
    subprocess.run(command, input="\n".join(lines), text=True, stdout=subprocess.DEVNULL, check=True)
    return resource.getrusage(resource.RUSAGE_CHILDREN).ru_utime - before


def grows_slowly(title, timetable, size, scale, *options):
    small = processor_time(timetable(size), options)
    large = processor_time(timetable(scale * size), options)
    print(f"{title}: {small:.2f} s, and {large:.2f} s for {scale} times the size", flush=True)
    return large <= ALLOWANCE * scale**2 * max(small, SHORTEST_RUN)


def linked_routes(routes):
    """Trams run every ten minutes, and at each terminus a driver moves on to the next route."""
    rng, time, lines = random.Random(1), {}, ["repeat 1h"]
    trips = [(route, way, trip) for route in range(routes) for way in (0, 1) for trip in range(6)]
    legs = {trip[:2]: [60 * rng.randint(1, 3) for _ in range(28)] for trip in trips}

    def name(event):
        return "-".join(map(str, event))

    def wait(first, second, least):
        return (time[second] - time[first] - least) % HOUR + least

    def gap(first, second, least):
        repeats = (time[first] + wait(first, second, least)) // HOUR
        lines.append(f"gap {name(first)} {name(second)} {least}s +{repeats}")

    for route, way, trip in trips:
        for stop in range(28):
            event = route, way, trip, stop
            time[event] = (600 * trip + sum(legs[route, way][:stop + 1])) % HOUR
            lines.append(f"depart {name(event)} 6:{time[event] // 60:02}")

    for route, way, trip in trips:
        for stop in range(28):
            event = route, way, trip, stop
            gap(event, (route, way, (trip + 1) % 6, stop), 60)
            if stop > 0:
                gap((route, way, trip, stop - 1), event, legs[route, way][stop])
        for onto in route, (route + 1) % routes:
            starts = [(onto, 1 - way, next_trip, 0) for next_trip in range(6)]
            gap(event, min(starts, key=lambda start: wait(event, start, 180)), 180)
    return lines


def winding(strides, seed):
    """Draws a shape of timetable whose tightest chains cross a repeat at every event."""
    rng = random.Random(seed)
    least_slack, has_shortcuts = rng.randint(0, 2), rng.random() < 0.3

    def timetable(size):
        lines = ["repeat 24h"] + [f"depart e{event} 6:00" for event in range(size)]
        for event in range(size):
            # Going further in one gap has more slack than going an event at a time.
            for stride in range(1, strides + 1):
                minimum = 24 * HOUR - least_slack * stride - (stride - 1) ** 2
                lines.append(f"gap e{event} e{(event - stride) % size} {minimum}s +1")
            if has_shortcuts:
                lines.append(f"gap e{event} e{rng.randrange(size)} 0s +1")
        return lines

    return timetable


# The smaller size is past where the products settle quickly, so that like is compared with like.
results = [grows_slowly("linked routes", linked_routes, 60, 3)]
for seed, (strides, late) in enumerate(itertools.product([2, 4, 6], ["5m", "168h"])):
    title = f"{strides} strides, {late} late"
    results.append(grows_slowly(title, winding(strides, seed), 700, 6, "--late", late))
assert all(results), "the time grows faster than events times gaps"
