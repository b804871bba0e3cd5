"""Prints a made-up hourly timetable for a whole network, for timing.

usage: python3 bench/network.py [ROUTES [SEED]]

Each route has six trips an hour each way, with 28 timing points a trip. The default of 24 routes
gives 8,064 events and about 11,000 gaps.
"""
import random
import sys

HOUR, TRIPS, POINTS = 3600, 6, 28
SHARED_POINTS = 9  # of each trip, in runs of three

routes = int(sys.argv[1]) if len(sys.argv) > 1 else 24
rng = random.Random(int(sys.argv[2]) if len(sys.argv) > 2 else 1)
time = {}


def name(route, way, trip, point):
    return f"r{route + 1}-{'in' if way else 'out'}-{trip + 1}-p{point + 1}"


def wait(first, second, least):
    """How long after `first` the next `second` comes that's at least `least` later."""
    return (time[second] - time[first] - least) % HOUR + least


def gap(first, second, minimum, reason):
    repeats = (time[first] + wait(first, second, minimum)) // HOUR
    later = f" +{repeats}" if repeats else ""
    print(f'gap {first} {second} {minimum}s{later} "{reason}"')


print("repeat 1h")
lines = [(route, way) for route in range(routes) for way in (0, 1)]
for route, way in lines:
    legs = [rng.randint(70, 170) for _ in range(POINTS - 1)]
    start = rng.randrange(HOUR // TRIPS)
    for trip in range(TRIPS):
        now = start + trip * HOUR // TRIPS
        for point in range(POINTS):
            event = name(route, way, trip, point)
            time[event] = now % HOUR
            kind = "arrive" if point == POINTS - 1 else "depart"
            print(f"{kind} {event} 6:{time[event] // 60:02}:{time[event] % 60:02}")
            if point > 0:
                gap(name(route, way, trip, point - 1), event, legs[point - 1], "running time")
            if point < POINTS - 1:
                now += legs[point] + rng.randint(2, 12)

for route, way in lines:
    for trip in range(TRIPS):
        end = name(route, way, trip, POINTS - 1)
        other = rng.randrange(routes)
        for onto, minimum, reason in (route, 180, "turn the tram"), (other, 240, "change drivers"):
            starts = [name(onto, 1 - way, next_trip, 0) for next_trip in range(TRIPS)]
            gap(end, min(starts, key=lambda start: wait(end, start, minimum + 60)), minimum, reason)

# Lines share stretches of track in groups of four, where each tram has to follow the one before.
for stretch in range(SHARED_POINTS // 3):
    rng.shuffle(lines)
    for group in range(0, len(lines), 4):
        for point in range(4 + 8 * stretch, 7 + 8 * stretch):
            passing = [name(*line, trip, point) for line in lines[group:group + 4] for trip in range(TRIPS)]
            passing.sort(key=time.get)
            for first, second in zip(passing, passing[1:] + passing[:1]):
                gap(first, second, min(30, wait(first, second, 0)), "shared track")
