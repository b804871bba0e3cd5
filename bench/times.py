"""Times builds of trams on a made-up network, and prints each one's median time and peak memory.

usage: python3 bench/times.py ROUTES WORD PROGRAM...

Only the loads whose names contain WORD are run, so "" runs them all.
"""
import os
import statistics
import subprocess
import sys
import tempfile
import time

INCIDENTS = ["r1-out-1-p1=30m", "r7-in-3-p10=15m", "r15-out-5-p4=5m"]
LOADS = {  # name: command, options, whether the output is saved in a file
    "check": ("check", [], True),
    "report": ("report", [], True),
    "delay": ("delay", INCIDENTS, True),
    "delay, late all day": ("delay", ["r1-out-1-p1=3h"], True),
    "move": ("move", ["r1-out-1-p1=+30m"], True),
    "move, whole minutes": ("move", ["r1-out-1-p1=+10s", "--whole-minutes"], True),
    "retime": ("retime", INCIDENTS, True),
    "retime by 30m": ("retime", [*INCIDENTS, "--by", "30m"], True),
    "chains 1": ("chains", [], True),
    "chains 4": ("chains", ["--repeats", "4"], True),
    "chains 4, discarded": ("chains", ["--repeats", "4"], False),
}


def run(command, output):
    with open(output, "w") as out:
        start = time.perf_counter()
        done = subprocess.run(command, stdout=out, stderr=subprocess.PIPE, check=True)
        seconds = time.perf_counter() - start
    if output != os.devnull:
        os.remove(output)
    return seconds, done.stderr


routes, word, *programs = sys.argv[1:]
with tempfile.TemporaryDirectory() as folder:
    with open(f"{folder}/network", "w") as network:
        generator = os.path.join(os.path.dirname(__file__), "network.py")
        subprocess.run([sys.executable, generator, routes], stdout=network, check=True)
    for name, (command, options, is_saved) in LOADS.items():
        if word not in name:
            continue
        output = f"{folder}/out" if is_saved else os.devnull
        args = [command, f"{folder}/network", *options]
        times = {program: [] for program in programs}
        while unfinished := [program for program in programs if sum(times[program]) < 1.5]:
            for program in unfinished:
                times[program].append(run([program, *args], output)[0])
        print(f"{name:20}", end="")
        for program in programs:
            peak = int(run(["time", "-f", "%M", program, *args], output)[1])
            print(f"{statistics.median(times[program]) * 1000:12.1f} ms {peak / 1024:7.1f} MB", end="")
        print(flush=True)
