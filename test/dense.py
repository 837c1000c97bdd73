#!/usr/bin/env python3
"""Checks that the built program, $PROGRAM, assesses ten readings a second in about the time that it
takes to read them. Comparing each reading with all those near it would take many times as long."""
import os
import random
import resource
import subprocess
import time

START = 1_772_323_200

# Times are in tenths of a second.
MINUTE = 600
HOUR = 60 * MINUTE
LENGTH = 6 * HOUR

MOST_SLOWDOWN = 4


def stamp(at):
    return time.strftime("%Y-%m-%dT%H:%M:%S", time.gmtime(START + at // 10)) + f".{at % 10}Z"


def write_series(name, columns, step, cells):
    with open(f"{name}.csv", "w") as file:
        file.write(f"start,end,{columns}\n")
        for at in range(0, LENGTH, step):
            file.write(f"{stamp(at)},{stamp(at + step)},{cells(at)}\n")


def write_events(is_stopped):
    with open("events.csv", "w") as file:
        file.write("time,turbine,state\n")
        for at in range(0, LENGTH + 1, MINUTE):
            file.write(f"{stamp(at)},T1,{'stopped' if is_stopped(at) else 'running'}\n")


def cpu_seconds(*options):
    command = [os.environ["PROGRAM"], "--turbines", "T1", *options]
    for log in ["events", "wind", "rain", "sound"]:
        command += [f"--{log}", f"{log}.csv"]
    before = resource.getrusage(resource.RUSAGE_CHILDREN)
    subprocess.run(command, check=True, stdout=subprocess.DEVNULL)
    after = resource.getrusage(resource.RUSAGE_CHILDREN)
    return after.ru_utime + after.ru_stime - before.ru_utime - before.ru_stime


STOPS = {
    "one long stop": lambda at: 2 * HOUR <= at < 4 * HOUR,
    "many short stops": lambda at: at // (10 * MINUTE) % 2 == 1,
    "more stopped than running": lambda at: HOUR <= at < 5 * HOUR,
}

# Each has how often it's logged, and its speed and direction given whether the turbine is stopped.
# Between them, readings find a partner at once, far away, or never.
WINDS = {
    "a steady wind": (10 * MINUTE, lambda is_stopped: (6, 200)),
    "a shifting wind": (MINUTE, lambda is_stopped: (random.randint(4, 9), random.randint(150, 250))),
    "gusts": (10, lambda is_stopped: (random.gauss(8, 1), random.gauss(200, 10))),
    "a calm": (10 * MINUTE, lambda is_stopped: (2 if is_stopped else 6, 200)),
    "a fitful calm": (10, lambda is_stopped: (random.uniform(0, 2) + (0 if is_stopped else 4), 200)),
    "a veer": (10 * MINUTE, lambda is_stopped: (6, 290 if is_stopped else 200)),
}

random.seed(1)
write_series("sound", "level", 1, lambda at: 40)
write_series("rain", "mm", HOUR, lambda at: 0)

slow = []
for stops, is_stopped in STOPS.items():
    write_events(is_stopped)
    for wind, (step, blow) in WINDS.items():
        write_series("wind", "speed,direction", step, lambda at: "%.1f,%d" % blow(is_stopped(at)))

        # With no gap allowed, there's nothing to search.
        reading = cpu_seconds("--max-gap", "0s")
        for gap in ["1h", "24h"]:
            slowdown = cpu_seconds("--max-gap", gap) / reading
            if slowdown > MOST_SLOWDOWN:
                slow.append(f"{stops}, {wind}, --max-gap {gap}: {slowdown:.0f} times as long")

assert not slow, "\n".join([f"{len(slow)} were much slower to pair than to read:", *slow])
