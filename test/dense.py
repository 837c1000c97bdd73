#!/usr/bin/env python3
"""Checks that the built program, $PROGRAM, assesses ten readings a second in about the time that it
takes to read them. Comparing each reading with all those near it would take many times as long."""
import os
import resource
import subprocess
import time

START = 1_772_323_200

# Times are in tenths of a second.
MINUTE = 600
HOUR = 60 * MINUTE
LENGTH = 6 * HOUR

MOST_SLOWDOWN = 4


def stamp(at):
    return time.strftime("%Y-%m-%dT%H:%M:%S", time.gmtime(START + at // 10)) + f".{at % 10}Z"


def write_series(name, columns, step, cells):
    with open(f"{name}.csv", "w") as file:
        file.write(f"start,end,{columns}\n")
        for at in range(0, LENGTH, step):
            file.write(f"{stamp(at)},{stamp(at + step)},{cells(at)}\n")


def write_events(is_stopped):
    with open("events.csv", "w") as file:
        file.write("time,turbine,state\n")
        for at in range(0, LENGTH + 1, MINUTE):
            file.write(f"{stamp(at)},T1,{'stopped' if is_stopped(at) else 'running'}\n")


def cpu_seconds(*options):
    command = [os.environ["PROGRAM"], "--turbines", "T1", *options]
    for log in ["events", "wind", "rain", "sound"]:
        command += [f"--{log}", f"{log}.csv"]
    before = resource.getrusage(resource.RUSAGE_CHILDREN)
    subprocess.run(command, check=True, stdout=subprocess.DEVNULL)
    after = resource.getrusage(resource.RUSAGE_CHILDREN)
    return after.ru_utime + after.ru_stime - before.ru_utime - before.ru_stime


write_series("sound", "level", 1, lambda at: 40)
write_series("rain", "mm", HOUR, lambda at: 0)
write_series("wind", "speed,direction", 10 * MINUTE, lambda at: "6,200")
write_events(lambda at: 2 * HOUR <= at < 4 * HOUR)

# With no gap allowed, there's nothing to search.
slowdown = cpu_seconds() / cpu_seconds("--max-gap", "0s")
assert slowdown <= MOST_SLOWDOWN, f"pairing took {slowdown:.0f} times as long as reading"
