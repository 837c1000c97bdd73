#!/usr/bin/env python3
"""Simulates a month of one-second sound readings beside turbines of a known loudness, and checks
that the built program, $PROGRAM, finds that loudness. Under a permit's hours and sector, it has to
give the same levels as it does for logs that were cut by hand. With --wind-height, the wind at a 100 m
hub has to give the same verdicts as the wind at 10 m."""
import math
import os
import random
import subprocess
import time

DAYS = 30
TURBINES = [f"T{number}" for number in range(1, 21)]
START = 1_772_323_200
LENGTH = DAYS * 86_400

# Every four hours, the turbines stop for 30 minutes. A rotor takes 90 s to follow its event.
CYCLE, STOP, RESTART, LAG = 14_400, 7_200, 9_000, 90


def turbine_level(speed):
    return min(30 + 1.5 * speed, 42)


def background_level(speed):
    return 18 + 2.2 * speed


def write_log(name, header, rows):
    with open(name, "w") as file:
        file.write(header + "\n")
        file.writelines(",".join(map(str, row)) + "\n" for row in rows)


def stamp(second):
    return time.strftime("%Y-%m-%dT%H:%M:%SZ", time.gmtime(START + second))


def events():
    for delay, turbine in enumerate(TURBINES):
        yield stamp(0), turbine, "running"
        for cycle in range(0, LENGTH, CYCLE):
            yield stamp(cycle + STOP + delay), turbine, "stopped"
            yield stamp(cycle + RESTART + delay), turbine, "running"


def sound(speeds, wet_hours):
    end = stamp(0)
    for second in range(LENGTH):
        speed = speeds[second // 600]
        energy = 10 ** (background_level(speed) / 10)
        if not STOP + LAG <= second % CYCLE < RESTART + LAG:
            energy += 10 ** (turbine_level(speed) / 10)
        if second // 3600 in wet_hours:
            energy += 10 ** 5.5
        start, end = end, stamp(second + 1)
        yield start, end, f"{10 * math.log10(energy) + random.uniform(-2, 2):.1f}"


random.seed(1)
speeds = [round(8.5 + 5 * math.sin(at / 100) + random.gauss(0, 0.3), 2) for at in range(LENGTH // 600)]
wet_hours = set(random.sample(range(DAYS * 24), DAYS * 2))

write_log("events.csv", "time,turbine,state", events())
write_log("sound.csv", "start,end,level", sound(speeds, wet_hours))
write_log("wind.csv", "start,end,speed,direction", (
    (stamp(at * 600), stamp(at * 600 + 600), speed, round(random.gauss(0, 10)) % 360)
    for at, speed in enumerate(speeds)
))
write_log("rain.csv", "start,end,mm", (
    (stamp(hour * 3600), stamp(hour * 3600 + 3600), 2 if hour in wet_hours else 0)
    for hour in range(DAYS * 24)
))

command = [os.environ["PROGRAM"], "--turbines", ",".join(TURBINES), "--events-until", stamp(LENGTH)]
for log in ["events", "wind", "rain", "sound"]:
    command += [f"--{log}", f"{log}.csv"]
report = subprocess.run(command, check=True, capture_output=True, text=True).stdout

_, contribution, stops = report.split("\n\n")
assert stops.splitlines()[0].endswith(f"of {LENGTH // CYCLE})"), stops[:200]
found = {int(row.split()[0]): row.split()[6] for row in contribution.splitlines()[2:]}

# The turbines are louder than the background up to 10 m/s, and quieter from 12 m/s.
for speed in range(4, 11):
    assert abs(float(found[speed]) - turbine_level(speed)) <= 0.3, contribution
for speed in [12, 13]:
    assert found[speed] == "inconclusive:", contribution


def is_at_night(row):
    """London's clocks go forward at 01:00 UTC on 29 March. No reading crosses the hour."""
    return (int(row[11:13]) + (row >= "2026-03-29T01")) % 24 in [23, 0, 1, 2, 3, 4, 5, 6]


def is_downwind(row):
    return (int(row.split(",")[3]) - 350) % 360 <= 20


def cut_log(name, keep):
    with open(name) as file:
        rows = [next(file), *filter(keep, file)]
    with open(name, "w") as file:
        file.writelines(rows)


def sections(*options):
    done = subprocess.run([*command, *options], check=True, capture_output=True, text=True)
    return done.stdout.split("\n\n")


_, restricted, verdicts, _ = sections(
    "--hours", "23:00-07:00", "--zone", "Europe/London", "--sector", "350-10", "--limit", "0-99=40"
)

# The turbines reach 40 dB between 6 and 7 m/s.
judged = {int(row.split()[0]): row.split()[2] for row in verdicts.splitlines()[2:-1]}
assert list(judged) == list(range(100)), verdicts
assert [judged[speed] for speed in range(4, 11)] == ["meets"] * 3 + ["exceeds"] * 4, verdicts

cut_log("sound.csv", is_at_night)
cut_log("wind.csv", is_downwind)
assert restricted == sections()[1] != contribution, restricted


def raise_to_hub(row):
    start, end, speed, direction = row.split(",")
    return f"{start},{end},{float(speed) * math.log(100 / 0.05) / math.log(10 / 0.05):.3f},{direction}"


_, *at_ten_meters = sections("--limit", "4-10=40")
with open("wind.csv") as file:
    rows = [next(file), *map(raise_to_hub, file)]
with open("wind.csv", "w") as file:
    file.writelines(rows)

_, *converted = sections("--limit", "4-10=40", "--wind-height", "100")
assert converted == at_ten_meters, converted[:2]
assert "Result: exceeded at 7, 8, 9, 10 m/s" in converted[1], converted[1]

# Unconverted, the turbines seem to meet the limit at speeds where they're over it.
assert "Result: exceeded at 10 m/s" in sections("--limit", "4-10=40")[2]
