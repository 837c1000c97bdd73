#!/usr/bin/env python3
"""Simulates a month of one-second sound readings beside turbines of a known loudness, and makes three
checks of the built program, $PROGRAM. The month's logs are written once and never changed, so each
check starts from the whole month."""
import math
import os
import random
import subprocess
import time

DAYS = 30
TURBINES = [f"T{number}" for number in range(1, 21)]
START = 1_772_323_200
LENGTH = DAYS * 86_400

# Every four hours, the turbines stop for 30 minutes. A rotor takes 90 s to follow its event.
CYCLE, STOP, RESTART, LAG = 14_400, 7_200, 9_000, 90


def turbine_level(speed):
    return min(30 + 1.5 * speed, 42)


def background_level(speed):
    return 18 + 2.2 * speed


def write_log(name, header, rows):
    with open(name, "w") as file:
        file.write(header + "\n")
        file.writelines(",".join(map(str, row)) + "\n" for row in rows)


def stamp(second):
    return time.strftime("%Y-%m-%dT%H:%M:%SZ", time.gmtime(START + second))


def events():
    for delay, turbine in enumerate(TURBINES):
        yield stamp(0), turbine, "running"
        for cycle in range(0, LENGTH, CYCLE):
            yield stamp(cycle + STOP + delay), turbine, "stopped"
            yield stamp(cycle + RESTART + delay), turbine, "running"


def sound(speeds, wet_hours):
    end = stamp(0)
    for second in range(LENGTH):
        speed = speeds[second // 600]
        energy = 10 ** (background_level(speed) / 10)
        if not STOP + LAG <= second % CYCLE < RESTART + LAG:
            energy += 10 ** (turbine_level(speed) / 10)
        if second // 3600 in wet_hours:
            energy += 10 ** 5.5
        start, end = end, stamp(second + 1)
        yield start, end, f"{10 * math.log10(energy) + random.uniform(-2, 2):.1f}"


def write_month():
    random.seed(1)
    speeds = [
        round(8.5 + 5 * math.sin(at / 100) + random.gauss(0, 0.3), 2) for at in range(LENGTH // 600)
    ]
    wet_hours = set(random.sample(range(DAYS * 24), DAYS * 2))

    write_log("events.csv", "time,turbine,state", events())
    write_log("sound.csv", "start,end,level", sound(speeds, wet_hours))
    write_log("wind.csv", "start,end,speed,direction", (
        (stamp(at * 600), stamp(at * 600 + 600), speed, round(random.gauss(0, 10)) % 360)
        for at, speed in enumerate(speeds)
    ))
    write_log("rain.csv", "start,end,mm", (
        (stamp(hour * 3600), stamp(hour * 3600 + 3600), 2 if hour in wet_hours else 0)
        for hour in range(DAYS * 24)
    ))


def derive_log(source, name, change):
    """Writes a new log whose rows are change(the rows of source), and returns its name."""
    with open(source) as old, open(name, "x") as new:
        new.write(next(old))
        new.writelines(change(old))
    return name


def sections(*options, wind="wind.csv", sound="sound.csv"):
    """Runs the program, and returns the parts of its report."""
    command = [
        os.environ["PROGRAM"], "--turbines", ",".join(TURBINES), "--events-until", stamp(LENGTH),
        "--events", "events.csv", "--wind", wind, "--rain", "rain.csv", "--sound", sound, *options,
    ]
    return subprocess.run(command, check=True, capture_output=True, text=True).stdout.split("\n\n")


def check_levels(whole_month):
    """The program finds the turbines' known loudness."""
    _, contribution, stops = whole_month
    assert stops.splitlines()[0].endswith(f"of {LENGTH // CYCLE})"), stops[:200]
    found = {int(row.split()[0]): row.split()[6] for row in contribution.splitlines()[2:]}

    # The turbines are louder than the background up to 10 m/s, and quieter from 12 m/s.
    for speed in range(4, 11):
        assert abs(float(found[speed]) - turbine_level(speed)) <= 0.3, contribution
    for speed in [12, 13]:
        assert found[speed] == "inconclusive:", contribution


def is_at_night(row):
    """London's clocks go forward at 01:00 UTC on 29 March. No reading crosses the hour."""
    return (int(row[11:13]) + (row >= "2026-03-29T01")) % 24 in [23, 0, 1, 2, 3, 4, 5, 6]


def is_downwind(row):
    return (int(row.split(",")[3]) - 350) % 360 <= 20


def check_permit(whole_month):
    """A permit's hours and sector give the same levels as logs that were cut by hand."""
    _, restricted, verdicts, _ = sections(
        "--hours", "23:00-07:00", "--zone", "Europe/London", "--sector", "350-10", "--limit", "0-99=40"
    )

    # The turbines reach 40 dB between 6 and 7 m/s.
    judged = {int(row.split()[0]): row.split()[2] for row in verdicts.splitlines()[2:-1]}
    assert list(judged) == list(range(100)), verdicts
    assert [judged[speed] for speed in range(4, 11)] == ["meets"] * 3 + ["exceeds"] * 4, verdicts

    night = derive_log("sound.csv", "night.csv", lambda rows: filter(is_at_night, rows))
    downwind = derive_log("wind.csv", "downwind.csv", lambda rows: filter(is_downwind, rows))
    assert restricted == sections(wind=downwind, sound=night)[1] != whole_month[1], restricted


def raise_to_hub(row):
    start, end, speed, direction = row.split(",")
    return f"{start},{end},{float(speed) * math.log(100 / 0.05) / math.log(10 / 0.05):.3f},{direction}"


def check_hub_height():
    """With --wind-height, the wind at a 100 m hub gives the same verdicts as the wind at 10 m."""
    hub = derive_log("wind.csv", "hub.csv", lambda rows: map(raise_to_hub, rows))
    _, *at_ten_meters = sections("--limit", "4-10=40")
    _, *converted = sections("--limit", "4-10=40", "--wind-height", "100", wind=hub)
    assert converted == at_ten_meters, converted[:2]
    assert "Result: exceeded at 7, 8, 9, 10 m/s" in converted[1], converted[1]

    # Unconverted, the turbines seem to meet the limit at speeds where they're over it.
    unconverted = sections("--limit", "4-10=40", wind=hub)
    assert "Result: exceeded at 10 m/s" in unconverted[2], unconverted[2]


def main():
    write_month()
    whole_month = sections()
    check_levels(whole_month)
    check_permit(whole_month)
    check_hub_height()


main()
