#!/usr/bin/env python3
"""Runs the built program, $PROGRAM, on trips at and beyond the limit on their stops."""

import os
import subprocess

MAX_STOPS = 250_000
MAX_COUNT = 1_000_000
RELIABILITIES = {"Plain": "1,1"}


def write_counts(*trips):
    """Each trip is a list of stops, and a stop is (pier, off, on). "" is a blank."""
    with open("counts.csv", "w") as file:
        file.write("trip,capacity,pier,off,on,head_count,km_to_next\n")
        for name, stops in enumerate(trips):
            for at, (pier, off, on) in enumerate(stops, 1):
                # The distances alternate, so that no row is repeated.
                km = "" if at == len(stops) else 40_000 - at % 2
                file.write(f"{name},100,{pier},{off},{on},,{km}\n")


def run(command):
    arguments = [os.environ["PROGRAM"], command, "counts.csv", "counters.csv"]
    return subprocess.run(arguments, capture_output=True, text=True, timeout=120)


def expect_refusal(line):
    reason = f"ferry: counts.csv: line {line}: a trip can't have more than 250,000 stops\n"
    for command in "correct", "compare":
        done = run(command)
        assert (done.returncode, done.stderr) == (2, reason), (done.returncode, done.stderr)
        assert done.stdout == ""


def emptying(stops):
    return [("Plain", MAX_COUNT, 1)] * (stops - 1) + [("Plain", 1, 0)]


with open("counters.csv", "w") as file:
    file.write("pier,off_reliability,on_reliability\n")
    file.writelines(f"{pier},{weights}\n" for pier, weights in RELIABILITIES.items())

# Correcting this trip would overflow.
write_counts(emptying(3_100_001))
expect_refusal(line=1 + MAX_STOPS + 1)
