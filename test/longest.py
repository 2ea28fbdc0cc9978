#!/usr/bin/env python3
"""Runs the built program, $PROGRAM, on trips at and beyond the limit on their stops."""

import os
import subprocess

MAX_STOPS = 250_000
MAX_COUNT = 1_000_000
RELIABILITIES = {"Plain": "1,1", "Firm": "100,100", "Gate": "exact,exact"}

# How a stop begins in `correct`'s output, and a crossing in `compare`'s.
ROW_STARTS = ("0,100,", *(f"  {pier} - " for pier in RELIABILITIES))


def write_counts(*trips):
    """Each trip is a list of stops, and a stop is (pier, off, on)."""
    with open("counts.csv", "w") as file:
        file.write("trip,capacity,pier,off,on,head_count,km_to_next\n")
        for name, stops in enumerate(trips):
            for at, (pier, off, on) in enumerate(stops, 1):
                # The distances alternate, so that no row is repeated.
                km = "" if at == len(stops) else 40_000 - at % 2
                file.write(f"{name},100,{pier},{off},{on},,{km}\n")


def run(command):
    arguments = [os.environ["PROGRAM"], command, "counts.csv", "counters.csv"]
    return subprocess.run(arguments, capture_output=True, text=True, timeout=120)


def messages(done):
    """Scripts get a development build, whose runtime also writes notes on standard error."""
    return [line for line in done.stderr.splitlines() if line.startswith("ferry: ")]


def expect_refusal(line):
    reason = f"ferry: counts.csv: line {line}: a trip can't have more than 250,000 stops"
    for command in "correct", "compare":
        done = run(command)
        assert (done.returncode, messages(done)) == (2, [reason]), (done.returncode, done.stderr)
        assert done.stdout == ""


def expect_correction(stops, size):
    """The trip is corrected whole, and its changes add up to that size."""
    write_counts(stops)
    warning = f"ferry: trip 0 needed a large correction: {size} in all, with a capacity of 100"
    for command, rows in ("correct", len(stops)), ("compare", len(stops) - 1):
        done = run(command)
        assert done.returncode == 0, (done.returncode, done.stderr)
        assert sum(line.startswith(ROW_STARTS) for line in done.stdout.splitlines()) == rows
        assert messages(done) == [warning], done.stderr


def emptying(stops):
    return [("Plain", MAX_COUNT, 1)] * (stops - 1) + [("Plain", 1, 0)]


with open("counters.csv", "w") as file:
    file.write("pier,off_reliability,on_reliability\n")
    file.writelines(f"{pier},{weights}\n" for pier, weights in RELIABILITIES.items())

# At the limit, these have the most room for a difference, in each direction.
CROSSINGS = MAX_STOPS - 1
MOST = CROSSINGS * MAX_COUNT
expect_correction(emptying(MAX_STOPS), size=MOST + 1 - CROSSINGS)
expect_correction(
    [("Firm", 0, MAX_COUNT)] + [("Firm", 1, MAX_COUNT)] * (CROSSINGS - 1) + [("Firm", 1, 0)],
    size=MOST - CROSSINGS,
)

# These have the highest loads and prices, as one reliable counter takes the whole difference.
expect_correction([("Firm", 0, 1)] + [("Gate", MAX_COUNT, 0)] * CROSSINGS, size=MOST - 1)
expect_correction([("Gate", 0, MAX_COUNT)] * CROSSINGS + [("Firm", 0, 0)], size=MOST)

# The limit is for each trip, so a trip before the long one doesn't count toward it.
write_counts(emptying(2), emptying(MAX_STOPS + 1))
expect_refusal(line=1 + 2 + MAX_STOPS + 1)

# Correcting this trip would overflow.
write_counts(emptying(3_100_001))
expect_refusal(line=1 + MAX_STOPS + 1)
