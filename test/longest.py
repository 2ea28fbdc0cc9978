#!/usr/bin/env python3
"""Runs the built program on trips at and beyond the limit on their stops."""

from harness import MAX_COUNT, Stop, large_correction_warning, run
from harness import write_counters, write_counts

MAX_STOPS = 250_000
CAPACITY = 100
RELIABILITIES = {"Plain": (1, 1), "Firm": (100, 100), "Gate": ("exact", "exact")}

# How a stop begins in `correct`'s output, and a crossing in `compare`'s.
ROW_STARTS = (f"0,{CAPACITY},", *(f"  {pier} - " for pier in RELIABILITIES))


def expect_refusal(trips, line):
    write_counts(trips, CAPACITY)
    reason = f"ferry: counts.csv: line {line}: a trip can't have more than 250,000 stops"
    for command in "correct", "compare":
        done = run(command)
        assert (done.exit_code, done.messages) == (2, [reason]), (done.exit_code, done.messages)
        assert done.lines == []


def expect_correction(stops, size):
    """The trip is corrected whole, and its changes add up to that size."""
    write_counts([stops], CAPACITY)
    for command, rows in ("correct", len(stops)), ("compare", len(stops) - 1):
        done = run(command)
        assert done.exit_code == 0, (done.exit_code, done.messages)
        assert sum(line.startswith(ROW_STARTS) for line in done.lines) == rows
        assert done.messages == [large_correction_warning(0, size, CAPACITY)], done.messages


def emptying(stops):
    return [Stop("Plain", MAX_COUNT, 1)] * (stops - 1) + [Stop("Plain", 1, 0)]


def filling(stops):
    middle = [Stop("Firm", 1, MAX_COUNT)] * (stops - 2)
    return [Stop("Firm", 0, MAX_COUNT), *middle, Stop("Firm", 1, 0)]


write_counters(RELIABILITIES)

# At the limit, these have the most room for a difference, in each direction.
CROSSINGS = MAX_STOPS - 1
MOST = CROSSINGS * MAX_COUNT
expect_correction(emptying(MAX_STOPS), size=MOST + 1 - CROSSINGS)
expect_correction(filling(MAX_STOPS), size=MOST - CROSSINGS)

# These have the highest loads and prices, as one reliable counter takes the whole difference.
expect_correction([Stop("Firm", 0, 1)] + [Stop("Gate", MAX_COUNT, 0)] * CROSSINGS, size=MOST - 1)
expect_correction([Stop("Gate", 0, MAX_COUNT)] * CROSSINGS + [Stop("Firm", 0, 0)], size=MOST)

# The limit is for each trip, so a trip before the long one doesn't count toward it.
expect_refusal([emptying(2), emptying(MAX_STOPS + 1)], line=1 + 2 + MAX_STOPS + 1)

# Correcting this trip would overflow.
expect_refusal([emptying(3_100_001)], line=1 + MAX_STOPS + 1)
