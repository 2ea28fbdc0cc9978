#!/usr/bin/env python3
"""Runs the built program, $PROGRAM, on large inputs, and checks the rules on what it prints."""

import csv
import os
import random
import subprocess

MAX_COUNT = 1_000_000
RELIABILITIES = {"A": (1, 100), "B": (100, 1), "C": (7, 3), "D": (1, 1), "Gate": ("exact", 1)}
rng = random.Random(1)


def random_stop(most):
    head_count = rng.randint(0, most) if rng.random() < 0.05 else ""
    return rng.choice("ABCD"), rng.randint(0, most), rng.randint(0, most), head_count


def run(command):
    arguments = [os.environ["PROGRAM"], command, "counts.csv", "counters.csv"]
    done = subprocess.run(arguments, check=True, stdout=subprocess.PIPE, text=True, timeout=120)
    return done.stdout


def check(trips):
    """Each trip is a list of stops, and a stop is (pier, off, on, head count)."""
    with open("counts.csv", "w") as file:
        file.write("trip,capacity,pier,off,on,head_count,km_to_next\n")
        for name, stops in enumerate(trips):
            for pier, off, on, head_count in stops:
                file.write(f"{name},400,{pier},{off},{on},{head_count},40000\n")
            file.write(f"{name},400,D,50,0,,\n")

    rows = csv.DictReader(run("correct").splitlines())
    total_load = 0
    for name, stops in enumerate(trips):
        aboard = 0
        for pier, counted_off, counted_on, head_count in [*stops, ("D", 50, 0, "")]:
            row = next(rows)
            off, on = int(row["off"]), int(row["on"])
            assert (row["trip"], row["pier"]) == (str(name), pier), row
            assert 0 <= off <= aboard and on >= 0, row
            aboard += on - off
            assert int(row["load"]) == aboard and head_count in ("", aboard), row
            assert int(row["off_change"]) == off - counted_off, row
            assert int(row["on_change"]) == on - counted_on, row
            total_load += aboard
        assert aboard == 0, name
    assert next(rows, None) is None

    [total] = [line for line in run("compare").splitlines() if "New passenger-km" in line]
    assert total.split()[-1] == f"{total_load * 40_000:,}", total


with open("counters.csv", "w") as file:
    file.write("pier,off_reliability,on_reliability\n")
    file.writelines(f"{pier},{off},{on}\n" for pier, (off, on) in RELIABILITIES.items())

# A busy fleet's year.
check([[random_stop(200) for _ in range(rng.randint(1, 9))] for _ in range(50_000)])

# Very long trips: one at random, one that only fills, and one that's empty at every pier.
LONG = 50_000
check([
    [random_stop(MAX_COUNT) for _ in range(LONG)],
    [("A", 0, MAX_COUNT, "")] * LONG,
    [("D", MAX_COUNT - at, 0, "") for at in range(LONG)],
])

# A boat that's one short at every pier. Splitting it one pier at a time would take many minutes.
check([[("A", 0, 0, "")] + [("Gate", 1, 0, "")] * 200_000 + [("A", 0, 0, 0)]])
