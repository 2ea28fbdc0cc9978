#!/usr/bin/env python3
"""Runs the built program, $PROGRAM, on large inputs, and checks the rules on what it prints."""

import csv
import math
import os
import random
import subprocess

MAX_COUNT = 1_000_000
RELIABILITIES = {"A": (1, 100), "B": (100, 1), "C": (7, 3), "D": (1, 1)}
RELIABILITIES |= {"Gate": ("exact", 1), "Turnstile": (1, "exact")}
rng = random.Random(1)


def random_stop(most):
    head_count = rng.randint(0, most) if rng.random() < 0.05 else ""
    return rng.choice("ABCD"), rng.randint(0, most), rng.randint(0, most), head_count


def with_blanks(stops, chance):
    def lose(count):
        return "" if rng.random() < chance else count

    return [(pier, lose(off), lose(on), head_count) for pier, off, on, head_count in stops]


def twin(pier, at):
    """Stops alternate between two piers with the same counters, so that no row is repeated."""
    return f"{pier}{at % 2}"


def change(counted, people):
    return "" if counted == "" else str(people - counted)


def run(command):
    """Returns the lines of standard output, and the program's own on standard error."""
    arguments = [os.environ["PROGRAM"], command, "counts.csv", "counters.csv"]
    done = subprocess.run(arguments, capture_output=True, text=True, timeout=120)
    assert done.returncode == 0, (done.returncode, done.stderr[-500:])

    # Scripts get a development build, whose runtime also writes notes about slow steps there.
    warnings = [line for line in done.stderr.splitlines() if line.startswith("ferry: ")]
    return done.stdout.splitlines(), warnings


def check(trips):
    """Each trip is a list of stops, and a stop is (pier, off, on, head count). "" is a blank."""
    with open("counts.csv", "w") as file:
        file.write("trip,capacity,pier,off,on,head_count,km_to_next\n")
        for name, stops in enumerate(trips):
            for at, (pier, off, on, head_count) in enumerate(stops):
                file.write(f"{name},400,{twin(pier, at)},{off},{on},{head_count},40000\n")
            file.write(f"{name},400,{twin('D', len(stops))},50,0,,\n")

    corrected, correct_warnings = run("correct")
    rows = csv.DictReader(corrected)
    total_load, uncertain, warnings = 0, set(), []
    for name, stops in enumerate(trips):
        aboard, size, has_blanks = 0, 0, any("" in (off, on) for _, off, on, _ in stops)
        may_raise_zeros = any(pier == "Gate" or heads != "" for pier, _, _, heads in stops)
        for at, stop in enumerate([*stops, ("D", 50, 0, "")]):
            pier, counted_off, counted_on, head_count = stop
            row = next(rows)
            off, on = int(row["off"]), int(row["on"])
            assert (row["trip"], row["pier"]) == (str(name), twin(pier, at)), row
            assert 0 <= off <= aboard and on >= 0, row
            aboard += on - off
            assert int(row["load"]) == aboard and head_count in ("", aboard), row
            assert row["off_change"] == change(counted_off, off), row
            assert row["on_change"] == change(counted_on, on), row
            assert may_raise_zeros or counted_off != 0 or off == 0, row
            assert may_raise_zeros or counted_on != 0 or on == 0, row
            assert (counted_off, counted_on) != ("", "") or 0 in (off, on), row
            highest = math.inf if row["highest_load"] == "unlimited" else int(row["highest_load"])
            assert highest >= aboard, row
            if highest > aboard:
                assert has_blanks and head_count == "", row
                uncertain.add(name)
            total_load += aboard
            size += abs(int(row["off_change"] or 0)) + abs(int(row["on_change"] or 0))
        assert aboard == 0, name
        if size > 100:
            amounts = f"{size} in all, with a capacity of 400"
            warnings.append(f"ferry: trip {name} needed a large correction: {amounts}")
    assert next(rows, None) is None

    report, compare_warnings = run("compare")
    assert correct_warnings == compare_warnings == warnings
    [total] = [line for line in report if "New passenger-km" in line]
    assert total.split()[-1] == f"{total_load * 40_000:,}", total
    listed = report[report.index(f"Trips with uncertain loads: {len(uncertain):,}") + 1 : -2]
    assert [int(line.split()[0]) for line in listed] == sorted(uncertain)


with open("counters.csv", "w") as file:
    file.write("pier,off_reliability,on_reliability\n")
    for pier, (off, on) in RELIABILITIES.items():
        file.writelines(f"{twin(pier, at)},{off},{on}\n" for at in range(2))

# A busy fleet's year.
check([[random_stop(200) for _ in range(rng.randint(1, 9))] for _ in range(50_000)])

# Very long trips: one at random, one that only fills, and one that's empty at every pier.
LONG = 50_000
check([
    [random_stop(MAX_COUNT) for _ in range(LONG)],
    [("A", 0, MAX_COUNT, "")] * LONG,
    [("D", MAX_COUNT - at, 0, "") for at in range(LONG)],
])

# A boat that's one short at every pier. Splitting it one pier at a time would take many minutes.
check([[("A", 0, 0, "")] + [("Gate", 1, 0, "")] * 200_000 + [("A", 0, 0, 0)]])

# A year with dead counters.
check([
    with_blanks([random_stop(200) for _ in range(rng.randint(1, 9))], 0.1) for _ in range(50_000)
])

# The longest trips with blanks: one at random, and two with a counter that's dead at every pier.
# Those would take many minutes if they were settled one blank at a time.
check([
    with_blanks([random_stop(MAX_COUNT) for _ in range(200_000)], 0.1),
    [("D", 1, "", "")] * 200_000,
    [("D", "", 1, "")] * 200_000,
])

# Hardly anyone boards, so nearly all of the departures shrink to 0. They fall along the route in
# one trip, and tie in the other. Splitting these only at their lowest loads would take minutes.
ONE_BOARDS = ("Turnstile", 0, 1, "")
check([
    [("D", MAX_COUNT - 5 * at, 0, "") if at % 40 else ONE_BOARDS for at in range(200_000)],
    [("D", 1_000, 0, "") if at % 400 else ONE_BOARDS for at in range(200_000)],
])
