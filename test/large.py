#!/usr/bin/env python3
"""Runs the built program on large inputs, and checks the rules on what it prints."""

import csv
import math
import random
from itertools import islice

from harness import MAX_COUNT, Stop, km_to_next, large_correction_warning, run
from harness import write_counters, write_counts

CAPACITY = 400
RELIABILITIES = {"A": (1, 100), "B": (100, 1), "C": (7, 3), "D": (1, 1)}
RELIABILITIES |= {"Gate": ("exact", 1), "Turnstile": (1, "exact")}

# Every trip ends here, at a counter that can take whoever is still aboard.
LAST_STOP = Stop("D", 50, 0)
rng = random.Random(1)


def random_stop(most):
    head_count = rng.randint(0, most) if rng.random() < 0.05 else ""
    return Stop(rng.choice("ABCD"), rng.randint(0, most), rng.randint(0, most), head_count)


def with_blanks(stops, chance):
    def lose(count):
        return "" if rng.random() < chance else count

    return [Stop(pier, lose(off), lose(on), head_count) for pier, off, on, head_count in stops]


def change(counted, people):
    return "" if counted == "" else str(people - counted)


def highest_load(row):
    return math.inf if row["highest_load"] == "unlimited" else int(row["highest_load"])


def is_uncertain(row):
    return highest_load(row) > int(row["load"])


def check_loads(stops, rows):
    aboard = 0
    for stop, row in zip(stops, rows):
        off, on = int(row["off"]), int(row["on"])
        assert 0 <= off <= aboard and on >= 0, row
        aboard += on - off
        assert int(row["load"]) == aboard and stop.head_count in ("", aboard), row
    assert aboard == 0, rows[-1]


def check_changes(stops, rows):
    may_raise_zeros = any(stop.pier == "Gate" or stop.head_count != "" for stop in stops)
    for stop, row in zip(stops, rows):
        off, on = int(row["off"]), int(row["on"])
        assert row["off_change"] == change(stop.off, off), row
        assert row["on_change"] == change(stop.on, on), row
        assert may_raise_zeros or stop.off != 0 or off == 0, row
        assert may_raise_zeros or stop.on != 0 or on == 0, row
        assert (stop.off, stop.on) != ("", "") or 0 in (off, on), row


def check_ranges(stops, rows):
    has_blanks = any("" in (stop.off, stop.on) for stop in stops)
    for stop, row in zip(stops, rows):
        assert highest_load(row) >= int(row["load"]), row
        assert not is_uncertain(row) or has_blanks and stop.head_count == "", row


def rows_by_trip(trips, lines):
    """Yields each trip's rows of `correct`'s output, which has one for each stop and no other."""
    reader = csv.DictReader(lines)
    for name, stops in enumerate(trips):
        rows = list(islice(reader, len(stops)))
        printed = [(row["trip"], row["pier"]) for row in rows]
        assert printed == [(str(name), stop.pier) for stop in stops], name
        yield name, rows
    assert next(reader, None) is None


def correction_size(rows):
    return sum(abs(int(row["off_change"] or 0)) + abs(int(row["on_change"] or 0)) for row in rows)


def check_output(trips, lines):
    """Checks `correct`'s rows, and returns the passenger-km, uncertain trips and warnings due."""
    passenger_km, uncertain, warnings = 0, [], []
    for name, rows in rows_by_trip(trips, lines):
        check_loads(trips[name], rows)
        check_changes(trips[name], rows)
        check_ranges(trips[name], rows)
        passenger_km += sum(int(row["load"]) * km_to_next(at) for at, row in enumerate(rows))
        if any(map(is_uncertain, rows)):
            uncertain.append(name)
        if (size := correction_size(rows)) > CAPACITY / 4:
            warnings.append(large_correction_warning(name, size, CAPACITY))
    return passenger_km, uncertain, warnings


def check_report(report, passenger_km, uncertain):
    [total] = [line for line in report if "New passenger-km" in line]
    assert total.split()[-1] == f"{passenger_km:,}", total
    listed = report[report.index(f"Trips with uncertain loads: {len(uncertain):,}") + 1 : -2]
    assert [int(line.split()[0]) for line in listed] == uncertain


def check(beginnings):
    """Runs both commands on trips that have these stops, and then the last stop."""
    trips = [[*stops, LAST_STOP] for stops in beginnings]
    write_counts(trips, CAPACITY)
    correct, compare = run("correct"), run("compare")
    for done in correct, compare:
        assert done.exit_code == 0, (done.exit_code, done.messages[-5:])

    passenger_km, uncertain, warnings = check_output(trips, correct.lines)
    assert correct.messages == compare.messages == warnings
    check_report(compare.lines, passenger_km, uncertain)


write_counters(RELIABILITIES)

# A busy fleet's year.
check([[random_stop(200) for _ in range(rng.randint(1, 9))] for _ in range(50_000)])

# Very long trips: one at random, one that only fills, and one that's empty at every pier.
LONG = 50_000
check([
    [random_stop(MAX_COUNT) for _ in range(LONG)],
    [Stop("A", 0, MAX_COUNT)] * LONG,
    [Stop("D", MAX_COUNT - at, 0) for at in range(LONG)],
])

# A boat that's one short at every pier. Splitting it one pier at a time would take many minutes.
check([[Stop("A", 0, 0)] + [Stop("Gate", 1, 0)] * 200_000 + [Stop("A", 0, 0, head_count=0)]])

# A year with dead counters.
check([
    with_blanks([random_stop(200) for _ in range(rng.randint(1, 9))], 0.1) for _ in range(50_000)
])

# Very long trips with blanks: one at random, and two with a counter that's dead at every pier.
# Those would take many minutes if they were settled one blank at a time.
check([
    with_blanks([random_stop(MAX_COUNT) for _ in range(200_000)], 0.1),
    [Stop("D", 1, "")] * 200_000,
    [Stop("D", "", 1)] * 200_000,
])

# Hardly anyone boards, so nearly all of the departures shrink to 0. They fall along the route in
# one trip, and tie in the other. Splitting these only at their lowest loads would take minutes.
ONE_BOARDS = Stop("Turnstile", 0, 1)
check([
    [Stop("D", MAX_COUNT - 5 * at, 0) if at % 40 else ONE_BOARDS for at in range(200_000)],
    [Stop("D", 1_000, 0) if at % 400 else ONE_BOARDS for at in range(200_000)],
])
