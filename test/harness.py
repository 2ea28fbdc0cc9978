"""Writes the two files and runs the built program, $PROGRAM, for large.py and longest.py."""

import os
import subprocess
from typing import NamedTuple

MAX_COUNT = 1_000_000


class Stop(NamedTuple):
    """A count of "" is a blank."""

    pier: str
    off: int | str
    on: int | str
    head_count: int | str = ""


class Run(NamedTuple):
    exit_code: int
    lines: list[str]
    messages: list[str]


def km_to_next(at):
    """The distances alternate, so that a stop may come twice running with no row repeated."""
    return 40_000 - at % 2


def write_counters(reliabilities):
    """Takes the off and on reliabilities of each pier, by its name."""
    with open("counters.csv", "w") as file:
        file.write("pier,off_reliability,on_reliability\n")
        file.writelines(f"{pier},{off},{on}\n" for pier, (off, on) in reliabilities.items())


def write_counts(trips, capacity):
    """Each trip is a list of stops, and is named by its position."""
    with open("counts.csv", "w") as file:
        file.write("trip,capacity,pier,off,on,head_count,km_to_next\n")
        for name, stops in enumerate(trips):
            for at, (pier, off, on, head_count) in enumerate(stops):
                km = "" if at == len(stops) - 1 else km_to_next(at)
                file.write(f"{name},{capacity},{pier},{off},{on},{head_count},{km}\n")


def run(command):
    arguments = [os.environ["PROGRAM"], command, "counts.csv", "counters.csv"]
    done = subprocess.run(arguments, capture_output=True, text=True, timeout=120)

    # A crash gives its reason on standard error, with no "ferry: " before it.
    assert done.returncode in (0, 1, 2, 3), (done.returncode, done.stderr[-500:])

    # Scripts get a development build, whose runtime also writes notes about slow steps there.
    messages = [line for line in done.stderr.splitlines() if line.startswith("ferry: ")]
    return Run(done.returncode, done.stdout.splitlines(), messages)


def large_correction_warning(name, size, capacity):
    amounts = f"{size} in all, with a capacity of {capacity}"
    return f"ferry: trip {name} needed a large correction: {amounts}"
