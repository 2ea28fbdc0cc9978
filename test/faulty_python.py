#!/usr/bin/env python3
"""Runs a copy of the built program, $PROGRAM, with faults put into its older correction.

A fake port can only give answers that fit its types, and it has no process that could die.
"""

import os
import shutil
import subprocess
from pathlib import Path

program = Path(shutil.copy(os.environ["PROGRAM"], ".")).resolve()
foreign = Path(shutil.copytree(os.environ["PROGRAM"] + ".foreign", f"{program}.foreign"))
[legacy] = foreign.glob("*/project/last_pier.py")
shutil.rmtree(legacy.parent / "__pycache__")
original = legacy.read_text()

Path("counters").write_text("pier,off_reliability,on_reliability\nA,1,1\nB,1,1\n")
Path("counts").write_text(
    "trip,capacity,pier,off,on,head_count,km_to_next\nt,9,A,0,5,,1\nt,9,B,5,0,,\n"
)


def compare_with(statement):
    """Runs `compare`, with this statement as the body of the function that gives the old loads."""
    legacy.write_text(f"{original}\nimport os, sys\ndef crossing_loads(*_): {statement}\n")
    arguments = [program, "compare", "counts", "counters"]
    return subprocess.run(arguments, capture_output=True, text=True, timeout=60)


def expect_failure(statement):
    done = compare_with(statement)
    assert (done.returncode, done.stdout) == (3, ""), (statement, done)
    assert "ferry: the older correction failed on trip t: " in done.stderr, (statement, done)


# The copy works, and it runs the statement.
done = compare_with("return [7]")
assert done.returncode == 0 and "Old:  busiest A - B with 7," in done.stdout, done

# Its process ends.
expect_failure("sys.exit('bad counts')")
expect_failure("os._exit(0)")

# Its answer doesn't fit the port's types.
expect_failure("return [2.5]")
expect_failure("return [2**70]")
