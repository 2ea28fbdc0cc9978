#!/usr/bin/env python3
"""Runs a copy of the built program, $PROGRAM, with faults put into its older correction.

A fake port can only give answers that fit its types, and it has no process or sandbox.
"""

import os
import shutil
import socket
import subprocess
from pathlib import Path

program = Path(shutil.copy(os.environ["PROGRAM"], ".")).resolve()
foreign = Path(shutil.copytree(os.environ["PROGRAM"] + ".foreign", f"{program}.foreign"))
[legacy] = foreign.glob("*/project/last_pier.py")
shutil.rmtree(legacy.parent / "__pycache__")
original = legacy.read_text()

Path("counters").write_text("pier,off_reliability,on_reliability\nA,1,1\nB,1,1\n")
Path("counts").write_text(
    "trip,capacity,pier,off,on,head_count,km_to_next\nt,9,A,0,5,,1\nt,9,B,5,0,,\n"
)


def compare_with(function, statement):
    """Runs `compare`, with the statement as the whole body of that function."""
    legacy.write_text(f"{original}\nimport os, socket, sys\ndef {function}(*_): {statement}\n")
    arguments = [program, "compare", "counts", "counters"]
    return subprocess.run(arguments, capture_output=True, text=True, timeout=60)


def expect_failure(function, statement, reason=""):
    done = compare_with(function, statement)
    assert (done.returncode, done.stdout) == (3, ""), (function, statement, done)
    assert f"ferry: the older correction failed on trip t: {reason}" in done.stderr, done


# The copy works, and it runs the statement.
done = compare_with("crossing_loads", "return [7]")
assert done.returncode == 0 and "Old:  busiest A - B with 7," in done.stdout, done

EXCEPTIONS = ["raise ValueError", "raise MemoryError", "raise KeyboardInterrupt"]
ENDINGS = ["sys.exit('bad counts')", "os._exit(0)", "os.kill(os.getpid(), 9)"]
MISFITS = ["None", "2.5", "'5'", "2**70"]

for function in "correct_departures", "crossing_loads", "busiest_crossing":
    for statement in EXCEPTIONS + ENDINGS:
        expect_failure(function, statement)

for value in MISFITS:
    expect_failure("crossing_loads", f"return [{value}]")
    expect_failure("busiest_crossing", f"return {value}")

# The sandbox keeps it from the network and from files, even one that the program itself reads.
with socket.create_server(("127.0.0.1", 0)) as server:
    counts = os.path.abspath("counts")
    for access in [
        f"open({counts!r})",
        f"open({counts!r}, 'a')",
        f"socket.socket().connect({server.getsockname()})",
    ]:
        expect_failure("crossing_loads", f"{access}; return [5]", "PermissionError")
