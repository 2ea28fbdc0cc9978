#!/usr/bin/env python3
"""Tests legacy/last_pier.py by itself.

The program only uses its crossings' loads, and no crossing follows the last pier. So nothing that
the program prints can show whether the difference is put there correctly.
"""

import sys
from itertools import product
from pathlib import Path

sys.dont_write_bytecode = True
sys.path.insert(0, str(Path(__file__).resolve().parent.parent / "legacy"))

from last_pier import correct_departures

# Too few got off, too many did, and so many did that the last pier's departures go negative.
assert correct_departures([50, 30, 0], [0, 10, 55]) == [0, 10, 70]
assert correct_departures([50, 30, 0], [0, 10, 75]) == [0, 10, 70]
assert correct_departures([10, 0, 0], [0, 14, 3]) == [0, 14, -4]

# On every small trip, boardings equal departures, and only the last pier's have changed.
for stops in 2, 3, 4:
    for counts in product(range(3), repeat=2 * stops):
        boardings, departures = list(counts[:stops]), list(counts[stops:])
        corrected = correct_departures(boardings, departures)
        assert sum(corrected) == sum(boardings), counts
        assert len(corrected) == stops and corrected[:-1] == departures[:-1], counts
        assert (*boardings, *departures) == counts, "the counts that it was given have changed"
