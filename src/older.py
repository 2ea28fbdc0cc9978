"""The Python side of older.stet."""

import last_pier
from stet import Answer


def correct(boardings: list[int], departures: list[int]) -> Answer:
    corrected = last_pier.correct_departures(boardings, departures)
    loads = last_pier.crossing_loads(boardings, corrected)
    return Answer(loads, last_pier.busiest_crossing(loads))
