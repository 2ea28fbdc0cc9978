"""The operator's older correction, which is kept so that the new one can be compared with it.

Its faults are what the comparison shows, so don't mend them. It knows nothing of reliability or
head counts, and it can leave a negative load midway, or negative departures at the last pier.
"""

from itertools import accumulate


def correct_departures(boardings, departures):
    """Makes departures equal boardings, by putting the whole difference at the last pier."""
    difference = sum(boardings) - sum(departures)
    return [*departures[:-1], departures[-1] + difference]


def crossing_loads(boardings, departures):
    """Returns the number of people aboard between each pier and the next."""
    loads = list(accumulate(on - off for on, off in zip(boardings, departures)))
    return loads[:-1]


def busiest_crossing(loads):
    """Returns the position of the first crossing that has the highest load."""
    return loads.index(max(loads))
