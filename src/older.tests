// These tests call the real Python code, unless they set its answer.
import ./samples { trip_of }
import ./trips { Count }

test "the difference goes to the last pier, so the loads are as they were counted" {
  expect correct(trip_of([(0, 50), (10, 30), (55, 0)])) == Answer { loads: [50, 70], busiest: 1 }
}

test "a missing count is given as 0" {
  expect correct(trip_of([(none, 20), (5, none), (none, 10), (40, none)])).loads == [20, 15, 25]
}

test "a negative load is left midway" {
  expect correct(trip_of([(0, 10), (14, 0), (0, 9), (9, 0)])).loads == [10, -4, 5]
}

test "of two equal crossings, the first is the busiest" {
  expect correct(trip_of([(0, 5), (0, 4), (3, 3), (9, 0)])).busiest == 1
}

test "each load is the running total of the counts" (middle: List<(Count?, Count?)>, first: Count) {
  counts: List<(Count?, Count?)> = [(0, first)] + middle + [(0, 0)]
  answer = correct(trip_of(counts))
  for at, load in answer.loads {
    expect load == counts[..at + 1].sum(((off, on)) => (on else 0) - (off else 0))
    expect load <= answer.loads[answer.busiest]
  }
}

test "a Python exception is a failure that can be caught" {
  expect LastPier.correct([], []) fails glue.LibraryError { .. }
}

test "an answer for the wrong number of crossings is refused" {
  LastPier.correct.answer_next(Answer { loads: [1, 2], busiest: 0 })
  expect correct(trip_of([(0, 1), (1, 0)])) fails Failure { .. }
}
