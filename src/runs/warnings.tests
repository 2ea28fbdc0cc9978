// Whole runs of the program on trips that need a large correction.
import server/scenarios { CommandResult }
import /src/samples { corrected_header }
import ./helpers { equal_counters, run_on }

test "a full boat isn't emptied without a warning" with scenarios {
  rows = """
    0700,100,Town,0,140,,2
    0700,100,Isle,0,0,,
    0800,100,Town,0,120,12,2
    0800,100,Isle,120,0,,
    """

  stdout = """
    Trip 0700, capacity 100
      Crossing     km  Old load  New load  Change  Head count
      Town - Isle   2       140         0    -140
      Old:  busiest Town - Isle with 140, over capacity, 280 passenger-km
      New:  busiest Town - Isle with 0, comfortable, 0 passenger-km

    Trip 0800, capacity 100
      Crossing     km  Old load  New load  Change  Head count
      Town - Isle   2       120        12    -108          12
      Old:  busiest Town - Isle with 120, over capacity, 240 passenger-km
      New:  busiest Town - Isle with 12, comfortable, 24 passenger-km

    Totals for 2 balanced trips
      Old passenger-km                    520
      New passenger-km                     24
      Trips whose busiest crossing moves    0
      Trips with a negative old load        0

    Trips whose crowding status changes (crowded from 80%): 2
      0700  over capacity (140 of 100)  ->  comfortable (0 of 100)
      0800  over capacity (120 of 100)  ->  comfortable (12 of 100)

    Trips with uncertain loads: 0

    Contradictory trips: 0

    """

  stderr = """
    ferry: trip 0700 needed a large correction: 140 in all, with a capacity of 100
    ferry: trip 0800 needed a large correction: 216 in all, with a capacity of 100

    """

  expect run_on("compare", rows, equal_counters) == CommandResult { stdout, stderr }
}

test "a quarter of the capacity isn't large, and a filled blank adds nothing" with scenarios {
  rows = """
    0700,100,Town,0,65,,2
    0700,100,Isle,40,0,,
    0800,100,Town,0,66,,2
    0800,100,Isle,40,0,,
    0900,100,Town,0,90,,2
    0900,100,Isle,,0,,
    """

  stdout = """
    {corrected_header}
    0700,100,Town,0,53,,2,53,0,-12,53
    0700,100,Isle,53,0,,,0,13,0,0
    0800,100,Town,0,53,,2,53,0,-13,53
    0800,100,Isle,53,0,,,0,13,0,0
    0900,100,Town,0,90,,2,90,0,0,90
    0900,100,Isle,90,0,,,0,,0,0

    """

  stderr = "ferry: trip 0800 needed a large correction: 26 in all, with a capacity of 100\n"
  expect run_on("correct", rows, equal_counters) == CommandResult { stdout, stderr }
}

test "the warning escapes the trip's name, and its numbers have no commas" with scenarios {
  name = "\"a\r\u{1b}[31m\""
  rows = "{name},2000,Town,0,1400,,2\n{name},2000,Isle,0,0,,"
  expect run_on(each("correct", "compare"), rows, equal_counters).stderr
    == "ferry: trip a\\x0d\\x1b[31m needed a large correction: 1400 in all, with a capacity of 2000\n"
}
