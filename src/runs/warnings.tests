// The warnings of large corrections and of contradictory trips.
import server/scenarios { CommandResult }
import /src/samples { corrected_header }
import ./helpers { equal_counters, mixed_counters, run_on }

test "a full boat isn't emptied without a warning" with scenarios {
  rows = """
    0700,100,Town,0,140,,2
    0700,100,Isle,0,0,,
    0800,100,Town,0,120,12,2
    0800,100,Isle,120,0,,
    """

  stdout = """
    Trip 0700, capacity 100
      Crossing     km  Old load  New load  Change  Head count
      Town - Isle   2       140         0    -140
      Old:  busiest Town - Isle with 140, over capacity, 280 passenger-km
      New:  busiest Town - Isle with 0, comfortable, 0 passenger-km

    Trip 0800, capacity 100
      Crossing     km  Old load  New load  Change  Head count
      Town - Isle   2       120        12    -108          12
      Old:  busiest Town - Isle with 120, over capacity, 240 passenger-km
      New:  busiest Town - Isle with 12, comfortable, 24 passenger-km

    Totals for 2 balanced trips
      Old passenger-km                    520
      New passenger-km                     24
      Trips whose busiest crossing moves    0
      Trips with a negative old load        0

    Trips whose crowding status changes (crowded from 80%): 2
      0700  over capacity (140 of 100)  ->  comfortable (0 of 100)
      0800  over capacity (120 of 100)  ->  comfortable (12 of 100)

    Trips with uncertain loads: 0

    Contradictory trips: 0

    """

  stderr = """
    ferry: trip 0700 needed a large correction: 140 in all, with a capacity of 100
    ferry: trip 0800 needed a large correction: 216 in all, with a capacity of 100

    """

  expect run_on("compare", rows, equal_counters) == CommandResult { stdout, stderr }
}

test "a quarter of the capacity isn't large, and a filled blank adds nothing" with scenarios {
  rows = """
    0700,100,Town,0,65,,2
    0700,100,Isle,40,0,,
    0800,100,Town,0,66,,2
    0800,100,Isle,40,0,,
    0900,100,Town,0,90,,2
    0900,100,Isle,,0,,
    """

  stdout = """
    {corrected_header}
    0700,100,Town,0,53,,2,53,0,-12,53
    0700,100,Isle,53,0,,,0,13,0,0
    0800,100,Town,0,53,,2,53,0,-13,53
    0800,100,Isle,53,0,,,0,13,0,0
    0900,100,Town,0,90,,2,90,0,0,90
    0900,100,Isle,90,0,,,0,,0,0

    """

  stderr = "ferry: trip 0800 needed a large correction: 26 in all, with a capacity of 100\n"
  expect run_on("correct", rows, equal_counters) == CommandResult { stdout, stderr }
}

test "the warning escapes the trip's name, and its numbers have no commas" with scenarios {
  name = "\"a\r\u{1b}[31m\""
  rows = "{name},2000,Town,0,1400,,2\n{name},2000,Isle,0,0,,"
  expect run_on(each("correct", "compare"), rows, equal_counters).stderr
    == "ferry: trip a\\x0d\\x1b[31m needed a large correction: 1400 in all, with a capacity of 2000\n"
}

test "contradictory trips are explained and left out, and the rest are corrected" with scenarios {
  rows = """
    gate,9,Gate,0,5,6,1
    gate,9,A,5,0,,
    fine,9,A,0,5,,1
    fine,9,B,5,0,,
    left,9,A,0,5,,1
    left,9,B,3,0,2,
    short,9,A,0,5,4,1
    short,9,Gate,5,0,,
    """

  stdout = "{corrected_header}\nfine,9,A,0,5,,1,5,0,0,5\nfine,9,B,5,0,,,0,0,0,0\n"
  stderr = """
    ferry: trip gate is contradictory: the exact counts can't lead from an empty boat at Gate to the head count of 6 at Gate
    ferry: trip left is contradictory: a head count leaves 2 aboard after the last pier
    ferry: trip short is contradictory: the exact counts can't lead from the head count of 4 at A to an empty boat at Gate

    """

  expect run_on("correct", rows, mixed_counters) == CommandResult { exit_code: 1, stdout, stderr }
}

test "a name can't add lines or colors to a warning" with scenarios {
  name = "\"a\r\u{1b}[31m\""
  stderr = "ferry: trip a\\x0d\\x1b[31m is contradictory: a head count leaves 1 aboard after the last pier\n"
  expect run_on("correct", "{name},9,A,0,5,,1\n{name},9,B,4,0,1,", mixed_counters).stderr == stderr
}

test "compare warns of a large correction, but only reports contradictions" with scenarios {
  rows = """
    0700,100,Town,0,40,,2
    0700,100,Isle,37,0,3,
    0800,100,Town,0,50,,2
    0800,100,Isle,10,0,,
    0900,100,Town,0,30,30,2
    0900,100,Quay,5,10,36,3.5
    0900,100,Isle,36,0,,
    """

  stdout = """
    Trip 0700, capacity 100
      Crossing     km  Old load  New load  Change  Head count
      Town - Isle   2        40         ?       ?
      Old:  busiest Town - Isle with 40, comfortable, 80 passenger-km
      New:  contradictory, as a head count leaves 3 aboard after the last pier

    Trip 0800, capacity 100
      Crossing     km  Old load  New load  Change  Head count
      Town - Isle   2        50        50       0
      Old:  busiest Town - Isle with 50, comfortable, 100 passenger-km
      New:  busiest Town - Isle with 50, comfortable, 100 passenger-km

    Trip 0900, capacity 100
      Crossing      km  Old load  New load  Change  Head count
      Town - Quay    2        30         ?       ?          30
      Quay - Isle  3.5        35         ?       ?          36
      Old:  busiest Quay - Isle with 35, comfortable, 182.5 passenger-km
      New:  contradictory, as the exact counts can't lead from the head count of 30 at Town to the head count of 36 at Quay

    Totals for 1 balanced trip
      Old passenger-km                    100
      New passenger-km                    100
      Trips whose busiest crossing moves    0
      Trips with a negative old load        0

    Trips whose crowding status changes (crowded from 80%): 0

    Trips with uncertain loads: 0

    Contradictory trips: 2
      0700  a head count leaves 3 aboard after the last pier
      0900  the exact counts can't lead from the head count of 30 at Town to the head count of 36 at Quay

    """

  stderr = "ferry: trip 0800 needed a large correction: 40 in all, with a capacity of 100\n"
  piers = "Town,1,exact\nQuay,exact,exact\nIsle,1,1\n"
  expect run_on("compare", rows, piers) == CommandResult { exit_code: 1, stdout, stderr }
}

test "correct's two kinds of warning are mixed, in the trips' order" with scenarios {
  rows = """
    0700,100,Town,0,50,,2
    0700,100,Isle,10,0,,
    0800,100,Town,0,30,,2
    0800,100,Quay,28,0,,
    0900,100,Town,0,10,,2
    0900,100,Isle,40,0,,
    """

  stdout = """
    {corrected_header}
    0700,100,Town,0,50,,2,50,0,0,50
    0700,100,Isle,50,0,,,0,40,0,0
    0900,100,Town,0,10,,2,10,0,0,10
    0900,100,Isle,10,0,,,0,-30,0,0

    """

  stderr = """
    ferry: trip 0700 needed a large correction: 40 in all, with a capacity of 100
    ferry: trip 0800 is contradictory: the exact counts can't lead from an empty boat at Town to an empty boat at Quay
    ferry: trip 0900 needed a large correction: 30 in all, with a capacity of 100

    """

  piers = "Town,1,exact\nQuay,exact,exact\nIsle,1,1\n"
  expect run_on("correct", rows, piers) == CommandResult { exit_code: 1, stdout, stderr }
}
