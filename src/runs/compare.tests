// The report that `compare` prints.
import server/scenarios { CommandResult, run_command }
import /src/older
import ./helpers { equal_counters, mixed_counters, run_on, run_on_example, uneven, with_rows }

const example_report: [u8] = embed "../../example/comparison.txt"

test "compare prints the example's report" with scenarios {
  stderr = "ferry: trip 0715 needed a large correction: 40 in all, with a capacity of 120\n"
  expect run_on_example("compare")
    == CommandResult { exit_code: 1, stdout: example_report.utf8_lossy(), stderr }
}

test "--crowded-at moves the threshold" with scenarios {
  // The busiest crossing has 70 of 80 in the older version, and 60 in the newer.
  with_rows(uneven, mixed_counters, () => {
    usual = run_command("compare counts counters")
    expect usual.exit_code == 0
    expect usual.stdout.contains("80%): 1\n  t  crowded (70 of 80)  ->  comfortable (60 of 80)\n")
    expect run_command("compare counts counters --crowded-at 75").stdout.contains("75%): 0\n")
    expect run_command("compare counts counters --crowded-at 88").stdout.contains("88%): 0\n")
  })
}

test "a file with no trips has an empty summary" with scenarios {
  outcome = run_on("compare", "", mixed_counters)
  expect outcome.exit_code == 0 and outcome.stdout.starts_with("Totals for 0 balanced trips\n")
}

test "compare shows each uncertain load as a range, and lists its trip" with scenarios {
  rows = """
    0800,100,Town,0,40,,2
    0800,100,Quay,10,,,3.5
    0800,100,Isle,85,0,,
    0900,100,Town,0,30,,2
    0900,100,Quay,0,,,3.5
    0900,100,Holm,40,,,1
    0900,100,Isle,50,0,,
    1000,100,Town,0,20,,2
    1000,100,Quay,5,,,3.5
    1000,100,Holm,,10,,1
    1000,100,Isle,40,0,,
    """

  stdout = """
    Trip 0800, capacity 100
      Crossing      km  Old load  New load  Change  Head count
      Town - Quay    2        40        40       0
      Quay - Isle  3.5        30        85     +55
      Old:  busiest Town - Quay with 40, comfortable, 185 passenger-km
      New:  busiest Quay - Isle with 85, crowded, 377.5 passenger-km

    Trip 0900, capacity 100
      Crossing      km  Old load  New load  Change  Head count
      Town - Quay    2        30        30       0
      Quay - Holm  3.5        30     40-90     +10
      Holm - Isle    1       -10        50     +60
      Old:  busiest Town - Quay with 30, comfortable, 155 passenger-km
      New:  busiest Holm - Isle with 50, comfortable, 250 passenger-km

    Trip 1000, capacity 100
      Crossing      km  Old load  New load  Change  Head count
      Town - Quay    2        20        20       0
      Quay - Holm  3.5        15       30+     +15
      Holm - Isle    1        25        40     +15
      Old:  busiest Holm - Isle with 25, comfortable, 117.5 passenger-km
      New:  busiest Holm - Isle with 40, comfortable, 185 passenger-km

    Totals for 3 balanced trips
      Old passenger-km                    457.5
      New passenger-km                    812.5
      Trips whose busiest crossing moves      2
      Trips with a negative old load          1

    Trips whose crowding status changes (crowded from 80%): 1
      0800  comfortable (40 of 100)  ->  crowded (85 of 100)

    Trips with uncertain loads: 2
      0900  comfortable (50 of 100)  to  crowded (90 of 100)
      1000  comfortable (40 of 100)  to  over capacity (unlimited)

    Contradictory trips: 0

    """

  expect run_on("compare", rows, equal_counters) == CommandResult { stdout }
}

test "a range has commas, and the status can change with the lowest loads" with scenarios {
  rows = """
    0800,2000,Town,0,1500,,2
    0800,2000,Quay,,200,,3.5
    0800,2000,Isle,,0,,
    0830,100,Town,0,40,,2
    0830,100,Quay,10,5,,3.5
    0830,100,Isle,35,0,,
    """

  stdout = """
    Trip 0800, capacity 2,000
      Crossing      km  Old load   New load  Change  Head count
      Town - Quay    2     1,500      1,500       0
      Quay - Isle  3.5     1,700  200-1,700  -1,500
      Old:  busiest Quay - Isle with 1,700, crowded, 8,950 passenger-km
      New:  busiest Town - Quay with 1,500, comfortable, 3,700 passenger-km

    Trip 0830, capacity 100
      Crossing      km  Old load  New load  Change  Head count
      Town - Quay    2        40        40       0
      Quay - Isle  3.5        35        35       0
      Old:  busiest Town - Quay with 40, comfortable, 202.5 passenger-km
      New:  busiest Town - Quay with 40, comfortable, 202.5 passenger-km

    Totals for 2 balanced trips
      Old passenger-km                    9,152.5
      New passenger-km                    3,902.5
      Trips whose busiest crossing moves        1
      Trips with a negative old load            0

    Trips whose crowding status changes (crowded from 80%): 1
      0800  crowded (1,700 of 2,000)  ->  comfortable (1,500 of 2,000)

    Trips with uncertain loads: 1
      0800  comfortable (1,500 of 2,000)  to  crowded (1,700 of 2,000)

    Contradictory trips: 0

    """

  expect run_on("compare", rows, equal_counters) == CommandResult { stdout }
}

test "compare's new version leaves zeros alone" with scenarios {
  rows = """
    0700,100,Town,0,84,,2
    0700,100,Quay,0,0,,3.5
    0700,100,Isle,72,0,,
    0730,100,Town,0,74,,2
    0730,100,Quay,0,0,,3.5
    0730,100,Isle,86,0,,
    """

  stdout = """
    Trip 0700, capacity 100
      Crossing      km  Old load  New load  Change  Head count
      Town - Quay    2        84        78      -6
      Quay - Isle  3.5        84        78      -6
      Old:  busiest Town - Quay with 84, crowded, 462 passenger-km
      New:  busiest Town - Quay with 78, comfortable, 429 passenger-km

    Trip 0730, capacity 100
      Crossing      km  Old load  New load  Change  Head count
      Town - Quay    2        74        80      +6
      Quay - Isle  3.5        74        80      +6
      Old:  busiest Town - Quay with 74, comfortable, 407 passenger-km
      New:  busiest Town - Quay with 80, crowded, 440 passenger-km

    Totals for 2 balanced trips
      Old passenger-km                    869
      New passenger-km                    869
      Trips whose busiest crossing moves    0
      Trips with a negative old load        0

    Trips whose crowding status changes (crowded from 80%): 2
      0700  crowded (84 of 100)      ->  comfortable (78 of 100)
      0730  comfortable (74 of 100)  ->  crowded (80 of 100)

    Trips with uncertain loads: 0

    Contradictory trips: 0

    """

  expect run_on("compare", rows, equal_counters) == CommandResult { stdout }
}

test "the older correction is asked once for each trip" with scenarios {
  expect run_on("compare", "{uneven}\nleft,9,A,0,5,,1\nleft,9,B,3,0,2,", mixed_counters).exit_code
    == 1

  expect older.LastPier.correct.calls.map(call => call.args.boardings) == [[50, 30, 0], [5, 0]]
}

test "the lowest load that Python could give is reported, with its change" with scenarios {
  older.LastPier.correct.answer_next(older.Answer { loads: [Int.min_value(), 0], busiest: 1 })
  expect run_on("compare", uneven, mixed_counters).stdout
    .contains("-9,223,372,036,854,775,808        48  +9,223,372,036,854,775,856\n")
}

test "any loads that Python gives are reported exactly" (first: Int, second: Int) with scenarios {
  older.LastPier.correct.answer_next(older.Answer { loads: [first, second], busiest: 0 })
  with_rows(uneven, mixed_counters, () => {
    outcome = run_command("compare counts counters")
    expect outcome.exit_code == 0
    for at, (older_load, newer_load) in [(first, 48), (second, 60)] {
      cells = outcome.stdout.lines()[2 + at].words().map(word => word.replace(",", ""))
      expect cells.last_items(3).map(cell => i128.parse(cell))
        == [i128(older_load), i128(newer_load), i128(newer_load) - older_load]
    }
  })
}

test "a status can change either way, at the threshold or at the capacity" with scenarios {
  rows = """
    0700,100,Town,0,92,,1.25
    0700,100,Isle,86,0,,
    0800,100,Town,0,102,,1.25
    0800,100,Isle,98,0,,
    0900,100,Town,0,88,,1.25
    0900,100,Isle,92,0,,
    """

  stdout = """
    Trip 0700, capacity 100
      Crossing       km  Old load  New load  Change  Head count
      Town - Isle  1.25        92        89      -3
      Old:  busiest Town - Isle with 92, crowded, 115 passenger-km
      New:  busiest Town - Isle with 89, comfortable, 111.25 passenger-km

    Trip 0800, capacity 100
      Crossing       km  Old load  New load  Change  Head count
      Town - Isle  1.25       102       100      -2
      Old:  busiest Town - Isle with 102, over capacity, 127.5 passenger-km
      New:  busiest Town - Isle with 100, crowded, 125 passenger-km

    Trip 0900, capacity 100
      Crossing       km  Old load  New load  Change  Head count
      Town - Isle  1.25        88        90      +2
      Old:  busiest Town - Isle with 88, comfortable, 110 passenger-km
      New:  busiest Town - Isle with 90, crowded, 112.5 passenger-km

    Totals for 3 balanced trips
      Old passenger-km                     352.5
      New passenger-km                    348.75
      Trips whose busiest crossing moves       0
      Trips with a negative old load           0

    Trips whose crowding status changes (crowded from 90%): 3
      0700  crowded (92 of 100)         ->  comfortable (89 of 100)
      0800  over capacity (102 of 100)  ->  crowded (100 of 100)
      0900  comfortable (88 of 100)     ->  crowded (90 of 100)

    Trips with uncertain loads: 0

    Contradictory trips: 0

    """

  expect run_on("compare --crowded-at 90", rows, equal_counters) == CommandResult { stdout }
}
