import ./balancing
import ./samples { comparison_of, trip_of }
import ./trips { Count }

expect kilometers(0) == "0" and kilometers(10_000) == "10" and kilometers(1_234_050) == "1,234.05"
expect kilometers(-500) == "-0.5" and kilometers(-123_456_000) == "-123,456"

test load_range {
  0, 0            => "0"
  0, 1            => "0-1"
  1000, 1_234_567 => "1,000-1,234,567"
  1000, none      => "1,000+"
}

test "a trip is uncertain even if its peak and its status aren't" {
  trip = trip_of([(0, 70), (60, 0), (none, 0), (0, none), (20, 0)])
  expect uncertain_rows([comparison_of(trip, 80)])
    == [["T", "comfortable (70 of 100)", "to", "comfortable (70 of 100)"]]
}

test "a name can't add lines or colors to the report" {
  var trip = trip_of(each([(0, 90), (10, 0)], [(0, none), (none, 0)]))
  plain = write([comparison_of(trip, 80)], 80)
  trip.name = "a\n\u{1b}[31m"
  trip.stops[0].pier = "b\n\u{1b}[31m"
  text = write([comparison_of(trip, 80)], 80)
  expect text.lines().size == plain.lines().size and not text.contains("\u{1b}")
}

test "a head count of 0 is shown, and a missing one is blank" {
  var trip = trip_of([(0, 4), (4, 3), (3, 0)])
  trip.stops[0].head_count = 0
  expect crossings_table(comparison_of(trip, 80)).lines() == [
    "  Crossing  km  Old load  New load  Change  Head count",
    "  P0 - P1    1         4         0      -4           0",
    "  P1 - P2    1         3         3       0",
  ]
}

test "large numbers have commas" {
  var trip = trip_of([(0, 2000), (2000, 0)])
  trip.capacity = 3000
  trip.stops[0].head_count = 4000
  expect trip_section(comparison_of(trip, 80)).lines() == [
    "Trip T, capacity 3,000",
    "  Crossing  km  Old load  New load  Change  Head count",
    "  P0 - P1    1     2,000     4,000  +2,000       4,000",
    "  Old:  busiest P0 - P1 with 2,000, comfortable, 2,000 passenger-km",
    "  New:  busiest P0 - P1 with 4,000, over capacity, 4,000 passenger-km",
  ]
}

// The sample boat holds 100, so a load is also a percentage.
fn model_status(loads: [Int]) -> Int {
  Int(loads.any(load => load >= 80)) + Int(loads.any(load => load > 100))
}

type Busy = Count where it <= 130

test "just the trips whose crowding changes are listed" (drawn: List<(Busy, Busy, Busy, Busy)>) {
  var comparisons = List<Comparison>(), expected = List<Text>()
  for at, (first_on, off, on, last_off) in drawn {
    var trip = trip_of([(0, first_on), (off, on), (last_off, 0)])
    trip.name = "T{at}"
    newer_loads = balancing.correct(trip.stops).map(call => call.load)
    if model_status([first_on, first_on - off + on]) != model_status(newer_loads) {
      expected.push(trip.name)
    }

    comparisons.push(comparison_of(trip, 80))
  }

  lines = write(comparisons, 80).lines().filter(line => line.contains("->"))
  expect lines.map(line => "{line.trim().cut(' ').0}") == expected
}
