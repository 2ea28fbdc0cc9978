import ./samples { comparison_of, trip_of }
import ./trips { Trip }

fn totals_of(counted: [Trip]) -> Totals { totals(counted.map(trip => comparison_of(trip, 80))) }

test "the busiest crossing can move either way" {
  // The older loads are 10 and 12, and the newer ones are 6 and 4.
  earlier = trip_of([(0, 10), (0, 2), (0, 0)])

  // The older loads are 10 and 9, and the newer ones are 13 and 18.
  later = trip_of([(0, 10), (5, 4), (21, 0)])
  stays = trip_of([(0, 10), (5, 0), (4, 0)])
  expect totals_of([earlier]).busiest_moves == 1 and totals_of([later]).busiest_moves == 1
  expect totals_of([earlier, stays, later]).busiest_moves == 2
}

test "an empty boat isn't a negative load, and a trip with two is counted once" {
  expect totals_of([trip_of([(0, 5), (5, 0), (0, 0)])]).negative_older_load == 0
  expect totals_of([trip_of([(0, 5), (6, 0), (0, 0), (0, 0)])]).negative_older_load == 1
}

test "a contradictory trip is in no total" {
  var trip = trip_of([(0, 5), (9, 0), (0, 0)])
  trip.stops[2].head_count = 1
  expect totals_of([trip, trip_of([(0, 6), (2, 0)])])
    == Totals { balanced: 1, older_meters: 6000, newer_meters: 4000 }
}
