import ./samples { trip_of }

test "a contradiction names the known loads on each side of its stops" {
  var trip = trip_of([(0, 5), (0, 0), (0, 0), (0, 0), (5, 0)])
  trip.stops[1].head_count = 0
  trip.stops[3].head_count = 7
  (first, last, ends): (Size, Size, Str) = each(
    (0, 1, "an empty boat at P0 to the head count of 0 at P1"),
    (2, 3, "the head count of 0 at P1 to the head count of 7 at P3"),
    (4, 4, "the head count of 7 at P3 to an empty boat at P4"),
  )

  expect explain(:exact_counts(first, last), trip) == "the exact counts can't lead from {ends}"
}
