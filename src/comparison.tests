import ./samples { comparison_of, trip_of }

test "a boat is crowded from the threshold until it's more than full" {
  expect crowding(-4, 100, 1) == :comfortable
  expect crowding(79, 100, 80) == :comfortable and crowding(80, 100, 80) == :crowded
  expect crowding(100, 100, 80) == :crowded and crowding(101, 100, 80) == :over_capacity

  // 80% of 12 is 9.6 people.
  expect crowding(9, 12, 80) == :comfortable and crowding(10, 12, 80) == :crowded
}

test "the two versions can differ in everything" {
  var trip = trip_of([(0, 70), (10, 25), (40, 0)])
  trip.distances[1] = 2.5
  trip.stops[0].head_count = 70
  compared = comparison_of(trip, 80)
  lowest = Version {
    loads: [70, 55],
    busiest: 0,
    passenger_meters: 207_500,
    crowding: :comfortable,
  }

  most = Highest { loads: [70, 55], peak: 70, crowding: :comfortable }
  expect compared.older
    == Version { loads: [70, 85], busiest: 1, passenger_meters: 282_500, crowding: :crowded }
  expect compared.newer == :corrected(Bounds { lowest, highest: most })
  expect corrections.correct(trip).outcome is :corrected(correction) and correction.size == 45
  expect compared.crowding_change() is some(changed) and changed == lowest
  expect comparison_of(trip, 70).crowding_change() is none
}

test "the threshold moves each version's status" {
  // The older version's busiest crossing has 90 of 100, and the newer one's has 60.
  trip = trip_of([(0, 90), (30, 0)])
  (crowded_at, older_status, newer_status) = each(
    (60, Crowding.crowded, Crowding.crowded),
    (61, :crowded, :comfortable),
    (90, :crowded, :comfortable),
    (91, :comfortable, :comfortable),
  )

  compared = comparison_of(trip, crowded_at)
  expect compared.older.crowding == older_status
  expect compared.newer is :corrected(newer) and newer.lowest.crowding == newer_status
}

test "both versions break a tie for the busiest crossing in the same way" {
  compared = comparison_of(trip_of([(0, 5), (0, 4), (3, 3), (9, 0)]), 80)
  expect compared.older.busiest == 1
  expect compared.newer is :corrected(newer) and newer.lowest == compared.older
}

test "the highest loads have their own peak and status" {
  // The lowest loads are 30, 40 and 50, so the busiest crossing isn't the one that may be fullest.
  trip = trip_of([(0, 30), (0, none), (40, none), (50, 0)])
  (crowded_at, status): (Percent, Crowding) = each((90, :crowded), (91, :comfortable))
  expect comparison_of(trip, crowded_at).newer is :corrected(newer)
    and newer.lowest.busiest == 2
    and newer.highest == Highest { loads: [30, 90, 50], peak: 90, crowding: status }
}

test "a contradictory trip has no change of crowding" {
  var trip = trip_of([(0, 200), (5, 0)])
  trip.stops[1].head_count = 3
  compared = comparison_of(trip, 80)
  expect compared.newer == :contradictory(:left_aboard(3)) and compared.crowding_change() is none
}

test "passenger distance is exact, even if it's negative or beyond 64 bits" {
  expect passenger_meters([3, -4], [0.001, 1]) == -3997
  expect passenger_meters([1_000_000_000_000], [40_000]) == i128(40_000_000) * 1_000_000_000_000
}
