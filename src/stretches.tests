import ./trips { Count, Reliability }

fn on(count: Count?, reliability: Reliability = :weighted(1)) -> Flow {
  Flow { direction: :on, reading: Reading { count, reliability } }
}

fn off(count: Count?, reliability: Reliability = :weighted(1)) -> Flow {
  Flow { direction: :off, reading: Reading { count, reliability } }
}

test "counts that agree stay as they are" {
  expect settle([on(9), off(4), on(1)], 2, 8) == [2, 11, 7, 8]
}

test "a difference is shared between boardings and departures" {
  expect settle([on(50), off(44)], 0, 0) == [0, 47, 0]
  expect settle([on(44), off(50, :weighted(2))], 0, 0) == [0, 48, 0]
}

test "a count shrinks no further than 0" {
  expect settle([on(1), on(50), off(21)], 0, 0) == [0, 0, 36, 0]
}

test "a count of 0 takes no share, however unreliable its counter is" {
  best = Reliability.weighted(100)
  expect settle([on(50, best), off(0), on(0), off(44, best)], 0, 0) == [0, 47, 47, 47, 0]
  expect settle([on(44, best), off(0), on(0), off(50, best)], 0, 0) == [0, 47, 47, 47, 0]
}

test "counts of 0 share only what the others have no room for" {
  expect settle([on(0), off(4), on(0, :weighted(2))], 0, 9) == [0, 6, 6, 9]
  expect settle([on(0, :exact), off(4), on(0, :exact)], 0, 9) is none
}

test "a negative load is corrected even if the totals agree" {
  expect settle([on(10), off(14), on(9), off(5)], 0, 0) == [0, 12, 0, 7, 0]
}

test "a stretch is split at the most central of its lowest loads" {
  expect lowest_point([0, -1, 0, -1, 0, -1, 0]) == 3
  expect lowest_point([0, -2, 0, -1, 0, -1, 0]) == 1
}

test "a stretch whose counts nearly all shrink to 0 is split near its middle" {
  // The departures fall along the route, or else they all tie.
  fall = each(5, 0)
  var flows = List<Flow>()
  for at in 0..100 {
    flows += [off(1_000 - fall * at), on(if at % 20 == 19 { 1 } else { 0 }, :exact)]
  }

  lowest = lowest_point(spread(flows, 0, 0) else panic("it has a correction"))
  split = nearer_the_middle(flows, 0, 0, lowest) else panic("it has a better split")
  expect lowest < 40 and 66 < split.at < 133
}

test "an exact count is kept, or there's no correction" {
  expect settle([on(50, :exact), off(44)], 0, 0) == [0, 50, 0]
  expect settle([on(50, :exact), off(44, :exact)], 0, 0) is none
  expect settle([on(5, :exact), off(6, :exact), on(1)], 0, 0) is none
}

test "a missing count takes a whole gap that it can close, even if its counter is exact" {
  reliability = each(Reliability.exact, :weighted(100))
  expect settle([on(40), on(none, reliability), off(55)], 0, 0) == [0, 40, 55, 0]
  expect settle([on(40), off(none, reliability), off(25)], 0, 0) == [0, 40, 25, 0]
}

test "a missing count can't go below 0 to close a gap" {
  expect settle([on(50), on(none), off(44)], 0, 0) == [0, 47, 47, 0]
  expect settle([on(50, :exact), on(none), off(44, :exact)], 0, 0) is none
}

test "a gap goes to the missing count that keeps the loads highest" {
  expect spread([on(none), off(1), on(none), off(1)], 0, 0) == [0, 2, 1, 1, 0]
  expect spread([on(1), off(none), on(1), off(none)], 0, 0) == [0, 1, 1, 2, 0]
}
