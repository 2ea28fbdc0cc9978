fn roomy(weights: [Weight]) -> List<Taker> {
  weights.map(weight => Taker { weight, room: 1_000_000_000 })
}

test "a counter that's twice as reliable takes half as much" {
  expect share_out(30, roomy([1, 2])) == [20, 10]
  expect share_out(111_000_000, roomy([1, 10, 100])) == [100_000_000, 10_000_000, 1_000_000]
}

test "a tie goes to the later counter" { expect share_out(5, roomy([3, 3, 3])) == [1, 2, 2] }

test "what one counter has no room for goes to the others" {
  takers = [Taker { weight: 1, room: 2 }, Taker { weight: 100, room: 9 }]
  expect share_out(11, takers) == [2, 9]
  expect share_out(12, takers) is none
}

test "no counters can take nobody" { expect share_out(0, []) == [] and share_out(1, []) is none }

test "it's the same as giving out one person at a time" (people: u8, drawn: List<(Weight, u8)>) {
  takers = drawn.map(((weight, room)) => Taker { weight, room })
  var expected = List.filled(takers.size, 0)
  for _ in 0..people {
    var cheapest: (Int, Int)? = none
    for at, taker in takers {
      if expected[at] == taker.room { continue }
      extra_cost = taker.weight * ((expected[at] + 1).pow(2) - expected[at].pow(2))
      if cheapest is some((_, lowest)) and lowest < extra_cost { continue }
      cheapest = (at, extra_cost)
    }

    (chosen, _) = cheapest else {
      expect share_out(people, takers) is none
      return
    }

    expected[chosen] += 1
  }

  expect share_out(people, takers) == expected
}
