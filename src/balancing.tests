import random
import ./samples { stops_of }
import ./trips { Count, Reliability }

fn loads(stops: [Stop]) -> List<Int> { correct(stops).map(call => call.load) }

test "a difference is spread along the route" {
  expect correct(stops_of([(0, 50), (10, 30), (62, 0)])) == [
    Call { off: 0, on: 48, load: 48 },
    Call { off: 12, on: 28, load: 64 },
    Call { off: 64, on: 0, load: 0 },
  ]
}

test "people who board at a pier can't cover for those who leave there" {
  // No crossing's load is negative here, but 14 people leave a boat that arrived with 10.
  expect correct(stops_of([(0, 10), (14, 20), (16, 0)]))[1] == Call { off: 12, on: 18, load: 18 }
}

test "nobody gets off at the first pier, or stays on after the last" {
  expect correct(stops_of([(3, 10), (10, 4)]))
    == [Call { off: 0, on: 10, load: 10 }, Call { off: 10, on: 0, load: 0 }]
}

test "a head count is matched, even if the counters agree with each other" {
  var stops = stops_of([(0, 50), (10, 30), (70, 0)])
  stops[1].head_count = 76
  expect loads(stops) == [52, 76, 0]
}

test "a head count that exact counters rule out is a contradiction" {
  var stops = stops_of([(0, 50), (10, 30), (20, 0), (50, 0)])
  stops[0].head_count = 50
  stops[1].on.reliability = :exact
  stops[2].on.reliability = :exact
  stops[2].head_count = 81
  expect correct(stops) fails :exact_counts(1, 2)

  stops[2].head_count = 80
  expect loads(stops) == [50, 80, 80, 0]
}

test "a head count at the last pier has to be 0" {
  var stops = stops_of([(0, 5), (4, 0)])
  stops[1].head_count = 1
  expect correct(stops) fails :left_aboard(1)

  stops[1].head_count = 0
  expect correct(stops)[1].load == 0
}

type Few = Int where 0 <= it <= 6

data SmallStop {
  off: Few,
  on: Few,
  off_trust: Trust,
  on_trust: Trust,
  head_count: Few?,
  is_counted: Bool,
}

type SmallTrip = List<SmallStop> where it.size <= 6

table Trust | reliability: Reliability {
  poor      | :weighted(1)
  fair      | :weighted(2)
  good      | :weighted(3)
  fine      | :weighted(10)
  best      | :weighted(100)
  exact     | :exact
}

// Returns none if the counter can't be corrected to that number.
fn model_cost(reading: Reading, people: Int) -> Int? {
  match reading.reliability {
    :weighted(weight) => weight * (people - reading.count).pow(2)
    :exact => if people == reading.count { 0 } else { none }
  }
}

// Tries every number of people at one counter. `costs` has the least cost of reaching each load.
fn model_step(costs: [Int?], reading: Reading, sign: Int) -> List<Int?> {
  List.filled_by(costs.size, after => {
    var options = List<Int>()
    for before, so_far in costs {
      people = sign * (after - before)
      if people >= 0 and so_far is some(cost) and model_cost(reading, people) is some(extra) {
        options.push(cost + extra)
      }
    }

    options.min()
  })
}

// Returns the cost of the cheapest correction, or none if there isn't any.
fn model_least_cost(stops: [Stop]) -> Int? {
  most_aboard = stops.sum(stop => stop.on.count + stop.off.count + (stop.head_count else 0))
  var costs = List<Int?>()
  for load in 0..=most_aboard {
    costs.push(if load == 0 { 0 } else { none })
  }

  for stop in stops {
    costs = model_step(model_step(costs, stop.off, -1), stop.on, 1)
    if stop.head_count is some(heads) {
      for load in 0..costs.size {
        if load != heads { costs[load] = none }
      }
    }
  }

  costs[0]
}

fn expect_cheapest(stops: [Stop]) {
  least = model_least_cost(stops) else {
    expect correct(stops) fails :left_aboard(_) | :exact_counts(_, _)
    return
  }

  var cost = 0
  for at, call in correct(stops) {
    cost += model_cost(stops[at].off, call.off) else panic("an exact count was changed")
    cost += model_cost(stops[at].on, call.on) else panic("an exact count was changed")
  }

  expect cost == least
}

test "no other correction is cheaper" (trip: SmallTrip) {
  expect_cheapest(trip.map(stop => Stop {
    pier: "P",
    off: Reading { count: stop.off, reliability: stop.off_trust.reliability },
    on: Reading { count: stop.on, reliability: stop.on_trust.reliability },
    head_count: if stop.is_counted { stop.head_count } else { none },
  }))
}

// With no head counts or exact counters, these are long stretches that often run empty midway.
test "no other correction of a long stretch is cheaper" (seed: u64) {
  var rng = random.new(seed), stops = List<Stop>()
  for _ in 0..8 {
    off = Reading { count: rng.below(7), reliability: :weighted(1 + rng.below(4)) }
    on = Reading { count: rng.below(7), reliability: :weighted(1 + rng.below(4)) }
    stops.push(Stop { pier: "P", off, on })
  }

  expect_cheapest(stops)
}

test "counts of real journeys are left untouched" (journeys: List<(Few, Few, u8)>, counted: Few) {
  var stops = stops_of(List.filled(7, (Count(0), Count(0)))), heads = 0
  for (from, to, people) in journeys {
    if from >= to { continue }
    stops[from].on.count += people
    stops[to].off.count += people
    if from <= counted < to { heads += people }
  }

  stops[counted].head_count = heads
  for at, call in correct(stops) {
    expect call.off == stops[at].off.count and call.on == stops[at].on.count
  }
}
