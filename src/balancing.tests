import random
import ./model
import ./samples { stops_of }
import ./trips { Count, Reliability }

fn loads(stops: [Stop]) -> List<Int> { correct(stops).map(call => call.load) }

test "a difference is spread along the route" {
  expect correct(stops_of([(0, 50), (10, 30), (62, 0)])) == [
    Call { off: 0, on: 48, load: 48 },
    Call { off: 12, on: 28, load: 64 },
    Call { off: 64, on: 0, load: 0 },
  ]
}

test "people who board at a pier can't cover for those who leave there" {
  // No crossing's load is negative here, but 14 people leave a boat that arrived with 10.
  expect correct(stops_of([(0, 10), (14, 20), (16, 0)]))[1] == Call { off: 12, on: 18, load: 18 }
}

test "nobody gets off at the first pier, or stays on after the last" {
  expect correct(stops_of([(3, 10), (10, 4)]))
    == [Call { off: 0, on: 10, load: 10 }, Call { off: 10, on: 0, load: 0 }]
}

test "a tie goes to the later counter, on both sides of an empty boat" {
  // One too many gets off at the second stop, and then one too many gets on.
  expect correct(stops_of([(0, 10), (11, 6), (5, 0)])) == [
    Call { off: 0, on: 10, load: 10 },
    Call { off: 10, on: 6, load: 6 },
    Call { off: 6, on: 0, load: 0 },
  ]
}

test "a head count is matched, even if the counters agree with each other" {
  var stops = stops_of([(0, 50), (10, 30), (70, 0)])
  stops[1].head_count = 76
  expect loads(stops) == [52, 76, 0]
}

test "a head count that exact counters rule out is a contradiction" {
  var stops = stops_of([(0, 50), (10, 30), (20, 0), (50, 0)])
  stops[0].head_count = 50
  stops[1].on.reliability = :exact
  stops[2].on.reliability = :exact
  stops[2].head_count = 81
  expect correct(stops) fails :exact_counts(1, 2)

  stops[2].head_count = 80
  expect loads(stops) == [50, 80, 80, 0]
}

test "a head count raises a 0 if nothing else can meet it, and other zeros are left alone" {
  var stops = stops_of([(0, 0), (0, 0), (0, 30), (36, 0)])
  stops[0].head_count = 12
  expect loads(stops) == [12, 12, 39, 0]
}

test "an exact count raises a 0 no further than it must, and others nearby are left alone" {
  var stops = stops_of([(0, 0), (5, 300), (0, 0), (270, 0)])
  stops[1].off.reliability = :exact
  expect loads(stops) == [5, 285, 285, 0]
}

test "zeros that have to be raised share by cost, and a tie goes to the later one" {
  var stops = stops_of([(0, 7), (0, 0), (0, 0)])
  stops[0].on.reliability = :exact
  expect loads(stops) == [7, 4, 0]

  stops[2].off.reliability = :weighted(6)
  expect loads(stops) == [7, 1, 0]
}

test "a head count at the last pier has to be 0" {
  var stops = stops_of([(0, 5), (4, 0)])
  stops[1].head_count = 1
  expect correct(stops) fails :left_aboard(1)

  stops[1].head_count = 0
  expect correct(stops)[1].load == 0
}

test "of several contradictions, the first is reported" {
  var stops = stops_of([(0, 5), (0, 5), (0, 5), (15, 0)])
  for edit stop in stops {
    stop.on.reliability = :exact
    stop.head_count = 100
  }

  stops[1].head_count = 200
  expect correct(stops) fails :exact_counts(0, 0)

  stops[0].head_count = 5
  expect correct(stops) fails :exact_counts(1, 1)

  stops[1].head_count = none
  expect correct(stops) fails :exact_counts(1, 2)

  stops[2].head_count = 15
  expect correct(stops) fails :left_aboard(100)
}

test "the counts that were given are corrected if no filling can balance them" {
  // More boardings at the second stop would only add to the 10 people who never got off.
  expect loads(stops_of([(0, 40), (10, none), (20, 0)])) == [37, 24, 0]

  // They come too late for the 14 who leave a boat that arrived with 10.
  expect loads(stops_of([(0, 10), (14, none), (20, 0)])) == [12, 20, 0]
}

test "missing counts are filled to give the lowest loads" {
  expect loads(stops_of([(0, 30), (0, none), (40, none), (50, 0)])) == [30, 40, 50, 0]
  expect loads(stops_of([(0, 60), (none, 25), (15, 0), (none, 0)])) == [60, 25, 10, 0]
}

test "where a pier lacks both counts, at least one is filled with 0" {
  (last_off, off, on): (Count, Int, Int) = each((25, 15, 0), (40, 0, 0), (55, 0, 15))
  expect correct(stops_of([(0, 40), (none, none), (last_off, 0)]))[1]
    == Call { off, on, load: last_off }
}

test "a trip with no counts at all is empty, except where heads were counted" {
  var stops = stops_of([(none, none), (none, none), (none, none), (none, none)])
  stops[1].head_count = 7
  expect loads(stops) == [0, 7, 0, 0]
}

fn highest(stops: [Stop]) -> List<Int?> { highest_loads(stops, correct(stops)) }

test "a load is unlimited between missing boardings and later missing departures" {
  expect highest(stops_of([(0, 20), (5, none), (none, 10), (40, 0)])) == [20, none, 40, 0]

  // The other way around, the counts on each side limit it.
  expect highest(stops_of([(0, 20), (none, 5), (10, none), (40, 0)])) == [20, 25, 40, 0]
}

test "a head count settles the loads that the counts join it to" {
  var stops = stops_of([(0, none), (2, 3), (none, 1), (4, 0)])
  expect loads(stops) == [2, 3, 4, 0] and highest(stops) == [none, none, 4, 0]

  stops[1].head_count = 9
  expect loads(stops) == [8, 9, 4, 0] and highest(stops) == [8, 9, 4, 0]
}

type Few = Int where 0 <= it <= 6

data SmallStop {
  off: Few,
  on: Few,
  off_trust: Trust,
  on_trust: Trust,
  head_count: Few?,
  is_counted: Bool,
}

type SmallTrip = List<SmallStop> where it.size <= 6

table Trust | reliability: Reliability {
  poor      | :weighted(1)
  fair      | :weighted(2)
  good      | :weighted(3)
  fine      | :weighted(10)
  best      | :weighted(100)
  exact     | :exact
}

// This compares every count, so it checks who takes a tie as well as the cost, and every
// highest load.
fn expect_best(stops: [Stop]) {
  if model.correction(stops) is some(calls) {
    expect correct(stops) == calls
    expect highest_loads(stops, calls) == model.highest_loads(stops)
  } else {
    expect correct(stops) fails :left_aboard(_) | :exact_counts(_, _)
  }
}

fn small_stops(trip: SmallTrip) -> List<Stop> {
  trip.map(stop => Stop {
    pier: "P",
    off: Reading { count: stop.off, reliability: stop.off_trust.reliability },
    on: Reading { count: stop.on, reliability: stop.on_trust.reliability },
    head_count: if stop.is_counted { stop.head_count } else { none },
  })
}

test "no other correction is better" (trip: SmallTrip) { expect_best(small_stops(trip)) }

// With no head counts or exact counters, these are long stretches that often run empty midway.
test "no other correction of a long stretch is better" (seed: u64) {
  var rng = random.new(seed), stops = List<Stop>()
  for _ in 0..8 {
    off = Reading { count: rng.below(7), reliability: :weighted(1 + rng.below(4)) }
    on = Reading { count: rng.below(7), reliability: :weighted(1 + rng.below(4)) }
    stops.push(Stop { pier: "P", off, on })
  }

  expect_best(stops)

  // A few blanks leave parts that still need correcting, and ties among their counters.
  for _ in 0..3 {
    edit stop = stops[rng.below(stops.size)]
    if rng.below(2) == 0 { stop.off.count = none } else { stop.on.count = none }
    expect_best(stops)
  }
}

// A few boardings can't cover the departures, so these are the stretches that are split by closing
// only part of their gap. Backward, it's the boardings that can't be covered.
test "no other correction of a one-sided trip is better" (seed: u64) {
  var rng = random.new(seed), stops = List<Stop>()
  fall = rng.below(2)
  for at in 0..12 {
    off = Reading { count: 1 + fall * (11 - at) / 3 + rng.below(2), reliability: :weighted(1) }
    on = Reading { count: rng.below(4) / 3, reliability: Trust.all[rng.below(6)].reliability }
    stops.push(Stop { pier: "P", off, on })
  }

  stops[11].on.count = 0
  if rng.below(2) == 0 { stops[rng.below(11)].head_count = rng.below(3) }
  expect_best(stops)
  expect_best(stops.reversed()
    .map(stop => Stop { ..stop, off: stop.on, on: stop.off, head_count: none }))
}

test "any counts may be missing" (trip: SmallTrip, seed: u64) {
  var rng = random.new(seed), stops = small_stops(trip)
  for edit stop in stops {
    if rng.below(4) == 0 { stop.off.count = none }
    if rng.below(4) == 0 { stop.on.count = none }
  }

  expect_best(stops)
}

// Equally reliable counters tie most often. This tries every such trip of three stops, with counts
// that are 0, 1, 2 or missing.
test "a tie goes to the later counter, in every small trip" {
  choices: List<Count?> = [0, 1, 2, none]
  for number in 0..4.pow(6) {
    counts = List.filled_by(6, at => choices[number / 4.pow(at) % 4])
    var stops = stops_of([(counts[0], counts[1]), (counts[2], counts[3]), (counts[4], counts[5])])
    expect_best(stops)
    stops[1].head_count = 1
    expect_best(stops)
  }
}

test "believing zeros changes only the answers that would raise one" (trip: SmallTrip, seed: u64) {
  var rng = random.new(seed), stops = small_stops(trip)
  for edit stop in stops {
    if rng.below(4) == 0 {
      stop.off.count = if rng.below(3) == 0 { none } else { 0 }
    }

    if rng.below(4) == 0 {
      stop.on.count = if rng.below(3) == 0 { none } else { 0 }
    }
  }

  expect_best(stops)
  without = model.correction(stops, believes_zeros: false) else return

  // The trip mustn't become contradictory, even if a 0 has to be raised.
  calls = correct(stops)
  for at, stop in stops {
    if stop.off.count == 0 and without[at].off > 0 { return }
    if stop.on.count == 0 and without[at].on > 0 { return }
  }

  expect calls == without
}

test "counts of real journeys are left untouched" (
  journeys: List<(Few, Few, u8)>,
  counted: Few,
  lost: List<(Few, Bool)>,
) {
  var counts = List.filled(7, (0, 0)), heads = 0
  for (from, to, people) in journeys {
    if from >= to { continue }
    counts[from].1 += people
    counts[to].0 += people
    if from <= counted < to { heads += people }
  }

  var stops = stops_of(counts.map(((off, on)) => (Count.of(off), Count.of(on))))
  stops[counted].head_count = heads
  expect correct(stops).map(call => (call.off, call.on)) == counts

  // The rest are still untouched if some are lost.
  for (at, is_off) in lost {
    if is_off { stops[at].off.count = none } else { stops[at].on.count = none }
  }

  for at, call in correct(stops) {
    expect stops[at].off.count is none or call.off == counts[at].0
    expect stops[at].on.count is none or call.on == counts[at].1
  }
}
