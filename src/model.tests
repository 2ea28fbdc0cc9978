// An exhaustive search for a trip's correction. It's written from NOTES.md, and shares no code with
// the real one.
import ./balancing { Call }
import ./trips { Reading, Stop }

// One way to correct the counters so far. `changes` has how far each given count was moved.
data Way { cost: Int, changes: List<Int>, counts: List<Int> }

// Returns none if the counter can't be corrected to that number.
fn cost_of(reading: Reading, people: Int) -> Int? {
  if people < 0 { return none }
  count = reading.count else return 0
  match reading.reliability {
    :weighted(weight) => weight * (people - count).pow(2)
    :exact => if people == count { 0 } else { none }
  }
}

// Tries every number of people at one counter. `ways` has the best way to reach each load. Of two
// that cost the same, that's the one that changes the earlier counters less.
fn step(ways: [Way?], reading: Reading, sign: Int) -> List<Way?> {
  List.filled_by(ways.size, after => {
    var best: Way? = none
    for before, so_far in ways {
      way = so_far else continue
      people = sign * (after - before)
      cost = way.cost + (cost_of(reading, people) else continue)
      if best is some(rival) and rival.cost < cost { continue }
      var changes = way.changes
      if reading.count is some(count) { changes.push((people - count).abs()) }
      if best is some(rival) and rival.cost == cost and rival.changes < changes { continue }
      best = Way { cost, changes, counts: way.counts + [people] }
    }

    best
  })
}

// No cheapest correction needs more people than were counted in all.
fn all_counted(stops: [Stop]) -> Int {
  stops.sum(stop => (stop.on.count else 0) + (stop.off.count else 0) + (stop.head_count else 0))
}

// Returns the cheapest correction, or none if there isn't any.
pub fn correction(stops: [Stop]) -> List<Call>? {
  var ways: List<Way?> = [Way { cost: 0, changes: [], counts: [] }]
  ways.grow_by(all_counted(stops), none)
  for stop in stops {
    ways = step(step(ways, stop.off, -1), stop.on, 1)
    if stop.head_count is some(heads) {
      for load in 0..ways.size {
        if load != heads { ways[load] = none }
      }
    }
  }

  best = try ways[0]
  var calls = List<Call>(), load = 0
  for at in 0..stops.size {
    (off, on) = (best.counts[2 * at], best.counts[2 * at + 1])
    load += on - off
    calls.push(Call { off, on, load })
  }

  calls
}
