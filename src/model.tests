// An exhaustive search for a trip's correction. It's written from README.md and NOTES.md, and
// shares no code with the real one.
import ./balancing { Call }
import ./trips { Reading, Stop }

// One way to correct the counters so far. `invented` is how many people it adds to counts of 0, and
// `changes` has how far each given count was moved.
data Way { invented: Int, cost: Int, changes: List<Int>, counts: List<Int> }

// Returns none if the counter can't be corrected to that number.
fn cost_of(reading: Reading, people: Int) -> Int? {
  if people < 0 { return none }
  count = reading.count else return 0
  match reading.reliability {
    :weighted(weight) => weight * (people - count).pow(2)
    :exact => if people == count { 0 } else { none }
  }
}

// Tries every number of people at one counter. `ways` has the best way to reach each load. That
// invents the fewest people, then costs the least, and then changes the earlier counters least.
fn step(ways: [Way?], reading: Reading, sign: Int, believes_zeros: Bool) -> List<Way?> {
  List.filled_by(ways.size, after => {
    var best: Way? = none
    for before, so_far in ways {
      way = so_far else continue
      people = sign * (after - before)
      cost = way.cost + (cost_of(reading, people) else continue)
      invented = way.invented + if believes_zeros and reading.count == 0 { people } else { 0 }
      if best is some(rival) and (rival.invented, rival.cost) < (invented, cost) { continue }
      var changes = way.changes
      if reading.count is some(count) { changes.push((people - count).abs()) }
      if best is some(rival) and (rival.invented, rival.cost) == (invented, cost) {
        if rival.changes < changes { continue }
      }

      best = Way { invented, cost, changes, counts: way.counts + [people] }
    }

    best
  })
}

// The best correction never needs more people than were counted in all.
fn all_counted(stops: [Stop]) -> Int {
  stops.sum(stop => (stop.on.count else 0) + (stop.off.count else 0) + (stop.head_count else 0))
}

// Returns each stop's departures and then its boardings, in one of the best corrections.
fn best_counts(stops: [Stop], believes_zeros: Bool = true) -> List<Int>? {
  var ways: List<Way?> = [Way { invented: 0, cost: 0, changes: [], counts: [] }]
  ways.grow_by(all_counted(stops), none)
  for stop in stops {
    ways = step(step(ways, stop.off, -1, believes_zeros), stop.on, 1, believes_zeros)
    if stop.head_count is some(heads) {
      for load in 0..ways.size {
        if load != heads { ways[load] = none }
      }
    }
  }

  (try ways[0]).counts
}

// Returns whether any filling takes the boat from one load to the other at this stop. `off` and
// `on` are the corrected counts.
fn can_pass(stop: Stop, off: Int, on: Int, before: Int, after: Int) -> Bool {
  if stop.head_count is some(heads) and heads != after { return false }
  for staying in 0..=min(before, after) {
    off_fits = stop.off.count is none or before - staying == off
    on_fits = stop.on.count is none or after - staying == on
    if off_fits and on_fits { return true }
  }

  false
}

// Returns all of the loads up to `limit` that some filling has, before each stop and after the
// last.
fn possible_loads(stops: [Stop], counts: [Int], limit: Int) -> List<List<Int>> {
  var loads: List<List<Int>> = [[0]]
  for at, stop in stops {
    reached = List.filled_by(limit + 1, load => load).filter(after => {
      loads[at].any(before => can_pass(stop, counts[2 * at], counts[2 * at + 1], before, after))
    })

    loads.push(reached)
  }

  // Only keep those from which the boat can end empty.
  loads[stops.size].retain(load => load == 0)
  for at, stop in reverse stops {
    loads[at] = loads[at].filter(before => {
      loads[at + 1].any(after => can_pass(stop, counts[2 * at], counts[2 * at + 1], before, after))
    })
  }

  loads
}

// Returns the best correction with its lowest filling, or none if there isn't any. Without
// `believes_zeros`, a 0 takes its share like any other count.
pub fn correction(stops: [Stop], believes_zeros: Bool = true) -> List<Call>? {
  counts = try best_counts(stops, believes_zeros)
  loads = possible_loads(stops, counts, all_counted(stops)).map(possible => possible[0])
  List.filled_by(stops.size, at => {
    rise = loads[at + 1] - loads[at]
    (off, on) = match (stops[at].off.count, stops[at].on.count) {
      (some(_), some(_)) => (counts[2 * at], counts[2 * at + 1])
      (some(_), none) => (counts[2 * at], counts[2 * at] + rise)
      (none, some(_)) => (counts[2 * at + 1] - rise, counts[2 * at + 1])
      (none, none) => if rise > 0 { (0, rise) } else { (-rise, 0) }
    }

    Call { off, on, load: loads[at + 1] }
  })
}

// Returns the highest load after each stop, or none where there's no limit. A load that has a limit
// is at most all of the held counts together, and one that hasn't can be more.
pub fn highest_loads(stops: [Stop]) -> List<Int?> {
  counts = best_counts(stops) else return []
  all_held = counts.sum() + stops.sum(stop => stop.head_count else 0)
  possible_loads(stops, counts, 2 * all_held + 1)[1..].map(possible => {
    most = possible[possible.size - 1]
    if most > all_held { none } else { some(most) }
  })
}
