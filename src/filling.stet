// Fills in the missing counts of a trip whose other counts have been corrected.
//
// Each stop only ties the loads on its two sides. So one sweep along the route and one back find
// every load's bound, and all of the loads can be at their bounds at once.
part of balancing

// The counts at each stop, and the load before each stop and after the last. Unlike a Call's, these
// numbers have no limit.
pub spec data Filling { off: List<Int>, on: List<Int>, loads: List<Int> }

// This is one way to fill in the missing counts, with the others held as the calls have them.
pub spec fn is_filling(stops: [Stop], calls: [Call], way: Filling) -> Bool {
  calls.size == stops.size
    and way.off.size == stops.size
    and way.on.size == stops.size
    and way.loads.size == stops.size + 1
    and way.loads[0] == 0
    and way.loads[stops.size] == 0
    and every at, stop in stops {
      0 <= way.off[at] <= way.loads[at]
        and way.on[at] >= 0
        and way.loads[at + 1] == way.loads[at] - way.off[at] + way.on[at]
        and (stop.off.count is none or way.off[at] == calls[at].off)
        and (stop.on.count is none or way.on[at] == calls[at].on)
        and (stop.head_count is none or stop.head_count == way.loads[at + 1])
    }
}

// No filling has a lower load anywhere, and a pier that lacks both counts has a 0 for one of them.
pub spec fn is_lowest(stops: [Stop], calls: [Call]) -> Bool {
  calls.size == stops.size
    and (every way: Filling {
      if is_filling(stops, calls, way) {
        every at, call in calls { call.load <= way.loads[at + 1] }
      }
    })
    and every at, stop in stops {
      if stop.off.count is none and stop.on.count is none {
        calls[at].off == 0 or calls[at].on == 0
      }
    }
}

// Some filling has this many people aboard as the boat leaves that stop.
spec fn can_carry(stops: [Stop], calls: [Call], at: Int, people: Int) -> Bool {
  0 <= at < stops.size and any way: Filling {
    is_filling(stops, calls, way) and way.loads[at + 1] == people
  }
}

// No filling has more people aboard as the boat leaves that stop, and every load from the call's
// own up to that can really happen.
pub spec fn is_highest(stops: [Stop], calls: [Call], at: Int, highest: Int?) -> Bool {
  0 <= at < calls.size
    and is_within(calls[at].load, highest)
    and (every way: Filling {
      if is_filling(stops, calls, way) { is_within(way.loads[at + 1], highest) }
    })
    and every people: Int {
      if people >= calls[at].load and is_within(people, highest) {
        can_carry(stops, calls, at, people)
      }
    }
}

spec fn is_within(load: Int, limit: Int?) -> Bool {
  if limit is some(most) { load <= most } else { true }
}

// Returns the corrected count, or none if it's missing, and so is still free.
fn held(reading: Reading, people: Int) -> Int? {
  if reading.count is none { none } else { people }
}

// Returns the fewest people on one side of a stop, if at least `near` are on the other. Going along
// the route, departures are removed and boardings added. Going back, it's the other way around.
fn fewest_across(near: Int, removed: Int?, added: Int?) -> Int {
  staying = if removed is some(people) { max(near - people, 0) } else { 0 }
  staying + (added else 0)
}

// Returns the lowest load before each stop, and after the last.
fn lowest_loads(stops: [Stop], calls: [Call]) -> List<Int> {
  proved require is_correction(stops, calls)
  claim is_route(stops, calls, result) and are_below_every_filling(stops, calls, result)

  var loads: List<Int> = [0]
  for at, stop in stops {
    invariant loads.size == at + 1 and are_floors(stops, calls, loads)
    invariant are_below_every_filling(stops, calls, loads)

    (off, on) = (held(stop.off, calls[at].off), held(stop.on, calls[at].on))
    loads.push(
      if stop.head_count is some(heads) { heads } else { fewest_across(loads[at], off, on) }
    )
  }

  for at, stop in reverse stops {
    invariant loads.size == stops.size + 1 and are_floors(stops, calls, loads)

    // From here to the end, each load is also enough for the one after it.
    invariant every i in at..stops.size {
      is_enough_back(stops[i], calls[i], loads[i], loads[i + 1])
    }

    (off, on) = (held(stop.off, calls[at].off), held(stop.on, calls[at].on))
    loads[at] = max(loads[at], fewest_across(loads[at + 1], on, off))
  }

  loads
}

// Returns the call with its missing counts filled in to join these two loads.
fn filled(stop: Stop, call: Call, before: Int, after: Int) -> Call {
  staying = if stop.off.count is not none {
    before - call.off
  } else if stop.on.count is not none {
    after - call.on
  } else {
    min(before, after)  // This makes one of the two counts 0.
  }

  Call { off: before - staying, on: after - staying, load: after }
}

// Fills in the missing counts again, in the way that gives the lowest load on every crossing.
fn lowest_filling(stops: [Stop], calls: [Call]) -> List<Call> {
  proved require is_correction(stops, calls)
  claim is_correction(stops, result) and same_given_counts(stops, calls, result)
  claim cost(stops, result) == cost(stops, calls)
    and invented(stops, result) == invented(stops, calls)
  claim is_lowest(stops, result)

  loads = lowest_loads(stops, calls)
  lowest = List.filled_by(stops.size, at => filled(stops[at], calls[at], loads[at], loads[at + 1]))
  proof filling_is_free(stops, calls, lowest)
  lowest
}

// As `fewest_across`, but returns the most people, if at most `near` are on the other side. For
// both of those, none means that there's no limit.
fn most_across(near: Int?, removed: Int?, added: Int?) -> Int? {
  (try near) - (removed else 0) + (try added)
}

// Returns the highest load that any filling has as the boat leaves each stop, or none where there's
// no limit.
pub fn highest_loads(stops: [Stop], calls: [Call]) -> List<Int?> {
  proved require is_correction(stops, calls)
  claim result.size == stops.size
    and every at, highest in result { is_highest(stops, calls, at, highest) }

  var loads: List<Int?> = [0]
  for at, stop in stops {
    invariant loads.size == at + 1 and are_ceilings(stops, calls, loads)
    invariant are_above_every_filling(stops, calls, loads)

    (off, on) = (held(stop.off, calls[at].off), held(stop.on, calls[at].on))
    loads.push(if stop.head_count is some(heads) { heads } else { most_across(loads[at], off, on) })
  }

  loads[stops.size] = 0
  for at, stop in reverse stops {
    invariant loads.size == stops.size + 1
      and loads[stops.size] == 0
      and are_ceilings(stops, calls, loads)

    // From here to the end, each limit is also within what the one after it allows.
    invariant every i in at..stops.size {
      is_limited_back(stops[i], calls[i], loads[i], loads[i + 1])
    }

    (off, on) = (held(stop.off, calls[at].off), held(stop.on, calls[at].on))
    most = most_across(loads[at + 1], on, off) else continue
    loads[at] = if loads[at] is some(limit) { min(limit, most) } else { most }
  }

  proof ceilings_are_highest(stops, calls, loads)
  loads[1..]
}
