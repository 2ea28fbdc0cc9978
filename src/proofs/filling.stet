// Why two sweeps find the bounds of the loads, and why a filling can reach them.
part of balancing

spec fn same_given_counts(stops: [Stop], calls: [Call], other: [Call]) -> Bool {
  calls.size == stops.size and other.size == stops.size and every at, stop in stops {
    (stop.off.count is none or other[at].off == calls[at].off)
      and (stop.on.count is none or other[at].on == calls[at].on)
  }
}

proof fn filling_is_free(stops: [Stop], calls: [Call], other: [Call]) {
  require same_given_counts(stops, calls, other)
  claim cost(stops, other) == cost(stops, calls)
    and invented(stops, other) == invented(stops, calls)

  spec last = stops.size - 1
  if last >= 0 { filling_is_free(stops[..last], calls[..last], other[..last]) }
}

// Enough people leave this stop for those who arrive and board.
spec fn is_enough_onward(stop: Stop, call: Call, before: Int, after: Int) -> Bool {
  boarding = if stop.on.count is none { 0 } else { call.on }
  after >= boarding and (stop.off.count is none or after >= before - call.off + boarding)
}

// Enough people arrive at this stop for those who get off and stay on.
spec fn is_enough_back(stop: Stop, call: Call, before: Int, after: Int) -> Bool {
  leaving = if stop.off.count is none { 0 } else { call.off }
  before >= leaving and (stop.on.count is none or before >= after - call.on + leaving)
}

// Some filling has these loads, before each stop and after the last.
spec fn is_route(stops: [Stop], calls: [Call], loads: [Int]) -> Bool {
  calls.size == stops.size
    and loads.size == stops.size + 1
    and loads[0] == 0
    and loads[stops.size] == 0
    and every at, stop in stops {
      is_enough_onward(stop, calls[at], loads[at], loads[at + 1])
        and is_enough_back(stop, calls[at], loads[at], loads[at + 1])
        and (stop.head_count is none or stop.head_count == loads[at + 1])
    }
}

// The loads so far are no higher than the calls' own, and each is enough for the one before it.
spec fn are_floors(stops: [Stop], calls: [Call], loads: [Int]) -> Bool {
  calls.size == stops.size
    and 1 <= loads.size <= stops.size + 1
    and loads[0] == 0
    and every at in 0..loads.size - 1 {
      loads[at + 1] <= calls[at].load
        and is_enough_onward(stops[at], calls[at], loads[at], loads[at + 1])
        and (stops[at].head_count is none or stops[at].head_count == loads[at + 1])
    }
}

spec fn are_below_every_filling(stops: [Stop], calls: [Call], loads: [Int]) -> Bool {
  loads.size <= stops.size + 1 and every way: Filling {
    if is_filling(stops, calls, way) {
      every at, load in loads { load <= way.loads[at] }
    }
  }
}

spec fn are_above_every_filling(stops: [Stop], calls: [Call], limits: [Int?]) -> Bool {
  limits.size <= stops.size + 1 and every way: Filling {
    if is_filling(stops, calls, way) {
      every at, limit in limits { is_within(way.loads[at], limit) }
    }
  }
}

// The limit after this stop is no more than the limit before it allows.
spec fn is_limited_onward(stop: Stop, call: Call, before: Int?, after: Int?) -> Bool {
  most = before else return true
  leaving = if stop.off.count is none { 0 } else { call.off }
  stop.on.count is none or after is some(limit) and limit <= most - leaving + call.on
}

// The limit before this stop is no more than the limit after it allows.
spec fn is_limited_back(stop: Stop, call: Call, before: Int?, after: Int?) -> Bool {
  most = after else return true
  boarding = if stop.on.count is none { 0 } else { call.on }
  stop.off.count is none or before is some(limit) and limit <= most - boarding + call.off
}

// The limits so far allow the calls' own loads, and each is within what the one before it allows.
spec fn are_ceilings(stops: [Stop], calls: [Call], limits: [Int?]) -> Bool {
  calls.size == stops.size
    and 1 <= limits.size <= stops.size + 1
    and limits[0] == 0
    and every at in 0..limits.size - 1 {
      is_within(calls[at].load, limits[at + 1])
        and is_limited_onward(stops[at], calls[at], limits[at], limits[at + 1])
        and (stops[at].head_count is none or limits[at + 1] == calls[at].load)
    }
}

spec fn staying_at(stop: Stop, call: Call, before: Int, after: Int) -> Int {
  if stop.off.count is not none { return before - call.off }
  if stop.on.count is not none { after - call.on } else { 0 }
}

proof fn is_carried(stops: [Stop], calls: [Call], at: Int, way: Filling) {
  require 0 <= at < stops.size and is_filling(stops, calls, way)
  claim can_carry(stops, calls, at, way.loads[at + 1])
}

proof fn route_is_carried(stops: [Stop], calls: [Call], at: Int, loads: [Int]) {
  require 0 <= at < stops.size and is_correction(stops, calls) and is_route(stops, calls, loads)
  claim can_carry(stops, calls, at, loads[at + 1])

  spec off = range_list(0, stops.size)
    .map(i => loads[i] - staying_at(stops[i], calls[i], loads[i], loads[i + 1]))
  spec on = range_list(0, stops.size)
    .map(i => loads[i + 1] - staying_at(stops[i], calls[i], loads[i], loads[i + 1]))
  is_carried(stops, calls, at, Filling { off, on, loads })
}

spec fn capped(load: Int, limit: Int?) -> Int {
  if limit is some(most) { min(load, most) } else { load }
}

// Both sweeps are done, so each limit is within what its neighbors allow.
spec fn are_settled(stops: [Stop], calls: [Call], limits: [Int?]) -> Bool {
  limits.size == stops.size + 1
    and limits[stops.size] == 0
    and are_ceilings(stops, calls, limits)
    and every at, stop in stops { is_limited_back(stop, calls[at], limits[at], limits[at + 1]) }
}

// Raise all of the calls' loads by the same amount, but none past its limit. That's still a
// filling.
proof fn raised_is_carried(stops: [Stop], calls: [Call], limits: [Int?], at: Int, people: Int) {
  require is_correction(stops, calls) and are_settled(stops, calls, limits)
  require 0 <= at < stops.size and people >= calls[at].load and is_within(people, limits[at + 1])
  claim can_carry(stops, calls, at, people)

  spec lift = people - calls[at].load
  spec raised = range_list(0, limits.size).map(i => capped(arriving(calls, i, 0) + lift, limits[i]))
  route_is_carried(stops, calls, at, raised)
}

proof fn ceilings_are_highest(stops: [Stop], calls: [Call], limits: [Int?]) {
  require is_correction(stops, calls) and are_settled(stops, calls, limits)
  require are_above_every_filling(stops, calls, limits)
  claim every at in 0..stops.size { is_highest(stops, calls, at, limits[at + 1]) }

  prove every at in 0..stops.size { is_highest(stops, calls, at, limits[at + 1]) } by {
    prove every people: Int {
      if people >= calls[at].load and is_within(people, limits[at + 1]) {
        can_carry(stops, calls, at, people)
      }
    } by {
      raised_is_carried(stops, calls, limits, at, people)
    }
  }
}
