// Why two sweeps find the bounds of the loads, and why a filling can reach them.
part of balancing

spec fn same_given_counts(stops: [Stop], calls: [Call], other: [Call]) -> Bool {
  calls.size == stops.size and other.size == stops.size and every at, stop in stops {
    (stop.off.count is none or other[at].off == calls[at].off)
      and (stop.on.count is none or other[at].on == calls[at].on)
  }
}

proof fn filling_is_free(stops: [Stop], calls: [Call], other: [Call]) {
  require same_given_counts(stops, calls, other)
  claim cost(stops, other) == cost(stops, calls)

  spec last = stops.size - 1
  if last >= 0 { filling_is_free(stops[..last], calls[..last], other[..last]) }
}

proof fn fillings_are_the_same(stops: [Stop], calls: [Call], other: [Call]) {
  require same_given_counts(stops, calls, other)
  claim every way: Filling {
    if is_filling(stops, other, way) { is_filling(stops, calls, way) }
  }
}

// Enough people leave this stop for those who arrive and board.
spec fn is_enough_onward(stop: Stop, call: Call, before: Int, after: Int) -> Bool {
  boarding = if stop.on.count is none { 0 } else { call.on }
  after >= boarding and (stop.off.count is none or after >= before - call.off + boarding)
}

// Enough people arrive at this stop for those who get off and stay on.
spec fn is_enough_back(stop: Stop, call: Call, before: Int, after: Int) -> Bool {
  leaving = if stop.off.count is none { 0 } else { call.off }
  before >= leaving and (stop.on.count is none or before >= after - call.on + leaving)
}

// Some filling has these loads, before each stop and after the last.
spec fn is_route(stops: [Stop], calls: [Call], loads: [Int]) -> Bool {
  calls.size == stops.size
    and loads.size == stops.size + 1
    and loads[0] == 0
    and loads[stops.size] == 0
    and every at, stop in stops {
      is_enough_onward(stop, calls[at], loads[at], loads[at + 1])
        and is_enough_back(stop, calls[at], loads[at], loads[at + 1])
        and (stop.head_count is none or stop.head_count == loads[at + 1])
    }
}

// The loads so far are no higher than the calls' own, and each is enough for the one before it.
spec fn are_floors(stops: [Stop], calls: [Call], loads: [Int]) -> Bool {
  calls.size == stops.size
    and 1 <= loads.size <= stops.size + 1
    and loads[0] == 0
    and every at in 0..loads.size - 1 {
      loads[at + 1] <= calls[at].load
        and is_enough_onward(stops[at], calls[at], loads[at], loads[at + 1])
        and (stops[at].head_count is none or stops[at].head_count == loads[at + 1])
    }
}

spec fn are_below_every_filling(stops: [Stop], calls: [Call], loads: [Int]) -> Bool {
  loads.size <= stops.size + 1 and every way: Filling {
    if is_filling(stops, calls, way) {
      every at, load in loads { load <= way.loads[at] }
    }
  }
}
