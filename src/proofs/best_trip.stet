// Why the best stretches make the best trip. Every correction has the same loads at the
// head counts, so it can't gain in one stretch by paying more in another.
part of balancing

spec fn is_best_between(stops: [Stop], start: Int, end: Int, calls: [Call]) -> Bool {
  every other: Attempt {
    if goes_between(stops, start, end, other.calls) { is_no_worse(stops, calls, other.calls) }
  }
}

// No correction of the trip is better over the stops that these calls cover.
spec fn is_best_so_far(stops: [Stop], calls: [Call]) -> Bool {
  calls.size <= stops.size and every other: List<Call> {
    if is_correction(stops, other) { is_no_worse(stops[..calls.size], calls, other[..calls.size]) }
  }
}

spec fn are_calls_of(loads: [Int], calls: [Call]) -> Bool {
  loads.size == 2 * calls.size + 1 and every at, call in calls {
    call.off == loads[2 * at] - loads[2 * at + 1]
      and call.on == loads[2 * at + 2] - loads[2 * at + 1]
  }
}

proof fn costs_agree(stops: [Stop], flows: [Flow], loads: [Int], calls: [Call]) {
  require are_flows_of(stops, flows) and are_calls_of(loads, calls) and calls.size == stops.size
  claim cost(stops, calls) == stretches.cost(flows, loads)
  claim invented(stops, calls) == stretches.invented(flows, loads)

  if stops.size == 0 { return }
  spec last = stops.size - 1
  costs_agree(stops[..last], flows[..2 * last], loads[..2 * last + 1], calls[..last])
}

proof fn calls_are_best(
  stops: [Stop],
  start: Int,
  end: Int,
  flows: [Flow],
  loads: [Int],
  calls: [Call],
) {
  require start >= 0
    and are_flows_of(stops, flows)
    and are_calls_of(loads, calls)
    and calls.size == stops.size
  require stretches.is_best(flows, start, end, loads)
  claim is_best_between(stops, start, end, calls)

  prove every other: Attempt {
    if goes_between(stops, start, end, other.calls) { is_no_worse(stops, calls, other.calls) }
  } by {
    calls_correct_flows(stops, start, end, flows, other.calls)
    costs_agree(stops, flows, loads, calls)
    costs_agree(stops, flows, loads_of(start, other.calls), other.calls)
  }
}

proof fn cost_splits(stops: [Stop], calls: [Call], at: Int) {
  require calls.size == stops.size and 0 <= at <= stops.size
  claim cost(stops, calls) == cost(stops[..at], calls[..at]) + cost(stops[at..], calls[at..])
  claim invented(stops, calls)
    == invented(stops[..at], calls[..at]) + invented(stops[at..], calls[at..])

  if at < stops.size {
    cost_splits(stops[..stops.size - 1], calls[..stops.size - 1], at)
  }
}

proof fn best_is_no_worse(stops: [Stop], start: Int, end: Int, calls: [Call], other: Attempt) {
  require is_best_between(stops, start, end, calls) and goes_between(stops, start, end, other.calls)
  claim is_no_worse(stops, calls, other.calls)
}

proof fn stays_best(
  stops: [Stop],
  last: Int,
  start: Int,
  end: Int,
  calls: [Call],
  stretch: [Call],
) {
  require is_stretch(stops, calls.size, last, start, end) and calls.size + stretch.size == last + 1
  require is_best_so_far(stops, calls)
  require is_best_between(stops[calls.size..last + 1], start, end, stretch)
  claim is_best_so_far(stops, calls + stretch)

  spec first = calls.size
  cost_splits(stops[..last + 1], calls + stretch, first)
  prove every other: List<Call> {
    if is_correction(stops, other) {
      is_no_worse(stops[..last + 1], calls + stretch, other[..last + 1])
    }
  } by {
    cost_splits(stops[..last + 1], other[..last + 1], first)
    best_is_no_worse(stops[first..last + 1], start, end, stretch, Attempt {
      calls: other[first..last + 1],
    })
  }
}

proof fn only_untouched_is_free(stops: [Stop], calls: [Call]) {
  require could_happen(stops, 0, calls)
  claim cost(stops, calls) >= 0 and (cost(stops, calls) == 0) == is_untouched(stops, calls)

  spec last = stops.size - 1
  if last >= 0 { only_untouched_is_free(stops[..last], calls[..last]) }
}

proof fn only_zeros_invent(stops: [Stop], calls: [Call]) {
  require could_happen(stops, 0, calls)
  claim invented(stops, calls) >= 0 and (invented(stops, calls) == 0) == leaves_zeros(stops, calls)

  spec last = stops.size - 1
  if last >= 0 { only_zeros_invent(stops[..last], calls[..last]) }
}

proof fn best_spares_zeros(stops: [Stop], calls: [Call]) {
  require is_correction(stops, calls) and is_best(stops, calls)
  claim spares_zeros(stops, calls)

  only_zeros_invent(stops, calls)
}

// If some correction changes no count then it's free, and so the best changes none either.
proof fn best_is_untouched(stops: [Stop], calls: [Call]) {
  require is_correction(stops, calls) and is_best(stops, calls)
  claim if can_be_filled(stops) { is_untouched(stops, calls) }

  best_spares_zeros(stops, calls)
  only_untouched_is_free(stops, calls)
}
