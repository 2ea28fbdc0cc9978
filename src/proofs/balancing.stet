// How a trip's corrections and its stretches' corrections give each other.
part of balancing

proof fn loads_add_up(stops: [Stop], calls: [Call]) {
  require could_happen(stops, 0, calls)
  claim every at in 0..=calls.size {
    arriving(calls, at, 0) == calls[..at].sum(call => call.on) - calls[..at].sum(call => call.off)
  }
}

spec data Attempt { calls: List<Call> }

spec fn goes_between(stops: [Stop], start: Int, end: Int, calls: [Call]) -> Bool {
  could_happen(stops, start, calls) and arriving(calls, calls.size, start) == end
}

spec fn can_go_between(stops: [Stop], start: Int, end: Int) -> Bool {
  any attempt: Attempt { goes_between(stops, start, end, attempt.calls) }
}

proof fn is_witness(stops: [Stop], start: Int, end: Int, attempt: Attempt) {
  require goes_between(stops, start, end, attempt.calls)
  claim can_go_between(stops, start, end)
}

spec fn are_flows_of(stops: [Stop], flows: [Flow]) -> Bool {
  flows.size == 2 * stops.size and every at, stop in stops {
    flows[2 * at] == Flow { direction: :off, reading: stop.off }
      and flows[2 * at + 1] == Flow { direction: :on, reading: stop.on }
  }
}

// Returns the load before each flow, and after the last.
spec fn loads_of(start: Int, calls: [Call]) -> [Int] {
  range_list(0, 2 * calls.size + 1).map(at => {
    arriving(calls, at / 2, start) - if at % 2 == 1 { calls[at / 2].off } else { 0 }
  })
}

proof fn calls_correct_flows(stops: [Stop], start: Int, end: Int, flows: [Flow], calls: [Call]) {
  require start >= 0 and are_flows_of(stops, flows) and goes_between(stops, start, end, calls)
  claim stretches.is_correction(flows, start, end, loads_of(start, calls))
}

proof fn flows_can_be_corrected(stops: [Stop], start: Int, end: Int, flows: [Flow]) {
  require start >= 0 and are_flows_of(stops, flows)
  claim if can_go_between(stops, start, end) { stretches.can_be_corrected(flows, start, end) }

  prove every attempt: Attempt {
    if goes_between(stops, start, end, attempt.calls) {
      stretches.can_be_corrected(flows, start, end)
    }
  } by {
    calls_correct_flows(stops, start, end, flows, attempt.calls)
    stretches.is_witness(flows, start, end, stretches.Candidate {
      loads: loads_of(start, attempt.calls),
    })
  }
}

// The load is known to be `start` before stop `first`, and `end` after stop `last`.
spec fn is_stretch(stops: [Stop], first: Int, last: Int, start: Int, end: Int) -> Bool {
  0 <= first <= last < stops.size
    and (if first == 0 { start == 0 } else { stops[first - 1].head_count == start })
    and (stops[last].head_count == end or last == stops.size - 1 and end == 0)
}

proof fn stretch_can_be_corrected(stops: [Stop], first: Int, last: Int, start: Int, end: Int) {
  require is_stretch(stops, first, last, start, end)
  claim if can_be_corrected(stops) { can_go_between(stops[first..last + 1], start, end) }

  prove every calls: List<Call> {
    if is_correction(stops, calls) { can_go_between(stops[first..last + 1], start, end) }
  } by {
    is_witness(stops[first..last + 1], start, end, Attempt { calls: calls[first..last + 1] })
  }
}

// The rest of this file takes `is_consistent` down to each stretch, where `settle` claims that such
// counts stay `is_as_counted`. The short proof for `can_be_filled` can't stand in for it. That one
// starts from a list of Calls, whose loads fit in 64 bits, and the sums in `is_consistent` have no
// limit. To get one from the other, all of `correct`'s claims would need a limit on the stops.

// The stretch's counts are consistent with its loads at both ends.
spec fn adds_up(stops: [Stop], start: Int, end: Int) -> Bool {
  start + net_boardings(stops) == end
    and every at, stop in stops { stop.off.recorded() <= start + net_boardings(stops[..at]) }
}

proof fn stretch_adds_up(stops: [Stop], first: Int, last: Int, start: Int, end: Int) {
  require is_stretch(stops, first, last, start, end)
  claim if is_consistent(stops) { adds_up(stops[first..last + 1], start, end) }
}

proof fn flows_total(stops: [Stop], flows: [Flow], done: Int) {
  require are_flows_of(stops, flows) and 0 <= done <= stops.size
  claim flows[..2 * done].sum(flow => flow.change()) == net_boardings(stops[..done])
  claim if done < stops.size {
    flows[..2 * done + 1].sum(flow => flow.change())
      == net_boardings(stops[..done]) - stops[done].off.recorded()
  }

  if done > 0 { flows_total(stops, flows, done - 1) }
}

proof fn flows_are_consistent(stops: [Stop], start: Int, end: Int, flows: [Flow]) {
  require end >= 0 and are_flows_of(stops, flows)
  claim if adds_up(stops, start, end) { stretches.is_consistent(flows, start, end) }

  if not adds_up(stops, start, end) { return }
  flows_total(stops, flows, stops.size)
  prove every at in 0..=flows.size { start + flows[..at].sum(flow => flow.change()) >= 0 } by {
    flows_total(stops, flows, at / 2)
  }
}
