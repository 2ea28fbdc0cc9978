// Why `settle` finds a correction whenever there is one.
part of stretches

pub proof fn is_witness(flows: [Flow], start: Int, end: Int, candidate: Candidate) {
  require is_correction(flows, start, end, candidate.loads)
  claim can_be_corrected(flows, start, end)
}

spec fn has_free_flow(flows: [Flow], gap: Int) -> Bool {
  any flow in flows { flow.closes_for_free(gap) }
}

spec fn room(flow: Flow, gap: Int) -> Int {
  if flow.reading.reliability == :exact { return 0 }
  if (flow.direction == :on) == (gap > 0) { gap.abs() } else { flow.reading.recorded() }
}

spec fn are_takers_of(flows: [Flow], gap: Int, at_zeros: Bool, takers: [Taker]) -> Bool {
  takers.size == flows.size and every at, flow in flows {
    if (flow.reading.count == 0) == at_zeros {
      takers[at].room == room(flow, gap) and takers[at].weight == weight_of(flow)
    } else {
      takers[at].room == 0
    }
  }
}

// Unless one flow has room for the whole gap, no correction moves the load by more than the room.
proof fn moves_within_room(flows: [Flow], loads: [Int], gap: Int, done: Int) {
  require 0 <= done <= flows.size and loads.size == flows.size + 1
  require every at in 0..flows.size { allows(flows[at], loads[at], loads[at + 1]) }
  require not has_free_flow(flows, gap)

  spec moved = loads[done] - loads[0] - flows[..done].sum(flow => flow.change())
  claim flows[..done].sum(flow => room(flow, gap))
    >= min(gap.abs(), if gap > 0 { moved } else { -moved })

  if done > 0 { moves_within_room(flows, loads, gap, done - 1) }
}

proof fn correction_needs_room(flows: [Flow], start: Int, end: Int, gap: Int) {
  require gap == end - start - flows.sum(flow => flow.change())
  claim if can_be_corrected(flows, start, end) {
    has_free_flow(flows, gap) or flows.sum(flow => room(flow, gap)) >= gap.abs()
  }

  if has_free_flow(flows, gap) { return }
  prove every candidate: Candidate {
    if is_correction(flows, start, end, candidate.loads) {
      flows.sum(flow => room(flow, gap)) >= gap.abs()
    }
  } by {
    moves_within_room(flows, candidate.loads, gap, flows.size)
  }
}

// The loads are the best way to their own end, which needn't be the stretch's. They're lowest
// at `lowest`, and if they were raised to be 0 there, neither end would be below its known load.
spec fn shows_split(flows: [Flow], start: Int, end: Int, loads: [Int], lowest: Int) -> Bool {
  loads.size == flows.size + 1
    and connects(flows, start, loads[flows.size], loads)
    and is_best_connection(flows, start, loads[flows.size], loads)
    and 0 < lowest < flows.size
    and loads[lowest] <= min(0, loads[flows.size] - end)
    and every load in loads { load >= loads[lowest] }
}

// Raise `loads` until its lowest is 0, and at each point take the lesser of that and `other`. The
// result is still a correction, and it's empty at `lowest`.
proof fn empties_at_lowest(
  flows: [Flow],
  start: Int,
  end: Int,
  loads: [Int],
  lowest: Int,
  other: [Int],
) {
  require shows_split(flows, start, end, loads, lowest) and is_correction(flows, start, end, other)
  claim can_be_corrected(flows[..lowest], start, 0) and can_be_corrected(flows[lowest..], 0, end)

  spec merged = range_list(0, loads.size).map(at => min(other[at], loads[at] - loads[lowest]))
  prove is_correction(flows, start, end, merged) and merged[lowest] == 0
  is_witness(flows[..lowest], start, 0, Candidate { loads: merged[..lowest + 1] })
  is_witness(flows[lowest..], 0, end, Candidate { loads: merged[lowest..] })
}

proof fn halves_can_be_corrected(flows: [Flow], start: Int, end: Int, loads: [Int], lowest: Int) {
  require shows_split(flows, start, end, loads, lowest)
  claim if can_be_corrected(flows, start, end) {
    can_be_corrected(flows[..lowest], start, 0) and can_be_corrected(flows[lowest..], 0, end)
  }

  prove every candidate: Candidate {
    if is_correction(flows, start, end, candidate.loads) {
      can_be_corrected(flows[..lowest], start, 0) and can_be_corrected(flows[lowest..], 0, end)
    }
  } by {
    empties_at_lowest(flows, start, end, loads, lowest, candidate.loads)
  }
}

proof fn counted_loads_are_totals(flows: [Flow], loads: [Int]) {
  claim if is_as_counted(flows, loads) {
    every at in 0..=flows.size {
      loads[at] == loads[0] + flows[..at].sum(flow => flow.change())
    }
  }
}
