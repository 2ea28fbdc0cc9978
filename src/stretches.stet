// Corrects a stretch of a trip whose load is known at both ends.
//
// A stretch is a list of flows, each of which is one counter's people. A correction of it is a list
// of loads: the one before each flow, and the one after the last.
import ./sharing { Taker, takes_nothing }
import ./trips { Reading }

part splitting, proofs/stretches, proofs/best_stretch

pub type Direction = off | on
pub data Flow { direction: Direction, reading: Reading }

// Returns how much the flow changes the load, as it was counted.
pub fn Flow.change(self) -> Int {
  match @direction {
    :off => -@reading.recorded()
    :on => @reading.recorded()
  }
}

// No count is negative, and an exact one stays as it is, unless it's missing.
pub spec fn allows(flow: Flow, before: Int, after: Int) -> Bool {
  people = if flow.direction == :on { after - before } else { before - after }
  people >= 0 and (flow.reading.reliability != :exact or trips.agrees(flow.reading, people))
}

pub spec fn connects(flows: [Flow], start: Int, end: Int, loads: [Int]) -> Bool {
  loads.size == flows.size + 1
    and loads[0] == start
    and loads[flows.size] == end
    and every at in 0..flows.size { allows(flows[at], loads[at], loads[at + 1]) }
}

pub spec fn is_correction(flows: [Flow], start: Int, end: Int, loads: [Int]) -> Bool {
  connects(flows, start, end, loads) and every load in loads { load >= 0 }
}

// Any list of loads, with no limit on its numbers.
pub spec data Candidate { loads: List<Int> }

pub spec fn can_be_corrected(flows: [Flow], start: Int, end: Int) -> Bool {
  any candidate: Candidate { is_correction(flows, start, end, candidate.loads) }
}

pub spec fn flow_cost(flow: Flow, rise: Int) -> Int {
  trips.cost_of(flow.reading, if flow.direction == :on { rise } else { -rise })
}

pub spec fn cost(flows: [Flow], loads: [Int]) -> Int {
  if flows.size == 0 or loads.size != flows.size + 1 { return 0 }
  last = flows.size - 1
  cost(flows[..last], loads[..last + 1]) + flow_cost(flows[last], loads[last + 1] - loads[last])
}

pub spec fn flow_invented(flow: Flow, rise: Int) -> Int {
  trips.invented_by(flow.reading, if flow.direction == :on { rise } else { -rise })
}

pub spec fn invented(flows: [Flow], loads: [Int]) -> Int {
  if flows.size == 0 or loads.size != flows.size + 1 { return 0 }
  last = flows.size - 1
  invented(flows[..last], loads[..last + 1])
    + flow_invented(flows[last], loads[last + 1] - loads[last])
}

// The loads add fewer people to counts of 0 than the others do, or as many at no more cost.
pub spec fn is_no_worse(flows: [Flow], loads: [Int], other: [Int]) -> Bool {
  (invented(flows, loads), cost(flows, loads)) <= (invented(flows, other), cost(flows, other))
}

// No correction is better than these loads.
pub spec fn is_best(flows: [Flow], start: Int, end: Int, loads: [Int]) -> Bool {
  every other: Candidate {
    if is_correction(flows, start, end, other.loads) { is_no_worse(flows, loads, other.loads) }
  }
}

// The same, even among loads that go negative.
spec fn is_best_connection(flows: [Flow], start: Int, end: Int, loads: [Int]) -> Bool {
  every other: Candidate {
    if connects(flows, start, end, other.loads) { is_no_worse(flows, loads, other.loads) }
  }
}

// The counts lead from `start` to `end` as they are, and the load is never negative.
pub spec fn is_consistent(flows: [Flow], start: Int, end: Int) -> Bool {
  start + flows.sum(flow => flow.change()) == end
    and every at in 0..=flows.size { start + flows[..at].sum(flow => flow.change()) >= 0 }
}

pub spec fn is_as_counted(flows: [Flow], loads: [Int]) -> Bool {
  loads.size == flows.size + 1
    and every at in 0..flows.size { loads[at + 1] == loads[at] + flows[at].change() }
}

// A gap is positive if the load has to rise.
fn Flow.grows_to_close(self, gap: Int) -> Bool { (@direction == :on) == (gap > 0) }

fn Flow.closes_for_free(self, gap: Int) -> Bool { @reading.count is none and @grows_to_close(gap) }

// Returns what the flow can do to close a gap. A count can grow by the whole gap, but can only
// shrink to 0.
fn Flow.taker(self, gap: Int) -> Taker {
  :weighted(weight) = @reading.reliability else return takes_nothing
  Taker { weight, room: if @grows_to_close(gap) { gap.abs() } else { @reading.recorded() } }
}

// Returns a taker for each flow, with room only at the counts of 0, or only at the others.
fn takers_of(flows: [Flow], gap: Int, at_zeros: Bool) -> List<Taker> {
  claim are_takers_of(flows, gap, at_zeros, result)

  flows.map(flow => {
    if (flow.reading.count == 0) == at_zeros { flow.taker(gap) } else { takes_nothing }
  })
}

// Returns each flow's share of a gap, or none if they haven't room. Counts of 0 take only what the
// others have no room for, since without that a trip that can be corrected would be contradictory.
fn share_gap(flows: [Flow], gap: Int) -> List<Int>? {
  claim (result is none) == (flows.sum(flow => room(flow, gap)) < gap.abs())
  claim if result is some(shares) { shares.sum() == gap.abs() and has_price(flows, gap, shares) }

  others = takers_of(flows, gap, at_zeros: false)
  left_over = gap.abs() - others.sum(taker => taker.room)
  if left_over <= 0 {
    shares = try sharing.share_out(gap.abs(), others)
    proof others_have_price(flows, gap, others, shares)
    return shares
  }

  zeros = takers_of(flows, gap, at_zeros: true)
  raised = try sharing.share_out(left_over, zeros)
  shares = List.filled_by(flows.size, at => others[at].room + raised[at])
  proof zeros_have_price(flows, gap, others, zeros, raised, shares)
  shares
}

// Returns a missing count that can take the whole gap. Any would be as good, but the first
// boardings or the last departures keep the loads highest. With another, `settle` might split a
// stretch at one blank after another, in quadratic time.
fn free_flow(flows: [Flow], gap: Int) -> Size? {
  claim (result is not none) == has_free_flow(flows, gap)
  claim if result is some(at) { at < flows.size and flows[at].closes_for_free(gap) }

  if gap > 0 {
    flows.find_where(flow => flow.closes_for_free(gap))
  } else {
    flows.find_last_where(flow => flow.closes_for_free(gap))
  }
}

// Returns each of `size` flows' share of a gap, when one of them takes it all.
fn all_to(free: Size, people: Size, size: Size) -> List<Int> {
  var shares = List.filled(size, 0)
  shares[free] = people
  shares
}

// Returns the best loads from `start` to `end`, even if some are negative.
fn spread(flows: [Flow], start: Int, end: Int) -> List<Int>? {
  claim if result is some(loads) { connects(flows, start, end, loads) }
  claim if result is some(loads) { is_best_connection(flows, start, end, loads) }
  claim if can_be_corrected(flows, start, end) { result is not none }
  claim if start + flows.sum(flow => flow.change()) == end {
    result is some(loads) and is_as_counted(flows, loads)
  }

  gap = end - start - flows.sum(flow => flow.change())
  proof correction_needs_room(flows, start, end, gap)
  shares = if free_flow(flows, gap) is some(free) {
    all_to(free, gap.abs(), flows.size)
  } else {
    try share_gap(flows, gap)
  }

  var loads: List<Int> = [start]
  for at, flow in flows {
    invariant loads[at]
      == start
        + flows[..at].sum(each => each.change())
        + if gap > 0 { shares[..at].sum() } else { -shares[..at].sum() }
    invariant if gap == 0 { is_as_counted(flows[..at], loads) }

    adjustment = if gap > 0 { shares[at] } else { -shares[at] }
    loads.push(loads[at] + flow.change() + adjustment)
  }

  prove is_best_connection(flows, start, end, loads) by {
    if has_free_flow(flows, gap) {
      free_is_best(flows, start, end, loads)
    } else {
      sharing_is_best(flows, start, end, gap, shares, loads)
    }
  }

  loads
}

// Returns the best correction, or none if there isn't any. That adds the fewest people to counts of
// 0, and is the cheapest that does.
pub fn settle(flows: [Flow], start: Int, end: Int) -> List<Int>? {
  proved require start >= 0 and end >= 0
  claim if result is some(loads) { is_correction(flows, start, end, loads) }
  claim if result is some(loads) { is_best(flows, start, end, loads) }
  claim if can_be_corrected(flows, start, end) { result is not none }
  claim if is_consistent(flows, start, end) {
    result is some(loads) and is_as_counted(flows, loads)
  }

  decreases flows.size

  loads = try spread(flows, start, end)
  proof counted_loads_are_totals(flows, loads)
  lowest = lowest_point(loads)
  if loads[lowest] >= 0 { return loads }

  // A load fell below 0, so a best correction has the boat empty somewhere on the way. Splitting at
  // such a point makes two shorter stretches.
  split = choose_split(flows, start, end, loads, lowest)
  proof halves_can_be_corrected(flows, start, end, split.loads, split.at)
  before = try settle(flows[..split.at], start, 0)
  after = try settle(flows[split.at..], 0, end)
  proof halves_are_best(flows, start, end, split.loads, split.at, before, after)
  before + after[1..]
}
