// Chooses where to split a stretch whose load fell below 0.
//
// Costs are convex, so a best correction has the boat empty where the load fell furthest. That's
// the usual place to split. But when most counts have shrunk to 0, a few large ones at one end can
// hold the lowest load there, and splitting off a few stops at a time would be quadratic. Closing
// only part of the gap moves the lowest load toward the middle, and the boat is empty there too.
//
// So the choice is only for speed. The correction is just as good with either split.
part of stretches

// A point where a best correction has the boat empty, and the loads that show it by being lowest
// there. Only the proofs have those. Keeping them at every level of `settle` could take gigabytes.
data Split { at: Size, loads: ProofOnly<List<Int>> }

// Splits the stretch where these loads from `spread` are lowest, or else nearer its middle.
fn choose_split(flows: [Flow], start: Int, end: Int, loads: [Int], lowest: Size) -> Split {
  proved require shows_split(flows, start, end, loads, lowest)
  claim shows_split(flows, start, end, result.loads, result.at)

  nearer_the_middle(flows, start, end, lowest) else Split { at: lowest, loads: proof_only(loads) }
}

// Returns where the load is lowest. Of several such places it chooses the nearest to the middle, or
// a boat that's one short at every pier would be split one pier at a time.
fn lowest_point(loads: [Int]) -> Size {
  proved require loads.size > 0
  claim result < loads.size and every load in loads { load >= loads[result] }

  middle = loads.size / 2
  var lowest: Size = 0
  for at, load in loads {
    if (load, (at - middle).abs()) < (loads[lowest], (lowest - middle).abs()) { lowest = at }
  }

  lowest
}

// Returns how many flows lie beyond a point, toward the end where closing more of the gap would
// move the lowest load.
fn flows_beyond(flows: [Flow], gap: Int, at: Size) -> Int {
  if gap > 0 { at } else { flows.size - at }
}

// A search takes dozens of passes over the flows, so it's only made for a split that's far from the
// middle. A quarter is enough, as taking off any fixed fraction keeps the recursion shallow.
fn is_lopsided(beyond: Int, size: Size) -> Bool { beyond <= size / 4 }

// The search stops anywhere in the middle third. That's well clear of lopsided, and getting nearer
// the middle would take more passes for little gain.
fn is_central(beyond: Int, size: Size) -> Bool { size / 3 < beyond < 2 * size / 3 }

// Returns a split that's found by closing only part of the gap, if one at `lowest` would be
// lopsided and there is such a split.
fn nearer_the_middle(flows: [Flow], start: Int, end: Int, lowest: Size) -> Split? {
  claim if result is some(split) { shows_split(flows, start, end, split.loads, split.at) }

  gap = end - start - flows.sum(flow => flow.change())
  if not is_lopsided(flows_beyond(flows, gap, lowest), flows.size) { return none }

  left_open = gap.abs() - amount_to_close(flows, start, end, gap)
  if left_open <= 0 { return none }

  loads = try spread(flows, start, end - gap.sign() * left_open)
  at = lowest_point(loads)
  is_empty = loads[at] <= min(0, loads[flows.size] - end)
  if is_empty and 0 < at < flows.size { Split { at, loads: proof_only(loads) } } else { none }
}

// Returns how much of the gap to close, to have the lowest load near the middle if it can be.
fn amount_to_close(flows: [Flow], start: Int, end: Int, gap: Int) -> Int {
  takers = takers_of(flows, gap, at_zeros: false)

  // The search starts from a price at which every count that can shrink is 0.
  var low: Size = 0, high: Size = 0, closed = gap.abs()
  for at, flow in flows {
    high = max(high, 2 * takers[at].weight * flow.reading.recorded() * flows.size)
  }

  while high - low > 1 {
    steps = low + (high - low) / 2
    trial = trial_at(flows, start, end, gap, takers, steps)
    beyond = flows_beyond(flows, gap, trial.lowest)
    if is_central(beyond, flows.size) { return trial.closed }
    if beyond < flows.size / 2 { (high, closed) = (steps, trial.closed) } else { low = steps }
  }

  closed
}

// What comes of a price: how much of the gap is closed, and where the load is then lowest.
data Trial { closed: Int, lowest: Size }

// The price is in fine steps, of which there's one for each flow in every unit. Each step lets one
// more flow pay the next unit, starting with the last, since that's how ties go.
fn trial_at(flows: [Flow], start: Int, end: Int, gap: Int, takers: [Taker], steps: Size) -> Trial {
  var trial = Trial { closed: 0, lowest: 0 }, load = start, least = 0
  for at, flow in flows {
    share = takers[at].share_at((steps + at) / flows.size)
    trial.closed += share
    load += flow.change() + gap.sign() * share
    if load < least { (trial.lowest, least) = (at + 1, load) }
  }

  // The end is judged against its known load, and not against 0.
  if load - end < least { trial.lowest = flows.size }
  trial
}
