// Chooses where to split a stretch. Splitting a few stops off it at a time would be quadratic.
part of stretches

// Returns where the load is lowest. Of several such places it chooses the nearest to the middle, or
// a boat that's one short at every pier would be split one pier at a time.
fn lowest_point(loads: [Int]) -> Size {
  proved require loads.size > 0
  claim result < loads.size and every load in loads { load >= loads[result] }

  middle = loads.size / 2
  var lowest: Size = 0
  for at, load in loads {
    if (load, (at - middle).abs()) < (loads[lowest], (lowest - middle).abs()) { lowest = at }
  }

  lowest
}

// What comes of a price: how much of the gap is closed, and where the load is then lowest.
data Trial { closed: Int, lowest: Size }

// The price is in fine steps, of which there's one for each flow in every unit. Each step lets one
// more flow pay the next unit, starting with the last, since that's how ties go.
fn trial_at(flows: [Flow], start: Int, end: Int, gap: Int, takers: [Taker], steps: Size) -> Trial {
  var trial = Trial { closed: 0, lowest: 0 }, load = start, least = 0
  for at, flow in flows {
    share = takers[at].share_at((steps + at) / flows.size)
    trial.closed += share
    load += flow.change() + gap.sign() * share
    if load < least { (trial.lowest, least) = (at + 1, load) }
  }

  // The end is judged against its known load, and not against 0.
  if load - end < least { trial.lowest = flows.size }
  trial
}

// Returns how many flows lie beyond a point, toward the end where closing more of the gap would
// move the lowest load.
fn split_off(flows: [Flow], gap: Int, at: Size) -> Int {
  if gap > 0 { at } else { flows.size - at }
}

// Returns how much of the gap to close, to have the lowest load as near the middle as it can be.
fn central_share(flows: [Flow], start: Int, end: Int, gap: Int) -> Int {
  takers = takers_of(flows, gap, at_zeros: false)

  // The search starts from a price at which every count that can shrink is 0.
  var low: Size = 0, high: Size = 0, closed = gap.abs()
  for at, flow in flows {
    high = max(high, 2 * takers[at].weight * flow.reading.recorded() * flows.size)
  }

  while high - low > 1 {
    steps = low + (high - low) / 2
    trial = trial_at(flows, start, end, gap, takers, steps)
    size = split_off(flows, gap, trial.lowest)
    if flows.size / 3 < size < 2 * flows.size / 3 { return trial.closed }
    if size < flows.size / 2 { (high, closed) = (steps, trial.closed) } else { low = steps }
  }

  closed
}

// When most counts have shrunk to 0, a few large ones at one end can hold the lowest load there,
// split after split. Closing only part of the gap moves it toward the middle, and the boat is empty
// there too. This returns such loads and their lowest point, if they're needed and there are any.
fn nearer_the_middle(flows: [Flow], start: Int, end: Int, lowest: Size) -> (List<Int>, Size)? {
  claim if result is some((loads, split)) { shows_split(flows, start, end, loads, split) }

  gap = end - start - flows.sum(flow => flow.change())
  if split_off(flows, gap, lowest) > flows.size / 4 { return none }

  left_open = gap.abs() - central_share(flows, start, end, gap)
  if left_open <= 0 { return none }

  loads = try spread(flows, start, end - gap.sign() * left_open)
  split = lowest_point(loads)
  is_empty = loads[split] <= min(0, loads[flows.size] - end)
  if is_empty and 0 < split < flows.size { (loads, split) } else { none }
}
