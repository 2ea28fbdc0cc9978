// Why no correction of a stretch is better than the one that `settle` finds.
//
// `spread` is best because there's one price of a person at which every counter is content with
// its share. That price is 0 if a missing count takes the gap. Splitting at the lowest load loses
// nothing, because any correction can be made to empty there at no extra cost.
//
// Corrections are compared by the people they invent, and only then by cost. So a price has those
// two parts too: a person is worth one invented person if zeros are being raised, and otherwise
// none.
part of stretches

spec fn toward(gap: Int, people: Int) -> Int {
  if gap > 0 { people } else { -people }
}

// What the last person of a share costs, and what one more would.
spec fn last_cost(taker: Taker, share: Int) -> Int { taker.weight * (2 * share - 1) }
spec fn next_cost(taker: Taker, share: Int) -> Int { taker.weight * (2 * share + 1) }

spec fn weight_of(flow: Flow) -> Int {
  if flow.reading.reliability is :weighted(weight) { weight } else { 1 }
}

// This is what `sharing.share_out` claims.
spec fn is_sharing(people: Int, takers: [Taker], shares: [Int]) -> Bool {
  shares.size == takers.size
    and shares.sum() == people
    and (every at, share in shares { 0 <= share <= takers[at].room })
    and every from in 0..takers.size {
      every to in 0..takers.size {
        if shares[from] > 0 and shares[to] < takers[to].room {
          last_cost(takers[from], shares[from]) <= next_cost(takers[to], shares[to])
        }
      }
    }
}

// The counter's last person cost no more than the price, and its next would cost no less. That's
// for the kind of count that's sharing. Otherwise a 0 takes nothing, and another count takes all it
// can.
spec fn is_content(flow: Flow, gap: Int, share: Int, raises_zeros: Bool, price: Int) -> Bool {
  is_full = share == room(flow, gap) and share < gap.abs()
  0 <= share <= room(flow, gap)
    and if (flow.reading.count == 0) == raises_zeros {
      (share == 0 or weight_of(flow) * (2 * share - 1) <= price)
        and (is_full or price <= weight_of(flow) * (2 * share + 1))
    } else if raises_zeros {
      is_full
    } else {
      share == 0
    }
}

spec data Price { raises_zeros: Bool, cost: Int }

spec fn is_price(flows: [Flow], gap: Int, shares: [Int], price: Price) -> Bool {
  price.cost >= 0 and shares.size == flows.size and every at, flow in flows {
    is_content(flow, gap, shares[at], price.raises_zeros, price.cost)
  }
}

spec fn has_price(flows: [Flow], gap: Int, shares: [Int]) -> Bool {
  any price: Price { is_price(flows, gap, shares, price) }
}

// Returns the cost of the dearest person that the first `done` counters took.
spec fn dearest(takers: [Taker], shares: [Int], done: Int) -> Int {
  require 0 <= done <= takers.size and shares.size == takers.size
  claim result >= 0
  claim every at in 0..done { last_cost(takers[at], shares[at]) <= result }
  claim result == 0 or any at in 0..done {
    shares[at] > 0 and last_cost(takers[at], shares[at]) == result
  }

  if done == 0 { return 0 }
  max(dearest(takers, shares, done - 1), last_cost(takers[done - 1], shares[done - 1]))
}

// At the cost of the dearest person taken, no counter would rather take more or fewer.
proof fn others_have_price(flows: [Flow], gap: Int, others: [Taker], shares: [Int]) {
  require are_takers_of(flows, gap, false, others) and is_sharing(gap.abs(), others, shares)
  claim has_price(flows, gap, shares)

  spec price = Price { raises_zeros: false, cost: dearest(others, shares, others.size) }
  prove is_price(flows, gap, shares, price)
}

proof fn zeros_have_price(
  flows: [Flow],
  gap: Int,
  others: [Taker],
  zeros: [Taker],
  raised: [Int],
  shares: [Int],
) {
  spec left_over = gap.abs() - others.sum(taker => taker.room)

  require are_takers_of(flows, gap, false, others) and are_takers_of(flows, gap, true, zeros)
  require left_over > 0 and is_sharing(left_over, zeros, raised) and shares.size == flows.size
  require every at, share in shares { share == others[at].room + raised[at] }

  claim shares.sum() == gap.abs() and has_price(flows, gap, shares)

  spec price = Price { raises_zeros: true, cost: dearest(zeros, raised, zeros.size) }
  prove every at in 0..flows.size { others[at].room < gap.abs() }
  prove is_price(flows, gap, shares, price)
}

proof fn square_is_above_tangent(weight: Int, share: Int, other: Int, price: Int) {
  require weight >= 1 and price >= 0
  require other >= share or share == 0 or weight * (2 * share - 1) <= price
  require other <= share or price <= weight * (2 * share + 1)
  claim weight * other * other - weight * share * share >= price * (other - share)
}

// Changing the flow from `rise` to `other` takes at least this much for each person that it adds.
spec fn pays(flow: Flow, rise: Int, other: Int, invents: Int, costs: Int) -> Bool {
  (
    flow_invented(flow, other) - flow_invented(flow, rise),
    flow_cost(flow, other) - flow_cost(flow, rise),
  ) >= (invents * (other - rise), costs * (other - rise))
}

spec fn invents_at(gap: Int, price: Price) -> Int {
  if price.raises_zeros { toward(gap, 1) } else { 0 }
}

// A content counter can't move the load any other way for less than the price.
proof fn flow_pays_price(flow: Flow, gap: Int, share: Int, price: Price, rise: Int, other: Int) {
  require price.cost >= 0 and is_content(flow, gap, share, price.raises_zeros, price.cost)
  require not flow.closes_for_free(gap)
  require rise == flow.change() + toward(gap, share) and allows(flow, 0, other)
  claim pays(flow, rise, other, invents_at(gap, price), toward(gap, price.cost))

  if flow.reading.count is none or flow.reading.reliability == :exact { return }
  if (flow.reading.count == 0) != price.raises_zeros { return }
  spec moved = toward(gap, other - flow.change())
  square_is_above_tangent(weight_of(flow), share, moved, price.cost)
  prove toward(gap, price.cost) * (other - rise) == price.cost * (moved - share)
}

proof fn loads_pay_price(flows: [Flow], loads: [Int], other: [Int], invents: Int, costs: Int) {
  require loads.size == flows.size + 1 and other.size == loads.size and other[0] == loads[0]
  require every at, flow in flows {
    pays(flow, loads[at + 1] - loads[at], other[at + 1] - other[at], invents, costs)
  }

  spec added = other[flows.size] - loads[flows.size]
  claim (invented(flows, other) - invented(flows, loads), cost(flows, other) - cost(flows, loads))
    >= (invents * added, costs * added)

  spec size = flows.size
  if size > 0 {
    loads_pay_price(flows[..size - 1], loads[..size], other[..size], invents, costs)
  }
}

proof fn priced_is_no_worse(
  flows: [Flow],
  gap: Int,
  shares: [Int],
  price: Price,
  loads: [Int],
  other: [Int],
) {
  require loads.size == flows.size + 1 and connects(flows, loads[0], loads[flows.size], other)
  require is_price(flows, gap, shares, price) and not has_free_flow(flows, gap)
  require every at, flow in flows {
    loads[at + 1] - loads[at] == flow.change() + toward(gap, shares[at])
  }

  claim is_no_worse(flows, loads, other)

  spec invents = invents_at(gap, price)
  spec costs = toward(gap, price.cost)
  prove every at, flow in flows {
    pays(flow, loads[at + 1] - loads[at], other[at + 1] - other[at], invents, costs)
  } by {
    flow_pays_price(
      flow,
      gap,
      shares[at],
      price,
      loads[at + 1] - loads[at],
      other[at + 1] - other[at],
    )
  }

  loads_pay_price(flows, loads, other, invents, costs)
}

proof fn sharing_is_best(
  flows: [Flow],
  start: Int,
  end: Int,
  gap: Int,
  shares: [Int],
  loads: [Int],
) {
  require connects(flows, start, end, loads)
  require has_price(flows, gap, shares) and not has_free_flow(flows, gap)
  require every at, flow in flows {
    loads[at + 1] - loads[at] == flow.change() + toward(gap, shares[at])
  }

  claim is_best_connection(flows, start, end, loads)

  prove every price: Price {
    if is_price(flows, gap, shares, price) { is_best_connection(flows, start, end, loads) }
  } by {
    prove every other: Candidate {
      if connects(flows, start, end, other.loads) { is_no_worse(flows, loads, other.loads) }
    } by {
      priced_is_no_worse(flows, gap, shares, price, loads, other.loads)
    }
  }
}

proof fn free_is_best(flows: [Flow], start: Int, end: Int, loads: [Int]) {
  require connects(flows, start, end, loads)
  require every at, flow in flows {
    flow_cost(flow, loads[at + 1] - loads[at]) == 0
      and flow_invented(flow, loads[at + 1] - loads[at]) == 0
  }

  claim is_best_connection(flows, start, end, loads)

  prove every other: Candidate {
    if connects(flows, start, end, other.loads) { is_no_worse(flows, loads, other.loads) }
  } by {
    loads_pay_price(flows, loads, other.loads, 0, 0)
  }
}

// Two rises cost no more if they're drawn toward each other.
proof fn flow_cost_is_convex(flow: Flow, a: Int, b: Int, c: Int, d: Int) {
  require c + d == a + b and min(a, b) <= c <= max(a, b)
  claim flow_cost(flow, c) + flow_cost(flow, d) <= flow_cost(flow, a) + flow_cost(flow, b)

  if flow.reading.reliability is :weighted(weight) { prove (c - a) * (b - c) >= 0 }
}

// `lower` is the lesser of `other` and the loads raised by `lift`, and `upper` has what's left.
spec fn is_uncrossing(loads: [Int], other: [Int], lift: Int, lower: [Int], upper: [Int]) -> Bool {
  other.size == loads.size
    and lower.size == loads.size
    and upper.size == loads.size
    and every at in 0..loads.size {
      lower[at] == min(other[at], loads[at] + lift)
        and upper[at] == max(other[at] - lift, loads[at])
    }
}

proof fn uncrossing_costs_no_more(
  flows: [Flow],
  loads: [Int],
  other: [Int],
  lift: Int,
  lower: [Int],
  upper: [Int],
) {
  require loads.size == flows.size + 1 and is_uncrossing(loads, other, lift, lower, upper)
  claim cost(flows, lower) + cost(flows, upper) <= cost(flows, loads) + cost(flows, other)
  claim invented(flows, lower) + invented(flows, upper)
    == invented(flows, loads) + invented(flows, other)

  spec size = flows.size
  if size == 0 { return }
  uncrossing_costs_no_more(
    flows[..size - 1],
    loads[..size],
    other[..size],
    lift,
    lower[..size],
    upper[..size],
  )
  flow_cost_is_convex(
    flows[size - 1],
    loads[size] - loads[size - 1],
    other[size] - other[size - 1],
    lower[size] - lower[size - 1],
    upper[size] - upper[size - 1],
  )
}

proof fn cost_splits(flows: [Flow], loads: [Int], at: Int) {
  require loads.size == flows.size + 1 and 0 <= at <= flows.size
  claim cost(flows, loads) == cost(flows[..at], loads[..at + 1]) + cost(flows[at..], loads[at..])
  claim invented(flows, loads)
    == invented(flows[..at], loads[..at + 1]) + invented(flows[at..], loads[at..])

  if at < flows.size {
    cost_splits(flows[..flows.size - 1], loads[..flows.size], at)
  }
}

proof fn best_is_no_worse(flows: [Flow], start: Int, end: Int, loads: [Int], other: Candidate) {
  require is_best(flows, start, end, loads) and is_correction(flows, start, end, other.loads)
  claim is_no_worse(flows, loads, other.loads)
}

proof fn best_connection_is_no_worse(
  flows: [Flow],
  start: Int,
  end: Int,
  loads: [Int],
  other: Candidate,
) {
  require is_best_connection(flows, start, end, loads) and connects(flows, start, end, other.loads)
  claim is_no_worse(flows, loads, other.loads)
}

proof fn halves_are_no_worse(
  flows: [Flow],
  start: Int,
  end: Int,
  loads: [Int],
  lowest: Int,
  before: [Int],
  after: [Int],
  other: [Int],
) {
  require shows_split(flows, start, end, loads, lowest)
  require is_best(flows[..lowest], start, 0, before) and is_best(flows[lowest..], 0, end, after)
  require is_correction(flows, start, end, other)
  claim (
    invented(flows[..lowest], before) + invented(flows[lowest..], after),
    cost(flows[..lowest], before) + cost(flows[lowest..], after),
  ) <= (invented(flows, other), cost(flows, other))

  spec lift = -loads[lowest]
  spec lower = range_list(0, loads.size).map(at => min(other[at], loads[at] + lift))
  spec upper = range_list(0, loads.size).map(at => max(other[at] - lift, loads[at]))
  uncrossing_costs_no_more(flows, loads, other, lift, lower, upper)
  best_connection_is_no_worse(flows, start, loads[flows.size], loads, Candidate { loads: upper })

  // `upper` is no better than the loads, which leaves `lower` no worse than `other`.
  prove is_correction(flows, start, end, lower) and lower[lowest] == 0
  cost_splits(flows, lower, lowest)

  // `lower` is empty at `lowest`, so its first half is a correction.
  best_is_no_worse(flows[..lowest], start, 0, before, Candidate { loads: lower[..lowest + 1] })

  // That goes for the second half too.
  best_is_no_worse(flows[lowest..], 0, end, after, Candidate { loads: lower[lowest..] })
}

proof fn halves_are_best(
  flows: [Flow],
  start: Int,
  end: Int,
  loads: [Int],
  lowest: Int,
  before: [Int],
  after: [Int],
) {
  require shows_split(flows, start, end, loads, lowest)
  require connects(flows[..lowest], start, 0, before) and connects(flows[lowest..], 0, end, after)
  require is_best(flows[..lowest], start, 0, before) and is_best(flows[lowest..], 0, end, after)
  claim is_best(flows, start, end, before + after[1..])

  spec joined = before + after[1..]
  cost_splits(flows, joined, lowest)
  prove every other: Candidate {
    if is_correction(flows, start, end, other.loads) { is_no_worse(flows, joined, other.loads) }
  } by {
    halves_are_no_worse(flows, start, end, loads, lowest, before, after, other.loads)
  }
}
