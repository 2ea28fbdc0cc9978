// Why no correction of a stretch is cheaper than the one that `settle` finds.
//
// `spread` is cheapest because there's one price of a person at which every counter is content with
// its share. That price is 0 if a missing count takes the gap. Splitting at the lowest load loses
// nothing, because any correction can be made to empty there at no extra cost.
part of stretches

spec fn toward(gap: Int, people: Int) -> Int {
  if gap > 0 { people } else { -people }
}

// What the last person of a share costs, and what one more would.
spec fn last_cost(taker: Taker, share: Int) -> Int { taker.weight * (2 * share - 1) }
spec fn next_cost(taker: Taker, share: Int) -> Int { taker.weight * (2 * share + 1) }

// This is what `shares.split` claims.
spec fn is_sharing(people: Int, takers: [Taker], portions: [Int]) -> Bool {
  portions.size == takers.size
    and portions.sum() == people
    and (every at, portion in portions { 0 <= portion <= takers[at].room })
    and every from in 0..takers.size {
      every to in 0..takers.size {
        if portions[from] > 0 and portions[to] < takers[to].room {
          last_cost(takers[from], portions[from]) <= next_cost(takers[to], portions[to])
        }
      }
    }
}

// The counter's last person cost no more than the price, and its next would cost no less.
spec fn is_content(taker: Taker, share: Int, people: Int, price: Int) -> Bool {
  (share == 0 or last_cost(taker, share) <= price)
    and (share == taker.room and share < people or price <= next_cost(taker, share))
}

// Returns the cost of the dearest person that the first `done` counters took.
spec fn dearest(takers: [Taker], portions: [Int], done: Int) -> Int {
  require 0 <= done <= takers.size and portions.size == takers.size
  claim result >= 0
  claim every at in 0..done { last_cost(takers[at], portions[at]) <= result }
  claim result == 0 or any at in 0..done {
    portions[at] > 0 and last_cost(takers[at], portions[at]) == result
  }

  if done == 0 { return 0 }
  max(dearest(takers, portions, done - 1), last_cost(takers[done - 1], portions[done - 1]))
}

proof fn square_is_above_tangent(weight: Int, share: Int, other: Int, price: Int) {
  require weight >= 1 and price >= 0
  require other >= share or share == 0 or weight * (2 * share - 1) <= price
  require other <= share or price <= weight * (2 * share + 1)
  claim weight * other * other - weight * share * share >= price * (other - share)
}

// A content counter can't move the load any other way for less than the price.
proof fn flow_pays_price(
  flow: Flow,
  gap: Int,
  taker: Taker,
  share: Int,
  price: Int,
  rise: Int,
  other: Int,
) {
  require taker.room == room(flow, gap) and 0 <= share <= taker.room and price >= 0
  require flow.reading.reliability is not :weighted(_)
    or flow.reading.reliability == :weighted(taker.weight)
  require is_content(taker, share, gap.abs(), price) and not flow.closes_for_free(gap)
  require rise == flow.change() + toward(gap, share) and allows(flow, 0, other)
  claim flow_cost(flow, other) - flow_cost(flow, rise) >= toward(gap, price) * (other - rise)

  if flow.reading.count is none or flow.reading.reliability == :exact { return }
  spec moved = toward(gap, other - flow.change())
  square_is_above_tangent(taker.weight, share, moved, price)
  prove flow_cost(flow, other) == taker.weight * moved * moved
  prove flow_cost(flow, rise) == taker.weight * share * share
  prove toward(gap, price) * (other - rise) == price * (moved - share)
}

proof fn loads_pay_price(flows: [Flow], loads: [Int], other: [Int], price: Int) {
  require loads.size == flows.size + 1 and other.size == loads.size and other[0] == loads[0]
  require every at in 0..flows.size {
    flow_cost(flows[at], other[at + 1] - other[at])
        - flow_cost(flows[at], loads[at + 1] - loads[at])
      >= price * ((other[at + 1] - other[at]) - (loads[at + 1] - loads[at]))
  }

  claim cost(flows, other) - cost(flows, loads) >= price * (other[flows.size] - loads[flows.size])

  spec size = flows.size
  if size > 0 {
    loads_pay_price(flows[..size - 1], loads[..size], other[..size], price)
  }
}

proof fn sharing_is_cheapest(
  flows: [Flow],
  start: Int,
  end: Int,
  gap: Int,
  takers: [Taker],
  portions: [Int],
  loads: [Int],
) {
  require connects(flows, start, end, loads) and takers.size == flows.size
  require is_sharing(gap.abs(), takers, portions) and not has_free_flow(flows, gap)
  require every at, flow in flows {
    takers[at].room == room(flow, gap)
      and (flow.reading.reliability == :exact
        or flow.reading.reliability == :weighted(takers[at].weight))
      and loads[at + 1] - loads[at] == flow.change() + toward(gap, portions[at])
  }

  claim is_cheapest_connection(flows, start, end, loads)

  spec price = dearest(takers, portions, takers.size)

  // At the cost of the dearest person taken, no counter would rather take more or fewer.
  prove every at in 0..takers.size { is_content(takers[at], portions[at], gap.abs(), price) }
  prove every other: Candidate {
    if connects(flows, start, end, other.loads) { cost(flows, loads) <= cost(flows, other.loads) }
  } by {
    prove every at in 0..flows.size {
      flow_cost(flows[at], other.loads[at + 1] - other.loads[at])
          - flow_cost(flows[at], loads[at + 1] - loads[at])
        >= toward(gap, price)
          * ((other.loads[at + 1] - other.loads[at]) - (loads[at + 1] - loads[at]))
    } by {
      flow_pays_price(
        flows[at],
        gap,
        takers[at],
        portions[at],
        price,
        loads[at + 1] - loads[at],
        other.loads[at + 1] - other.loads[at],
      )
    }

    loads_pay_price(flows, loads, other.loads, toward(gap, price))
  }
}

proof fn free_is_cheapest(flows: [Flow], start: Int, end: Int, loads: [Int]) {
  require connects(flows, start, end, loads)
  require every at, flow in flows { flow_cost(flow, loads[at + 1] - loads[at]) == 0 }
  claim is_cheapest_connection(flows, start, end, loads)

  prove every other: Candidate {
    if connects(flows, start, end, other.loads) { cost(flows, loads) <= cost(flows, other.loads) }
  } by {
    loads_pay_price(flows, loads, other.loads, 0)
  }
}

// Two rises cost no more if they're drawn toward each other.
proof fn flow_cost_is_convex(flow: Flow, a: Int, b: Int, c: Int, d: Int) {
  require c + d == a + b and min(a, b) <= c <= max(a, b)
  claim flow_cost(flow, c) + flow_cost(flow, d) <= flow_cost(flow, a) + flow_cost(flow, b)

  if flow.reading.reliability is :weighted(weight) { prove (c - a) * (b - c) >= 0 }
}

// `lower` is the lesser of `other` and the loads raised by `lift`, and `upper` has what's left.
spec fn is_uncrossing(loads: [Int], other: [Int], lift: Int, lower: [Int], upper: [Int]) -> Bool {
  other.size == loads.size
    and lower.size == loads.size
    and upper.size == loads.size
    and every at in 0..loads.size {
      lower[at] == min(other[at], loads[at] + lift)
        and upper[at] == max(other[at] - lift, loads[at])
    }
}

proof fn uncrossing_costs_no_more(
  flows: [Flow],
  loads: [Int],
  other: [Int],
  lift: Int,
  lower: [Int],
  upper: [Int],
) {
  require loads.size == flows.size + 1 and is_uncrossing(loads, other, lift, lower, upper)
  claim cost(flows, lower) + cost(flows, upper) <= cost(flows, loads) + cost(flows, other)

  spec size = flows.size
  if size == 0 { return }
  uncrossing_costs_no_more(
    flows[..size - 1],
    loads[..size],
    other[..size],
    lift,
    lower[..size],
    upper[..size],
  )
  flow_cost_is_convex(
    flows[size - 1],
    loads[size] - loads[size - 1],
    other[size] - other[size - 1],
    lower[size] - lower[size - 1],
    upper[size] - upper[size - 1],
  )
}

proof fn cost_splits(flows: [Flow], loads: [Int], at: Int) {
  require loads.size == flows.size + 1 and 0 <= at <= flows.size
  claim cost(flows, loads) == cost(flows[..at], loads[..at + 1]) + cost(flows[at..], loads[at..])

  if at < flows.size {
    cost_splits(flows[..flows.size - 1], loads[..flows.size], at)
  }
}

proof fn is_no_dearer(flows: [Flow], start: Int, end: Int, loads: [Int], other: Candidate) {
  require is_cheapest(flows, start, end, loads) and is_correction(flows, start, end, other.loads)
  claim cost(flows, loads) <= cost(flows, other.loads)
}

proof fn connection_is_no_dearer(
  flows: [Flow],
  start: Int,
  end: Int,
  loads: [Int],
  other: Candidate,
) {
  require is_cheapest_connection(flows, start, end, loads)
    and connects(flows, start, end, other.loads)
  claim cost(flows, loads) <= cost(flows, other.loads)
}

proof fn halves_are_no_dearer(
  flows: [Flow],
  start: Int,
  end: Int,
  loads: [Int],
  lowest: Int,
  before: [Int],
  after: [Int],
  other: [Int],
) {
  require connects(flows, start, end, loads) and is_cheapest_connection(flows, start, end, loads)
  require 0 <= lowest < loads.size and loads[lowest] < 0
  require every load in loads { load >= loads[lowest] }
  require is_cheapest(flows[..lowest], start, 0, before)
    and is_cheapest(flows[lowest..], 0, end, after)
  require is_correction(flows, start, end, other)
  claim cost(flows[..lowest], before) + cost(flows[lowest..], after) <= cost(flows, other)

  spec lift = -loads[lowest]
  spec lower = range_list(0, loads.size).map(at => min(other[at], loads[at] + lift))
  spec upper = range_list(0, loads.size).map(at => max(other[at] - lift, loads[at]))
  uncrossing_costs_no_more(flows, loads, other, lift, lower, upper)
  connection_is_no_dearer(flows, start, end, loads, Candidate { loads: upper })
  prove is_correction(flows, start, end, lower) and lower[lowest] == 0
  cost_splits(flows, lower, lowest)

  // So `lower` costs no more than `other`, and is empty at `lowest`. Each half of it is a
  // correction.
  is_no_dearer(flows[..lowest], start, 0, before, Candidate { loads: lower[..lowest + 1] })

  // That goes for the second half too.
  is_no_dearer(flows[lowest..], 0, end, after, Candidate { loads: lower[lowest..] })
}

proof fn halves_are_cheapest(
  flows: [Flow],
  start: Int,
  end: Int,
  loads: [Int],
  lowest: Int,
  before: [Int],
  after: [Int],
) {
  require connects(flows, start, end, loads) and is_cheapest_connection(flows, start, end, loads)
  require 0 <= lowest < loads.size and loads[lowest] < 0
  require every load in loads { load >= loads[lowest] }
  require connects(flows[..lowest], start, 0, before) and connects(flows[lowest..], 0, end, after)
  require is_cheapest(flows[..lowest], start, 0, before)
    and is_cheapest(flows[lowest..], 0, end, after)
  claim is_cheapest(flows, start, end, before + after[1..])

  spec joined = before + after[1..]
  cost_splits(flows, joined, lowest)
  prove every other: Candidate {
    if is_correction(flows, start, end, other.loads) {
      cost(flows, joined) <= cost(flows, other.loads)
    }
  } by {
    halves_are_no_dearer(flows, start, end, loads, lowest, before, after, other.loads)
  }
}
