// Corrects a whole trip. Its head counts cut it into stretches, which are corrected separately.
import ./stretches { Flow }
import ./trips { Reading, Stop }

part filling, proofs/balancing, proofs/cheapest_trip, proofs/filling

// The corrected counts at a stop, and the load as the boat leaves it.
pub data Call { off: Int, on: Int, load: Int }

pub type Contradiction =
  | left_aboard(people: Int)               // The head count at the last stop isn't 0.
  | exact_counts(first: Size, last: Size)  // These stops can't join the known loads around them.

spec fn arriving(calls: [Call], at: Int, start: Int) -> Int {
  if at == 0 { start } else { calls[at - 1].load }
}

spec fn respects(reading: Reading, people: Int) -> Bool {
  people >= 0 and (reading.reliability != :exact or trips.agrees(reading, people))
}

// The calls could have happened at these stops, on a boat that began with `start` people.
spec fn could_happen(stops: [Stop], start: Int, calls: [Call]) -> Bool {
  calls.size == stops.size and every at, call in calls {
    respects(stops[at].off, call.off)
      and respects(stops[at].on, call.on)
      and call.off <= arriving(calls, at, start)
      and call.load == arriving(calls, at, start) - call.off + call.on
  }
}

spec fn meets_head_counts(stops: [Stop], calls: [Call]) -> Bool {
  every at, stop in stops { stop.head_count is none or stop.head_count == calls[at].load }
}

// What any correction of a trip has to be. The boat starts empty and ends empty.
pub spec fn is_correction(stops: [Stop], calls: [Call]) -> Bool {
  could_happen(stops, 0, calls)
    and meets_head_counts(stops, calls)
    and arriving(calls, calls.size, 0) == 0
}

pub spec fn can_be_corrected(stops: [Stop]) -> Bool {
  any calls: List<Call> { is_correction(stops, calls) }
}

// The contradiction is real. If it names stops, they run from one known load to the next.
spec fn is_reason(stops: [Stop], reason: Contradiction) -> Bool {
  match reason {
    :left_aboard(people) => people > 0 and stops.last() is some(stop) and stop.head_count == people
    :exact_counts(first, last) => {
      if first > last or last >= stops.size { return false }
      start = if first == 0 { 0 } else { stops[first - 1].head_count else 0 }
      end = stops[last].head_count else 0
      is_stretch(stops, first, last, start, end)
        and (every at in first..last { stops[at].head_count is none })
        and not can_go_between(stops[first..last + 1], start, end)
    }
  }
}

// The trip could have got through its first `count` stops, and met all of their head counts.
spec fn can_begin(stops: [Stop], count: Int) -> Bool {
  0 <= count <= stops.size and any calls: List<Call> {
    could_happen(stops[..count], 0, calls) and meets_head_counts(stops[..count], calls)
  }
}

// Every head count before the contradiction's last stop can be met, all in one correction.
spec fn is_first_reason(stops: [Stop], reason: Contradiction) -> Bool {
  end = match reason {
    :left_aboard(_) => stops.size - 1
    :exact_counts(_, last) => Int(last)
  }

  end < stops.size and any first in 0..=end {
    can_begin(stops, first) and every at in first..end { stops[at].head_count is none }
  }
}

// Adds up the cost of the change at every counter.
spec fn cost(stops: [Stop], calls: [Call]) -> Int {
  if stops.size == 0 or calls.size != stops.size { return 0 }
  last = stops.size - 1
  cost(stops[..last], calls[..last])
    + trips.cost_of(stops[last].off, calls[last].off)
    + trips.cost_of(stops[last].on, calls[last].on)
}

// Adds up the people who are added to counts of 0.
spec fn invented(stops: [Stop], calls: [Call]) -> Int {
  if stops.size == 0 or calls.size != stops.size { return 0 }
  last = stops.size - 1
  invented(stops[..last], calls[..last])
    + trips.invented_by(stops[last].off, calls[last].off)
    + trips.invented_by(stops[last].on, calls[last].on)
}

// The calls invent fewer people than the others do, or as many at no more cost.
spec fn is_no_worse(stops: [Stop], calls: [Call], other: [Call]) -> Bool {
  (invented(stops, calls), cost(stops, calls)) <= (invented(stops, other), cost(stops, other))
}

spec fn is_cheapest(stops: [Stop], calls: [Call]) -> Bool {
  every other: List<Call> {
    if is_correction(stops, other) { is_no_worse(stops, calls, other) }
  }
}

// Nobody gets off or on where a counter saw nobody.
spec fn leaves_zeros(stops: [Stop], calls: [Call]) -> Bool {
  calls.size == stops.size and every at, stop in stops {
    (stop.off.count != 0 or calls[at].off == 0) and (stop.on.count != 0 or calls[at].on == 0)
  }
}

// If any correction leaves the zeros alone, so do these calls, and they cost no more than it does.
spec fn spares_zeros(stops: [Stop], calls: [Call]) -> Bool {
  every other: List<Call> {
    if is_correction(stops, other) and leaves_zeros(stops, other) {
      leaves_zeros(stops, calls) and cost(stops, calls) <= cost(stops, other)
    }
  }
}

spec fn net_boardings(stops: [Stop]) -> Int {
  stops.sum(stop => stop.on.recorded() - stop.off.recorded())
}

// As they were recorded, the totals agree, nobody leaves who wasn't aboard, and the counts give
// each head count.
pub spec fn is_consistent(stops: [Stop]) -> Bool {
  net_boardings(stops) == 0 and every at, stop in stops {
    stop.off.recorded() <= net_boardings(stops[..at])
      and (stop.head_count is none or stop.head_count == net_boardings(stops[..at + 1]))
  }
}

pub spec fn is_untouched(stops: [Stop], calls: [Call]) -> Bool {
  calls.size == stops.size and every at, stop in stops {
    trips.agrees(stop.off, calls[at].off) and trips.agrees(stop.on, calls[at].on)
  }
}

// The blanks can be filled so that the trip is consistent.
spec fn can_be_filled(stops: [Stop]) -> Bool {
  any calls: List<Call> { is_correction(stops, calls) and is_untouched(stops, calls) }
}

spec fn are_flows_of(stops: [Stop], flows: [Flow]) -> Bool {
  flows.size == 2 * stops.size and every at, stop in stops {
    flows[2 * at] == Flow { direction: :off, reading: stop.off }
      and flows[2 * at + 1] == Flow { direction: :on, reading: stop.on }
  }
}

// Returns each stop's departures and then its boardings.
fn flows_of(stops: [Stop]) -> List<Flow> {
  claim are_flows_of(stops, result)

  var flows = List<Flow>()
  for stop in stops {
    flows.push(Flow { direction: :off, reading: stop.off })
    flows.push(Flow { direction: :on, reading: stop.on })
  }

  flows
}

fn correct_stretch(stops: [Stop], start: Int, end: Int) -> List<Call>? {
  proved require start >= 0 and end >= 0
  claim if result is some(calls) { goes_between(stops, start, end, calls) }
  claim if result is some(calls) { is_cheapest_between(stops, start, end, calls) }
  claim if can_go_between(stops, start, end) { result is not none }
  claim if adds_up(stops, start, end) { result is some(calls) and is_untouched(stops, calls) }

  flows = flows_of(stops)
  proof flows_can_be_corrected(stops, start, end, flows)
  proof flows_are_consistent(stops, start, end, flows)
  loads = try stretches.settle(flows, start, end)
  calls = List.filled_by(stops.size, at => Call {
    off: loads[2 * at] - loads[2 * at + 1],
    on: loads[2 * at + 2] - loads[2 * at + 1],
    load: loads[2 * at + 2],
  })

  proof calls_are_cheapest(stops, start, end, flows, loads, calls)
  calls
}

// Returns the cheapest correction that leaves counts of 0 alone, or if none does, the cheapest that
// adds the fewest people to them. Changing a count by n costs n * n times its weight, and filling a
// missing one costs nothing. Of the ways to fill those, it takes the lowest loads.
pub fn correct(stops: [Stop]) -> List<Call> {
  claim terminates
  claim if succeeds { is_correction(stops, result) }
  claim if succeeds { is_cheapest(stops, result) }
  claim if succeeds { spares_zeros(stops, result) }
  claim if succeeds { is_lowest(stops, result) }
  claim if can_be_corrected(stops) { succeeds }
  claim if fails Contradiction(reason) { is_reason(stops, reason) }
  claim if fails Contradiction(reason) { is_first_reason(stops, reason) }
  claim if is_consistent(stops) { succeeds and is_untouched(stops, result) }
  claim if can_be_filled(stops) { succeeds and is_untouched(stops, result) }

  // As many people get off as got on, and those who get off had got on at an earlier stop.
  claim if succeeds { result.sum(call => call.on) == result.sum(call => call.off) }
  claim if succeeds {
    every at in 0..result.size {
      result[..at + 1].sum(call => call.off) <= result[..at].sum(call => call.on)
    }
  }

  var calls = List<Call>(), start = 0
  for last, stop in stops {
    // The calls so far correct the stretches that have ended, and leave `start` people aboard.
    invariant calls.size <= last and start >= 0 and start == arriving(calls, calls.size, 0)
    invariant could_happen(stops[..calls.size], 0, calls)
    invariant meets_head_counts(stops[..calls.size], calls)
    invariant every at in calls.size..last { stops[at].head_count is none }
    invariant if last == stops.size { calls.size == last and start == 0 }
    invariant is_cheapest_so_far(stops, calls)
    invariant calls.size == 0
      or calls.size == stops.size
      or stops[calls.size - 1].head_count == start
    invariant if is_consistent(stops) { is_untouched(stops[..calls.size], calls) }

    prove can_begin(stops, calls.size)

    // The last stretch runs to the end, where nobody is left aboard.
    is_end = last == stops.size - 1
    if stop.head_count is none and not is_end { continue }
    end = stop.head_count else 0
    if is_end and end > 0 { fail Contradiction.left_aboard(end) }

    first = calls.size
    proof stretch_can_be_corrected(stops, first, last, start, end)
    proof stretch_adds_up(stops, first, last, start, end)
    stretch = correct_stretch(stops[first..last + 1], start, end)
      else fail Contradiction.exact_counts(first, last)
    proof stays_cheapest(stops, last, start, end, calls, stretch)
    calls.append(stretch)
    start = end
  }

  lowest = lowest_filling(stops, calls)
  proof loads_add_up(stops, lowest)
  proof cheapest_is_untouched(stops, lowest)
  proof cheapest_spares_zeros(stops, lowest)
  lowest
}

spec fn has_no_blanks(stops: [Stop]) -> Bool {
  every stop in stops { stop.off.count is not none and stop.on.count is not none }
}

// A count that was missing has no change.
fn size_of_change(reading: Reading, people: Int) -> Int {
  if reading.count is some(counted) { (people - counted).abs() } else { 0 }
}

// Adds up the changes to the counts that were given, ignoring their signs.
pub fn correction_size(stops: [Stop], calls: [Call]) -> Int {
  proved require is_correction(stops, calls)
  claim (result == 0) == is_untouched(stops, calls)

  // A boat can't be emptied or filled by a small correction.
  claim if has_no_blanks(stops) {
    every at, call in calls { (call.load - net_boardings(stops[..at + 1])).abs() <= result }
  }

  var total = 0
  for at, stop in stops {
    total += size_of_change(stop.off, calls[at].off) + size_of_change(stop.on, calls[at].on)
  }

  total
}
