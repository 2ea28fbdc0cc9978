// Corrects a whole trip. Its head counts cut it into stretches, which are corrected separately.
// The terms in the claims are defined in specs/balancing.stet.
import ./stretches { Flow }
import ./trips { Reading, Stop }

part filling, specs/balancing, proofs/balancing, proofs/best_trip, proofs/filling

// The corrected counts at a stop, and the load as the boat leaves it.
pub data Call { off: Int, on: Int, load: Int }

pub type Contradiction =
  | left_aboard(people: Int)               // The head count at the last stop isn't 0.
  | exact_counts(first: Size, last: Size)  // These stops can't join the known loads around them.

// Returns the cheapest correction that leaves counts of 0 alone, or if none does, the cheapest that
// adds the fewest people to them. Changing a count by n costs n * n times its weight, and filling a
// missing one costs nothing. Of the ways to fill those, it takes the lowest loads.
pub fn correct(stops: [Stop]) -> List<Call> {
  claim terminates
  claim if succeeds { is_correction(stops, result) }
  claim if succeeds { is_best(stops, result) }
  claim if succeeds { spares_zeros(stops, result) }
  claim if succeeds { is_lowest(stops, result) }
  claim if can_be_corrected(stops) { succeeds }
  claim if fails Contradiction(reason) { is_reason(stops, reason) }
  claim if fails Contradiction(reason) { is_first_reason(stops, reason) }

  // Consistent counts are left untouched. The first claim is about the counts' own sums, so it
  // doesn't rely on `is_correction`, and the second lets a blank be any number. Each has its own
  // proof, for the reason that's given at `adds_up`.
  claim if is_consistent(stops) { succeeds and is_untouched(stops, result) }
  claim if can_be_filled(stops) { succeeds and is_untouched(stops, result) }

  // As many people get off as got on, and those who get off had got on at an earlier stop.
  claim if succeeds { result.sum(call => call.on) == result.sum(call => call.off) }
  claim if succeeds {
    every at in 0..result.size {
      result[..at + 1].sum(call => call.off) <= result[..at].sum(call => call.on)
    }
  }

  var calls = List<Call>(), start = 0
  for last, stop in stops {
    // The calls so far correct the stretches that have ended, and leave `start` people aboard.
    invariant calls.size <= last and start >= 0 and start == arriving(calls, calls.size, 0)
    invariant could_happen(stops[..calls.size], 0, calls)
    invariant meets_head_counts(stops[..calls.size], calls)
    invariant every at in calls.size..last { stops[at].head_count is none }
    invariant if last == stops.size { calls.size == last and start == 0 }
    invariant is_best_so_far(stops, calls)
    invariant calls.size == 0
      or calls.size == stops.size
      or stops[calls.size - 1].head_count == start
    invariant if is_consistent(stops) { is_untouched(stops[..calls.size], calls) }

    prove can_begin(stops, calls.size)

    // The last stretch runs to the end, where nobody is left aboard.
    is_end = last == stops.size - 1
    if stop.head_count is none and not is_end { continue }
    end = stop.head_count else 0
    if is_end and end > 0 { fail Contradiction.left_aboard(end) }

    first = calls.size
    proof stretch_can_be_corrected(stops, first, last, start, end)
    proof stretch_adds_up(stops, first, last, start, end)
    stretch = correct_stretch(stops[first..last + 1], start, end)
      else fail Contradiction.exact_counts(first, last)
    proof stays_best(stops, last, start, end, calls, stretch)
    calls.append(stretch)
    start = end
  }

  lowest = lowest_filling(stops, calls)
  proof loads_add_up(stops, lowest)
  proof best_is_untouched(stops, lowest)
  proof best_spares_zeros(stops, lowest)
  lowest
}

fn correct_stretch(stops: [Stop], start: Int, end: Int) -> List<Call>? {
  proved require start >= 0 and end >= 0
  claim if result is some(calls) { goes_between(stops, start, end, calls) }
  claim if result is some(calls) { is_best_between(stops, start, end, calls) }
  claim if can_go_between(stops, start, end) { result is not none }
  claim if adds_up(stops, start, end) { result is some(calls) and is_untouched(stops, calls) }

  flows = flows_of(stops)
  proof flows_can_be_corrected(stops, start, end, flows)
  proof flows_are_consistent(stops, start, end, flows)
  loads = try stretches.settle(flows, start, end)
  calls = List.filled_by(stops.size, at => Call {
    off: loads[2 * at] - loads[2 * at + 1],
    on: loads[2 * at + 2] - loads[2 * at + 1],
    load: loads[2 * at + 2],
  })

  proof calls_are_best(stops, start, end, flows, loads, calls)
  calls
}

// Returns each stop's departures and then its boardings.
fn flows_of(stops: [Stop]) -> List<Flow> {
  claim are_flows_of(stops, result)

  var flows = List<Flow>()
  for stop in stops {
    flows.push(Flow { direction: :off, reading: stop.off })
    flows.push(Flow { direction: :on, reading: stop.on })
  }

  flows
}
