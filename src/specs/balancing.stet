// The terms that the claims on `correct` are written in.
part of balancing

spec fn arriving(calls: [Call], at: Int, start: Int) -> Int {
  if at == 0 { start } else { calls[at - 1].load }
}

spec fn respects(reading: Reading, people: Int) -> Bool {
  people >= 0 and (reading.reliability != :exact or trips.agrees(reading, people))
}

// The calls could have happened at these stops, on a boat that began with `start` people.
spec fn could_happen(stops: [Stop], start: Int, calls: [Call]) -> Bool {
  calls.size == stops.size and every at, call in calls {
    respects(stops[at].off, call.off)
      and respects(stops[at].on, call.on)
      and call.off <= arriving(calls, at, start)
      and call.load == arriving(calls, at, start) - call.off + call.on
  }
}

spec fn meets_head_counts(stops: [Stop], calls: [Call]) -> Bool {
  every at, stop in stops { stop.head_count is none or stop.head_count == calls[at].load }
}

// What any correction of a trip has to be. The boat starts empty and ends empty.
pub spec fn is_correction(stops: [Stop], calls: [Call]) -> Bool {
  could_happen(stops, 0, calls)
    and meets_head_counts(stops, calls)
    and arriving(calls, calls.size, 0) == 0
}

pub spec fn can_be_corrected(stops: [Stop]) -> Bool {
  any calls: List<Call> { is_correction(stops, calls) }
}

// The contradiction is real. If it names stops, they run from one known load to the next.
spec fn is_reason(stops: [Stop], reason: Contradiction) -> Bool {
  match reason {
    :left_aboard(people) => people > 0 and stops.last() is some(stop) and stop.head_count == people
    :exact_counts(first, last) => {
      if first > last or last >= stops.size { return false }
      start = if first == 0 { 0 } else { stops[first - 1].head_count else 0 }
      end = stops[last].head_count else 0
      is_stretch(stops, first, last, start, end)
        and (every at in first..last { stops[at].head_count is none })
        and not can_go_between(stops[first..last + 1], start, end)
    }
  }
}

// The trip could have got through its first `count` stops, and met all of their head counts.
spec fn can_begin(stops: [Stop], count: Int) -> Bool {
  0 <= count <= stops.size and any calls: List<Call> {
    could_happen(stops[..count], 0, calls) and meets_head_counts(stops[..count], calls)
  }
}

// Every head count before the contradiction's last stop can be met, all in one correction.
spec fn is_first_reason(stops: [Stop], reason: Contradiction) -> Bool {
  end = match reason {
    :left_aboard(_) => stops.size - 1
    :exact_counts(_, last) => Int(last)
  }

  end < stops.size and any first in 0..=end {
    can_begin(stops, first) and every at in first..end { stops[at].head_count is none }
  }
}

// Adds up the cost of the change at every counter.
spec fn cost(stops: [Stop], calls: [Call]) -> Int {
  if stops.size == 0 or calls.size != stops.size { return 0 }
  last = stops.size - 1
  cost(stops[..last], calls[..last])
    + trips.cost_of(stops[last].off, calls[last].off)
    + trips.cost_of(stops[last].on, calls[last].on)
}

// Adds up the people who are added to counts of 0.
spec fn invented(stops: [Stop], calls: [Call]) -> Int {
  if stops.size == 0 or calls.size != stops.size { return 0 }
  last = stops.size - 1
  invented(stops[..last], calls[..last])
    + trips.invented_by(stops[last].off, calls[last].off)
    + trips.invented_by(stops[last].on, calls[last].on)
}

// The calls invent fewer people than the others do, or as many at no more cost.
spec fn is_no_worse(stops: [Stop], calls: [Call], other: [Call]) -> Bool {
  (invented(stops, calls), cost(stops, calls)) <= (invented(stops, other), cost(stops, other))
}

// No correction invents fewer people, and none that invents as many is cheaper.
spec fn is_best(stops: [Stop], calls: [Call]) -> Bool {
  every other: List<Call> {
    if is_correction(stops, other) { is_no_worse(stops, calls, other) }
  }
}

// Nobody gets off or on where a counter saw nobody.
spec fn leaves_zeros(stops: [Stop], calls: [Call]) -> Bool {
  calls.size == stops.size and every at, stop in stops {
    (stop.off.count != 0 or calls[at].off == 0) and (stop.on.count != 0 or calls[at].on == 0)
  }
}

// If any correction leaves the zeros alone, so do these calls, and they cost no more than it does.
spec fn spares_zeros(stops: [Stop], calls: [Call]) -> Bool {
  every other: List<Call> {
    if is_correction(stops, other) and leaves_zeros(stops, other) {
      leaves_zeros(stops, calls) and cost(stops, calls) <= cost(stops, other)
    }
  }
}

pub spec fn net_boardings(stops: [Stop]) -> Int {
  stops.sum(stop => stop.on.recorded() - stop.off.recorded())
}

// As they were recorded, the totals agree, nobody leaves who wasn't aboard, and the counts give
// each head count.
pub spec fn is_consistent(stops: [Stop]) -> Bool {
  net_boardings(stops) == 0 and every at, stop in stops {
    stop.off.recorded() <= net_boardings(stops[..at])
      and (stop.head_count is none or stop.head_count == net_boardings(stops[..at + 1]))
  }
}

pub spec fn is_untouched(stops: [Stop], calls: [Call]) -> Bool {
  calls.size == stops.size and every at, stop in stops {
    trips.agrees(stop.off, calls[at].off) and trips.agrees(stop.on, calls[at].on)
  }
}

// The blanks can be filled so that the trip is consistent.
spec fn can_be_filled(stops: [Stop]) -> Bool {
  any calls: List<Call> { is_correction(stops, calls) and is_untouched(stops, calls) }
}
