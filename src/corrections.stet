// A trip with all that the newer correction says of it. Both commands print from this.
import ./balancing { Call, Contradiction }
import ./trips { Capacity, Reading, Stop, Trip }

// A trip has a T, unless its counts contradict each other.
pub type Outcome<T> = corrected(T) | contradictory(Contradiction)

// Each stop has a call and a highest load, which is none if it's unlimited.
pub data Correction { calls: List<Call>, highest_loads: List<Int?>, size: Int }

pub type CorrectedTrip { pub readonly trip: Trip, pub readonly outcome: Outcome<Correction> }
  claim (@outcome is :corrected(_)) == balancing.can_be_corrected(@trip.stops)
  claim if @outcome is :corrected(correction) {
    balancing.is_correction(@trip.stops, correction.calls)
      and correction.calls == balancing.correct(@trip.stops)
  }

  claim if @outcome is :corrected(correction) {
    correction.highest_loads.size == @trip.stops.size
      and every at, load in correction.highest_loads {
        balancing.is_highest(@trip.stops, correction.calls, at, load)
      }
  }

  claim if @outcome is :corrected(correction) {
    correction.size == correction_size(@trip.stops, correction.calls)
  }

pub fn correct(take trip: Trip) -> CorrectedTrip {
  claim result.trip == old trip

  calls = balancing.correct(trip.stops) catch contradiction {
    return CorrectedTrip { trip, outcome: :contradictory(contradiction) }
  }

  highest_loads = balancing.highest_loads(trip.stops, calls)
  size = correction_size(trip.stops, calls)
  CorrectedTrip { trip, outcome: :corrected(Correction { calls, highest_loads, size }) }
}

pub fn CorrectedTrip.is_contradictory(self) -> Bool { @outcome is :contradictory(_) }

spec fn has_no_blanks(stops: [Stop]) -> Bool {
  every stop in stops { stop.off.count is not none and stop.on.count is not none }
}

// A count that was missing has no change.
fn size_of_change(reading: Reading, people: Int) -> Int {
  if reading.count is some(counted) { (people - counted).abs() } else { 0 }
}

// Adds up the changes to the counts that were given, ignoring their signs.
fn correction_size(stops: [Stop], calls: [Call]) -> Int {
  proved require balancing.is_correction(stops, calls)
  claim (result == 0) == balancing.is_untouched(stops, calls)

  // A boat can't be emptied or filled by a small correction.
  claim if has_no_blanks(stops) {
    every at, call in calls {
      (call.load - balancing.net_boardings(stops[..at + 1])).abs() <= result
    }
  }

  var total = 0
  for at, stop in stops {
    total += size_of_change(stop.off, calls[at].off) + size_of_change(stop.on, calls[at].on)
  }

  total
}

// A correction is large if its size is more than a quarter of the capacity.
pub fn Correction.is_large(self, capacity: Capacity) -> Bool {
  claim result == (4 * @size > capacity)

  @size > capacity / 4
}
