// Works out what the older and the newer correction each say about a trip. The report heads
// these two versions "Old" and "New".
import ./balancing
import ./corrections { CorrectedTrip, Correction, Outcome }
import ./older
import ./trips { Capacity, Kilometers, Trip }

pub type Percent = Int where 1 <= it <= 100

pub table Crowding | label: Str {
  comfortable      | "comfortable"
  crowded          | "crowded"
  over_capacity    | "over capacity"
}

// One correction's view of a trip. `loads` has the people aboard on each crossing, and where the
// newer correction can't know that, the fewest.
pub data Version { loads: List<Int>, busiest: Size, passenger_meters: i128, crowding: Crowding }
  where busiest < loads.size

// The most people that any filling of the missing counts puts on each crossing, the greatest of
// those, and the status at that load. A load is none if it's unlimited.
pub data Highest { loads: List<Int?>, peak: Int?, crowding: Crowding }

// The newer version is the trip at its lowest loads. Missing counts may leave room for higher ones.
pub data Bounds { lowest: Version, highest: Highest }

pub data Comparison { trip: Trip, older: Version, newer: Outcome<Bounds> }

pub fn Version.peak(self) -> Int { @loads[@busiest] }

spec fn is_crowding(status: Crowding, load: Int, capacity: Int, crowded_at: Int) -> Bool {
  (status == :over_capacity) == (load > capacity)
    and (status == :comfortable) == (load * 100 < capacity * crowded_at)
}

spec fn meters_traveled(loads: [Int], distances: [Kilometers]) -> Int {
  range_list(0, min(loads.size, distances.size)).sum(at => loads[at] * distances[at].units)
}

// The version's passenger distance and status follow from its loads, at this threshold.
pub spec fn describes(version: Version, trip: Trip, crowded_at: Percent) -> Bool {
  version.loads.size == trip.distances.size
    and version.passenger_meters == meters_traveled(version.loads, trip.distances)
    and is_crowding(version.crowding, version.loads[version.busiest], trip.capacity, crowded_at)
}

spec fn is_peak(peak: Int?, loads: [Int?]) -> Bool {
  top = peak else return any load in loads { load is none }
  loads.has(peak) and every load in loads { load is some(people) and people <= top }
}

// The peak is the greatest of the highest loads, and the status follows from it, at this threshold.
spec fn describes_highest(most: Highest, trip: Trip, crowded_at: Percent) -> Bool {
  most.loads.size == trip.distances.size and is_peak(most.peak, most.loads) and match most.peak {
    some(load) => is_crowding(most.crowding, load, trip.capacity, crowded_at)
    none => most.crowding == :over_capacity
  }
}

fn crowding(load: Int, capacity: Capacity, crowded_at: Percent) -> Crowding {
  claim is_crowding(result, load, capacity, crowded_at)

  if load > capacity { return :over_capacity }
  if load >= (capacity * crowded_at).ceil_div(100) { :crowded } else { :comfortable }
}

// A negative load counts as it is, since that's what the older correction reports.
fn passenger_meters(loads: [Int], distances: [Kilometers]) -> i128 {
  require loads.size == distances.size
  claim result == meters_traveled(loads, distances)

  var total: i128 = 0
  for at, load in loads { total += i128(load) * distances[at].units }
  total
}

fn version(trip: Trip, take loads: List<Int>, busiest: Size, crowded_at: Percent) -> Version {
  Version {
    passenger_meters: passenger_meters(loads, trip.distances),
    crowding: crowding(loads[busiest], trip.capacity, crowded_at),
    loads,
    busiest,
  }
}

// Returns the greatest of the loads, or none if any is unlimited.
fn peak_of(loads: [Int?]) -> Int? {
  require loads.size > 0
  claim is_peak(result, loads)

  var peak = try loads[0]
  for load in loads { peak = max(peak, try load) }
  peak
}

fn highest(trip: Trip, take loads: List<Int?>, crowded_at: Percent) -> Highest {
  peak = peak_of(loads)
  status = if peak is some(load) {
    crowding(load, trip.capacity, crowded_at)
  } else {
    :over_capacity
  }

  Highest { loads, peak, crowding: status }
}

fn bounds(trip: Trip, correction: Correction, crowded_at: Percent) -> Bounds {
  crossings = trip.distances.size
  loads = correction.calls[..crossings].map(call => call.load)
  busiest = loads.find_max_by(load => load) else panic("a trip has a crossing")
  Bounds {
    lowest: version(trip, loads, busiest, crowded_at),
    highest: highest(trip, correction.highest_loads[..crossings], crowded_at),
  }
}

pub fn compare(corrected: CorrectedTrip, crowded_at: Percent) -> Comparison {
  claim if succeeds { result.trip == corrected.trip }

  // The older version has the older correction's one answer, and only that correction can fail.
  claim older.correct.calls.size <= 1
  claim if succeeds {
    any older.correct(asked) returned given {
      asked == result.trip
        and given.loads == result.older.loads
        and given.busiest == result.older.busiest
    }
  }

  claim if fails { older.correct failed _ }

  // The newer version has the correction's loads, unless the trip has no correction.
  claim if succeeds {
    (result.newer is :corrected(_)) == balancing.can_be_corrected(result.trip.stops)
  }

  claim if succeeds and result.newer is :corrected(newer) {
    every at, load in newer.lowest.loads { load == balancing.correct(result.trip.stops)[at].load }
  }

  claim if succeeds and result.newer is :corrected(newer) {
    every at, load in newer.highest.loads {
      balancing.is_highest(result.trip.stops, balancing.correct(result.trip.stops), at, load)
    }
  }

  // Both versions are judged at the threshold that was given.
  claim if succeeds { describes(result.older, result.trip, crowded_at) }
  claim if succeeds and result.newer is :corrected(newer) {
    describes(newer.lowest, result.trip, crowded_at)
      and describes_highest(newer.highest, result.trip, crowded_at)
  }

  // No crossing is busier than the busiest, and no overloaded crossing goes unreported.
  claim if succeeds and result.newer is :corrected(newer) {
    newer.lowest.peak() == newer.lowest.loads[newer.lowest.busiest]
      and every at, load in newer.lowest.loads {
        0 <= load <= newer.lowest.peak()
          and (at >= newer.lowest.busiest or load < newer.lowest.peak())
          and (load <= result.trip.capacity or newer.lowest.crowding == :over_capacity)
      }
  }

  trip = corrected.trip
  answer = older.correct(trip)
  Comparison {
    trip,
    older: version(trip, answer.loads, answer.busiest, crowded_at),
    newer: match corrected.outcome {
      :corrected(correction) => :corrected(bounds(trip, correction, crowded_at))
      :contradictory(reason) => :contradictory(reason)
    },
  }
}

// Returns the newer version if its crowding differs. A contradictory trip has none to compare.
pub fn Comparison.crowding_change(self) -> read Version? {
  claim (result is not none)
    == (@newer is :corrected(newer) and newer.lowest.crowding != @older.crowding)
  claim if result is some(changed) { @newer is :corrected(newer) and changed == newer.lowest }

  :corrected(newer) = @newer else return none
  if newer.lowest.crowding == @older.crowding { none } else { newer.lowest }
}

// Returns whether any crossing's highest load differs from its lowest.
pub fn Bounds.is_uncertain(self) -> Bool {
  claim if @highest.loads.size == @lowest.loads.size {
    result == any at, load in @lowest.loads { @highest.loads[at] != load }
  }

  @highest.loads != @lowest.loads.map(load => some(load))
}
