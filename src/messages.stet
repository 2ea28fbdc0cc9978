// Words what both commands say of a trip that's contradictory, or that needed a large correction.
import ./balancing { Contradiction }
import ./trips { Trip }

// A correction is large if its size is more than a quarter of the capacity.
pub fn warning_if_large(trip: Trip, size: Int) -> Text? {
  claim (result is not none) == (4 * size > trip.capacity)

  if size <= trip.capacity / 4 { return none }
  "trip {trip.name} needed a large correction: {size} in all, with a capacity of {trip.capacity}"
}

// Describes the load at one end of a stretch, which is a head count unless the trip ends there.
fn known_load(trip: Trip, at: Int) -> Text {
  stop = trip.stops[at]
  heads = stop.head_count else return "an empty boat at {stop.pier}"
  "the head count of {heads} at {stop.pier}"
}

pub fn explain(contradiction: Contradiction, trip: Trip) -> Text {
  match contradiction {
    :left_aboard(people) => "a head count leaves {people} aboard after the last pier"
    :exact_counts(first, last) => {
      from = if first == 0 {
        "an empty boat at {trip.stops[0].pier}"
      } else {
        known_load(trip, first - 1)
      }

      "the exact counts can't lead from {from} to {known_load(trip, last)}"
    }
  }
}
