// Words what both commands say of a trip that's contradictory, or that needed a large correction.
import ./balancing { Contradiction }
import ./corrections { CorrectedTrip }
import ./trips { Trip }

// Returns the trip's warning, if it's contradictory or needed a large correction.
pub fn any_warning(corrected: CorrectedTrip) -> Text? {
  :contradictory(reason) = corrected.outcome else return warning_if_large(corrected)
  "trip {corrected.trip.name} is contradictory: {explain(reason, corrected.trip)}"
}

pub fn warning_if_large(corrected: CorrectedTrip) -> Text? {
  claim (result is not none)
    == (corrected.outcome is :corrected(correction)
      and 4 * correction.size > corrected.trip.capacity)

  trip = corrected.trip
  :corrected(correction) = corrected.outcome else return none
  if not correction.is_large(trip.capacity) { return none }
  amounts = "{correction.size} in all, with a capacity of {trip.capacity}"
  "trip {trip.name} needed a large correction: {amounts}"
}

// Describes the load at one end of a stretch, which is a head count unless the trip ends there.
fn known_load(trip: Trip, at: Int) -> Text {
  stop = trip.stops[at]
  heads = stop.head_count else return "an empty boat at {stop.pier}"
  "the head count of {heads} at {stop.pier}"
}

pub fn explain(contradiction: Contradiction, trip: Trip) -> Text {
  match contradiction {
    :left_aboard(people) => "a head count leaves {people} aboard after the last pier"
    :exact_counts(first, last) => {
      from = if first == 0 {
        "an empty boat at {trip.stops[0].pier}"
      } else {
        known_load(trip, first - 1)
      }

      "the exact counts can't lead from {from} to {known_load(trip, last)}"
    }
  }
}
