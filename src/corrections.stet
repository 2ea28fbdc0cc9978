// Writes the corrected counts, and warns of trips that have none or needed a large correction.
import csv
import ./balancing { Call, Contradiction }
import ./trips { Reading, Trip }

// These begin with the input's columns, so that the output can be read again.
const columns: List<Text> = [
  "trip", "capacity", "pier", "off", "on", "head_count", "km_to_next", "load", "off_change",
  "on_change", "highest_load",
]

// The CSV of the trips that were corrected, and the warnings in the trips' order.
pub data Output { csv: Text, warnings: List<Text>, has_contradiction: Bool }

// A count that was filled in has no change.
fn change_cell(reading: Reading, people: Int) -> Text {
  if reading.count is some(counted) { "{people - counted}" } else { "" }
}

fn write_trip(edit writer: csv.Writer, trip: Trip, calls: [Call]) {
  proved require balancing.is_correction(trip.stops, calls)

  highest = balancing.highest_loads(trip.stops, calls)
  for at, stop in trip.stops {
    call = calls[at]
    writer.write_row([
      trip.name,
      "{trip.capacity}",
      stop.pier,
      "{call.off}",
      "{call.on}",
      if stop.head_count is some(heads) { "{heads}" } else { "" },
      if trip.distances.get(at) is some(km) { km.text().without_trailing_zeros() } else { "" },
      "{call.load}",
      change_cell(stop.off, call.off),
      change_cell(stop.on, call.on),
      if highest[at] is some(most) { "{most}" } else { "unlimited" },
    ])
  }
}

pub fn write(counted: [Trip]) -> Output {
  var writer = csv.Writer.for_programs(',', line_ending: :lf), warnings = List<Text>()
  var has_contradiction = false
  writer.write_row(columns)
  for trip in counted {
    calls = balancing.correct(trip.stops) catch contradiction {
      warnings.push("trip {trip.name} is contradictory: {explain(contradiction, trip)}")
      has_contradiction = true
      continue
    }

    write_trip(edit writer, trip, calls)
    size = balancing.correction_size(trip.stops, calls)
    if warning_if_large(trip, size) is some(warning) { warnings.push(warning) }
  }

  Output { csv: writer.take_text(), warnings, has_contradiction }
}

// A correction is large if its size is more than a quarter of the capacity.
pub fn warning_if_large(trip: Trip, size: Int) -> Text? {
  claim (result is not none) == (4 * size > trip.capacity)

  if size <= trip.capacity / 4 { return none }
  "trip {trip.name} needed a large correction: {size} in all, with a capacity of {trip.capacity}"
}

// Describes the load at one end of a stretch, which is a head count unless the trip ends there.
fn known_load(trip: Trip, at: Int) -> Text {
  stop = trip.stops[at]
  heads = stop.head_count else return "an empty boat at {stop.pier}"
  "the head count of {heads} at {stop.pier}"
}

pub fn explain(contradiction: Contradiction, trip: Trip) -> Text {
  match contradiction {
    :left_aboard(people) => "a head count leaves {people} aboard after the last pier"
    :exact_counts(first, last) => {
      from = if first == 0 {
        "an empty boat at {trip.stops[0].pier}"
      } else {
        known_load(trip, first - 1)
      }

      "the exact counts can't lead from {from} to {known_load(trip, last)}"
    }
  }
}
