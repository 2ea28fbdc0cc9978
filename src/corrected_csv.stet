// Writes the corrected counts, and warns of trips that have none or needed a large correction.
import csv
import ./balancing { Call }
import ./messages
import ./trips { Reading, Trip }

// These begin with the input's columns. So the output can be read again, unless a corrected or
// filled count is above the largest Count.
const columns: List<Text> = [
  "trip", "capacity", "pier", "off", "on", "head_count", "km_to_next", "load", "off_change",
  "on_change", "highest_load",
]

// The CSV of the trips that were corrected, and the warnings in the trips' order.
pub data Output { csv: Text, warnings: List<Text>, has_contradiction: Bool }

// A count that was filled in has no change.
fn change_cell(reading: Reading, people: Int) -> Text {
  if reading.count is some(counted) { "{people - counted}" } else { "" }
}

fn write_trip(edit writer: csv.Writer, trip: Trip, calls: [Call]) {
  proved require balancing.is_correction(trip.stops, calls)

  highest = balancing.highest_loads(trip.stops, calls)
  for at, stop in trip.stops {
    call = calls[at]
    writer.write_row([
      trip.name,
      "{trip.capacity}",
      stop.pier,
      "{call.off}",
      "{call.on}",
      if stop.head_count is some(heads) { "{heads}" } else { "" },
      if trip.distances.get(at) is some(km) { km.text().without_trailing_zeros() } else { "" },
      "{call.load}",
      change_cell(stop.off, call.off),
      change_cell(stop.on, call.on),
      if highest[at] is some(most) { "{most}" } else { "unlimited" },
    ])
  }
}

pub fn write(counted: [Trip]) -> Output {
  var writer = csv.Writer.for_programs(',', line_ending: :lf), warnings = List<Text>()
  var has_contradiction = false
  writer.write_row(columns)
  for trip in counted {
    calls = balancing.correct(trip.stops) catch contradiction {
      warnings.push("trip {trip.name} is contradictory: {messages.explain(contradiction, trip)}")
      has_contradiction = true
      continue
    }

    write_trip(edit writer, trip, calls)
    size = balancing.correction_size(trip.stops, calls)
    if messages.warning_if_large(trip, size) is some(warning) { warnings.push(warning) }
  }

  Output { csv: writer.take_text(), warnings, has_contradiction }
}
