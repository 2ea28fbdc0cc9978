// Writes the corrected counts as CSV.
import csv
import ./balancing
import ./corrections { CorrectedTrip, Correction }
import ./trips { Reading, Trip }

// These begin with the input's columns. So the output can be read again, unless a corrected or
// filled count is above the largest Count.
const columns: List<Text> = [
  "trip", "capacity", "pier", "off", "on", "head_count", "km_to_next", "load", "off_change",
  "on_change", "highest_load",
]

// A count that was filled in has no change.
fn change_cell(reading: Reading, people: Int) -> Text {
  if reading.count is some(counted) { "{people - counted}" } else { "" }
}

fn write_trip(edit writer: csv.Writer, trip: Trip, correction: Correction) {
  proved require balancing.is_correction(trip.stops, correction.calls)

  for at, stop in trip.stops {
    call = correction.calls[at]
    writer.write_row([
      trip.name,
      "{trip.capacity}",
      stop.pier,
      "{call.off}",
      "{call.on}",
      if stop.head_count is some(heads) { "{heads}" } else { "" },
      if trip.distances.get(at) is some(km) { km.text().without_trailing_zeros() } else { "" },
      "{call.load}",
      change_cell(stop.off, call.off),
      change_cell(stop.on, call.on),
      if correction.highest_loads[at] is some(most) { "{most}" } else { "unlimited" },
    ])
  }
}

// Contradictory trips are left out.
pub fn write(corrected: [CorrectedTrip]) -> Text {
  var writer = csv.Writer.for_programs(',', line_ending: :lf)
  writer.write_row(columns)
  for each in corrected {
    if each.outcome is :corrected(correction) { write_trip(edit writer, each.trip, correction) }
  }

  writer.take_text()
}
