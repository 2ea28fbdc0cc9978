// The headers and the trips that the tests share.
import ./comparison { Comparison, Percent }
import ./corrections
import ./trips { Count, Kilometers, Reading, Stop, Trip }

pub const counts_header = "trip,capacity,pier,off,on,head_count,km_to_next"
pub const corrected_header = "{counts_header},load,off_change,on_change,highest_load"
pub const counters_header = "pier,off_reliability,on_reliability"

pub fn counts_file(rows: Str) -> Text { "{counts_header}\n{rows}" }
pub fn counters_file(rows: Str) -> Text { "{counters_header}\n{rows}" }

// Returns a stop for each pair of departures and boardings. All counters are equally reliable.
pub fn stops_of(counts: [(Count?, Count?)]) -> List<Stop> {
  List.filled_by(counts.size, at => Stop {
    pier: "P{at}",
    off: Reading { count: counts[at].0, reliability: :weighted(1) },
    on: Reading { count: counts[at].1, reliability: :weighted(1) },
  })
}

// Returns a trip on a boat for 100 people, with crossings of 1 km.
pub fn trip_of(counts: [(Count?, Count?)]) -> Trip {
  distance: Kilometers = 1
  distances = List.filled(counts.size - 1, distance)
  Trip { name: "T", capacity: 100, stops: stops_of(counts), distances }
}

pub fn comparison_of(trip: Trip, crowded_at: Percent) -> Comparison {
  comparison.compare(corrections.correct(trip), crowded_at)
}
