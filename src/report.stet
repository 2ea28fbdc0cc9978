// Writes the comparison for people to read: each trip, and then a summary.
import printf
import unicode
import ./comparison { Comparison, Crowding, Highest, Percent, Version }
import ./messages
import ./summary { Totals }
import ./trips { Trip }

fn kilometers(meters: i128) -> Text {
  sign = if meters < 0 { "-" } else { "" }
  fraction = Int(meters.abs() % 1000).zero_pad(3)
  "{sign}{meters.abs() / 1000}.{fraction}".without_trailing_zeros().with_commas()
}

fn signed_change(from: Int, to: Int) -> Text {
  sign = if to > from { "+" } else { "" }
  "{sign}{i128(to) - from}".with_commas()
}

fn load_range(lowest: Int, highest: Int?) -> Text {
  most = highest else return "{lowest.with_commas()}+"
  if most == lowest { lowest.with_commas() } else { "{lowest.with_commas()}-{most.with_commas()}" }
}

fn crossing_name(trip: Trip, at: Int) -> Text {
  "{trip.stops[at].pier} - {trip.stops[at + 1].pier}"
}

fn indented(rows: [List<Text>], alignments: [unicode.Align] = []) -> Text {
  unicode.format_table(rows, alignments).lines().map(line => "  {line.trim_end()}\n").join("")
}

fn crossings_table(compared: Comparison) -> Text {
  trip = compared.trip
  var rows: List<List<Text>> = [["Crossing", "km", "Old load", "New load", "Change", "Head count"]]
  for at, older_load in compared.older.loads {
    var row: List<Text> = [
      crossing_name(trip, at),
      kilometers(trip.distances[at].units),
      older_load.with_commas(),
    ]
    match compared.newer {
      :corrected(newer) => row.append([
        load_range(newer.lowest.loads[at], newer.highest.loads[at]),
        signed_change(older_load, newer.lowest.loads[at]),
      ])
      :contradictory(_) => row.append(["?", "?"])
    }

    if trip.stops[at].head_count is some(heads) { row.push(heads.with_commas()) }
    rows.push(row)
  }

  indented(rows, [:left, :right, :right, :right, :right, :right])
}

fn findings(trip: Trip, version: Version) -> Text {
  busiest = "{crossing_name(trip, version.busiest)} with {version.peak().with_commas()}"
  "busiest {busiest}, {version.crowding.label}, {kilometers(version.passenger_meters)} passenger-km"
}

fn trip_section(compared: Comparison) -> Text {
  trip = compared.trip
  verdict = match compared.newer {
    :corrected(newer) => findings(trip, newer.lowest)
    :contradictory(reason) => "contradictory, as {messages.explain(reason, trip)}"
  }

  "Trip {printf.replace_control_chars(trip.name)}, capacity {trip.capacity.with_commas()}\n"
    + crossings_table(compared)
    + indented([["Old:", findings(trip, compared.older)], ["New:", verdict]])
}

fn totals_table(totals: Totals) -> Text {
  "Totals for {totals.balanced.with_noun("balanced trip")}\n" + indented(
    [
      ["Old passenger-km", kilometers(totals.older_meters)],
      ["New passenger-km", kilometers(totals.newer_meters)],
      ["Trips whose busiest crossing moves", totals.busiest_moves.with_commas()],
      ["Trips with a negative old load", totals.negative_older_load.with_commas()],
    ],
    [:left, :right],
  )
}

fn status_at(peak: Int, status: Crowding, trip: Trip) -> Text {
  "{status.label} ({peak.with_commas()} of {trip.capacity.with_commas()})"
}

fn crowding_of(version: Version, trip: Trip) -> Text {
  status_at(version.peak(), version.crowding, trip)
}

fn worst_crowding(highest: Highest, trip: Trip) -> Text {
  peak = highest.peak else return "{highest.crowding.label} (unlimited)"
  status_at(peak, highest.crowding, trip)
}

fn listed(title: Str, rows: [List<Text>]) -> Text {
  "{title}: {rows.size.with_commas()}\n{indented(rows)}"
}

fn crowding_change_rows(comparisons: [Comparison]) -> List<List<Text>> {
  // Each trip whose status changes has a row that begins with its name, in order, and no other
  // does.
  claim result.map(row => row.first())
    == comparisons
      .filter(
        each => each.newer is :corrected(newer) and newer.lowest.crowding != each.older.crowding
      )
      .map(each => some(each.trip.name))

  var rows = List<List<Text>>()
  for compared in comparisons {
    newer = compared.crowding_change() else continue
    trip = compared.trip
    rows.push([trip.name, crowding_of(compared.older, trip), "->", crowding_of(newer, trip)])
  }

  rows
}

fn uncertain_rows(comparisons: [Comparison]) -> List<List<Text>> {
  claim result.map(row => row.first())
    == comparisons
      .filter(each => each.newer is :corrected(newer) and newer.is_uncertain())
      .map(each => some(each.trip.name))

  var rows = List<List<Text>>()
  for compared in comparisons {
    :corrected(newer) = compared.newer else continue
    if not newer.is_uncertain() { continue }
    trip = compared.trip
    (from, to) = (crowding_of(newer.lowest, trip), worst_crowding(newer.highest, trip))
    rows.push([trip.name, from, "to", to])
  }

  rows
}

fn contradiction_rows(comparisons: [Comparison]) -> List<List<Text>> {
  claim result.map(row => row.first())
    == comparisons.filter(each => each.newer is :contradictory(_)).map(each => some(each.trip.name))

  var rows = List<List<Text>>()
  for compared in comparisons {
    :contradictory(reason) = compared.newer else continue
    rows.push([compared.trip.name, messages.explain(reason, compared.trip)])
  }

  rows
}

fn closing_sections(comparisons: [Comparison], crowded_at: Percent) -> List<Text> {
  [
    totals_table(summary.totals(comparisons)),
    listed(
      "Trips whose crowding status changes (crowded from {crowded_at}%)",
      crowding_change_rows(comparisons),
    ),
    listed("Trips with uncertain loads", uncertain_rows(comparisons)),
    listed("Contradictory trips", contradiction_rows(comparisons)),
  ]
}

pub fn write(comparisons: [Comparison], crowded_at: Percent) -> Text {
  (comparisons.map(trip_section) + closing_sections(comparisons, crowded_at)).join("\n")
}
