// Reads the two CSV files: the counters' reliabilities, and the counts.
import csv
import system
import ./trips { Capacity, Count, Kilometers, Reading, Reliability, Stop, Trip, max_stops }

type Name = Text where not it.is_empty(), "can't be blank"

pub data Counters { pier: Name, off_reliability: Reliability, on_reliability: Reliability }
Counters is csv.Csv

// A trip's rows come together, in the order of its stops. Only its last has no `km_to_next`, so a
// file that's cut off between two of a trip's rows is noticed.
data Row {
  trip: Name,
  capacity: Capacity,
  pier: Name,
  off: Count?,
  on: Count?,
  head_count: Count?,
  km_to_next: Kilometers?,
}

Row is csv.Csv

pub table Problem | message: Str {
  repeated_pier   | "this pier is listed twice"
  unknown_pier    | "this pier isn't in the file of counters"
  repeated_row    | "this row is the same as the one before"
  repeated_trip   | "this trip has already ended, at an earlier row with no km_to_next"
  unfinished_trip | "this row has a km_to_next, but its trip has no next pier"
  no_crossing     | "a trip's first row needs a km_to_next"
  other_capacity  | "the capacity isn't the same as in the trip's first row"
  too_many_stops  | "a trip can't have more than 250,000 stops"
}

pub data Invalid { line: Size, problem: Problem }

Invalid is Shown {
  fn text(self) -> Text { "line {@line}: {@problem.message}" }
}

pub data MissingColumn { name: Text }

MissingColumn is Shown {
  fn text(self) -> Text { "the header has no column named {@name}" }
}

// The reader lets names repeat, since only those of the needed columns have to differ.
const layout = csv.Options {
  leniency: csv.Leniency { trim_around_quotes: true },
  header_rules: csv.HeaderRules { duplicate_names: :first },
  max_row_bytes: system.no_limit,
}

// This is what `trim_cells` drops from a cell or a heading.
const padding = ascii_set(" \t")

// Fails unless the header has exactly one column for each of T's fields.
fn check_header<T: csv.Csv>(reader: csv.LineReader) {
  for name in csv.column_names<T>() {
    columns = reader.names.count(heading => heading.trim_chars(padding) == name)
    if columns == 0 { fail MissingColumn { name } }
    if columns > 1 {
      fail csv.ParseError { line: reader.line, kind: :duplicate_column }
    }
  }
}

fn is_blank_cell(cell: Str) -> Bool {
  trimmed = cell.trim_chars(padding)
  unquoted = trimmed.strip_prefix("\"")?.strip_suffix("\"") else trimmed
  unquoted.trim_chars(padding).is_empty()
}

// The reader can't judge this, since it would take such a row for the header, or refuse its width.
// Splitting at every comma is enough, as a blank cell has none inside it.
fn is_blank_row(line: Str, is_first: Bool) -> Bool {
  cells = if is_first { line.trim_prefix("\u{feff}") } else { line }
  cells.trim_suffix("\r").split(',').all(is_blank_cell)
}

// Returns each record with its line. The header is checked even if no rows follow it.
fn read_rows<T: csv.Csv + Owned>(text: Str) -> List<(Size, T)> {
  var reader = csv.named_line_reader_with(layout), rows = List<(Size, T)>()
  for at, line in text.split('\n') {
    // The reader skips an empty line, and still counts it.
    row = if is_blank_row(line, is_first: at == 0) { "" } else { line }
    had_header = not reader.names.is_empty()
    match reader.add_line("{row}\n") {
      :row => rows.push((reader.line, reader.decode<T>(csv.RecordOptions { trim_cells: true })))
      :need_input => if not had_header and not reader.names.is_empty() { check_header<T>(reader) }
      :invalid(kind) => fail csv.ParseError { line: reader.error_line(), kind }
    }

    // Each line is a whole row, or a stray quote would take the next rows into its cell.
    if reader.end() is :invalid(kind) { fail csv.ParseError { line: reader.error_line(), kind } }
  }

  if reader.names.is_empty() { check_header<T>(reader) }
  rows
}

// Returns the counters at each pier, by its name.
pub fn read_counters(text: Str) -> Map<Text, Counters> {
  var piers = Map<Text, Counters>()
  for (line, counters) in read_rows<Counters>(text) {
    if piers.has(counters.pier) { fail Invalid { line, problem: :repeated_pier } }
    piers[counters.pier] = counters
  }

  piers
}

// Builds a trip from its rows, of which only the last may lack a distance.
fn trip_from(rows: [(Size, Row)], piers: Map<Text, Counters>) -> Trip {
  proved require rows.size <= max_stops

  (first_line, first) = rows[0]
  if rows.size < 2 { fail Invalid { line: first_line, problem: :no_crossing } }

  var stops = List<Stop>()
  for (line, row) in rows {
    if row.capacity != first.capacity { fail Invalid { line, problem: :other_capacity } }
    counters = piers.get(row.pier) else fail Invalid { line, problem: :unknown_pier }
    stops.push(Stop {
      pier: row.pier,
      off: Reading { count: row.off, reliability: counters.off_reliability },
      on: Reading { count: row.on, reliability: counters.on_reliability },
      head_count: row.head_count,
    })
  }

  distances = rows.filter_map(((_, row)) => row.km_to_next)
  Trip { name: first.trip, capacity: first.capacity, stops, distances }
}

fn trips_from(rows: [(Size, Row)], piers: Map<Text, Counters>) -> List<Trip> {
  // No row is left out of the trips, and no stop is added.
  claim if succeeds { result.sum(trip => trip.stops.size) == rows.size }

  var found = List<Trip>(), names = Set<Text>(), first = 0
  for at, (line, row) in rows {
    if at > 0 and row == rows[at - 1].1 { fail Invalid { line, problem: :repeated_row } }
    if names.has(row.trip) { fail Invalid { line, problem: :repeated_trip } }
    if at - first >= max_stops { fail Invalid { line, problem: :too_many_stops } }
    if row.km_to_next is none {
      found.push(trip_from(rows[first..at + 1], piers))
      names.add(row.trip)
      first = at + 1
    } else if at + 1 == rows.size or rows[at + 1].1.trip != row.trip {
      fail Invalid { line, problem: :unfinished_trip }
    }
  }

  found
}

pub fn read_trips(text: Str, piers: Map<Text, Counters>) -> List<Trip> {
  trips_from(read_rows<Row>(text), piers)
}
