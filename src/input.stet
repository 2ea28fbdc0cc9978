// Reads the two CSV files: the counters' reliabilities, and the counts.
import csv
import system
import ./trips { Capacity, Count, Kilometers, Reading, Reliability, Stop, Trip, max_stops }

type Name = Text where not it.is_empty(), "can't be blank"

pub data Counters { pier: Name, off_reliability: Reliability, on_reliability: Reliability }
Counters is csv.Csv

// A trip's rows come together, in the order of its stops. Only its last has no `km_to_next`, so a
// file that's cut off between two of a trip's rows is noticed.
data Counts {
  trip: Name,
  capacity: Capacity,
  pier: Name,
  off: Count?,
  on: Count?,
  head_count: Count?,
  km_to_next: Kilometers?,
}

Counts is csv.Csv

// A row of either file, with its line number.
data Row<T> { line: Size, cells: T }

const stop_limit_message: Text = "a trip can't have more than {max_stops.with_commas()} stops"

pub table Problem | message: Str {
  repeated_pier   | "this pier is listed twice"
  unknown_pier    | "this pier isn't in the file of counters"
  repeated_row    | "this row is the same as the one before"
  repeated_trip   | "this trip has already ended, at an earlier row with no km_to_next"
  unfinished_trip | "this row has a km_to_next, but its trip has no next pier"
  no_crossing     | "a trip's first row needs a km_to_next"
  other_capacity  | "the capacity isn't the same as in the trip's first row"
  too_many_stops  | stop_limit_message
}

pub data Invalid { line: Size, problem: Problem }

Invalid is Shown {
  fn text(self) -> Text { "line {@line}: {@problem.message}" }
}

fn Row.invalid(self, problem: Problem) -> Invalid { Invalid { line: @line, problem } }

pub data MissingColumn { name: Text }

MissingColumn is Shown {
  fn text(self) -> Text { "the header has no column named {@name}" }
}

// The reader lets names repeat, since only those of the needed columns have to differ.
const layout = csv.Options {
  leniency: csv.Leniency { trim_around_quotes: true },
  header_rules: csv.HeaderRules { duplicate_names: :first },
  max_row_bytes: system.no_limit,
}

// This is what `trim_cells` drops from a cell or a heading.
const padding = ascii_set(" \t")

// Fails unless the header has exactly one column for each of T's fields.
fn check_header<T: csv.Csv>(reader: csv.LineReader) {
  for name in csv.column_names<T>() {
    columns = reader.names.count(heading => heading.trim_chars(padding) == name)
    if columns == 0 { fail MissingColumn { name } }
    if columns > 1 {
      fail csv.ParseError { line: reader.line, kind: :duplicate_column }
    }
  }
}

fn is_blank_cell(cell: Str) -> Bool {
  trimmed = cell.trim_chars(padding)
  unquoted = trimmed.strip_prefix("\"")?.strip_suffix("\"") else trimmed
  unquoted.trim_chars(padding).is_empty()
}

// Splitting at every comma is enough, as a blank cell has none inside it.
fn is_blank_row(line: Str, is_first: Bool) -> Bool {
  cells = if is_first { line.trim_prefix("\u{feff}") } else { line }
  cells.trim_suffix("\r").split(',').all(is_blank_cell)
}

// Returns the file's lines, with each blank row emptied. The reader would take such a row for the
// header, or refuse its width. But it skips an empty line, and still counts it.
fn lines_of(text: Str) -> List<Str> {
  var lines = List<Str>()
  for at, line in text.split('\n') {
    lines.push(if is_blank_row(line, is_first: at == 0) { "" } else { line })
  }

  lines
}

// Gives the reader a line, and returns whether it was a row, and not empty or the header.
fn read_line(edit reader: csv.LineReader, line: Str) -> Bool {
  var outcome = reader.add_line("{line}\n")

  // A row has to end with its line, or a stray quote would take the next rows into its cell.
  if outcome is :need_input { outcome = reader.end() }
  if outcome is :invalid(kind) { fail csv.ParseError { line: reader.error_line(), kind } }
  outcome is :row
}

// Reads as far as the header, or to the end if there's none, and returns the lines that are left.
fn read_header(edit reader: csv.LineReader, lines: [Str]) -> [Str] {
  for at, line in lines {
    _ = read_line(edit reader, line)
    if not reader.names.is_empty() { return lines[at + 1..] }
  }

  []
}

fn read_rows<T: csv.Csv + Owned>(text: Str) -> List<Row<T>> {
  var reader = csv.named_line_reader_with(layout), rows = List<Row<T>>()
  lines = lines_of(text)
  body = read_header(edit reader, lines)
  check_header<T>(reader)
  for line in body {
    if not read_line(edit reader, line) { continue }
    cells = reader.decode<T>(csv.RecordOptions { trim_cells: true })
    rows.push(Row { line: reader.line, cells })
  }

  rows
}

// Returns the counters at each pier, by its name.
pub fn read_counters(text: Str) -> Map<Text, Counters> {
  var piers = Map<Text, Counters>()
  for row in read_rows<Counters>(text) {
    if piers.has(row.cells.pier) { fail row.invalid(:repeated_pier) }
    piers[row.cells.pier] = row.cells
  }

  piers
}

// Returns the position after the last row of the trip that begins at `first`. Its checks are those
// that decide which rows are one trip's. `ended` has the names of the earlier trips.
fn find_trip_end(rows: [Row<Counts>], first: Size, ended: Set<Text>) -> Size {
  proved require first < rows.size
  claim if succeeds { first < result <= min(rows.size, first + max_stops) }

  var at = first
  loop {
    row = rows[at]
    if at > 0 and row.cells == rows[at - 1].cells { fail row.invalid(:repeated_row) }
    if ended.has(row.cells.trip) { fail row.invalid(:repeated_trip) }
    if at - first >= max_stops { fail row.invalid(:too_many_stops) }

    at += 1
    if row.cells.km_to_next is none { return at }
    if at == rows.size or rows[at].cells.trip != row.cells.trip {
      fail row.invalid(:unfinished_trip)
    }
  }
}

// Builds a trip from rows that are known to be all of its own. Its checks are of what they hold.
fn build_trip(rows: [Row<Counts>], piers: Map<Text, Counters>) -> Trip {
  proved require rows.size <= max_stops

  first = rows[0]
  if rows.size < 2 { fail first.invalid(:no_crossing) }

  var stops = List<Stop>()
  for row in rows {
    counts = row.cells
    if counts.capacity != first.cells.capacity { fail row.invalid(:other_capacity) }
    counters = piers.get(counts.pier) else fail row.invalid(:unknown_pier)
    stops.push(Stop {
      pier: counts.pier,
      off: Reading { count: counts.off, reliability: counters.off_reliability },
      on: Reading { count: counts.on, reliability: counters.on_reliability },
      head_count: counts.head_count,
    })
  }

  distances = rows.filter_map(row => row.cells.km_to_next)
  Trip { name: first.cells.trip, capacity: first.cells.capacity, stops, distances }
}

fn group_into_trips(rows: [Row<Counts>], piers: Map<Text, Counters>) -> List<Trip> {
  // No row is left out of the trips, and no stop is added.
  claim if succeeds { result.sum(trip => trip.stops.size) == rows.size }

  var found = List<Trip>(), ended = Set<Text>(), first: Size = 0
  while first < rows.size {
    end = find_trip_end(rows, first, ended)
    found.push(build_trip(rows[first..end], piers))
    ended.add(rows[first].cells.trip)
    first = end
  }

  found
}

pub fn read_trips(text: Str, piers: Map<Text, Counters>) -> List<Trip> {
  group_into_trips(read_rows<Counts>(text), piers)
}
