import random
import ./samples { counters_file, counters_header, counts_file, counts_header }

fn piers() -> Map<Text, Counters> { read_counters(counters_file("A,1,exact\nB,100,7\n")) }

fn read(rows: Str) -> List<Trip> { read_trips(counts_file(rows), piers()) }

fn why_refused(counts: Str) -> Text {
  _ = read_trips(counts, piers()) catch e { return "{e}" }
  "accepted"
}

test "each cell reaches its place in the trip" {
  expect read("t,90,A,1,20,19,2.125\nt,90,B,18,3,,\n") == [
    Trip {
      name: "t",
      capacity: 90,
      stops: [
        Stop {
          pier: "A",
          off: Reading { count: 1, reliability: :weighted(1) },
          on: Reading { count: 20, reliability: :exact },
          head_count: 19,
        },
        Stop {
          pier: "B",
          off: Reading { count: 18, reliability: :weighted(100) },
          on: Reading { count: 3, reliability: :weighted(7) },
        },
      ],
      distances: [2.125],
    },
  ]
}

test "a blank count is missing, and isn't 0" {
  blank = each("", " \t", `""`, `" "`)
  stops = read("t,9,A,0,{blank},,1\nt,9,B,{blank},0,,\n")[0].stops
  expect stops[0].off.count == 0 and stops[0].on.count is none
  expect stops[1].off.count is none and stops[1].on.count == 0
}

test "a column of counts can't be left out, and nor can a row's cells" {
  name = each("off", "on")
  expect read_trips(counts_file("").replace(",{name},", ","), piers()) fails MissingColumn { .. }
  expect read("t,9,A,0,1,,1\nt,9,B{each("", ",", ",,", ",,,")}") fails csv.ParseError { .. }
}

test "trips keep their order, and may call at a pier twice" {
  found = read("z,9,A,0,1,,1\nz,9,B,0,0,,1\nz,9,A,1,0,,\na,8,B,0,1,,1\na,8,A,1,0,,")
  expect found.map(trip => "{trip.name} {trip.stops.size}") == ["z 3", "a 2"]
  expect read("").is_empty()
}

test "a spreadsheet's export is read, with its spaces and other columns" {
  text = "\u{feff}note, pier,trip,capacity,on,off,km_to_next,head_count\r\n"
    + "x, A ,t,9, 2,0,1, \r\n\r\n,B,t,9,0,2,,\r\n"
  expect read_trips(text, piers()) == read("t,9,A,0,2,,1\nt,9,B,2,0,,\n")
}

test "spaces are dropped around a quoted cell too" {
  found = read_counters("off_reliability, on_reliability, pier\n1, 2, \"Quay, North\" \n")
  expect found.keys() == ["Quay, North"]
}

test "columns that aren't needed may be blank, or have the same name" {
  unneeded = each(", , ", ",note,note")
  expect read_counters("{counters_header}{unneeded}\nA,1,2,,\n").keys() == ["A"]
}

const paddings: List<Text> = ["", "", " ", "\t "]
const clutter: List<Text> = ["", "note", "a, \"b\""]

fn random_cell(edit rng: random.Rng, value: Str) -> Text {
  is_quoted = value.find_in(ascii_set(",\"\r")) is not none or rng.below(3) == 0
  cell: Text = if is_quoted { "\"" + value.replace("\"", "\"\"") + "\"" } else { value }
  "{paddings[rng.below(paddings.size)]}{cell}{paddings[rng.below(paddings.size)]}"
}

// Writes the rows as CSV, with any order of columns, other columns, quotes, spaces and line ends.
fn random_layout(edit rng: random.Rng, rows: [List<Text>]) -> Text {
  var order = List.filled_by(rows[0].size + rng.below(4), at => at)
  rng.shuffle(edit order)
  var text: Text = if rng.below(2) == 0 { "\u{feff}" } else { "" }
  for row in rows {
    cells = order.map(at => {
      other = clutter[rng.below(clutter.size)]
      random_cell(edit rng, row.get(at) else other)
    })

    text.add(cells.join(","))
    text.add(["\n", "\r\n", "\n\n"][rng.below(3)])
  }

  text
}

test "a file's layout doesn't change what's read from it" (seed: u64) {
  var rng = random.new(seed)
  name = "the \"late\" one,\rSunday"
  counters = random_layout(edit rng, csv.rows(counters_file("A,1,exact\nB,100,7"), ','))
  var rows = csv.rows(counts_file("t,90,A,1,20,19,2.125\nt,90,B,18,3,,"), ',')
  (rows[1][0], rows[2][0]) = (name, name)
  counts = random_layout(edit rng, rows)
  plain = read("t,90,A,1,20,19,2.125\nt,90,B,18,3,,")[0]
  expect read_trips(counts, read_counters(counters)) == [Trip { ..plain, name }]
}

test "in any layout, a needed column that's repeated or missing is refused" (seed: u64) {
  var rng = random.new(seed), names = csv.rows(counts_header, ',')[0]
  name = names.remove(rng.below(names.size))
  missing = random_layout(edit rng, [names])
  repeated = random_layout(edit rng, [names + [name, name]])
  expect read_trips(missing, piers()) fails MissingColumn { .. }
  expect read_trips(repeated, piers()) fails csv.ParseError { line: 1, kind: :duplicate_column }
}

test "a heading can't span lines" {
  wrapped = counts_file("").replace("head_count", "\"head_count\n\"")
  expect read_trips(wrapped, piers()) fails csv.ParseError { line: 1, kind: :unclosed_quote }
}

test "a quote that's never closed can't hide the trips after it" {
  expect read(
    "t,9,A,0,1,,1\nt,9,B,1,0,,\n{each("", " ")}\"u,9,A,0,1,,1\nu,9,B,1,0,,\n"
  ) fails csv.ParseError { line: 4, kind: :unclosed_quote }
}

const whole_notes: List<Text> = ["", "rain", `"rain"`, ` "a, b" `, `"swell 6"""`, `""`]
const stray_quotes: List<Text> = [`"`, `"late`, ` "late, wet`, `"""`, `swell 6"`]

// Puts a note in each line, all in one column. The first is that column's heading.
fn with_notes(edit rng: random.Rng, lines: [Str]) -> List<Text> {
  column = rng.below(lines[0].count(",") + 2)
  lines.map(line => {
    notes = if rng.below(5) == 0 { stray_quotes } else { whole_notes }
    var cells = line.split(',').map(cell => "{cell}")
    cells.insert(column, notes[rng.below(notes.size)])
    cells.join(",")
  })
}

fn first_odd_quote(lines: [Text]) -> Size? {
  1 + try lines.find_where(line => line.count("\"") % 2 == 1)
}

const two_trips = "t,9,A,0,1,1,1.5\nt,9,B,1,0,,\nu,9,B,0,1,,2\nu,9,A,0,1,,2\nu,9,A,2,0,,\n"

test "whatever the notes, each line is one stop, or the first stray quote is named" (seed: u64) {
  var rng = random.new(seed)
  lines = with_notes(edit rng, counts_file(two_trips).lines())
  counts = lines.join(["\n", "\r\n"][rng.below(2)])
  if first_odd_quote(lines) is some(stray) {
    expect read_trips(counts, piers()) fails csv.ParseError { line, .. } and line == stray
  } else {
    expect read_trips(counts, piers()) == read(two_trips)
  }
}

test "whatever the notes, each line is one pier, or the first stray quote is named" (seed: u64) {
  var rng = random.new(seed)
  plain = counters_file("A,1,2\nB,3,4\nC,5,6")
  lines = with_notes(edit rng, plain.lines())
  counters = lines.join(["\n", "\r\n"][rng.below(2)])
  if first_odd_quote(lines) is some(stray) {
    expect read_counters(counters) fails csv.ParseError { line, .. } and line == stray
  } else {
    expect read_counters(counters) == read_counters(plain)
  }
}

const blank_cells: List<Text> = ["", "", " ", "\t", `""`, " \" \t\" "]

// Returns from 1 to 10 blank cells, so a row of them may be narrower or wider than the header.
fn blank_row(edit rng: random.Rng) -> List<Text> {
  List.filled_by(1 + rng.below(10), _ => blank_cells[rng.below(blank_cells.size)])
}

// Puts blank rows anywhere among the file's lines, even before the first or after the last.
fn with_blank_rows(edit rng: random.Rng, file: Str) -> Text {
  var lines = file.lines().map(line => "{line}")
  for _ in 0..rng.below(6) {
    blank = blank_row(edit rng).join(",")
    lines.insert(rng.below(lines.size + 1), blank)
  }

  start = ["", "\u{feff}"][rng.below(2)]
  "{start}{lines.join(["\n", "\r\n"][rng.below(2)])}"
}

test "blank rows don't change what's read from either file" (seed: u64) {
  var rng = random.new(seed)
  counters = with_blank_rows(edit rng, counters_file("A,1,exact\nB,100,7"))
  counts = with_blank_rows(edit rng, counts_file(two_trips))
  expect read_trips(counts, read_counters(counters)) == read(two_trips)
}

// Each of these is text, though it may look like nothing.
const faint_cells: List<Text> = ["0", `","`, `" , "`, `""""`, `"`, `"" ""`, "\u{a0}", "\u{feff}"]

test "a row with text in any cell isn't skipped, and blank rows count as lines" (seed: u64) {
  var rng = random.new(seed), cells = blank_row(edit rng)
  cells[rng.below(cells.size)] = faint_cells[rng.below(faint_cells.size)]
  before = with_blank_rows(edit rng, counts_file(two_trips))
  reason = why_refused("{before}\n{cells.join(",")}")
  expect reason.contains("on line {before.count("\n") + 2}")
}

// The two values that a stop's cells may have, from `pier` on. Each has two spellings.
const spellings: List<List<List<Text>>> = [
  [["A", " A"], ["B", `"B"`]],
  [["", " "], ["0", "0.0"]],
  [["", `""`], ["0", "00"]],
  [["", "\t"], ["0", " 0 "]],
  [["2", "2.0"], ["2.001", `"2.001"`]],
]

test "a row is another stop only if a value differs from the row before" (seed: u64) {
  var rng = random.new(seed), counts = "note,{counts_header}\n", first_repeat: Int? = none
  var values = spellings.map(_ => rng.below(2))
  for at in 0..4 {
    is_repeat = at > 0 and rng.below(5) == 0
    changed = rng.below(values.size)
    if not is_repeat { values[changed] = 1 - values[changed] }

    cells = List.filled_by(values.size, column => spellings[column][values[column]][rng.below(2)])
    if rng.below(2) == 0 { counts.add("{blank_row(edit rng).join(",")}\n") }
    counts.add("{whole_notes[rng.below(whole_notes.size)]},t,9,{cells.join(",")}\n")
    if is_repeat and first_repeat is none { first_repeat = counts.count("\n") }
  }

  counts.add(",t,9,A,0,0,,")
  if first_repeat is some(repeat) {
    expect read_trips(counts, piers()) fails Invalid { line, .. } and line == repeat
  } else {
    expect read_trips(counts, piers()).map(trip => trip.stops.size) == [5]
  }
}

test "a file that's cut off inside its last number is taken as whole" {
  expect read_counters(counters_file("A,100,1"))["A"].on_reliability == :weighted(1)
}

test "rows that don't make a trip are refused" {
  whole = "t,9,A,0,1,,1\nt,9,B,1,0,,\n"
  expect read(whole + whole) fails Invalid { line: 4, problem: :repeated_trip }
  expect read("t,9,A,0,1,,1\nt,9,B,1,0,,1\n") fails Invalid { line: 3, problem: :unfinished_trip }
  expect read("u,9,A,0,1,,1\n{whole}") fails Invalid { line: 2, problem: :unfinished_trip }
  expect read("{whole}u,9,A,0,1,,\n") fails Invalid { line: 4, problem: :no_crossing }
  expect read("t,9,A,0,1,,1\nt,8,B,1,0,,\n") fails Invalid { line: 3, problem: :other_capacity }
  expect read("t,8,A,0,1,,1\nt,9,B,1,0,,\n") fails Invalid { line: 3, problem: :other_capacity }
  expect read("t,9,A,0,1,,1\nt,9,C,1,0,,\n") fails Invalid { line: 3, problem: :unknown_pier }
}

test "a trip's name can't come back after another trip" {
  rows = ["t", "u", "t"].map(name => "{name},9,A,0,1,,1\n{name},9,B,1,0,,\n").join("")
  expect read(rows) fails Invalid { line: 6, problem: :repeated_trip }
}

test "names that differ in case are different names" {
  rows = ["T", "t"].map(name => "{name},9,A,0,1,,1\n{name},9,B,1,0,,\n").join("")
  expect read(rows).map(trip => trip.name) == ["T", "t"]
  expect read("t,9,a,0,1,,1\nt,9,B,1,0,,\n") fails Invalid { line: 2, problem: :unknown_pier }
  expect read_trips(counts_file("").replace("pier", "Pier"), piers()) fails MissingColumn {
    name: "pier",
  }
}

test "the ends of each range are accepted" {
  (capacity, people, km): (Int, Int, Kilometers) = each((1, 0, 0), (1_000_000, 1_000_000, 40_000))
  trip = read("t,{capacity},A,{people},{people},{people},{km}\nt,{capacity},B,0,0,,")[0]
  stop = trip.stops[0]
  expect trip.capacity == capacity and trip.distances == [km]
  expect stop.off.count == people and stop.on.count == people and stop.head_count == people
}

test "a cell that's out of range is refused" {
  (row, column) = each(
    ("t,9,A,-1,1,,1", "off"),
    ("t,9,A,0,1000001,,1", "on"),
    ("t,9,A,?,,,1", "off"),
    ("t,9,A,,NA,,1", "on"),
    ("t,9,A,-,1,,1", "off"),
    ("t,,A,0,1,,1", "capacity"),
    ("t,9,A,0,1.5,,1", "on"),
    ("t,9,A,0,1,-1,1", "head_count"),
    ("t,9,A,0,1,1000001,1", "head_count"),
    ("t,9,A,0,1,NA,1", "head_count"),
    ("t,0,A,0,1,,1", "capacity"),
    ("t,1000001,A,0,1,,1", "capacity"),
    ("t,9,A,0,1,,40000.001", "km_to_next"),
    ("t,9,A,0,1,,-1", "km_to_next"),
    ("t,9,A,0,1,,1.0005", "km_to_next"),
    (" ,9,A,0,1,,1", "trip"),
  )

  // The trip is otherwise whole, so only that cell can be the reason.
  reason = why_refused(counts_file("{row}\nt,9,B,1,0,,"))
  expect reason.starts_with("{column}: ") and reason.ends_with("on line 2")
}

test "a misspelled column can't drop the head counts" {
  expect read_trips(counts_file("").replace("head_count", "heads"), piers()) fails MissingColumn {
    name: "head_count",
  }

  expect read_trips("", piers()) fails MissingColumn { name: "trip" }
}

test "nor can a second column of the same name, or a row that's short of cells" {
  expect read_trips("{each("", " ")}head_count,{counts_header}\n", piers()) fails csv.ParseError {
    ..,
  }

  expect read("t,9,A,0,1,,1\nt,9,B,1,0\n") fails csv.ParseError { .. }
}

test "a pier has one pair of counters, each with a reliability" {
  expect read_counters(counters_file("A,1,1\nA,2,2")) fails Invalid {
    line: 3,
    problem: :repeated_pier,
  }

  expect read_counters(counters_file("A,1,{each("0", "101", "0.5", "")}")) fails csv.RecordError {
    line: 2,
    ..,
  }
}

test "damaged counts are read or refused, and never panic" (position: u16, byte: u8) {
  var rows = copy "t,9,A,0,1,1,1.5\nt,9,B,1,0,,\nu,9,B,0,1,,2\nu,9,A,1,0,,\n".bytes
  rows[Int(position) % rows.size] = byte
  _ = why_refused(counts_file(rows.utf8_lossy()))
}
