// What the two commands should print for small trips, worked out from README.md and NOTES.md.
import ./balancing
import ./messages
import ./model
import ./trips { Trip }

// Returns a cell that's blank if there's no value.
fn cell<T: Shown>(value: T?) -> Text {
  if value is some(shown) { "{shown}" } else { "" }
}

fn km(meters: Int) -> Text { "{F64(meters) / 1000.0}" }

// The reasons have a claim and tests of their own, so these are the program's words.
fn reason(trip: Trip) -> Text {
  _ = balancing.correct(trip.stops) catch e { return messages.explain(e, trip) }
  "no reason"
}

fn row(trip: Trip, at: Int, off: Int?, on: Int?) -> Text {
  stop = trip.stops[at]
  distance = cell(trip.distances.get(at).map(each => km(each.units)))
  "{trip.name},{trip.capacity},{stop.pier},{cell(off)},{cell(on)},{cell(stop.head_count)},{distance}"
}

// Returns the rows of a file of counts.
pub fn counted_rows(counted: [Trip]) -> Text {
  var text = ""
  for trip in counted {
    for at, stop in trip.stops { text.add("{row(trip, at, stop.off.count, stop.on.count)}\n") }
  }

  text
}

// Returns why those rows are refused, if one repeats the row before. The first is on line 2.
pub fn repeated_row_message(rows: Str) -> Text? {
  lines = rows.lines()
  for at in 1..lines.size {
    if lines[at] == lines[at - 1] {
      return "ferry: counts: line {at + 2}: this row is the same as the one before\n"
    }
  }

  none
}

pub fn corrected_rows(counted: [Trip]) -> Text {
  var text = ""
  for trip in counted {
    highest = model.highest_loads(trip.stops)
    for at, call in model.correction(trip.stops) else [] {
      stop = trip.stops[at]
      off_change = stop.off.count.map(count => call.off - count)
      on_change = stop.on.count.map(count => call.on - count)
      changes = "{cell(off_change)},{cell(on_change)}"
      most = if highest[at] is none { "unlimited" } else { cell(highest[at]) }
      text.add("{row(trip, at, call.off, call.on)},{call.load},{changes},{most}\n")
    }
  }

  text
}

pub fn is_contradictory(trip: Trip) -> Bool { model.correction(trip.stops) is none }

// Returns the trip's line on standard error, if the changes that `correct` prints are large.
pub fn large_correction(trip: Trip) -> Text {
  var total = 0
  for printed in corrected_rows([trip]).lines() {
    changes = printed.split(',').list()[8..10].filter_map(change => change.to_int())
    total += changes.sum(change => change.abs())
  }

  if F64(total) <= F64(trip.capacity) / 4.0 { return "" }
  "ferry: trip {trip.name} needed a large correction: {total} in all,"
    + " with a capacity of {trip.capacity}\n"
}

// Returns the trip's line on `correct`'s standard error, if it has one.
pub fn warning(trip: Trip) -> Text {
  if not is_contradictory(trip) { return large_correction(trip) }
  "ferry: trip {trip.name} is contradictory: {reason(trip)}\n"
}

data View { loads: List<Int>, peak: Int, busiest: Int, status: Text, meters: Int }

fn view(trip: Trip, take loads: List<Int>, crowded_at: Int) -> View {
  peak = loads.max() else panic("a trip has a crossing")
  var status = "comfortable", meters = 0
  if peak * 100 >= trip.capacity * crowded_at { status = "crowded" }
  if peak > trip.capacity { status = "over capacity" }
  for at, load in loads { meters += load * trip.distances[at].units }
  View { peak, busiest: loads.find(peak) else panic("the peak is a load"), status, meters, loads }
}

fn older_view(trip: Trip, crowded_at: Int) -> View {
  loads = List.filled_by(trip.distances.size, at => {
    trip.stops[..at + 1].sum(stop => (stop.on.count else 0) - (stop.off.count else 0))
  })

  view(trip, loads, crowded_at)
}

fn newer_view(trip: Trip, crowded_at: Int) -> View? {
  calls = try model.correction(trip.stops)
  view(trip, calls[..calls.size - 1].map(call => call.load), crowded_at)
}

fn crossing(trip: Trip, at: Int) -> Text { "{trip.stops[at].pier} - {trip.stops[at + 1].pier}" }

fn findings(trip: Trip, seen: View) -> Text {
  "busiest {crossing(trip, seen.busiest)} with {seen.peak}, {seen.status},"
    + " {km(seen.meters)} passenger-km"
}

fn range(lowest: Int, highest: Int?) -> Text {
  match highest {
    none => "{lowest}+"
    some(most) => if most > lowest { "{lowest}-{most}" } else { "{lowest}" }
  }
}

// Returns the trip's row in the list of uncertain loads, if it has one.
fn uncertain_row(trip: Trip, lowest: View, crowded_at: Int) -> Text? {
  highest = model.highest_loads(trip.stops)[..trip.distances.size]
  from = "{trip.name} {lowest.status} ({lowest.peak} of {trip.capacity})"
  if highest.any(load => load is none) { return "{from} to over capacity (unlimited)" }

  most = view(trip, highest.filter_map(load => load), crowded_at)
  if most.loads == lowest.loads { return none }
  "{from} to {most.status} ({most.peak} of {trip.capacity})"
}

fn section(trip: Trip, older: View, newer: View?) -> List<Text> {
  highest = model.highest_loads(trip.stops)
  var lines: List<Text> = [
    "Trip {trip.name}, capacity {trip.capacity}",
    "Crossing km Old load New load Change Head count",
  ]
  for at, load in older.loads {
    var cells = "? ?"
    if newer is some(seen) {
      change = seen.loads[at] - load
      cells = "{range(seen.loads[at], highest[at])} {if change > 0 { "+" } else { "" }}{change}"
    }

    heads = cell(trip.stops[at].head_count)
    lines.push("{crossing(trip, at)} {km(trip.distances[at].units)} {load} {cells} {heads}".trim())
  }

  verdict = if newer is some(seen) {
    findings(trip, seen)
  } else {
    "contradictory, as {reason(trip)}"
  }

  lines + ["Old: {findings(trip, older)}", "New: {verdict}", ""]
}

// Returns the report's lines, with no indentation and one space between columns.
pub fn report(counted: [Trip], crowded_at: Int) -> List<Text> {
  var lines = List<Text>(), changes = List<Text>(), contradictory = List<Text>()
  var pairs = List<(View, View)>(), uncertain = List<Text>()
  for trip in counted {
    (older, newer) = (older_view(trip, crowded_at), newer_view(trip, crowded_at))
    lines += section(trip, older, newer)
    seen = newer else {
      contradictory.push("{trip.name} {reason(trip)}")
      continue
    }

    pairs.push((older, seen))
    if uncertain_row(trip, seen, crowded_at) is some(listed) { uncertain.push(listed) }
    if older.status != seen.status {
      from = "{older.status} ({older.peak} of {trip.capacity})"
      changes.push("{trip.name} {from} -> {seen.status} ({seen.peak} of {trip.capacity})")
    }
  }

  lines += [
    "Totals for {pairs.size} balanced {if pairs.size == 1 { "trip" } else { "trips" }}",
    "Old passenger-km {km(pairs.sum(pair => pair.0.meters))}",
    "New passenger-km {km(pairs.sum(pair => pair.1.meters))}",
    "Trips whose busiest crossing moves {pairs.count(pair => pair.0.busiest != pair.1.busiest)}",
    "Trips with a negative old load {pairs.count(pair => (pair.0.loads.min() else 0) < 0)}",
    "",
    "Trips whose crowding status changes (crowded from {crowded_at}%): {changes.size}",
  ]
  lines += changes + ["", "Trips with uncertain loads: {uncertain.size}"] + uncertain
  lines + ["", "Contradictory trips: {contradictory.size}"] + contradictory
}
