// ferry correct COUNTS COUNTERS
// ferry compare COUNTS COUNTERS [--crowded-at PERCENT]
//
// Reads the files, runs the command and chooses the exit code.
import cli
import io
import system
import ./comparison { Comparison, Percent }
import ./corrected_csv
import ./corrections { CorrectedTrip }
import ./input
import ./messages
import ./report
import ./trips { Trip }

// Corrects a ferry's passenger counts, so that boardings equal departures.
data Options { command: Command }

type Command =
  | correct(counts: cli.File, counters: cli.File)  // print the corrected counts as CSV
  // compare the old correction with the new
  | compare(counts: cli.File, counters: cli.File, Compare)

data Compare {
  crowded_at: Percent = 80,  // a boat is crowded from this percentage of its capacity
}

Options is cli.Cli { command as "COMMAND" }
Compare is cli.Cli { crowded_at as "--crowded-at PERCENT" }

const exit_contradictory: u8 = 1
const exit_bad_input: u8 = 2
const exit_failed: u8 = 3

data Failure { exit_code: u8, message: Text }

fn bad_input(take message: Text) -> Failure { Failure { exit_code: exit_bad_input, message } }

fn read_file(file: cli.File) -> Text {
  io.read_text(file.path()) catch e { fail bad_input(e.unquoted()) }
}

fn read_trips(counts: cli.File, counters: cli.File) -> List<Trip> {
  counts_text = read_file(counts)
  counters_text = read_file(counters)
  piers = input.read_counters(counters_text) catch e { fail bad_input("{counters}: {e}") }
  input.read_trips(counts_text, piers) catch e { fail bad_input("{counts}: {e}") }
}

fn read_and_correct(counts: cli.File, counters: cli.File) -> List<CorrectedTrip> {
  var corrected = List<CorrectedTrip>()
  for trip in take read_trips(counts, counters) { corrected.push(corrections.correct(trip)) }
  corrected
}

fn print(text: Str) {
  io.write_stdout(text) catch e {
    fail Failure { exit_code: exit_failed, message: "the output is incomplete: {e}" }
  }
}

// Prints the message on standard error, with any control characters escaped.
fn warn(message: Str) { Log.line("ferry: {system.unquoted_line(message)}") }

// Prints a command's warnings and its output, and returns its exit code.
fn finish(corrected: [CorrectedTrip], warnings: [Text], output: Str) -> u8 {
  for warning in warnings { warn(warning) }
  print(output)
  if corrected.any(each => each.is_contradictory()) { exit_contradictory } else { 0 }
}

fn correct(corrected: [CorrectedTrip]) -> u8 {
  finish(corrected, corrected.filter_map(messages.any_warning), corrected_csv.write(corrected))
}

fn compare_trip(corrected: CorrectedTrip, crowded_at: Percent) -> Comparison {
  comparison.compare(corrected, crowded_at) catch e {
    message = "the older correction failed on trip {corrected.trip.name}: {e.reason}"
    fail Failure { exit_code: exit_failed, message }
  }
}

// The report explains the contradictory trips itself, so they have no warnings.
fn compare(corrected: [CorrectedTrip], crowded_at: Percent) -> u8 {
  comparisons = corrected.map(each => compare_trip(each, crowded_at))
  warnings = corrected.filter_map(messages.warning_if_large)
  finish(corrected, warnings, report.write(comparisons, crowded_at))
}

fn run(command: Command) -> u8 {
  match command {
    :correct(counts, counters) => correct(read_and_correct(counts, counters))
    :compare(counts, counters, options) => {
      compare(read_and_correct(counts, counters), options.crowded_at)
    }
  }
}

fn main() -> u8 {
  options = cli.read<Options>("ferry") catch e { return cli.report(e) }
  run(options.command) catch failure {
    warn(failure.message)
    failure.exit_code
  }
}
