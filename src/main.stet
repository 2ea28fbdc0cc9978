// ferry correct COUNTS COUNTERS
//
// Reads the files, runs the command and chooses the exit code.
import cli
import io
import system
import ./corrections
import ./input
import ./trips { Trip }

// Corrects a ferry's passenger counts, so that boardings equal departures.
data Options { command: Command }

type Command =
  | correct(counts: cli.File, counters: cli.File)  // print the corrected counts as CSV

Options is cli.Cli { command as "COMMAND" }

const exit_contradictory: u8 = 1
const exit_bad_input: u8 = 2
const exit_failed: u8 = 3

data Failure { exit_code: u8, message: Text }

fn bad_input(take message: Text) -> Failure { Failure { exit_code: exit_bad_input, message } }

fn read_file(file: cli.File) -> Text {
  io.read_text(file.path()) catch e { fail bad_input(e.unquoted()) }
}

fn read_trips(counts: cli.File, counters: cli.File) -> List<Trip> {
  counts_text = read_file(counts)
  counters_text = read_file(counters)
  piers = input.read_counters(counters_text) catch e { fail bad_input("{counters}: {e}") }
  input.read_trips(counts_text, piers) catch e { fail bad_input("{counts}: {e}") }
}

fn print(text: Str) {
  io.write_stdout(text) catch e {
    fail Failure { exit_code: exit_failed, message: "the output is incomplete: {e}" }
  }
}

// Prints the message on standard error, with any control characters escaped.
fn warn(message: Str) { Log.line("ferry: {system.unquoted_line(message)}") }

fn correct(counted: [Trip]) -> u8 {
  output = corrections.write(counted)
  for contradiction in output.contradictions { warn(contradiction) }
  print(output.csv)
  if output.contradictions.is_empty() { 0 } else { exit_contradictory }
}

fn run(command: Command) -> u8 {
  match command {
    :correct(counts, counters) => correct(read_trips(counts, counters))
  }
}

fn main() -> u8 {
  options = cli.read<Options>("ferry") catch e { return cli.report(e) }
  run(options.command) catch failure {
    warn(failure.message)
    failure.exit_code
  }
}
