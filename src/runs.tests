// Helpers that run the whole program for the tests.
import server/scenarios { CommandResult, run_command }
import ./main

pub const header = "trip,capacity,pier,off,on,head_count,km_to_next"
pub const corrected_header = "{header},load,off_change,on_change,highest_load"
pub const counters_header = "pier,off_reliability,on_reliability"
pub const equal_counters = "Town,1,1\nQuay,1,1\nHolm,1,1\nIsle,1,1\n"

// Runs the command on these rows of counts and of counters.
pub fn run_on(command: Str, rows: Str, piers: Str) -> CommandResult {
  run_on_files(command, "{header}\n{rows}\n", "{counters_header}\n{piers}")
}

// Runs the command on two whole files.
pub fn run_on_files(command: Str, counts: Str, counters: Str) -> CommandResult {
  var outcome = CommandResult {}
  scenarios.run(
    main.main,
    autostart: false,
    files: [("counters", counters), ("counts", counts)],
    () => { outcome = run_command("{command} counts counters") },
  )

  outcome
}
