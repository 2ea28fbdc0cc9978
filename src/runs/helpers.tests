// Helpers that run the real main on a simulated machine.
import server/scenarios { CommandResult, run_command }
import /src/main
import /src/samples { counters_file, counts_file }

pub const equal_counters = "Town,1,1\nQuay,1,1\nHolm,1,1\nIsle,1,1\n"
pub const mixed_counters = "A,1,2\nB,1,1\nC,2,1\nGate,exact,exact"

// 12 more got on than off, and of `mixed_counters`, those at B are half as reliable as the others.
pub const uneven = "t,80,A,0,50,,1.5\nt,80,B,10,30,,2\nt,80,C,58,0,,"

pub const example_counts: [u8] = embed "../../example/counts.csv"
pub const example_counters: [u8] = embed "../../example/counters.csv"

// Runs a test's commands on a machine that has the files `counts` and `counters`.
pub fn with_files(counts: Str, counters: Str, scene: fn()) {
  files: List<(Str, [u8])> = [("counts", counts), ("counters", counters)]
  scenarios.run(main.main, autostart: false, files: files, scene)
}

// The same, with these rows of counts and of counters below their headers.
pub fn with_rows(rows: Str, piers: Str, scene: fn()) {
  with_files(counts_file("{rows}\n"), counters_file(piers), scene)
}

// Runs one command on two whole files.
pub fn run_on_files(command: Str, counts: Str, counters: Str) -> CommandResult {
  var outcome = CommandResult {}
  with_files(counts, counters, () => { outcome = run_command("{command} counts counters") })
  outcome
}

// Runs one command on these rows of counts and of counters.
pub fn run_on(command: Str, rows: Str, piers: Str) -> CommandResult {
  run_on_files(command, counts_file("{rows}\n"), counters_file(piers))
}

// Runs one command on the files in example/.
pub fn run_on_example(command: Str) -> CommandResult {
  run_on_files(command, example_counts.utf8_lossy(), example_counters.utf8_lossy())
}
