// Whole runs of the program on files whose lines could be lost or misread.
import server/scenarios { CommandResult }
import ./runs { counters_header, equal_counters, header, run_on_files }

// Runs each command in turn, on rows that have a column of notes.
fn run_with_notes(rows: Str) -> CommandResult {
  counters = "{counters_header}\n{equal_counters}"
  run_on_files(each("correct", "compare"), "{header},note\n{rows}\n", counters)
}

fn refusal(reason: Str) -> CommandResult {
  CommandResult { exit_code: 2, stderr: "ferry: {reason}\n" }
}

test "ditto marks can't hide a trip" with scenarios {
  rows = """
    0700,100,Town,0,40,,2,rain
    0700,100,Isle,40,0,,,"
    0800,100,Town,0,140,,2,rain
    0800,100,Isle,140,0,,,"
    """

  expect run_with_notes(rows) == refusal("counts: a quote isn't closed, on line 3")
}

test "quotes in two notes can't hide a stop" with scenarios {
  rows = """
    0700,100,Town,0,40,,2,"late
    0700,100,Quay,0,100,,2,swell 6"
    0700,100,Isle,140,0,,,
    """

  expect run_with_notes(rows) == refusal("counts: a quote isn't closed, on line 2")
}

test "nor can they hide a pier's counters" with scenarios {
  counts = "{header}\n0700,100,Town,0,40,,2\n0700,100,Isle,40,0,,\n"
  counters = "{counters_header},note\nTown,1,1,\"new\nQuay,1,1,gate 36\"\nIsle,1,1,\n"
  expect run_on_files(each("correct", "compare"), counts, counters)
    == refusal("counters: a quote isn't closed, on line 2")
}
