// Input that's refused, with exit code 2 and no output.
import server/scenarios { CommandResult, run_command }
import /src/samples { counters_file, counters_header, counts_header }
import ./helpers { equal_counters, mixed_counters, run_on, run_on_files, uneven, with_rows }

// Runs each command in turn, on rows that have a column of notes.
fn run_with_notes(rows: Str) -> CommandResult {
  counts = "{counts_header},note\n{rows}\n"
  run_on_files(each("correct", "compare"), counts, counters_file(equal_counters))
}

fn refused(reason: Str) -> CommandResult {
  CommandResult { exit_code: 2, stderr: "ferry: {reason}\n" }
}

test "bad input names its file, and nothing is printed" with scenarios {
  with_rows("{uneven}\nu,9,A,0,1,,1\nu,9,Z,1,0,,", mixed_counters, () => {
    expect run_command("correct counts counters")
      == refused("counts: line 6: this pier isn't in the file of counters")
    expect run_command("correct missing counters") == refused("missing: no such file or folder")
    expect run_command("correct counters counts")
      == refused("counts: the header has no column named off_reliability")
    expect run_command("correct counts").exit_code == 2
  })
}

test "a count that's neither a number nor blank is still refused" with scenarios {
  outcome = run_on("correct", "0700,100,Town,,40,,2\n0700,100,Isle,?,,,", equal_counters)
  expect outcome.exit_code == 2 and outcome.stdout == ""
  expect outcome.stderr.starts_with("ferry: counts: off: ")
}

test "--crowded-at is a percentage from 1 to 100" with scenarios {
  with_rows(uneven, mixed_counters, () => {
    expect run_command("compare counts counters --crowded-at 0").exit_code == 2
    expect run_command("compare counts counters --crowded-at 101").exit_code == 2
  })
}

test "ditto marks can't hide a trip" with scenarios {
  rows = """
    0700,100,Town,0,40,,2,rain
    0700,100,Isle,40,0,,,"
    0800,100,Town,0,140,,2,rain
    0800,100,Isle,140,0,,,"
    """

  expect run_with_notes(rows) == refused("counts: a quote isn't closed, on line 3")
}

test "quotes in two notes can't hide a stop" with scenarios {
  rows = """
    0700,100,Town,0,40,,2,"late
    0700,100,Quay,0,100,,2,swell 6"
    0700,100,Isle,140,0,,,
    """

  expect run_with_notes(rows) == refused("counts: a quote isn't closed, on line 2")
}

test "nor can they hide a pier's counters" with scenarios {
  counts = "{counts_header}\n0700,100,Town,0,40,,2\n0700,100,Isle,40,0,,\n"
  noted = "{counters_header},note\nTown,1,1,\"new\nQuay,1,1,gate 36\"\nIsle,1,1,\n"
  expect run_on_files(each("correct", "compare"), counts, noted)
    == refused("counters: a quote isn't closed, on line 2")
}

test "a row that's in twice doesn't become another stop" with scenarios {
  rows = """
    0700,100,Town,0,120,,2,
    0700,100,Quay,100,10,,2,

    0700,100,Quay,100,10,,2.0,sent again
    0700,100,Isle,30,0,,,
    """

  expect run_with_notes(rows) == refused("counts: line 5: this row is the same as the one before")
}

test "a row with only a note isn't empty, and an empty one has a line number" with scenarios {
  rows = """
    0700,100,Town,0,40,,2,
    0700,100,Isle,40,0,,,
    ,,,,,,,
    ,,,,,,,0800 not counted
    """

  expect run_with_notes(rows) == refused("counts: trip: can't be blank, on line 5")
}
