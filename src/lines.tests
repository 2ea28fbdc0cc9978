// Whole runs of the program on files whose lines could be lost or misread.
import server/scenarios { CommandResult }
import ./runs { equal_counters, run_on_files }
import ./samples { corrected_header, counters_file, counters_header, counts_header }

const counters: Text = counters_file(equal_counters)

// Runs each command in turn, on rows that have a column of notes.
fn run_with_notes(rows: Str) -> CommandResult {
  run_on_files(each("correct", "compare"), "{counts_header},note\n{rows}\n", counters)
}

fn refused(reason: Str) -> CommandResult {
  CommandResult { exit_code: 2, stderr: "ferry: {reason}\n" }
}

test "ditto marks can't hide a trip" with scenarios {
  rows = """
    0700,100,Town,0,40,,2,rain
    0700,100,Isle,40,0,,,"
    0800,100,Town,0,140,,2,rain
    0800,100,Isle,140,0,,,"
    """

  expect run_with_notes(rows) == refused("counts: a quote isn't closed, on line 3")
}

test "quotes in two notes can't hide a stop" with scenarios {
  rows = """
    0700,100,Town,0,40,,2,"late
    0700,100,Quay,0,100,,2,swell 6"
    0700,100,Isle,140,0,,,
    """

  expect run_with_notes(rows) == refused("counts: a quote isn't closed, on line 2")
}

test "nor can they hide a pier's counters" with scenarios {
  counts = "{counts_header}\n0700,100,Town,0,40,,2\n0700,100,Isle,40,0,,\n"
  noted = "{counters_header},note\nTown,1,1,\"new\nQuay,1,1,gate 36\"\nIsle,1,1,\n"
  expect run_on_files(each("correct", "compare"), counts, noted)
    == refused("counters: a quote isn't closed, on line 2")
}

test "a row that's in twice doesn't become another stop" with scenarios {
  rows = """
    0700,100,Town,0,120,,2,
    0700,100,Quay,100,10,,2,

    0700,100,Quay,100,10,,2.0,sent again
    0700,100,Isle,30,0,,,
    """

  expect run_with_notes(rows) == refused("counts: line 5: this row is the same as the one before")
}

test "a cruise may call at one pier again and again, and quotes may be in a note" with scenarios {
  rows = [
    `0700,100,Town,0,30,,2,"cruise, three laps"`,
    `0700,100,Town,10,10,,2,"swell 6"""`,
    "0700,100,Town,10,11,,2,",
    "0700,100,Town,31,0,,,",
  ]

  stdout = """
    {corrected_header}
    0700,100,Town,0,30,,2,30,0,0,30
    0700,100,Town,10,10,,2,30,0,0,30
    0700,100,Town,10,11,,2,31,0,0,31
    0700,100,Town,31,0,,,0,0,0,0

    """

  counts = "{counts_header},note\n{rows.join("\n")}\n"
  expect run_on_files("correct", counts, counters) == CommandResult { stdout }
}

test "a spreadsheet's empty rows are skipped, anywhere in either file" with scenarios {
  counts =
    ",,,,,,\n{counts_header}\n0700,100,Town,0,42,,2\n , \t,\n0700,100,Isle,40,0,,\n  \n,,,,,,\n"
  stdout = "{corrected_header}\n0700,100,Town,0,41,,2,41,0,-1,41\n0700,100,Isle,41,0,,,0,1,0,0\n"
  expect run_on_files("correct", counts, "{counters},,\n") == CommandResult { stdout }
}

test "a row with only a note isn't empty, and an empty one has a line number" with scenarios {
  rows = """
    0700,100,Town,0,40,,2,
    0700,100,Isle,40,0,,,
    ,,,,,,,
    ,,,,,,,0800 not counted
    """

  expect run_with_notes(rows) == refused("counts: trip: can't be blank, on line 5")
}
