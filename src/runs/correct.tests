// What `correct` prints. Blanks and zeros each have a file of their own.
import server/scenarios { CommandResult, run_command, write_file }
import /src/samples { corrected_header, counters_file, counts_header }
import ./helpers { equal_counters, mixed_counters, run_on, run_on_files, uneven, with_rows }

test "correct prints each stop's counts, load and changes" with scenarios {
  expected = """
    {corrected_header}
    t,80,A,0,48,,1.5,48,0,-2,48
    t,80,B,14,26,,2,60,4,-4,60
    t,80,C,60,0,,,0,2,0,0

    """

  expect run_on("correct", uneven, mixed_counters) == CommandResult { stdout: expected }
}

test "correcting the output again changes nothing" with scenarios {
  rows = `"t, late",80,A,0,50,47,1.5` + "\n" + `"t, late",80,B,10,0,,`
  expected = """
    {corrected_header}
    "t, late",80,A,0,47,47,1.5,47,0,0,47
    "t, late",80,B,47,0,,,0,0,0,0

    """

  with_rows(rows, mixed_counters, () => {
    write_file("again", run_command("correct counts counters").stdout)
    expect run_command("correct again counters") == CommandResult { stdout: expected }
  })
}

test "a cruise may call at one pier again and again, and quotes may be in a note" with scenarios {
  rows = [
    `0700,100,Town,0,30,,2,"cruise, three laps"`,
    `0700,100,Town,10,10,,2,"swell 6"""`,
    "0700,100,Town,10,11,,2,",
    "0700,100,Town,31,0,,,",
  ]

  stdout = """
    {corrected_header}
    0700,100,Town,0,30,,2,30,0,0,30
    0700,100,Town,10,10,,2,30,0,0,30
    0700,100,Town,10,11,,2,31,0,0,31
    0700,100,Town,31,0,,,0,0,0,0

    """

  counts = "{counts_header},note\n{rows.join("\n")}\n"
  expect run_on_files("correct", counts, counters_file(equal_counters)) == CommandResult { stdout }
}

test "a spreadsheet's empty rows are skipped, anywhere in either file" with scenarios {
  counts =
    ",,,,,,\n{counts_header}\n0700,100,Town,0,42,,2\n , \t,\n0700,100,Isle,40,0,,\n  \n,,,,,,\n"
  stdout = "{corrected_header}\n0700,100,Town,0,41,,2,41,0,-1,41\n0700,100,Isle,41,0,,,0,1,0,0\n"
  expect run_on_files("correct", counts, counters_file("{equal_counters},,\n"))
    == CommandResult { stdout }
}

test "a count above 1,000,000 is printed, but can't be read again" with scenarios {
  rows = """
    0700,1000000,Town,0,1000000,,40000
    0700,1000000,Quay,0,1000000,,0.001
    0700,1000000,Isle,,0,,
    """

  stdout = """
    {corrected_header}
    0700,1000000,Town,0,1000000,,40000,1000000,0,0,1000000
    0700,1000000,Quay,0,1000000,,0.001,2000000,0,0,2000000
    0700,1000000,Isle,2000000,0,,,0,,0,0

    """

  expect run_on("correct", rows, equal_counters) == CommandResult { stdout }

  again = run_on_files("correct", stdout, counters_file(equal_counters))
  expect again.exit_code == 2 and again.stdout == "" and again.stderr.contains("line 4")
}

test "columns may be in any order, and a name is quoted again where it has to be" with scenarios {
  trip = `"the ""late"" one"`
  counts = "\u{feff}pier,on,off,trip,km_to_next,capacity,head_count\r\n"
    + " \"Quay, North\" ,12,3,{trip},2.500,60,\r\nIsle,2,10,{trip},,60,0"
  counters = "on_reliability,pier,off_reliability\r\n1,\"Quay, North\",1\r\n1,Isle,1"
  stdout = """
    {corrected_header}
    {trip},60,"Quay, North",0,11,,2.5,11,-3,-1,11
    {trip},60,Isle,11,0,0,,0,1,-2,0

    """

  expect run_on_files("correct", counts, counters) == CommandResult { stdout }
}
