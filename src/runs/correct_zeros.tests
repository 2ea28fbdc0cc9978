// What `correct` prints for trips with counts of 0.
import server/scenarios { CommandResult }
import /src/samples { corrected_header }
import ./helpers { equal_counters, run_on }

test "a quiet pier stays quiet, whichever way the counters disagree" with scenarios {
  rows = """
    0700,300,Town,0,300,,2
    0700,300,Quay,0,0,,3.5
    0700,300,Isle,270,0,,
    0730,300,Town,0,70,,2
    0730,300,Quay,0,0,,3.5
    0730,300,Isle,101,0,,
    0800,300,Town,0,40,,2
    0800,300,Quay,0,0,,3.5
    0800,300,Isle,40,0,,
    """

  stdout = """
    {corrected_header}
    0700,300,Town,0,285,,2,285,0,-15,285
    0700,300,Quay,0,0,,3.5,285,0,0,285
    0700,300,Isle,285,0,,,0,15,0,0
    0730,300,Town,0,85,,2,85,0,15,85
    0730,300,Quay,0,0,,3.5,85,0,0,85
    0730,300,Isle,85,0,,,0,-16,0,0
    0800,300,Town,0,40,,2,40,0,0,40
    0800,300,Quay,0,0,,3.5,40,0,0,40
    0800,300,Isle,40,0,,,0,0,0,0

    """

  expect run_on("correct", rows, equal_counters) == CommandResult { stdout }
}

test "a count beside a 0 is corrected, and a small one may be lowered to 0" with scenarios {
  rows = """
    0700,100,Town,0,60,,2
    0700,100,Quay,0,9,,3.5
    0700,100,Holm,1,0,,1
    0700,100,Isle,46,0,,
    0730,100,Town,0,20,,2
    0730,100,Quay,1,0,,3.5
    0730,100,Isle,33,0,,
    """

  stdout = """
    {corrected_header}
    0700,100,Town,0,58,,2,58,0,-2,58
    0700,100,Quay,0,1,,3.5,59,0,-8,59
    0700,100,Holm,9,0,,1,50,8,0,50
    0700,100,Isle,50,0,,,0,4,0,0
    0730,100,Town,0,24,,2,24,0,4,24
    0730,100,Quay,0,0,,3.5,24,-1,0,24
    0730,100,Isle,24,0,,,0,-9,0,0

    """

  piers = "Town,4,4\nQuay,1,1\nHolm,1,1\nIsle,2,2\n"
  expect run_on("correct", rows, piers) == CommandResult { stdout }
}

test "zeros are left alone where the boat runs empty" with scenarios {
  rows = """
    0700,100,Town,0,10,,2
    0700,100,Quay,0,0,,3.5
    0700,100,Holm,16,20,,1
    0700,100,Isle,20,0,,
    0730,100,Town,0,12,,2
    0730,100,Quay,6,0,,3.5
    0730,100,Isle,0,0,,
    0800,100,Town,0,4,,2
    0800,100,Isle,0,0,,
    """

  stdout = """
    {corrected_header}
    0700,100,Town,0,13,,2,13,0,3,13
    0700,100,Quay,0,0,,3.5,13,0,0,13
    0700,100,Holm,13,20,,1,20,-3,0,20
    0700,100,Isle,20,0,,,0,0,0,0
    0730,100,Town,0,9,,2,9,0,-3,9
    0730,100,Quay,9,0,,3.5,0,3,0,0
    0730,100,Isle,0,0,,,0,0,0,0
    0800,100,Town,0,0,,2,0,0,-4,0
    0800,100,Isle,0,0,,,0,0,0,0

    """

  expect run_on("correct", rows, equal_counters) == CommandResult { stdout }
}

test "the other counts meet a head count or an exact count" with scenarios {
  rows = """
    0700,100,Town,0,40,,2
    0700,100,Quay,0,0,46,3.5
    0700,100,Isle,46,0,,
    0730,100,Holm,0,50,,2
    0730,100,Quay,0,0,,3.5
    0730,100,Isle,44,0,,
    """

  stdout = """
    {corrected_header}
    0700,100,Town,0,46,,2,46,0,6,46
    0700,100,Quay,0,0,46,3.5,46,0,0,46
    0700,100,Isle,46,0,,,0,0,0,0
    0730,100,Holm,0,50,,2,50,0,0,50
    0730,100,Quay,0,0,,3.5,50,0,0,50
    0730,100,Isle,50,0,,,0,6,0,0

    """

  piers = "Town,1,1\nQuay,1,1\nHolm,1,exact\nIsle,1,1\n"
  expect run_on("correct", rows, piers) == CommandResult { stdout }
}

test "a blank isn't a 0, and is filled from the corrected counts" with scenarios {
  rows = """
    0700,100,Town,0,40,,2
    0700,100,Quay,0,,,3.5
    0700,100,Isle,22,0,,
    0730,100,Town,0,40,,2
    0730,100,Quay,,0,,3.5
    0730,100,Isle,22,0,,
    0800,100,Town,0,30,,2
    0800,100,Quay,,0,,3.5
    0800,100,Holm,,0,,1
    0800,100,Isle,42,0,,
    """

  stdout = """
    {corrected_header}
    0700,100,Town,0,31,,2,31,0,-9,31
    0700,100,Quay,0,0,,3.5,31,0,,31
    0700,100,Isle,31,0,,,0,9,0,0
    0730,100,Town,0,40,,2,40,0,0,40
    0730,100,Quay,18,0,,3.5,22,,0,22
    0730,100,Isle,22,0,,,0,0,0,0
    0800,100,Town,0,36,,2,36,0,6,36
    0800,100,Quay,0,0,,3.5,36,,0,36
    0800,100,Holm,0,0,,1,36,,0,36
    0800,100,Isle,36,0,,,0,-6,0,0

    """

  expect run_on("correct", rows, equal_counters) == CommandResult { stdout }
}

test "a trip that needs a 0 raised isn't contradictory, unless that 0 is exact" with scenarios {
  rows = """
    0700,100,Town,0,0,12,2
    0700,100,Quay,0,0,,3.5
    0700,100,Isle,9,0,,
    0730,100,Holm,0,0,12,2
    0730,100,Isle,9,0,,
    """

  stdout = """
    {corrected_header}
    0700,100,Town,0,12,12,2,12,0,12,12
    0700,100,Quay,0,0,,3.5,12,0,0,12
    0700,100,Isle,12,0,,,0,3,0,0

    """

  stderr = "ferry: trip 0730 is contradictory: the exact counts can't lead from an empty boat at Holm to the head count of 12 at Holm\n"
  piers = "Town,1,1\nQuay,1,1\nHolm,1,exact\nIsle,1,1\n"
  expect run_on("correct", rows, piers) == CommandResult { exit_code: 1, stdout, stderr }
}

test "zeros that have to be raised share by their reliabilities" with scenarios {
  rows = """
    0700,100,Town,0,9,,2
    0700,100,Quay,0,0,,3.5
    0700,100,Isle,0,0,,
    0800,100,Quay,0,0,,2
    0800,100,Isle,4,0,8,3.5
    0800,100,Town,8,0,,
    """

  stdout = """
    {corrected_header}
    0700,100,Town,0,9,,2,9,0,0,9
    0700,100,Quay,6,0,,3.5,3,6,0,3
    0700,100,Isle,3,0,,,0,3,0,0
    0800,100,Quay,0,6,,2,6,0,6,6
    0800,100,Isle,0,2,8,3.5,8,-4,2,8
    0800,100,Town,8,0,,,0,0,0,0

    """

  piers = "Town,1,exact\nQuay,1,1\nIsle,2,3\n"
  expect run_on("correct", rows, piers) == CommandResult { stdout }
}
