// What `correct` prints for trips with missing counts.
import server/scenarios { CommandResult }
import /src/samples { corrected_header }
import ./helpers { equal_counters, run_on }

test "a filled count has no change, and other trips are corrected as usual" with scenarios {
  rows = """
    0700,100,Town,,40,,2
    0700,100,Quay,10,,,3.5
    0700,100,Isle,55,,,
    0730,100,Town,0,40,,2
    0730,100,Quay,,,,3.5
    0730,100,Isle,25,0,,
    0800,100,Town,0,40,,2
    0800,100,Quay,10,5,,3.5
    0800,100,Isle,32,0,,
    """

  stdout = """
    {corrected_header}
    0700,100,Town,0,40,,2,40,,0,40
    0700,100,Quay,10,25,,3.5,55,0,,55
    0700,100,Isle,55,0,,,0,0,,0
    0730,100,Town,0,40,,2,40,0,0,40
    0730,100,Quay,15,0,,3.5,25,,,25
    0730,100,Isle,25,0,,,0,0,0,0
    0800,100,Town,0,40,,2,40,0,0,40
    0800,100,Quay,11,4,,3.5,33,1,-1,33
    0800,100,Isle,33,0,,,0,1,0,0

    """

  expect run_on("correct", rows, equal_counters) == CommandResult { stdout }
}

test "the given counts are corrected if no filling balances them" with scenarios {
  rows = """
    0700,100,Town,0,40,,2
    0700,100,Quay,10,,,3.5
    0700,100,Isle,20,0,,
    0730,100,Town,0,10,,2
    0730,100,Quay,14,,,3.5
    0730,100,Isle,20,0,,
    """

  stdout = """
    {corrected_header}
    0700,100,Town,0,37,,2,37,0,-3,37
    0700,100,Quay,13,0,,3.5,24,3,,24
    0700,100,Isle,24,0,,,0,4,0,0
    0730,100,Town,0,12,,2,12,0,2,12
    0730,100,Quay,12,20,,3.5,20,-2,,20
    0730,100,Isle,20,0,,,0,0,0,0

    """

  expect run_on("correct", rows, equal_counters) == CommandResult { stdout }
}

test "a load that isn't known has a highest load, which may be unlimited" with scenarios {
  rows = """
    0900,100,Town,0,30,,2
    0900,100,Quay,0,,,3.5
    0900,100,Holm,40,,,1
    0900,100,Isle,50,0,,
    1000,100,Town,0,20,,2
    1000,100,Quay,5,,,3.5
    1000,100,Holm,,10,,1
    1000,100,Isle,40,0,,
    1100,100,Town,0,60,,2
    1100,100,Quay,,25,,3.5
    1100,100,Holm,15,0,,1
    1100,100,Isle,,0,,
    """

  stdout = """
    {corrected_header}
    0900,100,Town,0,30,,2,30,0,0,30
    0900,100,Quay,0,10,,3.5,40,0,,90
    0900,100,Holm,40,50,,1,50,0,,50
    0900,100,Isle,50,0,,,0,0,0,0
    1000,100,Town,0,20,,2,20,0,0,20
    1000,100,Quay,5,15,,3.5,30,0,,unlimited
    1000,100,Holm,0,10,,1,40,,0,40
    1000,100,Isle,40,0,,,0,0,0,0
    1100,100,Town,0,60,,2,60,0,0,60
    1100,100,Quay,60,25,,3.5,25,,0,85
    1100,100,Holm,15,0,,1,10,0,0,70
    1100,100,Isle,10,0,,,0,,0,0

    """

  expect run_on("correct", rows, equal_counters) == CommandResult { stdout }
}

test "a head count can settle a load" with scenarios {
  rows = """
    0900,100,Town,0,30,,2
    0900,100,Quay,0,,85,3.5
    0900,100,Holm,40,,,1
    0900,100,Isle,50,0,,
    1000,100,Town,0,20,23,2
    1000,100,Quay,5,,,3.5
    1000,100,Holm,,10,44,1
    1000,100,Isle,40,0,,
    """

  stdout = """
    {corrected_header}
    0900,100,Town,0,30,,2,30,0,0,30
    0900,100,Quay,0,55,85,3.5,85,0,,85
    0900,100,Holm,40,5,,1,50,0,,50
    0900,100,Isle,50,0,,,0,0,0,0
    1000,100,Town,0,23,23,2,23,0,3,23
    1000,100,Quay,5,16,,3.5,34,0,,unlimited
    1000,100,Holm,0,10,44,1,44,,0,44
    1000,100,Isle,44,0,,,0,4,0,0

    """

  piers = "Town,2,2\nQuay,1,1\nHolm,1,1\nIsle,2,2\n"
  expect run_on("correct", rows, piers) == CommandResult { stdout }
}

test "an exact counter's blank is filled, but a trip with blanks can be contradictory"
    with scenarios {
  rows = """
    0700,100,Town,0,30,,2
    0700,100,Quay,0,,25,3.5
    0700,100,Isle,25,0,,
    0730,100,Town,0,,,2
    0730,100,Quay,4,6,,3.5
    0730,100,Isle,27,0,,
    """

  stdout = """
    {corrected_header}
    0730,100,Town,0,25,,2,25,0,,25
    0730,100,Quay,4,6,,3.5,27,0,0,27
    0730,100,Isle,27,0,,,0,0,0,0

    """

  stderr = "ferry: trip 0700 is contradictory: the exact counts can't lead from an empty boat at"
    + " Town to the head count of 25 at Quay\n"
  piers = "Town,1,exact\nQuay,exact,exact\nHolm,1,1\nIsle,1,1\n"
  expect run_on("correct", rows, piers) == CommandResult { exit_code: 1, stdout, stderr }
}
