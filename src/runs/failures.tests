// Runs that end with exit code 3, as the output is lost or the older correction goes wrong.
import glue
import server/scenarios { CommandResult, start_command }
import /src/older
import ./helpers { mixed_counters, run_on, uneven, with_rows }

test "output that's lost is a failure" with scenarios {
  with_rows(uneven, mixed_counters, () => {
    process = start_command("{each("correct", "compare")} counts counters")
    process.close_output()
    expect process.wait_for_exit(1m) == 3
  })
}

test "if the older correction goes wrong, there's no report" with scenarios {
  (loads, busiest, reason): (List<Int>, Int, Str) = each(
    ([1], 0, "it didn't give one load for each crossing"),
    ([], 0, "it didn't give one load for each crossing"),
    ([1, 2], 2, "its busiest crossing isn't one of the trip's"),
    ([1, 2], -1, "its busiest crossing isn't one of the trip's"),
  )

  older.LastPier.correct.answer_next(older.Answer { loads, busiest })
  stderr = "ferry: the older correction failed on trip t: {reason}\n"
  expect run_on("compare", uneven, mixed_counters) == CommandResult { exit_code: 3, stderr }
}

test "if the older correction raises an exception, there's no report" with scenarios {
  older.LastPier.correct.answer_next(glue.LibraryError { message: "ValueError: no" })
  stderr = "ferry: the older correction failed on trip t: ValueError: no\n"
  expect run_on("compare", uneven, mixed_counters) == CommandResult { exit_code: 3, stderr }
}
