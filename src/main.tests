// These tests run the real main on a simulated machine.
import random
import server/scenarios { CommandResult, run_command }
import ./expected
import ./older
import ./runs/helpers { mixed_counters, run_on, run_on_files, uneven, with_rows }
import ./samples { corrected_header }
import ./trips { Kilometers, Reading, Reliability, Stop }

test "contradictory trips are explained and left out, and the rest are corrected" with scenarios {
  rows = """
    gate,9,Gate,0,5,6,1
    gate,9,A,5,0,,
    fine,9,A,0,5,,1
    fine,9,B,5,0,,
    left,9,A,0,5,,1
    left,9,B,3,0,2,
    short,9,A,0,5,4,1
    short,9,Gate,5,0,,
    """

  stdout = "{corrected_header}\nfine,9,A,0,5,,1,5,0,0,5\nfine,9,B,5,0,,,0,0,0,0\n"
  stderr = """
    ferry: trip gate is contradictory: the exact counts can't lead from an empty boat at Gate to the head count of 6 at Gate
    ferry: trip left is contradictory: a head count leaves 2 aboard after the last pier
    ferry: trip short is contradictory: the exact counts can't lead from the head count of 4 at A to an empty boat at Gate

    """

  expect run_on("correct", rows, mixed_counters) == CommandResult { exit_code: 1, stdout, stderr }
}

test "a name can't add lines or colors to a warning" with scenarios {
  name = "\"a\r\u{1b}[31m\""
  stderr = "ferry: trip a\\x0d\\x1b[31m is contradictory: a head count leaves 1 aboard after the last pier\n"
  expect run_on("correct", "{name},9,A,0,5,,1\n{name},9,B,4,0,1,", mixed_counters).stderr == stderr
}

const example_counts: [u8] = embed "../example/counts.csv"
const example_counters: [u8] = embed "../example/counters.csv"
const example_report: [u8] = embed "../example/comparison.txt"

test "compare prints the example's report" with scenarios {
  stderr = "ferry: trip 0715 needed a large correction: 40 in all, with a capacity of 120\n"
  expect run_on_files("compare", example_counts.utf8_lossy(), example_counters.utf8_lossy())
    == CommandResult { exit_code: 1, stdout: example_report.utf8_lossy(), stderr }
}

test "--crowded-at moves the threshold" with scenarios {
  // The busiest crossing has 70 of 80 in the older version, and 60 in the newer.
  with_rows(uneven, mixed_counters, () => {
    usual = run_command("compare counts counters")
    expect usual.exit_code == 0
    expect usual.stdout.contains("80%): 1\n  t  crowded (70 of 80)  ->  comfortable (60 of 80)\n")
    expect run_command("compare counts counters --crowded-at 75").stdout.contains("75%): 0\n")
    expect run_command("compare counts counters --crowded-at 88").stdout.contains("88%): 0\n")
  })
}

test "a file with no trips has an empty summary" with scenarios {
  outcome = run_on("compare", "", mixed_counters)
  expect outcome.exit_code == 0 and outcome.stdout.starts_with("Totals for 0 balanced trips\n")
}

test "the older correction is asked once for each trip" with scenarios {
  expect run_on("compare", "{uneven}\nleft,9,A,0,5,,1\nleft,9,B,3,0,2,", mixed_counters).exit_code
    == 1

  expect older.LastPier.correct.calls.map(call => call.args.boardings) == [[50, 30, 0], [5, 0]]
}

test "the lowest load that Python could give is reported, with its change" with scenarios {
  older.LastPier.correct.answer_next(older.Answer { loads: [Int.min_value(), 0], busiest: 1 })
  expect run_on("compare", uneven, mixed_counters).stdout
    .contains("-9,223,372,036,854,775,808        48  +9,223,372,036,854,775,856\n")
}

test "any loads that Python gives are reported exactly" (first: Int, second: Int) with scenarios {
  older.LastPier.correct.answer_next(older.Answer { loads: [first, second], busiest: 0 })
  with_rows(uneven, mixed_counters, () => {
    outcome = run_command("compare counts counters")
    expect outcome.exit_code == 0
    for at, (older_load, newer_load) in [(first, 48), (second, 60)] {
      cells = outcome.stdout.lines()[2 + at].words().map(word => word.replace(",", ""))
      expect cells.last_items(3).map(cell => i128.parse(cell))
        == [i128(older_load), i128(newer_load), i128(newer_load) - older_load]
    }
  })
}

// These are the piers in `mixed_counters`.
table Pier | label: Str | off: Reliability | on: Reliability {
  a        | "A"        | :weighted(1)     | :weighted(2)
  b        | "B"        | :weighted(1)     | :weighted(1)
  c        | "C"        | :weighted(2)     | :weighted(1)
  gate     | "Gate"     | :exact           | :exact
}

const distances: List<Kilometers> = [0, 0.125, 1, 2.5]

// The numbers are small, so that ties, empty boats and head counts of 0 are common. Most boats are
// small enough to be crowded, and some are big enough that a correction isn't large.
fn random_trip(edit rng: random.Rng, take name: Text) -> Trip {
  var stops = List<Stop>()
  has_blanks = rng.below(2) == 0
  for _ in 0..2 + rng.below(4) {
    pier = Pier.all[rng.below(Pier.all.size)]
    stops.push(Stop {
      pier: pier.label,
      off: Reading { count: rng.below(5), reliability: pier.off },
      on: Reading { count: rng.below(6), reliability: pier.on },
      head_count: if rng.below(5) == 0 { rng.below(4) } else { none },
    })
  }

  for edit stop in stops {
    if has_blanks and rng.below(3) == 0 { stop.off.count = none }
    if has_blanks and rng.below(3) == 0 { stop.on.count = none }
  }

  lengths = List.filled_by(stops.size - 1, _ => distances[rng.below(distances.size)])
  Trip { name, capacity: 1 + rng.below([8, 8, 40][rng.below(3)]), stops, distances: lengths }
}

test "both commands print what a plain model does" (seed: u64) with scenarios {
  var rng = random.new(seed)
  counted = List.filled_by(1 + rng.below(10), at => random_trip(edit rng, "T{at}"))
  crowded_at = 1 + rng.below(100)
  stdout = "{corrected_header}\n{expected.corrected_rows(counted)}"
  stderr = counted.map(expected.warning).join("")
  exit_code: u8 = if counted.any(expected.is_contradictory) { 1 } else { 0 }
  rows = expected.counted_rows(counted)
  with_rows(rows, mixed_counters, () => {
    if expected.repeated_row_message(rows) is some(reason) {
      expect run_command("{each("correct", "compare")} counts counters")
        == CommandResult { exit_code: 2, stderr: reason }
      return
    }

    expect run_command("correct counts counters") == CommandResult { exit_code, stdout, stderr }

    compared = run_command("compare counts counters --crowded-at {crowded_at}")
    expect compared.exit_code == exit_code
    expect compared.stderr == counted.map(expected.large_correction).join("")
    expect compared.stdout.lines().map(line => line.words().list().join(" "))
      == expected.report(counted, crowded_at)
  })
}
