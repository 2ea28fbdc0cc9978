// Runs both commands on random trips, and compares all that they print with a plain model. The runs
// on chosen examples are in runs/, filed by what they check.
import random
import server/scenarios { CommandResult, run_command }
import ./expected
import ./runs/helpers { mixed_counters, with_rows }
import ./samples { corrected_header }
import ./trips { Kilometers, Reading, Reliability, Stop }

// These are the piers in `mixed_counters`.
table Pier | label: Str | off: Reliability | on: Reliability {
  a        | "A"        | :weighted(1)     | :weighted(2)
  b        | "B"        | :weighted(1)     | :weighted(1)
  c        | "C"        | :weighted(2)     | :weighted(1)
  gate     | "Gate"     | :exact           | :exact
}

const distances: List<Kilometers> = [0, 0.125, 1, 2.5]

// The numbers are small, so that ties, empty boats and head counts of 0 are common. Most boats are
// small enough to be crowded, and some are big enough that a correction isn't large.
fn random_trip(edit rng: random.Rng, take name: Text) -> Trip {
  var stops = List<Stop>()
  has_blanks = rng.below(2) == 0
  for _ in 0..2 + rng.below(4) {
    pier = Pier.all[rng.below(Pier.all.size)]
    stops.push(Stop {
      pier: pier.label,
      off: Reading { count: rng.below(5), reliability: pier.off },
      on: Reading { count: rng.below(6), reliability: pier.on },
      head_count: if rng.below(5) == 0 { rng.below(4) } else { none },
    })
  }

  for edit stop in stops {
    if has_blanks and rng.below(3) == 0 { stop.off.count = none }
    if has_blanks and rng.below(3) == 0 { stop.on.count = none }
  }

  lengths = List.filled_by(stops.size - 1, _ => distances[rng.below(distances.size)])
  Trip { name, capacity: 1 + rng.below([8, 8, 40][rng.below(3)]), stops, distances: lengths }
}

test "both commands print what a plain model does" (seed: u64) with scenarios {
  var rng = random.new(seed)
  counted = List.filled_by(1 + rng.below(10), at => random_trip(edit rng, "T{at}"))
  crowded_at = 1 + rng.below(100)
  stdout = "{corrected_header}\n{expected.corrected_rows(counted)}"
  stderr = counted.map(expected.warning).join("")
  exit_code: u8 = if counted.any(expected.is_contradictory) { 1 } else { 0 }
  rows = expected.counted_rows(counted)
  with_rows(rows, mixed_counters, () => {
    if expected.repeated_row_message(rows) is some(reason) {
      expect run_command("{each("correct", "compare")} counts counters")
        == CommandResult { exit_code: 2, stderr: reason }
      return
    }

    expect run_command("correct counts counters") == CommandResult { exit_code, stdout, stderr }

    compared = run_command("compare counts counters --crowded-at {crowded_at}")
    expect compared.exit_code == exit_code
    expect compared.stderr == counted.map(expected.large_correction).join("")
    expect compared.stdout.lines().map(line => line.words().list().join(" "))
      == expected.report(counted, crowded_at)
  })
}
