// The example in README.md runs as it's shown.
import server/scenarios
import ./helpers { example_counters, example_counts, run_on_example }

const readme: [u8] = embed "../../README.md"

fn shows(language: Str, block: [u8]) -> Bool {
  readme.contains("```{language}\n{block.utf8_lossy()}```\n")
}

test "README.md shows the example's files, and all that correct makes of them" with scenarios {
  outcome = run_on_example("correct")
  expect shows("csv", example_counts) and shows("csv", example_counters)
  expect shows("csv", outcome.stdout) and shows("text", outcome.stderr)
  expect readme.contains("exits with code {outcome.exit_code}.")
}
