import ./blame_model { root_causes }
import ./helpers { run_script, workload_of }
import ./policy { Policy }
import ./stretch { waiters_by_position }
import ./tangled { tangled_script }

test "the stretches have the waiters behind each row, at each tick of each statement" (
  seed: u64,
  policy: Policy,
) {
  text = tangled_script(seed)
  (history, ruler) = (run_script(text, policy).history, Ruler.new(workload_of(text).templates))
  var expected = Map<(Int, Int), Int>()
  for cause in root_causes(history) {
    expected.increment((cause.row, ruler.ends[cause.line] - cause.ticks_left))
  }

  expect waiters_by_position(follow(history, ruler)) == expected
}

test "the tangled scripts reach long chains, and waits of no ticks" {
  var long_chains = 0, empty_waits = 0
  for seed in 0..100 {
    history = run_script(tangled_script(u64(seed))).history
    if root_causes(history).any(cause => cause.chain_length >= 6) { long_chains += 1 }
    if history.waits.any(wait => wait.from == wait.to) { empty_waits += 1 }
  }

  expect long_chains >= 20 and empty_waits >= 20
}
