import ./blame_model { root_causes }
import ./helpers { run_script }
import ./policy { Policy }
import ./tangled { tangled_script }

test "the stretches have the waiters behind each head, at each tick" (seed: u64, policy: Policy) {
  history = run_script(tangled_script(seed), policy).history
  var expected = Map<(Int, Int), Int>(), found = Map<(Int, Int), Int>()
  for cause in root_causes(history) { expected.increment((cause.head, cause.tick)) }
  for stretch in follow(history).stretches {
    for tick in stretch.from..stretch.to {
      found.get_or_insert((stretch.head, tick), 0) += stretch.waiters
    }
  }

  expect found == expected
}

test "the shifts add up to the waiters behind each row, while its holder is running" (
  seed: u64,
  policy: Policy,
) {
  history = run_script(tangled_script(seed), policy).history
  var expected = Map<(Int, Int, Int), Int>(), behind = Map<(Int, Int), List<Shift>>()
  for cause in root_causes(history) { expected.increment((cause.head, cause.row, cause.tick)) }
  for shift in follow(history).shifts {
    behind.get_or_insert((shift.holder, shift.row), []).push(shift)
  }

  for (head, row, tick), waiters in expected {
    expect behind[(head, row)].filter(shift => shift.tick <= tick).sum(shift => shift.change)
      == waiters
  }

  expect behind.all((_, shifts) => shifts.sum(shift => shift.change) == 0)
}

test "the tangled scripts reach long chains, and waits of no ticks" {
  var long_chains = 0, empty_waits = 0
  for seed in 0..100 {
    history = run_script(tangled_script(u64(seed))).history
    if root_causes(history).any(cause => cause.chain_length >= 6) { long_chains += 1 }
    if history.waits.any(wait => wait.from == wait.to) { empty_waits += 1 }
  }

  expect long_chains >= 20 and empty_waits >= 20
}
