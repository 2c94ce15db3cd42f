import ./blame_model { charges_for, root_causes }
import ./helpers { run_script, workload_of }
import ./policy { Policy }
import ./tangled { tangled_script }

// Writes out the ticks blamed for each line and row, which the program never does.
pub fn blame_by_row(text: Str, history: History) -> Map<(Int, Int), Int> {
  work = workload_of(text)
  ruler = Ruler.new(work.templates)
  var blamed = Map<(Int, Int), Int>()
  for change in holding.changes_by_line(chains.follow(history, ruler), ruler) {
    blamed.get_or_insert((change.line, change.row), 0) += change.ticks
    for statement in work.template_at(change.line).statements {
      if statement.line <= change.line { continue }
      blamed.get_or_insert((statement.line, change.row), 0) += change.waiters * statement.ticks
    }
  }

  blamed.retain((_, ticks) => ticks != 0)
  blamed
}

fn ranking(text: Str, policy: Policy = :most_blocking) -> List<Charge> {
  rank_statements(workload_of(text), run_script(text, policy).history)
}

// Returns each blamed line with its ticks.
fn blame_for(text: Str) -> List<(Int, Int)> {
  ranking(text).map(charge => (charge.line, charge.ticks))
}

test "a wait behind a waiter is charged to the statement at the head of the chain" {
  // The middle one waits from tick 1 to 11, and the last one from 2 to 13.
  expect blame_for("""
    transaction head; lock t a; work for 10; commit
    transaction middle; lock t b; lock t a for 2; commit
    transaction last at 2; read t b; commit
    """)
    == [(3, 19), (7, 2)]
}

test "of the readers who share a lock, the last to let go is blamed" {
  expect blame_for("""
    transaction quick; read t a for 8; commit
    transaction slow; read t a for 9; commit
    transaction writer at 1; lock t a; commit
    """)
    == [(5, 8)]
}

test "a holder that's rolled back is blamed too" {
  expect blame_for("transaction a times 2 every 1; lock t a for 4; rollback") == [(2, 3)]
}

test "nobody is blamed when nobody waits" {
  expect blame_for("transaction a times 9; read t a for 4; commit") == []
}

test "a statement's ticks are split by the row that was held" {
  text = "transaction a times 5; lock t a|b for 10; commit"
  expect ranking(text) == [Charge { line: 2, ticks: 40, mostly_holding: 0 }]
  expect blame_by_row(text, run_script(text).history) == Map.of_pairs([((2, 0), 30), ((2, 1), 10)])
}

test "a row that's second for every copy can be first for them all" {
  // Each copy has three waiting for a row of its own, and two for the one that they both use.
  charges = ranking("""
    transaction a times 2 every 20; lock t own$n; lock t both; work for 10; commit
    transaction first at 2 times 5; read t own1|own1|own1|both|both; commit
    transaction second at 22 times 5; read t own2|own2|own2|both|both; commit
    """)

  expect charges == [Charge { line: 4, ticks: 100, mostly_holding: 1 }]
}

test "the blame is what going along every chain at every tick gives" (seed: u64, policy: Policy) {
  text = tangled_script(seed)
  history = run_script(text, policy).history
  var expected = Map<(Int, Int), Int>()
  for cause in root_causes(history) { expected.increment((cause.line, cause.row)) }
  expect blame_by_row(text, history) == expected
  expect ranking(text, policy) == charges_for(expected)
}

test "a wait behind a try that's undone is charged to its root cause, and a pause to nothing" {
  // The first waits from tick 1 to 6 for the second, which then loses, and sits out 50 ticks.
  expect blame_for("""
    transaction first; lock t a; lock t b; commit
    transaction second retry 1 pause 50; lock t b; work for 5; lock t a; commit
    """)
    == [(7, 5)]
}

test "waits near the last tick that's allowed are blamed exactly" {
  start = Int.max_value() / 2 - 20
  expect blame_for("transaction a at {start} times 2; lock t x for 10; commit") == [(2, 10)]
}
