import ./helpers { run_script }

// Returns each blamed line with its ticks.
fn blame_for(text: Str) -> List<(Int, Int)> {
  rank_statements(run_script(text).history).map(charge => (charge.line, charge.ticks))
}

test "a wait behind a waiter is charged to the statement at the head of the chain" {
  // The middle one waits from tick 1 to 11, and the last one from 2 to 13.
  expect blame_for("""
    transaction head; lock t a; work for 10; commit
    transaction middle; lock t b; lock t a for 2; commit
    transaction last at 2; read t b; commit
    """)
    == [(3, 19), (7, 2)]
}

test "of the readers who share a lock, the last to let go is blamed" {
  expect blame_for("""
    transaction quick; read t a for 8; commit
    transaction slow; read t a for 9; commit
    transaction writer at 1; lock t a; commit
    """)
    == [(5, 8)]
}

test "a holder that's rolled back is blamed too" {
  expect blame_for("transaction a times 2 every 1; lock t a for 4; rollback") == [(2, 3)]
}

test "nobody is blamed when nobody waits" {
  expect blame_for("transaction a times 9; read t a for 4; commit") == []
}

test "a statement's ticks are split by the row that was held" {
  finished = run_script("transaction a times 5; lock t a|b for 10; commit")
  expect rank_statements(finished.history)
    == [Charge { line: 2, ticks: 40, by_row: Map.of_pairs([(0, 30), (1, 10)]) }]
}

test "a wait behind a try that's undone is charged to its root cause, and a pause to nothing" {
  // The first waits from tick 1 to 6 for the second, which then loses, and sits out 50 ticks.
  expect blame_for("""
    transaction first; lock t a; lock t b; commit
    transaction second retry 1 pause 50; lock t b; work for 5; lock t a; commit
    """)
    == [(7, 5)]
}
