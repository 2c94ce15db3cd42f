import ./helpers { run_script, workload_of }
import ./tokens

// Returns each transaction with the tick that it ended at, in the order of ending.
fn end_ticks(finished: Run) -> List<(Int, Int)> {
  finished.outcomes.map(outcome => (outcome.transaction, outcome.tick))
}

fn contest(limit: Int) -> Text {
  """
    transaction holder; lock t a for 10; commit
    transaction lonely at 1 limit {limit}; lock t a for 5; commit
    transaction busy at 1; lock t b; lock t a for 5; commit
    transaction behind at 3 times 2; read t b; commit
    """
}

test "the waiter who's blocking others goes first, unless a limit has been reached" {
  in_turn: List<(Int, Int)> = [(0, 10), (1, 15), (2, 20), (3, 21), (4, 21)]
  expect end_ticks(run_script(contest(10))) == [(0, 10), (2, 15), (3, 16), (4, 16), (1, 20)]
  expect end_ticks(run_script(contest(9))) == in_turn
  expect end_ticks(run_script(contest(10), :first_come)) == in_turn
}

test "a rollback undoes every change before the next transaction sees the row" {
  finished = run_script("""
    transaction a; update t x n += 5; delete t x; check t y n > 1; commit
    transaction b at 1; update t x n += 1; commit
    transaction c; update t z n = 7; rollback
    """)

  expect finished.rows == [["2"], ["1"], ["1"]]
  expect finished.outcomes.map(outcome => outcome.ending)
    == [:rolled_back(11, :requested), :rolled_back(4, :refused(:check_failed)), :committed]
}

test "two buyers of the last item don't both get it" {
  finished = run_script("transaction buy times 2; check t x n >= 1; update t x n -= 1; commit")
  expect finished.outcomes.map(outcome => outcome.ending)
    == [:rolled_back(3, :deadlock), :committed]
  expect finished.rows == [["0"]]
}

test "a lock that frees up on the tick that it's asked for costs no wait" {
  finished =
    run_script("transaction late at 2; lock t x; commit; transaction a; lock t x for 2; commit")
  expect finished.history.waits.is_empty()
}

test "a script whose ticks can't be added up is refused" {
  most = Int.max_value()
  expect end_ticks(run_script("transaction a at {most - 1}; work; commit")) == [(0, most)]
  header = each("at {most}", "times {most}", "times 3 every {most}", "times 2 at {most / 2}")
  expect workload_of("transaction a {header}; work; commit") fails tokens.BadScript {
    line: 1,
    message: "the ticks are too many to add up",
  }
}
