import ./helpers { run_script, workload_of }

fn harm(text: Str) -> Text? {
  check(workload_of(text), run_script(text), :most_blocking) catch UnsafeRelease(e) {
    return e.message
  }

  none
}

const leak = "a releases t x on line 3, and is rolled back after b has seen its change"

test "a try can't be undone once another transaction has seen its change" {
  change = each("update t x n += 1", "delete t x")
  ending = each("rollback", "check t y n > 1; commit", "insert t y; commit")
  use = each("read t x", "lock t x", "check t x n = 1", "update t x n += 10", "insert t x")
  text = "transaction a; {change}; release t x; work for 5; {ending}; transaction b; {use}; commit"
  expect harm(text) == leak
}

test "nor can one that loses a deadlock, even if its retry commits" {
  expect harm("""
    transaction a retry 1; update t x n += 1; release t x; lock t y for 5; lock t z; commit
    transaction b; update t x n += 10; lock t z; lock t y; commit
    """)
    == leak
}

test "a try may be undone if nobody has used what it released" {
  // The second has the lock from tick 2, but doesn't look at the row until the rollback is over.
  text = """
    transaction a; update t x n += 1; release t x; work for 5; rollback
    transaction b; update t x n += 10 for 6; commit
    """

  expect harm(text) is none and run_script(text).rows == [["11"]]
}

test "a try may be undone if it didn't change what it released" {
  use = each("read t x", "lock t x", "check t x n = 1")
  text = """
    transaction a; update t y n += 1; {use}; release t x; work for 5; rollback
    transaction b at 2; update t x n += 10; commit
    """

  expect harm(text) is none and run_script(text).rows == [["1"], ["11"]]
}
