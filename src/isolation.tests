import ./helpers { harm_in, run_script }
import ./model
import ./model_scripts { script_of, values_by_key }

const leak = "a releases t x on line 3, and is rolled back after b has seen its change"

test "a try can't be undone once another transaction has seen its change" {
  change = each("update t x n += 1", "delete t x")
  ending = each("rollback", "check t y n > 1; commit", "insert t y; commit")
  use = each("read t x", "lock t x", "check t x n = 1", "update t x n += 10", "insert t x")
  text = "transaction a; {change}; release t x; work for 5; {ending}; transaction b; {use}; commit"
  expect harm_in(text) == leak
}

test "nor can one that loses a deadlock, even if its retry commits" {
  expect harm_in("""
    transaction a retry 1; update t x n += 1; release t x; lock t y for 5; lock t z; commit
    transaction b; update t x n += 10; lock t z; lock t y; commit
    """)
    == leak
}

test "a try may be undone if nobody has used what it released" {
  // The second has the lock from tick 2, but doesn't look at the row until the rollback is over.
  text = """
    transaction a; update t x n += 1; release t x; work for 5; rollback
    transaction b; update t x n += 10 for 6; commit
    """

  expect harm_in(text) is none and run_script(text).rows == [["11"]]
}

test "a try may be undone if it didn't change what it released" {
  use = each("read t x", "lock t x", "check t x n = 1")
  text = """
    transaction a; update t y n += 1; {use}; release t x; work for 5; rollback
    transaction b at 2; update t x n += 10; commit
    """

  expect harm_in(text) is none and run_script(text).rows == [["1"], ["11"]]
}

fn buyers(stock: Int) -> Text {
  """
    transaction restock; update t x n = {stock}; commit
    transaction buy at 1 times 2; check t x n >= 1; release t x; update t x n -= 1; commit
    """
}

test "two buyers who let go after checking are refused only if there isn't enough for both" {
  expect harm_in(buyers(2)) is none and run_script(buyers(2)).rows == [["0"]]
  expect harm_in(buyers(1))
    == "buy#2 commits, but when the commits are replayed one at a time, "
      + "it's rolled back on line 5: the check failed"
}

fn crossed(operator: Str) -> Text {
  """
    transaction a; update t x n {operator} 2; release t x; update t y n {operator} 2; commit
    transaction b; update t y n {operator} 3; release t y; update t x n {operator} 3; commit
    """
}

test "changes that cross are refused only if their order matters" {
  expect harm_in(crossed("+=")) is none and run_script(crossed("+=")).rows == [["6"], ["6"]]
  expect harm_in(crossed("="))
    == "t y ends up different when the commits are replayed one at a time"
}

test "a transaction that commits last may come first in the replay" {
  first = each("update t x n = 5", "check t x n = 1")
  text = """
    transaction a; {first}; release t x; work for 9; update t y n = 5; commit
    transaction b; update t x n = 7; commit
    """

  expect harm_in(text) is none and run_script(text).rows == [["7"], ["5"]]
}

test "a reader may let go of each row as it goes, whatever changes meanwhile" {
  expect harm_in("""
    transaction count; read t x; release t x; work for 9; read t y; commit
    transaction sale; update t x n = 0; update t y n = 0; commit
    """)
    is none
}

test "a run is refused for an undone change just when the model's was seen" (
  seed: u64,
  policy: Policy,
) {
  jobs = model.reckless_jobs(seed)
  text = script_of(jobs)
  harm = harm_in(text, policy) else ""
  expect harm.ends_with("has seen its change")
    == model.run_model(jobs, policy is :first_come).has_leaked
}

test "a run is never refused if its changes are only released once nothing can go wrong" (
  seed: u64,
  policy: Policy,
) {
  expect harm_in(script_of(model.random_jobs(:releasing, seed)), policy) is none
}

// Whether the jobs, one at a time in any order, can all pass and turn these rows into those wanted.
fn has_serial_order(jobs: [model.Job], ids: [Int], rows: [Int?], wanted: [Int?]) -> Bool {
  if ids.is_empty() { return rows == wanted }
  ids.any(first => {
    var after = copy rows
    jobs[first].steps.all(step => model.perform(step, first, edit after))
      and has_serial_order(jobs, ids.filter(id => id != first), after, wanted)
  })
}

test "wherever the releases are, a run's rows are serial, or it's refused for a leak or a circle" {
  policy = each(Policy.all)
  var accepted_circles = 0, leaks = 0, mismatches = 0
  for seed in 0..1_500 {
    jobs = model.reckless_jobs(u64(seed))
    text = script_of(jobs)
    expected = model.run_model(jobs, policy is :first_come)
    if harm_in(text, policy) is not none {
      expect expected.has_leaked or expected.has_circle()
      if expected.has_leaked { leaks += 1 } else { mismatches += 1 }
    } else {
      ids = expected.ends.filter(end => end.committed).map(end => end.id)
      rows = values_by_key(text, run_script(text, policy))
      expect has_serial_order(jobs, ids, List<Int?>.filled(model.row_count, 1), rows)
      if expected.has_circle() { accepted_circles += 1 }
    }
  }

  expect [accepted_circles, leaks, mismatches].all(count => count >= 30)
}
