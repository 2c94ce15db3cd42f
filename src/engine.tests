import ./blame { blame_by_row }
import ./blame_model { charges_for }
import ./helpers { run_script, workload_of }
import ./model
import ./model_scripts { line_of, row_keys, script_of, values_by_key }

// Returns each transaction with the tick that it ended at, in the order of ending.
pub fn end_ticks(finished: Run) -> List<(Int, Int)> {
  finished.outcomes.map(outcome => (outcome.transaction, outcome.tick))
}

fn contest(limit: Int) -> Text {
  """
    transaction holder; lock t a for 10; commit
    transaction lonely at 1 limit {limit}; lock t a for 5; commit
    transaction busy at 1; lock t b; lock t a for 5; commit
    transaction behind at 3 times 2; read t b; commit
    """
}

test "the waiter who's blocking others goes first, unless a limit has been reached" {
  in_turn: List<(Int, Int)> = [(0, 10), (1, 15), (2, 20), (3, 21), (4, 21)]
  expect end_ticks(run_script(contest(10))) == [(0, 10), (2, 15), (3, 16), (4, 16), (1, 20)]
  expect end_ticks(run_script(contest(9))) == in_turn
  expect end_ticks(run_script(contest(10), :first_come)) == in_turn
}

test "a writer who's queued behind three readers counts once for their batch" {
  text = """
    transaction holder; lock t tea for 10; commit
    transaction reader times 3; read t mug; read t tea; commit
    transaction writer at 1; lock t pot; lock t tea; commit
    transaction behind_mug at 3; lock t mug; commit
    transaction behind_pot at 3 times 2; lock t pot; commit
    """

  finished = run_script(text, is_traced: true)
  expect finished.history.handovers[0].map(handover => handover.reason)
    == [:blocks_most(2), :blocks_most(1)]
  expect end_ticks(finished)
    == [(0, 10), (4, 11), (1, 12), (2, 12), (3, 12), (6, 12), (5, 13), (7, 13)]
}

test "a rollback undoes every change before the next transaction sees the row" {
  finished = run_script("""
    transaction a; update t x n += 5; delete t x; check t y n > 1; commit
    transaction b at 1; update t x n += 1; commit
    transaction c; update t z n = 7; rollback
    """)

  expect finished.rows == [["2"], ["1"], ["1"]]
  expect finished.outcomes.map(outcome => outcome.ending)
    == [:rolled_back(11, :requested), :rolled_back(4, :refused(:check_failed)), :committed]
}

test "two buyers of the last item don't both get it" {
  finished = run_script("transaction buy times 2; check t x n >= 1; update t x n -= 1; commit")
  expect finished.outcomes.map(outcome => outcome.ending)
    == [:rolled_back(3, :deadlock), :committed]
  expect finished.rows == [["0"]]
}

test "a retry sees the rows as they now are, and only a deadlock is retried" {
  finished = run_script("""
    transaction buy times 2 retry 5; update t own$n n += 1; check t x n >= 1; update t x n -= 1
    commit
    transaction undecided at 9 retry 5; work; rollback
    """)

  expect finished.outcomes.map(outcome => outcome.ending)
    == [:committed, :rolled_back(3, :refused(:check_failed)), :rolled_back(8, :requested)]
  expect end_ticks(finished) == [(0, 3), (1, 5), (2, 10)]
  expect finished.rows == [["2"], ["0"], ["1"]]
}

test "the kth retry starts k pauses after its deadlock, until there are none left" {
  // The second copy wins on its second try, which starts at 11, and the third on its third, at 32.
  finished = run_script("transaction a times 4 retry 2 pause 10; read t x; lock t x; commit")
  expect end_ticks(finished) == [(0, 2), (1, 13), (3, 33), (2, 34)]
  expect finished.outcomes[2].ending == :rolled_back(3, :deadlock)
  expect finished.retries.map(retry => (retry.transaction, retry.ticks_lost))
    == [(1, 11), (2, 11), (3, 11), (2, 21), (3, 21)]
}

type Few = Int where 0 <= it <= 6

test "however often a copy is tried, it ends once, and its changes are kept once or not at all" (
  interval: Few,
  retries: Few,
  extra_pause: Few,
  policy: Policy,
) {
  text = """
    transaction a times 8 every {interval} retry {retries} pause {1 + extra_pause}
    update t own$n n += 10|20; read t total for 3; update t total n += $n; commit
    """

  finished = run_script(text, policy)
  expect finished.outcomes.map(outcome => outcome.transaction).sorted() == [0, 1, 2, 3, 4, 5, 6, 7]
  var added = Map<Text, Int>()
  for outcome in finished.outcomes {
    if outcome.ending is not :committed { continue }
    number = outcome.transaction + 1
    added["own{number}"] = if number % 2 == 1 { 10 } else { 20 }
    added.get_or_insert("total", 0) += number
  }

  for id, name in workload_of(text).row_names {
    expect finished.rows[id] == ["{1 + (added.get(name.key) else 0)}"]
  }
}

test "a lock that frees up on the tick that it's asked for costs no wait" {
  finished =
    run_script("transaction late at 2; lock t x; commit; transaction a; lock t x for 2; commit")
  expect finished.history.waits.is_empty()
}

test "a released lock goes to the same waiters as one that a commit frees" (
  limit: Few,
  policy: Policy,
) {
  committing = contest(6 + limit)
  releasing = committing.replace("lock t a for 10", "lock t a for 9; release t a; work for 99")
  (early, plain) = (run_script(releasing, policy), run_script(committing, policy))
  expect early.history.handovers == plain.history.handovers
  expect end_ticks(early) == end_ticks(plain)[1..] + [(0, 109)]
}

test "a release never waits, and takes nobody else's lock" {
  finished = run_script("""
    transaction holder; lock t x for 9; commit
    transaction stranger at 1; release t x for 2; commit
    transaction waiter at 1; read t x; commit
    """)

  expect end_ticks(finished) == [(1, 3), (0, 9), (2, 10)]
}

test "a copy that has released a row queues for it again like anyone else" {
  finished = run_script("""
    transaction a; read t x; release t x; read t x; commit
    transaction b; lock t x for 5; commit
    """)

  expect end_ticks(finished) == [(1, 7), (0, 8)]
}

test "a rollback doesn't put back a row that it only locked" {
  finished = run_script("""
    transaction a; lock t x; release t x; work for 5; rollback
    transaction b; update t x n += 10; commit
    """)

  expect finished.rows == [["11"]]
}

// Returns the ticks that the model blames, by the script's line and the engine's row.
fn blame_by_model(text: Str, run: model.Model) -> Map<(Int, Int), Int> {
  keys = row_keys(text)
  var blamed = Map<(Int, Int), Int>()
  for (job, step, key), ticks in run.blame() {
    blamed[(line_of((job, step)), keys.find(key) else panic("the script uses it"))] = ticks
  }

  blamed
}

fn expect_same_as_model(jobs: [model.Job], policy: Policy) -> Run {
  text = script_of(jobs)
  finished = run_script(text, policy)
  expected = model.run_model(jobs, policy is :first_come)
  expect finished.outcomes.map(outcome => model.End {
    id: outcome.transaction,
    tick: outcome.tick,
    committed: outcome.ending is :committed,
  }) == expected.ends

  expect finished.retries == expected.undone.map(undone => Retry {
    transaction: undone.loser.0,
    line: line_of(undone.loser),
    rival_line: line_of(undone.rival),
    ticks_lost: undone.next_start - undone.start,
  })

  expect values_by_key(text, finished) == expected.rows
  expect finished.history.ticks_waited() == expected.ticks_waited()
  for id in 0..jobs.size {
    waits = finished.history.waits.filter(wait => wait.transaction == id)
    expect waits.sum(wait => wait.to - wait.from) == expected.ticks_waited_by(id)
  }

  blamed = blame_by_model(text, expected)
  expect blame_by_row(text, finished.history) == blamed
  expect blame.rank_statements(workload_of(text), finished.history) == charges_for(blamed)
  finished
}

test "endings, rows, waits and blame all match the model's" (
  shape: model.Shape,
  seed: u64,
  policy: Policy,
) {
  _ = expect_same_as_model(model.random_jobs(shape, seed), policy)
}

test "they match it wherever a release is, unless an undone change was seen" (
  seed: u64,
  policy: Policy,
) {
  jobs = model.reckless_jobs(seed)
  if not model.run_model(jobs, policy is :first_come).has_leaked {
    _ = expect_same_as_model(jobs, policy)
  }
}

test "the model's workloads reach contests, limits, upgrades and deadlocks" {
  var contests = 0, limits = 0, upgrades = 0, deadlocks = 0
  for seed in 0..300 {
    finished = expect_same_as_model(model.random_jobs(:mixed, u64(seed)), :most_blocking)
    handovers = finished.history.handovers.flat_map(of_row => copy of_row)
    contests += handovers.count(handover => handover.reason is :blocks_most(2..=99))
    limits += handovers.count(handover => handover.reason is :reached_limit)
    upgrades += handovers.count(handover => handover.reason is :upgrade)
    deadlocks += finished.outcomes.count(outcome => outcome.ending is :rolled_back(_, :deadlock))
  }

  expect [contests, limits, upgrades, deadlocks].all(count => count >= 30)
}

test "the model's workloads reach retries that commit, that are refused and that run out" {
  var endings = List<Ending>(), repeated = 0
  for seed in 0..300 {
    finished = expect_same_as_model(model.random_jobs(:retrying, u64(seed)), :most_blocking)
    for outcome in finished.outcomes {
      retries = finished.retries.count(retry => retry.transaction == outcome.transaction)
      if retries > 0 { endings.push(outcome.ending) }
      if retries > 1 { repeated += 1 }
    }
  }

  commits = endings.count(ending => ending is :committed)
  refusals = endings.count(ending => ending is :rolled_back(_, :refused(_)))
  deadlocks = endings.count(ending => ending is :rolled_back(_, :deadlock))
  expect [commits, refusals, deadlocks, repeated].all(count => count >= 30)
}

test "the model's workloads reach releases that start contests, meet limits and allow upgrades" {
  var reasons = List<Reason>()
  for seed in 0..600 {
    finished = expect_same_as_model(model.random_jobs(:releasing, u64(seed)), :most_blocking)
    for handover in finished.history.handovers.flat_map(of_row => copy of_row) {
      is_end = end_ticks(finished).has((handover.by, handover.tick))
      is_retried = finished.retries.any(retry => retry.transaction == handover.by)
      if not is_end and not is_retried { reasons.push(handover.reason) }
    }
  }

  contests = reasons.count(reason => reason is :blocks_most(2..=99))
  limits = reasons.count(reason => reason is :reached_limit)
  upgrades = reasons.count(reason => reason is :upgrade)
  expect contests >= 30 and limits >= 30 and upgrades >= 30
}

test "the model's workloads reach contests that two paths to one transaction decide" {
  var batches = 0, writers = 0
  for seed in 0..1_500 {
    jobs = model.random_jobs(:layered, u64(seed))
    _ = expect_same_as_model(jobs, :most_blocking)
    (by_batches, by_writers) = model.run_model(jobs, false).lost_by_counting_once()
    batches += by_batches
    writers += by_writers
  }

  expect batches >= 20 and writers >= 20
}

fn ticks_from_first_release(job: model.Job) -> Int {
  first = job.steps.find_where(step => step.op is :release) else return 0
  job.steps[first..].sum(step => step.ticks)
}

test "the rows are as if the committed transactions had run one at a time" (
  shape: model.Shape,
  seed: u64,
  policy: Policy,
) {
  jobs = model.random_jobs(shape, seed)
  text = script_of(jobs)
  finished = run_script(text, policy)
  var rows = List<Int?>.filled(model.row_count, 1)

  // These jobs never wait after a release, so this is the order in which they began to let go.
  in_turn = finished.outcomes.sorted_by(
    outcome => outcome.tick - ticks_from_first_release(jobs[outcome.transaction])
  )
  for outcome in in_turn {
    if outcome.ending is not :committed { continue }
    for step in jobs[outcome.transaction].steps {
      expect model.perform(step, outcome.transaction, edit rows)
    }
  }

  expect values_by_key(text, finished) == rows
}
