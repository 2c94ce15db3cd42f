import ./blame
import ./helpers { blame_by_row, charges_for, harm_in, run_script, script_of, workload_of }
import ./model
import ./report
import ./tokens

// Returns each transaction with the tick that it ended at, in the order of ending.
fn end_ticks(finished: Run) -> List<(Int, Int)> {
  finished.outcomes.map(outcome => (outcome.transaction, outcome.tick))
}

fn contest(limit: Int) -> Text {
  """
    transaction holder; lock t a for 10; commit
    transaction lonely at 1 limit {limit}; lock t a for 5; commit
    transaction busy at 1; lock t b; lock t a for 5; commit
    transaction behind at 3 times 2; read t b; commit
    """
}

test "the waiter who's blocking others goes first, unless a limit has been reached" {
  in_turn: List<(Int, Int)> = [(0, 10), (1, 15), (2, 20), (3, 21), (4, 21)]
  expect end_ticks(run_script(contest(10))) == [(0, 10), (2, 15), (3, 16), (4, 16), (1, 20)]
  expect end_ticks(run_script(contest(9))) == in_turn
  expect end_ticks(run_script(contest(10), :first_come)) == in_turn
}

test "each copy has its own number, counted from the start of its block" {
  text = "transaction a; work; commit; transaction b times 3; update t k$n n += $n|10; commit"
  expect workload_of(text).row_names.map(name => copy name.key) == ["k1", "k2", "k3"]
  expect run_script(text).rows == [["2"], ["11"], ["4"]]
}

test "a writer who's queued behind three readers counts once for their batch" {
  text = """
    transaction holder; lock t tea for 10; commit
    transaction reader times 3; read t mug; read t tea; commit
    transaction writer at 1; lock t pot; lock t tea; commit
    transaction behind_mug at 3; lock t mug; commit
    transaction behind_pot at 3 times 2; lock t pot; commit
    """

  finished = run_script(text, is_traced: true)
  expect finished.history.handovers[0].map(handover => handover.reason)
    == [:blocks_most(2), :blocks_most(1)]
  expect end_ticks(finished)
    == [(0, 10), (4, 11), (1, 12), (2, 12), (3, 12), (6, 12), (5, 13), (7, 13)]
}

test "a rollback undoes every change before the next transaction sees the row" {
  finished = run_script("""
    transaction a; update t x n += 5; delete t x; check t y n > 1; commit
    transaction b at 1; update t x n += 1; commit
    transaction c; update t z n = 7; rollback
    """)

  expect finished.rows == [["2"], ["1"], ["1"]]
  expect finished.outcomes.map(outcome => outcome.ending)
    == [:rolled_back(11, :requested), :rolled_back(4, :refused(:check_failed)), :committed]
}

test "two buyers of the last item don't both get it" {
  finished = run_script("transaction buy times 2; check t x n >= 1; update t x n -= 1; commit")
  expect finished.outcomes.map(outcome => outcome.ending)
    == [:rolled_back(3, :deadlock), :committed]
  expect finished.rows == [["0"]]
}

test "a retry sees the rows as they now are, and only a deadlock is retried" {
  finished = run_script("""
    transaction buy times 2 retry 5; update t own$n n += 1; check t x n >= 1; update t x n -= 1
    commit
    transaction undecided at 9 retry 5; work; rollback
    """)

  expect finished.outcomes.map(outcome => outcome.ending)
    == [:committed, :rolled_back(3, :refused(:check_failed)), :rolled_back(8, :requested)]
  expect end_ticks(finished) == [(0, 3), (1, 5), (2, 10)]
  expect finished.rows == [["2"], ["0"], ["1"]]
}

test "the kth retry starts k pauses after its deadlock, until there are none left" {
  // The second copy wins on its second try, which starts at 11, and the third on its third, at 32.
  finished = run_script("transaction a times 4 retry 2 pause 10; read t x; lock t x; commit")
  expect end_ticks(finished) == [(0, 2), (1, 13), (3, 33), (2, 34)]
  expect finished.outcomes[2].ending == :rolled_back(3, :deadlock)
  expect finished.retries.map(retry => (retry.transaction, retry.ticks_lost))
    == [(1, 11), (2, 11), (3, 11), (2, 21), (3, 21)]
}

type Few = Int where 0 <= it <= 6

test "however often a copy is tried, it ends once, and its changes are kept once or not at all" (
  interval: Few,
  retries: Few,
  extra_pause: Few,
  policy: Policy,
) {
  text = """
    transaction a times 8 every {interval} retry {retries} pause {1 + extra_pause}
    update t own$n n += 10|20; read t total for 3; update t total n += $n; commit
    """

  finished = run_script(text, policy)
  expect finished.outcomes.map(outcome => outcome.transaction).sorted() == [0, 1, 2, 3, 4, 5, 6, 7]
  var added = Map<Text, Int>()
  for outcome in finished.outcomes {
    if outcome.ending is not :committed { continue }
    number = outcome.transaction + 1
    added["own{number}"] = if number % 2 == 1 { 10 } else { 20 }
    added.get_or_insert("total", 0) += number
  }

  for id, name in workload_of(text).row_names {
    expect finished.rows[id] == ["{1 + (added.get(name.key) else 0)}"]
  }
}

test "a lock that frees up on the tick that it's asked for costs no wait" {
  finished =
    run_script("transaction late at 2; lock t x; commit; transaction a; lock t x for 2; commit")
  expect finished.history.waits.is_empty()
}

test "a released lock goes to the same waiters as one that a commit frees" (
  limit: Few,
  policy: Policy,
) {
  committing = contest(6 + limit)
  releasing = committing.replace("lock t a for 10", "lock t a for 9; release t a; work for 99")
  (early, plain) = (run_script(releasing, policy), run_script(committing, policy))
  expect early.history.handovers == plain.history.handovers
  expect end_ticks(early) == end_ticks(plain)[1..] + [(0, 109)]
}

test "a release never waits, and takes nobody else's lock" {
  finished = run_script("""
    transaction holder; lock t x for 9; commit
    transaction stranger at 1; release t x for 2; commit
    transaction waiter at 1; read t x; commit
    """)

  expect end_ticks(finished) == [(1, 3), (0, 9), (2, 10)]
}

test "a copy that has released a row queues for it again like anyone else" {
  finished = run_script("""
    transaction a; read t x; release t x; read t x; commit
    transaction b; lock t x for 5; commit
    """)

  expect end_ticks(finished) == [(1, 7), (0, 8)]
}

test "a rollback doesn't put back a row that it only locked" {
  finished = run_script("""
    transaction a; lock t x; release t x; work for 5; rollback
    transaction b; update t x n += 10; commit
    """)

  expect finished.rows == [["11"]]
}

test "a script whose ticks can't be added up is refused" {
  most = Int.max_value()
  expect end_ticks(run_script("transaction a at {most - 1}; work; commit")) == [(0, most)]
  header = each("at {most}", "times 3 every {most}", "times 2 at {most / 2}")
  expect workload_of("transaction a {header}; work; commit") fails tokens.BadScript {
    line: 1,
    message: "the ticks are too many to add up",
  }
}

test "a script whose work can't be added up is refused" {
  most = Int.max_value()
  text = each(
    "transaction a; work for {most}; work; commit",
    "transaction a times 2; work for {most / 2 + 1}; commit",
  )

  expect workload_of(text) fails tokens.BadScript {
    message: "the ticks are too many to add up",
    ..,
  }
}

test "the ticks have to add up with every retry and pause that's allowed" {
  // Four tries of 5 ticks, and pauses of 10, 20 and 30, come to 80.
  most = Int.max_value()
  expect end_ticks(run_script("transaction a at {most - 80} retry 3 pause 10; work for 5; commit"))
    == [(0, most - 75)]
  expect end_ticks(run_script("transaction a retry 0 pause {most}; work; commit")) == [(0, 1)]
  text = each(
    "transaction a at {most - 79} retry 3 pause 10; work for 5; commit",
    "transaction a retry 1; work for {most / 2 + 1}; commit",
    "transaction a retry 1 pause {most}; work; commit",
    "transaction a retry 4999999 pause 1000000; work; commit",
    "transaction a times 3 retry 1 pause {most / 3}; work; commit",
  )

  expect workload_of(text) fails tokens.BadScript {
    line: 1,
    message: "the ticks are too many to add up",
  }
}

test "the longest pause that's allowed is sat out exactly" {
  pause = Int.max_value() / 4 - 4
  text = "transaction a times 2 retry 1 pause {pause}; read t x; lock t x; commit"
  expect end_ticks(run_script(text)) == [(0, 2), (1, pause + 3)]
}

test "waits near the last tick that's allowed are blamed exactly" {
  start = Int.max_value() / 2 - 20
  text = "transaction a at {start} times 2; lock t x for 10; commit"
  charges = blame.rank_statements(workload_of(text), run_script(text).history)
  expect charges.map(charge => charge.ticks) == [10]
}

fn line_of(job_and_step: (Int, Int)) -> Int { job_and_step.0 * 10 + job_and_step.1 + 2 }

// Returns the model's number for each of the engine's rows.
fn row_keys(text: Str) -> List<Int> {
  workload_of(text).row_names.map(name => name.key.to_int() else panic("keys are numbers"))
}

fn values_by_key(text: Str, finished: Run) -> List<Int?> {
  var values = List<Int?>.filled(model.row_count, 1)
  for id, key in row_keys(text) { values[key] = finished.rows[id]?.first()?.to_int() }
  values
}

// Returns the ticks that the model blames, by the script's line and the engine's row.
fn blame_by_model(text: Str, run: model.Model) -> Map<(Int, Int), Int> {
  keys = row_keys(text)
  var blamed = Map<(Int, Int), Int>()
  for (job, step, key), ticks in run.blame() {
    blamed[(line_of((job, step)), keys.find(key) else panic("the script uses it"))] = ticks
  }

  blamed
}

fn expect_same_as_model(jobs: [model.Job], policy: Policy) -> Run {
  text = script_of(jobs)
  finished = run_script(text, policy)
  expected = model.run_model(jobs, policy is :first_come)
  expect finished.outcomes.map(outcome => model.End {
    id: outcome.transaction,
    tick: outcome.tick,
    committed: outcome.ending is :committed,
  }) == expected.ends

  expect finished.retries == expected.undone.map(undone => Retry {
    transaction: undone.loser.0,
    line: line_of(undone.loser),
    rival_line: line_of(undone.rival),
    ticks_lost: undone.next_start - undone.start,
  })

  expect values_by_key(text, finished) == expected.rows
  expect finished.history.ticks_waited() == expected.ticks_waited()
  for id in 0..jobs.size {
    waits = finished.history.waits.filter(wait => wait.transaction == id)
    expect waits.sum(wait => wait.to - wait.from) == expected.ticks_waited_by(id)
  }

  blamed = blame_by_model(text, expected)
  expect blame_by_row(text, finished.history) == blamed
  expect blame.rank_statements(workload_of(text), finished.history) == charges_for(blamed)
  finished
}

test "endings, rows, waits and blame all match the model's" (
  shape: model.Shape,
  seed: u64,
  policy: Policy,
) {
  _ = expect_same_as_model(model.random_jobs(shape, seed), policy)
}

test "they match it wherever a release is, unless an undone change was seen" (
  seed: u64,
  policy: Policy,
) {
  jobs = model.reckless_jobs(seed)
  if not model.run_model(jobs, policy is :first_come).has_leaked {
    _ = expect_same_as_model(jobs, policy)
  }
}

test "a trace changes nothing else in the report, and no row" (shape: model.Shape, seed: u64) {
  text = script_of(model.random_jobs(shape, seed))
  (plain, traced) = (run_script(text), run_script(text, is_traced: true))
  first_come = run_script(text, :first_come)
  expect traced.outcomes == plain.outcomes and traced.rows == plain.rows
  expect report.compare(workload_of(text), traced, first_come, 99)
    == report.compare(workload_of(text), plain, first_come, 99)
}

test "the printed blame adds up to the model's waiting, however short the ranking" (
  shape: model.Shape,
  seed: u64,
  top: u8,
) {
  jobs = model.random_jobs(shape, seed)
  text = script_of(jobs)
  (ours, theirs) =
    (model.run_model(jobs, false).ticks_waited(), model.run_model(jobs, true).ticks_waited())
  printed = report.compare(workload_of(text), run_script(text), run_script(text, :first_come), top)
  totals = printed.lines().filter(line => line.starts_with("Ticks spent waiting"))
  expect totals.map(two_numbers) == [(ours, theirs)]

  (_, some(rest)) = printed.cut_text("Statements to blame for the waiting\n") else {
    expect ours == 0 and theirs == 0
    return
  }

  var rows = rest.cut_text("\n\n").0.lines()[1..].map(two_numbers)
  expect rows.pop() == (ours, theirs)
  expect (rows.sum(row => row.0), rows.sum(row => row.1)) == (ours, theirs)
}

// Returns a line's first two whole numbers, which are the ticks in each order.
fn two_numbers(line: Str) -> (Int, Int) {
  numbers = line.words().filter_map(word => word.to_int())
  (numbers[0], numbers[1])
}

fn undone_at(run: model.Model, lines: (Int, Int)) -> List<model.Undone> {
  run.undone.filter(undone => (line_of(undone.loser), line_of(undone.rival)) == lines)
}

fn ticks_lost(tries: [model.Undone]) -> Int {
  tries.sum(undone => undone.next_start - undone.start)
}

test "the printed retries are the model's, in order, however short the list" (seed: u64, top: Few) {
  jobs = model.random_jobs(:retrying, seed)
  text = script_of(jobs)
  (ours, theirs) = (model.run_model(jobs, false), model.run_model(jobs, true))
  var pairs = (ours.undone + theirs.undone)
    .map(undone => (line_of(undone.loser), line_of(undone.rival)))
    .sorted_by(lines => (-ticks_lost(undone_at(ours, lines)), lines.0, lines.1))
  pairs.dedup()

  var expected = List<Text>()
  for (line, rival) in pairs.first_items(top) {
    (our_tries, their_tries) = (undone_at(ours, (line, rival)), undone_at(theirs, (line, rival)))
    expected.push(
      "{our_tries.size} ({ticks_lost(our_tries)}) {their_tries.size} ({ticks_lost(their_tries)}) "
        + "job{rival / 10}:{rival} job{line / 10}:{line} {text.lines()[line - 1]}"
    )
  }

  if pairs.size > top { expected.push("{pairs.size - top} more") }
  printed = report.compare(workload_of(text), run_script(text), run_script(text, :first_come), top)
  (_, section) = printed.cut_text("Retries after a deadlock (and ticks lost)\n")
  expect (section is none) == pairs.is_empty()
  if section is some(rest) {
    expect rest.cut_text("\n\n").0.lines()[1..].map(row => row.words().list().join(" ")) == expected
  }
}

test "all that the report says of limits is how often the model had a waiter at one" (
  shape: model.Shape,
  seed: u64,
) {
  jobs = model.random_jobs(shape, seed)
  text = script_of(jobs)
  expected = model.run_model(jobs, false)
  (at_limit, total) = (expected.handovers_at_limit, expected.handovers)
  printed = report.compare(workload_of(text), run_script(text), run_script(text, :first_come), 10)
  about_limits = printed.lines().filter(line => line.contains("limit"))
  if at_limit == 0 {
    expect about_limits.is_empty()
  } else {
    expect about_limits == ["A waiter had reached its limit at {at_limit} of {total} handovers."]
  }
}

test "the model's workloads reach contests, limits, upgrades and deadlocks" {
  var contests = 0, limits = 0, upgrades = 0, deadlocks = 0
  for seed in 0..300 {
    finished = expect_same_as_model(model.random_jobs(:mixed, u64(seed)), :most_blocking)
    handovers = finished.history.handovers.flat_map(of_row => copy of_row)
    contests += handovers.count(handover => handover.reason is some(:blocks_most(2..=99)))
    limits += handovers.count(handover => handover.reason is some(:reached_limit))
    upgrades += handovers.count(handover => handover.reason is none)
    deadlocks += finished.outcomes.count(outcome => outcome.ending is :rolled_back(_, :deadlock))
  }

  expect [contests, limits, upgrades, deadlocks].all(count => count >= 30)
}

test "the model's workloads reach retries that commit, that are refused and that run out" {
  var endings = List<Ending>(), repeated = 0
  for seed in 0..300 {
    finished = expect_same_as_model(model.random_jobs(:retrying, u64(seed)), :most_blocking)
    for outcome in finished.outcomes {
      retries = finished.retries.count(retry => retry.transaction == outcome.transaction)
      if retries > 0 { endings.push(outcome.ending) }
      if retries > 1 { repeated += 1 }
    }
  }

  commits = endings.count(ending => ending is :committed)
  refusals = endings.count(ending => ending is :rolled_back(_, :refused(_)))
  deadlocks = endings.count(ending => ending is :rolled_back(_, :deadlock))
  expect [commits, refusals, deadlocks, repeated].all(count => count >= 30)
}

test "the model's workloads reach releases that start contests, meet limits and allow upgrades" {
  var reasons = List<Reason?>()
  for seed in 0..600 {
    finished = expect_same_as_model(model.random_jobs(:releasing, u64(seed)), :most_blocking)
    for handover in finished.history.handovers.flat_map(of_row => copy of_row) {
      is_end = end_ticks(finished).has((handover.by, handover.tick))
      is_retried = finished.retries.any(retry => retry.transaction == handover.by)
      if not is_end and not is_retried { reasons.push(handover.reason) }
    }
  }

  contests = reasons.count(reason => reason is some(:blocks_most(2..=99)))
  limits = reasons.count(reason => reason is some(:reached_limit))
  upgrades = reasons.count(reason => reason is none)
  expect contests >= 30 and limits >= 30 and upgrades >= 30
}

test "the model's workloads reach contests that two paths to one transaction decide" {
  var batches = 0, writers = 0
  for seed in 0..1_500 {
    jobs = model.random_jobs(:layered, u64(seed))
    _ = expect_same_as_model(jobs, :most_blocking)
    (by_batches, by_writers) = model.run_model(jobs, false).lost_by_counting_once()
    batches += by_batches
    writers += by_writers
  }

  expect batches >= 20 and writers >= 20
}

fn ticks_from_first_release(job: model.Job) -> Int {
  first = job.steps.find_where(step => step.op is :release) else return 0
  job.steps[first..].sum(step => step.ticks)
}

test "the rows are as if the committed transactions had run one at a time" (
  shape: model.Shape,
  seed: u64,
  policy: Policy,
) {
  jobs = model.random_jobs(shape, seed)
  text = script_of(jobs)
  finished = run_script(text, policy)
  var rows = List<Int?>.filled(model.row_count, 1)

  // These jobs never wait after a release, so this is the order in which they began to let go.
  in_turn = finished.outcomes.sorted_by(
    outcome => outcome.tick - ticks_from_first_release(jobs[outcome.transaction])
  )
  for outcome in in_turn {
    if outcome.ending is not :committed { continue }
    for step in jobs[outcome.transaction].steps {
      expect model.perform(step, outcome.transaction, edit rows)
    }
  }

  expect values_by_key(text, finished) == rows
}

test "a run is refused for an undone change just when the model's was seen" (
  seed: u64,
  policy: Policy,
) {
  jobs = model.reckless_jobs(seed)
  text = script_of(jobs)
  harm = harm_in(text, policy) else ""
  expect harm.ends_with("has seen its change")
    == model.run_model(jobs, policy is :first_come).has_leaked
}

test "a run is never refused if its changes are only released once nothing can go wrong" (
  seed: u64,
  policy: Policy,
) {
  expect harm_in(script_of(model.random_jobs(:releasing, seed)), policy) is none
}

// Whether the jobs, one at a time in any order, can all pass and turn these rows into those wanted.
fn has_serial_order(jobs: [model.Job], ids: [Int], rows: [Int?], wanted: [Int?]) -> Bool {
  if ids.is_empty() { return rows == wanted }
  ids.any(first => {
    var after = copy rows
    jobs[first].steps.all(step => model.perform(step, first, edit after))
      and has_serial_order(jobs, ids.filter(id => id != first), after, wanted)
  })
}

test "wherever the releases are, a run's rows are serial, or it's refused for a leak or a circle" {
  policy = each(Policy.all)
  var accepted_circles = 0, leaks = 0, mismatches = 0
  for seed in 0..1_500 {
    jobs = model.reckless_jobs(u64(seed))
    text = script_of(jobs)
    expected = model.run_model(jobs, policy is :first_come)
    if harm_in(text, policy) is not none {
      expect expected.has_leaked or expected.has_circle()
      if expected.has_leaked { leaks += 1 } else { mismatches += 1 }
    } else {
      ids = expected.ends.filter(end => end.committed).map(end => end.id)
      rows = values_by_key(text, run_script(text, policy))
      expect has_serial_order(jobs, ids, List<Int?>.filled(model.row_count, 1), rows)
      if expected.has_circle() { accepted_circles += 1 }
    }
  }

  expect [accepted_circles, leaks, mismatches].all(count => count >= 30)
}
