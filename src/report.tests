import ./helpers { run_script, workload_of }
import ./model
import ./model_scripts { line_of, script_of }

fn report_on(text: Str, top: Size = 10) -> Text {
  compare(workload_of(text), run_script(text), run_script(text, :first_come), top).trim_end()
}

const contest = """
  transaction holder; lock t a for 10; commit
  transaction lonely at 1; lock t a for 6; commit
  transaction busy at 1; lock t b; lock t a for 5; commit
  transaction behind at 3 times 2; check t b n > 1; commit
  """

test "the report compares the orders, and ranks the statements" {
  expect report_on(contest) == """
                         most blocking  first come
    Committed                        3           3
    Rolled back                      2           2
      in a deadlock                  0           0
    Ticks spent waiting             46          59
    Longest wait                    14          18
    Last tick                       21          22

    Most-blocking order waited 13 ticks (22.0%) less than first-come order.

    Mean ticks from start to end (and waiting)
    transaction  copies  most blocking   first come
    behind            2    13.0 (12.0)  19.0 (18.0)
    lonely            1    20.0 (14.0)   15.0 (9.0)
    busy              1     14.0 (8.0)  20.0 (14.0)
    holder            1     10.0 (0.0)   10.0 (0.0)

    Statements to blame for the waiting
    ticks   share  first come  mostly holding  statement
       31   67.4%          31  t a             holder:2 lock t a for 10
       15   32.6%          10  t b             busy:9 lock t a for 5
        0    0.0%          18                  lonely:5 lock t a for 6
       46  100.0%          59                  in all

    Rollbacks
    count  first come  cause             statement
        2           2  the check failed  behind:12 check t b n > 1
    """
}

test "a shortened ranking still adds up" {
  expect report_on(contest, top: 1).contains("""
       31   67.4%          31  t a             holder:2 lock t a for 10
       15   32.6%          28                  2 more
       46  100.0%          59                  in all
    """)
}

test "the report says when most-blocking order does worse" {
  expect report_on(contest.replace("for 5", "for 50"))
    .contains("Most-blocking order waited 32 ticks (21.5%) more than first-come order.")
}

test "the report says when a limit was reached, and when nobody waited" {
  expect report_on(contest.replace("lonely at 1", "lonely at 1 limit 9")).contains(
    "Both orders spent the same time waiting.\nA waiter had reached its limit at 1 of 3 handovers."
  )
  expect report_on("transaction a; work; commit").ends_with("No transaction waited for a lock.")
}

test "a limit isn't credited with handovers that would have gone the same way without it" {
  text = "transaction checkout times 200 every 5; update t a n -= 1; work for 6; commit"
  out_of_reach = text.replace("every 5", "every 5 limit 1000000")
  expect run_script(text).outcomes == run_script(out_of_reach).outcomes
  expect report_on(text).contains("\nA waiter had reached its limit at 150 of 199 handovers.\n\n")
  expect not report_on(out_of_reach).contains("handovers")
}

test "a waiter at its limit is counted even if it's alone in the queue" {
  expect report_on("transaction a times 3 every 150; update t a n -= 1 for 260; commit")
    .contains("same time waiting.\nA waiter had reached its limit at 2 of 2 handovers.\n\nMean")
}

test "the report warns when the orders commit different transactions" {
  last_one = contest.replace("lock t a for 6", "delete t a").replace("lock t a for 5", "delete t a")
  expect report_on(last_one).contains("They committed different transactions")
}

test "a rollback that the script asks for is listed by its line" {
  text = "transaction a times 2; work; rollback; transaction b; check t a n > 1; commit"
  expect report_on(text, top: 1).ends_with("""
    count  first come  cause             statement
        2           2  the script asked  a:3 rollback
                                         1 more
    """)
}

test "deadlocks are counted apart from other rollbacks" {
  text = "transaction a times 3; read t x; lock t x; commit; transaction b; work; rollback"
  expect report_on(text).contains("""
    Rolled back                      3           3
      in a deadlock                  2           2
    """)
}

test "a copy counts once, by its last try, and its time runs from its first start" {
  printed = report_on("transaction a times 3 retry 1 pause 5; read t x; lock t x; commit")
  expect printed.contains("""
    Committed                        2           2
    Rolled back                      1           1
      in a deadlock                  1           1
    """)
  expect printed.contains("\na                 3      5.7 (0.0)   5.7 (0.0)\n")
  expect printed.ends_with("""
    Retries after a deadlock (and ticks lost)
    most blocking  first come  rival  statement
           2 (12)      2 (12)  a:3    a:3 lock t x

    Rollbacks
    count  first come  cause     statement
        1           1  deadlock  a:3 lock t x
    """)
}

test "retries that aren't needed leave the report as it was" {
  expect report_on(contest.replace(" at ", " retry 3 pause 2 at ")) == report_on(contest)
}

test "of several rivals, the first by block and then by copy is named, with the line it waited at" {
  // The rivals hold x. They wait in the order second, first#2 and first#1, at lines 13, 8 and 9.
  text = """
    transaction loser retry 1; lock t y; work for 9; lock t x; commit
    transaction first at 1 times 2; read t x; read t z|y; read t y; commit
    transaction second; read t x; read t y; commit
    """

  expect report_on(text).ends_with("1 (11)      1 (11)  first:9  loser:4 lock t x")
}

test "a trace changes nothing else in the report, and no row" (shape: model.Shape, seed: u64) {
  text = script_of(model.random_jobs(shape, seed))
  (plain, traced) = (run_script(text), run_script(text, is_traced: true))
  first_come = run_script(text, :first_come)
  expect traced.outcomes == plain.outcomes and traced.rows == plain.rows
  expect compare(workload_of(text), traced, first_come, 99)
    == compare(workload_of(text), plain, first_come, 99)
}

test "the printed blame adds up to the model's waiting, however short the ranking" (
  shape: model.Shape,
  seed: u64,
  top: u8,
) {
  jobs = model.random_jobs(shape, seed)
  text = script_of(jobs)
  (ours, theirs) =
    (model.run_model(jobs, false).ticks_waited(), model.run_model(jobs, true).ticks_waited())
  printed = compare(workload_of(text), run_script(text), run_script(text, :first_come), top)
  totals = printed.lines().filter(line => line.starts_with("Ticks spent waiting"))
  expect totals.map(two_numbers) == [(ours, theirs)]

  (_, some(rest)) = printed.cut_text("Statements to blame for the waiting\n") else {
    expect ours == 0 and theirs == 0
    return
  }

  var rows = rest.cut_text("\n\n").0.lines()[1..].map(two_numbers)
  expect rows.pop() == (ours, theirs)
  expect (rows.sum(row => row.0), rows.sum(row => row.1)) == (ours, theirs)
}

// Returns a line's first two whole numbers, which are the ticks in each order.
fn two_numbers(line: Str) -> (Int, Int) {
  numbers = line.words().filter_map(word => word.to_int())
  (numbers[0], numbers[1])
}

fn undone_at(run: model.Model, lines: (Int, Int)) -> List<model.Undone> {
  run.undone.filter(undone => (line_of(undone.loser), line_of(undone.rival)) == lines)
}

fn ticks_lost(tries: [model.Undone]) -> Int {
  tries.sum(undone => undone.next_start - undone.start)
}

type Few = Int where 0 <= it <= 6

test "the printed retries are the model's, in order, however short the list" (seed: u64, top: Few) {
  jobs = model.random_jobs(:retrying, seed)
  text = script_of(jobs)
  (ours, theirs) = (model.run_model(jobs, false), model.run_model(jobs, true))
  var pairs = (ours.undone + theirs.undone)
    .map(undone => (line_of(undone.loser), line_of(undone.rival)))
    .sorted_by(lines => (-ticks_lost(undone_at(ours, lines)), lines.0, lines.1))
  pairs.dedup()

  var expected = List<Text>()
  for (line, rival) in pairs.first_items(top) {
    (our_tries, their_tries) = (undone_at(ours, (line, rival)), undone_at(theirs, (line, rival)))
    expected.push(
      "{our_tries.size} ({ticks_lost(our_tries)}) {their_tries.size} ({ticks_lost(their_tries)}) "
        + "job{rival / 10}:{rival} job{line / 10}:{line} {text.lines()[line - 1]}"
    )
  }

  if pairs.size > top { expected.push("{pairs.size - top} more") }
  printed = compare(workload_of(text), run_script(text), run_script(text, :first_come), top)
  (_, section) = printed.cut_text("Retries after a deadlock (and ticks lost)\n")
  expect (section is none) == pairs.is_empty()
  if section is some(rest) {
    expect rest.cut_text("\n\n").0.lines()[1..].map(row => row.words().list().join(" ")) == expected
  }
}

test "all that the report says of limits is how often the model had a waiter at one" (
  shape: model.Shape,
  seed: u64,
) {
  jobs = model.random_jobs(shape, seed)
  text = script_of(jobs)
  expected = model.run_model(jobs, false)
  (at_limit, total) = (expected.handovers_at_limit, expected.handovers)
  printed = compare(workload_of(text), run_script(text), run_script(text, :first_come), 10)
  about_limits = printed.lines().filter(line => line.contains("limit"))
  if at_limit == 0 {
    expect about_limits.is_empty()
  } else {
    expect about_limits == ["A waiter had reached its limit at {at_limit} of {total} handovers."]
  }
}
