// Runs that are refused because a release comes too early.
import server/scenarios { CommandResult, run_command, write_file }
import ../helpers { harm_in, run_script, workload_of }
import ../main { expect_run, products, restock, sale, too_early, usual_stock, with_shop }
import ../model
import ../model_scripts { script_of }
import ../report
import ../timeline

test "a run in which an undone change was seen is refused, and saves nothing" with scenarios {
  options = each("", "--trace")
  with_shop(() => {
    write_file(
      "leak",
      """
        transaction gift
          update products mug stock -= 1
          release products mug
          work for 6
        rollback
        {restock}
        """,
    )

    harm =
      "gift releases products mug on line 3, and is rolled back after restock has seen its change"
    expect run_command("run db leak {options}") == too_early("most-blocking order: {harm}")
    expect run_command("show db products").stdout == products
  })
}

test "a run is refused even if only first-come order is harmed" with scenarios {
  with_shop(() => {
    write_file(
      "leak",
      sale.replace(
        "  insert orders 1 sku = mug\ncommit",
        "release products mug\nwork for 6\nrollback",
      ),
    )
    harm = "slow releases products mug on line 6, and is rolled back after busy has seen its change"
    expect run_command("run db leak") == too_early("first-come order: {harm}")
    expect run_command("show db products").stdout == products
  })
}

test "a run that would sell the last item twice is refused, and saves nothing" with scenarios {
  with_shop(() => {
    write_file(
      "rush",
      """
        transaction buy times 2
          check products mug stock >= 5
          release products mug
          update products mug stock -= 5
        commit
        """,
    )

    harm = "buy#2 commits, but when the commits are replayed one at a time, it's rolled back on line 2: the check failed"
    expect run_command("run db rush") == too_early("most-blocking order: {harm}")
    expect run_command("show db products").stdout == products
  })
}

test "a dry run that's refused shows its trace and its report first" with scenarios {
  text = """
    transaction declined
      update products tea stock -= 1
      release products tea
      work for 6
    rollback
    transaction browse at 1
      read products tea
    commit
    """

  output = """
    1  declined  line 2: products tea is [499]
    1  browse    line 7: waits for products tea
    2  declined  line 3: releases products tea
    2  browse    gets products tea after 1 tick: blocking 0
    3  browse    line 7: products tea is [499]
    3  browse    commits
    8  declined  line 5: rolls back: the script asked

                         most blocking  first come
    Committed                        1           1
    Rolled back                      1           1
      in a deadlock                  0           0
    Ticks spent waiting              1           1
    Longest wait                     1           1
    Last tick                        8           8

    Both orders spent the same time waiting.

    Mean ticks from start to end (and waiting)
    transaction  copies  most blocking  first come
    browse            1      2.0 (1.0)   2.0 (1.0)
    declined          1      8.0 (0.0)   8.0 (0.0)

    Statements to blame for the waiting
    ticks   share  first come  mostly holding  statement
        1  100.0%           1  products tea    declined:3 release products tea
        1  100.0%           1                  in all

    Rollbacks
    count  first come  cause             statement
        1           1  the script asked  declined:5 rollback

    This was a dry run, so nothing was saved.

    """

  harm = "most-blocking order: declined releases products tea on line 3, "
    + "and is rolled back after browse has seen its change"
  expect_run(text, "--dry-run --trace", usual_stock, output, too_early_in: harm)
}

test "a run whose replay fails only shows its trace if it's a dry run" with scenarios {
  text = """
    transaction buy times 2
      check products pot stock >= 1
      release products pot
      update products pot stock -= 1
    commit
    """

  output = """
    1  buy#1  line 2: products pot is [1]
    1  buy#2  line 2: products pot is [1]
    2  buy#1  line 3: releases products pot
    2  buy#2  line 3: releases products pot
    2  buy#2  line 4: waits for products pot
    3  buy#1  line 4: products pot is [0]
    3  buy#1  commits
    3  buy#2  gets products pot after 1 tick: blocking 0
    4  buy#2  line 4: products pot is [-1]
    4  buy#2  commits

                         most blocking  first come
    Committed                        2           2
    Rolled back                      0           0
      in a deadlock                  0           0
    Ticks spent waiting              1           1
    Longest wait                     1           1
    Last tick                        4           4

    Both orders spent the same time waiting.

    Mean ticks from start to end (and waiting)
    transaction  copies  most blocking  first come
    buy               2      3.5 (0.5)   3.5 (0.5)

    Statements to blame for the waiting
    ticks   share  first come  mostly holding  statement
        1  100.0%           1  products pot    buy:4 update products pot stock -= 1
        1  100.0%           1                  in all

    This was a dry run, so nothing was saved.

    """

  harm = "most-blocking order: buy#2 commits, but when the commits are replayed one at a time, "
    + "it's rolled back on line 2: the check failed"
  (options, printed) = each(("--dry-run --trace", output), ("--trace", ""))
  expect_run(text, options, usual_stock, printed, too_early_in: harm)
}

test "a dry run that's only refused in first-come order shows both orders" with scenarios {
  text = """
    transaction holder
      lock products tea for 5
    commit
    transaction declined at 1
      update products tea stock -= 1
      release products tea
      work for 3
    rollback
    transaction gift at 1
      update products mug stock -= 1
      update products tea stock -= 1
    commit
    transaction browse at 3
      read products mug
    commit
    """

  output = """
                         most blocking  first come
    Committed                        3           3
    Rolled back                      1           1
      in a deadlock                  0           0
    Ticks spent waiting             11          14
    Longest wait                     5           5
    Last tick                       11          10

    Most-blocking order waited 3 ticks (21.4%) less than first-come order.

    Mean ticks from start to end (and waiting)
    transaction  copies  most blocking  first come
    declined          1     10.0 (5.0)   9.0 (4.0)
    gift              1      5.0 (3.0)   7.0 (5.0)
    browse            1      4.0 (3.0)   6.0 (5.0)
    holder            1      5.0 (0.0)   5.0 (0.0)

    Statements to blame for the waiting
    ticks   share  first come  mostly holding  statement
        9   81.8%           9  products tea    holder:2 lock products tea for 5
        2   18.2%           1  products tea    gift:11 update products tea stock -= 1
        0    0.0%           2                  declined:5 update products tea stock -= 1
        0    0.0%           2                  declined:6 release products tea
       11  100.0%          14                  in all

    Rollbacks
    count  first come  cause             statement
        1           1  the script asked  declined:8 rollback

    This was a dry run, so nothing was saved.

    """

  harm = "first-come order: declined releases products tea on line 6, "
    + "and is rolled back after gift has seen its change"
  expect_run(text, "--dry-run", usual_stock, output, too_early_in: harm)
}

test "a refused dry run whose output is lost still gives its refusal" with scenarios {
  with_shop(() => {
    gift = "transaction gift\ndelete products mug\nrelease products mug\nwork for 6\nrollback"
    write_file("leak", "{gift}\n{restock}")
    process = scenarios.start_command("run db leak --dry-run")
    process.close_output()
    expect process.wait_for_exit(10s) == 1
    [lost, refusal] = process.stderr().lines() else panic("there are two messages")
    expect lost.starts_with("locknext: the command is done, but its output was lost")
    expect refusal.starts_with("locknext: a release comes too early in most-blocking order: gift")
  })
}

test "wherever the releases are, a dry run prints everything, and is refused as a real run is" (
  seed: u64,
  is_traced: Bool,
) with scenarios {
  text = script_of(model.reckless_jobs(seed))
  (work, ours) = (workload_of(text), run_script(text, is_traced: true))
  steps = if is_traced { timeline.format(work, ours.notes) + "\n" } else { "" }
  printed = steps + report.compare(work, ours, run_script(text, :first_come), 10)
  verdict = match (harm_in(text), harm_in(text, :first_come)) {
    (some(harm), _) => too_early("most-blocking order: {harm}")
    (_, some(harm)) => too_early("first-come order: {harm}")
    else => CommandResult {}
  }

  rows = "key,n\n" + List.filled_by(model.row_count, key => "{key},1\n").join("")
  command = if is_traced { "run db script --trace" } else { "run db script" }
  with_shop(() => {
    write_file("t.csv", rows)
    write_file("script", text)
    expect run_command("load db t t.csv").exit_code == 0
    expect run_command("{command} --dry-run") == CommandResult {
      ..verdict,
      stdout: "{printed}\nThis was a dry run, so nothing was saved.\n",
    }

    if verdict.exit_code != 0 { expect run_command(command) == verdict }
    expect run_command("show db t").stdout == rows
  })
}
