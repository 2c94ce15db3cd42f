// What a run saves and prints, and its options.
import server/scenarios { run_command, write_file }
import ../main { expect_run, products, refused, restock, with_shop }

test "a run saves what most-blocking order commits, and the next run starts from there"
    with scenarios {
  with_shop(() => {
    expect run_command("run db sale").stdout.ends_with("\n\nSaved changes to 3 rows.\n")
    expect run_command("show db products").stdout == "sku,name,stock\nmug,slow,4\n"
    expect run_command("run db sale").stdout.contains("the row exists")
    expect run_command("run db restock").exit_code == 0
    expect run_command("show db products").stdout == "sku,name,stock\nmug,slow,14\n"
    expect run_command("show db orders").stdout == "id,sku\n1,mug\n"
  })
}

test "a dry run, or a script with a mistake, changes nothing" with scenarios {
  with_shop(() => {
    expect run_command("run db sale --dry-run").stdout.ends_with("so nothing was saved.\n")
    write_file("bad", restock + "\ntransaction b\nread carts 1\ncommit")
    expect run_command("run db bad") == refused(1, "line 5: there's no table carts")
    expect run_command("show db products").stdout == products
  })
}

test "--limit is the limit of a transaction that has none" with scenarios {
  with_shop(() => {
    expect run_command("run db sale --limit 4").exit_code == 0
    expect run_command("show db products").stdout == "sku,name,stock\nmug,busy,4\n"
    expect run_command("run db sale --limit=-1").exit_code == 2
  })
}

table Limit   | in_script: Str | option: Str | ticks: Int {
  neither     | ""             | ""          | 100
  option_only | ""             | "--limit 7" | 7
  lower       | "limit 3"      | "--limit 7" | 3
  higher      | "limit 200"    | "--limit 7" | 200
}

test "a transaction's own limit comes before --limit, which is 100 by default" with scenarios {
  (limit, is_reached) = (each(Limit.all), each(false, true))
  wait = if is_reached { limit.ticks } else { limit.ticks - 1 }
  with_shop(() => {
    write_file(
      "pair",
      "transaction a times 2 {limit.in_script}\nlock products mug for {wait}\ncommit",
    )
    reason = if is_reached { "a waiting limit was reached" } else { "blocking 0" }
    expect run_command("run db pair --trace {limit.option}").stdout
      .contains("after {wait} ticks: {reason}\n")
  })
}

test "--trace prints the run's steps before the report" with scenarios {
  with_shop(() => {
    plain = run_command("run db restock --dry-run").stdout
    expect run_command("run db restock --dry-run --trace").stdout
      == "1  restock  line 2: products mug is [Mug, blue|15]\n1  restock  commits\n\n" + plain
  })
}

test "a run whose output is lost says that its work is done" with scenarios {
  with_shop(() => {
    process = scenarios.start_command("run db restock")
    process.close_output()
    expect process.wait_for_exit(10s) == 3
    expect process.stderr().starts_with("locknext: the command is done, but its output was lost")
    expect run_command("show db products").stdout == products.replace(",5", ",15")
  })
}

test "each cause of a rollback is listed, and only the commit is saved" with scenarios {
  text = """
    transaction again
      delete products mug
      insert products tea
    commit
    transaction missing times 2
      delete products jug
    commit
    transaction vague
      update products 9 stock -= 1
    commit
    transaction full
      update products 10 stock += 1
    commit
    transaction undecided
      work
    rollback
    transaction drop
      delete products cup
    commit
    """

  output = """
                         most blocking  first come
    Committed                        1           1
    Rolled back                      6           6
      in a deadlock                  0           0
    Ticks spent waiting              1           1
    Longest wait                     1           1
    Last tick                        2           2

    Both orders spent the same time waiting.

    Mean ticks from start to end (and waiting)
    transaction  copies  most blocking  first come
    missing           2      1.5 (0.5)   1.5 (0.5)
    again             1      2.0 (0.0)   2.0 (0.0)
    vague             1      1.0 (0.0)   1.0 (0.0)
    full              1      1.0 (0.0)   1.0 (0.0)
    2 more

    Statements to blame for the waiting
    ticks   share  first come  mostly holding  statement
        1  100.0%           1  products jug    missing:6 delete products jug
        1  100.0%           1                  in all

    Rollbacks
    count  first come  cause                    statement
        2           2  no such row              missing:6 delete products jug
        1           1  the row exists           again:3 insert products tea
        1           1  not a whole number       vague:9 update products 9 stock -= 1
        1           1  the number is too large  full:12 update products 10 stock += 1
                                                1 more

    Saved changes to 1 row.

    """

  stock = "tea,100 10,9223372036854775807 mug,100 pot,1 9,few cup,5"
  rows = "9,few 10,9223372036854775807 mug,100 pot,1 tea,100"
  expect_run(text, "--top 4", rows, output, stock: stock)
}
