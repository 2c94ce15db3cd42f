// These tests run the real main on a simulated machine.
import server/scenarios {
  CommandResult, check_all_or_nothing, check_concurrent, read_file, read_file_bytes, remove_file,
  run_command, write_file,
}
import ./helpers { harm_in, run_script, script_of, workload_of }
import ./model

const products = "sku,name,stock\nmug,\"Mug, blue\",5\npen,Pen,9\n"

// The blocker makes `slow` and `busy` queue for the mug. First-come order would let `slow` have it
// first, and leave it with the name "busy".
const sale = """
  transaction blocker
    lock products mug for 5
  commit
  transaction slow at 1
    update products mug name = slow, stock -= 1
    insert orders 1 sku = mug
  commit
  transaction busy at 1
    delete products pen
    update products mug name = busy
  commit
  transaction behind at 2
    read products pen
  commit
  """

const restock = "transaction restock\nupdate products mug stock += 10\ncommit"

// Runs a test on a machine whose database `db` has products, and no orders yet.
fn with_shop(scene: fn()) {
  files: List<(Str, Str)> = [
    ("products.csv", products),
    ("sale", sale),
    ("restock", restock),
    ("orders.csv", "id,sku\n"),
    ("other.csv", "sku,stock\ncup,1\n"),
  ]

  scenarios.run(main, autostart: false, files: files.map(x => (x.0, x.1.bytes)), () => {
    expect run_command("load db products products.csv")
      == CommandResult { stdout: "Loaded 2 rows into products.\n" }
    expect run_command("load db orders orders.csv").exit_code == 0
    scene()
  })
}

fn refused(exit_code: Int, message: Str) -> CommandResult {
  CommandResult { exit_code, stderr: "locknext: {message}\n" }
}

fn too_early(harm: Str) -> CommandResult { refused(1, "a release comes too early in {harm}") }

test "a loaded table is shown in key order" with scenarios {
  with_shop(() => {
    expect run_command("show db").stdout == "products: sku, name, stock\norders: id, sku\n"
    expect run_command("show db products") == CommandResult { stdout: products }
    write_file("ids.csv", "id\n10\nx\n9\n")
    expect run_command("load db ids ids.csv").exit_code == 0
    expect run_command("show db ids").stdout == "id\n9\n10\nx\n"
    expect run_command("show db carts") == refused(1, "there's no table carts")
  })
}

test "a table is only replaced on request, and its old file is removed" with scenarios {
  with_shop(() => {
    expect run_command("load db products other.csv")
      == refused(1, "products exists: add --replace to discard its rows")
    expect run_command("load db products other.csv --replace").exit_code == 0
    expect run_command("show db products").stdout == "sku,stock\ncup,1\n"
    expect read_file_bytes("db/1.rows") is none
  })
}

test "a load doesn't remove its own CSV file from the database's folder" with scenarios {
  name = each("db/2026.rows", "db/001.rows")
  with_shop(() => {
    write_file(name, products)
    expect run_command("load db archive {name}").exit_code == 0
    expect read_file(name) == products
  })
}

table BadFile | text: Str         | message: Str {
  empty       | ""                | "the first line has to name every column"
  unnamed     | "id,\n"           | "the first line has to name every column"
  no_key      | "id,a\n,1\n"      | "line 2: the key is empty"
  same_key    | "id\n1\n2\n1\n"   | "two rows have the key 1"
  short_row   | "id,a\n1\n"       | "a row has a different number of cells than the header, on line 2"
  long_row    | "id,a\n1,2,3\n"   | "a row has a different number of cells than the header, on line 2"
  same_column | "id,a,a\n1,2,3\n" | "two columns have the same name, on line 1"
}

test "a bad CSV file is refused" with scenarios {
  bad = each(BadFile.all)
  with_shop(() => {
    write_file("bad.csv", bad.text)
    expect run_command("load db products bad.csv --replace") == refused(1, bad.message)
    expect run_command("show db products").stdout == products
  })
}

table Reader | arguments: Str {
  show       | "show db products"
  run        | "run db restock"
  dry_run    | "run db restock --dry-run"
}

test "a damaged file is refused" (reader: Reader, in_manifest: Bool, position: u16, is_cut: Bool)
    with scenarios {
  name = if in_manifest { "manifest" } else { "1.rows" }
  with_shop(() => {
    var contents = read_file_bytes("db/{name}") else panic("it was saved")
    at = Int(position) % contents.size
    if is_cut { contents.truncate(at) } else { contents[at] ^= 4 }
    write_file("db/{name}", contents)
    expect run_command(reader.arguments) == refused(2, "the database is damaged, in {name}")
    expect read_file_bytes("db/{name}") == contents
  })
}

test "damage that only a merge comes across stops the run, and loses no file" with scenarios {
  with_shop(() => {
    write_file("ids.csv", "id\n" + List.filled_by(300, id => "{id}\n").join(""))
    write_file("purge", "transaction purge times 200\ndelete ids $n\ncommit")
    expect run_command("load db ids ids.csv").exit_code == 0

    // The script's rows are all in the first block, and the damage is in the second.
    var contents = read_file_bytes("db/3.rows") else panic("it was saved")
    contents[contents.size - 1] ^= 4
    write_file("db/3.rows", contents)
    manifest = read_file_bytes("db/manifest")
    expect run_command("run db purge --dry-run").exit_code == 0
    expect run_command("run db purge") == refused(2, "the database is damaged, in 3.rows")
    expect read_file_bytes("db/manifest") == manifest and read_file_bytes("db/3.rows") == contents
  })
}

test "a segment that's missing isn't read as an empty one" with scenarios {
  reader = each(Reader.all)
  with_shop(() => {
    remove_file("db/1.rows")
    expect run_command(reader.arguments) == refused(2, `"db/1.rows": no such file or folder`)
  })
}

test "a folder that has no database is refused" with scenarios {
  with_shop(() => {
    expect run_command("run . restock") == refused(2, "there's no database in that folder")
  })
}

test "a database that has lost its manifest isn't written over" with scenarios {
  with_shop(() => {
    remove_file("db/manifest")
    expect run_command("load db cups other.csv")
      == refused(2, "the database is damaged, in manifest")
  })
}

test "whatever fails, a load is all or nothing" with scenarios {
  set_time_limit(120s)
  command = each("load db products other.csv --replace", "load db cups other.csv")
  with_shop(() => check_all_or_nothing(command, reads: ["show db products", "show db cups"]))
}

test "a run saves what most-blocking order commits, and the next run starts from there"
    with scenarios {
  with_shop(() => {
    expect run_command("run db sale").stdout.ends_with("\n\nSaved changes to 3 rows.\n")
    expect run_command("show db products").stdout == "sku,name,stock\nmug,slow,4\n"
    expect run_command("run db sale").stdout.contains("the row exists")
    expect run_command("run db restock").exit_code == 0
    expect run_command("show db products").stdout == "sku,name,stock\nmug,slow,14\n"
    expect run_command("show db orders").stdout == "id,sku\n1,mug\n"
  })
}

test "--limit is the limit of a transaction that has none" with scenarios {
  with_shop(() => {
    expect run_command("run db sale --limit 4").exit_code == 0
    expect run_command("show db products").stdout == "sku,name,stock\nmug,busy,4\n"
    expect run_command("run db sale --limit=-1").exit_code == 2
  })
}

table Limit   | in_script: Str | option: Str | ticks: Int {
  neither     | ""             | ""          | 100
  option_only | ""             | "--limit 7" | 7
  lower       | "limit 3"      | "--limit 7" | 3
  higher      | "limit 200"    | "--limit 7" | 200
}

test "a transaction's own limit comes before --limit, which is 100 by default" with scenarios {
  (limit, is_reached) = (each(Limit.all), each(false, true))
  wait = if is_reached { limit.ticks } else { limit.ticks - 1 }
  with_shop(() => {
    write_file(
      "pair",
      "transaction a times 2 {limit.in_script}\nlock products mug for {wait}\ncommit",
    )
    reason = if is_reached { "a waiting limit was reached" } else { "blocking 0" }
    expect run_command("run db pair --trace {limit.option}").stdout
      .contains("after {wait} ticks: {reason}\n")
  })
}

test "a run whose output is lost says that its work is done" with scenarios {
  with_shop(() => {
    process = scenarios.start_command("run db restock")
    process.close_output()
    expect process.wait_for_exit(10s) == 3
    expect process.stderr().starts_with("locknext: the command is done, but its output was lost")
    expect run_command("show db products").stdout == products.replace(",5", ",15")
  })
}

test "a dry run, or a script with a mistake, changes nothing" with scenarios {
  with_shop(() => {
    expect run_command("run db sale --dry-run").stdout.ends_with("so nothing was saved.\n")
    write_file("bad", restock + "\ntransaction b\nread carts 1\ncommit")
    expect run_command("run db bad") == refused(1, "line 5: there's no table carts")
    expect run_command("show db products").stdout == products
  })
}

const too_large = "the script has more than 5000000 statements, counting every copy and retry"

test "a script with too many statements is refused, even if few would be reached" with scenarios {
  long = "transaction long times 5000\ndelete products cup\n{"work\n".repeat(999)}commit"
  with_shop(() => {
    write_file("large", "{restock}\n{long}")
    expect run_command("run db large") == refused(1, "line 4: {too_large}")
    write_file("huge", "transaction a times 1000000000 every 1\nwork\ncommit")
    expect run_command("run db huge --trace") == refused(1, "line 1: {too_large}")
    expect run_command("show db products").stdout == products
  })
}

test "--trace prints the run's steps before the report" with scenarios {
  with_shop(() => {
    plain = run_command("run db restock --dry-run").stdout
    expect run_command("run db restock --dry-run --trace").stdout
      == "1  restock  line 2: products mug is [Mug, blue|15]\n1  restock  commits\n\n" + plain
  })
}

const both_tables: List<Text> = ["show db products", "show db orders"]

test "whatever fails, a run's changes to both tables are all or nothing" with scenarios {
  set_time_limit(120s)
  with_shop(() => check_all_or_nothing("run db sale", reads: both_tables))
}

table Concurrent | arguments: Str {
  sale           | "run db sale"
  restock        | "run db restock"
  dry_run        | "run db sale --dry-run"
  replace        | "load db products other.csv --replace"
  show           | "show db products"
}

test "two commands at once act as if one ran after the other" (
  first: Concurrent,
  second: Concurrent,
) with scenarios {
  with_shop(() => check_concurrent(first.arguments, second.arguments, reads: both_tables))
}

fn stock_csv(rows: Str) -> Text { "sku,stock\n{rows.replace(" ", "\n")}\n" }

const usual_stock = "mug,500 pot,1 tea,500"

// Runs a script on products that only have a stock, and expects its output and the rows it leaves.
// With `too_early_in`, it expects the run to be refused for a release, too.
fn expect_run(
  text: Str,
  options: Str,
  rows: Str,
  output: Str,
  stock: Str = usual_stock,
  too_early_in: Str? = none,
) {
  ending = if too_early_in is some(harm) { too_early(harm) } else { CommandResult {} }
  with_shop(() => {
    write_file("stock.csv", stock_csv(stock))
    expect run_command("load db products stock.csv --replace").exit_code == 0
    write_file("script", text)
    expect run_command("run db script {options}") == CommandResult { ..ending, stdout: output }
    expect run_command("show db products").stdout == stock_csv(rows)
  })
}

test "the loser of a deadlock tries again, and its change is saved once" with scenarios {
  text = """
    transaction buy times 2 every 1 retry 1 pause 2
      check products tea stock >= 1
      work for 3
      update products tea stock -= $n
    commit
    """

  output = """
     1  buy#1  line 2: products tea is [500]
     2  buy#2  line 2: products tea is [500]
     4  buy#1  line 4: waits for products tea
     5  buy#2  line 4: rolls back: deadlock
     5  buy#1  gets products tea after 1 tick: the other readers have gone
     6  buy#1  line 4: products tea is [499]
     6  buy#1  commits
     7  buy#2  starts try 2
     8  buy#2  line 2: products tea is [499]
    12  buy#2  line 4: products tea is [497]
    12  buy#2  commits

                         most blocking  first come
    Committed                        2           2
    Rolled back                      0           0
      in a deadlock                  0           0
    Ticks spent waiting              1           1
    Longest wait                     1           1
    Last tick                       12          12

    Both orders spent the same time waiting.

    Mean ticks from start to end (and waiting)
    transaction  copies  most blocking  first come
    buy               2      8.5 (0.5)   8.5 (0.5)

    Statements to blame for the waiting
    ticks   share  first come  mostly holding  statement
        1  100.0%           1  products tea    buy:3 work for 3
        1  100.0%           1                  in all

    Retries after a deadlock (and ticks lost)
    most blocking  first come  rival  statement
            1 (6)       1 (6)  buy:4  buy:4 update products tea stock -= $n

    Saved changes to 1 row.

    """

  expect_run(text, "--trace", "mug,500 pot,1 tea,497", output)
}

test "a retry that finds the last item gone saves nothing" with scenarios {
  text = """
    transaction buy times 2 every 1 retry 5
      insert products hold-$n stock = 1
      check products pot stock >= 1
      work for 3
      update products pot stock -= 1
    commit
    """

  output = """
                         most blocking  first come
    Committed                        1           1
    Rolled back                      1           1
      in a deadlock                  0           0
    Ticks spent waiting              1           1
    Longest wait                     1           1
    Last tick                        9           9

    Both orders spent the same time waiting.

    Mean ticks from start to end (and waiting)
    transaction  copies  most blocking  first come
    buy               2      7.5 (0.5)   7.5 (0.5)

    Statements to blame for the waiting
    ticks   share  first come  mostly holding  statement
        1  100.0%           1  products pot    buy:4 work for 3
        1  100.0%           1                  in all

    Retries after a deadlock (and ticks lost)
    most blocking  first come  rival  statement
            1 (6)       1 (6)  buy:5  buy:5 update products pot stock -= 1

    Rollbacks
    count  first come  cause             statement
        1           1  the check failed  buy:3 check products pot stock >= 1

    Saved changes to 2 rows.

    """

  expect_run(text, "", "hold-1,1 mug,500 pot,0 tea,500", output)
}

test "a copy that runs out of retries is rolled back" with scenarios {
  text = """
    transaction buy times 6 every 2 retry 2 pause 3
      insert products sale-$n stock = $n
      check products mug stock >= 1
      work for 3
      update products mug stock -= 1
    commit
    """

  output = """
                         most blocking  first come
    Committed                        5           5
    Rolled back                      1           1
      in a deadlock                  1           1
    Ticks spent waiting             16          16
    Longest wait                     3           3
    Last tick                       35          35

    Both orders spent the same time waiting.

    Mean ticks from start to end (and waiting)
    transaction  copies  most blocking  first come
    buy               6     19.3 (2.7)  19.3 (2.7)

    Statements to blame for the waiting
    ticks   share  first come  mostly holding  statement
       12   75.0%          12  products mug    buy:4 work for 3
        4   25.0%           4  products mug    buy:5 update products mug stock -= 1
       16  100.0%          16                  in all

    Retries after a deadlock (and ticks lost)
    most blocking  first come  rival  statement
           7 (66)      7 (66)  buy:5  buy:5 update products mug stock -= 1

    Rollbacks
    count  first come  cause     statement
        1           1  deadlock  buy:5 update products mug stock -= 1

    Saved changes to 6 rows.

    """

  expect_run(text, "", "mug,495 pot,1 sale-1,1 sale-2,2 sale-3,3 sale-4,4 sale-5,5 tea,500", output)
}

test "the two orders may retry differently, and --top shortens the list" with scenarios {
  text = """
    transaction gift times 4 every 5 retry 3 pause 2
      update products mug stock -= 1
      work for 2
      update products tea stock -= 1
    commit
    transaction set at 1 times 4 every 4 retry 3
      update products tea stock -= 1
      work for 2
      update products mug stock -= 1
    commit
    transaction browse times 8 every 2
      read products tea|mug for 2
    commit
    """

  output = """
                         most blocking  first come
    Committed                       16          15
    Rolled back                      0           1
      in a deadlock                  0           1
    Ticks spent waiting            133         249
    Longest wait                    14          20
    Last tick                       46          61

    Most-blocking order waited 116 ticks (46.6%) less than first-come order.
    They committed different transactions, so they didn't do the same work.

    Mean ticks from start to end (and waiting)
    transaction  copies  most blocking   first come
    set               4    29.0 (18.5)  42.5 (28.0)
    2 more

    Statements to blame for the waiting
    ticks   share  first come  mostly holding  statement
       46   34.6%          92  products tea    set:8 work for 2
       87   65.4%         157                  6 more
      133  100.0%         249                  in all

    Retries after a deadlock (and ticks lost)
    most blocking  first come  rival   statement
           6 (73)     9 (129)  gift:4  set:9 update products mug stock -= 1
                                       1 more

    Rollbacks
    count  first come  cause     statement
        0           1  deadlock  set:9 update products mug stock -= 1

    This was a dry run, so nothing was saved.

    """

  expect_run(text, "--top 1 --dry-run", usual_stock, output)
}

test "too many retries, or a pause without any, is refused" with scenarios {
  with_shop(() => {
    full = "transaction a times 1000 every 5 retry 4999\nwork\ncommit"
    write_file("over", full + "\n".repeat(10) + restock)
    expect run_command("run db over") == refused(1, "line 13: {too_large}")
    write_file("alone", "transaction a pause 2\nwork\ncommit")
    expect run_command("run db alone") == refused(1, "line 1: 'pause' needs 'retry'")
    expect run_command("show db products").stdout == products
  })
}

test "a released row goes to its waiter at once" with scenarios {
  text = """
    transaction stocktake
      read products tea
      release products tea
      work for 40
    commit
    transaction buy at 1
      update products tea stock -= 1
    commit
    """

  output = """
     1  stocktake  line 2: products tea is [500]
     1  buy        line 7: waits for products tea
     2  stocktake  line 3: releases products tea
     2  buy        gets products tea after 1 tick: blocking 0
     3  buy        line 7: products tea is [499]
     3  buy        commits
    42  stocktake  commits

                         most blocking  first come
    Committed                        2           2
    Rolled back                      0           0
      in a deadlock                  0           0
    Ticks spent waiting              1           1
    Longest wait                     1           1
    Last tick                       42          42

    Both orders spent the same time waiting.

    Mean ticks from start to end (and waiting)
    transaction  copies  most blocking  first come
    buy               1      2.0 (1.0)   2.0 (1.0)
    stocktake         1     42.0 (0.0)  42.0 (0.0)

    Statements to blame for the waiting
    ticks   share  first come  mostly holding  statement
        1  100.0%           1  products tea    stocktake:3 release products tea
        1  100.0%           1                  in all

    Saved changes to 1 row.

    """

  expect_run(text, "--trace", "mug,500 pot,1 tea,499", output)
}

test "a release keeps the copy's other locks, and is blamed while it runs" with scenarios {
  text = """
    transaction gift
      update products mug stock -= 1
      update products tea stock -= 1
      release products tea for 2
      work for 6
    commit
    transaction buy at 2
      update products tea stock -= 10
    commit
    transaction browse at 3
      read products mug
    commit
    """

  output = """
     1  gift    line 2: products mug is [499]
     2  gift    line 3: products tea is [499]
     2  buy     line 8: waits for products tea
     3  browse  line 11: waits for products mug
     4  gift    line 4: releases products tea
     4  buy     gets products tea after 2 ticks: blocking 0
     5  buy     line 8: products tea is [489]
     5  buy     commits
    10  gift    commits
    10  browse  gets products mug after 7 ticks: blocking 0
    11  browse  line 11: products mug is [499]
    11  browse  commits

                         most blocking  first come
    Committed                        3           3
    Rolled back                      0           0
      in a deadlock                  0           0
    Ticks spent waiting              9           9
    Longest wait                     7           7
    Last tick                       11          11

    Both orders spent the same time waiting.

    Mean ticks from start to end (and waiting)
    transaction  copies  most blocking  first come
    browse            1      8.0 (7.0)   8.0 (7.0)
    buy               1      3.0 (2.0)   3.0 (2.0)
    gift              1     10.0 (0.0)  10.0 (0.0)

    Statements to blame for the waiting
    ticks   share  first come  mostly holding  statement
        6   66.7%           6  products mug    gift:5 work for 6
        3   33.3%           3  products tea    gift:4 release products tea for 2
        9  100.0%           9                  in all

    Saved changes to 2 rows.

    """

  expect_run(text, "--trace", "mug,499 pot,1 tea,489", output)
}

test "a reader's release leaves the other readers their locks" with scenarios {
  text = """
    transaction stocktake times 2
      read products tea
      work for 2
      release products tea|mug
      work for 5
    commit
    transaction audit
      read products tea for 11
      release products tea
      work for 20
    commit
    transaction buy at 1
      check products tea stock >= 1
      update products tea stock -= 100
    commit
    """

  output = """
     1  stocktake#1  line 2: products tea is [500]
     1  stocktake#2  line 2: products tea is [500]
     2  buy          line 13: products tea is [500]
     2  buy          line 14: waits for products tea
     4  stocktake#1  line 4: releases products tea
     4  stocktake#2  line 4: doesn't hold products mug
     9  stocktake#1  commits
     9  stocktake#2  commits
    11  audit        line 8: products tea is [500]
    12  audit        line 9: releases products tea
    12  buy          gets products tea after 10 ticks: the other readers have gone
    13  buy          line 14: products tea is [400]
    13  buy          commits
    32  audit        commits

                         most blocking  first come
    Committed                        4           4
    Rolled back                      0           0
      in a deadlock                  0           0
    Ticks spent waiting             10          10
    Longest wait                    10          10
    Last tick                       32          32

    Both orders spent the same time waiting.

    Mean ticks from start to end (and waiting)
    transaction  copies  most blocking   first come
    buy               1    12.0 (10.0)  12.0 (10.0)
    stocktake         2      9.0 (0.0)    9.0 (0.0)
    audit             1     32.0 (0.0)   32.0 (0.0)

    Statements to blame for the waiting
    ticks   share  first come  mostly holding  statement
        9   90.0%           9  products tea    audit:8 read products tea for 11
        1   10.0%           1  products tea    audit:9 release products tea
       10  100.0%          10                  in all

    Saved changes to 1 row.

    """

  expect_run(text, "--trace", "mug,500 pot,1 tea,400", output)
}

test "each order chooses who gets a released row" with scenarios {
  text = """
    transaction restock
      lock products tea for 5
      release products tea
      work for 30
    commit
    transaction buy at 1
      update products tea stock -= 1 for 4
    commit
    transaction gift at 1
      update products mug stock -= 1
      update products tea stock -= 1
    commit
    transaction browse at 2 times 3
      read products mug
    commit
    """

  output = """
     1  buy       line 7: waits for products tea
     2  gift      line 10: products mug is [499]
     2  gift      line 11: waits for products tea
     2  browse#1  line 14: waits for products mug
     2  browse#2  line 14: waits for products mug
     2  browse#3  line 14: waits for products mug
     5  restock   line 2: products tea is [500]
     6  restock   line 3: releases products tea
     6  gift      gets products tea after 4 ticks: blocking 3
     7  gift      line 11: products tea is [499]
     7  gift      commits
     7  browse#1  gets products mug after 5 ticks: blocking 0
     7  browse#2  gets products mug after 5 ticks: blocking 0
     7  browse#3  gets products mug after 5 ticks: blocking 0
     7  buy       gets products tea after 6 ticks: blocking 0
     8  browse#1  line 14: products mug is [499]
     8  browse#1  commits
     8  browse#2  line 14: products mug is [499]
     8  browse#2  commits
     8  browse#3  line 14: products mug is [499]
     8  browse#3  commits
    11  buy       line 7: products tea is [498]
    11  buy       commits
    36  restock   commits

                         most blocking  first come
    Committed                        6           6
    Rolled back                      0           0
      in a deadlock                  0           0
    Ticks spent waiting             25          40
    Longest wait                     6           9
    Last tick                       36          36

    Most-blocking order waited 15 ticks (37.5%) less than first-come order.

    Mean ticks from start to end (and waiting)
    transaction  copies  most blocking  first come
    browse            3      6.0 (5.0)  10.0 (9.0)
    buy               1     10.0 (6.0)   9.0 (5.0)
    gift              1      6.0 (4.0)  10.0 (8.0)
    restock           1     36.0 (0.0)  36.0 (0.0)

    Statements to blame for the waiting
    ticks   share  first come  mostly holding  statement
       16   64.0%          16  products tea    restock:2 lock products tea for 5
        5   20.0%           5  products tea    restock:3 release products tea
        4   16.0%           3  products mug    gift:11 update products tea stock -= 1
        0    0.0%          16                  buy:7 update products tea stock -= 1 for 4
       25  100.0%          40                  in all

    This was a dry run, so nothing was saved.

    """

  expect_run(text, "--trace --dry-run", usual_stock, output)
}

test "releasing a row that isn't held only takes its ticks" with scenarios {
  text = """
    transaction look times 2 every 1
      read products tea|pot
      release products tea|pot
      release products tea|pot for 3
      work
    commit
    """

  output = """
    1  look#1  line 2: products tea is [500]
    2  look#1  line 3: releases products tea
    2  look#2  line 2: products pot is [1]
    3  look#2  line 3: releases products pot
    5  look#1  line 4: doesn't hold products tea
    6  look#1  commits
    6  look#2  line 4: doesn't hold products pot
    7  look#2  commits

                         most blocking  first come
    Committed                        2           2
    Rolled back                      0           0
      in a deadlock                  0           0
    Ticks spent waiting              0           0
    Longest wait                     0           0
    Last tick                        7           7

    Both orders spent the same time waiting.

    Mean ticks from start to end (and waiting)
    transaction  copies  most blocking  first come
    look              2      6.0 (0.0)   6.0 (0.0)

    No transaction waited for a lock.

    Saved changes to 0 rows.

    """

  expect_run(text, "--trace", usual_stock, output)
}

test "a release from a table that doesn't exist is a mistake" with scenarios {
  with_shop(() => {
    write_file(
      "typo",
      restock + "\ntransaction look\nread products tea\nrelease shelves tea\ncommit",
    )
    expect run_command("run db typo") == refused(1, "line 6: there's no table shelves")
    expect run_command("show db products").stdout == products
  })
}

test "a run in which an undone change was seen is refused, and saves nothing" with scenarios {
  options = each("", "--trace")
  with_shop(() => {
    write_file(
      "leak",
      """
        transaction gift
          update products mug stock -= 1
          release products mug
          work for 6
        rollback
        {restock}
        """,
    )

    harm =
      "gift releases products mug on line 3, and is rolled back after restock has seen its change"
    expect run_command("run db leak {options}") == too_early("most-blocking order: {harm}")
    expect run_command("show db products").stdout == products
  })
}

test "so is one in which that only happens in first-come order" with scenarios {
  with_shop(() => {
    write_file(
      "leak",
      sale.replace(
        "  insert orders 1 sku = mug\ncommit",
        "release products mug\nwork for 6\nrollback",
      ),
    )
    harm = "slow releases products mug on line 6, and is rolled back after busy has seen its change"
    expect run_command("run db leak") == too_early("first-come order: {harm}")
    expect run_command("show db products").stdout == products
  })
}

test "a run that would sell the last item twice is refused, and saves nothing" with scenarios {
  with_shop(() => {
    write_file(
      "rush",
      """
        transaction buy times 2
          check products mug stock >= 5
          release products mug
          update products mug stock -= 5
        commit
        """,
    )

    harm = "buy#2 commits, but when the commits are replayed one at a time, it's rolled back on line 2: the check failed"
    expect run_command("run db rush") == too_early("most-blocking order: {harm}")
    expect run_command("show db products").stdout == products
  })
}

const stray_hash = "use quotes if the # is part of a word, or a space before it if it's a comment"

test "a # inside a word is a mistake, and no row is changed" with scenarios {
  slip = each("delete products mug#2", "insert orders web#$n sku = tea")
  with_shop(() => {
    write_file(
      "slip",
      """
        # Drop one product.
        transaction drop
          update products pen stock -= 1  # this comment is fine
          {slip}
        commit
        """,
    )

    expect run_command("run db slip") == refused(1, "line 4: {stray_hash}")
    expect run_command("show db products").stdout == products
    expect run_command("show db orders").stdout == "id,sku\n"
  })
}

test "a # may be in quotes or in a comment" with scenarios {
  text = """
    transaction add #a#b
      insert products "1#2" stock = 5\t# order#2
      update products tea stock -= 1 for 2 ## "
    commit
    #done#
    """

  output = """
    1  add  line 2: products 1#2 is [5]
    3  add  line 3: products tea is [99]
    3  add  commits

                         most blocking  first come
    Committed                        1           1
    Rolled back                      0           0
      in a deadlock                  0           0
    Ticks spent waiting              0           0
    Longest wait                     0           0
    Last tick                        3           3

    Both orders spent the same time waiting.

    Mean ticks from start to end (and waiting)
    transaction  copies  most blocking  first come
    add               1      3.0 (0.0)   3.0 (0.0)

    No transaction waited for a lock.

    Saved changes to 2 rows.

    """

  expect_run(text, "--trace", "1,100 1#2,5 tea,99", output, stock: "1,100 tea,100")
}

test "a stocktake's statements are each blamed for the sales behind them" with scenarios {
  reads = List.filled_by(6, at => "read products {at + 1}").join("\n")
  text = """
    transaction stocktake
    {reads}
    commit
    transaction sale at 1 times 6 every 1
      update products $n stock -= 1
    commit
    transaction restock at 20 times 6 every 2
      update products $n stock += 1 for 2
    commit
    transaction recount at 21
    {reads}
    commit
    """

  output = """
                         most blocking  first come
    Committed                       14          14
    Rolled back                      0           0
      in a deadlock                  0           0
    Ticks spent waiting             21          21
    Longest wait                     5           5
    Last tick                       33          33

    Both orders spent the same time waiting.

    Mean ticks from start to end (and waiting)
    transaction  copies  most blocking  first come
    sale              6      3.5 (2.5)   3.5 (2.5)
    recount           1     12.0 (6.0)  12.0 (6.0)
    stocktake         1      6.0 (0.0)   6.0 (0.0)
    restock           6      2.0 (0.0)   2.0 (0.0)

    Statements to blame for the waiting
    ticks   share  first come  mostly holding  statement
        6   28.6%           6  products 1      restock:13 update products $n stock += 1 for 2
        5   23.8%           5  products 1      stocktake:7 read products 6
        4   19.0%           4  products 1      stocktake:6 read products 5
        3   14.3%           3  products 1      stocktake:5 read products 4
        2    9.5%           2  products 1      stocktake:4 read products 3
        1    4.8%           1  products 1      stocktake:3 read products 2
       21  100.0%          21                  in all

    This was a dry run, so nothing was saved.

    """

  stock = "1,100 2,100 3,100 4,100 5,100 6,100"
  expect_run(text, "--dry-run", stock, output, stock: stock)
}

test "a line of orders is blamed on whichever is at its head" with scenarios {
  var text = ""
  for number in 1..=20 {
    text.add("transaction order{number} at {number}\ninsert products o{number} stock = 1\n")
    text.add("read products o{number - 1}\nwork for 6\ncommit\n")
  }

  output = """
                         most blocking  first come
    Committed                       20          20
    Rolled back                      0           0
      in a deadlock                  0           0
    Ticks spent waiting           1140        1140
    Longest wait                   114         114
    Last tick                      142         142

    Both orders spent the same time waiting.
    A waiter had reached its limit at 3 of 19 handovers.

    Mean ticks from start to end (and waiting)
    transaction  copies  most blocking     first come
    order20           1  122.0 (114.0)  122.0 (114.0)
    order19           1  116.0 (108.0)  116.0 (108.0)
    order18           1  110.0 (102.0)  110.0 (102.0)
    17 more

    Statements to blame for the waiting
    ticks   share  first come  mostly holding  statement
       96    8.4%          96  products o4     order4:19 work for 6
       92    8.1%          92  products o3     order3:14 work for 6
       90    7.9%          90  products o5     order5:24 work for 6
      862   75.6%         862                  34 more
     1140  100.0%        1140                  in all

    This was a dry run, so nothing was saved.

    """

  expect_run(text, "--dry-run --top 3", usual_stock, output)
}

test "a dry run that's refused shows its trace and its report first" with scenarios {
  text = """
    transaction declined
      update products tea stock -= 1
      release products tea
      work for 6
    rollback
    transaction browse at 1
      read products tea
    commit
    """

  output = """
    1  declined  line 2: products tea is [499]
    1  browse    line 7: waits for products tea
    2  declined  line 3: releases products tea
    2  browse    gets products tea after 1 tick: blocking 0
    3  browse    line 7: products tea is [499]
    3  browse    commits
    8  declined  line 5: rolls back: the script asked

                         most blocking  first come
    Committed                        1           1
    Rolled back                      1           1
      in a deadlock                  0           0
    Ticks spent waiting              1           1
    Longest wait                     1           1
    Last tick                        8           8

    Both orders spent the same time waiting.

    Mean ticks from start to end (and waiting)
    transaction  copies  most blocking  first come
    browse            1      2.0 (1.0)   2.0 (1.0)
    declined          1      8.0 (0.0)   8.0 (0.0)

    Statements to blame for the waiting
    ticks   share  first come  mostly holding  statement
        1  100.0%           1  products tea    declined:3 release products tea
        1  100.0%           1                  in all

    Rollbacks
    count  first come  cause             statement
        1           1  the script asked  declined:5 rollback

    This was a dry run, so nothing was saved.

    """

  harm = "most-blocking order: declined releases products tea on line 3, "
    + "and is rolled back after browse has seen its change"
  expect_run(text, "--dry-run --trace", usual_stock, output, too_early_in: harm)
}

test "a dry run that's only refused in first-come order shows both orders" with scenarios {
  text = """
    transaction holder
      lock products tea for 5
    commit
    transaction declined at 1
      update products tea stock -= 1
      release products tea
      work for 3
    rollback
    transaction gift at 1
      update products mug stock -= 1
      update products tea stock -= 1
    commit
    transaction browse at 3
      read products mug
    commit
    """

  output = """
                         most blocking  first come
    Committed                        3           3
    Rolled back                      1           1
      in a deadlock                  0           0
    Ticks spent waiting             11          14
    Longest wait                     5           5
    Last tick                       11          10

    Most-blocking order waited 3 ticks (21.4%) less than first-come order.

    Mean ticks from start to end (and waiting)
    transaction  copies  most blocking  first come
    declined          1     10.0 (5.0)   9.0 (4.0)
    gift              1      5.0 (3.0)   7.0 (5.0)
    browse            1      4.0 (3.0)   6.0 (5.0)
    holder            1      5.0 (0.0)   5.0 (0.0)

    Statements to blame for the waiting
    ticks   share  first come  mostly holding  statement
        9   81.8%           9  products tea    holder:2 lock products tea for 5
        2   18.2%           1  products tea    gift:11 update products tea stock -= 1
        0    0.0%           2                  declined:5 update products tea stock -= 1
        0    0.0%           2                  declined:6 release products tea
       11  100.0%          14                  in all

    Rollbacks
    count  first come  cause             statement
        1           1  the script asked  declined:8 rollback

    This was a dry run, so nothing was saved.

    """

  harm = "first-come order: declined releases products tea on line 6, "
    + "and is rolled back after gift has seen its change"
  expect_run(text, "--dry-run", usual_stock, output, too_early_in: harm)
}

test "a refused dry run whose output is lost still gives its refusal" with scenarios {
  with_shop(() => {
    gift = "transaction gift\ndelete products mug\nrelease products mug\nwork for 6\nrollback"
    write_file("leak", "{gift}\n{restock}")
    process = scenarios.start_command("run db leak --dry-run")
    process.close_output()
    expect process.wait_for_exit(10s) == 1
    [lost, refusal] = process.stderr().lines() else panic("there are two messages")
    expect lost.starts_with("locknext: the command is done, but its output was lost")
    expect refusal.starts_with("locknext: a release comes too early in most-blocking order: gift")
  })
}

test "wherever the releases are, a dry run prints everything, and is refused as a real run is" (
  seed: u64,
  is_traced: Bool,
) with scenarios {
  text = script_of(model.reckless_jobs(seed))
  (work, ours) = (workload_of(text), run_script(text, is_traced: true))
  steps = if is_traced { timeline.format(work, ours.notes) + "\n" } else { "" }
  printed = steps + report.compare(work, ours, run_script(text, :first_come), 10)
  verdict = match (harm_in(text), harm_in(text, :first_come)) {
    (some(harm), _) => too_early("most-blocking order: {harm}")
    (_, some(harm)) => too_early("first-come order: {harm}")
    else => CommandResult {}
  }

  rows = "key,n\n" + List.filled_by(model.row_count, key => "{key},1\n").join("")
  command = if is_traced { "run db script --trace" } else { "run db script" }
  with_shop(() => {
    write_file("t.csv", rows)
    write_file("script", text)
    expect run_command("load db t t.csv").exit_code == 0
    expect run_command("{command} --dry-run") == CommandResult {
      ..verdict,
      stdout: "{printed}\nThis was a dry run, so nothing was saved.\n",
    }

    if verdict.exit_code != 0 { expect run_command(command) == verdict }
    expect run_command("show db t").stdout == rows
  })
}
