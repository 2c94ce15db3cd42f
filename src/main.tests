// These tests run the real main on a simulated machine.
import server/scenarios {
  CommandResult, check_all_or_nothing, check_concurrent, read_file, read_file_bytes, remove_file,
  run_command, write_file,
}

const products = "sku,name,stock\nmug,\"Mug, blue\",5\npen,Pen,9\n"

// The blocker makes `slow` and `busy` queue for the mug. First-come order would let `slow` have it
// first, and leave it with the name "busy".
const sale = """
  transaction blocker
    lock products mug for 5
  commit
  transaction slow at 1
    update products mug name = slow, stock -= 1
    insert orders 1 sku = mug
  commit
  transaction busy at 1
    delete products pen
    update products mug name = busy
  commit
  transaction behind at 2
    read products pen
  commit
  """

const restock = "transaction restock\nupdate products mug stock += 10\ncommit"

// Runs a test on a machine whose database `db` has products, and no orders yet.
fn with_shop(scene: fn()) {
  files: List<(Str, Str)> = [
    ("products.csv", products),
    ("sale", sale),
    ("restock", restock),
    ("orders.csv", "id,sku\n"),
    ("other.csv", "sku,stock\ncup,1\n"),
  ]

  scenarios.run(main, autostart: false, files: files.map(x => (x.0, x.1.bytes)), () => {
    expect run_command("load db products products.csv")
      == CommandResult { stdout: "Loaded 2 rows into products.\n" }
    expect run_command("load db orders orders.csv").exit_code == 0
    scene()
  })
}

fn refused(exit_code: Int, message: Str) -> CommandResult {
  CommandResult { exit_code, stderr: "locknext: {message}\n" }
}

test "a loaded table is shown in key order" with scenarios {
  with_shop(() => {
    expect run_command("show db").stdout == "products: sku, name, stock\norders: id, sku\n"
    expect run_command("show db products") == CommandResult { stdout: products }
    write_file("ids.csv", "id\n10\nx\n9\n")
    expect run_command("load db ids ids.csv").exit_code == 0
    expect run_command("show db ids").stdout == "id\n9\n10\nx\n"
    expect run_command("show db carts") == refused(1, "there's no table carts")
  })
}

test "a table is only replaced on request, and its old file is removed" with scenarios {
  with_shop(() => {
    expect run_command("load db products other.csv")
      == refused(1, "products exists: add --replace to discard its rows")
    expect run_command("load db products other.csv --replace").exit_code == 0
    expect run_command("show db products").stdout == "sku,stock\ncup,1\n"
    expect read_file_bytes("db/1.rows") is none
  })
}

test "a load doesn't remove its own CSV file from the database's folder" with scenarios {
  name = each("db/2026.rows", "db/001.rows")
  with_shop(() => {
    write_file(name, products)
    expect run_command("load db archive {name}").exit_code == 0
    expect read_file(name) == products
  })
}

table BadFile | text: Str         | message: Str {
  empty       | ""                | "the first line has to name every column"
  unnamed     | "id,\n"           | "the first line has to name every column"
  no_key      | "id,a\n,1\n"      | "line 2: the key is empty"
  same_key    | "id\n1\n2\n1\n"   | "two rows have the key 1"
  short_row   | "id,a\n1\n"       | "a row has a different number of cells than the header, on line 2"
  long_row    | "id,a\n1,2,3\n"   | "a row has a different number of cells than the header, on line 2"
  same_column | "id,a,a\n1,2,3\n" | "two columns have the same name, on line 1"
}

test "a bad CSV file is refused" with scenarios {
  bad = each(BadFile.all)
  with_shop(() => {
    write_file("bad.csv", bad.text)
    expect run_command("load db products bad.csv --replace") == refused(1, bad.message)
    expect run_command("show db products").stdout == products
  })
}

table Reader | arguments: Str {
  show       | "show db products"
  run        | "run db restock"
  dry_run    | "run db restock --dry-run"
}

test "a damaged file is refused" (reader: Reader, in_manifest: Bool, position: u16, is_cut: Bool)
    with scenarios {
  name = if in_manifest { "manifest" } else { "1.rows" }
  with_shop(() => {
    var contents = read_file_bytes("db/{name}") else panic("it was saved")
    at = Int(position) % contents.size
    if is_cut { contents.truncate(at) } else { contents[at] ^= 4 }
    write_file("db/{name}", contents)
    expect run_command(reader.arguments) == refused(2, "the database is damaged, in {name}")
    expect read_file_bytes("db/{name}") == contents
  })
}

test "damage that only a merge comes across stops the run, and loses no file" with scenarios {
  with_shop(() => {
    write_file("ids.csv", "id\n" + List.filled_by(300, id => "{id}\n").join(""))
    write_file("purge", "transaction purge times 200\ndelete ids $n\ncommit")
    expect run_command("load db ids ids.csv").exit_code == 0

    // The script's rows are all in the first block, and the damage is in the second.
    var contents = read_file_bytes("db/3.rows") else panic("it was saved")
    contents[contents.size - 1] ^= 4
    write_file("db/3.rows", contents)
    manifest = read_file_bytes("db/manifest")
    expect run_command("run db purge --dry-run").exit_code == 0
    expect run_command("run db purge") == refused(2, "the database is damaged, in 3.rows")
    expect read_file_bytes("db/manifest") == manifest and read_file_bytes("db/3.rows") == contents
  })
}

test "a segment that's missing isn't read as an empty one" with scenarios {
  reader = each(Reader.all)
  with_shop(() => {
    remove_file("db/1.rows")
    expect run_command(reader.arguments) == refused(2, `"db/1.rows": no such file or folder`)
  })
}

test "a folder that has no database is refused" with scenarios {
  with_shop(() => {
    expect run_command("run . restock") == refused(2, "there's no database in that folder")
  })
}

test "a database that has lost its manifest isn't written over" with scenarios {
  with_shop(() => {
    remove_file("db/manifest")
    expect run_command("load db cups other.csv")
      == refused(2, "the database is damaged, in manifest")
  })
}

test "whatever fails, a load is all or nothing" with scenarios {
  set_time_limit(120s)
  command = each("load db products other.csv --replace", "load db cups other.csv")
  with_shop(() => check_all_or_nothing(command, reads: ["show db products", "show db cups"]))
}

test "a run saves what most-blocking order commits, and the next run starts from there"
    with scenarios {
  with_shop(() => {
    expect run_command("run db sale").stdout.ends_with("\n\nSaved changes to 3 rows.\n")
    expect run_command("show db products").stdout == "sku,name,stock\nmug,slow,4\n"
    expect run_command("run db sale").stdout.contains("the row exists")
    expect run_command("run db restock").exit_code == 0
    expect run_command("show db products").stdout == "sku,name,stock\nmug,slow,14\n"
    expect run_command("show db orders").stdout == "id,sku\n1,mug\n"
  })
}

test "--limit is the limit of a transaction that has none" with scenarios {
  with_shop(() => {
    expect run_command("run db sale --limit 4").exit_code == 0
    expect run_command("show db products").stdout == "sku,name,stock\nmug,busy,4\n"
    expect run_command("run db sale --limit=-1").exit_code == 2
  })
}

table Limit   | in_script: Str | option: Str | ticks: Int {
  neither     | ""             | ""          | 100
  option_only | ""             | "--limit 7" | 7
  lower       | "limit 3"      | "--limit 7" | 3
  higher      | "limit 200"    | "--limit 7" | 200
}

test "a transaction's own limit comes before --limit, which is 100 by default" with scenarios {
  (limit, is_reached) = (each(Limit.all), each(false, true))
  wait = if is_reached { limit.ticks } else { limit.ticks - 1 }
  with_shop(() => {
    write_file(
      "pair",
      "transaction a times 2 {limit.in_script}\nlock products mug for {wait}\ncommit",
    )
    reason = if is_reached { "a waiting limit was reached" } else { "blocking 0" }
    expect run_command("run db pair --trace {limit.option}").stdout
      .contains("after {wait} ticks: {reason}\n")
  })
}

test "a run whose output is lost says that its work is done" with scenarios {
  with_shop(() => {
    process = scenarios.start_command("run db restock")
    process.close_output()
    expect process.wait_for_exit(10s) == 3
    expect process.stderr().starts_with("locknext: the command is done, but its output was lost")
    expect run_command("show db products").stdout == products.replace(",5", ",15")
  })
}

test "a dry run, or a script with a mistake, changes nothing" with scenarios {
  with_shop(() => {
    expect run_command("run db sale --dry-run").stdout.ends_with("so nothing was saved.\n")
    write_file("bad", restock + "\ntransaction b\nread carts 1\ncommit")
    expect run_command("run db bad") == refused(1, "line 5: there's no table carts")
    expect run_command("show db products").stdout == products
  })
}

const too_large = "the script has more than 5000000 statements, counting every copy and retry"

test "a script with too many statements is refused, even if few would be reached" with scenarios {
  long = "transaction long times 5000\ndelete products cup\n{"work\n".repeat(999)}commit"
  with_shop(() => {
    write_file("large", "{restock}\n{long}")
    expect run_command("run db large") == refused(1, "line 4: {too_large}")
    write_file("huge", "transaction a times 1000000000 every 1\nwork\ncommit")
    expect run_command("run db huge --trace") == refused(1, "line 1: {too_large}")
    expect run_command("show db products").stdout == products
  })
}

test "--trace prints the run's steps before the report" with scenarios {
  with_shop(() => {
    plain = run_command("run db restock --dry-run").stdout
    expect run_command("run db restock --dry-run --trace").stdout
      == "1  restock  line 2: products mug is [Mug, blue|15]\n1  restock  commits\n\n" + plain
  })
}

const both_tables: List<Text> = ["show db products", "show db orders"]

test "whatever fails, a run's changes to both tables are all or nothing" with scenarios {
  set_time_limit(120s)
  with_shop(() => check_all_or_nothing("run db sale", reads: both_tables))
}

table Concurrent | arguments: Str {
  sale           | "run db sale"
  restock        | "run db restock"
  dry_run        | "run db sale --dry-run"
  replace        | "load db products other.csv --replace"
  show           | "show db products"
}

test "two commands at once act as if one ran after the other" (
  first: Concurrent,
  second: Concurrent,
) with scenarios {
  with_shop(() => check_concurrent(first.arguments, second.arguments, reads: both_tables))
}
