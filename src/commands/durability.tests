// Damaged files, crashes, and commands that overlap.
import server/scenarios {
  check_all_or_nothing, check_concurrent, read_file_bytes, remove_file, run_command, write_file,
}
import ../main { refused, with_shop }

table Reader | arguments: Str {
  show       | "show db products"
  run        | "run db restock"
  dry_run    | "run db restock --dry-run"
}

test "a damaged file is refused" (reader: Reader, in_manifest: Bool, position: u16, is_cut: Bool)
    with scenarios {
  name = if in_manifest { "manifest" } else { "1.rows" }
  with_shop(() => {
    var contents = read_file_bytes("db/{name}") else panic("it was saved")
    at = Int(position) % contents.size
    if is_cut { contents.truncate(at) } else { contents[at] ^= 4 }
    write_file("db/{name}", contents)
    expect run_command(reader.arguments) == refused(2, "the database is damaged, in {name}")
    expect read_file_bytes("db/{name}") == contents
  })
}

test "damage that only a merge comes across stops the run, and loses no file" with scenarios {
  with_shop(() => {
    write_file("ids.csv", "id\n" + List.filled_by(300, id => "{id}\n").join(""))
    write_file("purge", "transaction purge times 200\ndelete ids $n\ncommit")
    expect run_command("load db ids ids.csv").exit_code == 0

    // The script's rows are all in the first block, and the damage is in the second.
    var contents = read_file_bytes("db/3.rows") else panic("it was saved")
    contents[contents.size - 1] ^= 4
    write_file("db/3.rows", contents)
    manifest = read_file_bytes("db/manifest")
    expect run_command("run db purge --dry-run").exit_code == 0
    expect run_command("run db purge") == refused(2, "the database is damaged, in 3.rows")
    expect read_file_bytes("db/manifest") == manifest and read_file_bytes("db/3.rows") == contents
  })
}

test "a segment that's missing isn't read as an empty one" with scenarios {
  reader = each(Reader.all)
  with_shop(() => {
    remove_file("db/1.rows")
    expect run_command(reader.arguments) == refused(2, `"db/1.rows": no such file or folder`)
  })
}

test "a folder that has no database is refused" with scenarios {
  with_shop(() => {
    expect run_command("run . restock") == refused(2, "there's no database in that folder")
  })
}

test "a database that has lost its manifest isn't written over" with scenarios {
  with_shop(() => {
    remove_file("db/manifest")
    expect run_command("load db cups other.csv")
      == refused(2, "the database is damaged, in manifest")
  })
}

test "whatever fails, a load is all or nothing" with scenarios {
  set_time_limit(120s)
  command = each("load db products other.csv --replace", "load db cups other.csv")
  with_shop(() => check_all_or_nothing(command, reads: ["show db products", "show db cups"]))
}

const both_tables: List<Text> = ["show db products", "show db orders"]

test "whatever fails, a run's changes to both tables are all or nothing" with scenarios {
  set_time_limit(120s)
  with_shop(() => check_all_or_nothing("run db sale", reads: both_tables))
}

table Concurrent | arguments: Str {
  sale           | "run db sale"
  restock        | "run db restock"
  dry_run        | "run db sale --dry-run"
  replace        | "load db products other.csv --replace"
  show           | "show db products"
}

test "two commands at once act as if one ran after the other" (
  first: Concurrent,
  second: Concurrent,
) with scenarios {
  with_shop(() => check_concurrent(first.arguments, second.arguments, reads: both_tables))
}
