// Loading tables, and showing them.
import server/scenarios { CommandResult, read_file, read_file_bytes, run_command, write_file }
import ../main { products, refused, with_shop }

test "a loaded table is shown in key order" with scenarios {
  with_shop(() => {
    expect run_command("show db").stdout == "products: sku, name, stock\norders: id, sku\n"
    expect run_command("show db products") == CommandResult { stdout: products }
    write_file("ids.csv", "id\n10\nx\n9\n")
    expect run_command("load db ids ids.csv").exit_code == 0
    expect run_command("show db ids").stdout == "id\n9\n10\nx\n"
    expect run_command("show db carts") == refused(1, "there's no table carts")
  })
}

test "a table is only replaced on request, and its old file is removed" with scenarios {
  with_shop(() => {
    expect run_command("load db products other.csv")
      == refused(1, "products exists: add --replace to discard its rows")
    expect run_command("load db products other.csv --replace").exit_code == 0
    expect run_command("show db products").stdout == "sku,stock\ncup,1\n"
    expect read_file_bytes("db/1.rows") is none
  })
}

test "a load doesn't remove its own CSV file from the database's folder" with scenarios {
  name = each("db/2026.rows", "db/001.rows")
  with_shop(() => {
    write_file(name, products)
    expect run_command("load db archive {name}").exit_code == 0
    expect read_file(name) == products
  })
}

table BadFile | text: Str         | message: Str {
  empty       | ""                | "the first line has to name every column"
  unnamed     | "id,\n"           | "the first line has to name every column"
  no_key      | "id,a\n,1\n"      | "line 2: the key is empty"
  same_key    | "id\n1\n2\n1\n"   | "two rows have the key 1"
  short_row   | "id,a\n1\n"       | "a row has a different number of cells than the header, on line 2"
  long_row    | "id,a\n1,2,3\n"   | "a row has a different number of cells than the header, on line 2"
  same_column | "id,a,a\n1,2,3\n" | "two columns have the same name, on line 1"
}

test "a bad CSV file is refused" with scenarios {
  bad = each(BadFile.all)
  with_shop(() => {
    write_file("bad.csv", bad.text)
    expect run_command("load db products bad.csv --replace") == refused(1, bad.message)
    expect run_command("show db products").stdout == products
  })
}
