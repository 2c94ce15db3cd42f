// Which scripts are refused before anything runs.
import server/scenarios { run_command, write_file }
import ../main { expect_run, products, refused, restock, with_shop }

const too_large = "the script has more than 5000000 statements, counting every copy and retry"

test "a script with too many statements is refused, even if few would be reached" with scenarios {
  long = "transaction long times 5000\ndelete products cup\n{"work\n".repeat(999)}commit"
  with_shop(() => {
    write_file("large", "{restock}\n{long}")
    expect run_command("run db large") == refused(1, "line 4: {too_large}")
    write_file("huge", "transaction a times 1000000000 every 1\nwork\ncommit")
    expect run_command("run db huge --trace") == refused(1, "line 1: {too_large}")
    expect run_command("show db products").stdout == products
  })
}

test "too many retries, or a pause without any, is refused" with scenarios {
  with_shop(() => {
    full = "transaction a times 1000 every 5 retry 4999\nwork\ncommit"
    write_file("over", full + "\n".repeat(10) + restock)
    expect run_command("run db over") == refused(1, "line 13: {too_large}")
    write_file("alone", "transaction a pause 2\nwork\ncommit")
    expect run_command("run db alone") == refused(1, "line 1: 'pause' needs 'retry'")
    expect run_command("show db products").stdout == products
  })
}

test "a release from a table that doesn't exist is a mistake" with scenarios {
  with_shop(() => {
    write_file(
      "typo",
      restock + "\ntransaction look\nread products tea\nrelease shelves tea\ncommit",
    )
    expect run_command("run db typo") == refused(1, "line 6: there's no table shelves")
    expect run_command("show db products").stdout == products
  })
}

const stray_hash = "use quotes if the # is part of a word, or a space before it if it's a comment"

test "a # inside a word is a mistake, and no row is changed" with scenarios {
  slip = each("delete products mug#2", "insert orders web#$n sku = tea")
  with_shop(() => {
    write_file(
      "slip",
      """
        # Drop one product.
        transaction drop
          update products pen stock -= 1  # this comment is fine
          {slip}
        commit
        """,
    )

    expect run_command("run db slip") == refused(1, "line 4: {stray_hash}")
    expect run_command("show db products").stdout == products
    expect run_command("show db orders").stdout == "id,sku\n"
  })
}

test "a # may be in quotes or in a comment" with scenarios {
  text = """
    transaction add #a#b
      insert products "1#2" stock = 5\t# order#2
      update products tea stock -= 1 for 2 ## "
    commit
    #done#
    """

  output = """
    1  add  line 2: products 1#2 is [5]
    3  add  line 3: products tea is [99]
    3  add  commits

                         most blocking  first come
    Committed                        1           1
    Rolled back                      0           0
      in a deadlock                  0           0
    Ticks spent waiting              0           0
    Longest wait                     0           0
    Last tick                        3           3

    Both orders spent the same time waiting.

    Mean ticks from start to end (and waiting)
    transaction  copies  most blocking  first come
    add               1      3.0 (0.0)   3.0 (0.0)

    No transaction waited for a lock.

    Saved changes to 2 rows.

    """

  expect_run(text, "--trace", "1,100 1#2,5 tea,99", output, stock: "1,100 tea,100")
}
