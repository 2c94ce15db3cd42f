// A small shop for the tests in commands/, which run the real main on a simulated machine.
import server/scenarios { CommandResult, run_command, write_file }

pub const products = "sku,name,stock\nmug,\"Mug, blue\",5\npen,Pen,9\n"

// The blocker makes `slow` and `busy` queue for the mug. First-come order would let `slow` have it
// first, and leave it with the name "busy".
pub const sale = """
  transaction blocker
    lock products mug for 5
  commit
  transaction slow at 1
    update products mug name = slow, stock -= 1
    insert orders 1 sku = mug
  commit
  transaction busy at 1
    delete products pen
    update products mug name = busy
  commit
  transaction behind at 2
    read products pen
  commit
  """

pub const restock = "transaction restock\nupdate products mug stock += 10\ncommit"

// Runs a test on a machine whose database `db` has products, and no orders yet.
pub fn with_shop(scene: fn()) {
  files: List<(Str, Str)> = [
    ("products.csv", products),
    ("sale", sale),
    ("restock", restock),
    ("orders.csv", "id,sku\n"),
    ("other.csv", "sku,stock\ncup,1\n"),
  ]

  scenarios.run(main, autostart: false, files: files.map(x => (x.0, x.1.bytes)), () => {
    expect run_command("load db products products.csv")
      == CommandResult { stdout: "Loaded 2 rows into products.\n" }
    expect run_command("load db orders orders.csv").exit_code == 0
    scene()
  })
}

pub fn refused(exit_code: Int, message: Str) -> CommandResult {
  CommandResult { exit_code, stderr: "locknext: {message}\n" }
}

pub fn too_early(harm: Str) -> CommandResult { refused(1, "a release comes too early in {harm}") }

fn stock_csv(rows: Str) -> Text { "sku,stock\n{rows.replace(" ", "\n")}\n" }

pub const usual_stock = "mug,500 pot,1 tea,500"

// Runs a script on products that only have a stock, and expects its output and the rows it leaves.
// With `too_early_in`, it expects the run to be refused for a release, too.
pub fn expect_run(
  text: Str,
  options: Str,
  rows: Str,
  output: Str,
  stock: Str = usual_stock,
  too_early_in: Str? = none,
) {
  ending = if too_early_in is some(harm) { too_early(harm) } else { CommandResult {} }
  with_shop(() => {
    write_file("stock.csv", stock_csv(stock))
    expect run_command("load db products stock.csv --replace").exit_code == 0
    write_file("script", text)
    expect run_command("run db script {options}") == CommandResult { ..ending, stdout: output }
    expect run_command("show db products").stdout == stock_csv(rows)
  })
}
