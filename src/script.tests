fn parse_for_shop(text: Str) -> List<Template> {
  parse(text, Map.of_pairs([("products", ["sku", "name", "stock"])]))
}

fn bare(text: Str) -> Term { Term { choices: [:bare(text)] } }

test "a block has its timing, its statements and its ending" {
  [sale, audit] = parse_for_shop("""
    # Two blocks.
    transaction sale limit 7 at 3 times 4 every 2
      update products mug|pen stock -= 1, name = x for 5
      work  # one tick
    commit

    transaction audit
      insert products cup for 2
    rollback
    """)
    else panic("there are two")

  expect (sale.start, sale.copies, sale.interval, sale.limit) == (3, 4, 2, 7)
  expect sale.statements.map(statement => (statement.line, statement.ticks)) == [(3, 5), (4, 1)]
  expect sale.statements[0].kind
    == :access(
      Target { table_name: "products", key: Term { choices: [:bare("mug"), :bare("pen")] } },
      :update([
        Assignment { column: 1, operator: :subtract, term: bare("1") },
        Assignment { column: 0, operator: :set, term: bare("x") },
      ]),
    )

  expect sale.statements[1].kind is :work and sale.rollback_line is none
  expect (audit.start, audit.copies, audit.limit, audit.rollback_line) == (0, 1, none, 9)
  expect audit.statements[0].kind is :access(_, :insert(2, []))
}

fn problem(text: Str) -> Text {
  _ = parse_for_shop(text) catch e { return "{e.line}: {e.message}" }
  "no problem"
}

test "a mistake in a block's outline is reported with its line" {
  expect problem("# nothing") == "1: there are no transactions"
  expect problem("work") == "1: expected 'transaction', but found 'work'"
  expect problem("transaction a\nwork") == "1: a has no commit or rollback"
  expect problem("transaction a\ncommit") == "2: a has no statements"
  expect problem("transaction a\nwork\ncommit\ntransaction a") == "4: the name a is taken"
  expect problem("transaction a at -1") == "1: expected a whole number from 0 up, but found '-1'"
  expect problem("transaction a times 0") == "1: expected a whole number from 1 up, but found '0'"
  expect problem("transaction a at 1 at 2") == "1: 'at' is given twice"
  expect problem("transaction a every 2") == "1: 'every' needs 'times'"
}

fn retry_and_pause(options: Str) -> (Int, Int) {
  [template] = parse_for_shop("transaction a {options}\nwork\ncommit") else panic("there's one")
  (template.max_retries, template.pause)
}

test "a block may ask for retries, and for a pause before them" {
  expect retry_and_pause("") == (0, 1)
  expect retry_and_pause("retry 3") == (3, 1)
  expect retry_and_pause("pause 4 times 2 retry 3") == (3, 4)
  expect retry_and_pause("retry 0 pause 2") == (0, 2)
}

test "a mistake in asking for retries is reported" {
  expect problem("transaction a pause 2") == "1: 'pause' needs 'retry'"
  expect problem("transaction a retry -1") == "1: expected a whole number from 0 up, but found '-1'"
  expect problem("transaction a retry 1 pause 0")
    == "1: expected a whole number from 1 up, but found '0'"
  expect problem("transaction a retry 1 retry 1") == "1: 'retry' is given twice"
  expect problem("transaction a pause 1 retry 1 pause 1") == "1: 'pause' is given twice"
  expect problem("transaction a retries 1")
    == "1: expected at, times, every, limit, retry or pause, but found 'retries'"
}

fn statement_problem(text: Str) -> Text { problem("transaction a\n{text}\ncommit") }

test "a mistake in a statement is reported before anything runs" {
  expect statement_problem("fly") == "2: expected a statement, commit or rollback, but found 'fly'"
  expect statement_problem("work for 0") == "2: expected a whole number from 1 up, but found '0'"
  expect statement_problem("read carts 1") == "2: there's no table carts"
  expect statement_problem("release carts 1") == "2: there's no table carts"
  expect statement_problem("release products") == "2: expected a key"
  expect statement_problem("read products") == "2: expected a key"
  expect statement_problem(`read products ""`) == "2: the key is empty"
  expect statement_problem("read products a b") == "2: expected the end of the line, but found 'b'"
  expect statement_problem("check products a size > 1") == "2: there's no column size"
  expect statement_problem("check products a stock > 1|x") == "2: 'x' isn't a whole number"
  expect statement_problem("insert products a stock += 1") == "2: expected '=', but found '+='"
  expect statement_problem("update products a sku = b")
    == "2: sku is the key, which comes after the table"
}

const too_large = "the script has more than 5000000 statements, counting every copy and retry"

fn block(name: Str, copies: Int, length: Int, ending: Str = "commit", retries: Int = 0) -> Text {
  option = if retries > 0 { " retry {retries}" } else { "" }
  "transaction {name} times {copies}{option}\n{"work\n".repeat(length)}{ending}\n"
}

test "a script may have 5,000,000 statements, counting every copy" {
  expect problem(block("a", 499_999, 10) + block("b", 10, 1)) == "no problem"
  expect problem(block("a", 499_999, 10) + block("b", 11, 1) + block("c", 1, 1))
    == "13: {too_large}"
  expect problem(block("a", 100_000, 10_000)) == "1: {too_large}"
  expect problem(block("a", Int.max_value(), 1)) == "1: {too_large}"
  expect problem(block("a", 1, 1) + block("b", Int.max_value(), 1)) == "4: {too_large}"
}

test "a release has a key and ticks, and counts toward the size" {
  [sale] = parse_for_shop("transaction a\nrelease products a$n|\"b c\" for 3\ncommit")
    else panic("there's one")
  key = Term { choices: [:bare("a$n"), :quoted("b c")] }
  expect sale.statements[0].kind == :release(Target { table_name: "products", key })
  expect sale.statements[0].ticks == 3
  expect problem("transaction a times 5000000\nwork\nrelease products a\ncommit")
    == "1: {too_large}"
}

test "a copy counts once more for each retry that it's allowed" {
  full = block("a", 1_000, 1, retries: 4_999)
  expect problem(full) == "no problem"
  expect problem(full + block("b", 1, 1)) == "4: {too_large}"
  expect problem(block("a", 1, 2, retries: 2_499_999)) == "no problem"
  expect problem(block("a", 1, 2, retries: 2_500_000)) == "1: {too_large}"
  most = Int.max_value()
  expect problem(block("a", each(1, 2, most), 1, retries: most)) == "1: {too_large}"
}

// A block's copies, some of which are measured by the room that the earlier blocks have left.
type Amount = one | half_the_room | all_the_room | one_too_many | largest | exactly(Copies)
type Length = Int where 1 <= it <= 7
type Allowance = no_retries | few(u8) | any_number(Retries)
data Block { amount: Amount, length: Length, allowance: Allowance, commits: Bool }
type Blocks = List<Block> where 1 <= it.size <= 5

test "a script is refused just when it's too large, at the block that takes it over" (
  blocks: Blocks,
) {
  var text = "", total: i128 = 0, first_over: Int? = none
  for at, drawn in blocks {
    retries: Int = match drawn.allowance {
      :no_retries => 0
      :few(count) => count
      :any_number(count) => count
    }

    per_copy = (i128(retries) + 1) * drawn.length
    room = Int((5_000_000 - total) / per_copy)
    copies = match drawn.amount {
      :one => 1
      :half_the_room => max(room / 2, 1)
      :all_the_room => max(room, 1)
      :one_too_many => room + 1
      :largest => Int.max_value()
      :exactly(count) => count
    }

    if copies <= room {
      total += per_copy * copies
    } else if first_over is none {
      first_over = text.count("\n") + 1
    }

    ending = if drawn.commits { "commit" } else { "rollback" }
    text.add(block("b{at}", copies, drawn.length, ending, retries))
  }

  expect problem(text)
    == if first_over is some(line) { "{line}: {too_large}" } else { "no problem" }
}

const every_feature = """
  transaction a at 1 times 2 every 3 limit 4 retry 5 pause 6
  check products "mé"|b$n stock >= 1 for 2 # note
  update products a stock -= 1, name = x
  commit
  """

test "a damaged script is read or refused, and never panics" (position: u16, new_byte: u8?) {
  var damaged = copy every_feature.bytes
  at = Int(position) % damaged.size
  if new_byte is some(byte) { damaged[at] = byte } else { damaged.truncate(at) }
  _ = problem(damaged.utf8_lossy())
}
