// A script's transactions, with every copy written out and every row given a number.
import ./action { Action }
import ./lock { Tick }
import ./lock_table { RowId }
import ./script { Statement, Template }
import ./tokens { BadScript }

pub data RowName { table_name: Text, key: Text }

// `rows` has the row that each of the template's statements uses.
pub data Transaction {
  template: Size,
  copy_number: Int,
  start: Tick,
  limit: Tick,
  rows: List<RowId?>,
}

// The transactions are in the script's order.
pub data Workload {
  templates: List<Template>,
  transactions: List<Transaction>,
  row_names: List<RowName>,
}

pub fn expand(take templates: List<Template>, default_limit: Tick) -> Workload {
  // No more statements are ever written out than a script may have.
  proved require script.statement_count(templates) <= 5_000_000
  claim if succeeds {
    result.transactions.sum(transaction => transaction.rows.size) <= 5_000_000
  }

  // No row has two numbers, which would give it two locks.
  claim if succeeds { result.row_names.all_distinct(name => name) }

  check_ticks_fit(templates)
  var transactions = List<Transaction>(), row_ids = Map<RowName, RowId>()
  for position, template in templates {
    invariant transactions.sum(transaction => transaction.rows.size)
      <= script.statement_count(templates[..position])

    for copy_number in 1..=template.copies {
      invariant transactions.sum(transaction => transaction.rows.size)
        <= script.statement_count(templates[..position])
          + (copy_number - 1) * template.statements.size

      var rows = List<RowId?>.filled(template.statements.size, none)
      for at, statement in template.statements {
        :access(target, _) | :release(target) = statement.kind else continue
        name = RowName { table_name: target.table_name, key: target.key.value(copy_number) }
        rows[at] = row_ids.get_or_insert(name, row_ids.size)
      }

      start = template.start + (copy_number - 1) * template.interval
      limit = template.limit else default_limit
      transactions.push(Transaction { template: position, copy_number, start, limit, rows })
    }
  }

  Workload { templates, transactions, row_names: row_ids.keys() }
}

// Something is always running while anyone waits, so a run ends by the last start plus all the
// work and pauses of every try that's allowed. No total in a report can be more than that for each
// transaction.
fn check_ticks_fit(templates: [Template]) {
  var count = 0, last_start = 0, work = 0
  for template in templates {
    too_long = BadScript { line: template.line, message: "the ticks are too many to add up" }
    count = count.checked_add(template.copies) else fail too_long
    start = add_times(template.start, template.copies - 1, template.interval) else fail too_long
    last_start = max(last_start, start)
    per_copy = most_ticks_unblocked(template) else fail too_long
    work = add_times(work, template.copies, per_copy) else fail too_long
    if last_start.checked_add(work)?.checked_mul(count) is none { fail too_long }
  }
}

// The ticks that a copy spends running or pausing, if it goes through all of every try.
fn most_ticks_unblocked(template: Template) -> Int? {
  tries = template.max_retries + 1
  pauses = template.max_retries * tries / 2  // The kth retry is after k of them.
  var ticks = try template.pause.checked_mul(pauses)
  for statement in template.statements { ticks = try add_times(ticks, tries, statement.ticks) }
  ticks
}

fn add_times(total: Int, times: Int, amount: Int) -> Int? {
  total.checked_add(try amount.checked_mul(times))
}

pub fn Workload.template_of(self, transaction: Size) -> read Template {
  @templates[@transactions[transaction].template]
}

pub fn Workload.name_of(self, transaction: Size) -> Text {
  template = @template_of(transaction)
  if template.copies == 1 { return template.name }
  "{template.name}#{@transactions[transaction].copy_number}"
}

pub fn Workload.has_release(self) -> Bool {
  @templates.any(template => template.statements.any(statement => statement.kind is :release(_)))
}

pub spec fn Workload.retries_allowed(self, transaction: Int) -> Int {
  found = @transactions.get(transaction) else return 0
  @templates.get(found.template)?.max_retries else 0
}

// Returns the block that a statement's line is in.
pub fn Workload.template_at(self, line: Size) -> read Template {
  @templates[@templates.partition_point(template => template.line < line) - 1]
}

// Returns one of a transaction's statements, and its row.
pub fn Workload.step(self, transaction: Size, at: Size) -> (read Statement, RowId?) {
  (@template_of(transaction).statements[at], @transactions[transaction].rows[at])
}

pub fn Workload.action_at(self, transaction: Size, at: Size) -> read Action {
  :access(_, action) = @template_of(transaction).statements[at].kind else panic("it's an access")
  action
}

pub fn RowName.text(self) -> Text { "{@table_name} {@key}" }
