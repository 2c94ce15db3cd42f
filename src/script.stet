// Reads a script of timed transactions. README.md describes the language.
import ./action { Action, Assignment, Comparison, Condition, Operator, Term }
import ./lock { Tick }
import ./tokens { BadScript, Token, Tokens }

const max_statements = 5_000_000

// Each table's columns, by its name. The first column is the key.
pub type Schema = Map<Text, List<Text>>

// The row that a statement names, which may differ from copy to copy.
pub data Target { table_name: Text, key: Term }

// Only an access needs a lock.
pub type Kind = access(Target, Action) | release(Target) | work
pub data Statement { line: Size, text: Text, ticks: Tick, kind: Kind }

pub type Copies = Int where it >= 1
pub type Retries = Int where it >= 0

// A `transaction` block, which stands for `copies` transactions that start `interval` apart.
pub data Template {
  name: Text,
  line: Size,
  start: Tick,
  copies: Copies,
  interval: Tick,
  limit: Tick?,
  max_retries: Retries,
  pause: Tick,  // A copy's kth retry starts k of these after its deadlock.
  statements: List<Statement> = [],
  rollback_line: Size? = none,  // It's none if the block ends with `commit`.
}

// A script's size: each statement counts once for every try that a copy of its block may have.
pub spec fn statement_count(templates: [Template]) -> Int {
  templates.sum(template => template.copies * (template.max_retries + 1) * template.statements.size)
}

pub fn parse(text: Str, schema: Schema) -> List<Template> {
  claim if succeeds { statement_count(result) <= 5_000_000 }

  var templates = List<Template>(), names = Set<Text>(), open: Template? = none, count = 0
  for index, line in text.trim_prefix("\u{feff}").lines() {
    invariant count <= max_statements
    invariant count
      == statement_count(templates) + if open is some(block) { statement_count([block]) } else { 0 }

    var words = Tokens(index + 1, line)
    if words.is_empty() { continue }
    if open.take() is some(unfinished) {
      var template = unfinished
      if parse_body_line(edit words, line, schema, edit template) {
        templates.push(template)
      } else {
        count = count_statement(count, template)
        open = template
      }
    } else {
      header = parse_header(edit words)
      if not names.add(header.name) { fail words.problem("the name {header.name} is taken") }
      open = header
    }

    words.finish()
  }

  if open is some(template) {
    fail BadScript { line: template.line, message: "{template.name} has no commit or rollback" }
  }

  if templates.is_empty() {
    fail BadScript { line: 1, message: "there are no transactions" }
  }

  templates
}

// Returns the script's count with one more of this block's statements. Each is counted as it's
// read, so that no more are parsed once there are too many.
fn count_statement(count: Int, template: Template) -> Int {
  claim fails == (count + template.copies * (template.max_retries + 1) > 5_000_000)

  total = i128(count) + i128(template.copies) * (i128(template.max_retries) + 1)
  if total > max_statements {
    message = "the script has more than {max_statements} statements, counting every copy and retry"
    fail BadScript { line: template.line, message }
  }

  Int(total)
}

fn parse_header(edit words: Tokens) -> Template {
  if not words.eat("transaction") { fail words.expected("'transaction'") }
  name = copy words.word("a name").text()
  var options = Map<Text, Tick>()
  while not words.is_empty() {
    option = ["at", "times", "every", "limit", "retry", "pause"].first_where(
      keyword => words.is_at(keyword)
    ) else fail words.expected("at, times, every, limit, retry or pause")
    if options.has(option) { fail words.problem("'{option}' is given twice") }
    _ = words.eat(option)
    options[option] = words.number(if option is "times" | "pause" { 1 } else { 0 })
  }

  if options.has("every") and not options.has("times") {
    fail words.problem("'every' needs 'times'")
  }

  if options.has("pause") and not options.has("retry") {
    fail words.problem("'pause' needs 'retry'")
  }

  Template {
    name,
    line: words.line,
    start: options.get("at") else 0,
    copies: options.get("times") else 1,
    interval: options.get("every") else 0,
    limit: options.get("limit"),
    max_retries: options.get("retry") else 0,
    pause: options.get("pause") else 1,
  }
}

// Returns true if the line ends the block.
fn parse_body_line(edit words: Tokens, line: Str, schema: Schema, edit template: Template) -> Bool {
  if words.is_at("commit") or words.is_at("rollback") {
    if template.statements.is_empty() { fail words.problem("{template.name} has no statements") }
    if words.word("an ending").text() == "rollback" { template.rollback_line = words.line }
    return true
  }

  kind: Kind = if words.eat("work") { :work } else { parse_row_statement(edit words, schema) }
  ticks = if words.eat("for") { words.number(1) } else { 1 }
  template.statements.push(Statement { line: words.line, text: line.trim(), ticks, kind })
  false
}

type Verb = read | lock | check | insert | update | delete | release

fn parse_row_statement(edit words: Tokens, schema: Schema) -> Kind {
  verb = Verb.all.first_where(each_verb => words.eat(each_verb.name))
    else fail words.expected("a statement, commit or rollback")
  table_name = copy words.word("a table").text()
  columns = schema.get(table_name) else fail words.problem("there's no table {table_name}")
  key = parse_term(edit words, "a key")
  if key.choices.any(choice => choice.text().is_empty()) { fail words.problem("the key is empty") }

  target = Target { table_name, key }
  action: Action = match verb {
    :read => :read_row
    :lock => :lock_row
    :check => :check(parse_condition(edit words, columns))
    :insert if words.is_empty() or words.is_at("for") => :insert(columns.size - 1, [])
    :insert => :insert(columns.size - 1, parse_assignments(edit words, columns, [:set]))
    :update => :update(parse_assignments(edit words, columns, Operator.all))
    :delete => :delete
    :release => return :release(target)
  }

  :access(target, action)
}

fn parse_condition(edit words: Tokens, columns: [Text]) -> Condition {
  column = parse_column(edit words, columns)
  comparison = Comparison.all.first_where(each_one => words.eat(each_one.symbol))
    else fail words.expected("a comparison")
  Condition { column, comparison, term: parse_value(edit words, comparison.needs_numbers) }
}

fn parse_assignments(
  edit words: Tokens,
  columns: [Text],
  operators: [Operator],
) -> List<Assignment> {
  var assignments = List<Assignment>()
  loop {
    column = parse_column(edit words, columns)
    operator = operators.first_where(each_one => words.eat(each_one.symbol))
      else fail words.expected(operators.map(each_one => "'{each_one.symbol}'").join(" or "))
    term = parse_value(edit words, operator is not :set)
    assignments.push(Assignment { column, operator, term })
    if not words.eat(",") { return assignments }
  }
}

// Returns the column's position in a Row, which leaves out the key.
fn parse_column(edit words: Tokens, columns: [Text]) -> Size {
  name = copy words.word("a column").text()
  position = columns.find(name) else fail words.problem("there's no column {name}")
  Size.of(position - 1) else fail words.problem("{name} is the key, which comes after the table")
}

fn parse_value(edit words: Tokens, needs_number: Bool) -> Term {
  term = parse_term(edit words, "a value")
  for index in 0..term.choices.size {
    value = term.value(index + 1)
    if needs_number and value.to_int() is none {
      fail words.problem("'{value}' isn't a whole number")
    }
  }

  term
}

fn parse_term(edit words: Tokens, what: Str) -> Term {
  var choices: List<Token> = [words.word(what)]
  while words.eat("|") { choices.push(words.word(what)) }
  Term { choices }
}
