// Runs scripts on a table `t`, whose columns are `key` and `n`.
import random
import ./blame { Charge }
import ./chains
import ./engine { Run }
import ./history { History }
import ./holding
import ./isolation { UnsafeRelease }
import ./model
import ./policy { Policy }
import ./row { Row }
import ./script
import ./workload { Workload }

// To keep the tests short, a semicolon stands for a line break.
pub fn workload_of(text: Str) -> Workload {
  workload.expand(script.parse(text.replace(";", "\n"), Map.of_pairs([("t", ["key", "n"])])), 100)
}

// Every row starts with an `n` of 1.
fn first_rows(work: Workload) -> List<Row?> { List<Row?>.filled(work.row_names.size, ["1"]) }

pub fn run_script(text: Str, policy: Policy = :most_blocking, is_traced: Bool = false) -> Run {
  work = workload_of(text)
  engine.run(work, first_rows(work), policy, is_traced)
}

// Returns why the script's run would be refused, if it would.
pub fn harm_in(text: Str, policy: Policy = :most_blocking) -> Text? {
  work = workload_of(text)
  isolation.check(work, first_rows(work), run_script(text, policy), policy) catch UnsafeRelease(e) {
    return e.message
  }

  none
}

// A script with longer transactions and chains than the model's, and with copies, which are blamed
// on the same lines. A block starts at a row of its own and works down, but now and then it strays.
pub fn tangled_script(seed: u64) -> Text {
  var rng = random.new(seed), text = ""
  (block_count, rarity) = (2 + rng.below(24), 3 + rng.below(30))
  for block in 0..block_count {
    copies = if rng.below(4) == 0 { 2 + rng.below(3) } else { 1 }
    text.add("transaction b{block} at {rng.below(3)} times {copies} every {15 * rng.below(3)} ")
    text.add("limit {rng.below(60)} retry {rng.below(3)};")
    var row = block
    for _ in 0..2 + rng.below(if rng.below(5) == 0 { 10 } else { 2 }) {
      verb = if rng.below(rarity) < 2 { "read" } else { "lock" }
      other = if rng.below(rarity) == 0 { "|{rng.below(block_count)}" } else { "" }
      text.add("{verb} t {row}{other} for {2 + rng.below(4)};")
      if verb == "read" and rng.below(2) == 0 { text.add("lock t {row};") }
      if rng.below(rarity) == 0 { text.add("release t {row};") }
      row = if rng.below(rarity) == 0 { rng.below(block_count) } else { max(row - 1, 0) }
    }

    text.add("commit;")
  }

  text
}

// One tick of one wait, with the transaction at the head of its chain, the line that it was running
// and the row that it was holding.
pub data Cause { tick: Int, head: Int, line: Int, row: Int, chain_length: Int }

// Goes along every chain, at every tick.
pub fn root_causes(history: History) -> List<Cause> {
  var causes = List<Cause>()
  for wait in history.waits {
    for tick in wait.from..wait.to { causes.push(root_cause(history, wait.row, tick, 1)) }
  }

  causes
}

fn root_cause(history: History, row: Int, tick: Int, chain_length: Int) -> Cause {
  handover = history.handovers[row].first_where(next => next.tick > tick) else panic("it ends")
  span = history.spans[handover.by].first_where(next => next.to > tick) else panic("it's busy")
  match span.activity {
    :running(line) => Cause { tick, head: handover.by, line, row, chain_length }
    :waiting(next) => root_cause(history, next, tick, chain_length + 1)
  }
}

// Writes out the ticks blamed for each line and row, which the program never does.
pub fn blame_by_row(text: Str, history: History) -> Map<(Int, Int), Int> {
  work = workload_of(text)
  var blamed = Map<(Int, Int), Int>()
  for change in holding.changes_by_line(history, chains.follow(history).shifts) {
    blamed.get_or_insert((change.line, change.row), 0) += change.ticks
    for statement in work.template_at(change.line).statements {
      if statement.line <= change.line { continue }
      blamed.get_or_insert((statement.line, change.row), 0) += change.waiters * statement.ticks
    }
  }

  blamed.retain((_, ticks) => ticks != 0)
  blamed
}

// Returns the ranking that these ticks for each line and row should lead to.
pub fn charges_for(blamed: Map<(Int, Int), Int>) -> List<Charge> {
  var charges = Map<Int, Charge>()
  for (line, row) in blamed.keys().sorted_by(key => (-blamed[key], key.1)) {
    edit charge = charges.get_or_insert(line, Charge { line, mostly_holding: row })
    charge.ticks += blamed[(line, row)]
  }

  charges.values().sorted_by(charge => (-charge.ticks, charge.line))
}

// Each job takes ten lines of the script, so a line number tells the job and the step.
pub fn script_of(jobs: [model.Job]) -> Text {
  var text = ""
  for id, job in jobs {
    retry = if job.retry > 0 { " retry {job.retry} pause {job.pause}" } else { "" }
    text.add("transaction job{id} at {job.start} limit {job.limit}{retry}\n")
    for step in job.steps {
      statement = match step.op {
        :look => "read t {step.row}"
        :check => "check t {step.row} n < 20"
        :hold => "lock t {step.row}"
        :add => "update t {step.row} n += 7"
        :set => "update t {step.row} n = {id}"
        :insert => "insert t {step.row} n = {id}"
        :delete => "delete t {step.row}"
        :work => "work"
        :release => "release t {step.row}"
      }

      text.add("{statement} for {step.ticks}\n")
    }

    text.add(if job.commits { "commit" } else { "rollback" })
    text.add("\n".repeat(9 - job.steps.size))
  }

  text
}
