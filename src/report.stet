// Sets a run in most-blocking order beside the same workload's run in first-come order.
import unicode
import ./blame { Charge }
import ./engine { RollbackCause, Run }
import ./policy { Reason }
import ./script { Template }
import ./workload { Workload }

// Each list in the report has at most `top` entries, and then says how many it left out.
pub fn compare(workload: Workload, ours: Run, first_come: Run, top: Size) -> Text {
  sections: List<Text> = [
    totals(ours, first_come),
    verdict(ours, first_come),
    mean_times(workload, ours, first_come, top),
    to_blame(workload, ours, first_come, top),
    retries(workload, ours, first_come, top),
    rollbacks(workload, ours, first_come, top),
  ]

  sections.filter(section => not section.is_empty()).join("\n")
}

table Measure | label: Str {
  committed   | "Committed"
  rolled_back | "Rolled back"
  deadlocks   | "  in a deadlock"
  waiting     | "Ticks spent waiting"
  longest     | "Longest wait"
  last_tick   | "Last tick"
}

fn Measure.of(self, run: Run) -> Int {
  match self {
    :committed => run.outcomes.count(outcome => outcome.ending is :committed)
    :rolled_back => run.outcomes.count(outcome => outcome.ending is :rolled_back(_, _))
    :deadlocks => run.outcomes.count(outcome => outcome.ending is :rolled_back(_, :deadlock))
    :waiting => run.history.ticks_waited()
    :longest => run.history.waits.map(wait => wait.to - wait.from).max() else 0
    :last_tick => run.outcomes.last()?.tick else 0
  }
}

fn totals(ours: Run, first_come: Run) -> Text {
  var rows: List<List<Text>> = [["", "most blocking", "first come"]]
  for measure in Measure.all {
    rows.push([measure.label, "{measure.of(ours)}", "{measure.of(first_come)}"])
  }

  unicode.format_table(rows, [:left, :right, :right])
}

fn verdict(ours: Run, first_come: Run) -> Text {
  (waited, baseline) = (ours.history.ticks_waited(), first_come.history.ticks_waited())
  var text = if waited == baseline {
    "Both orders spent the same time waiting.\n"
  } else {
    difference = (waited - baseline).abs()
    direction = if waited < baseline { "less" } else { "more" }
    share = if baseline > 0 { " ({percent(difference, baseline)})" } else { "" }
    ticks = difference.with_noun("tick", "ticks")
    "Most-blocking order waited {ticks}{share} {direction} than first-come order.\n"
  }

  if committed(ours) != committed(first_come) {
    text.add("They committed different transactions, so they didn't do the same work.\n")
  }

  at_limit = count_handovers(ours, reason => reason is :reached_limit)
  if at_limit > 0 {
    total = count_handovers(ours, reason => reason is not :upgrade)
    text.add("A waiter had reached its limit at {at_limit} of {total} handovers.\n")
  }

  text
}

fn count_handovers(run: Run, is_counted: fn(Reason) -> Bool) -> Int {
  run.history.handovers.sum(of_row => of_row.count(handover => is_counted(handover.reason)))
}

fn committed(run: Run) -> Set<Size> {
  Set.of(
    run.outcomes.filter(outcome => outcome.ending is :committed).map(outcome => outcome.transaction)
  )
}

// The ticks that all of a template's copies took from start to end, and how many were waits.
data Timing { elapsed: Int = 0, waiting: Int = 0 }

fn timings(workload: Workload, run: Run) -> List<Timing> {
  var by_template = List.filled(workload.templates.size, Timing {})
  for outcome in run.outcomes {
    transaction = workload.transactions[outcome.transaction]
    by_template[transaction.template].elapsed += outcome.tick - transaction.start
  }

  for wait in run.history.waits {
    by_template[workload.transactions[wait.transaction].template].waiting += wait.to - wait.from
  }

  by_template
}

// Lists the blocks by the total waiting of their copies, most first.
fn mean_times(workload: Workload, ours: Run, first_come: Run, top: Size) -> Text {
  (our_times, their_times) = (timings(workload, ours), timings(workload, first_come))
  by_waiting = List.filled_by(our_times.size, at => at).sorted_by(at => -our_times[at].waiting)
  var rows: List<List<Text>> = [["transaction", "copies", "most blocking", "first come"]]
  add_top(edit rows, by_waiting, top, rest_row: (_, more) => [more], row: at => {
    Template { name, copies, .. } = workload.templates[at]
    [name, "{copies}", our_times[at].mean(copies), their_times[at].mean(copies)]
  })

  "Mean ticks from start to end (and waiting)\n"
    + unicode.format_table(rows, [:left, :right, :right, :right])
}

fn Timing.mean(self, copies: Int) -> Text {
  "{(F64(@elapsed) / F64(copies)).to_fixed(1)} ({(F64(@waiting) / F64(copies)).to_fixed(1)})"
}

fn to_blame(workload: Workload, ours: Run, first_come: Run, top: Size) -> Text {
  // A statement that only first-come order blames is listed last, so both columns add up.
  ranked = side_by_side(charges_by_line(workload, ours), charges_by_line(workload, first_come))
  if ranked.is_empty() { return "No transaction waited for a lock.\n" }

  total = ranked.sum(entry => entry.ours?.ticks else 0)
  var rows: List<List<Text>> = [["ticks", "share", "first come", "mostly holding", "statement"]]
  add_top(
    edit rows,
    ranked,
    top,
    rest_row: (rest, more) => blame_row(rest, total, "", more),
    row: entry => {
      held = entry.ours.map(charge => workload.row_names[charge.mostly_holding].text()) else ""
      blame_row([entry], total, held, source_line(workload, entry.key))
    },
  )

  rows.push(blame_row(ranked, total, "", "in all"))
  "Statements to blame for the waiting\n" + unicode.format_table(rows, [:right, :right, :right])
}

// The worst is first.
fn charges_by_line(workload: Workload, run: Run) -> Map<Size, Charge> {
  Map.of(blame.rank_statements(workload, run.history), charge => (charge.line, charge))
}

fn blame_row(
  entries: [Compared<Size, Charge>],
  total: Int,
  take held: Text,
  take label: Text,
) -> List<Text> {
  ticks = entries.sum(entry => entry.ours?.ticks else 0)
  share = if total > 0 { percent(ticks, total) } else { "" }
  ["{ticks}", share, "{entries.sum(entry => entry.first_come?.ticks else 0)}", held, label]
}

fn retries(workload: Workload, ours: Run, first_come: Run, top: Size) -> Text {
  costs = side_by_side(retry_costs(ours), retry_costs(first_come))
    .sorted_by(entry => (-(entry.ours?.ticks_lost else 0), entry.key))
  setbacks(
    "Retries after a deadlock (and ticks lost)",
    ["most blocking", "first come", "rival", "statement"],
    costs,
    top,
    amount: cost => "{cost?.count else 0} ({cost?.ticks_lost else 0})",
    labels: ((line, rival_line)) => (line_name(workload, rival_line), source_line(workload, line)),
  )
}

data RetryCost { count: Int = 0, ticks_lost: Int = 0 }

// Returns the costs by the statement's line and the rival's.
fn retry_costs(run: Run) -> Map<(Size, Size), RetryCost> {
  var costs = Map<(Size, Size), RetryCost>()
  for retry in run.retries {
    edit cost = costs.get_or_insert((retry.line, retry.rival_line), RetryCost {})
    cost.count += 1
    cost.ticks_lost += retry.ticks_lost
  }

  costs
}

fn rollbacks(workload: Workload, ours: Run, first_come: Run, top: Size) -> Text {
  counts = side_by_side(count_rollbacks(ours), count_rollbacks(first_come))
    .sorted_by(entry => (-(entry.ours else 0), entry.key.0))
  setbacks(
    "Rollbacks",
    ["count", "first come", "cause", "statement"],
    counts,
    top,
    amount: count => "{count else 0}",
    labels: ((line, cause)) => (cause.message(), source_line(workload, line)),
  )
}

fn count_rollbacks(run: Run) -> Map<(Size, RollbackCause), Int> {
  var counts = Map<(Size, RollbackCause), Int>()
  for outcome in run.outcomes {
    if outcome.ending is :rolled_back(line, cause) { counts.increment((line, cause)) }
  }

  counts
}

// One entry of a list, with what each order has for it, if anything.
data Compared<K, V> { key: K, ours: V?, first_come: V? }

// Returns our entries in their order, and then those that only first-come order has.
fn side_by_side<K: Key + Plain, V: Plain>(
  ours: Map<K, V>,
  first_come: Map<K, V>,
) -> List<Compared<K, V>> {
  var entries = List<Compared<K, V>>()
  for key, value in ours {
    entries.push(Compared { key, ours: value, first_come: first_come.get(key) })
  }

  for key, value in first_come {
    if not ours.has(key) {
      entries.push(Compared { key, ours: none, first_come: value })
    }
  }

  entries
}

// A list of retries or rollbacks, which is left out if there were none. Each row has the amount in
// each order, and then two labels that say what it's about.
fn setbacks<K, V>(
  title: Str,
  header: [Text],
  entries: [Compared<K, V>],
  top: Size,
  amount: fn(V?) -> Text,
  labels: fn(K) -> (Text, Text),
) -> Text {
  if entries.is_empty() { return "" }
  var rows: List<List<Text>> = [header]
  add_top(edit rows, entries, top, rest_row: (_, more) => ["", "", "", more], row: entry => {
    (detail, statement) = labels(entry.key)
    [amount(entry.ours), amount(entry.first_come), detail, statement]
  })

  "{title}\n" + unicode.format_table(rows, [:right, :right])
}

// Adds a row for each of the first `top` entries. If there are others, `rest_row` makes one row
// from them and the words "N more".
fn add_top<T>(
  edit rows: List<List<Text>>,
  entries: [T],
  top: Size,
  rest_row: fn([T], Str) -> List<Text>,
  row: fn(T) -> List<Text>,
) {
  for entry in entries.first_items(top) { rows.push(row(entry)) }
  if entries.size > top {
    rows.push(rest_row(entries[top..], "{entries.size - top} more"))
  }
}

fn line_name(workload: Workload, line: Size) -> Text { "{workload.template_at(line).name}:{line}" }

// Names a statement's line, or that of a block's `rollback`, and quotes it.
fn source_line(workload: Workload, line: Size) -> Text {
  template = workload.template_at(line)
  if template.rollback_line == line { return "{template.name}:{line} rollback" }
  at = template.statements.partition_point(statement => statement.line < line)
  "{template.name}:{line} {template.statements[at].text.replace("\t", " ")}"
}

fn percent(part: Int, whole: Int) -> Text { "{(100.0 * F64(part) / F64(whole)).to_fixed(1)}%" }
