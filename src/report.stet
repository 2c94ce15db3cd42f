// Sets a run in most-blocking order beside the same workload's run in first-come order.
import unicode
import ./blame { Charge }
import ./engine { RollbackCause, Run }
import ./workload { Workload }

// Each list in the report has at most `top` entries, and then says how many it left out.
pub fn compare(workload: Workload, ours: Run, first_come: Run, top: Size) -> Text {
  sections: List<Text> = [
    totals(ours, first_come),
    verdict(ours, first_come),
    slowest(workload, ours, first_come, top),
    to_blame(workload, ours, first_come, top),
    retries(workload, ours, first_come, top),
    rollbacks(workload, ours, first_come, top),
  ]

  sections.filter(section => not section.is_empty()).join("\n")
}

table Measure | label: Str {
  committed   | "Committed"
  rolled_back | "Rolled back"
  deadlocks   | "  in a deadlock"
  waiting     | "Ticks spent waiting"
  longest     | "Longest wait"
  last_tick   | "Last tick"
}

fn Measure.of(self, run: Run) -> Int {
  match self {
    :committed => run.outcomes.count(outcome => outcome.ending is :committed)
    :rolled_back => run.outcomes.count(outcome => outcome.ending is :rolled_back(_, _))
    :deadlocks => run.outcomes.count(outcome => outcome.ending is :rolled_back(_, :deadlock))
    :waiting => run.history.ticks_waited()
    :longest => run.history.waits.map(wait => wait.to - wait.from).max() else 0
    :last_tick => run.outcomes.last()?.tick else 0
  }
}

fn totals(ours: Run, first_come: Run) -> Text {
  var rows: List<List<Text>> = [["", "most blocking", "first come"]]
  for measure in Measure.all {
    rows.push([measure.label, "{measure.of(ours)}", "{measure.of(first_come)}"])
  }

  unicode.format_table(rows, [:left, :right, :right])
}

fn verdict(ours: Run, first_come: Run) -> Text {
  (waited, baseline) = (ours.history.ticks_waited(), first_come.history.ticks_waited())
  var text = if waited == baseline {
    "Both orders spent the same time waiting.\n"
  } else {
    difference = (waited - baseline).abs()
    direction = if waited < baseline { "less" } else { "more" }
    share = if baseline > 0 { " ({percent(difference, baseline)})" } else { "" }
    ticks = difference.with_noun("tick", "ticks")
    "Most-blocking order waited {ticks}{share} {direction} than first-come order.\n"
  }

  if committed(ours) != committed(first_come) {
    text.add("They committed different transactions, so they didn't do the same work.\n")
  }

  reasons =
    ours.history.handovers.flat_map(of_row => of_row.filter_map(handover => handover.reason))
  at_limit = reasons.count(reason => reason is :reached_limit)
  if at_limit > 0 {
    text.add("A waiter had reached its limit at {at_limit} of {reasons.size} handovers.\n")
  }

  text
}

fn committed(run: Run) -> Set<Size> {
  Set.of(
    run.outcomes.filter(outcome => outcome.ending is :committed).map(outcome => outcome.transaction)
  )
}

// The ticks that all of a template's copies took from start to end, and how many were waits.
data Timing { elapsed: Int = 0, waiting: Int = 0 }

fn timings(workload: Workload, run: Run) -> List<Timing> {
  var by_template = List.filled(workload.templates.size, Timing {})
  for outcome in run.outcomes {
    transaction = workload.transactions[outcome.transaction]
    by_template[transaction.template].elapsed += outcome.tick - transaction.start
  }

  for wait in run.history.waits {
    by_template[workload.transactions[wait.transaction].template].waiting += wait.to - wait.from
  }

  by_template
}

fn slowest(workload: Workload, ours: Run, first_come: Run, top: Size) -> Text {
  (our_times, their_times) = (timings(workload, ours), timings(workload, first_come))
  order = List.filled_by(our_times.size, at => at).sorted_by(at => -our_times[at].waiting)
  var rows: List<List<Text>> = [["transaction", "copies", "most blocking", "first come"]]
  for at in order.first_items(top) {
    template = workload.templates[at]
    copies = template.copies
    rows.push([template.name, "{copies}", our_times[at].mean(copies), their_times[at].mean(copies)])
  }

  if order.size > top { rows.push(["{order.size - top} more"]) }
  "Mean ticks from start to end (and waiting)\n"
    + unicode.format_table(rows, [:left, :right, :right, :right])
}

fn Timing.mean(self, copies: Int) -> Text {
  "{(F64(@elapsed) / F64(copies)).to_fixed(1)} ({(F64(@waiting) / F64(copies)).to_fixed(1)})"
}

fn to_blame(workload: Workload, ours: Run, first_come: Run, top: Size) -> Text {
  var ranked = blame.rank_statements(workload, ours.history)
  their_ranked = blame.rank_statements(workload, first_come.history)
  theirs = Map.of(their_ranked, charge => (charge.line, charge.ticks))

  // A statement that only first-come order blames is listed last, so both columns add up.
  listed = Set.of(ranked.map(charge => charge.line))
  for charge in their_ranked {
    if not listed.has(charge.line) { ranked.push(Charge { line: charge.line }) }
  }

  if ranked.is_empty() { return "No transaction waited for a lock.\n" }

  total = ranked.sum(charge => charge.ticks)
  sources = source_lines(workload)
  var rows: List<List<Text>> = [["ticks", "share", "first come", "mostly holding", "statement"]]
  for charge in ranked.first_items(top) {
    rows.push(
      blame_cells([charge], total, theirs)
        + [mostly_holding(workload, charge), sources[charge.line]]
    )
  }

  if ranked.size > top {
    rows.push(blame_cells(ranked[top..], total, theirs) + ["", "{ranked.size - top} more"])
  }

  rows.push(blame_cells(ranked, total, theirs) + ["", "in all"])
  "Statements to blame for the waiting\n" + unicode.format_table(rows, [:right, :right, :right])
}

fn blame_cells(charges: [Charge], total: Int, theirs: Map<Size, Int>) -> List<Text> {
  ticks = charges.sum(charge => charge.ticks)
  share = if total > 0 { percent(ticks, total) } else { "" }
  ["{ticks}", share, "{charges.sum(charge => theirs.get(charge.line) else 0)}"]
}

fn mostly_holding(workload: Workload, charge: Charge) -> Text {
  row = charge.mostly_holding else return ""
  workload.row_names[row].text()
}

fn retries(workload: Workload, ours: Run, first_come: Run, top: Size) -> Text {
  (our_costs, their_costs) = (retry_costs(ours), retry_costs(first_come))
  var pairs = Set.of(our_costs.keys() + their_costs.keys()).into_list()
  if pairs.is_empty() { return "" }
  pairs.sort_by(pair => (-(our_costs.get(pair)?.ticks_lost else 0), pair))

  sources = source_lines(workload)
  var rows: List<List<Text>> = [["most blocking", "first come", "rival", "statement"]]
  for pair in pairs.first_items(top) {
    (line, rival_line) = pair
    rows.push([
      (our_costs.get(pair) else RetryCost {}).text(),
      (their_costs.get(pair) else RetryCost {}).text(),
      "{workload.template_at(rival_line).name}:{rival_line}",
      sources[line],
    ])
  }

  if pairs.size > top { rows.push(["", "", "", "{pairs.size - top} more"]) }
  "Retries after a deadlock (and ticks lost)\n" + unicode.format_table(rows, [:right, :right])
}

data RetryCost { count: Int = 0, ticks_lost: Int = 0 }

// Returns the costs by the statement's line and the rival's.
fn retry_costs(run: Run) -> Map<(Size, Size), RetryCost> {
  var costs = Map<(Size, Size), RetryCost>()
  for retry in run.retries {
    edit cost = costs.get_or_insert((retry.line, retry.rival_line), RetryCost {})
    cost.count += 1
    cost.ticks_lost += retry.ticks_lost
  }

  costs
}

fn RetryCost.text(self) -> Text { "{@count} ({@ticks_lost})" }

fn rollbacks(workload: Workload, ours: Run, first_come: Run, top: Size) -> Text {
  (our_counts, their_counts) = (count_rollbacks(ours), count_rollbacks(first_come))
  var kinds = Set.of(our_counts.keys() + their_counts.keys()).into_list()
  if kinds.is_empty() { return "" }
  kinds.sort_by(kind => (-(our_counts.get(kind) else 0), kind.0))

  sources = source_lines(workload)
  var rows: List<List<Text>> = [["count", "first come", "cause", "statement"]]
  for kind in kinds.first_items(top) {
    (line, cause) = kind
    rows.push([
      "{our_counts.get(kind) else 0}",
      "{their_counts.get(kind) else 0}",
      cause.message(),
      sources[line],
    ])
  }

  if kinds.size > top { rows.push(["", "", "", "{kinds.size - top} more"]) }
  "Rollbacks\n" + unicode.format_table(rows, [:right, :right])
}

fn count_rollbacks(run: Run) -> Map<(Size, RollbackCause), Int> {
  var counts = Map<(Size, RollbackCause), Int>()
  for outcome in run.outcomes {
    if outcome.ending is :rolled_back(line, cause) { counts.increment((line, cause)) }
  }

  counts
}

// Describes each line that can take time or roll a transaction back, by its number.
fn source_lines(workload: Workload) -> Map<Size, Text> {
  var lines = Map<Size, Text>()
  for template in workload.templates {
    for statement in template.statements {
      lines[statement.line] = "{template.name}:{statement.line} {statement.text.replace("\t", " ")}"
    }

    if template.rollback_line is some(line) { lines[line] = "{template.name}:{line} rollback" }
  }

  lines
}

fn percent(part: Int, whole: Int) -> Text { "{(100.0 * F64(part) / F64(whole)).to_fixed(1)}%" }
