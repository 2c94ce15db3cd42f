// Charges every tick of waiting to its root cause, which is the statement that's running at the
// head of the chain of waits.
import ./chains { Stretch, total_ticks }
import ./history { History }
import ./holding
import ./lock_table { RowId }
import ./workload { Workload }

// What one statement of the script is blamed for. Of the rows that its transaction was holding,
// `mostly_holding` is the one that accounts for the most of those ticks.
pub data Charge { line: Size, ticks: Int = 0, mostly_holding: RowId? = none }

// Returns the statements that caused any waiting, worst first.
pub fn rank_statements(workload: Workload, history: History) -> List<Charge> {
  claim result.sum(charge => charge.ticks) == history.waits.sum(wait => wait.to - wait.from)
  claim every at in 1..result.size { result[at - 1].ticks >= result[at].ticks }

  // No charge can cancel out another.
  claim every charge in result { charge.ticks > 0 }
  claim result.all_distinct(charge => charge.line)

  followed = chains.follow(history)
  splits = holding.split_by_row(workload, history, followed.shifts)
  var charges = Map<Size, Charge>(), pending = take followed.stretches
  while pending.pop() is some(stretch) {
    invariant charges.values().sum(charge => charge.ticks) + total_ticks(pending)
      == history.waits.sum(wait => wait.to - wait.from)

    invariant every each_one in pending { each_one.is_real() }
    invariant every line, charge in charges { charge.line == line and charge.ticks > 0 }

    spans = history.spans[stretch.head]
    span = spans[spans.partition_point(each_one => each_one.to <= stretch.from)]
    :running(line) = span.activity else panic("the head of a chain isn't waiting")
    to = min(stretch.to, span.to)
    if to < stretch.to { pending.push(Stretch { ..stretch, from: to }) }
    edit charge = charges.get_or_insert(line, Charge { line, mostly_holding: splits[line].largest })
    charge.ticks += stretch.waiters * (to - stretch.from)
  }

  if splits.any((line, split) => charges.get(line)?.ticks != split.ticks) {
    panic("a statement's split by row doesn't add up to its charge")
  }

  charges.values().sorted_by(charge => (-charge.ticks, charge.line))
}
