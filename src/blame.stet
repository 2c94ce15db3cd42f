// Charges every tick of waiting to its root cause.
//
// A waiter is held up by the holder whose end next passes the lock on. If that holder is waiting
// too, the chain goes on, until it reaches a statement that's running. That statement is charged.
import ./history { History, Span, Wait }
import ./lock { Tick }
import ./lock_table { RowId }

// What one statement of the script is blamed for. `by_row` splits its ticks by the row that its
// transaction was holding.
pub data Charge { line: Size, ticks: Int = 0, by_row: Map<RowId, Int> = Map() }

// Returns the statements that caused any waiting, worst first.
pub fn rank_statements(history: History) -> List<Charge> {
  claim result.sum(charge => charge.ticks) == history.waits.sum(wait => wait.to - wait.from)
  claim every at in 1..result.size { result[at - 1].ticks >= result[at].ticks }

  var charges = Map<Size, Charge>(), pending = queue_stretches(history.waits)
  while pending.pop() is some(stretch) {
    invariant charges.values().sum(charge => charge.ticks) + total_ticks(pending)
      == history.waits.sum(wait => wait.to - wait.from)

    span = holder_span(history, stretch.row, stretch.from)
    first = Stretch { ..stretch, to: min(stretch.to, span.to) }
    if first.to < stretch.to { pending.push(Stretch { ..stretch, from: first.to }) }
    match span.activity {
      :waiting(row) => pending.push(Stretch { ..first, row })
      :running(line) => {
        ticks = first.waiters * (first.to - first.from)
        edit charge = charges.get_or_insert(line, Charge { line })
        charge.ticks += ticks
        charge.by_row.get_or_insert(first.row, 0) += ticks
      }
    }
  }

  charges.values().sorted_by(charge => (-charge.ticks, charge.line))
}

// A time during which a fixed number of transactions were held up by one row's lock. Following
// these, and not each wait, makes a long queue no dearer to explain than a short one.
data Stretch { row: RowId, from: Tick, to: Tick, waiters: Int }

spec fn total_ticks(stretches: [Stretch]) -> Int {
  stretches.sum(stretch => stretch.waiters * (stretch.to - stretch.from))
}

// Someone joining a row's queue, which is a change of 1, or leaving it, which is -1.
data QueueChange { row: RowId, tick: Tick, change: Int }

fn queue_stretches(waits: [Wait]) -> List<Stretch> {
  claim total_ticks(result) == waits.sum(wait => wait.to - wait.from)

  changes = queue_changes(waits)
  var stretches = List<Stretch>(), waiters = 0, from: Tick = 0
  for at, next in changes {
    invariant waiters == changes[..at].sum(done => done.change)
    invariant total_ticks(stretches)
      == waiters * from - changes[..at].sum(done => done.change * done.tick)

    // A queue ends up empty, so no stretch runs from one row's changes into the next one's.
    if waiters != 0 and next.tick != from {
      stretches.push(Stretch { row: next.row, from, to: next.tick, waiters })
    }

    waiters += next.change
    from = next.tick
  }

  stretches
}

// Returns the changes by row, and then in time order.
fn queue_changes(waits: [Wait]) -> List<QueueChange> {
  claim result.sum(each_one => each_one.change) == 0
  claim result.sum(each_one => each_one.change * each_one.tick)
    == -waits.sum(wait => wait.to - wait.from)

  var changes = List<QueueChange>()
  for wait in waits {
    changes.push(QueueChange { row: wait.row, tick: wait.from, change: 1 })
    changes.push(QueueChange { row: wait.row, tick: wait.to, change: -1 })
  }

  changes.sorted_by(each_one => (each_one.row, each_one.tick))
}

// Returns what the holder who's keeping a row's waiters waiting was doing at this tick.
fn holder_span(history: History, row: RowId, tick: Tick) -> Span {
  handovers = history.handovers[row]
  holder = handovers[handovers.partition_point(handover => handover.tick <= tick)].by
  spans = history.spans[holder]
  spans[spans.partition_point(span => span.to <= tick)]
}
