// Charges every tick of waiting to its root cause.
//
// A waiter is held up by the holder who next passes the lock on. If that holder is waiting
// too, the chain goes on, until it reaches a statement that's running. That statement is charged.
import ./history { History, Span, Wait }
import ./lock { Tick }
import ./lock_table { RowId }

// What one statement of the script is blamed for. `by_row` splits its ticks by the row that its
// transaction was holding.
pub data Charge { line: Size, ticks: Int = 0, by_row: Map<RowId, Int> = Map() }

pub spec fn Charge.is_sound(self) -> Bool {
  @ticks > 0 and @ticks == @by_row.values().sum() and every _, ticks in @by_row { ticks > 0 }
}

// Returns the statements that caused any waiting, worst first.
pub fn rank_statements(history: History) -> List<Charge> {
  claim result.sum(charge => charge.ticks) == history.waits.sum(wait => wait.to - wait.from)
  claim every at in 1..result.size { result[at - 1].ticks >= result[at].ticks }

  // No charge can cancel out another, and a statement's split by row adds up too.
  claim every charge in result { charge.is_sound() }
  claim result.all_distinct(charge => charge.line)

  var charges = Map<Size, Charge>(), pending = queue_stretches(history.waits)
  while pending.pop() is some(stretch) {
    invariant charges.values().sum(charge => charge.ticks) + total_ticks(pending)
      == history.waits.sum(wait => wait.to - wait.from)

    invariant every each_one in pending { each_one.is_real() }
    invariant every line, charge in charges { charge.line == line and charge.is_sound() }

    span = holder_span(history, stretch.row, stretch.from)
    first = Stretch { ..stretch, to: min(stretch.to, span.to) }
    if first.to < stretch.to { pending.push(Stretch { ..stretch, from: first.to }) }
    match span.activity {
      :waiting(row) => pending.push(Stretch { ..first, row })
      :running(line) => {
        ticks = first.waiters * (first.to - first.from)
        edit charge = charges.get_or_insert(line, Charge { line })
        charge.ticks += ticks
        charge.by_row.get_or_insert(first.row, 0) += ticks
      }
    }
  }

  charges.values().sorted_by(charge => (-charge.ticks, charge.line))
}

// A time during which a fixed number of transactions were held up by one row's lock. Following
// these, and not each wait, makes a long queue no dearer to explain than a short one.
data Stretch { row: RowId, from: Tick, to: Tick, waiters: Int }

spec fn Stretch.is_real(self) -> Bool { @waiters > 0 and @from < @to }

spec fn total_ticks(stretches: [Stretch]) -> Int {
  stretches.sum(stretch => stretch.waiters * (stretch.to - stretch.from))
}

// Someone joining a row's queue, which is a change of 1, or leaving it, which is -1.
data QueueChange { row: RowId, tick: Tick, change: Int }

spec fn QueueChange.is_before(self, row: RowId, tick: Tick) -> Bool {
  @row < row or (@row == row and @tick < tick)
}

spec fn are_in_order(changes: [QueueChange]) -> Bool {
  every later in 0..changes.size, earlier in 0..later {
    not changes[later].is_before(changes[earlier].row, changes[earlier].tick)
  }
}

// How many are in the row's queue just before the tick, since all the earlier rows' have emptied.
spec fn net_before(changes: [QueueChange], row: RowId, tick: Tick) -> Int {
  changes.sum(each_one => if each_one.is_before(row, tick) { each_one.change } else { 0 })
}

// At the first change of a tick, the changes so far are just those that come before that tick.
proof fn done_so_far(changes: [QueueChange], at: Int) {
  require are_in_order(changes), 0 < at < changes.size, changes[at - 1].tick != changes[at].tick
  claim changes[..at].sum(done => done.change)
    == net_before(changes, changes[at].row, changes[at].tick)
}

fn queue_stretches(waits: [Wait]) -> List<Stretch> {
  claim total_ticks(result) == waits.sum(wait => wait.to - wait.from)
  claim every stretch in result { stretch.is_real() }

  changes = queue_changes(waits)
  var stretches = List<Stretch>(), waiters = 0, from: Tick = 0
  for at, next in changes {
    invariant waiters == changes[..at].sum(done => done.change)
    invariant total_ticks(stretches)
      == waiters * from - changes[..at].sum(done => done.change * done.tick)

    invariant at == 0 or from == changes[at - 1].tick

    // A queue ends up empty, so no stretch runs from one row's changes into the next one's.
    if waiters != 0 and next.tick != from {
      // The running total counts the waits that are open, so it's positive, and one began earlier.
      proof done_so_far(changes, at)
      prove waiters
        == waits.count(wait => wait.row == next.row and wait.from < next.tick <= wait.to)
      prove changes.any(other => other.row == next.row and other.tick < next.tick)
      stretches.push(Stretch { row: next.row, from, to: next.tick, waiters })
    }

    waiters += next.change
    from = next.tick
  }

  stretches
}

// Returns the changes by row, and then in time order.
fn queue_changes(waits: [Wait]) -> List<QueueChange> {
  claim result.sum(each_one => each_one.change) == 0
  claim result.sum(each_one => each_one.change * each_one.tick)
    == -waits.sum(wait => wait.to - wait.from)

  claim are_in_order(result)
  claim every wait in waits {
    result.any(other => other.row == wait.row and other.tick == wait.from)
  }

  claim every row: RowId, tick: Tick {
    net_before(result, row, tick)
      == waits.count(wait => wait.row == row and wait.from < tick <= wait.to)
  }

  var changes = List<QueueChange>()
  for at, wait in waits {
    invariant every row: RowId, tick: Tick {
      net_before(changes, row, tick)
        == waits[..at].count(done => done.row == row and done.from < tick <= done.to)
    }

    changes.push(QueueChange { row: wait.row, tick: wait.from, change: 1 })
    changes.push(QueueChange { row: wait.row, tick: wait.to, change: -1 })
  }

  changes.sorted_by(each_one => (each_one.row, each_one.tick))
}

// Returns what the holder who's keeping a row's waiters waiting was doing at this tick.
fn holder_span(history: History, row: RowId, tick: Tick) -> Span {
  handovers = history.handovers[row]
  holder = handovers[handovers.partition_point(handover => handover.tick <= tick)].by
  spans = history.spans[holder]
  spans[spans.partition_point(span => span.to <= tick)]
}
