// Every row's lock, and what each transaction holds and waits for.
import ./deadlock { find_rival, is_rival }
import ./held_rows { HeldRows }
import ./lock { Grant, Lock, Mode, Tick, TransactionId, Waiter, members }

// Rows and transactions are both numbered from 0.
pub type RowId = Size

// The rival is the first of the row's holders whom the asker is blocking.
pub type Answer = granted | waiting | deadlock(rival: TransactionId)

// `awaited` has the row that each transaction is queued for.
pub type LockTable {
  pub readonly locks: List<Lock>,
  pub readonly held: HeldRows,
  pub readonly awaited: List<RowId?>,
}
  claim every holder: TransactionId, row: RowId {
    @held.has(holder, row) == (row < @locks.size and @locks[row].holders.has(holder))
  }

  claim every holder: TransactionId, row: RowId {
    if @held.has_contested(holder, row) { row < @locks.size and @locks[row].holders.has(holder) }
  }

  claim every row, lock in @locks, holder in lock.holders {
    lock.queue.is_empty() or @held.has_contested(holder, row)
  }

  // A transaction waits in one place at a time.
  claim every lock in @locks { lock.queue.all_distinct(waiter => waiter.transaction) }
  claim every row, lock in @locks, waiter in lock.queue {
    waiter.transaction < @awaited.size and @awaited[waiter.transaction] == row
  }

pub fn LockTable.new(row_count: Size, transaction_count: Size) -> LockTable {
  LockTable {
    locks: List.filled(row_count, Lock.new()),
    held: HeldRows.new(transaction_count),
    awaited: List<RowId?>.filled(transaction_count, none),
  }
}

pub spec fn LockTable.is_settled(self) -> Bool {
  every lock in @locks { lock.is_settled() }
}

pub spec fn LockTable.differs_only_at(self, row: RowId, other: LockTable) -> Bool {
  @locks.size == other.locks.size
    and every at, lock in @locks { at == row or identical(lock, other.locks[at]) }
}

pub spec fn LockTable.waiter_count(self) -> Int { @locks.sum(lock => lock.queue.size) }

pub spec fn LockTable.ticks_pending(self, now: Int) -> Int {
  @locks.sum(lock => lock.ticks_pending(now))
}

pub proof fn time_passes(locks: LockTable, from: Int, to: Int) {
  claim locks.ticks_pending(to) == locks.ticks_pending(from) + (to - from) * locks.waiter_count()

  queues_age(locks.locks, from, to)
}

proof fn queues_age(locks: [Lock], from: Int, to: Int) {
  claim locks.sum(lock => lock.ticks_pending(to))
    == locks.sum(lock => lock.ticks_pending(from))
      + (to - from) * locks.sum(lock => lock.queue.size)

  if locks.last() is some(last) {
    queue_ages(last.queue, from, to)
    queues_age(locks[..locks.size - 1], from, to)
  }
}

proof fn queue_ages(queue: [Waiter], from: Int, to: Int) {
  claim queue.sum(waiter => to - waiter.since)
    == queue.sum(waiter => from - waiter.since) + (to - from) * queue.size
}

// Grants the lock or queues the request, unless it would wait for a transaction that it's blocking.
pub fn LockTable.request(edit self, row: RowId, request: Waiter) -> Answer {
  claim if result is :granted { @locks[row].allows(request.transaction, request.mode) }
  claim if (old @locks)[row].is_clear_for(request.transaction, request.mode) { result is :granted }
  claim @locks[row].is_settled() and @differs_only_at(row, old self)
  claim @locks[row].queue
    == (old @locks)[row].queue + if result is :waiting { [request] } else { [] }
  claim @ticks_pending(request.since) == (old self).ticks_pending(request.since)

  // Nobody waits for a transaction that it's blocking, and nobody is refused for any other reason.
  claim if result is :waiting { is_rival(old self, row, request.transaction, none) }
  claim if result is :deadlock(rival) { is_rival(old self, row, request.transaction, rival) }

  transaction = request.transaction
  if @awaited[transaction] is not none { panic("a waiter asked for another lock") }
  was_holder = @locks[row].holders.has(transaction)
  has_queue = not @locks[row].queue.is_empty()
  if @locks[row].try_acquire(transaction, request.mode) {
    if not was_holder { @held.add(transaction, row, has_queue) }
    return :granted
  }

  prove identical(self, old self)
  if find_rival(self, row, transaction) is some(rival) { return :deadlock(rival) }
  if not has_queue { @held.queue_formed(row, @locks[row].holders) }
  @locks[row].enqueue(request)
  @awaited[transaction] = row
  :waiting
}

// Releases a transaction's lock on one row, or returns false if it has none.
pub fn LockTable.release(edit self, row: RowId, transaction: TransactionId) -> Bool {
  claim result == (old @locks)[row].holders.has(transaction)
  claim result or identical(self, old self)

  // No other row's lock changes, and this row keeps its other holders and its queue.
  claim @differs_only_at(row, old self) and @locks[row].queue == (old @locks)[row].queue
  claim every holder: TransactionId {
    @locks[row].holders.has(holder)
      == ((old @locks)[row].holders.has(holder) and holder != transaction)
  }

  claim every now: Tick { @ticks_pending(now) == (old self).ticks_pending(now) }

  if not @locks[row].holders.has(transaction) { return false }
  @locks[row].release(transaction)
  @held.remove(transaction, row)
  true
}

// Releases all of a transaction's locks, and returns their rows.
pub fn LockTable.release_all(edit self, transaction: TransactionId) -> List<RowId> {
  claim every lock in @locks { not lock.holders.has(transaction) }
  claim every now: Tick { @ticks_pending(now) == (old self).ticks_pending(now) }
  claim @locks.size == (old @locks).size
  claim every row, lock in @locks { result.has(row) or identical(lock, (old @locks)[row]) }

  rows = @held.remove_all(transaction)
  for at, row in rows {
    invariant @locks.size == (old @locks).size
    invariant every now: Tick { @ticks_pending(now) == (old self).ticks_pending(now) }
    invariant every each_row, lock in @locks {
      rows.has(each_row) or identical(lock, (old @locks)[each_row])
    }

    invariant every each_row in 0..@locks.size, holder: TransactionId {
      @locks[each_row].holders.has(holder)
        == ((old @locks)[each_row].holders.has(holder)
          and not (holder == transaction and rows[..at].has(each_row)))
    }

    @locks[row].release(transaction)
  }

  rows
}

// Returns the waiters who now hold the lock.
pub fn LockTable.hand_over(edit self, row: RowId, grant: Grant) -> List<Waiter> {
  claim result == members(grant, (old @locks)[row].queue) and @locks[row].is_held_by(result)
  claim @differs_only_at(row, old self)
  claim every now: Tick {
    @ticks_pending(now) == (old self).ticks_pending(now) - result.sum(winner => now - winner.since)
  }

  is_upgrade = not @locks[row].holders.is_empty()
  winners = @locks[row].hand_over(grant)
  has_queue = not @locks[row].queue.is_empty()
  if not is_upgrade {
    for at, winner in winners {
      invariant every holder: TransactionId, each_row: RowId {
        is_new = each_row == row and any i in 0..at { winners[i].transaction == holder }
        @held.has(holder, each_row) == ((old @held).has(holder, each_row) or is_new)
          and @held.has_contested(holder, each_row)
            == ((old @held).has_contested(holder, each_row) or (is_new and has_queue))
      }

      @held.add(winner.transaction, row, has_queue)
    }
  } else if not has_queue {
    @held.queue_emptied(row, winners[0].transaction)
  }

  for winner in winners { @awaited[winner.transaction] = none }

  winners
}
