// Every row's lock, and what each transaction holds and waits for.
import ./deadlock { find_rival, is_rival }
import ./lock { Grant, Lock, Mode, Tick, TransactionId, Waiter, members }

// Rows and transactions are both numbered from 0.
pub type RowId = Size

// The rival is the first of the row's holders whom the asker is blocking.
pub type Answer = granted | waiting | deadlock(rival: TransactionId)

// `held` lists the rows that each transaction has locked, and `contested` those of them that have a
// queue. Searches only go through the second, since a transaction may hold any number of rows.
// `awaited` has the row that it's queued for.
pub type LockTable {
  pub readonly locks: List<Lock>,
  held: List<List<RowId>>,
  pub readonly contested: List<List<RowId>>,
  pub readonly awaited: List<RowId?>,
}
  claim every transaction, rows in @held {
    every row in rows { row < @locks.size and @locks[row].holders.has(transaction) }
  }

  claim every row, lock in @locks {
    every holder in lock.holders { holder < @held.size and @held[holder].has(row) }
  }

  claim every transaction, rows in @contested {
    every row in rows { row < @locks.size and @locks[row].holders.has(transaction) }
  }

  claim every row, lock in @locks, holder in lock.holders {
    lock.queue.is_empty() or (holder < @contested.size and @contested[holder].has(row))
  }

  // A transaction waits in one place at a time.
  claim every lock in @locks { lock.queue.all_distinct(waiter => waiter.transaction) }
  claim every row, lock in @locks, waiter in lock.queue {
    waiter.transaction < @awaited.size and @awaited[waiter.transaction] == row
  }

pub fn LockTable.new(row_count: Size, transaction_count: Size) -> LockTable {
  LockTable {
    locks: List.filled(row_count, Lock.new()),
    held: List.filled(transaction_count, []),
    contested: List.filled(transaction_count, []),
    awaited: List<RowId?>.filled(transaction_count, none),
  }
}

pub spec fn LockTable.is_settled(self) -> Bool {
  every lock in @locks { lock.is_settled() }
}

pub spec fn LockTable.differs_only_at(self, row: RowId, other: LockTable) -> Bool {
  @locks.size == other.locks.size
    and every at, lock in @locks { at == row or identical(lock, other.locks[at]) }
}

pub spec fn LockTable.waiter_count(self) -> Int { @locks.sum(lock => lock.queue.size) }

pub spec fn LockTable.ticks_pending(self, now: Int) -> Int {
  @locks.sum(lock => lock.ticks_pending(now))
}

pub proof fn time_passes(locks: LockTable, from: Int, to: Int) {
  claim locks.ticks_pending(to) == locks.ticks_pending(from) + (to - from) * locks.waiter_count()

  queues_age(locks.locks, from, to)
}

proof fn queues_age(locks: [Lock], from: Int, to: Int) {
  claim locks.sum(lock => lock.ticks_pending(to))
    == locks.sum(lock => lock.ticks_pending(from))
      + (to - from) * locks.sum(lock => lock.queue.size)

  if locks.last() is some(last) {
    queue_ages(last.queue, from, to)
    queues_age(locks[..locks.size - 1], from, to)
  }
}

proof fn queue_ages(queue: [Waiter], from: Int, to: Int) {
  claim queue.sum(waiter => to - waiter.since)
    == queue.sum(waiter => from - waiter.since) + (to - from) * queue.size
}

// Grants the lock or queues the request, unless it would wait for a transaction that it's blocking.
pub fn LockTable.request(edit self, row: RowId, request: Waiter) -> Answer {
  claim if result is :granted { @locks[row].allows(request.transaction, request.mode) }
  claim if (old @locks)[row].is_clear_for(request.transaction, request.mode) { result is :granted }
  claim @locks[row].is_settled() and @differs_only_at(row, old self)
  claim @locks[row].queue
    == (old @locks)[row].queue + if result is :waiting { [request] } else { [] }
  claim @ticks_pending(request.since) == (old self).ticks_pending(request.since)

  // Nobody waits for a transaction that it's blocking, and nobody is refused for any other reason.
  claim if result is :waiting { is_rival(old self, row, request.transaction, none) }
  claim if result is :deadlock(rival) { is_rival(old self, row, request.transaction, rival) }

  transaction = request.transaction
  if @awaited[transaction] is not none { panic("a waiter asked for another lock") }
  was_holder = @locks[row].holders.has(transaction)
  if @locks[row].try_acquire(transaction, request.mode) {
    if not was_holder {
      @held[transaction].push(row)
      if not @locks[row].queue.is_empty() { @contested[transaction].push(row) }
    }

    return :granted
  }

  prove identical(self, old self)
  if find_rival(self, row, transaction) is some(rival) { return :deadlock(rival) }
  if @locks[row].queue.is_empty() {
    for holder in @locks[row].holders { @contested[holder].push(row) }
  }

  @locks[row].enqueue(request)
  @awaited[transaction] = row
  :waiting
}

// Releases a transaction's lock on one row, or returns false if it has none.
pub fn LockTable.release(edit self, row: RowId, transaction: TransactionId) -> Bool {
  claim result == (old @locks)[row].holders.has(transaction)
  claim result or identical(self, old self)

  // No other row's lock changes, and this row keeps its other holders and its queue.
  claim @differs_only_at(row, old self) and @locks[row].queue == (old @locks)[row].queue
  claim every holder: TransactionId {
    @locks[row].holders.has(holder)
      == ((old @locks)[row].holders.has(holder) and holder != transaction)
  }

  claim every now: Tick { @ticks_pending(now) == (old self).ticks_pending(now) }

  if not @locks[row].holders.has(transaction) { return false }
  @locks[row].release(transaction)
  @held[transaction].retain(other => other != row)
  @contested[transaction].retain(other => other != row)
  true
}

// Releases all of a transaction's locks, and returns their rows.
pub fn LockTable.release_all(edit self, transaction: TransactionId) -> List<RowId> {
  claim every lock in @locks { not lock.holders.has(transaction) }
  claim every now: Tick { @ticks_pending(now) == (old self).ticks_pending(now) }
  claim @locks.size == (old @locks).size
  claim every row, lock in @locks { result.has(row) or identical(lock, (old @locks)[row]) }

  @contested[transaction] = []
  rows = replace(edit @held[transaction], [])
  for at, row in rows {
    invariant @locks.size == (old @locks).size
    invariant every now: Tick { @ticks_pending(now) == (old self).ticks_pending(now) }
    invariant every each_row, lock in @locks {
      rows.has(each_row) or identical(lock, (old @locks)[each_row])
    }

    invariant every each_row in 0..@locks.size, holder: TransactionId {
      @locks[each_row].holders.has(holder)
        == ((old @locks)[each_row].holders.has(holder)
          and not (holder == transaction and rows[..at].has(each_row)))
    }

    @locks[row].release(transaction)
  }

  rows
}

// Returns the waiters who now hold the lock.
pub fn LockTable.hand_over(edit self, row: RowId, grant: Grant) -> List<Waiter> {
  claim result == members(grant, (old @locks)[row].queue) and @locks[row].is_held_by(result)
  claim @differs_only_at(row, old self)
  claim every now: Tick {
    @ticks_pending(now) == (old self).ticks_pending(now) - result.sum(winner => now - winner.since)
  }

  is_upgrade = not @locks[row].holders.is_empty()
  winners = @locks[row].hand_over(grant)
  if not is_upgrade {
    for at, winner in winners {
      invariant @held.size == (old @held).size
      invariant every i in 0..at { winners[i].transaction < @held.size }
      invariant every holder in 0..@held.size, each_row: RowId {
        @held[holder].has(each_row)
          == ((old @held)[holder].has(each_row)
            or (each_row == row and any i in 0..at { winners[i].transaction == holder }))
      }

      @held[winner.transaction].push(row)
    }
  }

  for winner in winners { @awaited[winner.transaction] = none }

  has_queue = not @locks[row].queue.is_empty()
  if has_queue and not is_upgrade {
    for at, winner in winners {
      invariant @contested.size == (old @contested).size
      invariant every i in 0..at { winners[i].transaction < @contested.size }
      invariant every holder in 0..@contested.size, each_row: RowId {
        @contested[holder].has(each_row)
          == ((old @contested)[holder].has(each_row)
            or (each_row == row and any i in 0..at { winners[i].transaction == holder }))
      }

      @contested[winner.transaction].push(row)
    }
  } else if is_upgrade and not has_queue {
    // The row was listed when the winner asked to write it, so it's near the end.
    edit rows = @contested[winners[0].transaction]
    rows.remove(rows.find_last_where(other => other == row) else panic("it had a queue"))
  }

  winners
}
