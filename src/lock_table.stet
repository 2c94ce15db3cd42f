// Every row's lock, and who is blocking whom.
import ./lock { Grant, Lock, Mode, Tick, TransactionId, Waiter, members }

// Rows and transactions are both numbered from 0.
pub type RowId = Size

// The rival is the first of the row's holders whom the asker is blocking.
pub type Answer = granted | waiting | deadlock(rival: TransactionId)

// `held` lists the rows that each transaction has locked, and `contested` those of them that have a
// queue. Searches only go through the second, since a transaction may hold any number of rows.
// `awaited` has the row that it's queued for.
pub type LockTable {
  pub readonly locks: List<Lock>,
  held: List<List<RowId>>,
  pub readonly contested: List<List<RowId>>,
  awaited: List<RowId?>,
}
  claim every transaction, rows in @held {
    every row in rows { row < @locks.size and @locks[row].holders.has(transaction) }
  }

  claim every row, lock in @locks {
    every holder in lock.holders { holder < @held.size and @held[holder].has(row) }
  }

  claim every transaction, rows in @contested {
    every row in rows { row < @locks.size and @locks[row].holders.has(transaction) }
  }

  claim every row, lock in @locks, holder in lock.holders {
    lock.queue.is_empty() or (holder < @contested.size and @contested[holder].has(row))
  }

  // A transaction waits in one place at a time.
  claim every lock in @locks { lock.queue.all_distinct(waiter => waiter.transaction) }
  claim every row, lock in @locks, waiter in lock.queue {
    waiter.transaction < @awaited.size and @awaited[waiter.transaction] == row
  }

pub fn LockTable.new(row_count: Size, transaction_count: Size) -> LockTable {
  LockTable {
    locks: List.filled(row_count, Lock.new()),
    held: List.filled(transaction_count, []),
    contested: List.filled(transaction_count, []),
    awaited: List<RowId?>.filled(transaction_count, none),
  }
}

pub spec fn LockTable.is_settled(self) -> Bool {
  every lock in @locks { lock.is_settled() }
}

pub spec fn LockTable.differs_only_at(self, row: RowId, other: LockTable) -> Bool {
  @locks.size == other.locks.size
    and every at, lock in @locks { at == row or identical(lock, other.locks[at]) }
}

pub spec fn LockTable.waiter_count(self) -> Int { @locks.sum(lock => lock.queue.size) }

pub spec fn LockTable.ticks_pending(self, now: Int) -> Int {
  @locks.sum(lock => lock.ticks_pending(now))
}

pub proof fn time_passes(locks: LockTable, from: Int, to: Int) {
  claim locks.ticks_pending(to) == locks.ticks_pending(from) + (to - from) * locks.waiter_count()

  queues_age(locks.locks, from, to)
}

proof fn queues_age(locks: [Lock], from: Int, to: Int) {
  claim locks.sum(lock => lock.ticks_pending(to))
    == locks.sum(lock => lock.ticks_pending(from))
      + (to - from) * locks.sum(lock => lock.queue.size)

  if locks.last() is some(last) {
    queue_ages(last.queue, from, to)
    queues_age(locks[..locks.size - 1], from, to)
  }
}

proof fn queue_ages(queue: [Waiter], from: Int, to: Int) {
  claim queue.sum(waiter => to - waiter.since)
    == queue.sum(waiter => from - waiter.since) + (to - from) * queue.size
}

// Grants the lock or queues the request, unless it would wait for a transaction that it's blocking.
pub fn LockTable.request(edit self, row: RowId, request: Waiter) -> Answer {
  claim if result is :granted { @locks[row].allows(request.transaction, request.mode) }
  claim if (old @locks)[row].is_clear_for(request.transaction, request.mode) { result is :granted }
  claim @locks[row].is_settled() and @differs_only_at(row, old self)
  claim @locks[row].queue
    == (old @locks)[row].queue + if result is :waiting { [request] } else { [] }
  claim @ticks_pending(request.since) == (old self).ticks_pending(request.since)

  // Nobody waits for a transaction that it's blocking, and nobody is refused for any other reason.
  claim if result is :waiting { (old self).is_rival(row, request.transaction, none) }
  claim if result is :deadlock(rival) { (old self).is_rival(row, request.transaction, rival) }

  transaction = request.transaction
  if @awaited[transaction] is not none { panic("a waiter asked for another lock") }
  was_holder = @locks[row].holders.has(transaction)
  if @locks[row].try_acquire(transaction, request.mode) {
    if not was_holder {
      @held[transaction].push(row)
      if not @locks[row].queue.is_empty() { @contested[transaction].push(row) }
    }

    return :granted
  }

  prove identical(self, old self)
  if @find_rival(row, transaction) is some(rival) { return :deadlock(rival) }
  if @locks[row].queue.is_empty() {
    for holder in @locks[row].holders { @contested[holder].push(row) }
  }

  @locks[row].enqueue(request)
  @awaited[transaction] = row
  :waiting
}

// Whether this is the first of the row's holders whom the asker is blocking, or none if none is.
pub spec fn LockTable.is_rival(
  self,
  row: RowId,
  asker: TransactionId,
  found: TransactionId?,
) -> Bool {
  row < @locks.size and every blocked: Set<TransactionId> {
    if @blocks_exactly([asker], blocked) {
      holders = @locks[row].holders
      match found {
        none => not blocked.has_any(holders)
        some(rival) => holders.has(rival) and blocked.has(rival) and every other in holders {
          if blocked.has(other) { rival <= other }
        }
      }
    }
  }
}

// There may be a long line of waits behind the asker, or ahead of it. So this searches behind, and
// whenever that work has doubled, looks as far ahead. Unless there's a deadlock, it stops with the
// shorter side.
fn LockTable.find_rival(self, row: RowId, asker: TransactionId) -> TransactionId? {
  proved require row < @locks.size
  claim @is_rival(row, asker, result)

  var blocked = Set<TransactionId>(), seen_rows = Set<RowId>(), done = 0
  var holder = asker, work = 0, looked_ahead = 0
  loop {
    invariant @has_waiters_of(seen_rows, blocked) and 0 <= done <= blocked.size
    invariant holder == if done == 0 { asker } else { blocked.key_at(done - 1) }
    invariant every group: Set<TransactionId> {
      if @is_complete([asker], group) {
        every member in blocked { group.has(member) }
      }
    }

    invariant every other: TransactionId {
      if done > 0 and @blocks(asker, other) { blocked.has(other) }
    }

    invariant every i in 0..done - 1, other: TransactionId {
      if @blocks(blocked.key_at(i), other) { blocked.has(other) }
    }

    work += @contested[holder].size
    if work > 2 * looked_ahead {
      if @is_clear_ahead(row, asker, work) { return none }
      looked_ahead = work
    }

    @add_waiters(holder, edit blocked, edit seen_rows)
    if done == blocked.size {
      prove @blocks_exactly([asker], blocked)
      prove every behind: Set<TransactionId> {
        if @blocks_exactly([asker], behind) {
          every id: TransactionId { behind.has(id) == blocked.has(id) }
        }
      }

      rivals = blocked.intersection(@locks[row].holders).keys()
      prove every id in @locks[row].holders { rivals.has(id) == blocked.has(id) }
      return rivals.min()
    }

    holder = blocked.key_at(done)
    done += 1
  }
}

// Follows the waits of the row's holders, and of whomever they wait for. Returns true if none leads
// to the asker, and false if one does or if there are more holders to look at than the budget.
fn LockTable.is_clear_ahead(self, row: RowId, asker: TransactionId, budget: Int) -> Bool {
  proved require row < @locks.size
  claim if result { @is_rival(row, asker, none) }

  var rows = Set.of([row]), done = 0, spent = 0
  while done < rows.size {
    invariant rows.has(row)
    invariant every i in 0..done { @leads_within(rows.key_at(i), rows, asker) }

    holders = @locks[rows.key_at(done)].holders
    spent += holders.size
    if spent > budget { return false }
    spec before = rows
    for holder in holders {
      invariant starts_with(rows, before) and every each_row in before { rows.has(each_row) }
      invariant every other in holders { _rest.has(other) or @waits_within(other, rows, asker) }

      next = @awaited[holder] else continue
      if @locks[next].holders.has(asker) { return false }
      rows.add(next)
    }

    done += 1
  }

  prove every behind: Set<TransactionId> {
    if @blocks_exactly([asker], behind) { not behind.has_any(@locks[row].holders) }
  } by {
    none_is_behind(self, rows, asker, behind)
  }

  true
}

// Whether a transaction isn't waiting, or waits for one of these rows that the asker doesn't hold.
spec fn LockTable.waits_within(self, id: Int, rows: Set<RowId>, asker: TransactionId) -> Bool {
  every row, lock in @locks {
    if lock.has_waiter(id) { rows.has(row) and not lock.holders.has(asker) }
  }
}

spec fn LockTable.leads_within(self, row: RowId, rows: Set<RowId>, asker: TransactionId) -> Bool {
  row < @locks.size and every holder in @locks[row].holders { @waits_within(holder, rows, asker) }
}

spec fn LockTable.holds_any(self, id: Int, rows: Set<RowId>) -> Bool {
  any row, lock in @locks { rows.has(row) and lock.holders.has(id) }
}

spec fn LockTable.without_holders(
  self,
  group: Set<TransactionId>,
  rows: Set<RowId>,
) -> Set<TransactionId> {
  claim every id: TransactionId {
    result.has(id) == (group.has(id) and not @holds_any(id, rows))
  }

  var others = copy group
  others.retain(id => not @holds_any(id, rows))
  others
}

// If the holders of some rows only wait for each other, then the asker blocks none of them.
proof fn none_is_behind(
  locks: LockTable,
  rows: Set<RowId>,
  asker: TransactionId,
  behind: Set<TransactionId>,
) {
  require every row in rows { locks.leads_within(row, rows, asker) }
  claim if locks.blocks_exactly([asker], behind) {
    every id in behind { not locks.holds_any(id, rows) }
  }

  if locks.blocks_exactly([asker], behind) {
    prove locks.is_complete([asker], locks.without_holders(behind, rows))
  }
}

// Releases a transaction's lock on one row, or returns false if it has none.
pub fn LockTable.release(edit self, row: RowId, transaction: TransactionId) -> Bool {
  claim result == (old @locks)[row].holders.has(transaction)
  claim result or identical(self, old self)

  // No other row's lock changes, and this row keeps its other holders and its queue.
  claim @differs_only_at(row, old self) and @locks[row].queue == (old @locks)[row].queue
  claim every holder: TransactionId {
    @locks[row].holders.has(holder)
      == ((old @locks)[row].holders.has(holder) and holder != transaction)
  }

  claim every now: Tick { @ticks_pending(now) == (old self).ticks_pending(now) }

  if not @locks[row].holders.has(transaction) { return false }
  @locks[row].release(transaction)
  @held[transaction].retain(other => other != row)
  @contested[transaction].retain(other => other != row)
  true
}

// Releases all of a transaction's locks, and returns their rows.
pub fn LockTable.release_all(edit self, transaction: TransactionId) -> List<RowId> {
  claim every lock in @locks { not lock.holders.has(transaction) }
  claim every now: Tick { @ticks_pending(now) == (old self).ticks_pending(now) }
  claim @locks.size == (old @locks).size
  claim every row, lock in @locks { result.has(row) or identical(lock, (old @locks)[row]) }

  @contested[transaction] = []
  rows = replace(edit @held[transaction], [])
  for at, row in rows {
    invariant @locks.size == (old @locks).size
    invariant every now: Tick { @ticks_pending(now) == (old self).ticks_pending(now) }
    invariant every each_row, lock in @locks {
      rows.has(each_row) or identical(lock, (old @locks)[each_row])
    }

    invariant every each_row in 0..@locks.size, holder: TransactionId {
      @locks[each_row].holders.has(holder)
        == ((old @locks)[each_row].holders.has(holder)
          and not (holder == transaction and rows[..at].has(each_row)))
    }

    @locks[row].release(transaction)
  }

  rows
}

// Returns the waiters who now hold the lock.
pub fn LockTable.hand_over(edit self, row: RowId, grant: Grant) -> List<Waiter> {
  claim result == members(grant, (old @locks)[row].queue) and @locks[row].is_held_by(result)
  claim @differs_only_at(row, old self)
  claim every now: Tick {
    @ticks_pending(now) == (old self).ticks_pending(now) - result.sum(winner => now - winner.since)
  }

  is_upgrade = not @locks[row].holders.is_empty()
  winners = @locks[row].hand_over(grant)
  if not is_upgrade {
    for at, winner in winners {
      invariant @held.size == (old @held).size
      invariant every i in 0..at { winners[i].transaction < @held.size }
      invariant every holder in 0..@held.size, each_row: RowId {
        @held[holder].has(each_row)
          == ((old @held)[holder].has(each_row)
            or (each_row == row and any i in 0..at { winners[i].transaction == holder }))
      }

      @held[winner.transaction].push(row)
    }
  }

  for winner in winners { @awaited[winner.transaction] = none }

  has_queue = not @locks[row].queue.is_empty()
  if has_queue and not is_upgrade {
    for at, winner in winners {
      invariant @contested.size == (old @contested).size
      invariant every i in 0..at { winners[i].transaction < @contested.size }
      invariant every holder in 0..@contested.size, each_row: RowId {
        @contested[holder].has(each_row)
          == ((old @contested)[holder].has(each_row)
            or (each_row == row and any i in 0..at { winners[i].transaction == holder }))
      }

      @contested[winner.transaction].push(row)
    }
  } else if is_upgrade and not has_queue {
    // The row was listed when the winner asked to write it, so it's near the end.
    edit rows = @contested[winners[0].transaction]
    rows.remove(rows.find_last_where(other => other == row) else panic("it had a queue"))
  }

  winners
}

// One transaction blocks another directly if it holds the lock that the other is queued for.
pub spec fn LockTable.blocks(self, holder: Int, blocked: Int) -> Bool {
  any row in 0..@locks.size {
    @locks[row].holders.has(holder) and @locks[row].has_waiter(blocked)
  }
}

// Whether a group has everyone who's blocked by a source or by one of its own members.
pub spec fn LockTable.is_complete(
  self,
  sources: [TransactionId],
  group: Set<TransactionId>,
) -> Bool {
  every holder: TransactionId, blocked: TransactionId {
    if (sources.has(holder) or group.has(holder)) and @blocks(holder, blocked) {
      group.has(blocked)
    }
  }
}

// Whether a group is just those whom the sources block: nobody is missed, and nobody is there who
// needn't be.
pub spec fn LockTable.blocks_exactly(
  self,
  sources: [TransactionId],
  blocked: Set<TransactionId>,
) -> Bool {
  @is_complete(sources, blocked) and every group: Set<TransactionId> {
    if @is_complete(sources, group) {
      every member in blocked { group.has(member) }
    }
  }
}

pub spec fn LockTable.blocks_this_many(self, sources: [TransactionId], count: Int) -> Bool {
  any blocked: Set<TransactionId> { @blocks_exactly(sources, blocked) and count == blocked.size }
}

// Returns the transactions that any of the sources is blocking, directly or indirectly. It's a set,
// so one that's blocked along several paths is there once.
pub fn LockTable.blocked_by(self, sources: [TransactionId]) -> Set<TransactionId> {
  claim @blocks_exactly(sources, result)

  var blocked = Set<TransactionId>(), seen_rows = Set<RowId>()
  for source in sources {
    invariant @has_waiters_of(seen_rows, blocked)

    invariant every group: Set<TransactionId> {
      if @is_complete(sources, group) {
        every member in blocked { group.has(member) }
      }
    }

    @add_waiters(source, edit blocked, edit seen_rows)
  }

  var done = 0
  while done < blocked.size {
    invariant every source in sources, other: TransactionId {
      if @blocks(source, other) { blocked.has(other) }
    }

    invariant every i in 0..done, other: TransactionId {
      if @blocks(blocked.key_at(i), other) { blocked.has(other) }
    }

    @add_waiters(blocked.key_at(done), edit blocked, edit seen_rows)
    done += 1
  }

  blocked
}

pub spec fn LockTable.has_waiters_of(self, rows: Set<RowId>, group: Set<TransactionId>) -> Bool {
  every row in 0..@locks.size {
    if rows.has(row) {
      every waiter in @locks[row].queue { group.has(waiter.transaction) }
    }
  }
}

// Many readers may share a row, and `seen_rows` saves going through its queue for each of them.
fn LockTable.add_waiters(
  self,
  holder: TransactionId,
  edit blocked: Set<TransactionId>,
  edit seen_rows: Set<RowId>,
) {
  proved require @has_waiters_of(seen_rows, blocked)
  claim @has_waiters_of(seen_rows, blocked)
  claim every other: TransactionId {
    blocked.has(other) == ((old blocked).has(other) or @blocks(holder, other))
  }

  claim starts_with(blocked, old blocked)

  rows = @contested[holder]
  for at, row in rows {
    invariant @has_waiters_of(seen_rows, blocked)
    invariant every other: TransactionId {
      blocked.has(other)
        == ((old blocked).has(other) or any i in 0..at { @locks[rows[i]].has_waiter(other) })
    }

    if seen_rows.add(row) { add_all(@locks[row].queue, edit blocked) }
  }
}

pub fn add_all(queue: [Waiter], edit group: Set<TransactionId>) {
  claim starts_with(group, old group)
  claim every other: TransactionId {
    group.has(other) == ((old group).has(other) or queue.any(waiter => waiter.transaction == other))
  }

  for waiter in queue { group.add(waiter.transaction) }
}

pub spec fn starts_with(group: Set<TransactionId>, start: Set<TransactionId>) -> Bool {
  start.size <= group.size and every i in 0..start.size { group.key_at(i) == start.key_at(i) }
}
