// Counts the transactions that each writer in a queue is blocking, for all of them at once.
//
// Two waiters can only block the same transaction by way of a lock that has several holders. So
// each writer's search stops at those locks, and the crowd behind them is found once for all the
// writers who got to the same ones.
import ./lock { TransactionId, Waiter }
import ./lock_table { LockTable, RowId, add_all, starts_with }

// Those whom a transaction blocks through unshared locks, and the shared rows where that stops.
data Reach { blocked: Set<TransactionId> = Set(), shared_rows: Set<RowId> = Set() }

// A writer whose search came to shared rows, with its position in the queue.
data Sharer { at: Size, reach: Reach }

// Returns a count for each position in the queue, which means nothing for a reader.
pub fn count_for_writers(locks: LockTable, queue: [Waiter]) -> List<Size> {
  claim result.size == queue.size
  claim every at, waiter in queue {
    if waiter.mode is :writing { locks.blocks_this_many([waiter.transaction], result[at]) }
  }

  var counts = List<Size>.filled(queue.size, 0), groups = Map<List<RowId>, List<Sharer>>()
  for at, waiter in queue {
    invariant every rows, sharers in groups, sharer in sharers {
      sharer.at < at
        and sharer.reach.is_of(locks, queue[sharer.at].transaction)
        and rows == sharer.reach.shared_rows.keys()
    }

    invariant every i in 0..at {
      queue[i].mode is :reading
        or locks.blocks_this_many([queue[i].transaction], counts[i])
        or any _, sharers in groups, sharer in sharers { sharer.at == i }
    }

    if waiter.mode is :reading { continue }
    reach = find_reach(locks, waiter.transaction)
    if reach.shared_rows.is_empty() {
      proof together_are_all(locks, waiter.transaction, reach, Set(), reach.blocked)
      counts[at] = reach.blocked.size
    } else {
      groups.get_or_insert(reach.shared_rows.keys(), []).push(Sharer { at, reach })
    }
  }

  for rows, sharers in groups { count_sharers(locks, queue, rows, sharers, edit counts) }

  counts
}

// Fills in the counts of the writers whose searches all stopped at these rows.
fn count_sharers(
  locks: LockTable,
  queue: [Waiter],
  rows: [RowId],
  sharers: [Sharer],
  edit counts: [Size],
) {
  proved require counts.size == queue.size and every sharer in sharers {
    sharer.at < queue.size
      and sharer.reach.is_of(locks, queue[sharer.at].transaction)
      and rows == sharer.reach.shared_rows.keys()
  }

  claim every at, waiter in queue {
    if sharers.any(sharer => sharer.at == at) {
      locks.blocks_this_many([waiter.transaction], counts[at])
    } else {
      counts[at] == (old counts)[at]
    }
  }

  var blocked = crowd_behind(locks, rows)
  spec crowd = blocked
  for sharer in sharers {
    invariant every id: TransactionId { blocked.has(id) == crowd.has(id) }

    // The writer's own waiters join the crowd just long enough to be counted with it.
    own = sharer.reach.blocked.difference(blocked)
    blocked.add_all(own)
    proof together_are_all(locks, queue[sharer.at].transaction, sharer.reach, crowd, blocked)
    counts[sharer.at] = blocked.size
    for id in own { blocked.swap_remove(id) }
  }
}

proof fn together_are_all(
  locks: LockTable,
  source: TransactionId,
  reach: Reach,
  crowd: Set<TransactionId>,
  both: Set<TransactionId>,
) {
  require reach.is_of(locks, source), is_behind(locks, reach.shared_rows.keys(), crowd)
  require every id: TransactionId { both.has(id) == (crowd.has(id) or reach.blocked.has(id)) }
  claim locks.blocks_this_many([source], both.size)

  prove locks.blocks_exactly([source], both)
}

// Whether everyone who's been found, or is queued for one of the rows, is blocked by the source.
spec fn Reach.is_within(self, locks: LockTable, source: TransactionId) -> Bool {
  every group: Set<TransactionId> {
    if locks.is_complete([source], group) {
      locks.has_waiters_of(@shared_rows, group) and every member in @blocked { group.has(member) }
    }
  }
}

spec fn Reach.covers(self, locks: LockTable, row: RowId) -> Bool {
  row < locks.locks.size
    and (@shared_rows.has(row)
      or every waiter in locks.locks[row].queue { @blocked.has(waiter.transaction) })
}

spec fn Reach.has_followed(self, locks: LockTable, holder: TransactionId) -> Bool {
  every row, lock in locks.locks {
    if lock.holders.has(holder) { @covers(locks, row) }
  }
}

// Whether this is a finished search from the source.
spec fn Reach.is_of(self, locks: LockTable, source: TransactionId) -> Bool {
  opaque
  @is_within(locks, source)
    and @has_followed(locks, source)
    and every member in @blocked { @has_followed(locks, member) }
}

fn find_reach(locks: LockTable, source: TransactionId) -> Reach {
  claim result.is_of(locks, source)

  var reach = Reach {}, done = 0
  reach.follow(locks, source)
  while done < reach.blocked.size {
    invariant reach.is_within(locks, source) and reach.has_followed(locks, source)
    invariant every i in 0..done { reach.has_followed(locks, reach.blocked.key_at(i)) }

    reach.follow(locks, reach.blocked.key_at(done))
    done += 1
  }

  reach
}

fn Reach.follow(edit self, locks: LockTable, holder: TransactionId) {
  claim @has_followed(locks, holder) and @grew_from(old self, locks, holder)

  rows = locks.contested[holder]
  for at, row in rows {
    invariant every i in 0..at { @covers(locks, rows[i]) }

    lock = locks.locks[row]
    if lock.holders.size > 1 { @shared_rows.add(row) } else { add_all(lock.queue, edit @blocked) }
  }
}

// Whether nothing has been lost, and nothing added but the holder's rows and their waiters.
spec fn Reach.grew_from(self, before: Reach, locks: LockTable, holder: TransactionId) -> Bool {
  starts_with(@blocked, before.blocked)
    and every member in before.blocked { @blocked.has(member) }
    and every row in before.shared_rows { @shared_rows.has(row) }
    and every member in @blocked { before.blocked.has(member) or locks.blocks(holder, member) }
    and every row in @shared_rows {
      before.shared_rows.has(row)
        or (row < locks.locks.size and locks.locks[row].holders.has(holder))
    }
}

spec fn has_queues(locks: LockTable, rows: [RowId], group: Set<TransactionId>) -> Bool {
  every row, lock in locks.locks {
    if rows.has(row) {
      every waiter in lock.queue { group.has(waiter.transaction) }
    }
  }
}

// Whether the crowd is just those who are queued for these rows, and everyone whom they block.
spec fn is_behind(locks: LockTable, rows: [RowId], crowd: Set<TransactionId>) -> Bool {
  has_queues(locks, rows, crowd)
    and locks.is_complete([], crowd)
    and every group: Set<TransactionId> {
      if has_queues(locks, rows, group) and locks.is_complete([], group) {
        every member in crowd { group.has(member) }
      }
    }
}

fn crowd_behind(locks: LockTable, rows: [RowId]) -> Set<TransactionId> {
  claim is_behind(locks, rows, result)

  var queued = Set<TransactionId>()
  for at, row in rows {
    invariant has_queues(locks, rows[..at], queued)
    invariant every group: Set<TransactionId> {
      if has_queues(locks, rows, group) {
        every member in queued { group.has(member) }
      }
    }

    add_all(locks.locks[row].queue, edit queued)
  }

  sources = queued.keys()
  prove every group: Set<TransactionId> {
    if has_queues(locks, rows, group) and locks.is_complete([], group) {
      locks.is_complete(sources, group)
    }
  }

  indirect = locks.blocked_by(sources)
  queued.union(indirect)
}
