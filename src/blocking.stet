// Finds and counts the transactions that others are blocking, directly or indirectly.
import ./lock { TransactionId, Waiter }
import ./lock_table { LockTable, RowId }

// One transaction blocks another directly if it holds the lock that the other is queued for.
pub spec fn blocks(locks: LockTable, holder: Int, blocked: Int) -> Bool {
  any row in 0..locks.locks.size {
    locks.locks[row].holders.has(holder) and locks.locks[row].has_waiter(blocked)
  }
}

// Whether a group has everyone who's blocked by a source or by one of its own members.
pub spec fn is_complete(
  locks: LockTable,
  sources: [TransactionId],
  group: Set<TransactionId>,
) -> Bool {
  every holder: TransactionId, blocked: TransactionId {
    if (sources.has(holder) or group.has(holder)) and blocks(locks, holder, blocked) {
      group.has(blocked)
    }
  }
}

// Whether a group is just those whom the sources block: nobody is missed, and nobody is there who
// needn't be.
pub spec fn blocks_exactly(
  locks: LockTable,
  sources: [TransactionId],
  blocked: Set<TransactionId>,
) -> Bool {
  is_complete(locks, sources, blocked) and every group: Set<TransactionId> {
    if is_complete(locks, sources, group) {
      every member in blocked { group.has(member) }
    }
  }
}

pub spec fn blocks_this_many(locks: LockTable, sources: [TransactionId], count: Int) -> Bool {
  any blocked: Set<TransactionId> {
    blocks_exactly(locks, sources, blocked) and count == blocked.size
  }
}

// Returns the transactions that any of the sources is blocking, directly or indirectly. It's a set,
// so one that's blocked along several paths is there once.
pub fn blocked_by(locks: LockTable, sources: [TransactionId]) -> Set<TransactionId> {
  claim blocks_exactly(locks, sources, result)

  var search = Search.new(sources)
  while search.next_holder() is some(holder) { search.follow(locks, holder) }

  take search.blocked
}

// A search for those whom the sources are blocking, which can be taken a step at a time. It follows
// the sources, and then those whom it has found, and `done` says how many it has followed.
pub type Search {
  sources: [TransactionId],
  pub readonly blocked: Set<TransactionId> = Set(),
  seen_rows: Set<RowId> = Set(),
  done: Size = 0,
}

pub fn Search.new(sources: [TransactionId]) -> Search { Search { sources } }

// Returns none when the search is finished.
pub inline fn Search.next_holder(self) -> TransactionId? {
  if @done < @sources.size { return @sources[@done] }
  at = @done - @sources.size
  if at < @blocked.size { @blocked.key_at(at) } else { none }
}

pub inline fn Search.follow(edit self, locks: LockTable, holder: TransactionId) {
  proved require @next_holder() == holder and @is_from(locks, @sources)
  claim @is_from(locks, old @sources)

  add_waiters(locks, holder, edit @blocked, edit @seen_rows)
  @done += 1
}

// Whether the sources block everyone who's been found, and none of those who've been followed has
// a waiter who hasn't been.
pub spec fn Search.is_from(self, locks: LockTable, sources: [TransactionId]) -> Bool {
  @sources == sources
    and has_waiters_of(locks, @seen_rows, @blocked)
    and every group: Set<TransactionId> {
      if is_complete(locks, sources, group) {
        every member in @blocked { group.has(member) }
      }
    }
    and every i in 0..min(@done, sources.size), other: TransactionId {
      if blocks(locks, sources[i], other) { @blocked.has(other) }
    }
    and @done <= sources.size + @blocked.size
    and every i in 0..@done - sources.size, other: TransactionId {
      if blocks(locks, @blocked.key_at(i), other) { @blocked.has(other) }
    }
}

pub spec fn has_waiters_of(locks: LockTable, rows: Set<RowId>, group: Set<TransactionId>) -> Bool {
  every row in 0..locks.locks.size {
    if rows.has(row) {
      every waiter in locks.locks[row].queue { group.has(waiter.transaction) }
    }
  }
}

// Many readers may share a row, and `seen_rows` saves going through its queue for each of them.
fn add_waiters(
  locks: LockTable,
  holder: TransactionId,
  edit blocked: Set<TransactionId>,
  edit seen_rows: Set<RowId>,
) {
  proved require has_waiters_of(locks, seen_rows, blocked)
  claim has_waiters_of(locks, seen_rows, blocked)
  claim every other: TransactionId {
    blocked.has(other) == ((old blocked).has(other) or blocks(locks, holder, other))
  }

  claim starts_with(blocked, old blocked)

  rows = locks.held.contested[holder]
  for at, row in rows {
    invariant has_waiters_of(locks, seen_rows, blocked)
    invariant every other: TransactionId {
      blocked.has(other)
        == ((old blocked).has(other) or any i in 0..at { locks.locks[rows[i]].has_waiter(other) })
    }

    if seen_rows.add(row) { add_all(locks.locks[row].queue, edit blocked) }
  }
}

fn add_all(queue: [Waiter], edit group: Set<TransactionId>) {
  claim starts_with(group, old group)
  claim every other: TransactionId {
    group.has(other) == ((old group).has(other) or queue.any(waiter => waiter.transaction == other))
  }

  for waiter in queue { group.add(waiter.transaction) }
}

pub spec fn starts_with(group: Set<TransactionId>, start: Set<TransactionId>) -> Bool {
  start.size <= group.size and every i in 0..start.size { group.key_at(i) == start.key_at(i) }
}

// Those whom a transaction blocks through unshared locks, and the shared rows where that stops.
data Reach { blocked: Set<TransactionId> = Set(), shared_rows: Set<RowId> = Set() }

// A writer whose search came to shared rows, with its position in the queue.
data Sharer { at: Size, reach: Reach }

// Returns how many each writer is blocking, by its position in the queue. Readers are skipped.
//
// Two writers can only block the same transaction by way of a lock that has several holders. So
// each one's search stops at those locks, and the crowd behind them is found once for all the
// writers who got to the same ones.
pub fn count_for_writers(locks: LockTable, queue: [Waiter]) -> List<Size> {
  claim result.size == queue.size
  claim every at, waiter in queue {
    if waiter.mode is :writing { blocks_this_many(locks, [waiter.transaction], result[at]) }
  }

  var counts = List<Size>.filled(queue.size, 0), groups = Map<List<RowId>, List<Sharer>>()
  for at, waiter in queue {
    invariant every rows, sharers in groups, sharer in sharers {
      sharer.at < at
        and sharer.reach.is_of(locks, queue[sharer.at].transaction)
        and rows == sharer.reach.shared_rows.keys()
    }

    invariant every i in 0..at {
      queue[i].mode is :reading
        or blocks_this_many(locks, [queue[i].transaction], counts[i])
        or any _, sharers in groups, sharer in sharers { sharer.at == i }
    }

    if waiter.mode is :reading { continue }
    reach = find_reach(locks, waiter.transaction)
    if reach.shared_rows.is_empty() {
      proof together_are_all(locks, waiter.transaction, reach, Set(), reach.blocked)
      counts[at] = reach.blocked.size
    } else {
      groups.get_or_insert(reach.shared_rows.keys(), []).push(Sharer { at, reach })
    }
  }

  for rows, sharers in groups { count_sharers(locks, queue, rows, sharers, edit counts) }

  counts
}

// Fills in the counts of the writers whose searches all stopped at these rows.
fn count_sharers(
  locks: LockTable,
  queue: [Waiter],
  rows: [RowId],
  sharers: [Sharer],
  edit counts: [Size],
) {
  proved require counts.size == queue.size and every sharer in sharers {
    sharer.at < queue.size
      and sharer.reach.is_of(locks, queue[sharer.at].transaction)
      and rows == sharer.reach.shared_rows.keys()
  }

  claim every at, waiter in queue {
    if sharers.any(sharer => sharer.at == at) {
      blocks_this_many(locks, [waiter.transaction], counts[at])
    } else {
      counts[at] == (old counts)[at]
    }
  }

  var blocked = crowd_behind(locks, rows)
  spec crowd = blocked
  for sharer in sharers {
    invariant every id: TransactionId { blocked.has(id) == crowd.has(id) }

    // The writer's own waiters join the crowd just long enough to be counted with it.
    own = sharer.reach.blocked.difference(blocked)
    blocked.add_all(own)
    proof together_are_all(locks, queue[sharer.at].transaction, sharer.reach, crowd, blocked)
    counts[sharer.at] = blocked.size
    for id in own { blocked.swap_remove(id) }
  }
}

proof fn together_are_all(
  locks: LockTable,
  source: TransactionId,
  reach: Reach,
  crowd: Set<TransactionId>,
  both: Set<TransactionId>,
) {
  require reach.is_of(locks, source), is_behind(locks, reach.shared_rows.keys(), crowd)
  require every id: TransactionId { both.has(id) == (crowd.has(id) or reach.blocked.has(id)) }
  claim blocks_this_many(locks, [source], both.size)

  prove blocks_exactly(locks, [source], both)
}

// Whether everyone who's been found, or is queued for one of the rows, is blocked by the source.
spec fn Reach.is_within(self, locks: LockTable, source: TransactionId) -> Bool {
  every group: Set<TransactionId> {
    if is_complete(locks, [source], group) {
      has_waiters_of(locks, @shared_rows, group) and every member in @blocked { group.has(member) }
    }
  }
}

spec fn Reach.covers(self, locks: LockTable, row: RowId) -> Bool {
  row < locks.locks.size
    and (@shared_rows.has(row)
      or every waiter in locks.locks[row].queue { @blocked.has(waiter.transaction) })
}

spec fn Reach.has_followed(self, locks: LockTable, holder: TransactionId) -> Bool {
  every row, lock in locks.locks {
    if lock.holders.has(holder) { @covers(locks, row) }
  }
}

// Whether this is a finished search from the source.
spec fn Reach.is_of(self, locks: LockTable, source: TransactionId) -> Bool {
  opaque
  @is_within(locks, source)
    and @has_followed(locks, source)
    and every member in @blocked { @has_followed(locks, member) }
}

fn find_reach(locks: LockTable, source: TransactionId) -> Reach {
  claim result.is_of(locks, source)

  var reach = Reach {}, done = 0
  reach.follow(locks, source)
  while done < reach.blocked.size {
    invariant reach.is_within(locks, source) and reach.has_followed(locks, source)
    invariant every i in 0..done { reach.has_followed(locks, reach.blocked.key_at(i)) }

    reach.follow(locks, reach.blocked.key_at(done))
    done += 1
  }

  reach
}

fn Reach.follow(edit self, locks: LockTable, holder: TransactionId) {
  claim @has_followed(locks, holder) and @grew_from(old self, locks, holder)

  rows = locks.held.contested[holder]
  for at, row in rows {
    invariant every i in 0..at { @covers(locks, rows[i]) }

    lock = locks.locks[row]
    if lock.holders.size > 1 { @shared_rows.add(row) } else { add_all(lock.queue, edit @blocked) }
  }
}

// Whether nothing has been lost, and nothing added but the holder's rows and their waiters.
spec fn Reach.grew_from(self, before: Reach, locks: LockTable, holder: TransactionId) -> Bool {
  starts_with(@blocked, before.blocked)
    and every member in before.blocked { @blocked.has(member) }
    and every row in before.shared_rows { @shared_rows.has(row) }
    and every member in @blocked { before.blocked.has(member) or blocks(locks, holder, member) }
    and every row in @shared_rows {
      before.shared_rows.has(row)
        or (row < locks.locks.size and locks.locks[row].holders.has(holder))
    }
}

spec fn has_queues(locks: LockTable, rows: [RowId], group: Set<TransactionId>) -> Bool {
  every row, lock in locks.locks {
    if rows.has(row) {
      every waiter in lock.queue { group.has(waiter.transaction) }
    }
  }
}

// Whether the crowd is just those who are queued for these rows, and everyone whom they block.
spec fn is_behind(locks: LockTable, rows: [RowId], crowd: Set<TransactionId>) -> Bool {
  has_queues(locks, rows, crowd)
    and is_complete(locks, [], crowd)
    and every group: Set<TransactionId> {
      if has_queues(locks, rows, group) and is_complete(locks, [], group) {
        every member in crowd { group.has(member) }
      }
    }
}

fn crowd_behind(locks: LockTable, rows: [RowId]) -> Set<TransactionId> {
  claim is_behind(locks, rows, result)

  var queued = Set<TransactionId>()
  for at, row in rows {
    invariant has_queues(locks, rows[..at], queued)
    invariant every group: Set<TransactionId> {
      if has_queues(locks, rows, group) {
        every member in queued { group.has(member) }
      }
    }

    add_all(locks.locks[row].queue, edit queued)
  }

  sources = queued.keys()
  prove every group: Set<TransactionId> {
    if has_queues(locks, rows, group) and is_complete(locks, [], group) {
      is_complete(locks, sources, group)
    }
  }

  indirect = blocked_by(locks, sources)
  queued.union(indirect)
}
