// Finds whether a request would wait for a transaction that the asker is blocking.
import ./blocking { Search, blocks_exactly, is_complete, starts_with }
import ./lock { TransactionId }
import ./lock_table { LockTable, RowId }

// Whether this is the first of the row's holders whom the asker is blocking, or none if none is.
pub spec fn is_rival(
  locks: LockTable,
  row: RowId,
  asker: TransactionId,
  found: TransactionId?,
) -> Bool {
  row < locks.locks.size and every blocked: Set<TransactionId> {
    if blocks_exactly(locks, [asker], blocked) {
      holders = locks.locks[row].holders
      match found {
        none => not blocked.has_any(holders)
        some(rival) => holders.has(rival) and blocked.has(rival) and every other in holders {
          if blocked.has(other) { rival <= other }
        }
      }
    }
  }
}

// There may be a long line of waits behind the asker, or ahead of it. So this searches behind, and
// whenever that work has doubled, looks as far ahead. Unless there's a deadlock, it stops with the
// shorter side.
pub fn find_rival(locks: LockTable, row: RowId, asker: TransactionId) -> TransactionId? {
  proved require row < locks.locks.size
  claim is_rival(locks, row, asker, result)

  sources = [asker]
  var search = Search.new(sources), work = 0, looked_ahead = 0
  while search.next_holder() is some(holder) {
    invariant search.is_from(locks, sources)

    work += locks.held.contested[holder].size
    if work > 2 * looked_ahead {
      if is_clear_ahead(locks, row, asker, work) { return none }
      looked_ahead = work
    }

    search.follow(locks, holder)
  }

  prove blocks_exactly(locks, [asker], search.blocked)
  prove every behind: Set<TransactionId> {
    if blocks_exactly(locks, [asker], behind) {
      every id: TransactionId { behind.has(id) == search.blocked.has(id) }
    }
  }

  rivals = search.blocked.intersection(locks.locks[row].holders).keys()
  prove every id in locks.locks[row].holders { rivals.has(id) == search.blocked.has(id) }
  rivals.min()
}

// Follows the waits of the row's holders, and of whomever they wait for. Returns true if none leads
// to the asker, and false if one does or if there are more holders to look at than the budget.
fn is_clear_ahead(locks: LockTable, row: RowId, asker: TransactionId, budget: Int) -> Bool {
  proved require row < locks.locks.size
  claim if result { is_rival(locks, row, asker, none) }

  var rows = Set.of([row]), done = 0, spent = 0
  while done < rows.size {
    invariant rows.has(row)
    invariant every i in 0..done { leads_within(locks, rows.key_at(i), rows, asker) }

    holders = locks.locks[rows.key_at(done)].holders
    spent += holders.size
    if spent > budget { return false }
    spec before = rows
    for holder in holders {
      invariant starts_with(rows, before) and every each_row in before { rows.has(each_row) }
      invariant every other in holders {
        _rest.has(other) or waits_within(locks, other, rows, asker)
      }

      next = locks.awaited[holder] else continue
      if locks.locks[next].holders.has(asker) { return false }
      rows.add(next)
    }

    done += 1
  }

  prove every behind: Set<TransactionId> {
    if blocks_exactly(locks, [asker], behind) { not behind.has_any(locks.locks[row].holders) }
  } by {
    none_is_behind(locks, rows, asker, behind)
  }

  true
}

// Whether a transaction isn't waiting, or waits for one of these rows that the asker doesn't hold.
spec fn waits_within(locks: LockTable, id: Int, rows: Set<RowId>, asker: TransactionId) -> Bool {
  every row, lock in locks.locks {
    if lock.has_waiter(id) { rows.has(row) and not lock.holders.has(asker) }
  }
}

spec fn leads_within(locks: LockTable, row: RowId, rows: Set<RowId>, asker: TransactionId) -> Bool {
  row < locks.locks.size
    and every holder in locks.locks[row].holders { waits_within(locks, holder, rows, asker) }
}

spec fn holds_any(locks: LockTable, id: Int, rows: Set<RowId>) -> Bool {
  any row, lock in locks.locks { rows.has(row) and lock.holders.has(id) }
}

spec fn without_holders(
  locks: LockTable,
  group: Set<TransactionId>,
  rows: Set<RowId>,
) -> Set<TransactionId> {
  claim every id: TransactionId {
    result.has(id) == (group.has(id) and not holds_any(locks, id, rows))
  }

  var others = copy group
  others.retain(id => not holds_any(locks, id, rows))
  others
}

// If the holders of some rows only wait for each other, then the asker blocks none of them.
proof fn none_is_behind(
  locks: LockTable,
  rows: Set<RowId>,
  asker: TransactionId,
  behind: Set<TransactionId>,
) {
  require every row in rows { leads_within(locks, row, rows, asker) }
  claim if blocks_exactly(locks, [asker], behind) {
    every id in behind { not holds_any(locks, id, rows) }
  }

  if blocks_exactly(locks, [asker], behind) {
    prove is_complete(locks, [asker], without_holders(locks, behind, rows))
  }
}
