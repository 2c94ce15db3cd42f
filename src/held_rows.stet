// The rows that each transaction has locked.
import ./lock { TransactionId }
import ./lock_table { RowId }

// Both are by transaction, and `contested` has just the rows that have a queue. Searches only go
// through those, since a transaction may hold any number of rows.
pub type HeldRows { pub readonly all: List<List<RowId>>, pub readonly contested: List<List<RowId>> }

pub fn HeldRows.new(transaction_count: Size) -> HeldRows {
  HeldRows {
    all: List.filled(transaction_count, []),
    contested: List.filled(transaction_count, []),
  }
}

pub spec fn HeldRows.has(self, holder: TransactionId, row: RowId) -> Bool {
  holder < @all.size and @all[holder].has(row)
}

pub spec fn HeldRows.has_contested(self, holder: TransactionId, row: RowId) -> Bool {
  holder < @contested.size and @contested[holder].has(row)
}

pub fn HeldRows.add(edit self, holder: TransactionId, row: RowId, has_queue: Bool) {
  @all[holder].push(row)
  if has_queue { @contested[holder].push(row) }
}

pub fn HeldRows.remove(edit self, holder: TransactionId, row: RowId) {
  @all[holder].retain(other => other != row)
  @contested[holder].retain(other => other != row)
}

// Returns the rows that it had, in the order that it locked them.
pub fn HeldRows.remove_all(edit self, holder: TransactionId) -> List<RowId> {
  @contested[holder] = []
  replace(edit @all[holder], [])
}

pub fn HeldRows.queue_formed(edit self, row: RowId, holders: Set<TransactionId>) {
  claim every holder: TransactionId, each_row: RowId {
    @has_contested(holder, each_row)
      == ((old self).has_contested(holder, each_row) or (each_row == row and holders.has(holder)))
  }

  for holder in holders {
    invariant every id: TransactionId, each_row: RowId {
      is_new = each_row == row and holders.has(id) and not _rest.has(id)
      @has_contested(id, each_row) == ((old self).has_contested(id, each_row) or is_new)
    }

    @contested[holder].push(row)
  }
}

// A queue only empties while its row is held if the only holder has waited to write it. The row was
// listed when it asked, so it's near the end.
pub fn HeldRows.queue_emptied(edit self, row: RowId, holder: TransactionId) {
  edit rows = @contested[holder]
  rows.remove(rows.find_last_where(other => other == row) else panic("it had a queue"))
}
