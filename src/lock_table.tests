import random
import ./blocking { blocked_by }

pub fn ask(edit locks: LockTable, transaction: TransactionId, mode: Mode, row: RowId) -> Answer {
  locks.request(row, Waiter { transaction, mode, since: 0, limit: 9 })
}

test "a release leaves the transaction's other locks, and the row's other readers" {
  var locks = LockTable.new(3, 3)
  for row in 0..3 { expect ask(edit locks, 0, :reading, row) == :granted }
  expect ask(edit locks, 1, :reading, 0) == :granted and ask(edit locks, 2, :writing, 0) == :waiting

  expect locks.release(0, 0)
  expect not locks.release(0, 0) and not locks.release(0, 2)
  expect blocked_by(locks, [0]).is_empty() and blocked_by(locks, [1]) == Set.of([2])
  expect locks.release_all(0) == [1, 2]
}

// Serves whoever can have a row next, if anyone can.
fn LockTable.pass_on(edit self, row: RowId) {
  lock = @locks[row]
  if lock.find_upgrade() is some(at) {
    _ = @hand_over(row, :writer(at))
  } else if lock.holders.is_empty() and lock.queue.first() is some(first) {
    _ = @hand_over(row, if first.mode is :writing { :writer(0) } else { :readers(lock.queue.size) })
  }
}

test "whatever is asked for and let go, the shortcuts agree with the locks" (seed: u64) {
  var rng = random.new(seed), locks = LockTable.new(8, 12)
  for _ in 0..200 {
    (id, row) = (rng.below(12), rng.below(8))
    if locks.locks.any(lock => lock.queue.any(waiter => waiter.transaction == id)) { continue }
    match rng.below(8) {
      0 => for freed in locks.release_all(id) { locks.pass_on(freed) }
      1 => if locks.release(row, id) { locks.pass_on(row) }
      else => _ = ask(edit locks, id, if rng.below(2) == 0 { :reading } else { :writing }, row)
    }

    for holder, rows in locks.held.all {
      expect locks.awaited[holder]
        == locks.locks.find_where(lock => lock.queue.any(waiter => waiter.transaction == holder))
      expect find_rival(locks, row, holder)
        == blocked_by(locks, [holder]).intersection(locks.locks[row].holders).keys().min()
      expect locks.held.contested[holder].sorted()
        == rows.filter(each_row => not locks.locks[each_row].queue.is_empty()).sorted()
    }
  }
}
