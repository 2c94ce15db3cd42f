import random

fn LockTable.ask(edit self, transaction: TransactionId, mode: Mode, row: RowId) -> Answer {
  @request(row, Waiter { transaction, mode, since: 0, limit: 9 })
}

test "a transaction that's blocked along two paths is counted once" {
  var locks = LockTable.new(3, 5)
  expect locks.ask(0, :writing, 0) == :granted
  expect locks.ask(1, :reading, 1) == :granted and locks.ask(2, :reading, 1) == :granted
  expect locks.ask(3, :writing, 2) == :granted

  // 0 blocks 1 and 2, both of which block 3, which blocks 4.
  expect locks.ask(1, :writing, 0) == :waiting and locks.ask(2, :writing, 0) == :waiting
  expect locks.ask(3, :writing, 1) == :waiting and locks.ask(4, :reading, 2) == :waiting
  expect locks.blocked_by([0]) == Set.of([1, 2, 3, 4])
  expect locks.blocked_by([1, 2]) == Set.of([3, 4])
  expect locks.blocked_by([4]).is_empty()
}

test "the request that would close a circle is refused, and isn't queued" {
  var locks = LockTable.new(3, 3)
  for each_one in 0..3 { expect locks.ask(each_one, :writing, each_one) == :granted }
  expect locks.ask(0, :writing, 1) == :waiting and locks.ask(1, :writing, 2) == :waiting
  expect locks.ask(2, :reading, 0) == :deadlock(0)
  expect locks.locks[0].queue.is_empty()

  expect locks.release_all(2) == [2]
  expect locks.hand_over(2, :writer(0)).map(winner => winner.transaction) == [1]
  expect locks.release_all(1) == [1, 2]
}

test "two readers who both want to write are in a deadlock" {
  var locks = LockTable.new(1, 2)
  expect locks.ask(0, :reading, 0) == :granted and locks.ask(1, :reading, 0) == :granted
  expect locks.ask(0, :writing, 0) == :waiting
  expect locks.ask(1, :writing, 0) == :deadlock(0)
}

test "the rival is the first holder whom the loser is blocking, directly or not" {
  var locks = LockTable.new(3, 5)
  for reader in [4, 3, 2, 1] { expect locks.ask(reader, :reading, 0) == :granted }
  expect locks.ask(2, :writing, 1) == :granted and locks.ask(0, :writing, 2) == :granted

  // 2 blocks 4 directly, and 3 by way of 0, which isn't a holder. It doesn't block 1.
  expect locks.ask(4, :writing, 1) == :waiting and locks.ask(0, :writing, 1) == :waiting
  expect locks.ask(3, :writing, 2) == :waiting
  expect locks.ask(2, :writing, 0) == :deadlock(3)
}

test "a release leaves the transaction's other locks, and the row's other readers" {
  var locks = LockTable.new(3, 3)
  for row in 0..3 { expect locks.ask(0, :reading, row) == :granted }
  expect locks.ask(1, :reading, 0) == :granted and locks.ask(2, :writing, 0) == :waiting

  expect locks.release(0, 0)
  expect not locks.release(0, 0) and not locks.release(0, 2)
  expect locks.blocked_by([0]).is_empty() and locks.blocked_by([1]) == Set.of([2])
  expect locks.release_all(0) == [1, 2]
}

// Serves whoever can have a row next, if anyone can.
fn LockTable.pass_on(edit self, row: RowId) {
  lock = @locks[row]
  if lock.find_upgrade() is some(at) {
    _ = @hand_over(row, :writer(at))
  } else if lock.holders.is_empty() and lock.queue.first() is some(first) {
    _ = @hand_over(row, if first.mode is :writing { :writer(0) } else { :readers(lock.queue.size) })
  }
}

test "whatever is asked for and let go, the shortcuts agree with the locks" (seed: u64) {
  var rng = random.new(seed), locks = LockTable.new(8, 12)
  for _ in 0..200 {
    (id, row) = (rng.below(12), rng.below(8))
    if locks.locks.any(lock => lock.queue.any(waiter => waiter.transaction == id)) { continue }
    match rng.below(8) {
      0 => for freed in locks.release_all(id) { locks.pass_on(freed) }
      1 => if locks.release(row, id) { locks.pass_on(row) }
      else => _ = locks.ask(id, if rng.below(2) == 0 { :reading } else { :writing }, row)
    }

    for holder, rows in locks.held {
      expect locks.awaited[holder]
        == locks.locks.find_where(lock => lock.queue.any(waiter => waiter.transaction == holder))
      expect locks.find_rival(row, holder)
        == locks.blocked_by([holder]).intersection(locks.locks[row].holders).keys().min()
      expect locks.contested[holder].sorted()
        == rows.filter(each_row => not locks.locks[each_row].queue.is_empty()).sorted()
    }
  }
}
