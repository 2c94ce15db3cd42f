fn waiter(transaction: TransactionId, mode: Mode) -> Waiter {
  Waiter { transaction, mode, since: 0, limit: 9 }
}

test "readers share a lock until a writer is waiting" {
  var lock = Lock.new()
  expect lock.try_acquire(0, :reading) and lock.try_acquire(1, :reading)
  expect not lock.try_acquire(2, :writing)
  lock.enqueue(waiter(2, :writing))
  expect not lock.try_acquire(3, :reading)
  expect lock.try_acquire(0, :reading)
}

test "a reader can write once it's the only holder, whoever is waiting" {
  var lock = Lock.new()
  expect lock.try_acquire(0, :reading) and lock.try_acquire(1, :reading)
  lock.enqueue(waiter(2, :writing))
  expect not lock.try_acquire(0, :writing)
  lock.enqueue(waiter(0, :writing))
  expect lock.find_upgrade() is none

  lock.release(1)
  expect lock.find_upgrade() == 1
  expect lock.hand_over(:writer(1)) == [waiter(0, :writing)]
  expect lock.allows(0, :writing) and lock.queue == [waiter(2, :writing)]
}

test "a batch takes the readers before its end, and leaves the rest in order" {
  var lock = Lock.new()
  modes: List<Mode> = [:reading, :writing, :reading, :writing, :reading]
  for transaction, mode in modes { lock.enqueue(waiter(transaction, mode)) }
  expect lock.hand_over(:readers(3)).map(reader => reader.transaction) == [0, 2]
  expect lock.queue.map(left => left.transaction) == [1, 3, 4]
}
