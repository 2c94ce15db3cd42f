import ./lock_table { ask }

test "the request that would close a circle is refused, and isn't queued" {
  var locks = LockTable.new(3, 3)
  for each_one in 0..3 {
    expect ask(edit locks, each_one, :writing, each_one) == :granted
  }

  expect ask(edit locks, 0, :writing, 1) == :waiting and ask(edit locks, 1, :writing, 2) == :waiting
  expect ask(edit locks, 2, :reading, 0) == :deadlock(0)
  expect locks.locks[0].queue.is_empty()

  expect locks.release_all(2) == [2]
  expect locks.hand_over(2, :writer(0)).map(winner => winner.transaction) == [1]
  expect locks.release_all(1) == [1, 2]
}

test "two readers who both want to write are in a deadlock" {
  var locks = LockTable.new(1, 2)
  expect ask(edit locks, 0, :reading, 0) == :granted and ask(edit locks, 1, :reading, 0) == :granted
  expect ask(edit locks, 0, :writing, 0) == :waiting
  expect ask(edit locks, 1, :writing, 0) == :deadlock(0)
}

test "the rival is the first holder whom the loser is blocking, directly or not" {
  var locks = LockTable.new(3, 5)
  for reader in [4, 3, 2, 1] { expect ask(edit locks, reader, :reading, 0) == :granted }
  expect ask(edit locks, 2, :writing, 1) == :granted and ask(edit locks, 0, :writing, 2) == :granted

  // 2 blocks 4 directly, and 3 by way of 0, which isn't a holder. It doesn't block 1.
  expect ask(edit locks, 4, :writing, 1) == :waiting and ask(edit locks, 0, :writing, 1) == :waiting
  expect ask(edit locks, 3, :writing, 2) == :waiting
  expect ask(edit locks, 2, :writing, 0) == :deadlock(3)
}
