import ./lock_table { ask }

test "a transaction that's blocked along two paths is counted once" {
  var locks = LockTable.new(3, 5)
  expect ask(edit locks, 0, :writing, 0) == :granted
  expect ask(edit locks, 1, :reading, 1) == :granted and ask(edit locks, 2, :reading, 1) == :granted
  expect ask(edit locks, 3, :writing, 2) == :granted

  // 0 blocks 1 and 2, both of which block 3, which blocks 4.
  expect ask(edit locks, 1, :writing, 0) == :waiting and ask(edit locks, 2, :writing, 0) == :waiting
  expect ask(edit locks, 3, :writing, 1) == :waiting and ask(edit locks, 4, :reading, 2) == :waiting
  expect blocked_by(locks, [0]) == Set.of([1, 2, 3, 4])
  expect blocked_by(locks, [1, 2]) == Set.of([3, 4])
  expect blocked_by(locks, [4]).is_empty()
}
