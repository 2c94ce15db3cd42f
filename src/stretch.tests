// Writes out how many were waiting, by row and position.
pub fn waiters_by_position(stretches: [Stretch]) -> Map<(Int, Int), Int> {
  var found = Map<(Int, Int), Int>()
  for Stretch { row, from, to, waiters } in stretches {
    for position in from..to { found.get_or_insert((row, position), 0) += waiters }
  }

  found
}
