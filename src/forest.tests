import random
import ./stretch { waiters_by_position }

// A node and those above it, found by following each one's parent.
fn path_to_root(parents: [NodeId?], node: NodeId) -> List<NodeId> {
  var path: List<NodeId> = [node]
  while parents[path[path.size - 1]] is some(parent) { path.push(parent) }
  path
}

fn root_of(parents: [NodeId?], node: NodeId) -> NodeId {
  path_to_root(parents, node).last() else panic("it has the node")
}

test "a node that's removed gives its number to the next, and nothing else" {
  var forest = Forest.new()
  (waiter, row) = (forest.add(:transaction(0), 1), forest.add(:row(7), 0))
  first = forest.add(:transaction(1), 20)
  forest.link(waiter, row)
  forest.link(row, first)
  forest.remove_if_idle(first)
  expect forest.labels[first] == :transaction(1)

  forest.advance(2)
  expect forest.cut(row) == first
  forest.remove_if_idle(first)
  expect forest.add(:transaction(2), 5) == first and forest.add(:transaction(3), 0) == 3
  forest.link(row, first)
  forest.advance(3)
  expect forest.cut(row) == first and forest.cut(waiter) == row
  expect forest.finish() == [
    Stretch { row: 7, from: 20, to: 22, waiters: 1 },
    Stretch { row: 7, from: 5, to: 6, waiters: 1 },
  ]
}

// The even nodes are transactions, and the odd ones are rows.
fn is_row(node: NodeId) -> Bool { node % 2 == 1 }

test "the stretches match the waiters found by following parents, at every tick" (seed: u64) {
  var rng = random.new(seed), forest = Forest.new()
  count = 2 * (1 + rng.below(15))

  // They're far apart, so that a position also tells which root a row hung from.
  var positions = List.filled_by(count, node => 1_000 * node)
  for node, position in positions {
    expect forest.add(if is_row(node) { :row(node) } else { :transaction(node) }, position) == node
  }

  var parents = List<NodeId?>.filled(count, none), expected = Map<(Int, Int), Int>()
  for _ in 0..150 {
    // Mostly a node hangs from the one before it, so that the trees get deep. The first stays a
    // root, so that there's always somewhere to hang a row.
    child = 1 + rng.below(count - 1)
    if parents[child] is some(parent) {
      if parents[parent] is not none or rng.below(2) == 0 { continue }
      expect forest.cut(child) == parent
      parents[child] = none
      for waiter in 0..count {
        if parents[waiter] != child or rng.below(2) == 0 { continue }
        expect forest.cut(waiter) == child
        parents[waiter] = none
      }
    }

    for node in 1..count {
      if parents[node] is not none or not (is_row(node) or node == child) { continue }
      drawn = if rng.below(3) > 0 { node - 1 } else { 2 * rng.below(count / 2) + (node - 1) % 2 }
      is_circle = root_of(parents, drawn) == node
      if is_circle and not is_row(node) { continue }
      parent = if is_circle { 0 } else { drawn }
      forest.link(node, parent)
      parents[node] = parent
    }

    for waiter in 0..count by 2 {
      [.., row, root] = path_to_root(parents, waiter) else continue
      expected.increment((row, positions[root]))
    }

    forest.advance(forest.now + 1)
    for node, parent in parents {
      expect forest.is_root(node) == (parent is none)
      if parent is none { positions[node] += 1 }
    }
  }

  // Cutting from the top down ends every stretch.
  for node in List.filled_by(count, id => id).sorted_by(id => path_to_root(parents, id).size) {
    if parents[node] is some(parent) { expect forest.cut(node) == parent }
  }

  expect waiters_by_position(forest.finish()) == expected
}
