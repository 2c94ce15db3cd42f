import random

// A node and those above it, found by following each one's parent.
fn path_to_root(parents: [NodeId?], node: NodeId) -> List<NodeId> {
  var path: List<NodeId> = [node]
  while parents[path[path.size - 1]] is some(parent) { path.push(parent) }
  path
}

fn root_of(parents: [NodeId?], node: NodeId) -> NodeId {
  path_to_root(parents, node).last() else panic("it has the node")
}

test "a node that's removed gives its number to the next, and nothing else" {
  var forest = Forest.new()
  (first, second) = (forest.add(1), forest.add(2))
  expect forest.link(second, first) == first and forest.cut(second) == first
  forest.remove(first)
  expect forest.add(5) == first and forest.add(7) == 2
  expect forest.link(first, second) == second and forest.weight_of_tree(second) == 7
}

test "roots, their weights and their children's match those found by following parents" (
  seed: u64,
) {
  var rng = random.new(seed), forest = Forest.new()
  count = 2 + rng.below(30)
  weights = List.filled_by(count, _ => rng.below(4))
  for node, weight in weights { expect forest.add(weight) == node }

  var parents = List<NodeId?>.filled(count, none), latest = List<Size?>.filled(count, none)
  for _ in 0..150 {
    // Mostly a node hangs from the one before it, so that the trees get deep.
    child = rng.below(count)
    parent = if child > 0 and rng.below(3) > 0 { child - 1 } else { rng.below(count) }
    if parents[child] is none and root_of(parents, parent) != child {
      expect forest.link(child, parent) == root_of(parents, parent)
      parents[child] = parent
    } else if parents[child] is not none and rng.below(4) == 0 {
      expect forest.cut(child) == root_of(parents, child)
      parents[child] = none
    }

    forest.take_weighings(weighing => { latest[weighing.node] = weighing.weight })
    var totals = List.filled(count, 0)
    for node, weight in weights {
      for above in path_to_root(parents, node) { totals[above] += weight }
    }

    for node, total in totals {
      match parents[node] {
        none => expect forest.weight_of_tree(node) == total
        some(above) => if parents[above] is none { expect latest[node] == total }
      }
    }
  }
}
