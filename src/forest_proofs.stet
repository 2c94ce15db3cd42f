// What keeps a forest's counts right. Each rule only compares a node with its neighbors.
part of forest

spec fn Node.parent(self) -> NodeId? {
  match @place {
    :root(_) => none
    :in_path(parent) | :hangs(parent, _) => parent
  }
}

spec fn Node.waiters_if_root(self) -> Int {
  if @place is :root(_) { @hanging } else { 0 }
}

spec fn Node.weight_on(self, id: Int) -> Int {
  if @place is :hangs(from, _) and from == id { @total } else { 0 }
}

// An open stretch's ticks are its waiters times how far its holder has moved. The holder's balance
// has where it would have been at tick 0, and the path's has where the stretch began.
spec fn Node.balance(self) -> Int {
  match @place {
    :root(since) => @hanging * (@position - since)
    :in_path(_) => @hanging * @position
    :hangs(_, since) => @hanging * @position - @total * since
  }
}

spec fn is_child(nodes: [Node], child: NodeId?, id: Int) -> Bool {
  if child is some(at) {
    at < nodes.size and nodes[at].place is :in_path(parent) and parent == id
  }
}

spec fn are_linked(nodes: [Node]) -> Bool {
  every id, node in nodes {
    is_child(nodes, node.left, id)
      and is_child(nodes, node.right, id)
      and (node.left is none or node.left != node.right)
      and match node.place {
        :root(_) => node.left is none and node.right is none
        :in_path(parent) =>
          parent < nodes.size and (nodes[parent].left == id or nodes[parent].right == id)
        :hangs(from, _) => from < nodes.size
      }
  }
}

spec fn total_in(nodes: [Node], subtree: NodeId?) -> Int {
  if subtree is some(id) and id < nodes.size { nodes[id].total } else { 0 }
}

spec fn counts_add_up(nodes: [Node], labels: [Label?]) -> Bool {
  labels.size == nodes.size and every id, node in nodes {
    node.hanging >= 0
      and node.total >= 0
      and (node.place is :root(_)
        or node.total
          == weight(labels[id])
            + node.hanging
            + total_in(nodes, node.left)
            + total_in(nodes, node.right))
  }
}

spec fn hanging_adds_up(nodes: [Node]) -> Bool {
  every id, node in nodes { node.hanging == nodes.sum(other => other.weight_on(id)) }
}

// Whether no root or open stretch begins in the future.
spec fn have_begun(nodes: [Node], now: Int) -> Bool {
  every node in nodes {
    match node.place {
      :root(since) => since <= now
      :in_path(_) => true
      :hangs(from, since) =>
        node.total == 0 or (from < nodes.size and since <= nodes[from].position_at(now))
    }
  }
}

spec fn Node.position_at(self, now: Int) -> Int {
  if @place is :root(since) { @position + now - since } else { @position }
}

// Whether the roots are as they were, and so are the paths that hang from this node.
spec fn keeps_hanging(nodes: [Node], before: [Node], node: NodeId) -> Bool {
  nodes.size == before.size and every id, was in before {
    (nodes[id].place is :root(_)) == (was.place is :root(_))
      and if was.place is :hangs(from, _) and from == node { nodes[id].place == was.place }
  }
}

// Each node has a height that's less than its parent's, so following parents leads to a root.
spec data Heights { of: List<Int> }

spec fn have_no_circle(nodes: [Node], heights: [Int]) -> Bool {
  heights.size == nodes.size and every id, node in nodes {
    heights[id] >= 0
      and if node.parent() is some(parent) { parent < nodes.size and heights[id] < heights[parent] }
  }
}

// Puts a node just above its parent, and still below the next one up.
spec fn Heights.rotated(self, node: NodeId, parent: NodeId) -> Heights {
  require node < @of.size and parent < @of.size

  Heights { of: @of.map(height => 2 * height).with_item_at(node, 2 * @of[parent] + 1) }
}

spec fn Heights.lifted(self, parent: NodeId, root: NodeId, child: NodeId) -> Heights {
  require parent < @of.size and root < @of.size and child < @of.size

  rise = @of[child] + 1
  Heights { of: @of.with_item_at(parent, @of[parent] + rise).with_item_at(root, @of[root] + rise) }
}

// Whether the node has taken its parent's place, and no other node's counts have changed.
spec fn is_rotation(nodes: [Node], before: [Node], node: NodeId, parent: NodeId) -> Bool {
  if nodes.size != before.size or node >= before.size or parent >= before.size { return false }
  is_left = before[parent].left == node
  between = if is_left { before[node].right } else { before[node].left }
  before[node].place == :in_path(parent) and node != parent and every id, was in before {
    Node { place, position, hanging, left, right, total, .. } = nodes[id]
    position == was.position
      and hanging == was.hanging
      and if id == node {
        place == before[parent].place
          and if is_left {
            left == was.left and right == parent
          } else {
            left == parent and right == was.right
          }
      } else if id == parent {
        place == :in_path(node)
          and if is_left {
            left == between and right == was.right
          } else {
            left == was.left and right == between
          }
      } else {
        total == was.total
          and (if id == between { place == :in_path(parent) } else { place == was.place })
          and (if was.left == parent { left == node } else { left == was.left })
          and (if was.right == parent { right == node } else { right == was.right })
      }
  }
}

proof fn rotation_keeps_links(
  nodes: [Node],
  before: [Node],
  node: NodeId,
  parent: NodeId,
  heights: [Int],
) {
  require is_rotation(nodes, before, node, parent),
    are_linked(before),
    have_no_circle(before, heights)
  claim are_linked(nodes)
  claim have_no_circle(nodes, Heights { of: heights }.rotated(node, parent).of)
}

proof fn rotation_keeps_stretches(
  nodes: [Node],
  before: [Node],
  node: NodeId,
  parent: NodeId,
  now: Int,
) {
  require is_rotation(nodes, before, node, parent), nodes[node].total == before[parent].total
  require are_linked(before), hanging_adds_up(before), have_begun(before, now)
  claim hanging_adds_up(nodes) and have_begun(nodes, now)
  claim nodes.sum(each_one => each_one.balance()) == before.sum(each_one => each_one.balance())
  claim nodes.sum(each_one => each_one.waiters_if_root())
    == before.sum(each_one => each_one.waiters_if_root())

  // For these sums, only the two that changed places matter.
  swapped = before.with_item_at(node, nodes[node]).with_item_at(parent, nodes[parent])
  same_sum(nodes, swapped, each_one => each_one.balance())
  prove every id in 0..nodes.size {
    nodes.sum(other => other.weight_on(id)) == before.sum(other => other.weight_on(id))
  } by {
    same_sum(nodes, swapped, other => other.weight_on(id))
  }
}

// Whether the child now hangs from the parent, and its waiters have been added above it.
spec fn is_link(
  nodes: [Node],
  before: Forest,
  child: NodeId,
  parent: NodeId,
  root: NodeId,
) -> Bool {
  size = before.nodes.size
  if before.labels.size != size or child >= size or parent >= size or root >= size { return false }
  added = weight(before.labels[child]) + before.nodes[child].hanging
  nodes.size == size and every id, was in before.nodes {
    Node { place, position, hanging, left, right, total, top } = nodes[id]
    left == was.left
      and right == was.right
      and if id == child {
        place is :hangs(from, since)
          and from == parent
          and since == before.nodes[parent].position_at(before.now)
          and position == was.position_at(before.now)
          and hanging == was.hanging
          and total == added
      } else {
        place == was.place
          and position == was.position
          and top == was.top
          and hanging == was.hanging + (if id == parent or id == root { added } else { 0 })
          and total == was.total + (if id == parent and id != root { added } else { 0 })
      }
  }
}

proof fn link_keeps_counts(
  nodes: [Node],
  before: Forest,
  child: NodeId,
  parent: NodeId,
  root: NodeId,
) {
  require before.is_sound(), is_link(nodes, before, child, parent, root)
  require before.is_root(child), before.is_root(root), child != root
  require parent == root
    or (before.nodes[parent].place is :hangs(from, since)
      and from == root
      and since == before.nodes[root].position_at(before.now))
  claim are_linked(nodes) and have_no_circle(nodes, before.heights.lifted(parent, root, child).of)
  claim counts_add_up(nodes, before.labels)
    and hanging_adds_up(nodes)
    and have_begun(nodes, before.now)
  claim nodes.sum(node => node.waiters_if_root()) == before.waiters() + weight(before.labels[child])
  claim nodes.sum(node => node.balance()) + weight(before.labels[child]) * before.now
    == before.nodes.sum(node => node.balance())

  two = before.nodes.with_item_at(child, nodes[child]).with_item_at(root, nodes[root])
  gain = nodes[child].balance()
    + nodes[root].balance()
    - before.nodes[child].balance()
    - before.nodes[root].balance()
    + weight(before.labels[child]) * before.now
  if parent == root {
    prove nodes == two
    prove gain == 0
  } else {
    prove nodes == two.with_item_at(parent, nodes[parent])
    prove gain == before.nodes[parent].balance() - nodes[parent].balance()
  }
}

proof fn same_sum(a: [Node], b: [Node], f: fn(Node) -> Int) {
  require a.size == b.size, every id, node in a { f(node) == f(b[id]) }
  claim a.sum(f) == b.sum(f)
}

proof fn nothing_is_open(forest: Forest) {
  require forest.is_sound(), forest.waiters() == 0
  claim forest.nodes.sum(node => node.balance()) == 0

  prove every id in 0..forest.nodes.size { forest.nodes[id].balance() == 0 } by {
    is_empty(forest, id)
  }
}

// If no root has waiters, then nothing below one has.
proof fn is_empty(forest: Forest, id: Int) {
  require forest.is_sound(), forest.waiters() == 0, 0 <= id < forest.nodes.size
  decreases forest.heights.of.sum() - forest.heights.of[id]
  claim forest.nodes[id].hanging == 0
    and (forest.nodes[id].place is :root(_) or forest.nodes[id].total == 0)

  if forest.nodes[id].parent() is some(parent) { is_empty(forest, parent) }
}
