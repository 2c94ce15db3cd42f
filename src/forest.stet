// Trees of weighted nodes that can be joined and split. However deep they get, each change takes
// logarithmic time on average.
//
// It's Sleator and Tarjan's link-cut tree. A tree is divided into downward paths, each kept as a
// splay tree with its top on the left. Between calls, a root is alone on its path.

pub type NodeId = Size

// The weight of a node together with all that's below it.
pub data Weighing { node: NodeId, weight: Size }

// `parent`, `left` and `right` are in the splay tree, whose root has the parent of its path's top.
data Node {
  parent: NodeId? = none,
  left: NodeId? = none,
  right: NodeId? = none,
  own: Size,    // Its weight, with that of the other paths that hang from it.
  total: Size,  // The sum of `own` in its splay subtree.
  top: NodeId,  // The leftmost node of its splay subtree.
}

pub type Forest { nodes: List<Node> = [], spare: List<NodeId> = [], weighings: List<Weighing> = [] }

pub fn Forest.new() -> Forest { Forest {} }

// Adds a tree of one node. It gets the number of one that was removed, or else the next from 0.
pub fn Forest.add(edit self, weight: Size) -> NodeId {
  id = @spare.pop() else @nodes.size
  node = Node { own: weight, total: weight, top: id }
  if id < @nodes.size { @nodes[id] = node } else { @nodes.push(node) }
  id
}

// The node has to be a tree of its own, with no children.
pub fn Forest.remove(edit self, node: NodeId) { @spare.push(node) }

pub fn Forest.weight_of_tree(self, root: NodeId) -> Size { @nodes[root].total }

// Passes on the weighings made since the last call, oldest first. For each child of a root, the
// latest is always right. Those of deeper nodes may be out of date, which is what keeps this cheap.
pub fn Forest.take_weighings(edit self, handle: fn(Weighing)) {
  for weighing in @weighings { handle(weighing) }
  @weighings.clear()
}

// Hangs a root from a node of another tree, and returns that tree's root.
pub fn Forest.link(edit self, child: NodeId, parent: NodeId) -> NodeId {
  @expose(parent)
  root = @nodes[parent].top
  if @nodes[child].parent is not none or root == child { panic("it isn't another tree's root") }
  @nodes[child].parent = parent
  @hang(child, parent)
  @update(parent)
  @expose(root)
  root
}

// Makes a node the root of a tree of its own, and returns the root that it had.
pub fn Forest.cut(edit self, child: NodeId) -> NodeId {
  @expose(child)
  above = @nodes[child].left.take() else panic("it's a root already")
  @nodes[above].parent = none
  @update(child)
  root = @nodes[above].top
  @expose(root)
  root
}

// Makes one path run from the tree's root to the node and no further, and splays the node.
fn Forest.expose(edit self, node: NodeId) {
  var below: NodeId? = none, next: NodeId? = node
  while next is some(at) {
    @splay(at)
    if @nodes[at].right is some(rest) { @hang(rest, at) }
    if below is some(path) { @nodes[at].own -= @nodes[path].total }
    @nodes[at].right = below
    @update(at)
    below = at
    next = @nodes[at].parent
  }

  @splay(node)
}

// Counts a path as hanging from a node. Nothing in it can change until it's joined to the node's
// own path again, so this is when its top is weighed.
fn Forest.hang(edit self, path: NodeId, from: NodeId) {
  weight = @nodes[path].total
  @nodes[from].own += weight
  @weighings.push(Weighing { node: @nodes[path].top, weight })
}

fn Forest.splay(edit self, node: NodeId) {
  while @splay_parent(node) is some(parent) {
    if @splay_parent(parent) is some(grandparent) {
      is_straight = (@nodes[parent].left == node) == (@nodes[grandparent].left == parent)
      @rotate(if is_straight { parent } else { node })
    }

    @rotate(node)
  }
}

fn Forest.splay_parent(self, node: NodeId) -> NodeId? {
  parent = try @nodes[node].parent
  if @nodes[parent].left == node or @nodes[parent].right == node { parent } else { none }
}

// Moves a node above its parent in their splay tree.
fn Forest.rotate(edit self, node: NodeId) {
  parent = @nodes[node].parent else panic("it has one")
  if @splay_parent(parent) is some(grandparent) {
    edit above = @nodes[grandparent]
    if above.left == parent { above.left = node } else { above.right = node }
  }

  is_left = @nodes[parent].left == node
  between = if is_left { @nodes[node].right } else { @nodes[node].left }
  if is_left {
    @nodes[node].right = parent
    @nodes[parent].left = between
  } else {
    @nodes[node].left = parent
    @nodes[parent].right = between
  }

  if between is some(moved) { @nodes[moved].parent = parent }
  @nodes[node].parent = @nodes[parent].parent
  @nodes[parent].parent = node
  @update(parent)
  @update(node)
}

fn Forest.update(edit self, node: NodeId) {
  Node { left, right, own, .. } = @nodes[node]
  @nodes[node].total = own + @total_of(left) + @total_of(right)
  @nodes[node].top = if left is some(upper) { @nodes[upper].top } else { node }
}

fn Forest.total_of(self, subtree: NodeId?) -> Size {
  if subtree is some(node) { @nodes[node].total } else { 0 }
}
