// Trees of waits, in which a waiter hangs from its row, and a row from a holder. A root is running,
// so it moves along the ruler as time passes, and leaves a stretch for each row that hangs from it.
// However deep the trees get, each change takes logarithmic time on average.
//
// It's Sleator and Tarjan's link-cut tree. Below its root, a tree is divided into downward paths,
// each kept as a splay tree with its top on the left. A path is named by its splay tree's root.
import ./lock { Tick, TransactionId }
import ./lock_table { RowId }
import ./ruler { Position }
import ./stretch { Stretch }

pub type NodeId = Size
pub type Label = transaction(TransactionId) | row(RowId)

type Place =
  | root(since: Tick)                     // It has been running since then.
  | in_path(parent: NodeId)               // The parent is in the splay tree.
  | hangs(from: NodeId, since: Position)  // It names a path, whose open stretch began there.

// `left`, `right`, `total` and `top` are only for a node that's in a path.
data Node {
  place: Place,
  position: Position,  // A root has moved on from here.
  hanging: Int = 0,    // The waiters in and below the paths that hang from it.
  left: NodeId? = none,
  right: NodeId? = none,
  total: Int = 0,   // The waiters in its splay subtree, with those hanging from them.
  top: NodeId = 0,  // The leftmost node of its splay subtree.
}

pub type Forest {
  pub readonly now: Tick = 0,
  pub readonly labels: List<Label?> = [],  // An unused node has none.
  nodes: List<Node> = [],
  unused: List<NodeId> = [],
  stretches: List<Stretch> = [],
}

pub fn Forest.new() -> Forest { Forest {} }

// Adds a tree of one node. It gets the number of one that was removed, or else the next from 0.
pub fn Forest.add(edit self, label: Label, position: Position) -> NodeId {
  node = Node { place: :root(@now), position }
  if @unused.pop() is some(id) {
    (@nodes[id], @labels[id]) = (node, label)
    return id
  }

  @nodes.push(node)
  @labels.push(label)
  @nodes.size - 1
}

pub fn Forest.remove_if_idle(edit self, root: NodeId) {
  if @nodes[root].hanging != 0 { return }
  @labels[root] = none
  @unused.push(root)
}

pub fn Forest.is_root(self, node: NodeId) -> Bool { @nodes[node].place is :root(_) }

pub fn Forest.advance(edit self, to: Tick) {
  require @now <= to

  @now = to
}

// Hangs a root from a node of another tree.
pub fn Forest.link(edit self, child: NodeId, parent: NodeId) {
  root = @expose(parent)
  if not @is_root(child) or root == child { panic("it isn't another tree's root") }
  @nodes[child].position = @position_of(child)
  @update(child)
  if parent == root { return @hang(child, root) }

  // The parent's path gains waiters, so it starts a new stretch.
  _ = @take_down(parent)
  @hang(child, parent)
  @update(parent)
  @hang(parent, root)
}

// Makes a root's child the root of a tree of its own, and returns the root that it had.
pub fn Forest.cut(edit self, child: NodeId) -> NodeId {
  @splay(child)
  @end_path_at(child)
  root = @take_down(child)
  if @nodes[child].left is not none or not @is_root(root) { panic("it isn't a root's child") }

  @nodes[child].place = :root(@now)
  root
}

// Returns all the stretches, once nobody is waiting.
pub fn Forest.finish(take self) -> List<Stretch> { take @stretches }

fn Forest.position_of(self, node: NodeId) -> Position {
  Node { place, position, .. } = @nodes[node]
  if place is :root(since) { position + (@now - since) } else { position }
}

// Returns the root of a node's tree. Any other node is left naming a path that hangs from the root.
fn Forest.expose(edit self, node: NodeId) -> NodeId {
  loop {
    @splay(node)
    :hangs(from, _) = @nodes[node].place else return node
    if @is_root(from) { return from }
    @splay(from)
    @end_path_at(from)
    @extend_path(from, node)
  }
}

// Makes the rest of a path into one of its own. The node has to name its path.
fn Forest.end_path_at(edit self, node: NodeId) {
  if @nodes[node].right.take() is some(rest) { @hang(rest, node) }
}

// Joins a path to the end of the one that it hangs from.
fn Forest.extend_path(edit self, end: NodeId, path: NodeId) {
  _ = @take_down(path)
  @nodes[path].place = :in_path(end)
  @nodes[end].right = path
}

// A path's top and total can't change while it hangs, so it makes one stretch until it's taken
// down.
fn Forest.hang(edit self, path: NodeId, from: NodeId) {
  @nodes[path].place = :hangs(from, @position_of(from))
  @nodes[from].hanging += @nodes[path].total
}

// Returns the node that it hung from.
fn Forest.take_down(edit self, path: NodeId) -> NodeId {
  Node { place, total, top, .. } = @nodes[path]
  :hangs(from, since) = place else panic("it doesn't name a path")
  @nodes[from].hanging -= total
  to = @position_of(from)
  if since != to and total != 0 {
    :row(row) = @labels[top] else panic("a row with waiters has a holder")
    @stretches.push(Stretch { row, from: since, to, waiters: total })
  }

  from
}

fn Forest.splay(edit self, node: NodeId) {
  while @nodes[node].place is :in_path(parent) {
    if @nodes[parent].place is :in_path(grandparent) {
      is_straight = (@nodes[parent].left == node) == (@nodes[grandparent].left == parent)
      @rotate(if is_straight { parent } else { node })
    }

    @rotate(node)
  }
}

// Moves a node above its parent in their splay tree.
fn Forest.rotate(edit self, node: NodeId) {
  :in_path(parent) = @nodes[node].place else panic("it has one")
  if @nodes[parent].place is :in_path(grandparent) {
    edit above = @nodes[grandparent]
    if above.left == parent { above.left = node } else { above.right = node }
  }

  is_left = @nodes[parent].left == node
  between = if is_left { @nodes[node].right } else { @nodes[node].left }
  if is_left {
    @nodes[node].right = parent
    @nodes[parent].left = between
  } else {
    @nodes[node].left = parent
    @nodes[parent].right = between
  }

  if between is some(moved) { @nodes[moved].place = :in_path(parent) }
  @nodes[node].place = @nodes[parent].place
  @nodes[parent].place = :in_path(node)
  @update(parent)
  @update(node)
}

fn Forest.update(edit self, node: NodeId) {
  Node { left, right, hanging, .. } = @nodes[node]
  @nodes[node].total = weight(@labels[node]) + hanging + @total_of(left) + @total_of(right)
  @nodes[node].top = if left is some(upper) { @nodes[upper].top } else { node }
}

fn Forest.total_of(self, subtree: NodeId?) -> Int {
  if subtree is some(node) { @nodes[node].total } else { 0 }
}

// How many waiters a node stands for, unless it's a root.
pub fn weight(label: Label?) -> Int {
  if label is some(:transaction(_)) { 1 } else { 0 }
}
