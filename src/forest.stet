// Trees of waits, in which a waiter hangs from its row, and a row from a holder. A root is running,
// so it moves along the ruler as time passes, and leaves a stretch for each row that hangs from it.
// However deep the trees get, each change takes logarithmic time on average.
//
// It's Sleator and Tarjan's link-cut tree. Below its root, a tree is divided into downward paths,
// each kept as a splay tree with its top on the left. A path is named by its splay tree's root.
// `heights` and the other terms of the proof are explained in forest_proofs.stet.
part forest_proofs

import ./lock { Tick, TransactionId }
import ./lock_table { RowId }
import ./ruler { Position }
import ./stretch { Stretch, total_ticks }

pub type NodeId = Size
pub type Label = transaction(TransactionId) | row(RowId)

type Place =
  | root(since: Tick)                     // It has been running since then.
  | in_path(parent: NodeId)               // The parent is in the splay tree.
  | hangs(from: NodeId, since: Position)  // It names a path, whose open stretch began there.

// `left`, `right`, `total` and `top` are only for a node that's in a path.
data Node {
  place: Place,
  position: Position,  // Where it stopped, or for a root, where it set off.
  hanging: Int = 0,    // The waiters in and below the paths that hang from it.
  left: NodeId? = none,
  right: NodeId? = none,
  total: Int = 0,   // The waiters in its splay subtree, with those hanging from them.
  top: NodeId = 0,  // The leftmost node of its splay subtree.
}

pub type Forest {
  pub readonly now: Tick = 0,
  pub readonly labels: List<Label?> = [],  // An unused node has none.
  nodes: List<Node> = [],
  unused: List<NodeId> = [],
  stretches: List<Stretch> = [],
  heights: ProofOnly<Heights> = proof_only(Heights { of: [] }),
}

pub fn Forest.new() -> Forest {
  claim result.is_sound() and result.waiters() == 0 and result.ticks() == 0 and result.now == 0

  Forest {}
}

// Whether the nodes make trees, whose counts all add up and are never below zero.
pub spec fn Forest.is_sound(self) -> Bool {
  opaque
  @labels.size == @nodes.size
    and are_linked(@nodes)
    and have_no_circle(@nodes, @heights.of)
    and counts_add_up(@nodes, @labels)
    and hanging_adds_up(@nodes)
    and have_begun(@nodes, @now)
    and every stretch in @stretches { stretch.is_real() }
}

pub spec fn Forest.waiters(self) -> Int { @nodes.sum(node => node.waiters_if_root()) }

// All the ticks of waiting so far, in the stretches that have ended and those that are open.
pub spec fn Forest.ticks(self) -> Int {
  total_ticks(@stretches) + @nodes.sum(node => node.balance()) + @waiters() * @now
}

// Whether it has this many more waiters than before, and no tick has been lost or made up.
pub spec fn Forest.has_gained(self, waiters: Int, before: Forest) -> Bool {
  @is_sound() and @waiters() == before.waiters() + waiters and @ticks() == before.ticks()
}

// Whether each waiter has waited until this tick.
pub spec fn Forest.has_advanced(self, to: Tick, before: Forest) -> Bool {
  @is_sound()
    and @now == to
    and @waiters() == before.waiters()
    and @ticks() == before.ticks() + @waiters() * (to - before.now)
}

pub spec fn Forest.has_labels_of(self, before: Forest) -> Bool {
  before.labels.size <= @labels.size
    and every id, label in before.labels { label is none or @labels[id] == label }
}

// Adds a tree of one node. It gets the number of one that was removed, or else the next from 0.
pub fn Forest.add(edit self, label: Label, position: Position) -> NodeId {
  proved require @is_sound()
  claim @has_gained(0, old self)
  claim result < @labels.size and @labels[result] == label
  claim @has_labels_of(old self)

  node = Node { place: :root(@now), position }
  if @unused.pop() is some(id) {
    if @labels[id] is not none or not @is_idle(id) { panic("a removed node is in use") }
    (@nodes[id], @labels[id]) = (node, label)
    return id
  }

  @nodes.push(node)
  @labels.push(label)
  @heights = proof_only(Heights { of: @heights.of + [0] })
  @nodes.size - 1
}

pub fn Forest.remove_if_idle(edit self, root: NodeId) {
  proved require @is_sound()
  claim @has_gained(0, old self)

  if not @is_idle(root) { return }
  @labels[root] = none
  @unused.push(root)
}

pub fn Forest.is_root(self, node: NodeId) -> Bool { @nodes[node].place is :root(_) }

fn Forest.is_idle(self, node: NodeId) -> Bool { @is_root(node) and @nodes[node].hanging == 0 }

pub fn Forest.advance(edit self, to: Tick) {
  require @now <= to
  proved require @is_sound()
  claim @has_advanced(to, old self)

  @now = to
}

// Hangs a root from a node of another tree.
pub fn Forest.link(edit self, child: NodeId, parent: NodeId) {
  proved require @is_sound()
  claim @has_gained(weight(@labels[child]), old self)

  root = @expose(parent)
  if not @is_root(child) or root == child { panic("it isn't another tree's root") }
  if parent != root { _ = @end_stretch(parent) }
  spec exposed = self

  @nodes[child].position = @position_of(child)
  @update(child)
  @hang(child, parent)
  @heights = proof_only(@heights.lifted(parent, root, child))
  if parent != root {
    @nodes[parent].total += @nodes[child].total
    @nodes[root].hanging += @nodes[child].total
  }

  proof link_keeps_counts(@nodes, exposed, child, parent, root)
}

// Makes a root's child the root of a tree of its own, and returns the root that it had.
pub fn Forest.cut(edit self, child: NodeId) -> NodeId {
  proved require @is_sound()
  claim @has_gained(-weight(@labels[child]), old self)

  @splay(child)
  @end_path_at(child)
  root = @end_stretch(child)
  if @nodes[child].left is not none or not @is_root(root) { panic("it isn't a root's child") }
  spec alone = self

  @nodes[root].hanging -= @nodes[child].total
  @nodes[child].place = :root(@now)

  // Only these two nodes have changed, and the child's own waiters have gone with it.
  prove @nodes == alone.nodes.with_item_at(child, @nodes[child]).with_item_at(root, @nodes[root])
  prove alone.nodes[child].total == weight(@labels[child]) + @nodes[child].hanging
  prove @waiters() == alone.waiters() - weight(@labels[child])
  prove @nodes[child].balance() + @nodes[root].balance()
    == alone.nodes[child].balance() + alone.nodes[root].balance() + weight(@labels[child]) * @now
  prove @ticks() == alone.ticks()
  prove are_linked(@nodes)
  prove have_no_circle(@nodes, @heights.of)
  prove hanging_adds_up(@nodes)
  prove counts_add_up(@nodes, @labels)
  prove have_begun(@nodes, @now)
  prove every stretch in @stretches { stretch.is_real() }
  root
}

// Returns all the stretches, once nobody is waiting.
pub fn Forest.finish(take self) -> List<Stretch> {
  proved require @is_sound() and @waiters() == 0
  claim total_ticks(result) == (old self).ticks() and every stretch in result { stretch.is_real() }

  proof nothing_is_open(self)
  take @stretches
}

fn Forest.position_of(self, node: NodeId) -> Position {
  Node { place, position, .. } = @nodes[node]
  if place is :root(since) { position + (@now - since) } else { position }
}

// Returns the root of a node's tree. Any other node is left naming a path that hangs from the root.
fn Forest.expose(edit self, node: NodeId) -> NodeId {
  proved require @is_sound()
  claim @has_gained(0, old self)
  claim node < @nodes.size and result < @nodes.size and @is_root(result)
  claim result == node or (@nodes[node].place is :hangs(from, _) and from == result)

  loop {
    @splay(node)
    :hangs(from, _) = @nodes[node].place else return node
    if @is_root(from) { return from }
    @splay(from)
    @end_path_at(from)
    @extend_path(from, node)
  }
}

// Makes the rest of a path into one of its own. The node has to name its path.
fn Forest.end_path_at(edit self, node: NodeId) {
  proved require @is_sound()
  claim @has_gained(0, old self)
  claim node < @nodes.size
    and @nodes[node].right is none
    and @nodes[node].place == (old @nodes)[node].place
  claim every id, before in old @nodes {
    before.place is :in_path(_) or @nodes[id].place == before.place
  }

  if @nodes[node].right.take() is some(rest) { @hang(rest, node) }
}

// Joins a path to the end of the one that it hangs from.
fn Forest.extend_path(edit self, end: NodeId, path: NodeId) {
  proved require @is_sound() and end < @nodes.size and path < @nodes.size
  proved require not @is_root(end) and @nodes[end].right is none
  proved require @nodes[path].place is :hangs(from, _) and from == end
  claim @has_gained(0, old self)

  _ = @end_stretch(path)
  @nodes[end].hanging -= @nodes[path].total
  @nodes[path].place = :in_path(end)
  @nodes[end].right = path
}

fn Forest.hang(edit self, path: NodeId, from: NodeId) {
  @nodes[path].place = :hangs(from, @position_of(from))
  @nodes[from].hanging += @nodes[path].total
}

// Ends a path's open stretch and begins another, which has to be done before its top or its total
// changes. Returns the node that it hangs from.
fn Forest.end_stretch(edit self, path: NodeId) -> NodeId {
  proved require @is_sound()
  claim @has_gained(0, old self) and path < @nodes.size and result < @nodes.size
  claim (old @nodes)[path].place is :hangs(from, _) and from == result
  claim @nodes[path].place is :hangs(from, since)
    and from == result
    and since == @nodes[from].position_at(@now)
  claim @nodes
    == (old @nodes).with_item_at(path, Node { ..(old @nodes)[path], place: @nodes[path].place })

  Node { place, total, top, .. } = @nodes[path]
  :hangs(from, since) = place else panic("it doesn't name a path")
  to = @position_of(from)
  if since != to and total != 0 {
    :row(row) = @labels[top] else panic("a row with waiters has a holder")
    @stretches.push(Stretch { row, from: since, to, waiters: total })
  }

  @nodes[path].place = :hangs(from, to)
  from
}

fn Forest.splay(edit self, node: NodeId) {
  proved require @is_sound()
  claim @has_gained(0, old self) and keeps_hanging(@nodes, old @nodes, node)
  claim node < @nodes.size and @nodes[node].place is not :in_path(_)

  while @nodes[node].place is :in_path(parent) {
    invariant @has_gained(0, old self) and keeps_hanging(@nodes, old @nodes, node)

    if @nodes[parent].place is :in_path(grandparent) {
      is_straight = (@nodes[parent].left == node) == (@nodes[grandparent].left == parent)
      @rotate(if is_straight { parent } else { node })
    }

    @rotate(node)
  }
}

// Moves a node above its parent in their splay tree.
fn Forest.rotate(edit self, node: NodeId) {
  proved require @is_sound()
  claim @has_gained(0, old self)
  claim node < @nodes.size
    and (old @nodes)[node].place is :in_path(parent)
    and every id, before in old @nodes {
      (@nodes[id].place is :root(_)) == (before.place is :root(_))
        and (id == parent or before.place is :in_path(_) or @nodes[id].place == before.place)
    }

  :in_path(parent) = @nodes[node].place else panic("it has one")
  prove parent != node and @nodes[parent].parent() != node and @nodes[parent].parent() != parent
  if @nodes[parent].place is :in_path(grandparent) {
    edit above = @nodes[grandparent]
    if above.left == parent { above.left = node } else { above.right = node }
  }

  is_left = @nodes[parent].left == node
  between = if is_left { @nodes[node].right } else { @nodes[node].left }
  if is_left {
    @nodes[node].right = parent
    @nodes[parent].left = between
  } else {
    @nodes[node].left = parent
    @nodes[parent].right = between
  }

  if between is some(moved) { @nodes[moved].place = :in_path(parent) }
  @nodes[node].place = @nodes[parent].place
  @nodes[parent].place = :in_path(node)
  @update(parent)
  @update(node)
  @heights = proof_only(@heights.rotated(node, parent))
  prove is_rotation(@nodes, old @nodes, node, parent)
  prove @nodes[node].total == (old @nodes)[parent].total
  proof rotation_keeps_links(@nodes, old @nodes, node, parent, (old @heights).of)
  proof rotation_keeps_stretches(@nodes, old @nodes, node, parent, @now)
  prove counts_add_up(@nodes, @labels)
}

fn Forest.update(edit self, node: NodeId) {
  Node { left, right, hanging, .. } = @nodes[node]
  @nodes[node].total = weight(@labels[node]) + hanging + @total_of(left) + @total_of(right)
  @nodes[node].top = if left is some(upper) { @nodes[upper].top } else { node }
}

fn Forest.total_of(self, subtree: NodeId?) -> Int {
  if subtree is some(node) { @nodes[node].total } else { 0 }
}

// How many waiters a node stands for, unless it's a root.
pub fn weight(label: Label?) -> Int {
  if label is some(:transaction(_)) { 1 } else { 0 }
}
