// Finds who is at the head of each chain of waits, tick by tick, without going along the chains.
//
// A waiter is held up by the holder who next passes the lock on. If that holder is waiting too, the
// chain goes on, until it reaches a transaction that's running. So the waits are replayed on a
// forest, where a waiter hangs from its row, and a row from that holder. Each root is running.
import ./forest { Forest, NodeId }
import ./history { History, Wait }
import ./lock { Tick, TransactionId }
import ./lock_table { RowId }
import ./ruler { Position, Ruler }

// Part of the script that a holder ran while a fixed number of transactions were behind one of its
// rows, directly or not. It's in positions and not in ticks of the clock, so that a holder's own
// wait doesn't end the stretch of every row that it holds.
pub data Stretch { row: RowId, from: Position, to: Position, waiters: Int }

pub spec fn Stretch.is_real(self) -> Bool { @waiters > 0 and @from < @to }

pub spec fn total_ticks(stretches: [Stretch]) -> Int {
  stretches.sum(stretch => stretch.waiters * (stretch.to - stretch.from))
}

pub fn follow(history: History, ruler: Ruler) -> List<Stretch> {
  claim total_ticks(result) == history.waits.sum(wait => wait.to - wait.from)
  claim every stretch in result { stretch.is_real() }

  // The waits are in the order that they ended, so only their starts need sorting. Within a tick,
  // those who leave come first, or the chains of two ticks could make a circle together.
  starts = history.waits.filter(wait => wait.from < wait.to).sorted_by(wait => wait.from)
  var replay = Replay { history, ruler, nodes: Nodes.new(history) }, started = 0
  for wait in history.waits {
    while starts.get(started) is some(next) and next.from < wait.to {
      replay.advance(next.from)
      replay.join(next)
      started += 1
    }

    // Even a wait of no ticks means that its row has changed hands.
    replay.advance(wait.to)
    replay.hand_over(wait.row)
    if wait.from < wait.to { replay.leave(wait) }
  }

  take replay.stretches
}

type Party = transaction(TransactionId) | row(RowId)

fn Party.weight(self) -> Size {
  if self is :transaction(_) { 1 } else { 0 }
}

// Each party's node, if it has one.
type Nodes { by_transaction: List<NodeId?>, by_row: List<NodeId?> }

fn Nodes.new(history: History) -> Nodes {
  Nodes {
    by_transaction: List<NodeId?>.filled(history.spans.size, none),
    by_row: List<NodeId?>.filled(history.handovers.size, none),
  }
}

fn Nodes.of(self, party: Party) -> NodeId? {
  match party {
    :transaction(id) => @by_transaction[id]
    :row(id) => @by_row[id]
  }
}

fn Nodes.set(edit self, party: Party, node: NodeId?) {
  match party {
    :transaction(id) => @by_transaction[id] = node
    :row(id) => @by_row[id] = node
  }
}

// What a node stands for. A row may have the holder that it hangs from.
data Member { party: Party, stretch: OpenStretch? = none }

data OpenStretch { holder: TransactionId, row: RowId, from: Position, waiters: Size = 0 }

// Each transaction in the forest weighs 1, and each row nothing. `members` is by
// node. A party only has a node while it has a part in a wait, which keeps them small and quick.
type Replay {
  history: read History,
  ruler: read Ruler,
  now: Tick = 0,
  forest: Forest = Forest.new(),
  nodes: Nodes,
  members: List<Member> = [],
  loose_rows: List<RowId> = [],  // Those that may need a holder when this tick is over.
  stretches: List<Stretch> = [],
}
  claim every stretch in @stretches { stretch.is_real() }

fn Replay.join(edit self, wait: Wait) {
  if @nodes.of(:row(wait.row)) is none { @loose_rows.push(wait.row) }
  waiter = @node_of(:transaction(wait.transaction))
  @link(waiter, @node_of(:row(wait.row)))
}

fn Replay.leave(edit self, wait: Wait) {
  waiter = @node_of(:transaction(wait.transaction))
  @cut(waiter)
  @forget_if_idle(waiter)
}

// Ends a tick, by hanging each row that has waiters from its holder.
fn Replay.advance(edit self, to: Tick) {
  if to == @now { return }
  while @loose_rows.pop() is some(row) {
    node = @nodes.of(:row(row)) else continue
    if @members[node].stretch is not none { continue }
    holder = @history.next_to_pass_on(row, @now)
    @members[node].stretch = OpenStretch {
      holder,
      row,
      from: position_at(@history, @ruler, holder, @now),
    }

    @link(node, @node_of(:transaction(holder)))
  }

  @now = to
}

fn Replay.hand_over(edit self, row: RowId) {
  node = @nodes.of(:row(row)) else return
  open = @members[node].stretch.take() else return
  open.end(position_at(@history, @ruler, open.holder, @now), edit @stretches)
  @cut(node)
  @loose_rows.push(row)
}

fn Replay.node_of(edit self, party: Party) -> NodeId {
  if @nodes.of(party) is some(node) { return node }
  node = @forest.add(party.weight())
  @nodes.set(party, node)
  if node < @members.size {
    @members[node] = Member { party }
  } else {
    @members.push(Member { party })
  }

  node
}

fn Replay.forget_if_idle(edit self, root: NodeId) {
  if @forest.weight_of_tree(root) > @members[root].party.weight() { return }
  @nodes.set(@members[root].party, none)
  @forest.remove(root)
}

fn Replay.link(edit self, child: NodeId, parent: NodeId) {
  _ = @forest.link(child, parent)
  @recount()
}

fn Replay.cut(edit self, child: NodeId) {
  root = @forest.cut(child)
  @recount()
  @forget_if_idle(root)
}

fn Replay.recount(edit self) {
  @forest.take_weighings(weighing => {
    if edit @members[weighing.node].stretch is some(open) and open.waiters != weighing.weight {
      position = position_at(@history, @ruler, open.holder, @now)
      open.end(position, edit @stretches)
      (open.from, open.waiters) = (position, weighing.weight)
    }
  })
}

fn OpenStretch.end(self, to: Position, edit stretches: List<Stretch>) {
  if @from < to {
    stretches.push(Stretch { row: @row, from: @from, to, waiters: @waiters })
  }
}

// Returns how far a transaction that's running or waiting has got through the script.
fn position_at(history: History, ruler: Ruler, id: TransactionId, tick: Tick) -> Position {
  spans = history.spans[id]
  at = spans.partition_point(span => span.to < tick)
  if spans[at].activity is :running(line) { return ruler.ends[line] - (spans[at].to - tick) }
  :running(line) = spans[at + 1].activity else panic("a statement runs once it has its lock")
  ruler.start(line)
}
