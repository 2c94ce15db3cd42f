// Finds who is at the head of each chain of waits, tick by tick, without going along the chains.
//
// A waiter is held up by the holder who next passes the lock on. If that holder is waiting too, the
// chain goes on, until it reaches a transaction that's running. So the waits are replayed on a
// forest, where a waiter hangs from its row, and a row from that holder. Each root is running.
import ./forest { Forest, Label, NodeId }
import ./history { History, Wait }
import ./lock { Tick, TransactionId }
import ./lock_table { RowId }
import ./ruler { Position, Ruler }
import ./stretch { Stretch, total_ticks }

pub fn follow(history: History, ruler: Ruler) -> List<Stretch> {
  claim total_ticks(result) == history.waits.sum(wait => wait.to - wait.from)
  claim every stretch in result { stretch.is_real() }

  // The waits are in the order that they ended, so only their starts need sorting. Within a tick,
  // those who leave come first, or the chains of two ticks could make a circle together.
  starts = history.waits.filter(wait => wait.from < wait.to).sorted_by(wait => wait.from)
  var replay = Replay.new(history, ruler), started = 0
  for at, wait in history.waits {
    invariant replay.has_seen(starts[..started], history.waits[..at])
    invariant every done in history.waits[..at], i in started..starts.size {
      done.to <= starts[i].from
    }

    while starts.get(started) is some(next) and next.from < wait.to {
      invariant replay.has_seen(starts[..started], history.waits[..at])

      replay.advance(next.from)
      replay.join(next)
      started += 1
    }

    // Even a wait of no ticks means that its row has changed hands.
    replay.advance(wait.to)
    replay.hand_over(wait.row)
    if wait.from < wait.to { replay.leave(wait.transaction) }
  }

  prove started == starts.size
  (take replay.forest).finish()
}

// A row or a transaction only has a node while it has a part in a wait, which keeps the forest
// small and quick. The two lists have the node that each had last, which may since have gone to
// another.
type Replay {
  history: read History,
  ruler: read Ruler,
  forest: Forest = Forest.new(),
  transaction_nodes: List<NodeId>,
  row_nodes: List<NodeId>,
  loose_rows: List<RowId> = [],  // Those that may need a holder when this tick is over.
}
  claim @forest.is_sound()

fn Replay.new(history: History, ruler: Ruler) -> Replay {
  Replay {
    history,
    ruler,
    transaction_nodes: List<NodeId>.filled(history.spans.size, 0),
    row_nodes: List<NodeId>.filled(history.handovers.size, 0),
  }
}

// Whether its waiters and ticks are what the starts and ends of these waits come to.
spec fn Replay.has_seen(self, starts: [Wait], ends: [Wait]) -> Bool {
  @forest.waiters() == starts.size - ends.count(wait => wait.from < wait.to)
    and @forest.ticks()
      == @forest.waiters() * @forest.now
        - starts.sum(wait => wait.from)
        + ends.sum(wait => if wait.from < wait.to { wait.to } else { 0 })
}

fn Replay.join(edit self, wait: Wait) {
  claim @forest.has_gained(1, old @forest)

  if @find_node(:row(wait.row)) is none { @loose_rows.push(wait.row) }
  row = @node_of(:row(wait.row))
  waiter = @node_of(:transaction(wait.transaction))
  @forest.link(waiter, row)
}

// Takes a row from its holder, unless that's been done for another waiter of the same batch.
fn Replay.hand_over(edit self, row: RowId) {
  claim @forest.has_gained(0, old @forest)

  node = @find_node(:row(row)) else return
  if @forest.is_root(node) { return }
  holder = @forest.cut(node)
  @forest.remove_if_idle(holder)
  @loose_rows.push(row)
}

fn Replay.leave(edit self, transaction: TransactionId) {
  claim @forest.has_gained(-1, old @forest)

  waiter = @find_node(:transaction(transaction)) else panic("it has joined a queue")
  row = @forest.cut(waiter)
  @forest.remove_if_idle(row)
  @forest.remove_if_idle(waiter)
}

// Before any time passes, each row that has waiters is hung from its holder.
fn Replay.advance(edit self, to: Tick) {
  claim @forest.has_advanced(to, old @forest)

  if to == @forest.now { return }
  while @loose_rows.pop() is some(row) {
    invariant @forest.has_gained(0, old @forest)

    node = @find_node(:row(row)) else continue
    if not @forest.is_root(node) { continue }  // It's listed twice if its queue has formed again.
    holder = @node_of(:transaction(@history.next_to_pass_on(row, @forest.now)))
    @forest.link(node, holder)
  }

  @forest.advance(to)
}

fn Replay.find_node(self, label: Label) -> NodeId? {
  last = match label {
    :transaction(id) => @transaction_nodes[id]
    :row(id) => @row_nodes[id]
  }

  if last < @forest.labels.size and @forest.labels[last] == label { last } else { none }
}

// Adds a node if there isn't one.
fn Replay.node_of(edit self, label: Label) -> NodeId {
  claim @forest.has_gained(0, old @forest) and @forest.has_labels_of(old @forest)
  claim result < @forest.labels.size and @forest.labels[result] == label

  if @find_node(label) is some(node) { return node }
  added = @forest.add(label, if label is :transaction(id) { @position_of(id) } else { 0 })
  match label {
    :transaction(id) => @transaction_nodes[id] = added
    :row(id) => @row_nodes[id] = added
  }

  added
}

// Returns how far a transaction that's running or waiting has got through the script.
fn Replay.position_of(self, id: TransactionId) -> Position {
  spans = @history.spans[id]
  at = spans.partition_point(span => span.to <= @forest.now)
  if spans[at].activity is :running(line) {
    return @ruler.ends[line] - (spans[at].to - @forest.now)
  }

  :running(line) = spans[at + 1].activity else panic("a statement runs once it has its lock")
  @ruler.start(line)
}
