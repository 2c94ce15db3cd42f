// Finds who is at the head of each chain of waits, tick by tick, without going along the chains.
//
// A waiter is held up by the holder who next passes the lock on. If that holder is waiting too, the
// chain goes on, until it reaches a transaction that's running. So the waits are replayed on a
// forest, where a waiter hangs from its row, and a row from that holder. Each root is running.
import ./forest { Forest, NodeId }
import ./history { History, Wait }
import ./lock { Tick, TransactionId }
import ./lock_table { RowId }

// A time during which a fixed number of transactions were held up by one that was running.
pub data Stretch { head: TransactionId, from: Tick, to: Tick, waiters: Int }

pub spec fn Stretch.is_real(self) -> Bool { @waiters > 0 and @from < @to }

pub spec fn total_ticks(stretches: [Stretch]) -> Int {
  stretches.sum(stretch => stretch.waiters * (stretch.to - stretch.from))
}

// A change in how many are behind a holder by way of one of its rows, directly or not. One that
// comes while the holder is itself waiting may be dated later, up to the end of that wait.
pub data Shift { holder: TransactionId, row: RowId, tick: Tick, change: Int }

pub data Chains { stretches: List<Stretch>, shifts: List<Shift> }

pub fn follow(history: History) -> Chains {
  claim total_ticks(result.stretches) == history.waits.sum(wait => wait.to - wait.from)
  claim every stretch in result.stretches { stretch.is_real() }

  // The waits are in the order that they ended, so only their starts need sorting. Within a tick,
  // those who leave come first, or the chains of two ticks could make a circle together.
  starts = history.waits.filter(wait => wait.from < wait.to).sorted_by(wait => wait.from)
  var replay = Replay { history, nodes: Nodes.new(history) }, started = 0
  for wait in history.waits {
    while starts.get(started) is some(next) and next.from < wait.to {
      replay.advance(next.from)
      replay.join(next)
      started += 1
    }

    // Even a wait of no ticks means that its row has changed hands.
    replay.advance(wait.to)
    replay.hand_over(wait.row)
    if wait.from < wait.to { replay.leave(wait) }
  }

  Chains { stretches: take replay.stretches, shifts: take replay.shifts }
}

type Party = transaction(TransactionId) | row(RowId)

// Each party's node, if it has one.
type Nodes { by_transaction: List<NodeId?>, by_row: List<NodeId?> }

fn Nodes.new(history: History) -> Nodes {
  Nodes {
    by_transaction: List<NodeId?>.filled(history.spans.size, none),
    by_row: List<NodeId?>.filled(history.handovers.size, none),
  }
}

fn Nodes.of(self, party: Party) -> NodeId? {
  match party {
    :transaction(id) => @by_transaction[id]
    :row(id) => @by_row[id]
  }
}

fn Nodes.set(edit self, party: Party, node: NodeId?) {
  match party {
    :transaction(id) => @by_transaction[id] = node
    :row(id) => @by_row[id] = node
  }
}

// How many are waiting in a root's tree, and since when. It's 0 for any other node.
data Tally { waiters: Size = 0, since: Tick = 0 }

// What a node stands for. A row may have the holder that it hangs from.
data Member { party: Party, hold: Hold? = none }

// `waiters` is how many are behind the row, according to the shifts so far.
data Hold { holder: TransactionId, row: RowId, waiters: Size = 0 }

// Each transaction in the forest weighs 1, and each row nothing. `members` and `tallies` are by
// node. A party only has a node while it has a part in a wait, which keeps them small and quick.
type Replay {
  history: read History,
  now: Tick = 0,
  forest: Forest = Forest.new(),
  nodes: Nodes,
  members: List<Member> = [],
  tallies: List<Tally> = [],
  loose_rows: List<RowId> = [],  // Those that may need a holder when this tick is over.
  stretches: List<Stretch> = [],
  shifts: List<Shift> = [],
}
  claim every stretch in @stretches { stretch.is_real() }

spec fn Replay.waiters(self) -> Int { @tallies.sum(tally => tally.waiters) }

// With `waiters() * now`, this comes to all the ticks of waiting so far. Moving waiters from one
// tally to another doesn't change it, so no tick is lost whatever the forest says.
spec fn Replay.balance(self) -> Int {
  total_ticks(@stretches) - @tallies.sum(tally => tally.waiters * tally.since)
}

spec fn Replay.has_gained(self, change: Int, before: Replay) -> Bool {
  @waiters() == before.waiters() + change and @balance() == before.balance() - change * before.now
}

fn Replay.join(edit self, wait: Wait) {
  claim @has_gained(1, old self)

  if @nodes.of(:row(wait.row)) is none { @loose_rows.push(wait.row) }
  waiter = @node_of(:transaction(wait.transaction))
  @count(waiter, 1)
  @link(waiter, @node_of(:row(wait.row)))
}

fn Replay.leave(edit self, wait: Wait) {
  claim @has_gained(-1, old self)

  waiter = @node_of(:transaction(wait.transaction))
  @cut(waiter)
  @count(waiter, -1)
  @forget_if_idle(waiter)
}

// Ends a tick, by hanging each row that has waiters from its holder.
fn Replay.advance(edit self, to: Tick) {
  claim @has_gained(0, old self) and @now == to

  if to == @now { return }
  while @loose_rows.pop() is some(row) {
    node = @nodes.of(:row(row)) else continue
    if @members[node].hold is not none { continue }
    holder = @history.next_to_pass_on(row, @now)
    @members[node].hold = Hold { holder, row }
    @link(node, @node_of(:transaction(holder)))
  }

  @now = to
}

fn Replay.hand_over(edit self, row: RowId) {
  node = @nodes.of(:row(row)) else return
  Hold { holder, waiters, .. } = @members[node].hold.take() else return
  @shifts.push(Shift { holder, row, tick: @now, change: -waiters })
  @cut(node)
  @loose_rows.push(row)
}

fn Replay.node_of(edit self, party: Party) -> NodeId {
  claim @has_gained(0, old self)

  if @nodes.of(party) is some(node) { return node }
  node = @forest.add(if party is :transaction(_) { 1 } else { 0 })
  @nodes.set(party, node)
  if node < @members.size {
    @members[node] = Member { party }
  } else {
    @members.push(Member { party })
    @tallies.push(Tally {})
  }

  node
}

fn Replay.forget_if_idle(edit self, root: NodeId) {
  if @tallies[root].waiters > 0 { return }
  @nodes.set(@members[root].party, none)
  @forest.remove(root)
}

fn Replay.link(edit self, child: NodeId, parent: NodeId) {
  claim @has_gained(0, old self)

  waiters = @forest.weight_of_tree(child)
  root = @forest.link(child, parent)
  @count(child, -waiters)
  @count(root, waiters)
  @record_shifts()
}

fn Replay.cut(edit self, child: NodeId) {
  claim @has_gained(0, old self)

  root = @forest.cut(child)
  waiters = @forest.weight_of_tree(child)
  @count(root, -waiters)
  @count(child, waiters)
  @record_shifts()
  @forget_if_idle(root)
}

// Changes a root's tally, which ends its stretch.
fn Replay.count(edit self, root: NodeId, change: Int) {
  claim @has_gained(change, old self)

  Tally { waiters, since } = @tallies[root]
  if waiters > 0 and since != @now {
    :transaction(head) = @members[root].party else panic("a row with waiters has a holder")
    if @now < since { panic("the changes are in time order") }
    @stretches.push(Stretch { head, from: since, to: @now, waiters })
  }

  @tallies[root] = Tally { waiters: waiters + change, since: @now }
}

fn Replay.record_shifts(edit self) {
  @forest.take_weighings(weighing => {
    if edit @members[weighing.node].hold is some(hold) and hold.waiters != weighing.weight {
      change = weighing.weight - hold.waiters
      @shifts.push(Shift { holder: hold.holder, row: hold.row, tick: @now, change })
      hold.waiters = weighing.weight
    }
  })
}
