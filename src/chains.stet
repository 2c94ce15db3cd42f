// Finds who is at the head of each chain of waits, tick by tick, without going along the chains.
//
// A waiter is held up by the holder who next passes the lock on. If that holder is waiting too, the
// chain goes on, until it reaches a transaction that's running. So the waits are replayed on a
// forest, where a waiter hangs from its row, and a row from that holder. Each root is running.
import ./forest { Forest, NodeId }
import ./history { History, Wait }
import ./lock { Tick, TransactionId }
import ./lock_table { RowId }

// A time during which a fixed number of transactions were held up by one that was running.
pub data Stretch { head: TransactionId, from: Tick, to: Tick, waiters: Int }

pub spec fn Stretch.is_real(self) -> Bool { @waiters > 0 and @from < @to }

pub spec fn total_ticks(stretches: [Stretch]) -> Int {
  stretches.sum(stretch => stretch.waiters * (stretch.to - stretch.from))
}

// A change in how many are behind a holder by way of one of its rows, directly or not. One that
// comes while the holder is itself waiting may be dated later, up to the end of that wait.
pub data Shift { holder: TransactionId, row: RowId, tick: Tick, change: Int }

pub data Chains { stretches: List<Stretch>, shifts: List<Shift> }

pub fn follow(history: History) -> Chains {
  claim total_ticks(result.stretches) == history.waits.sum(wait => wait.to - wait.from)
  claim every stretch in result.stretches { stretch.is_real() }

  changes = queue_changes(history.waits)
  var replay = Replay { history, nodes: Nodes.new(history) }
  for at, next in changes {
    invariant replay.waiters() == changes[..at].sum(done => done.change)
    invariant replay.balance() == -changes[..at].sum(done => done.change * done.tick)

    if next.tick != replay.now { replay.advance(next.tick) }
    replay.apply(next)
  }

  Chains { stretches: take replay.stretches, shifts: take replay.shifts }
}

// Someone joining a row's queue, which is a change of 1, or leaving it, which is -1. A wait of no
// ticks is a change of 0, and only matters because the row changed hands.
data QueueChange { transaction: TransactionId, row: RowId, tick: Tick, change: Int }
  where -1 <= change <= 1

// Returns the changes in time order. Within a tick, those who leave come first, or the chains of
// that tick and the one before could make a circle together.
fn queue_changes(waits: [Wait]) -> List<QueueChange> {
  claim result.sum(each_one => each_one.change) == 0
  claim result.sum(each_one => each_one.change * each_one.tick)
    == -waits.sum(wait => wait.to - wait.from)

  var changes = List<QueueChange>()
  for at, Wait { transaction, row, from, to } in waits {
    invariant changes.sum(done => done.change) == -waits[..at].count(wait => wait.from < wait.to)
    invariant changes.sum(done => done.change * done.tick)
      == -waits[..at].sum(wait => if wait.from < wait.to { wait.to } else { 0 })

    changes.push(QueueChange { transaction, row, tick: to, change: if from < to { -1 } else { 0 } })
  }

  for at, Wait { transaction, row, from, to } in waits {
    invariant changes.sum(done => done.change) == -waits[at..].count(wait => wait.from < wait.to)
    invariant changes.sum(done => done.change * done.tick)
      == -waits[at..].sum(wait => if wait.from < wait.to { wait.to } else { 0 })
        - waits[..at].sum(wait => wait.to - wait.from)

    if from < to {
      changes.push(QueueChange { transaction, row, tick: from, change: 1 })
    }
  }

  changes.sort_by(each_one => each_one.tick)
  changes
}

type Party = transaction(TransactionId) | row(RowId)

// Each party's node, if it has one.
type Nodes { by_transaction: List<NodeId?>, by_row: List<NodeId?> }

fn Nodes.new(history: History) -> Nodes {
  Nodes {
    by_transaction: List<NodeId?>.filled(history.spans.size, none),
    by_row: List<NodeId?>.filled(history.handovers.size, none),
  }
}

fn Nodes.of(self, party: Party) -> NodeId? {
  match party {
    :transaction(id) => @by_transaction[id]
    :row(id) => @by_row[id]
  }
}

fn Nodes.set(edit self, party: Party, node: NodeId?) {
  match party {
    :transaction(id) => @by_transaction[id] = node
    :row(id) => @by_row[id] = node
  }
}

// How many are waiting in a root's tree, and since when. It's 0 for any other node.
data Tally { waiters: Size = 0, since: Tick = 0 }

// What a node stands for. A row may have the holder that it hangs from.
data Member { party: Party, hold: Hold? = none }

// `waiters` is how many are behind the row, according to the shifts so far.
data Hold { holder: TransactionId, row: RowId, waiters: Size = 0 }

// Each transaction in the forest weighs 1, and each row nothing. `members` and `tallies` are by
// node. A party only has a node while it has a part in a wait, which keeps them small and quick.
type Replay {
  history: read History,
  now: Tick = 0,
  forest: Forest = Forest.new(),
  nodes: Nodes,
  members: List<Member> = [],
  tallies: List<Tally> = [],
  loose_rows: List<RowId> = [],  // Those that may need a holder when this tick is over.
  stretches: List<Stretch> = [],
  shifts: List<Shift> = [],
}
  claim every stretch in @stretches { stretch.is_real() }

spec fn Replay.waiters(self) -> Int { @tallies.sum(tally => tally.waiters) }

// With `waiters() * now`, this comes to all the ticks of waiting so far. Moving waiters from one
// tally to another doesn't change it, so no tick is lost whatever the forest says.
spec fn Replay.balance(self) -> Int {
  total_ticks(@stretches) - @tallies.sum(tally => tally.waiters * tally.since)
}

spec fn Replay.has_gained(self, change: Int, before: Replay) -> Bool {
  @waiters() == before.waiters() + change and @balance() == before.balance() - change * before.now
}

fn Replay.apply(edit self, next: QueueChange) {
  claim @has_gained(next.change, old self)

  if next.change == 0 and @nodes.of(:row(next.row)) is none { return }
  row = @node_of(:row(next.row))
  if next.change <= 0 { @let_go(row) }
  if @members[row].hold is none and @loose_rows.last() != next.row { @loose_rows.push(next.row) }
  if next.change == 0 { return }

  waiter = @node_of(:transaction(next.transaction))
  if next.change > 0 {
    @count(waiter, 1)
    @link(waiter, row)
  } else {
    @cut(waiter)
    @count(waiter, -1)
    @forget_if_idle(waiter)
  }
}

// Ends a tick, by hanging each row that has waiters from its holder.
fn Replay.advance(edit self, to: Tick) {
  claim @has_gained(0, old self) and @now == to

  while @loose_rows.pop() is some(row) {
    node = @nodes.of(:row(row)) else continue
    if @members[node].hold is not none { continue }
    holder = @history.next_to_pass_on(row, @now)
    @members[node].hold = Hold { holder, row }
    @link(node, @node_of(:transaction(holder)))
  }

  @now = to
}

fn Replay.let_go(edit self, row_node: NodeId) {
  Hold { holder, row, waiters } = @members[row_node].hold.take() else return
  @shifts.push(Shift { holder, row, tick: @now, change: -waiters })
  @cut(row_node)
}

fn Replay.node_of(edit self, party: Party) -> NodeId {
  claim @has_gained(0, old self)

  if @nodes.of(party) is some(node) { return node }
  node = @forest.add(if party is :transaction(_) { 1 } else { 0 })
  @nodes.set(party, node)
  if node < @members.size {
    @members[node] = Member { party }
  } else {
    @members.push(Member { party })
    @tallies.push(Tally {})
  }

  node
}

fn Replay.forget_if_idle(edit self, root: NodeId) {
  if @tallies[root].waiters > 0 { return }
  @nodes.set(@members[root].party, none)
  @forest.remove(root)
}

fn Replay.link(edit self, child: NodeId, parent: NodeId) {
  claim @has_gained(0, old self)

  waiters = @forest.weight_of_tree(child)
  root = @forest.link(child, parent)
  @count(child, -waiters)
  @count(root, waiters)
  @record_shifts()
}

fn Replay.cut(edit self, child: NodeId) {
  claim @has_gained(0, old self)

  root = @forest.cut(child)
  waiters = @forest.weight_of_tree(child)
  @count(root, -waiters)
  @count(child, waiters)
  @record_shifts()
  @forget_if_idle(root)
}

// Changes a root's tally, which ends its stretch.
fn Replay.count(edit self, root: NodeId, change: Int) {
  claim @has_gained(change, old self)

  Tally { waiters, since } = @tallies[root]
  if waiters > 0 and since != @now {
    :transaction(head) = @members[root].party else panic("a row with waiters has a holder")
    if @now < since { panic("the changes are in time order") }
    @stretches.push(Stretch { head, from: since, to: @now, waiters })
  }

  @tallies[root] = Tally { waiters: waiters + change, since: @now }
}

fn Replay.record_shifts(edit self) {
  @forest.take_weighings(weighing => {
    if edit @members[weighing.node].hold is some(hold) and hold.waiters != weighing.weight {
      change = weighing.weight - hold.waiters
      @shifts.push(Shift { holder: hold.holder, row: hold.row, tick: @now, change })
      hold.waiters = weighing.weight
    }
  })
}
