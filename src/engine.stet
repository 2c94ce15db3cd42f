// Runs a workload on simulated time. A statement locks its row before it starts, and a transaction
// keeps each lock until it releases that row or ends.
import ./action { Refusal }
import ./blame
import ./history { Handover, History, Span, Wait }
import ./lock { Grant, Tick, TransactionId, Waiter, members }
import ./lock_table { LockTable, RowId }
import ./policy { Policy, Reason, decide }
import ./row { Row }
import ./workload { Workload }

pub type RollbackCause = refused(Refusal) | deadlock | requested
pub type Ending = committed | rolled_back(line: Size, RollbackCause)
pub data Outcome { transaction: TransactionId, tick: Tick, ending: Ending }

// A deadlock that led to another try. The request at `line` closed the circle, and the rival was
// waiting at `rival_line`. The ticks lost run from the undone try's start to the next one's.
pub data Retry { transaction: TransactionId, line: Size, rival_line: Size, ticks_lost: Tick }

pub fn RollbackCause.message(self) -> Str {
  match self {
    :refused(refusal) => refusal.message
    :deadlock => "deadlock"
    :requested => "the script asked"
  }
}

// A transaction's outcome is that of its last try, and they're in the order of ending. The rows are
// by RowId. The journal is only kept if the workload has a `release`.
pub data Run {
  outcomes: List<Outcome> = [],
  retries: List<Retry> = [],
  rows: List<Row?>,
  history: History,
  journal: List<(TransactionId, Deed)> = [],
  notes: List<Note> = [],
  queued: ProofOnly<QueueTime> = proof_only(QueueTime { ticks: 0 }),
}

pub spec fn Run.retries_of(self, transaction: Int) -> Int {
  @retries.count(retry => retry.transaction == transaction)
}

// The time really spent waiting: each tick of the clock, once for everyone who's in a queue then.
// It's kept apart from the history, so that a proof can compare the two.
pub spec data QueueTime { ticks: Int }

// What a try did, when it took effect. A statement that's refused has used its row too.
pub type Deed =
  | used(statement: Size, RowId)
  | released(line: Size, RowId)
  | ended(is_committed: Bool)

// A step of a traced run. `finished` has a row as a statement left it.
pub data Note { tick: Tick, transaction: TransactionId, news: News }

pub type News =
  | restarted(try_number: Int)
  | queued(line: Size, RowId)
  | granted(RowId, waited: Tick, Reason)
  | finished(line: Size, RowId, Row?)
  | released(line: Size, RowId)
  | not_held(line: Size, RowId)
  | ended(Ending)

// Within a tick, statements finish and free their locks before any others begin.
type Phase = finish | begin
data Event { tick: Tick, phase: Phase, transaction: TransactionId }

fn is_earlier(a: Event, b: Event) -> Bool {
  (a.tick, Int(a.phase), a.transaction) < (b.tick, Int(b.phase), b.transaction)
}

// A transaction's latest try. `undo` has each row as it was before a statement changed it.
data Progress {
  start: Tick,
  retries_used: Size = 0,
  statement: Size = 0,
  undo: List<(RowId, Row?)> = [],
}

// A row as a try found it, given what the try has to undo and how the row is now.
spec fn as_found(undo: [(RowId, Row?)], row_id: Int, current: Row?) -> Row? {
  if undo.find_where(entry => entry.0 == row_id) is some(at) { undo[at].1 } else { current }
}

type Engine {
  workload: read Workload,
  policy: Policy,
  is_traced: Bool,
  has_journal: Bool,
  locks: LockTable,
  progress: List<Progress>,
  events: Heap<Event> = Heap(),
  now: Tick = 0,
  run: Run,
}
  // Each tick in a queue is part of a wait that's been recorded, or of one that's still going on.
  claim @run.queued.ticks
    == @run.history.waits.sum(wait => wait.to - wait.from) + @locks.ticks_pending(@now)

  // So the clock never runs backward.
  claim is_heap(@events.items(), is_earlier)
    and every event in @events.items() { @now <= event.tick }

  // A transaction's retries are all recorded, and it never has more than its block allows.
  claim @progress.size == @workload.transactions.size
  claim every id, progress in @progress {
    @run.retries_of(id) == progress.retries_used
      and progress.retries_used <= @workload.retries_allowed(id)
  }

pub fn run(
  workload: Workload,
  take rows: List<Row?>,
  policy: Policy,
  is_traced: Bool = false,
) -> Run {
  // The waits that are recorded add up to the time really spent in queues.
  claim result.history.waits.sum(wait => wait.to - wait.from) == result.queued.ticks

  // A waiter only gets a lock from `pass_on`, which decides by the policy that was asked for.
  // That's done for every lock that frees up before anyone else can ask for it.
  claim never uses LockTable.hand_over except [Engine.pass_on]
  claim before decide(order, _, _, _) { order == policy }
  claim before LockTable.request(locks, _, _) { locks.is_settled() }
  claim before LockTable.request(_, _, request) {
    request.limit == workload.transactions[request.transaction].limit
  }

  // A transaction keeps its locks until it releases them, ends, or is undone to be tried again.
  claim never uses LockTable.release except [Engine.release]
  claim never uses Engine.release except [Engine.finish_statement]
  claim never uses LockTable.release_all except [Engine.end_try]
  claim never uses Engine.end_try except [Engine.end, Engine.retry]

  // Only a request for a lock leads to a retry, and nobody has more than its block allows.
  claim never uses Engine.retry except [Engine.begin_statement]
  claim every id in 0..workload.transactions.size {
    result.retries_of(id) <= workload.retries_allowed(id)
  }

  count = workload.transactions.size
  var engine = Engine {
    workload,
    policy,
    is_traced,
    has_journal: workload.has_release(),
    locks: LockTable.new(rows.size, count),
    progress: workload.transactions.map(transaction => Progress { start: transaction.start }),
    run: Run { history: History.new(rows.size, count), rows },
  }

  // Of those who are yet to start, only the next is among the events. A small heap is much quicker.
  by_start = List.filled_by(count, id => id).sorted_by(id => workload.transactions[id].start)
  var started = 0
  if by_start.first() is some(first) { engine.schedule_start(first) }
  while engine.events.pop(is_earlier) is some(event) {
    invariant engine.policy == policy and engine.locks.is_settled()
    invariant identical(engine.workload, workload)

    engine.advance(event.tick)

    // The next to start has done nothing yet, so its only event is its first start. Any later event
    // of its own, even a retry's start, comes after `started` has moved past it.
    is_first_start = by_start.get(started) == event.transaction
    if is_first_start {
      started += 1
      if by_start.get(started) is some(next) { engine.schedule_start(next) }
    }

    match event.phase {
      :begin => engine.begin_statement(event.transaction)
      :finish => engine.finish_statement(event.transaction)
    }
  }

  if engine.run.outcomes.size != count
      or engine.locks.locks.any(lock => not lock.queue.is_empty()) {
    panic("a transaction was left waiting")
  }

  engine.run
}

// The ticks blamed on statements, and the total that's reported, are the ticks spent waiting.
pub proof fn blame_adds_up(workload: Workload, rows: List<Row?>, policy: Policy, is_traced: Bool) {
  claim if run(workload, rows, policy, is_traced) returns finished
      and blame.rank_statements(workload, finished.history) returns charges {
    charges.sum(charge => charge.ticks) == finished.queued.ticks
      and finished.history.ticks_waited() == finished.queued.ticks
  }
}

fn Engine.advance(edit self, to: Tick) {
  proved require @now <= to and every event in @events.items() { to <= event.tick }

  proof lock_table.time_passes(@locks, @now, to)
  @run.queued =
    proof_only(QueueTime { ticks: @run.queued.ticks + (to - @now) * @locks.waiter_count() })
  @now = to
}

fn Engine.schedule(edit self, tick: Tick, phase: Phase, transaction: TransactionId) {
  proved require @now <= tick

  @events.push(Event { tick, phase, transaction }, is_earlier)
}

fn Engine.schedule_start(edit self, id: TransactionId) {
  start = @workload.transactions[id].start
  if start < @now { panic("a transaction's start was missed") }
  @schedule(start, :begin, id)
}

fn Engine.note(edit self, transaction: TransactionId, take news: News) {
  if @is_traced { @run.notes.push(Note { tick: @now, transaction, news }) }
}

fn Engine.record(edit self, transaction: TransactionId, deed: Deed) {
  if @has_journal { @run.journal.push((transaction, deed)) }
}

fn Engine.begin_statement(edit self, id: TransactionId) {
  claim if (old @locks).is_settled() { @locks.is_settled() }

  // The loser of a deadlock is tried again if it has a retry left, and otherwise it ends.
  spec has_retry_left = (old @run).retries_of(id) < (old @workload).retries_allowed(id)
  claim (Engine.retry called) == (LockTable.request returned :deadlock(_) and has_retry_left)
  claim (Engine.end called) == (LockTable.request returned :deadlock(_) and not has_retry_left)
  claim before Engine.retry(_, loser, _, _) { loser == id }
  claim before Engine.end(_, loser, ending) { loser == id and ending is :rolled_back(_, :deadlock) }

  retries_used = @progress[id].retries_used
  if retries_used > 0 and @progress[id].statement == 0 { @note(id, :restarted(retries_used + 1)) }

  (statement, row) = @workload.step(id, @progress[id].statement)
  (:access(_, action), some(row_id)) = (statement.kind, row) else return @start_running(id)
  limit = @workload.transactions[id].limit
  request = Waiter { transaction: id, mode: action.mode(), since: @now, limit }
  match @locks.request(row_id, request) {
    :granted => @start_running(id)
    :waiting => @note(id, :queued(statement.line, row_id))
    :deadlock(rival) if retries_used < @workload.template_of(id).max_retries =>
      @retry(id, statement.line, rival)
    :deadlock(_) => @end(id, :rolled_back(statement.line, :deadlock))
  }
}

fn Engine.start_running(edit self, id: TransactionId) {
  (statement, _) = @workload.step(id, @progress[id].statement)
  to = @now + statement.ticks
  @run.history.spans[id].push(Span { to, activity: :running(statement.line) })
  @schedule(to, :finish, id)
}

// A statement takes effect when its time is up.
fn Engine.finish_statement(edit self, id: TransactionId) {
  claim if (old @locks).is_settled() { @locks.is_settled() }

  // Only a `release` lets go of a row early, and only of its own.
  spec step = (old @workload).step(id, (old @progress)[id].statement)
  claim before Engine.release(_, by, _, row_id) {
    by == id and step.1 == row_id and step.0.kind is :release(_)
  }

  // A try that goes on can still put every row back as it found it.
  claim if Engine.end never called {
    every row_id, before in old @run.rows {
      as_found(@progress[id].undo, row_id, @run.rows[row_id])
        == as_found((old @progress)[id].undo, row_id, before)
    }
  }

  (statement, row) = @workload.step(id, @progress[id].statement)
  match statement.kind {
    :work => {}
    :release(_) => @release(id, statement.line, row else panic("a release has a row"))
    :access(_, action) => {
      row_id = row else panic("an access has a row")
      if not @locks.locks[row_id].allows(id, action.mode()) {
        panic("a statement ran without its lock")
      }

      @record(id, :used(@progress[id].statement, row_id))
      if action.is_change() { @progress[id].undo.push((row_id, @run.rows[row_id])) }
      action.apply(edit @run.rows[row_id], @workload.transactions[id].copy_number) catch e {
        return @end(id, :rolled_back(statement.line, :refused(e)))
      }

      @note(id, :finished(statement.line, row_id, @run.rows[row_id]))
    }
  }

  @progress[id].statement += 1
  if @progress[id].statement < @workload.template_of(id).statements.size {
    @schedule(@now, :begin, id)
  } else if @workload.template_of(id).rollback_line is some(line) {
    @end(id, :rolled_back(line, :requested))
  } else {
    @end(id, :committed)
  }
}

fn Engine.release(edit self, id: TransactionId, line: Size, row_id: RowId) {
  claim if (old @locks).is_settled() { @locks.is_settled() }

  // The lock is passed on by the same rule as at a commit, and no other lock is touched.
  claim (Engine.pass_on called) == (old @locks).locks[row_id].holders.has(id)
  claim before Engine.pass_on(_, row, by) { row == row_id and by == id }
  claim @locks.differs_only_at(row_id, old @locks)

  if not @locks.release(row_id, id) { return @note(id, :not_held(line, row_id)) }
  @record(id, :released(line, row_id))
  @note(id, :released(line, row_id))
  @pass_on(row_id, id)
}

// Undoes a try that has lost a deadlock, and starts the next one after its pause.
fn Engine.retry(edit self, id: TransactionId, line: Size, rival: TransactionId) {
  proved require @run.retries_of(id) < @workload.retries_allowed(id)
  claim if (old @locks).is_settled() { @locks.is_settled() }

  // The lost try's changes are all taken back, and can't be taken back a second time.
  claim every row_id, before in old @run.rows {
    @run.rows[row_id] == as_found((old @progress)[id].undo, row_id, before)
  }

  claim @progress[id].undo.is_empty()

  // The kth retry begins at the first statement, k pauses from now.
  claim @run.retries_of(id) == (old @run).retries_of(id) + 1 and @progress[id].statement == 0
  claim any event in @events.items() {
    event.transaction == id
      and event.phase is :begin
      and event.tick == @now + @run.retries_of(id) * @workload.template_of(id).pause
  }

  (waiting_at, _) = @workload.step(rival, @progress[rival].statement)
  @end_try(id, :rolled_back(line, :deadlock))

  retries_used = @progress[id].retries_used + 1
  start = @now + retries_used * @workload.template_of(id).pause
  ticks_lost = start - @progress[id].start
  @run.retries.push(Retry { transaction: id, line, rival_line: waiting_at.line, ticks_lost })
  @progress[id] = Progress { start, retries_used }
  @schedule(start, :begin, id)
}

fn Engine.end(edit self, id: TransactionId, ending: Ending) {
  claim if (old @locks).is_settled() { @locks.is_settled() }

  @run.outcomes.push(Outcome { transaction: id, tick: @now, ending })
  @end_try(id, ending)
}

fn Engine.end_try(edit self, id: TransactionId, ending: Ending) {
  claim if (old @locks).is_settled() { @locks.is_settled() }

  undo = replace(edit @progress[id].undo, [])
  if ending is not :committed {
    for at, (row_id, before) in reverse undo {
      invariant @run.rows.size == (old @run.rows).size
      invariant every each_id, current in old @run.rows {
        @run.rows[each_id] == as_found(undo[at..], each_id, current)
      }

      @run.rows[row_id] = before
    }
  }

  @record(id, :ended(ending is :committed))
  @note(id, :ended(ending))
  freed = @locks.release_all(id)
  for at, row_id in freed {
    invariant if (old @locks).is_settled() {
      every row, lock in @locks.locks { lock.is_settled() or freed[at..].has(row) }
    }

    @pass_on(row_id, id)
  }
}

// Gives a lock to its waiters, if any of them can have it now that `by` has let go.
fn Engine.pass_on(edit self, row_id: RowId, by: TransactionId) {
  // A lock that has freed up goes to the candidate that the policy chooses, and to nobody else.
  spec freed = (old @locks).locks[row_id]
  claim if not freed.is_settled() {
    chosen = decide(@policy, old @locks, freed.queue, @now).grant
    @locks.locks[row_id].is_held_by(members(chosen, freed.queue))
  }

  // One that's still held gets no new holder, but its only holder isn't left waiting to write.
  claim if freed.is_settled() { @locks.locks[row_id].holders == freed.holders }
  claim every waiter in freed.queue {
    if freed.holders.size == 1 and freed.holders.has(waiter.transaction) {
      @locks.locks[row_id].allows(waiter.transaction, :writing)
    }
  }

  claim @locks.locks[row_id].is_settled() and @locks.differs_only_at(row_id, old @locks)

  lock = @locks.locks[row_id]
  if lock.queue.is_empty() { return }
  if lock.holders.is_empty() {
    decision = decide(@policy, @locks, lock.queue, @now)
    reason = if @is_traced { decision.counted_reason(@locks, lock.queue) } else { decision.reason }
    @hand_over(row_id, decision.grant, Handover { tick: @now, by, reason })
  } else if lock.find_upgrade() is some(at) {
    @hand_over(row_id, :writer(at), Handover { tick: @now, by, reason: :upgrade })
  }
}

fn Engine.hand_over(edit self, row_id: RowId, grant: Grant, handover: Handover) {
  claim @locks.locks[row_id].is_held_by(members(grant, (old @locks).locks[row_id].queue))
  claim if grant is :writer(_) { @locks.locks[row_id].mode is :writing }
  claim @locks.differs_only_at(row_id, old @locks)

  @run.history.handovers[row_id].push(handover)
  winners = @locks.hand_over(row_id, grant)
  for winner in winners {
    wait = Wait { transaction: winner.transaction, row: row_id, from: winner.since, to: @now }
    @run.history.waits.push(wait)
  }

  for winner in winners {
    id = winner.transaction
    @run.history.spans[id].push(Span { to: @now, activity: :waiting(row_id) })
    @note(id, :granted(row_id, @now - winner.since, handover.reason))
    @start_running(id)
  }
}
