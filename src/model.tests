// A slow, plain model of the rules in SPEC.md and NOTES.md, which goes one tick at a time. It calls
// none of the engine's code.
import random

pub type Op = look | check | hold | add | set | insert | delete | work | release
pub data Step { op: Op, row: Int, ticks: Int }

pub fn Step.is_change(self) -> Bool { @op is :add | :set | :insert | :delete }

pub data Job {
  start: Int,
  limit: Int,
  steps: List<Step>,
  commits: Bool,
  retry: Int = 0,
  pause: Int = 1,
}

pub const row_count = 7

pub type Shape = mixed | layered | retrying | releasing

pub fn random_jobs(shape: Shape, seed: u64) -> List<Job> {
  match shape {
    :mixed => mixed_jobs(seed)
    :layered => layered_jobs(seed)
    :retrying => retrying_jobs(seed)
    :releasing => releasing_jobs(seed)
  }
}

// Few rows and close starts make for long queues, chains and ties.
fn mixed_jobs(seed: u64) -> List<Job> {
  var rng = random.new(seed), jobs = List<Job>()
  ops: List<Op> = [:look, :look, :look, :check, :hold, :add, :add, :set, :insert, :delete, :work]
  locks_in_order = rng.below(2) == 0  // That way, fewer of them end in a deadlock.
  for _ in 0..2 + rng.below(12) {
    var steps = List.filled_by(1 + rng.below(4), _ => Step {
      op: ops[rng.below(ops.size)],
      row: rng.below(4),
      ticks: 1 + rng.below(4),
    })

    if locks_in_order { steps.sort_by(step => step.row) }
    limit = if rng.below(3) == 0 { rng.below(10) } else { 1_000 }
    jobs.push(Job { start: rng.below(12), limit, steps, commits: rng.below(8) > 0 })
  }

  jobs
}

// Mixed jobs with retries. Many begin by sharing a row, which makes for deadlocks that come back.
fn retrying_jobs(seed: u64) -> List<Job> {
  var rng = random.new(~seed), jobs = mixed_jobs(seed)
  for edit job in jobs {
    job.retry = rng.below(4)
    job.pause = 1 + rng.below(4)
    if rng.below(3) > 0 {
      job.steps.insert(0, Step { op: :look, row: rng.below(4), ticks: 1 + rng.below(4) })
    }
  }

  jobs
}

// Jobs that let go of rows once they've used all that they need, and then work on. One that's going
// to roll back keeps the rows that it has changed.
fn releasing_jobs(seed: u64) -> List<Job> {
  var rng = random.new(seed ^ 1), jobs = retrying_jobs(seed)
  for edit job in jobs {
    for _ in 0..rng.below(3) {
      row = job.steps[rng.below(job.steps.size)].row
      if job.commits or not job.steps.any(step => step.row == row and step.is_change()) {
        job.steps.push(Step { op: :release, row, ticks: 1 + rng.below(3) })
      }
    }

    job.steps.push(Step { op: :work, row: 0, ticks: 1 + rng.below(6) })
  }

  jobs
}

// Jobs that let go of rows at any point, whatever harm that does.
pub fn reckless_jobs(seed: u64) -> List<Job> {
  var rng = random.new(seed ^ 1), jobs = retrying_jobs(seed)
  if rng.below(2) == 0 { return crossing_jobs(seed) }
  jobs.truncate(6)
  for edit job in jobs {
    for _ in 0..rng.below(4) {
      at = rng.below(job.steps.size)
      release = Step { op: :release, row: job.steps[at].row, ticks: 1 + rng.below(3) }
      job.steps.insert(at + 1, release)
    }
  }

  jobs
}

// Jobs that seldom roll back, and let go of most rows at once, so that their changes cross.
fn crossing_jobs(seed: u64) -> List<Job> {
  var rng = random.new(seed), jobs = List<Job>()
  ops: List<Op> = [:look, :check, :add, :add, :set]
  for _ in 0..2 + rng.below(4) {
    var steps = List<Step>()
    for _ in 0..2 + rng.below(2) {
      step = Step { op: ops[rng.below(ops.size)], row: rng.below(3), ticks: 1 + rng.below(3) }
      steps.push(step)
      if rng.below(4) > 0 { steps.push(Step { ..step, op: :release }) }
    }

    jobs.push(Job { start: rng.below(6), limit: 1_000, steps, commits: true })
  }

  jobs
}

// The rows form a binary tree, whose root is held for a long time. Each job takes a row, often to
// share, and then asks for its parent. So many paths lead to the same waiter when the root frees
// up.
fn layered_jobs(seed: u64) -> List<Job> {
  var rng = random.new(seed)
  hold_root = Step { op: :hold, row: 0, ticks: 12 }
  var jobs: List<Job> = [Job { start: 0, limit: 1_000, steps: [hold_root], commits: true }]
  for row in 1..row_count {
    is_shared = rng.below(3) < if row <= 2 { 1 } else { 2 }
    for _ in 0..if is_shared { 2 + rng.below(2) } else { 1 } {
      own = Step { op: if is_shared { :look } else { :add }, row, ticks: 1 + rng.below(3) }
      parent = Step {
        op: if rng.below(3) > 0 { :look } else { :add },
        row: (row - 1) / 2,
        ticks: 1,
      }

      jobs.push(Job { start: 0, limit: 1_000, steps: [own, parent], commits: true })
    }

    for _ in 0..rng.below(4) {
      behind = Step { op: :set, row, ticks: 1 }
      jobs.push(Job { start: 1 + rng.below(6), limit: 1_000, steps: [behind], commits: true })
    }
  }

  jobs
}

// Changes a row as the step does, or returns false if the step is refused.
pub fn perform(step: Step, id: Int, edit rows: List<Int?>) -> Bool {
  value = rows[step.row]
  match (step.op, value) {
    (:look | :hold | :work | :release, _) => {}
    (:check, some(n)) => return n < 20
    (:add, some(n)) => rows[step.row] = n + 7
    (:set, some(_)) | (:insert, none) => rows[step.row] = id
    (:delete, some(_)) => rows[step.row] = none
    else => return false
  }

  true
}

data Request { id: Int, row: Int, writes: Bool, since: Int }

// A job takes a new turn at a row each time that it locks it afresh.
data Hold { id: Int, turn: Int, row: Int, writes: Bool }

fn Hold.key(self) -> (Int, Int, Int) { (@id, @turn, @row) }

data Snapshot { requests: List<Request>, holds: List<Hold>, steps: List<Int> }
data Use { id: Int, try_number: Int, step: Step }
pub data End { id: Int, tick: Int, committed: Bool }

// A try that was undone, with the job and step of the loser and of its rival.
pub data Undone { loser: (Int, Int), rival: (Int, Int), start: Int, next_start: Int }

pub data Model {
  jobs: List<Job>,
  is_first_come: Bool,
  now: Int = 0,
  rows: List<Int?> = List<Int?>.filled(row_count, 1),
  steps: List<Int>,                       // The step that each job has reached.
  tries: List<Int>,                       // The try that it's on, from 1.
  begins: List<Int?>,                     // When it asks for that step's lock.
  finishes: List<Int?>,                   // When that step is done.
  drafts: Map<(Int, Int), Int?> = Map(),  // What each job would commit to each row.
  holds: List<Hold> = [],
  requests: List<Request> = [],
  upgrades: List<(Int, Int, Int)> = [],  // The turns that waited to write a row that they'd read.
  releases: List<(Int, Int, Int)> = [],  // Each job, turn and row, in the order that they let go.
  lent: Map<(Int, Int), Int?> = Map(),  // How each job found a row that it changed and released.
  seen: Set<Int> = Set(),  // The jobs whose lent rows another has used.
  has_leaked: Bool = false,  // Whether such a job was then undone. If so, the rows mean nothing.
  uses: List<Use> = [],  // Each check and change, in order.
  ends: List<End> = [],
  undone: List<Undone> = [],
  snapshots: List<Snapshot> = [],
  handovers: Int = 0,           // The times that a lock with waiters freed up.
  handovers_at_limit: Int = 0,  // Those at which any of the waiters had reached its limit.

  // Each candidate that lost, but would have won if every path to a transaction had counted.
  overcounted: List<List<Request>> = [],
}

pub fn run_model(jobs: [Job], is_first_come: Bool) -> Model {
  var model = Model {
    jobs,
    is_first_come,
    steps: List.filled(jobs.size, 0),
    tries: List.filled(jobs.size, 1),
    begins: jobs.map(job => some(job.start)),
    finishes: List<Int?>.filled(jobs.size, none),
  }

  while model.ends.size < jobs.size {
    for id in 0..jobs.size {
      if model.finishes[id] == model.now { model.finish(id) }
    }

    for id in 0..jobs.size {
      if model.begins[id] == model.now { model.begin(id) }
    }

    model.snapshots.push(Snapshot {
      requests: model.requests,
      holds: model.holds,
      steps: model.steps,
    })

    model.now += 1
  }

  model
}

fn Model.begin(edit self, id: Int) {
  step = @jobs[id].steps[@steps[id]]
  request = Request { id, row: step.row, writes: step.op is not :look | :check, since: @now }
  others = @holds.filter(hold => hold.row == step.row and hold.id != id)
  is_holder = @holds.any(hold => hold.row == step.row and hold.id == id)
  conflicts = others.any(hold => hold.writes or request.writes)
  if step.op is :work | :release {
    @finishes[id] = @now + step.ticks
  } else if not conflicts and (is_holder or not @requests.any(other => other.row == step.row)) {
    @grant(request)
  } else if others.any(hold => @waits_for(hold.id, id)) {
    if @tries[id] <= @jobs[id].retry { @try_again(id, others) } else { @end(id, false) }
  } else {
    if is_holder { @upgrades.push((id, @turn_at(id, step.row), step.row)) }
    @requests.push(request)
  }
}

fn Model.try_again(edit self, id: Int, holds: [Hold]) {
  rival = holds.map(hold => hold.id).filter(holder => @waits_for(holder, id)).min()
    else panic("it's a deadlock")
  start = @undone.last_where(earlier => earlier.loser.0 == id)?.next_start else @jobs[id].start
  next_start = @now + @tries[id] * @jobs[id].pause
  @undone.push(Undone { loser: (id, @steps[id]), rival: (rival, @steps[rival]), start, next_start })

  @let_go(id, false)
  @steps[id] = 0
  @begins[id] = next_start
  @tries[id] += 1
}

fn Model.turn_at(self, id: Int, row: Int) -> Int {
  @releases.count(release => release.0 == id and release.2 == row)
}

fn Model.grant(edit self, request: Request) {
  @requests.retain(other => other.id != request.id)
  @holds.push(Hold {
    id: request.id,
    turn: @turn_at(request.id, request.row),
    row: request.row,
    writes: request.writes,
  })

  @finishes[request.id] = @now + @jobs[request.id].steps[@steps[request.id]].ticks
}

fn Model.finish(edit self, id: Int) {
  step = @jobs[id].steps[@steps[id]]
  if step.op is :release { @release(id, step.row) }
  for (job, row), _ in @lent {
    if job != id and row == step.row and step.op is not :work | :release { @seen.add(job) }
  }

  if step.op is :check or step.is_change() { @uses.push(Use { id, try_number: @tries[id], step }) }
  var view = copy @rows
  for (job, row), value in @drafts {
    if job == id { view[row] = value }
  }

  if not perform(step, id, edit view) { return @end(id, false) }
  if step.is_change() { @drafts[(id, step.row)] = view[step.row] }
  @steps[id] += 1
  if @steps[id] == @jobs[id].steps.size { @end(id, @jobs[id].commits) } else { @begins[id] = @now }
}

fn Model.end(edit self, id: Int, committed: Bool) {
  for (job, row), value in @drafts {
    if committed and job == id { @rows[row] = value }
  }

  @ends.push(End { id, tick: @now, committed })
  @let_go(id, committed)
}

fn Model.let_go(edit self, id: Int, committed: Bool) {
  for (job, row), value in @lent {
    if not committed and job == id { @rows[row] = value }
  }

  if not committed and @seen.has(id) { @has_leaked = true }
  @seen.swap_remove(id)
  @lent.retain((key, _) => key.0 != id)
  @drafts.retain((key, _) => key.0 != id)
  @unlock(@holds.filter(hold => hold.id == id))
}

// Whoever gets the row next finds it as the job left it.
fn Model.release(edit self, id: Int, row: Int) {
  if @drafts.swap_remove((id, row)) is some(draft) {
    if not @lent.has((id, row)) { @lent[(id, row)] = @rows[row] }
    @rows[row] = draft
  }

  @unlock(@holds.filter(hold => hold.id == id and hold.row == row))
}

fn Model.unlock(edit self, holds: [Hold]) {
  for hold in holds { @releases.push_unique(hold.key()) }
  @holds.retain(hold => not holds.has(hold))
  for row in 0..row_count {
    for winner in @winners(row) { @grant(winner) }
  }
}

fn Model.waits_for(self, waiter: Int, target: Int) -> Bool {
  request = @requests.first_where(each_one => each_one.id == waiter) else return false
  @holds.any(
    hold => hold.row == request.row
      and hold.id != waiter
      and (hold.id == target or @waits_for(hold.id, target))
  )
}

fn Model.blocking(self, candidate: [Request]) -> Int {
  @requests.count(request => candidate.any(member => @waits_for(request.id, member.id)))
}

// The wrong way to count: a transaction is counted again for each path that leads to it.
fn Model.paths_from(self, id: Int) -> Int {
  @requests
    .filter(
      request => request.id != id and @holds.any(hold => hold.id == id and hold.row == request.row)
    )
    .sum(request => 1 + @paths_from(request.id))
}

// Returns how many contests a batch of readers, and how many a writer, lost only because a
// transaction that it blocked along two paths was counted once.
pub fn Model.lost_by_counting_once(self) -> (Int, Int) {
  (@overcounted.count(loser => loser.size > 1), @overcounted.count(loser => loser[0].writes))
}

fn Model.winners(edit self, row: Int) -> List<Request> {
  queue = @requests.filter(request => request.row == row)
  holds = @holds.filter(hold => hold.row == row)
  if queue.is_empty() or not holds.is_empty() {
    return queue.filter(request => holds.all(hold => hold.id == request.id))
  }

  is_at_limit = queue.map(request => @now - request.since >= @jobs[request.id].limit)
  @handovers += 1
  if is_at_limit.has(true) { @handovers_at_limit += 1 }

  is_due = is_at_limit.map(has_reached => @is_first_come or has_reached)
  if is_due.find(true) is some(first) {
    if queue[first].writes { return [queue[first]] }
    var batch = List<Request>()
    for at, request in queue {
      if request.writes and is_due[at] { break }
      if not request.writes { batch.push(request) }
    }

    return batch
  }

  readers = queue.filter(request => not request.writes)
  candidates = queue.map(request => if request.writes { [request] } else { copy readers })
  scores = candidates.map(candidate => @blocking(candidate))
  most = scores.max() else panic("someone is waiting")

  // No smaller batch of readers would have done better.
  for subset in 1..1 << readers.size {
    batch = readers.filter(reader => (subset >> (readers.find(reader) else 0)) % 2 == 1)
    expect @blocking(batch) <= most
  }

  best = candidates[scores.find(most) else panic("it's one of them")]
  by_paths = candidates.min_by(candidate => -candidate.sum(member => @paths_from(member.id)))
  if by_paths is some(loser) and loser != best { @overcounted.push(loser) }
  best
}

// Whether no order of the committed jobs agrees with the order that they checked and changed rows.
pub fn Model.has_circle(self) -> Bool {
  var left = @ends.filter(end => end.committed).map(end => end.id)
  while not left.is_empty() {
    kept = @uses.filter(use => left.has(use.id) and use.try_number == @tries[use.id])
    first = left.find_where(id => not follows_another(kept, id)) else return true
    left.remove(first)
  }

  false
}

fn follows_another(uses: [Use], id: Int) -> Bool {
  for at, use in uses {
    if use.id == id
        and uses[..at].any(
          earlier => earlier.id != id
            and earlier.step.row == use.step.row
            and (earlier.step.is_change() or use.step.is_change())
        ) {
      return true
    }
  }

  false
}

pub fn Model.ticks_waited(self) -> Int { @snapshots.sum(snapshot => snapshot.requests.size) }

pub fn Model.ticks_waited_by(self, id: Int) -> Int {
  @snapshots.count(snapshot => snapshot.requests.any(request => request.id == id))
}

// Returns the ticks blamed by job, step and the row that the job was holding.
pub fn Model.blame(self) -> Map<(Int, Int, Int), Int> {
  var blamed = Map<(Int, Int, Int), Int>()
  for snapshot in @snapshots {
    for request in snapshot.requests {
      var id = request.id, row = request.row
      while snapshot.requests.first_where(other => other.id == id) is some(waiting) {
        row = waiting.row
        id = @last_to_let_go(snapshot.holds.filter(hold => hold.row == row))
      }

      blamed.increment((id, snapshot.steps[id], row))
    }
  }

  blamed
}

// A reader who goes on to wait for the others, in order to write, isn't the one holding things up.
fn Model.last_to_let_go(self, holds: [Hold]) -> Int {
  others = holds.filter(hold => not @upgrades.has(hold.key()))
  if others.is_empty() { return holds[0].id }
  last = @releases.last_where(release => others.any(hold => hold.key() == release))
    else panic("they all let go")
  last.0
}
