// Who gets a lock that has freed up.
//
// The candidates are each waiting writer on its own, and the waiting readers as one batch. A batch
// of only some readers could never block more transactions than that one.
import ./blocking { blocked_by, blocks_this_many }
import ./lock { Grant, Tick, TransactionId, Waiter, is_granted, members }
import ./lock_table { LockTable }

pub table Policy | label: Str {
  most_blocking  | "most-blocking order"
  first_come     | "first-come order"
}

// Why a waiter got its lock. An only candidate is bound to block the most, so it has no count,
// which could take long to find. An upgrade is when the last reader goes on to write, and isn't a
// choice.
pub type Reason = came_first | reached_limit | blocks_most(blocked: Size) | only_candidate | upgrade

pub data Decision { grant: Grant, reason: Reason }

// Chooses among the waiters for a lock that nobody holds.
pub fn decide(policy: Policy, locks: LockTable, queue: [Waiter], now: Tick) -> Decision {
  require not queue.is_empty()

  // Somebody gets the lock, and only a waiter who asked to write gets it as a writer.
  claim any at in 0..queue.size { is_granted(result.grant, queue, at) }
  claim if result.grant is :writer(at) { queue[at].mode is :writing }

  // Nobody gets it ahead of an earlier waiter who has reached its limit.
  claim every later in 0..queue.size, earlier in 0..later {
    if is_granted(result.grant, queue, later)
        and queue[earlier].since + queue[earlier].limit <= now {
      is_granted(result.grant, queue, earlier)
    }
  }

  // If anyone has reached its limit, then such a waiter is among those who get it.
  claim if policy is :most_blocking and queue.any(waiter => waiter.since + waiter.limit <= now) {
    any at in 0..queue.size {
      is_granted(result.grant, queue, at) and queue[at].since + queue[at].limit <= now
    }
  }

  // Otherwise it goes to the candidate that's blocking the most, and in a tie to the earliest.
  claim if policy is :most_blocking and queue.all(waiter => now < waiter.since + waiter.limit) {
    (result.reason is :blocks_most(blocked) and is_best(locks, queue, result.grant, blocked))
      or (result.reason is :only_candidate and is_only_candidate(queue, result.grant))
  }

  // In first-come order, nobody is passed at all.
  claim if policy is :first_come {
    every later in 0..queue.size, earlier in 0..later {
      if is_granted(result.grant, queue, later) { is_granted(result.grant, queue, earlier) }
    }
  }

  // A batch has every reader up to the first writer that it may not pass.
  claim if result.grant is :readers(end) and end != queue.size {
    queue[end].mode is :writing
      and (policy is :first_come or queue[end].since + queue[end].limit <= now)
  }

  // The reason that's reported is the real one.
  claim (result.reason is :came_first) == (policy is :first_come)
  claim (result.reason is :reached_limit)
    == (policy is :most_blocking and queue.any(waiter => waiter.since + waiter.limit <= now))

  match policy {
    :first_come => Decision { grant: first_in_line(queue), reason: :came_first }
    :most_blocking => if first_at_limit(queue, now) is some(grant) {
      Decision { grant, reason: :reached_limit }
    } else if queue.size == 1 or queue.all(waiter => waiter.mode is :reading) {
      Decision { grant: first_in_line(queue), reason: :only_candidate }
    } else {
      most_blocking(locks, queue)
    }
  }
}

// Returns the reason as a trace gives it, which is with a count even for an only candidate.
pub fn Decision.counted_reason(self, locks: LockTable, queue: [Waiter]) -> Reason {
  claim @reason is :only_candidate or result == @reason
  claim if @reason is :only_candidate and is_only_candidate(queue, @grant) {
    result is :blocks_most(blocked) and is_best(locks, queue, @grant, blocked)
  }

  if @reason is :only_candidate { most_blocking(locks, queue).reason } else { @reason }
}

// Whether the grant is to a candidate that blocks this many, and each other candidate blocks fewer,
// or as many but asked later.
pub spec fn is_best(locks: LockTable, queue: [Waiter], grant: Grant, blocked: Int) -> Bool {
  is_candidate(queue, grant) and is_blocking(locks, queue, grant, blocked) and every rival: Grant {
    if is_candidate(queue, rival) {
      any count: Size {
        is_blocking(locks, queue, rival, count)
          and (count < blocked or (count == blocked and place(queue, grant) <= place(queue, rival)))
      }
    }
  }
}

// The count is the size of one set for the whole batch, so a transaction that's behind several of
// its readers is counted once.
spec fn is_blocking(locks: LockTable, queue: [Waiter], candidate: Grant, count: Int) -> Bool {
  blocks_this_many(locks, members(candidate, queue).map(member => member.transaction), count)
}

// A batch has its first reader's place in the queue.
pub spec fn place(queue: [Waiter], candidate: Grant) -> Int {
  match candidate {
    :writer(at) => at
    :readers(_) => queue.find_where(waiter => waiter.mode is :reading) else queue.size
  }
}

pub spec fn is_candidate(queue: [Waiter], grant: Grant) -> Bool {
  match grant {
    :writer(at) => at < queue.size and queue[at].mode is :writing
    :readers(end) => end == queue.size and queue.any(waiter => waiter.mode is :reading)
  }
}

pub spec fn is_only_candidate(queue: [Waiter], grant: Grant) -> Bool {
  every rival: Grant { is_candidate(queue, rival) == (rival == grant) }
}

fn first_in_line(queue: [Waiter]) -> Grant {
  if queue[0].mode is :writing { return :writer(0) }
  :readers(queue.find_where(waiter => waiter.mode is :writing) else queue.size)
}

// A reader brings the other readers along, but not past a writer who has reached its limit too.
fn first_at_limit(queue: [Waiter], now: Tick) -> Grant? {
  first = try queue.find_where(waiter => is_at_limit(waiter, now))
  if queue[first].mode is :writing { return :writer(first) }
  end = queue.find_where(waiter => waiter.mode is :writing and is_at_limit(waiter, now))
  :readers(end else queue.size)
}

fn is_at_limit(waiter: Waiter, now: Tick) -> Bool { now - waiter.since >= waiter.limit }

fn most_blocking(locks: LockTable, queue: [Waiter]) -> Decision {
  claim result.reason is :blocks_most(blocked) and is_best(locks, queue, result.grant, blocked)

  first_reader = queue.find_where(waiter => waiter.mode is :reading)
  counts = count_blocked(locks, queue)
  var best: Grant? = none, most = 0
  for at, waiter in queue {
    invariant (best is none) == (at == 0)
    invariant if best is some(grant) {
      is_candidate(queue, grant)
        and place(queue, grant) < at
        and most == counts[place(queue, grant)]
    }

    invariant every rival: Grant {
      if best is some(grant) and is_candidate(queue, rival) and place(queue, rival) < at {
        counts[place(queue, rival)] < most
          or (counts[place(queue, rival)] == most and place(queue, grant) <= place(queue, rival))
      }
    }

    if waiter.mode is :reading and at != first_reader { continue }
    candidate: Grant = if waiter.mode is :writing { :writer(at) } else { :readers(queue.size) }
    if best is none or counts[at] > most { (best, most) = (candidate, counts[at]) }
  }

  Decision { grant: best else panic("someone is waiting"), reason: :blocks_most(most) }
}

// Returns the number that each candidate is blocking, by its place in the queue.
fn count_blocked(locks: LockTable, queue: [Waiter]) -> List<Size> {
  claim result.size == queue.size
  claim every candidate: Grant {
    if is_candidate(queue, candidate) {
      is_blocking(locks, queue, candidate, result[place(queue, candidate)])
    }
  }

  prove every at, waiter in queue {
    members(:writer(at), queue).map(member => member.transaction) == [waiter.transaction]
  }

  var counts = blocking.count_for_writers(locks, queue)
  if queue.find_where(waiter => waiter.mode is :reading) is some(first_reader) {
    counts[first_reader] = blocked_by(locks, readers_of(queue)).size
    prove is_blocking(locks, queue, :readers(queue.size), counts[first_reader])
  }

  counts
}

fn readers_of(queue: [Waiter]) -> List<TransactionId> {
  claim every id: TransactionId {
    result.has(id) == queue.any(waiter => waiter.mode is :reading and waiter.transaction == id)
  }

  queue.filter(waiter => waiter.mode is :reading).map(reader => reader.transaction)
}
