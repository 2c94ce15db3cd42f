// The lock on one row: who holds it, and who is waiting for it.

pub type TransactionId = Size
pub type Tick = Int where it >= 0
pub type Mode = reading | writing

// The waiter has reached its limit once it has waited for that many ticks.
pub data Waiter { transaction: TransactionId, mode: Mode, since: Tick, limit: Tick }

// Whom to hand a lock to, by position in its queue: one writer, or every reader before `end`.
pub type Grant = writer(at: Size) | readers(end: Size)

pub spec fn is_granted(grant: Grant, queue: [Waiter], position: Int) -> Bool {
  match grant {
    :writer(at) => position == at
    :readers(end) => 0 <= position < min(end, queue.size) and queue[position].mode is :reading
  }
}

// The waiters whom a grant is to, in the order that they asked.
pub spec fn members(grant: Grant, queue: [Waiter]) -> [Waiter] {
  claim every waiter: Waiter {
    result.has(waiter)
      == any at in 0..queue.size { is_granted(grant, queue, at) and queue[at] == waiter }
  }

  match grant {
    :writer(at) => if at < queue.size { [queue[at]] } else { [] }
    :readers(end) => queue[..min(end, queue.size)].filter(waiter => waiter.mode is :reading)
  }
}

// The queue is in the order of asking. The mode means nothing while there are no holders.
pub type Lock {
  pub readonly mode: Mode = :reading,
  pub readonly holders: Set<TransactionId> = Set(),
  pub readonly queue: List<Waiter> = [],
}
  // A writer never shares a row.
  claim @mode is :reading or @holders.size <= 1

pub fn Lock.new() -> Lock { Lock {} }

pub fn Lock.allows(self, transaction: TransactionId, mode: Mode) -> Bool {
  // Whoever may write a row has it to itself.
  claim if result and mode is :writing { @holders.has(transaction) and @holders.size == 1 }

  @holders.has(transaction) and (mode is :reading or @mode is :writing)
}

pub spec fn Lock.has_waiter(self, transaction: Int) -> Bool {
  @queue.any(waiter => waiter.transaction == transaction)
}

// A lock is settled unless it's free while someone is waiting for it.
pub spec fn Lock.is_settled(self) -> Bool { @queue.is_empty() or not @holders.is_empty() }

// Whether the lock is held by these waiters, in the modes that they asked for, and by nobody else.
pub spec fn Lock.is_held_by(self, winners: [Waiter]) -> Bool {
  every winner in winners { @allows(winner.transaction, winner.mode) }
    and every holder in @holders { winners.any(winner => winner.transaction == holder) }
}

// Whether nobody is in a request's way: there's no other holder, or it's to read a row that it
// holds already, or one that's only being read and has no queue.
pub spec fn Lock.is_clear_for(self, transaction: TransactionId, mode: Mode) -> Bool {
  @holders.is_empty()
    or (@holders.has(transaction) and (mode is :reading or @holders.size == 1))
    or (mode is :reading and @mode is :reading and @queue.is_empty())
}

// The ticks that those in the queue have waited so far.
pub spec fn Lock.ticks_pending(self, now: Int) -> Int { @queue.sum(waiter => now - waiter.since) }

// Takes the lock if that needs no wait. A new reader doesn't join other readers while anyone is
// waiting, or a stream of them could keep the lock from ever freeing up.
pub fn Lock.try_acquire(edit self, transaction: TransactionId, mode: Mode) -> Bool {
  claim result == @allows(transaction, mode)
  claim if (old self).is_clear_for(transaction, mode) { result }

  // A newcomer never passes the queue.
  claim if (old self).is_settled()
      and not @queue.is_empty()
      and not (old @holders).has(transaction) {
    not result
  }

  claim every other: TransactionId {
    @holders.has(other) == ((old @holders).has(other) or (result and other == transaction))
  }

  // No holder loses the right to write.
  claim if old @mode is :writing and not (old @holders).is_empty() { @mode is :writing }
  claim @queue == old @queue
  claim result or identical(self, old self)

  if @allows(transaction, mode) { return true }
  if @is_free_for(transaction) {
    @mode = mode
  } else if mode is :writing or @mode is :writing or not @queue.is_empty() {
    return false
  }

  @holders.add(transaction)
  true
}

pub fn Lock.enqueue(edit self, waiter: Waiter) { @queue.push(waiter) }

pub fn Lock.release(edit self, transaction: TransactionId) { @holders.swap_remove(transaction) }

// Returns the position of the only holder, if that's a reader who is waiting to write.
pub fn Lock.find_upgrade(self) -> Size? {
  if @holders.size != 1 { return none }
  @queue.find_where(waiter => @holders.has(waiter.transaction))
}

// Hands the lock over, and returns the waiters who now hold it.
pub fn Lock.hand_over(edit self, grant: Grant) -> List<Waiter> {
  require match grant {
    :writer(at) => at < @queue.size and @is_free_for(@queue[at].transaction)
    :readers(end) => end <= @queue.size and @holders.is_empty()
  }

  claim every waiter in result { @allows(waiter.transaction, waiter.mode) }
  claim every other: TransactionId {
    @holders.has(other)
      == ((old @holders).has(other) or result.any(waiter => waiter.transaction == other))
  }

  claim result == members(grant, old @queue)
  claim every now: Tick {
    @ticks_pending(now) == (old self).ticks_pending(now) - result.sum(winner => now - winner.since)
  }

  claim match grant {
    :writer(at) => @queue == (old @queue).without(at)
    :readers(end) =>
      @queue == (old @queue)[..end].filter(waiter => waiter.mode is :writing) + (old @queue)[end..]
  }

  match grant {
    :writer(at) => {
      writer = @queue.remove(at)
      @mode = :writing
      @holders.add(writer.transaction)
      [writer]
    }
    :readers(end) => {
      readers = @queue[..end].filter(waiter => waiter.mode is :reading)
      @queue = @queue[..end].filter(waiter => waiter.mode is :writing) + @queue[end..]
      @mode = :reading
      for reader in readers { @holders.add(reader.transaction) }
      readers
    }
  }
}

pub fn Lock.is_free_for(self, transaction: TransactionId) -> Bool {
  @holders.is_empty() or (@holders.size == 1 and @holders.has(transaction))
}
