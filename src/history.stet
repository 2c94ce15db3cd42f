// What a run leaves behind for working out who was to blame. Times run from `from` up to `to`.
import ./lock { Tick, TransactionId }
import ./lock_table { RowId }
import ./policy { Reason }

pub data Wait { transaction: TransactionId, row: RowId, from: Tick, to: Tick } where from <= to

// A span starts where the one before it ends, or where its try starts. A pause has none, since
// a transaction that holds no locks keeps nobody waiting.
pub data Span { to: Tick, activity: Activity }
pub type Activity = running(line: Size) | waiting(row: RowId)

// A lock passed to waiters, because `by` released it or ended a try.
pub data Handover { tick: Tick, by: TransactionId, reason: Reason }

// The waits are in the order that they ended. There's a list of spans for each transaction, and of
// handovers for each row, both in time order.
pub data History { waits: List<Wait>, spans: List<List<Span>>, handovers: List<List<Handover>> }

pub fn History.new(row_count: Size, transaction_count: Size) -> History {
  History {
    waits: [],
    spans: List.filled(transaction_count, []),
    handovers: List.filled(row_count, []),
  }
}

pub fn History.ticks_waited(self) -> Int { @waits.sum(wait => wait.to - wait.from) }

// Returns the holder who's keeping a row's waiters waiting at this tick.
pub fn History.next_to_pass_on(self, row: RowId, tick: Tick) -> TransactionId {
  handovers = @handovers[row]
  handovers[handovers.partition_point(handover => handover.tick <= tick)].by
}
