// The pieces that waiting is cut into, before it's charged to statements.
import ./lock_table { RowId }
import ./ruler { Position }

// Part of the script that a holder ran while a fixed number of transactions were behind one of its
// rows, directly or not. It's in positions and not in ticks of the clock, so that a holder's own
// wait doesn't end the stretch of every row that it holds.
pub data Stretch { row: RowId, from: Position, to: Position, waiters: Int }

pub spec fn Stretch.is_real(self) -> Bool { @waiters > 0 and @from < @to }

pub spec fn total_ticks(stretches: [Stretch]) -> Int {
  stretches.sum(stretch => stretch.waiters * (stretch.to - stretch.from))
}
