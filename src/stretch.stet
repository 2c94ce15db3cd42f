// The pieces that waiting is cut into, before it's charged to statements.
import ./lock_table { RowId }
import ./ruler { Position, Ruler }

// Part of the script that a holder ran while a fixed number of transactions were behind one of its
// rows, directly or not. It's in positions and not in ticks of the clock, so that a holder's own
// wait doesn't end the stretch of every row that it holds.
pub data Stretch { row: RowId, from: Position, to: Position, waiters: Int }

pub spec fn Stretch.is_real(self) -> Bool { @waiters > 0 and @from < @to }

pub spec fn total_ticks(stretches: [Stretch]) -> Int {
  stretches.sum(stretch => stretch.waiters * (stretch.to - stretch.from))
}

// The ticks of waiting that fall between two positions.
pub spec fn Stretch.ticks_between(self, from: Int, to: Int) -> Int {
  @waiters * max(min(@to, to) - max(@from, from), 0)
}

// The ticks that were waited behind a row while a line ran, or with no row, behind any.
pub spec fn ticks_behind(stretches: [Stretch], ruler: Ruler, line: Size, row: Int?) -> Int {
  if line >= ruler.ends.size { return 0 }
  stretches.sum(stretch => if row is none or row == stretch.row {
    stretch.ticks_between(ruler.start(line), ruler.ends[line])
  } else {
    0
  })
}
