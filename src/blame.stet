// Charges every tick of waiting to its root cause, which is the statement that's running at the
// head of the chain of waits.
//
// ruler.stet lays the script out end to end. chains.stet cuts the waiting into
// stretches of the script, each behind one row. holding.stet then adds those up by statement.
import ./chains
import ./history { History }
import ./holding
import ./lock_table { RowId }
import ./ruler { Ruler }
import ./stretch { Stretch, ticks_behind }
import ./workload { Workload }

// What one statement of the script is blamed for. Of the rows that its transaction was holding,
// `mostly_holding` is the one that accounts for the most of those ticks.
pub data Charge { line: Size, ticks: Int, mostly_holding: RowId }

// Whether the statement's ticks by row add up to its charge, and none of them is negative.
pub spec fn Charge.is_sum_of_rows(self, stretches: [Stretch], ruler: Ruler) -> Bool {
  every row_count: Size {
    by_row = range_list(0, row_count).map(row => ticks_behind(stretches, ruler, @line, row))
    if stretches.all(stretch => stretch.row < row_count) {
      by_row.sum() == @ticks and every ticks in by_row { ticks >= 0 }
    }
  }
}

// Whether every other row has fewer of the statement's ticks, or as many but a higher number.
pub spec fn Charge.has_worst_row(self, stretches: [Stretch], ruler: Ruler) -> Bool {
  most = ticks_behind(stretches, ruler, @line, @mostly_holding)
  every row: RowId {
    ticks = ticks_behind(stretches, ruler, @line, row)
    ticks < most or (ticks == most and @mostly_holding <= row)
  }
}

// Returns the statements that caused any waiting, worst first.
pub fn rank_statements(workload: Workload, history: History) -> List<Charge> {
  claim result.sum(charge => charge.ticks) == history.waits.sum(wait => wait.to - wait.from)
  claim every at in 1..result.size { result[at - 1].ticks >= result[at].ticks }

  // No charge can cancel out another.
  claim every charge in result { charge.ticks > 0 }
  claim result.all_distinct(charge => charge.line)

  // Each charge agrees with its split by row, though that's never written out.
  spec laid_out = Ruler.new(workload.templates)
  spec waiting = chains.follow(history, laid_out)
  claim every charge in result {
    charge.is_sum_of_rows(waiting, laid_out) and charge.has_worst_row(waiting, laid_out)
  }

  if history.waits.is_empty() { return [] }
  ruler = Ruler.new(workload.templates)
  stretches = chains.follow(history, ruler)
  holding.charge_lines(stretches, ruler).sorted_by(charge => (-charge.ticks, charge.line))
}
