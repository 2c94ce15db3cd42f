// Charges every tick of waiting to its root cause, which is the statement that's running at the
// head of the chain of waits.
import ./chains
import ./history { History }
import ./holding
import ./lock_table { RowId }
import ./ruler { Ruler }
import ./workload { Workload }

// What one statement of the script is blamed for. Of the rows that its transaction was holding,
// `mostly_holding` is the one that accounts for the most of those ticks.
pub data Charge { line: Size, ticks: Int, mostly_holding: RowId }

// Returns the statements that caused any waiting, worst first.
pub fn rank_statements(workload: Workload, history: History) -> List<Charge> {
  claim result.sum(charge => charge.ticks) == history.waits.sum(wait => wait.to - wait.from)
  claim every at in 1..result.size { result[at - 1].ticks >= result[at].ticks }

  // No charge can cancel out another.
  claim every charge in result { charge.ticks > 0 }
  claim result.all_distinct(charge => charge.line)

  ruler = Ruler.new(workload.templates)
  stretches = chains.follow(history, ruler)
  holding.charge_lines(stretches, ruler).sorted_by(charge => (-charge.ticks, charge.line))
}
