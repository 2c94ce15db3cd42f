// Checks that letting go of rows early did no harm in a run. A transaction that keeps its locks to
// the end can't do any, so a workload with no `release` has no journal, and nothing to check.
import ./engine { Deed, Run }
import ./lock { TransactionId }
import ./lock_table { RowId }
import ./policy { Policy }
import ./workload { Workload }

pub data UnsafeRelease { policy: Policy, message: Text }

pub fn check(workload: Workload, run: Run, policy: Policy) {
  if not workload.has_release() { return }
  if find_leak(workload, run.journal) is some(message) { fail UnsafeRelease { policy, message } }
}

// A change whose try hasn't ended. The line is where it was last released.
data OpenChange { by: TransactionId, release_line: Size? = none }
data Sighting { witness: TransactionId, row: RowId, line: Size }

// Describes the first try that was undone after another transaction had seen one of its changes.
fn find_leak(workload: Workload, journal: [(TransactionId, Deed)]) -> Text? {
  var open = List<OpenChange?>.filled(workload.row_names.size, none)
  var seen = Map<TransactionId, Sighting>()  // It's by the transaction whose change was seen.
  for (id, deed) in journal {
    match deed {
      :used(at, row) => {
        if open[row] is some(change) and change.by != id {
          line = change.release_line else panic("nobody else can use a row until it's released")
          seen[change.by] = Sighting { witness: id, row, line }
        }

        if workload.action_at(id, at).is_change() { open[row] = OpenChange { by: id } }
      }
      :released(line, row) => if edit open[row] is some(change) and change.by == id {
        change.release_line = line
      }
      :ended(is_committed) => {
        if seen.swap_remove(id) is some(Sighting { witness, row, line }) and not is_committed {
          return "{workload.name_of(id)} releases {workload.row_names[row].text()} on line {line}, "
            + "and is rolled back after {workload.name_of(witness)} has seen its change"
        }

        for used in workload.transactions[id].rows {
          if used is some(row) and open[row]?.by == id { open[row] = none }
        }
      }
    }
  }

  none
}
