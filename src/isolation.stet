// Checks that letting go of rows early did no harm in a run. A transaction that keeps its locks to
// the end can't do any, so a workload with no `release` has no journal, and nothing to check.
import graph
import ./engine { Deed, Run }
import ./lock { TransactionId }
import ./lock_table { RowId }
import ./policy { Policy }
import ./row { Row }
import ./workload { Workload }

pub data UnsafeRelease { policy: Policy, message: Text }

// `before` has the rows that the run started from.
pub fn find_unsafe_release(
  workload: Workload,
  before: [Row?],
  run: Run,
  policy: Policy,
) -> UnsafeRelease? {
  if not workload.has_release() { return none }
  harm = find_leak(workload, run.journal) else find_mismatch(workload, before, run)
  UnsafeRelease { policy, message: try harm }
}

// A change whose try hasn't ended. The line is where it was last released.
data OpenChange { by: TransactionId, release_line: Size? = none }
data Sighting { witness: TransactionId, row: RowId, line: Size }

// Describes the first try that was undone after another transaction had seen one of its changes.
fn find_leak(workload: Workload, journal: [(TransactionId, Deed)]) -> Text? {
  var open = List<OpenChange?>.filled(workload.row_names.size, none)
  var seen = Map<TransactionId, Sighting>()  // It's by the transaction whose change was seen.
  for (id, deed) in journal {
    match deed {
      :used(at, row) => {
        if open[row] is some(change) and change.by != id {
          line = change.release_line else panic("nobody else can use a row until it's released")
          seen[change.by] = Sighting { witness: id, row, line }
        }

        if workload.action_at(id, at).is_change() { open[row] = OpenChange { by: id } }
      }
      :released(line, row) => if edit open[row] is some(change) and change.by == id {
        change.release_line = line
      }
      :ended(is_committed) => {
        if seen.swap_remove(id) is some(Sighting { witness, row, line }) and not is_committed {
          return "{workload.name_of(id)} releases {workload.row_names[row].text()} on line {line}, "
            + "and is rolled back after {workload.name_of(witness)} has seen its change"
        }

        for used in workload.transactions[id].rows {
          if used is some(row) and open[row]?.by == id { open[row] = none }
        }
      }
    }
  }

  none
}

// Replays the committed transactions one at a time, and describes the first difference from the
// run.
fn find_mismatch(workload: Workload, before: [Row?], run: Run) -> Text? {
  var rows = copy before
  for id in replay_order(workload, run) {
    transaction = workload.transactions[id]
    for at, statement in workload.template_of(id).statements {
      (:access(_, action), some(row)) = (statement.kind, transaction.rows[at]) else continue
      action.apply(edit rows[row], transaction.copy_number) catch e {
        return "{workload.name_of(id)} commits, but when the commits are replayed one at a time, "
          + "it's rolled back on line {statement.line}: {e.message}"
      }
    }
  }

  for row, name in workload.row_names {
    if rows[row] != run.rows[row] {
      return "{name.text()} ends up different when the commits are replayed one at a time"
    }
  }

  none
}

// Returns the committed transactions, each after those that it has to follow. Those in a circle
// are in the order of committing, which may or may not give the same rows.
fn replay_order(workload: Workload, run: Run) -> List<TransactionId> {
  follows = graph.Graph.from_edges(workload.transactions.size, conflicts(workload, run.journal))
    else panic("the journal only names the workload's transactions")
  ranks = follows.strongly_connected_components().labels
  run.outcomes
    .filter(outcome => outcome.ending is :committed)
    .map(outcome => outcome.transaction)
    .sorted_by(id => ranks[id])
}

// Who changes a row next, and who checks it before then.
data NextUses { changer: TransactionId? = none, checkers: List<TransactionId> = [] }

// Returns pairs of committed transactions, the later one first, that checked or changed a row in an
// order that matters. It goes backward, so that a try's ending is known before its statements.
fn conflicts(workload: Workload, journal: [(TransactionId, Deed)]) -> List<(Int, Int)> {
  var pairs = List<(Int, Int)>(), commits = List.filled(workload.transactions.size, false)
  var next_uses = List.filled(workload.row_names.size, NextUses {})
  for (id, deed) in reverse journal {
    if deed is :ended(is_committed) { commits[id] = is_committed }
    :used(at, row) = deed else continue
    action = workload.action_at(id, at)
    if not commits[id] or action is :read_row | :lock_row { continue }

    edit next = next_uses[row]
    if next.changer is some(changer) { pairs.push((changer, id)) }
    if action.is_change() {
      for checker in next.checkers { pairs.push((checker, id)) }
      next = NextUses { changer: id }
    } else {
      next.checkers.push(id)
    }
  }

  pairs
}
