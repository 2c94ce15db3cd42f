// Finds the row that each statement was mostly holding when it kept others waiting.
//
// A statement can be blamed for every row that its transaction holds, so the split by row is too
// large to write out. This goes through the script in order instead, and keeps count of the waiters
// behind each row, over all of a block's copies and tries. A statement always takes the same ticks,
// so the rows whose counts don't change while it runs are ranked just as their counts are.
import sorted { SortedSet }
import ./chains { Shift }
import ./history { History }
import ./lock_table { RowId }
import ./workload { Workload }

// The ticks blamed on a statement for all of its rows, and the row that has the most of them. In a
// tie, that's the row with the lowest number.
pub data Split { ticks: Int, largest: RowId }

// Returns the splits by line, for the statements that kept anyone waiting.
pub fn split_by_row(workload: Workload, history: History, shifts: [Shift]) -> Map<Size, Split> {
  changes = changes_by_line(history, shifts)
  var splits = Map<Size, Split>(), crowd = Crowd {}, done = 0
  for template in workload.templates {
    for statement in template.statements {
      first = done
      while changes.get(done)?.line == statement.line { done += 1 }
      if crowd.pass(statement.ticks, changes[first..done]) is some(split) {
        splits[statement.line] = split
      }
    }
  }

  splits
}

// How many more are behind a row after a statement than before it, and what that adds to the ticks
// that the statement would otherwise be blamed for. Either may be negative.
pub data Change { line: Size, row: RowId, waiters: Int = 0, ticks: Int = 0 }

// Returns at most one change for each line and row, in the order of the lines.
pub fn changes_by_line(history: History, shifts: [Shift]) -> List<Change> {
  var changes = Map<(Size, RowId), Change>()
  for shift in shifts {
    (line, ticks_left) = place_of(history, shift)
    edit change = changes.get_or_insert((line, shift.row), Change { line, row: shift.row })
    change.waiters += shift.change
    change.ticks += shift.change * ticks_left
  }

  changes.values().sorted_by(change => change.line)
}

// Returns the line that the holder had got to, and how many of its ticks were still to run.
fn place_of(history: History, shift: Shift) -> (Size, Int) {
  spans = history.spans[shift.holder]
  at = spans.partition_point(span => span.to < shift.tick)
  if spans[at].activity is :running(line) { return (line, spans[at].to - shift.tick) }
  :running(line) = spans[at + 1].activity else panic("a statement runs once it has its lock")
  (line, spans[at + 1].to - spans[at].to)
}

// The waiters behind each row that has any. `ranked` has the negated count and the row.
type Crowd {
  behind: Map<RowId, Int> = Map(),
  ranked: SortedSet<(Int, RowId)> = SortedSet.new(),
  size: Int = 0,
}

// Goes past one statement, and returns its split.
fn Crowd.pass(edit self, ticks: Int, changes: [Change]) -> Split? {
  total = @size * ticks + changes.sum(change => change.ticks)
  before = changes.map(change => @take_out(change.row))
  var best = @ranked.first().map(((negated, row)) => (negated * ticks, row))
  for at, change in changes {
    rank = (-(before[at] * ticks + change.ticks), change.row)
    best = min(best else rank, rank)
    @put_in(change.row, before[at] + change.waiters)
  }

  (_, largest) = try best
  if total > 0 { Split { ticks: total, largest } } else { none }
}

// Returns how many were behind the row.
fn Crowd.take_out(edit self, row: RowId) -> Int {
  waiters = @behind.swap_remove(row) else return 0
  _ = @ranked.remove((-waiters, row))
  @size -= waiters
  waiters
}

fn Crowd.put_in(edit self, row: RowId, waiters: Size) {
  if waiters == 0 { return }
  @behind[row] = waiters
  _ = @ranked.add((-waiters, row))
  @size += waiters
}
