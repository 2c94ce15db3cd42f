// Works out what each statement is charged, and the row that it was mostly holding.
//
// A stretch may cover any number of statements, so the ticks for each statement and row are too
// many to write out. This goes through the lines in order instead, and keeps count of the waiters
// behind each row. The rows whose counts don't change during a line are ranked as their counts are.
import sorted { SortedSet }
import ./blame { Charge }
import ./lock_table { RowId }
import ./ruler { Ruler }
import ./stretch { Stretch }

// Returns the statements that kept anyone waiting, in the order of their lines.
pub fn charge_lines(stretches: [Stretch], ruler: Ruler) -> List<Charge> {
  changes = changes_by_line(stretches, ruler)
  var charges = List<Charge>(), waiters = WaitersByRow {}, done = 0
  for line, end in ruler.ends {
    first = done
    while done < changes.size and changes[done].line == line { done += 1 }
    (during, length) = (changes[first..done], end - ruler.start(line))
    ticks = waiters.total * length + during.sum(change => change.ticks)
    worst = waiters.pass_line(length, during)
    if ticks > 0 {
      charges.push(Charge { line, ticks, mostly_holding: worst else panic("a row had waiters") })
    }
  }

  charges
}

// How many more are behind a row after a line than before it, and what that adds to the ticks that
// the line would otherwise be charged. Either may be negative.
pub data RowChange { line: Size, row: RowId, waiters: Int = 0, ticks: Int = 0 }

// Returns at most one change for each line and row, in the order of the lines.
pub fn changes_by_line(stretches: [Stretch], ruler: Ruler) -> List<RowChange> {
  var changes = Map<(Size, RowId), RowChange>()
  for Stretch { row, from, to, waiters } in stretches {
    (first, last) = (ruler.line_at(from), ruler.line_at(to - 1))
    add_change(edit changes, first, row, waiters, ruler.ends[first] - from)
    add_change(edit changes, last, row, -waiters, ruler.ends[last] - to)
  }

  changes.values().sorted_by(change => change.line)
}

fn add_change(
  edit changes: Map<(Size, RowId), RowChange>,
  line: Size,
  row: RowId,
  waiters: Int,
  ticks_left: Int,
) {
  edit change = changes.get_or_insert((line, row), RowChange { line, row })
  change.waiters += waiters
  change.ticks += waiters * ticks_left
}

// The waiters behind each row that has any. `ranked` has the negated count and the row.
type WaitersByRow {
  counts: Map<RowId, Size> = Map(),
  ranked: SortedSet<(Int, RowId)> = SortedSet.new(),
  total: Int = 0,
}

// Goes past a line, and returns the row with the most ticks of waiting during it. In a tie, that's
// the row with the lowest number.
fn WaitersByRow.pass_line(edit self, length: Int, changes: [RowChange]) -> RowId? {
  before = changes.map(change => @take_out(change.row))
  var best = @ranked.first().map(((negated, row)) => (negated * length, row))
  for at, change in changes {
    rank = (-(before[at] * length + change.ticks), change.row)
    best = min(best else rank, rank)
    @put_in(change.row, before[at] + change.waiters)
  }

  best?.1
}

// Returns how many were behind the row.
fn WaitersByRow.take_out(edit self, row: RowId) -> Int {
  count = @counts.swap_remove(row) else return 0
  _ = @ranked.remove((-count, row))
  @total -= count
  count
}

fn WaitersByRow.put_in(edit self, row: RowId, count: Size) {
  if count == 0 { return }
  @counts[row] = count
  _ = @ranked.add((-count, row))
  @total += count
}
