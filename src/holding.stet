// Works out what each statement is charged, and the row that it was mostly holding.
//
// A stretch may cover any number of statements, so the ticks for each statement and row are too
// many to write out. This goes through the lines in order instead, and keeps count of the waiters
// behind each row. The rows whose counts don't change during a line are ranked as their counts are.
part holding_proofs

import sorted { SortedMap }
import ./blame { Charge }
import ./lock { Tick }
import ./lock_table { RowId }
import ./ruler { Ruler }
import ./stretch { Stretch, ticks_behind, total_ticks }

// Returns the statements that kept anyone waiting, in the order of their lines.
pub fn charge_lines(stretches: [Stretch], ruler: Ruler) -> List<Charge> {
  proved require every stretch in stretches { stretch.is_real() }
  claim result.sum(charge => charge.ticks) == total_ticks(stretches)
  claim result.all_distinct(charge => charge.line)
  claim every charge in result {
    charge.ticks > 0
      and charge.is_sum_of_rows(stretches, ruler)
      and charge.has_worst_row(stretches, ruler)
  }

  changes = changes_by_line(stretches, ruler)
  var charges = List<Charge>(), waiters = WaitersByRow {}, done = 0
  for line, end in ruler.ends {
    invariant 0 <= done <= changes.size
      and every at, change in changes { (at < done) == (change.line < line) }
    invariant every row: RowId? { waiters.behind(row) == waiters_at(changes, line, row) }
    invariant charges.sum(charge => charge.ticks)
      == stretches.sum(stretch => stretch.ticks_between(0, ruler.start(line)))
    invariant charges.all_distinct(charge => charge.line)
    invariant every charge in charges {
      charge.line < line
        and charge.ticks > 0
        and charge.is_sum_of_rows(stretches, ruler)
        and charge.has_worst_row(stretches, ruler)
    }

    first = done
    while done < changes.size and changes[done].line == line { done += 1 }
    (during, length) = (changes[first..done], end - ruler.start(line))
    ticks = waiters.total * length + during.sum(change => change.ticks)
    proof changes_during(changes, line, first, done)
    proof one_more_line(stretches, ruler, line)
    prove waiters.behind(none) == waiters.total
    prove ticks == ticks_behind(stretches, ruler, line, none)
    prove every row: RowId {
      waiters.ticks_for(row, length, during) == ticks_behind(stretches, ruler, line, row)
    }

    worst = waiters.pass_line(length, during)
    if ticks > 0 {
      charge = Charge { line, ticks, mostly_holding: worst else panic("a row had waiters") }
      proof rows_add_up(charge, stretches, ruler)
      prove charge.has_worst_row(stretches, ruler)
      charges.push(charge)
    }
  }

  charges
}

// How many more are behind a row after a line than before it, and what that adds to the ticks that
// the line would otherwise be charged. Either may be negative.
pub data RowChange { line: Size, row: RowId, waiters: Int = 0, ticks: Int = 0 }

// Returns at most one change for each line and row, in the order of the lines.
pub fn changes_by_line(stretches: [Stretch], ruler: Ruler) -> List<RowChange> {
  proved require every stretch in stretches { stretch.is_real() }
  claim describe(result, stretches, ruler)
  claim every stretch in stretches { stretch.to <= ruler.start(ruler.ends.size) }
  claim result.all_distinct(change => (change.line, change.row))
  claim every later in 0..result.size, earlier in 0..later {
    result[earlier].line <= result[later].line
  }

  var changes = Map<(Size, RowId), RowChange>()
  for at, Stretch { row, from, to, waiters } in stretches {
    invariant describe(changes.values(), stretches[..at], ruler)

    spec before = changes.values()
    (first, last) = (ruler.line_at(from), ruler.line_at(to - 1))
    add_change(edit changes, first, row, waiters, ruler.ends[first] - from)
    add_change(edit changes, last, row, -waiters, ruler.ends[last] - to)
    proof one_more_stretch(
      changes.values(),
      before,
      stretches[..at],
      stretches[at],
      ruler,
      first,
      last,
    )
  }

  changes.values().sorted_by(change => change.line)
}

fn add_change(
  edit changes: Map<(Size, RowId), RowChange>,
  line: Size,
  row: RowId,
  waiters: Int,
  ticks_left: Int,
) {
  proved require every key, change in changes { key == (change.line, change.row) }
  claim every each_line: Int, each_row: RowId? {
    is_counted = each_row is none or each_row == row
    waiters_at(changes.values(), each_line, each_row)
        == waiters_at((old changes).values(), each_line, each_row)
          + (if is_counted and line < each_line { waiters } else { 0 })
      and extra_ticks(changes.values(), each_line, each_row)
        == extra_ticks((old changes).values(), each_line, each_row)
          + (if is_counted and line == each_line { waiters * ticks_left } else { 0 })
  }

  claim every key, change in changes { key == (change.line, change.row) }

  edit change = changes.get_or_insert((line, row), RowChange { line, row })
  change.waiters += waiters
  change.ticks += waiters * ticks_left
}

// The waiters behind each row that has any. `ranked` has the negated count and the row.
type WaitersByRow {
  counts: Map<RowId, Int> = Map(),
  ranked: SortedMap<(Int, RowId), ()> = SortedMap.new(),
  total: Int = 0,
}
  claim every _, count in @counts { count > 0 }
  claim @total == @counts.values().sum() and @ranked.is_valid()
  claim every row, count in @counts { @ranked.has((-count, row)) }
  claim every entry in @ranked.entries() {
    @counts.get(entry.key.1) is some(count) and count == -entry.key.0
  }

// With no row, it's those behind any.
spec fn WaitersByRow.behind(self, row: RowId?) -> Int {
  if row is some(id) { @counts.get(id) else 0 } else { @total }
}

// Goes past a line, and returns the row with the most ticks of waiting during it. In a tie, that's
// the row with the lowest number.
fn WaitersByRow.pass_line(edit self, length: Tick, changes: [RowChange]) -> RowId? {
  proved require changes.all_distinct(change => change.row)
  proved require every row: RowId { @behind(row) + net_waiters(changes, row) >= 0 }
  claim every row: RowId? {
    @behind(row) == (old self).behind(row) + net_waiters(changes, row)
  }

  claim every row: RowId { (old self).outranks(result, row, length, changes) }

  // With the rows that change taken out, the best of the others is the first in rank.
  var before = List<Int>()
  for at, change in changes {
    invariant before.size == at
      and every i in 0..at { before[i] == (old self).behind(changes[i].row) }
    invariant @total == old @total - before.sum()
    invariant every row: RowId {
      @behind(row) == if has_row(changes[..at], row) { 0 } else { (old self).behind(row) }
    }

    before.push(@take_out(change.row))
  }

  var best = @ranked.first().map(entry => (entry.key.0 * length, entry.key.1))
  prove every row: RowId {
    has_row(changes, row) or (net_ticks(changes, row) == 0 and net_waiters(changes, row) == 0)
  }

  for at, change in changes {
    invariant @total == old @total - before[at..].sum() + net_waiters(changes[..at], none)
    invariant every row: RowId {
      @behind(row)
        == if has_row(changes[at..], row) {
          0
        } else {
          (old self).behind(row) + net_waiters(changes, row)
        }
    }

    invariant if best is some((negated, row)) {
      -negated == (old self).ticks_for(row, length, changes)
    }

    invariant every row: RowId {
      has_row(changes[at..], row) or (old self).outranks(best?.1, row, length, changes)
    }

    proof only_change(changes, at)
    rank = (-(before[at] * length + change.ticks), change.row)
    best = min(best else rank, rank)
    @put_in(change.row, before[at] + change.waiters)
  }

  best?.1
}

// Returns how many were behind the row.
fn WaitersByRow.take_out(edit self, row: RowId) -> Int {
  claim result == (old self).behind(row) and @total == old @total - result
  claim every other: RowId {
    @behind(other) == if other == row { 0 } else { (old self).behind(other) }
  }

  count = @counts.swap_remove(row) else return 0
  _ = @ranked.remove((-count, row))
  @total -= count
  count
}

fn WaitersByRow.put_in(edit self, row: RowId, count: Int) {
  proved require count >= 0 and @behind(row) == 0
  claim @total == old @total + count
  claim every other: RowId {
    @behind(other) == if other == row { count } else { (old self).behind(other) }
  }

  if count == 0 { return }
  @counts[row] = count
  _ = @ranked.put((-count, row), ())
  @total += count
}
