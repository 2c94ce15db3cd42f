// Why keeping count line by line gives the ticks that the stretches have.
part of holding

spec fn RowChange.is_for(self, row: RowId?) -> Bool { row is none or row == @row }

spec fn has_row(changes: [RowChange], row: RowId) -> Bool {
  changes.any(change => change.row == row)
}

spec fn net_waiters(changes: [RowChange], row: RowId?) -> Int {
  changes.sum(change => if change.is_for(row) { change.waiters } else { 0 })
}

spec fn net_ticks(changes: [RowChange], row: RowId?) -> Int {
  changes.sum(change => if change.is_for(row) { change.ticks } else { 0 })
}

spec fn WaitersByRow.ticks_for(self, row: RowId, length: Int, changes: [RowChange]) -> Int {
  @behind(row) * length + net_ticks(changes, row)
}

// Whether a row has no ticks, or `worst` has more, or as many and no higher a number.
spec fn WaitersByRow.outranks(
  self,
  worst: RowId?,
  row: RowId,
  length: Int,
  changes: [RowChange],
) -> Bool {
  ticks = @ticks_for(row, length, changes)
  ticks <= 0
    or (worst is some(id)
      and (ticks < @ticks_for(id, length, changes)
        or (ticks == @ticks_for(id, length, changes) and id <= row)))
}

// How many are behind a row as a line begins.
spec fn waiters_at(changes: [RowChange], line: Int, row: RowId?) -> Int {
  changes.sum(change => if change.is_for(row) and change.line < line { change.waiters } else { 0 })
}

spec fn extra_ticks(changes: [RowChange], line: Int, row: RowId?) -> Int {
  changes.sum(change => if change.is_for(row) and change.line == line { change.ticks } else { 0 })
}

// Whether the changes give the stretches' ticks for each line and row, with no count below zero.
spec fn describe(changes: [RowChange], stretches: [Stretch], ruler: Ruler) -> Bool {
  (every line: Int, row: RowId? { waiters_at(changes, line, row) >= 0 })
    and every line in 0..ruler.ends.size, row: RowId? {
      waiters_at(changes, line, row) * (ruler.ends[line] - ruler.start(line))
          + extra_ticks(changes, line, row)
        == ticks_behind(stretches, ruler, line, row)
    }
}

proof fn one_more_stretch(
  changes: [RowChange],
  before: [RowChange],
  done: [Stretch],
  next: Stretch,
  ruler: Ruler,
  first: Size,
  last: Size,
) {
  require describe(before, done, ruler),
    next.is_real(),
    first < ruler.ends.size,
    last < ruler.ends.size
  require ruler.start(first) <= next.from < ruler.ends[first],
    ruler.start(last) < next.to <= ruler.ends[last]
  require every line: Int, row: RowId? {
    waiters = if row is none or row == next.row { next.waiters } else { 0 }
    waiters_at(changes, line, row)
        == waiters_at(before, line, row)
          + (if first < line { waiters } else { 0 })
          - (if last < line { waiters } else { 0 })
      and extra_ticks(changes, line, row)
        == extra_ticks(before, line, row)
          + (if first == line { waiters * (ruler.ends[first] - next.from) } else { 0 })
          - (if last == line { waiters * (ruler.ends[last] - next.to) } else { 0 })
  }

  claim describe(changes, done + [next], ruler)

  prove first <= last
  prove every line in 0..ruler.ends.size {
    length = ruler.ends[line] - ruler.start(line)
    next.ticks_between(ruler.start(line), ruler.ends[line])
      == (if first < line <= last { next.waiters * length } else { 0 })
        + (if first == line { next.waiters * (ruler.ends[first] - next.from) } else { 0 })
        - (if last == line { next.waiters * (ruler.ends[last] - next.to) } else { 0 })
  }
}

proof fn changes_during(changes: [RowChange], line: Int, first: Int, done: Int) {
  require 0 <= first <= done <= changes.size
  require every at, change in changes {
    (at < first) == (change.line < line) and (at < done) == (change.line <= line)
  }

  claim every row: RowId? {
    extra_ticks(changes, line, row) == net_ticks(changes[first..done], row)
  }

  claim every row: RowId? {
    waiters_at(changes, line + 1, row)
      == waiters_at(changes, line, row) + net_waiters(changes[first..done], row)
  }
}

proof fn only_change(changes: [RowChange], at: Int) {
  require 0 <= at < changes.size, changes.all_distinct(change => change.row)
  claim net_waiters(changes, changes[at].row) == changes[at].waiters
  claim net_ticks(changes, changes[at].row) == changes[at].ticks
}

proof fn one_more_line(stretches: [Stretch], ruler: Ruler, line: Size) {
  require line < ruler.ends.size, every stretch in stretches { stretch.is_real() }
  claim ticks_behind(stretches, ruler, line, none) >= 0
  claim stretches.sum(stretch => stretch.ticks_between(0, ruler.ends[line]))
    == stretches.sum(stretch => stretch.ticks_between(0, ruler.start(line)))
      + ticks_behind(stretches, ruler, line, none)
}

proof fn rows_add_up(charge: Charge, stretches: [Stretch], ruler: Ruler) {
  require every stretch in stretches { stretch.is_real() }
  require charge.line < ruler.ends.size,
    charge.ticks == ticks_behind(stretches, ruler, charge.line, none),
    charge.ticks > 0
  claim charge.is_sum_of_rows(stretches, ruler)
  claim any row: RowId { ticks_behind(stretches, ruler, charge.line, row) > 0 }

  (from, to) = (ruler.start(charge.line), ruler.ends[charge.line])
  prove every row: Int { ticks_behind(stretches, ruler, charge.line, row) >= 0 }
  prove every stretch in stretches {
    stretch.ticks_between(from, to) <= ticks_behind(stretches, ruler, charge.line, stretch.row)
  }

  prove every count: Size {
    range_list(0, count).sum(row => ticks_behind(stretches, ruler, charge.line, row))
      == stretches.sum(stretch => if stretch.row < count {
        stretch.ticks_between(from, to)
      } else {
        0
      })
  } by {
    first_rows(stretches, ruler, charge.line, count)
  }
}

proof fn first_rows(stretches: [Stretch], ruler: Ruler, line: Size, count: Size) {
  require line < ruler.ends.size
  claim range_list(0, count).sum(row => ticks_behind(stretches, ruler, line, row))
    == stretches.sum(stretch => if stretch.row < count {
      stretch.ticks_between(ruler.start(line), ruler.ends[line])
    } else {
      0
    })

  if count > 0 { first_rows(stretches, ruler, line, count - 1) }
}
