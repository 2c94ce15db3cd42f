// What a statement does to its row.
import ./lock { Mode }
import ./row { Row }
import ./tokens { Token }

// A key or a value. The copies of a transaction take the choices in turn, and `$n` stands for the
// copy's number, which starts at 1.
pub data Term { choices: List<Token> } where choices.size > 0

pub fn Term.value(self, copy_number: Int) -> Text {
  match @choices[(copy_number - 1) % @choices.size] {
    :bare(text) => text.replace("$n", "{copy_number}")
    :quoted(text) | :symbol(text) => text
  }
}

pub table Comparison | symbol: Str | needs_numbers: Bool {
  equal              | "="         | false
  not_equal          | "!="        | false
  less               | "<"         | true
  at_most            | "<="        | true
  greater            | ">"         | true
  at_least           | ">="        | true
}

pub table Operator | symbol: Str {
  set              | "="
  add              | "+="
  subtract         | "-="
}

// A column is a position in a Row.
pub data Condition { column: Size, comparison: Comparison, term: Term }
pub data Assignment { column: Size, operator: Operator, term: Term }

pub type Action =
  | read_row
  | lock_row
  | check(Condition)
  | insert(width: Size, List<Assignment>)
  | update(List<Assignment>)
  | delete

// Why a statement rolls its transaction back.
pub table Refusal | message: Str {
  no_row          | "no such row"
  row_exists      | "the row exists"
  check_failed    | "the check failed"
  not_a_number    | "not a whole number"
  overflow        | "the number is too large"
}

// The lock that it needs before it can start.
pub fn Action.mode(self) -> Mode {
  match self {
    :read_row | :check(_) => :reading
    :lock_row | :insert(_, _) | :update(_) | :delete => :writing
  }
}

pub fn Action.is_change(self) -> Bool { self is :insert(_, _) | :update(_) | :delete }

// A row of none doesn't exist. After a failure, the row may be partly changed.
pub fn Action.apply(self, edit row: Row?, copy_number: Int) {
  // Only a change has anything to undo, and it needs a writer's lock.
  claim if not @is_change() { row == old row }
  claim if @mode() is not :writing { row == old row }

  match self {
    :read_row | :lock_row => {}
    :check(condition) => {
      cells = row else fail Refusal.no_row
      wanted = condition.term.value(copy_number)
      if not condition.comparison.holds(cells[condition.column], wanted) {
        fail Refusal.check_failed
      }
    }
    :insert(width, assignments) => {
      if row is not none { fail Refusal.row_exists }
      var cells: Row = List.filled(width, "")
      assign(assignments, edit cells, copy_number)
      row = cells
    }
    :update(assignments) => {
      edit cells = row else fail Refusal.no_row
      assign(assignments, edit cells, copy_number)
    }
    :delete => {
      if row is none { fail Refusal.no_row }
      row = none
    }
  }
}

fn Comparison.holds(self, cell: Str, value: Str) -> Bool {
  match self {
    :equal => cell == value
    :not_equal => cell != value
    :less => number(cell) < number(value)
    :at_most => number(cell) <= number(value)
    :greater => number(cell) > number(value)
    :at_least => number(cell) >= number(value)
  }
}

fn assign(assignments: [Assignment], edit cells: Row, copy_number: Int) {
  for assignment in assignments {
    edit cell = cells[assignment.column]
    value = assignment.term.value(copy_number)
    cell = match assignment.operator {
      :set => value
      :add => "{number(cell).checked_add(number(value)) else fail Refusal.overflow}"
      :subtract => "{number(cell).checked_sub(number(value)) else fail Refusal.overflow}"
    }
  }
}

fn number(text: Str) -> Int { text.to_int() else fail Refusal.not_a_number }
