fn term(text: Str) -> Term { Term { choices: [:bare(text)] } }

fn after(action: Action, take cell: Text?) -> Row? {
  var row: Row? = if cell is some(text) { [text] } else { none }
  action.apply(edit row, 1)
  row
}

fn change(operator: Operator, value: Str) -> Action {
  :update([Assignment { column: 0, operator, term: term(value) }])
}

fn passes(cell: Str, comparison: Comparison, value: Str) -> Bool {
  _ = after(:check(Condition { column: 0, comparison, term: term(value) }), "{cell}") catch e {
    expect e == :check_failed
    return false
  }

  true
}

test "copies take the choices in turn, and only a bare word has $n filled in" {
  choices = Term { choices: [:bare("web-$n"), :quoted("$n")] }
  expect [1, 2, 3].map(number => choices.value(number)) == ["web-1", "$n", "web-3"]
}

test "order compares numbers, and equality compares text" {
  expect Comparison.all.filter(it_is => passes("9", it_is, "10")) == [:not_equal, :less, :at_most]
  expect Comparison.all.filter(it_is => passes("9", it_is, "9")) == [:equal, :at_most, :at_least]
  expect Comparison.all.filter(it_is => passes("9", it_is, "-9"))
    == [:not_equal, :greater, :at_least]
  expect not passes("09", :equal, "9")
}

test "arithmetic is exact or refused" {
  expect after(change(:add, "2"), "5") == ["7"] and after(change(:subtract, "7"), "5") == ["-2"]
  expect after(change(:add, "1"), "9223372036854775807") fails :overflow
  expect after(change(:subtract, "2"), "-9223372036854775807") fails :overflow
  expect after(change(:add, "1"), "1.50") fails :not_a_number
}

test "only an insert, a read or a lock suits a row that isn't there" {
  expect after(:insert(2, [Assignment { column: 1, operator: :set, term: term("x") }]), none)
    == ["", "x"]
  expect after(:read_row, none) is none and after(:lock_row, none) is none
  expect after(change(:set, "1"), none) fails :no_row
  expect after(:delete, none) fails :no_row
  expect after(:insert(1, []), "5") fails :row_exists
  expect after(:delete, "5") is none
}
