// A slow, plain model of blame, which goes along every chain of a run's history at every tick. It
// calls none of the program's code. The model in model.tests makes its own history too.
import ./blame { Charge }
import ./history { History }

// One tick of one wait, with the line that the head of its chain was running, how many ticks that
// had left, and the row that it was holding.
pub data Cause { line: Int, ticks_left: Int, row: Int, chain_length: Int }

pub fn root_causes(history: History) -> List<Cause> {
  var causes = List<Cause>()
  for wait in history.waits {
    for tick in wait.from..wait.to { causes.push(root_cause(history, wait.row, tick, 1)) }
  }

  causes
}

fn root_cause(history: History, row: Int, tick: Int, chain_length: Int) -> Cause {
  handover = history.handovers[row].first_where(next => next.tick > tick) else panic("it ends")
  span = history.spans[handover.by].first_where(next => next.to > tick) else panic("it's busy")
  match span.activity {
    :running(line) => Cause { line, ticks_left: span.to - tick, row, chain_length }
    :waiting(next) => root_cause(history, next, tick, chain_length + 1)
  }
}

// Returns the ranking that these ticks for each line and row should lead to.
pub fn charges_for(blamed: Map<(Int, Int), Int>) -> List<Charge> {
  var charges = Map<Int, Charge>()
  for (line, row) in blamed.keys().sorted_by(key => (-blamed[key], key.1)) {
    edit charge = charges.get_or_insert(line, Charge { line, ticks: 0, mostly_holding: row })
    charge.ticks += blamed[(line, row)]
  }

  charges.values().sorted_by(charge => (-charge.ticks, charge.line))
}
