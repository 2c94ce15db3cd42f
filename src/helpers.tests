// Runs scripts on a table `t`, whose columns are `key` and `n`.
import ./engine { Run }
import ./isolation
import ./policy { Policy }
import ./row { Row }
import ./script
import ./workload { Workload }

// To keep the tests short, a semicolon stands for a line break.
pub fn workload_of(text: Str) -> Workload {
  workload.expand(script.parse(text.replace(";", "\n"), Map.of_pairs([("t", ["key", "n"])])), 100)
}

// Every row starts with an `n` of 1.
fn first_rows(work: Workload) -> List<Row?> { List<Row?>.filled(work.row_names.size, ["1"]) }

pub fn run_script(text: Str, policy: Policy = :most_blocking, is_traced: Bool = false) -> Run {
  work = workload_of(text)
  engine.run(work, first_rows(work), policy, is_traced)
}

// Returns why the script's run would be refused, if it would.
pub fn harm_in(text: Str, policy: Policy = :most_blocking) -> Text? {
  work = workload_of(text)
  isolation.find_unsafe_release(work, first_rows(work), run_script(text, policy), policy)?.message
}
