// Writes the model's jobs as scripts, and matches the script's lines and rows with the model's.
import ./engine { Run }
import ./helpers { workload_of }
import ./model

// Each job takes ten lines of the script, so a line number tells the job and the step.
pub fn script_of(jobs: [model.Job]) -> Text {
  var text = ""
  for id, job in jobs {
    retry = if job.retry > 0 { " retry {job.retry} pause {job.pause}" } else { "" }
    text.add("transaction job{id} at {job.start} limit {job.limit}{retry}\n")
    for step in job.steps {
      statement = match step.op {
        :look => "read t {step.row}"
        :check => "check t {step.row} n < 20"
        :hold => "lock t {step.row}"
        :add => "update t {step.row} n += 7"
        :set => "update t {step.row} n = {id}"
        :insert => "insert t {step.row} n = {id}"
        :delete => "delete t {step.row}"
        :work => "work"
        :release => "release t {step.row}"
      }

      text.add("{statement} for {step.ticks}\n")
    }

    text.add(if job.commits { "commit" } else { "rollback" })
    text.add("\n".repeat(9 - job.steps.size))
  }

  text
}

pub fn line_of(job_and_step: (Int, Int)) -> Int { job_and_step.0 * 10 + job_and_step.1 + 2 }

// Returns the model's number for each of the engine's rows.
pub fn row_keys(text: Str) -> List<Int> {
  workload_of(text).row_names.map(name => name.key.to_int() else panic("keys are numbers"))
}

pub fn values_by_key(text: Str, finished: Run) -> List<Int?> {
  var values = List<Int?>.filled(model.row_count, 1)
  for id, key in row_keys(text) { values[key] = finished.rows[id]?.first()?.to_int() }
  values
}
