// A traced run as text, with a line for each step: the tick, the transaction and what happened.
import unicode
import ./engine { News, Note }
import ./policy { Reason }
import ./workload { Workload }

pub fn format(workload: Workload, notes: [Note]) -> Text {
  var rows = List<List<Text>>()
  for note in notes {
    rows.push(["{note.tick}", workload.name_of(note.transaction), describe(workload, note.news)])
  }

  unicode.format_table(rows, [:right])
}

fn describe(workload: Workload, news: News) -> Text {
  names = workload.row_names
  match news {
    :restarted(try_number) => "starts try {try_number}"
    :queued(line, row) => "line {line}: waits for {names[row].text()}"
    :granted(row, waited, reason) =>
      "gets {names[row].text()} after {waited.with_noun("tick", "ticks")}: {explain(reason)}"
    :finished(line, row, some(cells)) => "line {line}: {names[row].text()} is [{cells.join("|")}]"
    :finished(line, row, none) => "line {line}: {names[row].text()} doesn't exist"
    :released(line, row) => "line {line}: releases {names[row].text()}"
    :not_held(line, row) => "line {line}: doesn't hold {names[row].text()}"
    :ended(:committed) => "commits"
    :ended(:rolled_back(line, cause)) => "line {line}: rolls back: {cause.message()}"
  }
}

fn explain(reason: Reason) -> Text {
  match reason {
    :came_first => "first in line"
    :reached_limit => "a waiting limit was reached"
    :blocks_most(blocked) => "blocking {blocked}"
    :only_candidate => "the only candidate"
    :upgrade => "the other readers have gone"
  }
}
