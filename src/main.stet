// locknext: the command that drives the table engine.
import cli
import io
import system
import ./engine
import ./isolation { UnsafeRelease }
import ./lock { Tick }
import ./policy { Policy }
import ./report
import ./row { Entry, Row }
import ./script
import ./store { Store, StoreError }
import ./table_csv { BadCsv }
import ./timeline
import ./tokens { BadScript }
import ./workload { RowName, Workload }

// Runs timed transactions on stored tables, and reports who waited for locks, and why.
data Options { command: Command }

type Command =
  | load(Load)  // store a CSV file as a table, whose key is the first column
  | show(Show)  // print a table as CSV, or list the tables
  | run(Run)    // run a script's transactions, save what they commit, and report on the waiting

data Load {
  database: cli.File,  // a folder, which is made if it's missing
  name: Text,
  file: cli.File,
  replace: Bool,  // discard the table's rows if it exists
}

data Show { database: cli.File, name: Text? }

data Run {
  database: cli.File,
  file: cli.File,
  limit: Tick = 100,  // the waiting limit of a transaction that doesn't set its own
  top: Size = 10,     // how many entries each list in the report has
  dry_run: Bool,      // save nothing
  is_traced: Bool,    // first print each step of the run
}

Options is cli.Cli { command as "COMMAND" }
Load is cli.Cli { database as "DB", name as "TABLE", file as "CSV" }
Show is cli.Cli { database as "DB", name as "TABLE" }

Run is cli.Cli {
  database as "DB", file as "SCRIPT", limit as "--limit TICKS", is_traced as "--trace"
}

data TableExists { name: Text }

// What a command has to print. A dry run may also have found a release that comes too early.
data Output { text: Text, unsafe_release: UnsafeRelease? = none }

// Only `load` and `run` save anything, and a command's change takes effect in one step.
claim never uses io.Folder.save except [load, save_changes]
claim never uses save_changes except [run]
claim never uses store.save_manifest except [Store.open_or_create, Store.switch_to]
claim before Store.switch_to(_, _) { Store.switch_to never called }
claim before Store.write_segment(_, _, _) { Store.switch_to never called }

// No file is removed until the change that leaves it unused has been saved.
claim before io.Folder.remove(_, _) { Store.switch_to returned _ }
claim never uses io.Folder.remove except [Store.remove_unused]

// A command that has met a damaged or missing segment saves no change.
claim before Store.switch_to(_, _) { has_read_all() }

spec fn has_read_all() -> Bool {
  store.read_block never failed and io.Folder.open never failed
}

fn load(options: Load) -> Text {
  parsed = table_csv.parse(io.read_text(options.file.path()))
  var database = Store.open_or_create(options.database.path())
  if database.columns().has(options.name) and not options.replace {
    fail TableExists { name: options.name }
  }

  database.put_table(options.name, parsed.columns, parsed.entries)
  tidy(database)
  "Loaded {parsed.entries.size.with_noun("row", "rows")} into {options.name}.\n"
}

fn show(options: Show) -> Text {
  database = Store.open(options.database.path(), :reading)
  tables = database.columns()
  name = options.name
    else return tables.map((each_name, columns) => "{each_name}: {columns.join(", ")}\n").join("")

  rows = database.scan(name)
  table_csv.format(tables[name], rows)
}

fn run(options: Run) -> Output {
  // A dry run saves nothing, and nor does the first-come run.
  claim if options.dry_run { Store.commit never called and save_changes never called }
  claim if succeeds and not options.dry_run { Store.commit returned _ }
  claim before save_changes(_, names, fetched, saved) {
    any engine.run(played, rows, order, _) returned finished {
      order is :most_blocking
        and names == played.row_names
        and fetched == rows
        and saved == finished.rows
    }
  }

  // Nor does a run whose releases haven't been checked, against the rows that it started from.
  claim before save_changes(_, _, fetched, saved) {
    any isolation.find_unsafe_release(_, rows, finished, _) returned none {
      fetched == rows and saved == finished.rows
    }
  }

  text = io.read_text(options.file.path())
  if options.dry_run {
    dry_run(options, text)
  } else {
    Output { text: run_and_save(options, text) }
  }
}

// This goes on after an unsafe release, so that it can show what happened.
fn dry_run(options: Run, take text: Text) -> Output {
  database = Store.open(options.database.path(), :reading)
  (work, before) = prepare(database, text, options.limit)
  ours = engine.run(work, before, :most_blocking, options.is_traced)
  in_ours = isolation.find_unsafe_release(work, before, ours, :most_blocking)
  first_come = engine.run(work, before, :first_come)
  unsafe_release = in_ours else isolation.find_unsafe_release(work, before, first_come, :first_come)
  findings = describe(options, work, ours, first_come)
  Output { text: findings + "\nThis was a dry run, so nothing was saved.\n", unsafe_release }
}

fn run_and_save(options: Run, take text: Text) -> Text {
  var database = Store.open(options.database.path(), :writing)
  (work, before) = prepare(database, text, options.limit)
  ours = run_safely(work, before, :most_blocking, options.is_traced)
  first_come = run_safely(work, before, :first_come, is_traced: false)
  findings = describe(options, work, ours, first_come)
  count = save_changes(edit database, work.row_names, before, ours.rows)
  findings + "\nSaved changes to {count.with_noun("row", "rows")}.\n"
}

// Returns a script's workload, and the rows that it starts from. It takes the text, which may be
// large, so that it's freed before the runs.
fn prepare(database: Store, take text: Text, default_limit: Tick) -> (Workload, List<Row?>) {
  claim if succeeds { result.0.row_names.all_distinct(name => name) }

  work = workload.expand(script.parse(text, database.columns()), default_limit)
  before = fetch_rows(database, work.row_names)
  (work, before)
}

// Fails if a release comes too early.
fn run_safely(work: Workload, before: [Row?], policy: Policy, is_traced: Bool) -> engine.Run {
  finished = engine.run(work, before, policy, is_traced)
  if isolation.find_unsafe_release(work, before, finished, policy) is some(found) { fail found }
  finished
}

// Returns the trace, if it was asked for, and the report.
fn describe(options: Run, work: Workload, ours: engine.Run, first_come: engine.Run) -> Text {
  steps = if options.is_traced { timeline.format(work, ours.notes) + "\n" } else { "" }
  steps + report.compare(work, ours, first_come, options.top)
}

fn fetch_rows(database: Store, names: [RowName]) -> List<Row?> {
  var rows = List<Row?>.filled(names.size, none), by_table = Map<Text, List<Size>>()
  for id, name in names { by_table.get_or_insert(name.table_name, []).push(id) }
  for table_name, ids in by_table {
    found = database.find_rows(table_name, ids.map(id => copy names[id].key))
    for at, id in ids { rows[id] = found[at] }
  }

  rows
}

// Returns the number of rows that changed.
fn save_changes(edit database: Store, names: [RowName], before: [Row?], after: [Row?]) -> Int {
  proved require names.all_distinct(name => name)
  claim before Store.commit(_, changes) { are_changes(changes, names, before, after) }

  var changes = Map<Text, List<Entry>>(), count = 0
  for id, name in names {
    invariant are_changes(changes, names[..id], before, after)
    invariant every _, entries in changes { entries.all_distinct(entry => entry.key) }

    if after[id] == before[id] { continue }
    changes.get_or_insert(name.table_name, []).push(Entry { key: name.key, row: after[id] })
    count += 1
  }

  database.commit(changes)
  tidy(database)
  count
}

// Whether there's an entry for each row that differs, as it is afterward, and no other entry.
spec fn are_changes(
  changes: Map<Text, List<Entry>>,
  names: [RowName],
  before: [Row?],
  after: [Row?],
) -> Bool {
  names.size <= min(before.size, after.size) and every table_name: Text, entry: Entry {
    (changes.get(table_name) is some(entries) and entries.has(entry)) == any id, name in names {
      name.table_name == table_name
        and name.key == entry.key
        and entry.row == after[id]
        and after[id] != before[id]
    }
  }
}

// The change is saved by now, so a failure here mustn't make the command look as if it failed.
fn tidy(database: Store) {
  database.remove_unused() catch e { Log.line("locknext: an unused file was left behind: {e}") }
}

// Returns what to print. The database is closed by then, so a slow reader holds nobody up.
fn perform(command: Command) -> Output {
  claim if succeeds { has_read_all() }

  match command {
    :load(options) => Output { text: load(options) }
    :show(options) => Output { text: show(options) }
    :run(options) => run(options)
  }
}

const bad_input: u8 = 1
const bad_file: u8 = 2
const lost_output: u8 = 3

fn report_error(exit_code: u8, message: Str) -> u8 {
  io.report(exit_code, "locknext: {system.unquoted_line(message)}")
}

fn report_unsafe_release(found: UnsafeRelease) -> u8 {
  report_error(bad_input, "a release comes too early in {found.policy.label}: {found.message}")
}

// Returns the exit code.
fn print_output(output: Str) -> u8 {
  io.write_stdout(output) catch e {
    return report_error(lost_output, "the command is done, but its output was lost: {e}")
  }

  0
}

fn main() -> u8 {
  options = cli.read<Options>("locknext") catch e { return cli.report(e) }
  output = perform(options.command) catch failure {
    return match failure {
      BadCsv(e) => report_error(bad_input, e.message)
      BadScript(e) => report_error(bad_input, "line {e.line}: {e.message}")
      UnsafeRelease(e) => report_unsafe_release(e)
      TableExists(e) =>
        report_error(bad_input, "{e.name} exists: add --replace to discard its rows")
      StoreError(:no_table(name)) => report_error(bad_input, "there's no table {name}")
      StoreError(:no_database) => report_error(bad_file, "there's no database in that folder")
      StoreError(:damaged(file)) => report_error(bad_file, "the database is damaged, in {file}")
      StoreError(:unconfirmed(e)) => report_error(
        bad_file,
        "the change may or may not be saved, so look before you repeat it: {e}",
      )
      io.Error(e) => report_error(bad_file, "{e}")
    }
  }

  // An unsafe release decides the exit code, even if the output is lost.
  exit_code = print_output(output.text)
  if output.unsafe_release is some(found) { report_unsafe_release(found) } else { exit_code }
}
