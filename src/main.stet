// locknext: the command that drives the table engine.
import cli
import io
import system
import ./store { Store, StoreError }
import ./table_csv { BadCsv }

// Runs timed transactions on stored tables, and reports who waited for locks, and why.
data Options { command: Command }

type Command =
  | load(Load)  // store a CSV file as a table, whose key is the first column
  | show(Show)  // print a table as CSV, or list the tables

data Load {
  database: cli.File,  // a folder, which is made if it's missing
  name: Text,
  file: cli.File,
  replace: Bool,  // discard the table's rows if it exists
}

data Show { database: cli.File, name: Text? }

Options is cli.Cli { command as "COMMAND" }
Load is cli.Cli { database as "DB", name as "TABLE", file as "CSV" }
Show is cli.Cli { database as "DB", name as "TABLE" }

data TableExists { name: Text }

fn load(options: Load) -> Text {
  parsed = table_csv.parse(io.read_text(options.file.path()))
  var database = Store.open_or_create(options.database.path())
  if database.columns().has(options.name) and not options.replace {
    fail TableExists { name: options.name }
  }

  database.put_table(options.name, parsed.columns, parsed.entries)
  tidy(database)
  "Loaded {parsed.entries.size.with_noun("row", "rows")} into {options.name}.\n"
}

fn show(options: Show) -> Text {
  database = Store.open(options.database.path(), :reading)
  tables = database.columns()
  name = options.name
    else return tables.map((each_name, columns) => "{each_name}: {columns.join(", ")}\n").join("")

  rows = database.scan(name)
  table_csv.format(tables[name], rows)
}

// The change is saved by now, so a failure here mustn't make the command look as if it failed.
fn tidy(database: Store) {
  database.remove_unused() catch e { Log.line("locknext: an unused file was left behind: {e}") }
}

// Returns what to print. The database is closed by then, so a slow reader holds nobody up.
fn perform(command: Command) -> Text {
  match command {
    :load(options) => load(options)
    :show(options) => show(options)
  }
}

const bad_input: u8 = 1
const bad_file: u8 = 2
const lost_output: u8 = 3

fn report_error(exit_code: u8, message: Str) -> u8 {
  io.report(exit_code, "locknext: {system.unquoted_line(message)}")
}

fn main() -> u8 {
  options = cli.read<Options>("locknext") catch e { return cli.report(e) }
  output = perform(options.command) catch failure {
    return match failure {
      BadCsv(e) => report_error(bad_input, e.message)
      TableExists(e) =>
        report_error(bad_input, "{e.name} exists: add --replace to discard its rows")
      StoreError(:no_table(name)) => report_error(bad_input, "there's no table {name}")
      StoreError(:no_database) => report_error(bad_file, "there's no database in that folder")
      StoreError(:damaged(file)) => report_error(bad_file, "the database is damaged, in {file}")
      io.Error(e) => report_error(bad_file, "{e}")
    }
  }

  io.with_stdout(add => add(output)) catch e {
    return report_error(lost_output, "the command is done, but its output was lost: {e}")
  }

  0
}
