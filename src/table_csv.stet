// Tables as CSV. The header names the columns, and the first column is the key.
import csv
import ./row { Entry, Row, in_key_order }

pub data Parsed { columns: List<Text>, entries: List<Entry> }
pub data BadCsv { message: Text }

pub fn parse(text: Str) -> Parsed {
  claim if succeeds { in_key_order(result.entries) }

  var parsed = read_rows(text) catch csv.ParseError(e) { fail BadCsv { message: "{e}" } }
  row.sort_by_key(edit parsed.entries)
  for at in 1..parsed.entries.size {
    key = parsed.entries[at].key
    if key == parsed.entries[at - 1].key { fail BadCsv { message: "two rows have the key {key}" } }
  }

  parsed
}

fn read_rows(text: Str) -> Parsed {
  var reader = csv.named_reader(text, ',')
  if reader.names.is_empty() or reader.names.any(name => name.is_empty()) {
    fail BadCsv { message: "the first line has to name every column" }
  }

  var entries = List<Entry>()
  while reader.next() {
    key = reader.row[0]
    if key.is_empty() {
      fail BadCsv { message: "line {reader.line}: the key is empty" }
    }

    entries.push(Entry { key, row: copy reader.row[1..] })
  }

  Parsed { columns: reader.names, entries }
}

pub fn format(columns: [Text], rows: [(Text, Row)]) -> Text {
  var writer = csv.Writer.for_programs(',', line_ending: :lf)
  writer.write_row(columns)
  for (key, cells) in rows {
    writer.write_cell(key)
    for cell in cells { writer.write_cell(cell) }
    writer.end_row()
  }

  writer.take_text()
}
