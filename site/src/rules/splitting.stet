// Splits a CSV file into rows, under the columns that its header names.
import csv
import unicode
import ./rows { BadRecord, Row, no_column }

pub fn rows_of(text: Str) -> List<Row> {
  // Tabs and line breaks in names can fool the guess, and what the page writes has to read back.
  separator: csv.Separator = if text.starts_with("record,") {
    ','
  } else {
    csv.guess_separator(text)
  }

  // Otherwise a first row that's no header would be taken for one, and passed over.
  if not first_cells(text, separator).any(cell => column_name(cell) == "record") {
    fail no_column("record")
  }

  read_rows(text, separator) catch e {
    fail BadRecord { line: e.line, message: e.kind.message().text() }
  }
}

// A row that can't be read is split without regard to its quotes, so that a header with a mistake
// can be told from a line that's no header at all.
fn first_cells(text: Str, separator: csv.Separator) -> List<Text> {
  var reader = csv.reader(text, separator)
  _ = reader.next() catch _ {
    line = unicode.trim(text).cut('\n').0
    return line.replace("\"", "").split(separator).list().map(cell => Text(cell))
  }

  reader.row
}

fn column_name(cell: Str) -> Text { cell.trim().lower_ascii() }

fn read_rows(text: Str, separator: csv.Separator) -> List<Row> {
  var reader = csv.named_reader(text, separator)
  reader.rename_columns(column_name)

  var rows = List<Row>()
  while reader.next() {
    if reader.row.all(cell => cell.is_blank()) { continue }
    var cells = Map<Text, Text>()
    for i, name in reader.names { cells[name] = reader.row[i].trim() }
    rows.push(Row { line: reader.line, cells })
  }

  rows
}
