// Reads and writes the rows of CSV files, which people and spreadsheets handle too.
import csv
import printf

// What's wrong with an input file. The message doesn't name the file.
pub data BadInput { message: Text }

pub data Row<T> { line_number: Int, cells: T }

pub fn bad_line(line_number: Int, message: Str) -> BadInput {
  BadInput { message: "line {line_number}: {message}" }
}

// Columns are found by name, in any order and case. Those in `optional` may be left out.
pub fn rows<T: csv.Csv + Owned>(text: Str, optional: [Str]) -> List<Row<T>> {
  decode<T>(text, optional) catch e {
    match e {
      BadInput(bad) => fail bad
      csv.ParseError(error) => fail BadInput { message: "{error}" }
      csv.RecordError(error) => fail BadInput { message: "{error}" }
    }
  }
}

fn decode<T: csv.Csv + Owned>(text: Str, optional: [Str]) -> List<Row<T>> {
  var reader = csv.named_reader(text, ',')
  reader.rename_columns(name => name.trim().lower_ascii().replace(" ", "_"))
  for name in csv.column_names<T>() {
    if not reader.names.has(name) and not optional.has(name) {
      fail BadInput { message: "the column \"{name}\" is missing" }
    }
  }

  options = csv.RecordOptions { allow_missing: optional, trim_cells: true }
  var found = List<Row<T>>()
  while reader.next() {
    if reader.row.all(cell => cell.is_blank()) { continue }
    found.push(Row { line_number: reader.line, cells: reader.decode<T>(options) })
  }

  found
}

// It puts a ' before anything that a spreadsheet would run as a formula.
pub fn writer() -> csv.Writer { csv.Writer.for_people(',', line_ending: :lf) }

// Cells quote the input files, and may be printed on a terminal.
pub fn add_row(edit out: csv.Writer, cells: [Text]) {
  out.write_row(cells.map(cell => printf.replace_control_chars(cell)))
}

pub fn or_blank<T: Shown>(value: T?) -> Text {
  if value is some(known) { "{known}" } else { "" }
}

// What a cell says once it has been written and read again.
pub fn as_written(cell: Str) -> Text {
  var out = writer()
  add_row(edit out, ["", cell])  // A first cell could be taken for a byte-order mark.
  written = csv.rows(out.take_text(), ',') catch _ { panic("a writer's text is well formed") }
  written[0][1]
}
