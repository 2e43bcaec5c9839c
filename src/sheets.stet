// Reads the CSV files that all of the input comes in.
import csv

pub data BadLine { line: Int, reason: Text }

// Calls `handle` for each row below a header that has to name the `required` columns.
pub fn each_row(text: Str, required: [Str], handle: fn(csv.Reader) fails BadLine) {
  {
    var reader = csv.named_reader(text, ',')
    reader.rename_columns(name => column_name(name))
    for column in required {
      if not reader.names.any(name => name == column) {
        fail bad(reader, "the header has no column called {column}")
      }
    }

    while reader.next() { handle(reader) }
  } catch csv.ParseError(e) {
    fail malformed(e)
  }
}

// `is_known` gets each name in the header as `each_row` would look it up.
pub fn refuse_unknown_columns(text: Str, is_known: fn(Str) -> Bool) {
  var header = csv.reader(text, ',')
  _ = header.next() catch e { fail malformed(e) }
  unknown = header.row.first_where(name => not is_known(column_name(name))) else return
  fail bad(header, "the header has an unknown column called {unknown.trim()}")
}

fn column_name(written: Str) -> Text { written.trim().lower_ascii() }

fn malformed(problem: csv.ParseError) -> BadLine {
  BadLine { line: problem.line, reason: "{problem.kind.message()}" }
}

// Returns an empty text for an optional column that the file doesn't have.
pub fn cell(row: csv.Reader, column: Str) -> Str {
  from row

  (row.get(column) else "").trim()
}

pub fn bad(row: csv.Reader, take reason: Text) -> BadLine { BadLine { line: row.line, reason } }
