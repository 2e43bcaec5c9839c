// Reads the CSV files that all of the input comes in.
import csv

pub data BadLine { line: Int, reason: Text }

// Calls `handle` for each row below a header that has to name the `required` columns.
pub fn each_row(text: Str, required: [Str], handle: fn(csv.Reader) fails BadLine) {
  {
    var reader = csv.named_reader(text, ',')
    reader.rename_columns(name => name.trim().lower_ascii())
    for column in required {
      if not reader.names.any(name => name == column) {
        fail bad(reader, "the header has no column called {column}")
      }
    }

    while reader.next() { handle(reader) }
  } catch csv.ParseError(e) {
    fail BadLine { line: e.line, reason: "{e.kind.message()}" }
  }
}

// Returns an empty text for an optional column that the file doesn't have.
pub fn cell(row: csv.Reader, column: Str) -> Str {
  from row

  (row.get(column) else "").trim()
}

pub fn bad(row: csv.Reader, take reason: Text) -> BadLine { BadLine { line: row.line, reason } }
