// Writes the rows of a log, for tests that start from its text.
import ./fixtures { millionths }

// What the rows have for a `sample` column.
pub type Numbering =
  | by_second                // it comes first, and counts the whole seconds from 1
  | by_row                   // it comes first, and counts the rows from 1
  | last_column(first: Int)  // it comes last, and counts the rows
  | unnumbered

// One channel's rows, `step` seconds apart, with a word of `values` in each.
pub fn rows_of(
  channel: Str,
  values: Str,
  start: F64 = 0.0,
  step: F64 = 1.0,
  numbering: Numbering = :by_second,
) -> Text {
  var rows = ""
  for at, value in values.words().list() {
    elapsed = at * millionths(step)
    cells = "{F64(millionths(start) + elapsed) / 1e6},{channel},{value}"
    rows.add(match numbering {
      :by_second => "{elapsed / 1_000_000 + 1},{cells}\n"
      :by_row => "{at + 1},{cells}\n"
      :last_column(first) => "{cells},{first + at}\n"
      :unnumbered => "{cells}\n"
    })
  }

  rows
}
