import ./sheets { BadLine }

test "each column is read, and only the name and the kind are needed" {
  expect parse("Channel, kind,unit,tolerance,rate,slack\naltitude, number,ft,12.5,4,0.5\n") == [
    Channel {
      name: "altitude",
      kind: :number,
      unit: "ft",
      tolerance: 12_500_000,
      slack: 500_000,
      rate: Rate { period: 250_000, trillionths: 4_000_000_000_000 },
    },
  ]
  expect parse("channel,kind\ngear,state\n") == [Channel { name: "gear", kind: :state }]
}

test "a mistake is refused with its line" {
  (row, reason) = each(
    ("gear,state,,,", "gear is listed twice"),
    (",state,,,", "the channel has no name"),
    ("a,angle,1,,", "the kind must be number, heading or state"),
    ("a,number,,,", "the tolerance must be a number from 0 to 1e12"),
    ("a,heading,-1,,", "the tolerance must be a number from 0 to 1e12"),
    ("a,state,1,,", "a state can't have a tolerance"),
    ("a,state,,0,", "the rate must be a number of samples a second from 1e-6 to 1e6"),
    ("a,state,,,-1", "the slack must be a number of seconds from 0 to 1e10"),
  )
  _ = parse("channel,kind,tolerance,rate,slack\ngear,state,,,\n{row}\n") catch e {
    expect e == BadLine { line: 3, reason }
    return
  }

  panic("{row} was accepted")
}

expect parse("channel,kind\n") fails BadLine { line: 1, reason: "no channels are listed" }
expect parse("channel\n") fails BadLine { line: 1, reason: "the header has no column called kind" }
expect parse("channel,kind\n\"a,state\n") fails BadLine { line: 2, reason: "a quote isn't closed" }

// Returns why a channel on line 3, with these further columns and cells, is refused.
pub fn refusal(kind: Str, columns: Str, cells: Str) -> Text {
  _ = parse("channel,kind,tolerance,{columns}\n\na,{kind},0,{cells}\n") catch e {
    if e.line != 3 { panic("the line is wrong") }
    return e.reason
  }

  "accepted"
}

test "an empty cell is as if absent" {
  expect parse("channel,kind,source,bits,signed,invalid,scale,bias,codes\ngear,state, ,,,, ,,\n")
    == parse("channel,kind\ngear,state\n")
}

// README.md's columns, each with a cell that isn't its default. Only a state can have codes.
const number_cells: List<(Text, Text)> = [
  ("channel", "a"),
  ("kind", "number"),
  ("tolerance", "1"),
  ("unit", "ft"),
  ("rate", "4"),
  ("slack", "2"),
  ("source", "W1"),
  ("bits", "1-12"),
  ("signed", "yes"),
  ("invalid", "-1"),
  ("scale", "0.5"),
  ("bias", "3"),
]

const state_cells: List<(Text, Text)> = [("channel", "a"), ("kind", "state"), ("codes", "0=UP")]

fn list_of(cells: [(Text, Text)]) -> Text {
  "\n{cells.map(((name, _)) => name).join(",")}\n{cells.map(((_, value)) => value).join(",")}\n"
}

type Slip = swapped | dropped | doubled | plural | capitals | padded

fn Slip.apply(self, name: Str, at: Int) -> Text {
  match self {
    :swapped => "{name[..at]}{name[at + 1..at + 2]}{name[at..at + 1]}{name[at + 2..]}"
    :dropped => "{name[..at]}{name[at + 1..]}"
    :doubled => "{name[..=at]}{name[at..]}"
    :plural => "{name}s"
    :capitals => name.upper_ascii()
    :padded => " {name} "
  }
}

test "however a column's name is mistyped, its cells are read or the list is refused" (
  slip: Slip,
  place: u8,
) {
  var cells = each(number_cells, state_cells)
  meant = parse(list_of(cells))
  column = each(0..cells.size)
  name = cells[column].0
  typed = slip.apply(name, Int(place) % (name.size - 1))
  cells[column].0 = typed
  if typed.trim().lower_ascii() == name {
    expect parse(list_of(cells)) == meant
  } else {
    _ = parse(list_of(cells)) catch e {
      expect e == BadLine { line: 2, reason: "the header has an unknown column called {typed}" }
      return
    }

    panic("{typed} was ignored")
  }
}

test "the first unknown column is named, and one that's a note or has no name is ignored" {
  ignored = each("", " ", "note", " NOTES ", "Note 2,notebook,,")
  expect refusal("number", ignored, "x" + ",x".repeat(ignored.count(","))) == "accepted"
  expect parse(
    "channel,kind,{ignored},{each("my note,time", " my note ,my note")}\n"
  ) fails BadLine { line: 1, reason: "the header has an unknown column called my note" }
}
