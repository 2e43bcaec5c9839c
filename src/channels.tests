import ./sheets { BadLine }

test "each column is read, and only the name and the kind are needed" {
  expect parse("Channel, kind,unit,tolerance,rate,slack\naltitude, number,ft,12.5,4,0.5\n") == [
    Channel {
      name: "altitude",
      kind: :number,
      unit: "ft",
      tolerance: 12_500_000,
      slack: 500_000,
      period: 250_000,
    },
  ]
  expect parse("channel,kind\ngear,state\n") == [Channel { name: "gear", kind: :state }]
}

test "a mistake is refused with its line" {
  (row, reason) = each(
    ("gear,state,,,", "gear is listed twice"),
    (",state,,,", "the channel has no name"),
    ("a,angle,1,,", "the kind must be number, heading or state"),
    ("a,number,,,", "the tolerance must be a number from 0 to 1e12"),
    ("a,heading,-1,,", "the tolerance must be a number from 0 to 1e12"),
    ("a,state,1,,", "a state can't have a tolerance"),
    ("a,state,,0,", "the rate must be a number of samples a second from 1e-6 to 1e6"),
    ("a,state,,,-1", "the slack must be a number of seconds from 0 to 1e10"),
  )
  _ = parse("channel,kind,tolerance,rate,slack\ngear,state,,,\n{row}\n") catch e {
    expect e == BadLine { line: 3, reason }
    return
  }

  panic("{row} was accepted")
}

expect parse("channel,kind\n") fails BadLine { line: 1, reason: "no channels are listed" }
expect parse("channel\n") fails BadLine { line: 1, reason: "the header has no column called kind" }
expect parse("channel,kind\n\"a,state\n") fails BadLine { line: 2, reason: "a quote isn't closed" }
