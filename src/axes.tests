import ./fixtures { millionths }

fn labels(kind: Kind, low: F64, high: F64) -> Text {
  ticks(kind, Extent { low: millionths(low), high: millionths(high) }, 5)
    .map(tick => tick.label)
    .join(" ")
}

expect labels(:number, -0.31, 0.52) == "-0.2 0 0.2 0.4"
expect labels(:heading, 0.0, 360.0) == "N 90 180 270 N"
expect labels(:heading, 338.0, 381.0) == "340 350 N 10 20"
