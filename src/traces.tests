import ./fixtures { samples_of }
import ./units { one, second }

fn strokes(kind: Kind, bottom: Int, first: F64, last: F64) -> Text {
  samples = samples_of([(0.0, first), (4.0, last)])
  join(kind, bottom * one, samples[0], samples[1])
    .map(
      stroke => [stroke.start, stroke.end]
        .map(point => "{point.time / second}:{point.height / one}")
        .join(" to ")
    )
    .join(", ")
}

expect strokes(:heading, 0, 350.0, 30.0) == "0:350 to 1:360, 1:0 to 4:30"
expect strokes(:heading, 0, 30.0, 350.0) == "0:30 to 3:0, 3:360 to 4:350"
expect strokes(:heading, 0, 360.0, -10.0) == "0:0 to 0:0, 0:360 to 4:350"
expect strokes(:heading, 340, 350.0, 30.0) == "0:10 to 4:50"
expect strokes(:number, 0, 350.0, 30.0) == "0:350 to 4:30"

test "bars change at a sample, and break at a dropout" {
  samples = samples_of([(0.0, 0.0), (1.0, 0.0), (2.0, 2.0), (9.0, 2.0)])
  found = bars(samples, [1, 2, 3, 10].map(end => end * second))
  expect found.map(bar => (bar.span.start / second, bar.span.end / second, bar.state / one))
    == [(0, 2, 0), (2, 3, 2), (9, 10, 2)]
}
