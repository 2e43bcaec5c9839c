import ./fixtures { samples_of, signal_of }
import ./units { second }

test "findings from channels at different rates are listed in order, on the bench's clock" {
  pairs = [
    Pair {
      signal: signal_of(:number, [(0.0, 0.0), (4.0, 40.0)]),
      recorded: Track { samples: samples_of([(100.0, 0.0), (102.0, 20.0), (104.0, 99.0)]) },
    },
    Pair {
      signal: signal_of(:state, [(0.0, 0.0), (5.0, 0.0)]),
      recorded: Track {
        samples: samples_of([(100.0, 0.0), (101.0, 0.0), (104.0, 0.0), (105.0, 0.0)]),
      },
    },
  ]
  findings = list_findings(inspect(pairs, Correction { origin: 0, offset: 100 * second, drift: 0 }))
  expect findings.map(
    finding => (finding.number, finding.strip, finding.fault(), finding.span.start)
  ) == [(1, 1, :dropout, second), (2, 0, :mismatch, 4 * second)]
  expect tested_span(pairs) == Span { start: 0, end: 5 * second }
}
