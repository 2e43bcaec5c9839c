import ./channels { Channel, Kind }
import ./fixtures { each_second, samples_of, signal_of }

fn describe(kind: Kind, fed: [Int], stored: [Int]) -> Text {
  // The samples fall exactly on the signal's changes, where any slack would excuse them.
  usual = signal_of(kind, each_second(fed))
  signal = Signal(Channel { ..usual.channel, slack: 0 }, usual.samples, usual.span.end)
  track = Track { samples: samples_of(each_second(stored)) }
  gather(mismatches.find(signal, track.samples), signal, track, second)
    .map(episode => {
      numbers = episode.mismatches.map(mismatch => mismatch.sample.number)
      if episode.is_stuck { "stuck {numbers}" } else { "wrong {numbers}" }
    })
    .join(", ")
}

test "a value that holds while the signal moves is stuck" {
  expect describe(:number, [0, 10, 20, 30, 40, 50], [0, 10, 10, 10, 10, 50]) == "stuck [3, 4, 5]"
  expect describe(:number, [0, 10, 20, 30, 40], [0, 10, 10, 10, 40]) == "wrong [3, 4]"
}

test "a value that holds while the signal holds isn't stuck" {
  expect describe(:number, [5, 5, 5, 5], [5, 5, 5, 5]) == ""
  expect describe(:number, [5, 5, 5, 5], [9, 9, 9, 9]) == "wrong [1, 2, 3, 4]"
  expect describe(:heading, [359, 0, 359, 0], [90, 90, 90, 90]) == "wrong [1, 2, 3, 4]"
}

test "a state that misses several changes is stuck once, and only its wrong samples are cited" {
  expect describe(:state, [0, 1, 1, 0, 0, 0, 0, 1], [0, 0, 0, 0, 0, 0, 0, 0]) == "stuck [2, 3, 8]"
}

test "a state that changes early isn't stuck" {
  expect describe(:state, [0, 0, 0, 0, 1, 1], [0, 1, 1, 1, 1, 1]) == "wrong [2, 3, 4]"
}

test "nearby mismatches are one episode" {
  expect describe(:number, [0, 0, 0, 0, 0, 0], [5, 0, 5, 0, 0, 5]) == "wrong [1, 3], wrong [6]"
}

test "a state that never changes is stuck, even if the signal ends up there too" {
  expect describe(:state, [0, 0, 0, 0, 1, 1], [1, 1, 1, 1, 1, 1]) == "stuck [1, 2, 3, 4]"
}

type Level = Int where 0 <= it < 3

test "a dead channel is stuck if the signal moves and it's wrong three times" (
  kind: Kind,
  levels: [Level; 6],
) {
  fed = levels.map(level => 10 * level)
  is_stuck = fed.count(value => value != 0) >= 3 and fed.any(value => value != fed[0])
  expect describe(kind, fed, [0; 6]).starts_with("stuck") == is_stuck
}
