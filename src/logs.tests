import ./sheets { BadLine }
import ./units { one, second }

fn read(text: Str, source: Source = :recorder) -> Logbook {
  listed = [Channel { name: "altitude", kind: :number }, Channel { name: "gear", kind: :state }]
  var states = StateNames(listed)
  parse(text, source, listed, edit states)
}

test "each channel's samples are numbered from 1, counting those with no value" {
  log = read("""
    time,channel,value
    0,altitude,5
    1,altitude,ERR
    0.5,gear,UP
    0,flaps,1
    2,altitude,7
    1.5,gear,DOWN
    2.5,gear,UP
    """)
  expect log.tracks[0] == Track {
    samples: [
      Sample { number: 1, time: 0, value: 5 * one },
      Sample { number: 3, time: 2 * second, value: 7 * one },
    ],
    blanks: [Blank { number: 2, time: second }],
  }

  expect log.tracks[1].samples.map(sample => (sample.number, Int(sample.value)))
    == [(1, 0), (2, 1), (3, 0)]
  expect log.unlisted.keys() == ["flaps"]
}

test "a log's own sample numbers are kept" {
  log = read("sample,time,channel,value\n900,0,gear,UP\n904,1,gear,UP\n")
  expect log.tracks[1].samples.map(sample => sample.number) == [900, 904]
}

test "a row that can't be placed is refused with its line" {
  row = each(
    "2,1,gear,UP",
    "2,0.5,gear,UP",
    "2,soon,gear,UP",
    "2,1e11,gear,UP",
    "x,2,gear,UP",
    "2,2",
  )
  expect read("sample,time,channel,value\n1,1,gear,{each("UP", "")}\n{row}\n") fails BadLine {
    line: 3,
    ..,
  }
}

test "a test signal has to be known" {
  expect read("time,channel,value\n0,altitude,NaN\n", :bench) fails BadLine {
    line: 2,
    reason: "altitude has no usable value",
  }
}

fn read_by(list: Str, text: Str, source: Source) -> Logbook {
  listed = channels.parse(list)
  var states = StateNames(listed)
  parse(text, source, listed, edit states)
}

test "each channel gets all the rows of its source, but only in the recorder's log" {
  list = "channel,kind,tolerance,source\na,number,1,b\nb,state,,W5\nc,number,1, W5 \nd,state,,\n"
  text = "time,channel,value\n0,W5,X\n1,W5,7\n2,a,7\n3,b,7\n4,d,7\n"
  (source, rows, unlisted) = each(
    (Source.recorder, "1 at 3; 1 at 0, 2 at 1; 2 at 1; 1 at 4", "a"),
    (Source.bench, "1 at 2; 1 at 3; ; 1 at 4", "W5"),
  )
  log = read_by(list, text, source)
  found = log.tracks.map(track => {
    track.samples.map(sample => "{sample.number} at {sample.time / second}").join(", ")
  })

  expect found.join("; ") == rows
  expect log.unlisted.keys() == [unlisted]
}

test "only the recorder's values are scaled" {
  list = "channel,kind,tolerance,scale,bias\na,{each("number", "heading")},1,4,-10\n"
  (source, value) = each((Source.recorder, 18), (Source.bench, 7))
  expect read_by(list, "time,channel,value\n0,a,7\n", source).tracks[0].samples[0].value
    == value * one
}

test "a decoded state has to be stored as a number" {
  log = read_by(
    "channel,kind,codes\na,state,0=UP\n",
    "time,channel,value\n0,a,UP\n1,a,\n2,a,0\n",
    :recorder,
  )
  expect log.tracks[0].blanks.map(blank => blank.number) == [1, 2]
}
