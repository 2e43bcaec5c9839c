import ./sheets { BadLine }
import ./units { one, second }

fn read(text: Str, writer: Writer = :recorder) -> Logbook {
  listed = [Channel { name: "altitude", kind: :number }, Channel { name: "gear", kind: :state }]
  var states = StateNames(listed)
  parse(text, writer, listed, edit states)
}

test "each channel's samples are numbered from 1, counting those with no value" {
  log = read("""
    time,channel,value
    0,altitude,5
    1,altitude,ERR
    0.5,gear,UP
    0,flaps,1
    2,altitude,7
    1.5,gear,DOWN
    2.5,gear,UP
    """)
  expect log.tracks[0] == Track {
    samples: [
      Sample { number: 1, time: 0, value: 5 * one },
      Sample { number: 3, time: 2 * second, value: 7 * one },
    ],
    blanks: [Blank { number: 2, time: second }],
  }

  expect log.tracks[1].samples.map(sample => (sample.number, Int(sample.value)))
    == [(1, 0), (2, 1), (3, 0)]
  expect log.unlisted.keys() == ["flaps"]
}

test "a log's own sample numbers are kept" {
  log = read("sample,time,channel,value\n900,0,gear,UP\n904,1,gear,UP\n")
  expect log.tracks[1].samples.map(sample => sample.number) == [900, 904]
}

test "a row that can't be placed is refused with its line" {
  row = each(
    "2,1,gear,UP",
    "2,0.5,gear,UP",
    "2,soon,gear,UP",
    "2,1e11,gear,UP",
    "x,2,gear,UP",
    "2,2",
  )
  expect read("sample,time,channel,value\n1,1,gear,{each("UP", "")}\n{row}\n") fails BadLine {
    line: 3,
    ..,
  }
}

test "a test signal has to be known" {
  expect read("time,channel,value\n0,altitude,NaN\n", :bench) fails BadLine {
    line: 2,
    reason: "altitude has no usable value",
  }
}

fn read_by(list: Str, text: Str, writer: Writer) -> Logbook {
  listed = channels.parse(list)
  var states = StateNames(listed)
  parse(text, writer, listed, edit states)
}

test "each channel gets all the rows of its source, but only in the recorder's log" {
  list = "channel,kind,tolerance,source\na,number,1,b\nb,state,,W5\nc,number,1, W5 \nd,state,,\n"
  text = "time,channel,value\n0,W5,X\n1,W5,7\n2,a,7\n3,b,7\n4,d,7\n"
  (writer, rows, unlisted) = each(
    (Writer.recorder, "1 at 3; 1 at 0, 2 at 1; 2 at 1; 1 at 4", "a"),
    (Writer.bench, "1 at 2; 1 at 3; ; 1 at 4", "W5"),
  )
  log = read_by(list, text, writer)
  found = log.tracks.map(track => {
    track.samples.map(sample => "{sample.number} at {sample.time / second}").join(", ")
  })

  expect found.join("; ") == rows
  expect log.unlisted.keys() == [unlisted]
}

test "only the recorder's values are scaled" {
  list = "channel,kind,tolerance,scale,bias\na,{each("number", "heading")},1,4,-10\n"
  (writer, value) = each((Writer.recorder, 18), (Writer.bench, 7))
  expect read_by(list, "time,channel,value\n0,a,7\n", writer).tracks[0].samples[0].value
    == value * one
}

test "a decoded state has to be stored as a number" {
  log = read_by(
    "channel,kind,codes\na,state,0=UP\n",
    "time,channel,value\n0,a,UP\n1,a,\n2,a,0\n",
    :recorder,
  )
  expect log.tracks[0].blanks.map(blank => blank.number) == [1, 2]
}

// Reads the rows from 10 to 20 s. To keep them short here, they're separated by spaces.
fn read_range(rows: Str, header: Str = "time,channel,value") -> Logbook {
  listed = channels.parse("channel,kind,tolerance,source\na,number,1,W5\nb,state,,W5\nc,state,,\n")
  var states = StateNames(listed)
  range = Span { start: 10 * second, end: 20 * second }
  parse("{header} {rows}".replace(" ", "\n"), :recorder, listed, edit states, range)
}

test "a range keeps the rows at its ends, to the microsecond" {
  log = read_range("9.999999,c,UP 9.9999996,c,UP 20.0000004,c,UP 20.000001,c,UP")
  expect log.tracks[2].samples.map(sample => sample.time) == [10 * second, 20 * second]
}

test "left-out rows still count toward the sample numbers of each channel that reads them" {
  log = read_range("5,W5,1 5,W5, 1,c,UP 7,flaps,1 10,W5,1 10,c,UP 99,W5,1 11,W5, 12,W5,1")
  expect log.tracks.map(track => track.samples.map(sample => sample.number))
    == [[3, 6], [3, 6], [2]]
  expect log.tracks[0].blanks.map(blank => blank.number) == [5]
}

test "nothing else in a left-out row is looked at" {
  header = "sample,time,channel,value"
  row = each("x,30,c,UP", "1,5,c,ODD", "1,30,flaps,1", "1,30,,", "1,30,W5, 1,30,W5, 1,25,W5,")
  expect read_range("{row} 7,15,c,UP {row} 8,16,c,DOWN {row}", header)
    == read_range("7,15,c,UP 8,16,c,DOWN", header)
}

test "a range doesn't leave out a time that can't be read, or excuse bad CSV or a kept row" {
  time = each("soon", "", "NaN", "1e11", "-1e999999999999")
  expect read_range("15,c,UP {time},flaps,1").unlisted.keys() == ["flaps"]

  row = each("{time},c,UP", "30,c", "30,c,UP,1", "30,c,\"UP", "15,c,UP", "14,c,UP")
  expect read_range("15,c,UP 30,c,UP {row}") fails BadLine { line: 4, .. }
}
