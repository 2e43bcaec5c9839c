// The report cites just the samples that plain models find wrong or unusable.
import /src/bench { KnownClock }
import /src/channels { Kind }
import /src/clocks
import /src/rows
import /src/units
import ./helpers { compare_files, compare_texts }

table Reading | value: Int {
  north       | 0
  near        | 3
  beyond      | 8
  south       | 170
  west        | 358
}

// A plain model, for a tolerance of 3. It doubles everything, to stay in whole numbers.
fn is_wrong_halfway(kind: Kind, before: Int, after: Int, stored: Int) -> Bool {
  if kind is :state { return stored != before }
  if kind is :number { return (2 * stored - before - after).abs() > 6 }

  unwrapped = [after - 360, after, after + 360].min_by(end => (end - before).abs())
    else panic("there are three")
  [-720, 0, 720].all(turns => (2 * stored + turns - before - unwrapped).abs() > 6)
}

// Reads back the numbers that the report cites after `words`, with each one's channel.
fn read_citations(printed: Str, words: Str) -> List<(Text, Int)> {
  var cited = List<(Text, Int)>(), channel = ""
  for line in printed.lines() {
    if line.starts_with("#") { channel = line.words().list()[1].trim_suffix(":") }
    (_, some(ranges)) = line.cut_text(" in recorded sample") else continue
    if not line.trim().starts_with(words) { continue }
    for range in ranges.trim_chars(ascii_set("s.")).split(',') {
      ends = range.trim().split('-').filter_map(digits => digits.to_int())
      for number in ends[0]..=ends[ends.size - 1] { cited.push((channel, number)) }
    }
  }

  cited
}

// A plain model, for a tolerance of 3. It walks the signal a unit at a time.
fn is_ever_fed(kind: Kind, corners: [Int], stored: Int) -> Bool {
  if kind is :state { return corners.has(stored) }

  var value = corners[0], visited: List<Int> = [corners[0]]
  for corner in corners {
    while value != corner {
      is_rising = if kind is :number { corner > value } else { (corner - value + 360) % 360 < 180 }
      value = (value + if is_rising { 1 } else { 359 }) % 360
      visited.push(value)
    }
  }

  visited.any(
    fed => (fed - stored).abs() <= 3 or (kind is :heading and (fed - stored).abs() >= 357)
  )
}

test "the report cites just the samples that a plain model finds wrong" (
  kind: Kind,
  rows: List<(Reading, Reading)>,
) {
  var fed = "0,0,a,0\n", stored = "", before = 0, wrong = List<Int>()
  for at, (signal, recorded) in rows {
    // The recorder samples halfway between the bench's samples, on a clock that's 25% fast.
    number = 500 + 2 * at
    fed.add("{at + 1},{8 * at + 8},a,{signal.value}\n")
    stored.add("{number},{1005 + 10 * at},a,{recorded.value}\n")
    if is_wrong_halfway(kind, before, signal.value, recorded.value) { wrong.push(number) }
    before = signal.value
  }

  list = "channel,kind,tolerance,slack\na,{kind.name},{if kind is :state { 0 } else { 3 }},0"
  clock = KnownClock { offset: 1000 * units.second, drift: clocks.billion / 4 }
  var cited = List<Int>()
  for line in compare_texts(list, fed, stored, clock).printed().lines() {
    (_, some(numbers)) = line.cut_text(" in recorded sample") else continue
    cited.append(numbers.split_in(ascii_set(" ,.")).filter_map(word => word.to_int()))
  }

  expect cited == wrong
}

test "with slack, mixed channels and unusable values, the report cites what a plain model does" (
  rows: List<(Reading, Reading?)>,
) {
  // Every channel is fed and stores the same, once a second. The logs have no sample numbers.
  slack = each(0..3)
  corners = rows.map(((signal, _)) => signal.value) + [0]
  var fed = "time,channel,value\n", stored = "time,channel,value\n"
  var wrong = List<(Text, Int)>(), unusable = List<(Text, Int)>()
  for at, corner in corners {
    for kind in Kind.all {
      fed.add("{at},{kind.name},{corner}\n")
      (_, reading) = rows.get(at) else continue
      stored.add(
        "{1000.0 + 1.25 * F64(at)},{kind.name},{reading.map(it => "{it.value}") else ""}\n"
      )
      nearby = corners[max(at - slack, 0)..min(at + slack + 1, corners.size)]
      if reading is none { unusable.push((kind.name, at + 1)) }
      if reading is some(usable) and not is_ever_fed(kind, nearby, usable.value) {
        wrong.push((kind.name, at + 1))
      }
    }
  }

  list = """
    channel,kind,tolerance,slack
    number,number,3,{slack}
    heading,heading,3,{slack}
    state,state,,{slack}
    """
  clock = KnownClock { offset: 1000 * units.second, drift: clocks.billion / 4 }
  printed = compare_files(list, fed, stored, clock).printed()
  expect (read_citations(printed, "Wrong") + read_citations(printed, "Stuck")).sorted()
    == wrong.sorted()
  expect read_citations(printed, "No value").sorted() == unusable.sorted()
}
