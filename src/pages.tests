import ./channels { Kind }
import ./clocks { Correction }
import ./fixtures { samples_of, signal_of }
import ./inspection { Pair }
import ./logs { RawNumbers, Track }
import ./rates
import ./signals

fn pair_of(kind: Kind, fed: [Int], stored: [Int]) -> Pair {
  Pair {
    signal: signal_of(kind, fixtures.each_second(fed)),
    recorded: Track { samples: samples_of(fixtures.each_second(stored)) },
  }
}

fn report_on(pairs: [Pair]) -> Report {
  correction = Correction { origin: 0, offset: 0, drift: 0 }
  strips = inspection.inspect(pairs, correction)
  findings = inspection.list_findings(strips)
  Report {
    span: inspection.tested_span(pairs),
    correction,
    strips,
    findings,
    state_names: pairs.map(_ => ["UP", "TRANSIT", "DOWN"]),
    raw: pairs.map(_ => RawNumbers()),
    warnings: [],
  }
}

// Reads the traces back from a page, and returns the most pixels that one line rises or falls.
fn tallest_line(page: Str) -> F64 {
  var tallest = 0.0, previous = 0.0
  for line in page.lines().filter(line => line.starts_with("<path")) {
    path = line.split_in(ascii_set("'\"")).get(3) else panic("no d attribute")
    for step in path.words() {
      y = step.cut(',').1?.to_float() else panic("no y")
      if step.starts_with("L") { tallest = max(tallest, (y - previous).abs()) }
      previous = y
    }
  }

  tallest
}

type Degrees = Int where -360 <= it <= 720

test "no heading draws a line across its strip" (fed: [Degrees; 4], stored: [Degrees; 4]) {
  outcome =
    report_on([pair_of(:heading, fed.map(angle => Int(angle)), stored.map(angle => Int(angle)))])
  for page in list(outcome) { expect tallest_line(render(outcome, page)) < 110.0 }  // of 130
}

test "a steady turn through north draws only short lines" {
  step = each(36, -36)
  circling = List.filled_by(40, at => (5 + at * step).floor_mod(360))
  outcome = report_on([pair_of(:heading, circling, circling)])
  expect outcome.findings.is_empty()
  expect tallest_line(render(outcome, list(outcome)[0])).is_near(13.0, 0.11)
}

fn attribute(shape: Str, name: Str) -> F64 {
  (_, some(rest)) = shape.cut_text(" {name}=") else panic("no such attribute")
  rest.split_in(ascii_set("'\"")).get(1)?.to_float() else panic("not a number")
}

// Reads the bars back from a page, and returns the states that are drawn at `x`, from the top down.
fn states_at(page: Str, x: F64) -> List<Int> {
  page.lines()
    .filter(shape => shape.starts_with("<rect") and shape.contains("state"))
    .filter(bar => attribute(bar, "x") <= x < attribute(bar, "x") + attribute(bar, "width"))
    .sorted_by(bar => attribute(bar, "y"))
    .filter_map(bar => bar.cut_text("state").1?.first_bytes(1).to_int())
}

type State = Int where 0 <= it < 3

// The fixtures take whole units, but a state's code counts in millionths.
fn as_codes(states: [State]) -> List<(F64, F64)> {
  List.filled_by(states.size, at => (F64(at), F64(states[at]) / 1e6))
}

test "a page shows each state until the next sample, and none where a sample was lost" (
  fed: [State; 8],
  stored: [State; 8],
) {
  lost = each(0..8)
  var samples = samples_of(as_codes(stored))
  samples.remove(lost)
  signal = signal_of(:state, as_codes(fed) + [(8.0, 0.0)])
  outcome = report_on([Pair { signal, recorded: Track { samples } }])

  // The pages are split between samples, so that bars have to carry over.
  overview = list(outcome, 5 * units.second / 2).first_items(4).map(page => render(outcome, page))
  for at in 0..8 {
    for tenths in [10 * at + 1, 10 * at + 9] {
      x = strip_left + strip_width * F64(tenths % 25) / 25.0
      expected: List<Int> = if at == lost { [fed[at]] } else { [fed[at], stored[at]] }
      expect states_at(overview[tenths / 25], x) == expected
    }
  }
}

test "every channel gets one strip, and every finding one enlargement" {
  outcome = report_on(List.filled(9, pair_of(:number, [0, 0, 0], [0, 7, 0])))
  names = list(outcome).map(page => page.file_name())
  expect names
    == ["overview-1.svg", "overview-2.svg", "details-1.svg", "details-2.svg", "details-3.svg"]
  expect names.all(name => is_page_name(name))

  rendered = list(outcome).map(page => render(outcome, page))
  expect rendered.map(page => page.count(">number<")) == [8, 1, 4, 4, 1]
  for number in 1..=9 {
    expect rendered.join("").count("#{number} number: mismatch") == 1
  }
}

fn first_enlargement(pair: Pair) -> Text {
  outcome = report_on([pair])
  render(outcome, list(outcome)[1])
}

fn shapes(page: Str, element: Str, class: Str) -> List<Text> {
  page.lines()
    .filter(line => line.replace("\"", "'").starts_with("<{element} class='{class}"))
    .map(line => "{line}")
}

test "an enlargement rings just the wrong samples, and gives the log's numbers at its ends" {
  var pair = pair_of(:number, [0, 0, 0, 0, 0], [0, 7, 8, 9, 0])
  for edit sample in pair.recorded.samples { sample.number *= 100 }
  page = first_enlargement(pair)
  dots = shapes(page, "circle", "sample").map(dot => attribute(dot, "cx"))
  expect dots.size == 5
  expect shapes(page, "circle", "wrong").map(ring => attribute(ring, "cx")) == dots[1..4]
  expect shapes(page, "text", "tag") is [first, last]
    and first.contains(">200<")
    and last.contains(">400<")
}

test "a page shortens a citation only if it has more than six ranges" {
  count = each(6, 7)
  var pair = pair_of(:number, List.filled(count, 0), List.filled(count, 9))
  for edit sample in pair.recorded.samples { sample.number *= 2 }
  ending = if count == 6 { "12." } else { "…, 14 (the report lists all)." }
  expect first_enlargement(pair).contains("recorded samples 2, 4, 6, 8, 10, {ending}<")
}

test "no trace is drawn across a dropout" {
  var pair = pair_of(:number, [0, 1, 2, 3, 4], [0, 1, 2, 3, 4])
  pair.recorded.samples.remove(2)
  page = first_enlargement(pair)
  dots = shapes(page, "circle", "sample").map(dot => attribute(dot, "cx"))
  joined = shapes(page, "path", "recorded")[0].split('M').list()[1..].map(run => {
    Set.of(run.split('L').map(point => "{point.cut(',').0}")).keys().filter_map(x => x.to_float())
  })

  expect joined.size == 2 and joined[0] == dots[..2] and joined[1] == dots[2..]
}

test "a channel that's too slow is shaded and enlarged, and its samples are still drawn" {
  channel = channels.Channel { name: "a", kind: :number, rate: rates.parse("1.4") }
  steady = samples_of(fixtures.each_second(List.filled(21, 0)))
  pair = Pair {
    signal: signals.Signal(channel, steady, 20 * units.second),
    recorded: Track { samples: steady },
  }

  expect shapes(overview_of(report_on([pair]), none)[0], "rect", "shade dropout").size == 1
  page = first_enlargement(pair)
  expect page.contains(">Too slow: 21 samples were stored, where 28 were due.<")
  expect shapes(page, "rect", "shade dropout").size == 1
  expect shapes(page, "circle", "sample").size == 21
  expect shapes(page, "path", "recorded")[0].count("M") == 1
}

test "a split overview marks a finding only on its own page" {
  outcome = report_on([pair_of(:number, [0, 0, 0, 0, 0, 0], [0, 0, 0, 7, 0, 0])])
  overview = list(outcome, 2 * units.second).filter(page => page.section is :overview)
  expect overview.map(page => render(outcome, page).count(">#1<")) == [0, 1, 0]
}

expect not is_page_name(each("overview-1", "overview-01.svg", "overview-old.svg", "photo-1.svg"))

test "the overview marks a wrong first sample that the clock puts just before the test" {
  var pair = pair_of(:number, [0, 0, 0], [7, 0, 0])
  pair.recorded.samples[0].time = -100
  outcome = report_on([pair])
  expect render(outcome, list(outcome)[0]).count(">#1<") == 1
}

fn overview_of(outcome: Report, page_length: Int?) -> List<Text> {
  list(outcome, page_length)
    .filter(page => page.section is :overview)
    .map(page => render(outcome, page))
}

type Nudge = Int where -1000 <= it <= 1000

test "every finding is marked on some page of the overview" (kind: Kind, nudge: Nudge) {
  var pair = pair_of(kind, [0, 0, 0, 0, 0], [0, 0, 0, 0, 0])
  pair.recorded.samples[each(0..5)].value = if kind is :state { 1 } else { 7 * units.one }
  for edit sample in pair.recorded.samples { sample.time += nudge }
  overview = overview_of(report_on(List.filled(9, pair)), each(2, 3, 4) * units.second).join("")
  for number in 1..=9 { expect overview.count(">#{number}<") > 0 }
}

// Returns the different points of a trace, as in "240,160.5".
fn points_of(page: Str, trace: Str) -> List<Text> {
  path =
    shapes(page, "path", trace)[0].split_in(ascii_set("'\"")).get(3) else panic("no d attribute")
  Set.of(path.words().map(step => "{step[1..]}")).keys()
}

test "a recorded trace runs on to the edge of a page, unless a sample was lost there" {
  var pair = pair_of(:number, [0, 1, 2, 3, 4, 5], [0, 1, 2, 3, 4, 5])
  is_lost = each(false, true)
  if is_lost { pair.recorded.samples.remove(3) }
  page = overview_of(report_on([pair]), 5 * units.second / 2)[0]
  edge = "{strip_left + strip_width},"
  expect points_of(page, "recorded").any(point => point.starts_with(edge)) != is_lost
}

type Tenths = Int where 4 <= it <= 30

test "however the overview is split, a perfect recording lies on its signal" (
  fed: [Degrees; 4],
  page_length: Tenths,
) {
  values = fed.map(angle => Int(angle))
  outcome = report_on([pair_of(each(:number, :heading), values, values)])
  for page in overview_of(outcome, page_length * units.second / 10) {
    expect points_of(page, "recorded") == points_of(page, "signal")
  }
}

test "however the overview is split, no heading draws a line across its strip" (
  fed: [Degrees; 4],
  stored: [Degrees; 4],
  page_length: Tenths,
) {
  outcome =
    report_on([pair_of(:heading, fed.map(angle => Int(angle)), stored.map(angle => Int(angle)))])
  for page in overview_of(outcome, page_length * units.second / 10) {
    expect tallest_line(page) < 110.0  // of 130
  }
}

// How many tenths of a pixel of the signal's row are left in this state's color, once every bar has
// been painted.
fn tenths_showing(page: Str, state: Int) -> Int {
  bars = shapes(page, "rect", "state")
  var is_showing = List.filled(14_000, false)
  for bar in bars.filter(bar => attribute(bar, "y") == attribute(bars[0], "y")) {
    left = units.nearest(10.0 * attribute(bar, "x"))
    has_state = bar.contains("state{state}")
    for at in left..left + units.nearest(10.0 * attribute(bar, "width")) {
      is_showing[at] = has_state
    }
  }

  is_showing.count(shows => shows)
}

// The state changes at each time, and the test lasts a day.
fn overview_of_a_day(changes: [(F64, Int)]) -> Text {
  signal =
    signal_of(:state, changes.map(((time, state)) => (time, F64(state) / 1e6)) + [(86_400.0, 0.0)])
  overview_of(report_on([Pair { signal, recorded: Track {} }]), none)[0]
}

test "a state that lasts a second still shows on a day's overview" {
  expect tenths_showing(overview_of_a_day([(0.0, 0), (5000.0, 1), (5001.0, 0)]), 1) >= 9
}

test "each state of a burst shows, however brief" (start: u16, burst: [(State, u8); 5]) {
  var changes: List<(F64, Int)> = [(0.0, 0)], time = F64(start) + 1.0
  for (state, seconds) in burst {
    changes.push((time, state))
    time += F64(seconds) + 1.0
  }

  // Rounding may take a tenth from a bar of one pixel.
  page = overview_of_a_day(changes + [(time, 0)])
  for (state, _) in burst { expect tenths_showing(page, state) >= 9 }
}

fn label_position(page: Str, class: Str, words: Str, axis: Str) -> F64 {
  [label] = shapes(page, "text", class).filter(text => text.contains(">{words}<"))
    else panic("there isn't just one such label")
  attribute(label, axis)
}

test "read against its axes, an enlargement gives each sample's time and value" {
  stored = [100, 160, 140, 120, 100]
  pair = pair_of(:number, [100; 5], stored)
  page = first_enlargement(pair)
  xs = List.filled_by(5, at => label_position(page, "middle", "{at}", "x"))

  // A label's baseline is 4 pixels below the level that it names.
  ys = stored.map(value => label_position(page, "end", "{value}", "y") - 4.0)
  expect xs.is_sorted() and ys[1] < ys[0]

  points =
    points_of(page, "recorded").map(point => point.split(',').filter_map(it => it.to_float()))
  for at in 0..5 {
    expect points[at][0] == xs[at] and points[at][1].is_near(ys[at], 0.11)
  }

  [shaded] = shapes(page, "rect", "shade") else panic("there isn't just one shade")
  expect attribute(shaded, "x").is_near(xs[1], 0.11)
  expect attribute(shaded, "width").is_near(xs[3] - xs[1], 0.11)
}

test "every page carries the report's warnings" {
  outcome = Report { ..report_on([pair_of(:number, [0, 0], [0, 7])]), warnings: ["Warning: odd."] }
  expect list(outcome).map(page => render(outcome, page).count(">Warning: odd.<")) == [1, 1]
}
