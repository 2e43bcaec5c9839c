// Lays the strips out on SVG pages.
import unicode
import ./channels { Channel }
import ./drawing { Frame }
import ./inspection { Fault, Finding }
import ./report { Report }
import ./svg { Canvas, Rect }
import ./units { Span, exact }

pub type Section = overview | details

pub type Content = strips(Stack) | findings(first: Int)

// One page of the overview. `first` is the position of its top strip.
pub data Stack { summary: Text, first: Int, window: Span }

// `number` goes from 1 to `count` in each section.
pub data Page { section: Section, number: Int, count: Int, content: Content }

const strips_per_page = 8
const findings_per_page = 4

const page_width = 1400.0
const margin = 24.0
const strip_left = 240.0
const strip_width = 1030.0

fn name_of(section: Section, number: Int) -> Text { "{section.name}-{number}.svg" }

pub fn Page.file_name(self) -> Text { name_of(@section, @number) }

pub fn is_page_name(name: Str) -> Bool {
  (word, some(rest)) = name.trim_suffix(".svg").cut('-') else return false
  section = Section.from_name(word) else return false
  number = rest.to_int() else return false
  number > 0 and name_of(section, number) == name
}

// `page_length` is how much time a page of the overview shows, or none for the whole test.
pub fn list(outcome: Report, page_length: Int? = none) -> List<Page> {
  summary = outcome.summary()  // This goes through every sample, so it's only done once.
  var overview = List<Content>()
  length = page_length else max(outcome.span.length(), 1)
  for part in 0..max(outcome.span.length().ceil_div(length), 1) {
    start = outcome.span.start + part * length
    for first in 0..outcome.strips.size by strips_per_page {
      overview.push(:strips(Stack { summary, first, window: Span { start, end: start + length } }))
    }
  }

  var details = List<Content>()
  for first in 0..outcome.findings.size by findings_per_page { details.push(:findings(first)) }
  numbered(:overview, overview) + numbered(:details, details)
}

fn numbered(section: Section, contents: [Content]) -> List<Page> {
  count = contents.size
  List.filled_by(count, at => Page { section, number: at + 1, count, content: contents[at] })
}

pub fn render(outcome: Report, page: Page) -> Text {
  var canvas = Canvas()
  title = "Recorder test: {page.section.name} {page.number} of {page.count}"
  top = draw_header(edit canvas, outcome, title)
  bottom = match page.content {
    :strips(stack) => draw_overview(edit canvas, outcome, stack, top)
    :findings(first) => draw_details(edit canvas, outcome, first, top)
  }

  canvas.document(title, page_width, bottom + margin)
}

// This and the functions for the sections return how far down the page they reached.
fn draw_header(edit canvas: Canvas, outcome: Report, title: Str) -> F64 {
  canvas.text("title", margin, 38.0, title)
  draw_legend(edit canvas, strip_left + strip_width - 500.0, 32.0)

  var y = 62.0
  canvas.text("note", margin, y, outcome.clock_line())
  for warning in outcome.warnings {
    y += 18.0
    canvas.text("warning", margin, y, unicode.truncate(warning, 180))
  }

  y
}

fn draw_legend(edit canvas: Canvas, left: F64, y: F64) {
  var x = left
  for trace in ["signal", "recorded"] {
    canvas.line(trace, x, y, x + 16.0, y)
    canvas.text("note", x + 22.0, y + 4.0, trace)
    x += 102.0
  }

  for fault in Fault.all {
    canvas.rect(fault.name, Rect { x: x + 4.0, y: y - 6.0, width: 12.0, height: 12.0 })
    canvas.text("note", x + 22.0, y + 4.0, fault.noun)
    x += 102.0
  }
}

fn draw_overview(edit canvas: Canvas, outcome: Report, stack: Stack, top: F64) -> F64 {
  canvas.text("note", margin, top + 18.0, stack.summary)

  end = min(stack.first + strips_per_page, outcome.strips.size)
  var y = top + 30.0
  for strip in stack.first..end {
    frame = frame_for(outcome, strip, y + 24.0, stack.window)
    drawing.draw_paper(edit canvas, frame)
    tag_findings(edit canvas, frame, outcome, strip)
    draw_strip(edit canvas, frame, outcome, strip)
    label_source(edit canvas, frame, outcome.strips[strip].signal.channel)
    if strip == end - 1 { drawing.draw_time_axis(edit canvas, frame) }
    y = frame.box.bottom()
  }

  y + 16.0
}

fn draw_details(edit canvas: Canvas, outcome: Report, first: Int, top: F64) -> F64 {
  var y = top
  for finding in outcome.findings[first..].first_items(findings_per_page) {
    y += 36.0
    canvas.text("name {finding.fault().name}", strip_left, y, outcome.headline(finding))
    for line in outcome.evidence(finding, max_ranges: 5) {
      y += 17.0
      canvas.text("note", strip_left, y, line)
    }

    window = surroundings(finding.span, outcome.strips[finding.strip].period)
    frame = Frame { ..frame_for(outcome, finding.strip, y + 24.0, window), is_enlarged: true }
    drawing.draw_paper(edit canvas, frame)
    shaded = shade(edit canvas, frame, finding)
    number_ends(edit canvas, shaded, finding)
    draw_strip(edit canvas, frame, outcome, finding.strip)
    drawing.draw_time_axis(edit canvas, frame)
    y = frame.box.bottom() + 16.0
  }

  y
}

fn surroundings(span: Span, period: Int) -> Span {
  room = max(max(span.length() / 3, 6 * period), units.second / 1000)
  Span { start: span.start - room, end: span.end + room }
}

// Writes the number of the recorded sample at each end of a finding's shade.
fn number_ends(edit canvas: Canvas, shaded: Rect, finding: Finding) {
  (first, last) = match finding.evidence {
    :lost(:gap(gap)) => (gap.after, gap.before)
    :lost(:too_slow(_)) => return
    :wrong(episode) => (some(episode.first().sample.number), some(episode.last().sample.number))
  }

  (class, y) = ("tag {finding.fault().name}", shaded.y - 6.0)
  if first is some(number) { canvas.text("{class} end", shaded.x - 2.0, y, "{number}") }
  if last is some(number) and last != first {
    canvas.text(class, shaded.right() + 2.0, y, "{number}")
  }
}

fn frame_for(outcome: Report, strip: Int, y: F64, window: Span) -> Frame {
  height = if outcome.strips[strip].signal.channel.kind is :state { 62.0 } else { 130.0 }
  Frame { box: Rect { x: strip_left, y, width: strip_width, height }, window }
}

fn draw_strip(edit canvas: Canvas, frame: Frame, outcome: Report, at: Int) {
  strip = outcome.strips[at]
  channel = strip.signal.channel
  canvas.text("name", margin, frame.box.y + 14.0, unicode.truncate(channel.name, 22))
  if channel.kind is :state {
    drawing.draw_states(edit canvas, frame, strip, outcome.state_names[at])
    drawing.draw_state_key(edit canvas, frame.box, outcome.state_names[at])
  } else {
    tolerance = unicode.truncate("±{exact(channel.tolerance)} {channel.unit}", 22)
    canvas.text("note", margin, frame.box.y + 32.0, tolerance)
    drawing.draw_traces(edit canvas, frame, strip)
  }
}

fn label_source(edit canvas: Canvas, frame: Frame, channel: Channel) {
  if channel.stored_name() == channel.name { return }
  y = frame.box.y + if channel.kind is :state { 32.0 } else { 50.0 }  // below any tolerance
  canvas.text("", margin, y, "from {unicode.truncate(channel.stored_name(), 22)}")
}

// Where findings crowd together, a shade or a number that would cover another is left out.
fn tag_findings(edit canvas: Canvas, frame: Frame, outcome: Report, strip: Int) {
  var shaded_to = Map<Fault, F64>(), tagged_to = 0.0
  for finding in outcome.findings {
    fault = finding.fault()

    // A wrong sample may be just outside the test.
    (start, end) = (outcome.span.clamp(finding.span.start), outcome.span.clamp(finding.span.end))
    is_visible = start <= frame.window.end and end >= frame.window.start
    if finding.strip != strip or not is_visible { continue }
    if shaded_to.get(fault) is some(x) and frame.x(finding.span.end) < x { continue }
    box = shade(edit canvas, frame, finding)
    shaded_to[fault] = box.right()
    if box.x < tagged_to { continue }

    tag = "#{finding.number}"
    canvas.text("tag {fault.name}", box.x, box.y - 7.0, tag)
    tagged_to = box.x + F64(tag.size) * 7.0 + 4.0
  }
}

// Returns the shaded area, which is wide enough to see however brief the finding was.
fn shade(edit canvas: Canvas, frame: Frame, finding: Finding) -> Rect {
  (left, right) = (frame.x(finding.span.start), frame.x(finding.span.end))
  width = max(right - left, 4.0)
  box = Rect { ..frame.box, x: (left + right - width) / 2.0, width }
  canvas.rect("shade {finding.fault().name}", box)
  canvas.rect(finding.fault().name, Rect { ..box, y: box.y - 3.0, height: 3.0 })
  box
}
