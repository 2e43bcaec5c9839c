// Puts the findings into words, for both the printed report and the pages.
import printf
import ./channels { Channel }
import ./citations { cite }
import ./clocks { Correction }
import ./compass { full_turn }
import ./dropouts { Gap, Shortfall }
import ./inspection { Fault, Finding, Strip }
import ./logs { RawNumbers }
import ./mismatches { Mismatch }
import ./units { Span, Value, exact, fixed, with_sign }

pub data Report {
  span: Span,
  correction: Correction,
  strips: List<Strip>,
  findings: List<Finding>,
  state_names: List<List<Text>>,  // for each strip
  raw: List<RawNumbers>,          // for each strip
  warnings: List<Text>,
}

pub fn Report.printed(self) -> Text {
  // This only keeps a later change from dropping or adding a line on the way out.
  claim result == @lines().map(line => printf.replace_control_chars(line)).join("\n") + "\n"

  @lines().map(line => printf.replace_control_chars(line)).join("\n") + "\n"
}

fn Report.lines(self) -> List<Text> {
  // After the summary, each finding has one paragraph, and there's nothing else.
  claim result.size >= @warnings.size + 2
    and result[@warnings.size + 2..] == @findings.flat_map(finding => @paragraph(finding))

  var lines: List<Text> = [@clock_line()]
  lines.extend(@warnings)
  lines.push(@summary())
  lines + @findings.flat_map(finding => @paragraph(finding))
}

fn Report.paragraph(self, finding: Finding) -> List<Text> {
  claim result.size >= 3
    and result[1].starts_with("#{finding.number} {@strips[finding.strip].signal.channel.name}: ")

  // Every wrong sample is cited, however many there are.
  claim if finding.evidence is :wrong(episode) {
    result[2].ends_with(" in recorded {cite(episode.numbers())}.")
  }

  var lines: List<Text> = ["", @headline(finding)]
  lines + @evidence(finding).map(line => "  {line}")
}

pub fn Report.clock_line(self) -> Text {
  offset = with_sign(fixed(@correction.offset, 3))
  drift = with_sign(fixed(@correction.drift * 1000, 1))
  "Recorder clock: offset {offset} s at bench time {fixed(@correction.origin, 3)} s, drift {drift} ppm."
}

pub fn Report.summary(self) -> Text {
  checked = @strips.sum(strip => strip.count_checked())
  counts = Fault.all.map(fault => {
    @findings.count(finding => finding.fault() == fault).with_noun(fault.noun, fault.plural)
  })

  "Checked {checked.with_noun("sample")} in {@strips.size.with_noun("channel")}: {counts.join(", ")}."
}

pub fn Report.headline(self, finding: Finding) -> Text {
  (start, end) = (fixed(finding.span.start, 3), fixed(finding.span.end, 3))
  when = if start == end { "at {start} s" } else { "from {start} to {end} s" }
  "#{finding.number} {@strips[finding.strip].signal.channel.name}: {finding.fault().noun} {when}"
}

// A citation that needs more than `max_ranges` ranges of sample numbers is cut short.
pub fn Report.evidence(self, finding: Finding, max_ranges: Size? = none) -> List<Text> {
  claim result.size > 0
  claim if finding.evidence is :wrong(episode) {
    result.size >= 2
      and result[0].ends_with(" in recorded {cite(episode.numbers(), max_ranges)}.")
      and result[1] == @describe_mismatch(finding.strip, episode.worst())
      and result[2..] == @describe_storage(finding.strip, episode.worst())
  }

  match finding.evidence {
    :lost(:gap(gap)) => {
      if gap.blanks.is_empty() { return [describe_gap(gap)] }
      [describe_gap(gap), "No value in recorded {cite(gap.blanks, max_ranges)}."]
    }
    :lost(:too_slow(shortfall)) => [describe_shortfall(shortfall)]
    :wrong(episode) => {
      cited = cite(episode.numbers(), max_ranges)
      held = @quantity(finding.strip, episode.first().sample.value)
      verdict: Text = if episode.is_stuck { "Stuck at {held}" } else { "Wrong" }
      worst = episode.worst()
      lines: List<Text> = [
        "{verdict} in recorded {cited}.",
        @describe_mismatch(finding.strip, worst),
      ]
      lines + @describe_storage(finding.strip, worst)
    }
  }
}

fn describe_shortfall(shortfall: Shortfall) -> Text {
  stored = shortfall.stored.with_noun("sample was", "samples were")
  "Too slow: {stored} stored, where {shortfall.due.with_commas()} were due."
}

fn describe_gap(gap: Gap) -> Text {
  match (gap.after, gap.before) {
    (some(after), some(before)) => "Nothing usable between recorded samples {after} and {before}."
    (some(after), none) => "Nothing usable after recorded sample {after}."
    (none, some(before)) => "Nothing usable before recorded sample {before}."
    (none, none) => "Nothing usable was recorded."
  }
}

fn Report.describe_mismatch(self, strip: Int, mismatch: Mismatch) -> Text {
  // It cites both logs.
  claim result.starts_with("Sample {mismatch.sample.number} has ")
  claim result.contains(
    "(signal {cite(@strips[strip].signal.numbers_used_at(mismatch.sample.time))})"
  )

  // The error that it gives is the one that `to_figures` vouches for.
  spec channel = @strips[strip].signal.channel
  claim if channel.kind is not :state {
    result.ends_with("off by {with_sign(@quantity(strip, to_figures(mismatch, channel).error))}.")
  }

  signal = @strips[strip].signal
  sample = mismatch.sample
  figures = to_figures(mismatch, signal.channel)
  stored = "Sample {sample.number} has {@quantity(strip, sample.value)}"
  fed = "{@quantity(strip, figures.expected)} (signal {cite(signal.numbers_used_at(sample.time))})"
  if signal.channel.kind is :state { return "{stored} instead of {fed}." }

  "{stored} instead of {fed}, off by {with_sign(@quantity(strip, figures.error))}."
}

fn Report.describe_storage(self, strip: Int, mismatch: Mismatch) -> List<Text> {
  claim result.size == if @strips[strip].signal.channel.decoder is none { 0 } else { 1 }

  channel = @strips[strip].signal.channel
  decoder = channel.decoder else return []

  // This goes by position, since a log's own sample numbers may repeat.
  stored = @raw[strip][mismatch.position].value
  line = "Sample {mismatch.sample.number} was stored in {channel.stored_name()} as {stored.text()}"
  if decoder.field is none { return ["{line}."] }
  count = decoder.count(stored) else panic("the sample was usable")
  ["{line} (count {count.text()})."]
}

// A mismatch's computed values, as they're printed.
data Figures { expected: Int, error: Int }

fn to_figures(mismatch: Mismatch, channel: Channel) -> Figures {
  // A wrong sample never reads as within tolerance.
  claim if mismatch.error.abs() > channel.tolerance { result.error.abs() > channel.tolerance }

  // Both are right to half a hundredth of the tolerance, where a heading's 360 is written as 0.
  claim 200 * (result.error - mismatch.error).abs() <= channel.tolerance
  claim 200 * (result.expected - mismatch.expected).abs() <= channel.tolerance
    or (channel.kind is :heading
      and result.expected == 0
      and 200 * (full_turn - mismatch.expected).abs() <= channel.tolerance)
  claim if channel.kind is :heading { result.expected != full_turn }

  tolerance = channel.tolerance
  var (expected, error) = (tidy(mismatch.expected, tolerance), tidy(mismatch.error, tolerance))
  if error.abs() <= tolerance { (expected, error) = (mismatch.expected, mismatch.error) }
  if channel.kind is :heading and expected == full_turn { expected = 0 }
  Figures { expected, error }
}

// Rounds off the digits of a computed value that are below a hundredth of the tolerance.
fn tidy(value: Int, tolerance: Value) -> Int {
  step = 10.pow(max(tolerance / 100, 1).ilog10())
  (value + step / 2).round_down(step)
}

expect tidy(4_615_115_684, 25_000_000) == 4_615_100_000
expect tidy(-7, 0) == -7

fn Report.quantity(self, strip: Int, value: Int) -> Text {
  channel = @strips[strip].signal.channel
  if channel.kind is :state { return @state_names[strip][value] }
  if channel.unit.is_empty() { exact(value) } else { "{exact(value)} {channel.unit}" }
}
