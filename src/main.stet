// The command line and the files. No other module reaches the outside world.
import cli
import io
import system
import ./bench { KnownClock }
import ./channels
import ./logs { StateNames }
import ./pages
import ./report { Report }
import ./sheets { BadLine }
import ./units { Span, max_time }

// Compares what a flight recorder stored with the test signals that it was fed.
data Options {
  signals: cli.File,           // the bench's log, a CSV of time, channel and value
  recorded: cli.File,          // the recorder's log, with the same columns
  channels: cli.File,          // a CSV of channel, kind and tolerance
  out: cli.File?,              // the folder to save the SVG pages in
  page_seconds: PageSeconds?,  // split the overview into pages that show this long
  offset: Seconds?,            // how far the recorder's clock starts ahead, if you know
  drift: Ppm?,                 // how much the recorder's clock gains, in parts per million
  from: RecorderTime?,         // leave out the recorder's rows before this time on its clock
  until: RecorderTime?,        // leave out the recorder's rows after this time on its clock
}
  where drift is none or offset is not none, "--drift needs --offset",
    not (from is some(start) and until is some(end) and end.micros < start.micros),
    "--until is before --from"

type Seconds = F64 where -2e10 <= it <= 2e10, "must be from -2e10 to 2e10"
type PageSeconds = Int where 1 <= it <= 20_000_000_000, "must be from 1 to 2e10"
type Ppm = F64 where -500_000.0 <= it <= 500_000.0, "must be from -500000 to 500000"

// It's read just as a row's time is. A float would miss the microseconds of a large one.
data RecorderTime { micros: Int }

RecorderTime is Shown {
  fn text(self) -> Text { units.exact(@micros) }
}

RecorderTime is FromText {
  misfit = "must be a number of seconds from -1e10 to 1e10"
  fn read(text: Str) -> RecorderTime? { RecorderTime { micros: try units.parse_time(text) } }
}

Options is cli.Cli {
  signals as "SIGNALS",
  recorded as "RECORDED",
  channels as "-c --channels FILE",
  out as "-o --out FOLDER",
  page_seconds as "--page-seconds SECONDS",
  offset as "--offset SECONDS",
  drift as "--drift PPM",
  from as "--from SECONDS",
  until as "--until SECONDS"
}

data Stop { message: Text }

fn read_csv<T: Owned>(path: Path, name: Str, parse: fn(Str) -> T fails BadLine) -> T {
  text = io.read_text(path) catch e { fail Stop { message: "{e.unquoted()}" } }
  parse(text) catch e { fail Stop { message: "{name}: line {e.line}: {e.reason}" } }
}

fn Options.known_clock(self) -> KnownClock? {
  KnownClock {
    offset: units.nearest((try @offset) * 1e6),
    drift: units.nearest((@drift else 0.0) * 1e3),
  }
}

fn Options.range(self) -> Span? {
  if @from is none and @until is none { return none }
  Span { start: @from?.micros else -max_time, end: @until?.micros else max_time }
}

fn make_report(options: Options) -> Report {
  listed = read_csv(options.channels.path(), options.channels.text(), text => channels.parse(text))
  var states = StateNames(listed)
  fed = read_csv(options.signals.path(), options.signals.text(), text => {
    logs.parse(text, :bench, listed, edit states)
  })

  range = options.range()
  stored = read_csv(options.recorded.path(), options.recorded.text(), text => {
    logs.parse(text, :recorder, listed, edit states, range)
  })

  if range is not none and stored.tracks.all(track => track.is_empty()) {
    fail Stop { message: "--from and --until keep no recorded rows of any listed channel" }
  }

  bench.compare(listed, fed, stored, states, options.known_clock()) catch problem {
    fail Stop { message: explain(problem) }
  }
}

fn explain(problem: bench.Problem) -> Text {
  match problem {
    :no_signal(channel) => "the bench's log has no test signal for {channel}"
    :no_landmarks | :nothing_checked => {
      "no change shows in both logs, so the clock can't be estimated: give --offset"
    }
  }
}

// An earlier run's pages are removed first, so that they can't be taken for this one's.
fn save_pages(outcome: Report, page_length: Int?, path: Path) {
  folder = io.Folder.open_or_create(path)
  _lock = folder.lock()
  for name in folder.list_names() {
    if pages.is_page_name(name) { folder.remove(name, durable: false) }
  }

  for page in pages.list(outcome, page_length) {
    folder.save(page.file_name(), pages.render(outcome, page), durable: false)
  }
}

// Returns true if the recorder passed.
fn run(options: Options) -> Bool {
  // What's printed is the comparison's whole report, and only one with no findings is a pass.
  claim if succeeds {
    any bench.compare(_, _, _, _, _) returned compared {
      io.printed() == compared.printed() and result == compared.findings.is_empty()
    }
  }

  outcome = make_report(options)
  if options.out is some(folder) {
    page_length = options.page_seconds.map(seconds => seconds * units.second)
    save_pages(outcome, page_length, folder.path()) catch e {
      fail Stop { message: "{e.unquoted()}" }
    }
  }

  io.with_stdout(add => add(outcome.printed())) catch e {
    fail Stop { message: "the report is incomplete: {e.unquoted()}" }
  }

  outcome.findings.is_empty()
}

fn main() -> u8 {
  options = cli.read<Options>("stripchart") catch e { return cli.report(e) }
  passed = run(options) catch stop {
    return io.report(2, "stripchart: {system.unquoted_line(stop.message)}")
  }

  if passed { 0 } else { 1 }
}
