// Picking a run with --from and --until.
import server/scenarios { CommandResult, read_file, run_command, write_file }
import /src/main { refusal, with_logs }
import /src/rows { Numbering, rows_of }

const retest_list = "channel,kind,unit,tolerance,rate\naltitude,number,ft,25,1\ngear,state,,,1\n"

const retest_signals = """
  time,channel,value 0,altitude,0 3,altitude,1200 5,altitude,400 9,altitude,3600
  12,altitude,3000 0,gear,DOWN 4.5,gear,UP 12,gear,UP
  """

fn sound_run(start: Int, numbering: Numbering = :unnumbered) -> Text {
  altitudes = "0 400 800 1200 800 400 1200 2000 2800 3600 3400 3200 3000"
  rows_of("altitude", altitudes, F64(start), numbering: numbering)
    + rows_of("gear", "DOWN ".repeat(5) + "UP ".repeat(8), F64(start), numbering: numbering)
}

// The first run is sound, and the second has a wrong altitude.
fn two_runs() -> Text {
  "time,channel,value,sample "
    + sound_run(100, :last_column(5001))
    + sound_run(200, :last_column(7001)).replace("2000", "3024")
}

fn run_retest(options: Str) -> CommandResult { run_command("s.csv r.csv -c c.csv {options}") }

fn pass_at(offset: Int) -> CommandResult {
  stdout = """
    Recorder clock: offset +{offset}.000 s at bench time 0.000 s, drift +0.0 ppm.
    Checked 26 samples in 2 channels: 0 dropouts, 0 stuck values, 0 mismatches.

    """
  CommandResult { stdout }
}

const second_run_report = """
  Recorder clock: offset +200.000 s at bench time 0.000 s, drift +0.0 ppm.
  Checked 26 samples in 2 channels: 0 dropouts, 0 stuck values, 1 mismatch.

  #1 altitude: mismatch at 7.000 s
    Wrong in recorded sample 7008.
    Sample 7008 has 3024 ft instead of 2000 ft (signal samples 3-4), off by +1024 ft.

  """

table Mark | micros: Int {
  early    | 50_000_000
  start    | 100_000_000
  inside   | 106_500_000
  end      | 112_000_000
  between  | 150_000_000
  restart  | 200_000_000
  almost   | 211_999_999
  late     | 300_000_000
}

table Stray | cells: Str {
  wild      | "altitude,99999"
  unusable  | "altitude,"
  new_state | "gear,JAMMED"
  unlisted  | "flaps,10"
}

// A plain model, which deletes rows by hand. It writes in each row's number from the whole log
// first, and leaves an empty line for each that it deletes, so that an error names the same line.
fn delete_outside(rows: [Text], from: Mark?, until: Mark?) -> Text {
  var log = "time,channel,value,sample\n", counts = Map<Text, Int>()
  for row in rows {
    cells = row.split(',').list()
    counts.increment(cells[1])
    time = (cells[0].to_float() else panic("not a time")) * 1e6
    is_early = from is some(first) and time.round() < F64(first.micros)
    is_late = until is some(last) and time.round() > F64(last.micros)
    log.add(if is_early or is_late { "\n" } else { "{row},{counts[cells[1]]}\n" })
  }

  log
}

fn saved_pages(folder: Str) -> List<Text?> {
  ["overview-1", "details-1", "details-2", "details-3"].map(
    name => read_file("{folder}/{name}.svg")
  )
}

test "a rough --from or --until picks one run, with no warning of the other" with scenarios {
  with_logs(retest_list, retest_signals, two_runs(), () => {
    expect run_retest("--from 190") == CommandResult { exit_code: 1, stdout: second_run_report }
    expect run_retest("--until 150") == pass_at(100)
    expect run_retest("--from -1e10 --until 1e10") == run_retest("")
  })
}

test "without a sample column, a picked run cites the numbers of the whole log" with scenarios {
  stored = "time,channel,value {sound_run(100)}{sound_run(200).replace("2000", "3024")}"
  with_logs(retest_list, retest_signals, stored, () => {
    stdout = second_run_report.replace("7008", "21")
    expect run_retest("--from 190") == CommandResult { exit_code: 1, stdout }
    expect run_retest("--offset 200") == CommandResult { exit_code: 1, stdout }
  })
}

test "rows on either side of a run may be faulty, unlisted or out of order" with scenarios {
  stored = "time,channel,value 50,altitude,7 50,altitude, 20,altitude,9 60,flaps,10 "
    + sound_run(100).replace("108,gear,UP", "108,gear,DOWN")
    + sound_run(200)
    + sound_run(300).replace("302,altitude,800", "302,altitude,")
  with_logs(retest_list, retest_signals, stored, () => {
    expect run_retest("--from 200 --until 212") == pass_at(200)
  })
}

test "a range that cuts into the test gives dropouts" with scenarios {
  list = retest_list.replace("gear,state,,,1\n", "")
  fed = retest_signals.cut_text(" 0,gear").0
  stored = two_runs().cut_text("100,gear").0
  with_logs(list, fed, stored, () => {
    stdout = """
      Recorder clock: offset +100.000 s at bench time 0.000 s, drift +0.0 ppm.
      Checked 8 samples in 1 channel: 2 dropouts, 0 stuck values, 0 mismatches.

      #1 altitude: dropout from 0.000 to 2.000 s
        Nothing usable before recorded sample 5003.

      #2 altitude: dropout from 9.000 to 12.000 s
        Nothing usable after recorded sample 5010.

      """
    expect run_retest("--offset 100 --from 102 --until 109.999999")
      == CommandResult { exit_code: 1, stdout }
  })
}

test "a run that's picked from a raw log gives its own stored number" with scenarios {
  list = """
    channel,kind,unit,tolerance,rate,source,bits,invalid,scale,bias,codes
    altitude,number,ft,25,1,W5,3-12,1023,8,-1000,
    gear,state,,,1,W5,1-2,,,,0=UP;2=DOWN;3=FAULT
    """
  words = "502 702 902 1102 902 700 1100 1500 1900 2300 2200 2100 2000"
  stored = "time,channel,value,sample "
    + rows_of("W5", words, 100.0, numbering: :last_column(5001))
    + rows_of("W5", words.replace("1500", "2012"), 200.0, numbering: :last_column(7001))
  with_logs(list, retest_signals, stored, () => {
    stdout = "{second_run_report}  Sample 7008 was stored in W5 as 2012 (count 503).\n"
    expect run_retest("--from 150.5 --until 250") == CommandResult { exit_code: 1, stdout }
  })
}

test "a range leaves each channel of a shared word its own numbers and findings" with scenarios {
  list = """
    channel,kind,tolerance,rate,source,bits,invalid,scale,codes
    alt,number,5,1,W1,2-8,127,10,
    gear,state,,1,W1,1,,,0=UP;1=DOWN
    """
  fed = "time,channel,value 0,alt,0 4,alt,40 0,gear,DOWN"
  stored = """
    time,channel,value 0,W1,1 1,W1,3 2,W1, 100,W1,1 101,W1,255 102,W1,5 103,W1,6 104,W1,9
    """
  stdout = """
    Recorder clock: offset +100.000 s at bench time 0.000 s, drift +0.0 ppm.
    Checked 9 samples in 2 channels: 1 dropout, 0 stuck values, 1 mismatch.

    #1 alt: dropout from 0.000 to 2.000 s
      Nothing usable between recorded samples 4 and 6.
      No value in recorded sample 5.

    #2 gear: mismatch at 3.000 s
      Wrong in recorded sample 7.
      Sample 7 has UP instead of DOWN (signal sample 1).
      Sample 7 was stored in W1 as 6 (count 0).

    """
  with_logs(list, fed, stored, () => {
    expect run_command("s.csv r.csv -c c.csv --offset 100 --from 50")
      == CommandResult { exit_code: 1, stdout }
  })
}

test "a range has to be two times in order" with scenarios {
  with_logs(retest_list, retest_signals, two_runs(), () => {
    (options, message) = each(
      ("--from 200 --until 150", "--until is before --from"),
      ("--from 9999999999.000002 --until 9999999999.000001", "--until is before --from"),
      ("--from 10000000000.000001", "--from must be a number of seconds from -1e10 to 1e10"),
      ("--until -10000000000.000001", "--until must be a number of seconds from -1e10 to 1e10"),
      ("--until NaN", "--until must be a number of seconds from -1e10 to 1e10"),
    )
    expect run_retest(options) == refusal("{message} (see --help)")
  })
}

test "a range has to keep a row of some listed channel, usable or not" with scenarios {
  stored = two_runs() + "250,flaps,1,1 9999999999.000001,gear,,1"
  with_logs(retest_list, retest_signals, stored, () => {
    no_rows = refusal("--from and --until keep no recorded rows of any listed channel")
    expect run_retest("--offset 100 --from 0 --until 12") == no_rows
    expect run_retest("--from 213 --until 9999999999") == no_rows
    expect run_retest("--from 9999999999.000002") == no_rows

    ran = run_retest("--offset 100 --from 9999999999.000001 --until 9999999999.000001")
    expect ran.exit_code == 1 and ran.stdout.count("Nothing usable was recorded.") == 2
  })
}

test "a range gives the report, pages and exit code of a log with the other rows deleted" (
  strays: List<(u8, Mark, Stray)>,
  ends: (Mark?, Mark?),
  is_estimated: Bool,
) with scenarios {
  is_backward = ends is (some(first), some(last)) and last.micros < first.micros
  (from, until) = if is_backward { (ends.1, ends.0) } else { ends }
  var range = ""
  if from is some(mark) { range.add(" --from {mark.micros}e-6") }
  if until is some(mark) { range.add(" --until {mark.micros}e-6") }

  runs = sound_run(100) + sound_run(200).replace("2000", "3024")
  var rows: List<Text> = runs.words().map(row => "{row}")
  for (at, mark, stray) in strays {
    rows.insert(Int(at) % (rows.size + 1), "{mark.micros}e-6,{stray.cells}")
  }

  with_logs(retest_list, retest_signals, "time,channel,value {rows.join(" ")}", () => {
    clock = if is_estimated { "" } else { " --offset 200" }
    picked = run_retest("-o picked{clock}{range}")

    kept = delete_outside(rows, from, until)
    if not kept.contains("altitude") and not kept.contains("gear") {
      expect picked == refusal("--from and --until keep no recorded rows of any listed channel")
      return
    }

    write_file("r.csv", kept)
    expect picked == run_retest("-o deleted{clock}")
    expect saved_pages("picked") == saved_pages("deleted")
  })
}
