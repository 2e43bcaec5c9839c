// These tests run the real main on a simulated machine.
import server/scenarios { CommandResult, check_concurrent, read_file, run_command, write_file }

const channel_list = "channel,kind,unit,tolerance,rate\nheading,heading,deg,1,1\ngear,state,,,0.5\n"

const signal_log = """
  time,channel,value
  0,heading,340
  0,gear,DOWN
  2.5,gear,UP
  4,heading,20
  """

// The recorder's clock is 100 s ahead.
const recorder_log = """
  sample,time,channel,value
  10,100,heading,340
  11,101,heading,350
  12,102,heading,359.5
  13,103,heading,10
  14,104,heading,20
  70,100,gear,DOWN
  71,102,gear,DOWN
  72,104,gear,UP
  """

const command = "fed.csv stored.csv -c channels.csv --offset 100"

fn with_logs(stored: Str, scene: fn()) {
  scenarios.run(
    main,
    autostart: false,
    files: [("channels.csv", channel_list), ("fed.csv", signal_log), ("stored.csv", stored)],
    scene,
  )
}

fn refusal(message: Str) -> CommandResult {
  CommandResult { exit_code: 2, stderr: "stripchart: {message}\n" }
}

test "a sound recorder passes, through north" with scenarios {
  with_logs(recorder_log, () => {
    stdout = """
      Recorder clock: offset +100.000 s at bench time 0.000 s, drift +0.0 ppm.
      Checked 8 samples in 2 channels: 0 dropouts, 0 stuck values, 0 mismatches.

      """
    expect run_command(command) == CommandResult { stdout }
  })
}

test "each finding cites the log's own sample numbers" with scenarios {
  faulty =
    recorder_log.replace("350", "").replace("359.5", "357").replace("UP", "DOWN") + "\n1,0,flaps,5"
  with_logs(faulty, () => {
    stdout = """
      Recorder clock: offset +100.000 s at bench time 0.000 s, drift +0.0 ppm.
      Warning: not in the channel list, so not checked: flaps.
      Checked 7 samples in 2 channels: 1 dropout, 0 stuck values, 2 mismatches.

      #1 heading: dropout from 0.000 to 2.000 s
        Nothing usable between recorded samples 10 and 12.
        No value in recorded sample 11.

      #2 heading: mismatch at 2.000 s
        Wrong in recorded sample 12.
        Sample 12 has 357 deg instead of 0 deg (signal samples 1-2), off by -3 deg.

      #3 gear: mismatch at 4.000 s
        Wrong in recorded sample 72.
        Sample 72 has DOWN instead of UP (signal sample 2).

      """
    expect run_command(command) == CommandResult { exit_code: 1, stdout }
  })
}

test "input that can't be used is refused" with scenarios {
  with_logs(recorder_log + "\n73,103,gear,UP", () => {
    expect run_command(command)
      == refusal("stored.csv: line 10: the time isn't after that of the channel's previous sample")
    expect run_command(command.replace("fed.csv", "x")) == refusal("x: no such file or folder")
    expect run_command("{command} --drift 1e9").stderr.contains("must be from -500000 to 500000")

    write_file("stored.csv", recorder_log)
    write_file("fed.csv", "time,channel,value\n0,heading,1\n")
    expect run_command(command) == refusal("the bench's log has no test signal for gear")
  })
}

test "the clock is estimated unless it's given" with scenarios {
  with_logs(recorder_log.replace("359.5", "0"), () => {
    estimating = command.replace(" --offset 100", "")
    expect run_command(estimating) == run_command(command)
    expect run_command("{estimating} --drift 5").stderr.contains("--drift needs --offset")

    write_file("stored.csv", "time,channel,value\n")
    expect run_command(estimating)
      == refusal("no change shows in both logs, so the clock can't be estimated: give --offset")
    expect run_command(command).stdout.count("Nothing usable was recorded.") == 2
  })
}

test "the overview has a strip for each channel, and replaces only earlier pages" with scenarios {
  with_logs(recorder_log, () => {
    write_file("out/overview-2.svg", "stale")
    write_file("out/logo.svg", "mine")
    expect run_command("{command} -o out") == run_command(command)
    page = read_file("out/overview-1.svg") else panic("no overview")
    expect [">heading<", ">gear<", ">N<", ">DOWN<", ">UP<"].all(label => page.contains(label))
    expect read_file("out/overview-2.svg") is none and read_file("out/logo.svg") == "mine"
    expect run_command("{command} -o fed.csv").exit_code == 2 and read_file("fed.csv") == signal_log
  })
}

test "two runs at once don't mix their pages" with scenarios {
  with_logs(
    recorder_log,
    () => check_concurrent("{command} -o out", "{command} --drift 400000 -o out"),
  )
}

test "findings are enlarged, until a later run has none" with scenarios {
  with_logs(recorder_log.replace("359.5", "357"), () => {
    expect run_command("{command} -o out").exit_code == 1
    expect read_file("out/details-1.svg") is some(page)
      and page.contains("Wrong in recorded sample 12.")

    write_file("stored.csv", recorder_log)
    expect run_command("{command} -o out").exit_code == 0
    expect read_file("out/details-1.svg") is none
  })
}

test "a given drift is applied, and a recorder that stops early has its last sample named"
    with scenarios {
  with_logs(recorder_log.replace("13,103,heading,10\n14,104,heading,20\n", ""), () => {
    stdout = """
      Recorder clock: offset +100.000 s at bench time 0.000 s, drift +1000.0 ppm.
      Checked 6 samples in 2 channels: 1 dropout, 0 stuck values, 0 mismatches.

      #1 heading: dropout from 1.998 to 4.000 s
        Nothing usable after recorded sample 12.

      """
    expect run_command("{command} --drift 1000") == CommandResult { exit_code: 1, stdout }
  })
}

test "what a pass leaves unchecked is on the page too, and leaves it a pass" with scenarios {
  with_logs(recorder_log + "\n73,107,gear,UP", () => {
    write_file("channels.csv", channel_list.replace("0.5", ""))
    write_file("fed.csv", signal_log + "\n3.99,gear,DOWN\n4,gear,UP")
    ran = run_command("fed.csv stored.csv -c channels.csv -o out")
    warnings = ran.stdout.lines().filter(line => line.starts_with("Warning"))
    expect ran.exit_code == 0
    expect warnings.map(line => line.cut(',').0) == [
      "Warning: the recording goes on long after the test",
      "Warning: no rate is listed",
      "Warning: the test signal stops too soon",
    ]
    expect read_file("out/overview-1.svg") is some(page)
      and warnings.all(line => page.replace("&#39;", "'").contains(">{line}<"))
  })
}

test "a source is named on the overview, unless it's the channel's own name" with scenarios {
  with_logs(recorder_log, () => {
    plain = run_command(command)
    renamed = each("heading", "gear")
    list = "channel,kind,tolerance,rate,source\nheading,heading,1,1,heading\ngear,state,,0.5,gear\n"
    write_file("channels.csv", list.replace("{renamed}\n", "W5\n"))
    write_file("stored.csv", recorder_log.replace(renamed, "W5"))
    expect run_command("{command} -o out") == plain

    page = read_file("out/overview-1.svg") else panic("no overview")
    expect page.count(">from ") == 1 and page.contains(">{renamed}<")
    expect page.cut_text(">from W5<") is (above, some(_))
      and above.contains(">gear<") == (renamed == "gear")
  })
}

const raw_command = "s.csv r.csv -c c.csv --offset 0"

// To keep the logs short here, their rows may be separated by spaces.
fn with_raw_log(list: Str, fed: Str, stored: Str, scene: fn()) {
  (signals, recorded) = (fed.replace(" ", "\n"), stored.replace(" ", "\n"))
  scenarios.run(
    main,
    autostart: false,
    files: [("c.csv", list), ("s.csv", signals), ("r.csv", recorded)],
    scene,
  )
}

test "the clock is estimated from decoded values, and a word that no channel reads gets a warning"
    with scenarios {
  list = """
    channel,kind,unit,tolerance,rate,source,scale,bias
    altitude,number,ft,25,1,W5,4,-1000
    gear,state,,,1,LDG,,
    """
  fed = """
    time,channel,value 0,altitude,0 3,altitude,1200 5,altitude,400 9,altitude,3600
    12,altitude,3000 0,gear,DOWN 4.5,gear,UP 12,gear,UP
    """
  stored = """
    time,channel,value 100,W5,250 101,W5,350 102,W5,450 103,W5,550 104,W5,450 105,W5,350
    106,W5,550 107,W5,750 108,W5,950 109,W5,1150 110,W5,1100 111,W5,1050 112,W5,1000 100,LDG,DOWN
    101,LDG,DOWN 102,LDG,DOWN 103,LDG,DOWN 104,LDG,DOWN 105,LDG,UP 106,LDG,UP 107,LDG,UP
    108,LDG,UP 109,LDG,UP 110,LDG,UP 111,LDG,UP 112,LDG,UP 100,W9,7
    """
  stdout = """
    Recorder clock: offset +100.000 s at bench time 0.000 s, drift +0.0 ppm.
    Warning: not in the channel list, so not checked: W9.
    Checked 26 samples in 2 channels: 0 dropouts, 0 stuck values, 0 mismatches.

    """
  with_raw_log(list, fed, stored, () => {
    expect run_command("s.csv r.csv -c c.csv") == CommandResult { stdout }
  })
}

test "two channels share a word, and a mismatch gives the word and its count" with scenarios {
  list = """
    channel,kind,unit,tolerance,rate,source,bits,scale,bias,codes
    altitude,number,ft,25,1,W5,3-12,4,-1000,
    gear,state,,,1,W5,1-2,,,0=UP;1=TRANSIT;2=DOWN
    """
  fed = """
    time,channel,value 0,altitude,0 5,altitude,500 0,gear,DOWN 2.5,gear,TRANSIT 3.5,gear,UP
    """
  stored = """
    time,channel,value 0,W5,1002 1,W5,1102 2,W5,2226 3,W5,1301 4,W5,1400 5,W5,1500
    """
  stdout = """
    Recorder clock: offset +0.000 s at bench time 0.000 s, drift +0.0 ppm.
    Checked 12 samples in 2 channels: 0 dropouts, 0 stuck values, 1 mismatch.

    #1 altitude: mismatch at 2.000 s
      Wrong in recorded sample 3.
      Sample 3 has 1224 ft instead of 200 ft (signal samples 1-2), off by +1024 ft.
      Sample 3 was stored in W5 as 2226 (count 556).

    """
  with_raw_log(list, fed, stored, () => {
    expect run_command(raw_command) == CommandResult { exit_code: 1, stdout }
  })
}

test "a count may be signed, and is only given with bits" with scenarios {
  list = """
    channel,kind,unit,tolerance,rate,source,bits,signed,scale
    pitch,number,deg,1,1,W2,1-12,yes,0.087890625
    heading,heading,deg,1,1,W3,,,0.087890625
    """
  fed = """
    time,channel,value 0,pitch,-10 4,pitch,10 0,heading,340 4,heading,20
    """
  stored = """
    time,channel,value,sample 0,W2,3982,701 1,W2,4039,702 2,W2,0,703 3,W2,4092,704 4,W2,114,705
    0,W3,3868,801 1,W3,3982,802 2,W3,4095,803 3,W3,114,804 4,W3,4,805
    """
  stdout = """
    Recorder clock: offset +0.000 s at bench time 0.000 s, drift +0.0 ppm.
    Checked 10 samples in 2 channels: 0 dropouts, 0 stuck values, 2 mismatches.

    #1 pitch: mismatch at 3.000 s
      Wrong in recorded sample 704.
      Sample 704 has -0.351563 deg instead of 5 deg (signal samples 1-2), off by -5.35 deg.
      Sample 704 was stored in W2 as 4092 (count -4).

    #2 heading: mismatch at 4.000 s
      Wrong in recorded sample 805.
      Sample 805 has 0.351563 deg instead of 20 deg (signal sample 2), off by -19.65 deg.
      Sample 805 was stored in W3 as 4.

    """
  with_raw_log(list, fed, stored, () => {
    expect run_command(raw_command) == CommandResult { exit_code: 1, stdout }
  })
}

test "three states share a word, and a count that isn't listed is a state of its own"
    with scenarios {
  list = """
    channel,kind,rate,source,bits,codes
    gear,state,1,W7,1-2,0=UP; 1=DOWN; 2=DOWN
    autopilot,state,1,W7,3-4,0=OFF;1=NAV;2=APPROACH
    radio,state,1,W7,32,0=IDLE;1=KEYED
    """
  fed = """
    time,channel,value 0,gear,DOWN 2.5,gear,UP 7,gear,UP 0,autopilot,OFF 3.5,autopilot,NAV
    0,radio,IDLE 4.5,radio,KEYED
    """
  stored = """
    time,channel,value 0,W7,1 1,W7,1 2,W7,2 3,W7,1 4,W7,6 5,W7,2147483653 6,W7,2147483660
    7,W7,2147483652
    """
  stdout = """
    Recorder clock: offset +0.000 s at bench time 0.000 s, drift +0.0 ppm.
    Checked 24 samples in 3 channels: 0 dropouts, 1 stuck value, 1 mismatch.

    #1 gear: stuck value from 3.000 to 5.000 s
      Stuck at DOWN in recorded samples 4-6.
      Sample 4 has DOWN instead of UP (signal sample 2).
      Sample 4 was stored in W7 as 1 (count 1).

    #2 autopilot: mismatch at 6.000 s
      Wrong in recorded sample 7.
      Sample 7 has code 3 instead of NAV (signal sample 2).
      Sample 7 was stored in W7 as 2147483660 (count 3).

    """
  with_raw_log(list, fed, stored, () => {
    expect run_command(raw_command) == CommandResult { exit_code: 1, stdout }
  })
}

test "an invalid count is a dropout in one channel, and a bad word in all of them" with scenarios {
  list = """
    channel,kind,unit,tolerance,rate,source,bits,invalid,scale,bias,codes
    altitude,number,ft,25,1,W5,3-12,1022;1023,4,-1000,
    gear,state,,,1,W5,1-2,,,,0=UP;1=TRANSIT;2=DOWN
    """
  fed = """
    time,channel,value 0,altitude,0 9,altitude,0 0,gear,DOWN
    """
  stored = """
    time,channel,value 0,W5,1002 1,W5,4094 2,W5,1002 3,W5,1002 4,W5,1002.5 5,W5,-1 6,W5,4294967296
    7,W5,DOWN 8,W5,1002 9,W5,1002
    """
  stdout = """
    Recorder clock: offset +0.000 s at bench time 0.000 s, drift +0.0 ppm.
    Checked 11 samples in 2 channels: 3 dropouts, 0 stuck values, 0 mismatches.

    #1 altitude: dropout from 0.000 to 2.000 s
      Nothing usable between recorded samples 1 and 3.
      No value in recorded sample 2.

    #2 altitude: dropout from 3.000 to 8.000 s
      Nothing usable between recorded samples 4 and 9.
      No value in recorded samples 5-8.

    #3 gear: dropout from 3.000 to 8.000 s
      Nothing usable between recorded samples 4 and 9.
      No value in recorded samples 5-8.

    """
  with_raw_log(list, fed, stored, () => {
    expect run_command(raw_command) == CommandResult { exit_code: 1, stdout }
  })
}

test "a stored number may have a fraction, and a scale may be negative" with scenarios {
  list = """
    channel,kind,unit,tolerance,rate,scale,bias
    altitude,number,ft,25,1,3.280839895013,
    flaps,number,,1,1,-0.5,40
    """
  fed = """
    time,channel,value 0,altitude,1000 3,altitude,1000 0,flaps,10 3,flaps,10
    """
  stored = """
    time,channel,value 0,altitude,304.8 1,altitude,320.50 2,altitude,304.8 3,altitude,305
    0,flaps,60 1,flaps,58 2,flaps,62 3,flaps,57
    """
  stdout = """
    Recorder clock: offset +0.000 s at bench time 0.000 s, drift +0.0 ppm.
    Checked 8 samples in 2 channels: 0 dropouts, 0 stuck values, 2 mismatches.

    #1 altitude: mismatch at 1.000 s
      Wrong in recorded sample 2.
      Sample 2 has 1051.509186 ft instead of 1000 ft (signal samples 1-2), off by +51.5 ft.
      Sample 2 was stored in altitude as 320.5.

    #2 flaps: mismatch at 3.000 s
      Wrong in recorded sample 4.
      Sample 4 has 11.5 instead of 10 (signal sample 2), off by +1.5.
      Sample 4 was stored in flaps as 57.

    """
  with_raw_log(list, fed, stored, () => {
    expect run_command(raw_command) == CommandResult { exit_code: 1, stdout }
  })
}

test "a count that's in the codes twice is refused" with scenarios {
  list = """
    channel,kind,unit,tolerance,rate,source,bits,scale,bias,codes
    altitude,number,ft,25,1,W5,3-12,4,-1000,
    gear,state,,,1,W5,1-2,,,0=UP;1=TRANSIT;1=DOWN
    """
  with_raw_log(list, "", "", () => {
    expect run_command(raw_command) == refusal("c.csv: line 3: count 1 is in the codes twice")
  })
}

test "a signed channel without bits is refused" with scenarios {
  list = """
    channel,kind,unit,tolerance,rate,source,bits,signed,codes
    altitude,number,ft,25,1,W5,,yes,
    gear,state,,,1,W5,1-2,,0=UP;1=TRANSIT;2=DOWN
    """
  with_raw_log(list, "", "", () => {
    expect run_command(raw_command) == refusal("c.csv: line 2: a signed channel needs bits")
  })
}

test "a no-data word that's listed without its sign is refused" with scenarios {
  list = """
    channel,kind,unit,tolerance,rate,source,bits,signed,invalid,scale
    pitch,number,deg,1,1,W2,1-12,yes,4095,0.087890625
    """
  fed = "time,channel,value 0,pitch,0 2,pitch,0"
  with_raw_log(list, fed, "time,channel,value 0,W2,0 1,W2,4095 2,W2,0", () => {
    expect run_command(raw_command)
      == refusal("c.csv: line 2: count 4095 in invalid is outside the bits' range of -2048 to 2047")

    write_file("c.csv", list.replace("4095", "-1"))
    expect run_command(raw_command).stdout.contains("No value in recorded sample 2.")
  })
}

test "a misspelt column is refused, but notes and the logs' extra columns are ignored"
    with scenarios {
  list = "channel,kind,tolerance,rate,bits,signed,invaild,scale\npitch,number,1,1,1-12,yes,-1,0.1"
  fed = "time,channel,value 0,pitch,0 10,pitch,0"
  rows = List.filled_by(11, at => " {at},pitch,4095,{at / 4}").join("")
  with_raw_log(list, fed, "time,channel,value,frame{rows}", () => {
    expect run_command(raw_command)
      == refusal("c.csv: line 1: the header has an unknown column called invaild")

    write_file(
      "c.csv",
      list.replace("invaild,scale", " Invalid ,scale,Notes on wiring,") + ",pin 7,",
    )
    stdout = """
      Recorder clock: offset +0.000 s at bench time 0.000 s, drift +0.0 ppm.
      Checked 0 samples in 1 channel: 1 dropout, 0 stuck values, 0 mismatches.

      #1 pitch: dropout from 0.000 to 10.000 s
        Nothing usable was recorded.
        No value in recorded samples 1-11.

      """
    expect run_command(raw_command) == CommandResult { exit_code: 1, stdout }
  })
}

test "the worst sample's own row is given, on its page too, though its number repeats"
    with scenarios {
  list = "channel,kind,tolerance,rate,source,bits,invalid\na,number,1,1,W5,2-8,127\n"
  stored = "sample,time,channel,value 7,-1,W5,9 7,0,W5,255 7,1,W5, 7,2,W5,21 7,3,W5,41 7,4,W5,31"
  with_raw_log(list, "time,channel,value 0,a,0 4,a,0", stored, () => {
    line = "Sample 7 was stored in W5 as 41 (count 20)."
    expect run_command("{raw_command} -o out").stdout.ends_with("off by +20.\n  {line}\n")
    expect read_file("out/details-1.svg")?.count(">{line}<") == 1
  })
}

const retest_list = "channel,kind,unit,tolerance,rate\naltitude,number,ft,25,1\ngear,state,,,1\n"

const retest_signals = """
  time,channel,value 0,altitude,0 3,altitude,1200 5,altitude,400 9,altitude,3600
  12,altitude,3000 0,gear,DOWN 4.5,gear,UP 12,gear,UP
  """

// One channel's rows, a second apart. They have a `sample` column if there's a first number.
fn rows_from(start: Int, channel: Str, values: Str, first_number: Int?) -> Text {
  var rows = ""
  for at, value in values.words().list() {
    rows.add("{start + at},{channel},{value}{first_number.map(first => ",{first + at}") else ""} ")
  }

  rows
}

fn sound_run(start: Int, first_number: Int? = none) -> Text {
  altitudes = "0 400 800 1200 800 400 1200 2000 2800 3600 3400 3200 3000"
  rows_from(start, "altitude", altitudes, first_number)
    + rows_from(start, "gear", "DOWN ".repeat(5) + "UP ".repeat(8), first_number)
}

// The first run is sound, and the second has a wrong altitude.
fn two_runs() -> Text {
  "time,channel,value,sample {sound_run(100, 5001)}{sound_run(200, 7001).replace("2000", "3024")}"
}

fn run_retest(options: Str) -> CommandResult { run_command("s.csv r.csv -c c.csv {options}") }

fn pass_at(offset: Int) -> CommandResult {
  stdout = """
    Recorder clock: offset +{offset}.000 s at bench time 0.000 s, drift +0.0 ppm.
    Checked 26 samples in 2 channels: 0 dropouts, 0 stuck values, 0 mismatches.

    """
  CommandResult { stdout }
}

const second_run_report = """
  Recorder clock: offset +200.000 s at bench time 0.000 s, drift +0.0 ppm.
  Checked 26 samples in 2 channels: 0 dropouts, 0 stuck values, 1 mismatch.

  #1 altitude: mismatch at 7.000 s
    Wrong in recorded sample 7008.
    Sample 7008 has 3024 ft instead of 2000 ft (signal samples 3-4), off by +1024 ft.

  """

test "a rough --from or --until picks one run, with no warning of the other" with scenarios {
  with_raw_log(retest_list, retest_signals, two_runs(), () => {
    expect run_retest("--from 190") == CommandResult { exit_code: 1, stdout: second_run_report }
    expect run_retest("--until 150") == pass_at(100)
    expect run_retest("--from -1e10 --until 1e10") == run_retest("")
  })
}

test "without a sample column, a picked run cites the numbers of the whole log" with scenarios {
  stored = "time,channel,value {sound_run(100)}{sound_run(200).replace("2000", "3024")}"
  with_raw_log(retest_list, retest_signals, stored, () => {
    stdout = second_run_report.replace("7008", "21")
    expect run_retest("--from 190") == CommandResult { exit_code: 1, stdout }
    expect run_retest("--offset 200") == CommandResult { exit_code: 1, stdout }
  })
}

test "rows on either side of a run may be faulty, unlisted or out of order" with scenarios {
  stored = "time,channel,value 50,altitude,7 50,altitude, 20,altitude,9 60,flaps,10 "
    + sound_run(100).replace("108,gear,UP", "108,gear,DOWN")
    + sound_run(200)
    + sound_run(300).replace("302,altitude,800", "302,altitude,")
  with_raw_log(retest_list, retest_signals, stored, () => {
    expect run_retest("--from 200 --until 212") == pass_at(200)
  })
}

test "a range that cuts into the test gives dropouts" with scenarios {
  list = retest_list.replace("gear,state,,,1\n", "")
  fed = retest_signals.cut_text(" 0,gear").0
  stored = two_runs().cut_text("100,gear").0
  with_raw_log(list, fed, stored, () => {
    stdout = """
      Recorder clock: offset +100.000 s at bench time 0.000 s, drift +0.0 ppm.
      Checked 8 samples in 1 channel: 2 dropouts, 0 stuck values, 0 mismatches.

      #1 altitude: dropout from 0.000 to 2.000 s
        Nothing usable before recorded sample 5003.

      #2 altitude: dropout from 9.000 to 12.000 s
        Nothing usable after recorded sample 5010.

      """
    expect run_retest("--offset 100 --from 102 --until 109.999999")
      == CommandResult { exit_code: 1, stdout }
  })
}

test "a run that's picked from a raw log gives its own stored number" with scenarios {
  list = """
    channel,kind,unit,tolerance,rate,source,bits,invalid,scale,bias,codes
    altitude,number,ft,25,1,W5,3-12,1023,8,-1000,
    gear,state,,,1,W5,1-2,,,,0=UP;2=DOWN;3=FAULT
    """
  words = "502 702 902 1102 902 700 1100 1500 1900 2300 2200 2100 2000"
  stored = "time,channel,value,sample "
    + rows_from(100, "W5", words, 5001)
    + rows_from(200, "W5", words.replace("1500", "2012"), 7001)
  with_raw_log(list, retest_signals, stored, () => {
    stdout = "{second_run_report}  Sample 7008 was stored in W5 as 2012 (count 503).\n"
    expect run_retest("--from 150.5 --until 250") == CommandResult { exit_code: 1, stdout }
  })
}

test "a range has to be two times in order" with scenarios {
  with_raw_log(retest_list, retest_signals, two_runs(), () => {
    (options, message) = each(
      ("--from 200 --until 150", "--until is before --from"),
      ("--from 9999999999.000002 --until 9999999999.000001", "--until is before --from"),
      ("--from 10000000000.000001", "--from must be a number of seconds from -1e10 to 1e10"),
      ("--until -10000000000.000001", "--until must be a number of seconds from -1e10 to 1e10"),
      ("--until NaN", "--until must be a number of seconds from -1e10 to 1e10"),
    )
    expect run_retest(options) == refusal("{message} (see --help)")
  })
}

test "a range has to keep a row of some listed channel, usable or not" with scenarios {
  stored = two_runs() + "250,flaps,1,1 9999999999.000001,gear,,1"
  with_raw_log(retest_list, retest_signals, stored, () => {
    no_rows = refusal("--from and --until keep no recorded rows of any listed channel")
    expect run_retest("--offset 100 --from 0 --until 12") == no_rows
    expect run_retest("--from 213 --until 9999999999") == no_rows
    expect run_retest("--from 9999999999.000002") == no_rows

    ran = run_retest("--offset 100 --from 9999999999.000001 --until 9999999999.000001")
    expect ran.exit_code == 1 and ran.stdout.count("Nothing usable was recorded.") == 2
  })
}

table Mark | micros: Int {
  early    | 50_000_000
  start    | 100_000_000
  inside   | 106_500_000
  end      | 112_000_000
  between  | 150_000_000
  restart  | 200_000_000
  almost   | 211_999_999
  late     | 300_000_000
}

table Stray | cells: Str {
  wild      | "altitude,99999"
  unusable  | "altitude,"
  new_state | "gear,JAMMED"
  unlisted  | "flaps,10"
}

// A plain model, which deletes rows by hand. It writes in each row's number from the whole log
// first, and leaves an empty line for each that it deletes, so that an error names the same line.
fn delete_outside(rows: [Text], from: Mark?, until: Mark?) -> Text {
  var log = "time,channel,value,sample\n", counts = Map<Text, Int>()
  for row in rows {
    cells = row.split(',').list()
    counts.increment(cells[1])
    time = (cells[0].to_float() else panic("not a time")) * 1e6
    is_early = from is some(first) and time.round() < F64(first.micros)
    is_late = until is some(last) and time.round() > F64(last.micros)
    log.add(if is_early or is_late { "\n" } else { "{row},{counts[cells[1]]}\n" })
  }

  log
}

fn saved_pages(folder: Str) -> List<Text?> {
  ["overview-1", "details-1", "details-2", "details-3"].map(
    name => read_file("{folder}/{name}.svg")
  )
}

test "a range gives the report, pages and exit code of a log with the other rows deleted" (
  strays: List<(u8, Mark, Stray)>,
  ends: (Mark?, Mark?),
  is_estimated: Bool,
) with scenarios {
  is_backward = ends is (some(first), some(last)) and last.micros < first.micros
  (from, until) = if is_backward { (ends.1, ends.0) } else { ends }
  var range = ""
  if from is some(mark) { range.add(" --from {mark.micros}e-6") }
  if until is some(mark) { range.add(" --until {mark.micros}e-6") }

  runs = sound_run(100) + sound_run(200).replace("2000", "3024")
  var rows: List<Text> = runs.words().map(row => "{row}")
  for (at, mark, stray) in strays {
    rows.insert(Int(at) % (rows.size + 1), "{mark.micros}e-6,{stray.cells}")
  }

  with_raw_log(retest_list, retest_signals, "time,channel,value {rows.join(" ")}", () => {
    clock = if is_estimated { "" } else { " --offset 200" }
    picked = run_retest("-o picked{clock}{range}")

    kept = delete_outside(rows, from, until)
    if not kept.contains("altitude") and not kept.contains("gear") {
      expect picked == refusal("--from and --until keep no recorded rows of any listed channel")
      return
    }

    write_file("r.csv", kept)
    expect picked == run_retest("-o deleted{clock}")
    expect saved_pages("picked") == saved_pages("deleted")
  })
}
