// These tests run the real main on a simulated machine.
import server/scenarios { CommandResult, check_concurrent, read_file, run_command, write_file }

const channel_list = "channel,kind,unit,tolerance,rate\nheading,heading,deg,1,1\ngear,state,,,0.5\n"

const signal_log = """
  time,channel,value
  0,heading,340
  0,gear,DOWN
  2.5,gear,UP
  4,heading,20
  """

// The recorder's clock is 100 s ahead.
const recorder_log = """
  sample,time,channel,value
  10,100,heading,340
  11,101,heading,350
  12,102,heading,359.5
  13,103,heading,10
  14,104,heading,20
  70,100,gear,DOWN
  71,102,gear,DOWN
  72,104,gear,UP
  """

const command = "fed.csv stored.csv -c channels.csv --offset 100"

fn with_logs(stored: Str, scene: fn()) {
  scenarios.run(
    main,
    autostart: false,
    files: [("channels.csv", channel_list), ("fed.csv", signal_log), ("stored.csv", stored)],
    scene,
  )
}

fn refusal(message: Str) -> CommandResult {
  CommandResult { exit_code: 2, stderr: "stripchart: {message}\n" }
}

test "a sound recorder passes, through north" with scenarios {
  with_logs(recorder_log, () => {
    stdout = """
      Recorder clock: offset +100.000 s at bench time 0.000 s, drift +0.0 ppm.
      Checked 8 samples in 2 channels: 0 dropouts, 0 stuck values, 0 mismatches.

      """
    expect run_command(command) == CommandResult { stdout }
  })
}

test "each finding cites the log's own sample numbers" with scenarios {
  faulty =
    recorder_log.replace("350", "").replace("359.5", "357").replace("UP", "DOWN") + "\n1,0,flaps,5"
  with_logs(faulty, () => {
    stdout = """
      Recorder clock: offset +100.000 s at bench time 0.000 s, drift +0.0 ppm.
      Warning: not in the channel list, so not checked: flaps.
      Checked 7 samples in 2 channels: 1 dropout, 0 stuck values, 2 mismatches.

      #1 heading: dropout from 0.000 to 2.000 s
        Nothing usable between recorded samples 10 and 12.
        No value in recorded sample 11.

      #2 heading: mismatch at 2.000 s
        Wrong in recorded sample 12.
        Sample 12 has 357 deg instead of 0 deg (signal samples 1-2), off by -3 deg.

      #3 gear: mismatch at 4.000 s
        Wrong in recorded sample 72.
        Sample 72 has DOWN instead of UP (signal sample 2).

      """
    expect run_command(command) == CommandResult { exit_code: 1, stdout }
  })
}

test "input that can't be used is refused" with scenarios {
  with_logs(recorder_log + "\n73,103,gear,UP", () => {
    expect run_command(command)
      == refusal("stored.csv: line 10: the time isn't after that of the channel's previous sample")
    expect run_command(command.replace("fed.csv", "x")) == refusal("x: no such file or folder")
    expect run_command("{command} --drift 1e9").stderr.contains("must be from -500000 to 500000")

    write_file("stored.csv", recorder_log)
    write_file("fed.csv", "time,channel,value\n0,heading,1\n")
    expect run_command(command) == refusal("the bench's log has no test signal for gear")
  })
}

test "the clock is estimated unless it's given" with scenarios {
  with_logs(recorder_log.replace("359.5", "0"), () => {
    estimating = command.replace(" --offset 100", "")
    expect run_command(estimating) == run_command(command)
    expect run_command("{estimating} --drift 5").stderr.contains("--drift needs --offset")

    write_file("stored.csv", "time,channel,value\n")
    expect run_command(estimating)
      == refusal("no change shows in both logs, so the clock can't be estimated: give --offset")
    expect run_command(command).stdout.count("Nothing usable was recorded.") == 2
  })
}

test "the overview has a strip for each channel, and replaces only earlier pages" with scenarios {
  with_logs(recorder_log, () => {
    write_file("out/overview-2.svg", "stale")
    write_file("out/logo.svg", "mine")
    expect run_command("{command} -o out") == run_command(command)
    page = read_file("out/overview-1.svg") else panic("no overview")
    expect [">heading<", ">gear<", ">N<", ">DOWN<", ">UP<"].all(label => page.contains(label))
    expect read_file("out/overview-2.svg") is none and read_file("out/logo.svg") == "mine"
    expect run_command("{command} -o fed.csv").exit_code == 2 and read_file("fed.csv") == signal_log
  })
}

test "two runs at once don't mix their pages" with scenarios {
  with_logs(
    recorder_log,
    () => check_concurrent("{command} -o out", "{command} --drift 400000 -o out"),
  )
}

test "findings are enlarged, until a later run has none" with scenarios {
  with_logs(recorder_log.replace("359.5", "357"), () => {
    expect run_command("{command} -o out").exit_code == 1
    expect read_file("out/details-1.svg") is some(page)
      and page.contains("Wrong in recorded sample 12.")

    write_file("stored.csv", recorder_log)
    expect run_command("{command} -o out").exit_code == 0
    expect read_file("out/details-1.svg") is none
  })
}

test "a given drift is applied, and a recorder that stops early has its last sample named"
    with scenarios {
  with_logs(recorder_log.replace("13,103,heading,10\n14,104,heading,20\n", ""), () => {
    stdout = """
      Recorder clock: offset +100.000 s at bench time 0.000 s, drift +1000.0 ppm.
      Checked 6 samples in 2 channels: 1 dropout, 0 stuck values, 0 mismatches.

      #1 heading: dropout from 1.998 to 4.000 s
        Nothing usable after recorded sample 12.

      """
    expect run_command("{command} --drift 1000") == CommandResult { exit_code: 1, stdout }
  })
}

test "what a pass leaves unchecked is on the page too, and leaves it a pass" with scenarios {
  with_logs(recorder_log + "\n73,107,gear,UP", () => {
    write_file("channels.csv", channel_list.replace("0.5", ""))
    write_file("fed.csv", signal_log + "\n3.99,gear,DOWN\n4,gear,UP")
    ran = run_command("fed.csv stored.csv -c channels.csv -o out")
    warnings = ran.stdout.lines().filter(line => line.starts_with("Warning"))
    expect ran.exit_code == 0
    expect warnings.map(line => line.cut(',').0) == [
      "Warning: the recording goes on long after the test",
      "Warning: no rate is listed",
      "Warning: the test signal stops too soon",
    ]
    expect read_file("out/overview-1.svg") is some(page)
      and warnings.all(line => page.replace("&#39;", "'").contains(">{line}<"))
  })
}

test "a source is named on the overview, unless it's the channel's own name" with scenarios {
  with_logs(recorder_log, () => {
    plain = run_command(command)
    renamed = each("heading", "gear")
    list = "channel,kind,tolerance,rate,source\nheading,heading,1,1,heading\ngear,state,,0.5,gear\n"
    write_file("channels.csv", list.replace("{renamed}\n", "W5\n"))
    write_file("stored.csv", recorder_log.replace(renamed, "W5"))
    expect run_command("{command} -o out") == plain

    page = read_file("out/overview-1.svg") else panic("no overview")
    expect page.count(">from ") == 1 and page.contains(">{renamed}<")
    expect page.cut_text(">from W5<") is (above, some(_))
      and above.contains(">gear<") == (renamed == "gear")
  })
}
