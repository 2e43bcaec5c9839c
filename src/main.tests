// These tests run the real main on a simulated machine, as do those in tests/command.
import server/scenarios { CommandResult, run_command, write_file }

pub const channel_list =
  "channel,kind,unit,tolerance,rate\nheading,heading,deg,1,1\ngear,state,,,0.5\n"

pub const signal_log = """
  time,channel,value
  0,heading,340
  0,gear,DOWN
  2.5,gear,UP
  4,heading,20
  """

// The recorder's clock is 100 s ahead.
pub const recorder_log = """
  sample,time,channel,value
  10,100,heading,340
  11,101,heading,350
  12,102,heading,359.5
  13,103,heading,10
  14,104,heading,20
  70,100,gear,DOWN
  71,102,gear,DOWN
  72,104,gear,UP
  """

pub const command = "s.csv r.csv -c c.csv --offset 100"

// To keep the logs short here, their rows may be separated by spaces.
pub fn with_logs(list: Str, fed: Str, stored: Str, scene: fn()) {
  (signals, recorded) = (fed.replace(" ", "\n"), stored.replace(" ", "\n"))
  scenarios.run(
    main,
    autostart: false,
    files: [("c.csv", list), ("s.csv", signals), ("r.csv", recorded)],
    scene,
  )
}

pub fn refusal(message: Str) -> CommandResult {
  CommandResult { exit_code: 2, stderr: "stripchart: {message}\n" }
}

test "a sound recorder passes, through north" with scenarios {
  with_logs(channel_list, signal_log, recorder_log, () => {
    stdout = """
      Recorder clock: offset +100.000 s at bench time 0.000 s, drift +0.0 ppm.
      Checked 8 samples in 2 channels: 0 dropouts, 0 stuck values, 0 mismatches.

      """
    expect run_command(command) == CommandResult { stdout }
  })
}

test "each finding cites the log's own sample numbers" with scenarios {
  faulty =
    recorder_log.replace("350", "").replace("359.5", "357").replace("UP", "DOWN") + "\n1,0,flaps,5"
  with_logs(channel_list, signal_log, faulty, () => {
    stdout = """
      Recorder clock: offset +100.000 s at bench time 0.000 s, drift +0.0 ppm.
      Warning: not in the channel list, so not checked: flaps.
      Checked 7 samples in 2 channels: 1 dropout, 0 stuck values, 2 mismatches.

      #1 heading: dropout from 0.000 to 2.000 s
        Nothing usable between recorded samples 10 and 12.
        No value in recorded sample 11.

      #2 heading: mismatch at 2.000 s
        Wrong in recorded sample 12.
        Sample 12 has 357 deg instead of 0 deg (signal samples 1-2), off by -3 deg.

      #3 gear: mismatch at 4.000 s
        Wrong in recorded sample 72.
        Sample 72 has DOWN instead of UP (signal sample 2).

      """
    expect run_command(command) == CommandResult { exit_code: 1, stdout }
  })
}

test "input that can't be used is refused" with scenarios {
  with_logs(channel_list, signal_log, recorder_log + "\n73,103,gear,UP", () => {
    expect run_command(command)
      == refusal("r.csv: line 10: the time isn't after that of the channel's previous sample")
    expect run_command(command.replace("s.csv", "x")) == refusal("x: no such file or folder")
    expect run_command("{command} --drift 1e9").stderr.contains("must be from -500000 to 500000")

    write_file("r.csv", recorder_log)
    write_file("s.csv", "time,channel,value\n0,heading,1\n")
    expect run_command(command) == refusal("the bench's log has no test signal for gear")
  })
}

test "the clock is estimated unless it's given" with scenarios {
  with_logs(channel_list, signal_log, recorder_log.replace("359.5", "0"), () => {
    estimating = command.replace(" --offset 100", "")
    expect run_command(estimating) == run_command(command)
    expect run_command("{estimating} --drift 5").stderr.contains("--drift needs --offset")

    write_file("r.csv", "time,channel,value\n")
    expect run_command(estimating)
      == refusal("no change shows in both logs, so the clock can't be estimated: give --offset")
    expect run_command(command).stdout.count("Nothing usable was recorded.") == 2
  })
}

test "a given drift is applied, and a recorder that stops early has its last sample named"
    with scenarios {
  with_logs(
    channel_list,
    signal_log,
    recorder_log.replace("13,103,heading,10\n14,104,heading,20\n", ""),
    () => {
      stdout = """
        Recorder clock: offset +100.000 s at bench time 0.000 s, drift +1000.0 ppm.
        Checked 6 samples in 2 channels: 1 dropout, 0 stuck values, 0 mismatches.

        #1 heading: dropout from 1.998 to 4.000 s
          Nothing usable after recorded sample 12.

        """
      expect run_command("{command} --drift 1000") == CommandResult { exit_code: 1, stdout }
    },
  )
}
