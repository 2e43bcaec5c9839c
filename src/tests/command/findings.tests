// Whole reports, where a sample or a channel is just on one side of a rule.
import server/scenarios { CommandResult, run_command }
import /src/main { with_logs }
import /src/rows { rows_of }

test "a heading sticks while the signal turns through north, on a clock that's behind"
    with scenarios {
  list = "channel,kind,unit,tolerance,rate\nhdg,heading,deg,5,0.1"
  fed = "time,channel,value 1000,hdg,340 1060,hdg,40"
  stored = """
    time,channel,value 950.00,hdg,340 960.01,hdg,350 970.02,hdg,355 980.03,hdg,355 990.04,hdg,355
    1000.05,hdg,355 1010.06,hdg,40
    """
  stdout = """
    Recorder clock: offset -50.000 s at bench time 1000.000 s, drift +1000.0 ppm.
    Checked 7 samples in 1 channel: 0 dropouts, 1 stuck value, 0 mismatches.

    #1 hdg: stuck value from 1030.000 to 1050.000 s
      Stuck at 355 deg in recorded samples 4-6.
      Sample 6 has 355 deg instead of 30 deg (signal samples 1-2), off by -35 deg.

    """
  with_logs(list, fed, stored, () => {
    expect run_command("s.csv r.csv -c c.csv --offset=-50 --drift 1000")
      == CommandResult { exit_code: 1, stdout }
  })
}

test "a sample is checked a millisecond outside the test, and not a microsecond further"
    with scenarios {
  list = "channel,kind,tolerance,rate\na,number,1,1\nb,number,1,1"
  fed = "time,channel,value 10,a,5 13,a,5 10,b,5 13,b,5"
  stored = """
    time,channel,value 9.999,a,9 11,a,5 12,a,5 13.001,a, 9.998999,b,9 11,b,5 12,b,5 13.001001,b,
    """
  stdout = """
    Recorder clock: offset +0.000 s at bench time 10.000 s, drift +0.0 ppm.
    Checked 5 samples in 2 channels: 1 dropout, 0 stuck values, 1 mismatch.

    #1 a: mismatch at 9.999 s
      Wrong in recorded sample 1.
      Sample 1 has 9 instead of 5 (signal sample 1), off by +4.

    #2 a: dropout from 12.000 to 13.000 s
      Nothing usable after recorded sample 3.
      No value in recorded sample 4.

    """
  with_logs(list, fed, stored, () => {
    expect run_command("s.csv r.csv -c c.csv --offset 0") == CommandResult { exit_code: 1, stdout }
  })
}

test "a state may be early by its whole slack, and not a microsecond more" with scenarios {
  list = "channel,kind,rate,slack\na,state,1,0.5\nb,state,1,0.499999"
  fed = "time,channel,value 0,a,UP 2.5,a,DOWN 4,a,DOWN 0,b,UP 2.5,b,DOWN"
  stored = """
    time,channel,value 0,a,UP 1,a,UP 2,a,DOWN 3,a,DOWN 4,a,DOWN 0,b,UP 1,b,UP 2,b,DOWN 3,b,DOWN
    4,b,DOWN
    """
  stdout = """
    Recorder clock: offset +0.000 s at bench time 0.000 s, drift +0.0 ppm.
    Checked 10 samples in 2 channels: 0 dropouts, 0 stuck values, 1 mismatch.

    #1 b: mismatch at 2.000 s
      Wrong in recorded sample 3.
      Sample 3 has DOWN instead of UP (signal sample 1).

    """
  with_logs(list, fed, stored, () => {
    expect run_command("s.csv r.csv -c c.csv --offset 0") == CommandResult { exit_code: 1, stdout }
  })
}

test "a channel at five sixths of its rate is too slow" with scenarios {
  list = "channel,kind,tolerance,rate\na,number,1,6"
  fed = "time,channel,value 0,a,5 5,a,5"
  stored = "time,channel,value " + rows_of("a", "5 ".repeat(26), 0.0, 0.2, :unnumbered)
  stdout = """
    Recorder clock: offset +0.000 s at bench time 0.000 s, drift +0.0 ppm.
    Checked 26 samples in 1 channel: 1 dropout, 0 stuck values, 0 mismatches.

    #1 a: dropout from 0.000 to 5.000 s
      Too slow: 26 samples were stored, where 30 were due.

    """
  with_logs(list, fed, stored, () => {
    expect run_command("s.csv r.csv -c c.csv --offset 0") == CommandResult { exit_code: 1, stdout }
  })
}
