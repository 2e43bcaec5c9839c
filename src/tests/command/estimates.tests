// What the command makes of an estimated clock that's in doubt.
import server/scenarios { CommandResult, run_command }
import /src/main { refusal, with_logs }
import /src/rows { rows_of }

test "a clock that gains 5% passes, with a warning" with scenarios {
  list = "channel,kind,tolerance,rate\nalt,number,25,1"
  fed = "time,channel,value 0,alt,0 30,alt,900 60,alt,0"
  climb = List.filled_by(61, at => "{30 * min(at, 60 - at)}").join(" ")
  stored = "time,channel,value " + rows_of("alt", climb, 100.0, 1.05, :unnumbered)
  stdout = """
    Recorder clock: offset +100.000 s at bench time 0.000 s, drift +49999.8 ppm.
    Warning: so large a drift may be hiding a fault, such as a wrong gain.
    Checked 61 samples in 1 channel: 0 dropouts, 0 stuck values, 0 mismatches.

    """
  with_logs(list, fed, stored, () => {
    expect run_command("s.csv r.csv -c c.csv") == CommandResult { stdout }
  })
}

test "a recorder that may have missed every press is refused, though it stored an earlier one"
    with scenarios {
  list = "channel,kind,rate\nptt,state,1"
  fed = """
    time,channel,value 0,ptt,OFF 20.2,ptt,ON 20.7,ptt,OFF 41.3,ptt,ON 41.6,ptt,OFF 60,ptt,OFF
    """
  states = "OFF ".repeat(4) + "ON" + " OFF".repeat(80)
  stored = "time,channel,value " + rows_of("ptt", states, 88.0, numbering: :unnumbered)
  with_logs(list, fed, stored, () => {
    expect run_command("s.csv r.csv -c c.csv")
      == refusal("no change shows in both logs, so the clock can't be estimated: give --offset")
  })
}
