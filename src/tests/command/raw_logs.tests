// Logs that are read as they were stored, and channel lists that describe them wrongly.
import server/scenarios { CommandResult, read_file, run_command, write_file }
import /src/main { refusal, with_logs }

const raw_command = "s.csv r.csv -c c.csv --offset 0"

test "the clock is estimated from decoded values, and a word that no channel reads gets a warning"
    with scenarios {
  list = """
    channel,kind,unit,tolerance,rate,source,scale,bias
    altitude,number,ft,25,1,W5,4,-1000
    gear,state,,,1,LDG,,
    """
  fed = """
    time,channel,value 0,altitude,0 3,altitude,1200 5,altitude,400 9,altitude,3600
    12,altitude,3000 0,gear,DOWN 4.5,gear,UP 12,gear,UP
    """
  stored = """
    time,channel,value 100,W5,250 101,W5,350 102,W5,450 103,W5,550 104,W5,450 105,W5,350
    106,W5,550 107,W5,750 108,W5,950 109,W5,1150 110,W5,1100 111,W5,1050 112,W5,1000 100,LDG,DOWN
    101,LDG,DOWN 102,LDG,DOWN 103,LDG,DOWN 104,LDG,DOWN 105,LDG,UP 106,LDG,UP 107,LDG,UP
    108,LDG,UP 109,LDG,UP 110,LDG,UP 111,LDG,UP 112,LDG,UP 100,W9,7
    """
  stdout = """
    Recorder clock: offset +100.000 s at bench time 0.000 s, drift +0.0 ppm.
    Warning: not in the channel list, so not checked: W9.
    Checked 26 samples in 2 channels: 0 dropouts, 0 stuck values, 0 mismatches.

    """
  with_logs(list, fed, stored, () => {
    expect run_command("s.csv r.csv -c c.csv") == CommandResult { stdout }
  })
}

test "two channels share a word, and a mismatch gives the word and its count" with scenarios {
  list = """
    channel,kind,unit,tolerance,rate,source,bits,scale,bias,codes
    altitude,number,ft,25,1,W5,3-12,4,-1000,
    gear,state,,,1,W5,1-2,,,0=UP;1=TRANSIT;2=DOWN
    """
  fed = """
    time,channel,value 0,altitude,0 5,altitude,500 0,gear,DOWN 2.5,gear,TRANSIT 3.5,gear,UP
    """
  stored = """
    time,channel,value 0,W5,1002 1,W5,1102 2,W5,2226 3,W5,1301 4,W5,1400 5,W5,1500
    """
  stdout = """
    Recorder clock: offset +0.000 s at bench time 0.000 s, drift +0.0 ppm.
    Checked 12 samples in 2 channels: 0 dropouts, 0 stuck values, 1 mismatch.

    #1 altitude: mismatch at 2.000 s
      Wrong in recorded sample 3.
      Sample 3 has 1224 ft instead of 200 ft (signal samples 1-2), off by +1024 ft.
      Sample 3 was stored in W5 as 2226 (count 556).

    """
  with_logs(list, fed, stored, () => {
    expect run_command(raw_command) == CommandResult { exit_code: 1, stdout }
  })
}

test "a count may be signed, and is only given with bits" with scenarios {
  list = """
    channel,kind,unit,tolerance,rate,source,bits,signed,scale
    pitch,number,deg,1,1,W2,1-12,yes,0.087890625
    heading,heading,deg,1,1,W3,,,0.087890625
    """
  fed = """
    time,channel,value 0,pitch,-10 4,pitch,10 0,heading,340 4,heading,20
    """
  stored = """
    time,channel,value,sample 0,W2,3982,701 1,W2,4039,702 2,W2,0,703 3,W2,4092,704 4,W2,114,705
    0,W3,3868,801 1,W3,3982,802 2,W3,4095,803 3,W3,114,804 4,W3,4,805
    """
  stdout = """
    Recorder clock: offset +0.000 s at bench time 0.000 s, drift +0.0 ppm.
    Checked 10 samples in 2 channels: 0 dropouts, 0 stuck values, 2 mismatches.

    #1 pitch: mismatch at 3.000 s
      Wrong in recorded sample 704.
      Sample 704 has -0.351563 deg instead of 5 deg (signal samples 1-2), off by -5.35 deg.
      Sample 704 was stored in W2 as 4092 (count -4).

    #2 heading: mismatch at 4.000 s
      Wrong in recorded sample 805.
      Sample 805 has 0.351563 deg instead of 20 deg (signal sample 2), off by -19.65 deg.
      Sample 805 was stored in W3 as 4.

    """
  with_logs(list, fed, stored, () => {
    expect run_command(raw_command) == CommandResult { exit_code: 1, stdout }
  })
}

test "three states share a word, and a count that isn't listed is a state of its own"
    with scenarios {
  list = """
    channel,kind,rate,source,bits,codes
    gear,state,1,W7,1-2,0=UP; 1=DOWN; 2=DOWN
    autopilot,state,1,W7,3-4,0=OFF;1=NAV;2=APPROACH
    radio,state,1,W7,32,0=IDLE;1=KEYED
    """
  fed = """
    time,channel,value 0,gear,DOWN 2.5,gear,UP 7,gear,UP 0,autopilot,OFF 3.5,autopilot,NAV
    0,radio,IDLE 4.5,radio,KEYED
    """
  stored = """
    time,channel,value 0,W7,1 1,W7,1 2,W7,2 3,W7,1 4,W7,6 5,W7,2147483653 6,W7,2147483660
    7,W7,2147483652
    """
  stdout = """
    Recorder clock: offset +0.000 s at bench time 0.000 s, drift +0.0 ppm.
    Checked 24 samples in 3 channels: 0 dropouts, 1 stuck value, 1 mismatch.

    #1 gear: stuck value from 3.000 to 5.000 s
      Stuck at DOWN in recorded samples 4-6.
      Sample 4 has DOWN instead of UP (signal sample 2).
      Sample 4 was stored in W7 as 1 (count 1).

    #2 autopilot: mismatch at 6.000 s
      Wrong in recorded sample 7.
      Sample 7 has code 3 instead of NAV (signal sample 2).
      Sample 7 was stored in W7 as 2147483660 (count 3).

    """
  with_logs(list, fed, stored, () => {
    expect run_command(raw_command) == CommandResult { exit_code: 1, stdout }
  })
}

test "an invalid count is a dropout in one channel, and a bad word in all of them" with scenarios {
  list = """
    channel,kind,unit,tolerance,rate,source,bits,invalid,scale,bias,codes
    altitude,number,ft,25,1,W5,3-12,1022;1023,4,-1000,
    gear,state,,,1,W5,1-2,,,,0=UP;1=TRANSIT;2=DOWN
    """
  fed = """
    time,channel,value 0,altitude,0 9,altitude,0 0,gear,DOWN
    """
  stored = """
    time,channel,value 0,W5,1002 1,W5,4094 2,W5,1002 3,W5,1002 4,W5,1002.5 5,W5,-1 6,W5,4294967296
    7,W5,DOWN 8,W5,1002 9,W5,1002
    """
  stdout = """
    Recorder clock: offset +0.000 s at bench time 0.000 s, drift +0.0 ppm.
    Checked 11 samples in 2 channels: 3 dropouts, 0 stuck values, 0 mismatches.

    #1 altitude: dropout from 0.000 to 2.000 s
      Nothing usable between recorded samples 1 and 3.
      No value in recorded sample 2.

    #2 altitude: dropout from 3.000 to 8.000 s
      Nothing usable between recorded samples 4 and 9.
      No value in recorded samples 5-8.

    #3 gear: dropout from 3.000 to 8.000 s
      Nothing usable between recorded samples 4 and 9.
      No value in recorded samples 5-8.

    """
  with_logs(list, fed, stored, () => {
    expect run_command(raw_command) == CommandResult { exit_code: 1, stdout }
  })
}

test "a stored number may have a fraction, and a scale may be negative" with scenarios {
  list = """
    channel,kind,unit,tolerance,rate,scale,bias
    altitude,number,ft,25,1,3.280839895013,
    flaps,number,,1,1,-0.5,40
    """
  fed = """
    time,channel,value 0,altitude,1000 3,altitude,1000 0,flaps,10 3,flaps,10
    """
  stored = """
    time,channel,value 0,altitude,304.8 1,altitude,320.50 2,altitude,304.8 3,altitude,305
    0,flaps,60 1,flaps,58 2,flaps,62 3,flaps,57
    """
  stdout = """
    Recorder clock: offset +0.000 s at bench time 0.000 s, drift +0.0 ppm.
    Checked 8 samples in 2 channels: 0 dropouts, 0 stuck values, 2 mismatches.

    #1 altitude: mismatch at 1.000 s
      Wrong in recorded sample 2.
      Sample 2 has 1051.509186 ft instead of 1000 ft (signal samples 1-2), off by +51.5 ft.
      Sample 2 was stored in altitude as 320.5.

    #2 flaps: mismatch at 3.000 s
      Wrong in recorded sample 4.
      Sample 4 has 11.5 instead of 10 (signal sample 2), off by +1.5.
      Sample 4 was stored in flaps as 57.

    """
  with_logs(list, fed, stored, () => {
    expect run_command(raw_command) == CommandResult { exit_code: 1, stdout }
  })
}

test "a count that's in the codes twice is refused" with scenarios {
  list = """
    channel,kind,unit,tolerance,rate,source,bits,scale,bias,codes
    altitude,number,ft,25,1,W5,3-12,4,-1000,
    gear,state,,,1,W5,1-2,,,0=UP;1=TRANSIT;1=DOWN
    """
  with_logs(list, "", "", () => {
    expect run_command(raw_command) == refusal("c.csv: line 3: count 1 is in the codes twice")
  })
}

test "a signed channel without bits is refused" with scenarios {
  list = """
    channel,kind,unit,tolerance,rate,source,bits,signed,codes
    altitude,number,ft,25,1,W5,,yes,
    gear,state,,,1,W5,1-2,,0=UP;1=TRANSIT;2=DOWN
    """
  with_logs(list, "", "", () => {
    expect run_command(raw_command) == refusal("c.csv: line 2: a signed channel needs bits")
  })
}

test "a no-data word that's listed without its sign is refused" with scenarios {
  list = """
    channel,kind,unit,tolerance,rate,source,bits,signed,invalid,scale
    pitch,number,deg,1,1,W2,1-12,yes,4095,0.087890625
    """
  fed = "time,channel,value 0,pitch,0 2,pitch,0"
  with_logs(list, fed, "time,channel,value 0,W2,0 1,W2,4095 2,W2,0", () => {
    expect run_command(raw_command)
      == refusal("c.csv: line 2: count 4095 in invalid is outside the bits' range of -2048 to 2047")

    write_file("c.csv", list.replace("4095", "-1"))
    expect run_command(raw_command).stdout.contains("No value in recorded sample 2.")
  })
}

test "a misspelt column is refused, but notes and the logs' extra columns are ignored"
    with scenarios {
  list = "channel,kind,tolerance,rate,bits,signed,invaild,scale\npitch,number,1,1,1-12,yes,-1,0.1"
  fed = "time,channel,value 0,pitch,0 10,pitch,0"
  rows = List.filled_by(11, at => " {at},pitch,4095,{at / 4}").join("")
  with_logs(list, fed, "time,channel,value,frame{rows}", () => {
    expect run_command(raw_command)
      == refusal("c.csv: line 1: the header has an unknown column called invaild")

    write_file(
      "c.csv",
      list.replace("invaild,scale", " Invalid ,scale,Notes on wiring,") + ",pin 7,",
    )
    stdout = """
      Recorder clock: offset +0.000 s at bench time 0.000 s, drift +0.0 ppm.
      Checked 0 samples in 1 channel: 1 dropout, 0 stuck values, 0 mismatches.

      #1 pitch: dropout from 0.000 to 10.000 s
        Nothing usable was recorded.
        No value in recorded samples 1-11.

      """
    expect run_command(raw_command) == CommandResult { exit_code: 1, stdout }
  })
}

test "an unknown column is named as it's written, before a missing one is" with scenarios {
  list = "channel,Knid,rate\nptt,state,1"
  fed = "time,channel,value 0,ptt,OFF 1,ptt,OFF"
  stored = "time,channel,value 0,ptt,OFF 1,ptt,OFF"
  with_logs(list, fed, stored, () => {
    expect run_command(raw_command)
      == refusal("c.csv: line 1: the header has an unknown column called Knid")
  })
}

test "the worst sample's own row is given, on its page too, though its number repeats"
    with scenarios {
  list = "channel,kind,tolerance,rate,source,bits,invalid\na,number,1,1,W5,2-8,127\n"
  stored = "sample,time,channel,value 7,-1,W5,9 7,0,W5,255 7,1,W5, 7,2,W5,21 7,3,W5,41 7,4,W5,31"
  with_logs(list, "time,channel,value 0,a,0 4,a,0", stored, () => {
    line = "Sample 7 was stored in W5 as 41 (count 20)."
    expect run_command("{raw_command} -o out").stdout.ends_with("off by +20.\n  {line}\n")
    expect read_file("out/details-1.svg")?.count(">{line}<") == 1
  })
}
