# Reviews

Bugs 3, 4 and 6 have since been fixed, and so have the owner's cases 1 and 3. The rest are open.

## 2027-01-08, at 1b60248

Three bugs, all with an estimated clock. Each gives a finding for a fault that isn't there, with no
warning. Each input below is run as `tmp/main s.csv r.csv -c c.csv`.

Tried, with no other bug found:
- About 50,000 simulated recorders, against the report for their true clock: sound, biased, late,
  stuck, spiked, slow, jittery or cut short, and with idle time or an old flight around the test.
- 300 ranges for `--from` and `--until`, against deleting the rows, at times up to 1e10. The reports,
  pages and exit codes were the same. Also each refusal of a range.
- 27 odd spellings of a number, decoded and not; a byte order mark, CRLF, a file cut short, a log given
  twice, and control characters and markup in names.
- A page that's a link, two runs into one folder, and a full disk for the report. Two pages in a browser.
- 25-hour logs, 1,000 channels and 360,000 findings. None took over 5 s.

### Bug 1. A sound channel is blamed, and the late one is cleared

The bench exercises four channels in turn. The heading is stored 0.5 s late, and the other three are
exact. The recorder's clock is 100 s ahead and gains 800 ppm.

    printf '%s\n' channel,kind,tolerance,rate hdg,heading,2,1 alt,number,1,1 \
      flap,state,,1 gear,state,,1 > c.csv
    printf '%s\n' time,channel,value 0,hdg,190 75,hdg,190 105,hdg,350 1500,hdg,350 \
      0,alt,0 600,alt,0 900,alt,10000 1500,alt,10000 0,flap,UP 410,flap,DOWN 415,flap,UP \
      0,gear,UP 915,gear,DOWN 1025,gear,UP > s.csv
    awk 'function part(x) { return x < 0 ? 0 : x > 1 ? 1 : x }
      BEGIN { print "time,channel,value"; for (t = 0; t <= 1500; t++) { r = 100 + t * 1.0008
        printf "%.6f,hdg,%.6f\n", r, 190 + 160 * part((t - 75.5) / 30)
        printf "%.6f,alt,%.6f\n", r, 10000 * part((t - 600) / 300)
        printf "%.6f,flap,%s\n", r, (t >= 410 && t < 415 ? "DOWN" : "UP")
        printf "%.6f,gear,%s\n", r, (t >= 915 && t < 1025 ? "DOWN" : "UP") } }' > r.csv

- **Right:** one mismatch on hdg and none on alt, as `--offset 100 --drift 800` gives. That's rule 8 in
  NOTES.md. If this counts as a tie between two clocks, README.md promises the warning that another
  offset fits about as well. Its exception is for a channel that's seconds late.
- **Seen:** a drift of -729.7 ppm, a mismatch on alt over its whole climb, nothing on hdg, and no warning.
- Of 6,000 drawn tests that exercise channels in turn, with one late, 15 blamed a sound channel. All
  but one of those had a warning.

### Bug 2. One wrong sample brings a false dropout, if the recorder reads a little high

A climb is stored on time from its first moment to its last, 10 ft high against a tolerance of 25.
Sample 101 is wrong.

    printf '%s\n' channel,kind,tolerance,rate alt,number,25,4 > c.csv
    printf '%s\n' time,channel,value 0,alt,0 50,alt,1000 > s.csv
    awk 'BEGIN { print "time,channel,value"
      for (i = 0; i <= 200; i++) print 100 + i / 4 ",alt," (i == 100 ? 900 : 5 * i + 10) }' > r.csv

- **Right:** just the mismatch in sample 101, as `--offset 100` gives. No sample was lost. With 510 in
  that sample the recorder passes, and with nothing in it, only that sample is reported. Rule 7 doesn't
  cover a recorder with a fault, but this is the false dropout that an earlier ticket objected to.
- **Seen:** also `#1 alt: dropout from 0.000 to 0.500 s`, with an offset of 99.500 s and no warning.
- Of 1,000 drawn recorders with biases within tolerance and one spike, 26 had other kinds of finding
  than under their true clock. Without the biases, 3 did.

### Bug 3. A sound recorder fails if a brief state falls between its samples

Both channels are stored exactly, from 12 s before the test to 12 s after it. The bench presses ptt
twice for half a second, and only the second press spans a sample.

    printf '%s\n' channel,kind,rate gear,state,1 ptt,state,1 > c.csv
    printf '%s\n' time,channel,value 0,ptt,OFF 36.2,ptt,ON 36.7,ptt,OFF 45.6,ptt,ON 46.1,ptt,OFF > s.csv
    awk 'function gear(t) { return t >= 120 || (t >= 0 && int(t / 5) % 2) ? "DOWN" : "UP" }
      BEGIN { for (t = 0; t <= 120; t += 5) print t ",gear," gear(t) >> "s.csv"
        print "time,channel,value"
        for (t = -12; t <= 132; t++) {
          print 100 + t ",gear," gear(t); print 100 + t ",ptt," (t == 46 ? "ON" : "OFF") } }' > r.csv

- **Right:** a pass, as `--offset 100` gives. That's rule 7 in NOTES.md, whose one exception doesn't
  apply. README.md says that repeating signals may line up in the wrong place, among things that "the
  logs can't settle". These logs do: the true clock leaves nothing wrong, and the chosen one does.
- **Seen:** an offset of 109.501 s, `#1 gear: stuck value from 110.499 to 114.499 s`, exit code 1 and no
  warning.
- It also happens with no repeating signal. Take ptt alone for 300 s, ON at 20.5-21.5 s and 78.3-78.6 s,
  and stored exactly at 0, 1, … 300 s on a clock that's 100 s ahead. That gives a dropout from 0.000 to
  57.362 s, though with a warning.

### For the owner to decide

These follow the rules as they're written. In each of the first eight, **a faulty recorder passed with
exit code 0 and no warning.** Should there be a warning, or a finding?

1. **A channel that's steadily slow.** With a `rate` of 4, a sample every 0.37 s passes: 163 samples where
   241 were due. No gap is over one and a half periods. README.md offers `rate` "to catch a channel
   that's slow".
2. **A signal that starts late.** In a 60 s test, the bench first logs flaps at 55 s. The recorder's 55
   empty values before that aren't checked. A signal that stops early does get a warning.
3. **A misspelled column.** With `invaild` in the channel list's header, the column is ignored, and a
   "no data" word of 4095 passes as level pitch. That's the harm that the last ticket's refusal was for.
4. **A late channel, where channels are exercised in turn.** In a 1,200 s test, altitude moves in the first
   40 s and is 1 s late, two states change in the middle, and speed moves in the last 40 s. A drift of
   -771 ppm explains it away. A crystal's drift is far less than the 1,000 ppm that brings a warning.
5. **A steady turn that reads wrong.** A lone heading turns 3 degrees a second, before and after the test
   too, and is stored 30 degrees high. It's taken for a clock that's 10 s off.
6. **Another run.** A stuck run before a sound one isn't mentioned. Nor is a dead retest that's stopped
   within half the test's length after the first.
7. **A state's last change, just before the end.** Gear that's stored every 4 s is lowered 3 s before the
   end, and stays UP in the three samples after the end. Only a change at the very end gets the warning.
8. **A range that cuts off a wrong first sample.** `--from` 0.1 s into the test is too short for a dropout.
9. **A large drift passes, with a warning.** A ramp that's stored 10% too steep gets exit code 0, and so
   does a clock that gains 5%. A script that goes by the exit code would sign both off.
10. **Runs with the same times can't be picked.** If the recorder's clock restarts at 0 for the retest, no
    range separates the runs, and the log is refused because its time goes back.

## 2027-01-08, at 5f79f53

A second look at the same code, where the review above didn't go. It found four more bugs: a wrong
report, two inputs that take minutes, and a key that can't be read. Each input is run as above.

Tried, with no other bug found:
- 15,000 drawn recorders, against the report for their true clock. Most had a channel that was swapped,
  inverted, dead, clipped, noisy, filtered, or wrong in gain or in one bit, or had a power cut. Some got
  a false dropout at an end of the test, as in bug 2, and one of those was 40 s long. Another 197 passed
  with no warning of the clock, though their true clock fails them. Most had a lagging channel. The ten
  that I looked at seem to be README.md's "fault that looks like a sound recorder's log".
- 9,000 more, sound or with one late channel, where many signals move by just a few tolerances. No sound
  one got a finding.
- 40,000 small random logs, many with extreme times, values, rates and slacks. None panicked or hung.
- 1,500 raw logs with a range and sample numbers that wrap, against exact arithmetic. Each printed value,
  stored word, count and sample number was right.
- Logs through pipes and links, swapped, or joined with both headers; repeated and empty columns; and odd
  folders for `-o`. In a browser: a heading that hovers at north, a chattering state, and 12 states.

### Bug 4. With one faulty channel, every channel is reported as not recorded at all

Altitude is stored 2 s late. The gear is exact, and so is a temperature that rises by 5 degrees against a
tolerance of 2. No sample is lost.

    printf '%s\n' channel,kind,tolerance,rate alt,number,25,1 temp,number,2,0.25 gear,state,,1 > c.csv
    printf '%s\n' time,channel,value 0,alt,0 30,alt,900 60,alt,0 0,temp,20 30,temp,25 60,temp,20 \
      0,gear,DOWN 10,gear,UP 50,gear,DOWN > s.csv
    awk 'function peak(t) { return t < 0 ? 0 : t < 30 ? t : 60 - t }
      BEGIN { print "time,channel,value"; for (t = 0; t <= 60; t++) {
        print 100 + t ",alt," 30 * peak(t - 2)
        if (t % 4 == 0) printf "%d,temp,%.1f\n", 100 + t, 20 + peak(t) / 6
        print 100 + t ",gear," (t >= 10 && t < 50 ? "UP" : "DOWN") } }' > r.csv

- **Right:** just one mismatch, on alt, as `--offset 100` gives. README.md says that the clock goes with the
  larger number of channels, "so a late channel is reported and doesn't move it".
- **Seen:** an offset of 29.880 s, which puts the whole recording after the test. The report has "Checked 0
  samples", a dropout from 0 to 60 s on all three channels, and no mismatch. Nothing warns that the clock
  may be wrong. The only warning is of a later run, and there is none.
- A dead, inverted, swapped or biased channel can do the same. It happened to 13 of the 15,000 drawn
  recorders. Nine of those had no warning that the clock may be wrong, and two had no warning at all.

### Bug 5. A short test at the end of a full recorder takes two minutes

Six accelerations hold 25 hours of noise, and then a 30 s sweep that's stored soundly.

    awk 'function wave(t, c) { return 1 + sin(t * (2 + c / 2) + t * t / 100) / 2 }
      BEGIN { print "channel,kind,tolerance,rate" > "c.csv"
        print "time,channel,value" > "s.csv"; print "time,channel,value"; x = 1
        for (c = 0; c < 6; c++) { print "g" c ",number,0.03,8" > "c.csv"
          for (i = 0; i <= 1500; i++) print i / 50 ",g" c "," wave(i / 50, c) > "s.csv"
          for (t = -89970; t <= 30; t += 0.125) { x = x * 16807 % 2147483647
            printf "%.3f,g%d,%.3f\n", 89970 + t, c, (t < 0 ? 0.8 + x % 400 / 1000 : wave(t, c)) } } }' > r.csv

- **Right:** a pass in seconds, as other 25-hour logs get. README.md allows other flights before the test.
- **Seen:** the pass, after 128 s. With `--from 89900` or `--offset 89970`, it takes 0.5 s.

### Bug 6. A five-minute test of 1,000 channels takes over eight minutes

Each row has the time of its one-second frame, so each channel lags by its own part of a second. The list
allows for that with a `slack` of 1.

    awk 'function wave(t, c) { return 1000 * sin(t / (5 + c % 17) + c) }
      BEGIN { print "channel,kind,tolerance,rate,slack" > "c.csv"
        print "time,channel,value" > "s.csv"; print "time,channel,value" > "r.csv"
        for (c = 0; c < 1000; c++) { print "p" c ",number,2,1,1" > "c.csv"
          for (t = 0; t <= 300; t += 0.25) print t ",p" c "," wave(t, c) > "s.csv"
          for (t = 0; t <= 300; t++) print 100 + t ",p" c "," wave(t - c / 1000, c) > "r.csv" } }'

- **Right:** a report in seconds. There are only 301,000 samples, and with `--offset 100` it takes 0.14 s.
- **Seen:** no output when it was stopped after 500 s. With 600 channels, it took 31 s.
- Small logs can be slow too, though not by minutes. An hour of two channels took 28 s, where one stored
  only noise and missed its signal's one pulse.

### Bug 7. A state's key gives six colors the same name

This is a small one. Run it with `--offset 0 -o out`.

    printf '%s\n' channel,kind,rate flaps,state,0.05 > c.csv
    awk 'BEGIN { print "time,channel,value"
      for (i = 0; i <= 30; i++) print 20 * i ",flaps,FLAPS " 5 * (i % 6) }' | tee s.csv > r.csv

- **Right:** the overview says which state each color stands for, as it does with four states. NOTES.md
  does without a key only above eight.
- **Seen:** all six entries of the key read `FLAP…`, and no bar is wide enough for its name. So nothing on
  the page tells the states apart by name.

### For the owner to decide

These follow the rules as they're written, and continue the list above.

11. **A refused run leaves the last run's pages.** Check a sound unit with `-o`, and then a dead one that
    stores only zeros. That gets exit code 2, since there's no clock to estimate, and the folder still shows
    the first unit's pass. No page names its logs. Should the old pages go, or should pages name the logs?
12. **A full turn that's logged by its ends is no turn.** With bench rows of 0 and then 360, a heading
    that's dead at 0 passes, with no warning. Should two rows that are a whole turn apart get one?
13. **A `slack` in milliseconds turns the check off.** With 100 in that column and a 60 s test, an altitude
    that stays at 0 through a climb to 3,000 ft passes, with no warning.
14. **A dead state passes if its only pulse falls between two samples,** with no warning that the pulse
    wasn't checked.
