# Reviews

## 2027-01-08, at 1b60248

Three bugs, all with an estimated clock. Each gives a finding for a fault that isn't there, with no
warning. Each input below is run as `tmp/main s.csv r.csv -c c.csv`.

Tried, with no other bug found:
- About 50,000 simulated recorders, against the report for their true clock: sound, biased, late,
  stuck, spiked, slow, jittery or cut short, and with idle time or an old flight around the test.
- 300 ranges for `--from` and `--until`, against deleting the rows, at times up to 1e10. The reports,
  pages and exit codes were the same. Also each refusal of a range.
- 27 odd spellings of a number, decoded and not; a byte order mark, CRLF, a file cut short, a log given
  twice, and control characters and markup in names.
- A page that's a link, two runs into one folder, and a full disk for the report. Two pages in a browser.
- 25-hour logs, 1,000 channels and 360,000 findings. None took over 5 s.

### Bug 1. A sound channel is blamed, and the late one is cleared

The bench exercises four channels in turn. The heading is stored 0.5 s late, and the other three are
exact. The recorder's clock is 100 s ahead and gains 800 ppm.

    printf '%s\n' channel,kind,tolerance,rate hdg,heading,2,1 alt,number,1,1 \
      flap,state,,1 gear,state,,1 > c.csv
    printf '%s\n' time,channel,value 0,hdg,190 75,hdg,190 105,hdg,350 1500,hdg,350 \
      0,alt,0 600,alt,0 900,alt,10000 1500,alt,10000 0,flap,UP 410,flap,DOWN 415,flap,UP \
      0,gear,UP 915,gear,DOWN 1025,gear,UP > s.csv
    awk 'function part(x) { return x < 0 ? 0 : x > 1 ? 1 : x }
      BEGIN { print "time,channel,value"; for (t = 0; t <= 1500; t++) { r = 100 + t * 1.0008
        printf "%.6f,hdg,%.6f\n", r, 190 + 160 * part((t - 75.5) / 30)
        printf "%.6f,alt,%.6f\n", r, 10000 * part((t - 600) / 300)
        printf "%.6f,flap,%s\n", r, (t >= 410 && t < 415 ? "DOWN" : "UP")
        printf "%.6f,gear,%s\n", r, (t >= 915 && t < 1025 ? "DOWN" : "UP") } }' > r.csv

- **Right:** one mismatch on hdg and none on alt, as `--offset 100 --drift 800` gives. That's rule 8 in
  NOTES.md. If this counts as a tie between two clocks, README.md promises the warning that another
  offset fits about as well. Its exception is for a channel that's seconds late.
- **Seen:** a drift of -729.7 ppm, a mismatch on alt over its whole climb, nothing on hdg, and no warning.
- Of 6,000 drawn tests that exercise channels in turn, with one late, 15 blamed a sound channel. All
  but one of those had a warning.

### Bug 2. One wrong sample brings a false dropout, if the recorder reads a little high

A climb is stored on time from its first moment to its last, 10 ft high against a tolerance of 25.
Sample 101 is wrong.

    printf '%s\n' channel,kind,tolerance,rate alt,number,25,4 > c.csv
    printf '%s\n' time,channel,value 0,alt,0 50,alt,1000 > s.csv
    awk 'BEGIN { print "time,channel,value"
      for (i = 0; i <= 200; i++) print 100 + i / 4 ",alt," (i == 100 ? 900 : 5 * i + 10) }' > r.csv

- **Right:** just the mismatch in sample 101, as `--offset 100` gives. No sample was lost. With 510 in
  that sample the recorder passes, and with nothing in it, only that sample is reported. Rule 7 doesn't
  cover a recorder with a fault, but this is the false dropout that an earlier ticket objected to.
- **Seen:** also `#1 alt: dropout from 0.000 to 0.500 s`, with an offset of 99.500 s and no warning.
- Of 1,000 drawn recorders with biases within tolerance and one spike, 26 had other kinds of finding
  than under their true clock. Without the biases, 3 did.

### Bug 3. A sound recorder fails if a brief state falls between its samples

Both channels are stored exactly, from 12 s before the test to 12 s after it. The bench presses ptt
twice for half a second, and only the second press spans a sample.

    printf '%s\n' channel,kind,rate gear,state,1 ptt,state,1 > c.csv
    printf '%s\n' time,channel,value 0,ptt,OFF 36.2,ptt,ON 36.7,ptt,OFF 45.6,ptt,ON 46.1,ptt,OFF > s.csv
    awk 'function gear(t) { return t >= 120 || (t >= 0 && int(t / 5) % 2) ? "DOWN" : "UP" }
      BEGIN { for (t = 0; t <= 120; t += 5) print t ",gear," gear(t) >> "s.csv"
        print "time,channel,value"
        for (t = -12; t <= 132; t++) {
          print 100 + t ",gear," gear(t); print 100 + t ",ptt," (t == 46 ? "ON" : "OFF") } }' > r.csv

- **Right:** a pass, as `--offset 100` gives. That's rule 7 in NOTES.md, whose one exception doesn't
  apply. README.md says that repeating signals may line up in the wrong place, among things that "the
  logs can't settle". These logs do: the true clock leaves nothing wrong, and the chosen one does.
- **Seen:** an offset of 109.501 s, `#1 gear: stuck value from 110.499 to 114.499 s`, exit code 1 and no
  warning.
- It also happens with no repeating signal. Take ptt alone for 300 s, ON at 20.5-21.5 s and 78.3-78.6 s,
  and stored exactly at 0, 1, … 300 s on a clock that's 100 s ahead. That gives a dropout from 0.000 to
  57.362 s, though with a warning.

### For the owner to decide

These follow the rules as they're written. In each of the first eight, **a faulty recorder passed with
exit code 0 and no warning.** Should there be a warning, or a finding?

1. **A channel that's steadily slow.** With a `rate` of 4, a sample every 0.37 s passes: 163 samples where
   241 were due. No gap is over one and a half periods. README.md offers `rate` "to catch a channel
   that's slow".
2. **A signal that starts late.** In a 60 s test, the bench first logs flaps at 55 s. The recorder's 55
   empty values before that aren't checked. A signal that stops early does get a warning.
3. **A misspelled column.** With `invaild` in the channel list's header, the column is ignored, and a
   "no data" word of 4095 passes as level pitch. That's the harm that the last ticket's refusal was for.
4. **A late channel, where channels are exercised in turn.** In a 1,200 s test, altitude moves in the first
   40 s and is 1 s late, two states change in the middle, and speed moves in the last 40 s. A drift of
   -771 ppm explains it away. A crystal's drift is far less than the 1,000 ppm that brings a warning.
5. **A steady turn that reads wrong.** A lone heading turns 3 degrees a second, before and after the test
   too, and is stored 30 degrees high. It's taken for a clock that's 10 s off.
6. **Another run.** A stuck run before a sound one isn't mentioned. Nor is a dead retest that's stopped
   within half the test's length after the first.
7. **A state's last change, just before the end.** Gear that's stored every 4 s is lowered 3 s before the
   end, and stays UP in the three samples after the end. Only a change at the very end gets the warning.
8. **A range that cuts off a wrong first sample.** `--from` 0.1 s into the test is too short for a dropout.
9. **A large drift passes, with a warning.** A ramp that's stored 10% too steep gets exit code 0, and so
   does a clock that gains 5%. A script that goes by the exit code would sign both off.
10. **Runs with the same times can't be picked.** If the recorder's clock restarts at 0 for the retest, no
    range separates the runs, and the log is refused because its time goes back.
