# stripchart

stripchart checks a flight recorder on the test bench. It compares the bench's log of the signals that
it fed in with the recorder's log of what it stored. It works out how the recorder's clock differs from
the bench's, prints what it finds wrong with the sample numbers, and draws the channels as stacked
strips on SVG pages. There are three kinds of finding:

- A **dropout** is a time in which the recorder lost samples, stored too few, or stored no value.
- A **stuck value** is one that the recorder kept storing while the signal moved away from it.
- A **mismatch** is any other sample, or run of samples, that's too far from the signal.

## Try it

Run these in the project's folder. They build the program, make up the logs of a five-minute test, and
check them.

    stet build
    example/make-logs.sh tmp/demo
    tmp/main tmp/demo/signals.csv tmp/demo/recorded.csv -c example/channels.csv -o tmp/demo/charts

The made-up recorder has seven faults, and the report has a paragraph for each. This is one of them:

    #5 altitude: mismatch at 201.021 s
      Wrong in recorded sample 805.
      Sample 805 has 5639 ft instead of 4615.1 ft (signal samples 2011-2012), off by +1023.9 ft.

In tmp/demo/charts, `overview-1.svg` has all the strips on one time axis, and `details-1.svg` onward
enlarge each finding. The exit code is 0 if nothing was found, which is a pass. It's 1 if something was
found, and 2 for an error. Before you rely on a pass, read the [limits](#limits).

| Option | |
|-|-|
| `-c`, `--channels FILE` | The channel list, which is required. |
| `-o`, `--out FOLDER` | Where to save the pages, in place of an earlier run's. Without it, there's only the report. |
| `--page-seconds SECONDS` | Splits a long overview into pages that each show this long. |
| `--offset SECONDS`, `--drift PPM` | How far ahead the recorder's clock is when the test starts, and how much it gains. These replace the estimate, which steady or repeating signals can defeat. |
| `--from SECONDS`, `--until SECONDS` | Leave out the recorder's rows before or after this time on its own clock. Give either or both to [pick one run](#picking-a-run). |

## The files

All three files are CSV in UTF-8, with a header. **Both logs** have a row for each sample. Channels may
be mixed or follow one another, but a log is refused unless each channel's times rise.

| Column | |
|-|-|
| `time` | Seconds on that log's own clock, from any zero. |
| `channel`, `value` | A number, a heading in degrees, or the name of a state. |
| `sample` | Optional: the number to cite. By default, each channel's rows count from 1. |

Between the bench's samples, a number moves in a straight line, a heading turns the shorter way, and
a state holds. So that log may have just the corners and the changes. A number or a heading is only
tested up to its last row, so log it again when the test ends.

A sample is **unusable** if its value is empty, or if a number's or a heading's value isn't a number
within ±1e12. That's a dropout in the recorder's log, and an error in the bench's.

**The channel list** has a row for each strip, as in [example/channels.csv](example/channels.csv).

| Column | |
|-|-|
| `channel`, `kind` | The kind is `number`, `heading` or `state`. |
| `tolerance` | How far off a number or a heading may be. |
| `unit` | Optional: a label. |
| `rate` | Optional: the samples a second to expect. By default, it's the channel's usual rate in the test or in the whole recording, whichever is faster. So give it to catch a channel that's slow or loses samples most of the time. |
| `slack` | Optional: how many seconds early or late a value may be. The default is 0.1. |

The list may also have the columns for [raw logs](#raw-logs). Any other is refused with its line and
name, unless it has no name or one that begins with `note`. Case and surrounding spaces don't matter.
Extra columns in the two logs are ignored.

## What's checked

A channel's **tested time** runs from its own first bench row to its last. A state's runs on to the end
of the whole test, which is the last bench row of any listed channel. The recorder's samples within a
millisecond of that time are **checked**, and no others are. A checked sample is **wrong** if the signal
doesn't come within tolerance of it at any time within the slack. Each wrong sample is reported in a
stuck value or a mismatch.

A channel's **period** is the time between samples at its rate. Each gap of over one and a half periods
in its tested time is a dropout, and each checked sample that's unusable is in one.

A channel can also be too slow without any such gap. One with a `rate` is due as many samples as whole
periods fit in its tested time. If it has no other dropout, and its checked samples are under nine
tenths of those and at least three too few, it gets one dropout over that time. Its samples are still
checked and drawn.

    #1 alt: dropout from 0.000 to 60.000 s
      Too slow: 163 samples were stored, where 240 were due.

## Picking a run

After a retest the recorder holds both runs, and only the one that fits best is checked. To choose,
give rough times around the one that you want. If the retest began some time after 5,000 s on the
recorder's clock, the first command checks the original run, and the second checks the retest:

    tmp/main signals.csv recorded.csv -c channels.csv --until 5000
    tmp/main signals.csv recorded.csv -c channels.csv --from 5000

The times are from -1e10 to 1e10, kept to a microsecond, and a row at exactly either one stays. The
bench's log is used whole.

- **It's as if the other rows had been deleted.** The clock is estimated from the rest. A left-out row
  brings no warning, and its time may repeat or go back. But the whole file has to be valid CSV and
  UTF-8, and a row whose time can't be read isn't left out.
- **Samples keep their numbers.** Without a `sample` column, each channel's rows still count from the
  top of the file, so that a finding leads you to its row.
- **Leave a margin.** A range that cuts into the test gives the dropouts of a late start or an early
  stop. A cut that's too short for a dropout just leaves its samples unchecked.
- **The exit code is 2** if `--until` is before `--from`, or if none of the listed channels keeps a row.

## Raw logs

The recorder's log can be read as it was stored, with its own names, counts and codes. After the
commands above, this packs the same recording into five words, which
[example/raw-channels.csv](example/raw-channels.csv) describes:

    example/make-raw-log.sh tmp/demo
    tmp/main tmp/demo/signals.csv tmp/demo/raw.csv -c example/raw-channels.csv -o tmp/demo/charts

These optional columns of the channel list apply to the recorder's log alone, in this order. An empty
cell is as if absent, and spaces around the items in a cell don't matter.

| Column | |
|-|-|
| `source` | The channel's name in that log, by default its own. Channels may share a source, and each gets all of its rows, with the same sample numbers. A name that's no channel's source gets a warning. |
| `bits` | One bit, or an upward range such as `3-12`, from 1 (least significant) to 32. They give the count, which is otherwise the stored number itself. With `bits`, a stored number that isn't whole and from 0 to 4294967295 is unusable. |
| `signed` | `yes` or `no`. Yes needs `bits`, and reads them as two's complement. |
| `invalid` | Whole counts that mean no data, such as `4094;4095`. Such a sample is unusable, for this channel only. The sign comes first, so twelve signed bits that are all set are `-1`, and `4095` is refused. |
| `scale`, `bias` | For a number or a heading, by default 1 and 0. The value is count × scale + bias, rounded once to the nearest millionth, halves away from zero. A scale is kept to 12 decimal places, and is within ±1e6 and not 0. A result beyond ±1e12 is unusable. |
| `codes` | For a state, which needs them if it has `bits` or `invalid`: whole counts and their names, such as `0=UP;1=TRANSIT;2=DOWN`. Each count is listed once, but several may name one state. One that isn't listed, such as 3, is a state called `code 3`. |

With `bits`, each count in `invalid` or `codes` has to be one that they can give, such as 0 to 4095 for
twelve bits, or -2048 to 2047 if they're signed. A list that breaks these rules is refused, with the
line and the column's name.

A channel with `bits`, `invalid`, `scale`, `bias` or `codes` is decoded. For it, a stored value that
isn't a number is unusable, even for a state. Tolerances, the clock, findings and strips go by the
channel's own name and its decoded values, and the overview shows a source that has another name.
A decoded channel's mismatch or stuck value ends with what was stored for its worst sample:

    #3 landing gear: mismatch from 140.041 to 141.041 s
      Wrong in recorded samples 141-142.
      Sample 141 has DOWN instead of UP (signal sample 1401).
      Sample 141 was stored in W2 as 1874 (count 2).

## What a pass leaves unchecked

These warnings show in the report and on the pages, and don't change the exit code. Deal with them
before you sign a unit off.

| Warning | What to do |
|-|-|
| The recording goes on long after the test | Only the run that fits best was checked. If you ran the test again, [pick a run](#picking-a-run) with `--from` or `--until`. |
| No rate is listed | A channel that loses every second sample just looks slow. Give each named channel its `rate` in the channel list. |
| The test signal stops too soon | A number's or a heading's last bench row is over 5 s before the test's end, or a state changes at the very end. Let the test run on for a few samples after the last change, and then log every channel again. |

## The estimated clock

The recording may hold other flights before and after the test. Those aren't checked.

Where channels disagree about timing, the clock goes with the larger number of them, whether they're
smooth, stepped or states. It's then fitted to those alone, so a late channel is reported and doesn't
move it. If no change shows in both logs, or the estimate would check no sample, the exit code is 2,
and a message asks for `--offset`.

Steps and states fix the clock only to within a range, and the report gives one clock in it. A state
that's briefer than a sample period may fall between samples, so the ones that were stored can fit in
several places. A place where the recorder passes is then preferred, with a warning if it isn't the
first choice.

## Limits

### A faulty recorder can pass

These give exit code 0, and no warning unless one is mentioned. The first ones can happen under any
clock.

- **A signal starts late.** A channel is unchecked until its first bench row. Log every channel when
  the test starts.
- **A state changes just before the end,** and its next sample comes after the test. Let the test run
  on for a few samples after the last change.
- **A state is dead, and its pulses are brief.** A pulse that falls between two samples isn't checked.
  If all of them are brief, an estimated clock can also put them between samples. Have the bench hold
  each state for at least two periods.
- **A full turn is logged by its ends.** Bench rows of 0 and then 360 are no turn, so a heading that's
  dead at 0 passes. Log a turn in steps of under 180 degrees.
- **The `slack` is too long.** It's in seconds, so 100 can turn the check off. Write 100 ms as 0.1.
- **A range cuts off a wrong first or last sample,** by too little for a dropout. Leave a margin around
  the run with `--from` and `--until`.
- **The fault is in another run.** Only one run is checked, by default the one that fits best. There's
  no warning of an earlier one, or of a retest that stops within half the test's length after it. Check
  each run with `--from` and `--until`.

The rest come from estimating the clock, so giving `--offset` and `--drift` rules them out.

- **A large drift hides the fault.** A ramp that's stored 10% too steep passes, and so does a clock that
  gains 5%. Both get a warning, so have a script look for `Warning:` lines as well as at the exit code.
- **A small drift hides a late channel,** if the bench exercises the channels in turn. Move several at
  once, and doubt a drift of hundreds of ppm, which is far more than a crystal's.
- **A steady turn or ramp reads wrong.** If nothing else changes, that looks like a clock that's off.
  Give the signal level stretches too.
- **Only a few brief states give the clock,** and the log goes on outside the test. A faulty recorder's
  log can then be just like a sound one's under another clock. Both pass, with the warning that another
  offset fits about as well. Hold each state for at least two periods.
- **The fault is small enough to look sound** under some clock. That may be a lag that fits between the
  other channels' samples and within their tolerances, or a wrong sample beside a step that could have
  been taken partway up it. It may also be a late start or an early stop that's too short to put a
  value out of tolerance. A steep signal is a sharper test.
- **A wrong or unusable sample is at an end of the test.** It may be from just outside, so it's only
  reported if the other values clearly put it inside, even allowing for channels that read high or low.

### A sound channel can get a finding

These all come from estimating the clock too. If you doubt a finding, run again with `--offset` and
`--drift`.

- **A sound channel is blamed in place of a late one.** If the bench exercises the channels in turn, a
  wrong drift can fit the late one, sometimes with no warning. This is a known exception to rule 8 in
  [NOTES.md](NOTES.md), which says that one late channel gets no sound one blamed if most are sound.
  Move several channels at once.
- **A real fault brings a false dropout** at an end of the test, with no warning. One wrong sample can
  do it, if the recorder also reads a little high or low. Start the recorder before the test, and stop
  it afterward.
- **As many channels are on one side as on the other.** The report takes one side, which may be the
  wrong one, and warns that another offset fits about as well. A steady ramp that reads high or low
  counts here as early or late, since it looks just the same. The warning can be missed if a channel is
  seconds late, and either repeats or shows no more than half of its changes.
- **Signals repeat, or have very few changes.** They may line up in the wrong place, especially if the
  recording is much longer or shorter than the test.
- **Something is just outside the test.** Rarely, a wrong or unusable sample there is taken to be
  inside, if the recorder's errors look like a shift in time. Very rarely, a flight full of brief states
  right beside the test fails a sound recorder.

### Other limits

- **A short test in a long, noisy recording is slow to find.** Half a minute after 25 hours of noise
  takes minutes. With `--from` or `--offset`, it takes about a second.
- **Runs with the same times can't be picked.** If the recorder's clock restarts for a retest, the log
  is refused because its time goes back. Split the file between the runs.
- **A refused run leaves the last run's pages,** and no page names its logs. Give each run its own
  folder, and don't go by the pages after exit code 2.
- **A state's key cuts names short,** to five characters if there are over four states, so `FLAPS 5` and
  `FLAPS 10` both read `FLAP…`. Use names that differ in their first four characters, or use
  `--page-seconds` to make the bars wide enough for their names.

## What's proved

The compiler proves these rules for every input. They start from the logs as they were read, and judge
each sample under the report's clock, whether or not that's the true one.

- **Decoding.** A channel's `bits` are read as a binary number, in two's complement if it's signed.
  That count is unusable only if it's listed in `invalid`, or the stored number isn't a 32-bit word.
  The word's other bits make no difference. A value is count × scale + bias, rounded once as above, and
  is unusable only if it's then beyond ±1e12.
- **Listed counts.** A channel with `bits` is accepted only if they can give every count in its
  `invalid` and `codes`.
- **Picking a run.** No sample, usable or not, is read from before `--from` or after `--until`.
- **The test signal.** Between the bench's samples, a number moves in a straight line and a heading
  turns steadily the shorter way, both to the nearest millionth, and a state holds.
- **Wrong samples.** A heading's error is the shorter way around the compass, so north adds nothing to
  it. A checked sample is wrong if and only if the signal doesn't come within tolerance of it at any
  time within the slack. So the slack forgives nothing where the signal is steady, and never a state
  that the bench didn't log.
- **The findings** cite each wrong sample once, under its own channel and by the number that it was
  read with, and call no other wrong.
- **The printed report** has one paragraph for each finding, and only a run with no findings passes.
  A mismatch or a stuck value lists all of its wrong samples, and no others.
- **The worst sample** of a mismatch or a stuck value gets a line that names it and the bench's
  samples that it was compared with. The error in that line is beyond the tolerance, and right to half
  a hundredth of the tolerance. Decoded channels, and no others, also get the "was stored in" line.
- **Warnings.** If there's none, each channel has a rate, each number and heading is tested to within
  5 s of the test's end, and an estimated clock puts no sample over half the test's length after that
  end. The findings are as above whatever the warnings.
- **One clock.** Every recorded sample, usable or not, gets the report's one correction, and keeps its
  order, its number and any value. The bench's samples aren't moved.
- **Dropouts.** Each checked sample that's unusable is in a dropout, and so is each gap of over one
  and a half periods in the channel's tested time. A channel with neither has a dropout if it's short
  of its `rate`, with the counts as above, so such a channel never passes. Nothing else is a dropout,
  unless the channel has no usable sample to check. Each dropout becomes a finding, and a gap has the
  numbers of the usable samples on either side.
- **A heading's trace.** The strokes from one heading to the next rise or fall just as far as the
  shorter turn. That's at most half of the compass, and less than the height of a scale that's made
  for those headings.
- **Bars.** At each moment of the test, the signal's bars show the state that was fed in, and no
  other. The recorder's show each sample's state until the next sample, or for at most one period
  before a dropout or the log's end, and nothing else.

## What's checked on every run

The program checks that nothing overflows, that each index is in range, that a test signal's times
rise, and that an estimated clock leaves a usable sample to check. If not, it stops with no report.

## What's only tested

**Estimating the clock** is tested on simulated recorders with noise, biases, faults, lost samples,
late or broken channels, steep waves, brief states, 1,000 channels, other flights, various slacks and
up to 2% of drift. It isn't proved that the estimate gives a sound channel no finding, and the
[limits](#a-sound-channel-can-get-a-finding) have cases where it does give one.

The work around the proved rules is only tested too:

| Subject | What's only tested |
|-|-|
| Reading | Reading the files and the options, numbering the rows, and handing all of that to the comparison. |
| Decoding | Telling which stored numbers are whole, naming states, and passing each row through the proved steps. |
| Listed counts | That a good channel list isn't refused. |
| Picking a run | That every row in the range is kept with its number, and that a left-out row's value changes nothing. |
| The findings | Grouping the wrong samples into findings, and telling stuck values from mismatches. |
| The printed report | The exit code, the lines that give the clock and the totals, a finding's times, writing numbers as digits, and that replacing control characters leaves the numbers alone. |
| The worst sample | That its two lines reach the printed report, and their other values, including that the stored number and count are the cited row's. |
| Warnings | Finding the test's start and end, a warning's wording and names, printing it, and the warning of a state's last change. |
| Dropouts | Reading the `rate`, working out the period, citing no unusable sample twice, and a dropout's wording. |
| The pages | That a heading's scale is given all of its headings, turning strokes and bars into pixels, and the rest of a page, with its sample numbers. The tests read these back from the pages. |

A module's own tests are beside it in src/. Those of the clock, the report and the whole command are
grouped by subject in src/tests/, and the scripts in test/ try the built program on large logs.
