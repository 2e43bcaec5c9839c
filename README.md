# stripchart

Compares what a flight recorder stored with the test signals that it was fed on the bench. It
estimates the offset and drift of the recorder's clock, prints each dropout, stuck value and mismatch
with its sample numbers, and draws the channels as stacked strips on SVG pages.

## Try it

    stet build
    example/make-logs.sh tmp/demo
    tmp/main tmp/demo/signals.csv tmp/demo/recorded.csv -c example/channels.csv -o tmp/demo/charts

The made-up recorder has seven faults. This is one:

    #5 altitude: mismatch at 201.021 s
      Wrong in recorded sample 805.
      Sample 805 has 5639 ft instead of 4615.1 ft (signal samples 2011-2012), off by +1023.9 ft.

In the folder, `overview-1.svg` has all the strips on one time axis, and `details-1.svg` onward
enlarge each finding. The exit code is 0 if nothing was found, 1 if something was, and 2 for an error.

| Option | |
|-|-|
| `-c`, `--channels FILE` | The channel list, which is required. |
| `-o`, `--out FOLDER` | Where to save the pages, in place of an earlier run's. Without it, there's only the report. |
| `--page-seconds SECONDS` | Splits a long overview into pages that each show this long. |
| `--offset SECONDS`, `--drift PPM` | How far ahead the recorder's clock is when the test starts, and how much it gains. These replace the estimate, which steady or repeating signals can defeat. |

## The files

All three are CSV with a header. **Both logs** have a row for each sample. Channels may be mixed or
follow one another, but each one's times have to rise.

| Column | |
|-|-|
| `time` | Seconds on that log's own clock, from any zero. |
| `channel`, `value` | A number, a heading in degrees, or the name of a state. |
| `sample` | Optional: the number to cite. By default, each channel's rows count from 1. |

Between the bench's samples, a number moves in a straight line, a heading turns the shorter way, and
a state holds. So that log may have just the corners and the changes.

**The channel list** has a row for each strip, as in [example/channels.csv](example/channels.csv).

| Column | |
|-|-|
| `channel`, `kind` | The kind is `number`, `heading` or `state`. |
| `tolerance` | How far off a number or a heading may be. |
| `unit` | Optional: a label. |
| `rate` | Optional: the samples a second to expect. By default, it's the channel's usual rate in the recording, so give it to catch a channel that's slow throughout. |
| `slack` | Optional: how many seconds early or late a value may be. The default is 0.1. |

## The estimated clock

Where channels disagree about timing, the clock goes with the larger number of them, whether they're
smooth, stepped or states. It's then fitted to those alone, so a late channel is reported and doesn't
move it. There are things that the logs can't settle, and for those, give `--offset`:

- **Equal numbers.** With as many channels on one side as on the other, the report takes one side, and
  warns that another offset fits about as well. The channels that it blames may be the sound ones.
  The warning can be missed if a channel is many seconds late, and either repeats or shows no more
  than half of its changes.
- **Steps and states** fix the clock only to within a range, and the report gives one clock in it.
- **A fault that looks like a sound recorder's log** under some clock passes. That may be a lag that
  fits between the other channels' samples and within their tolerances, or a wrong sample beside a
  step that could have been taken partway up it.

## What's proved

These hold for every call that returns. Overflows and indexes are checked at run time.

- A heading's error is the shorter way around the compass, so north adds nothing to it.
- The strokes between two headings rise or fall just as far as that shorter turn, so none spans over
  half of the compass. Choosing the scale and turning strokes into pixels are only tested.
- The state that's expected at a time is that of the bench's sample at or before it, until the next.
  Each bar begins at one of the samples that it's made from, in that sample's state. Where it ends is
  only tested.
- All channels' usable samples get the same clock correction, and keep their order, numbers and values.
- A channel's stuck values and mismatches hold each sample that disagrees once, with its number, and
  no others. A value within tolerance agrees, and with no slack, no other does. What the slack
  forgives, which samples fall inside the test, and listing and printing the findings are only tested.

The rest is only tested: reading the files, interpolating numbers and headings, estimating the clock
(on simulated recorders, with noise, faults, late channels and up to 2% of drift), finding dropouts,
telling stuck values from mismatches, and the pages. So it's tested on drawn recorders, and not
proved, that the estimate blames no sound channel.
