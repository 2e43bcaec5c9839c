# Notes

## Open questions
- SPEC.md gives no log format and no tolerances. Both logs are taken to be CSV, and a third file
  gives each channel's kind and tolerance. Is there a format of the maker's own to read?
- A log in which a channel's time repeats or goes back is refused, since one correction can't mend
  a clock that was reset. Should that be a finding instead?
- A recorder that starts after the signals do, or stops before them, has a dropout there. Does the
  bench need some time allowed for it to start?

## Rules that must always hold
1. A heading that passes through north never counts as a large error.
2. A heading that passes through north never draws a line across the whole strip.
3. A state is never interpolated: it stays as it was logged until the next sample.
4. One clock correction applies to all channels.
5. Each reported mismatch cites the sample numbers of the original logs.
6. Every sample that disagrees with the test signal is reported once, and none that agrees is.

## Other rules
- Times are kept to a microsecond, up to ±1e10 s, and values to a millionth, up to ±1e12.
- A value that's empty, isn't a number or is beyond that range is unusable. That's a dropout in the
  recorder's log, and an error in the bench's.
- Names of channels and states have to match exactly, apart from spaces around them.
- A channel that isn't listed gets a warning. A listed one with no test signal is an error.
- A number or a heading is tested from its first signal sample to its last, and a state until the
  last signal sample of any channel. Samples over a millisecond outside that aren't checked.
- A gap of over one and a half sample periods is a dropout, and no trace is drawn across it.
- A value is stuck if it stays the same while the signal moves by more than the tolerance, and is
  wrong in three samples or more. Only its wrong samples are cited.
- Other wrong samples are one mismatch if they're within a second, or two and a half periods, of
  each other. A finding gives the values of its worst sample.
- The report cites every sample. A page shortens a citation that has more than six ranges.
- The drift is given as 0 unless it clearly improves the fit.
- There's a warning if the clock fits poorly, fits as well elsewhere, or drifts by over 1,000 ppm.
  Warnings don't change the exit code.
- A page has up to eight strips or four findings.
- In the overview, a number's scale fits its test signal, and a wild value runs along the edge. An
  enlargement's scale fits both.
- A heading's strip shows the whole compass, or just an arc if its values span under 180 degrees.
