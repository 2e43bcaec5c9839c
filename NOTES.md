# Notes

## Open questions
- If one clock puts every sample on time and within tolerance, the recorder passes, by rule 7. That
  holds even if most channels fit another clock better, under which one would be late. The report
  then only warns. Should that be a finding?
- If the recording holds several runs of the same test, the one that fits best is checked. So an
  earlier sound run passes a recorder whose latest run is faulty, with no warning. Should it be the
  latest run, or should there be a warning whenever much of the recording is outside the test?
- With no `rate`, a channel passes if most of its gaps are dropouts, as when it loses every second
  sample, even if its sample numbers skip. And one that mostly ran faster outside the test has
  dropouts throughout. Should `rate` be required, or a skipped number be a dropout?
- A number or a heading isn't checked after its last signal sample, even if the test goes on, so a
  steady one has to be logged at both ends. Should it hold to the end, as a state does?
- A heading is taken modulo 360, so a stored 3600 agrees with north. Should it be unusable?
- A repeated time, or a byte that isn't UTF-8, gets the recorder's whole log refused. Should those be
  findings?

## Rules that must always hold
1. A heading that passes through north never counts as a large error.
2. A heading that passes through north never draws a line across the whole strip.
3. A state is never interpolated: it stays as it was logged until the next sample.
4. One clock correction applies to all channels.
5. Each reported mismatch cites the sample numbers of the original logs.
6. Every sample that disagrees with the test signal is reported once, and none that agrees is.
7. A recorder that stored every sample on time and within tolerance, with a steady drift within
   1,000 ppm, gets no mismatch or stuck value because of the estimated clock.
8. When most of the changing channels are sound and one is late, the sound ones get no mismatch or
   stuck value.

## Other rules
- Times are kept to a microsecond, up to ±1e10 s, and values to a millionth, up to ±1e12.
- A value that's empty, isn't a number or is beyond that range is unusable. That's a dropout in the
  recorder's log, and an error in the bench's.
- A log in which a channel's time repeats or goes back is refused.
- Names of channels and states have to match exactly, apart from spaces around them.
- A channel that isn't listed gets a warning. A listed one with no test signal is an error.
- A number or a heading is tested from its first signal sample to its last, and a state until the
  last signal sample of any channel. Samples up to a millisecond outside that are checked too, whether
  they're usable or not.
- A gap of over one and a half sample periods is a dropout, and no trace is drawn across it.
- A recorder that starts late or stops early by that much has a dropout there, with no time allowed
  for starting up. A channel with no sample in the test has one too, however slow it is.
- A value is stuck if it stays the same while the signal moves by more than the tolerance, and is
  wrong in three samples or more. Only its wrong samples are cited. If the recorder changed to it
  during the test, and the signal only moved to catch up, it's a mismatch instead.
- Other wrong samples are one mismatch if they're within a second, or two and a half periods, of
  each other. A finding gives the values of its worst sample.
- The report cites every sample. A page shortens a citation that has more than six ranges.
- The drift is given as 0 unless it clearly improves the fit, or a steady clock would cause findings.
- Of the clocks that steps and states allow, the estimate prefers one that makes no dropout at the
  ends of the test.
- If as many channels back one clock as another, it goes to the side whose changes clearly line up
  or fit better, then to the one under which the recording covers the test, and then to the one that
  makes the rest late and not early.
- A channel with no changes that line up under any clock has no vote.
- There's a warning if the clock fits poorly, fits as well elsewhere, or drifts by over 1,000 ppm.
  Warnings don't change the exit code.
- A page has up to eight strips or four findings.
- In the overview, a number's scale fits its test signal, and a wild value runs along the edge. An
  enlargement's scale fits both.
- A state's bar is at least a pixel wide, and may push later ones along by a few pixels.
- States have eight colors. A channel with more states reuses them, and has no key.
- A heading's strip shows the whole compass, or just an arc if its values span under 180 degrees.
