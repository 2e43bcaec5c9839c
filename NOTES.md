# Notes

## Rules that must always hold
1. A heading that passes through north never counts as a large error.
2. A heading that passes through north never draws a line across the whole strip.
3. A state is never interpolated: it stays as it was logged until the next sample.
4. One clock correction applies to all channels.
5. Each reported mismatch cites the sample numbers of the original logs, and any stored number that a
   finding gives is the one in the cited row of the recorder's log.
6. Every sample that disagrees with the test signal is reported once, unless `--from` or `--until`
   leaves it out, and none that agrees is.
7. A recorder that stored every sample on time and within tolerance gets no finding because a state
   was too brief to be sampled. If it did so throughout the test, with a steady drift within 1,000 ppm,
   it gets none of any kind because of the estimated clock, except for a wrong or unusable sample that
   the other values clearly put inside the test. That's reported, even if it was really stored just
   outside.
8. When most of the changing channels are sound and one is late, the sound ones get no mismatch or
   stuck value. README.md's limits give a known exception, where channels are exercised in turn.
9. A mismatch's or stuck value's printed error is always beyond the channel's tolerance.
10. A warning never adds, removes or changes a finding, and never changes the exit code.
11. A raw log gets the same clock and findings, with the same sample numbers, as that log converted
    beforehand by the channel list's rules. So the bits of a word outside a channel's `bits` never
    change that channel's value.
12. The value in a row that `--from` or `--until` leaves out never changes the clock or any finding.
13. A channel that's short of its `rate`, by the rule in README.md, never passes.
14. There's never a report on an estimated clock under which no sample is checked.

## Other rules
- Times are kept to a microsecond, up to ±1e10 s, and values to a millionth, up to ±1e12.
- A decoded channel's stored number isn't rounded, or held to that range: only its result is. So
  1002.0000001 isn't whole, while 1002.0 and 1e3 are. A finding gives all of its digits, with no
  exponent or trailing zeros. As for any value, one too large for a 64-bit float isn't a number, and
  one too small for it is 0.
- A scale's digits beyond 12 places are rounded, halves away from zero, before its range is checked.
- A count in `invalid` or `codes` is a whole number that fits in 64 signed bits. An empty item, as in
  `1;2;`, is malformed. A state's name is all that follows the first `=`.
- With `codes` and no `bits`, a stored 1.5 is a state called `code 1.5`.
- An unknown column is named as it's written, and is refused before a missing or a repeated one is.
- `--from` and `--until` are rounded to a microsecond, as a row's time is, before anything is compared.
  A row's time beyond ±1e10 s can't be read, so that row isn't left out. A left-out row still counts
  toward an error's line number.
- A range isn't refused as empty if a listed channel keeps any row, usable or not. Each channel that
  keeps none then has a dropout.
- A heading is taken modulo 360, so a stored 3600 agrees with north.
- A skipped sample number isn't a dropout, since channels may share one count.
- Names of channels and states have to match exactly, apart from spaces around them.
- A name gets the warning that it isn't listed if it's no channel's name in the bench's log, or no
  channel's source in the recorder's. A listed channel with no test signal is an error.
- No trace is drawn across a gap of over one and a half sample periods.
- The samples that are due go by the `rate` to 12 decimal places, and only their periods' total is
  rounded to a microsecond. So 360 are due in a minute at 6 a second, and 20 at 0.333333333333.
- A channel that's too slow doesn't move the estimated clock, unless a signal has brief states and the
  clock drifts by over 1,000 ppm, which may be the cause. Its dropout cites no sample numbers.
- A recorder that starts late or stops early by over one and a half periods has a dropout there, with
  no time allowed for starting up. A channel with no sample in the test has one too, however slow it is.
- A value is stuck if it stays the same while the signal moves by more than the tolerance, and is
  wrong in three samples or more. Only its wrong samples are cited. If the recorder changed to it
  during the test, and the signal only moved to catch up, it's a mismatch instead.
- Other wrong samples are one mismatch if they're within a second, or two and a half periods, of
  each other. A finding gives the values of its worst sample.
- An expected value and an error lose their digits below a hundredth of the tolerance. If that would
  bring the error within tolerance, both are given to the millionth. An expected heading that comes
  to 360 is given as 0.
- The report cites every sample. A page shortens a citation that has more than six ranges.
- The drift is given as 0 unless it clearly improves the fit, or a steady clock would cause findings.
- Of the clocks that steps and states allow, the estimate prefers one that makes no dropout at the
  ends of the test.
- A recorder passes if one clock puts every sample on time and within tolerance, and makes no dropout.
  If most channels fit another clock better, it still passes, with a warning. But the passing clock isn't
  taken if it puts a wrong or unusable sample outside the test, and the values clearly fit one within
  1,000 ppm that keeps it inside, even if they may all read high or low. It is taken if the recorder
  goes on storing such samples outside the test.
- If as many channels back one clock as another, it goes to the side whose changes clearly line up
  or fit better, then to the one under which the recording covers the test, and then to the one that
  makes the rest late and not early.
- A channel votes against a clock that gives it a dropout at an end of the test, and puts half of its
  lined-up changes outside. One with no changes that line up under any clock has no vote, except
  against a clock that gives it such a dropout by moving the test half its length.
- With over 16 channels, the search for other clocks that as many of them back is shorter, and with over
  32, so is the search for the best. Both then settle for the best that they've found.
- A state is brief if it lasts at most one and a half periods. So is a number's or a heading's spike.
  If a signal has one, and the clock that fits best fails the recorder, one within 1,000 ppm that lines
  up some change and passes it with no slack is taken, with the warning that another offset fits about
  as well. If only a clock that lines up no change would pass it, the run asks for `--offset`.
- Warnings come in this order, and the last two name channels in the list's order. For them, the test
  runs from the first bench row of any listed channel to the last.
  - The estimated clock fits poorly, fits as well elsewhere, or drifts by over 1,000 ppm.
  - A channel isn't listed.
  - The estimated clock puts a listed channel's sample, usable or not, over half the test's length
    after its end.
  - A channel has no `rate`.
  - A test signal stops too soon. A state's only row isn't a change, so it doesn't count.
- Every page shows the warnings, each cut to 180 characters. The report has them whole.
- A page has up to eight strips or four findings. A strip's name and source are cut to 22 characters.
- In the overview, a number's scale fits its test signal, and a wild value runs along the edge. An
  enlargement's scale fits both.
- A state's bar is at least a pixel wide, and may push later ones along by a few pixels.
- States have eight colors. A channel with more states reuses them, and has no key.
- A heading's strip shows the whole compass, or just an arc if its values span under 180 degrees.
