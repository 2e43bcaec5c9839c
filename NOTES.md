# Notes

## Open questions
- SPEC.md gives no log format and no tolerances. Both logs are taken to be CSV, and a third file
  gives each channel's kind and tolerance. Is there a format of the maker's own to read?

## Rules that must always hold
1. A heading that passes through north never counts as a large error.
2. A heading that passes through north never draws a line across the whole strip.
3. A state is never interpolated: it stays as it was logged until the next sample.
4. One clock correction applies to all channels.
5. Each reported mismatch cites the sample numbers of the original logs.
6. Every sample that disagrees with the test signal is reported once, and none that agrees is.
