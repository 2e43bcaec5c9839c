#!/bin/sh
# Five minutes of 1,000 channels, each of which lags by its own part of a second, within its slack.
# That takes seconds, or far longer than five minutes if each channel searches for its own party.
set -eu

LC_ALL=C awk 'function wave(t, k) { return 1000 * sin((t < 0 ? 0 : t) / (5 + k % 17) + k) }
  BEGIN {
    print "channel,kind,tolerance,rate,slack" > "channels.csv"
    print "time,channel,value" > "signals.csv"
    print "time,channel,value"
    for (k = 0; k < 1000; k++) {
      print "p" k ",number,2,1,1" > "channels.csv"
      for (t = 0; t <= 300; t += 0.25) printf "%s,p%d,%.3f\n", t, k, wave(t, k) > "signals.csv"
      for (t = 0; t <= 300; t++) printf "%d,p%d,%.3f\n", 100 + t, k, wave(t - k / 1000, k)
    }
  }' > recorded.csv

timeout 60 "$PROGRAM" signals.csv recorded.csv -c channels.csv > out
