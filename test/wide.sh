#!/bin/sh
# Five minutes of 1,000 channels, each of which lags by its own part of a second, within its slack.
# Whatever their kinds and lags, that takes seconds, or far longer than five minutes if each channel
# searches for its own party.
set -eu

# The arguments say which channels are states, and how late each is, as expressions of its number k.
check() {
  LC_ALL=C awk "function is_state(k) { return $1 } function lag(k) { return $2 }"'
    function wave(t, k) { return 1000 * sin((t < 0 ? 0 : t) / (5 + k % 17) + k) }
    function fed(t, k) {
      return is_state(k) ? wave(int(4 * t) / 4, k) > 0 : sprintf("%.3f", wave(t, k))
    }
    BEGIN {
      print "channel,kind,tolerance,rate,slack" > "channels.csv"
      print "time,channel,value" > "signals.csv"
      print "time,channel,value"
      for (k = 0; k < 1000; k++) {
        print "p" k (is_state(k) ? ",state," : ",number,2") ",1,1" > "channels.csv"
        for (t = 0; t <= 300; t += 0.25) print t ",p" k "," fed(t, k) > "signals.csv"
        for (t = 0; t <= 300; t++) print 100 + t ",p" k "," fed(t - lag(k), k)
      }
    }' > recorded.csv

  timeout 60 "$PROGRAM" signals.csv recorded.csv -c channels.csv > out \
    || { echo "no pass in a minute with states where $1, and lags of $2"; exit 1; }
}

check 0 'k / 1000'
check 0 'k * k % 997 / 997'
check 1 'k / 1000'
check 'k % 2' 'k * 389 % 1000 / 1000'
