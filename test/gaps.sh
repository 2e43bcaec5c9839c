#!/bin/sh
# A sound recorder reads high on a 25-hour climb, and outside the test every second sample is
# unusable. That takes seconds, or most of a minute if each clock is tried on every gap.
set -eu

printf 'channel,kind,tolerance,rate\na,number,25,16\n' > channels.csv
printf 'time,channel,value\n0,a,0\n10000,a,0\n80000,a,1000\n90000,a,1000\n' > signals.csv
LC_ALL=C awk 'BEGIN {
  print "time,channel,value"
  for (i = -100000; i < 1540000; i++) {
    t = (i + 0.5) / 16
    fed = t < 10000 ? 0 : t > 80000 ? 1000 : (t - 10000) / 70
    if ((t < 0 || t > 90000) && i % 2 == 0) printf "%.6f,a,\n", t + 100
    else printf "%.6f,a,%.4f\n", t + 100, fed + 10
  }
}' > recorded.csv

timeout 30 "$PROGRAM" signals.csv recorded.csv -c channels.csv > out
