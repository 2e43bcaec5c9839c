#!/bin/sh
# Splits a long log into many pages. That takes seconds, or minutes if each page goes through the
# whole log.
set -eu

printf 'channel,kind,tolerance\na,number,1\n' > channels.csv
printf 'time,channel,value\n0,a,0\n30000,a,0\n' > signals.csv
LC_ALL=C awk 'BEGIN {
  print "time,channel,value"
  for (i = 0; i < 30000 * 64; i++) printf "%.6f,a,0\n", i / 64
}' > recorded.csv

timeout 45 "$PROGRAM" signals.csv recorded.csv -c channels.csv --offset 0 -o charts --page-seconds 1
grep -qF 'Checked 1,920,000 samples' charts/overview-30000.svg
