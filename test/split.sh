#!/bin/sh
# Splits long logs of each kind into many pages. That takes seconds, or minutes if each page goes
# through the whole of either log.
set -eu

LC_ALL=C awk 'BEGIN {
  print "time,channel,value"
  for (i = 0; i < 30000 * 64; i++) printf "%.6f,a,0\n", i / 64
}' > log.csv

for kind in number heading state; do
  printf 'channel,kind,tolerance\na,%s,0\n' "$kind" > channels.csv
  timeout 60 "$PROGRAM" log.csv log.csv -c channels.csv --offset 0 -o charts --page-seconds 1
  grep -qF 'Checked 1,920,000 samples' charts/overview-30000.svg
done
