#!/bin/sh
# make-raw-log.sh FOLDER
#
# Packs the recorded.csv that make-logs.sh left in FOLDER into the words that raw-channels.csv
# describes, and saves them there as raw.csv.
set -eu
cd "$1"

LC_ALL=C awk -F, -v OFS=, '
function nearest(number) { return int(number + (number < 0 ? -0.5 : 0.5)) }

BEGIN {
  code["UP"] = code["OFF"] = 0
  code["TRANSIT"] = code["NAV"] = 1
  code["DOWN"] = code["APPROACH"] = 2
}

NR == 1 { print }
$2 == "altitude" { print $1, "W1", $3 == "lost" ? $3 : nearest(($3 + 1000) / 4) }
$2 == "heading" { print $1, "W3", nearest($3 / 360 * 4096) % 4096 }
$2 == "vertical acceleration" {
  print $1, "W4", $3 == "" ? 2048 : (nearest(($3 - 1) * 500) + 4096) % 4096
}
$2 == "autopilot" { print $1, "W5", code[$3] }

# These two share a word. All of the airspeeds come first in the log.
$2 == "airspeed" { times[++read] = $1; speeds[read] = nearest($3 * 2) }
$2 == "landing gear" { packed++; print times[packed], "W2", 4 * speeds[packed] + code[$3] }
' recorded.csv > raw.csv
