#!/bin/sh
# Tests the output and exit codes of the built program, $PROGRAM. It runs in an empty folder.
set -eu

# Runs a command, saves what it prints in the files out and err, and checks its exit code.
expect_exit() {
  expected_code=$1
  shift
  code=0
  "$@" > out 2> err || code=$?
  if [ "$code" != "$expected_code" ]; then
    echo "$*: expected exit code $expected_code, but got $code: $(cat err)"
    exit 1
  fi
}

expect_text() {
  grep -qF -- "$2" "$1" || { echo "expected '$2' in $1, but got: $(cat "$1")"; exit 1; }
}

printf 'channel,kind\ngear,state\n' > channels.csv
printf 'time,channel,value\n0,gear,UP\n1,gear,UP\n' > up.csv
printf 'time,channel,value\n0,gear,UP\n1,gear,DOWN\n' > down.csv
expect_exit 0 "$PROGRAM" up.csv up.csv --channels channels.csv --offset 0
expect_exit 1 "$PROGRAM" up.csv down.csv --channels channels.csv --offset 0
expect_text out 'Wrong in recorded sample 2.'

expect_exit 2 "$PROGRAM" up.csv missing.csv --channels channels.csv --offset 0
expect_text err 'no such file or folder'

expect_exit 0 "$PROGRAM" --help
expect_text out usage
expect_text out '--from SECONDS'
expect_text out '--until SECONDS'

# The example's clock and its seven faults are found in 25 hours, which is a full recorder.
example=$(dirname "$0")/../example
"$example/make-logs.sh" . 90000
expect_exit 1 "$PROGRAM" signals.csv recorded.csv --channels "$example/channels.csv" --out charts
expect_text out '2 dropouts, 2 stuck values, 3 mismatches'
awk 'NR == 1 && (($4 - 1234.5) ^ 2 > 0.005 ^ 2 || ($12 - 180) ^ 2 > 1) { print; exit 1 }' out
expect_text charts/overview-1.svg '>landing gear<'
expect_text charts/details-2.svg 'Wrong in recorded samples 537-544.'

# So they are when it's stored as counts and codes.
"$example/make-raw-log.sh" .
expect_exit 1 "$PROGRAM" signals.csv raw.csv --channels "$example/raw-channels.csv" --out charts
expect_text out '2 dropouts, 2 stuck values, 3 mismatches'
awk 'NR == 1 && (($4 - 1234.5) ^ 2 > 0.005 ^ 2 || ($12 - 180) ^ 2 > 1) { print; exit 1 }' out
expect_text out 'Sample 805 was stored in W1 as 1660.'
expect_text charts/overview-1.svg '>from W2<'

# A retest follows 100,000 s later. It's picked by a rough time, and its samples keep their numbers.
cp recorded.csv retested.csv
LC_ALL=C awk -F, 'NR > 1 { printf "%.4f,%s,%s\n", $1 + 100000, $2, $3 }' recorded.csv >> retested.csv
expect_exit 1 "$PROGRAM" signals.csv retested.csv --channels "$example/channels.csv" --from 95000
expect_text out '2 dropouts, 2 stuck values, 3 mismatches'
awk 'NR == 1 && (($4 - 101234.5) ^ 2 > 0.005 ^ 2 || ($12 - 180) ^ 2 > 1) { print; exit 1 }' out
expect_text out 'Wrong in recorded sample 360805.'
