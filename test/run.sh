#!/bin/sh
# Runs the built program, $PROGRAM, on the example, with the real clock and the real files.
set -e

cd "$(dirname "$0")/../example"
check() { "$PROGRAM" --rules rules.json --history history.csv "$@" bill-*.csv; }

check --today 2027-01-06 | diff report.txt -

# A full disk loses the output.
code=0
check > /dev/full 2> /dev/null || code=$?
test $code -eq 3

# These zones are 26 hours apart, so their dates always differ. Midnight may pass during a run.
for zone in AAA-14 BBB+12; do
  export TZ=$zone
  before=$(date +%F)
  heading=$(check | sed -n 1p)
  echo "$heading" | grep -q -e "as of $before" -e "as of $(date +%F)"
done
