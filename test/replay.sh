#!/bin/sh
# Runs the built program, $PROGRAM, with the system's real random numbers.
set -eu

# A million queries from a thousand analysts, with counts so near the threshold that noise decides.
awk 'BEGIN { print "analyst,count"; for (i = 0; i < 1000000; i++) print "a" i % 1000 "," i % 7 }' \
  > log.csv

replay() { "$PROGRAM" log.csv --budget 1000000 --threshold 3 --cutoff 300000 --answers; }
replay > first
replay > second

# Works the ledger out again from the answers, at 3 millionths for each positive one.
awk '
  function check(holds, rule) { if (!holds) { print "broken: " rule; broken = 1; exit 1 } }
  $2 == "above" || $2 == "below" { check(positives < 300000, "no answer after the cutoff") }
  $2 == "above" { positives++; owed[$3] += 3 }
  $2 == "refused" { check(positives == 300000, "no refusal before the cutoff") }
  $2 ~ /^(above|below|refused)$/ { queries++ }
  $2 ~ /^a[0-9]+$/ { check($1 == owed[$2], "analysts pay for their own answers"); sum += $1 }
  /^Total spent/ { total = $3 }
  END {
    if (broken) exit 1
    check(queries == 1000000, "every query is listed")
    check(sum == total && total == 3 * positives, "the ledgers add up to the total")
    check(0 < total && total <= 1000000, "the total is within the budget")
  }
' first

if cmp -s first second; then
  echo "two runs drew the same noise"
  exit 1
fi
