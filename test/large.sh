#!/bin/sh
# Runs the built program, $PROGRAM, on many wells and on one long record.
set -eu

# 5,000 wells, each sampled in 100 years. Every tenth one rises, and the others stay at 3 while the
# detection limit falls from 20 to 1.
awk 'BEGIN {
  print "well,contaminant,date,result"
  for (year = 0; year < 100; year++) for (well = 0; well < 5000; well++) {
    truth = well % 10 == 0 ? year + 1 : 3
    limit = year < 10 ? 20 : year < 20 ? 5 : 1
    print "W" well ",lead," 1926 + year "-06-01," (truth < limit ? "<" limit : truth)
  }
}' > many.csv
"$PROGRAM" many.csv --alpha 0.05 --limit lead=15 > out
test "$(grep -c 'Trend: INCREASING' out)" = 500
test "$(grep -c 'Trend: no trend found' out)" = 4500
test "$(grep -c -- '-06-01  <20$' out)" = 50000
test "$(grep -c -- '-06-01  [0-9]' out)" = 42500

# One well that rises on each of 10,080 dates, listed newest first.
awk 'BEGIN {
  print "well,contaminant,date,result"
  for (n = 10079; n >= 0; n--)
    printf "A,lead,%d-%02d-%02d,%d\n", 1990 + int(n / 336), int(n / 28) % 12 + 1, n % 28 + 1, n + 1
}' > long.csv
"$PROGRAM" long.csv --alpha 0.05 --limit lead=15 > out
grep -qF 'Pairs: 50798160 rising, 0 falling, 0 tied, 0 uncertain' out
grep -qF 'p < 0.0001 (normal approximation)' out
