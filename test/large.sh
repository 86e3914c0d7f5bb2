#!/bin/sh
# Runs the built program, $PROGRAM, on many wells, on two exports of them and on two large wells.
set -eu

# 5,000 wells, each sampled in 100 years. Every tenth one rises, and the others stay at 3 while the
# detection limit falls from 20 to 1.
awk 'BEGIN {
  print "well,contaminant,date,result"
  for (year = 0; year < 100; year++) for (well = 0; well < 5000; well++) {
    truth = well % 10 == 0 ? year + 1 : 3
    limit = year < 10 ? 20 : year < 20 ? 5 : 1
    print "W" well ",lead," 1926 + year "-06-01," (truth < limit ? "<" limit : truth)
  }
}' > many.csv
"$PROGRAM" many.csv --alpha 0.05 --limit lead=15 > out
test "$(grep -c 'Trend: INCREASING' out)" = 500
test "$(grep -c 'Trend: no trend found' out)" = 4500
test "$(grep -c -- '-06-01  <20$' out)" = 50000
test "$(grep -c -- '-06-01  [0-9]' out)" = 42500

# The same samples as an export, in two units and with flagged nondetects. Each well also
# has a rejected result, far over the limit, on a date that has another.
awk -F, 'NR == 1 { print $0 ",unit,qualifier,detection limit"; next } {
  row = $1 "," $2 "," $3 ","
  scale = NR % 3 == 0 ? 1000 : 1
  unit = scale == 1 ? ",ug/L," : ",mg/L,"
  if ($4 ~ /^</) print row substr($4, 2) / scale / 2 unit "U," substr($4, 2) / scale
  else print row $4 / scale unit ","
  if ($3 == "2025-06-01") print row 999 unit "R,"
}' many.csv > export.csv
"$PROGRAM" export.csv --alpha 0.05 --limit lead=15ug/L > exported
test "$(grep -c -- '-06-01  999' exported)" = 5000
grep '^  ' out | grep -v 'Every result' > expected
grep '^  ' exported | grep -v -e 'Rejected, and' -e '-06-01  999' | cmp - expected

# The same samples with sample types, and with a diluted rerun on one date in four. Skipping those
# gives the first report again, but for the lines that count and list them.
awk -F, 'NR == 1 { print $0 ",sample type"; next } {
  print $0 ",N"
  if (substr($3, 1, 4) % 4 == 0) print $1 "," $2 "," $3 ",<500,DL"
}' many.csv > typed.csv
"$PROGRAM" typed.csv --alpha 0.05 --limit lead=15 --skip-type DL > skipping
test "$(sed -n 2p skipping)" = 'Rows skipped by sample type: 125000'
test "$(grep -c -- '-06-01  <500 (skipped)$' skipping)" = 125000
sed 2,3d skipping | grep -v '(skipped)$' | cmp - out

# One well that rises on each of 10,080 dates, listed newest first.
awk 'BEGIN {
  print "well,contaminant,date,result"
  for (n = 10079; n >= 0; n--)
    printf "A,lead,%d-%02d-%02d,%d\n", 1990 + int(n / 336), int(n / 28) % 12 + 1, n % 28 + 1, n + 1
}' > long.csv
"$PROGRAM" long.csv --alpha 0.05 --limit lead=15 > out
grep -qF 'Pairs: 50798160 rising, 0 falling, 0 tied, 0 uncertain' out
grep -qF 'p < 0.0001 (normal approximation)' out

# One well with 25,000 samples on each of 12 dates. The first date has estimates, the third a spike,
# and the last two only nondetects, after which comes a date that's skipped.
awk 'BEGIN {
  print "well,contaminant,date,result,qualifier,sample type"
  split("0.5,J 2, 100, 3, 2, 4, 3, 5, 1, 2, 50,U 50,U", results, " ")
  for (n = 0; n < 300000; n++) print "A,lead," 2001 + n % 12 "-06-01," results[1 + n % 12] ",N"
  print "A,lead,2013-06-01,2,,DL"
}' > blind.csv
"$PROGRAM" blind.csv --alpha 0.05 --limit lead=1000 --skip-type DL > out
grep -qF 'insufficient data, as recent detection limits are above most detected results' out
grep -qF 'Results up to 0.5 count as nondetects' out
