#!/bin/sh
# Reads a campaign of 20,000 jobs as numbers, and checks them against the pretend lab's own formula.
set -eu
lab="$(dirname "$0")/../demo/lab.sh"

"$PROGRAM" init c --axis nox=1:100:log --axis voc=10:1000:log --budget 20000 --tolerance 0.02 \
  --threshold 70 --depth 7 --batch 2000 > out
while "$PROGRAM" next c > out && grep -q 'New job list' out; do sh "$lab" c; done
test "$(wc -l < c/runs.csv)" -gt 19980

awk 'BEGIN {
  print "voc,site,nox"
  for (i = 0; i < 100000; i++) {
    printf "%.9g,%d,%.9g\n", 10 * 100 ^ (i * 0.754877666 % 1), i, 100 ^ (i * 0.569840291 % 1)
  }
}' > sites.csv

files() { (cd c && ls -AlR && cksum campaign.json runs.csv regions.csv map.svg); }
files > before
started=$(date +%s)
"$PROGRAM" estimate c sites.csv > estimates.csv
"$PROGRAM" crossings c > line.csv
test $(($(date +%s) - started)) -lt 30
files | cmp before -

# Every row comes back, and a settled estimate is within the tolerance of the truth.
cut -d, -f1-3 estimates.csv | cmp sites.csv -
awk -F, '$6 == "settled" {
  ratio = 8 * $3 / $1
  miss = 25 + 9 * sqrt($1) * ratio / (1 + ratio * ratio) - $4
  if ($5 == "none" || miss > 0.02 || miss < -0.02) { print "a miss: " $0; exit 1 }
  settled++
} END { if (settled < 10000) exit 1 }' estimates.csv

# Fed back through a pipe, each crossing has the same region, and a settled one has the level.
cat line.csv | "$PROGRAM" estimate c - > both.csv
awk -F, 'NR > 1 {
  if ($6 != $9 || ($6 == "settled" && ($7 < 69.999999 || $7 > 70.000001))) { print $0; exit 1 }
} END { if (NR < 100) exit 1 }' both.csv

# Now most results are corrected to failures, which leaves a wide hole for --nearest to fill.
awk -F, 'NR > 1 && $2 > 3 {
  file = "c/results/" $1 ".txt"
  print "failed" > file
  close(file)
}' c/runs.csv
"$PROGRAM" estimate c sites.csv > holed.csv
started=$(date +%s)
"$PROGRAM" estimate c sites.csv --nearest > filled.csv
test $(($(date +%s) - started)) -lt 30

# Every empty row is filled, and nothing else changes.
test "$(grep -c ',nearest,' filled.csv)" -eq "$(grep -c ',none,' holed.csv)"
test "$(grep -c ',nearest,' filled.csv)" -gt 70000
sed 's/[^,]*,nearest,/,none,/' filled.csv | cmp holed.csv -

# A sample of those rows have the number that a look at every finished run gives.
awk -F, 'NR == FNR {
  if ($4 == "finished" && $2 <= 3) { runs++; nox[runs] = $2; voc[runs] = $3; ozone[runs] = $5 }
  next
} $5 == "nearest" && FNR % 200 == 0 {
  for (run = 1; run <= runs; run++) {
    distance = log($3 / nox[run]) ^ 2 + log($1 / voc[run]) ^ 2
    if (run == 1 || distance < least) { least = distance; expected = ozone[run] }
  }
  if ($4 != expected) { print "not the nearest: " $0; exit 1 }
}' c/runs.csv filled.csv
