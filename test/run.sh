#!/bin/sh
# Tests the built program, $PROGRAM, on a real disk. It runs in an empty folder.
set -eu

"$PROGRAM" init c --axis nox=1:100:log --axis voc=0:80 --budget 100 --tolerance 1 > /dev/null

# Of eight runs at once, only one hands out the coarse grid.
pids=
for run in 1 2 3 4 5 6 7 8; do
  "$PROGRAM" next c > "out$run" &
  pids="$pids $!"
done
for pid in $pids; do wait "$pid"; done
test "$(cat out? | grep -c 'New job list')" = 1
test "$(ls c/jobs)" = batch-0001.csv
test "$(wc -l < c/jobs/batch-0001.csv)" -eq 26

# A power cut has left a held list under two names, as one file. It goes out once.
mv c/jobs/batch-0001.csv c/.batch-0001.csv
ln c/.batch-0001.csv c/jobs/.batch-0001.csv.staged
"$PROGRAM" next c > /dev/null
rm c/jobs/batch-0001.csv
"$PROGRAM" next c > /dev/null
test -z "$(ls -A c/jobs)"

# A folder of results that has gone missing stops the run, and no job is called lost.
rmdir c/results
cp c/campaign.json before.json
code=0
"$PROGRAM" next c 2> err || code=$?
test "$code" = 2
grep -q 'no such file or folder' err
cmp before.json c/campaign.json
