#!/bin/sh
# Runs whole campaigns through the built program and the pretend lab, and audits the files that the
# lab was handed.
set -eu
lab="$(dirname "$0")/../demo/lab.sh"

# usage: run_campaign DIR BUDGET OPTION...
run_campaign() {
  dir=$1
  budget=$2
  shift 2
  "$PROGRAM" init "$dir" --budget "$budget" --axis nox=1:100:log --axis voc=10:1000:log "$@" > out
  "$PROGRAM" next "$dir" > out
  while grep -q 'New job list' out; do
    sh "$lab" "$dir"
    "$PROGRAM" next "$dir" > out
  done

  awk -F, -v budget="$budget" '
    function fail(why) { print FILENAME ": " why ": " $0; exit 1 }
    FNR == 1 { next }
    {
      point = $2 "," $3 "," (NF == 6 ? $4 : "")
      if (latest[point] != $NF) fail("a repeat and its recorded retry differ")
      latest[point] = $1
      if (++issued > budget) fail("over budget")
    }' "$dir"/submitted/*.csv

  test "$(cat "$dir"/submitted/*.csv | grep -vc '^job,')" -eq "$(grep -vc '^job,' "$dir/runs.csv")"
  grep -q ',failed,,' "$dir/runs.csv"
  grep -q ',lost,,' "$dir/runs.csv"
}

# With enough budget, only the corner that fails is left.
run_campaign flat 400 --tolerance 3 --threshold 70
test "$(grep -v '^settled' flat/regions.csv | tail -n +2)" = failed,31.6227766017,100,10,31.6227766017

# A campaign that's far larger than weeks of simulations could fill runs out of budget.
run_campaign large 20000 --axis kelvin=280:310 --tolerance 0.05 --threshold 70 --depth 6 --batch 2000
grep -q "The budget can't pay" out
test "$(wc -l < large/runs.csv)" -gt 19980

# Its record and its result files are lost, and a new record takes every job and region back.
"$PROGRAM" init new --budget 125 --axis nox=1:100:log --axis voc=10:1000:log \
  --axis kelvin=280:310 --tolerance 0.05 --threshold 70 --depth 6 > out
"$PROGRAM" crossings large > line.csv
cp large/regions.csv regions.csv
cp new/campaign.json large/
cp large/runs.csv before.csv
mv large/results old-results
mkdir large/results
"$PROGRAM" next large > out 2> err
tr -d , < err | grep -qx "nextruns: took back $(grep -vc '^job,' before.csv) jobs from runs.csv"
grep -qx 'Updated 0 jobs, and issued 0.' out
cmp before.csv large/runs.csv
cmp regions.csv large/regions.csv
"$PROGRAM" crossings large | cmp line.csv -
