#!/bin/sh
# usage: lab.sh DIR
#
# A pretend lab. It answers the job lists in DIR/jobs with a toy ozone model of NOx, VOC and, if
# there's a third axis, temperature. One corner of the map fails, and every 40th job is lost.
set -eu
cd "$1"
mkdir -p submitted
for list in jobs/*.csv; do
  [ -e "$list" ] || continue
  awk -F, 'NR > 1 {
    nox = $2; voc = $3; kelvin = NF == 6 ? $4 : 298; file = $(NF - 1)
    ratio = 8 * nox / voc
    ozone = 25 + 9 * sqrt(voc) * ratio / (1 + ratio * ratio) * exp((kelvin - 298) / 40)
    if (substr($1, 1, index($1, "-") - 1) % 40 == 0) print "lost" > file
    else if (ratio > 60) print "failed: the solver diverged" > file
    else print ozone > file
    close(file)
  }' "$list"
  mv "$list" submitted/
done
