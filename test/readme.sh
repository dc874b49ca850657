#!/bin/sh
# Runs README.md's `sh` blocks in order, and checks that they print what its `text` blocks show.
set -eu
project="$(dirname "$0")/.."

# usage: blocks LANGUAGE
blocks() {
  awk -v fence="\`\`\`$1" '/^```/ { is_in = $0 == fence; next } is_in' "$project/README.md"
}

mkdir out demo
cp "$PROGRAM" out/nextruns
cp "$project/demo/lab.sh" demo/
blocks sh > examples.sh
blocks text > expected
test -s expected
sh -e examples.sh > printed 2>&1
diff expected printed

# The stand-in for a real lab wrote results that can be used.
out/nextruns status tmp/real | grep -q '(25 finished, 0 waiting'
