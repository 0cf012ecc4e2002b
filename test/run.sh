#!/bin/sh
# Runs the example town for whole days through the built program, $PROGRAM, in an empty folder.
set -eu

example="$(dirname "$0")/../examples/maple-grove.town"

# It has no trouble in a week, and a seed repeats its day exactly.
"$PROGRAM" "$example" --for 168h > week
grep -q 'ran for 168:00:00' week
"$PROGRAM" "$example" --trace > first
"$PROGRAM" "$example" --trace > again
"$PROGRAM" "$example" --trace --seed 2 > other
cmp first again
if cmp -s first other; then echo "the seed made no difference"; exit 1; fi

# With a worn-out battery, the van goes flat and the town piles up behind it.
sed 's/wear 10%/wear 80%/' "$example" > worn.town
code=0
"$PROGRAM" worn.town > worn || code=$?
[ "$code" = 1 ]
grep -q 'movers goes flat' worn
grep -q ' 7  behind movers, which is flat (still there at the end)' worn
