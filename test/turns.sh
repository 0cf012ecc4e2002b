#!/bin/sh
# Runs a day of 256 cars on two-way streets with no U-turns, and holds the trace to the list of turns.
set -eu

# A grid whose edges join up. Each street's name has the two junctions that it runs between.
awk -v n=16 'function street(from, to) {
  print "wire s_" from "_" to, "from j" from, "to j" to, "length", 90 + (7 * from + to) % 70 "cm"
}

BEGIN {
  print "town TwoWay u-turns no"
  for (y = 0; y < n; y++) for (x = 0; x < n; x++) {
    i = y * n + x
    across = y * n + (x + 1) % n
    down = (y + 1) % n * n + x
    print "junction j" i
    street(i, across); street(across, i); street(i, down); street(down, i)
    if (i % 4 < 2) {
      print (i % 4 ? "stop" : "charger"), "p" i
      print "wire in" i, "from j" i, "to p" i, "length 80cm"
      print "wire out" i, "from p" i, "to j" across, "length 60cm"
    }

    kind = i % 10 ? "car c" i : "bus c" i " stops p" 1 + 4 * (i % 64) ",p" 1 + 4 * ((3 * i + 29) % 64)
    print kind, "on s_" i "_" down, "speed", 130 + i % 50 "mm/s"
  }
}' > two-way.town

timeout 60 "$PROGRAM" two-way.town --trace --turns > day
grep -q 'is sent to' day
grep -q 'calls at' day
awk '
FILENAME != "day" {
  if ($1 == "wire") { from[$2] = $4; to[$2] = $6 }
  if ($1 == "car") wire[$2] = $4
  if ($1 == "bus") wire[$2] = $6
  next
}

$3 == "goes" && $4 == "through" {
  if (to[$7] == from[wire[$2]]) { print "a U-turn: " $0; exit 1 }
  taken[$5 " " wire[$2] " " $7]++
  wire[$2] = $7
  unlisted++
}

in_list {
  gsub(",", "", $4)
  if ($4 + 0 != taken[$1 " " $2 " " $3] + 0) { print "a wrong count: " $0; exit 1 }
  unlisted -= $4
}

$1 == "At" { in_list = 1 }
END { if (!in_list || unlisted) { print "the list leaves out turns that were taken"; exit 1 } }
' two-way.town day

# One-way streets have no U-turns to rule out, so saying so changes nothing.
sh "$(dirname "$0")/../examples/grid.sh" 16 32 64 256 > one-way.town
{ cat one-way.town; echo 'town T u-turns no'; } > strict.town
"$PROGRAM" strict.town | sed '1s/^T /The town /' > strict
"$PROGRAM" one-way.town | cmp - strict
