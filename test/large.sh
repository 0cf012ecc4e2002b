#!/bin/sh
# Runs a town far larger than a sales office holds, and two with the largest numbers allowed.
set -eu

# A day of 256 cars, on a grid of one-way streets whose edges join up.
awk -v n=16 'BEGIN {
  for (y = 0; y < n; y++) for (x = 0; x < n; x++) {
    i = y * n + x
    across = y * n + (x + (y % 2 ? n - 1 : 1)) % n
    down = (y + (x % 2 ? n - 1 : 1)) % n * n + x
    print "junction j" i
    print "wire street" i, "from j" i, "to j" across, "length 120cm"
    print "wire avenue" i, "from j" i, "to j" down, "length 90cm"
    print "car c" i, "on street" i, "speed", 130 + i % 50 "mm/s"
    if (i % 4 == 0) {
      print "charger bay" i
      print "wire in" i, "from j" i, "to bay" i, "length 80cm"
      print "wire out" i, "from bay" i, "to j" across, "length 60cm"
    }
  }
}' > grid.town
timeout 60 "$PROGRAM" grid.town > report
[ "$(grep -c '^c[0-9]' report)" = 256 ]

cat > huge.town <<TOWN
town Huge standby 1000mm/s reserve 0% top-up 0% jam 100000h
junction A size 1000m
charger B time 1s
wire There from A to B length 1000m
wire Back from B to A length 1000m
car long on There length 999m speed 1000mm/s range 1000km
TOWN
timeout 60 "$PROGRAM" huge.town --for 1000h > report
grep -q 'No flat batteries' report

# The longest run at the greatest speed. The figures are those of the first version of the program,
# which moved the car in each of the 7 billion ticks.
timeout 60 "$PROGRAM" "$(dirname "$0")/longest.town" --for 100000h > report
grep -qx 'fast  359,713,745.3 m      -      360              1%' report
