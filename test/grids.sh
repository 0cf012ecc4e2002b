#!/bin/sh
# Runs the two loads that the program is tuned for. The checksums are those of the first version of
# the program, which moved every car in every tick, once it too compares shares exactly for a
# top-up.
set -eu

grid="$(dirname "$0")/../examples/grid.sh"

# check CHECKSUM ARGUMENTS...
check() {
  expected=$1
  shift
  found=$("$PROGRAM" "$@" | cksum)
  [ "$found" = "$expected" ] || { echo "$*: the output has changed"; exit 1; }
}

sh "$grid" 16 32 64 256 > large.town
check '1274810074 12651' large.town
check '3729921867 113603214' large.town --trace

sh "$grid" 4 2 2 30 > office.town
check '248184911 2058' office.town --for 336h
check '1961586328 100036086' office.town --for 336h --trace
