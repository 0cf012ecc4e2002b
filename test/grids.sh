#!/bin/sh
# Runs the two loads that the program is tuned for. The checksums are those of the plain version in
# src/plain/, which moves every car in every tick.
set -eu

grid="$(dirname "$0")/../examples/grid.sh"

# check CHECKSUM ARGUMENTS...
check() {
  expected=$1
  shift
  found=$("$PROGRAM" "$@" | cksum)
  [ "$found" = "$expected" ] || { echo "$*: the output has changed"; exit 1; }
}

sh "$grid" 16 32 64 256 > large.town
check '1367165320 12651' large.town
check '1673308203 113596976' large.town --trace

sh "$grid" 4 2 2 30 > office.town
check '419548606 1990' office.town --for 336h
check '2144675603 100170501' office.town --for 336h --trace
