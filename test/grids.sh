#!/bin/sh
# Runs the two loads that the program is tuned for. The checksums are those of the first version of
# the program, which moved every car in every tick.
set -eu

grid="$(dirname "$0")/../examples/grid.sh"

# check CHECKSUM ARGUMENTS...
check() {
  expected=$1
  shift
  found=$("$PROGRAM" "$@" | cksum)
  [ "$found" = "$expected" ] || { echo "$*: the output has changed"; exit 1; }
}

sh "$grid" 16 32 64 256 > large.town
check '3043994697 12651' large.town
check '1435383654 113569823' large.town --trace

sh "$grid" 4 2 2 30 > office.town
check '3502518596 2076' office.town --for 336h
check '3995286566 100074487' office.town --for 336h --trace
