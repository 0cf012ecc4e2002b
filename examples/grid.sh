#!/bin/sh
# Prints a square grid of one-way streets, whose edges join up. Its side has to be even.
#   grid.sh SIDE STOPS CHARGERS CARS [SEED]
# Streets are 60 to 160cm long, cars drive at 120 to 180mm/s, and one in ten is a bus with four
# stops. Each charger is on a siding beside a street.
set -eu

awk -v side="$1" -v stops="$2" -v chargers="$3" -v cars="$4" -v seed="${5:-1}" '
# Each awk has its own rand(), and this is the same in all of them.
function between(low, high) {
  seed = seed * 48271 % 2147483647
  return low + seed % (high - low + 1)
}

function wire(name, from, to, cm) { print "wire", name, "from", from, "to", to, "length", cm "cm" }

BEGIN {
  for (y = 0; y < side; y++) for (x = 0; x < side; x++) {
    here = y * side + x
    print "junction j" here
    start[2 * here] = start[2 * here + 1] = "j" here
    end[2 * here] = "j" (y * side + (x + (y % 2 ? side - 1 : 1)) % side)
    end[2 * here + 1] = "j" ((y + (x % 2 ? side - 1 : 1)) % side * side + x)
  }

  streets = 2 * side * side
  for (i = 0; i < streets; i++) {
    other = between(0, i)
    shuffled[i] = shuffled[other]
    shuffled[other] = i
  }

  for (i = 0; i < streets; i++) {
    street = shuffled[i]
    if (i < stops) {
      print "stop s" i
      wire("street" i, start[street], "s" i, between(60, 160))
      wire("beyond" i, "s" i, end[street], between(60, 160))
      continue
    }

    wire("street" i, start[street], end[street], between(60, 160))
    if (i < stops + chargers) {
      print "charger bay" i
      wire("in" i, start[street], "bay" i, 80)
      wire("out" i, "bay" i, end[street], 60)
    }
  }

  for (i = 0; i < cars; i++) {
    details = "on street" (streets - 1 - i % streets) " speed " between(120, 180) "mm/s"
    if (i % 10 > 0) { print "car c" i, details; continue }
    stop = between(0, stops - 1)
    calls = "s" stop
    for (call = 1; call < 4; call++) {
      stop = (stop + between(1, stops - 1)) % stops
      calls = calls ",s" stop
    }

    print "bus b" i, details, "stops", calls
  }
}'
