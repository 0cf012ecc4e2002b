#!/bin/sh
# Runs the built program, $PROGRAM, in an empty folder.
set -eu

printf 'junction A\nwire Loop from A to A length 1m\ncar red on Loop\n' > ring.town
"$PROGRAM" ring.town --for 1h | grep -q 'ran for 01:00:00'
