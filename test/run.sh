#!/bin/sh
# Runs the built program, $PROGRAM, in an empty folder.
set -eu

printf 'junction A\nwire Loop from A to A length 1m\ncar red on Loop\n' > ring.town
"$PROGRAM" ring.town | grep -q 'Ran for 24:00:00'
