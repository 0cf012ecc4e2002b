#!/bin/sh
# Runs the town in README.md, which has to give the report that's shown there.
set -eu

block() { sed -n "/^\`\`\`$1\$/,/^\`\`\`\$/p" "$(dirname "$0")/../README.md" | sed '1d;$d'; }

block town > elmwood.town
code=0
"$PROGRAM" elmwood.town > report || code=$?
[ "$code" = 1 ]
block report | cmp - report
