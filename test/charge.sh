#!/bin/sh
# Runs a day of 256 cars that start part-charged, and the largest battery from its lowest share.
set -eu

sh "$(dirname "$0")/../examples/grid.sh" 16 32 64 256 > full.town

# Saying that every car starts full changes nothing.
sed -E '/^(car|bus) /s/$/ charge 100%/' full.town > said.town
"$PROGRAM" full.town > full
"$PROGRAM" said.town | cmp - full

# The shares run from 2% to 100%. Every car charges, and none is said to have had more than its own.
awk '$1 == "car" || $1 == "bus" { $0 = $0 " charge " 2 + NR * 37 % 99 "%" } 1' full.town > morning.town
timeout 60 "$PROGRAM" morning.town > morning
awk '
FILENAME != "morning" { if ($(NF - 1) == "charge") share[$2] = $NF + 0; next }
$1 in share { cars++; if ($NF + 0 > share[$1] || $(NF - 1) == 0) { print "a wrong row: " $0; exit 1 } }
END { if (cars != 256) exit 1 }
' morning.town morning

# This takes just one more charge than the same run from full, in test/large.sh.
sed '/^car /s/$/ charge 1%/' "$(dirname "$0")/longest.town" > longest.town
timeout 60 "$PROGRAM" longest.town --for 100000h > report
grep -Eq '^fast .* 361 +1%$' report
