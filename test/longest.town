# The largest battery at the greatest speed, for the longest run in large.sh and charge.sh.
town Longest standby 1mm/s reserve 0% top-up 0%
junction A size 1000m
charger B time 1s
wire There from A to B length 1000m
wire Back from B to A length 1000m
wire Round from A to A length 1000m
car fast on There speed 1000mm/s range 1000km
