# Notes

## Open questions about the spec
None.

## Rules that must always hold
1. Cars never pass through one another, on a wire or in a junction.
2. A car is let into a junction only when there's room for its full length beyond it.
3. Every car, bus or not, is sent to charge while its estimated range still covers the trip by allowed turns.
4. The controller, which hears only the sensors, never mistakes one car for another, never thinks that a car is further on than it is, and never thinks that it has more charge than a sound battery would have.
5. Every jam and every flat battery is in the report, and nothing else is reported as one.
6. The same town and seed always give the same day, and a whole day runs in seconds.
7. A top-up never takes a bus off its route before it has finished a call since it last charged, or since the run began, and no other car's top-up waits for it until then. A call is finished when its wait is over, so a top-up can come in that very second, or cut a later call short. A bus that has to charge is sent whether or not it has called.
8. The trace never says that a car goes through a place while its battery is flat.
9. No car ever takes a turn that's ruled out, whether it's roaming, on a bus route or sent to charge.
10. A battery is full when its charge ends. However little the car started with, it has its whole range again, less any wear.
11. A car that has been sent to charge never goes through a charger before it has charged. So it's never offered one that it could only reach by passing another. If its wire ends at a charger, it's sent only to that one, however many are booked there, and gets a top-up only when that one is idle.

## Other rules
These are the ones that neither SPEC.md nor README.md gives.

### Driving
- The clock ticks 20 times a second. Calls and charges end, and jams are looked for, on whole seconds.
- A car stops 20mm behind the one ahead. A junction is at least 20mm across, and a stop or a charger is just that.
- The first car listed on a wire starts at its coil, and the others queue behind it.
- The program lays the sensors itself, up to four on a wire.
- A junction, stop or charger holds one car at a time. Of the cars that have room to go, the first to have come goes first.
- Ways and distances count only allowed turns, so they depend on a car's wire, and not just on the place ahead.
- From a wire that ends where it began, a turn onto itself, or onto another such wire, is a U-turn.
- A roaming car takes any exit that it may and that has room, each with the same chance.

### Buses
- A bus takes the shortest way to its next stop that passes the fewest chargers. It waits for room on that way, and makes no detour.
- A bus calls in its lane, so the cars behind it wait. So do those behind a car that's charging. A call or a charge only starts once the car before is out of the stop or the charger.
- A bus that's sent to charge cuts short any call, and makes no other until it has charged.

### Charging
- The estimate takes off `standby` for every second, moving or not.
- A car has to charge when it could no longer take an exit at the end of its wire, and reach the nearest charger from there with its reserve. A roaming car allows for every exit, and a bus only for the one that its route takes. If it's to call at the end of that wire, or is calling, that's the exit for the stop after.
- Cars that have to charge at the start are sent in the file's order. One that only starts below `top-up` waits for an idle charger like any other.
- A car is sent to the charger with the fewest cars booked, if the detour takes less than half of the range that it would have left at the nearest. So a detour may use up to half of the reserve, and a car whose wear is less than its reserve can still go flat on one.
- An idle charger goes to the car with the lowest estimate, as a share of its range, if that's below `top-up`. The shares are compared exactly, and the first car listed wins a tie. If that car has no idle charger in reach, the others wait.
- A charge lasts the charger's `time`, multiplied by the share of `range` that the estimate lacks, and never more than `time`. It ends on the first whole second at which that has gone by.

### Flat cars and jams
- A flat car stays where it stopped for the rest of the run, with its tail light lit. The controller isn't told, so it may still admit the car to a junction, which it then blocks, or book it a charger, which then gives no more top-ups. Only a car that's right on its charger is revived.
- The trace says that a car "goes through" a place when it's admitted, even if it goes flat afterwards. If it's flat at that moment, even since that very tick, it "is let into" the place, "but is flat". It's admitted all the same.
- A car isn't jammed while it's being served at a stop or a charger. Nor is a flat car, unless it was already stuck in gridlock or behind another flat car, and still is.
- Jammed cars that share a cause make one jam. It's dated from when its first car stopped, or came over from another jam.
- A car waits only for its allowed exits, and one that would take any of several waits for all of them. Its cause is the first of these that's beyond any: moving cars, a bus calling, a car charging, a flat car, gridlock. Of two of a kind, it's the first in the file.
- A car that's crossing a junction only holds up those that have room beyond it, unless it goes flat there.
- Gridlock is cars that wait only for each other. It's reported, and not prevented. It can still clear if one of them is sent to charge, and so takes another exit.

### The report
- A charger is named as one that may stand idle if it can't be reached from any wire that isn't a siding without passing another charger. These lines come in the file's order, after one blank line, and before the table of `--turns`.
- `--turns` is sorted by place, then From, then Onto, each in the file's order. Taken counts the trace's "goes through" lines, so not a flat car that's let in.

### Refusals
- A town is refused if a car's range can't cover the longest trip to a charger, besides its reserve and two seconds of `standby`. That counts every exit, even for a bus. A town with no charger is allowed, and its cars run until they're flat.
- A starting estimate has to be more than the drive from where the car stands to the nearest charger, if there is one. Reserve, `standby` and wear don't count here, so a car that's accepted can still go flat on the way. The message has the car's line.
- A place that can't be reached or left, or a lack of room, is reported ahead of turns that cut a wire off. A range that's too short comes after those, and a `charge` that's too low after any other fault.
- Lengths go up to 1000m, speeds to 1000mm/s, ranges to 1000km and times to 100000h, so that no odometer can overflow. A name has no spaces, commas, `#` or control characters.
