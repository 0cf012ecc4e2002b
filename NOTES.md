# Notes

## Open questions about the spec
None.

## Rules that must always hold
1. Cars never pass through one another, on a wire or in a junction.
2. A car is let into a junction only when there's room for its full length beyond it.
3. Every car, bus or not, is sent to charge while its estimated range still covers the trip by allowed turns.
4. The controller, which hears only the sensors, never mistakes one car for another, never thinks that a car is further on than it is, and never thinks that it has more charge than a sound battery would have.
5. Every jam and every flat battery is in the report, and nothing else is reported as one.
6. The same town and seed always give the same day, and a whole day runs in seconds.
7. A top-up never takes a bus off its route before it has finished a call since it last charged, or since the run began.
8. The trace never says that a car goes through a place while its battery is flat.
9. No car ever takes a turn that's ruled out, whether it's roaming, on a bus route or sent to charge.
10. A town that rules out no turn has the same day for each seed, whether or not it says so with `onto` or `u-turns`.
11. A town whose cars all start full has the same day for each seed, and as fast, whether or not it says so with `charge 100%`.
12. A car that starts part-charged has its whole range again after its first charge, less any wear.
13. A sound battery is full when its charge ends.
14. A car that has been sent to charge never goes through a charger before it has charged.

## Other rules
- The clock ticks 20 times a second. Calls and charges end, and jams are looked for, on whole seconds.
- A car stops 20mm behind the one ahead. A junction is at least 20mm across, and a stop or a charger is just that.
- The first car listed on a wire starts at its coil, and the others queue behind it.
- A car's battery starts with its `charge` as a share of what it really holds, and its estimate with that share of `range`. Its `reserve` and `top-up` are still shares of the whole `range`, and "Lowest battery" of a full battery after wear.
- A car that starts too low to keep its reserve is sent to charge at once, in the file's order. One that only starts below `top-up` waits for an idle charger like any other.
- The program lays the sensors itself, up to four on a wire.
- A junction, stop or charger holds one car at a time. Of the cars that have room to go, the first to have come goes first.
- A car is admitted only if there's room beyond for the town's longest car, since that's where the sensor that frees the junction is. A sensor has to show that room, which can take more free wire, as README.md says.
- Exits, ways, trips and distances count only allowed turns, so they depend on a car's wire, and not just on the place ahead.
- From a wire that ends where it began, a turn onto itself, or onto another such wire, is a U-turn.
- A siding is a wire whose allowed turns leave no way to avoid a charger. If that's true of every wire, the town has no sidings.
- A roaming car takes any allowed exit that has room, each with the same chance, and keeps out of sidings unless there's no other way.
- A bus takes the shortest way to its next stop that passes the fewest chargers. It waits for room on that way, and makes no detour.
- A bus calls in its lane, so the cars behind it wait. So do those behind a car that's charging. A call or a charge only starts once the car before is out of the stop or the charger.
- A bus that's sent to charge cuts short any call, and makes no other until it has charged.
- A car has to charge when it could no longer take an exit at the end of its wire, and reach the nearest charger from there with its reserve. A roaming car allows for every exit, and a bus only for the one that its route takes. If it's to call at the end of that wire, or is calling, that's the exit for the stop after.
- A bus whose range is too short for its stop may never reach it. It isn't refused, and doesn't change the exit code.
- A car is sent to the charger with the fewest cars booked, if the detour takes less than half of the range that it would have left at the nearest. So a detour may use up to half of the reserve, and a car whose wear is less than its reserve can still go flat on one.
- A car is never offered a charger that it could only reach by passing another. So one whose wire ends at a charger is sent only to that one, however many are booked there, and gets a top-up only when that one is idle.
- The trip to a charger is the drive, and doesn't include the queue. A sound battery that goes flat in a queue shows that the town needs more chargers or a larger `reserve`, or if it was sent at once, more `charge`.
- An idle charger goes to the car with the lowest estimate, as a share of its range, if that's below `top-up`. The shares are compared exactly, and the first car listed wins a tie. If that car has no idle charger in reach, the others wait.
- A bus is left out of that choice until it has finished a call since it last charged, so no other car waits for it. A call is finished when its wait is over, and a top-up can come in that very second, or cut a later call short. A bus that has to charge is sent whether or not it has called.
- A charge lasts the charger's `time`, multiplied by the share of `range` that the estimate lacks, and never more than `time`. It ends on the first whole second at which that has gone by.
- The estimate takes off `standby` for every second, moving or not.
- A town is refused if a car's range can't cover the longest trip to a charger, besides its reserve and two seconds of `standby`. That counts every exit, even for a bus. A town with no charger is allowed, and its cars run until they're flat.
- A town with a charger is also refused if a car's starting estimate isn't more than the drive from where it stands to the nearest one. Reserve, `standby` and wear don't count here, so a car that's accepted can still go flat on the way. This is reported after any other fault, with the car's line and the least `charge` that would do.
- A flat car stays where it stopped for the rest of the run, with its tail light lit. The controller isn't told, so it may still admit the car to a junction, which it then blocks, or book it a charger, which then gives no more top-ups. Only a car that's right on its charger is revived.
- A car is jammed once it has stood still for a minute, or for the time that the town sets, unless it's being served at a stop or a charger, or has been sent to charge, hasn't finished, and is queueing on a siding for a car that's charging. Any other car is jammed on a siding as on a street. A flat car isn't jammed itself, unless it was already stuck in gridlock or behind another flat car, and still is.
- Jammed cars that share a cause make one jam, and the report has one row for each cause: a flat car, a bus calling or a car charging, gridlock, or slow traffic.
- A jam is dated from when its first car stopped, or came over from another jam. A row gives the time and the wire of its earliest.
- A car waits only for its allowed exits, and one that would take any of several waits for all of them. Its cause is the first of these that's beyond any: moving cars, a bus calling, a car charging, a flat car, gridlock. Of two of a kind, it's the first in the file.
- A car that's crossing a junction only holds up those that have room beyond it, unless it goes flat there.
- Gridlock is cars that wait only for each other. It's reported, and not prevented. It can still clear if one of them is sent to charge, and so takes another exit.
- The trace says that a car "goes through" a place when it's admitted, even if it goes flat afterwards. If it's flat at that moment, even since that very tick, it "is let into" the place, "but is flat". It's admitted all the same.
- A town is refused if its turns leave no way from some wire to another. A place that can't be reached or left, or a lack of room, is reported ahead of that, and a range that's too short after it.
- The report names each charger that can't be reached from any wire that isn't a siding, by allowed turns, without passing another charger. These lines come in the file's order, after the flat batteries and one blank line, and before the table of `--turns`. They don't change the exit code.
- `--turns` lists every allowed turn, by place, then From, then Onto, each in the file's order. Taken counts the trace's "goes through" lines, so not a flat car that's let in.
- Lengths go up to 1000m, speeds to 1000mm/s, ranges to 1000km and times to 100000h, so that no odometer can overflow. A name has no spaces, commas, `#` or control characters.
