# Reviews

## 2027-01-09, at b43cd20

Two bugs, of which the second is small.

### What I tried
- About 250,000 random towns, with `onto`, `u-turns`, `charge`, wear and very short wires, for up to 30 minutes each. A separate script predicted which would be refused, and checked the traces of the other 190,000 for turns, trips, calls and flat cars, and their reports against their traces. No run panicked, and each printed the same as src/plain/.
- Days of 1,024 cars that start at 3%, are worn, lack chargers, or jam all day, and a convoy of 1,000. The slowest took 16 s, with every car at 1000mm/s. Also a junction with 600 exits.
- The example town cut short at every byte, given twice, with CR LF, in other encodings, and through a link and a pipe. Badly written shares and options, names that aren't ASCII, and a full disk.

### Bug 1: a charger that's beyond another is passed over, and cars go flat while it's idle
Two chargers are in a row on one siding:

```
junction Gate
junction Pond
charger First
charger Second
wire Up from Gate to Pond length 2m
wire Down from Pond to Gate length 2m
wire In from Pond to First length 1m
wire On from First to Second length 1m
wire Out from Second to Gate length 1m
car a on Up charge 1%
car b on Up charge 1%
car c on Down charge 1%
car d on Down charge 1%
```

**Right:** NOTES.md says that a car is sent to the charger with the fewest cars booked, if the detour takes less than half of what it would have left at the nearest. Once a is booked at First, Second has none, and b's detour is 1 m of 18.9 m. So b should be sent to Second. Nothing in NOTES.md or README.md said that a charger doesn't count if the way to it passes another.

**Seen,** with `--trace`: all four are sent to First, and no car charges at Second all day. c and d go flat in the queue at 00:56, a and b later, and the exit code is 1. README.md's advice is to add chargers, and nothing tells the builder that this one is unused.

- Full batteries show it too. In examples/maple-grove.town, delete InTwo and lead OutOne to BayTwo. All 122 of the day's charges start at BayOne.
- Add `charger Third`, `wire Far from Pond to Third length 6m` and `wire Home from Third to Gate length 1m` to the town above. Then b is sent to Third, 6.0 m away, though Second is 2.0 m away and as idle. README.md had called it proved that this can't happen.

A comment in src/routes.stet suggests that it's meant. If the owner agrees, it's NOTES.md that's wrong, and a builder needs to be told.

### Bug 2: a slow charger fills a small battery sooner than its `time`
```
charger C time 8h
wire L from C to C length 1m
car a on L range 10m charge 1%
```

**Right:** README.md says that a charger fills an empty battery in `time`, so 99% of one takes 7:55:12.

**Seen,** with `--trace`: it starts at 00:00:00 and finishes at 07:38:34, nearly 17 minutes early. With `range 100m` it's about a minute early, and with the default range a few seconds. At the extreme, `range 1m` on a charger with `time 100h` is full in under 14 hours.

### For the owner to decide
1. **Should a street that a bus never takes keep it from its stop?** A bus is sent to charge by the worst exit ahead, even one that's off its route. Below, its round trip is about 16 m and its range 50 m. It charges 626 times in a day, is never below 72%, and makes no call, with exit code 0. `top-up 0%` changes nothing. Without Scenic, it makes 496 calls. NOTES.md only warns of a range that's too short for the stop.

   ```
   junction Gate
   junction Mid
   stop Far
   charger Bay time 1min
   wire In from Gate to Bay length 1m
   wire Out from Bay to Gate length 1m
   wire Up from Gate to Mid length 10m
   wire Back from Mid to Gate length 2m
   wire Hill from Mid to Far length 2m
   wire Down from Far to Gate length 2m
   wire Scenic from Mid to Gate length 35m
   bus shuttle on Out stops Far range 50m
   ```
2. **Should one nearly empty car stop the whole town from being tried?** This is the open question in NOTES.md. In the example town, `range 300m charge 1%` on red is refused with exit code 2, and told that it needs 2%. At 2% with `wear 40%` it's accepted, goes flat after 25 s, and is reported.
3. **Is "add chargers, or set a larger `reserve`" the advice for a low morning?** With every car of the example town at 1%, movers and mail go flat in the chargers' queues, which blocks both sidings, and all 8 are flat by the end. That follows the settled rule that a trip doesn't include the queue. But those two were sent at once, so no `reserve` would save them.
