# Reviews

## 2027-01-09, at b43cd20

Two bugs, of which the second is small.

### What I tried
- About 250,000 random towns, with `onto`, `u-turns`, `charge`, wear and very short wires, for up to 30 minutes each. A separate script predicted which would be refused, and checked the traces of the other 190,000 for turns, trips, calls and flat cars, and their reports against their traces. No run panicked, and each printed the same as src/plain/.
- Days of 1,024 cars that start at 3%, are worn, lack chargers, or jam all day, and a convoy of 1,000. The slowest took 16 s, with every car at 1000mm/s. Also a junction with 600 exits.
- The example town cut short at every byte, given twice, with CR LF, in other encodings, and through a link and a pipe. Badly written shares and options, names that aren't ASCII, and a full disk.

### Bug 1: a charger that's beyond another is passed over, and cars go flat while it's idle
Two chargers are in a row on one siding:

```
junction Gate
junction Pond
charger First
charger Second
wire Up from Gate to Pond length 2m
wire Down from Pond to Gate length 2m
wire In from Pond to First length 1m
wire On from First to Second length 1m
wire Out from Second to Gate length 1m
car a on Up charge 1%
car b on Up charge 1%
car c on Down charge 1%
car d on Down charge 1%
```

**Right:** NOTES.md says that a car is sent to the charger with the fewest cars booked, if the detour takes less than half of what it would have left at the nearest. Once a is booked at First, Second has none, and b's detour is 1 m of 18.9 m. So b should be sent to Second. Nothing in NOTES.md or README.md said that a charger doesn't count if the way to it passes another.

**Seen,** with `--trace`: all four are sent to First, and no car charges at Second all day. c and d go flat in the queue at 00:56, a and b later, and the exit code is 1. README.md's advice is to add chargers, and nothing tells the builder that this one is unused.

- Full batteries show it too. In examples/maple-grove.town, delete InTwo and lead OutOne to BayTwo. All 122 of the day's charges start at BayOne.
- Add `charger Third`, `wire Far from Pond to Third length 6m` and `wire Home from Third to Gate length 1m` to the town above. Then b is sent to Third, 6.0 m away, though Second is 2.0 m away and as idle. README.md had called it proved that this can't happen.

A comment in src/routes.stet suggests that it's meant. If the owner agrees, it's NOTES.md that's wrong, and a builder needs to be told.

### Bug 2: a slow charger fills a small battery sooner than its `time`
```
charger C time 8h
wire L from C to C length 1m
car a on L range 10m charge 1%
```

**Right:** README.md says that a charger fills an empty battery in `time`, so 99% of one takes 7:55:12.

**Seen,** with `--trace`: it starts at 00:00:00 and finishes at 07:38:34, nearly 17 minutes early. With `range 100m` it's about a minute early, and with the default range a few seconds. At the extreme, `range 1m` on a charger with `time 100h` is full in under 14 hours.

### For the owner to decide
1. **Should a street that a bus never takes keep it from its stop?** A bus is sent to charge by the worst exit ahead, even one that's off its route. Below, its round trip is about 16 m and its range 50 m. It charges 626 times in a day, is never below 72%, and makes no call, with exit code 0. `top-up 0%` changes nothing. Without Scenic, it makes 496 calls. NOTES.md only warns of a range that's too short for the stop.

   ```
   junction Gate
   junction Mid
   stop Far
   charger Bay time 1min
   wire In from Gate to Bay length 1m
   wire Out from Bay to Gate length 1m
   wire Up from Gate to Mid length 10m
   wire Back from Mid to Gate length 2m
   wire Hill from Mid to Far length 2m
   wire Down from Far to Gate length 2m
   wire Scenic from Mid to Gate length 35m
   bus shuttle on Out stops Far range 50m
   ```
2. **Should one nearly empty car stop the whole town from being tried?** This is the open question in NOTES.md. In the example town, `range 300m charge 1%` on red is refused with exit code 2, and told that it needs 2%. At 2% with `wear 40%` it's accepted, goes flat after 25 s, and is reported.
3. **Is "add chargers, or set a larger `reserve`" the advice for a low morning?** With every car of the example town at 1%, movers and mail go flat in the chargers' queues, which blocks both sidings, and all 8 are flat by the end. That follows the settled rule that a trip doesn't include the queue. But those two were sent at once, so no `reserve` would save them.

## 2027-01-09, at 6671b12

A second review of the same code, which looked where the first didn't. It found one more bug. The two above are still open.

### What I tried
- Whole days of about 10,700 random towns with up to 60 places, 30 chargers on sidings and 260 cars, and `jam` from 1s to 3h. None panicked. I compared 2,200 of them with src/plain/ for 2 to 24 hours, and the traces, reports and turns were the same.
- Eight hours each of 5,400 more, with a separate check of the trace: the order and length of calls, which charger a car stops at and for how long, and that no sound battery goes flat before it's sent. A sent car sometimes drives through a charger, which led to the bug. Mixing the file's kinds of line, adding `--trace` or shortening `--for` changed nothing that it shouldn't.
- Days of 1,024 cars with `jam 1s`, calls of 3 hours, 1,500 stops and 500 chargers, cars at 2mm/s, or one junction with 500 two-way streets, and a day of 4,096 cars. The slowest took 9 s.
- Odd seeds, times and paths on the command line, and odd spaces and control characters in the file.
- The gap that NOTES.md names for detours. A car with `wear 9%` and a reserve of 10% did go flat on one, as it warns, though in that town only with `top-up 0%` and `standby 0mm/s`.

### Bug 3: a car that's queueing for one charger is sent to another, drives over the first when it's free, and goes flat
Two cars were left overnight on one charger's siding:

```
junction Gate
junction Pond
charger Near time 1h
charger Far
wire Up from Gate to Pond length 4m
wire Down from Pond to Gate length 4m
wire InNear from Gate to Near length 1m
wire OutNear from Near to Gate length 1m
wire InFar from Pond to Far length 1m
wire OutFar from Far to Pond length 1m
car a on InNear charge 1%
car b on InNear charge 1%
```

**Right:** b should be sent to Near, and charge there after a. README.md says that "a charger that the car could only reach by passing another isn't offered, even if it's idle", and b can only reach Far by passing Near. Nor can the detour save it any waiting, since it can't get out until a has charged. Without Far and its two wires, b does charge at Near, and the day has no trouble.

**Seen,** with `--trace`:

```
00:00:00  b is sent to Far, 6.1 m away, with 19.9 m of range
00:59:25  a finishes charging at Near
00:59:26  b goes through Near onto OutNear
00:59:41  b goes flat on Up
```

b's battery is sound, and it drives over an idle charger with 2 m left. It then blocks Up, a is jammed for 23 hours, and the exit code is 1. So adding a charger, which is README.md's advice, turns a good day into a standstill.

- In examples/maple-grove.town, make the lines for red and blue `car red on InOne charge 1%` and `car blue on InOne range 1300m charge 1%`. Blue goes through BayOne at 00:24:48, and is flat at 00:25:27.
- It isn't only at the start, or only with `charge`. On a ring of three 3m wires through a junction and two chargers, with a full car on each wire, a car is sent through the first charger to the second at 02:26:13. That does no harm there.
- This is the other side of bug 1, so mend them together. There, a charger beyond another is never offered. Here it is, because the car is already on the first one's wire. NOTES.md's rule of the fewest cars booked allows the choice, so it and README.md disagree.

### For the owner to decide
4. **Should one cul-de-sac make the whole main street a siding?** This ring has a charger on it, and the report rightly shows 36 jams behind a charging car:

   ```
   junction Gate
   stop Shop
   junction Pond
   charger Bay
   wire Main from Gate to Shop length 3m
   wire Elm from Shop to Pond length 3m
   wire In from Pond to Bay length 3m
   wire Out from Bay to Gate length 3m
   car a on Main
   car b on Elm
   bus shuttle on In stops Shop
   ```

   Add `junction End`, `wire Close from Gate to End length 1m` and `wire Back from End to Gate length 1m`. Now the report says "No jams", with exit code 0, though the bus is still held up on In 36 times, for as much as 10 minutes. The two cars go up and down the cul-de-sac 10,353 times, and only take Main to charge. It all follows from NOTES.md's definition of a siding, but nothing tells a builder which wires count as sidings.
5. **Should gridlock be reported where there's room for the longest car?** Take two junctions, with `wire Up from A to B length 680mm` and `wire Down from B to A length 595mm`. Put a 140mm car and then four ordinary ones on Up, and five on Down. Each wire has 240mm free, yet no car moves all day, and the report says gridlock. With Down at 600mm, an hour's run has no jam. The sensors only show room behind a 55mm car once 245mm is free. NOTES.md says only that there has to be room for the longest car, so a builder who sizes streets by it can't see why they lock.
