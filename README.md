# Model Town Traffic

Runs a day of a model town's battery cars, and reports the jams and flat batteries, so that a layout can be tried before its wires are buried. The cars follow the wires and see only the tail light ahead. A controller tracks them from a few magnetic sensors on each wire, operates the junctions, and sends them to charge.

```sh
stet build
tmp/main examples/maple-grove.town                     # a whole day
tmp/main examples/maple-grove.town --for 2min --trace  # each event as it happens
tmp/main examples/maple-grove.town --seed 7            # the cars take other turnings
tmp/main examples/maple-grove.town --turns             # also list the turns to bury
```

A day takes about 0.01 s with those 8 cars, 0.3 s with 256 and 2 s with 1,024. (`examples/grid.sh 16 32 64 256` prints such a town.) The exit code is 0 for a day without trouble, 1 for a jam or a flat battery, 2 for bad input, and 3 if the report couldn't be written, or 141 if a pipe's reader has gone. To see some trouble, wear out the van's battery:

```sh
sed 's/wear 10%/wear 80%/' examples/maple-grove.town > tmp/worn.town
tmp/main tmp/worn.town
```

After a table of each car's day, the report ends:

```
1 jam:
First at  On        Jams   Longest  Most cars  Cause
00:48:18  MapleAve     1  23:11:42          7  behind movers, which is flat (still there at the end)

1 flat battery:
00:47:50  movers goes flat on MarketSt
```

Three signs call for a change to the town:
- **Cars go flat in a charger's queue.** A car is sent with enough range for the drive, but not for the wait. Add chargers, or set a larger `reserve`. No `reserve` saves a car that starts low and goes flat in a queue, since it's already sent at once. That one needs more `charge`, or more chargers.
- **A bus has many charges, and few or no stops.** It has to turn back to charge before it gets there, so it needs more `range` or a nearer charger. This shows only in the table, and doesn't change the exit code.
- **A charger "can only be reached through another charger, so it may stand idle".** No car is sent past a charger, so with several in a row on one siding, the cars all queue for the first. Give each its own wire in from a street. These lines follow the flat batteries, and don't change the exit code.

## Describing a town

A town file has one line for each thing, in any order, and `#` starts a comment. Numbers are whole, and have a unit: `mm`, `cm` or `m` for a length, `m` or `km` for a range, and `s`, `min` or `h` for a time. What's in brackets is optional, and shows the default.

| Line | What it is |
|---|---|
| `junction NAME [size 80mm]` | Where wires meet. `size` is the distance across it. |
| `stop NAME [wait 15s]` | A bus stop. |
| `charger NAME [time 30min]` | It has one wire in, and fills an empty battery in `time`. |
| `wire NAME from PLACE to PLACE length LENGTH [onto WIRE,WIRE,…]` | A one-way lane between any two of those, with a stop coil at its end. With `onto`, a car can take only those wires from there. |
| `car NAME on WIRE [length 55mm] [speed 150mm/s] [range 2000m] [wear 0%] [charge 100%]` | It roams at random. `wear` is the share of its range that the battery has lost, which the controller doesn't know. `charge` is how full the battery is at the start, from 1% to 100%, which the controller is told. |
| `bus NAME on WIRE stops STOP,STOP,…` | It calls at those stops in turn. It has a car's options, with a length of 140mm and a speed of 120mm/s. |
| `town NAME [standby 5mm/s] [reserve 10%] [top-up 70%] [jam 1min] [u-turns yes]` | The line is optional. A standing car loses range at `standby`. A car is sent to charge while it could still reach the nearest charger with its `reserve`, or sooner if it's below `top-up` and a charger is idle. A bus gets no such top-up until it has finished a call since it last charged. A queue, or a detour to a quieter charger, can eat into the reserve. One that stands for `jam` is jammed. |

There has to be a way from every place to every other, and by allowed turns from every wire to every other. Each wire has to be at least 20mm longer than the longest car. NOTES.md has the finer rules.

### Sidings

A siding is a wire whose allowed turns leave no way to avoid a charger. Roaming cars avoid sidings if they can. So a charger on the only way round a ring makes those streets sidings, and if the town also has a cul-de-sac, its cars go up and down that until they're sent to charge. Only a town in which every wire would be a siding has none.

A car that has been sent to charge isn't jammed while it queues on a siding for one that's charging. Any other, such as a bus on its route, is jammed there as on a street.

### Room beyond a junction

A car waits at a junction, stop or charger until a sensor shows room on its exit, and that can take more free wire than the longest car. The nose of the exit's last car has to reach a sensor at which the wire behind its tail is at least 20mm longer than the town's longest car.

One such sensor is twice the longest car's length, plus 20mm, from the wire's start. So with a 140mm bus in the town it's at 300mm, and shows room once 245mm is free behind a 55mm car, or 160mm behind the bus. A short wire's sensors are closer together, and may show it sooner. If none of them can, the wire has room only when its last car is out of the place at its end. Streets that fill up to less than this can end in gridlock, though a car would seem to fit.

### Starting part-charged

`range 2000m wear 20% charge 50%` starts with 800m in the battery, and the controller takes it for 1,000m. Only the start changes: `reserve` and `top-up` are still shares of the whole range, and a charger fills the battery right up.

A car that starts too low to keep its reserve is sent to charge at once. If its estimate wouldn't even get it to the nearest charger, the town is refused, and the message gives the least `charge` that would.

### Turns

A turn is a pair of wires: one that ends at a junction, stop or charger, and one that leaves it. Every turn is allowed, unless the file rules it out:
- `u-turns no` rules out each turn onto a wire that leads straight back to the place where the car's wire began. A wire whose exits are all U-turns keeps them, as in a cul-de-sac. A way back that passes a stop isn't a U-turn by this rule, and takes `onto` to rule out.
- A wire with `onto` has just the turns that it lists, in any order, whether or not they're U-turns.

Roaming cars, buses and trips to the chargers take only allowed turns, so ruling some out can call for more `range`. `--turns` ends the report with every allowed turn, and how often a car went through it:

```
4 turns:
At    From  Onto  Taken
West  MW    WM        2
Mid   WM    ME        3
Mid   EM    MW        2
East  ME    EM        3
```

## How it's fast

Nothing is done for a car while nothing can happen to it. Its motion is worked out ahead (src/motion.stet and src/plan.stet), the sensors' pulses are reported with their times once they're certain (src/world.stet), and a junction is operated only when one of them can matter (src/tracker.stet). src/plain/ has the version that moves every car in every tick. It's the one to read for the rules, and the tests hold the fast one to it.

## How sure it is

The proofs are of the fast code that a run uses, however long the run is. They start from the town as it was read, so reading the file is only tested. They don't say that cars get anywhere, that no battery goes flat, or that a run never stops at one of the checks below. The longer arguments are in src/proofs/.

**Proved:**
- **Cars never pass through one another.** At the end of every tick, no two cars are over the same point of a wire or in the same junction, and none is past a live coil or the tail light that it follows. This relies on the check of each admission, below, which stops the run if the controller makes a mistake. (`cars_never_overlap` in src/world.stet, `no_car_is_past_its_light` in src/motion.stet)
- **The controller admits a car only when, by its sensors, the junction is empty and the exit has room.** After an admission, it counts both as taken until a sensor shows that they're clear. No sensor's pulse is dated before its car gets there. It's only tested that the controller knows which cars are on a wire and which one tripped a sensor, and that it doesn't act on a pulse early. So it isn't proved that there really is room. That's checked on every admission. (`Controller.admit`, `Tracker.hear`, `Trip.pulse_at`)
- **No car takes a turn that's ruled out** by `onto` or `u-turns`, whether it's roaming, on a bus route or sent to charge. That a roaming car uses every allowed exit is only tested. (`Controller.admit`, `Town.allows_turn`, `Switches`)
- **Each car is sent to charge while its estimated range still covers the trip by allowed turns.** The trip is the drive, without any queue. In a town with a charger, a car that hasn't been sent could take any exit that it may be given, and still reach one with its reserve. That's every allowed exit for a roaming car, and for a bus the one toward the stop that it heads for. That this is the right stop of its route, and that a bus is sent no sooner than it should be, are only tested. A car that's sent is booked at a charger within its estimate, and is given the exit for that charger at each junction. (`no_car_is_overdue` and `is_sent_in_time` in src/charging.stet, `Controller.admit`)
- **A car that's sent is never shown a way through another charger.** If its wire ends at a charger, it's booked at that one. This relies on the check of the ways before the run, below. That it stops at its own charger, and that a top-up is only given at an idle one, are only tested. (`each_exit_shortens_the_trip` in src/routes.stet, `is_sent_in_time`)
- **The time worked out for a charge is the charger's `time`, by the share of `range` that the estimate lacks,** rounded up to a tick, and never more than `time`. That the charge ends on the first whole second at which that has gone by is only tested. (`Charging.time_to_fill`)
- **A car's estimate starts at its `charge` share of `range`, and is the whole range after every charge.** It pays for every wire and every second. Measuring the way from where the car starts to its first coil is only tested. (`Charging.open_next_account`, `Charging.finish`)
- **A car only makes a detour for a charger with fewer cars booked,** among those that it's offered. By its estimate, it arrives with more than half of what it would have had at the nearest, which can be less than its reserve. Listing the chargers, counting their bookings, and that the quietest is chosen are only tested. (`choose_charger`)
- **A bus gets no top-up until it has finished a call** since it last charged, or since the run began. That a call counts as finished just when its wait is over, and that top-ups then resume, are only tested. (`Charging`, `Charging.try_top_up`)
- **A top-up goes to the car with the lowest share of its range,** among those that are due one. Listing those cars, working out their shares, and ties are only tested. (`lowest_share`)
- **Skipping ticks doesn't change how a car moves when no other is in its way.** It ends up at the place and the speed that a tick at a time would give. (`Motor.catch_up`)

The rules on charging are proved of the controller's estimate. The real battery is only tested: what it starts with, how it drains, that a charge fills it, and that a sound one has at least what the estimate says.

**Checked as it runs,** and the run stops if not:
- On every admission, against where the cars really are: the junction is empty, the car is out of the junction before, and there's room for its full length beyond.
- Once, before the run: each place's exits are the wires that leave it, and a roaming car's exits are among those allowed. The way to each charger passes no other, and is as long as the trip that's allowed for, and the range that a car has to keep allows for every exit that it may take. Each car's starting estimate covers the drive to a charger, if there is one. That each is the shortest such way is only tested.

**Only tested:** the rest.
- Half of the generated towns are given random turns, of which they keep those that leave them accepted. Their exits, sidings, shortest ways, least ranges, refusals and lists of turns are compared with plain searches.
- Half of them also start cars part-charged, some with the least that's accepted. A `charge` has to be refused just when a plain search says that it's too little.
- Generated towns have to give the same events, odometers and batteries as the plain version. Some reach the limits of a town file, and run for two hours. One fixed town runs for more than a day, and one has its traffic in the last hour of the longest run.
- Crowded towns, and towns of any size, are compared in every tick with a separate model, for crashes, admissions and their lines in the trace, the controller's tracking, batteries and trips to the chargers.
- Crowded towns also check the buses' calls, which cars count as jammed, and every row of the report.
- Towns with several chargers, alone or in a row, check that no sent car goes through one before it has charged, which cars are excused for queueing, and which chargers the report names.
- Generated towns check that a bus with the range for its own exit is only sent for a top-up, once it has waited out a call. A lone bus with range enough has to call between every two charges, and to have the same day if a long street is added off its route.
- Charges of any time and range have to end on the right second, with a full battery.
- Those, and towns packed to a standstill, check that a jam's cause is really in the way of its cars for as long as it lasts, and that a car in gridlock or behind a flat one stays put until some car is sent to charge.
- The rest of the town file is tested by examples.
- Scripts run a week of the example town, and the longest run at the greatest speed. They compare the whole traces of a day of 256 cars and two weeks of 30 with the plain version's, by their checksums. Another runs a day of 256 cars on two-way streets, and checks its trace for U-turns and against `--turns`. A last one runs 256 cars that start part-charged, and checks that `charge 100%` changes nothing.
