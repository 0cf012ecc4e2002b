# Model Town Traffic

This program runs a day of a model town's battery cars, and reports the jams and flat batteries, so that you can try a layout before you bury its wires. The cars follow the wires and see only the tail light ahead. A controller tracks them from a few magnetic sensors on each wire, operates the junctions, and sends them to charge.

## Running a town

Save this as `elmwood.town`. It's a ring of three streets, with a bus stop on one and a charger beside another. The van's battery is badly worn.

```town
town Elmwood
junction Gate
junction Pond
stop School wait 90s
charger Bay
wire Main from Gate to School length 2m
wire Elm from School to Pond length 1m
wire Back from Pond to Gate length 3m
wire In from Pond to Bay length 50cm
wire Out from Bay to Gate length 50cm
bus shuttle on Back stops School
car red on Main
car van on Elm wear 80%
```

Build the program, and run a day:

```sh
stet build
tmp/main elmwood.town
```

```report
Elmwood ran for 24:00:00.

Car       Driven  Stops  Charges  Lowest battery
shuttle  375.6 m     61        0             61%
red      373.6 m      -        0             61%
van      372.7 m      -        0              0%

61 jams:
First at  On    Jams   Longest  Most cars  Cause
00:00:35  Main    60  00:01:30          2  behind a bus calling at School
02:22:55  Back     1  21:37:05          2  behind van, which is flat (still there at the end)

1 flat battery:
02:22:52  van goes flat on Back
```

The bus holds up the cars behind it while it calls, so its stop needs a shorter `wait`. Then the van goes flat, and blocks the ring for the rest of the day.

### Reading the report

Times are hours, minutes and seconds, and the run starts at 00:00:00. The first table has a row for each car.

| Column | What it means |
|---|---|
| Driven | How far the car went. |
| Stops | How many calls a bus began. Any other car has a dash. |
| Charges | How many charges it finished. |
| Lowest battery | The least that its battery held, as a share of a full one after wear. Only a flat one shows 0%. |

A car is jammed once it has stood still for a minute, or for the time that the town sets. The second table has a row for each cause of a jam.

| Column | What it means |
|---|---|
| First at, On | When the earliest jam with this cause began, and on which wire. |
| Jams | How many jams had this cause. |
| Longest | How long the longest of them lasted. |
| Most cars | The most cars that one of them held. |
| Cause | A flat car, a bus calling, a car charging, gridlock or slow traffic. |

Last comes a line for each battery that went flat, with the time and the wire.

Three signs call for a change to the town:
- **Cars go flat in a charger's queue.** A car is sent with enough range for the drive, but not for the wait. Add chargers, or set a larger `reserve`. No `reserve` saves a car that starts low and goes flat in a queue, since it's already sent at once. That one needs more `charge`, or more chargers.
- **A bus has many charges, and few or no stops.** It has to turn back to charge before it gets there, so it needs more `range` or a nearer charger. This shows only in the table, and doesn't change the exit code.
- **A charger "can only be reached through another charger, so it may stand idle".** No car is sent past a charger, so with several in a row on one siding, the cars all queue for the first. Give each its own wire in from a street. These lines follow the flat batteries, and don't change the exit code.

### Options and exit codes

| Option | What it does |
|---|---|
| `--for 2min` | Runs for that long, instead of 24 hours. |
| `--seed 7` | Sends the cars by other turnings. The same seed always gives the same day. |
| `--trace` | Prints each event as it happens, before the report. |
| `--turns` | Lists the turns that you would have to bury, after the report. |

The exit code is 0 for a day without trouble, 1 for a jam or a flat battery, and 2 for bad input. It's 3 if the report couldn't be written, or 141 if a pipe's reader has gone.

examples/maple-grove.town is a larger town that has no trouble. A day takes about 0.01 s with its 8 cars, 0.3 s with 256 and 2 s with 1,024. To print a town of 256 cars, run `sh examples/grid.sh 16 32 64 256`.

## Describing a town

A town file has one line for each thing, in any order, and `#` starts a comment. Numbers are whole, and have a unit: `mm`, `cm` or `m` for a length, `m` or `km` for a range, and `s`, `min` or `h` for a time. What's in brackets is optional, and shows the default.

| Line | What it is |
|---|---|
| `junction NAME [size 80mm]` | Where wires meet. `size` is the distance across it. |
| `stop NAME [wait 15s]` | A bus stop. |
| `charger NAME [time 30min]` | It has one wire in, and fills an empty battery in `time`. |
| `wire NAME from PLACE to PLACE length LENGTH [onto WIRE,WIRE,…]` | A one-way lane between any two of those, with a stop coil at its end. With `onto`, a car can take only those wires from there. |
| `car NAME on WIRE [length 55mm] [speed 150mm/s] [range 2000m] [wear 0%] [charge 100%]` | It roams at random. `wear` is the share of its range that the battery has lost, which the controller doesn't know. `charge` is how full the battery is at the start, from 1% to 100%, which the controller is told. |
| `bus NAME on WIRE stops STOP,STOP,…` | It calls at those stops in turn. It has a car's options, with a length of 140mm and a speed of 120mm/s. |
| `town NAME [standby 5mm/s] [reserve 10%] [top-up 70%] [jam 1min] [u-turns yes]` | The line is optional. A standing car loses range at `standby`. A car is sent to charge while it could still reach the nearest charger with its `reserve`, or sooner if it's below `top-up` and a charger is idle. A bus gets no such top-up until it has finished a call since it last charged. A queue, or a detour to a quieter charger, can eat into the reserve. One that stands for `jam` is jammed. |

There has to be a way from every place to every other, and by allowed turns from every wire to every other. Each wire has to be at least 20mm longer than the longest car. NOTES.md has the finer rules.

### Sidings

A siding is a wire whose allowed turns leave no way to avoid a charger. Roaming cars avoid sidings if they can. So a charger on the only way round a ring makes those streets sidings, and if the town also has a cul-de-sac, its cars go up and down that until they're sent to charge. Only a town in which every wire would be a siding has none.

A car that has been sent to charge, and has yet to finish, isn't jammed while it queues on a siding for one that's charging. Any other, such as a bus on its route, is jammed there as on a street.

### Room beyond a junction

A car waits at a junction, stop or charger until a sensor shows room on its exit, and that can take more free wire than the longest car. The nose of the exit's last car has to reach a sensor at which the wire behind its tail is at least 20mm longer than the town's longest car.

One such sensor is twice the longest car's length, plus 20mm, from the wire's start. So with a 140mm bus in the town it's at 300mm, and shows room once 245mm is free behind a 55mm car, or 160mm behind the bus. A short wire's sensors are closer together, and may show it sooner. If none of them can, the wire has room only when its last car is out of the place at its end. Streets that fill up to less than this can end in gridlock, though a car would seem to fit.

### Starting part-charged

`range 2000m wear 20% charge 50%` starts with 800m in the battery, and the controller takes it for 1,000m. Only the start changes: `reserve` and `top-up` are still shares of the whole range, and a charger fills the battery right up.

A car that starts too low to keep its reserve is sent to charge at once. If its estimate wouldn't even get it to the nearest charger, the town is refused, and the message gives the least `charge` that would.

### Turns

A turn is a pair of wires: one that ends at a junction, stop or charger, and one that leaves it. Every turn is allowed, unless the file rules it out:
- `u-turns no` rules out each turn onto a wire that leads straight back to the place where the car's wire began. A wire whose exits are all U-turns keeps them, as in a cul-de-sac. A way back that passes a stop isn't a U-turn by this rule, and takes `onto` to rule out.
- A wire with `onto` has just the turns that it lists, in any order, whether or not they're U-turns.

Roaming cars, buses and trips to the chargers take only allowed turns, so ruling some out can call for more `range`. `--turns` ends the report with every allowed turn, and how often a car went through it:

```
4 turns:
At    From  Onto  Taken
West  MW    WM        2
Mid   WM    ME        3
Mid   EM    MW        2
East  ME    EM        3
```

## What's proved, and what's only tested

The proofs are of the code that a run uses, however long the run is, and they start from the town as it was read. They don't say that cars get anywhere, that no battery goes flat, or that a run never stops at one of its checks.

### Proved

The first three are the rules of SPEC.md.

1. **A car is admitted to a junction only when the sensors show that it's empty, and that there's room beyond.** That there really is room is checked on every admission. (`Controller.admit`)
2. **Cars never pass through one another,** on a wire or in a junction: no two overlap at the end of any tick. This rests on that check. (`cars_never_overlap`)
3. **Each car is sent to charge while its estimated range still covers the trip,** if the town has a charger. The trip is the drive by allowed turns, without any queue. This rests on the check of the routes. (`no_car_is_overdue`, `is_sent_in_time`)

The rest are smaller. Those on charging are about the controller's estimate, and not the real battery.

- No car takes a turn that's ruled out. (`Controller.admit`)
- A car that's sent is shown the way to its charger, and by the check of the routes, that passes no other. (`each_exit_shortens_the_trip`)
- A car only makes a detour for a charger with fewer cars booked, among those that it's offered. It keeps more than half of the range that it would have had at the nearest. (`choose_charger`)
- A bus gets no top-up until a call has been counted since it last charged, or since the run began. Of the cars that are listed for one, the one with the lowest share is chosen. (`Charging`, `lowest_share`)
- An estimate starts at the car's `charge`, pays for every wire and second, and is the whole range after a charge. (`Charging.open_next_account`, `Charging.finish`)
- The time worked out for a charge is the charger's `time`, by the share of `range` that the estimate lacks. It's rounded up to a tick, and is never more than `time`. (`Charging.time_to_fill`)
- Skipping ticks doesn't change how a car moves when no other is in its way. (`Motor.catch_up`)

### Checked as it runs

The run stops if either of these checks fails.

- Each admission is checked against where the cars really are. The junction has to be empty, with room for the car's full length beyond it.
- The routes are checked before the run. The way to each charger has to pass no other, and to be as long as the trip that's allowed for. The range that a car keeps has to allow for every exit that it may take.

### Only tested

Everything else is only tested, and that includes:

- Reading the town file, finding the jams and their causes, and writing the trace and the report.
- That the controller knows which car tripped a sensor, and doesn't act on a pulse early.
- That the ways are the shortest, that a bus heads for the right stop, and that a sent car stops at its own charger.
- Which chargers a car is offered, how their bookings are counted, and that the quietest is chosen.
- Which cars are listed for a top-up and with what shares, and when a call or a charge ends.
- The real batteries, the way to a car's first coil, and that a sound battery holds at least what the estimate says.

Most of the tests generate towns, and compare their runs with a slow, plain version or with a separate model. Scripts also run days of 256 cars, and the longest run that's allowed.

## Changing the program

Nothing is done for a car while nothing can happen to it. Its motion is worked out ahead (src/motion.stet and src/plan.stet), the sensors' pulses are reported with their times once they're certain (src/world.stet), and a junction is operated only when one of them can matter (src/tracker.stet).

src/plain/ has the version that moves every car in every tick, and it's the one to read for the rules. It, src/model.tests and the spec functions repeat the real code on purpose, so that a slip in one shows up against the other. The longer proofs are in src/proofs/, and whole runs of the command are in src/runs/.

To check a change, run `stet prove --thorough` and then `stet test --thorough --scripts`.
