# Model Town Traffic

Runs a day of a model town's battery cars, and reports the jams and flat batteries, so that a layout can be tried before its wires are buried. The cars follow the wires and see only the tail light ahead. A controller tracks them from a few magnetic sensors on each wire, operates the junctions, and sends them to charge.

```sh
stet build
tmp/main examples/maple-grove.town                     # a whole day
tmp/main examples/maple-grove.town --for 2min --trace  # each event as it happens
tmp/main examples/maple-grove.town --seed 7            # the cars take other turnings
```

A day takes about 0.01 s with those 8 cars, 0.3 s with 256 and 2 s with 1,024. (`examples/grid.sh 16 32 64 256` prints such a town.) The exit code is 0 for a day without trouble, 1 for a jam or a flat battery, 2 for bad input, and 3 if the report couldn't be written. To see some trouble, wear out the van's battery:

```sh
sed 's/wear 10%/wear 80%/' examples/maple-grove.town > tmp/worn.town
tmp/main tmp/worn.town
```

After a table of each car's day, the report ends:

```
1 jam:
First at  On        Jams   Longest  Most cars  Cause
00:48:18  MapleAve     1  23:11:42          7  behind movers, which is flat (still there at the end)

1 flat battery:
00:47:50  movers goes flat on MarketSt
```

## Describing a town

A town file has one line for each thing, in any order, and `#` starts a comment. Numbers are whole, and have a unit: `mm`, `cm` or `m` for a length, `m` or `km` for a range, and `s`, `min` or `h` for a time. What's in brackets is optional, and shows the default.

| Line | What it is |
|---|---|
| `junction NAME [size 80mm]` | Where wires meet. `size` is the distance across it. |
| `stop NAME [wait 15s]` | A bus stop. |
| `charger NAME [time 30min]` | It has one wire in, and fills an empty battery in `time`. |
| `wire NAME from PLACE to PLACE length LENGTH` | A one-way lane between any two of those, with a stop coil at its end. |
| `car NAME on WIRE [length 55mm] [speed 150mm/s] [range 2000m] [wear 0%]` | It roams at random. `wear` is the share of its range that the battery has lost, which the controller doesn't know. |
| `bus NAME on WIRE stops STOP,STOP,…` | It calls at those stops in turn. It has a car's options, with a length of 140mm and a speed of 120mm/s. |
| `town NAME [standby 5mm/s] [reserve 10%] [top-up 70%] [jam 1min]` | The line is optional. A standing car loses range at `standby`. A car is sent to charge so as to arrive with its `reserve`, or sooner if it's below `top-up` and a charger is idle. One that stands for `jam` is jammed. |

There has to be a way from every place to every other, and each wire has to be at least 20mm longer than the longest car. NOTES.md has the finer rules.

## How it's fast

Nothing is done for a car while nothing can happen to it. Its motion is worked out ahead (src/motion.stet), the sensors' pulses are reported with their times once they're certain (src/world.stet), and a junction is operated only when one of them can matter (src/tracker.stet). src/plain/ has the version that moves every car in every tick. It's the one to read for the rules, and the tests hold the fast one to it.

## How sure it is

**Proved:**
- Given the room ahead of a car that's close behind another, the speed that's chosen for a tick never takes it further than that. Working out the room, moving the car by that speed, and telling when a car is far enough behind to be left alone, are only tested. So is the rule that cars never pass through one another.
- Given the distances to the chargers, a gauge that's asked at each wire and each second calls for a charge while its estimated range still covers the trip, whichever exit the car takes, and the charger that's chosen is within that range. Finding those distances, skipping the times when it would say no, and steering the car there, are only tested.

**Checked as it runs,** and the run stops if not:
- On every admission, against where the cars really are: the junction is empty, and there's room for the car's full length beyond it.
- Whenever a car's position is brought up to date: it isn't past the stop coil that it was heading for.
- Whenever a gauge is brought up to date: the car isn't overdue to be sent.

**Only tested:** the rest. Generated towns have to give the same events, odometers and batteries as the plain version. Crowded ones are also compared in every tick with a separate model, for crashes, admissions, the controller's tracking, batteries and trips to the chargers. They also check the buses' calls, and which cars count as jammed. The causes of jams, the report and the town file are tested by examples. Scripts run a week of the example town, and compare the whole traces of a day of 256 cars and two weeks of 30 with those of the first version.
