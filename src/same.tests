// The real simulation skips all the work that it can. These tests compare it with the plain one in
// src/plain/, which skips none.
import ./events { Event }
import ./plain/simulation as plain
import ./simulation { Simulation }
import ./town { CarId, Town }
import ./town_file
import ./towns
import ./units { Ticks, hour, minute }

// The real run is only stopped every `stride` ticks, so that it has room to skip.
fn compare(town: Town, seed: Int, end: Ticks, stride: Ticks) {
  var run = Simulation.new(town, seed), slow = plain.Simulation.new(town, seed)
  while slow.now < end {
    var expected = List<(Ticks, Event)>(), seen = List<(Ticks, Event)>()
    for _ in 0..stride {
      slow.tick()
      for event in slow.events { expected.push((slow.now, event)) }
    }

    run.run_until(slow.now, (now, event) => seen.push((now, event)))
    expect seen == expected
    expect run.watch.open_jams() == slow.watch.open_jams()
    for id: CarId, _ in town.cars {
      expect run.world.odometer(id) == slow.world.odometer(id)
      expect run.world.charge(id) == slow.world.charge(id)
      expect run.world.lowest_charge(id) == slow.world.lowest_charge(id)
      expect run.watch.is_jammed(id) == slow.watch.is_jammed(id)
    }
  }
}

test "a crowded town runs as in the plain version" (seed: u32) {
  set_time_limit(120s)
  compare(towns.generate(seed), Int(seed), 10 * minute, stride: 1 + Int(seed % 997))
}

test "a town that's packed to a standstill runs as in the plain version" (seed: u32) {
  set_time_limit(120s)
  compare(towns.generate_packed(seed), Int(seed), 5 * minute, stride: 1 + Int(seed % 997))
}

test "a town whose cars queue for several chargers runs as in the plain version" (seed: u32) {
  set_time_limit(120s)
  compare(towns.generate_with_depots(seed), Int(seed), 10 * minute, stride: 1 + Int(seed % 997))
}

test "a roomy town runs as in the plain version, through a sweep of the fleet" (seed: u32) {
  set_time_limit(120s)
  compare(towns.generate_roomy(seed), Int(seed), 15 * minute, stride: 1 + Int(seed % 2999))
}

test "a town of any size that a file allows runs as in the plain version, for hours" (seed: u32) {
  set_time_limit(120s)
  compare(towns.generate_vast(seed), Int(seed), 2 * hour, stride: 1 + Int(seed % 39_989))
}

const example: [u8] = embed "../examples/maple-grove.town"

test "the example town runs as in the plain version, with batteries that last minutes" (seed: u8) {
  set_time_limit(120s)
  text = (example.utf8() else panic("it's text"))
    .replace("time 25min", "time 2min")
    .replace("car red ", "car red range 40m ")
    .replace("car blue ", "car blue range 50m ")
    .replace("car taxi ", "car taxi range 30m ")
    .replace("bus shuttle ", "bus shuttle range 60m ")
  compare(town_file.parse(text), Int(seed), 20 * minute, stride: minute)
}

test "a town of long streets runs as in the plain version, for more than a day" {
  set_time_limit(120s)
  text = """
    town T standby 1mm/s
    junction A size 1000m
    stop S wait 2h
    charger Depot time 5h
    wire Main from A to S length 1000m
    wire Back from S to A length 999m
    wire In from A to Depot length 700m
    wire Out from Depot to A length 31m
    bus long on Main stops S length 30m speed 1000mm/s range 15km
    car worn on Back speed 333mm/s range 40km wear 60%
    car snail on Out speed 1mm/s range 1000km
    """
  compare(town_file.parse(text), 1, 30 * hour, stride: 7 * hour / 2)
}

// Every car starts behind a bus, which calls at once, and not again at that stop for a long time.
fn town_behind_bus(wait: Ticks) -> Town {
  town_file.parse("""
    town T standby 0mm/s jam 100000h
    stop First wait {wait / units.second}s
    stop Other wait 9s
    junction A
    charger Depot time 40s
    wire Start from A to First length 1m
    wire Main from First to A length 7m
    wire Out from A to Other length 3m
    wire Back from Other to A length 170mm
    wire In from A to Depot length 80cm
    wire Away from Depot to A length 60cm
    bus one on Start stops First{",Other".repeat(200)} speed 170mm/s
    car fast on Start speed 1000mm/s range 60m
    car odd on Start speed 999mm/s range 90m
    car worn on Start speed 151mm/s range 200m wear 60%
    """)
}

test "the end of the longest run is like the start of a plain one" {
  set_time_limit(120s)
  delay = units.Measure.time.high - hour
  (late_town, early_town) = (town_behind_bus(minute + delay), town_behind_bus(minute))
  var run = Simulation.new(late_town, 1), slow = plain.Simulation.new(early_town, 1)
  var expected = List<(Ticks, Event)>(), seen = List<(Ticks, Event)>()
  while slow.now < hour {
    slow.tick()
    for event in slow.events { expected.push((slow.now, event)) }
  }

  run.run_until(delay + hour, (now, event) => {
    seen.push((if now > delay { now - delay } else { now }, event))
  })

  expect seen == expected and seen.size > 100
  for id: CarId, _ in late_town.cars {
    expect run.world.odometer(id) == slow.world.odometer(id)
    expect run.world.charge(id) == slow.world.charge(id)
  }
}
