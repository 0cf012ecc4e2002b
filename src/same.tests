// The real simulation skips all the work that it can. These tests compare it with the plain one in
// src/plain/, which skips none.
import ./events { Event }
import ./plain/simulation as plain
import ./simulation { Simulation }
import ./town { CarId, Town }
import ./town_file
import ./towns
import ./units { Ticks, minute }

// The real run is only stopped every `stride` ticks, so that it has room to skip.
fn compare(town: Town, seed: Int, end: Ticks, stride: Ticks) {
  var run = Simulation.new(town, seed), slow = plain.Simulation.new(town, seed)
  while slow.now < end {
    var expected = List<(Ticks, Event)>(), seen = List<(Ticks, Event)>()
    for _ in 0..stride {
      slow.tick()
      for event in slow.events { expected.push((slow.now, event)) }
    }

    run.run_until(slow.now, (now, event) => seen.push((now, event)))
    expect seen == expected
    expect run.watch.open_jams() == slow.watch.open_jams()
    for id: CarId, _ in town.cars {
      expect run.world.odometer(id) == slow.world.odometer(id)
      expect run.world.charge(id) == slow.world.charge(id)
      expect run.world.lowest_charge(id) == slow.world.lowest_charge(id)
      expect run.watch.is_jammed(id) == slow.watch.is_jammed(id)
    }
  }
}

test "a generated town has the same events as in the plain version" (seed: u32) {
  set_time_limit(120s)
  compare(towns.generate(seed), Int(seed), 10 * minute, stride: 1 + Int(seed % 997))
}

test "so has a roomier one, through a sweep of the fleet" (seed: u32) {
  set_time_limit(120s)
  compare(towns.generate_roomy(seed), Int(seed), 15 * minute, stride: 1 + Int(seed % 2999))
}

const example: [u8] = embed "../examples/maple-grove.town"

test "so has the example town, with batteries that last minutes" (seed: u8) {
  set_time_limit(120s)
  text = (example.utf8() else panic("it's text"))
    .replace("time 25min", "time 2min")
    .replace("car red ", "car red range 40m ")
    .replace("car blue ", "car blue range 50m ")
    .replace("car taxi ", "car taxi range 30m ")
    .replace("bus shuttle ", "bus shuttle range 60m ")
  compare(town_file.parse(text), Int(seed), 20 * minute, stride: minute)
}
