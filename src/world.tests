import sim
import tasks
import ./listening
import ./signals { Signal }
import ./town_file
import ./units { millimetre, second }

const fork = """
  junction A
  junction B
  wire Main from A to B length 500mm
  wire Left from B to A length 400mm
  wire Right from B to A length 75mm
  car red on Main
  car blue on Main
  """

const main_street = WireId(0)
const left = WireId(1)
const right = WireId(2)
const red = CarId(0)
const blue = CarId(1)

data Recording { pulses: List<Pulse> = [] }

Recording is Listener {
  fn hear(edit self, signal: Signal) { @pulses.append(listening.pulses_in(signal)) }
}

// Makes any admission, and returns the pulses of the next ten seconds, as wire and sensor numbers.
fn World.settle(edit self, admission: Admission? = none) -> List<(Int, Int)> {
  var heard = Recording {}
  if admission is some(order) { @admit(order, edit heard) }

  for _ in 0..10 * second { listening.run_tick(edit self, @fleet.now + 1, edit heard) }

  heard.pulses.map(pulse => (Int(pulse.wire), Int(pulse.sensor)))
}

test "cars wait at a live coil, having tripped the sensors behind them" {
  town = town_file.parse(fork)
  var world = World.new(town)
  expect world.settle() == [(0, 0), (0, 1), (0, 2), (0, 0), (0, 1), (0, 2)]
  expect world.odometer(red) == 0 and world.odometer(blue) == 0
}

test "an admission lets one car through, onto the wire that the switch is set to" {
  town = town_file.parse(fork)
  var world = World.new(town)
  _ = world.settle()
  expect world.settle(Admission { wire: main_street, exit: left }) == [(1, 0), (1, 1), (1, 2)]
  expect world.odometer(red) == (80 + 400) * millimetre and world.odometer(blue) == 75 * millimetre

  expect world.settle(Admission { wire: main_street, exit: right }) == [(2, 0), (2, 1)]
  expect world.odometer(blue) == (75 + 80 + 75) * millimetre
}

test "a wire to a stop has a sensor at its coil too" {
  town = town_file.parse(fork.replace("junction B", "stop B"))
  var world = World.new(town)
  expect world.settle() == [(0, 0), (0, 1), (0, 2), (0, 3), (0, 0), (0, 1), (0, 2)]
  expect world.settle(Admission { wire: main_street, exit: left }).sorted()
    == [(0, 3), (1, 0), (1, 1), (1, 2)]
}

test "a car stops behind the tail light of one that entered its wire earlier" {
  town = town_file.parse(fork)
  var world = World.new(town)
  _ = world.settle()
  for _ in 0..2 {
    _ = world.settle(Admission { wire: main_street, exit: left })
  }

  expect world.odometer(blue) == (75 + 80 + 400 - 55 - 20) * millimetre
}

// Sends red onto Right, which holds one car, and then admits the next car on Main.
fn admit_after_red(exit: WireId, lets_red_through: Bool) {
  town = town_file.parse(fork)
  var world = World.new(town), heard = Recording {}
  _ = world.settle()
  world.admit(Admission { wire: main_street, exit: right }, edit heard)
  if lets_red_through { _ = world.settle() }
  world.admit(Admission { wire: main_street, exit }, edit heard)
}

test "an admission to an occupied junction, or with no room beyond, stops the run" {
  sim.allow_panics(2)
  expect tasks.isolated(() => admit_after_red(left, true)) succeeds
  expect tasks.isolated(() => admit_after_red(left, false)) fails tasks.StopReport { .. }
  expect tasks.isolated(() => admit_after_red(right, true)) fails tasks.StopReport { .. }
}

// Sends red from Main to Left, and then on through A.
fn admit_red_twice(lets_red_through: Bool) {
  town = town_file.parse(fork.replace("car blue on Main", ""))
  var world = World.new(town), heard = Recording {}
  _ = world.settle()
  world.admit(Admission { wire: main_street, exit: left }, edit heard)
  if lets_red_through { _ = world.settle() }
  world.admit(Admission { wire: left, exit: main_street }, edit heard)
}

test "an admission of a car that's still in the junction before stops the run" {
  sim.allow_panics(1)
  expect tasks.isolated(() => admit_red_twice(true)) succeeds
  expect tasks.isolated(() => admit_red_twice(false)) fails tasks.StopReport { .. }
}
