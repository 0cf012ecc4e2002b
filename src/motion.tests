import ./units { metre, millimetre, millimetre_per_second, second }

const fast: Speed = 200 * millimetre_per_second
const slow: Speed = 50 * millimetre_per_second

// Returns the cars that were at or past their sensors in the last tick.
fn Fleet.run(edit self, ticks: Int) -> List<CarId> {
  var tripped = List<CarId>(), gone_flat = List<CarId>()
  for _ in 0..ticks {
    tripped.clear()
    @advance(edit tripped, edit gone_flat)
  }

  tripped
}

test "a car speeds up, cruises, brakes and stops exactly on the coil" {
  var fleet = Fleet.new()
  fleet.add(fast, coil: metre, sensor: metre, charge: far, standby: 0)
  expect fleet.run(3).is_empty() and fleet.motors[0].odometer == 400 + 800 + 1200
  expect fleet.run(2 * second).is_empty() and fleet.motors[0].speed == fast
  expect fleet.run(10 * second) == [CarId(0)]
  expect fleet.motors[0].odometer == metre and fleet.motors[0].speed == 0
}

test "a fast car takes the speed of a slow one ahead, and closes up when that stops" {
  var fleet = Fleet.new()
  fleet.add(slow, coil: metre, sensor: far, charge: far, standby: 0)
  fleet.add(fast, coil: 2 * metre, sensor: far, charge: far, standby: 0)
  fleet.follow(CarId(1), CarId(0), 100 * millimetre)
  _ = fleet.run(10 * second)
  expect fleet.motors[1].speed == slow
  _ = fleet.run(20 * second)
  expect fleet.motors[1].odometer == 1100 * millimetre

  fleet.follow_nobody(CarId(1))
  _ = fleet.run(20 * second)
  expect fleet.motors[1].odometer == 2 * metre
}

test "a battery goes flat once, from driving or from standing, and the car stays there" {
  var fleet = Fleet.new(), tripped = List<CarId>(), gone_flat = List<CarId>()
  fleet.add(fast, coil: metre, sensor: far, charge: 300 * millimetre, standby: 0)
  fleet.add(fast, coil: 0, sensor: far, charge: millimetre, standby: millimetre_per_second)
  for _ in 0..10 * second { fleet.advance(edit tripped, edit gone_flat) }
  expect gone_flat == [CarId(1), CarId(0)]
  expect fleet.motors[0].odometer == 300 * millimetre
}
