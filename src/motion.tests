import ./plain/motion as plain
import ./units { Speed, metre, millimetre, millimetre_per_second, second }

const fast: Speed = 200 * millimetre_per_second
const slow: Speed = 50 * millimetre_per_second
const first = CarId(0)
const other = CarId(1)

// A fleet on a road that may have sensors, at even distances.
data Road {
  fleet: Fleet = Fleet.new(2),
  sensor_spacing: Length? = none,
  gone_flat: List<CarId> = [],
  plans: Int = 0,
}

fn Road.add(edit self, speed: Speed, coil: Length, lead: Length = far, charge: Length = far) {
  standby = if charge == far { 0 } else { millimetre_per_second }
  @fleet.add(Motor.new(speed, charge, standby), coil, first, lead)
  @fleet.wake_all()
}

fn Road.plan(edit self, car: CarId) {
  is_clear = @fleet.look_ahead(car, @fleet.least_light(car))
  driver = @fleet.drivers[car]
  next = @sensor_spacing.map(spacing => (driver.plan.reach + 1).round_up(spacing))
  sensor = if next is some(reading) and reading <= driver.coil { reading } else { nothing_to_trip }
  @fleet.schedule(car, is_clear, sensor)
  @plans += 1
}

fn Road.plan_if_due(edit self, car: CarId) {
  had_charge = @fleet.drivers[car].plan.motor.charge() > 0
  if not @fleet.catch_up_if_due(car) { return }
  if had_charge and @motor(car).charge() == 0 { @gone_flat.push(car) }
  @plan(car)
}

fn Road.run(edit self, ticks: Ticks) {
  for _ in 0..ticks {
    @fleet.move_on_to(@fleet.now + 1)
    while @fleet.next_wake() == @fleet.now { @plan_if_due(@fleet.wake_next()) }
    if @fleet.now == @fleet.next_sweep { @fleet.sweep() }
  }
}

fn Road.admit_first(edit self, distance: Length) {
  var dropped = List<CarId>()
  @fleet.interrupt(first, edit dropped)
  @fleet.release(first, @fleet.drivers[first].coil + distance, first, far)
  @plan(first)
  for car in dropped { @plan_if_due(car) }
}

fn Road.motor(self, car: CarId) -> Motor { @fleet.motor(car) }

test "a car speeds up, cruises, brakes and stops exactly on the coil" {
  var road = Road {}
  road.add(fast, coil: metre)
  road.run(3)
  expect road.motor(first).odometer == 400 + 800 + 1200
  road.run(2 * second)
  expect road.motor(first).speed == fast
  road.run(10 * second)
  expect road.motor(first).odometer == metre and road.motor(first).speed == 0
  expect road.plans == 1
}

test "a fast car takes the speed of a slow one ahead, and closes up when that stops" {
  var road = Road {}
  road.add(slow, coil: metre)
  road.add(fast, coil: 2 * metre, lead: 100 * millimetre)
  road.run(10 * second)
  expect road.motor(other).speed == slow
  road.run(20 * second)
  expect road.motor(other).odometer == 1100 * millimetre
  expect road.fleet.wakes.first == never_again

  road.admit_first(2 * metre)
  road.run(30 * second)
  expect road.motor(other).odometer == 2 * metre
}

test "a battery goes flat once, from driving or from standing, and the car stays there" {
  var road = Road {}
  road.add(fast, coil: metre, charge: 300 * millimetre)
  road.add(fast, coil: 0, charge: millimetre)
  road.run(10 * second)
  expect road.gone_flat == [other, first]
  expect road.motor(first).odometer == 300 * millimetre
}

test "a car that stands for many sweeps goes flat in the right tick" {
  ticks = 3 * sweep_interval + each(-1, 0, 1, 2, 500)
  var road = Road {}
  road.add(fast, coil: 0, charge: ticks * millimetre_per_second)
  road.run(ticks - 1)
  expect road.gone_flat.is_empty()
  road.run(1)
  expect road.gone_flat == [first]
}

type PerSecond = Int where 1 <= it <= 1000
type Gap = Int where 0 <= it <= 500_000
type Followers = List<(PerSecond, Gap)> where it.size <= 6

test "no car in a line is ever past the light ahead or its coil" (top: PerSecond, rest: Followers) {
  var road = Road { fleet: Fleet.new(1 + rest.size) }
  road.add(top * millimetre_per_second, coil: 300 * millimetre)
  for index, (speed, gap) in rest {
    motor = Motor.new(speed * millimetre_per_second, charge: far, standby: 0)
    road.fleet.add(motor, coil: 2 * metre, CarId(index), lead: gap)
  }

  road.fleet.wake_all()
  for _ in 0..20 * second {
    road.run(1)
    if road.fleet.now % 150 == 0 { road.admit_first(300 * millimetre) }
    for index, driver in road.fleet.drivers.items {
      car = CarId(index)
      expect road.motor(car).odometer <= min(driver.coil, road.fleet.light(car))
    }
  }
}

// `behind` picks an earlier car to follow, so two may follow the same one.
data Starter { speed: PerSecond, gap: Gap, charge: Gap?, behind: u8 }
type Starters = List<Starter> where 1 <= it.size <= 6
type Spacing = Int where 1000 <= it <= 500_000

test "cars with sensors and flat batteries pass no light or coil, and match the plain version" (
  starters: Starters,
  spacing: Spacing,
) {
  var road = Road { fleet: Fleet.new(starters.size), sensor_spacing: spacing }
  var model = plain.Fleet.new(), tripped = List<CarId>(), gone_flat = List<CarId>()
  for index, Starter { speed, gap, charge, behind } in starters {
    (top_speed, battery) = (speed * millimetre_per_second, 1 + 2 * (charge else far))
    (leader, lead) = if index == 0 { (first, far) } else { (CarId(Int(behind) % index), gap) }
    coil = if index == 0 { 300 * millimetre } else { metre }
    road.fleet.add(Motor.new(top_speed, battery, standby: 900), coil, leader, lead)
    model.add(top_speed, coil, nothing_to_trip, battery, standby: 900)
    model.follow(CarId(index), leader, lead)
  }

  road.fleet.wake_all()
  for now in 1..30 * second {
    road.run(1)
    model.advance(edit tripped, edit gone_flat)
    if now % 130 == 0 {
      road.admit_first(300 * millimetre)
      model.set_coil(first, road.fleet.drivers[first].coil)
    }

    expect road.gone_flat == gone_flat
    for index, driver in road.fleet.drivers.items {
      car = CarId(index)
      motor = road.motor(car)
      expect motor.odometer <= min(driver.coil, road.fleet.light(car))
      expect (motor.odometer, motor.charge())
        == (model.motor(car).odometer, model.motor(car).charge)
    }
  }
}
