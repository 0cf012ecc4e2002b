// The physical town: where the cars really are. It obeys orders and reports pulses, and the
// controller sees nothing else of it. A pulse is reported as soon as nothing can prevent or delay
// it, which for most is when the car is admitted to the wire.
import ./agenda { Dial, Instant }
import ./events { Event }
import ./motion { Driver, Fleet }
import ./motor { Motor }
import ./plan { Plan }
import ./rings { Ring, Rings }
import ./signals {
  Admission, Entry, Listener, Order, Pulse, Sensors, approach_sensor, coil_sensor, out_sensor,
  room_sensor,
}
import ./town { CarId, PlaceId, Town, WireId, following_gap }
import ./units { Length, Ticks, never_again }

data Lane {
  from: PlaceId,
  to: PlaceId,
  length: i32,
  leg: i32,  // from the coil before it to its own
  sensors: Sensors,
  is_long: Bool,

  // The cars that have been admitted to the wire and not yet from it.
  ring: Ring,

  // The last car that was admitted, however long ago. A car behind it can get as far along the wire
  // as its odometer plus `light_offset`. At first it's any car, far away.
  last_car: CarId = CarId(0),
  light_offset: Length = motion.far,
}

type SensorCount = Int where 0 <= it <= 4

// A car's way along one wire. `origin` is its odometer's reading at the wire's start.
data Stretch { wire: WireId, origin: Length, next_sensor: SensorCount = 0 }

data Progress {
  length: Length,
  current: Stretch,  // the last wire that it was admitted to
  previous: Stretch,
  has_sensor_on_previous: Bool = false,
  last_pulse: Instant = 0,
}

pub type World {
  town: read Town,
  dial: Dial,
  lanes: SideTable<WireId, Lane>,
  rings: Rings,
  clear_at: SideTable<PlaceId, Ticks>,  // when the last car that was admitted is out of the place
  powered_since: SideTable<PlaceId, Ticks>,
  lowest_when_charged: SideTable<CarId, Length>,
  progress: SideTable<CarId, Progress> = SideTable.new(),
  fleet: Fleet,

  to_plan: List<CarId> = [],  // This is only kept to reuse its memory.
}

// In the first tick, each car trips all the sensors that it was put down beyond.
pub fn World.new(town: Town) -> World {
  longest = town.longest_car()
  var rings = Rings.new()
  lanes = SideTable<WireId, Lane>.filled_by(town.wires, wire => Lane {
    from: wire.from,
    to: wire.to,
    length: i32(wire.length),
    leg: i32(town.places[wire.from].size + wire.length),
    sensors: signals.sensors_on(town, wire, longest),
    is_long: signals.is_long(wire.length, longest),
    ring: rings.add(),
  })

  var world = World {
    town,
    dial: Dial.new(town.cars.size),
    lanes,
    rings,
    clear_at: SideTable.filled(town.places, 0),
    powered_since: SideTable.filled(town.places, 0),
    lowest_when_charged: SideTable.filled_by(town.cars, car => car.capacity),
    fleet: Fleet.new(town.cars.size),
  }

  for id: CarId, car in town.cars {
    start = Stretch { wire: car.start_wire, origin: -car.start_nose }
    lane = world.lanes[start.wire]
    motor = Motor.new(car.top_speed, car.capacity, town.settings.standby)
    coil = start.origin + lane.length
    world.fleet.add(motor, coil, lane.last_car, lead: start.origin + lane.light_offset)
    world.progress.push(Progress { length: car.length, current: start, previous: start })
    world.join(id, start)
  }

  world.fleet.wake_all()
  world
}

pub fn World.odometer(self, car: CarId) -> Length { @fleet.motor(car).odometer }

pub fn World.last_moved(self, car: CarId) -> Ticks { @fleet.motor(car).last_moved }

// This is quicker than `last_moved` if the car has been admitted somewhere since that time.
pub fn World.has_moved_since(self, car: CarId, time: Ticks) -> Bool {
  @fleet.drivers[car].plan.motor.last_moved > time or @last_moved(car) > time
}

// The last wire that a car was admitted to.
pub fn World.last_wire(self, car: CarId) -> WireId { @progress[car].current.wire }

pub fn World.charge(self, car: CarId) -> Length { @fleet.motor(car).charge() }

pub fn World.lowest_charge(self, car: CarId) -> Length {
  min(@lowest_when_charged[car], @charge(car))
}

pub fn World.is_at_coil(self, car: CarId) -> Bool { @odometer(car) == @fleet.drivers[car].coil }

// The car whose tail light this one has closed right up to, if it isn't at its coil.
pub fn World.blocker(self, car: CarId) -> CarId? {
  if @odometer(car) == @fleet.light(car) { @fleet.drivers[car].leader } else { none }
}

// The wire that a car's nose is on, or the one that it's heading for if it's in a junction.
pub fn World.wire_under(self, car: CarId) -> WireId {
  Progress { current, previous, .. } = @progress[car]
  coil = previous.origin + @lanes[previous.wire].length
  if @odometer(car) <= coil { previous.wire } else { current.wire }
}

inline fn World.join(edit self, car: CarId, stretch: Stretch) {
  edit lane = @lanes[stretch.wire]
  @rings.push(edit lane.ring, car)
  lane.last_car = car
  lane.light_offset = -stretch.origin - @progress[car].length - following_gap
}

// Call this only when no car has to be woken before that tick.
pub fn World.move_on_to(edit self, now: Ticks) { @fleet.move_on_to(now) }

// All of a tick's wakes have to come before its orders.
pub fn World.next_wake(self) -> Instant { @fleet.next_wake() }

// Sees to the car that's next to wake, and returns an event if it has just gone flat.
pub inline fn World.wake_next(edit self, edit listener: any Listener) -> Event? {
  claim @fleet.now == old @fleet.now

  car = @fleet.wake_next()
  had_charge = @fleet.drivers[car].plan.motor.charge() > 0
  if not @fleet.catch_up_if_due(car) { return none }
  has_gone_flat = @fleet.drivers[car].plan.motor.charge() == 0 and had_charge
  @plan_behind(car, @fleet.least_light(car), edit listener)
  if has_gone_flat { :went_flat(car, @wire_under(car)) } else { none }
}

pub fn World.next_sweep(self) -> Ticks { @fleet.next_sweep }

// Call this after the orders of a tick that isn't after `next_sweep`.
pub fn World.end_tick(edit self) {
  if @fleet.now == @fleet.next_sweep { @fleet.sweep() }
}

// An order takes effect in time for the next tick.
pub fn World.obey(edit self, order: Order, edit listener: any Listener) {
  claim @fleet.now == old @fleet.now

  match order {
    :admit(admission) => @admit(admission, edit listener)
    :power_on(charger) => @plan(@power_on(charger), edit listener)
    :power_off(charger) => @plan(@power_off(charger), edit listener)
  }

  @plan_dropped(edit listener)
}

// The controller only has the sensors to go by, so each of its admissions is checked here against
// where the cars really are.
pub inline fn World.admit(edit self, admission: Admission, edit listener: any Listener) {
  claim @fleet.now == old @fleet.now

  Admission { wire, exit } = admission
  car = @rings.pop(edit @lanes[wire].ring) else panic("there's no car to admit")
  place = @lanes[wire].to
  beyond = @lanes[exit]
  if beyond.from != place { panic("the switch can't lead to that wire") }
  if @clear_at[place] > @fleet.now {
    panic("a car was admitted to a junction that has another in it")
  }

  @fleet.interrupt(car, edit @to_plan)
  coil = @fleet.drivers[car].coil + beyond.leg
  origin = coil - beyond.length
  if coil < @fleet.drivers[car].coil { panic("a wire has a length") }
  (leader, lead) = (beyond.last_car, origin + beyond.light_offset)
  light = @fleet.least_odometer(leader) + lead
  light_needed = max(origin + @progress[car].length - following_gap, @fleet.drivers[car].coil)
  if light < light_needed and @odometer(leader) + lead < light_needed {
    panic("a car was admitted with no room beyond")
  }

  prove @fleet.drivers[car].coil <= min(coil, @fleet.position(leader) + lead)
  edit progress = @progress[car]
  progress.has_sensor_on_previous = progress.current.next_sensor < coil_sensor
  progress.previous = progress.current
  progress.current = Stretch { wire: exit, origin }
  @fleet.release(car, coil, leader, lead)
  @clear_at[place] = never_again
  @join(car, Stretch { wire: exit, origin })
  @plan_behind(car, light, edit listener)
  if not @to_plan.is_empty() { @plan_dropped(edit listener) }
}

fn World.plan_dropped(edit self, edit listener: any Listener) {
  claim @fleet.now == old @fleet.now

  for index in 0..@to_plan.size {
    car = @to_plan[index]
    if @fleet.catch_up_if_due(car) { @plan(car, edit listener) }
  }

  @to_plan.clear()
}

fn World.car_on_charger(edit self, charger: PlaceId) -> CarId {
  claim @fleet.now == old @fleet.now and @fleet.is_unplanned(result)

  wire = @town.places[charger].entries[0]
  car = @rings.first(@lanes[wire].ring) else panic("there's no car at the charger")
  @fleet.interrupt(car, edit @to_plan)
  if not @is_at_coil(car) { panic("the car isn't on the charger") }
  car
}

// The charger runs the car's lights. What it puts into the battery is added when it's turned off.
// These two return the car.
fn World.power_on(edit self, charger: PlaceId) -> CarId {
  claim @fleet.now == old @fleet.now and @fleet.is_unplanned(result)

  car = @car_on_charger(charger)
  @powered_since[charger] = @fleet.now
  @lowest_when_charged[car] = @lowest_charge(car)
  @fleet.set_battery(car, @charge(car), standby: 0)
  car
}

fn World.power_off(edit self, charger: PlaceId) -> CarId {
  claim @fleet.now == old @fleet.now and @fleet.is_unplanned(result)

  car = @car_on_charger(charger)
  :charger(time) = @town.places[charger].kind else panic("only a charger has power")
  gained = (@fleet.now - @powered_since[charger]) * @town.cars[car].charge_per_tick(time)
  charge = min(@charge(car) + gained, @town.cars[car].capacity)
  @fleet.set_battery(car, charge, @town.settings.standby)
  car
}

// The car has to be caught up.
fn World.plan(edit self, car: CarId, edit listener: any Listener) {
  proved require @fleet.is_unplanned(car)
  claim @fleet.now == old @fleet.now

  @plan_behind(car, @fleet.least_light(car), edit listener)
}

inline fn World.plan_behind(edit self, car: CarId, light: Length, edit listener: any Listener) {
  proved require @fleet.is_unplanned(car)
  proved require light <= @fleet.position(@fleet.drivers[car].leader) + @fleet.drivers[car].lead
  claim @fleet.now == old @fleet.now

  is_clear = @fleet.look_ahead(car, light)
  sensor = @trip_usual_sensors(car, edit listener)
    else @trip_sensors(car, @fleet.drivers[car].plan.reach, edit listener)
  @fleet.schedule(car, is_clear, sensor)
}

// A quick version of `trip_sensors` up to the car's reach, for a car on a long wire that will be at
// top speed by its next sensor. In any other case it does nothing, and returns none.
inline fn World.trip_usual_sensors(edit self, car: CarId, edit listener: any Listener) -> Length? {
  claim @fleet == old @fleet

  edit progress = @progress[car]
  Stretch { wire, origin, next_sensor } = progress.current
  Driver { plan: Plan { motor, reach, .. }, sensor, .. } = @fleet.drivers[car]
  lane = @lanes[wire]
  if progress.has_sensor_on_previous or not lane.is_long or sensor <= motor.odometer { return none }

  approach = origin + lane.sensors[approach_sensor]
  if next_sensor == out_sensor {
    room = origin + lane.sensors[room_sensor]
    out_tick = motor.line_tick_at(origin + lane.sensors[out_sensor])
    if reach < room or not motor.is_cruising_by(out_tick) { return none }

    out_at = next_pulse(edit progress.last_pulse, @dial.instant(out_tick, car))
    room_at = next_pulse(edit progress.last_pulse, @dial.instant(motor.line_tick_at(room), car))
    progress.current.next_sensor = approach_sensor
    @clear_at[lane.from] = out_tick
    listener.hear(:entry(Entry { wire, out_at, room_at }))
  } else if next_sensor != approach_sensor or motor.speed < motor.top_speed {
    return none
  }

  if reach < approach { return approach }
  at = next_pulse(edit progress.last_pulse, @dial.instant(motor.line_tick_at(approach), car))
  progress.current.next_sensor = coil_sensor
  listener.hear(:pulse(Pulse { wire, sensor: approach_sensor, at }))

  // No glide goes right up to a coil.
  coil = lane.sensors[coil_sensor]
  if coil == signals.no_sensor { motion.no_sensor } else { origin + coil }
}

// The instant of a car's next pulse, given its first instant in that tick.
inline fn next_pulse(edit last_pulse: Instant, first_in_tick: Instant) -> Instant {
  last_pulse = max(first_in_tick, last_pulse + signals.instants_per_pulse)
  last_pulse
}

// Reports the sensors that a car trips up to a reading, and returns the reading of the next one.
fn World.trip_sensors(edit self, car: CarId, reach: Length, edit listener: any Listener) -> Length {
  claim @fleet == old @fleet

  edit progress = @progress[car]
  trip = Trip { car, reach, dial: @dial, motor: @fleet.drivers[car].plan.motor }
  if progress.has_sensor_on_previous {
    edit previous = progress.previous
    sensors = @lanes[previous.wire].sensors[..coil_sensor]
    next = trip.along(edit previous, sensors, edit progress.last_pulse, edit listener)
    if next != motion.no_sensor { return next }
    progress.has_sensor_on_previous = false
  }

  edit current = progress.current
  lane = @lanes[current.wire]
  out = current.origin + lane.sensors[out_sensor]

  // A car that starts on the wire trips this sensor in the first tick, before any is admitted.
  if current.next_sensor == out_sensor and out <= reach {
    @clear_at[lane.from] = trip.motor.tick_at(out)
  }

  trip.along(edit current, lane.sensors, edit progress.last_pulse, edit listener)
}

// A car's glide as far as `reach`.
data Trip { car: CarId, reach: Length, dial: Dial, motor: read Motor }

inline fn Trip.along(
  self,
  edit stretch: Stretch,
  sensors: [i32],
  edit last_pulse: Instant,
  edit listener: any Listener,
) -> Length {
  while stretch.next_sensor < sensors.size {
    sensor = stretch.next_sensor
    if sensors[sensor] == signals.no_sensor { break }
    reading = stretch.origin + sensors[sensor]
    if reading > @reach { return reading }

    at = next_pulse(edit last_pulse, @dial.instant(@motor.tick_at(reading), @car))
    stretch.next_sensor += 1
    listener.hear(:pulse(Pulse { wire: stretch.wire, sensor, at }))
  }

  motion.no_sensor
}
