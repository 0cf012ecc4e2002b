// The physical town: where the cars really are. It obeys orders and reports pulses, and the
// controller sees nothing else of it. A pulse is reported as soon as nothing can prevent or delay
// it, which for most is when the car is admitted to the wire.
part proofs/world

import ./agenda { Dial, Instant }
import ./events { Event }
import ./motion { Driver, Fleet, Stance }
import ./motor { Motor }
import ./plan { Plan }
import ./rings { Ring, Rings }
import ./signals {
  Admission, Entry, Listener, Order, Pulse, Sensors, approach_sensor, coil_sensor, out_sensor,
  room_sensor,
}
import ./town { CarId, PlaceId, Town, Wire, WireId, following_gap }
import ./units { Length, Ticks, never_again }

data Lane {
  from: PlaceId,
  to: PlaceId,
  length: i32,
  leg: i32,  // from the coil before it to its own
  sensors: Sensors,
  is_long: Bool,

  // The cars that have been admitted to the wire and not yet from it.
  ring: Ring,

  // The last car that was admitted, however long ago. A car behind it can get as far along the wire
  // as its odometer plus `light_offset`. At first it's any car, far away.
  last_car: CarId = CarId(0),
  light_offset: Length = motion.far,
}

// A car's way along one wire. `origin` is its odometer's reading at the wire's start.
data Stretch { wire: WireId, origin: Length }

// The last wire that a car was admitted to, and the one before. At first they're the same.
data Way { length: Length, current: Stretch, previous: Stretch }

// The last car that was admitted to a place, and its odometer's reading when its tail is out.
data Crossing { occupant: CarId = CarId(0), out: Length = 0 }

type SensorCount = Int where 0 <= it <= 4

// How many sensors a car has tripped on each wire of its way. The previous wire's fourth is off.
data Progress {
  current: SensorCount = 0,
  previous: SensorCount = coil_sensor,
  last_pulse: Instant = 0,
}

pub type World {
  town: read Town,
  dial: Dial,
  lanes: SideTable<WireId, Lane>,
  rings: Rings,
  crossings: SideTable<PlaceId, Crossing>,
  powered_since: SideTable<PlaceId, Ticks>,
  lowest_when_charged: SideTable<CarId, Length>,
  ways: SideTable<CarId, Way> = SideTable.new(),
  progress: SideTable<CarId, Progress>,
  fleet: Fleet,

  to_plan: List<CarId> = [],  // This is only kept to reuse its memory.
}
  claim lanes_match(@town, @lanes.items, @rings)
  claim @ways.items.size <= @town.cars.size
  claim every car, way in @ways.items { way.length == @town.cars[car].length }
  claim is_orderly(@scene())

// Whether every car has a plan, and is sure to be woken by its end.
pub spec fn World.is_settled(self) -> Bool { @fleet.is_all_booked() }

// Whether a car's body is over a point on a wire, measured from the wire's start.
pub spec fn World.is_over(self, car: CarId, wire: WireId, point: Length) -> Bool {
  require @fleet.has(car), Int(wire) < @town.wires.size

  way = @ways[car]
  0 <= point <= @town.wires[wire].length and any stretch in [way.current, way.previous] {
    nose = @fleet.position(car) - stretch.origin
    stretch.wire == wire and nose - @town.cars[car].length <= point <= nose
  }
}

// The junction, stop or charger that a car has been admitted to, until its tail is out.
pub spec fn World.place_taken_by(self, car: CarId) -> PlaceId? {
  require @fleet.has(car)

  Stretch { wire, origin } = @ways[car].current
  if @fleet.position(car) - @town.cars[car].length < origin { @town.wires[wire].from } else { none }
}

// Cars never pass through one another, on a wire or in a junction.
pub proof fn cars_never_overlap(world: World, one: CarId, other: CarId) {
  require world.fleet.has(one), world.fleet.has(other), one != other
  claim every wire: WireId {
    every point: Length {
      Int(wire) >= world.town.wires.size
        or not (world.is_over(one, wire, point) and world.is_over(other, wire, point))
    }
  }

  claim world.place_taken_by(one) is none
    or world.place_taken_by(one) != world.place_taken_by(other)

  all_keep_behind(world)
  keep_apart(world.scene(), Int(one), Int(other))
  keep_apart(world.scene(), Int(other), Int(one))
}

// That covers all of a car: it's between the start of one wire and the coil of the next, and
// there's just a junction between the two.
pub proof fn no_car_is_off_its_way(world: World, car: CarId) {
  require world.fleet.has(car)

  spec (current, previous) = (world.ways[car].current, world.ways[car].previous)
  spec (wire, wire_before) = (world.town.wires[current.wire], world.town.wires[previous.wire])
  claim previous.origin + world.town.cars[car].length <= world.fleet.position(car)
  claim world.fleet.position(car) <= current.origin + wire.length
  claim current == previous
    or (wire_before.to == wire.from
      and current.origin
        == previous.origin + wire_before.length + world.town.places[wire.from].size)
}

// In the first tick, each car trips all the sensors that it was put down beyond.
pub fn World.new(town: Town) -> World {
  claim result.is_settled()
  claim result.fleet.drivers.items.size == town.cars.size

  longest = town.longest_car()
  var rings = Rings.new(), lanes = SideTable<WireId, Lane>.new()
  lanes.items.reserve(town.wires.size)
  for at, wire in town.wires {
    invariant lanes.items.size == at and are_apart(lanes.items, rings)

    size = town.places[wire.from].size
    if size < following_gap or wire.length < 0 { panic("a town file allows no such size") }
    lanes.push(Lane {
      from: wire.from,
      to: wire.to,
      length: i32(wire.length),
      leg: i32(size + wire.length),
      sensors: signals.sensors_on(town, wire, longest),
      is_long: signals.is_long(wire.length, longest),
      ring: rings.add(),
    })
  }

  var world = World {
    town,
    dial: Dial.new(town.cars.size),
    lanes,
    rings,
    crossings: SideTable.filled(town.places, Crossing {}),
    powered_since: SideTable.filled(town.places, 0),
    lowest_when_charged: SideTable.filled_by(town.cars, car => car.capacity),
    progress: SideTable.filled(town.cars, Progress {}),
    fleet: Fleet.new(town.cars.size),
  }

  for at in 0..town.cars.size {
    invariant world.fleet.drivers.items.size == at and world.town == town and world.is_settled()

    world.put_down_next_car()
  }

  world.fleet.wake_all()
  world
}

fn World.put_down_next_car(edit self) {
  claim if (old self).is_settled() { @is_settled() }
  claim @fleet.drivers.items.size == old @fleet.drivers.items.size + 1 and @town == old @town

  id = CarId(@ways.items.size)
  car = @town.cars[id]
  if not 0 <= car.length <= car.start_nose { panic("a car starts with all of it on its wire") }

  spec before = @scene()
  start = Stretch { wire: car.start_wire, origin: -car.start_nose }
  lane = @lanes[start.wire]
  motor = Motor.new(car.top_speed, car.start_charge(), @town.settings.standby)
  @fleet.add(
    motor,
    start.origin + lane.length,
    lane.last_car,
    lead: start.origin + lane.light_offset,
  )
  @ways.push(Way { length: car.length, current: start, previous: start })
  join(edit @lanes, edit @rings, id, @ways[id])
  proof putting_down_is_orderly(before, @scene())
}

pub fn World.odometer(self, car: CarId) -> Length { @fleet.motor(car).odometer }

pub fn World.last_moved(self, car: CarId) -> Ticks { @fleet.motor(car).last_moved }

// This is quicker than `last_moved` if the car has been admitted somewhere since that time.
pub fn World.has_moved_since(self, car: CarId, time: Ticks) -> Bool {
  @fleet.drivers[car].plan.motor.last_moved > time or @last_moved(car) > time
}

// The last wire that a car was admitted to.
pub fn World.last_wire(self, car: CarId) -> WireId { @ways[car].current.wire }

pub fn World.charge(self, car: CarId) -> Length { @fleet.motor(car).charge() }

// This is quicker than `charge`. A car is woken in the tick in which it goes flat, so once that
// tick's wakes are done, its plan knows.
pub fn World.is_flat(self, car: CarId) -> Bool { @fleet.drivers[car].plan.motor.charge() == 0 }

pub fn World.lowest_charge(self, car: CarId) -> Length {
  min(@lowest_when_charged[car], @charge(car))
}

pub fn World.is_at_coil(self, car: CarId) -> Bool { @odometer(car) == @fleet.drivers[car].coil }

// The car whose tail light this one has closed right up to, if it isn't at its coil.
pub fn World.blocker(self, car: CarId) -> CarId? {
  if @odometer(car) == @fleet.light(car) { @fleet.drivers[car].leader } else { none }
}

// The wire that a car's nose is on, or the one that it's heading for if it's in a junction.
pub fn World.wire_under(self, car: CarId) -> WireId {
  Way { current, previous, .. } = @ways[car]
  coil = previous.origin + @lanes[previous.wire].length
  if @odometer(car) <= coil { previous.wire } else { current.wire }
}

inline fn join(edit lanes: SideTable<WireId, Lane>, edit rings: Rings, car: CarId, way: Way) {
  spec wire = Int(way.current.wire)
  proved require are_apart(lanes.items, rings)
  claim are_apart(lanes.items, rings) and has_joined(old lanes.items, lanes.items, car, way)
  claim queues(lanes.items, rings) == queues(old lanes.items, old rings)
    .with_item_at(wire, queues(old lanes.items, old rings)[wire] + [car])

  edit lane = lanes[way.current.wire]
  rings.push(edit lane.ring, car)
  lane.last_car = car
  lane.light_offset = -way.current.origin - way.length - following_gap
}

inline fn leave(edit lanes: SideTable<WireId, Lane>, rings: Rings, wire: WireId) {
  spec before = queues(old lanes.items, rings)
  proved require are_apart(lanes.items, rings)
  claim are_apart(lanes.items, rings) and has_left(old lanes.items, lanes.items, wire)
  claim before[Int(wire)].size > 0
  claim queues(lanes.items, rings) == before.with_item_at(Int(wire), before[Int(wire)][1..])

  _ = rings.pop(edit lanes[wire].ring) else panic("there's no car to admit")
}

pub fn World.move_on_to(edit self, now: Ticks) {
  proved require @is_settled() and now <= @next_wake()
  claim @is_settled() and @next_wake() == (old self).next_wake()
  claim @fleet.now == now

  spec before = @scene()
  @fleet.move_on_to(now)
  proof driving_is_orderly(before, @scene())
}

// All of a tick's wakes have to come before its orders.
pub fn World.next_wake(self) -> Ticks { @fleet.next_wake() }

// Sees to the car that's next to wake, and returns an event if it has just gone flat.
pub inline fn World.wake_next(edit self, edit listener: any Listener) -> Event? {
  proved require @is_settled() and @fleet.now == @next_wake()
  claim @is_settled()
  claim @fleet.now == old @fleet.now

  car = @fleet.wake_next()
  had_charge = @fleet.drivers[car].plan.motor.charge() > 0
  if not @fleet.catch_up_if_due(car) { return none }
  has_gone_flat = @fleet.drivers[car].plan.motor.charge() == 0 and had_charge
  @plan_behind(car, @fleet.least_light(car), edit listener)
  if has_gone_flat { :went_flat(car, @wire_under(car)) } else { none }
}

pub fn World.next_sweep(self) -> Ticks { @fleet.next_sweep }

// Call this after the orders of a tick that isn't after `next_sweep`.
pub fn World.end_tick(edit self) {
  proved require @is_settled()
  claim @is_settled()

  if @fleet.now == @fleet.next_sweep { @fleet.sweep() }
}

// An order takes effect in time for the next tick.
pub fn World.obey(edit self, order: Order, edit listener: any Listener) {
  proved require @is_settled()
  claim @is_settled()
  claim @fleet.now == old @fleet.now

  match order {
    :admit(admission) => @admit(admission, edit listener)
    :power_on(charger) => @plan(@power_on(charger), edit listener)
    :power_off(charger) => @plan(@power_off(charger), edit listener)
  }

  @plan_dropped(edit listener)
}

// The controller only has the sensors to go by, so each of its admissions is checked here against
// where the cars really are.
pub inline fn World.admit(edit self, admission: Admission, edit listener: any Listener) {
  proved require @is_settled()
  claim @is_settled()
  claim @fleet.now == old @fleet.now

  Admission { wire, exit } = admission
  car = @rings.first(@lanes[wire].ring) else panic("there's no car to admit")
  @fleet.interrupt(car, edit @to_plan)
  light = @switch(car, wire, exit)

  edit progress = @progress[car]
  progress.previous = progress.current
  progress.current = 0
  @plan_behind(car, light, edit listener)
  if not @to_plan.is_empty() { @plan_dropped(edit listener) }
}

// Moves a wire's first car to the back of an exit, and returns its `least_light` there.
inline fn World.switch(edit self, car: CarId, wire: WireId, exit: WireId) -> Length {
  proved require @fleet.is_unplanned(car) and Int(wire) < @lanes.items.size
  proved require @rings.cars(@lanes[wire].ring).first() == car
  claim @fleet.books_all_but(car, old @fleet) and @to_plan == old @to_plan
  claim @fleet.now == old @fleet.now and @fleet.is_unplanned(car)
  claim result <= @fleet.position(@fleet.drivers[car].leader) + @fleet.drivers[car].lead

  // The last car on the exit has its tail at least this one's length along it.
  claim @ways[car].current.wire == exit
  claim @fleet.position(@fleet.drivers[car].leader) + @fleet.drivers[car].lead + following_gap
    >= @ways[car].current.origin + @town.cars[car].length

  place = @lanes[wire].to
  beyond = @lanes[exit]
  if beyond.from != place { panic("the switch can't lead to that wire") }

  Crossing { occupant, out } = @crossings[place]
  if not @fleet.has_reached(occupant, out) {
    panic("a car was admitted to a junction that has another in it")
  }

  Way { length, current, .. } = copy @ways[car]
  if @fleet.drivers[car].plan.motor.odometer < current.origin + length {
    panic("a car was admitted to a junction before it was out of the last")
  }

  // A junction is no narrower than the gap, so a car that has room isn't past the light either.
  coil = @fleet.drivers[car].coil + beyond.leg
  origin = coil - beyond.length
  (leader, lead) = (beyond.last_car, origin + beyond.light_offset)
  light = @fleet.least_odometer(leader) + lead
  light_needed = origin + length - following_gap
  if light < light_needed and @odometer(leader) + lead < light_needed {
    panic("a car was admitted with no room beyond")
  }

  spec before = @scene()
  proof plan.never_backs_up(@fleet.drivers[car].plan, @fleet.now, @fleet.now)
  prove is_placed(before, Int(car))
  @fleet.release(car, coil, leader, lead)
  @ways[car] = Way { length, current: Stretch { wire: exit, origin }, previous: current }
  @crossings[place] = Crossing { occupant: car, out: origin + length }
  leave(edit @lanes, @rings, wire)
  spec between = @lanes.items
  join(edit @lanes, edit @rings, car, @ways[car])
  proof switching_is_orderly(before, between, @scene(), Int(wire), Int(exit))
  light
}

spec fn World.is_settled_but_for(self, cars: [CarId]) -> Bool {
  every at in 0..@fleet.drivers.items.size {
    @fleet.is_booked(at) or any car in cars { Int(car) == at }
  }
}

fn World.plan_dropped(edit self, edit listener: any Listener) {
  proved require @is_settled_but_for(@to_plan)
  claim @is_settled()
  claim @fleet.now == old @fleet.now

  for index in 0..@to_plan.size {
    invariant @is_settled_but_for(@to_plan[index..])

    car = @to_plan[index]
    if @fleet.catch_up_if_due(car) { @plan(car, edit listener) }
  }

  @to_plan.clear()
}

fn World.car_on_charger(edit self, charger: PlaceId) -> CarId {
  claim @fleet.has_dropped(result, @to_plan, old @fleet)
  claim @fleet.now == old @fleet.now and @fleet.is_unplanned(result)

  wire = @town.places[charger].entries[0]
  car = @rings.first(@lanes[wire].ring) else panic("there's no car at the charger")
  @fleet.interrupt(car, edit @to_plan)
  if not @is_at_coil(car) { panic("the car isn't on the charger") }
  car
}

// The charger runs the car's lights. What it puts into the battery is added when it's turned off.
// These two return the car.
fn World.power_on(edit self, charger: PlaceId) -> CarId {
  claim @fleet.has_dropped(result, @to_plan, old @fleet)
  claim @fleet.now == old @fleet.now and @fleet.is_unplanned(result)

  car = @car_on_charger(charger)
  @powered_since[charger] = @fleet.now
  @lowest_when_charged[car] = @lowest_charge(car)
  @fleet.set_battery(car, @charge(car), standby: 0)
  car
}

fn World.power_off(edit self, charger: PlaceId) -> CarId {
  claim @fleet.has_dropped(result, @to_plan, old @fleet)
  claim @fleet.now == old @fleet.now and @fleet.is_unplanned(result)

  car = @car_on_charger(charger)
  :charger(time) = @town.places[charger].kind else panic("only a charger has power")
  gained = @town.cars[car].range.mul_div(@fleet.now - @powered_since[charger], time, :floor)
    else panic("a charge ends within a second of filling the battery")
  charge = min(@charge(car) + gained, @town.cars[car].capacity)
  @fleet.set_battery(car, charge, @town.settings.standby)
  car
}

// The car has to be caught up.
fn World.plan(edit self, car: CarId, edit listener: any Listener) {
  proved require @fleet.is_unplanned(car)
  claim @fleet.has_booked(car, old @fleet) and @to_plan == old @to_plan
  claim @fleet.drivers.items.size == old @fleet.drivers.items.size
  claim @fleet.now == old @fleet.now

  @plan_behind(car, @fleet.least_light(car), edit listener)
}

inline fn World.plan_behind(edit self, car: CarId, light: Length, edit listener: any Listener) {
  proved require @fleet.is_unplanned(car)
  proved require light <= @fleet.position(@fleet.drivers[car].leader) + @fleet.drivers[car].lead
  claim @fleet.has_booked(car, old @fleet) and @to_plan == old @to_plan
  claim @fleet.drivers.items.size == old @fleet.drivers.items.size
  claim @fleet.now == old @fleet.now

  is_clear = @fleet.look_ahead(car, light)
  sensor = @trip_usual_sensors(car, edit listener) else @trip_sensors(car, edit listener)
  @fleet.schedule(car, is_clear, sensor)
}

// A quick version of `trip_sensors`, for a car on a long wire that will be at top speed by its next
// sensor. In any other case it does nothing, and returns none.
inline fn World.trip_usual_sensors(edit self, car: CarId, edit listener: any Listener) -> Length? {
  proved require @fleet.is_unplanned(car)
  claim self == World { ..old self, progress: @progress }

  edit progress = @progress[car]
  Stretch { wire, origin } = @ways[car].current
  Driver { plan: Plan { motor, reach, .. }, sensor, .. } = @fleet.drivers[car]
  lane = @lanes[wire]
  if progress.previous < coil_sensor or not lane.is_long or sensor <= motor.odometer { return none }

  trip = Trip { car, dial: @dial, fleet: @fleet }
  approach = origin + lane.sensors[approach_sensor]
  if progress.current == out_sensor {
    (out, room) = (origin + lane.sensors[out_sensor], origin + lane.sensors[room_sensor])
    out_tick = motor.line_tick_at(out)
    if reach < room or not motor.is_cruising_by(out_tick) { return none }

    out_at = trip.pulse_at(out, out_tick, edit progress.last_pulse)
    room_at = trip.pulse_at(room, motor.line_tick_at(room), edit progress.last_pulse)
    progress.current = approach_sensor
    listener.hear(:entry(Entry { wire, out_at, room_at }))
  } else if progress.current != approach_sensor or motor.speed < motor.top_speed {
    return none
  }

  if reach < approach { return approach }
  at = trip.pulse_at(approach, motor.line_tick_at(approach), edit progress.last_pulse)
  progress.current = coil_sensor
  listener.hear(:pulse(Pulse { wire, sensor: approach_sensor, at }))

  // No glide goes right up to a coil.
  coil = lane.sensors[coil_sensor]
  if coil == signals.no_sensor { motion.nothing_to_trip } else { origin + coil }
}

// Reports the sensors that a car trips within its reach, and returns the reading of the next one.
fn World.trip_sensors(edit self, car: CarId, edit listener: any Listener) -> Length {
  proved require @fleet.is_unplanned(car)
  claim self == World { ..old self, progress: @progress }

  edit progress = @progress[car]
  trip = Trip { car, dial: @dial, fleet: @fleet }
  Way { current, previous, .. } = @ways[car]
  if progress.previous < coil_sensor {
    sensors = @lanes[previous.wire].sensors[..coil_sensor]
    next =
      trip.along(previous, sensors, edit progress.previous, edit progress.last_pulse, edit listener)
    if next != motion.nothing_to_trip { return next }
    progress.previous = coil_sensor
  }

  sensors = @lanes[current.wire].sensors
  trip.along(current, sensors, edit progress.current, edit progress.last_pulse, edit listener)
}

// A car's glide as far as its reach.
data Trip { car: CarId, dial: Dial, fleet: read Fleet }

// The instant of the car's next pulse, which is in the tick in which its glide gets to a reading.
inline fn Trip.pulse_at(self, reading: Length, tick: Ticks, edit last_pulse: Instant) -> Instant {
  spec own = @fleet.drivers[@car].plan
  proved require @fleet.is_unplanned(@car) and reading <= own.reach
  proved require (tick >= @fleet.now and own.motor.glide(tick) >= reading)
    or own.motor.line_at(tick) >= reading

  // A pulse is reported ahead of time, but is never dated before its car is really at the sensor.
  claim @fleet.will_reach(@car, reading, @dial.tick(result))

  last_pulse = max(@dial.instant(tick, @car), last_pulse + signals.instants_per_pulse)
  proof {
    motion.glide_will_reach(@fleet, @car, reading, tick, @dial.tick(last_pulse))
  }

  last_pulse
}

inline fn Trip.along(
  self,
  stretch: Stretch,
  sensors: [i32],
  edit tripped: SensorCount,
  edit last_pulse: Instant,
  edit listener: any Listener,
) -> Length {
  proved require @fleet.is_unplanned(@car)

  Plan { motor, reach, .. } = @fleet.drivers[@car].plan
  while tripped < sensors.size {
    sensor = tripped
    if sensors[sensor] == signals.no_sensor { break }
    reading = stretch.origin + sensors[sensor]
    if reading > reach { return reading }

    at = @pulse_at(reading, motor.tick_at(reading), edit last_pulse)
    tripped += 1
    listener.hear(:pulse(Pulse { wire: stretch.wire, sensor, at }))
  }

  motion.nothing_to_trip
}
