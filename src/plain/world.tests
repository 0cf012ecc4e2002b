// The physical town: where the cars really are. It obeys admissions and reports pulses, and the
// controller sees nothing else of it.
import ../events { Event }
import ./motion { Fleet }
import ./signals { Admission, Order, Pulse }
import ../town { CarId, PlaceId, Town, WireId, following_gap }
import ../units { Length, Ticks }

// A car on a wire. `origin` is its odometer's reading at the wire's start.
data Slot { car: CarId, origin: Length }

// The sensor that a car will trip next, and the wires before and after that sensor's.
data Progress {
  wire: WireId,
  origin: Length,
  next_sensor: Size = 0,
  previous: WireId? = none,  // until the car is out of the junction between them
  next: WireId? = none,      // once the car has been admitted to it
}

// The reading of a car's next sensor while it has none to reach.
const nothing_to_trip: Length = Int.max_value()

pub type World {
  town: read Town,
  sensors: SideTable<WireId, List<Length>>,

  // Each wire's cars are in a ring, front first. From its admission until it's out of the junction,
  // a car is in the rings of both wires, so that the cars behind it on either one see its light.
  rings: SideTable<WireId, Deque<Slot>>,
  is_occupied: SideTable<PlaceId, Bool>,
  powered_since: SideTable<PlaceId, Ticks>,
  lowest_when_charged: SideTable<CarId, Length>,
  progress: SideTable<CarId, Progress> = SideTable.new(),
  fleet: Fleet = Fleet.new(),

  // These are only kept to reuse their memory.
  tripped: List<CarId> = [],
  gone_flat: List<CarId> = [],
}

// In the first tick, each car trips all the sensors that it was put down beyond.
pub fn World.new(town: Town) -> World {
  var world = World {
    town,
    sensors: signals.lay_sensors(town),
    rings: SideTable.filled_by(town.wires, _ => Deque<Slot>()),
    is_occupied: SideTable.filled(town.places, false),
    powered_since: SideTable.filled(town.places, 0),
    lowest_when_charged: SideTable.filled_by(town.cars, car => car.capacity),
  }

  for id: CarId, car in town.cars {
    wire = car.start_wire
    origin = -car.start_nose
    world.fleet.add(
      car.top_speed,
      origin + town.wires[wire].length,
      origin + world.sensors[wire][0],
      car.capacity * car.charge_percent / 100,
      town.settings.standby,
    )
    world.progress.push(Progress { wire, origin })
    world.join(wire, Slot { car: id, origin })
  }

  world
}

pub fn World.odometer(self, car: CarId) -> Length { @fleet.motor(car).odometer }

pub fn World.charge(self, car: CarId) -> Length { @fleet.motor(car).charge }

pub fn World.lowest_charge(self, car: CarId) -> Length {
  min(@lowest_when_charged[car], @charge(car))
}

pub fn World.is_at_coil(self, car: CarId) -> Bool { @odometer(car) == @fleet.motor(car).coil }

// The car whose tail light this one has closed right up to.
pub fn World.blocker(self, car: CarId) -> CarId? {
  motor = @fleet.motor(car)
  leader = CarId(motor.leader)
  if motor.odometer == @odometer(leader) + motor.lead { leader } else { none }
}

// The wire that a car's nose is on, or the one that it's heading for if it's in a junction.
pub fn World.wire_under(self, car: CarId) -> WireId {
  progress = @progress[car]
  previous = progress.previous else return progress.wire
  coil = progress.origin - @town.places[@town.wires[previous].to].size
  if @odometer(car) <= coil { previous } else { progress.wire }
}

// Where a car's tail is on the wire that it has this slot in.
fn World.tail(self, slot: Slot) -> Length {
  @odometer(slot.car) - slot.origin - @town.cars[slot.car].length
}

// Puts a car at the back of a wire's ring, behind the tail light of the last one there.
fn World.join(edit self, wire: WireId, slot: Slot) {
  if @rings[wire].last() is some(ahead) {
    lead = slot.origin - ahead.origin - @town.cars[ahead.car].length - following_gap
    @fleet.follow(slot.car, ahead.car, lead)
  }

  @rings[wire].push_back(slot)
}

// How much of the start of a wire is free.
fn World.room_on(self, wire: WireId) -> Length {
  if @rings[wire].last() is some(last) { @tail(last) } else { @town.wires[wire].length }
}

pub fn World.obey(edit self, now: Ticks, order: Order) {
  match order {
    :admit(admission) => @admit(admission)
    :power_on(charger) => @power_on(now, charger)
    :power_off(charger) => @power_off(now, charger)
  }
}

// The controller only has the sensors to go by, so each of its admissions is checked here against
// where the cars really are.
fn World.admit(edit self, admission: Admission) {
  Admission { wire, exit } = admission
  place = @town.wires[wire].to
  front = @rings[wire].first() else panic("there's no car to admit")
  car = front.car
  if @town.wires[exit].from != place { panic("the switch can't lead to that wire") }
  if @is_occupied[place] {
    panic("a car was admitted to a junction that has another in it")
  }

  if @room_on(exit) < @town.cars[car].length { panic("a car was admitted with no room beyond") }

  origin = front.origin + @town.wires[wire].length + @town.places[place].size
  @is_occupied[place] = true
  @join(exit, Slot { car, origin })
  @fleet.set_coil(car, origin + @town.wires[exit].length)
  @progress[car].next = exit
  @aim_at_next_sensor(car)
}

fn World.car_on_charger(self, charger: PlaceId) -> CarId {
  wire = @town.places[charger].entries[0]
  front = @rings[wire].first() else panic("there's no car at the charger")
  if @odometer(front.car) - front.origin != @town.wires[wire].length {
    panic("the car isn't on the charger")
  }

  front.car
}

// The charger runs the car's lights. What it puts into the battery is added when it's turned off,
// which keeps charging out of the hot loop.
fn World.power_on(edit self, now: Ticks, charger: PlaceId) {
  car = @car_on_charger(charger)
  @powered_since[charger] = now
  @lowest_when_charged[car] = @lowest_charge(car)
  @fleet.set_battery(car, @charge(car), standby: 0)
}

fn World.power_off(edit self, now: Ticks, charger: PlaceId) {
  car = @car_on_charger(charger)
  :charger(time) = @town.places[charger].kind else panic("only a charger has power")
  gained = Int(i128(now - @powered_since[charger]) * @town.cars[car].range / time)
  charge = min(@charge(car) + gained, @town.cars[car].capacity)
  @fleet.set_battery(car, charge, @town.settings.standby)
}

// Runs one tick of the clock.
pub fn World.tick(edit self, edit pulses: List<Pulse>, edit events: List<Event>) {
  @tripped.clear()
  @gone_flat.clear()
  @fleet.advance(edit @tripped, edit @gone_flat)
  for index in 0..@tripped.size {
    car = @tripped[index]
    while @odometer(car) >= @fleet.motor(car).sensor { pulses.push(@trip_sensor(car)) }
  }

  for car in @gone_flat { events.push(:went_flat(car, @wire_under(car))) }
}

fn World.trip_sensor(edit self, car: CarId) -> Pulse {
  edit progress = @progress[car]
  pulse = Pulse { wire: progress.wire, sensor: progress.next_sensor }
  progress.next_sensor += 1
  if progress.previous.take() is some(wire) { @leave(wire) }
  @aim_at_next_sensor(car)
  pulse
}

// The wire's front car is through the junction at its end.
fn World.leave(edit self, wire: WireId) {
  @rings[wire].pop_front()
  @is_occupied[@town.wires[wire].to] = false
  if @rings[wire].first() is some(front) { @fleet.follow_nobody(front.car) }
}

fn World.aim_at_next_sensor(edit self, car: CarId) {
  edit progress = @progress[car]
  if progress.next_sensor == @sensors[progress.wire].size and progress.next is some(exit) {
    wire = @town.wires[progress.wire]
    origin = progress.origin + wire.length + @town.places[wire.to].size
    progress = Progress { wire: exit, origin, previous: progress.wire }
  }

  position = @sensors[progress.wire].get(progress.next_sensor)
  @fleet.set_sensor(
    car,
    if position is some(ahead) { progress.origin + ahead } else { nothing_to_trip },
  )
}
