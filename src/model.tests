// A slow, plain version of the physical town. It has no rings and no leaders: in each tick, every
// car looks at every other. It shares no code with src/world.stet or src/motion.stet.
import ./events { Event }
import ./signals { Admission, Order }
import ./town { CarId, PlaceId, Town, WireId }

pub data ModelCar {
  length: Int,
  top_speed: Int,
  // the wire that its tail is on or has just left, and any that it's admitted to
  path: List<WireId>,
  nose: Int,  // from the start of the path
  charge: Int,
  charging_ticks: Int? = none,
  speed: Int = 0,
  driven: Int = 0,
}

pub data Model { town: read Town, cars: List<ModelCar> }

// The part of a car that's on one wire, or would be if the wire went on at both ends.
data Span { car: Int, wire: WireId, tail: Int, nose: Int }

pub fn Model.new(town: Town) -> Model {
  cars = town.cars.map(car => ModelCar {
    length: car.length,
    top_speed: car.top_speed,
    path: [car.start_wire],
    nose: car.start_nose,
    charge: car.capacity * car.charge_percent / 100,
  })

  Model { town, cars }
}

fn Model.with_junction(self, id: WireId) -> Int {
  @town.wires[id].length + @town.places[@town.wires[id].to].size
}

fn Model.spans(self) -> List<Span> {
  var spans = List<Span>()
  for index, car in @cars {
    var nose = car.nose
    for wire in car.path {
      spans.push(Span { car: index, wire, tail: nose - car.length, nose })
      nose -= @with_junction(wire)
    }
  }

  spans
}

// Moves the cars, and returns the (wire, sensor, car) of each sensor that one drove onto.
pub fn Model.tick(edit self, sensors: SideTable<WireId, List<Int>>) -> List<(Int, Int, Int)> {
  spans = @spans()
  var tripped = List<(Int, Int, Int)>()
  for index in 0..@cars.size {
    own = spans.filter(span => span.car == index)
    var room = @town.wires[own[own.size - 1].wire].length - own[own.size - 1].nose
    for mine in own {
      for other in spans {
        is_ahead = other.wire == mine.wire and other.nose > mine.nose
        if is_ahead { room = min(room, other.tail - 20_000 - mine.nose) }
      }
    }

    edit car = @cars[index]
    car.speed = min(min(car.speed + 400, car.top_speed), min(room / 8 + 250, room))
    car.speed = min(car.speed, car.charge)
    if car.charging_ticks is some(ticks) {
      car.charging_ticks = ticks + 1
    } else {
      used = if car.speed > 0 { car.speed } else { @town.settings.standby }
      car.charge = max(car.charge - used, 0)
    }

    car.nose += car.speed
    car.driven += car.speed
    for mine in own {
      for sensor, position in sensors[mine.wire] {
        is_tripped = mine.nose < position <= mine.nose + car.speed
        if is_tripped { tripped.push((Int(mine.wire), sensor, index)) }
      }
    }

    behind = @with_junction(@cars[index].path[0])
    if @cars[index].nose - @cars[index].length >= behind {
      @cars[index].nose -= behind
      _ = @cars[index].path.remove(0)
    }
  }

  tripped
}

pub fn Model.wire_under(self, id: CarId) -> WireId {
  car = @cars[Int(id)]
  if car.nose <= @town.wires[car.path[0]].length { car.path[0] } else { car.path[1] }
}

// How far a car has to drive to the coil of the last wire that it was admitted to.
pub fn Model.to_coil(self, id: CarId) -> Int {
  last = @spans().filter(span => span.car == Int(id)).last() else panic("a car is on some wire")
  @town.wires[last.wire].length - last.nose
}

// The order that an event of the trace stands for.
pub fn order_for(event: Event) -> Order? {
  match event {
    :admitted(_, wire, exit) | :admitted_flat(_, wire, exit) =>
      Order.admit(Admission { wire, exit })
    :started_charging(_, charger) => Order.power_on(charger)
    :finished_charging(_, charger) => Order.power_off(charger)
    else => none
  }
}

pub fn Model.obey(edit self, order: Order) {
  match order {
    :admit(admission) => @admit(admission.wire, admission.exit)
    :power_on(charger) => @set_power(charger, true)
    :power_off(charger) => @set_power(charger, false)
  }
}

// The car that a wire's coil holds, or will.
pub fn Model.front_car(self, wire: WireId) -> CarId {
  on_wire = @spans().filter(span => span.wire == wire)
  front = on_wire.max_by(span => span.nose) else panic("the wire is empty")
  CarId(front.car)
}

fn Model.admit(edit self, wire: WireId, exit: WireId) {
  car = Int(@front_car(wire))
  @cars[car].path.push(exit)
}

fn Model.set_power(edit self, charger: PlaceId, is_on: Bool) {
  id = @front_car(@town.places[charger].entries[0])
  :charger(time) = @town.places[charger].kind else panic("it isn't a charger")
  edit car = @cars[Int(id)]
  if car.charging_ticks is some(ticks) {
    gained = Int(i128(ticks) * @town.cars[id].range / time)
    car.charge = min(car.charge + gained, @town.cars[id].capacity)
  }

  car.charging_ticks = if is_on { 0 } else { none }
}

// How much of the start of a wire has no car on it, or on the way to it.
pub fn Model.free_length(self, wire: WireId) -> Int {
  tails = @spans().filter(span => span.wire == wire).map(span => span.tail)
  min(tails.min() else Int.max_value(), @town.wires[wire].length)
}

// The cars whose tail lights one has closed right up to.
pub fn Model.lights_stopping(self, id: CarId) -> List<CarId> {
  spans = @spans()
  own = spans.filter(span => span.car == Int(id))
  spans.filter_map(other => {
    is_close = own.any(mine => mine.wire == other.wire and other.tail - 20_000 == mine.nose)
    if is_close { CarId(other.car) } else { none }
  })
}

// Whether two cars are on the same piece of a wire, or in one junction.
pub fn Model.has_crash(self) -> Bool {
  spans = @spans()
  var in_use = List<PlaceId>()
  for index, span in spans {
    wire = @town.wires[span.wire]
    if span.nose > wire.length and span.tail < @with_junction(span.wire) {
      if in_use.has(wire.to) { return true }
      in_use.push(wire.to)
    }

    for other in spans[..index] {
      from = max(max(span.tail, other.tail), 0)
      to = min(min(span.nose, other.nose), wire.length)
      if other.wire == span.wire and from < to { return true }
    }
  }

  false
}
