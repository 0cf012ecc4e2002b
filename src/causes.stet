// Works out why a car is standing, by following the chain of cars that it's waiting for.
import ./controller { Controller }
import ./town { CarId, PlaceId, Town, WireId }
import ./world { World }

pub type Cause =
  | flat_car(CarId)
  | service(PlaceId)  // A car is calling at that stop, or charging there.
  | gridlock(WireId)  // Cars wait for each other round a loop. This is its first wire in the file.
  | traffic(PlaceId)  // The cars ahead are moving, and it's waiting for its turn at that place.

pub fn Cause.describe(self, town: Town) -> Text {
  match self {
    :flat_car(car) => "behind {town.cars[car].name}, which is flat"
    :service(place) => {
      reason = if town.is_charger(place) { "a car charging" } else { "a bus calling" }
      "behind {reason} at {town.places[place].name}"
    }
    :gridlock(wire) => "gridlock on a loop through {town.wires[wire].name}"
    :traffic(place) => "slow traffic at {town.places[place].name}"
  }
}

// Whether the cars that are waiting for this go on doing so until there's an event for one of them.
// There's no event for the end of a bus's call.
pub fn Cause.lasts_until_disturbed(self, town: Town) -> Bool {
  match self {
    :flat_car(_) | :gridlock(_) => true
    :service(place) => town.is_charger(place)
    :traffic(_) => false
  }
}

type Finding = unknown | in_chain | found(Cause?)

// Remembers what it has found, so that a whole town at a standstill costs one step for each car.
pub type Tracer {
  findings: SideTable<CarId, Finding>,
  traced: List<CarId> = [],  // each car that has a finding, a chain at a time

  // The cars in the chains that have led to a cause, since it last started again.
  is_relied_on: SideTable<CarId, Bool>,
  relied_on: List<CarId> = [],
}

pub fn Tracer.new(town: Town) -> Tracer {
  Tracer {
    findings: SideTable.filled(town.cars, Finding.unknown),
    is_relied_on: SideTable.filled(town.cars, false),
  }
}

// Call this whenever the clock has moved on.
pub fn Tracer.forget(edit self) {
  for car in @traced { @findings[car] = :unknown }
  @traced.clear()
}

pub fn Tracer.has_relied_on(self, car: CarId) -> Bool { @is_relied_on[car] }

pub fn Tracer.start_again(edit self) {
  for car in @relied_on { @is_relied_on[car] = false }
  @relied_on.clear()
}

// Returns none if the chain ends at a car that's free to move.
pub fn Tracer.cause(edit self, car: CarId, world: World, control: Controller) -> Cause? {
  start = @traced.size
  cause = @follow_chain(car, world, control)
  for waiting in @traced[start..] {
    @findings[waiting] = :found(cause)
    if cause is not none and not replace(edit @is_relied_on[waiting], true) {
      @relied_on.push(waiting)
    }
  }

  cause
}

fn Tracer.follow_chain(edit self, first: CarId, world: World, control: Controller) -> Cause? {
  var car = first
  loop {
    match @findings[car] {
      :found(cause) => return cause
      :in_chain => return @gridlock_from(car, world)
      :unknown => {}
    }

    @findings[car] = :in_chain
    @traced.push(car)
    if control.serving(car) is some(place) { return :service(place) }
    if world.charge(car) == 0 { return :flat_car(car) }

    car = if world.is_at_coil(car) { control.waiting_for(car) } else { try world.blocker(car) }
  }
}

fn Tracer.gridlock_from(self, car: CarId, world: World) -> Cause {
  start = @traced.find(car) else panic("the car is in the chain")
  wire = @traced[start..].map(each => world.wire_under(each)).min() else panic("so it isn't empty")
  :gridlock(wire)
}
