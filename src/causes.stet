// Works out why a car is standing, by searching the cars that it's waiting for, directly or not.
import ./controller { Controller }
import ./town { CarId, PlaceId, Town, WireId }
import ./world { World }

pub type Cause =
  | flat_car(CarId)
  | service(PlaceId)  // A car is calling at that stop, or charging there.
  | gridlock(WireId)  // Cars wait only for each other. This is their first wire in the file.
  | traffic(PlaceId)  // The cars ahead are moving, and it's waiting for its turn at that place.

pub fn Cause.describe(self, town: Town) -> Text {
  match self {
    :flat_car(car) => "behind {town.cars[car].name}, which is flat"
    :service(place) => {
      reason = if town.is_charger(place) { "a car charging" } else { "a bus calling" }
      "behind {reason} at {town.places[place].name}"
    }
    :gridlock(wire) => "gridlock on a loop through {town.wires[wire].name}"
    :traffic(place) => "slow traffic at {town.places[place].name}"
  }
}

// Whether it won't end by itself.
pub fn Cause.is_for_good(self) -> Bool { self is :flat_car(_) | :gridlock(_) }

// Whether the cars that are waiting for this go on doing so until there's an event for one of them.
// There's no event for the end of a bus's call.
pub fn Cause.lasts_until_disturbed(self, town: Town) -> Bool {
  match self {
    :flat_car(_) | :gridlock(_) => true
    :service(place) => town.is_charger(place)
    :traffic(_) => false
  }
}

// A car that would take any of several exits can have several causes. The one that counts has the
// lowest rank, and is of the kind that's likely to end soonest.
fn Cause.rank(self, town: Town) -> (Int, Int) {
  match self {
    :traffic(place) => (0, Int(place))
    :service(place) => (if town.is_charger(place) { 2 } else { 1 }, Int(place))
    :flat_car(car) => (3, Int(car))
    :gridlock(wire) => (4, Int(wire))
  }
}

type Finding = unknown | in_chain(position: Size) | found(Cause?)

// One car of the chain, or several that all wait for each other, and so have the same cause.
data Knot {
  start: Size,           // its first car's position in the chain
  first_awaited: Size,   // The awaited cars from this position on are its own.
  cause: Cause? = none,  // the one that counts, of those found beyond it so far
}

// Remembers what it has found, so that a whole town at a standstill costs one step for each car.
// The search is Gabow's, for strongly connected components.
pub type Tracer {
  town: read Town,
  findings: SideTable<CarId, Finding>,
  traced: List<CarId> = [],  // each car that has a finding

  // These are empty between searches. Each knot waits for the next.
  chain: List<CarId> = [],
  knots: List<Knot> = [],
  awaited: List<CarId> = [],  // the cars that are still to be searched

  // The cars that have led to a cause, since it last started again.
  is_relied_on: SideTable<CarId, Bool>,
  relied_on: List<CarId> = [],
}

pub fn Tracer.new(town: Town) -> Tracer {
  Tracer {
    town,
    findings: SideTable.filled(town.cars, Finding.unknown),
    is_relied_on: SideTable.filled(town.cars, false),
  }
}

// Call this whenever the clock has moved on, or other cars are to count as stuck.
pub fn Tracer.forget(edit self) {
  for car in @traced { @findings[car] = :unknown }
  @traced.clear()
}

pub fn Tracer.has_relied_on(self, car: CarId) -> Bool { @is_relied_on[car] }

pub fn Tracer.start_again(edit self) {
  for car in @relied_on { @is_relied_on[car] = false }
  @relied_on.clear()
}

// Whether all that a car is waiting for is flat or in gridlock, whatever its own battery has.
pub fn Tracer.is_shut_in(edit self, car: CarId, world: World, control: Controller) -> Bool {
  var awaited = List<CarId>()
  list_awaited(car, world, control, edit awaited)
  not awaited.is_empty() and awaited.all(ahead => {
    @cause(ahead, world, control, _ => false) is some(cause) and cause.is_for_good()
  })
}

// Returns none if the car is free to move, or is waiting for any that is. A flat car that
// `is_stuck` isn't a cause, and the search goes on to what it's stuck behind.
pub fn Tracer.cause(
  edit self,
  car: CarId,
  world: World,
  control: Controller,
  is_stuck: fn(CarId) -> Bool,
) -> Cause? {
  var next = car
  loop {
    match @findings[next] {
      :unknown => if not @add_to_chain(next, world, control, is_stuck) { break }
      :in_chain(position) => @tie_knots_from(position)
      :found(none) => break
      :found(some(cause)) => if @knots.is_empty() { return cause } else { @offer(cause) }
    }

    while @knots.last()?.first_awaited == @awaited.size {
      cause = @close_knot(world)
      if @knots.is_empty() { return cause }
      @offer(cause)
    }

    next = @awaited.pop() else panic("an open knot has a car to search")
  }

  for waiting in @chain { @findings[waiting] = :found(none) }
  @chain.clear()
  @knots.clear()
  @awaited.clear()
  none
}

// Returns false if the car is free to move.
fn Tracer.add_to_chain(
  edit self,
  car: CarId,
  world: World,
  control: Controller,
  is_stuck: fn(CarId) -> Bool,
) -> Bool {
  var knot = Knot { start: @chain.size, first_awaited: @awaited.size }
  if control.serving(car) is some(place) {
    knot.cause = :service(place)
  } else if world.charge(car) == 0 and not is_stuck(car) {
    knot.cause = :flat_car(car)
  } else {
    list_awaited(car, world, control, edit @awaited)
  }

  @findings[car] = :in_chain(knot.start)
  @traced.push(car)
  @chain.push(car)
  @knots.push(knot)
  knot.cause is not none or @awaited.size > knot.first_awaited
}

fn list_awaited(car: CarId, world: World, control: Controller, edit awaited: List<CarId>) {
  if not world.is_at_coil(car) {
    if world.blocker(car) is some(ahead) { awaited.push(ahead) }
  } else if control.occupant_ahead(car) is some(occupant) and world.charge(occupant) == 0 {
    // The controller expects the junction to clear, but it never will.
    awaited.push(occupant)
  } else {
    control.list_awaited(car, edit awaited)
  }
}

// Notes a cause that the last knot is waiting for.
fn Tracer.offer(edit self, cause: Cause) {
  edit knot = @knots[@knots.size - 1]
  if knot.cause is some(other) and other.rank(@town) < cause.rank(@town) { return }
  knot.cause = cause
}

// The last knot waits for an earlier car of the chain, so all the cars between wait for each other.
fn Tracer.tie_knots_from(edit self, position: Size) {
  while @knots[@knots.size - 1].start > position {
    if @knots.pop()?.cause is some(cause) { @offer(cause) }
  }
}

// Call this when all that the last knot waits for has been searched.
fn Tracer.close_knot(edit self, world: World) -> Cause {
  knot = @knots.pop() else panic("a search has a knot")
  cars = @chain[knot.start..]
  cause = knot.cause else gridlock_of(cars, world)
  for car in cars {
    @findings[car] = :found(cause)
    if not replace(edit @is_relied_on[car], true) { @relied_on.push(car) }
  }

  @chain.truncate(knot.start)
  cause
}

fn gridlock_of(cars: [CarId], world: World) -> Cause {
  :gridlock(cars.map(car => world.wire_under(car)).min() else panic("a knot has a car"))
}
