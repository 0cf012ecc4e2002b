// Works out why a car is standing, by following the chain of cars that it's waiting for.
import ./controller { Controller }
import ../causes { Cause }
import ../town { CarId, Town }
import ./world { World }

type Finding = unknown | in_chain | found(Cause?)

// Remembers what it has found, so that a whole town at a standstill costs one step for each car.
pub type Tracer { findings: SideTable<CarId, Finding>, chain: List<CarId> = [] }

pub fn Tracer.new(town: Town) -> Tracer {
  Tracer { findings: SideTable.filled(town.cars, Finding.unknown) }
}

// Call this whenever the clock has moved on.
pub fn Tracer.forget(edit self) { @findings.items.fill(:unknown) }

// Returns none if the chain ends at a car that's free to move.
pub fn Tracer.cause(edit self, car: CarId, world: World, control: Controller) -> Cause? {
  @chain.clear()
  cause = @follow_chain(car, world, control)
  for waiting in @chain { @findings[waiting] = :found(cause) }
  cause
}

fn Tracer.follow_chain(edit self, first: CarId, world: World, control: Controller) -> Cause? {
  var car = first
  loop {
    match @findings[car] {
      :found(cause) => return cause
      :in_chain => return @gridlock_from(car, world)
      :unknown => {}
    }

    if control.serving(car) is some(place) { return :service(place) }
    if world.charge(car) == 0 { return :flat_car(car) }

    @findings[car] = :in_chain
    @chain.push(car)
    car = try (if world.is_at_coil(car) { control.waiting_for(car) } else { world.blocker(car) })
  }
}

fn Tracer.gridlock_from(self, car: CarId, world: World) -> Cause {
  start = @chain.find(car) else panic("the car is in the chain")
  wire = @chain[start..].map(each => world.wire_under(each)).min() else panic("so it isn't empty")
  :gridlock(wire)
}
