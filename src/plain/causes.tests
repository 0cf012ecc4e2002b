// Works out why each car is standing, from the whole graph of which cars wait for which.
import graph
import ./controller { Controller }
import ../causes { Cause }
import ../town { CarId, Town }
import ./world { World }

// A car has no cause if it's free to move, or is waiting for any that is. A flat car that
// `is_stuck` waits like any other.
pub fn find_all(
  town: Town,
  world: World,
  control: Controller,
  is_stuck: fn(CarId) -> Bool,
) -> List<Cause?> {
  cars = List.filled_by(town.cars.size, index => CarId(index))
  own_causes = cars.map(car => own_cause(car, world, control, is_stuck(car)))
  waits = cars.map(car => {
    if own_causes[Int(car)] is none { awaited(car, world, control) } else { List<CarId>() }
  })

  knots = graph.Graph
    .of(waits, (edit edges, ahead) => {
      for car in ahead { edges.add(Int(car)) }
    })
    .strongly_connected_components()

  // A knot comes after those that it waits for.
  var by_knot = List<Cause?>()
  for knot in 0..knots.count {
    members = knots.members(knot)
    var found = List<Cause?>()
    for member in members {
      if waits[member].is_empty() { found.push(own_causes[member]) }
      for ahead in waits[member] {
        other = Int(knots.labels[Int(ahead)])
        if other != knot { found.push(by_knot[other]) }
      }
    }

    if found.is_empty() {
      for member in members { found.push(:gridlock(world.wire_under(CarId(member)))) }
    }

    found.sort_by(cause => precedence(cause, town))
    by_knot.push(found[0])
  }

  knots.labels.map(knot => by_knot[knot])
}

fn own_cause(car: CarId, world: World, control: Controller, is_stuck: Bool) -> Cause? {
  if control.serving(car) is some(place) { return :service(place) }
  if world.charge(car) == 0 and not is_stuck { :flat_car(car) } else { none }
}

pub fn awaited(car: CarId, world: World, control: Controller) -> List<CarId> {
  if world.is_at_coil(car) {
    if control.occupant_ahead(car) is some(other) and world.charge(other) == 0 { return [other] }
    return control.awaited(car)
  }

  if world.blocker(car) is some(ahead) { [ahead] } else { [] }
}

fn precedence(cause: Cause?, town: Town) -> (Int, Int) {
  match cause {
    none | some(:traffic(_)) => (0, 0)
    some(:service(stop)) if not town.is_charger(stop) => (1, Int(stop))
    some(:service(charger)) => (2, Int(charger))
    some(:flat_car(car)) => (3, Int(car))
    some(:gridlock(wire)) => (4, Int(wire))
  }
}
