// Checks the rules of NOTES.md in every tick of generated towns, against the plain model.
import ./model { Model }
import ./signals
import ./simulation { Simulation }
import ./town { CarId, PlaceId }
import ./towns
import ./tracker { Tracker }
import ./units { Ticks, minute }

test "cars move as the model does, never crash, and are tracked and admitted rightly" (seed: u32) {
  set_time_limit(120s)
  town = towns.generate(seed)
  sensors = signals.lay_sensors(town)
  var run = Simulation.new(town, Int(seed)), plain = Model.new(town), tracking = Tracker.new(town)
  while run.now < 2 * minute {
    run.tick()
    had_charge = plain.cars.map(car => car.charge > 0)
    tripped = plain.tick(sensors)
    expect not plain.has_crash()
    for index, car in plain.cars {
      id = CarId(index)
      expect run.world.odometer(id) == car.driven and run.world.charge(id) == car.charge
      expect run.world.wire_under(id) == plain.wire_under(id)
      reports = run.events.count(event => event == :went_flat(id, plain.wire_under(id)))
      expect reports == Int(had_charge[index] and car.charge == 0)
    }

    // The first tick also has pulses for the sensors that the cars start beyond.
    heard: List<(Int, Int, Int)> =
      run.pulses.map(pulse => (Int(pulse.wire), pulse.sensor, Int(tracking.hear(pulse).car)))
    if run.now > 1 { expect heard.sorted() == tripped.sorted() }

    for order in run.controller.orders {
      car = plain.front_car(order.wire)
      expect tracking.request(order.wire)?.car == car
      expect plain.free_length(order.exit) >= town.cars[car].length
      plain.admit(order.wire, order.exit)
      tracking.admit(car, order)
    }

    // No chance to let a roaming car go is missed. A bus may be calling, or want another exit.
    for id, place in town.places {
      is_wanted = place.entries.any(wire => {
        tracking.request(wire) is some(request) and town.cars[request.car].stops.is_empty()
      })

      has_room = place.exits.any(wire => tracking.has_room(wire))
      if is_wanted and has_room { expect tracking.occupant(PlaceId(id)) is not none }
    }
  }
}

test "a bus calls at its stops in order, and stands at each for its whole wait" (seed: u32) {
  town = towns.generate(seed)
  var run = Simulation.new(town, Int(seed)), calls = List.filled(town.cars.size, 0)
  var standing = Map<CarId, (Ticks, Int)>()  // until when, and at what odometer reading
  while run.now < 5 * minute {
    run.tick()
    for car, (until, reading) in standing {
      if run.now <= until { expect run.world.odometer(car) == reading }
    }

    for event in run.events {
      :called(car, stop) = event else continue
      stops = town.cars[car].stops
      expect stop == stops[calls[Int(car)] % stops.size]
      calls[Int(car)] += 1
      :stop(wait) = town.places[stop].kind else panic("a bus called where there's no stop")
      standing[car] = (run.now + wait, run.world.odometer(car))
    }
  }
}
