// Checks the rules of NOTES.md in every tick of generated towns, against the plain model.
import ./model { Model }
import ./signals
import ./simulation { Simulation }
import ./town { CarId, PlaceId }
import ./towns
import ./tracker { Tracker }
import ./units { minute }

test "cars move as the model does, never crash, and are tracked and admitted rightly" (seed: u32) {
  set_time_limit(120s)
  town = towns.generate(seed)
  sensors = signals.lay_sensors(town)
  var run = Simulation.new(town, Int(seed)), plain = Model.new(town), tracking = Tracker.new(town)
  while run.now < 2 * minute {
    run.tick()
    tripped = plain.tick(sensors)
    for id: CarId, _ in town.cars { expect run.world.odometer(id) == plain.cars[Int(id)].driven }
    expect not plain.has_crash()

    // The first tick also has pulses for the sensors that the cars start beyond.
    heard: List<(Int, Int, Int)> =
      run.pulses.map(pulse => (Int(pulse.wire), pulse.sensor, Int(tracking.hear(pulse).car)))
    if run.now > 1 { expect heard.sorted() == tripped.sorted() }

    for order in run.controller.orders {
      car = plain.front_car(order.wire)
      expect tracking.request(order.wire)?.car == car
      expect plain.free_length(order.exit) >= town.cars[car].length
      plain.admit(order.wire, order.exit)
      tracking.admit(car, order)
    }

    // No chance to let a car go is missed.
    for id, place in town.places {
      is_wanted = place.entries.any(wire => tracking.request(wire) is not none)
      has_room = place.exits.any(wire => tracking.has_room(wire))
      if is_wanted and has_room { expect tracking.occupant(PlaceId(id)) is not none }
    }
  }
}
