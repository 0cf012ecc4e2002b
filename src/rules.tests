// Checks the rules of NOTES.md in every tick of generated towns, against the plain model.
import ./agenda { Dial }
import ./events { Event }
import ./listening
import ./model { Model }
import ./plain/routes { Routes }
import ./plain/signals as plain_signals
import ./signals { Admission, Listener, Order, Pulse, Signal }
import ./simulation { Simulation }
import ./town { Car, CarId, PlaceId, Town, WireId }
import ./towns
import ./tracker { Tracker }
import ./units { Ticks, minute, second }
import ./world { World }

fn tick(edit run: Simulation) -> List<Event> {
  var happened = List<Event>()
  run.run_until(run.now + 1, (_, event) => happened.push(event))
  happened
}

fn orders_in(happened: [Event]) -> List<Order> { happened.filter_map(model.order_for) }

// A tracker that notes the (wire, sensor, car) that it takes each pulse for, under the pulse's
// tick.
data Eavesdropper {
  dial: Dial,
  tracker: Tracker,
  departed: Map<WireId, CarId> = Map(),
  heard: Map<Ticks, List<(Int, Int, Int)>> = Map(),
}

Eavesdropper is Listener {
  fn hear(edit self, signal: Signal) {
    for pulse in listening.pulses_in(signal) { @note(pulse) }
    @tracker.hear(signal)
  }
}

fn Eavesdropper.note(edit self, pulse: Pulse) {
  car = @tracker.next_to_trip(pulse.wire, pulse.sensor) else @departed[pulse.wire]
  @heard.get_or_insert(@dial.tick(pulse.at), []).push((Int(pulse.wire), pulse.sensor, Int(car)))
}

fn Eavesdropper.end_tick(edit self, now: Ticks) -> List<(Int, Int, Int)> {
  while @dial.tick(@tracker.next_due()) == now { _ = @tracker.take_next() }
  @tracker.move_on_to(@dial.last_instant(now))
  @heard.swap_remove(now) else []
}

test "cars move as the model does, never crash, and are tracked and admitted rightly" (seed: u32) {
  set_time_limit(120s)
  check_movement(towns.generate(seed), seed)
}

test "in a town of any size, cars move, are tracked and are admitted as the model says" (
  seed: u32,
) {
  set_time_limit(120s)
  check_movement(towns.generate_vast(seed), seed)
}

fn check_movement(town: Town, seed: u32) {
  sensors = SideTable<WireId, List<Int>>.filled_by(town.wires, wire => {
    laid = signals.sensors_on(town, wire, town.longest_car())
    laid.filter(position => position != signals.no_sensor).map(position => Int(position))
  })

  Routes { exits, is_siding, .. } = Routes.new(town)
  var run = Simulation.new(town, Int(seed)), plain = Model.new(town)

  // A second world is given the run's orders, so that its pulses can be overheard.
  var twin = World.new(town), lowest = plain.cars.map(car => car.charge)
  var listener = Eavesdropper { dial: Dial.new(town.cars.size), tracker: Tracker.new(town) }
  while run.now < 2 * minute {
    happened = tick(edit run)
    had_charge = plain.cars.map(car => car.charge > 0)

    // A wire's fourth sensor is off for a car that has been admitted from it.
    tripped = plain.tick(sensors).filter(((_, sensor, car)) => {
      sensor != signals.coil_sensor or (plain.to_coil(CarId(car)) == 0)
    })

    expect not plain.has_crash()
    for index, car in plain.cars {
      id = CarId(index)
      expect run.world.odometer(id) == car.driven
      expect run.world.wire_under(id) == plain.wire_under(id)
      lowest[index] = min(lowest[index], car.charge)
      expect run.world.lowest_charge(id) == lowest[index]
      reports = happened.count(event => event == :went_flat(id, plain.wire_under(id)))
      expect reports == Int(had_charge[index] and car.charge == 0)
    }

    // The first tick also has pulses for the sensors that the cars start beyond.
    listening.run_tick(edit twin, run.now, edit listener)
    heard = listener.end_tick(run.now)
    if run.now > 1 { expect heard.sorted() == tripped.sorted() }

    for order in orders_in(happened) {
      if order is :admit(admission) {
        car = plain.front_car(admission.wire)
        expect happened.has(
          if plain.cars[Int(car)].charge == 0 {
            :admitted_flat(car, admission.wire, admission.exit)
          } else {
            :admitted(car, admission.wire, admission.exit)
          }
        )

        expect exits[admission.wire].has(admission.exit)
        expect plain.free_length(admission.exit) >= town.cars[car].length
        listener.tracker.admit(car, admission.exit)
        listener.departed[admission.wire] = car
      }

      twin.obey(order, edit listener)
      plain.obey(order)
    }

    for index, car in plain.cars {
      expect run.world.charge(CarId(index)) == car.charge
      expect run.world.is_flat(CarId(index)) == (car.charge == 0)
    }

    // No chance to let a roaming car go is missed. Any other may be stopping, or want another exit.
    tracking = listener.tracker
    for id, place in town.places {
      can_go = place.entries.any(wire => {
        request = tracking.request(wire) else return false
        town.cars[request.car].stops.is_empty()
          and run.controller.charging.booking(request.car) is none
          and exits[wire].any(exit => tracking.has_room(exit) and not is_siding[exit])
      })

      if can_go { expect tracking.occupant(PlaceId(id)) is not none }
    }
  }
}

test "the trace says that an admitted car goes through just when it isn't flat" (seed: u32) {
  set_time_limit(120s)
  check_trace(towns.generate(seed), seed)
  check_trace(towns.generate_packed(seed), seed)
  check_trace(towns.generate_vast(seed), seed)
}

fn check_trace(town: Town, seed: u32) {
  sensors = plain_signals.lay_sensors(town)
  var run = Simulation.new(town, Int(seed)), plain = Model.new(town)
  while run.now < 3 * minute {
    _ = plain.tick(sensors)
    for event in tick(edit run) {
      order = model.order_for(event) else continue
      if order is :admit(Admission { wire, exit }) {
        car = plain.front_car(wire)
        (name, place) = (town.cars[car].name, town.places[town.wires[wire].to].name)
        expect event.describe(town)
          == if plain.cars[Int(car)].charge == 0 {
            "{name} is let into {place}, but is flat"
          } else {
            "{name} goes through {place} onto {town.wires[exit].name}"
          }
      }

      plain.obey(order)
    }
  }
}

test "cars are sent to charge in time, and drive just the trip that was allowed for" (seed: u32) {
  set_time_limit(120s)
  check_charging(towns.generate(seed), seed)
}

test "in a town of any size, cars are sent in time and drive just their trips" (seed: u32) {
  set_time_limit(120s)
  check_charging(towns.generate_vast(seed), seed)
}

fn check_charging(town: Town, seed: u32) {
  if town.chargers().is_empty() { return }

  sensors = plain_signals.lay_sensors(town)
  var run = Simulation.new(town, Int(seed)), plain = Model.new(town)
  var expected = Map<CarId, (PlaceId, Int)>()  // the charger, and the odometer's reading there
  while run.now < 3 * minute {
    happened = tick(edit run)
    _ = plain.tick(sensors)

    // A car may be sent, and then admitted to its first wire on the way, in one tick.
    var at_coil =
      List.filled_by(town.cars.size, i => plain.cars[i].driven + plain.to_coil(CarId(i)))
    for order in orders_in(happened) { plain.obey(order) }
    for event in happened {
      match event {
        :admitted(car, wire, exit) | :admitted_flat(car, wire, exit) => {
          at_coil[Int(car)] += town.places[town.wires[wire].to].size + town.wires[exit].length
        }
        :sent(car, charger, trip, range) => {
          expect trip < range and not expected.has(car)
          expected[car] = (charger, at_coil[Int(car)] + trip)
        }
        :started_charging(car, charger) =>
          expect expected.get(car) == (charger, plain.cars[Int(car)].driven)
        :finished_charging(car, _) => {
          expect plain.cars[Int(car)].charge == town.cars[car].capacity
          _ = expected.swap_remove(car)
        }
        :went_flat(car, _) => {
          // A sound battery only goes flat from standing, and after its car was sent.
          expect is_worn(town.cars[car]) or (expected.has(car) and town.settings.standby > 0)
        }
        else => {}
      }
    }

    for id: CarId, car in town.cars {
      estimate = run.controller.charging.estimate(id, run.now / second)
      if not is_worn(car) {
        expect estimate <= plain.cars[Int(id)].charge - plain.to_coil(id)
      }
    }
  }
}

fn is_worn(car: Car) -> Bool { car.capacity < car.range }

test "a car that's sent goes through no charger until it has charged" (seed: u32) {
  set_time_limit(120s)
  check_bookings(towns.generate(seed), seed)
  check_bookings(towns.generate_with_depots(seed), seed)
  check_bookings(towns.generate_vast(seed), seed)
}

fn check_bookings(town: Town, seed: u32) {
  outlooks = Routes.new(town).outlooks
  var run = Simulation.new(town, Int(seed)), bookings = Map<CarId, PlaceId>()
  var wires = town.cars.map(car => car.start_wire)
  run.run_until(30 * minute, (_, event) => {
    match event {
      :admitted(car, wire, exit) | :admitted_flat(car, wire, exit) => {
        expect not (bookings.has(car) and town.is_charger(town.wires[wire].to))
        wires[Int(car)] = exit
      }
      :sent(car, charger, _, range) => {
        ahead = town.wires[wires[Int(car)]].to
        expect ahead == charger or not town.is_charger(ahead)

        // One that could still take any exit is getting a top-up, so its charger has to be idle.
        to_keep = town.settings.reserve(town.cars[car]) + town.settings.standby_per_second()
        if range > outlooks[wires[Int(car)]].worst + to_keep {
          expect not bookings.values().has(charger)
        }

        bookings[car] = charger
      }
      :finished_charging(car, _) => _ = bookings.swap_remove(car)
      else => {}
    }
  })
}

test "a bus calls at its stops in order, and waits at each unless it's sent to charge" (seed: u32) {
  town = towns.generate(seed)
  var run = Simulation.new(town, Int(seed)), calls = List.filled(town.cars.size, 0)
  var standing = Map<CarId, (Ticks, Int)>()  // until when, and at what odometer reading
  while run.now < 5 * minute {
    happened = tick(edit run)
    for car, (until, reading) in standing {
      if run.now <= until { expect run.world.odometer(car) == reading }
    }

    for event in happened {
      if event is :sent(bus, _, _, _) { _ = standing.swap_remove(bus) }
      :called(car, stop) = event else continue
      stops = town.cars[car].stops
      expect stop == stops[calls[Int(car)] % stops.size]
      calls[Int(car)] += 1
      :stop(wait) = town.places[stop].kind else panic("a bus called where there's no stop")
      standing[car] = (run.now + wait, run.world.odometer(car))
    }
  }
}

test "a bus with the range for its own exit is only sent once it has waited out a call" (
  seed: u32,
) {
  set_time_limit(120s)
  check_top_ups(towns.generate(seed), seed)
  check_top_ups(towns.generate_roomy(seed), seed)
  check_top_ups(towns.generate_vast(seed), seed)
  check_top_ups(towns.generate_with_depots(seed), seed)
}

fn check_top_ups(town: Town, seed: u32) {
  routes = Routes.new(town)
  var run = Simulation.new(town, Int(seed))
  var wires = town.cars.map(car => car.start_wire)
  var call_ends = Map<CarId, Ticks>()  // of each bus's first call since it last charged

  // The calls that each bus has begun, and whether it has begun one at the end of its wire.
  var calls = List.filled(town.cars.size, 0), has_called = List.filled(town.cars.size, false)
  run.run_until(30 * minute, (now, event) => {
    match event {
      :admitted(car, _, exit) | :admitted_flat(car, _, exit) => {
        wires[Int(car)] = exit
        has_called[Int(car)] = false
      }
      :called(bus, stop) => {
        :stop(wait) = town.places[stop].kind else panic("a bus called where there's no stop")
        if not call_ends.has(bus) { call_ends[bus] = now + wait }
        calls[Int(bus)] += 1
        has_called[Int(bus)] = true
      }
      :finished_charging(car, _) => _ = call_ends.swap_remove(car)
      :sent(bus, _, _, range) if not town.cars[bus].stops.is_empty() => {
        (car, wire, call) = (town.cars[bus], wires[Int(bus)], calls[Int(bus)])
        is_to_call =
          car.stops[call % car.stops.size] == town.wires[wire].to and not has_called[Int(bus)]
        stop = car.stops[(call + Int(is_to_call)) % car.stops.size]
        exit = routes.signpost(wire, stop)?.exit else panic("there's a way to every stop")
        to_keep = town.settings.reserve(car) + town.settings.standby_per_second()
        if range > town.leg(exit) + routes.outlooks[exit].trip + to_keep {
          expect call_ends.get(bus) is some(end) and end <= now
          expect 100 * range < town.settings.top_up_percent * car.range
        }
      }
      else => {}
    }
  })
}

test "a car is in a jam just when it has stood for too long with no good reason" (seed: u32) {
  set_time_limit(120s)
  check_jams(towns.generate(seed), seed)
  check_jams(towns.generate_with_depots(seed), seed)
}

fn check_jams(town: Town, seed: u32) {
  is_siding = Routes.new(town).is_siding
  limit = town.settings.jam_time
  var run = Simulation.new(town, Int(seed)), open_jams = 0
  var odometers = List.filled(town.cars.size, 0)

  // When each car last moved, or was flat or being served, and when a car last charged.
  var last_fine = List.filled(town.cars.size, 0), last_charging = 0

  // When each car last had a charge to wait for, if it has ever been sent.
  var sent_until = Map<CarId, Ticks>()
  while run.now < 3 * minute {
    happened = tick(edit run)
    open_jams += happened.count(event => event is :jam_found(_, _))
    open_jams -= happened.count(event => event is :jam_cleared(_))
    for event in happened {
      if event is :sent(car, _, _, _) { sent_until[car] = units.never_again }
      if event is :finished_charging(car, _) { sent_until[car] = run.now }
    }

    for id: CarId, _ in town.cars {
      server = run.controller.serving(id)
      has_moved = run.world.odometer(id) != odometers[Int(id)]
      is_only_flat = run.world.charge(id) == 0 and not run.watch.is_jammed(id)
      if has_moved or is_only_flat or server is not none { last_fine[Int(id)] = run.now }

      if server is some(place) and town.is_charger(place) { last_charging = run.now }
      odometers[Int(id)] = run.world.odometer(id)
    }

    if run.now % second != 0 { continue }
    var has_jammed_car = false
    for id: CarId, _ in town.cars {
      stood = run.now - last_fine[Int(id)]
      may_be_queueing = is_siding[run.world.wire_under(id)]
        and sent_until.get(id) is some(until)
        and run.now - min(last_charging, until) < limit + second
      if stood < limit { expect not run.watch.is_jammed(id) }
      if stood >= limit + second and not may_be_queueing { expect run.watch.is_jammed(id) }
      if run.watch.is_jammed(id) { has_jammed_car = true }
    }

    expect open_jams == run.watch.open_jams().size and (open_jams > 0) == has_jammed_car
  }
}
