import ./events { Event }
import ./model { Model }
import ./plain/routes { Routes }
import ./plain/signals
import ./simulation { Simulation }
import ./town_file
import ./towns
import ./units { Ticks, minute, second }

const two_streets = """
  junction A
  wire East from A to B length 200mm
  wire West from B to A length 200mm

  """

// Why each car is standing after half a minute.
fn causes_in(lines: Str) -> List<Text> {
  town = town_file.parse(two_streets + lines)
  var run = Simulation.new(town, 0), tracer = Tracer.new(town)
  run.run_until(30 * second, (_, _) => {})
  List.filled_by(town.cars.size, index => {
    cause = tracer.cause(CarId(index), run.world, run.controller, _ => false) else return "nothing"
    cause.describe(town)
  })
}

expect causes_in("junction B\ncar red on East") == ["nothing"]

expect causes_in("junction B\ncar red on East range 1m\ncar blue on West")
  == List.filled(2, "behind red, which is flat")

expect causes_in("stop B wait 5min\nbus one on East stops B length 55mm\ncar red on West")
  == List.filled(2, "behind a bus calling at B")

expect causes_in("town T top-up 99%\ncharger B\ncar red on East range 50m\ncar blue on West")
  == List.filled(2, "behind a car charging at B")

expect causes_in("junction B\ncar a on West\ncar b on West\ncar c on East\ncar d on East")
  == List.filled(4, "gridlock on a loop through East")

// A car that was admitted to a wire, and its odometer's reading at the wire's start.
data Entrant { car: CarId, origin: Int }

// What can be seen of a run from outside: where the cars are, and where the events say that they're
// going or being served.
data Scene {
  town: read Town,
  model: Model,
  routes: Routes,
  sensors: SideTable<WireId, List<Int>>,
  now: Ticks = 0,
  served: Map<CarId, (PlaceId, Ticks)> = Map(),  // where and until when, on the car's present wire
  calls: Map<CarId, Int> = Map(),
  bookings: Map<CarId, PlaceId> = Map(),
  last_entrants: Map<WireId, Entrant> = Map(),
  jammed: List<CarId> = [],  // as the watch says
}

fn Scene.new(town: Town) -> Scene {
  var scene = Scene {
    town,
    model: Model.new(town),
    routes: Routes.new(town),
    sensors: signals.lay_sensors(town),
  }

  for id: CarId, car in town.cars {
    scene.last_entrants[car.start_wire] = Entrant { car: id, origin: -car.start_nose }
  }

  scene
}

fn Scene.note(edit self, event: Event) {
  if model.order_for(event) is some(order) { @model.obey(order) }
  match event {
    :admitted(car, _, exit) | :admitted_flat(car, _, exit) => {
      origin = @model.cars[Int(car)].driven + @model.to_coil(car) - @town.wires[exit].length
      @last_entrants[exit] = Entrant { car, origin }
      _ = @served.swap_remove(car)
    }
    :called(bus, stop) => if @town.places[stop].kind is :stop(wait) {
      @served[bus] = (stop, (@now + wait).round_up(second))
      @calls.increment(bus)
    }
    :sent(car, charger, _, _) => {
      @bookings[car] = charger
      _ = @served.swap_remove(car)
    }
    :started_charging(car, charger) => @served[car] = (charger, units.never_again)
    :finished_charging(car, _) => {
      _ = @bookings.swap_remove(car)
      _ = @served.swap_remove(car)
    }
    else => {}
  }
}

fn Scene.nose(self, entrant: Entrant) -> Int {
  @model.cars[Int(entrant.car)].driven - entrant.origin
}

// Whether a wire's last car has passed a sensor that shows room behind it, there or on the next.
fn Scene.has_room(self, id: WireId) -> Bool {
  last = @last_entrants.get(id) else return true
  (wire, longest) = (@town.wires[id], @town.longest_car())
  needed = @town.cars[last.car].length + longest + 20_000
  @sensors[id].any(sensor => needed <= sensor <= @nose(last))
    or @nose(last) >= wire.length + @town.places[wire.to].size + longest
}

fn Scene.exits_for(self, car: CarId, wire: WireId) -> List<WireId> {
  stops = @town.cars[car].stops
  next_stop = stops.get((@calls.get(car) else 0) % max(stops.size, 1))
  goal = (@bookings.get(car) else next_stop) else {
    streets = @routes.exits[wire].filter(exit => not @routes.is_siding[exit])
    return if streets.is_empty() { @routes.exits[wire] } else { streets }
  }

  if goal == @town.wires[wire].to and not @served.has(car) { return [] }
  [@routes.signpost(wire, goal)?.exit else panic("there's a way to its goal")]
}

// The cars that keep one standing. A car that's crossing in front of it doesn't, if it would have
// nowhere to go anyway, unless that car is flat.
fn Scene.in_the_way_of(self, car: CarId) -> List<CarId> {
  if @model.to_coil(car) > 0 { return @model.lights_stopping(car) }

  place = @town.wires[@model.wire_under(car)].to
  crossing = @town.places[place].exits.filter_map(exit => {
    last = try @last_entrants.get(exit)
    if @nose(last) < @town.longest_car() { last.car } else { none }
  })

  exits = @exits_for(car, @model.wire_under(car))
  is_shut_out = not exits.is_empty() and not exits.any(exit => @has_room(exit))
  if not is_shut_out or crossing.any(other => @is_flat(other)) { return crossing }
  exits.map(exit => @last_entrants[exit].car)
}

fn Scene.server(self, car: CarId) -> PlaceId? {
  (place, until) = try @served.get(car)
  if @now < until { place } else { none }
}

fn Scene.is_flat(self, car: CarId) -> Bool { @model.cars[Int(car)].charge == 0 }

// The cars that one is waiting for, directly or not. One that's being served waits for none, and
// nor does a flat one, unless it counts as jammed.
fn Scene.cars_ahead(self, first: CarId) -> List<CarId> {
  var found = List<CarId>(), to_visit: List<CarId> = [first]
  while to_visit.pop() is some(car) {
    if (@is_flat(car) and not @jammed.has(car)) or @server(car) is not none { continue }
    for ahead in @in_the_way_of(car) {
      if not found.has(ahead) { to_visit.push(ahead) }
      found.push_unique(ahead)
    }
  }

  found
}

// Whether a car's standing can be put down to a cause.
fn Scene.explains(self, car: CarId, cause: Cause) -> Bool {
  chain = @cars_ahead(car) + [car]
  match cause {
    :flat_car(flat) => chain.has(flat) and @is_flat(flat)
    :service(place) => chain.any(other => @server(other) == place)
    :gridlock(wire) =>
      chain.any(other => @model.wire_under(other) == wire and @cars_ahead(other).has(other))
    :traffic(place) =>
      place == @town.wires[@model.wire_under(car)].to and chain.any(other => @can_move(other))
  }
}

fn Scene.can_move(self, car: CarId) -> Bool {
  is_held = @is_flat(car) or @server(car) is not none
  not is_held and @model.to_coil(car) > 0 and @in_the_way_of(car).is_empty()
}

// Runs a tick, and returns its events.
fn Scene.follow(edit self, edit run: Simulation) -> List<Event> {
  var happened = List<Event>()
  run.run_until(run.now + 1, (_, event) => happened.push(event))
  _ = @model.tick(@sensors)
  @now = run.now
  for event in happened { @note(event) }
  cars = List.filled_by(@town.cars.size, index => CarId(index))
  @jammed = cars.filter(car => run.watch.is_jammed(car))
  happened
}

fn jam_prone_town(seed: u32, is_packed: Bool) -> Town {
  if is_packed { towns.generate_packed(seed) } else { towns.generate(seed) }
}

test "a jam's cause is really in the way of a jammed car on its wire" (seed: u32) {
  set_time_limit(120s)
  town = jam_prone_town(seed, is_packed: each(false, true))
  var run = Simulation.new(town, Int(seed)), scene = Scene.new(town)
  while run.now < 3 * minute {
    for event in scene.follow(edit run) {
      :jam_found(cause, wire) = event else continue
      jammed = scene.jammed.filter(car => scene.model.wire_under(car) == wire)
      expect jammed.any(car => scene.explains(car, cause))
    }

    // The tracer is right about every other car too, and gives up only at one that can move.
    if run.now % (5 * second) != 0 { continue }
    var tracer = Tracer.new(town)
    for car: CarId, _ in town.cars {
      found = tracer.cause(car, run.world, run.controller, other => scene.jammed.has(other))
      expect scene.explains(car, found else :traffic(town.wires[scene.model.wire_under(car)].to))

      // Nor does it pass over anything that would let the car go sooner.
      ahead = scene.cars_ahead(car)
      if ahead.any(other => scene.can_move(other)) { expect found is none }
      if ahead.any(other => scene.server(other) is not none) {
        expect found is none | some(:service(_))
      }
    }
  }
}

test "a jam lasts only while its cause is in the way, or its cars are pulling away" (seed: u32) {
  set_time_limit(120s)
  town = jam_prone_town(seed, is_packed: each(false, true))
  var run = Simulation.new(town, Int(seed)), scene = Scene.new(town)
  while run.now < 4 * minute {
    _ = scene.follow(edit run)
    if run.now % second != 0 { continue }

    is_clearing = scene.jammed.any(car => {
      not scene.is_flat(car) and (scene.cars_ahead(car) + [car]).any(other => scene.can_move(other))
    })

    for jam in run.watch.open_jams() {
      expect is_clearing or scene.jammed.any(car => scene.explains(car, jam.cause))
    }

    // A flat car only counts as jammed if it couldn't go with a full battery either.
    for car in scene.jammed.filter(car => scene.is_flat(car)) {
      ahead = scene.cars_ahead(car)
      expect not ahead.is_empty()
      expect not ahead.any(other => scene.can_move(other) or scene.server(other) is not none)
    }
  }
}

// That's until a car is sent to charge, which can give it a new way out, or a charger revives a
// flat one.
test "a car that's said to be in gridlock or behind a flat one stays put" (seed: u32) {
  set_time_limit(120s)
  town = jam_prone_town(seed, is_packed: each(false, true))
  var run = Simulation.new(town, Int(seed)), stuck_at = Map<CarId, Int>()
  while run.now < 10 * minute {
    run.run_until(run.now + second, (_, event) => {
      if event is :sent(_, _, _, _) { stuck_at.clear() }
      if event is :started_charging(car, _) and stuck_at.has(car) { stuck_at.clear() }
    })

    for car, reading in stuck_at { expect run.world.odometer(car) == reading }

    var tracer = Tracer.new(town)
    for car: CarId, _ in town.cars {
      found = tracer.cause(car, run.world, run.controller, other => run.watch.is_jammed(other))
      if found is some(:flat_car(_)) | some(:gridlock(_)) {
        stuck_at[car] = run.world.odometer(car)
      }
    }
  }
}
