import ./events { Event }
import ./model { Model }
import ./plain/signals
import ./simulation { Simulation }
import ./town_file
import ./towns
import ./units { Ticks, minute, second }

const two_streets = """
  junction A
  wire East from A to B length 200mm
  wire West from B to A length 200mm

  """

// Why each car is standing after half a minute.
fn causes_in(lines: Str) -> List<Text> {
  town = town_file.parse(two_streets + lines)
  var run = Simulation.new(town, 0), tracer = Tracer.new(town)
  run.run_until(30 * second, (_, _) => {})
  List.filled_by(town.cars.size, index => {
    cause = tracer.cause(CarId(index), run.world, run.controller) else return "nothing"
    cause.describe(town)
  })
}

expect causes_in("junction B\ncar red on East") == ["nothing"]

expect causes_in("junction B\ncar red on East range 1m\ncar blue on West")
  == List.filled(2, "behind red, which is flat")

expect causes_in("stop B wait 5min\nbus one on East stops B length 55mm\ncar red on West")
  == List.filled(2, "behind a bus calling at B")

expect causes_in("town T top-up 99%\ncharger B\ncar red on East range 50m\ncar blue on West")
  == List.filled(2, "behind a car charging at B")

expect causes_in("junction B\ncar a on West\ncar b on West\ncar c on East\ncar d on East")
  == List.filled(4, "gridlock on a loop through East")

// What can be seen of a run from outside: where the cars are, and who the events say is being
// served.
data Scene {
  town: read Town,
  model: Model,
  now: Ticks = 0,
  served: Map<CarId, (PlaceId, Ticks)> = Map(),  // where, and until when
}

fn Scene.note(edit self, event: Event) {
  if model.order_for(event) is some(order) { @model.obey(order) }
  match event {
    :called(bus, stop) => if @town.places[stop].kind is :stop(wait) {
      @served[bus] = (stop, (@now + wait).round_up(second))
    }
    :started_charging(car, charger) => @served[car] = (charger, units.never_again)
    :sent(car, _, _, _) | :finished_charging(car, _) => _ = @served.swap_remove(car)
    else => {}
  }
}

fn Scene.server(self, car: CarId) -> PlaceId? {
  (place, until) = try @served.get(car)
  if @now < until { place } else { none }
}

fn Scene.is_flat(self, car: CarId) -> Bool { @model.cars[Int(car)].charge == 0 }

// The cars that one is waiting for, directly or not. One that's flat or being served waits for
// none.
fn Scene.cars_ahead(self, first: CarId) -> List<CarId> {
  var found = List<CarId>(), to_visit: List<CarId> = [first]
  while to_visit.pop() is some(car) {
    if @is_flat(car) or @server(car) is not none { continue }
    for ahead in @model.in_the_way_of(car) {
      if not found.has(ahead) { to_visit.push(ahead) }
      found.push_unique(ahead)
    }
  }

  found
}

// Whether a car's standing can be put down to a cause.
fn Scene.explains(self, car: CarId, cause: Cause) -> Bool {
  chain = @cars_ahead(car) + [car]
  match cause {
    :flat_car(flat) => chain.has(flat) and @is_flat(flat)
    :service(place) => chain.any(other => @server(other) == place)
    :gridlock(wire) =>
      chain.any(other => @model.wire_under(other) == wire and @cars_ahead(other).has(other))
    :traffic(place) =>
      place == @town.wires[@model.wire_under(car)].to and chain.any(other => @can_move(other))
  }
}

fn Scene.can_move(self, car: CarId) -> Bool {
  is_held = @is_flat(car) or @server(car) is not none
  not is_held and @model.to_coil(car) > 0 and @model.in_the_way_of(car).is_empty()
}

test "a jam's cause is really in the way of a jammed car on its wire" (seed: u32) {
  set_time_limit(120s)
  town = towns.generate(seed)
  sensors = signals.lay_sensors(town)
  cars = List.filled_by(town.cars.size, index => CarId(index))
  var run = Simulation.new(town, Int(seed)), scene = Scene { town, model: Model.new(town) }
  while run.now < 3 * minute {
    var happened = List<Event>()
    run.run_until(run.now + 1, (_, event) => happened.push(event))
    _ = scene.model.tick(sensors)
    scene.now = run.now
    for event in happened {
      scene.note(event)
      :jam_found(cause, wire) = event else continue
      jammed = cars.filter(car => run.watch.is_jammed(car) and scene.model.wire_under(car) == wire)
      expect jammed.any(car => scene.explains(car, cause))
    }

    // The tracer is right about every other car too, and gives up only at one that can move.
    if run.now % (5 * second) != 0 { continue }
    var tracer = Tracer.new(town)
    for car in cars {
      found = tracer.cause(car, run.world, run.controller)
      expect scene.explains(car, found else :traffic(town.wires[scene.model.wire_under(car)].to))
    }
  }
}

// That's until a car is sent to charge, which can give it a new way out, or a charger revives a
// flat one.
test "a car that's said to be in gridlock or behind a flat one stays put" (seed: u32) {
  set_time_limit(120s)
  town = towns.generate(seed)
  var run = Simulation.new(town, Int(seed)), stuck_at = Map<CarId, Int>()
  while run.now < 10 * minute {
    run.run_until(run.now + second, (_, event) => {
      if event is :sent(_, _, _, _) { stuck_at.clear() }
      if event is :started_charging(car, _) and stuck_at.has(car) { stuck_at.clear() }
    })

    for car, reading in stuck_at { expect run.world.odometer(car) == reading }

    var tracer = Tracer.new(town)
    for car: CarId, _ in town.cars {
      if tracer.cause(car, run.world, run.controller) is some(:flat_car(_)) | some(:gridlock(_)) {
        stuck_at[car] = run.world.odometer(car)
      }
    }
  }
}
