// Watches the real cars once a second. The jammed cars that share a cause make one jam.
import ../causes as real_causes { Cause }
import ../jams { Jam }
import ./causes
import ./controller { Controller }
import ../events { Event }
import ../town { CarId, Town }
import ../units { Length, Ticks, second }
import ./world { World }

data OpenJam { jam: Jam, cars_now: Int = 0 }

data Watched {
  odometer: Length = 0,
  standing: Ticks = 0,   // for how long, without a good reason
  cause: Cause? = none,  // while it's jammed
}

fn Watched.is_stuck_for_good(self) -> Bool { @cause is some(:flat_car(_)) | some(:gridlock(_)) }

pub type JamWatch {
  town: read Town,
  cars: SideTable<CarId, Watched>,
  causes: List<Cause?> = [],  // by car, as of the last look
  open: Map<Cause, OpenJam> = Map(),
}

pub fn JamWatch.new(town: Town) -> JamWatch {
  JamWatch { town, cars: SideTable.filled(town.cars, Watched {}) }
}

pub fn JamWatch.open_jams(self) -> List<Jam> { @open.values().map(entry => entry.jam) }

pub fn JamWatch.is_jammed(self, car: CarId) -> Bool { @cars[car].cause is not none }

pub fn JamWatch.look(
  edit self,
  now: Ticks,
  world: World,
  control: Controller,
  edit events: List<Event>,
) {
  @excuse_flat_cars(now, world, control)
  @causes = causes.find_all(@town, world, control, car => @cars[car].is_stuck_for_good())
  for index in 0..@town.cars.size {
    car = CarId(index)
    odometer = world.odometer(car)
    if odometer != @cars[car].odometer or @is_excused(car, now, world, control) {
      @cars[car] = Watched { odometer }
      continue
    }

    @cars[car].standing += second
    if @cars[car].standing >= @town.settings.jam_time { @count(car, now, world, edit events) }
  }

  for _, edit entry in @open {
    if entry.cars_now == 0 { events.push(:jam_cleared(entry.jam)) }
    entry.jam.most_cars = max(entry.jam.most_cars, entry.cars_now)
  }

  @open.retain((_, entry) => entry.cars_now > 0)
  for _, edit entry in @open { entry.cars_now = 0 }
}

// The cars in a standstill go flat one by one, and that doesn't make it a new jam each time. But if
// the way ahead of one opens, it's only flat, and becomes the cause for the cars behind it.
fn JamWatch.excuse_flat_cars(edit self, now: Ticks, world: World, control: Controller) {
  nearest = causes.find_all(@town, world, control, _ => false)
  for index in 0..@town.cars.size {
    car = CarId(index)
    if world.charge(car) > 0 { continue }

    is_busy =
      world.odometer(car) != @cars[car].odometer or control.has_served_since(car, now - second)
    ahead = if is_busy { List<CarId>() } else { causes.awaited(car, world, control) }
    is_open =
      ahead.is_empty() or ahead.any(other => nearest[Int(other)] is none | some(:service(_)))
    if is_open { @cars[car].cause = none }
  }
}

// A car isn't jammed while it's being served, or has been sent to charge and is queueing on a
// siding for a car that's charging. One that goes flat is only reported as that, unless it was
// already stuck for good.
fn JamWatch.is_excused(
  edit self,
  car: CarId,
  now: Ticks,
  world: World,
  control: Controller,
) -> Bool {
  if control.has_served_since(car, now - second) { return true }
  if world.charge(car) == 0 { return not @cars[car].is_stuck_for_good() }
  control.routes.is_siding[world.wire_under(car)]
    and control.charging.booking(car) is not none
    and @causes[Int(car)] is some(:service(place))
    and @town.is_charger(place)
}

fn JamWatch.count(edit self, car: CarId, now: Ticks, world: World, edit events: List<Event>) {
  wire = world.wire_under(car)
  found = @causes[Int(car)]
  edit watched = @cars[car]

  // While the cars ahead of it are pulling away, a car is still in the jam that it was in.
  cause = found else watched.cause else :traffic(@town.wires[wire].to)
  if not @open.has(cause) {
    // A car that comes from another jam has had its wait so far counted in that one.
    start = if watched.cause is none { now - watched.standing } else { now }
    @open[cause] = OpenJam { jam: Jam { cause, wire, start } }
    events.push(:jam_found(cause, wire))
  }

  @open[cause].cars_now += 1
  watched.cause = cause
}
