// Operates the junctions, stops and chargers. All that it learns during a run comes from the
// sensors and the clock.
import random
import ./charging { Charging }
import ../events { Event }
import ./routes { Routes }
import ./signals { Admission, Order, Pulse }
import ../town { CarId, PlaceId, Town, WireId }
import ./tracker { Request, Tracker }
import ../units { Length, Ticks }

// What the controller wants of one car.
data Duty {
  wire: WireId,               // the last one that it was admitted to
  next_stop: Size = 0,        // among the car's stops
  has_called: Bool = false,   // at the end of this wire, so it needn't again
  held_until: Ticks? = none,  // while it's being served at the end of this wire
  released_at: Ticks = 0,     // from its last service
}

pub type Controller {
  town: read Town,
  pub readonly routes: Routes,
  tracker: Tracker,
  pub readonly charging: Charging,
  duties: SideTable<CarId, Duty>,
  now: Ticks = 0,
  rng: random.Rng,

  // What it did in the last tick.
  pub readonly orders: List<Order> = [],
  pub readonly events: List<Event> = [],
}

pub fn Controller.new(town: Town, seed: Int) -> Controller {
  routes = Routes.new(town)
  charging = Charging.new(town, routes)
  Controller {
    town,
    routes,
    charging,
    tracker: Tracker.new(town),
    duties: SideTable.filled_by(town.cars, car => Duty { wire: car.start_wire }),
    rng: random.new(seed),
  }
}

pub fn Controller.tick(edit self, now: Ticks, pulses: [Pulse]) {
  @now = now
  @orders.clear()
  @events.clear()
  if now == 1 { @start() }
  for pulse in pulses { @hear(pulse) }
  if now % units.second == 0 { @review() }
}

// Sends the cars that start low, and charges each gauge for the first second.
fn Controller.start(edit self) {
  for index in 0..@town.cars.size {
    car = CarId(index)
    if @charging.starts_low(car) { @send_to_charge(car) }
    @stand(car)
  }
}

fn Controller.hear(edit self, pulse: Pulse) {
  sighting = @tracker.hear(pulse)

  // The car may have come near the place ahead, or made room beyond the place behind. If it has
  // just left a wire, there may be room on that one too.
  @operate(@town.wires[pulse.wire].to)
  @operate(@town.wires[pulse.wire].from)
  if sighting.left is some(wire) { @operate(@town.wires[wire].from) }
}

// Does what depends on the clock rather than on a sensor.
fn Controller.review(edit self) {
  for index in 0..@town.cars.size {
    car = CarId(index)
    if @duties[car].held_until is some(time) and time <= @now {
      if not @is_charging(car) { @charging.count_call(car) }
      @finish_service(car)
    }

    if not @is_charging(car) { @stand(car) }
  }

  car = @charging.next_to_top_up() else return
  if @charging.try_top_up(car, @duties[car].wire, @routes) { @recall(car) }
}

fn Controller.stand(edit self, car: CarId) {
  if @charging.stand(car) { @recall(car) }
}

// Sends a car to charge between its admissions, when the exit that it now wants may have room. A
// bus cuts its call short, or its lights could use up the range that it needs for the trip.
fn Controller.recall(edit self, car: CarId) {
  @send_to_charge(car)
  if @serving(car) is none { @operate(@place_ahead(car)) } else { @finish_service(car) }
}

fn Controller.drive(edit self, car: CarId, distance: Length) {
  Duty { wire, next_stop, .. } = @duties[car]
  if @charging.drive(car, distance, wire, next_stop, @routes) { @send_to_charge(car) }
}

fn Controller.send_to_charge(edit self, car: CarId) {
  event = @charging.send(car, @duties[car].wire, @routes)
  @events.push(event)
}

fn Controller.place_ahead(self, car: CarId) -> PlaceId { @town.wires[@duties[car].wire].to }

fn Controller.exits(self, car: CarId) -> [WireId] { @routes.exits[@duties[car].wire] }

// Where a car is heading. One that roams has no goal.
fn Controller.goal(self, car: CarId) -> PlaceId? {
  @charging.booking(car) else @town.cars[car].stops.get(@duties[car].next_stop)
}

// Whether a car has to be served at the place ahead before it goes on.
fn Controller.must_stop(self, car: CarId) -> Bool {
  duty = @duties[car]
  duty.held_until is not none or (@goal(car) == @place_ahead(car) and not duty.has_called)
}

// The stop or the charger that's holding a car.
pub fn Controller.serving(self, car: CarId) -> PlaceId? {
  if @duties[car].held_until is none { none } else { @place_ahead(car) }
}

pub fn Controller.has_served_since(self, car: CarId, time: Ticks) -> Bool {
  @duties[car].held_until is not none or @duties[car].released_at > time
}

pub fn Controller.occupant_ahead(self, car: CarId) -> CarId? {
  @tracker.occupant(@place_ahead(car))
}

// The cars that one at a coil is waiting for. Any of them could let it go, by moving on. The car in
// the place ahead only counts if this one has room beyond, or is waiting to be served.
pub fn Controller.awaited(self, car: CarId) -> List<CarId> {
  exits = @exits(car).filter(exit => @wants(car, exit))
  if @must_stop(car) or exits.any(exit => @tracker.has_room(exit)) {
    return [@occupant_ahead(car) else panic("a free place keeps no such car waiting")]
  }

  exits.filter_map(exit => @tracker.last_car(exit))
}

fn Controller.is_charging(self, car: CarId) -> Bool {
  @serving(car) is some(place) and @town.is_charger(place)
}

fn Controller.start_service(edit self, car: CarId) {
  place = @place_ahead(car)
  match @town.places[place].kind {
    :junction => panic("a junction is never a goal")
    :stop(wait) => {
      @duties[car].held_until = @now + wait
      @events.push(:called(car, place))
    }
    :charger(time) => {
      @duties[car].held_until = @now + @charging.time_to_fill(car, time)
      @orders.push(:power_on(place))
      @events.push(:started_charging(car, place))
    }
  }
}

fn Controller.finish_service(edit self, car: CarId) {
  place = @place_ahead(car)
  edit duty = @duties[car]
  duty.held_until = none
  duty.released_at = @now
  if @town.is_charger(place) {
    @charging.finish(car)
    @orders.push(:power_off(place))
    @events.push(:finished_charging(car, place))
  } else {
    duty.has_called = true
    duty.next_stop = (duty.next_stop + 1) % @town.cars[car].stops.size
  }

  @operate(place)
}

// If the place is free, starts to serve the cars that have come to it for that, and admits the one
// that has waited longest of those that can go.
fn Controller.operate(edit self, place: PlaceId) {
  if @tracker.occupant(place) is not none { return }

  var chosen: Request? = none
  for wire in @town.places[place].entries {
    request = @tracker.request(wire) else continue
    car = request.car
    if @must_stop(car) {
      if request.is_at_coil and @duties[car].held_until is none { @start_service(car) }
      continue
    }

    if chosen is some(earlier) and earlier.turn < request.turn { continue }
    if @exits(car).any(exit => @can_take(car, exit)) { chosen = request }
  }

  if chosen is some(request) { @admit(request.car, request.wire) }
}

fn Controller.admit(edit self, car: CarId, wire: WireId) {
  exit = @choose_exit(car)
  admission = Admission { wire, exit }
  @tracker.admit(car, admission)
  @orders.push(:admit(admission))
  @events.push(:admitted(car, wire, exit))

  edit duty = @duties[car]
  duty.wire = exit
  duty.has_called = false
  @drive(car, @town.leg(exit))
}

// Whether one of a car's exits suits it.
fn Controller.wants(self, car: CarId, exit: WireId) -> Bool {
  if @goal(car) is some(goal) {
    return @routes.signpost(@duties[car].wire, goal)?.exit == exit
  }

  not @routes.is_siding[exit] or @exits(car).all(other => @routes.is_siding[other])
}

fn Controller.can_take(self, car: CarId, exit: WireId) -> Bool {
  @wants(car, exit) and @tracker.has_room(exit)
}

// Picks one of the exits that a car can take, each with the same chance.
fn Controller.choose_exit(edit self, car: CarId) -> WireId {
  exits = @routes.exits[@duties[car].wire]
  var to_skip = @rng.below(exits.count(exit => @can_take(car, exit)))
  for exit in exits {
    if not @can_take(car, exit) { continue }
    if to_skip == 0 { return exit }
    to_skip -= 1
  }

  panic("the exit was counted")
}
