// Operates the junctions, stops and chargers. All that it learns during a run comes from the
// sensors and the clock.
import random
import ./agenda { Dial, Instant }
import ./charging { Charging }
import ./events { Event }
import ./routes { Fork, Routes }
import ./sidings
import ./signals { Admission, Listener, Order, Signal }
import ./town { CarId, PlaceId, Town, WireId }
import ./tracker { Request, Track, Tracker }
import ./units { Ticks }

// A car's calls and charges, as the controller times them.
data Service {
  held_until: Ticks? = none,  // while it's being served at the end of this wire
  released_at: Ticks = 0,     // from the last one
}

pub type Controller {
  town: read Town,
  dial: Dial,
  tracker: Tracker,
  pub readonly charging: Charging,
  services: SideTable<CarId, Service>,
  rng: random.Rng,

  // What it has done since it last handed over.
  pub readonly orders: List<Order> = [],
  events: List<Event> = [],
}
  claim @charging.is_for(@town) and @tracker.town == @town

  // Each gauge has paid for the wire that its car was last admitted to.
  claim @charging.wires() == @tracker.wires()
  claim every method except [act, end_tick, review] { @charging.keeps_turn(old @charging) }

pub fn Controller.new(town: Town, seed: Int) -> Controller {
  from town

  var events = List<Event>()
  Controller {
    town,
    dial: Dial.new(town.cars.size),
    charging: Charging.new(town, edit events),
    tracker: Tracker.new(town),
    services: SideTable.filled(town.cars, Service {}),
    rng: random.new(seed),
    events,
  }
}

pub Controller is Listener {
  inline fn hear(edit self, signal: Signal) { @tracker.hear(signal) }
}

pub fn Controller.routes(self) -> read Routes { @charging.routes() }

fn Controller.now(self) -> Ticks { @charging.reviews().now }

// When the next service ends, or a gauge's alarm goes off.
pub fn Controller.next_review(self) -> Ticks { @charging.reviews().next() }

// The exits that a car will choose from, once it has been served at the end of its wire if need be.
inline fn Controller.fork(self, car: CarId, wire: WireId) -> Fork {
  @routes().fork(wire, @charging.heading(car))
}

// An instant in the next tick in which it has to `act`, by the pulses that it has heard so far.
pub fn Controller.next_due(self) -> Instant { @tracker.next_due() }

// Operates the next place that's due, and returns the car whose turn it is. Pass that to `admit`.
pub inline fn Controller.act(edit self, now: Ticks) -> CarId? {
  proved require now <= @next_review()

  @charging.move_on_to(now)
  place = @tracker.take_next()
  if @tracker.lone_car(place) is some(car) and not @charging.is_due_service(car, place) {
    return car
  }

  @choose_car(place)
}

// Call this once it has nothing more to `act` on in the tick, which can't be after `next_review`.
pub fn Controller.end_tick(edit self, now: Ticks) {
  proved require now <= @next_review()

  @charging.move_on_to(now)
  @tracker.move_on_to(@dial.last_instant(now))
  if now == @next_review() { @review() }
}

// Every order comes with an event.
pub fn Controller.has_news(self) -> Bool { not @events.is_empty() }

// Call this when the orders have been obeyed. The list has to be empty.
pub fn Controller.hand_over(edit self, edit events: List<Event>) {
  @orders.clear()
  swap(edit events, edit @events)
}

// Does what depends on the clock rather than on a sensor. A review of any car that isn't booked for
// it would do nothing, so a needless one does no harm.
fn Controller.review(edit self) {
  proved require @charging.reviews().is_under_way()

  while @charging.start_turn() is some(car) {
    if @services[car].held_until is some(time) and time <= @now() { @finish_service(car) }
    if @charging.stand(car) is some(event) { @recall(car, event) }
  }

  if @charging.next_to_top_up() is some(car) {
    if @charging.try_top_up(car) is some(event) { @recall(car, event) }
  }

  @charging.close_review()
}

// Sees to a car that has been sent to charge between its admissions, when the exit that it now
// wants may have room. A bus cuts its call short, or its lights could use up the range that it
// needs for the trip.
fn Controller.recall(edit self, car: CarId, take event: Event) {
  @events.push(event)
  if @serving(car) is none { @operate(@place_ahead(car)) } else { @finish_service(car) }
}

fn Controller.place_ahead(self, car: CarId) -> PlaceId { @tracker.tracks[car].place }

// Whether a car has to be served at the place ahead before it goes on.
fn Controller.must_stop(self, car: CarId) -> Bool {
  @charging.is_due_service(car, @place_ahead(car))
}

// The stop or the charger that's holding a car.
pub fn Controller.serving(self, car: CarId) -> PlaceId? {
  if @services[car].held_until is none { none } else { @place_ahead(car) }
}

// The last time, up to `now`, at which a stop or a charger was holding a car.
pub fn Controller.last_served(self, car: CarId, now: Ticks) -> Ticks {
  if @services[car].held_until is none { @services[car].released_at } else { now }
}

// The car that has been admitted to the place ahead of this one, and isn't yet known to be out.
pub fn Controller.occupant_ahead(self, car: CarId) -> CarId? {
  @tracker.occupant(@place_ahead(car))
}

// Lists the cars that one at a coil is waiting for. Any of them could let it go, by moving on. The
// car in the place ahead only counts if this one has room beyond, or is waiting to be served.
pub fn Controller.list_awaited(self, car: CarId, edit awaited: List<CarId>) {
  wire = @tracker.tracks[car].wire
  if @must_stop(car) or @has_open_exit(wire, @fork(car, wire)) {
    return awaited.push(@occupant_ahead(car) else panic("a free place keeps no such car waiting"))
  }

  fork = @fork(car, wire)
  if fork.count == 1 { return awaited.push(@tracker.last_car(fork.exits[0])) }
  exits = @routes().exits(wire)
  for exit in exits {
    if sidings.suits_roaming(exits, exit, @routes().is_siding) {
      awaited.push(@tracker.last_car(exit))
    }
  }
}

pub fn Controller.is_charging(self, car: CarId) -> Bool {
  @serving(car) is some(place) and @town.is_charger(place)
}

fn Controller.start_service(edit self, car: CarId) {
  place = @place_ahead(car)
  match @town.places[place].kind {
    :junction => panic("no car is served at a junction")
    :stop(wait) => {
      @hold(car, wait)
      @events.push(:called(car, place))
    }
    :charger(time) => {
      @hold(car, @charging.time_to_fill(car, time))
      @orders.push(:power_on(place))
      @events.push(:started_charging(car, place))
    }
  }
}

fn Controller.hold(edit self, car: CarId, time: Ticks) {
  @services[car].held_until = @now() + time
  @charging.book_review(car, (@now() + time).ceil_div(units.second))
}

fn Controller.finish_service(edit self, car: CarId) {
  place = @place_ahead(car)
  if @town.is_charger(place) {
    @charging.finish(car)
    @orders.push(:power_off(place))
    @events.push(:finished_charging(car, place))
  } else {
    @charging.finish_call(car)
  }

  @services[car] = Service { released_at: @now() }
  @operate(place)
}

// Operates a place outside its turn.
fn Controller.operate(edit self, place: PlaceId) {
  car = @choose_car(place) else return

  // The admission comes before any event that it leads to.
  position = @events.size
  admission = @admit(car) else panic("the car was chosen because it can go")
  @orders.push(:admit(admission))
  @events.insert(position, :admitted(car, admission.wire, admission.exit))
}

// If the place is free, starts to serve the cars that have come to it for that, and returns the one
// that has waited longest of those that can go.
fn Controller.choose_car(edit self, place: PlaceId) -> CarId? {
  var chosen: Request? = none
  if @tracker.is_free(place) {
    for wire in @town.places[place].entries {
      request = @tracker.request(wire) else continue
      car = request.car
      if @must_stop(car) {
        if request.is_at_coil and @services[car].held_until is none { @start_service(car) }
        continue
      }

      if chosen is some(earlier) and earlier.turn < request.turn { continue }
      if @has_open_exit(wire, @fork(car, wire)) { chosen = request }
    }
  }

  if chosen is none { @tracker.call_at_next_change(place) }
  chosen?.car
}

// Lets a car into the place ahead of it, if that's free and there's room beyond. The admission is
// for the caller to pass on.
pub inline fn Controller.admit(edit self, car: CarId) -> Admission? {
  spec place_was = (old @tracker).tracks[car].place

  // By the pulses so far, the junction is empty and there's room beyond it.
  claim if result is some(Admission { wire, exit }) {
    wire == (old @tracker).tracks[car].wire
      and @town.leaves(exit, place_was)
      and (old @tracker).knows_free(place_was)
      and (old @tracker).knows_room(exit)
  }

  // No car takes a turn that's ruled out, wherever it's going.
  claim if result is some(Admission { wire, exit }) { @town.allows_turn(wire, exit) }

  // A car that has been sent to charge is shown the way to its charger.
  claim if result is some(admission) and (old @charging).booked_charger(car) is some(charger) {
    (old self).routes().way_to(charger, admission.wire) == admission.exit
  }

  // Its gauge pays for the whole way to the next coil.
  claim if result is some(admission) {
    @charging.has(car)
      and (old @charging).has(car)
      and @charging.range_left(car)
        == (old @charging).range_left(car) - @town.exact_leg(admission.exit)
  }

  Track { wire, place, .. } = @tracker.tracks[car]
  fork = @fork(car, wire)
  chosen = if @tracker.is_free(place) { @choose_exit(wire, fork) } else { none }
  exit = chosen else {
    @tracker.call_at_next_change(place)
    return none
  }

  @tracker.admit(car, exit)
  leg = @tracker.leg(exit)
  if not @charging.drive_on_allowance(car, leg, exit) {
    if @charging.drive(car, exit, leg) is some(event) { @events.push(event) }
  }

  Admission { wire, exit }
}

fn Controller.can_roam_to(self, exits: [WireId], exit: WireId) -> Bool {
  @tracker.has_room(exit) and sidings.suits_roaming(exits, exit, @routes().is_siding)
}

inline fn Controller.has_open_exit(self, wire: WireId, fork: Fork) -> Bool {
  if fork.count > 2 {
    exits = @routes().exits(wire)
    return exits.any(exit => @can_roam_to(exits, exit))
  }

  @tracker.has_room(fork.exits[0]) | @tracker.has_room(fork.exits[1])
}

// Picks one of the exits that have room, each with the same chance. This is written so that there's
// no branch on which ones do.
inline fn Controller.choose_exit(edit self, wire: WireId, fork: Fork) -> WireId? {
  proved require every exit in fork.exits { @town.allows_turn(wire, exit) }
  claim identical(self, Controller { ..old self, rng: @rng })
  claim if result is some(exit) {
    @tracker.knows_room(exit)
      and @town.allows_turn(wire, exit)
      and (fork.count > 2 or fork.exits.has(exit))
  }

  if fork.count > 2 { return @choose_among_many(wire) }

  is_first_open = @tracker.has_room(fork.exits[0])
  is_second_open = @tracker.has_room(fork.exits[1]) & (fork.count == 2)
  open = Int(is_first_open) + Int(is_second_open)
  if open == 0 { return none }
  fork.exits[@rng.below(open) + Int(not is_first_open)]
}

fn Controller.choose_among_many(edit self, wire: WireId) -> WireId? {
  claim identical(self, Controller { ..old self, rng: @rng })
  claim if result is some(exit) { @tracker.knows_room(exit) and @town.allows_turn(wire, exit) }

  exits = @charging.routes().exits(wire)
  open = exits.count(exit => @can_roam_to(exits, exit))
  if open == 0 { return none }

  var to_skip = @rng.below(open)
  for exit in exits {
    if not @can_roam_to(exits, exit) { continue }
    if to_skip == 0 { return exit }
    to_skip -= 1
  }

  panic("the exit was counted")
}
