// Operates the junctions, stops and chargers. All that it learns during a run comes from the
// sensors and the clock.
import random
import ./agenda { Dial, Instant }
import ./charging { Charging }
import ./events { Event }
import ./routes { Fork, Routes }
import ./signals { Admission, Listener, Order, Signal }
import ./town { CarId, PlaceId, Town, WireId }
import ./tracker { Request, Track, Tracker }
import ./units { Length, Seconds, Ticks, never_again }

// What the controller wants of one car.
data Duty {
  goal: PlaceId?,             // its charger, or else its next stop. One that roams has none
  next_stop: Size = 0,        // among the car's stops
  has_called: Bool = false,   // at the end of this wire, so it needn't again
  held_until: Ticks? = none,  // while it's being served at the end of this wire
  released_at: Ticks = 0,     // from its last service
}

data Review { second: Seconds, car: CarId }

fn is_sooner(a: Review, b: Review) -> Bool { (a.second, a.car) < (b.second, b.car) }

pub type Controller {
  town: read Town,
  dial: Dial,
  pub readonly routes: Routes,
  tracker: Tracker,
  pub readonly charging: Charging,
  duties: SideTable<CarId, Duty>,
  now: Ticks = 0,
  rng: random.Rng,

  // When each car's service ends, or its gauge's alarm goes off. A review of any other car would do
  // nothing, so a needless one does no harm.
  reviews: Heap<Review> = Heap(),
  pub readonly next_review: Ticks = never_again,
  cars_reviewed: Size = 0,  // During a review, this many cars have had their turn in it.

  // What it has done since it last handed over.
  pub readonly orders: List<Order> = [],
  events: List<Event> = [],
}

pub fn Controller.new(town: Town, seed: Int) -> Controller {
  from town

  routes = Routes.new(town)
  charging = Charging.new(town, routes)
  Controller {
    town,
    dial: Dial.new(town.cars.size),
    routes,
    charging,
    tracker: Tracker.new(town),
    duties: SideTable.filled_by(town.cars, car => Duty { goal: car.stops.first() }),
    rng: random.new(seed),
  }
}

pub Controller is Listener {
  inline fn hear(edit self, signal: Signal) { @tracker.hear(signal) }
}

// An instant in the next tick in which it has to `act`, by the pulses that it has heard so far.
pub fn Controller.next_due(self) -> Instant { @tracker.next_due() }

// Operates the next place that's due, and returns the car whose turn it is. Pass that to `admit`.
pub inline fn Controller.act(edit self, now: Ticks) -> CarId? {
  @now = now
  place = @tracker.take_next()
  if @tracker.lone_car(place) is some(car) and @duties[car].goal != place { return car }
  @choose_car(place)
}

// Call this once it has nothing more to `act` on in the tick, which can't be after `next_review`.
pub fn Controller.end_tick(edit self, now: Ticks) {
  @now = now
  @tracker.move_on_to(@dial.last_instant(now))
  if now == @next_review { @review() }
}

// Every order comes with an event.
pub fn Controller.has_news(self) -> Bool { not @events.is_empty() }

// Call this when the orders have been obeyed. The list has to be empty.
pub fn Controller.hand_over(edit self, edit events: List<Event>) {
  @orders.clear()
  swap(edit events, edit @events)
}

// Charges each gauge for the way to its car's first coil, and for the first second.
pub fn Controller.start(edit self) {
  @now = 1
  for index in 0..@town.cars.size {
    car = CarId(index)
    @drive(car, @town.wires[@tracker.tracks[car].wire].length - @town.cars[car].start_nose)
    @stand(car, 0)
  }
}

// Does what depends on the clock rather than on a sensor.
fn Controller.review(edit self) {
  second = @now / units.second
  while @reviews.peek() is some(Review { second: due, car }) and due == second {
    @reviews.pop(is_sooner)
    if Int(car) < @cars_reviewed { continue }

    @cars_reviewed = Int(car)
    if @duties[car].held_until is some(time) and time <= @now { @finish_service(car) }
    @catch_up(car, @place_ahead(car))
    @cars_reviewed += 1
    if not @is_charging(car) { @stand(car, second) }
  }

  @cars_reviewed = @town.cars.size
  if @charging.next_to_top_up(second) is some(car) {
    @catch_up(car, @place_ahead(car))
    if @charging.try_top_up(car, @place_ahead(car), @routes) { @recall(car) }
  }

  @cars_reviewed = 0
  @next_review = if @charging.has_top_up_to_offer() {
    @now + units.second
  } else {
    @reviews.peek().map(review => review.second * units.second) else never_again
  }
}

fn Controller.book_review(edit self, car: CarId, second: Seconds) {
  @reviews.push(Review { second, car }, is_sooner)
  @next_review = min(@next_review, second * units.second)
}

// The last second that a car's gauge has to have paid for. Each pays in its turn in the review.
fn Controller.last_paid(self, car: CarId) -> Seconds {
  (@now - 1) / units.second + Int(Int(car) < @cars_reviewed)
}

// Brings a car's gauge up to date, as far as the coil at a place.
fn Controller.catch_up(edit self, car: CarId, place: PlaceId) {
  @charging.catch_up(car, @last_paid(car), @routes.outlooks[place])
}

fn Controller.stand(edit self, car: CarId, second: Seconds) {
  if @charging.stand(car, second) { @recall(car) }
  @renew_allowance(car)
}

fn Controller.renew_allowance(edit self, car: CarId) {
  if @charging.renew(car) is some(second) { @book_review(car, second) }
  if @charging.has_top_up_to_offer() {
    @next_review = min(@next_review, @now.round_up(units.second))
  }
}

// Sends a car to charge between its admissions, when the exit that it now wants may have room. A
// bus cuts its call short, or its lights could use up the range that it needs for the trip.
fn Controller.recall(edit self, car: CarId) {
  @send_to_charge(car)
  if @serving(car) is none { @operate(@place_ahead(car)) } else { @finish_service(car) }
}

fn Controller.drive(edit self, car: CarId, distance: Length) {
  if @charging.drive(car, distance, @routes.outlooks[@place_ahead(car)]) { @send_to_charge(car) }
  @renew_allowance(car)
}

fn Controller.send_to_charge(edit self, car: CarId) {
  event = @charging.send(car, @place_ahead(car), @routes)
  @events.push(event)
  @duties[car].goal = @charging.booking(car)
}

fn Controller.place_ahead(self, car: CarId) -> PlaceId { @tracker.tracks[car].place }

// Whether a car has to be served at the place ahead before it goes on.
fn Controller.must_stop(self, car: CarId) -> Bool {
  duty = @duties[car]
  duty.held_until is not none or (duty.goal == @place_ahead(car) and not duty.has_called)
}

// The stop or the charger that's holding a car.
pub fn Controller.serving(self, car: CarId) -> PlaceId? {
  if @duties[car].held_until is none { none } else { @place_ahead(car) }
}

// The last time, up to `now`, at which a stop or a charger was holding a car.
pub fn Controller.last_served(self, car: CarId, now: Ticks) -> Ticks {
  if @duties[car].held_until is none { @duties[car].released_at } else { now }
}

// The car that has to move before one that's standing at a coil can be admitted. If it would take
// any of several exits, this is the car on the first of them.
pub fn Controller.waiting_for(self, car: CarId) -> CarId {
  place = @place_ahead(car)
  @tracker.occupant(place) else @tracker.last_car(@routes.fork(place, @duties[car].goal).exits[0])
}

pub fn Controller.is_charging(self, car: CarId) -> Bool {
  @serving(car) is some(place) and @town.is_charger(place)
}

fn Controller.start_service(edit self, car: CarId) {
  place = @place_ahead(car)
  match @town.places[place].kind {
    :junction => panic("a junction is never a goal")
    :stop(wait) => {
      @hold(car, wait)
      @events.push(:called(car, place))
    }
    :charger(time) => {
      @hold(car, @charging.time_to_fill(car, @last_paid(car), time))
      @orders.push(:power_on(place))
      @events.push(:started_charging(car, place))
    }
  }
}

fn Controller.hold(edit self, car: CarId, time: Ticks) {
  @duties[car].held_until = @now + time
  @book_review(car, (@now + time).ceil_div(units.second))
}

fn Controller.finish_service(edit self, car: CarId) {
  place = @place_ahead(car)
  stops = @town.cars[car].stops
  if @town.is_charger(place) {
    @catch_up(car, place)
    @charging.finish(car)
    @orders.push(:power_off(place))
    @events.push(:finished_charging(car, place))
  } else {
    @duties[car].has_called = true
    @duties[car].next_stop = (@duties[car].next_stop + 1) % stops.size
  }

  edit duty = @duties[car]
  duty.held_until = none
  duty.released_at = @now
  duty.goal = @charging.booking(car) else stops.get(duty.next_stop)
  @operate(place)
}

// Operates a place outside its turn.
fn Controller.operate(edit self, place: PlaceId) {
  car = @choose_car(place) else return

  // The admission comes before any event that it leads to.
  position = @events.size
  admission = @admit(car) else panic("the car was chosen because it can go")
  @orders.push(:admit(admission))
  @events.insert(position, :admitted(car, admission.wire, admission.exit))
}

// If the place is free, starts to serve the cars that have come to it for that, and returns the one
// that has waited longest of those that can go.
fn Controller.choose_car(edit self, place: PlaceId) -> CarId? {
  var chosen: Request? = none
  if @tracker.is_free(place) {
    for wire in @town.places[place].entries {
      request = @tracker.request(wire) else continue
      car = request.car
      if @must_stop(car) {
        if request.is_at_coil and @duties[car].held_until is none { @start_service(car) }
        continue
      }

      if chosen is some(earlier) and earlier.turn < request.turn { continue }
      if @has_open_exit(place, @routes.fork(place, @duties[car].goal)) { chosen = request }
    }
  }

  if chosen is none { @tracker.call_at_next_change(place) }
  chosen?.car
}

// Lets a car into the free place ahead of it, unless there's no room beyond. The admission is for
// the caller to pass on.
pub inline fn Controller.admit(edit self, car: CarId) -> Admission? {
  Track { wire, place, .. } = @tracker.tracks[car]
  exit = @choose_exit(place, @routes.fork(place, @duties[car].goal)) else {
    @tracker.call_at_next_change(place)
    return none
  }

  @tracker.admit(car, exit)
  @duties[car].has_called = false
  leg = @tracker.leg(exit)
  if not @charging.drive_on_allowance(car, leg) {
    @catch_up(car, place)
    @drive(car, leg)
  }

  Admission { wire, exit }
}

fn Controller.can_roam_to(self, place: PlaceId, exit: WireId) -> Bool {
  @tracker.has_room(exit) and routes.suits_roaming(@town.places[place], exit, @routes.is_siding)
}

inline fn Controller.has_open_exit(self, place: PlaceId, fork: Fork) -> Bool {
  if fork.count > 2 {
    return @town.places[place].exits.any(exit => @can_roam_to(place, exit))
  }

  @tracker.has_room(fork.exits[0]) | @tracker.has_room(fork.exits[1])
}

// Picks one of the exits that have room, each with the same chance. This is written so that there's
// no branch on which ones do.
inline fn Controller.choose_exit(edit self, place: PlaceId, fork: Fork) -> WireId? {
  if fork.count > 2 { return @choose_among_many(place) }

  is_first_open = @tracker.has_room(fork.exits[0])
  is_second_open = @tracker.has_room(fork.exits[1]) & (fork.count == 2)
  open = Int(is_first_open) + Int(is_second_open)
  if open == 0 { return none }
  fork.exits[@rng.below(open) + Int(not is_first_open)]
}

fn Controller.choose_among_many(edit self, place: PlaceId) -> WireId? {
  exits = @town.places[place].exits
  open = exits.count(exit => @can_roam_to(place, exit))
  if open == 0 { return none }

  var to_skip = @rng.below(open)
  for exit in exits {
    if not @can_roam_to(place, exit) { continue }
    if to_skip == 0 { return exit }
    to_skip -= 1
  }

  panic("the exit was counted")
}
