// Operates the junctions, stops and chargers. All that it learns during a run comes from the
// sensors and the clock.
import random
import ./agenda { Dial }
import ./charging { Charging }
import ./events { Event }
import ./routes { Routes }
import ./signals { Admission, Order, Pulse }
import ./town { CarId, PlaceId, Town, WireId }
import ./tracker { Request, Tracker }
import ./units { Length, Seconds, Ticks, never_again }

// What the controller wants of one car.
data Duty {
  wire: WireId,               // the last one that it was admitted to
  next_stop: Size = 0,        // among the car's stops
  has_called: Bool = false,   // at the end of this wire, so it needn't again
  held_until: Ticks? = none,  // while it's being served at the end of this wire
  released_at: Ticks = 0,     // from its last service
}

data Review { second: Seconds, car: CarId }

fn is_sooner(a: Review, b: Review) -> Bool { (a.second, a.car) < (b.second, b.car) }

pub type Controller {
  town: read Town,
  dial: Dial,
  pub readonly routes: Routes,
  tracker: Tracker,
  pub readonly charging: Charging,
  duties: SideTable<CarId, Duty>,
  now: Ticks = 0,
  rng: random.Rng,

  // When each car's service ends, or its gauge's alarm goes off. A review of any other car would do
  // nothing, so a needless one does no harm.
  reviews: Heap<Review> = Heap(),
  pub readonly next_review: Ticks = never_again,
  cars_reviewed: Size = 0,  // During a review, this many cars have had their turn in it.

  // What it has done since it last handed over.
  pub readonly orders: List<Order> = [],
  events: List<Event> = [],
}

pub fn Controller.new(town: Town, seed: Int) -> Controller {
  routes = Routes.new(town)
  charging = Charging.new(town, routes)
  Controller {
    town,
    dial: Dial.new(town.cars.size),
    routes,
    charging,
    tracker: Tracker.new(town),
    duties: SideTable.filled_by(town.cars, car => Duty { wire: car.start_wire }),
    rng: random.new(seed),
  }
}

pub inline fn Controller.hear(edit self, pulse: Pulse) { @tracker.hear(pulse) }

// The next tick in which it has to `act`, by the pulses that it has heard so far.
pub fn Controller.next_due(self) -> Ticks { @dial.tick(@tracker.next_due()) }

// Operates the next place that's due.
pub fn Controller.act(edit self) {
  @now = @next_due()
  match @tracker.take_next() {
    :lone_car(car) => @operate(@place_ahead(car))
    :change_at(place) => @operate(place)
  }
}

// Call this once it has nothing more to `act` on in the tick, which can't be after `next_review`.
pub fn Controller.end_tick(edit self, now: Ticks) {
  @now = now
  @tracker.move_on_to(@dial.last_instant(now))
  if now == @next_review { @review() }
}

// Call this when the orders have been obeyed. The list has to be empty.
pub fn Controller.hand_over(edit self, edit events: List<Event>) {
  @orders.clear()
  swap(edit events, edit @events)
}

// Charges each gauge for the way to its car's first coil, and for the first second.
pub fn Controller.start(edit self) {
  @now = 1
  for index in 0..@town.cars.size {
    car = CarId(index)
    @drive(car, @town.wires[@duties[car].wire].length - @town.cars[car].start_nose)
    @stand(car, 0)
  }
}

// Does what depends on the clock rather than on a sensor.
fn Controller.review(edit self) {
  second = @now / units.second
  while @reviews.peek() is some(Review { second: due, car }) and due == second {
    @reviews.pop(is_sooner)
    if Int(car) < @cars_reviewed { continue }

    @cars_reviewed = Int(car)
    if @duties[car].held_until is some(time) and time <= @now { @finish_service(car) }
    @cars_reviewed += 1
    if not @is_charging(car) { @stand(car, second) }
  }

  @cars_reviewed = @town.cars.size
  if @charging.next_to_top_up(second) is some(car)
      and @charging.try_top_up(car, second, @place_ahead(car), @routes) {
    @recall(car)
  }

  @cars_reviewed = 0
  @next_review = if @charging.has_top_up_to_offer() {
    @now + units.second
  } else {
    @reviews.peek().map(review => review.second * units.second) else never_again
  }
}

fn Controller.book_review(edit self, car: CarId, second: Seconds) {
  @reviews.push(Review { second, car }, is_sooner)
  @next_review = min(@next_review, second * units.second)
}

// The last second that a car's gauge has to have paid for. Each pays in its turn in the review.
fn Controller.last_paid(self, car: CarId) -> Seconds {
  (@now - 1) / units.second + Int(Int(car) < @cars_reviewed)
}

fn Controller.stand(edit self, car: CarId, second: Seconds) {
  if @charging.stand(car, second) { @recall(car) }
  @keep_alarm(car)
}

fn Controller.keep_alarm(edit self, car: CarId) {
  if not @charging.needs_alarm(car) { return }
  second = @charging.set_alarm(car)
  @book_review(car, second)
  if @charging.has_top_up_to_offer() {
    @next_review = min(@next_review, @now.round_up(units.second))
  }
}

// Sends a car to charge between its admissions, when the exit that it now wants may have room. A
// bus cuts its call short, or its lights could use up the range that it needs for the trip.
fn Controller.recall(edit self, car: CarId) {
  @send_to_charge(car)
  if @serving(car) is none { @operate(@place_ahead(car)) } else { @finish_service(car) }
}

fn Controller.drive(edit self, car: CarId, distance: Length) {
  outlook = @routes.outlooks[@place_ahead(car)]
  if @charging.drive(car, @last_paid(car), distance, outlook) { @send_to_charge(car) }
  @keep_alarm(car)
}

fn Controller.send_to_charge(edit self, car: CarId) {
  event = @charging.send(car, @last_paid(car), @place_ahead(car), @routes)
  @events.push(event)
}

fn Controller.place_ahead(self, car: CarId) -> PlaceId { @tracker.place_ahead(car) }

// Where a car is heading. One that roams has no goal.
fn Controller.goal(self, car: CarId) -> PlaceId? {
  @charging.booking(car) else @town.cars[car].stops.get(@duties[car].next_stop)
}

// Whether a car has to be served at the place ahead before it goes on.
fn Controller.must_stop(self, car: CarId) -> Bool {
  duty = @duties[car]
  duty.held_until is not none or (@goal(car) == @place_ahead(car) and not duty.has_called)
}

// The stop or the charger that's holding a car.
pub fn Controller.serving(self, car: CarId) -> PlaceId? {
  if @duties[car].held_until is none { none } else { @place_ahead(car) }
}

// The last time, up to `now`, at which a stop or a charger was holding a car.
pub fn Controller.last_served(self, car: CarId, now: Ticks) -> Ticks {
  if @duties[car].held_until is none { @duties[car].released_at } else { now }
}

// The car that has to move before one that's standing at a coil can be admitted. If it would take
// any of several exits, this is the car on the first of them.
pub fn Controller.waiting_for(self, car: CarId) -> CarId? {
  place = @place_ahead(car)
  @tracker.occupant(place)
    else @tracker.last_car(try @town.places[place].exits.first_where(exit => @wants(car, exit)))
}

pub fn Controller.is_charging(self, car: CarId) -> Bool {
  @serving(car) is some(place) and @town.is_charger(place)
}

fn Controller.start_service(edit self, car: CarId) {
  place = @place_ahead(car)
  match @town.places[place].kind {
    :junction => panic("a junction is never a goal")
    :stop(wait) => {
      @hold(car, wait)
      @events.push(:called(car, place))
    }
    :charger(time) => {
      @hold(car, @charging.time_to_fill(car, @last_paid(car), time))
      @orders.push(:power_on(place))
      @events.push(:started_charging(car, place))
    }
  }
}

fn Controller.hold(edit self, car: CarId, time: Ticks) {
  @duties[car].held_until = @now + time
  @book_review(car, (@now + time).ceil_div(units.second))
}

fn Controller.finish_service(edit self, car: CarId) {
  place = @place_ahead(car)
  edit duty = @duties[car]
  duty.held_until = none
  duty.released_at = @now
  if @town.is_charger(place) {
    @charging.finish(car, @last_paid(car))
    @orders.push(:power_off(place))
    @events.push(:finished_charging(car, place))
  } else {
    duty.has_called = true
    duty.next_stop = (duty.next_stop + 1) % @town.cars[car].stops.size
  }

  @operate(place)
}

// If the place is free, starts to serve the cars that have come to it for that, and admits the one
// that has waited longest of those that can go.
fn Controller.operate(edit self, place: PlaceId) {
  if not @tracker.is_free(place) { return @tracker.call_at_next_change(place) }

  var chosen: Request? = none
  for wire in @town.places[place].entries {
    request = @tracker.request(wire) else continue
    car = request.car
    if @must_stop(car) {
      if request.is_at_coil and @duties[car].held_until is none { @start_service(car) }
      continue
    }

    if chosen is some(earlier) and earlier.turn < request.turn { continue }
    if @town.places[place].exits.any(exit => @can_take(car, exit)) { chosen = request }
  }

  if chosen is some(request) { @admit(request.car) } else { @tracker.call_at_next_change(place) }
}

fn Controller.admit(edit self, car: CarId) {
  wire = @duties[car].wire
  exit = @choose_exit(car)
  admission = Admission { wire, exit }
  @tracker.admit(admission)
  @orders.push(:admit(admission))
  @events.push(:admitted(car, wire, exit))

  edit duty = @duties[car]
  duty.wire = exit
  duty.has_called = false
  @drive(car, @town.leg(exit))
}

// Whether this exit from the place ahead suits a car.
fn Controller.wants(self, car: CarId, exit: WireId) -> Bool {
  place = @place_ahead(car)
  if @goal(car) is some(goal) { return @routes.signpost(place, goal)?.exit == exit }
  not @routes.is_siding[exit] or @town.places[place].exits.all(other => @routes.is_siding[other])
}

fn Controller.can_take(self, car: CarId, exit: WireId) -> Bool {
  @wants(car, exit) and @tracker.has_room(exit)
}

// Picks one of the exits that a car can take, each with the same chance.
fn Controller.choose_exit(edit self, car: CarId) -> WireId {
  exits = @town.places[@place_ahead(car)].exits
  var to_skip = @rng.below(exits.count(exit => @can_take(car, exit)))
  for exit in exits {
    if not @can_take(car, exit) { continue }
    if to_skip == 0 { return exit }
    to_skip -= 1
  }

  panic("the exit was counted")
}
