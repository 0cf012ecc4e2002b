// The part of the controller that keeps a gauge for each car, and books cars in at chargers. It
// keeps each bus's itinerary too, since a bus's gauge only allows for the way that it's going.
//
// A gauge pays for every wire and every second, but is only brought up to date when it may be
// running low. Until then the wires come out of an allowance, and an alarm stands in for the
// seconds.
import ./events { Event }
import ./gauge { Gauge, Offer, Outlook, Share }
import ./itinerary { Itinerary }
import ./reviews { Reviews }
import ./routes { Routes }
import ./town { CarId, PlaceId, Town, WireId }
import ./units { Length, Seconds, Ticks }

data Account {
  // The last one that the car was admitted to. The tracker has it too, but the claims here need it.
  wire: WireId,

  booking: PlaceId? = none,  // its charger, from when it's sent until it has charged
  itinerary: Itinerary?,     // if it's a bus
  unpaid_distance: Length = 0,
  allowance: Length = 0,
  gauge: Gauge,
  paid_for: Seconds = 0,
  alarm: Seconds = 1,  // It can't run low before this second, within its allowance.

  // The range at which the car is due a top-up. It's 0 while the car is on the list for one.
  top_up_level: Length,

  // A bus gets no top-up until it has finished a call since it last charged. Otherwise one that
  // falls below the level on its way to a far stop would be called back every time.
  owes_call: Bool,
}

fn Account.onward_stop(self) -> PlaceId? { @itinerary?.onward_stop }

// What the gauge would say in a second, had it paid for each wire and second as they came.
spec fn Account.estimate(self, second: Seconds) -> Length {
  @gauge.range - @unpaid_distance - (second - @paid_for) * @gauge.standby
}

// All that a car's account is worked against.
data Desk {
  routes: Routes,
  reviews: Reviews,
  worst_trip: Length,  // from anywhere
  cars_booked: SideTable<PlaceId, Int>,
  idle_chargers: Int,
  due_top_up: List<CarId> = [],
  offers: List<Offer> = [],  // This is only kept to reuse its memory.
}

pub type Charging { desk: Desk, accounts: SideTable<CarId, Account> = SideTable.new() }
  claim @desk.knows_the_worst()
  claim @accounts.items.size <= min(@desk.routes.town.cars.size, 1 << 32)
  claim every at, account in @accounts.items {
    account.is_sound(at, @desk.routes) and account.is_watched(at, @desk)
  }

  // A bus that owes a call is never on the list for a top-up, and only a call pays that off.
  claim every car in @desk.due_top_up { @has(car) and @accounts[car].may_top_up() }
  claim every method except [finish_call] {
    every at, was in old @accounts.items {
      if was.owes_call { @accounts.items[at].owes_call }
    }
  }

spec fn Account.may_top_up(self) -> Bool { @gauge.may_be_sent() and not @owes_call }

spec fn Desk.knows_the_worst(self) -> Bool {
  every outlook in @routes.outlooks.items { outlook.worst <= @worst_trip }
}

// A car is booked in just when its gauge says that it's sent, and the gauge is the one that the
// town asks for.
spec fn Account.is_sound(self, car: Int, routes: Routes) -> Bool {
  town = routes.town
  0 <= car < town.cars.size
    and Int(@wire) < town.wires.size
    and @gauge.is_sent == (@booking is not none)
    and @gauge.has_charger == (routes.chargers.size > 0)
    and (if @booking is some(charger) { routes.chargers.has(charger) })
    and (if @owes_call { town.cars[car].is_bus() })
    and (@itinerary is not none) == town.cars[car].is_bus()
    and @gauge.full == town.cars[car].range
    and @gauge.standby == town.settings.standby * units.second
    and @gauge.margin == town.cars[car].range * town.settings.reserve_percent / 100 + @gauge.standby
}

// A car that has yet to be sent can't run low before its alarm, here or after any wires within its
// allowance, and the alarm is sure to go off.
spec fn Account.is_watched(self, car: Int, desk: Desk) -> Bool {
  require 0 <= car < 1 << 32, Int(@wire) < desk.routes.town.wires.size

  spare = @estimate(@alarm - 1) - @gauge.margin
  not @gauge.may_be_sent()
    or (spare > desk.routes.worst_from(@wire, @onward_stop())
      and (@allowance <= @unpaid_distance
        or spare - (@allowance - @unpaid_distance) >= desk.worst_trip)
      and desk.reviews.is_pending(CarId(car), @alarm))
}

pub fn Charging.routes(self) -> read Routes { @desk.routes }

pub fn Charging.reviews(self) -> read Reviews { @desk.reviews }

pub spec fn Charging.has(self, car: CarId) -> Bool { Int(car) < @accounts.items.size }

pub spec fn Charging.is_for(self, town: Town) -> Bool { @desk.routes.town == town }

pub spec fn Charging.owes_call(self, car: CarId) -> Bool { @has(car) and @accounts[car].owes_call }

// Whether it's still the same car's turn, if a review was under way.
pub spec fn Charging.keeps_turn(self, earlier: Charging) -> Bool {
  @desk.reviews.is_at_turn_of(earlier.desk.reviews)
    and if earlier.desk.reviews.is_under_way() { @desk.reviews.is_under_way() }
}

// The last wire that each car was admitted to.
pub spec fn Charging.wires(self) -> [WireId] { @accounts.items.map(account => account.wire) }

// A car's estimate, as of the last second that it has had to pay for.
pub spec fn Charging.range_left(self, car: CarId) -> Length {
  require @has(car)

  @accounts[car].estimate(@desk.reviews.exact_last_turn(car))
}

// At every moment, a car that isn't booked in at a charger could take any exit that it may be
// given, and still get to one with its reserve. For a car that roams, that's every allowed turn
// ahead.
pub proof fn no_car_is_overdue(charging: Charging, car: CarId) {
  spec (routes, account) = (charging.desk.routes, charging.accounts[car])
  spec reserve = routes.town.cars[car].range * routes.town.settings.reserve_percent / 100

  require charging.has(car), not routes.chargers.is_empty(), account.booking is none

  claim every exit: WireId {
    if routes.may_take(account.wire, charging.heading_of(car), exit) {
      charging.range_left(car)
        > routes.town.exact_leg(exit)
          + routes.outlook_from(exit).trip
          + reserve
          + account.gauge.standby
    }
  }

  claim (charging.heading_of(car) is not none) == routes.town.cars[car].is_bus()
}

// Whether an event books a car in at a charger that its estimate covers the trip to. If its wire
// ends at one, it has to be that one.
pub spec fn Charging.is_sent_in_time(self, car: CarId, event: Event) -> Bool {
  require @has(car)

  is_booking_of(event, car, @accounts[car], @desk.routes)
    and event is :sent(_, _, _, range)
    and range == @range_left(car)
}

spec fn is_booking_of(event: Event, car: CarId, account: Account, routes: Routes) -> Bool {
  event is :sent(sent, charger, trip, range)
    and sent == car
    and account.booking == charger
    and trip < range == account.gauge.range
    and (if routes.town.ends_at_charger(account.wire) {
      routes.town.wires[account.wire].to == charger
    })
    and any column, each in routes.chargers {
      each == charger and routes.trip_to(column, account.wire) == trip
    }
}

// Whether the clock and the cars' wires are as they were.
pub spec fn Charging.stands_as(self, other: Charging) -> Bool {
  @desk.stands_as(other.desk) and @wires() == other.wires()
}

spec fn Desk.stands_as(self, other: Desk) -> Bool {
  identical(@routes, other.routes)
    and @worst_trip == other.worst_trip
    and @reviews.is_at_turn_of(other.reviews)
    and (if other.reviews.is_under_way() { @reviews.is_under_way() })
    and @reviews.keeps(other.reviews)
}

fn top_up_level(town: Town, full: Length) -> Length {
  (town.settings.top_up_percent * full - 1) / 100
}

// Each gauge starts at its car's share of the range, and pays for the way to the first coil and for
// the first second. Any car that this leaves low is sent at once.
pub fn Charging.new(town: Town, edit events: List<Event>) -> Charging {
  from town
  claim result.is_for(town) and result.wires().size == town.cars.size
  claim every at, car in town.cars { result.wires()[at] == car.start_wire }
  claim every at, car in town.cars {
    if car.stops.size > 0 { result.accounts.items[at].owes_call }
  }

  routes = Routes.new(town)
  desk = Desk {
    reviews: Reviews.new(),
    worst_trip: routes.outlooks.items.map(outlook => outlook.worst).max() else 0,
    idle_chargers: routes.chargers.size,
    cars_booked: SideTable.filled(town.places, 0),
    routes,
  }

  var charging = Charging { desk }
  charging.accounts.items.reserve(town.cars.size)
  for at in 0..town.cars.size {
    invariant charging.is_for(town) and charging.wires().size == at
    invariant every done in 0..at { town.cars[done].start_wire == charging.wires()[done] }

    if charging.open_next_account() is some(event) { events.push(event) }
    if charging.stand_at_start(CarId(at)) is some(event) { events.push(event) }
  }

  charging
}

fn Charging.open_next_account(edit self) -> Event? {
  spec at = old @accounts.items.size
  spec listed = (old @desk).routes.town.cars[at]
  proved require @desk.reviews.now == 1 and @desk.reviews.cars_reviewed == 0
  claim @desk.stands_as(old @desk) and @wires() == (old self).wires() + [listed.start_wire]
  claim @accounts.items[at].owes_call == listed.is_bus()
  claim if result is some(event) { @is_sent_in_time(CarId(at), event) }
  claim @range_left(CarId(at))
    == listed.range * listed.charge_percent / 100 - @desk.routes.town.way_to_first_coil(listed)

  id = CarId(@accounts.items.size)
  @desk.reviews.book(id, 1)
  Routes { town, chargers, .. } = @desk.routes
  car = town.cars[id]
  (wire, has_charger) = (car.start_wire, not chargers.is_empty())
  range = car.start_estimate() - town.way_to_first_coil(car)
  standby = town.settings.standby_per_second()
  reserve = town.settings.reserve(car)
  itinerary = Itinerary.at_start(town, car)
  outlook = @desk.routes.outlook_toward(wire, itinerary?.onward_stop)
  gauge = Gauge.new(car.range, range, reserve, standby, outlook, has_charger)
  level = top_up_level(town, car.range)
  var account = Account { wire, itinerary, gauge, top_up_level: level, owes_call: car.is_bus() }
  event = account.settle(id, is_newly_sent: gauge.is_sent, edit @desk)
  @accounts.push(account)
  event
}

pub fn Charging.booking(self, car: CarId) -> PlaceId? { @accounts[car].booking }

pub spec fn Charging.booked_charger(self, car: CarId) -> PlaceId? {
  (try @accounts.items.get(Int(car))).booking
}

// Whether a car has yet to charge or to finish a call at the place where its wire ends. A bus that
// has been sent to charge makes no call.
pub fn Charging.is_due_service(self, car: CarId, ahead: PlaceId) -> Bool {
  account = @accounts[car]
  if account.booking is some(charger) { return charger == ahead }
  account.itinerary is some(itinerary) and itinerary.is_call_ahead
}

// The place that a car is shown the way to when it leaves its wire. Its gauge relies on that.
pub fn Charging.heading(self, car: CarId) -> PlaceId? {
  claim result == @heading_of(car)

  @accounts[car].booking else @accounts[car].onward_stop()
}

// The same, for claims. It and `booked_charger` have to hold of any id, so they don't index.
pub spec fn Charging.heading_of(self, car: CarId) -> PlaceId? {
  @booked_charger(car) else (try @accounts.items.get(Int(car))).itinerary?.onward_stop
}

// This repeats `Account.estimate`, which is only for claims, so that one checks the other.
pub fn Charging.estimate(self, car: CarId, second: Seconds) -> Length {
  claim result == @accounts[car].estimate(second)

  account = @accounts[car]
  account.gauge.range
    - account.unpaid_distance
    - (second - account.paid_for) * account.gauge.standby
}

// Call this only when no review is due before that tick.
pub inline fn Charging.move_on_to(edit self, now: Ticks) {
  proved require now <= @reviews().next_second * units.second
  claim @desk.reviews.now == now and @desk.reviews.next_second == old @desk.reviews.next_second
  claim @wires() == (old self).wires() and identical(@desk.routes, old @desk.routes)

  @desk.reviews.move_on_to(now)
}

// Books a review for some other reason than a gauge.
pub fn Charging.book_review(edit self, car: CarId, second: Seconds) {
  claim @stands_as(old self)

  @desk.reviews.book(car, second)
}

// Takes the way to the coil of a wire out of a car's allowance, and returns false if it has to
// `drive` it instead.
pub inline fn Charging.drive_on_allowance(
  edit self,
  car: CarId,
  distance: Length,
  to: WireId,
) -> Bool {
  require distance >= 0
  proved require Int(to) < @desk.routes.town.wires.size
  claim if result { @has_driven(old self, car, distance, to) } else { identical(self, old self) }

  edit account = @accounts[car]
  if account.unpaid_distance + distance >= account.allowance { return false }
  account.unpaid_distance += distance
  account.enter(car, to, @desk.routes.town)
  true
}

inline fn Account.enter(edit self, car: CarId, wire: WireId, town: Town) {
  @wire = wire
  if edit @itinerary is some(itinerary) {
    itinerary.move_toward(town.wires[wire].to, town.cars[car].stops)
  }
}

pub spec fn Charging.has_driven(
  self,
  earlier: Charging,
  car: CarId,
  distance: Length,
  to: WireId,
) -> Bool {
  earlier.has(car)
    and @desk.stands_as(earlier.desk)
    and @wires() == earlier.wires().with_item_at(Int(car), to)
    and @range_left(car) == earlier.range_left(car) - distance
}

// Pays for the way along an exit, from this far before its coil. Like `stand`, it returns an event
// if the car has to be sent now.
pub fn Charging.drive(edit self, car: CarId, exit: WireId, distance: Length) -> Event? {
  spec town = old @desk.routes.town
  proved require @has(car) and @desk.routes.may_take(@accounts[car].wire, @heading_of(car), exit)
  proved require distance <= town.exact_leg(exit)
  claim @has_driven(old self, car, distance, exit)
  claim if result is some(event) { @is_sent_in_time(car, event) }

  edit account = @accounts[car]

  // The gauge needs the last outlook to have allowed for this exit.
  proof if account.gauge.may_be_sent() { routes.outlooks_are_right(@desk.routes, account.wire) }
  account.catch_up(car, @desk)
  account.enter(car, exit, @desk.routes.town)
  is_newly_sent =
    account.gauge.drive(distance, @desk.routes.outlook_toward(exit, account.onward_stop()))
  account.settle(car, is_newly_sent, edit @desk)
}

// The next car whose turn it is in the review that's due. Pass it to `stand` when its turn is over.
pub fn Charging.start_turn(edit self) -> CarId? {
  proved require @desk.reviews.is_under_way()
  claim @desk.reviews.is_under_way() and @desk.reviews.now == old @desk.reviews.now
  claim @wires() == (old self).wires() and identical(@desk.routes, old @desk.routes)
  claim if result is some(car) { @desk.reviews.cars_reviewed == Int(car) }

  @desk.reviews.start_turn()
}

// Pays for the second of the review, which is the next that the car will stand for.
pub fn Charging.stand(edit self, car: CarId) -> Event? {
  proved require @desk.reviews.is_under_way() and @desk.reviews.cars_reviewed == Int(car)
  claim @desk.reviews.is_under_way() and @desk.reviews.now == old @desk.reviews.now
  claim @wires() == (old self).wires() and identical(@desk.routes, old @desk.routes)
  claim @has(car) and @range_left(car) == (old self).range_left(car) - @accounts[car].gauge.standby
  claim if result is some(event) { @is_sent_in_time(car, event) }

  edit account = @accounts[car]
  account.catch_up(car, @desk)
  @desk.reviews.end_turn(car)
  account.paid_for += 1
  account.settle(car, account.gauge.stand(), edit @desk)
}

// Pays for the second that begins as the run starts.
fn Charging.stand_at_start(edit self, car: CarId) -> Event? {
  claim @stands_as(old self)
  claim @has(car) and @range_left(car) == (old self).range_left(car) - @accounts[car].gauge.standby
  claim if result is some(event) { @is_sent_in_time(car, event) }

  edit account = @accounts[car]
  account.catch_up(car, @desk)
  account.settle(car, account.gauge.stand(), edit @desk)
}

pub fn Charging.close_review(edit self) {
  claim @desk.reviews.now == old @desk.reviews.now
  claim @wires() == (old self).wires() and identical(@desk.routes, old @desk.routes)

  @desk.reviews.close(is_wanted_again: @desk.has_top_up_to_offer())
}

// Whether the gauge has paid for every wire, and every second up to the car's last turn.
spec fn Account.is_paid_up(self, car: CarId, desk: Desk) -> Bool {
  @unpaid_distance == 0
    and @paid_for == desk.reviews.exact_last_turn(car)
    and Int(@wire) < desk.routes.town.wires.size
    and desk.routes.is_outlook_toward(@gauge.outlook, @wire, @onward_stop())
    and (@alarm <= @paid_for or not @gauge.may_be_sent() or desk.reviews.is_pending(car, @alarm))
}

// Pays for all that was skipped. The proof that `pay` is allowed is the proof that nothing that was
// skipped would have sent the car.
fn Account.catch_up(edit self, car: CarId, desk: Desk) {
  spec turn = desk.reviews.exact_last_turn(car)
  proved require @is_sound(Int(car), desk.routes) and @is_watched(Int(car), desk)
  claim @is_sound(Int(car), desk.routes) and @is_watched(Int(car), desk) and @is_paid_up(car, desk)
  claim @gauge.range == (old self).estimate(turn)
    and @wire == old @wire
    and @itinerary == old @itinerary
    and @booking == old @booking

  second = desk.reviews.last_turn(car)
  outlook = desk.routes.outlook_toward(@wire, @onward_stop())
  @gauge.pay(@unpaid_distance + (second - @paid_for) * @gauge.standby, outlook)
  @paid_for = second
  @unpaid_distance = 0
  @allowance = 0
}

// Books the car in if it has just been sent, and gives it a new allowance.
fn Account.settle(edit self, car: CarId, is_newly_sent: Bool, edit desk: Desk) -> Event? {
  proved require @is_paid_up(car, desk) and desk.knows_the_worst()
  proved require if is_newly_sent {
    @gauge.is_sent and @gauge.outlook.trip < @gauge.range and not desk.routes.chargers.is_empty()
  }

  proved require is_newly_sent or @gauge.is_sent == (@booking is not none)
  claim desk.stands_as(old desk) and @is_watched(Int(car), desk)
  claim @gauge == old @gauge
    and @wire == old @wire
    and @itinerary == old @itinerary
    and @unpaid_distance == 0
    and @paid_for == old @paid_for
  claim (result is not none) == is_newly_sent
  claim if is_newly_sent { not desk.due_top_up.has(car) }
  claim every other in desk.due_top_up {
    (other == car and @may_top_up()) or old desk.due_top_up.has(other)
  }

  claim if result is some(event) {
    is_booking_of(event, car, self, desk.routes)
  } else {
    @booking == old @booking
  }

  var event: Event? = none
  if is_newly_sent {
    offer = desk.best_offer(@wire, @gauge)
    @booking = offer.charger
    if desk.cars_booked[offer.charger] == 0 { desk.idle_chargers -= 1 }
    desk.cars_booked[offer.charger] += 1
    desk.due_top_up.retain(other => other != car)
    event = :sent(car, offer.charger, offer.trip, @gauge.range)
  }

  if @gauge.may_be_sent() { @renew(car, edit desk) } else { @allowance = Int.max_value() }
  if desk.has_top_up_to_offer() { desk.reviews.hold_soon() }
  event
}

// Gives a car a new allowance, and a new alarm if its last has gone off or would now be too late.
fn Account.renew(edit self, car: CarId, edit desk: Desk) {
  proved require @is_paid_up(car, desk) and desk.knows_the_worst() and @gauge.may_be_sent()
  claim desk.stands_as(old desk) and @is_watched(Int(car), desk)
  claim every other in desk.due_top_up {
    (other == car and not @owes_call) or old desk.due_top_up.has(other)
  }

  if @gauge.range <= @listing_level() {
    @top_up_level = 0
    desk.due_top_up.push(car)
  }

  // A new alarm allows for driving at top speed, so that it seldom has to be brought forward.
  to_spare = @gauge.range - max(@gauge.sending_level(@gauge.outlook.worst), @listing_level())
  if @alarm <= @paid_for or to_spare <= @unwatched() * @gauge.standby {
    fastest_drain = @gauge.standby + max(desk.routes.town.cars[car].top_speed, 1) * units.second
    seconds = to_spare.ceil_div(fastest_drain)
    @alarm = @paid_for + seconds
    desk.reviews.book(car, @alarm)
  }

  level = max(@gauge.sending_level(desk.worst_trip), @listing_level())
  @allowance = @gauge.range - @unwatched() * @gauge.standby - level
}

// The range at which the car goes on the list for a top-up, or 0 if it can't for now.
fn Account.listing_level(self) -> Length {
  if @owes_call { 0 } else { @top_up_level }
}

// The seconds that will go by unpaid before the alarm's.
fn Account.unwatched(self) -> Seconds { @alarm - 1 - @paid_for }

fn Desk.has_top_up_to_offer(self) -> Bool { @idle_chargers > 0 and not @due_top_up.is_empty() }

// Cars that start the day together would all run low together, and their queue would block the
// street. So an idle charger is given to the car with the lowest gauge, if that's low enough.
pub fn Charging.next_to_top_up(self) -> CarId? {
  claim if result is some(car) { @has(car) and not @owes_call(car) }

  if not @desk.has_top_up_to_offer() { return none }
  gauge.lowest_share(@desk.due_top_up.map(car => Share {
    car,
    range: @estimate(car, @desk.reviews.last_turn(car)),
    full: @accounts[car].gauge.full,
  }))
}

// Moves a bus on to its next stop, and lets it be topped up again. `stand` lists it if it's due, at
// the end of its turn. A call is only cut short for a bus that has been sent, and that owes another
// once it charges.
pub fn Charging.finish_call(edit self, bus: CarId) {
  claim @stands_as(old self)

  edit account = @accounts[bus]
  account.owes_call = false
  edit itinerary = account.itinerary else panic("only a bus calls")
  itinerary.finish_call(@desk.routes.town.cars[bus].stops)
}

// Sends a car early, if there's an idle charger in its reach.
pub fn Charging.try_top_up(edit self, car: CarId) -> Event? {
  proved require not @owes_call(car)
  claim @stands_as(old self) and @has(car) and @range_left(car) == (old self).range_left(car)
  claim if result is some(event) { @is_sent_in_time(car, event) }

  edit account = @accounts[car]
  if not account.gauge.may_be_sent() { panic("only a car that may be sent is on the list") }
  account.catch_up(car, @desk)
  if @desk.best_offer(account.wire, account.gauge).cars_booked > 0 { return none }
  account.gauge.send_early()
  account.settle(car, is_newly_sent: true, edit @desk)
}

fn Desk.best_offer(edit self, wire: WireId, reading: Gauge) -> Offer {
  proved require not @routes.chargers.is_empty() and reading.outlook.trip < reading.range
  proved require Int(wire) < @routes.town.wires.size
    and @routes.outlook_from(wire).trip == reading.outlook.trip
  claim identical(self, Desk { ..old self, offers: @offers })
  claim result.trip < reading.range and is_offer_of(result, @routes, wire)

  @offers.clear()
  for column, charger in @routes.chargers {
    invariant every offer in @offers { is_offer_of(offer, @routes, wire) }
    invariant every done in 0..column {
      if @routes.trip_to(done, wire) is some(trip) {
        any offer in @offers { offer.trip == trip }
      }
    }

    trip = @routes.trip(column, wire) else continue

    // From a wire that ends at a charger, there's no trip to any other.
    proof routes.each_exit_shortens_the_trip(@routes, column, wire, trip)
    @offers.push(Offer { charger, trip, cars_booked: @cars_booked[charger] })
  }

  // There's always a charger in range, so this panic can't happen.
  prove any offer in @offers { offer.trip < reading.range } by {
    routes.outlooks_are_right(@routes, wire)
  }

  gauge.choose_charger(@offers, reading.range) else panic("a car was sent to charge too late")
}

spec fn is_offer_of(offer: Offer, routes: Routes, wire: WireId) -> Bool {
  (if routes.town.ends_at_charger(wire) { routes.town.wires[wire].to == offer.charger })
    and any column, charger in routes.chargers {
      charger == offer.charger and routes.trip_to(column, wire) == offer.trip
    }
}

// How long a charger needs to fill a car's battery, if the estimate is right.
pub fn Charging.time_to_fill(self, car: CarId, time_from_empty: Ticks) -> Ticks {
  spec range = @desk.routes.town.cars[car].range
  require time_from_empty >= 0, @accounts[car].gauge.full > 0

  // It's that time by the share of the range that's lacking, up to a whole tick, and never more.
  spec lacking = min(range - @range_left(car), range)
  claim (result - 1) * range < time_from_empty * lacking <= result * range
  claim result <= time_from_empty

  full = @accounts[car].gauge.full
  missing = full - max(@estimate(car, @desk.reviews.last_turn(car)), 0)
  time_from_empty.mul_div(missing, full, :ceiling) else panic("a share of a time fits")
}

pub fn Charging.finish(edit self, car: CarId) {
  claim @stands_as(old self)
  claim @owes_call(car) == (@desk.routes.town.cars[car].stops.size > 0)

  // Whatever it started the day with, the car now has its whole range.
  claim @has(car) and @range_left(car) == @desk.routes.town.cars[car].range

  edit account = @accounts[car]
  account.catch_up(car, @desk)
  charger = account.booking.take() else panic("only a car that's booked is charged")
  @desk.cars_booked[charger] -= 1
  if @desk.cars_booked[charger] == 0 { @desk.idle_chargers += 1 }

  account.gauge.refill()
  account.alarm = account.paid_for
  account.top_up_level = top_up_level(@desk.routes.town, account.gauge.full)
  account.owes_call = @desk.routes.town.cars[car].is_bus()
  _ = account.settle(car, is_newly_sent: false, edit @desk)
}
