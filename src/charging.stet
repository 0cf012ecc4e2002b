// The part of the controller that keeps a gauge for each car, and books cars in at chargers.
//
// A gauge pays for every second, but is only brought up to date when it's used. So the methods take
// the last second that the car has to have paid for, and each gauge has an alarm that's set for no
// later than the second in which it would run low.
import ./events { Event }
import ./gauge { Gauge, Offer, Outlook }
import ./routes { Routes }
import ./town { CarId, PlaceId, Town }
import ./units { Length, Seconds, Ticks }

data Account {
  gauge: Gauge,
  paid_for: Seconds = 0,
  alarm: Seconds = 0,

  // The range at which the car is due a top-up. It's 0 while the car is on the list for one.
  top_up_level: Length,
}

pub type Charging {
  town: read Town,
  standby: Length,  // for one second
  chargers: List<PlaceId>,
  accounts: SideTable<CarId, Account>,
  bookings: SideTable<CarId, PlaceId?>,  // from when a car is sent until it has charged
  cars_booked: SideTable<PlaceId, Int>,
  idle_chargers: Int,
  due_top_up: List<CarId> = [],
}

fn top_up_level(town: Town, full: Length) -> Length {
  (town.settings.top_up_percent * full - 1) / 100
}

// Each gauge starts full, as if its car were about to enter the wire that it starts on.
pub fn Charging.new(town: Town, routes: Routes) -> Charging {
  from town

  standby = town.settings.standby_per_second()
  accounts = SideTable<CarId, Account>.filled_by(town.cars, car => {
    outlook = routes.outlooks[town.wires[car.start_wire].from]
    gauge = Gauge.new(car.range, town.settings.reserve(car), standby, outlook)
    Account { gauge, top_up_level: top_up_level(town, car.range) }
  })

  chargers = town.chargers()
  Charging {
    town,
    standby,
    idle_chargers: chargers.size,
    chargers,
    accounts,
    bookings: SideTable<CarId, PlaceId?>.filled(town.cars, none),
    cars_booked: SideTable.filled(town.places, 0),
  }
}

pub fn Charging.booking(self, car: CarId) -> PlaceId? { @bookings[car] }

pub fn Charging.estimate(self, car: CarId, second: Seconds) -> Length {
  account = @accounts[car]
  account.gauge.range - (second - account.paid_for) * @standby
}

inline fn Charging.catch_up(edit self, car: CarId, second: Seconds) {
  edit account = @accounts[car]
  account.gauge.pay((second - account.paid_for) * @standby)
  account.paid_for = second
}

// These two return true if the car has to be sent now. A town with no charger has nowhere to send
// it. The first pays for `second`, which is 0 for the one that's paid for as the run starts.
pub fn Charging.stand(edit self, car: CarId, second: Seconds) -> Bool {
  if @chargers.is_empty() { return false }
  @catch_up(car, max(second - 1, 0))
  @accounts[car].paid_for = second
  @accounts[car].gauge.stand()
}

pub inline fn Charging.drive(
  edit self,
  car: CarId,
  second: Seconds,
  distance: Length,
  outlook: Outlook,
) -> Bool {
  if @chargers.is_empty() { return false }
  @catch_up(car, second)
  @accounts[car].gauge.drive(distance, outlook)
}

fn Account.alarm_level(self) -> Length { max(@gauge.sending_level(), @top_up_level) }

// Whether a gauge's alarm has gone off, or would now go off too late.
pub inline fn Charging.needs_alarm(self, car: CarId) -> Bool {
  account = @accounts[car]
  unwatched = account.alarm - 1 - account.paid_for
  (unwatched < 0 or account.gauge.range - unwatched * @standby <= account.alarm_level())
    and not account.gauge.is_sent
    and not @chargers.is_empty()
}

// Returns the second in which the car next has to `stand`. It allows for driving at top speed, so
// that it seldom has to be brought forward.
pub fn Charging.set_alarm(edit self, car: CarId) -> Seconds {
  edit account = @accounts[car]
  if account.gauge.range <= account.top_up_level {
    account.top_up_level = 0
    @due_top_up.push(car)
  }

  fastest_drain = @standby + @town.cars[car].top_speed * units.second
  to_spare = account.gauge.range - account.alarm_level()
  account.alarm = account.paid_for + to_spare.ceil_div(fastest_drain)
  account.alarm
}

// Books a charger for a car whose next coil is at `ahead`.
pub fn Charging.send(
  edit self,
  car: CarId,
  second: Seconds,
  ahead: PlaceId,
  routes: Routes,
) -> Event {
  offer = @best_offer(car, second, ahead, routes)
  @bookings[car] = offer.charger
  if @cars_booked[offer.charger] == 0 { @idle_chargers -= 1 }
  @cars_booked[offer.charger] += 1
  @due_top_up.retain(other => other != car)
  :sent(car, offer.charger, offer.trip, @estimate(car, second))
}

pub fn Charging.has_top_up_to_offer(self) -> Bool {
  @idle_chargers > 0 and not @due_top_up.is_empty()
}

// Cars that start the day together would all run low together, and their queue would block the
// street. So an idle charger is given to the car with the lowest gauge, if that's low enough.
pub fn Charging.next_to_top_up(self, second: Seconds) -> CarId? {
  if not @has_top_up_to_offer() { return none }
  @due_top_up.min_by(car => (100 * @estimate(car, second) / @accounts[car].gauge.full, Int(car)))
}

// Marks a car as sent and returns true, if there's an idle charger in its reach.
pub fn Charging.try_top_up(
  edit self,
  car: CarId,
  second: Seconds,
  ahead: PlaceId,
  routes: Routes,
) -> Bool {
  if @best_offer(car, second, ahead, routes).cars_booked > 0 { return false }
  @catch_up(car, second)
  @accounts[car].gauge.send_early()
  true
}

fn Charging.best_offer(self, car: CarId, second: Seconds, ahead: PlaceId, routes: Routes) -> Offer {
  offers = @chargers.filter_map(charger => {
    trip = if charger == ahead { 0 } else { (try routes.signpost(ahead, charger)).distance }
    Offer { charger, trip, cars_booked: @cars_booked[charger] }
  })

  gauge.choose_charger(offers, @estimate(car, second))
    else panic("a car was sent to charge too late")
}

// How long a charger needs to fill a car's battery, if the estimate is right.
pub fn Charging.time_to_fill(self, car: CarId, second: Seconds, time_from_empty: Ticks) -> Ticks {
  missing = @accounts[car].gauge.full - max(@estimate(car, second), 0)
  missing.ceil_div(@town.cars[car].charge_per_tick(time_from_empty))
}

pub fn Charging.finish(edit self, car: CarId, second: Seconds) {
  charger = @bookings[car].take() else panic("only a car that's booked is charged")
  @cars_booked[charger] -= 1
  if @cars_booked[charger] == 0 { @idle_chargers += 1 }

  edit account = @accounts[car]
  account.gauge.refill()
  account.paid_for = second
  account.alarm = second
  account.top_up_level = top_up_level(@town, account.gauge.full)
}
