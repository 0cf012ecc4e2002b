// The part of the controller that keeps a gauge for each car, and books cars in at chargers.
//
// A gauge pays for every wire and every second, but is only brought up to date when it may be
// running low. Until then the wires come out of an allowance, and an alarm stands in for the
// seconds. So call `catch_up` before any method that changes a gauge or books a car.
import ./events { Event }
import ./gauge { Gauge, Offer, Outlook, Share }
import ./routes { Routes }
import ./town { CarId, PlaceId, Town }
import ./units { Length, Seconds, Ticks }

data Account {
  gauge: Gauge,
  paid_for: Seconds = 0,
  alarm: Seconds = 0,  // It can't run low before this second, within its allowance.
  unpaid_distance: Length = 0,
  allowance: Length = 0,

  // The range at which the car is due a top-up. It's 0 while the car is on the list for one.
  top_up_level: Length,
}

pub type Charging {
  town: read Town,
  standby: Length,     // for one second
  worst_trip: Length,  // from anywhere
  accounts: SideTable<CarId, Account>,
  bookings: SideTable<CarId, PlaceId?>,  // from when a car is sent until it has charged
  cars_booked: SideTable<PlaceId, Int>,
  idle_chargers: Int,
  due_top_up: List<CarId> = [],
  offers: List<Offer> = [],  // This is only kept to reuse its memory.
}

fn top_up_level(town: Town, full: Length) -> Length {
  (town.settings.top_up_percent * full - 1) / 100
}

// Each gauge starts full, as if its car were about to enter the wire that it starts on.
pub fn Charging.new(town: Town, routes: Routes) -> Charging {
  from town

  standby = town.settings.standby_per_second()
  accounts = SideTable<CarId, Account>.filled_by(town.cars, car => {
    outlook = routes.outlooks[town.wires[car.start_wire].from]
    var gauge = Gauge.new(car.range, town.settings.reserve(car), standby, outlook)

    // A town with no charger has nowhere to send a car, so its gauge mustn't ask.
    if routes.chargers.is_empty() { gauge.send_early() }
    Account { gauge, top_up_level: top_up_level(town, car.range) }
  })

  Charging {
    town,
    standby,
    worst_trip: routes.outlooks.items.map(outlook => outlook.worst).max() else 0,
    idle_chargers: routes.chargers.size,
    accounts,
    bookings: SideTable<CarId, PlaceId?>.filled(town.cars, none),
    cars_booked: SideTable.filled(town.places, 0),
  }
}

pub fn Charging.booking(self, car: CarId) -> PlaceId? { @bookings[car] }

pub fn Charging.estimate(self, car: CarId, second: Seconds) -> Length {
  account = @accounts[car]
  account.gauge.range - account.unpaid_distance - (second - account.paid_for) * @standby
}

// Takes a wire out of a car's allowance, and returns false if it has to `drive` it instead.
pub inline fn Charging.drive_on_allowance(edit self, car: CarId, distance: Length) -> Bool {
  edit account = @accounts[car]
  if account.unpaid_distance + distance >= account.allowance { return false }
  account.unpaid_distance += distance
  true
}

// Pays up to and including a second. The outlook is from the coil ahead of the car.
pub fn Charging.catch_up(edit self, car: CarId, second: Seconds, outlook: Outlook) {
  edit account = @accounts[car]
  account.gauge.pay(account.unpaid_distance + (second - account.paid_for) * @standby, outlook)
  account.paid_for = second
  account.unpaid_distance = 0
  account.allowance = 0
}

// These two return true if the car has to be sent now. The first pays for `second`, which is 0 for
// the one that's paid for as the run starts.
pub fn Charging.stand(edit self, car: CarId, second: Seconds) -> Bool {
  @accounts[car].paid_for = second
  @accounts[car].gauge.stand()
}

pub fn Charging.drive(edit self, car: CarId, distance: Length, outlook: Outlook) -> Bool {
  @accounts[car].gauge.drive(distance, outlook)
}

// Gives a car a new allowance. If its alarm has gone off, or would now go off too late, this
// returns the second in which it next has to `stand`.
pub fn Charging.renew(edit self, car: CarId) -> Seconds? {
  edit account = @accounts[car]
  gauge = account.gauge
  if gauge.is_sent {
    account.allowance = Int.max_value()
    return none
  }

  if gauge.range <= account.top_up_level {
    account.top_up_level = 0
    @due_top_up.push(car)
  }

  // A new alarm allows for driving at top speed, so that it seldom has to be brought forward.
  to_spare = gauge.range - max(gauge.sending_level(gauge.outlook.worst), account.top_up_level)
  needs_alarm = account.alarm <= account.paid_for or to_spare <= account.unwatched() * @standby
  if needs_alarm {
    fastest_drain = @standby + @town.cars[car].top_speed * units.second
    account.alarm = account.paid_for + to_spare.ceil_div(fastest_drain)
  }

  level = max(gauge.sending_level(@worst_trip), account.top_up_level)
  account.allowance = gauge.range - account.unwatched() * @standby - level
  if needs_alarm { account.alarm } else { none }
}

// The seconds that will go by unpaid before the alarm's.
fn Account.unwatched(self) -> Seconds { @alarm - 1 - @paid_for }

// Books a charger for a car whose next coil is at `ahead`.
pub fn Charging.send(edit self, car: CarId, ahead: PlaceId, routes: Routes) -> Event {
  offer = @best_offer(car, ahead, routes)
  @bookings[car] = offer.charger
  if @cars_booked[offer.charger] == 0 { @idle_chargers -= 1 }
  @cars_booked[offer.charger] += 1
  @due_top_up.retain(other => other != car)
  :sent(car, offer.charger, offer.trip, @accounts[car].gauge.range)
}

pub fn Charging.has_top_up_to_offer(self) -> Bool {
  @idle_chargers > 0 and not @due_top_up.is_empty()
}

// Cars that start the day together would all run low together, and their queue would block the
// street. So an idle charger is given to the car with the lowest gauge, if that's low enough.
pub fn Charging.next_to_top_up(self, second: Seconds) -> CarId? {
  if not @has_top_up_to_offer() { return none }
  gauge.lowest_share(@due_top_up.map(car => Share {
    car,
    range: @estimate(car, second),
    full: @accounts[car].gauge.full,
  }))
}

// Marks a car as sent and returns true, if there's an idle charger in its reach.
pub fn Charging.try_top_up(edit self, car: CarId, ahead: PlaceId, routes: Routes) -> Bool {
  if @best_offer(car, ahead, routes).cars_booked > 0 { return false }
  @accounts[car].gauge.send_early()
  true
}

fn Charging.best_offer(edit self, car: CarId, ahead: PlaceId, routes: Routes) -> Offer {
  @offers.clear()
  for column, charger in routes.chargers {
    trip = routes.trip(column, ahead) else continue
    @offers.push(Offer { charger, trip, cars_booked: @cars_booked[charger] })
  }

  gauge.choose_charger(@offers, @accounts[car].gauge.range)
    else panic("a car was sent to charge too late")
}

// How long a charger needs to fill a car's battery, if the estimate is right.
pub fn Charging.time_to_fill(self, car: CarId, second: Seconds, time_from_empty: Ticks) -> Ticks {
  missing = @accounts[car].gauge.full - max(@estimate(car, second), 0)
  missing.ceil_div(@town.cars[car].charge_per_tick(time_from_empty))
}

pub fn Charging.finish(edit self, car: CarId) {
  charger = @bookings[car].take() else panic("only a car that's booked is charged")
  @cars_booked[charger] -= 1
  if @cars_booked[charger] == 0 { @idle_chargers += 1 }

  edit account = @accounts[car]
  account.gauge.refill()
  account.alarm = account.paid_for
  account.top_up_level = top_up_level(@town, account.gauge.full)
}
