// The part of the controller that keeps a gauge for each car, and books cars in at chargers.
import ../events { Event }
import ../gauge { Gauge, Offer, Outlook }
import ./routes { Routes }
import ../town { Car, CarId, PlaceId, Town, WireId }
import ../units { Length, Ticks }

pub type Charging {
  town: read Town,
  chargers: List<PlaceId>,
  gauges: SideTable<CarId, Gauge>,
  bookings: SideTable<CarId, PlaceId?>,  // from when a car is sent until it has charged
  cars_booked: SideTable<PlaceId, Int>,
  calls_finished: SideTable<CarId, Int>,  // since the car last charged, or the run began
}

// A roaming car allows for every exit at the end of its wire, and a bus just for its route's. If
// it's to call there, that's the exit for the stop after.
fn outlook(town: Town, routes: Routes, car: Car, wire: WireId, next_stop: Size) -> Outlook {
  if car.stops.is_empty() { return routes.outlooks[wire] }

  is_to_call = car.stops[next_stop] == town.wires[wire].to
  stop = car.stops[(next_stop + Int(is_to_call)) % car.stops.size]
  exit = routes.signpost(wire, stop)?.exit else panic("there's a way to every stop")
  Outlook { trip: routes.outlooks[wire].trip, worst: town.leg(exit) + routes.outlooks[exit].trip }
}

// Each gauge starts at its car's share of the range, and pays for the way to the first coil.
pub fn Charging.new(town: Town, routes: Routes) -> Charging {
  from town

  (settings, has_charger) = (town.settings, not town.chargers().is_empty())
  gauges = SideTable<CarId, Gauge>.filled_by(town.cars, car => {
    range =
      car.range * car.charge_percent / 100 - (town.wires[car.start_wire].length - car.start_nose)
    (reserve, standby) = (settings.reserve(car), settings.standby_per_second())
    ahead = outlook(town, routes, car, car.start_wire, next_stop: 0)
    Gauge.new(car.range, range, reserve, standby, ahead, has_charger)
  })

  Charging {
    town,
    chargers: town.chargers(),
    gauges,
    bookings: SideTable<CarId, PlaceId?>.filled(town.cars, none),
    cars_booked: SideTable.filled(town.places, 0),
    calls_finished: SideTable.filled(town.cars, 0),
  }
}

pub fn Charging.booking(self, car: CarId) -> PlaceId? { @bookings[car] }

pub fn Charging.estimate(self, car: CarId) -> Length { @gauges[car].range }

// These three return true if the car has to be sent now.
pub fn Charging.starts_low(self, car: CarId) -> Bool { @gauges[car].is_sent }

pub fn Charging.stand(edit self, car: CarId) -> Bool { @gauges[car].stand() }

pub fn Charging.drive(
  edit self,
  car: CarId,
  distance: Length,
  to: WireId,
  next_stop: Size,
  routes: Routes,
) -> Bool {
  ahead = outlook(@town, routes, @town.cars[car], to, next_stop)
  @gauges[car].drive(distance, ahead)
}

// Books a charger for a car whose next coil is that of `wire`.
pub fn Charging.send(edit self, car: CarId, wire: WireId, routes: Routes) -> Event {
  offer = @best_offer(car, wire, routes)
  @bookings[car] = offer.charger
  @cars_booked[offer.charger] += 1
  :sent(car, offer.charger, offer.trip, @estimate(car))
}

pub fn Charging.count_call(edit self, bus: CarId) { @calls_finished[bus] += 1 }

// Cars that start the day together would all run low together, and their queue would block the
// street. So an idle charger is given to the car with the lowest gauge, if that's low enough. A bus
// that hasn't finished a call since it last charged is left out.
pub fn Charging.next_to_top_up(self) -> CarId? {
  if not @chargers.any(charger => @cars_booked[charger] == 0) { return none }

  // The share to beat is `part` of `whole`.
  var lowest: CarId? = none, part = @town.settings.top_up_percent, whole = 100
  for index, reading in @gauges.items {
    if @town.cars[index].stops.size > 0 and @calls_finished[CarId(index)] == 0 { continue }
    if not reading.is_sent and i128(reading.range) * whole < i128(part) * reading.full {
      lowest = CarId(index)
      (part, whole) = (reading.range, reading.full)
    }
  }

  lowest
}

// Marks a car as sent and returns true, if there's an idle charger in its reach.
pub fn Charging.try_top_up(edit self, car: CarId, wire: WireId, routes: Routes) -> Bool {
  if @best_offer(car, wire, routes).cars_booked > 0 { return false }
  @gauges[car].send_early()
  true
}

fn Charging.best_offer(self, car: CarId, wire: WireId, routes: Routes) -> Offer {
  ahead = @town.wires[wire].to
  if @town.is_charger(ahead) {
    return Offer { charger: ahead, trip: 0, cars_booked: @cars_booked[ahead] }
  }

  offers = @chargers.filter_map(charger => {
    trip = (try routes.signpost(wire, charger)).distance
    Offer { charger, trip, cars_booked: @cars_booked[charger] }
  })

  gauge.choose_charger(offers, @estimate(car)) else panic("a car was sent to charge too late")
}

// How long a charger needs to fill a car's battery, if the estimate is right.
pub fn Charging.time_to_fill(self, car: CarId, time_from_empty: Ticks) -> Ticks {
  range = @town.cars[car].range
  ticks = (i128(time_from_empty) * (range - @estimate(car)) + range - 1) / range
  Int(min(ticks, time_from_empty))
}

pub fn Charging.finish(edit self, car: CarId) {
  charger = @bookings[car].take() else panic("only a car that's booked is charged")
  @cars_booked[charger] -= 1
  @gauges[car].refill()
  @calls_finished[car] = 0
}
