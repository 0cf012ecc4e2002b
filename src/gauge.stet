// The controller's estimate of a car's range, and the rules for when and where it goes to charge.
import ./town { CarId, PlaceId }
import ./units { Length }

// How far a car is from charging, measured from the coil ahead of it.
pub data Outlook {
  trip: Length,   // to the nearest charger
  worst: Length,  // to the nearest charger, if it first takes the worst exit that it may
} where 0 <= trip <= worst

// The estimate pays in advance: for a whole wire when the car is admitted to it, and for each
// second as if the car would stand still throughout. So it's never more than a sound battery has.
pub type Gauge {
  pub readonly full: Length,
  pub readonly range: Length,  // what will be left at the coil ahead
  pub readonly outlook: Outlook,
  pub readonly has_charger: Bool,  // whether its town has one
  pub readonly is_sent: Bool = false,
  pub readonly standby: Length,  // for one second
  pub readonly margin: Length,
}
  claim 0 <= @standby <= @margin
  claim if @is_sent { @has_charger }

  // A car that has yet to be sent can take any exit that it may, and still reach a charger.
  claim if @may_be_sent() { @range > @outlook.worst + @margin }

// A car is only sent once for each charge, and a town with no charger has nowhere to send it.
pub fn Gauge.may_be_sent(self) -> Bool { @has_charger and not @is_sent }

// The least range with which a car can be left to itself, through the next second.
pub fn range_needed(outlook: Outlook, reserve: Length, standby: Length) -> Length {
  outlook.worst + reserve + 2 * standby + 1
}

// A gauge that has `range` left at its car's first coil, and starts as sent if that's low.
pub fn Gauge.new(
  full: Length,
  range: Length,
  reserve: Length,
  standby: Length,
  outlook: Outlook,
  has_charger: Bool,
) -> Gauge {
  require reserve >= 0, standby >= 0
  require not has_charger or full >= range_needed(outlook, reserve, standby)
  require not has_charger or range > outlook.trip
  claim result.full == full and result.range == range and result.outlook == outlook
  claim result.has_charger == has_charger
  claim result.is_sent == (has_charger and range <= outlook.worst + result.margin)
  claim result.standby == standby and result.margin == reserve + standby

  margin = reserve + standby
  is_sent = has_charger and range <= outlook.worst + margin
  Gauge { full, range, outlook, has_charger, is_sent, standby, margin }
}

// The range at which the car has to be sent, if the worst exit ahead means this long a trip.
pub fn Gauge.sending_level(self, worst: Length) -> Length { worst + @margin }

// Pays for wires and seconds that have gone by, in none of which the car had to be sent.
pub fn Gauge.pay(edit self, amount: Length, outlook: Outlook) {
  // Callers have to prove this, and the `require` also checks it on each call, as in `drive`.
  require not @may_be_sent() or @range - amount > outlook.worst + @margin
  proved require not @may_be_sent() or @range - amount > outlook.worst + @margin
  claim @range == old @range - amount and @outlook == outlook and @is_sent == old @is_sent

  @range -= amount
  @outlook = outlook
}

// Pays for a second. Returns true if the car has to be sent to charge now.
pub fn Gauge.stand(edit self) -> Bool {
  claim @range == old @range - @standby
  claim result == (@is_sent and not old @is_sent)
  claim if result { @outlook.trip < @range <= @outlook.worst + @margin }

  is_newly_sent = @may_be_sent() and @range - @standby <= @sending_level(@outlook.worst)
  @range -= @standby
  if is_newly_sent { @is_sent = true }
  is_newly_sent
}

// Pays for the way to the next coil. Returns true if the car has to be sent to charge now.
pub fn Gauge.drive(edit self, distance: Length, outlook: Outlook) -> Bool {
  // The real controller has to prove this, but a `proved require` never runs. So it's a `require`
  // too, which holds the plain version in the tests to it.
  require not @may_be_sent() or distance + outlook.trip <= @outlook.worst
  proved require not @may_be_sent() or distance + outlook.trip <= @outlook.worst
  claim @range == old @range - distance and @outlook == outlook
  claim result == (@is_sent and not old @is_sent)
  claim if result { outlook.trip + @margin < @range <= outlook.worst + @margin }

  is_newly_sent = @may_be_sent() and @range - distance <= @sending_level(outlook.worst)
  @range -= distance
  @outlook = outlook
  if is_newly_sent { @is_sent = true }
  is_newly_sent
}

// Sends a car to charge before it has to go.
pub fn Gauge.send_early(edit self) {
  require @may_be_sent()
  claim @is_sent and @outlook.trip < @range

  @is_sent = true
}

pub fn Gauge.refill(edit self) {
  require @full > @outlook.worst + @margin
  claim @range == @full and not @is_sent

  @range = @full
  @is_sent = false
}

// A charger that a car could be sent to.
pub data Offer { charger: PlaceId, trip: Length, cars_booked: Int }

// Chooses the charger with the fewest cars booked, and then the nearest. A detour to a further one
// has to use less than half of what the car would have left at the nearest, counting its reserve.
pub fn choose_charger(offers: [Offer], range: Length) -> Offer? {
  claim if result is some(offer) { offers.has(offer) and offer.trip < range }
  claim (result is not none) == offers.any(offer => offer.trip < range)

  // The car keeps more than half of what it would have left at any other charger.
  claim if result is some(chosen) {
    every other in offers { 2 * (range - chosen.trip) > range - other.trip }
  }

  // It only goes further than it must for the sake of a shorter queue.
  claim if result is some(chosen) {
    every other in offers {
      if other.trip < chosen.trip { other.cars_booked > chosen.cars_booked }
    }
  }

  nearest = try offers.min_by(offer => offer.trip)
  if nearest.trip >= range { return none }

  var best = nearest
  for at, offer in offers {
    invariant every other in offers[..at] {
      if 2 * other.trip < range + nearest.trip {
        (best.cars_booked, best.trip) <= (other.cars_booked, other.trip)
      }
    }

    is_in_reach = 2 * offer.trip < range + nearest.trip
    if is_in_reach and (offer.cars_booked, offer.trip) < (best.cars_booked, best.trip) {
      best = offer
    }
  }

  best
}

// A car's estimate, as a share of its full range.
pub data Share { car: CarId, range: Length, full: Length } where full > 0

// The car whose share is the lowest, by however little. In a tie, it's the first in the town's
// file.
pub fn lowest_share(shares: [Share]) -> CarId? {
  claim (result is none) == shares.is_empty()
  claim if result is some(car) {
    any own in shares {
      own.car == car and every other in shares { own.range * other.full <= other.range * own.full }
    }
  }

  var lowest = try shares.first()
  for at, share in shares {
    invariant shares.has(lowest)
    invariant every other in shares[..at] { lowest.range * other.full <= other.range * lowest.full }

    lead = i128(lowest.range) * share.full - i128(share.range) * lowest.full
    if lead > 0 or (lead == 0 and share.car < lowest.car) { lowest = share }
  }

  lowest.car
}
