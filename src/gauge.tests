const near = Outlook { trip: 10, worst: 40 }

test "a car that only stands is sent once, just before it would cut into its reserve" {
  var gauge = Gauge.new(100, 100, reserve: 20, standby: 10, outlook: near, has_charger: true)
  expect List.filled_by(5, _ => gauge.stand()) == [false, false, true, false, false]
  expect gauge.range == 50

  gauge.refill()
  expect gauge.range == 100 and not gauge.is_sent
}

test "a car is sent when one more wrong turn could cut into its reserve" {
  var gauge = Gauge.new(100, 100, reserve: 20, standby: 0, outlook: near, has_charger: true)
  expect not gauge.drive(30, near)
  expect not gauge.drive(9, near)
  expect gauge.drive(1, near) and gauge.range == 60
}

test "a car that's low at its first coil starts as sent" {
  range = each(11, 70, 71, 100)
  gauge = Gauge.new(100, range, reserve: 20, standby: 10, outlook: near, has_charger: true)
  expect gauge.is_sent == (range <= 70)
}

test "in a town with no charger, a car is never sent" {
  var gauge = Gauge.new(100, 11, reserve: 20, standby: 10, outlook: near, has_charger: false)
  expect not gauge.is_sent
  expect not gauge.stand() and not gauge.drive(90, near) and not gauge.is_sent
}

// Takes the trip to each charger and its number of cars, and returns the position of the chosen
// one.
fn choice(chargers: [(Int, Int)], range: Int) -> Int? {
  offers = List.filled_by(chargers.size, index => Offer {
    charger: PlaceId(index),
    trip: chargers[index].0,
    cars_booked: chargers[index].1,
  })

  Int((try choose_charger(offers, range)).charger)
}

test choice {
  [(30, 0), (10, 0)], 100          => 1
  [(10, 0), (10, 0)], 100          => 0
  [(10, 2), (54, 1), (55, 0)], 100 => 1
  [(10, 9), (11, 0)], 11           => 0
  [(10, 0)], 10                    => none
  [], 100                          => none
}
