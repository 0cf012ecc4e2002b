type Booking { delay: u8, car: u8 }

test "each car that's booked has one turn in that second, in order" (bookings: List<Booking>) {
  var reviews = Reviews.new(), expected = Set<(Seconds, Int)>(), turns = List<(Seconds, Int)>()
  for Booking { delay, car } in bookings {
    reviews.book(CarId(Int(car % 4)), 1 + Int(delay % 8))
    expected.add((1 + Int(delay % 8), Int(car % 4)))
  }

  while reviews.next_second != no_review {
    reviews.move_on_to(reviews.next())
    while reviews.start_turn() is some(car) {
      expect reviews.last_turn(car) == reviews.next_second - 1
      reviews.end_turn(car)
      turns.push((reviews.last_turn(car), Int(car)))
    }

    reviews.close(is_wanted_again: false)
  }

  expect turns == expected.keys().sorted()
}
