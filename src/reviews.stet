// The controller's clock, and the cars that it has to look at on whole seconds. In a review they
// take their turns in the order of their ids.
import ./town { CarId }
import ./units { Seconds, Ticks }

data Review { second: Seconds, car: CarId } where second <= no_review

fn is_sooner(a: Review, b: Review) -> Bool { (a.second, a.car) < (b.second, b.car) }

const no_review: Seconds = units.never_again / units.second
const all_cars: Size = 1 << 32

pub type Reviews {
  pub readonly now: Ticks = 1,
  booked: Heap<Review> = Heap(),
  pub readonly next_second: Seconds = no_review,

  // During a review, this many cars have had their turn in it.
  pub readonly cars_reviewed: Size = 0,
}
  claim is_heap(@booked.items(), is_sooner)

  // The clock can't get past a review that's booked.
  claim 1 <= @now <= @next_second * units.second and @next_second <= no_review
  claim every review in @booked.items() { @next_second <= review.second }
  claim @cars_reviewed == 0 or @now == @next_second * units.second

pub fn Reviews.new() -> Reviews {
  claim result.now == 1 and result.cars_reviewed == 0

  Reviews {}
}

// The tick of the next review.
pub fn Reviews.next(self) -> Ticks { @next_second * units.second }

// The last second in which a car has had its turn, or has been passed over for having no booking.
pub fn Reviews.last_turn(self, car: CarId) -> Seconds {
  claim result == @exact_last_turn(car)

  (@now - 1) / units.second + Int(Int(car) < @cars_reviewed)
}

pub spec fn Reviews.exact_last_turn(self, car: CarId) -> Seconds {
  (@now - 1) / units.second + if Int(car) < @cars_reviewed { 1 } else { 0 }
}

// Whether a car is booked for a second, and its turn in that one is still to come.
pub spec fn Reviews.is_pending(self, car: CarId, second: Seconds) -> Bool {
  second > @exact_last_turn(car)
    and any review in @booked.items() { review.car == car and review.second == second }
}

// Whether no booking has been lost or passed over since an earlier state.
pub spec fn Reviews.keeps(self, earlier: Reviews) -> Bool {
  every car: CarId {
    every second: Seconds {
      if earlier.is_pending(car, second) { @is_pending(car, second) }
    }
  }
}

pub spec fn Reviews.is_at_turn_of(self, other: Reviews) -> Bool {
  @now == other.now and @cars_reviewed == other.cars_reviewed
}

pub inline fn Reviews.move_on_to(edit self, now: Ticks) {
  require now >= 1
  proved require now <= @next_second * units.second
  claim @keeps(old self)
    and @now == now
    and @cars_reviewed == 0
    and @next_second == old @next_second

  @now = now
  @cars_reviewed = 0
}

pub fn Reviews.book(edit self, car: CarId, second: Seconds) {
  require second * units.second >= @now
  claim @keeps(old self) and @is_at_turn_of(old self)
  claim if second > @exact_last_turn(car) { @is_pending(car, second) }

  @booked.push(Review { second, car }, is_sooner)
  @next_second = min(@next_second, second)
}

// Has a review held on the next whole second, or on this one, even if no car is booked for it.
pub fn Reviews.hold_soon(edit self) {
  claim @keeps(old self) and @is_at_turn_of(old self)

  @next_second = min(@next_second, @now.ceil_div(units.second))
}

pub spec fn Reviews.is_under_way(self) -> Bool { @now == @next_second * units.second }

// The next car that's booked for the review that's due now. Call `end_turn` when it has been seen
// to.
pub fn Reviews.start_turn(edit self) -> CarId? {
  proved require @is_under_way()
  claim @keeps(old self) and @now == old @now and @is_under_way()
  claim @cars_reviewed == if result is some(car) { Int(car) } else { all_cars }

  // A car's booking is only removed once it has had its turn.
  while @booked.peek() is some(first)
      and first.second == @next_second
      and Int(first.car) < @cars_reviewed {
    invariant @keeps(old self) and is_heap(@booked.items(), is_sooner)

    @booked.pop(is_sooner)
  }

  if @booked.peek() is some(Review { second, car }) and second == @next_second {
    @cars_reviewed = Int(car)
    return car
  }

  @cars_reviewed = all_cars
  none
}

pub fn Reviews.end_turn(edit self, car: CarId) {
  proved require @is_under_way() and @cars_reviewed == Int(car)
  claim @now == old @now and @is_under_way() and @cars_reviewed == Int(car) + 1
  claim every other: CarId {
    every second: Seconds {
      if (old self).is_pending(other, second) and second > @exact_last_turn(other) {
        @is_pending(other, second)
      }
    }
  }

  @cars_reviewed += 1
}

// Ends a review in which every car has had its turn. The next is in a second, if it's wanted then.
pub fn Reviews.close(edit self, is_wanted_again: Bool) {
  claim @keeps(old self) and @now == old @now

  first = @booked.peek()?.second else no_review
  @next_second = if is_wanted_again { min(first, @next_second + 1) } else { first }
  @cars_reviewed = 0
}
