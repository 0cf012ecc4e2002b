// The order of things on the one clock, and a queue of the cars that are due in the next few
// seconds.
part proofs/agenda

import ./town { CarId }
import ./units { Ticks, never_again }

// A point within a tick. Each car has its own in every tick, after those of the cars before it.
pub type Instant = Int

const instant_bits = 5
const instants_per_car = 1 << instant_bits

// An agenda has a one-bit mark for each car in each of this many ticks, and reuses them as time
// goes by. It searches them in groups of 64 words, and a group that's being searched can't be
// reused yet.
const span: Ticks = 512
const group_bits = 12
const marks_per_group = 1 << group_bits
const instants_per_group = marks_per_group * instants_per_car

// How many bits of an instant are for its car's id.
const least_car_bits = 5
const most_car_bits = 32

// How far ahead of the present a car can be due.
pub const horizon: Ticks = span - (1 << (group_bits - least_car_bits)) - 1

type TickBits = Int where least_car_bits + instant_bits <= it <= most_car_bits + instant_bits
type PerTick = Instant where 0 < it <= 1 << (most_car_bits + instant_bits)

// Converts between ticks and instants, which depends on the number of cars.
pub type Dial { tick_bits: TickBits, per_tick: PerTick }
  claim @per_tick == 1 << @tick_bits

pub spec fn Dial.has_room_for(self, cars: Int) -> Bool { cars * instants_per_car <= @per_tick }

pub fn Dial.new(cars: Size) -> Dial {
  tick_bits = max(u64(max(cars - 1, 0)).bit_width(), least_car_bits) + instant_bits
  Dial { tick_bits, per_tick: 1 << tick_bits }
}

pub fn Dial.has_instants_for(self, car: CarId) -> Bool {
  claim result == @has_room_for(Int(car) + 1)

  (Int(car) + 1) * instants_per_car <= @per_tick
}

// A car's first instant in a tick.
pub fn Dial.instant(self, tick: Ticks, car: CarId) -> Instant {
  claim result == @exact_instant(tick, Int(car))

  tick * @per_tick + (Int(car) << instant_bits)
}

pub spec fn Dial.exact_instant(self, tick: Ticks, car: Int) -> Instant {
  tick * @per_tick + car * instants_per_car
}

pub fn Dial.last_instant(self, tick: Ticks) -> Instant { (tick + 1) * @per_tick - 1 }

pub fn Dial.tick(self, instant: Instant) -> Ticks { instant >> @tick_bits }

pub fn Dial.car(self, instant: Instant) -> CarId {
  CarId((instant & (@per_tick - 1)) >> instant_bits)
}

// Gives out cars in the order of their ticks, and then of their ids. Adding or taking one costs the
// same however many there are, and hardly ever takes a branch that's hard to predict.
pub type Agenda {
  words: List<u64>,
  groups: List<u64>,  // a bit for each word that isn't 0

  // The first instant of the car that's due next.
  pub readonly first: Instant = never_again,
} where groups.size > 0 and words.size == 64 * groups.size
  claim is_mask(@groups.size - 1) and @groups.size <= 1 << most_car_bits
  claim @first == never_again or (@first >= 0 and @first % instants_per_car == 0)
  claim are_grouped(@words, @groups)

pub spec fn Agenda.suits(self, dial: Dial) -> Bool {
  @groups.size * instants_per_group == span * dial.per_tick
}

// Whether a car is sure to be given out by a tick.
pub spec fn Agenda.holds(self, dial: Dial, tick: Ticks, car: Int) -> Bool {
  opaque
  dial.exact_instant(tick, car) <= never_again and @has(dial.exact_instant(tick, car))
}

spec fn Agenda.has(self, instant: Instant) -> Bool {
  0 <= @first <= instant and is_marked(@words, instant / instants_per_car)
}

pub fn Agenda.new(dial: Dial) -> Agenda {
  claim result.suits(dial)

  groups = (span * dial.per_tick) >> (instant_bits + group_bits)

  Agenda { words: List.filled(64 * groups, u64(0)), groups: List.filled(groups, u64(0)) }
}

// Makes the instant's car due in its tick, which can't be beyond the horizon.
pub inline fn Agenda.add(edit self, instant: Instant) {
  require instant >= 0
  claim @was_added_to(old self, instant)

  bit = instant >> instant_bits
  word = (bit >> 6) & (@words.size - 1)
  @words[word] |= u64(1) << (bit & 63)
  @groups[word >> 6] |= u64(1) << (word & 63)
  @first = min(@first, bit << instant_bits)
  proof {
    wraps_round(bit / 64, @words.size - 1)
    sets_a_bit((old @words)[word], bit % 64)
    sets_a_bit((old @groups)[word / 64], word % 64)
  }
}

pub spec fn Agenda.was_added_to(self, earlier: Agenda, instant: Instant) -> Bool {
  @groups.size == earlier.groups.size and @has(instant) and every other: Instant {
    if earlier.has(other) { @has(other) }
  }
}

pub inline fn Agenda.remove_first(edit self) {
  require @first != never_again
  claim @lost_only_first(old self)

  bit = @first >> instant_bits
  var group = bit >> group_bits
  word = (bit >> 6) & (@words.size - 1)
  rest = @words[word] & ~(u64(1) << (bit & 63))
  @words[word] = rest

  var words_in_use = @groups[word >> 6] & ~(u64(Int(rest == 0)) << (word & 63))
  @groups[word >> 6] = words_in_use
  proof {
    wraps_round(bit / 64, @words.size - 1)
    splits_word(bit / 64, @groups.size)
    clears_a_bit((old @words)[word], bit % 64)
    clears_a_bit((old @groups)[word / 64], word % 64)
  }

  prove are_grouped(@words, @groups)
  prove every later in bit + 1..bit + marks_per_group * @groups.size {
    if is_marked(old @words, later) { is_marked(@words, later) }
  }

  last_group = group + @groups.size - 1
  while words_in_use == 0 {
    invariant bit / marks_per_group <= group <= last_group
      and words_in_use == @groups[group % @groups.size]
    invariant every passed in bit / marks_per_group..group { @groups[passed % @groups.size] == 0 }

    if group == last_group {
      prove every later in bit + 1..bit + marks_per_group * @groups.size {
        not is_marked(@words, later)
      } by {
        is_in_its_group(@words, @groups, later)
        if later / marks_per_group > last_group {
          comes_round(later / marks_per_group, @groups.size)
        }
      }

      @first = never_again
      return
    }

    group += 1
    words_in_use = @groups[group & (@groups.size - 1)]
    proof wraps_round(group, @groups.size - 1)
  }

  next_word = group * 64 + words_in_use.trailing_zeros()
  next_bit = next_word * 64 + @words[next_word & (@words.size - 1)].trailing_zeros()
  proof wraps_round(next_word, @words.size - 1)
  prove every later in bit + 1..next_bit { not is_marked(@words, later) } by {
    is_in_its_group(@words, @groups, later)
    is_clear_below_lowest(words_in_use, later / 64 % 64)
    is_clear_below_lowest(@words[next_word % @words.size], later % 64)
  }

  @first = next_bit * instants_per_car
}

pub spec fn Agenda.lost_only_first(self, earlier: Agenda) -> Bool {
  @groups.size == earlier.groups.size and every other: Instant {
    is_in_span =
      earlier.first + instants_per_car <= other < earlier.first + @groups.size * instants_per_group
    if is_in_span and earlier.has(other) { @has(other) }
  }
}
