// The order of things on the one clock, and a queue of the cars that are due in the next few
// seconds.
import ./town { CarId }
import ./units { Ticks, never_again }

// A point within a tick. Each car has 32 of them in every tick, after those of the cars before it.
pub type Instant = Int

const instant_bits = 5

// An agenda has a bit for each car in each of this many ticks, and reuses them as time goes by. It
// searches them in groups of 64 words, and a group that's being searched can't be reused yet.
const span: Ticks = 512
const group_bits = 12
const least_car_bits = 5

// How far ahead of the present a car can be due.
pub const horizon: Ticks = span - (1 << (group_bits - least_car_bits)) - 1

// A car's id has 32 bits at most.
type TickBits = Int where least_car_bits + instant_bits <= it <= 32 + instant_bits
type PerTick = Instant where 0 < it <= 1 << (32 + instant_bits)

// Converts between ticks and instants, which depends on the number of cars.
pub type Dial { tick_bits: TickBits, per_tick: PerTick }

pub fn Dial.new(cars: Size) -> Dial {
  tick_bits = max(u64(max(cars - 1, 0)).bit_width(), least_car_bits) + instant_bits
  Dial { tick_bits, per_tick: 1 << tick_bits }
}

// A car's first instant in a tick.
pub fn Dial.instant(self, tick: Ticks, car: CarId) -> Instant {
  tick * @per_tick + (Int(car) << instant_bits)
}

pub fn Dial.last_instant(self, tick: Ticks) -> Instant { (tick + 1) * @per_tick - 1 }

pub fn Dial.tick(self, instant: Instant) -> Ticks { instant >> @tick_bits }

pub fn Dial.car(self, instant: Instant) -> CarId {
  CarId((instant & (@per_tick - 1)) >> instant_bits)
}

// Gives out cars in the order of their ticks, and then of their ids. Adding or taking one costs the
// same however many there are, and hardly ever takes a branch that's hard to predict.
pub type Agenda {
  words: List<u64>,
  groups: List<u64>,  // a bit for each word that isn't 0

  // The first instant of the car that's due next.
  pub readonly first: Instant = never_again,
} where groups.size > 0 and words.size == 64 * groups.size

pub fn Agenda.new(dial: Dial) -> Agenda {
  groups = (span * dial.per_tick) >> (instant_bits + group_bits)
  Agenda { words: List.filled(64 * groups, u64(0)), groups: List.filled(groups, u64(0)) }
}

// Makes the instant's car due in its tick, which can't be beyond the horizon.
pub inline fn Agenda.add(edit self, instant: Instant) {
  bit = instant >> instant_bits
  word = (bit >> 6) & (@words.size - 1)
  @words[word] |= u64(1) << (bit & 63)
  @groups[word >> 6] |= u64(1) << (word & 63)
  @first = min(@first, bit << instant_bits)
}

pub inline fn Agenda.remove_first(edit self) {
  var group = @first >> (instant_bits + group_bits)
  word = (@first >> (instant_bits + 6)) & (@words.size - 1)
  rest = @words[word] & (@words[word] - 1)
  @words[word] = rest

  var words_in_use = @groups[word >> 6] ^ (u64(Int(rest == 0)) << (word & 63))
  @groups[word >> 6] = words_in_use
  last_group = group + @groups.size - 1
  while words_in_use == 0 {
    if group == last_group {
      @first = never_again
      return
    }

    group += 1
    words_in_use = @groups[group & (@groups.size - 1)]
  }

  next_word = group * 64 + words_in_use.trailing_zeros()
  next_bit = next_word * 64 + @words[next_word & (@words.size - 1)].trailing_zeros()
  @first = next_bit * (1 << instant_bits)
}
