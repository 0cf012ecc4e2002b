// Why an agenda loses no car.
part of agenda

spec fn is_mask(mask: Int) -> Bool { 0 <= mask < 1 << 40 and (mask & (mask + 1)) == 0 }

spec fn has_bit(word: u64, at: Int) -> Bool {
  opaque
  0 <= at < 64 and ((word >> at) & 1) == 1
}

spec fn is_marked(words: [u64], bit: Int) -> Bool {
  bit >= 0 and words.size > 0 and has_bit(words[bit / 64 % words.size], bit % 64)
}

spec fn are_grouped(words: [u64], groups: [u64]) -> Bool {
  words.size == 64 * groups.size
    and every at, word in words { word == 0 or has_bit(groups[at / 64], at % 64) }
}

proof fn wraps_round(n: Int, mask: Int) {
  require 0 <= n < 1 << 62,
    is_mask(mask) or ((mask + 1) % 64 == 0 and is_mask((mask + 1) / 64 - 1) and mask < 1 << 39)
  claim (n & mask) == n % (mask + 1)

  prove is_mask(mask)
}

proof fn comes_round(n: Int, size: Int) {
  require n >= size > 0
  claim n % size == (n - size) % size
}

proof fn splits_word(word: Int, groups: Int) {
  require word >= 0, groups > 0
  claim word % (64 * groups) == 64 * (word / 64 % groups) + word % 64
}

proof fn sets_a_bit(word: u64, at: Int) {
  require 0 <= at < 64
  claim every other in 0..64 {
    has_bit(word | (u64(1) << at), other) == (other == at or has_bit(word, other))
  }
}

proof fn clears_a_bit(word: u64, at: Int) {
  require 0 <= at < 64
  claim every other in 0..64 {
    has_bit(word & ~(u64(1) << at), other) == (other != at and has_bit(word, other))
  }
}

proof fn is_clear_below_lowest(word: u64, at: Int) {
  claim if has_bit(word, at) { word != 0 and word.trailing_zeros() <= at }
}

proof fn is_in_its_group(words: [u64], groups: [u64], bit: Int) {
  require are_grouped(words, groups), is_marked(words, bit)
  claim has_bit(groups[bit / marks_per_group % groups.size], bit / 64 % 64)
    and groups[bit / marks_per_group % groups.size] != 0
}

// What a fleet needs, in ticks and cars.

pub proof fn first_is_no_later(agenda: Agenda, dial: Dial, tick: Ticks, car: Int) {
  require agenda.holds(dial, tick, car), car >= 0, dial.has_room_for(car + 1)
  claim dial.tick(agenda.first) <= tick
}

pub proof fn removing_keeps(before: Agenda, after: Agenda, dial: Dial, tick: Ticks, car: Int) {
  spec now = dial.tick(before.first)

  require after.lost_only_first(before), before.suits(dial), before.first != never_again
  require before.holds(dial, tick, car)
  require car >= 0, dial.has_room_for(car + 1), tick <= now + horizon
  require tick != now or car != Int(dial.car(before.first))

  claim after.holds(dial, tick, car)

  instant = dial.exact_instant(tick, car)
  prove before.first + instants_per_car <= instant < before.first + span * dial.per_tick
}
