// The cars on a wire, front first, in a ring. A town's rings share one list, which keeps them small
// and close together.
part proofs/rings

import ./town { CarId }

// Cars take consecutive tickets as they join a ring. The numbers are meant to wrap.
pub type Ticket = u32

pub type Ring {
  pub readonly front: Ticket = 0,
  pub readonly back: Ticket = 0,  // the one that the next car will take
  start: u32,
  mask: u32,  // one less than its capacity, which is a power of two
}

pub fn Ring.size(self) -> Int { @back -% @front }

pub fn Ring.is_empty(self) -> Bool { @back == @front }

pub fn Ring.remove_first(edit self) {
  require not @is_empty()

  @front = @front +% 1
}

fn Ring.slot(self, ticket: Ticket) -> Int { Int(@start) + Int(ticket & @mask) }

pub type Rings { slots: List<CarId> = [] }

// Whether a ring's slots are among these.
pub spec fn Rings.holds(self, ring: Ring) -> Bool {
  opaque
  ring.start + ring.mask < @slots.size
    and is_mask(ring.mask)
    and ring.back -% ring.front <= ring.mask + 1
}

spec fn is_mask(mask: u32) -> Bool { (mask & (mask +% 1)) == 0 and mask < u32.max_value() }

pub spec fn Ring.is_apart_from(self, other: Ring) -> Bool {
  @start + @mask < other.start or other.start + other.mask < @start
}

// A ring's cars, front first.
pub spec fn Rings.cars(self, ring: Ring) -> [CarId] {
  opaque

  claim result.size == ring.back -% ring.front

  range_list(0, ring.back -% ring.front).map(index => @car_at(ring, index))
}

spec fn Rings.car_at(self, ring: Ring, index: Int) -> CarId {
  @slots.get(slot_at(ring, index)) else CarId(0)
}

spec fn slot_at(ring: Ring, index: Int) -> Int {
  ring.start + ((ring.front +% u32(index.floor_mod(1 << 32))) & ring.mask)
}

// Whether a ring of an earlier state still has its cars, and is apart from one that has changed.
pub spec fn Rings.leaves_alone(self, earlier: Rings, other: Ring, changed: Ring) -> Bool {
  @holds(other) and @cars(other) == earlier.cars(other) and other.is_apart_from(changed)
}

pub fn Rings.new() -> Rings { Rings {} }

pub fn Rings.add(edit self, capacity: u32 = 2) -> Ring {
  require capacity.is_power_of_two()
  claim @holds(result) and result.front == 0 and result.back == 0 and result.mask == capacity - 1
  claim result.start == old @slots.size and (old @slots).is_prefix_of(@slots)
  claim every other: Ring {
    if (old self).holds(other) { @leaves_alone(old self, other, result) }
  }

  start = u32(@slots.size)
  @slots.grow_by(capacity, CarId(0))
  Ring { start, mask: capacity - 1 }
}

// Returns none if the ticket's car has left, or hasn't joined yet.
pub inline fn Rings.get(self, ring: Ring, ticket: Ticket) -> CarId? {
  if ticket -% ring.front < ring.back -% ring.front { @slots[ring.slot(ticket)] } else { none }
}

pub inline fn Rings.first(self, ring: Ring) -> CarId? {
  claim if @holds(ring) { result == @cars(ring).first() }

  if ring.is_empty() { none } else { @slots[ring.slot(ring.front)] }
}

// The last car to join, even if it has left. One has to have joined.
pub fn Rings.newest(self, ring: Ring) -> CarId {
  claim result == @last_to_join(ring)

  @slots[ring.slot(ring.back -% 1)]
}

pub spec fn Rings.last_to_join(self, ring: Ring) -> CarId {
  @slots.get(ring.start + ((ring.back -% 1) & ring.mask)) else CarId(0)
}

pub inline fn Rings.push(edit self, edit ring: Ring, car: CarId) {
  spec was_held = (old self).holds(old ring)
  claim if was_held { @last_to_join(ring) == car }
  claim if was_held {
    @holds(ring) and @cars(ring) == (old self).cars(old ring) + [car]
  }

  claim every other: Ring {
    if was_held and (old self).holds(other) and other.is_apart_from(old ring) {
      @leaves_alone(old self, other, ring)
    }
  }

  if ring.back -% ring.front > ring.mask { ring = @grown(ring) }
  spec (before, shorter) = (self, ring)
  @slots[ring.slot(ring.back)] = car
  ring.back = ring.back +% 1
  proof if was_held { pushes(before, self, shorter, ring, car) }
}

pub inline fn Rings.pop(self, edit ring: Ring) -> CarId? {
  claim if @holds(old ring) and result is some(car) {
    @holds(ring) and @cars(old ring) == [car] + @cars(ring)
  }

  claim every other: Ring { other.is_apart_from(ring) == other.is_apart_from(old ring) }

  car = try @first(ring)
  ring.remove_first()
  car
}

// The old slots aren't used again. They add up to less than the new ones.
fn Rings.grown(edit self, ring: Ring) -> Ring {
  spec was_held = (old self).holds(ring)
  claim if was_held {
    @holds(result)
      and result.back -% result.front <= result.mask
      and @cars(result) == (old self).cars(ring)
  }

  claim every other: Ring {
    if (old self).holds(other) { @leaves_alone(old self, other, result) }
  } by {
    keeps_cars(old self, self, other)
  }

  larger = Ring { ..@add(2 * (ring.mask + 1)), front: ring.front, back: ring.back }
  spec size = @slots.size
  for index in 0..ring.size() {
    invariant @slots.size == size and (old @slots).is_prefix_of(@slots)
    invariant if was_held {
      every done in 0..index { @car_at(larger, done) == (old self).car_at(ring, done) }
    }

    ticket = ring.front +% u32(index)
    prove if was_held {
      every done in 0..index { slot_at(larger, done) != slot_at(larger, index) }
    } by {
      prove every done in 0..index { slot_at(larger, done) != slot_at(larger, index) } by {
        slots_differ(larger, done, index)
      }
    }

    @slots[larger.slot(ticket)] = @slots[ring.slot(ticket)]
  }

  larger
}
