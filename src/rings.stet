// The cars on a wire, front first, in a ring. A town's rings share one list, which keeps them small
// and close together.
import ./town { CarId }

// Cars take consecutive tickets as they join a ring. The numbers are meant to wrap.
pub type Ticket = u32

pub type Ring {
  pub readonly front: Ticket = 0,
  pub readonly back: Ticket = 0,  // the one that the next car will take
  start: u32,
  mask: u32,  // one less than its capacity, which is a power of two
}

pub fn Ring.size(self) -> Int { @back -% @front }

pub fn Ring.is_empty(self) -> Bool { @back == @front }

pub fn Ring.remove_first(edit self) {
  require not @is_empty()

  @front = @front +% 1
}

fn Ring.slot(self, ticket: Ticket) -> Int { Int(@start) + Int(ticket & @mask) }

pub type Rings { slots: List<CarId> = [] }

pub fn Rings.new() -> Rings { Rings {} }

pub fn Rings.add(edit self, capacity: u32 = 2) -> Ring {
  require capacity.is_power_of_two()

  start = u32(@slots.size)
  @slots.grow_by(capacity, CarId(0))
  Ring { start, mask: capacity - 1 }
}

// Returns none if the ticket's car has left, or hasn't joined yet.
pub inline fn Rings.get(self, ring: Ring, ticket: Ticket) -> CarId? {
  if ticket -% ring.front < ring.back -% ring.front { @slots[ring.slot(ticket)] } else { none }
}

pub inline fn Rings.first(self, ring: Ring) -> CarId? {
  if ring.is_empty() { none } else { @slots[ring.slot(ring.front)] }
}

// The last car to join, even if it has left. One has to have joined.
pub fn Rings.newest(self, ring: Ring) -> CarId { @slots[ring.slot(ring.back -% 1)] }

pub inline fn Rings.push(edit self, edit ring: Ring, car: CarId) {
  if ring.back -% ring.front > ring.mask { ring = @grown(ring) }
  @slots[ring.slot(ring.back)] = car
  ring.back = ring.back +% 1
}

pub inline fn Rings.pop(self, edit ring: Ring) -> CarId? {
  car = try @first(ring)
  ring.remove_first()
  car
}

// The old slots aren't used again. They add up to less than the new ones.
fn Rings.grown(edit self, ring: Ring) -> Ring {
  larger = Ring { ..@add(2 * (ring.mask + 1)), front: ring.front, back: ring.back }
  for index in 0..ring.size() {
    ticket = ring.front +% u32(index)
    @slots[larger.slot(ticket)] = @slots[ring.slot(ticket)]
  }

  larger
}
