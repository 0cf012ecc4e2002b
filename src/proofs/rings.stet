// Why rings that share a list keep out of each other's way.
part of rings

proof fn tickets_differ(front: u32, mask: u32, a: u32, b: u32) {
  require is_mask(mask), a < b <= mask
  claim ((front +% a) & mask) != ((front +% b) & mask) by bits
}

proof fn slots_differ(ring: Ring, a: Int, b: Int) {
  require is_mask(ring.mask), 0 <= a < b <= ring.mask
  claim slot_at(ring, a) != slot_at(ring, b)

  tickets_differ(ring.front, ring.mask, u32(a), u32(b))
}

proof fn keeps_cars(before: Rings, after: Rings, ring: Ring) {
  require before.holds(ring), before.slots.size <= after.slots.size
  require every at in ring.start..ring.start + ring.mask + 1 { after.slots[at] == before.slots[at] }
  claim after.holds(ring) and after.cars(ring) == before.cars(ring)
}

proof fn pushes(before: Rings, after: Rings, was: Ring, ring: Ring, car: CarId) {
  spec size = Int(was.back -% was.front)

  require before.holds(was), size <= was.mask, ring == Ring { ..was, back: was.back +% 1 }
  require after.slots == before.slots.with_item_at(was.start + (was.back & was.mask), car)

  claim after.holds(ring) and after.cars(ring) == before.cars(was) + [car]
  claim every other: Ring {
    if before.holds(other) and other.is_apart_from(was) { after.leaves_alone(before, other, ring) }
  }

  prove ring.back -% ring.front == size + 1
  prove every index in 0..size { after.car_at(ring, index) == before.car_at(was, index) } by {
    slots_differ(was, index, size)
  }
}
