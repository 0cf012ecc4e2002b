type Step = push(Bool) | push_many(Bool) | pop(Bool)

test "two rings agree with plain lists, even as their tickets wrap" (steps: List<Step>, early: u8) {
  first_ticket = 0 -% u32(early % 8)
  var rings = Rings.new(), lists = List.filled(2, List<CarId>()), cars = 0
  var both = List.filled_by(2, _ => Ring { ..rings.add(), front: first_ticket, back: first_ticket })
  for step in steps {
    match step {
      :push(which) | :push_many(which) => for _ in 0..(if step is :push(_) { 1 } else { 5 }) {
        rings.push(edit both[Int(which)], CarId(cars))
        lists[Int(which)].push(CarId(cars))
        expect rings.newest(both[Int(which)]) == CarId(cars)
        cars += 1
      }
      :pop(which) => {
        expect rings.pop(edit both[Int(which)]) == lists[Int(which)].first()
        if not lists[Int(which)].is_empty() { _ = lists[Int(which)].remove(0) }
      }
    }

    for which, ring in both {
      expect ring.size() == lists[which].size
      for index in -1..=ring.size() {
        expect rings.get(ring, ring.front +% u32.wrap(index)) == lists[which].get(index)
      }
    }
  }
}
