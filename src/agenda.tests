type Step = add(delay: u16, car: u16) | take_first

test "an agenda agrees with a plain list, up to its horizon" (steps: List<Step>, size: u16) {
  cars = 1 + Int(size) % 5000
  dial = Dial.new(cars)
  var agenda = Agenda.new(dial), due = Set<(Ticks, Int)>(), now = 0
  for step in steps {
    match step {
      :add(delay, car) => {
        entry = (now + horizon - Int(delay) % (horizon + 1), Int(car) % cars)
        agenda.add(dial.instant(entry.0, CarId(entry.1)))
        due.add(entry)
      }
      :take_first => if due.keys().min() is some(entry) {
        expect (dial.tick(agenda.first), Int(dial.car(agenda.first))) == entry
        agenda.remove_first()
        due.swap_remove(entry)
        now = entry.0
      }
    }

    expect (agenda.first == never_again) == due.is_empty()
  }
}

test "a car at the horizon isn't taken for one that's due now, wherever the clock stands" {
  dial = Dial.new(1)
  var agenda = Agenda.new(dial)
  for now in 0..2 * span {
    ticks = [now, now + 1, now + horizon]
    for tick in ticks { agenda.add(dial.instant(tick, CarId(0))) }
    for tick in ticks {
      expect dial.tick(agenda.first) == tick
      agenda.remove_first()
    }
  }
}
