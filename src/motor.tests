import ./units { millimetre_per_second }

type PerSecond = Int where 1 <= it <= 1000
type Room = Int where 0 <= it <= 2_000_000
type Wait = Int where 0 <= it <= 300

const far: Length = 1 << 40

// One tick, in the plainest way.
fn Motor.step(edit self) {
  room = @limit - @odometer
  @speed = min(min(@speed + 400, @top_speed), min(room / 8 + 250, room))
  @odometer += @speed
  @tick += 1
  if @speed > 0 { @last_moved = @tick } else { @flat_at -= @standby }
}

fn Motor.state(self) -> [Int; 5] { [@tick, @odometer, @speed, @last_moved, @flat_at] }

test "catching up is the same as taking each step" (
  top: PerSecond,
  legs: List<(Room, Wait, Wait)>,
) {
  var lazy = Motor.new(top * millimetre_per_second, charge: far, standby: 7)
  var plain = copy lazy
  for (room, first_wait, second_wait) in legs {
    limit = lazy.odometer + room
    lazy.aim_at(limit)
    plain.aim_at(limit)
    for wait in [first_wait, second_wait] {
      for _ in 0..wait { plain.step() }
      lazy.catch_up(plain.tick)
      expect lazy.state() == plain.state()
    }
  }
}

test "coasting is the same as taking each step" (top: PerSecond, room: Room) {
  var plain = Motor.new(top * millimetre_per_second, charge: far, standby: 0)
  plain.aim_at(room / 10)
  var coasting = plain.coasting()
  for _ in 0..64 {
    plain.step()
    expect coasting.next() == plain.speed
  }
}

test "a glide gets to a reading in the tick that it says" (top: PerSecond, wait: Wait, way: Room) {
  var motor = Motor.new(top * millimetre_per_second, charge: far, standby: 0)
  motor.aim_at(far)
  motor.catch_up(wait / 4)
  motor.aim_at(far)

  reading = motor.odometer + way / 10
  expected = motor.tick_at(reading)
  while motor.odometer < reading {
    motor.step()
    expect motor.line(motor.tick) <= motor.odometer
  }

  expect motor.tick == expected
}

test "a reciprocal divides exactly, at each speed and to the end of the longest run" {
  expect units.Measure.speed.high * (units.Measure.time.high + 1000) < 1 << 49
  for per_second in 1..=1000 {
    speed = per_second * millimetre_per_second
    for ticks in [1, 2, 1000, (1 << 49) / speed] {
      expect divide(ticks * speed, speed, reciprocal_of(speed)) == ticks
      expect divide(ticks * speed - 1, speed, reciprocal_of(speed)) == ticks - 1
    }
  }
}
