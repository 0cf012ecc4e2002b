import ./units { millimetre_per_second }

type PerSecond = Int where 1 <= it <= 1000
type Room = Int where 0 <= it <= 200_000

const far: Length = 1 << 40

fn standing(top: PerSecond, limit: Length) -> Plan {
  var plan = Plan.new(Motor.new(top * millimetre_per_second, charge: far, standby: 0))
  plan.glide(limit, reach: 0)
  plan
}

fn Plan.follow_for_a_while(edit self, ahead: Plan, lead: Length) {
  light = Light { plan: ahead, motor: ahead.motor, lead }
  @follow(@rehearse(light, longest_script, sensor: far))
}

test "a script has the speeds that each tick's room gives" (
  cars: [(PerSecond, Room); 3],
  limit: Room,
) {
  // The first car is left to itself, so the second follows a motor, and the third a script.
  var plans = cars.map(((top, _)) => standing(top, 2 * limit))
  plans[0] = standing(cars[0].0, limit)
  for index in 1..3 {
    ahead = copy plans[index - 1]
    plans[index].follow_for_a_while(ahead, lead: cars[index].1)
    ticks = plans[index].script.ticks
    expect (ticks > 0) == (limit > 0 and cars[index].1 > 0)

    var odometer = 0, speed = 0
    for now in 1..=ticks {
      if 0 < ahead.script.ticks < now - 1 { break }
      room = min(ahead.motor_at(now - 1).odometer + cars[index].1, 2 * limit) - odometer
      speed =
        min(min(speed + 400, cars[index].0 * millimetre_per_second), min(room / 8 + 250, room))
      odometer += speed
      played = plans[index].motor_at(now)
      expect (played.odometer, played.speed, played.last_moved) == (odometer, speed, now)
    }
  }
}
