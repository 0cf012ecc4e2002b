// One car's way ahead. It's either left to its motor, or has a *script* of how far it drives in
// each tick. It may also have promised to glide as far as some reading, and the car behind relies
// on that.
part proofs/plan

import ./motor { Motor, Pace, Pose, next_speed }
import ./units { Length, Ticks }

// With 63, a fleet's drivers are 512 bytes apart, and crowd each other out of the cache.
pub const longest_script: Ticks = 55

pub type ScriptTicks = Ticks where 0 <= it <= longest_script

// How far a car has driven after each number of ticks, starting with none.
pub type Script {
  pub readonly ticks: ScriptTicks = 0,
  pub readonly distances: [u32; longest_script + 1] = [0; longest_script + 1],
}

pub spec fn Script.suits(self, motor: Motor) -> Bool {
  @distances[0] == 0
    and motor.odometer + @distances[@ticks] <= motor.limit
    and every at in 0..@ticks {
      0 <= Int(@distances[at + 1]) - @distances[at] <= motor.top_speed
    }
}

pub type Plan {
  pub readonly motor: Motor,

  // The car glides at least this far, whatever the controller does.
  pub readonly reach: Length = 0,

  // It starts after the motor's tick.
  pub readonly script: Script = Script {},
}
  claim @script.suits(@motor)
  claim @reach <= @motor.odometer
    or (@script.ticks == 0 and @reach - 1 + @motor.clearance <= @motor.limit)

// The reading of the car's odometer at the end of a tick.
pub spec fn Plan.position(self, tick: Ticks) -> Length {
  opaque
  if @script.ticks == 0 { return @motor.pose(tick).odometer }
  @motor.odometer + @script.distances[min(max(tick - @motor.tick, 0), @script.ticks)]
}

// The least that it can be, if the plan may be replaced after the tick `known`.
pub spec fn Plan.least(self, known: Ticks, tick: Ticks) -> Length {
  max(@position(min(tick, known)), min(@motor.glide(tick), @reach))
}

// Whether this plan takes over from another without moving the car or breaking a promise.
pub spec fn Plan.continues(self, earlier: Plan, now: Ticks) -> Bool {
  earlier.motor.tick <= @motor.tick <= now
    and @position(now) == earlier.position(now)
    and @reach >= earlier.reach
    and (earlier.reach <= earlier.position(now) or @motor.is_on_glide_of(earlier.motor))
}

pub spec fn Plan.is_caught_up(self, now: Ticks) -> Bool {
  @motor.tick == now and @script.ticks == 0
}

pub fn Plan.new(take motor: Motor) -> Plan {
  claim result.motor == motor and result.reach == motor.odometer and result.script.ticks == 0

  Plan { reach: motor.odometer, motor }
}

inline fn Script.play(self, edit motor: Motor, now: Ticks) {
  proved require @suits(motor) and now >= motor.tick
  claim 0 <= now - old motor.tick <= @ticks and motor.tick == now and motor.is_like(old motor)
  claim motor.odometer == old motor.odometer + @distances[now - old motor.tick]

  done = now - motor.tick
  if done > @ticks { panic("a car is planned again before its script runs out") }
  if done == 0 { return }
  distance = Int(@distances[done])
  motor.drive_to(now, motor.odometer + distance, distance - @distances[done - 1])
}

pub spec fn Plan.has_motor(self, later: Motor, now: Ticks) -> Bool {
  @motor.tick <= now
    and later.is_like(@motor)
    and later.odometer == @position(now)
    and (@script.ticks > 0 or later.speed == @motor.pose(now).speed)
}

// The car's motor as it is at the end of a tick.
pub fn Plan.motor_at(self, now: Ticks) -> Motor {
  proved require now >= @motor.tick
  claim @has_motor(result, now)

  var later = copy @motor
  if @script.ticks > 0 { @script.play(edit later, now) } else { later.catch_up(now) }
  later
}

// The car is at least this far on. It's quicker than `motor_at`.
pub inline fn Plan.least_odometer(self, now: Ticks) -> Length {
  proved require now >= @motor.tick
  claim result <= @position(now)

  proof {
    keeps_its_promise(self, now)
    motor.glide_is_above_line(@motor, now)
  }

  max(@motor.odometer, min(@motor.line(now), @reach))
}

pub inline fn Plan.catch_up(edit self, now: Ticks) {
  proved require now >= @motor.tick
  claim @continues(old self, now) and @is_caught_up(now)
  claim @reach == old @reach and @motor.is_like(old @motor)

  spec before = @motor
  if @script.ticks > 0 {
    @script.play(edit @motor, now)
    @script.ticks = 0
  } else {
    @motor.catch_up(now)
    proof if @motor.odometer < @reach { motor.catches_up_on_glide(@motor, before) }
  }
}

// The methods from here on are for a plan that has been caught up.
pub inline fn Plan.glide(edit self, limit: Length, reach: Length) {
  proved require @script.ticks == 0 and limit >= @motor.limit
  proved require reach <= @motor.odometer or reach - 1 + @motor.clearance <= limit
  claim @continues(old self, @motor.tick) and @is_caught_up(old @motor.tick)
  claim @motor.is_on_glide_of(old @motor) and @motor.odometer == old @motor.odometer
  claim @motor.limit == limit and @reach == max(old @reach, reach)

  @motor.aim_at(limit)
  @reach = max(@reach, reach)
}

pub inline fn Plan.park(edit self) {
  proved require @script.ticks == 0 and @reach <= @motor.odometer
  claim @continues(old self, @motor.tick) and @is_caught_up(old @motor.tick)
  claim @motor.limit == old @motor.odometer and @reach <= @motor.odometer

  @motor.aim_at(@motor.odometer)
}

pub fn Plan.set_battery(edit self, charge: Length, standby: Pace) {
  proved require @script.ticks == 0
  claim @continues(old self, @motor.tick) and @is_caught_up(old @motor.tick)
  claim @reach == old @reach and @motor.is_like(old @motor) and @motor.is_on_glide_of(old @motor)

  @motor.set_battery(charge, standby)
}

// A tail light, which is `lead` beyond the odometer of the car that has this plan. `motor` is that
// car's at present.
pub data Light { plan: read Plan, motor: read Motor, lead: Length }

// Works out how the car would drive behind a light, for up to a number of ticks. It stops short of
// a tick in which the car would stand, and after one in which it reaches the sensor or goes flat,
// or has the room to glide.
pub inline fn Plan.rehearse(self, light: Light, ticks: ScriptTicks, sensor: Length) -> Script {
  spec now = @motor.tick
  proved require light.plan.has_motor(light.motor, now)
  claim result.suits(@motor) and result.ticks <= ticks
  claim every at in 0..result.ticks {
    @motor.odometer + result.distances[at + 1] <= light.plan.position(now + at) + light.lead
  }

  ahead = light.plan
  last_reading = min(sensor, @motor.flat_at)
  room_to_glide = @motor.clearance + 8 * @motor.top_speed
  (start, first_reading) = (@motor.odometer, ahead.motor.odometer + light.lead)
  skipped = ScriptTicks(min(@motor.tick - ahead.motor.tick, ahead.script.ticks))
  var script = Script {}, odometer = @motor.odometer, speed = @motor.speed
  var reading = light.motor.odometer + light.lead, coasting = light.motor.coasting()
  for index in 0..ticks {
    invariant script.ticks == index and script.suits(@motor)
    invariant odometer == @motor.odometer + script.distances[index]
    invariant reading <= ahead.position(now + index) + light.lead
    invariant ahead.script.ticks > 0
      or reading >= @motor.limit
      or (coasting.is_at(ahead.motor, now + index)
        and reading == ahead.motor.pose(now + index).odometer + light.lead)

    room = min(reading, @motor.limit) - odometer
    if room == 0 { break }
    speed = next_speed(speed, @motor.top_speed, @motor.flat_at - odometer, room)
    odometer += speed
    script.ticks = index + 1
    script.distances[index + 1] = u32(odometer - start)
    if odometer >= last_reading or room > room_to_glide { break }

    proof never_backs_up(ahead, now + index, now + index + 1)
    if reading >= @motor.limit { continue }
    reading = if ahead.script.ticks > 0 {
      first_reading + ahead.script.distances[min(skipped + index + 1, ahead.script.ticks)]
    } else {
      reading + coasting.next()
    }
  }

  script
}

pub inline fn Plan.follow(edit self, take script: Script) {
  proved require @script.ticks == 0 and @reach <= @motor.odometer and script.suits(@motor)
  claim @continues(old self, @motor.tick) and @motor == old @motor and @reach == old @reach
  claim @script == script

  @script = script
}
