// How one car moves. It knows nothing of wires or other cars: its position is its odometer, and all
// that lies ahead of it is given as a reading of that odometer.
//
// A car that nothing hinders gains speed up to its top speed, and then keeps it. That's a *glide*,
// and any part of one can be worked out at once.
part proofs/motor

import ./units { Length, Speed, Ticks }

const acceleration: Speed = 400  // gained in each tick, which is 160mm/s in a second

// A car brakes by covering an eighth of the room that it has left in each tick. It adds a creep of
// 5mm/s, or it would never arrive.
const braking_ticks = 8
const creep: Speed = 5 * units.millimetre_per_second

// The greatest speed that a town can give is 50,000. The ranges save some checks of arithmetic.
pub type Pace = Speed where 0 <= it < 1 << 16
pub type TopSpeed = Pace where it >= units.millimetre_per_second

pub type Motor {
  // The state at the end of this tick, which may be long past.
  pub readonly tick: Ticks = 0,
  pub readonly odometer: Length = 0,
  pub readonly speed: Pace = 0,
  pub readonly last_moved: Ticks = 0,
  pub readonly flat_at: Length,  // the reading at which the battery would be flat

  pub readonly top_speed: TopSpeed,
  pub readonly clearance: u32,  // the least room in which it can drive at its top speed
  pub readonly standby: Pace,   // the charge that it loses in a tick in which it stands still

  // Left to itself, the car drives up to this reading and stands there.
  pub readonly limit: Length = 0,

  // From the tick `cruise_tick` on, a glide from here is at `intercept + top_speed * tick`. Before
  // that it's further on than this line.
  intercept: Length,
  cruise_tick: Ticks,

  reciprocal: u64,  // of the top speed
}
  claim 0 <= @odometer <= @limit and @speed <= @top_speed
  claim @clearance >= @top_speed and @clearance >= braking_ticks * (@top_speed - creep)
  claim @intercept + @top_speed * @tick == @odometer - lag(@top_speed - @speed)
  claim max(@cruise_tick, @tick + 1) == @tick + 1 + (@top_speed - @speed) / acceleration
  claim is_reciprocal(@reciprocal, @top_speed)

pub spec data Pose { odometer: Length, speed: Speed }

// Where a car that's left to itself is at the end of a tick, worked out a tick at a time.
pub spec fn Motor.pose(self, tick: Ticks) -> Pose {
  opaque

  decreases max(tick - @tick, 0)
  claim @odometer <= result.odometer <= @limit and 0 <= result.speed <= @top_speed

  if tick <= @tick { return Pose { odometer: @odometer, speed: @speed } }
  before = @pose(tick - 1)
  room = @limit - before.odometer
  speed = min(min(before.speed + acceleration, @top_speed), min(room / braking_ticks + creep, room))
  Pose { odometer: before.odometer + speed, speed }
}

// Where a glide from here would be, if it had no limit.
pub spec fn Motor.glide(self, tick: Ticks) -> Length {
  opaque
  @intercept + @top_speed * tick + lag(@shortfall(tick))
}

pub spec fn Motor.line_at(self, tick: Ticks) -> Length { @intercept + @top_speed * tick }

// How far that glide is below its top speed.
spec fn Motor.shortfall(self, tick: Ticks) -> Speed {
  max(@top_speed - @speed - acceleration * (tick - @tick), 0)
}

// Whether this is a later state of another motor's glide.
pub spec fn Motor.is_on_glide_of(self, earlier: Motor) -> Bool {
  @top_speed == earlier.top_speed
    and @tick >= earlier.tick
    and @intercept == earlier.intercept
    and @top_speed - @speed == earlier.shortfall(@tick)
}

// The distance that a car loses in getting up to its top speed, from this far below it.
spec fn lag(shortfall: Speed) -> Length {
  opaque
  ticks = shortfall / acceleration
  ticks * (shortfall - acceleration / 2 * (ticks + 1))
}

// Multiplying by this and dropping 69 bits is quicker than dividing.
fn reciprocal_of(speed: TopSpeed) -> u64 {
  claim is_reciprocal(result, speed)

  u64(32).div_wide(0, u64(speed)).0 + 1
}

spec fn is_reciprocal(reciprocal: Int, speed: Speed) -> Bool {
  opaque
  (reciprocal - 1) * speed <= 1 << 69 < reciprocal * speed
}

// The longest run at the greatest speed goes less than 2^49.
inline fn divide(distance: Length, speed: TopSpeed, reciprocal: u64) -> Ticks {
  require 0 <= distance < 1 << 53
  proved require is_reciprocal(reciprocal, speed)
  claim result * speed <= distance < (result + 1) * speed

  quotient = Int(u64(distance).mul_high(reciprocal) >> 5)
  proof reciprocal_is_exact(distance, speed, reciprocal, quotient)
  quotient
}

// Where the line of a glide from a state is in tick 0, and the tick in which the glide joins it.
inline fn line_from(
  tick: Ticks,
  odometer: Length,
  speed: Pace,
  top_speed: Pace,
) -> (Length, Ticks) {
  proved require speed <= top_speed
  claim result.0 + top_speed * tick == odometer - lag(top_speed - speed)
  claim result.1 == tick + 1 + (top_speed - speed) / acceleration

  shortfall = top_speed - speed
  gaining = shortfall / acceleration
  lost = gaining * (shortfall - acceleration / 2 * (gaining + 1))
  (odometer - lost - top_speed * tick, tick + 1 + gaining)
}

pub fn Motor.new(top_speed: TopSpeed, charge: Length, standby: Pace) -> Motor {
  claim result.tick == 0 and result.odometer == 0 and result.limit == 0

  (intercept, cruise_tick) = line_from(0, 0, 0, top_speed)
  clearance = max(braking_ticks * (top_speed - creep), top_speed)
  Motor {
    reciprocal: reciprocal_of(top_speed),
    top_speed,
    clearance: u32(clearance),
    standby,
    flat_at: charge,
    intercept,
    cruise_tick,
  }
}

pub fn Motor.charge(self) -> Length { @flat_at - @odometer }

pub fn Motor.set_battery(edit self, charge: Length, standby: Pace) {
  @flat_at = @odometer + charge
  @standby = standby
}

inline fn braking_speed(room: Length) -> Speed { min(room / braking_ticks + creep, room) }

// How far the car drives in this tick, if the nearest thing that stops it is `room` ahead.
pub inline fn next_speed(speed: Pace, top_speed: Pace, charge: Length, room: Length) -> Pace {
  require room >= 0, charge >= 0
  claim 0 <= result <= room and result <= top_speed and result <= charge
  claim if room > 0 and top_speed > 0 and charge > 0 { result > 0 }

  min(min(min(speed + acceleration, top_speed), charge), braking_speed(room))
}

// Puts the car where it has been driven to, at the speed of its last tick.
pub fn Motor.drive_to(edit self, tick: Ticks, odometer: Length, speed: Pace) {
  proved require 0 <= odometer <= @limit and speed <= @top_speed
  claim @tick == tick and @odometer == odometer and @is_like(old self)

  @move_to(tick, odometer, speed)
  @last_moved = tick
}

inline fn Motor.move_to(edit self, tick: Ticks, odometer: Length, speed: Pace) {
  proved require 0 <= odometer <= @limit and speed <= @top_speed

  (@intercept, @cruise_tick) = line_from(tick, odometer, speed, @top_speed)
  @tick = tick
  @odometer = odometer
  @speed = speed
}

// Where a car that's left to itself will be, a tick at a time.
pub type Coasting { room: Length, speed: Pace, top_speed: TopSpeed } where room >= 0

pub fn Motor.coasting(self) -> Coasting {
  Coasting { room: @limit - @odometer, speed: @speed, top_speed: @top_speed }
}

pub spec fn Coasting.is_at(self, motor: Motor, tick: Ticks) -> Bool {
  motor.pose(tick) == Pose { odometer: motor.limit - @room, speed: @speed }
    and @top_speed == motor.top_speed
}

// Returns the distance that it drives in its next tick.
pub inline fn Coasting.next(edit self) -> Pace {
  @speed = next_speed(@speed, @top_speed, @room, @room)
  @room -= @speed
  @speed
}

// Lets the car drive up to a new limit.
pub inline fn Motor.aim_at(edit self, limit: Length) {
  require @odometer <= limit

  @limit = limit
}

// Where the glide would be in a tick, or a little short of that while it's gaining speed.
pub fn Motor.line(self, tick: Ticks) -> Length { @intercept + @top_speed * tick }

// The tick in which the glide gets to a reading, or the present one if it's already there.
pub inline fn Motor.tick_at(self, reading: Length) -> Ticks {
  claim result >= @tick and @glide(result) >= reading
  claim if reading > @odometer { result > @tick and @glide(result - 1) < reading }

  if reading <= @odometer { return @tick }
  tick = @line_tick_at(reading)
  if not @is_cruising_by(tick) { return @early_tick_at(reading) }
  tick
}

// The tick in which the line gets to a reading that's ahead of the car.
pub inline fn Motor.line_tick_at(self, reading: Length) -> Ticks {
  claim @intercept + @top_speed * (result - 1) < reading <= @intercept + @top_speed * result
  claim if reading > @odometer { result > @tick }

  divide(reading - @intercept - 1, @top_speed, @reciprocal) + 1
}

pub fn Motor.is_cruising_by(self, tick: Ticks) -> Bool { tick >= @cruise_tick }

fn Motor.early_tick_at(self, reading: Length) -> Ticks {
  proved require reading > @odometer
  claim result > @tick and @glide(result - 1) < reading <= @glide(result)

  var tick = @tick, odometer = @odometer, speed = @speed
  while odometer < reading {
    invariant tick >= @tick and odometer == @glide(tick) and speed == @top_speed - @shortfall(tick)

    speed = min(speed + acceleration, @top_speed)
    odometer += speed
    tick += 1
    proof glide_takes_a_step(self, tick)
  }

  tick
}

// Brings the state up to a tick, if it's behind. No tail light can have hindered the car since it
// was last aimed, and its battery can't have gone flat.
pub inline fn Motor.catch_up(edit self, tick: Ticks) {
  // However many ticks it skips, it ends up where it would have by taking each.
  claim Pose { odometer: @odometer, speed: @speed } == (old self).pose(tick)
  claim @tick == max(old @tick, tick) and @is_like(old self)

  if tick <= @tick { return }
  if @is_cruising_by(tick) and @line(tick) - @top_speed + @clearance <= @limit {
    proof cruises_until(self, tick)
    @odometer = @line(tick)
    @speed = @top_speed
    @tick = tick
    @last_moved = tick
  } else {
    @catch_up_in_stages(tick)
  }
}

pub spec fn Motor.is_like(self, other: Motor) -> Bool {
  @limit == other.limit and @top_speed == other.top_speed and @clearance == other.clearance
}

fn Motor.catch_up_in_stages(edit self, tick: Ticks) {
  proved require tick > @tick
  claim Pose { odometer: @odometer, speed: @speed } == (old self).pose(tick)
  claim @tick == tick and @is_like(old self)

  var room = @limit - @odometer, speed: Pace = @speed, now = @tick
  braking_point = @limit - @clearance
  if @odometer <= braking_point and tick > @cruise_tick and @line(@cruise_tick) <= braking_point {
    now = min(@line_tick_at(braking_point + 1), tick)
    proof cruises_until(self, now)
    room = @limit - @line(now)
    speed = @top_speed
  }

  while now < tick and min(speed + acceleration, @top_speed) < braking_speed(room) {
    invariant @tick <= now <= tick and @pose(now) == Pose { odometer: @limit - room, speed }

    speed = min(speed + acceleration, @top_speed)
    room -= speed
    now += 1
  }

  // Once it has to brake, it has to until it stops.
  while now < tick and room > 0 {
    invariant @tick <= now <= tick and @pose(now) == Pose { odometer: @limit - room, speed }
    invariant now == tick or braking_speed(room) <= min(speed + acceleration, @top_speed)

    speed = braking_speed(room)
    room -= speed
    now += 1
  }

  proof if now < tick { stands_at_limit(self, now, tick) }
  if now > @tick { @last_moved = now }
  @move_to(tick, @limit - room, if now < tick { 0 } else { speed })
  @flat_at = max(@flat_at - @standby * (tick - now), @odometer)
}
