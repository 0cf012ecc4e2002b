// How one car moves. It knows nothing of wires or other cars: its position is its odometer, and all
// that lies ahead of it is given as a reading of that odometer.
//
// A car that nothing hinders gains speed up to its top speed, and then keeps it. That's a *glide*,
// and any part of one can be worked out at once.
import ./units { Length, Speed, Ticks }

const acceleration: Speed = 400  // gained in each tick, which is 160mm/s in a second

// A car brakes by covering an eighth of the room that it has left in each tick. It adds a creep of
// 5mm/s, or it would never arrive.
const braking_ticks = 8
const creep: Speed = 5 * units.millimetre_per_second

// The greatest speed that a town can give is 50,000. The ranges save some checks of arithmetic.
pub type Pace = Speed where 0 <= it < 1 << 16
pub type TopSpeed = Pace where it >= units.millimetre_per_second

pub type Motor {
  // The state at the end of this tick, which may be long past.
  pub readonly tick: Ticks = 0,
  pub readonly odometer: Length = 0,
  pub readonly speed: Pace = 0,
  pub readonly last_moved: Ticks = 0,
  pub readonly flat_at: Length,  // the reading at which the battery would be flat

  pub readonly top_speed: TopSpeed,
  pub readonly clearance: u32,  // the least room in which it can drive at its top speed
  pub readonly standby: Pace,   // the charge that it loses in a tick in which it stands still

  // Left to itself, the car drives up to this reading and stands there.
  pub readonly limit: Length = 0,

  // From the tick `cruise_tick` on, the present glide is at `intercept + top_speed * tick`. Before
  // that it's further on than this line.
  intercept: Length = 0,
  cruise_tick: Ticks = 1,

  reciprocal: u64,  // of the top speed
}
  claim @odometer <= @limit

// Multiplying by this and dropping 69 bits is quicker than dividing. It's exact for any distance
// below 2^49, and the longest run at the greatest speed goes less far than that.
fn reciprocal_of(speed: TopSpeed) -> u64 { u64(32).div_wide(0, u64(speed)).0 + 1 }

inline fn divide(distance: u64, reciprocal: u64) -> Ticks {
  Int(distance.mul_high(reciprocal) >> 5)
}

pub fn Motor.new(top_speed: TopSpeed, charge: Length, standby: Pace) -> Motor {
  clearance = max(braking_ticks * (top_speed - creep), top_speed)
  Motor {
    reciprocal: reciprocal_of(top_speed),
    top_speed,
    clearance: u32(clearance),
    standby,
    flat_at: charge,
  }
}

pub fn Motor.charge(self) -> Length { @flat_at - @odometer }

pub fn Motor.set_battery(edit self, charge: Length, standby: Pace) {
  @flat_at = @odometer + charge
  @standby = standby
}

inline fn braking_speed(room: Length) -> Speed { min(room / braking_ticks + creep, room) }

// How far the car drives in this tick, if the nearest thing that stops it is `room` ahead.
inline fn next_speed(speed: Pace, top_speed: Pace, charge: Length, room: Length) -> Pace {
  require room >= 0, charge >= 0
  claim 0 <= result <= room and result <= top_speed and result <= charge
  claim if room > 0 and top_speed > 0 and charge > 0 { result > 0 }

  min(min(min(speed + acceleration, top_speed), charge), braking_speed(room))
}

// Notes the speeds at which the car would drive behind a tail light, and returns how many there
// are. `next_light` gives the light's reading now, and then after each tick. It stops short of a
// tick in which the car would stand, and after one in which it reaches the sensor or goes flat, or
// has the room to glide.
pub inline fn Motor.rehearse(
  self,
  edit speeds: [u16],
  sensor: Length,
  next_light: fn(Size) -> Length,
) -> Size {
  last_reading = min(sensor, @flat_at)
  room_to_glide = @clearance + 8 * @top_speed
  var odometer = @odometer, speed = @speed
  for index in 0..speeds.size {
    room = min(next_light(index), @limit) - odometer
    if room == 0 { return index }
    speed = next_speed(speed, @top_speed, @flat_at - odometer, room)
    speeds[index] = u16(speed)
    odometer += speed
    if odometer >= last_reading or room > room_to_glide { return index + 1 }
  }

  speeds.size
}

// Drives at speeds that were rehearsed.
pub fn Motor.play(edit self, speeds: [u16]) {
  @speed = speeds.last() else return
  odometer = @odometer + speeds.sum(speed => Int(speed))
  if odometer > @limit { panic("a rehearsal stays within the limit") }
  @odometer = odometer
  @tick += speeds.size
  @last_moved = @tick
}

// Where a car that's left to itself will be, a tick at a time.
pub type Coasting { room: Length, speed: Pace, top_speed: TopSpeed } where room >= 0

pub fn Motor.coasting(self) -> Coasting {
  Coasting { room: @limit - @odometer, speed: @speed, top_speed: @top_speed }
}

// Returns the distance that it drives in its next tick.
pub inline fn Coasting.next(edit self) -> Pace {
  @speed = next_speed(@speed, @top_speed, @room, @room)
  @room -= @speed
  @speed
}

// The ticks in which a glide from here gains a whole step of speed.
fn Motor.gaining_ticks(self) -> Ticks { (@top_speed - @speed) / acceleration }

// How far a glide from here goes in up to that many ticks.
fn Motor.gaining_distance(self, ticks: Ticks) -> Length {
  ticks * (@speed + acceleration / 2 * (ticks + 1))
}

// Starts a glide toward a new limit.
pub inline fn Motor.aim_at(edit self, limit: Length) {
  require @odometer <= limit

  @limit = limit
  if @speed == @top_speed {
    @intercept = @odometer - @top_speed * @tick
    @cruise_tick = @tick + 1
  } else {
    gaining = @gaining_ticks()
    @intercept = @odometer + @gaining_distance(gaining) - @top_speed * (@tick + gaining)
    @cruise_tick = @tick + gaining + 1
  }
}

// Where the glide would be in a tick, or a little short of that while it's gaining speed.
pub fn Motor.line(self, tick: Ticks) -> Length { @intercept + @top_speed * tick }

// The tick in which the glide gets to a reading, or the present one if it's already there.
pub inline fn Motor.tick_at(self, reading: Length) -> Ticks {
  if reading <= @odometer { return @tick }
  tick = @line_tick_at(reading)
  if @is_cruising_by(tick) { tick } else { @early_tick_at(reading) }
}

// The tick in which the line gets to a reading that's ahead of the car.
pub inline fn Motor.line_tick_at(self, reading: Length) -> Ticks {
  divide(u64(reading - @intercept - 1), @reciprocal) + 1
}

pub fn Motor.is_cruising_by(self, tick: Ticks) -> Bool { tick >= @cruise_tick }

fn Motor.early_tick_at(self, reading: Length) -> Ticks {
  var tick = @tick, odometer = @odometer, speed = @speed
  while odometer < reading {
    speed = min(speed + acceleration, @top_speed)
    odometer += speed
    tick += 1
  }

  tick
}

// Brings the state up to a tick, if it's behind. No tail light can have hindered the car since it
// was last aimed, and its battery can't have gone flat.
pub inline fn Motor.catch_up(edit self, tick: Ticks) {
  if tick <= @tick { return }
  if @is_cruising_by(tick) and @line(tick) - @top_speed + @clearance <= @limit {
    @cruise_to(tick)
  } else {
    @catch_up_in_stages(tick)
  }
}

inline fn Motor.cruise_to(edit self, tick: Ticks) {
  require @line(tick) <= @limit

  @odometer = @line(tick)
  @speed = @top_speed
  @tick = tick
  @last_moved = tick
}

fn Motor.catch_up_in_stages(edit self, tick: Ticks) {
  braking_point = @limit - @clearance
  if @odometer <= braking_point and tick > @cruise_tick and @line(@cruise_tick) <= braking_point {
    @cruise_to(min(@line_tick_at(braking_point + 1), tick))
  }

  var room = @limit - @odometer, speed: Pace = @speed, now = @tick
  while now < tick and min(speed + acceleration, @top_speed) < braking_speed(room) {
    speed = min(speed + acceleration, @top_speed)
    room -= speed
    now += 1
  }

  // Once it has to brake, it has to until it stops.
  while now < tick and room > 0 {
    speed = braking_speed(room)
    room -= speed
    now += 1
  }

  if now > @tick { @last_moved = now }
  @odometer = @limit - room
  @speed = if now < tick { 0 } else { speed }
  @flat_at = max(@flat_at - @standby * (tick - now), @odometer)
  @tick = tick
}
