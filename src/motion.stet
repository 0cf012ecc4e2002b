// Plans each car's movement ahead, and wakes the car when its plan runs out. Like a motor, it knows
// nothing of wires.
//
// A car is left to glide for as far as nothing can hinder it. If only its coil lies ahead, it's
// left to brake and stand too. One that's close behind another, is braking toward a sensor, or is
// about to go flat gets a *script* of its speed in each tick. A script assumes that no car ahead
// will be admitted, and is written again if one is.
import ./agenda { Agenda, Dial, Instant }
import ./motor { Motor }
import ./town { CarId }
import ./units { Length, Ticks, never_again }

// Further than any car can see.
pub const far: Length = 1 << 40

// The reading of a car's next sensor while it has none to reach.
pub const no_sensor: Length = Int.max_value()

// A glide covers no more than this many ticks' worth of top speed. Gaining that speed can cost 63
// more, and the glide has to end within the agenda's horizon.
const longest_glide: Ticks = agenda.horizon - 66

const longest_script: Ticks = 64

// Every car is planned again this often, so a battery that will last that long needs no wake.
const sweep_interval: Ticks = 1 << 14

pub data Driver {
  motor: Motor,
  coil: Length,                // the reading at which the next live stop coil holds the car
  sensor: Length = no_sensor,  // the reading at which it trips the next sensor that isn't reported

  // The car may drive until its odometer is `lead` past that of the car whose tail light it last
  // saw. If that one has gone on, the coil is nearer, so there's no need to forget it.
  leader: CarId,
  lead: Length,

  // The car behind, if that one's plan depends on this one's.
  follower: CarId? = none,

  // The end of its latest glide. It gets there whatever the controller does.
  reach: Length = 0,

  // Its plan holds up to and including this tick. Any script starts after the motor's tick.
  wake: Ticks = 0,
  has_script: Bool = false,
}

pub type Fleet {
  dial: Dial,
  pub readonly drivers: SideTable<CarId, Driver> = SideTable.new(),
  scripts: SideTable<CarId, [u16; longest_script]> = SideTable.new(),
  wakes: Agenda,
  pub readonly next_sweep: Ticks = sweep_interval,
}

pub fn Fleet.new(cars: Size) -> Fleet {
  dial = Dial.new(cars)
  var fleet = Fleet { dial, wakes: Agenda.new(dial) }
  fleet.drivers.items.reserve(cars)
  fleet.scripts.items.reserve(cars)
  fleet
}

// The car wakes in the first tick. Its leader has to have been added, unless it's the car itself.
pub fn Fleet.add(edit self, take motor: Motor, coil: Length, leader: CarId, lead: Length) {
  motor.aim_at(coil)
  @drivers.push(Driver { motor, coil, sensor: 0, leader, lead })
  @scripts.push([0; longest_script])
  car = CarId(@drivers.items.size - 1)
  @park_or_write_script(car)
  @wake_at(car, 1)
}

// A car's motor as it is at the end of the present tick.
pub fn Fleet.motor(self, car: CarId, now: Ticks) -> Motor {
  var motor = copy @drivers[car].motor
  if @drivers[car].has_script {
    motor.play(@scripts[car][..now - motor.tick])
  } else {
    motor.catch_up(now)
  }

  motor
}

// The car has to be planned after this, in the same tick.
pub inline fn Fleet.catch_up(edit self, car: CarId, now: Ticks) {
  edit driver = @drivers[car]
  if driver.has_script {
    driver.has_script = false
    driver.motor.play(@scripts[car][..now - driver.motor.tick])
  } else {
    driver.motor.catch_up(now)
  }
}

// The car has to be caught up before these two.
pub inline fn Fleet.release(edit self, car: CarId, coil: Length, leader: CarId, lead: Length) {
  edit driver = @drivers[car]
  driver.coil = coil
  driver.leader = leader
  driver.lead = lead
}

pub fn Fleet.set_battery(edit self, car: CarId, charge: Length, standby: Length) {
  @drivers[car].motor.set_battery(charge, standby)
}

// How far the light ahead lets a car go in the tick after `now`. That's at least this far.
pub inline fn Fleet.least_light(self, car: CarId, now: Ticks) -> Length {
  leader = @drivers[@drivers[car].leader]
  max(leader.motor.odometer, min(leader.motor.line(now), leader.reach)) + @drivers[car].lead
}

// It's exactly this far.
pub fn Fleet.light(self, car: CarId, now: Ticks) -> Length {
  @motor(@drivers[car].leader, now).odometer + @drivers[car].lead
}

// The furthest reading from which a car is sure to have its clearance behind its leader. The leader
// is never behind where it last was, and keeps to its line until the end of its glide.
inline fn clear_of_leader(driver: Driver, leader: Driver) -> Length {
  motor = driver.motor
  lead = driver.lead - motor.clearance
  slack = min(leader.motor.line(motor.tick) + lead, driver.coil) - motor.odometer
  closing_speed = max(motor.top_speed - leader.motor.top_speed, 1)
  caught_up = motor.odometer + slack * motor.top_speed / closing_speed
  max(leader.motor.odometer + lead, min(leader.reach + lead, caught_up))
}

// Planning takes two calls. This one finds the reach of a car that has been caught up, given its
// `least_light`, and returns whether neither its leader nor its battery can hinder it before the
// next sweep.
pub inline fn Fleet.look_ahead(edit self, car: CarId, light: Length) -> Bool {
  coil = @drivers[car].coil
  clear_until = if light >= coil {
    coil
  } else {
    clear_of_leader(@drivers[car], @drivers[@drivers[car].leader])
  }

  edit driver = @drivers[car]
  driver.motor.aim_at(coil)
  motor = driver.motor
  furthest = motor.odometer + motor.top_speed * longest_glide
  var last_start = min(min(clear_until, coil - motor.clearance), furthest)
  will_last = motor.flat_at - coil > motor.standby * sweep_interval
  if not will_last {
    last_start = min(last_start, motor.flat_at - motor.top_speed - 1)
  }

  driver.reach = max(last_start + 1, motor.odometer)
  will_last & (clear_until >= coil)
}

// This one is given the first sensor beyond the car's reach, and decides when to wake the car.
pub inline fn Fleet.schedule(edit self, car: CarId, is_clear: Bool, sensor: Length) {
  edit driver = @drivers[car]
  motor = driver.motor
  driver.sensor = sensor
  if sensor == no_sensor and is_clear {
    driver.wake = never_again
  } else if driver.reach - motor.odometer > 2 * motor.top_speed {
    @wake_at(car, motor.tick_at(driver.reach) - 1)
  } else {
    @park_or_write_script(car)
  }
}

inline fn Fleet.wake_at(edit self, car: CarId, tick: Ticks) {
  @drivers[car].wake = tick
  @wakes.add(@dial.instant(tick, car))
}

// A car can only be planned for one tick beyond its leader's plan, since each speed is chosen
// before any car moves.
fn Fleet.park_or_write_script(edit self, car: CarId) {
  Driver { leader, lead, coil, .. } = copy @drivers[car]
  motor = @drivers[car].motor
  now = motor.tick
  if motor.odometer == coil or motor.charge() == 0 { return @park(car, never_again) }

  ahead = @motor(leader, now)
  light = ahead.odometer + lead
  if light >= coil { return @write_script(car, longest_script, _ => coil) }

  known_until = if leader == car { now } else { @drivers[leader].wake }
  if light == motor.odometer {
    is_leader_still = ahead.odometer == ahead.limit
    @park(car, if is_leader_still { known_until.saturating_add(1) } else { now + 1 })
  } else {
    @follow(car, ahead, min(known_until - now, longest_script - 1) + 1)
  }

  @drivers[leader].follower = car
}

inline fn Fleet.follow(edit self, car: CarId, ahead: Motor, ticks: Ticks) {
  leader = @drivers[car].leader
  var light = ahead.odometer + @drivers[car].lead
  if @drivers[leader].has_script {
    script = copy @scripts[leader]
    speeds = script[ahead.tick - @drivers[leader].motor.tick..]
    @write_script(car, ticks, index => {
      if index > 0 { light += speeds[index - 1] }
      light
    })
  } else {
    var coasting = ahead.coasting()
    @write_script(car, ticks, _ => replace(edit light, light + coasting.next()))
  }
}

inline fn Fleet.write_script(edit self, car: CarId, ticks: Ticks, next_light: fn(Size) -> Length) {
  edit driver = @drivers[car]
  length = driver.motor.rehearse(edit @scripts[car][..ticks], driver.sensor, next_light)
  if length == 0 { panic("a car was past the tail light that it follows") }
  driver.has_script = true
  @wake_at(car, driver.motor.tick + length)
}

// Lets a car stand until a tick, or until it goes flat.
fn Fleet.park(edit self, car: CarId, until: Ticks) {
  edit motor = @drivers[car].motor
  motor.aim_at(motor.odometer)
  var wake = until
  if 0 < motor.charge() <= motor.standby * sweep_interval {
    wake = min(wake, motor.tick + motor.charge().ceil_div(motor.standby))
  }

  horizon = motor.tick + agenda.horizon
  if wake == never_again { @drivers[car].wake = wake } else { @wake_at(car, min(wake, horizon)) }
}

pub fn Fleet.has_follower(self, car: CarId) -> Bool { @drivers[car].follower is not none }

// Drops the plans that depend on a car's, and lists their cars, front first, to be planned again.
pub fn Fleet.drop_plans_behind(edit self, car: CarId, now: Ticks, edit dropped: List<CarId>) {
  var ahead = car
  while @drivers[ahead].follower.take() is some(follower) {
    @catch_up(follower, now)
    edit driver = @drivers[follower]
    driver.motor.aim_at(driver.coil)
    driver.wake = now
    dropped.push(follower)
    ahead = follower
  }
}

// An instant in the next tick in which a car has to be woken.
pub fn Fleet.next_wake(self) -> Instant { @wakes.first }

// Returns that car, to be caught up and planned, unless it has been planned again meanwhile.
pub inline fn Fleet.wake_next(edit self, now: Ticks) -> CarId? {
  car = @dial.car(@wakes.first)
  @wakes.remove_first()
  if @drivers[car].wake == now { car } else { none }
}

// Call this at the very end of the tick `next_sweep`.
pub fn Fleet.sweep(edit self) {
  for index in 0..@drivers.items.size { @wake_at(CarId(index), @next_sweep + 1) }
  @next_sweep += sweep_interval
}
