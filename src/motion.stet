// Moves all the cars, doing as little as it can. Like a motor, it knows nothing of wires.
//
// A car is left to glide for as far as nothing can hinder it, and is woken there to be planned
// again. If only its coil lies ahead, it's left to brake and stand too. It's moved a tick at a time
// only while it's close behind a moving car, is braking toward a sensor, or is about to go flat.
import hint
import ./agenda { Agenda, Dial, Instant }
import ./motor { Motor }
import ./town { CarId }
import ./units { Length, Ticks, never_again }

// Further than any car can see.
pub const far: Length = 1 << 40

// The reading of a car's next sensor while it has none to reach.
pub const no_sensor: Length = Int.max_value()

// A glide covers no more than this many ticks' worth of top speed. Gaining that speed can cost 63
// more, and the glide has to end within the agenda's horizon.
const longest_glide: Ticks = agenda.horizon - 66

// Every car is planned again this often, so a battery that will last that long needs no wake.
const sweep_interval: Ticks = 1 << 14

pub data Driver {
  motor: Motor,
  coil: Length,                // the reading at which the next live stop coil holds the car
  sensor: Length = no_sensor,  // the reading at which it trips the next sensor that isn't reported

  // The car may drive until its odometer is `lead` past that of the car whose tail light it last
  // saw. If that one has gone on, the coil is nearer, so there's no need to forget it.
  leader: CarId,
  lead: Length,

  // The end of its latest glide. It gets there whatever the controller does.
  reach: Length = 0,
  wake: Ticks = never_again,
  is_stepping: Bool = true,
  is_flat: Bool = false,
}

pub type Fleet {
  dial: Dial,
  pub readonly drivers: SideTable<CarId, Driver> = SideTable.new(),
  stepping: List<CarId> = [],
  wakes: Agenda,
  next_sweep: Ticks = sweep_interval,

  // No car has to be stepped until after this tick.
  pub readonly quiet_until: Ticks = 0,
}

pub fn Fleet.new(cars: Size) -> Fleet {
  dial = Dial.new(cars)
  Fleet { dial, wakes: Agenda.new(dial) }
}

// The car is handed back to be planned in the first tick.
pub fn Fleet.add(edit self, take motor: Motor, coil: Length, leader: CarId, lead: Length) {
  motor.aim_at(coil)
  @stepping.push(CarId(@drivers.items.size))
  @drivers.push(Driver { motor, coil, sensor: 0, leader, lead })
}

// A car's motor as it is at the end of the present tick.
pub fn Fleet.motor(self, car: CarId, now: Ticks) -> Motor {
  var motor = copy @drivers[car].motor
  motor.catch_up(now)
  motor
}

pub inline fn Fleet.catch_up(edit self, car: CarId, now: Ticks) {
  @drivers[car].motor.catch_up(now)
}

// The car has to be caught up before these two, and planned after them.
pub inline fn Fleet.release(edit self, car: CarId, coil: Length, leader: CarId, lead: Length) {
  edit driver = @drivers[car]
  driver.coil = coil
  driver.leader = leader
  driver.lead = lead
}

pub fn Fleet.set_battery(edit self, car: CarId, charge: Length, standby: Length) {
  @drivers[car].motor.set_battery(charge, standby)
  @drivers[car].is_flat = charge == 0
}

// How far the light ahead lets a car go in the tick after `now`. That's at least this far.
pub inline fn Fleet.least_light(self, car: CarId, now: Ticks) -> Length {
  leader = @drivers[@drivers[car].leader]
  max(leader.motor.odometer, min(leader.motor.line(now), leader.reach)) + @drivers[car].lead
}

// It's exactly this far.
pub fn Fleet.light(self, car: CarId, now: Ticks) -> Length {
  hint.no_inline()
  @motor(@drivers[car].leader, now).odometer + @drivers[car].lead
}

// The furthest reading from which a car is sure to have its clearance behind its leader. The leader
// is never behind where it last was, and keeps to its line until the end of its glide.
inline fn clear_of_leader(driver: Driver, leader: Driver) -> Length {
  motor = driver.motor
  lead = driver.lead - motor.clearance
  slack = min(leader.motor.line(motor.tick) + lead, driver.coil) - motor.odometer
  closing_speed = max(motor.top_speed - leader.motor.top_speed, 1)
  caught_up = motor.odometer + slack * motor.top_speed / closing_speed
  max(leader.motor.odometer + lead, min(leader.reach + lead, caught_up))
}

// Planning takes two calls. This one finds the reach of a car that has been caught up, given its
// `least_light`, and returns whether neither its leader nor its battery can hinder it before the
// next sweep.
pub inline fn Fleet.look_ahead(edit self, car: CarId, light: Length) -> Bool {
  coil = @drivers[car].coil
  clear_until = if light >= coil {
    coil
  } else {
    clear_of_leader(@drivers[car], @drivers[@drivers[car].leader])
  }

  edit driver = @drivers[car]
  driver.motor.aim_at(coil)
  motor = driver.motor
  furthest = motor.odometer + motor.top_speed * longest_glide
  var last_start = min(min(clear_until, coil - motor.clearance), furthest)
  will_last = motor.flat_at - coil > motor.standby * sweep_interval
  if not will_last {
    last_start = min(last_start, motor.flat_at - motor.top_speed - 1)
  }

  driver.reach = max(last_start + 1, motor.odometer)
  will_last & (clear_until >= coil)
}

// This one is given the first sensor beyond the car's reach, and decides when to see to it again.
// It returns true if the car is held behind another, and won't move until it's `restart`ed.
pub inline fn Fleet.schedule(edit self, car: CarId, is_clear: Bool, sensor: Length) -> Bool {
  edit driver = @drivers[car]
  motor = driver.motor
  driver.sensor = sensor
  driver.wake = never_again
  if sensor == no_sensor and is_clear { return false }

  if driver.reach - motor.odometer > 2 * motor.top_speed {
    @wake_at(car, motor.tick_at(driver.reach) - 1)
    return false
  }

  @park_or_step(car)
}

inline fn Fleet.wake_at(edit self, car: CarId, tick: Ticks) {
  @drivers[car].wake = tick
  @wakes.add(@dial.instant(tick, car))
}

// Whether a car has closed right up to one that won't move until it's admitted or restarted.
fn is_held(driver: Driver, leader: Motor) -> Bool {
  leader.odometer == leader.limit and driver.motor.odometer == leader.odometer + driver.lead
}

fn Fleet.park_or_step(edit self, car: CarId) -> Bool {
  driver = @drivers[car]
  motor = copy driver.motor
  charge = motor.charge()
  is_behind_another = is_held(driver, @drivers[driver.leader].motor)
  is_still = is_behind_another or motor.odometer == driver.coil or charge == 0
  if not is_still or 0 < charge <= motor.standby {
    @start_stepping(car)
    return false
  }

  @drivers[car].motor.aim_at(motor.odometer)
  if 0 < charge <= motor.standby * sweep_interval {
    @wake_at(car, motor.tick + min((charge - 1) / motor.standby, agenda.horizon))
  }

  is_behind_another
}

fn Fleet.start_stepping(edit self, car: CarId) {
  if not replace(edit @drivers[car].is_stepping, true) { @stepping.push(car) }
  @quiet_until = @drivers[car].motor.tick
}

// Lets a car that may be held follow the one ahead again.
pub fn Fleet.restart(edit self, car: CarId, now: Ticks) {
  edit driver = @drivers[car]
  if driver.motor.limit == driver.coil { return }
  driver.motor.catch_up(now)
  driver.motor.aim_at(driver.coil)
  @start_stepping(car)
}

// An instant in the next tick in which a car has to be woken.
pub fn Fleet.next_wake(self) -> Instant { @wakes.first }

// Catches that car up and returns it to be planned, unless it has been planned again meanwhile.
pub inline fn Fleet.wake_next(edit self) -> CarId? {
  (now, car) = (@dial.tick(@wakes.first), @dial.car(@wakes.first))
  @wakes.remove_first()
  if @drivers[car].wake != now { return none }
  @catch_up(car, now)
  car
}

// Runs the ticks after `quiet_until`, up to `end` or until a car has to be planned, and returns the
// last of them. It lists the cars to be planned, which include any that has reached its sensor, and
// those that have just gone flat. No car can be due to wake before `end`.
pub fn Fleet.step(
  edit self,
  end: Ticks,
  edit to_plan: List<CarId>,
  edit gone_flat: List<CarId>,
) -> Ticks {
  last = min(end, @next_sweep)
  var now = @quiet_until
  loop {
    now += 1
    var has_car_to_plan = false
    for car in @stepping {
      if not step_car(edit @drivers.items, Int(car), now) { has_car_to_plan = true }
    }

    if has_car_to_plan { @sort_out(edit to_plan, edit gone_flat) }
    if has_car_to_plan or now >= last { break }
  }

  if now == @next_sweep { @sweep() }
  @quiet_until = if @stepping.is_empty() { @next_sweep - 1 } else { now }
  now
}

// Returns whether the car has to go on stepping. It goes by where its leader was before the tick,
// so the order of the cars makes no difference.
inline fn step_car(edit drivers: [Driver], car: Int, now: Ticks) -> Bool {
  edit leader = drivers[Int(drivers[car].leader)].motor
  var leader_was_at = leader.odometer
  if leader.tick == now {
    leader_was_at -= leader.speed
  } else if leader.tick < now - 1 {
    // After the first time, it's only a tick behind.
    if leader.tick == now - 2 {
      leader.step(leader.limit)
    } else {
      leader.catch_up_in_stages(now - 1)
    }

    leader_was_at = leader.odometer
  }

  leader_limit = leader.limit
  edit driver = drivers[car]
  edit motor = driver.motor
  light = leader_was_at + driver.lead
  motor.step(light)

  room = min(light, driver.coil) - motor.odometer
  is_done = motor.odometer >= driver.sensor
    or motor.charge() == 0
    or room > motor.clearance + 4 * motor.top_speed
    or (light >= driver.coil and driver.sensor == no_sensor)
    or (room == 0 and leader_was_at == leader_limit)
  if is_done { driver.is_stepping = false }
  not is_done
}

fn Fleet.sort_out(edit self, edit to_plan: List<CarId>, edit gone_flat: List<CarId>) {
  hint.no_inline()
  @stepping.retain(car => {
    edit driver = @drivers[car]
    if driver.is_stepping { return true }
    to_plan.push(car)
    if driver.motor.charge() == 0 and not replace(edit driver.is_flat, true) { gone_flat.push(car) }
    false
  })
}

fn Fleet.sweep(edit self) {
  hint.no_inline()
  for index in 0..@drivers.items.size { @wake_at(CarId(index), @next_sweep) }
  @next_sweep += sweep_interval
}
