// Plans each car's movement ahead, and wakes the car when its plan runs out. Like a motor, it knows
// nothing of wires.
//
// A car is left to glide for as far as nothing can hinder it. If only its coil lies ahead, it's
// left to brake and stand too. One that's close behind another, is braking toward a sensor, or is
// about to go flat gets a script. A script assumes that no car ahead will be admitted, and is
// written again if one is.
part proofs/motion

import ./agenda { Agenda, Dial }
import ./motor { Motor, Pace, glide_is_steady }
import ./plan { Light, Plan, ScriptTicks, longest_script }
import ./town { CarId }
import ./units { Length, Ticks, never_again }

// Further than any car can see.
pub const far: Length = 1 << 40

// The reading of a car's next sensor while it has none to reach.
pub const nothing_to_trip: Length = Int.max_value()

// A glide covers no more than this many ticks' worth of top speed. Gaining that speed can cost 63
// more, and the glide should end within the agenda's horizon.
const longest_glide: Ticks = agenda.horizon - 66

// Every car is planned again this often, so a battery that will last that long needs no wake.
const sweep_interval: Ticks = 1 << 14

pub data Driver {
  coil: Length,  // the reading at which the next live stop coil holds the car

  // The reading at which it trips the next sensor that isn't reported.
  sensor: Length = nothing_to_trip,

  // The car may drive until its odometer is `lead` past that of the car whose tail light it last
  // saw. If that one has gone on, the coil is nearer, so there's no need to forget it.
  leader: CarId,
  lead: Length,

  // The car behind, if that one's plan depends on this one's.
  follower: CarId? = none,

  // Its plan holds up to and including this tick.
  wake: Ticks,
  plan: Plan,
}

pub type Fleet {
  dial: Dial,
  pub readonly now: Ticks = 0,
  pub readonly drivers: SideTable<CarId, Driver> = SideTable.new(),
  wakes: Agenda,
  pub readonly next_sweep: Ticks = sweep_interval,
}
  claim are_safe(@drivers.items, @now)
  claim @wakes.suits(@dial) and @dial.has_room_for(@drivers.items.size) and @now >= 0

  // No plan has run out. A car is sure to be woken in time, unless it's being seen to now.
  claim every car, driver in @drivers.items { driver.wake == @now or @is_booked(car) }

  // No change holds a car back from where it was sure to get.
  claim every method { @keeps_promises_of(old self) }

pub spec fn Fleet.has(self, car: CarId) -> Bool { Int(car) < @drivers.items.size }

// The reading of a car's odometer at the end of the present tick.
pub spec fn Fleet.position(self, car: CarId) -> Length {
  require @has(car)

  @drivers[car].plan.position(@now)
}

// No car is ever past a live coil, or the tail light that it follows.
pub proof fn no_car_is_past_its_light(fleet: Fleet, car: CarId) {
  require fleet.has(car)

  spec driver = fleet.drivers[car]
  claim fleet.position(car) <= driver.coil
  claim fleet.has(driver.leader)
    and fleet.position(car) <= fleet.position(driver.leader) + driver.lead

  is_behind_at_present(fleet.drivers.items, Int(car), fleet.now)
}

// Whether a car is sure to have got to a reading by the end of a tick, whatever the controller
// does.
pub spec fn Fleet.will_reach(self, car: CarId, reading: Length, tick: Ticks) -> Bool {
  @has(car) and every later in max(tick, @now)..=never_again {
    @drivers[car].plan.least(@now, later) >= reading
  }
}

pub spec fn Fleet.keeps_promises_of(self, earlier: Fleet) -> Bool {
  @now >= earlier.now
    and @drivers.items.size >= earlier.drivers.items.size
    and every car, was in earlier.drivers.items {
      promises_as_much(@drivers.items[car].plan, @now, was.plan, earlier.now)
    }
}

// A car that was sure to get somewhere does, however it has been planned since.
pub proof fn promises_come_true(
  earlier: Fleet,
  fleet: Fleet,
  car: CarId,
  reading: Length,
  tick: Ticks,
) {
  require earlier.will_reach(car, reading, tick),
    fleet.keeps_promises_of(earlier),
    tick <= fleet.now
  claim fleet.position(car) >= reading

  plan.keeps_its_promise(fleet.drivers[car].plan, fleet.now)
}

// Where a car is, and what it sees.
pub spec data Stance { position: Length, coil: Length, leader: CarId, lead: Length }

spec fn Driver.stance(self, now: Ticks) -> Stance {
  Stance { position: @plan.position(now), coil: @coil, leader: @leader, lead: @lead }
}

pub spec fn Fleet.stances(self) -> [Stance] { @drivers.items.map(driver => driver.stance(@now)) }

pub spec fn Fleet.stands_as(self, other: Fleet) -> Bool {
  @now == other.now and @stances() == other.stances()
}

// Whether a car is in the agenda for the last tick of its plan, if it has one.
pub spec fn Fleet.is_booked(self, car: Int) -> Bool {
  require 0 <= car < @drivers.items.size

  wake = @drivers.items[car].wake
  wake == never_again or (@now <= wake <= @now + agenda.horizon and @wakes.holds(@dial, wake, car))
}

pub spec fn Fleet.is_all_booked(self) -> Bool {
  every car in 0..@drivers.items.size { @is_booked(car) }
}

// Whether every car but one is still booked, if it was in an earlier state.
pub spec fn Fleet.books_all_but(self, car: CarId, earlier: Fleet) -> Bool {
  @drivers.items.size >= earlier.drivers.items.size
    and every other in 0..earlier.drivers.items.size {
      other == Int(car) or not earlier.is_booked(other) or @is_booked(other)
    }
}

// Whether a car has been given a plan, and no other has lost its booking.
pub spec fn Fleet.has_booked(self, car: CarId, earlier: Fleet) -> Bool {
  @has(car) and @is_booked(Int(car)) and @books_all_but(car, earlier)
}

// Whether the only cars that have lost their bookings are one, and those in a list.
pub spec fn Fleet.has_dropped(self, car: CarId, dropped: [CarId], earlier: Fleet) -> Bool {
  @drivers.items.size == earlier.drivers.items.size and every other in 0..@drivers.items.size {
    other == Int(car)
      or not earlier.is_booked(other)
      or @is_booked(other)
      or any each in dropped { Int(each) == other }
  }
}

// Whether a car has been caught up, and is waiting for a new plan.
pub spec fn Fleet.is_unplanned(self, car: CarId) -> Bool {
  @has(car) and @drivers[car].wake == @now and @drivers[car].plan.is_caught_up(@now)
}

pub fn Fleet.new(cars: Size) -> Fleet {
  claim result.now == 0 and result.drivers.items.size == 0

  dial = Dial.new(cars)
  var fleet = Fleet { dial, wakes: Agenda.new(dial) }
  fleet.drivers.items.reserve(cars)
  fleet
}

// The car's leader has to have been added, unless it's the car itself. Call `wake_all` after the
// last.
pub fn Fleet.add(edit self, take motor: Motor, coil: Length, leader: CarId, lead: Length) {
  require motor.tick == @now, motor.odometer == 0, motor.limit == 0, coil >= 0
  require Int(leader) <= @drivers.items.size, lead >= 0
  claim @has_booked(CarId(old @drivers.items.size), old self)
  claim @now == old @now
  claim @stances() == (old self).stances() + [Stance { position: 0, coil, leader, lead }]

  car = CarId(@drivers.items.size)
  if not @dial.has_instants_for(car) { panic("a fleet is made for its number of cars") }
  spec before = @drivers.items
  @drivers.push(Driver { plan: Plan.new(motor), coil, sensor: 0, leader, lead, wake: @now })
  proof adding_is_safe(before, @drivers.items, @now)
  @glide(car, reach: 0)
  @park_or_write_script(car)
}

// The clock can't pass a tick in which a car has to be woken.
pub inline fn Fleet.move_on_to(edit self, now: Ticks) {
  require now >= @now
  proved require @is_all_booked() and now <= @next_wake()
  claim @is_all_booked() and @next_wake() == (old self).next_wake()
  claim @now == now and @drivers == old @drivers
  claim every driver in @drivers.items {
    driver.plan.position(old @now) <= driver.plan.position(now)
  } by {
    plan.never_backs_up(driver.plan, old @now, now)
  }

  prove every car, driver in @drivers.items { driver.wake >= now } by {
    if driver.wake != never_again { agenda.first_is_no_later(@wakes, @dial, driver.wake, car) }
  }

  proof time_can_pass(@drivers.items, @now, now)
  @now = now
}

// A car's motor as it is at the end of the present tick. All that's known of a car comes from here.
pub fn Fleet.motor(self, car: CarId) -> Motor {
  claim @has(car) and result.odometer == @position(car)
  claim result.odometer <= @drivers[car].coil
  claim result.odometer <= @position(@drivers[car].leader) + @drivers[car].lead

  driver = @drivers[car]
  proof no_car_is_past_its_light(self, car)
  driver.plan.motor_at(@now)
}

// A car is at least this far on. It's quicker than `motor`.
pub inline fn Fleet.least_odometer(self, car: CarId) -> Length {
  claim @has(car) and result <= @position(car)

  @drivers[car].plan.least_odometer(@now)
}

pub inline fn Fleet.has_reached(self, car: CarId, reading: Length) -> Bool {
  claim @has(car) and result == (@position(car) >= reading)

  @least_odometer(car) >= reading or @motor(car).odometer >= reading
}

// How far the light ahead lets a car go in the next tick. That's at least this far.
pub inline fn Fleet.least_light(self, car: CarId) -> Length {
  claim @has(car) and result <= @position(@drivers[car].leader) + @drivers[car].lead

  @least_odometer(@drivers[car].leader) + @drivers[car].lead
}

// It's exactly this far.
pub fn Fleet.light(self, car: CarId) -> Length {
  @motor(@drivers[car].leader).odometer + @drivers[car].lead
}

// Catches a car up to be planned, if its plan ends in this tick.
pub inline fn Fleet.catch_up_if_due(edit self, car: CarId) -> Bool {
  claim if result { @books_all_but(car, old self) } else { @has_booked(car, old self) }
  claim @stands_as(old self) and (not result or @is_unplanned(car))

  if @drivers[car].wake != @now { return false }
  @catch_up(car)
  true
}

// Catches a car up to be planned, though its plan may have time to run. The cars whose plans depend
// on that one are made due too, and listed front first.
pub inline fn Fleet.interrupt(edit self, car: CarId, edit dropped: List<CarId>) {
  claim @has_dropped(car, dropped, old self)
  claim @stands_as(old self) and @is_unplanned(car)

  if @drivers[car].follower is not none { @drop_plans_behind(car, edit dropped) }
  @catch_up(car)
}

inline fn Fleet.catch_up(edit self, car: CarId) {
  proved require @has(car) and @drivers[car].wake >= @now
  proved require @drivers[car].wake == @now or @drivers[car].follower is none
  claim @books_all_but(car, old self)
  claim @stands_as(old self) and @is_unplanned(car)

  spec before = @drivers.items
  edit driver = @drivers[car]
  driver.plan.catch_up(@now)
  driver.wake = @now
  proof catching_up_is_safe(before, @drivers.items, Int(car), @now)
}

fn Fleet.drop_plans_behind(edit self, car: CarId, edit dropped: List<CarId>) {
  proved require @has(car)
  claim @has_dropped(car, dropped, old self)
  claim @stands_as(old self) and @drivers[car].follower is none

  var next = car
  loop {
    // Only `next` may be relying on a plan that has been dropped.
    invariant are_safe_but_for(@drivers.items, Int(next), @now)
    invariant every at, driver in @drivers.items { driver.wake == @now or @is_booked(at) }

    spec before = @drivers.items
    edit driver = @drivers[next]
    driver.wake = @now
    follower = driver.follower.take()
    proof dropping_is_safe(before, @drivers.items, Int(next), @now)
    next = follower else return
    dropped.push(next)
  }
}

// Gives a car a later coil, and the light that it will see beyond the present one.
pub inline fn Fleet.release(edit self, car: CarId, coil: Length, leader: CarId, lead: Length) {
  proved require @is_unplanned(car) and @has(leader)
  proved require @drivers[car].coil <= min(coil, @position(leader) + lead)
  claim @books_all_but(car, old self)
  claim @now == old @now and @is_unplanned(car)
  claim @drivers.items == (old @drivers.items).with_item_at(Int(car), Driver {
    ..(old @drivers)[car],
    coil,
    leader,
    lead,
  })

  spec before = @drivers.items
  edit driver = @drivers[car]
  driver.coil = coil
  driver.leader = leader
  driver.lead = lead
  proof releasing_is_safe(before, @drivers.items, Int(car), @now)
}

pub fn Fleet.set_battery(edit self, car: CarId, charge: Length, standby: Pace) {
  proved require @is_unplanned(car)
  claim @books_all_but(car, old self)
  claim @stands_as(old self) and @is_unplanned(car)

  spec before = @drivers.items
  @drivers[car].plan.set_battery(charge, standby)
  proof catching_up_is_safe(before, @drivers.items, Int(car), @now)
}

// The furthest reading from which a car is sure to have its clearance behind its leader. The leader
// is never behind where it last was, and keeps to its line until the end of its glide.
inline fn clear_of_leader(driver: Driver, ahead: Plan) -> Length {
  spec now = driver.plan.motor.tick
  proved require ahead.motor.tick <= now
  claim result < driver.plan.motor.odometer
    or can_glide(driver.plan.motor, result + driver.plan.motor.top_speed, ahead, driver.lead, now)

  motor = driver.plan.motor
  lead = driver.lead - motor.clearance
  slack = min(ahead.motor.line(motor.tick) + lead, driver.coil) - motor.odometer
  closing_speed = max(motor.top_speed - ahead.motor.top_speed, 1)
  distance = slack * motor.top_speed / closing_speed
  clear_until = max(ahead.motor.odometer + lead, min(ahead.reach + lead, motor.odometer + distance))
  proof if clear_until >= motor.odometer {
    closes_up_no_sooner(motor, ahead, driver.lead, slack, closing_speed, distance, clear_until)
  }

  clear_until
}

// Whether a car's leader can't hinder it before its coil.
pub spec fn Fleet.is_clear(self, car: CarId) -> Bool {
  require @has(car)

  driver = @drivers[car]
  can_glide(driver.plan.motor, driver.coil, @drivers[driver.leader].plan, driver.lead, @now)
}

// Planning takes two calls. This one finds the reach of a car that has been caught up, given its
// `least_light`, and returns whether neither its leader nor its battery can hinder it before the
// next sweep.
pub inline fn Fleet.look_ahead(edit self, car: CarId, light: Length) -> Bool {
  proved require @is_unplanned(car)
  proved require light <= @position(@drivers[car].leader) + @drivers[car].lead
  claim @books_all_but(car, old self)
  claim @stands_as(old self) and @is_unplanned(car) and (not result or @is_clear(car))

  driver = @drivers[car]
  (coil, motor) = (driver.coil, driver.plan.motor)
  spec ahead = @drivers[driver.leader].plan
  clear_until = if light >= coil {
    coil
  } else {
    clear_of_leader(driver, @drivers[driver.leader].plan)
  }

  spec bound = min(coil, clear_until + motor.top_speed)
  prove if clear_until >= motor.odometer { can_glide(motor, bound, ahead, driver.lead, @now) }

  furthest = motor.odometer + motor.top_speed * longest_glide
  var last_start = min(min(clear_until, coil - motor.clearance), furthest)
  will_last = motor.flat_at - coil > motor.standby * sweep_interval
  if not will_last {
    last_start = min(last_start, motor.flat_at - motor.top_speed - 1)
  }

  // A script is quicker than a glide of a tick or two, so none so short is promised.
  is_worthwhile = last_start - motor.odometer >= 2 * motor.top_speed
  reach = if is_worthwhile { last_start + 1 } else { motor.odometer }

  @glide(car, reach)
  will_last & (clear_until >= coil)
}

// Aims a car at its coil, and promises that it will glide as far as `reach`.
inline fn Fleet.glide(edit self, car: CarId, reach: Length) {
  spec was = (old @drivers)[car]
  spec motor = was.plan.motor
  proved require @is_unplanned(car)
  proved require reach <= motor.odometer
    or (reach - 1 + motor.clearance <= was.coil
      and can_glide(motor, reach - 1 + motor.top_speed, @drivers[was.leader].plan, was.lead, @now))
  claim @books_all_but(car, old self)
  claim @stands_as(old self) and @is_unplanned(car)
  claim if (old self).is_clear(car) { @is_clear(car) }

  spec before = @drivers.items
  edit driver = @drivers[car]
  driver.plan.glide(driver.coil, reach)
  proof gliding_is_safe(before, @drivers.items, Int(car), @now)
}

// This one is given the first sensor beyond the car's reach, and decides when to wake the car.
pub inline fn Fleet.schedule(edit self, car: CarId, is_clear: Bool, sensor: Length) {
  proved require @is_unplanned(car) and (not is_clear or @is_clear(car))
  claim @has_booked(car, old self)
  claim @stands_as(old self)

  @drivers[car].sensor = sensor
  Plan { motor, reach, .. } = @drivers[car].plan
  spec ahead = @drivers[@drivers[car].leader].plan
  if sensor == nothing_to_trip and is_clear {
    proof glide_stays_behind(@drivers[car], @drivers[car].coil, never_again, ahead, @now)
    @leave_until(car, never_again)
  } else if reach > motor.odometer {
    arrival = motor.tick_at(reach)
    wake = min(arrival, @now + agenda.horizon)
    proof glide_is_steady(motor, wake - 1, arrival - 1)
    proof glide_stays_behind(@drivers[car], reach - 1 + motor.top_speed, wake, ahead, @now)
    @leave_until(car, wake)
  } else {
    @park_or_write_script(car)
  }
}

// Leaves a car to its plan until a tick.
inline fn Fleet.leave_until(edit self, car: CarId, tick: Ticks) {
  proved require @has(car) and @drivers[car].wake == @now and tick >= @now
  proved require tick == never_again or tick <= @now + agenda.horizon
  proved require stays_behind_until(@drivers.items, Int(car), tick, @now)
  claim @has_booked(car, old self)
  claim @now == old @now
  claim @drivers.items
    == (old @drivers.items).with_item_at(Int(car), Driver { ..(old @drivers)[car], wake: tick })

  spec before = @drivers.items
  @drivers[car].wake = tick
  if tick != never_again { add_wake(edit @wakes, @dial, tick, car) }
  proof leaving_is_safe(before, @drivers.items, Int(car), @now)
}

// A car can only be planned for one tick beyond its leader's plan, since each speed is chosen
// before any car moves.
fn Fleet.park_or_write_script(edit self, car: CarId) {
  proved require @is_unplanned(car)
    and @drivers[car].plan.reach <= @drivers[car].plan.motor.odometer
  claim @has_booked(car, old self)
  claim @stands_as(old self)

  (leader, lead, coil) = (@drivers[car].leader, @drivers[car].lead, @drivers[car].coil)
  odometer = @drivers[car].plan.motor.odometer
  if odometer == coil or @drivers[car].plan.motor.charge() == 0 { return @park(car, never_again) }

  ahead = @drivers[leader].plan.motor_at(@now)
  light = ahead.odometer + lead
  if light >= coil { return @write_script(car, ahead, longest_script) }

  known = @rely_on_leader(car, ahead.odometer)
  if light == odometer {
    is_leader_still = ahead.odometer == ahead.limit
    @park(car, if is_leader_still { known.saturating_add(1) } else { @now + 1 })
  } else {
    @write_script(car, ahead, min(known - @now, longest_script - 1) + 1)
  }
}

// Makes a car its leader's follower, and returns the last tick of the leader's plan that it can
// rely on. In a town, only one car at a time is close behind another. Here, a second one would be
// planned a tick at a time, as is a car that's behind itself.
inline fn Fleet.rely_on_leader(edit self, car: CarId, leader_odometer: Length) -> Ticks {
  spec leader_id = (old @drivers)[car].leader
  proved require @is_unplanned(car) and leader_odometer == @position(leader_id)
  claim @books_all_but(car, old self)
  claim @stands_as(old self) and @is_unplanned(car)
  claim every at, driver in @drivers.items { driver.plan == (old @drivers.items)[at].plan }
  claim @now <= result <= known_until(@drivers[leader_id], Int(car), @now)

  leader = @drivers[car].leader
  if leader == car { return @now }
  if @drivers[leader].follower is some(other) and other != car {
    rival = @drivers[other]
    if rival.leader == leader and rival.coil > leader_odometer + rival.lead { return @now }
  }

  spec before = @drivers.items
  @drivers[leader].follower = car
  proof linking_is_safe(before, @drivers.items, Int(leader), @now)
  max(@drivers[leader].wake, @now)
}

inline fn Fleet.write_script(edit self, car: CarId, ahead: Motor, ticks: ScriptTicks) {
  spec was = (old @drivers)[car]
  spec leader = (old @drivers)[was.leader]
  proved require @is_unplanned(car) and was.plan.reach <= was.plan.motor.odometer
  proved require leader.plan.has_motor(ahead, @now)
  proved require ahead.odometer + was.lead >= was.coil
    or @now + ticks - 1 <= known_until(leader, Int(car), @now)
  claim @has_booked(car, old self)
  claim @stands_as(old self)

  driver = @drivers[car]
  light = Light { plan: @drivers[driver.leader].plan, motor: ahead, lead: driver.lead }
  script = driver.plan.rehearse(light, ticks, driver.sensor)
  if script.ticks == 0 { panic("a car with room ahead moves") }

  wake = @now + script.ticks
  spec before = @drivers.items
  @drivers[car].plan.follow(script)
  proof script_is_safe(before, @drivers.items, Int(car), @now)
  @leave_until(car, wake)
}

// Lets a car stand until a tick, or until it goes flat.
fn Fleet.park(edit self, car: CarId, until: Ticks) {
  proved require @is_unplanned(car)
    and @drivers[car].plan.reach <= @drivers[car].plan.motor.odometer
  proved require until > @now or until == never_again
  claim @has_booked(car, old self)
  claim @stands_as(old self)

  spec before = @drivers.items
  @drivers[car].plan.park()
  proof catching_up_is_safe(before, @drivers.items, Int(car), @now)

  motor = @drivers[car].plan.motor
  var wake = until
  if 0 < motor.charge() <= motor.standby * sweep_interval {
    wake = min(wake, @now + motor.charge().ceil_div(motor.standby))
  }

  if wake != never_again { wake = min(wake, @now + agenda.horizon) }
  proof standing_is_safe(@drivers.items, Int(car), wake, @now)
  @leave_until(car, wake)
}

inline fn add_wake(edit wakes: Agenda, dial: Dial, tick: Ticks, car: CarId) {
  claim wakes.holds(dial, tick, Int(car)) and wakes.suits(dial) == (old wakes).suits(dial)
  claim every wake: Ticks {
    every other: Size {
      if (old wakes).holds(dial, wake, other) { wakes.holds(dial, wake, other) }
    }
  }

  wakes.add(dial.instant(tick, car))
}

// The next tick in which a car has to be woken.
pub fn Fleet.next_wake(self) -> Ticks { @dial.tick(@wakes.first) }

// Returns that car. It isn't due if it has been planned again meanwhile.
pub inline fn Fleet.wake_next(edit self) -> CarId {
  proved require @now == @next_wake()
  claim @now == old @now and @drivers == old @drivers and @books_all_but(result, old self)

  car = @dial.car(@wakes.first)
  @wakes.remove_first()
  prove every at, driver in @drivers.items {
    if (old self).is_booked(at)
        and driver.wake != never_again
        and (at != Int(car) or driver.wake != @now) {
      @wakes.holds(@dial, driver.wake, at)
    }
  } by {
    agenda.removing_keeps(old @wakes, @wakes, @dial, driver.wake, at)
  }

  car
}

// Call this at the very end of the tick `next_sweep`.
pub fn Fleet.sweep(edit self) {
  claim if (old self).is_all_booked() { @is_all_booked() }
  claim @stands_as(old self)

  @wake_all()
  @next_sweep += sweep_interval
}

// Has every car woken in the next tick.
pub fn Fleet.wake_all(edit self) {
  claim if (old self).is_all_booked() { @is_all_booked() }
  claim @stands_as(old self)

  spec before = @drivers.items
  for index in 0..@drivers.items.size {
    edit driver = @drivers.items[index]
    driver.wake = min(driver.wake, @now + 1)
    add_wake(edit @wakes, @dial, @now + 1, CarId(index))
  }

  proof waking_is_safe(before, @drivers.items, @now)
}
