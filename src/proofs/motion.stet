// Why no car is ever past its light. Each plan is safe against the least that the car ahead may do,
// and no new plan does less than was promised. There's a lemma for each kind of change to a fleet.
part of motion

// Whether a glide, as far as `bound`, is behind all that the car ahead has promised.
pub spec fn can_glide(motor: Motor, bound: Length, ahead: Plan, lead: Length, now: Ticks) -> Bool {
  opaque
  every tick in now..=never_again {
    min(motor.glide(tick), bound) <= ahead.least(now, tick) + lead
  }
}

// Whether a plan is behind another until a tick, if that one is only followed until `known`.
spec fn stays_behind(
  own: Plan,
  until: Ticks,
  ahead: Plan,
  known: Ticks,
  lead: Length,
  now: Ticks,
) -> Bool {
  opaque
  every tick in now..=until { own.position(tick) <= ahead.least(known, tick) + lead }
}

spec fn promises_as_much(own: Plan, now: Ticks, was: Plan, then: Ticks) -> Bool {
  every tick in now..=never_again { own.least(now, tick) >= was.least(then, tick) }
}

// The last tick of a leader's plan that a car can rely on.
spec fn known_until(leader: Driver, car: Int, now: Ticks) -> Ticks {
  if leader.follower is some(follower) and Int(follower) == car {
    max(leader.wake, now)
  } else {
    now
  }
}

spec fn are_sound(drivers: [Driver], now: Ticks) -> Bool {
  every driver in drivers {
    Int(driver.leader) < drivers.size
      and (if driver.follower is some(follower) { Int(follower) < drivers.size })
      and driver.plan.motor.tick <= now
      and driver.plan.motor.limit <= driver.coil
  }
}

spec fn stays_behind_until(drivers: [Driver], car: Int, until: Ticks, now: Ticks) -> Bool {
  require 0 <= car < drivers.size, are_sound(drivers, now)

  driver = drivers[car]
  leader = drivers[Int(driver.leader)]
  stays_behind(driver.plan, until, leader.plan, known_until(leader, car, now), driver.lead, now)
}

spec fn can_keep_promise(drivers: [Driver], car: Int, now: Ticks) -> Bool {
  require 0 <= car < drivers.size, are_sound(drivers, now)

  driver = drivers[car]
  Plan { motor, reach, .. } = driver.plan
  reach <= motor.odometer
    or can_glide(
      motor,
      reach - 1 + motor.top_speed,
      drivers[Int(driver.leader)].plan,
      driver.lead,
      now,
    )
}

spec fn is_safe(drivers: [Driver], car: Int, now: Ticks) -> Bool {
  require 0 <= car < drivers.size, are_sound(drivers, now)

  stays_behind_until(drivers, car, drivers[car].wake, now) and can_keep_promise(drivers, car, now)
}

spec fn are_safe(drivers: [Driver], now: Ticks) -> Bool {
  opaque
  are_sound(drivers, now) and every car in 0..drivers.size { is_safe(drivers, car, now) }
}

// One car's plan may only be safe up to the present.
spec fn are_safe_but_for(drivers: [Driver], dropped: Int, now: Ticks) -> Bool {
  are_sound(drivers, now) and every car, driver in drivers {
    until = if car == dropped { min(driver.wake, now) } else { driver.wake }
    stays_behind_until(drivers, car, until, now) and can_keep_promise(drivers, car, now)
  }
}

// Whether only one driver differs.
spec fn differ_at(before: [Driver], after: [Driver], car: Int) -> Bool {
  0 <= car < before.size == after.size
    and every other in 0..before.size { other == car or after[other] == before[other] }
}

spec fn Driver.woken_by(self, tick: Ticks) -> Driver {
  Driver { ..self, wake: if @wake > tick and tick >= Int.min_value() { tick } else { @wake } }
}

// A car gets to each reading within its reach by the time that its glide does.
pub proof fn glide_will_reach(
  fleet: Fleet,
  car: CarId,
  reading: Length,
  tick: Ticks,
  until: Ticks,
) {
  spec own = fleet.drivers[car].plan

  require fleet.is_unplanned(car), reading <= own.reach, tick <= until
  require (tick >= fleet.now and own.motor.glide(tick) >= reading)
    or own.motor.line_at(tick) >= reading

  claim fleet.will_reach(car, reading, until)

  prove every later in max(until, fleet.now)..=never_again {
    own.motor.glide(later) >= reading
  } by {
    if tick >= fleet.now { motor.glide_is_steady(own.motor, tick, later) }
  }
}

// Lemmas about two cars.

proof fn closing_takes_time(
  top: Int,
  ahead_top: Int,
  closing: Int,
  slack: Int,
  distance: Int,
  ticks: Int,
) {
  require ticks >= 0, ahead_top > 0, 1 <= closing <= top, closing >= top - ahead_top
  require slack >= 0, distance * closing <= slack * top < (distance + 1) * closing
  claim min(top * ticks, distance + top) <= slack + ahead_top * ticks + top

  if (ticks - 1) * closing > slack { mul_monotonic(top, closing + ahead_top, slack) }
}

proof fn closes_up_no_sooner(
  own: Motor,
  ahead: Plan,
  lead: Length,
  slack: Length,
  closing: Int,
  distance: Length,
  clear_until: Length,
) {
  spec now = own.tick

  require ahead.motor.tick <= now, closing == max(own.top_speed - ahead.motor.top_speed, 1)
  require own.odometer + slack + own.clearance <= ahead.motor.line_at(now) + lead
  require distance == slack * own.top_speed / closing, clear_until >= own.odometer
  require clear_until + own.clearance
    <= max(ahead.motor.odometer, min(ahead.reach, own.odometer + distance + own.clearance - lead))
      + lead

  claim can_glide(own, clear_until + own.top_speed, ahead, lead, now)

  plan.never_backs_up(ahead, now, now)
  if clear_until + own.clearance > ahead.motor.odometer + lead {
    prove every tick in now..=never_again {
      min(own.glide(tick), clear_until + own.top_speed) <= ahead.least(now, tick) + lead
    } by {
      closing_takes_time(own.top_speed, ahead.motor.top_speed, closing, slack, distance, tick - now)
      motor.glide_is_steady(own, now, tick)
    }
  }
}

proof fn glide_stays_behind(driver: Driver, bound: Length, until: Ticks, ahead: Plan, now: Ticks) {
  spec own = driver.plan.motor

  require driver.plan.is_caught_up(now), can_glide(own, bound, ahead, driver.lead, now)
  require until <= never_again
  require own.limit <= bound or (until > now and own.glide(until - 1) + own.top_speed <= bound)

  claim every known in now..=never_again {
    stays_behind(driver.plan, until, ahead, known, driver.lead, now)
  } by {
    prove every tick in now..=until {
      driver.plan.position(tick) <= ahead.least(known, tick) + driver.lead
    } by {
      motor.never_beats_glide(own, tick)
      if until > now { motor.glide_is_steady(own, tick, until) }

      plan.least_grows(ahead, now, known, tick)
    }
  }
}

// A plan stays safe if it's cut short, or if more is known of the one ahead.
proof fn stays_behind_for_less(
  own: Plan,
  until: Ticks,
  shorter: Ticks,
  ahead: Plan,
  known: Ticks,
  other_known: Ticks,
  lead: Length,
  now: Ticks,
) {
  require stays_behind(own, until, ahead, known, lead, now)
  require shorter <= until, min(known, shorter) <= other_known
  claim stays_behind(own, shorter, ahead, other_known, lead, now)

  prove every tick in now..=shorter {
    own.position(tick) <= ahead.least(other_known, tick) + lead
  } by {
    plan.least_grows(ahead, known, other_known, tick)
  }
}

proof fn stays_behind_new_plan(
  own: Plan,
  until: Ticks,
  was: Plan,
  ahead: Plan,
  lead: Length,
  now: Ticks,
) {
  require stays_behind(own, until, was, now, lead, now), ahead.continues(was, now)
  claim stays_behind(own, until, ahead, now, lead, now)
}

proof fn can_glide_behind_new_plan(
  own: Motor,
  bound: Length,
  was: Plan,
  ahead: Plan,
  lead: Length,
  now: Ticks,
) {
  require can_glide(own, bound, was, lead, now), ahead == was or ahead.continues(was, now)
  claim can_glide(own, bound, ahead, lead, now)
}

proof fn can_glide_on(
  was: Motor,
  own: Motor,
  bound: Length,
  ahead: Plan,
  lead: Length,
  now: Ticks,
) {
  require can_glide(was, bound, ahead, lead, now), own.is_on_glide_of(was), own.tick <= now
  claim can_glide(own, bound, ahead, lead, now)
}

// A plan that ends short of where the light is now.
proof fn stays_short_of_light(
  own: Plan,
  until: Ticks,
  ahead: Plan,
  known: Ticks,
  lead: Length,
  now: Ticks,
) {
  require known >= now, own.position(until) <= ahead.position(now) + lead
  claim stays_behind(own, until, ahead, known, lead, now)

  prove every tick in now..=until { own.position(tick) <= ahead.least(known, tick) + lead } by {
    plan.never_backs_up(own, tick, until)
    plan.never_backs_up(ahead, now, min(known, tick))
  }
}

// Lemmas about a fleet.

proof fn is_behind_at_present(drivers: [Driver], car: Int, now: Ticks) {
  spec driver = drivers[car]

  require are_safe(drivers, now), 0 <= car < drivers.size, now <= driver.wake

  claim driver.plan.position(now) <= driver.coil
  claim driver.plan.position(now) <= drivers[Int(driver.leader)].plan.position(now) + driver.lead

  plan.keeps_its_promise(drivers[Int(driver.leader)].plan, now)
}

proof fn time_can_pass(drivers: [Driver], now: Ticks, later: Ticks) {
  require are_safe(drivers, now), now <= later
  claim are_safe(drivers, later)

  prove every car in 0..drivers.size { is_safe(drivers, car, later) } by {
    driver = drivers[car]
    leader = drivers[Int(driver.leader)]
    (known, later_known) = (known_until(leader, car, now), known_until(leader, car, later))
    stays_behind_for_less(
      driver.plan, driver.wake, driver.wake, leader.plan, known, later_known, driver.lead, now,
    )
    prove every tick in later..=never_again {
      leader.plan.least(now, tick) <= leader.plan.least(later, tick)
    } by {
      plan.least_grows(leader.plan, now, later, tick)
    }
  }
}

proof fn adding_is_safe(before: [Driver], after: [Driver], now: Ticks) {
  spec driver = after[before.size]

  require are_safe(before, now), after.size == before.size + 1, after[..before.size] == before
  require are_sound(after, now), driver.wake == now, driver.lead >= 0, driver.plan.is_caught_up(now)
  require driver.plan.motor.odometer == 0, driver.plan.reach == 0

  claim are_safe(after, now) and driver.plan.position(now) == 0

  leader = after[Int(driver.leader)]
  plan.never_backs_up(driver.plan, now, now)
  plan.never_backs_up(leader.plan, now, now)
}

// A car's plan is replaced by one that's only for the present tick.
spec fn is_replanned(before: [Driver], after: [Driver], car: Int, now: Ticks) -> Bool {
  are_safe(before, now)
    and differ_at(before, after, car)
    and after[car] == Driver { ..before[car], plan: after[car].plan, wake: after[car].wake }
    and after[car].wake == now <= before[car].wake
    and (before[car].wake == now or before[car].follower is none)
    and after[car].plan.continues(before[car].plan, now)
    and after[car].plan.motor.limit <= after[car].coil
}

proof fn replanning_is_safe(before: [Driver], after: [Driver], car: Int, now: Ticks) {
  require is_replanned(before, after, car, now)
  claim promises_as_much(after[car].plan, now, before[car].plan, now)
  claim are_sound(after, now) and stays_behind_until(after, car, now, now)
  claim every other in 0..after.size { other == car or is_safe(after, other, now) }

  (was, new) = (before[car].plan, after[car].plan)

  prove every other in 0..after.size { other == car or is_safe(after, other, now) } by {
    driver = before[other]
    prove is_safe(before, other, now)
    if Int(driver.leader) == car {
      stays_behind_new_plan(driver.plan, driver.wake, was, new, driver.lead, now)
      Plan { motor: own, reach, .. } = driver.plan
      if reach > own.odometer {
        can_glide_behind_new_plan(own, reach - 1 + own.top_speed, was, new, driver.lead, now)
      }
    }
  }
}

// What could be done before such a change can be done after it.
proof fn can_still_glide(before: [Driver], after: [Driver], car: Int, bound: Length, now: Ticks) {
  spec leader = Int(before[car].leader)

  require is_replanned(before, after, car, now)
  require after[car].plan.motor.is_on_glide_of(before[car].plan.motor)
  require can_glide(before[car].plan.motor, bound, before[leader].plan, before[car].lead, now)

  claim can_glide(after[car].plan.motor, bound, after[leader].plan, after[car].lead, now)

  (was, own, lead) = (before[car].plan.motor, after[car].plan.motor, after[car].lead)
  can_glide_on(was, own, bound, before[leader].plan, lead, now)
}

proof fn catching_up_is_safe(before: [Driver], after: [Driver], car: Int, now: Ticks) {
  require is_replanned(before, after, car, now), after[car].plan.motor.tick == now
  require after[car].plan.reach == before[car].plan.reach
  claim promises_as_much(after[car].plan, now, before[car].plan, now)
  claim are_safe(after, now)

  replanning_is_safe(before, after, car, now)
  Plan { motor: own, reach, .. } = after[car].plan
  plan.never_backs_up(after[car].plan, now, now)
  plan.never_backs_up(before[car].plan, now, now)
  prove is_safe(before, car, now)
  if reach > own.odometer {
    can_still_glide(before, after, car, reach - 1 + own.top_speed, now)
  }
}

proof fn gliding_is_safe(before: [Driver], after: [Driver], car: Int, now: Ticks) {
  spec was = before[car]
  spec own = was.plan.motor
  spec reach = after[car].plan.reach
  spec leader = Int(was.leader)

  require is_replanned(before, after, car, now)
  require after[car].plan.motor.is_on_glide_of(own), after[car].plan.motor.odometer == own.odometer
  require reach == was.plan.reach
    or reach <= own.odometer
    or can_glide(own, reach - 1 + own.top_speed, before[leader].plan, was.lead, now)

  claim promises_as_much(after[car].plan, now, before[car].plan, now)
  claim are_safe(after, now)
  claim if can_glide(own, was.coil, before[leader].plan, was.lead, now) {
    can_glide(after[car].plan.motor, was.coil, after[leader].plan, was.lead, now)
  } by {
    can_still_glide(before, after, car, was.coil, now)
  }

  replanning_is_safe(before, after, car, now)
}

proof fn script_is_safe(before: [Driver], after: [Driver], car: Int, now: Ticks) {
  spec driver = after[car]
  spec own = driver.plan
  spec leader = before[Int(driver.leader)]

  require is_replanned(before, after, car, now), own.motor.tick == now, own.script.ticks > 0
  require every at in 0..own.script.ticks {
    own.motor.odometer + own.script.distances[at + 1]
      <= leader.plan.position(now + at) + driver.lead
  }

  require leader.plan.position(now) + driver.lead >= driver.coil
    or now + own.script.ticks - 1 <= known_until(leader, car, now)

  claim promises_as_much(after[car].plan, now, before[car].plan, now)
  claim are_safe(after, now) and stays_behind_until(after, car, now + own.script.ticks, now)

  replanning_is_safe(before, after, car, now)
  (until, known) = (now + own.script.ticks, known_until(leader, car, now))
  prove every tick in now..=until {
    own.position(tick) <= leader.plan.least(known, tick) + driver.lead
  } by {
    plan.never_backs_up(own, tick, tick)
    plan.never_backs_up(leader.plan, now, min(known, tick))
    if tick > now and tick - 1 <= known {
      plan.never_backs_up(leader.plan, tick - 1, min(known, tick))
    }
  }
}

proof fn standing_is_safe(drivers: [Driver], car: Int, until: Ticks, now: Ticks) {
  spec driver = drivers[car]

  require are_safe(drivers, now), 0 <= car < drivers.size, driver.wake == now
  require driver.plan.motor.limit == driver.plan.motor.odometer

  claim stays_behind_until(drivers, car, until, now)

  leader = drivers[Int(driver.leader)]
  is_behind_at_present(drivers, car, now)
  stays_short_of_light(
    driver.plan,
    until,
    leader.plan,
    known_until(leader, car, now),
    driver.lead,
    now,
  )
}

proof fn releasing_is_safe(before: [Driver], after: [Driver], car: Int, now: Ticks) {
  spec driver = after[car]

  require are_safe(before, now), differ_at(before, after, car), driver.wake == now
  require driver
    == Driver { ..before[car], coil: driver.coil, leader: driver.leader, lead: driver.lead }
  require Int(driver.leader) < before.size
  require before[car].coil
    <= min(driver.coil, before[Int(driver.leader)].plan.position(now) + driver.lead)

  claim are_safe(after, now)

  plan.never_backs_up(driver.plan, now, now)

  prove every other in 0..after.size { is_safe(after, other, now) } by {
    prove is_safe(before, other, now)
  }
}

// Only wakes and followers differ.
spec fn have_same_plans(before: [Driver], after: [Driver]) -> Bool {
  before.size == after.size and every car, driver in after {
    driver == Driver { ..before[car], wake: driver.wake, follower: driver.follower }
  }
}

proof fn still_stays_behind(
  before: [Driver],
  after: [Driver],
  car: Int,
  until: Ticks,
  shorter: Ticks,
  now: Ticks,
) {
  spec leader = Int(before[car].leader)
  spec known = known_until(before[leader], car, now)
  spec new_known = known_until(after[leader], car, now)

  require are_sound(before, now), are_sound(after, now), have_same_plans(before, after)
  require 0 <= car < before.size, stays_behind_until(before, car, until, now)
  require shorter <= until, min(known, shorter) <= new_known

  claim stays_behind_until(after, car, shorter, now)
  claim can_keep_promise(after, car, now) == can_keep_promise(before, car, now)

  driver = before[car]
  stays_behind_for_less(
    driver.plan,
    until,
    shorter,
    before[leader].plan,
    known,
    new_known,
    driver.lead,
    now,
  )
}

proof fn leaving_is_safe(before: [Driver], after: [Driver], car: Int, now: Ticks) {
  require are_safe(before, now), differ_at(before, after, car), before[car].wake == now
  require after[car] == Driver { ..before[car], wake: after[car].wake }
  require stays_behind_until(before, car, after[car].wake, now)
  claim are_safe(after, now)

  prove every other in 0..after.size { is_safe(after, other, now) } by {
    still_stays_behind(before, after, other, after[other].wake, after[other].wake, now)
  }
}

proof fn waking_is_safe(before: [Driver], after: [Driver], now: Ticks) {
  require are_safe(before, now), after.size == before.size
  require every car, driver in after { driver == before[car].woken_by(now + 1) }
  require now >= Int.min_value()
  claim are_safe(after, now)

  prove are_sound(after, now) and have_same_plans(before, after)
  prove every car in 0..after.size { is_safe(after, car, now) } by {
    prove is_safe(before, car, now)
  }
}

proof fn dropping_is_safe(before: [Driver], after: [Driver], car: Int, now: Ticks) {
  require are_safe_but_for(before, car, now), differ_at(before, after, car)
  require after[car] == Driver { ..before[car], wake: after[car].wake, follower: none }
  require after[car].wake == min(before[car].wake, now)

  spec next = if before[car].follower is some(follower) { Int(follower) } else { -1 }
  claim are_safe_but_for(after, next, now)

  prove every other, driver in after {
    until = if other == next { min(driver.wake, now) } else { driver.wake }
    stays_behind_until(after, other, until, now) and can_keep_promise(after, other, now)
  } by {
    until = if other == next { min(driver.wake, now) } else { driver.wake }
    still_stays_behind(before, after, other, driver.wake, until, now)
  }
}

proof fn linking_is_safe(before: [Driver], after: [Driver], leader: Int, now: Ticks) {
  require are_safe(before, now), differ_at(before, after, leader), are_sound(after, now)
  require after[leader] == Driver { ..before[leader], follower: after[leader].follower }
  require if before[leader].follower is some(other) and after[leader].follower != other {
    rival = before[Int(other)]
    Int(rival.leader) != leader or rival.coil <= before[leader].plan.position(now) + rival.lead
  }

  claim are_safe(after, now)

  prove every car in 0..after.size { is_safe(after, car, now) } by {
    driver = before[car]
    known = known_until(after[Int(driver.leader)], car, now)
    if known_until(before[Int(driver.leader)], car, now) <= known {
      still_stays_behind(before, after, car, driver.wake, driver.wake, now)
    } else {
      plan.never_backs_up(driver.plan, driver.wake, driver.wake)
      stays_short_of_light(driver.plan, driver.wake, before[leader].plan, known, driver.lead, now)
    }
  }
}
