// Why a glide can be worked out at once.
part of motor

proof fn reciprocal_is_exact(distance: Int, speed: Int, reciprocal: Int, quotient: Int) {
  require 0 <= distance < 1 << 53, 0 < speed < 1 << 16, is_reciprocal(reciprocal, speed)
  require quotient * (1 << 69) <= distance * reciprocal < (quotient + 1) * (1 << 69)
  claim quotient * speed <= distance < (quotient + 1) * speed

  mul_monotonic(quotient * (1 << 69), distance * reciprocal, speed)
}

proof fn glide_takes_a_step(motor: Motor, tick: Ticks) {
  require tick > motor.tick
  claim motor.glide(tick) == motor.glide(tick - 1) + motor.top_speed - motor.shortfall(tick)
}

// A car keeps to its glide for as long as it has its clearance.
proof fn keeps_to_glide(motor: Motor, tick: Ticks) {
  require tick >= motor.tick
  require tick == motor.tick or motor.glide(tick - 1) + motor.clearance <= motor.limit
  decreases tick - motor.tick
  claim motor.pose(tick).odometer == motor.glide(tick)
  claim motor.pose(tick).speed == motor.top_speed - motor.shortfall(tick)

  if tick > motor.tick {
    glide_takes_a_step(motor, tick)
    keeps_to_glide(motor, tick - 1)
  }
}

proof fn cruises_until(motor: Motor, tick: Ticks) {
  require tick > motor.tick, tick >= motor.cruise_tick
  require motor.intercept + motor.top_speed * (tick - 1) + motor.clearance <= motor.limit
  claim motor.pose(tick).odometer == motor.intercept + motor.top_speed * tick
  claim motor.pose(tick).speed == motor.top_speed and lag(0) == 0

  keeps_to_glide(motor, tick)
}

proof fn stands_at_limit(motor: Motor, arrival: Ticks, tick: Ticks) {
  require motor.tick <= arrival < tick, motor.pose(arrival).odometer == motor.limit
  decreases tick - arrival
  claim motor.pose(tick) == Pose { odometer: motor.limit, speed: 0 }

  if tick - 1 > arrival { stands_at_limit(motor, arrival, tick - 1) }
}

pub proof fn never_backs_up(motor: Motor, earlier: Ticks, later: Ticks) {
  require earlier <= later
  decreases later - earlier
  claim motor.pose(earlier).odometer <= motor.pose(later).odometer

  if earlier < later { never_backs_up(motor, earlier, later - 1) }
}

pub proof fn never_beats_glide(motor: Motor, tick: Ticks) {
  require tick >= motor.tick
  decreases tick - motor.tick
  claim motor.pose(tick).odometer <= motor.glide(tick)
  claim motor.pose(tick).speed <= motor.top_speed - motor.shortfall(tick)

  if tick > motor.tick { never_beats_glide(motor, tick - 1) }
}

pub proof fn glide_is_steady(motor: Motor, earlier: Ticks, later: Ticks) {
  require motor.tick <= earlier <= later
  decreases later - earlier
  claim 0 <= motor.glide(later) - motor.glide(earlier) <= motor.top_speed * (later - earlier)

  if earlier < later {
    glide_takes_a_step(motor, later)
    glide_is_steady(motor, earlier, later - 1)
  }
}

pub proof fn glide_is_above_line(motor: Motor, tick: Ticks) {
  claim motor.intercept + motor.top_speed * tick <= motor.glide(tick)
}

// A car that still has its clearance has had it all along.
pub proof fn glides_while_clear(motor: Motor, tick: Ticks) {
  require tick >= motor.tick, motor.pose(tick).odometer + motor.clearance <= motor.limit
  decreases tick - motor.tick
  claim motor.pose(tick).odometer == motor.glide(tick)
  claim motor.pose(tick).speed == motor.top_speed - motor.shortfall(tick)

  if tick > motor.tick { glides_while_clear(motor, tick - 1) }
}

pub proof fn catches_up_on_glide(later: Motor, earlier: Motor) {
  require later.tick >= earlier.tick, later.is_like(earlier)
  require earlier.pose(later.tick) == Pose { odometer: later.odometer, speed: later.speed }
  require later.odometer + later.clearance <= later.limit
  claim later.is_on_glide_of(earlier)

  glides_while_clear(earlier, later.tick)
}
