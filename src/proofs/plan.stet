// What a plan lets the car behind rely on.
part of plan

pub proof fn never_backs_up(plan: Plan, earlier: Ticks, later: Ticks) {
  require earlier <= later
  claim plan.motor.odometer <= plan.position(earlier) <= plan.position(later) <= plan.motor.limit
  claim if earlier <= plan.motor.tick { plan.position(earlier) == plan.motor.odometer }

  motor.never_backs_up(plan.motor, earlier, later)
}

pub proof fn keeps_its_promise(plan: Plan, tick: Ticks) {
  require tick >= plan.motor.tick
  claim plan.position(tick) >= max(plan.motor.odometer, min(plan.motor.glide(tick), plan.reach))

  if plan.position(tick) < plan.reach { motor.glides_while_clear(plan.motor, tick) }
}

pub proof fn least_grows(plan: Plan, known: Ticks, later_known: Ticks, tick: Ticks) {
  require min(known, tick) <= later_known
  claim plan.least(known, tick) <= plan.least(later_known, tick)

  never_backs_up(plan, min(known, tick), min(later_known, tick))
}
