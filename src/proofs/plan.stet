// What a plan lets the car behind rely on.
part of plan

proof fn script_goes_forward(script: Script, start: Motor, earlier: Int, later: Int) {
  require script.suits(start), 0 <= earlier <= later <= script.ticks
  decreases later - earlier
  claim script.distances[earlier] <= script.distances[later]

  if earlier < later { script_goes_forward(script, start, earlier, later - 1) }
}

pub proof fn never_backs_up(plan: Plan, earlier: Ticks, later: Ticks) {
  require earlier <= later
  claim plan.motor.odometer <= plan.position(earlier) <= plan.position(later) <= plan.motor.limit
  claim if earlier <= plan.motor.tick { plan.position(earlier) == plan.motor.odometer }

  motor.never_backs_up(plan.motor, earlier, later)
  first = min(max(earlier - plan.motor.tick, 0), plan.script.ticks)
  last = min(max(later - plan.motor.tick, 0), plan.script.ticks)
  script_goes_forward(plan.script, plan.motor, first, last)
  script_goes_forward(plan.script, plan.motor, last, plan.script.ticks)
}

pub proof fn keeps_its_promise(plan: Plan, tick: Ticks) {
  require tick >= plan.motor.tick
  claim plan.position(tick) >= max(plan.motor.odometer, min(plan.motor.glide(tick), plan.reach))

  never_backs_up(plan, tick, tick)
  if plan.position(tick) < plan.reach { motor.glides_while_clear(plan.motor, tick) }
}

pub proof fn keeps_earlier_promise(plan: Plan, earlier: Plan, now: Ticks, tick: Ticks) {
  require plan.continues(earlier, now), tick >= now
  claim plan.least(now, tick) >= earlier.least(now, tick)

  if earlier.reach > earlier.position(now) { motor.shares_glide(plan.motor, earlier.motor, tick) }
}

pub proof fn least_grows(plan: Plan, known: Ticks, later_known: Ticks, tick: Ticks) {
  require min(known, tick) <= later_known
  claim plan.least(known, tick) <= plan.least(later_known, tick)

  never_backs_up(plan, min(known, tick), min(later_known, tick))
}
