// Looks for jams among the real cars, on whole seconds. The jammed cars that share a cause make one
// jam.
//
// Looking at every car in every second would take too long. So a sweep now and then finds the cars
// that could be jammed before the next one, and only those are watched, along with the cars on
// sidings. A car that's held up by a lasting cause is left until something happens to disturb it.
import ./causes { Cause, Tracer }
import ./controller { Controller }
import ./events { Event }
import ./town { CarId, Town, WireId }
import ./units { Ticks, never_again, second }
import ./world { World }

pub data Jam {
  cause: Cause,
  wire: WireId,  // where its first car stood
  start: Ticks,
  most_cars: Int = 0,
}

data OpenJam { jam: Jam, cars_now: Int = 0 }

data Watched {
  since: Ticks = 0,           // the last look at which it had moved, or had a good reason to stand
  cause: Cause? = none,       // while it's jammed
  next_look: Ticks? = none,   // while it's watched
  is_queueing: Bool = false,  // It has had a good reason in every second that it was left alone.
  has_gone_flat: Bool = false,
}

fn Watched.is_stuck_for_good(self) -> Bool { @cause is some(cause) and cause.is_for_good() }

pub type JamWatch {
  town: read Town,
  cars: SideTable<CarId, Watched>,
  watched: List<CarId> = [],  // in order
  tracer: Tracer,
  open: Map<Cause, OpenJam> = Map(),
  next_sweep: Ticks = second,
  pub readonly next_look: Ticks = second,
}

pub fn JamWatch.new(town: Town) -> JamWatch {
  var jams = JamWatch {
    town,
    cars: SideTable.filled(town.cars, Watched {}),
    tracer: Tracer.new(town),
  }

  // Any car may start on a siding.
  for id: CarId, _ in town.cars { jams.watch(id, second) }
  jams
}

pub fn JamWatch.open_jams(self) -> List<Jam> { @open.values().map(entry => entry.jam) }

pub fn JamWatch.is_jammed(self, car: CarId) -> Bool { @cars[car].cause is not none }

// Call this with every event of the world and the controller.
pub fn JamWatch.note(edit self, now: Ticks, event: Event, control: Controller) {
  match event {
    :admitted(car, _, exit) | :admitted_flat(car, _, exit) =>
      @note_admission(now, car, exit, control)
    :called(car, _) | :sent(car, _, _, _) | :started_charging(car, _) => @disturb(car, now)
    :finished_charging(car, _) => {
      @disturb(car, now)
      @watch(car, now)
    }
    :went_flat(car, _) => {
      @cars[car].has_gone_flat = true
      @disturb(car, now)
    }
    :jam_found(_, _) | :jam_cleared(_) => {}
  }
}

pub inline fn JamWatch.note_admission(
  edit self,
  now: Ticks,
  car: CarId,
  exit: WireId,
  control: Controller,
) {
  @disturb(car, now)
  if control.routes().is_siding[exit] { @watch(car, now) }
}

// Something has happened to a car, which may change why others are standing. A flat one can hold
// them up by taking a junction, even if none of them was waiting for it before.
inline fn JamWatch.disturb(edit self, car: CarId, now: Ticks) {
  if @tracer.has_relied_on(car) or @cars[car].has_gone_flat { @look_again(now) }
}

fn JamWatch.look_again(edit self, now: Ticks) {
  @tracer.start_again()
  for index in 0..@watched.size { @watch(@watched[index], now) }
}

// Has a car looked at on the first whole second that isn't before `time`.
fn JamWatch.watch(edit self, car: CarId, time: Ticks) {
  if @cars[car].next_look is none {
    @watched.insert(@watched.partition_point(other => other < car), car)
  }

  @cars[car].next_look = time.round_up(second)
  @next_look = min(@next_look, time.round_up(second))
}

// Call this at the end of the tick `next_look`.
pub fn JamWatch.look(edit self, world: World, control: Controller, edit events: List<Event>) {
  now = @next_look
  if now == @next_sweep { @sweep(now, world, control) }
  @excuse_flat_cars(now, world, control)

  @tracer.forget()
  @next_look = @next_sweep
  var kept = 0
  for index in 0..@watched.size {
    car = @watched[index]
    if @cars[car].next_look == now {
      next_look = @look_at(car, now, world, control, edit events)
      @cars[car].next_look = next_look
    }

    time = @cars[car].next_look else continue
    @next_look = min(@next_look, time)
    @watched[kept] = car
    kept += 1
  }

  @watched.truncate(kept)
  var has_cleared = false
  for _, edit entry in @open {
    entry.jam.most_cars = max(entry.jam.most_cars, entry.cars_now)
    if entry.cars_now == 0 {
      events.push(:jam_cleared(entry.jam))
      has_cleared = true
    }
  }

  if has_cleared { @open.retain((_, entry) => entry.cars_now > 0) }
}

// The last look at which a car had moved or was being served, whether or not it was looked at.
fn last_busy(car: CarId, now: Ticks, world: World, control: Controller) -> Ticks {
  max(world.last_moved(car).round_up(second), control.last_served(car, now))
}

// With a sweep in every half of the time for a jam, a car that has only paused is never watched.
fn JamWatch.sweep(edit self, now: Ticks, world: World, control: Controller) {
  jam_time = @town.settings.jam_time
  @next_sweep = now + (jam_time / 2).round_up(second)

  // A car that has been busy since then can't be jammed before the next sweep.
  time = @next_sweep - jam_time - second
  for index in 0..@town.cars.size {
    car = CarId(index)
    if control.last_served(car, now) > time or @cars[car].next_look is not none { continue }
    if not world.has_moved_since(car, time) { @watch(car, now) }
  }
}

// The cars in a standstill go flat one by one, and that doesn't make it a new jam each time. But if
// the way ahead of one opens, it's only flat, and becomes the cause for the cars behind it.
fn JamWatch.excuse_flat_cars(edit self, now: Ticks, world: World, control: Controller) {
  @tracer.forget()
  for index in 0..@watched.size {
    car = @watched[index]
    watched = @cars[car]
    if not (watched.has_gone_flat and watched.next_look == now and watched.is_stuck_for_good()) {
      continue
    }

    if world.charge(car) > 0 { continue }
    if last_busy(car, now, world, control) == now or not @tracer.is_shut_in(car, world, control) {
      @excuse(car, now)
    }
  }
}

// Returns when to look at the car again, or none if it can be left to the sweeps.
//
// A car isn't jammed while it's being served, or has been sent to charge and is queueing on a
// siding for a car that's charging. One that goes flat is only reported as that, unless it was
// already stuck for good.
fn JamWatch.look_at(
  edit self,
  car: CarId,
  now: Ticks,
  world: World,
  control: Controller,
  edit events: List<Event>,
) -> Ticks? {
  edit watched = @cars[car]
  if replace(edit watched.is_queueing, false) { watched.since = now - second }
  watched.since = max(watched.since, last_busy(car, now, world, control))
  if control.is_charging(car) or (world.charge(car) == 0 and not watched.is_stuck_for_good()) {
    @excuse(car, now)
    return none
  }

  wire = world.wire_under(car)
  is_on_siding = control.routes().is_siding[wire]
  is_near_siding = is_on_siding or control.routes().is_siding[world.last_wire(car)]
  if watched.since == now {
    @excuse(car, now)
    return if is_near_siding { now + second } else { none }
  }

  due = watched.since + @town.settings.jam_time
  if now < due and not is_near_siding { return due }

  found = @tracer.cause(car, world, control, other => @cars[other].is_stuck_for_good())
  if is_on_siding
      and control.charging.booking(car) is not none
      and world.charge(car) > 0
      and found is some(:service(place))
      and @town.is_charger(place) {
    @excuse(car, now)
    @cars[car].is_queueing = true
    return never_again
  }

  if now < due { return now + second }
  @count(car, now, wire, found, edit events)
  if found is some(cause) and cause.lasts_until_disturbed(@town) {
    never_again
  } else {
    now + second
  }
}

fn JamWatch.excuse(edit self, car: CarId, now: Ticks) {
  @cars[car].since = now
  if @cars[car].cause.take() is some(cause) { @open[cause].cars_now -= 1 }
}

fn JamWatch.count(
  edit self,
  car: CarId,
  now: Ticks,
  wire: WireId,
  found: Cause?,
  edit events: List<Event>,
) {
  edit watched = @cars[car]

  // While the cars ahead of it are pulling away, a car is still in the jam that it was in.
  cause = found else watched.cause else :traffic(@town.wires[wire].to)
  if watched.cause == cause { return }
  if not @open.has(cause) {
    // A car that comes from another jam has had its wait so far counted in that one.
    start = if watched.cause is none { watched.since } else { now }
    @open[cause] = OpenJam { jam: Jam { cause, wire, start } }
    events.push(:jam_found(cause, wire))
  }

  if watched.cause is some(earlier) { @open[earlier].cars_now -= 1 }
  @open[cause].cars_now += 1
  watched.cause = cause
}
