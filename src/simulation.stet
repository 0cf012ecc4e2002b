// Runs the town and its controller on one clock, skipping the ticks in which neither has anything
// to do.
import ./agenda { Dial }
import ./controller { Controller }
import ./events { Event }
import ./jams { JamWatch }
import ./town { Town }
import ./units { Ticks }
import ./world { World }

pub type Simulation {
  dial: Dial,
  pub readonly now: Ticks = 0,
  pub readonly world: World,
  pub readonly controller: Controller,
  pub readonly watch: JamWatch,
  events: List<Event> = [],  // This is only kept to reuse its memory.
}
  claim @world.is_settled()

pub fn Simulation.new(town: Town, seed: Int) -> Simulation {
  Simulation {
    dial: Dial.new(town.cars.size),
    world: World.new(town),
    controller: Controller.new(town, seed),
    watch: JamWatch.new(town),
  }
}

// In a tick the cars move, the controller acts on the sensors that they tripped and then on the
// time, and last the watch looks for jams. There's no vector loop here, but `simd` brings in the
// newer processors' shifts, which saves 4%.
pub simd fn Simulation.run_until<E>(edit self, end: Ticks, on_event: fn(Ticks, Event) fails E) {
  if @now >= end { return }
  if @now == 0 { @start(on_event) }
  loop {
    (wake, action) = (@world.next_wake(), @dial.tick(@controller.next_due()))
    pause = min(min(end, @world.next_sweep()), min(@controller.next_review(), @watch.next_look))
    if min(wake, action) > pause {
      @end_tick(pause, on_event)
      if pause == end { return }
    } else if wake <= action {
      @wake_car(wake, on_event)
    } else {
      @operate(action, on_event)
    }
  }
}

fn Simulation.start<E>(edit self, on_event: fn(Ticks, Event) fails E) {
  while @world.next_wake() == 1 { @wake_car(1, on_event) }
  @pass_on_orders(1, on_event)
}

inline fn Simulation.wake_car<E>(edit self, now: Ticks, on_event: fn(Ticks, Event) fails E) {
  @world.move_on_to(now)
  if @world.wake_next(edit @controller) is some(event) {
    @events.push(event)
    @pass_on_events(now, on_event)
  }
}

// Admissions are nearly all that happens, so these don't go through the controller's lists.
inline fn Simulation.operate<E>(edit self, now: Ticks, on_event: fn(Ticks, Event) fails E) {
  @world.move_on_to(now)
  next = @controller.act(now)
  if @controller.has_news() { @pass_on_orders(now, on_event) }

  car = next else return
  admission = @controller.admit(car) else return
  @world.admit(admission, edit @controller)
  @watch.note_admission(now, car, admission.exit, @controller)
  on_event(now, @as_seen(:admitted(car, admission.wire, admission.exit)))
  if @controller.has_news() { @pass_on_orders(now, on_event) }
}

fn Simulation.end_tick<E>(edit self, now: Ticks, on_event: fn(Ticks, Event) fails E) {
  @now = now
  @world.move_on_to(now)
  @controller.end_tick(now)
  @pass_on_orders(now, on_event)
  @world.end_tick()
  if now == @watch.next_look {
    @watch.look(@world, @controller, edit @events)
    @pass_on_events(now, on_event)
  }
}

fn Simulation.pass_on_orders<E>(edit self, now: Ticks, on_event: fn(Ticks, Event) fails E) {
  for index in 0..@controller.orders.size {
    order = @controller.orders[index]
    @world.obey(order, edit @controller)
  }

  @controller.hand_over(edit @events)
  @pass_on_events(now, on_event)
}

fn Simulation.pass_on_events<E>(edit self, now: Ticks, on_event: fn(Ticks, Event) fails E) {
  for event in @events {
    @watch.note(now, event, @controller)
    on_event(now, @as_seen(event))
  }

  @events.clear()
}

// The controller isn't told of a flat battery, so it admits that car like any other. Call this once
// its orders have been obeyed, since a charger that it has just turned off may have revived the
// car.
inline fn Simulation.as_seen(self, take event: Event) -> Event {
  match event {
    :admitted(car, wire, exit) if @world.is_flat(car) => :admitted_flat(car, wire, exit)
    else => event
  }
}
