// Runs the town and its controller on one clock, skipping the ticks in which neither has anything
// to do.
import ./controller { Controller }
import ./events { Event }
import ./jams { JamWatch }
import ./town { Town }
import ./units { Ticks }
import ./world { World }

pub type Simulation {
  pub readonly now: Ticks = 0,
  pub readonly world: World,
  pub readonly controller: Controller,
  pub readonly watch: JamWatch,
  events: List<Event> = [],  // This is only kept to reuse its memory.
}

pub fn Simulation.new(town: Town, seed: Int) -> Simulation {
  Simulation {
    world: World.new(town),
    controller: Controller.new(town, seed),
    watch: JamWatch.new(town),
  }
}

// In a tick the cars move, the controller acts on the sensors that they tripped and then on the
// time, and last the watch looks for jams.
pub fn Simulation.run_until<E>(edit self, end: Ticks, on_event: fn(Ticks, Event) fails E) {
  if @now >= end { return }
  if @now == 0 {
    @move_cars(1, on_event)
    @controller.start()
    @pass_on_orders(1, on_event)
  }

  while @now < end {
    pause = min(end, min(@controller.next_review, @watch.next_look))
    action = @controller.next_due()
    movement = @world.next_due()
    if movement <= min(action, pause) {
      @move_cars(movement, on_event)
    } else if action <= pause {
      @operate(action, on_event)
    } else {
      @end_tick(pause, on_event)
    }
  }
}

inline fn Simulation.move_cars<E>(edit self, now: Ticks, on_event: fn(Ticks, Event) fails E) {
  @world.tick(now, pulse => @controller.hear(pulse), edit @events)
  if not @events.is_empty() { @pass_on_events(now, on_event) }
}

// Admissions are nearly all that happens, so these don't go through the controller's lists.
inline fn Simulation.operate<E>(edit self, now: Ticks, on_event: fn(Ticks, Event) fails E) {
  @world.move_on_to(now)
  next = @controller.act(now)
  if @controller.has_news() { @pass_on_orders(now, on_event) }

  car = next else return
  admission = @controller.admit(car) else return
  @world.admit(admission, pulse => @controller.hear(pulse))
  @watch.note_admission(now, car, admission.exit, @controller)
  on_event(now, :admitted(car, admission.wire, admission.exit))
  if @controller.has_news() { @pass_on_orders(now, on_event) }
}

fn Simulation.end_tick<E>(edit self, now: Ticks, on_event: fn(Ticks, Event) fails E) {
  @now = now
  @world.move_on_to(now)
  @controller.end_tick(now)
  @pass_on_orders(now, on_event)
  if now == @watch.next_look {
    @watch.look(@world, @controller, edit @events)
    @pass_on_events(now, on_event)
  }
}

fn Simulation.pass_on_orders<E>(edit self, now: Ticks, on_event: fn(Ticks, Event) fails E) {
  for index in 0..@controller.orders.size {
    order = @controller.orders[index]
    @world.obey(order, pulse => @controller.hear(pulse))
  }

  @controller.hand_over(edit @events)
  @pass_on_events(now, on_event)
}

fn Simulation.pass_on_events<E>(edit self, now: Ticks, on_event: fn(Ticks, Event) fails E) {
  for event in @events {
    @watch.note(now, event, @controller)
    on_event(now, event)
  }

  @events.clear()
}
