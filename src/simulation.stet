// Runs the town and its controller on one clock.
import ./controller { Controller }
import ./events { Event }
import ./jams { JamWatch }
import ./signals { Pulse }
import ./town { Town }
import ./units { Ticks }
import ./world { World }

pub type Simulation {
  pub readonly now: Ticks = 0,
  pub readonly world: World,
  pub readonly controller: Controller,
  pub readonly watch: JamWatch,

  // What happened in the last tick.
  pub readonly pulses: List<Pulse> = [],
  pub readonly events: List<Event> = [],
}

pub fn Simulation.new(town: Town, seed: Int) -> Simulation {
  Simulation {
    world: World.new(town),
    controller: Controller.new(town, seed),
    watch: JamWatch.new(town),
  }
}

// The cars move, the controller hears the sensors that they tripped, and its orders take effect in
// time for the next tick.
pub fn Simulation.tick(edit self) {
  @pulses.clear()
  @events.clear()
  @world.tick(edit @pulses, edit @events)
  @now += 1

  @controller.tick(@now, @pulses)
  for order in @controller.orders { @world.obey(@now, order) }
  @events.extend(@controller.events)
  for event in @events { @watch.note(@now, event, @controller) }
  if @now == @watch.next_look { @watch.look(@world, @controller, edit @events) }
}

pub fn Simulation.run_until<E>(edit self, end: Ticks, on_event: fn(Ticks, Event) fails E) {
  while @now < end {
    @tick()
    for event in @events { on_event(@now, event) }
  }
}
