// The plain version of the simulation, which src/same.tests compares with the real one. It moves
// every car in every tick, and reviews every car in every second. To change a rule, begin here.
import ./controller { Controller }
import ../events { Event }
import ./jams { JamWatch }
import ./signals { Pulse }
import ../town { Town }
import ../units { Ticks }
import ./world { World }

pub type Simulation {
  pub readonly now: Ticks = 0,
  pub readonly world: World,
  pub readonly controller: Controller,
  pub readonly watch: JamWatch,

  // What happened in the last tick.
  pub readonly pulses: List<Pulse> = [],
  pub readonly events: List<Event> = [],
}

pub fn Simulation.new(town: Town, seed: Int) -> Simulation {
  Simulation {
    world: World.new(town),
    controller: Controller.new(town, seed),
    watch: JamWatch.new(town),
  }
}

// The cars move, the controller hears the sensors that they tripped, and its orders take effect in
// time for the next tick.
pub fn Simulation.tick(edit self) {
  @pulses.clear()
  @events.clear()
  @world.tick(edit @pulses, edit @events)
  @now += 1

  @controller.tick(@now, @pulses)
  for order in @controller.orders { @world.obey(@now, order) }
  for event in @controller.events {
    if event is :admitted(car, wire, exit) and @world.charge(car) == 0 {
      @events.push(:admitted_flat(car, wire, exit))
    } else {
      @events.push(event)
    }
  }

  if @now % units.second == 0 { @watch.look(@now, @world, @controller, edit @events) }
}
