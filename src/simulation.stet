// Runs the town and its controller on one clock.
import ./controller { Controller }
import ./signals { Admission, Pulse }
import ./town { Town }
import ./units { Ticks }
import ./world { World }

pub type Simulation {
  pub readonly now: Ticks = 0,
  pub readonly world: World,
  pub readonly controller: Controller,

  // What passed between them in the last tick.
  pub readonly pulses: List<Pulse> = [],
  pub readonly orders: List<Admission> = [],
}

pub fn Simulation.new(town: Town, seed: Int) -> Simulation {
  Simulation { world: World.new(town), controller: Controller.new(town, seed) }
}

// The cars move, the controller hears the sensors that they tripped, and its orders take effect in
// time for the next tick.
pub fn Simulation.tick(edit self) {
  @pulses.clear()
  @orders.clear()
  @world.tick(edit @pulses)
  @now += 1

  for pulse in @pulses { @controller.hear(pulse, edit @orders) }
  for order in @orders { @world.admit(order) }
}

pub fn Simulation.run_until(edit self, end: Ticks) {
  while @now < end { @tick() }
}
