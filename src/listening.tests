// Helpers for the tests that listen to a world's sensors themselves.
import ./signals { Listener, Pulse, Signal }
import ./world { World }

// Runs the next tick of a world that has no controller, in a run too short to need a sweep.
pub fn run_tick(edit world: World, now: Int, edit listener: any Listener) {
  world.move_on_to(now)
  while world.next_wake() == now { _ = world.wake_next(edit listener) }
}

pub fn pulses_in(signal: Signal) -> List<Pulse> {
  match signal {
    :pulse(pulse) => [pulse]
    :entry(entry) => [
      Pulse { wire: entry.wire, sensor: 0, at: entry.out_at },
      Pulse { wire: entry.wire, sensor: 1, at: entry.room_at },
    ]
  }
}
