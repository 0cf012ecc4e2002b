// Operates the junctions. All that it learns during a run comes from the sensors and the clock.
import random
import ./events { Event }
import ./signals { Admission, Pulse }
import ./town { PlaceId, Town, WireId }
import ./tracker { Request, Tracker }

pub type Controller {
  town: read Town,
  tracker: Tracker,
  rng: random.Rng,

  // What it did in the last tick.
  pub readonly orders: List<Admission> = [],
  pub readonly events: List<Event> = [],
}

pub fn Controller.new(town: Town, seed: Int) -> Controller {
  Controller { town, tracker: Tracker.new(town), rng: random.new(seed) }
}

pub fn Controller.tick(edit self, pulses: [Pulse]) {
  @orders.clear()
  @events.clear()
  for pulse in pulses { @hear(pulse) }
}

fn Controller.hear(edit self, pulse: Pulse) {
  sighting = @tracker.hear(pulse)

  // The car may have come near the place ahead, or made room beyond the place behind. If it has
  // just left a wire, there may be room on that one too.
  @operate(@town.wires[pulse.wire].to)
  @operate(@town.wires[pulse.wire].from)
  if sighting.left is some(wire) { @operate(@town.wires[wire].from) }
}

// If the place is free, admits the car that has waited longest of those that can go.
fn Controller.operate(edit self, place: PlaceId) {
  if @tracker.occupant(place) is not none { return }

  var chosen: Request? = none
  for wire in @town.places[place].entries {
    request = @tracker.request(wire) else continue
    if chosen is some(earlier) and earlier.turn < request.turn { continue }
    if @town.places[place].exits.any(exit => @tracker.has_room(exit)) { chosen = request }
  }

  request = chosen else return
  admission = Admission { wire: request.wire, exit: @choose_exit(place) }
  @tracker.admit(request.car, admission)
  @orders.push(admission)
  @events.push(:admitted(request.car, request.wire, admission.exit))
}

// Picks one of the exits that have room, each with the same chance.
fn Controller.choose_exit(edit self, place: PlaceId) -> WireId {
  exits = @town.places[place].exits
  var to_skip = @rng.below(exits.count(exit => @tracker.has_room(exit)))
  for exit in exits {
    if not @tracker.has_room(exit) { continue }
    if to_skip == 0 { return exit }
    to_skip -= 1
  }

  panic("the exit was counted")
}
