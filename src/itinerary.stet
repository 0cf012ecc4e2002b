// Where a bus has got to on its route.
import ./town { Car, PlaceId, Town }

pub type Itinerary {
  // The position of its next call among the bus's stops, and whether that call is at the end of its
  // wire. A call is the next until it's finished.
  next_call: Size,
  pub readonly is_call_ahead: Bool,

  // The stop that it heads for when it leaves its wire. It's settled when the bus is admitted
  // there, since its gauge allows for just that way.
  pub readonly onward_stop: PlaceId,
}

// A bus starts with its first stop. Any other car roams, and has no itinerary.
pub fn Itinerary.at_start(town: Town, car: Car) -> Itinerary? {
  claim (result is not none) == car.is_bus()

  if not car.is_bus() { return none }
  on_wire_to(town.wires[car.start_wire].to, car.stops, next_call: 0)
}

fn on_wire_to(ahead: PlaceId, stops: [PlaceId], next_call: Size) -> Itinerary {
  is_call_ahead = stops[next_call] == ahead
  onward_stop = stops[if is_call_ahead { (next_call + 1) % stops.size } else { next_call }]
  Itinerary { next_call, is_call_ahead, onward_stop }
}

// The bus has been admitted to a wire that ends at this place.
pub fn Itinerary.move_toward(edit self, ahead: PlaceId, stops: [PlaceId]) {
  self = on_wire_to(ahead, stops, @next_call)
}

// The bus goes on even if its next call is at the same stop, and has to come round again for that.
pub fn Itinerary.finish_call(edit self, stops: [PlaceId]) {
  claim @onward_stop == old @onward_stop

  @next_call = (@next_call + 1) % stops.size
  @is_call_ahead = false
}
