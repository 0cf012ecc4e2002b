// Where the controller believes the cars are. It knows where they started and where it sent them,
// and since they can't overtake, it can tell from their order which car each pulse came from.
import ./signals { Admission, Pulse }
import ../town { CarId, PlaceId, Town, WireId, following_gap }
import ../units { Length }

// A car on a wire, or on its way to it.
data Track {
  car: CarId,
  sensors_passed: Size = 0,
  is_leaving: Bool = false,   // It has been admitted to the place at the wire's end.
  came_from: WireId? = none,  // until the car is out of the junction
  turn: Int? = none,          // given as it nears the coil. Lower turns go first
}

// A car that's first on its wire, is at or near the coil, and hasn't been admitted.
pub data Request { car: CarId, wire: WireId, turn: Int, is_at_coil: Bool }

// What a pulse meant. `left` is the wire that the car came from, if it's just out of the junction.
pub data Sighting { car: CarId, left: WireId? }

pub type Tracker {
  town: read Town,
  longest: Length,
  sensors: SideTable<WireId, List<Length>>,
  rings: SideTable<WireId, Deque<Track>>,  // a car in a junction is in both its wires' rings
  occupants: SideTable<PlaceId, CarId?>,
  turns_given: Int = 0,
}

pub fn Tracker.new(town: Town) -> Tracker {
  var rings = SideTable<WireId, Deque<Track>>.filled_by(town.wires, _ => Deque<Track>())
  for id: CarId, car in town.cars { rings[car.start_wire].push_back(Track { car: id }) }

  Tracker {
    town,
    longest: town.longest_car(),
    sensors: signals.lay_sensors(town),
    rings,
    occupants: SideTable<PlaceId, CarId?>.filled(town.places, none),
  }
}

// The pulse came from the foremost car on the wire that hadn't reached that sensor.
pub fn Tracker.hear(edit self, pulse: Pulse) -> Sighting {
  edit ring = @rings[pulse.wire]
  var index = 0
  while ring[index].sensors_passed != pulse.sensor { index += 1 }

  edit track = ring[index]
  track.sensors_passed += 1
  to_coil = @town.wires[pulse.wire].length - @sensors[pulse.wire][pulse.sensor]
  if track.turn is none and to_coil <= signals.approach {
    track.turn = @turns_given
    @turns_given += 1
  }

  left = track.came_from.take()
  sighting = Sighting { car: track.car, left }
  if left is some(wire) {
    @rings[wire].pop_front()
    @occupants[@town.wires[wire].to] = none
  }

  sighting
}

pub fn Tracker.admit(edit self, car: CarId, admission: Admission) {
  @occupants[@town.wires[admission.wire].to] = car
  @rings[admission.wire][0].is_leaving = true
  @rings[admission.exit].push_back(Track { car, came_from: admission.wire })
}

// The car that has been admitted to a place and isn't yet known to be out of it.
pub fn Tracker.occupant(self, place: PlaceId) -> CarId? { @occupants[place] }

pub fn Tracker.last_car(self, wire: WireId) -> CarId? { @rings[wire].last()?.car }

pub fn Tracker.request(self, wire: WireId) -> Request? {
  front = try @rings[wire].first()
  if front.is_leaving { return none }
  is_at_coil = front.sensors_passed == @sensors[wire].size
  Request { car: front.car, wire, turn: try front.turn, is_at_coil }
}

// Whether a car that's sent to this wire is sure to get right out of the junction, even if nothing
// on the wire ever moves again. It needs room for the longest car, however short it is itself, to
// reach the sensor that frees the junction.
pub fn Tracker.has_room(self, wire: WireId) -> Bool {
  last = @rings[wire].last() else return true
  if last.sensors_passed == 0 { return false }
  known_tail = @sensors[wire][last.sensors_passed - 1] - @town.cars[last.car].length
  known_tail >= @longest + following_gap
}
