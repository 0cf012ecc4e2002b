// All that passes between the town and its controller, and where the sensors are buried.
import ../town { PlaceId, Town, WireId, following_gap }
import ../units { Length }

// The magnet in a car's nose has reached one of a wire's sensors, which are numbered from the
// wire's start. A sensor can't tell which car it was.
pub data Pulse { wire: WireId, sensor: Size }

// Sets the switch at the end of `wire` to `exit`, and turns the wire's coil off for one car.
pub data Admission { wire: WireId, exit: WireId }

pub type Order = admit(Admission) | power_on(charger: PlaceId) | power_off(charger: PlaceId)

// A car that's admitted this far before the coil needn't slow down.
pub const approach: Length = 120 * units.millimetre

// Returns the positions of each wire's sensors. There are at most four, however long the wire is.
pub fn lay_sensors(town: Town) -> SideTable<WireId, List<Length>> {
  longest = town.longest_car()
  SideTable.filled_by(town.wires, wire => sensors_on(wire.length, longest))
}

fn sensors_on(wire_length: Length, longest: Length) -> List<Length> {
  out_of_junction = longest
  room_behind = 2 * longest + following_gap
  wanted = [out_of_junction, room_behind, wire_length - approach, wire_length]
  var positions = wanted.filter(position => out_of_junction <= position <= wire_length).sorted()
  positions.dedup()
  positions
}
