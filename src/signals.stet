// All that passes between the town and its controller, and where the sensors are buried.
import ./agenda { Instant }
import ./town { PlaceId, Town, Wire, WireId, following_gap }
import ./units { Length }

// The magnet in a car's nose has reached one of a wire's sensors, which are numbered from the
// wire's start. A sensor can't tell which car it was.
pub data Pulse { wire: WireId, sensor: SensorNumber, at: Instant }

// The first two pulses of a long wire, which nearly always become certain together.
pub data Entry { wire: WireId, out_at: Instant, room_at: Instant }

pub spec fn Entry.out_pulse(self) -> Pulse {
  Pulse { wire: @wire, sensor: out_sensor, at: @out_at }
}

pub spec fn Entry.room_pulse(self) -> Pulse {
  Pulse { wire: @wire, sensor: room_sensor, at: @room_at }
}

pub type Signal = pulse(Pulse) | entry(Entry)

pub trait Listener { hear(edit self, signal: Signal) }

pub type SensorNumber = Int where 0 <= it < 4

// A car that trips several sensors in one tick does so this many instants apart.
pub const instants_per_pulse = 4

// Sets the switch at the end of `wire` to `exit`, and turns the wire's coil off for one car.
pub data Admission { wire: WireId, exit: WireId }

pub type Order = admit(Admission) | power_on(charger: PlaceId) | power_off(charger: PlaceId)

// A car that's admitted this far before the coil needn't slow down.
pub const approach: Length = 120 * units.millimetre

// The positions of a wire's sensors, and then `no_sensor` for each that it lacks. There are at most
// four, however long the wire is.
pub type Sensors = [i32; 4]

pub const no_sensor = i32.max_value()

// A wire's fourth sensor is always at its coil, and is turned off with it.
pub const coil_sensor = 3

// Nearly all wires are long. On those, each of the first three sensors has one meaning.
pub const out_sensor = 0       // The car is out of the junction.
pub const room_sensor = 1      // There's room behind it.
pub const approach_sensor = 2  // It's near the coil.

pub fn is_long(wire_length: Length, longest: Length) -> Bool {
  room_behind(longest) < wire_length - approach
}

fn room_behind(longest: Length) -> Length { 2 * longest + following_gap }

// The first sensor that's no further than `approach` from the coil.
pub fn approach_point(wire_length: Length, longest: Length) -> Length {
  max(wire_length - approach, longest)
}

// Only a car that's to be served needs a sensor at the coil, and none is served at a junction.
pub fn sensors_on(town: Town, wire: Wire, longest: Length) -> Sensors {
  require 0 <= longest <= wire.length
  claim are_well_laid(result, wire.length, longest)

  lay_sensors(wire.length, longest, senses_coil: town.places[wire.to].kind is not :junction)
}

// Any car is out of the junction at the first sensor. On a long wire, it has left room for any
// other at the second.
pub spec fn are_well_laid(sensors: Sensors, wire_length: Length, longest: Length) -> Bool {
  sensors[out_sensor] == longest >= 0
    and if 2 * longest + following_gap < wire_length - approach {
      sensors[room_sensor] - longest >= longest + following_gap
    }
}

fn lay_sensors(wire_length: Length, longest: Length, senses_coil: Bool) -> Sensors {
  proved require 0 <= longest <= wire_length
  claim are_well_laid(result, wire_length, longest)

  room = min(room_behind(longest), wire_length)
  near = approach_point(wire_length, longest)
  last = if senses_coil { wire_length } else { longest }

  // Two sensors that would be in the same place are one.
  var sensors = [i32(longest), no_sensor, no_sensor, no_sensor], count = 1
  for position in [min(room, near), max(room, near), last] {
    if position > sensors[count - 1] {
      sensors[count] = i32(position)
      count += 1
    }
  }

  sensors
}

test lay_sensors {
  900_000, 55_000, true  => [55_000, 130_000, 780_000, 900_000]
  250_000, 55_000, true  => [55_000, 130_000, 250_000, no_sensor]
  200_000, 55_000, true  => [55_000, 80_000, 130_000, 200_000]
  75_000, 55_000, true   => [55_000, 75_000, no_sensor, no_sensor]
  900_000, 55_000, false => [55_000, 130_000, 780_000, no_sensor]
  75_000, 55_000, false  => [55_000, 75_000, no_sensor, no_sensor]
}
