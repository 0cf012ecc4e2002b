// The town as its builder describes it. Nothing here changes during a run.
import ./units { Length, Speed, Ticks }

pub type PlaceId = index of Town.places
pub type WireId = index of Town.wires
pub type CarId = index of Town.cars

// A car stops this far behind the tail light ahead.
pub const following_gap: Length = 20 * units.millimetre

pub type PlaceKind =
  | junction
  | stop(wait: Ticks)     // A bus that calls here waits at the coil of the wire that it came in on.
  | charger(time: Ticks)  // It fills an empty battery in this time, at the coil of its one wire in.

// A point where wires meet. Only one car at a time may be in it.
pub data Place {
  name: Text,
  kind: PlaceKind,
  size: Length,  // from the end of any wire that comes in to the start of any that goes out
  entries: List<WireId> = [],
  exits: List<WireId> = [],
}

// A one-way lane. Positions on it count from its start, and there's a stop coil at its end.
pub data Wire {
  name: Text,
  from: PlaceId,
  to: PlaceId,
  length: Length,
  onto: List<WireId> = [],  // the only exits at its end, if it lists any, in the order of their ids
}

pub data Car {
  name: Text,
  length: Length,
  top_speed: Speed,
  range: Length,  // what the maker says of a full battery, which is all that the controller knows
  capacity: Length,  // how far a full battery really goes, after wear
  charge_percent: Int,  // how full the battery is at the start, which the controller is told
  stops: List<PlaceId>,  // A bus calls at these in turn. Any other car has none, and roams.
  start_wire: WireId,
  start_nose: Length,
}

pub data Settings {
  name: Text = "The town",

  // The range that a standing car's lights use up.
  standby: Speed = 5 * units.millimetre_per_second,

  // The share of its range that a car should still have when it reaches the nearest charger.
  reserve_percent: Int = 10,

  // The share of its range below which a car is sent early to an idle charger.
  top_up_percent: Int = 70,

  // How long a car can stand before it counts as jammed.
  jam_time: Ticks = units.minute,

  // Whether a wire that lists no exits has those that lead straight back to where it began.
  has_u_turns: Bool = true,
}

// The cars that start on one wire are listed from the front to the back.
pub data Town {
  settings: Settings = Settings {},
  places: List<Place> = [],
  wires: List<Wire> = [],
  cars: List<Car> = [],
}

pub fn Town.longest_car(self) -> Length {
  claim every car in @cars { car.length <= result }

  @cars.map(car => car.length).max() else 0
}

// How far it is from the coil before a wire to the coil at its end.
pub fn Town.leg(self, wire: WireId) -> Length {
  claim result == @exact_leg(wire)

  @places[@wires[wire].from].size + @wires[wire].length
}

// The same, for claims, which have to hold of any id.
pub spec fn Town.exact_leg(self, wire: WireId) -> Length {
  found = @wires.get(Int(wire)) else return 0
  (@places.get(Int(found.from))?.size else 0) + found.length
}

// Whether a wire goes from the place with this number to some place.
pub spec fn Town.starts_at(self, wire: WireId, place: Int) -> Bool {
  Int(wire) < @wires.size
    and Int(@wires[wire].from) == place
    and Int(@wires[wire].to) < @places.size
}

pub spec fn Town.leaves(self, wire: WireId, place: PlaceId) -> Bool { @starts_at(wire, Int(place)) }

pub fn Town.is_exit_of(self, wire: WireId, place: Size) -> Bool {
  claim result == @starts_at(wire, place)

  @wires.get(Int(wire)) is some(found) and Int(found.from) == place and Int(found.to) < @places.size
}

// Whether the places list just the wires that leave them, and a wire lists only exits at its end.
pub spec fn Town.is_wired(self) -> Bool {
  (every at, place in @places {
    every exit in place.exits { @starts_at(exit, at) }
  })
    and every at, wire in @wires {
      @is_listed(at) and every exit in wire.onto { @leaves(exit, wire.to) }
    }
}

pub spec fn Town.is_listed(self, wire: Int) -> Bool {
  found = @wires.get(wire) else return false
  @places.get(Int(found.from)) is some(place) and any exit in place.exits { Int(exit) == wire }
}

pub fn Town.check_wiring(self) {
  claim @is_wired()

  for at, place in @places {
    if not place.exits.all(exit => @is_exit_of(exit, at)) { panic("a place's exits start there") }
  }

  for id: WireId, wire in @wires {
    exits = @places[wire.from].exits
    if exits[exits.partition_point(exit => exit < id)] != id { panic("a place lists its exits") }
    if not wire.onto.all(exit => @is_exit_of(exit, Int(wire.to))) {
      panic("a wire's exits start at its end")
    }
  }
}

// Whether a car at the end of a wire may take an exit.
pub spec fn Town.allows_turn(self, wire: WireId, exit: WireId) -> Bool {
  Wire { from, to, onto, .. } = @wires.get(Int(wire)) else return false
  if not @leaves(exit, to) { return false }
  if onto.size > 0 { return onto.has(exit) }
  @settings.has_u_turns or @wires[exit].to != from or every other in @wires {
    if other.from == to { other.to == from }
  }
}

// The exits that a car may take at the end of a wire, in the order of their ids.
pub fn Town.exits_after(self, wire: WireId) -> List<WireId> {
  claim if @is_wired() {
    every exit: WireId { result.has(exit) == @allows_turn(wire, exit) }
  }

  Wire { from, to, onto, .. } = @wires[wire]
  if not onto.is_empty() { return onto }

  exits = @places[to].exits
  onward = exits.filter(exit => @settings.has_u_turns or @wires[exit].to != from)
  if onward.is_empty() { exits } else { onward }
}

pub fn Town.way_to_first_coil(self, car: Car) -> Length {
  @wires[car.start_wire].length - car.start_nose
}

pub fn Town.is_charger(self, place: PlaceId) -> Bool { @places[place].kind is :charger(_) }

pub spec fn Town.has_charger_at(self, place: PlaceId) -> Bool {
  @places.get(Int(place))?.kind is some(:charger(_))
}

pub spec fn Town.ends_at_charger(self, wire: WireId) -> Bool {
  @wires.get(Int(wire)) is some(found) and @has_charger_at(found.to)
}

pub fn Town.chargers(self) -> List<PlaceId> {
  List.filled_by(@places.size, index => PlaceId(index)).filter(place => @is_charger(place))
}

pub fn Settings.reserve(self, car: Car) -> Length { car.range * @reserve_percent / 100 }

pub fn Settings.standby_per_second(self) -> Length { @standby * units.second }

pub fn Car.is_bus(self) -> Bool { not @stops.is_empty() }

// These two are exact, since a range is in whole metres and its wear in whole percent.
pub fn Car.start_charge(self) -> Length { @capacity * @charge_percent / 100 }

pub fn Car.start_estimate(self) -> Length { @range * @charge_percent / 100 }
