// The shortest ways to the places that cars are sent to, worked out once before a run. They take
// only allowed turns, so they're kept for each switch, and looked up by a car's wire.
part route_tables, route_checks, proofs/routes

import ./gauge { Outlook }
import ./searches { Signposts }
import ./sidings
import ./switches { SwitchId, Switches }
import ./town { PlaceId, Town, WireId }
import ./units { Length, millimetre }

// The exits that a car can choose from at a switch, or the first two of them. If there's only one,
// it's there twice.
pub data Fork { exits: [WireId; 2], count: u32 }

// The searches aren't proved. What they find is checked, once, for all that's claimed here.
pub type Routes {
  pub readonly town: read Town,
  pub readonly switches: Switches,
  pub readonly outlooks: SideTable<SwitchId, Outlook>,
  pub readonly is_siding: SideTable<WireId, Bool>,
  pub readonly chargers: List<PlaceId>,
  tables: Tables,
}
  claim @switches.town == @town and @outlooks.items.size == @switches.all.size
  claim every wire in 0..@town.wires.size { has_own_fork(@switches, @tables, wire) }
  claim @chargers.is_empty() or are_trips_right(@switches, @tables, @chargers, @outlooks.items)

// The distance from a wire's coil to one of the chargers, by its position among them, unless no car
// could get there.
pub spec fn Routes.trip_to(self, column: Int, from: WireId) -> Length? {
  @tables.trip_at(Int(try @switches.after.items.get(Int(from))), column)
}

pub spec fn Routes.way_to(self, goal: PlaceId, from: WireId) -> WireId? {
  @tables.exit_at(@switches, goal, Int(try @switches.after.items.get(Int(from))))
}

pub spec fn Routes.outlook_from(self, wire: WireId) -> Outlook {
  require Int(wire) < @town.wires.size

  @outlooks[@switches.after[wire]]
}

// The longest trip to a charger that a car can have from a wire's coil, once it has taken an exit.
// A bus takes the one for the stop that it heads for, and any other car may take the worst.
pub spec fn Routes.worst_from(self, wire: WireId, stop: PlaceId?) -> Length {
  require Int(wire) < @town.wires.size

  if stop is some(goal) and @way_to(goal, wire) is some(exit) {
    @town.exact_leg(exit) + @outlook_from(exit).trip
  } else {
    @outlook_from(wire).worst
  }
}

// Whether a car with this goal, or with none, may be given an exit.
pub spec fn Routes.may_take(self, wire: WireId, goal: PlaceId?, exit: WireId) -> Bool {
  @town.allows_turn(wire, exit) and if goal is some(end) { @way_to(end, wire) == exit }
}

// A car that takes the way that it's shown goes through no other charger, makes an allowed turn, is
// a leg nearer its own, and is there when the trip is done.
pub proof fn each_exit_shortens_the_trip(routes: Routes, column: Int, from: WireId, trip: Length) {
  require 0 <= column < routes.chargers.size, Int(from) < routes.town.wires.size
  require routes.trip_to(column, from) == trip
  claim if routes.town.wires[from].to == routes.chargers[column] {
    trip == 0
  } else {
    not routes.town.ends_at_charger(from)
      and routes.way_to(routes.chargers[column], from) is some(exit)
      and routes.town.allows_turn(from, exit)
      and routes.trip_to(column, exit) == trip - routes.town.exact_leg(exit)
  }
}

// An outlook allows for every turn, and there's a charger that's no further than it says.
pub proof fn outlooks_are_right(routes: Routes, from: WireId) {
  require not routes.chargers.is_empty(), Int(from) < routes.town.wires.size
  claim any column in 0..routes.chargers.size {
    routes.trip_to(column, from) is some(trip) and trip <= routes.outlook_from(from).trip
  }

  claim every exit: WireId {
    if routes.town.allows_turn(from, exit) {
      routes.town.exact_leg(exit) + routes.outlook_from(exit).trip
        <= routes.outlook_from(from).worst
    }
  }
}

pub fn Routes.new(town: Town) -> Routes {
  claim result.town == town

  switches = Switches.new(town)
  is_siding = sidings.find(switches)
  chargers = town.chargers()
  tables = Tables.new(switches, is_siding, chargers)
  outlooks = searches.find_outlooks(switches)
  if outlooks.items.size != switches.all.size { panic("each switch has an outlook") }
  check_forks(switches, tables)
  if not chargers.is_empty() { check_trips(switches, tables, chargers, outlooks.items) }
  Routes { town, switches, outlooks, is_siding, chargers, tables }
}

// The choice at the end of a wire. A car that roams has no goal.
pub inline fn Routes.fork(self, wire: WireId, goal: PlaceId?) -> Fork {
  claim every exit in result.exits { @town.allows_turn(wire, exit) }
  claim if goal is some(end) {
    result.count == 1 and every exit in result.exits { @way_to(end, wire) == exit }
  }

  if Int(wire) >= @town.wires.size { panic("there's no such wire") }
  end = goal else return @tables.roaming_forks[wire]
  exit = @tables.exit_toward(@switches, end, Int(@switches.after[wire]))
    else panic("a car only has a goal that it can reach")
  Fork { exits: [exit, exit], count: 1 }
}

// Any exit that's allowed at the end of a wire.
pub fn Routes.exits(self, wire: WireId) -> [WireId] {
  claim every exit in result { @town.allows_turn(wire, exit) }

  @switches.all[@switches.after[wire]].exits
}

pub fn Routes.outlook(self, wire: WireId) -> Outlook {
  claim Int(wire) < @town.wires.size and result == @outlook_from(wire)

  @outlooks[@switches.after[wire]]
}

// The outlook of a car that heads for a stop from the end of a wire, or that roams if it has none.
pub fn Routes.outlook_toward(self, wire: WireId, stop: PlaceId?) -> Outlook {
  claim Int(wire) < @town.wires.size and @is_outlook_toward(result, wire, stop)

  any_way = @outlook(wire)
  if stop is none { return any_way }
  exit = @fork(wire, stop).exits[0]
  Outlook { trip: any_way.trip, worst: @town.leg(exit) + @outlook(exit).trip }
}

pub spec fn Routes.is_outlook_toward(self, outlook: Outlook, wire: WireId, stop: PlaceId?) -> Bool {
  require Int(wire) < @town.wires.size

  outlook.trip == @outlook_from(wire).trip and outlook.worst == @worst_from(wire, stop)
}

pub fn Routes.trip(self, column: Size, from: WireId) -> Length? {
  claim result == @trip_to(column, from)

  @tables.trip(Int(@switches.after[from]), column)
}

// Whether a car on a wire can get to a charger without passing another.
pub fn Routes.can_reach(self, charger: PlaceId, from: WireId) -> Bool {
  @town.wires[from].to == charger
    or @tables.exit_toward(@switches, charger, Int(@switches.after[from])) is not none
}
