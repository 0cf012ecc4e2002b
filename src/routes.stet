// The shortest ways to the places that cars are sent to, worked out once before a run. They take
// only allowed turns, so they're kept for each switch, and looked up by a car's wire.
part proofs/routes

import graph
import ./gauge { Outlook }
import ./switches { SwitchId, Switches }
import ./town { PlaceId, Town, WireId }
import ./units { Length, millimetre }

// The exit to take from a switch, and how far it is from the coil there to the goal's. At the
// goal the distance is 0, and the exit is the shortest way round to it again.
pub data Signpost { exit: WireId, distance: Length }

// The exits that a car can choose from at a switch, or the first two of them. If there's only one,
// it's there twice.
pub data Fork { exits: [WireId; 2], count: u32 }

// There's an entry for each switch and goal, so they're kept small. One for an exit has its
// position among the switch's exits, or else one of these two.
const no_way: u8 = 255
const far_exit: u8 = 254

// An entry for a trip is in millimetres. This stands for one that no car has the range for.
const out_of_range = u32.max_value()

data Tables {
  // These are by wire, which saves a lookup on nearly every admission.
  roaming_forks: SideTable<WireId, Fork>,

  // Each stop and charger has a row of exits, with an entry for each switch.
  row_starts: SideTable<PlaceId, Size> = SideTable.new(),
  exits: List<u8> = [],
  far_positions: Map<Int, Size> = Map(),

  // Each switch has a row of trips, with an entry for each charger.
  columns: Size,
  trips: List<u32>,
}

// The searches aren't proved. What they find is checked, once, for all that's claimed here.
pub type Routes {
  pub readonly town: read Town,
  pub readonly switches: Switches,
  pub readonly outlooks: SideTable<SwitchId, Outlook>,
  pub readonly is_siding: SideTable<WireId, Bool>,
  pub readonly chargers: List<PlaceId>,
  tables: Tables,
}
  claim @switches.town == @town and @outlooks.items.size == @switches.all.size
  claim every wire in 0..@town.wires.size { has_own_fork(@switches, @tables, wire) }
  claim @chargers.is_empty() or are_trips_right(@switches, @tables, @chargers, @outlooks.items)

// The distance from a wire's coil to one of the chargers, by its position among them, unless no car
// could get there.
pub spec fn Routes.trip_to(self, column: Int, from: WireId) -> Length? {
  @tables.trip_at(Int(try @switches.after.items.get(Int(from))), column)
}

pub spec fn Routes.way_to(self, goal: PlaceId, from: WireId) -> WireId? {
  @tables.exit_at(@switches, goal, Int(try @switches.after.items.get(Int(from))))
}

pub spec fn Routes.outlook_from(self, wire: WireId) -> Outlook {
  require Int(wire) < @town.wires.size

  @outlooks[@switches.after[wire]]
}

// The longest trip to a charger that a car can have from a wire's coil, once it has taken an exit.
// A bus takes the one for the stop that it heads for, and any other car may take the worst.
pub spec fn Routes.worst_from(self, wire: WireId, stop: PlaceId?) -> Length {
  require Int(wire) < @town.wires.size

  if stop is some(goal) and @way_to(goal, wire) is some(exit) {
    @town.exact_leg(exit) + @outlook_from(exit).trip
  } else {
    @outlook_from(wire).worst
  }
}

// Whether a car with this goal, or with none, may be given an exit.
pub spec fn Routes.may_take(self, wire: WireId, goal: PlaceId?, exit: WireId) -> Bool {
  @town.allows_turn(wire, exit) and if goal is some(end) { @way_to(end, wire) == exit }
}

// A car that takes the way that it's shown goes through no other charger, makes an allowed turn, is
// a leg nearer its own, and is there when the trip is done.
pub proof fn each_exit_shortens_the_trip(routes: Routes, column: Int, from: WireId, trip: Length) {
  require 0 <= column < routes.chargers.size, Int(from) < routes.town.wires.size
  require routes.trip_to(column, from) == trip
  claim if routes.town.wires[from].to == routes.chargers[column] {
    trip == 0
  } else {
    not routes.town.ends_at_charger(from)
      and routes.way_to(routes.chargers[column], from) is some(exit)
      and routes.town.allows_turn(from, exit)
      and routes.trip_to(column, exit) == trip - routes.town.exact_leg(exit)
  }
}

// An outlook allows for every turn, and there's a charger that's no further than it says.
pub proof fn outlooks_are_right(routes: Routes, from: WireId) {
  require not routes.chargers.is_empty(), Int(from) < routes.town.wires.size
  claim any column in 0..routes.chargers.size {
    routes.trip_to(column, from) is some(trip) and trip <= routes.outlook_from(from).trip
  }

  claim every exit: WireId {
    if routes.town.allows_turn(from, exit) {
      routes.town.exact_leg(exit) + routes.outlook_from(exit).trip
        <= routes.outlook_from(from).worst
    }
  }
}

// Added to the cost of driving over a charger. It's about 2,000 km.
const charger_toll: u32 = 1 << 31

// What the searches need to know of a wire. They read it once for each goal, so it's kept small.
pub data Leg { millimetres: u32, is_to_charger: Bool }

pub type Legs = SideTable<WireId, Leg>

pub fn measure_legs(town: Town) -> Legs {
  var legs = SideTable<WireId, Leg>.new()
  for id: WireId, wire in town.wires {
    legs.push(Leg {
      millimetres: u32(town.leg(id) / millimetre),
      is_to_charger: town.is_charger(wire.to),
    })
  }

  legs
}

pub fn Routes.new(town: Town) -> Routes {
  claim result.town == town

  switches = Switches.new(town)
  is_siding = find_sidings(switches)
  forks = SideTable<SwitchId, Fork>.filled_by(switches.all, switch => {
    exits = switch.exits.filter(exit => suits_roaming(switch.exits, exit, is_siding))
    Fork { exits: [exits[0], exits[min(exits.size - 1, 1)]], count: u32(exits.size) }
  })

  roaming_forks = SideTable<WireId, Fork>.filled_by(switches.after.items, switch => forks[switch])
  chargers = town.chargers()
  trips = List.filled(switches.all.size * chargers.size, out_of_range)
  var tables = Tables { roaming_forks, columns: chargers.size, trips }
  tables.exits.reserve(switches.all.size * town.places.count(place => place.kind is not :junction))
  legs = measure_legs(town)
  for goal: PlaceId, _ in town.places {
    tables.add_goal(switches, legs, goal, chargers.partition_point(charger => charger < goal))
  }

  outlooks = find_outlooks(switches)
  if outlooks.items.size != switches.all.size { panic("each switch has an outlook") }
  check_forks(switches, tables)
  if not chargers.is_empty() { check_trips(switches, tables, chargers, outlooks.items) }
  Routes { town, switches, outlooks, is_siding, chargers, tables }
}

// `column` is for a goal that's a charger.
fn Tables.add_goal(edit self, switches: Switches, legs: Legs, goal: PlaceId, column: Size) {
  @row_starts.push(@exits.size)
  for from, entry in signposts_to(switches, legs, goal).items {
    if switches.town.is_charger(goal) {
      trip = if switches.all[from].place == goal { 0 } else { entry?.distance }
      if trip is some(length) and length <= units.Measure.range.high {
        @trips[from * @columns + column] = u32(length / millimetre)
      }
    }

    exit = entry?.exit else {
      @exits.push(no_way)
      continue
    }

    position = switches.all[from].exits.partition_point(other => other < exit)
    if position >= far_exit { @far_positions[@exits.size] = position }
    @exits.push(u8(min(position, far_exit)))
  }
}

fn check_forks(switches: Switches, tables: Tables) {
  claim every wire in 0..switches.after.items.size { has_own_fork(switches, tables, wire) }

  for wire, switch in switches.after.items {
    (fork, exits) = (tables.roaming_forks.items[wire], switches.all[switch].exits)
    if not (exits.has(fork.exits[0]) and exits.has(fork.exits[1])) {
      panic("a fork's exits are its switch's")
    }
  }
}

fn check_trips(switches: Switches, tables: Tables, chargers: [PlaceId], outlooks: [Outlook]) {
  proved require outlooks.size == switches.all.size
  claim are_trips_right(switches, tables, chargers, outlooks)

  for from, outlook in outlooks { check_row(switches, tables, chargers, from, outlook.trip) }

  for from, switch in switches.all {
    for exit in switch.exits {
      if switches.town.leg(exit) + outlooks[Int(switches.after[exit])].trip > outlooks[from].worst {
        panic("an outlook allows for every exit")
      }
    }
  }
}

fn check_row(switches: Switches, tables: Tables, chargers: [PlaceId], from: Size, nearest: Length) {
  claim is_row_right(switches, tables, chargers, from, nearest)

  var has_nearest = false
  for column, charger in chargers {
    trip = tables.trip(from, column) else continue
    if trip <= nearest { has_nearest = true }
    is_right = if switches.all[from].place == charger {
      trip == 0
    } else {
      not switches.town.is_charger(switches.all[from].place)
        and tables.exit_toward(switches, charger, from) is some(exit)
        and tables.trip(Int(switches.after[exit]), column) == trip - switches.town.leg(exit)
    }

    if not is_right {
      panic("the way to a charger passes no other, and is as long as its trip")
    }
  }

  if not has_nearest { panic("a charger is as near as the outlook says") }
}

pub fn suits_roaming(exits: [WireId], exit: WireId, is_siding: SideTable<WireId, Bool>) -> Bool {
  not is_siding[exit] or exits.all(other => is_siding[other])
}

// The choice at the end of a wire. A car that roams has no goal.
pub inline fn Routes.fork(self, wire: WireId, goal: PlaceId?) -> Fork {
  claim every exit in result.exits { @town.allows_turn(wire, exit) }
  claim if goal is some(end) {
    result.count == 1 and every exit in result.exits { @way_to(end, wire) == exit }
  }

  if Int(wire) >= @town.wires.size { panic("there's no such wire") }
  end = goal else return @tables.roaming_forks[wire]
  exit = @tables.exit_toward(@switches, end, Int(@switches.after[wire]))
    else panic("a car only has a goal that it can reach")
  Fork { exits: [exit, exit], count: 1 }
}

// Any exit that's allowed at the end of a wire.
pub fn Routes.exits(self, wire: WireId) -> [WireId] {
  claim every exit in result { @town.allows_turn(wire, exit) }

  @switches.all[@switches.after[wire]].exits
}

pub fn Routes.outlook(self, wire: WireId) -> Outlook {
  claim Int(wire) < @town.wires.size and result == @outlook_from(wire)

  @outlooks[@switches.after[wire]]
}

// The outlook of a car that heads for a stop from the end of a wire, or that roams if it has none.
pub fn Routes.outlook_toward(self, wire: WireId, stop: PlaceId?) -> Outlook {
  claim Int(wire) < @town.wires.size and @is_outlook_toward(result, wire, stop)

  any_way = @outlook(wire)
  if stop is none { return any_way }
  exit = @fork(wire, stop).exits[0]
  Outlook { trip: any_way.trip, worst: @town.leg(exit) + @outlook(exit).trip }
}

pub spec fn Routes.is_outlook_toward(self, outlook: Outlook, wire: WireId, stop: PlaceId?) -> Bool {
  require Int(wire) < @town.wires.size

  outlook.trip == @outlook_from(wire).trip and outlook.worst == @worst_from(wire, stop)
}

pub fn Routes.trip(self, column: Size, from: WireId) -> Length? {
  claim result == @trip_to(column, from)

  @tables.trip(Int(@switches.after[from]), column)
}

// The chargers that every way from a wire that isn't a siding has to pass another to reach.
pub fn Routes.hidden_chargers(self) -> List<PlaceId> {
  @chargers.filter(charger => {
    for wire: WireId, street in @town.wires {
      if @is_siding[wire] { continue }
      way = @tables.exit_toward(@switches, charger, Int(@switches.after[wire]))
      if street.to == charger or way is not none { return false }
    }

    true
  })
}

inline fn Tables.exit_toward(self, switches: Switches, goal: PlaceId, from: Size) -> WireId? {
  claim result == @exit_at(switches, goal, from)

  entry = @row_starts[goal] + from
  packed = @exits[entry]
  position = if packed < far_exit { Int(packed) } else { try @far_positions.get(entry) }
  switches.all[from].exits[position]
}

fn Tables.trip(self, from: Size, column: Size) -> Length? {
  claim result == @trip_at(from, column)

  trip = @trips[from * @columns + column]
  if trip == out_of_range { none } else { Int(trip) * millimetre }
}

// A car that passes a charger has to wait for any that's charging there. So a bus only does it if
// there's no other way, and a car that's going to charge never does. A junction is never a goal, so
// its table is empty.
pub fn signposts_to(
  switches: Switches,
  legs: Legs,
  goal: PlaceId,
) -> SideTable<SwitchId, Signpost?> {
  town = switches.town
  if town.places[goal].kind is :junction { return SideTable.new() }
  var signposts = search_back_from(switches, legs, goal, wire => {
    if not legs[wire].is_to_charger or town.wires[wire].to == goal {
      legs[wire].millimetres
    } else if town.is_charger(goal) {
      none
    } else {
      legs[wire].millimetres + charger_toll
    }
  })

  // A way also passes the place that it starts at.
  if town.is_charger(goal) {
    for start in switches.at(place => place != goal and town.is_charger(place)) {
      signposts[start] = none
    }
  }

  signposts
}

// A wire that has no cost is never taken.
fn search_back_from(
  switches: Switches,
  legs: Legs,
  goal: PlaceId,
  cost: fn(WireId) -> u32?,
) -> SideTable<SwitchId, Signpost?> {
  var signposts = SideTable<SwitchId, Signpost?>.filled(switches.all, none)
  var distances = SideTable<SwitchId, Length>.filled(switches.all, 0)
  var search = graph.Search.new(switches.all.size)
  ends = switches.at(place => place == goal)

  // allow(slow-guard): it checks each of the goal's switches once.
  search.start(ends.map(end => graph.Step { to: Int(end), cost: 0 }))
  while search.next() is some((index, _)) {
    switch = SwitchId(index)
    if search.paths.last_step(index) is some((_, edge)) {
      exit = WireId(edge)
      distances[switch] = Int(legs[exit].millimetres) * millimetre + distances[switches.after[exit]]
      signposts[switch] = Signpost { exit, distance: distances[switch] }
    }

    for wire in switches.all[switch].entries {
      wire_cost = cost(wire) else continue
      for from in switches.before[wire] {
        _ = search.relax(graph.Step { to: Int(from), cost: wire_cost, edge: u32(Int(wire)) })
      }
    }
  }

  for end in ends {
    ways_round = switches.all[end].exits.filter_map(exit => {
      rest = try search.paths.cost(Int(switches.after[exit]))
      (rest + try cost(exit), exit)
    })

    if ways_round.min_by(way => way.0) is some((_, exit)) {
      signposts[end] = Signpost { exit, distance: 0 }
    }
  }

  signposts
}

// How far each switch is from charging. In a town with no charger, there's no trip to allow for.
pub fn find_outlooks(switches: Switches) -> SideTable<SwitchId, Outlook> {
  town = switches.town
  ends = switches.at(place => town.is_charger(place)).map(end => Int(end))
  if ends.is_empty() {
    return SideTable.filled(switches.all, Outlook { trip: 0, worst: 0 })
  }

  var backward = List<(Int, Int)>(), costs = List<u32>()
  for index, switch in switches.all {
    for exit in switch.exits {
      backward.push((Int(switches.after[exit]), index))
      costs.push(u32(town.leg(exit) / millimetre))
    }
  }

  network = graph.Network.from_edges(switches.all.size, backward) else panic("wires join switches")

  // allow(slow-guard): it checks each charger once.
  paths = network.shortest_paths(ends, costs)
  trips = List.filled_by(switches.all.size, index => {
    (paths.cost(index) else panic("the town is connected")) * millimetre
  })

  var result = SideTable<SwitchId, Outlook>.new()
  for index, switch in switches.all {
    by_exit = switch.exits.map(exit => town.leg(exit) + trips[Int(switches.after[exit])])
    result.push(Outlook { trip: trips[index], worst: by_exit.max() else panic("it has an exit") })
  }

  result
}

// A siding is a wire whose turns leave no way to avoid a charger. If that's true of every wire, the
// chargers are on the main road, and there are no sidings.
fn find_sidings(switches: Switches) -> SideTable<WireId, Bool> {
  town = switches.town
  var is_siding = SideTable<WireId, Bool>.filled(town.wires, false)
  var other_exits = SideTable<SwitchId, Int>.filled_by(switches.all, switch => switch.exits.size)
  var ends = switches.at(place => town.is_charger(place))
  while ends.pop() is some(end) {
    for wire in switches.all[end].entries {
      is_siding[wire] = true
      for start in switches.before[wire] {
        other_exits[start] -= 1
        if other_exits[start] == 0 and not town.is_charger(town.wires[wire].from) {
          ends.push(start)
        }
      }
    }
  }

  if is_siding.items.has(false) { is_siding } else { SideTable.filled(town.wires, false) }
}
